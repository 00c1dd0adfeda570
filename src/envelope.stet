// Smooths one channel's light until a slow burst's patches are gone. Heights are in standard
// deviations above the background.
//
// A patch multiplies the light, so it's the logarithms that are smoothed. Then neither a patch nor
// a fast burst moves the middle far, however bright it is.

import ./lane { Lane }
import ./pulse { Pulse }
import ./settings { Settings }
import ./stats { mean, median }

// Each of its heights stands for `stride` rows, from `first_row` on.
pub type Envelope { first_row: Size, pub readonly stride: Size, heights: List<F64> }

// Returns a lane's height in each second, since a patch lasts for a few. It isn't smoothed yet.
pub fn Envelope.of(lane: Lane, settings: Settings) -> Envelope {
  stride = max(settings.spark_rows(), 1)
  heights = lane.heights.chunks(stride).map(rows => mean(rows))
  Envelope { first_row: lane.first_row, stride, heights }
}

// This is added to a height, so that noise in the dark hardly moves its logarithm.
const lift = 2.0

// Returns it with a height for every so many of its own, smoothed over a few of those.
pub fn Envelope.smoothed(self, count: Size) -> Envelope {
  logs = @heights.chunks(count).map(run => {
    run.sum(height => (max(height, 0.0) + lift).ln()) / F64(run.size)
  })

  heights = List.filled_by(logs.size, at => {
    var total = 0.0
    for away, weight in [1.0, 4.0, 6.0, 4.0, 1.0] {
      total += weight * logs[(at + away - 2).clamp(0, logs.size - 1)]
    }

    (total / 16.0).exp() - lift
  })

  Envelope { first_row: @first_row, stride: count * @stride, heights }
}

// A pulse is found if it's between so many heights wide. So if each envelope has half as many as
// the last, two or three of them have it.
const least_width = 2.0
const most_width = 13.0

// It's at least this high, and the light falls to this share of that on both sides.
const least_height = 2.5
const dip_share = 0.5

// Returns its pulses whose middles are in a burst's own light, in order. `is_own` has its rows.
pub fn Envelope.pulses(self, is_own: [Bool]) -> List<Pulse> {
  var pulses = List<Pulse>()
  for top in 1..@heights.size - 1 {
    found = pulse.at_top(@heights, top, least_height) else continue
    if not least_width <= found.width <= most_width or found.dip > dip_share * found.top() {
      continue
    }

    wide = found.in_rows(F64(@stride))
    if is_own.get(wide.row.round().to_int_clamped()) == true {
      pulses.push(Pulse { ..wide, row: wide.row + F64(@first_row) })
    }
  }

  pulses
}

// Returns the position of the height that's nearest to a row.
fn Envelope.position(self, row: F64) -> Size {
  ((row + 0.5 - F64(@first_row)) / F64(@stride)).floor().to_int_clamped(0, @heights.size - 1)
}

// Says whether it goes on for so many rows on both sides of one.
pub fn Envelope.has_all_around(self, row: F64, reach: F64) -> Bool {
  @position(row - reach) > 0 and @position(row + reach) < @heights.size - 1
}

// Returns the median of its heights within so many rows of one.
pub fn Envelope.height_around(self, row: F64, reach: F64) -> F64 {
  median(@heights[@position(row - reach)..=@position(row + reach)])
}

// Returns where the light that's around a row begins and ends, going no further than so many rows.
pub fn Envelope.feet(self, row: F64, reach: F64) -> (F64, F64) {
  middle = @position(row)
  first = middle - flank_size(@heights[@position(row - reach)..=middle].reversed())
  end = middle + 1 + flank_size(@heights[middle..=@position(row + reach)])
  (F64(@first_row + first * @stride) - 0.5, F64(@first_row + end * @stride) - 0.5)
}

// Light that rises by this ratio from a dip is another burst's.
const rise_ratio = 1.5

// A flank ends within this ratio of its dip, which may be a continuum's level.
const foot_ratio = 1.25

// Counts the heights after the first that are still the same light. It may go on beyond them all.
fn flank_size(heights: [F64]) -> Size {
  var lowest = heights[0], highest = heights[0]
  for height in heights {
    if lowest < dip_share * highest and height > rise_ratio * lowest { break }
    (lowest, highest) = (min(lowest, height), max(highest, height))
  }

  if lowest >= dip_share * highest { return heights.size - 1 }
  heights.find_where(height => height <= max(foot_ratio * lowest, lowest)) else panic("its dip is")
}
