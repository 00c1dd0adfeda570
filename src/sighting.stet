// Times a burst in one channel to a fraction of a row, though it may light only a row or two.
// Heights are in standard deviations above the background, and rows are counted from the first.

import ./peak { Peak }
import ./sweep { instant_rows }

pub data Sighting {
  mhz: F64,
  top_row: F64,
  middle_row: F64,
  // Where it has fallen to twice the threshold.
  end_row: F64,
  // If several rows are about as high as its top, they may be clipped. This has their flanks.
  flat_top: Peak?,
  // It's bright, and lasts longer than a crackle.
  lingers: Bool,
}

// Noise may be this high, so a lower height says nothing of a flank.
const dark_height = 1.0

// Returns the light that's at the row where it's due, or else the brightest that's no crackle.
// There's none unless it reaches twice the threshold.
pub fn Sighting.of(all: [F64], due_row: F64?, mhz: F64, threshold: F64) -> Sighting? {
  top = top_near(all, try (due_row else lasting_row(all, threshold)))
  (highest, level) = (all[top], 2.0 * max(threshold, dark_height))
  if highest <= level { return none }

  (first, last) = (foot_of(all, top, -1, threshold), foot_of(all, top, 1, threshold))
  heights = List.filled_by(all.size, at => if first <= at <= last { all[at] } else { 0.0 })
  end = heights.find_last_where(height => height > level) else panic("its top is over that")
  is_flat = heights.count(height => height >= peak.top_from(highest)) > 1

  // In logarithms, a bell curve is a parabola and an exponential is a straight line.
  (rise, decay) = (fall_from(heights, top, -1), fall_from(heights, top, 1))
  lag = if rise + decay > 0.0 { (rise - decay) / (rise + decay) / 2.0 } else { 0.0 }
  Sighting {
    mhz,
    top_row: F64(top) + lag,
    middle_row: middle_over(heights, max(highest / 8.0, threshold)),
    end_row: F64(end) + (heights[end] / level).ln() / fall_from(heights, end, 1),
    flat_top: if is_flat { peak.find_brief(heights, 0, threshold) } else { none },
    lingers: highest > 2.0 * level and heights.count(height => height > threshold) > instant_rows,
  }
}

// Returns the middle of the brightest rows that are more than a crackle lights, if they're bright.
fn lasting_row(heights: [F64], threshold: F64) -> F64? {
  lows = List.filled_by(max(heights.size - instant_rows, 0), first => {
    heights[first..=first + instant_rows].min() else panic("there are three")
  })

  first = try lows.find_max_by(low => low)
  if lows[first] > threshold { F64(first) + F64(instant_rows) / 2.0 } else { none }
}

// Climbs from a row to the top that's nearest.
fn top_near(heights: [F64], row: F64) -> Size {
  from = max(row.round().to_int_clamped(0, heights.size - 1) - 1, 0)
  var top =
    from + (heights[from..].first_items(3).find_max_by(each => each) else panic("it has a row"))
  for direction in [-1, 1] {
    while heights.get(top + direction) is some(next) and next > heights[top] { top += direction }
  }

  top
}

// Returns where the heights on one side of a top are lowest, before a crackle or other light.
fn foot_of(heights: [F64], top: Size, direction: Int, threshold: F64) -> Int {
  var foot: Int = top, at = top + direction
  while heights.get(at) is some(height) and height <= heights[foot] + threshold {
    if height <= heights[foot] { foot = at }
    at += direction
  }

  foot
}

// Returns the logarithm of how many times as high a height is as the next in some direction.
fn fall_from(heights: [F64], at: Size, direction: Int) -> F64 {
  (heights[at] / max(heights.get(at + direction) else 0.0, dark_height)).ln()
}

// Returns the center of what's over a level, which is under the highest height.
fn middle_over(heights: [F64], level: F64) -> F64 {
  var total = 0.0, moment = 0.0
  for at, height in heights {
    excess = max(height - level, 0.0)
    (total, moment) = (total + excess, moment + excess * F64(at))
  }

  moment / total
}
