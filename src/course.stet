// Picks out the strands that are each one burst. Others are flashes, noise, or bursts that have run
// together.

import ./area { Area }
import ./line { Line }
import ./passage { Passage }
import ./peak { Peak }
import ./pulse { Pulse }
import ./settings { Settings }
import ./stats { mean, median }
import ./strand { Bead, Strand, line_of }
import ./sweep { instant_rows }

// A strand that falls, with the lines that it would go on along at each end.
pub type Course { pub readonly strand: Strand, pace: F64, width: F64, above: Line, below: Line }

// Noise seldom gives a flash a pace of this many standard errors, or a delay of so many rows.
const standard_errors = 4.0
const least_delay = 0.5

// Returns none unless a strand is long enough to be a track, and clearly falls.
pub fn Course.of(take path: Strand, settings: Settings) -> Course? {
  if path.size() < settings.min_channels { return none }
  line = line_of(path.beads)
  delay = line.pace * (path.top().mhz - path.bottom().mhz)
  if line.pace <= standard_errors * line.pace_error() or delay < least_delay { return none }

  end_size = max(path.size() / 4, 12)
  Course {
    pace: line.pace,
    width: median(path.beads.map(bead => bead.pulse.width)),
    above: line_of(path.beads.first_items(end_size)),
    below: line_of(path.beads.last_items(end_size)),
    strand: path,
  }
}

// Returns the bead at a frequency, or else the next one down, or else the last.
fn Course.bead_near(self, mhz: F64) -> Bead {
  @strand.beads.get(@strand.beads.partition_point(bead => bead.mhz > mhz)) else @strand.bottom()
}

// Returns the row at which it passes a frequency, whether or not it's seen there.
fn Course.row_at(self, mhz: F64) -> F64 {
  if mhz >= @strand.top().mhz { return @above.time_at(mhz) }
  if mhz <= @strand.bottom().mhz { return @below.time_at(mhz) }
  at = @strand.beads.partition_point(bead => bead.mhz > mhz)
  (upper, lower) = (@strand.beads[at - 1], @strand.beads[at])
  lower.pulse.row
    - (lower.pulse.row - upper.pulse.row) * (mhz - lower.mhz) / (upper.mhz - lower.mhz)
}

// Two courses are together where they're within this share of the broader one's width.
const near_share = 0.6

// A thin course that's this many times as fast or slow as a broad one is only crossing it.
const crossing_ratio = 2.5

// Says whether three in four of its beads are together with another course.
fn Course.runs_with(self, other: Course) -> Bool {
  is_crossing = max(@pace, other.pace) > crossing_ratio * min(@pace, other.pace)
  if is_crossing and @width < other.width and not strand.are_alike(@width, other.width) {
    return false
  }

  samples = @strand.samples()
  var apart = 0
  for bead in samples {
    width = max(bead.pulse.width, other.bead_near(bead.mhz).pulse.width)
    if (bead.pulse.row - other.row_at(bead.mhz)).abs() > max(near_share * width, 1.0) { apart += 1 }
    if apart * 4 > samples.size { return false }
  }

  true
}

// A burst that shows has beads in 22 channels, and scraps of other light seldom have this many.
const long_size = 18

// Returns one course for each burst. A short one is only kept if there's nothing else.
pub fn distinct(courses: [Course]) -> List<Course> {
  longest_first = courses.sorted_by(each => -each.strand.size())
  long = longest_first.filter(each => each.strand.size() >= long_size)
  if long.is_empty() {
    longest = longest_first.first() else return []
    return if courses.all(each => each.runs_with(longest)) { [longest] } else { [] }
  }

  var kept = List<Course>()
  for each in long {
    is_heap = long.count(other => 1.5 * other.width < each.width and each.runs_with(other)) > 1
    if not is_heap and not kept.any(other => each.runs_with(other)) { kept.push(each) }
  }

  kept
}

// Says whether its pulses abruptly get higher or wider, or the opposite. They do where one of two
// bursts that have run together begins or ends. `noise_in` takes a channel.
pub fn Course.has_seam(self, noise_in: fn(Size) -> F64) -> Bool {
  // Each channel's noise is only roughly known, so heights scatter far more than strengths do.
  has_step(@strand.beads.map(bead => bead.pulse.height * noise_in(bead.channel)))
    or has_step(@strand.beads.map(bead => bead.pulse.width))
}

// A step is from the mean of this many values to that of the next so many.
const run_size = 3

// It's this many times the usual step between two values, and this share of the lesser mean.
const step_ratio = 8.0
const step_share = 0.2

fn has_step(values: [F64]) -> Bool {
  steps = stats.steps(values).map(step => step.abs())
  for at in run_size..=values.size - run_size {
    (before, after) = (mean(values[at - run_size..at]), mean(values[at..at + run_size]))
    usual = median(steps[..at].last_items(12) + steps[at..].first_items(12))
    if (after - before).abs() > max(step_ratio * usual, step_share * min(before, after)) {
      return true
    }
  }

  false
}

// Says whether it's the only burst in a ridge, which has some courses and lit some channels.
// Another may be too faint or too blurred to have a course.
pub fn Course.is_alone(
  self,
  courses: [Course],
  lit: [List<Passage>],
  frequencies: [F64],
  settings: Settings,
) -> Bool {
  if not courses.all(each => each.runs_with(self)) { return false }
  elsewhere = lit.count(passages => {
    mhz = frequencies[passages[0].channel]
    (row, pulse) = (@row_at(mhz), @bead_near(mhz).pulse)

    // The longest tail that a burst has halves in each width.
    reach = pulse.width * max(((pulse.dip + pulse.height) / settings.threshold).log2(), 1.5) + 1.0
    near = passages.sum(each => {
      max(min(F64(each.last_row), row + reach) - max(F64(each.first_row), row - reach) + 1.0, 0.0)
    })

    F64(passages.sum(each => each.length())) - near > max(near, F64(instant_rows))
  })

  elsewhere * 4 <= lit.size
}

// A thinner pulse's top is within a row of its middle.
const least_lopsided_width = 4.0

// Returns the share of their width by which its pulses' tops are later than their middles. One
// channel is too noisy to tell, and its top may be clipped, so this goes by the flanks of many.
// `height_at` takes a row and a channel of `around`.
pub fn Course.skew(
  self,
  around: Area,
  height_at: fn(Size, Size) -> F64,
  settings: Settings,
) -> F64 {
  broad = @strand.beads.filter(bead => bead.pulse.width >= least_lopsided_width)
  if broad.size * 8 < @strand.size() { return 0.0 }
  samples = Strand { beads: broad }.samples()
  var tops = List<(Pulse, Peak)>()
  for bead in samples {
    Pulse { row, width, dip, .. } = bead.pulse
    first = (row - 1.5 * width).floor().to_int_clamped(around.first_row, around.last_row)
    last = (row + 1.5 * width).ceil().to_int_clamped(first, around.last_row)
    heights = List.filled_by(last - first + 1, at => height_at(first + at, bead.channel) - dip)
    top = peak.find(heights, first, settings.threshold) else continue

    // Otherwise it's another burst's.
    if (top.row(1.0) - row).abs() <= near_share * width { tops.push((bead.pulse, top)) }
  }

  if tops.size * 2 <= samples.size { return 0.0 }
  (least, most) = peak.roundness_range(tops.map(((_, top)) => top))
  roundness = (least * most).sqrt()
  stats.middle_mean(tops.map(((pulse, top)) => (top.row(roundness) - pulse.row) / pulse.width))
}
