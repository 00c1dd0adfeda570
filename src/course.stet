// Picks out the strands that are each one burst. Others are flashes, noise, or bursts that have run
// together.

import ./line { Curve, Line }
import ./passage { Passage }
import ./pulse { Pulse }
import ./settings { Settings }
import ./splice
import ./stats { median }
import ./strand { Bead, Strand, line_of }
import ./sweep { instant_rows }

// A strand that falls, with the lines that it would go on along at each end.
pub type Course {
  pub readonly strand: Strand,
  pace: F64,
  pub readonly width: F64,
  above: Line,
  below: Line,
  // It's a slow burst with patches, and its beads are at the middle of its light.
  pub readonly is_patchy: Bool = false,
}

// Noise seldom gives a flash a pace of this many standard errors, or a delay of so many rows.
const standard_errors = 4.0
const least_delay = 0.5

// Returns none unless a strand is long enough to be a track, and clearly falls.
pub fn Course.of(take path: Strand, settings: Settings) -> Course? {
  if path.size() < settings.min_channels { return none }
  line = line_of(path.beads)
  delay = line.pace * (path.top().mhz - path.bottom().mhz)
  if line.pace <= standard_errors * line.pace_error() or delay < least_delay { return none }

  end_size = max(path.size() / 4, 12)
  Course {
    pace: line.pace,
    width: median(path.beads.map(bead => bead.pulse.width)),
    above: line_of(path.beads.first_items(end_size)),
    below: line_of(path.beads.last_items(end_size)),
    strand: path,
  }
}

// Returns the courses that some beads make. There's a list for each step, in order of row.
pub fn find(steps: [List<Bead>], settings: Settings) -> List<Course> {
  splice.join(strand.find(steps, settings), steps.size)
    .filter_map(each => Course.of(each, settings))
}

pub fn Course.with_patches(take self) -> Course { Course { ..self, is_patchy: true } }

// Returns the bead at a frequency, or else the next one down, or else the last.
fn Course.bead_near(self, mhz: F64) -> Bead {
  @strand.beads.get(@strand.beads.partition_point(bead => bead.mhz > mhz)) else @strand.bottom()
}

// Returns the row at which it passes a frequency, whether or not it's seen there.
pub fn Course.row_at(self, mhz: F64) -> F64 {
  if mhz >= @strand.top().mhz { return @above.time_at(mhz) }
  if mhz <= @strand.bottom().mhz { return @below.time_at(mhz) }
  at = @strand.beads.partition_point(bead => bead.mhz > mhz)
  (upper, lower) = (@strand.beads[at - 1], @strand.beads[at])
  lower.pulse.row
    - (lower.pulse.row - upper.pulse.row) * (mhz - lower.mhz) / (upper.mhz - lower.mhz)
}

// Two courses are together where they're within this share of the broader one's width.
const near_share = 0.6

// A thin course that's this many times as fast or slow as a broad one is only crossing it.
const crossing_ratio = 2.5

pub fn Course.is_far_faster_than(self, other: Course) -> Bool {
  crossing_ratio * @pace < other.pace
}

// Says whether three in four of its beads are together with another course.
pub fn Course.runs_with(self, other: Course) -> Bool {
  is_crossing = @is_far_faster_than(other) or other.is_far_faster_than(self)
  if is_crossing and @width < other.width and not strand.are_alike(@width, other.width) {
    return false
  }

  samples = strand.samples_of(@strand.beads)
  var apart = 0
  for bead in samples {
    width = max(bead.pulse.width, other.bead_near(bead.mhz).pulse.width)
    if (bead.pulse.row - other.row_at(bead.mhz)).abs() > max(near_share * width, 1.0) { apart += 1 }
    if apart * 4 > samples.size { return false }
  }

  true
}

// Says whether each begins before the other ends.
pub fn Course.overlaps(self, other: Course) -> Bool {
  margin = @width + other.width
  @strand.top().pulse.row <= other.strand.bottom().pulse.row + margin
    and other.strand.top().pulse.row <= @strand.bottom().pulse.row + margin
}

// Says whether it has enough of another's beads to make a track.
pub fn Course.shares_beads(self, other: Course, settings: Settings) -> Bool {
  @overlaps(other)
    and @strand.beads.count(bead => other.bead_near(bead.mhz) == bead) >= settings.min_channels
}

// A burst moves a pulse that it's part of if it has this share of the light.
const blend_share = 0.2

// Says whether it has no bead of its own where it passes through another's, and moves that.
pub fn Course.is_blended_in(self, bead: Bead) -> Bool {
  if not @strand.top().step < bead.step < @strand.bottom().step { return false }
  below = @strand.beads[@strand.beads.partition_point(each => each.step < bead.step)]
  Pulse { row, width, height, .. } = bead.pulse

  // Its nearest bead is only measured from the dip between the two.
  (own_width, own_height) = (max(below.pulse.width, @width), below.pulse.top())
  below.step != bead.step
    and (@row_at(bead.mhz) - row).abs() <= width
    and own_width <= 2.0 * width
    and own_width * own_height >= blend_share * width * height
}

// A burst that shows has beads in 22 channels, and scraps of other light seldom have this many.
pub const long_size = 18

// Returns one course for each burst. A short one is only kept if there's nothing else.
pub fn distinct(courses: [Course]) -> List<Course> {
  longest_first = courses.sorted_by(each => -each.strand.size())
  long = longest_first.filter(each => each.strand.size() >= long_size)
  if long.is_empty() {
    longest = longest_first.first() else return []
    return if courses.all(each => each.runs_with(longest)) { [longest] } else { [] }
  }

  var kept = List<Course>()
  for each in long {
    // Where a group's bursts run together, their heap falls along with them.
    is_heap = long.count(other => 1.5 * other.width < each.width and each.runs_with(other)) > 1
    if not is_heap and not kept.any(other => each.runs_with(other)) { kept.push(each) }
  }

  kept
}

// Says whether it may go through several bursts that have run together. Its pulses change abruptly
// or are lost where one of those begins or ends, and it jumps. `noise_in` takes a channel.
pub fn Course.may_be_several(self, noise_in: fn(Size) -> F64) -> Bool {
  gaps = stats.steps(@strand.beads.map(bead => F64(bead.step)))
  span = gaps.sum()
  gaps.any(gap => (gap - 1.0) * 4.0 > span) or (@has_seam(noise_in) and not @is_smooth())
}

// At a seam, a pulse goes back by a row or changes by this share, besides what this much noise
// could do.
const seam_share = 0.1
const seam_height = 3.0

fn Course.has_seam(self, noise_in: fn(Size) -> F64) -> Bool {
  for at in 1..@strand.size() {
    (upper, lower) = (@strand.beads[at - 1], @strand.beads[at])
    (one, other) = (upper.pulse, lower.pulse)
    doubt = seam_height / min(one.height, other.height)
    if one.row - other.row > 1.0 + doubt * one.width.sqrt() { return true }
    limit = 1.0 + seam_share + doubt

    // Each channel's noise is only roughly known, so heights scatter far more than strengths do.
    brightening = other.height * noise_in(lower.channel) / (one.height * noise_in(upper.channel))
    if [brightening, other.width / one.width].any(ratio => not 1.0 / limit <= ratio <= limit) {
      return true
    }
  }

  false
}

// A smooth course is within this share of its delay of a curve, besides what noise adds.
const smooth_share = 0.015

// A sheer edge is only placed to the nearest row, which leaves about this much scatter.
const rounding_rows = 0.35

// Says whether each short stretch of it is straight, or its time goes as some power of the
// frequency. That's how a fast burst curves, which it does too sharply for the first test.
fn Course.is_smooth(self) -> Bool {
  beads = @strand.beads
  delay = @pace * (@strand.top().mhz - @strand.bottom().mhz)
  noise = 2.0 * stats.mean(beads.map(bead => bead.pulse.width.sqrt() / bead.pulse.height))
  limit = max(smooth_share * delay + noise, rounding_rows)
  size = min(max(beads.size / 6, 12), beads.size)
  stretches = List.filled_by(beads.size - size + 1, at => line_of(beads[at..at + size]))
  stretches.all(line => line.scatter <= limit)
    or Curve.through(strand.marks_of(beads)).scatter() <= limit
}

// Says whether it's the only burst in a ridge, which has some courses and lit some channels.
// Another may be too faint or too blurred to have a course.
pub fn Course.is_alone(
  self,
  courses: [Course],
  lit: [List<Passage>],
  frequencies: [F64],
  settings: Settings,
) -> Bool {
  if not courses.all(each => each.runs_with(self)) { return false }
  elsewhere = lit.count(passages => {
    if passages.is_empty() { return false }
    mhz = frequencies[passages[0].channel]
    (row, pulse) = (@row_at(mhz), @bead_near(mhz).pulse)

    // The longest tail that a burst has halves in each width.
    reach = pulse.width * max((pulse.top() / settings.threshold).log2(), 1.5) + 1.0
    near = passages.sum(each => {
      max(min(F64(each.last_row), row + reach) - max(F64(each.first_row), row - reach) + 1.0, 0.0)
    })

    F64(passages.sum(each => each.length())) - near > max(near, F64(instant_rows))
  })

  elsewhere * 4 <= lit.count(passages => not passages.is_empty())
}
