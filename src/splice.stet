// Joins the strands of a burst that's hidden for a while, by a mask, a flash or another burst.

import ./line { Line }
import ./strand { Bead, Strand, course_size }

// It takes this many beads to show a slope. Shorter pieces are left out.
const least_sloping = 4

// Returns the strands that some pieces make, in a burst that has so many unlisted channels.
pub fn join(pieces: [Strand], step_count: Size) -> List<Strand> {
  // A bend takes a share of the band, however many channels that is.
  window = max(step_count / 25, course_size)
  var strands = pieces.flat_map(each => straight_parts(each, window))
  loop {
    count = strands.size
    strands = joined_once(strands, window)
    if strands.size == count { return strands }
  }
}

// Where two bursts run together, a piece can slide from one to the other. This returns its parts
// without any such bends, going by the lines through so many beads on each side.
fn straight_parts(piece: Strand, window: Size) -> List<Strand> {
  var parts = List<Strand>(), start: Size = 0
  stride = window / course_size
  for at in least_sloping..=piece.size() - least_sloping by stride {
    sides = Sides.of(piece.beads[..at], piece.beads[at..], window)
    if sides.keeps_pace() { continue }
    if at - start >= least_sloping * stride { parts.push(Strand { beads: piece.beads[start..at] }) }
    start = at + 1
  }

  if piece.size() - start >= least_sloping { parts.push(Strand { beads: piece.beads[start..] }) }
  parts
}

// Joins each end of some strands to at most one other, with the best fits first.
fn joined_once(take strands: List<Strand>, window: Size) -> List<Strand> {
  strands.sort_by_int(each => each.top().step)
  var fits = List<(F64, Size, Size)>()
  for upper, one in strands {
    for lower in strands.partition_point(
      each => each.top().step <= one.bottom().step
    )..strands.size {
      if strands[lower].top().step - one.bottom().step > gap_ratio * one.size() { break }
      fits.push((misfit(one, strands[lower], window) else continue, upper, lower))
    }
  }

  var next: List<Size?> = List.filled(strands.size, none)
  var is_tail = List.filled(strands.size, false)
  for (_, upper, lower) in fits.sorted_by(((cost, _, _)) => cost) {
    if next[upper] is none and not is_tail[lower] { (next[upper], is_tail[lower]) = (lower, true) }
  }

  var wholes = List<Strand>()
  for head, first in strands {
    if is_tail[head] { continue }
    var whole = first, at = head
    while next[at] is some(lower) {
      whole.beads.extend(strands[lower].beads)
      at = lower
    }

    wholes.push(whole)
  }

  wholes
}

// Two pieces may be this many unlisted channels apart for each bead of the shorter.
const gap_ratio = 8

// Noise seldom puts a line out by this many standard errors.
const standard_errors = 3.0

// A curve may put it out by this share of the time that it's hidden for.
const bend_share = 0.15

// One burst may bend sharply. That's only taken to be so if neither piece has a better fit.
const bend_cost = 100.0

// Returns how badly two pieces fit, or none if they aren't one burst's.
fn misfit(upper: Strand, lower: Strand, window: Size) -> F64? {
  (from, to) = (upper.bottom(), lower.top())
  (gap, least_size) = (to.step - from.step, min(upper.size(), lower.size()))
  if gap > gap_ratio * least_size or not may_reach(upper, lower) { return none }

  // The wider the gap is, the more beads it takes to aim across it.
  count = max(strand.channels_between(from, to), window * 3 / 2)
  sides = Sides.of(upper.beads, lower.beads, count)
  distance = min(F64(gap) / F64(window), 1.0)
  if sides.keeps_pace() and sides.misfit() is some(cost) { return cost + distance }
  if least_size < 2 * window { return none }

  // Another burst may have pulled their ends aside.
  further = Sides.of(upper.beads[..upper.size() - window], lower.beads[window..], 2 * count)
  if further.keeps_pace() and further.misfit() is some(cost) { return cost + distance + 1.0 }
  if gap <= 2 * window { (try sides.misfit()) + bend_cost } else { none }
}

// A cheap first test, which most of a long group's pieces fail. It's whether the time between them
// is anything like what either would take.
fn may_reach(upper: Strand, lower: Strand) -> Bool {
  (from, to) = (upper.bottom(), lower.top())
  pace = max(rough_pace(upper), rough_pace(lower))
  margin = 2.0 * max(from.pulse.width, to.pulse.width) + 2.0
  -margin <= to.pulse.row - from.pulse.row <= margin + 10.0 * pace * (from.mhz - to.mhz)
}

fn rough_pace(piece: Strand) -> F64 {
  (top, bottom) = (piece.top(), piece.bottom())
  if top.mhz > bottom.mhz {
    max(bottom.pulse.row - top.pulse.row, 0.0) / (top.mhz - bottom.mhz)
  } else {
    0.0
  }
}

// The lines through the beads above some place and below it, which run from `high` to `low` MHz.
// They should meet at `mhz`.
data Sides {
  going: Line,
  coming: Line,
  widths: (F64, F64),
  high: F64,
  mhz: F64,
  low: F64,
  gap_mhz: F64,
}

fn Sides.of(upper: [Bead], lower: [Bead], count: Size) -> Sides {
  (above, below) = (upper.last_items(count), lower.first_items(count))
  (from, to) = (above[above.size - 1].mhz, below[0].mhz)
  Sides {
    going: strand.line_of(above),
    coming: strand.line_of(below),
    widths: (strand.width_of(above), strand.width_of(below)),
    high: above[0].mhz,
    // The two tangents of a curve meet halfway, but the surer line is trusted further.
    mhz: from + (to - from) * F64(above.size) / F64(above.size + below.size),
    low: below[below.size - 1].mhz,
    gap_mhz: from - to,
  }
}

fn Sides.slack(self) -> F64 { strand.slack_for(min(@widths.0, @widths.1)) }

// Returns how badly its lines meet, or none if they don't.
fn Sides.misfit(self) -> F64? {
  if not strand.are_alike(@widths.0, @widths.1) { return none }
  miss = (@going.time_at(@mhz) - @coming.time_at(@mhz)).abs()
  error = @going.error_at(@mhz).hypot(@coming.error_at(@mhz))
  hidden_rows = @gap_mhz * (@going.pace + @coming.pace).abs() / 2.0
  if miss > @slack() + standard_errors * error + bend_share * hidden_rows { return none }

  // The lines of two bursts that cross meet too, so the turn counts.
  turn = (@going.pace - @coming.pace).abs() * (@high - @low) / 4.0
  (miss + error + turn) / @slack()
}

// A burst's pace may change by this ratio, and it may also slow down as this power of frequency.
const pace_ratio = 1.5
const slowing_power = 2.5

fn Sides.keeps_pace(self) -> Bool {
  (before, after) = (max(@going.pace, 0.0), max(@coming.pace, 0.0))
  slowing = (@going.middle.mhz / @coming.middle.mhz).pow(slowing_power)
  excess = max(@coming.pace - pace_ratio * slowing * before, @going.pace - pace_ratio * after)
  error = @going.pace_error().hypot(@coming.pace_error())
  (excess - standard_errors * error) * (@high - @low) <= @slack() / 2.0
}
