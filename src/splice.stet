// Joins the strands of a burst that's hidden for a while, by a mask, a flash or another burst.

import ./line { Line }
import ./settings { Settings }
import ./stats { mean }
import ./strand { Bead, Strand, course_size }

// Some strands, which are none once they've been joined to another. For each step, `tops` and
// `bottoms` have the positions of those that begin and end there, or once did.
type Pile { strands: List<Strand?>, tops: List<List<Size>>, bottoms: List<List<Size>> }

fn Pile.put(edit self, at: Size, take piece: Strand) {
  @tops[piece.top().step].push(at)
  @bottoms[piece.bottom().step].push(at)
  @strands[at] = piece
}

// It takes this many beads to show a slope.
const least_sloping = 4

// Returns the strands that some pieces make, in a burst that has so many unlisted channels.
pub fn join(take pieces: List<Strand>, step_count: Size, settings: Settings) -> List<Strand> {
  // The longest have the surest lines, so they choose first.
  pieces.sort_by_int(piece => -piece.size())
  sloping = pieces.count(piece => piece.size() >= least_sloping)
  nothing = List.filled(step_count, List<Size>())
  var pile = Pile { strands: List.filled(pieces.size, none), tops: nothing, bottoms: nothing }
  for at, piece in take pieces { pile.put(at, piece) }

  for at in 0..sloping {
    var whole = pile.strands[at].take() else continue
    while pile.take_beside(whole, :below, settings) is some(lower) {
      whole.beads.extend(lower.beads)
    }

    while pile.take_beside(whole, :above, settings) is some(upper) {
      whole.beads = upper.beads + whole.beads
    }

    pile.put(at, whole)
  }

  pile.strands.filter_map(each => each)
}

// Returns how many unlisted channels may be between a strand of so many beads and another.
fn widest_gap(size: Size, settings: Settings) -> Int { Int(settings.gap_channels) + 4 * (size - 1) }

type Side = above | below

// Takes out the piece that a strand goes on into, if there is one.
fn Pile.take_beside(edit self, whole: Strand, side: Side, settings: Settings) -> Strand? {
  var best: (Size, F64)? = none, last_gap = widest_gap(whole.size(), settings), gap = -1
  while gap < last_gap {
    gap += 1
    step = if side == :below { whole.bottom().step + gap + 1 } else { whole.top().step - gap - 1 }
    if not 0 <= step < @tops.size { break }
    for at in if side == :below { @tops[step] } else { @bottoms[step] } {
      piece = @strands[at] else continue
      if gap > widest_gap(piece.size(), settings) { continue }
      found = match side {
        :below if piece.top().step == step => misfit(whole, piece)
        :above if piece.bottom().step == step => misfit(piece, whole)
        else => none
      }

      cost = (found else continue) + F64(gap) / F64(2 * course_size)
      if best is some((_, least)) and least <= cost { continue }

      // It needn't look much further, since two bursts that cross come apart together.
      if best is none { last_gap = min(last_gap, gap + gap / 2 + course_size) }
      best = (at, cost)
    }
  }

  (chosen, _) = try best
  @strands[chosen].take()
}

// Noise seldom puts a line out by this many standard errors.
const standard_errors = 3.0

// A curve may put it out by this share of the time that it's hidden for.
const bend_share = 0.15

// Returns how badly two pieces fit, or none if they aren't one burst's.
fn misfit(upper: Strand, lower: Strand) -> F64? {
  // The wider the gap is, the more beads it takes to aim across it.
  count = max(strand.channels_between(upper.bottom(), lower.top()), course_size + least_sloping)
  (above, below) = (upper.beads.last_items(count), lower.beads.first_items(count))
  (one, other) = (strand.width_of(above), strand.width_of(below))
  if not strand.are_alike(one, other) { return none }

  slack = strand.slack_for(min(one, other))
  gap_mhz = upper.bottom().mhz - lower.top().mhz
  if below.size < least_sloping {
    return misfit_of_few(strand.line_of(above), below, gap_mhz, slack)
  }

  if above.size < least_sloping {
    return misfit_of_few(strand.line_of(below), above, gap_mhz, slack)
  }

  (going, coming) = (strand.line_of(above), strand.line_of(below))
  if not keeps_pace(going, coming, slack / (above[0].mhz - below[below.size - 1].mhz)) {
    return none
  }

  // The two tangents of a curve meet halfway, but the surer line is trusted further.
  mhz = upper.bottom().mhz - gap_mhz * F64(above.size) / F64(above.size + below.size)
  miss = (going.time_at(mhz) - coming.time_at(mhz)).abs()
  error = going.error_at(mhz).hypot(coming.error_at(mhz))
  hidden_rows = gap_mhz * (going.pace + coming.pace).abs() / 2.0
  if miss > slack + standard_errors * error + bend_share * hidden_rows { return none }

  // The lines of two bursts that cross meet halfway too.
  (miss + gap_mhz * (going.pace - coming.pace).abs() / 4.0) / slack
}

// A few beads have no line of their own, so they never fit as well as a piece that has.
fn misfit_of_few(line: Line, beads: [Bead], gap_mhz: F64, slack: F64) -> F64? {
  mhz = mean(beads.map(bead => bead.mhz))
  miss = (line.time_at(mhz) - mean(beads.map(bead => bead.pulse.row))).abs()
  bend = 2.0 * bend_share * gap_mhz * line.pace.abs()
  if miss <= slack + standard_errors * line.error_at(mhz) + bend {
    1.0 + miss / slack
  } else {
    none
  }
}

// A burst may be this many times as slow when it comes out again, or as fast.
const slowing_ratio = 4.0
const speeding_ratio = 2.0

// Paces that differ by no more than `slack` can't be told apart.
fn keeps_pace(going: Line, coming: Line, slack: F64) -> Bool {
  margin = slack + standard_errors * going.pace_error().hypot(coming.pace_error())
  coming.pace <= slowing_ratio * max(going.pace, 0.0) + margin
    and going.pace <= speeding_ratio * max(coming.pace, 0.0) + margin
}
