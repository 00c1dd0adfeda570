// Links the pulses of one burst from channel to channel.
//
// Only pulses that plainly follow each other are linked here, so a strand ends wherever its burst
// is hidden, or runs into another. src/splice.stet joins the pieces.

import ./line { Line, Mark }
import ./pulse { Pulse }
import ./settings { Settings }
import ./stats { mean }

// A pulse and its channel. `step` counts the unlisted channels that are above that.
pub data Bead { step: Size, channel: Size, mhz: F64, pulse: Pulse }

// Its beads run from high frequencies to low, with at most one in a channel.
pub data Strand { beads: List<Bead> } where beads.size > 0

pub fn Strand.size(self) -> Size { @beads.size }

pub fn Strand.top(self) -> Bead { @beads[0] }

pub fn Strand.bottom(self) -> Bead { @beads[@beads.size - 1] }

// Returns up to 32 of some beads, evenly spread.
pub fn samples_of(beads: [Bead]) -> List<Bead> {
  count = min(beads.size, 32)
  List.filled_by(count, at => beads[(2 * at + 1) * beads.size / (2 * count)])
}

pub fn marks_of(beads: [Bead]) -> List<Mark> {
  beads.map(bead => Mark { mhz: bead.mhz, time: bead.pulse.row })
}

// Returns the line of row against frequency through some beads.
pub fn line_of(beads: [Bead]) -> Line { Line.through(marks_of(beads)) }

pub fn width_of(beads: [Bead]) -> F64 { mean(beads.map(bead => bead.pulse.width)) }

// This counts listed channels too.
pub fn channels_between(one: Bead, other: Bead) -> Int { (one.channel - other.channel).abs() - 1 }

// Returns by how many rows a burst's pulses may miss its line. Two bursts that run together are
// further than that from either's.
pub fn slack_for(width: F64) -> F64 { max(0.3 * width, 1.5) }

// Says whether two widths may be one burst's, in channels that are near each other.
pub fn are_alike(width: F64, other: F64) -> Bool {
  max(width, other) <= 2.0 * min(width, other) + 1.0
}

// A strand may skip this many channels, if enough of them are listed.
const most_skipped = 6

// Returns the strands that some beads make. There's a list for each step, in order of row.
pub fn find(steps: [List<Bead>], settings: Settings) -> List<Strand> {
  var open = List<Strand>(), ended = List<Strand>()
  for beads in steps {
    next = beads.first() else continue
    for each in take replace(edit open, []) {
      if next.step - each.bottom().step - 1 <= settings.gap_channels
          and channels_between(each.bottom(), next) <= most_skipped {
        open.push(each)
      } else {
        ended.push(each)
      }
    }

    link(edit open, beads, settings)
  }

  ended + open
}

// A strand's course is taken from this many of its beads, once it has them.
pub const course_size = 8

// Adds each of the next channel's beads to the strand that it fits best, or begins a new one.
fn link(edit open: List<Strand>, beads: [Bead], settings: Settings) {
  var fits: List<(Size, F64)?> = List.filled(beads.size, none)
  for owner, each in open {
    (at, misfit) = each.next_among(beads, settings) else continue

    // A longer strand keeps its bead, so that one which noise began doesn't cut it in two.
    rank = misfit - F64(min(each.size(), course_size))
    if fits[at] is some((_, best)) and best <= rank { continue }
    fits[at] = (owner, rank)
  }

  for at, bead in beads {
    if fits[at] is some((owner, _)) {
      open[owner].beads.push(bead)
    } else {
      open.push(Strand { beads: [bead] })
    }
  }
}

// A burst that's found at all takes no more than this many times its width to fall by a channel,
// besides the rows that a ridge may skip.
const widths_per_channel = 3.0

// Returns the position of the bead that fits it best, and its misfit, which is from 0 to 1.
fn Strand.next_among(self, beads: [Bead], settings: Settings) -> (Size, F64)? {
  course = @beads.last_items(course_size)
  (due, width) = (line_of(course).time_at(beads[0].mhz), width_of(course))
  early = slack_for(width)

  // One bead says nothing of the pace.
  late = early
    + if course.size > 1 { 0.0 } else { widths_per_channel * width + F64(settings.gap_rows) }
  var best: (Size, F64)? = none
  for at in beads.partition_point(bead => bead.pulse.row < due - early)..beads.size {
    misfit = (beads[at].pulse.row - due).abs() / late
    if misfit > 1.0 { break }
    if not are_alike(width, beads[at].pulse.width) { continue }
    if best is some((_, least)) and least <= misfit { continue }
    best = (at, misfit)
  }

  best
}
