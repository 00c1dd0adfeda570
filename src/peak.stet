// Finds when the light in one channel peaks. Heights are in standard deviations above the
// background.
//
// Noise hides the very top, and a receiver may clip far more of it. So the peak is placed among the
// rows that are about as bright as the brightest, by how steep the flanks on each side of them are.

import ./stats { median }
import ./sweep { instant_rows }

// One side of a peak, going away from it.
data Flank {
  // Where it leaves the top.
  row: F64,
  // The rows that it takes to halve from there, or 0 if it's sheer.
  halving: F64,
  // The rows that it takes to halve further down, or 0 if it's too faint to tell.
  later_halving: F64,
}

pub type Peak { rise: Flank, decay: Flank } where rise.halving + decay.halving > 0.0

// Returns the peak's row, if its rise is so many times as round as its decay. A bell curve is twice
// as round as an exponential, since it's twice as far from its peak at the same height and slope.
pub fn Peak.row(self, roundness: F64) -> F64 {
  (up, down) = (roundness * @rise.halving, @decay.halving)
  @rise.row + (@decay.row - @rise.row) * up / (up + down)
}

// Returns the rows that its two flanks take to halve. That's about its width, if it isn't clipped.
pub fn Peak.flank_rows(self) -> F64 { @rise.halving + @decay.halving }

// Roundness is rarely over 2. This has a margin, since a slope is measured some way below the top.
const max_roundness = 3.0

// A rise that's seen to be round is taken for nearly a bell curve.
const bell_roundness = 1.8

// A round flank takes this many times as long to halve at the top as it does further down. An
// exponential takes just as long.
const round_rise_ratio = 1.015
const round_decay_ratio = 1.03

// Returns the least and the most roundness that a ridge's peaks may have. It matters where much of
// the top is clipped. One channel's flanks are too noisy to tell, so the channels vote.
pub fn roundness_range(peaks: [Peak]) -> (F64, F64) {
  round_decays =
    peaks.count(each => each.decay.halving > round_decay_ratio * each.decay.later_halving)
  round_rises =
    peaks.count(each => each.rise.halving > round_rise_ratio * each.rise.later_halving > 0.0)
  if round_decays * 2 > peaks.size { return (1.0 / max_roundness, max_roundness) }

  // No rise is less round than an exponential decay.
  (if round_rises * 5 > peaks.size * 3 { bell_roundness } else { 1.0 }, max_roundness)
}

// Noise may be this high.
const noise_height = 2.0

// The top reaches down from the highest reading by the noise, or by this share if that's more.
const top_share = 0.03

// Returns the first high peak of a passage's heights, which begin at `first_row`. There's none if
// it's under twice the threshold, or if it's a block, since then its edges say all that's known.
pub fn find(heights: [F64], first_row: Size, threshold: F64) -> Peak? {
  find_brief(without_flashes(heights), first_row, threshold)
}

// Returns the lowest height that's in the top of a peak.
pub fn top_from(highest: F64) -> F64 { highest - max(noise_height, top_share * highest) }

// This is `find` for a top that may be as brief as a crackle, so it takes a bright one for the
// peak.
pub fn find_brief(heights: [F64], first_row: Size, threshold: F64) -> Peak? {
  at = first_top(heights)
  if heights[at] <= 2.0 * max(threshold, noise_height) { return none }

  top = top_from(heights[at])
  before = Flank.of(heights[..at + 1].reversed(), top, threshold)
  after = Flank.of(heights[at..], top, threshold)
  if before.halving + after.halving <= 0.0 { return none }
  row = F64(first_row + at)
  Peak {
    rise: Flank { ..before, row: row - before.row },
    decay: Flank { ..after, row: row + after.row },
  }
}

// A running median takes out a crackle or a spike, and leaves a flank where it is.
fn without_flashes(heights: [F64]) -> List<F64> {
  dark = List.filled(instant_rows, 0.0)
  padded = dark + heights + dark
  List.filled_by(heights.size, at => median(copy padded[at..at + 2 * instant_rows + 1]))
}

// Noise would choose between two humps that are alike, so this share of the highest is enough.
const hump_share = 0.6

// Returns the position of the top of the first high hump.
fn first_top(heights: [F64]) -> Size {
  highest = heights.max() else panic("a passage has a row")
  var top: Size = 0
  for at, height in heights {
    if heights[top] >= hump_share * highest and height < heights[top] / 2.0 { break }
    if height > heights[top] { top = at }
  }

  top
}

// `heights` begin in the top, and the flank's row is counted from there.
fn Flank.of(heights: [F64], top: F64, threshold: F64) -> Flank {
  hump = heights[..heights.find_where(height => height < top / 2.0) else heights.size]
  last = hump.find_last_where(height => height >= top) else panic("it begins in the top")

  // Only the readings below the top are measured, since those in it may be clipped.
  below = heights[last + 1..]
  start = below.first() else 0.0
  if start <= noise_height {
    return Flank { row: F64(last) + 0.5, halving: 0.0, later_halving: 0.0 }
  }

  halving = rows_down_to(below, start / 2.0)
  low = max(start / 8.0, threshold + 1.0)
  more_halvings = (start / 2.0 / low).log2()
  Flank {
    row: F64(last + 1) - min((top / start).log2() * halving, 1.0),
    halving,
    later_halving: if more_halvings > 0.0 {
      (rows_down_to(below, low) - halving) / more_halvings
    } else {
      0.0
    },
  }
}

// Returns the rows that some heights take to fall to a level, which is below the first of them.
fn rows_down_to(heights: [F64], level: F64) -> F64 {
  // Noise takes a flank back and forth across the level, so its first crossing would be too early.
  end = heights.find_where(height => height <= level / 2.0) else heights.size
  falling = (heights.first_items(end + 1) + [0.0]).sorted().reversed()
  at = falling.count(height => height > level)
  (above, under) = (falling[at - 1], max(falling[at], min(level, 1.0)))
  F64(at - 1) + (above / level).ln() / (above / under).ln()
}
