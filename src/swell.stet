// Finds where the light in one channel rises and falls again, whatever it's on top of. Heights are
// in standard deviations above the background.

import ./settings { Settings }

// The rows at which it's halfway up and halfway down again, going by the higher of its two dips.
// Its height is from that dip.
pub data Swell { channel: Size, rise: F64, decay: F64, dip: F64, height: F64 }

pub fn Swell.middle(self) -> F64 { (@rise + @decay) / 2.0 }

pub fn Swell.width(self) -> F64 { @decay - @rise }

// Returns how many rows later another's middle is, for each channel that it's further on.
pub fn Swell.pace_to(self, other: Swell) -> F64 {
  (other.middle() - @middle()) / F64(other.channel - @channel)
}

// A distinct burst falls by half. That's a third of its height if it only just stands clear of a
// continuum, and this leaves a little for noise.
const least_share = 0.3

// It also falls by this much more than the threshold.
const spare_height = 1.0

// Says whether a height is as far over a dip as a distinct burst's peak is.
pub fn stands_out(height: F64, dip: F64, settings: Settings) -> Bool {
  height - max(dip, 0.0) >= max(settings.threshold + spare_height, least_share * height)
}

// Says whether one like it might not stand out where the light is so high. This has a margin, since
// noise decides for one that only just does.
pub fn Swell.is_drowned_in(self, height: F64) -> Bool {
  height > 2.5 * (@dip + @height) or @height < least_share * height
}

// Returns the swells that are brief enough to be bursts of a group, in order. The heights begin at
// `first_row`.
pub fn find(heights: [F64], channel: Size, first_row: Size, settings: Settings) -> List<Swell> {
  tops = find_tops(heights, settings)
  var swells = List<Swell>()
  for at, top in tops {
    before = heights[(tops.get(at - 1) else 0)..top + 1].reversed()
    after = heights[top..(tops.get(at + 1) else heights.size)]
    dip = max(lowest(before), lowest(after))
    level = (heights[top] + dip) / 2.0
    row = F64(first_row + top)
    swell = Swell {
      channel,
      rise: row - rows_to(before, level),
      decay: row + rows_to(after, level),
      dip,
      height: heights[top] - dip,
    }

    if swell.width() <= F64(settings.spacing_rows()) { swells.push(swell) }
  }

  swells
}

// Returns the positions of the heights that stand out from a dip on each side.
fn find_tops(heights: [F64], settings: Settings) -> List<Size> {
  var tops = List<Size>(), dip: Size = 0, top: Size = 0
  for at, height in heights {
    if height > heights[top] {
      top = at
    } else if stands_out(heights[top], max(heights[dip], height), settings) {
      tops.push(top)
      (dip, top) = (at, at)
    } else if height < heights[dip] {
      (dip, top) = (at, at)
    }
  }

  tops
}

fn lowest(flank: [F64]) -> F64 { flank.min() else panic("a flank has its top") }

// Returns the rows that a flank takes to fall from its top to a level.
fn rows_to(flank: [F64], level: F64) -> F64 {
  at = flank.find_where(height => height < level) else panic("the level is over the flank's dip")
  F64(at) - (level - flank[at]) / (flank[at - 1] - flank[at])
}
