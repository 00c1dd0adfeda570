// Finds how lopsided a burst's pulses are. One channel is too noisy to tell, and its top may be
// clipped, so this goes by many. Heights are in standard deviations above the background, and
// `height_at` takes a row and a channel.

import ./area { Area }
import ./peak { Peak }
import ./pulse { Pulse }
import ./settings { Settings }
import ./stats { median, middle_mean }
import ./strand { Bead }

// A pulse with its heights from one foot to the other, which begin at `first_row`.
data Profile { pulse: Pulse, first_row: Size, heights: List<F64> }

// A thinner pulse has too few rows on its flanks to measure them.
const least_broad_width = 5.0

// Noise makes a faint pulse seem more lopsided than it is. So its top is only moved from its middle
// to within this share of its true width.
const doubt_share = 0.1

// Returns the share of their width by which some beads' tops are later than their middles.
// Only the rows of `around` are looked at.
pub fn of(
  beads: [Bead],
  around: Area,
  height_at: fn(Size, Size) -> F64,
  settings: Settings,
) -> F64 {
  broadest = beads.sorted_by(bead => -bead.pulse.width).first_items(max(beads.size / 4, 12))
  samples = strand.samples_of(broadest)
  profiles = samples.filter_map(bead => profile_of(bead, around, height_at))
  if profiles.size * 2 <= samples.size { return 0.0 }

  is_broad = median(samples.map(bead => bead.pulse.width)) >= least_broad_width
  if is_broad and by_flanks(profiles, settings) is some(skew) { return skew }
  by_tops(profiles)
}

// The highest reading of a faint pulse or a block may be anywhere near its top, so this has to be
// more than chance.
fn by_tops(profiles: [Profile]) -> F64 {
  shares = profiles.map(each => each.share_to(each.highest_row()))
  skew = stats.mean(shares)
  error = (shares.sum(share => (share - skew).powi(2))).sqrt() / F64(shares.size)
  if skew.abs() > max(3.0 * error, doubt_share) { skew } else { 0.0 }
}

// A pulse is even if its flanks would put its top within this share of its width of its middle.
const even_share = 0.05

// Returns none if most of the pulses are too faint or are blocks.
fn by_flanks(profiles: [Profile], settings: Settings) -> F64? {
  var tops = List<(Profile, Peak)>()
  for each in profiles {
    tops.push((each, peak.find(each.heights, each.first_row, settings.threshold) else continue))
  }

  if tops.size * 2 <= profiles.size { return none }

  // Flanks that are alike have the same shape, though they may be too steep to show which.
  if middle_mean(tops.map(((each, top)) => each.share_to(top.row(1.0)))).abs() < even_share {
    return 0.0
  }

  (least, most) = peak.roundness_range(tops.map(((_, top)) => top))
  roundness = (least * most).sqrt()
  skew = middle_mean(tops.map(((each, top)) => each.share_to(top.row(roundness))))
  doubt = doubt_share * middle_mean(tops.map(((each, top)) => top.flank_rows() / each.pulse.width))
  skew - skew.clamp(-doubt, doubt)
}

fn Profile.share_to(self, row: F64) -> F64 { (row - @pulse.row) / @pulse.width }

// If several rows tie, this is midway between the first and the last.
fn Profile.highest_row(self) -> F64 {
  highest = @heights.max() else panic("a profile has its middle")
  first = @heights.find(highest) else panic("it's one of them")
  last = @heights.find_last_where(height => height == highest) else first
  F64(@first_row) + F64(first + last) / 2.0
}

// Returns none if other light is on top of its upper half.
fn profile_of(bead: Bead, around: Area, height_at: fn(Size, Size) -> F64) -> Profile? {
  (first, last) = (foot_of(bead, -1, around, height_at), foot_of(bead, 1, around, height_at))
  heights = List.filled_by(last - first + 1, at => height_at(first + at, bead.channel))
  Pulse { dip, height, .. } = bead.pulse
  if heights.any(each => each > dip + 1.5 * height + 3.0) { return none }
  floor = max(max(heights[0], heights[heights.size - 1]), 0.0)
  Profile { pulse: bead.pulse, first_row: first, heights: heights.map(each => each - floor) }
}

// A foot is within this many widths of a pulse's middle.
const foot_widths = 3.0

// Returns the row at which a bead's light is lowest on one side, before any other burst's.
fn foot_of(bead: Bead, direction: Int, around: Area, height_at: fn(Size, Size) -> F64) -> Size {
  Pulse { row, width, height, .. } = bead.pulse
  edge = row + F64(direction) * width / 2.0
  var foot = edge.round().to_int_clamped(around.first_row, around.last_row), at = foot + direction
  while around.has(at, bead.channel) and (F64(at) - row).abs() <= foot_widths * width {
    rise = height_at(at, bead.channel) - height_at(foot, bead.channel)
    if rise > max(height / 4.0, 5.0) { break }
    if rise < 0.0 { foot = at }
    at += direction
  }

  foot
}
