// Finds the light in one channel that stands clear of a continuum. Heights are in standard
// deviations above the background.
//
// A burst that adds twice what a continuum does has fallen to a third of its height once it's over.
// So a hump is a top that falls well below half of its height on both sides, and soon.

import ./settings { Settings }
import ./stats { median }
import ./sweep { instant_rows }

pub data Humps {
  // For each height, whether it's in a hump.
  is_lit: List<Bool>,
  // Something is above the continuum in the last rows, and may yet turn out to be a hump.
  is_rising: Bool,
}

pub fn find(heights: [F64], settings: Settings) -> Humps {
  var tops = List
    .filled_by(heights.size, at => Size(at))
    .filter(at => heights[at] > settings.threshold + spare_height)
  tops.sort_by(at => -heights[at])

  // A hump may be on the flank of a higher one, or under a spark, so lower tops are tried too.
  var is_tried = List.filled(heights.size, false), is_lit = copy is_tried, is_rising = false
  for top in tops {
    if is_tried[top] { continue }
    var cut = Cut.across(heights, top, 0.5, settings)
    for at in cut.first..cut.end() { is_tried[at] = true }
    if cut.after.is_empty() and cut.is_above_glow(settings) { is_rising = true }
    if not cut.is_hump(settings) {
      cut = Cut.across(heights, top, edge_share, settings)
      if not cut.is_hump_at_edge(settings) { continue }
    }

    (from, to) = cut.extent(settings)
    for at in from..to { (is_lit[at], is_tried[at]) = (true, true) }
  }

  Humps { is_lit, is_rising }
}

// The rows around a top that reach some share of its height, and the heights on each side of them.
data Cut {
  first: Size,
  level: F64,
  heights: [F64],
  // The top's position among those.
  top: Size,
  before: [F64],
  after: [F64],
  // These go further, to get past the other bursts of a group.
  far_before: [F64],
  far_after: [F64],
}

// The continuum is measured over twice a hump's width on each side, or at least this many rows.
const min_side_rows = 8

fn Cut.across(heights: [F64], top: Size, share: F64, settings: Settings) -> Cut {
  level = share * heights[top]
  first = (heights[..top].find_last_where(height => height < level) else -1) + 1
  end = top + count_over(heights[top..], level)
  far_rows = max(settings.lull_rows(), min_side_rows)
  side_rows = (2 * (end - first)).clamp(min_side_rows, far_rows)
  Cut {
    first,
    level,
    heights: heights[first..end],
    top: top - first,
    before: heights[..first].last_items(side_rows),
    after: heights[end..].first_items(side_rows),
    far_before: heights[..first].last_items(far_rows),
    far_after: heights[end..].first_items(far_rows),
  }
}

fn Cut.end(self) -> Size { @first + @heights.size }

fn count_over(heights: [F64], level: F64) -> Size {
  heights.find_where(height => height < level) else heights.size
}

// A hump is this much more than the threshold above a continuum, so that noise makes none.
const spare_height = 2.0

// The noise in a continuum's level. A side that's under this has none.
const dark_height = 1.0

// Its height without the highest few readings, which noise has raised.
fn Cut.body(self) -> F64 { @heights.sorted()[@heights.size - 1 - @heights.size / 8] }

fn Cut.is_above(self, glow: F64, settings: Settings) -> Bool {
  @heights.size < settings.steady_rows
    and @level >= glow + dark_height
    and @body() >= max(2.0 * (glow + dark_height), glow + spare_height + settings.threshold)
}

fn Cut.is_above_glow(self, settings: Settings) -> Bool {
  glow = glow_in(@before)
  @heights.size > instant_rows and glow > dark_height and @is_above(glow, settings)
}

fn Cut.is_hump(self, settings: Settings) -> Bool {
  if not @falls_soon(settings) { return false }

  // A flank is cut lower than its top was, and mustn't be cut in the continuum's own noise.
  glow = max(glow_in(@far_before), glow_in(@far_after))
  @is_above(glow, settings) and (not @is_flank() or @level >= foot_over(glow, settings))
}

fn Cut.is_flank(self) -> Bool { @heights.any(height => height > @heights[@top]) }

// If a continuum begins after a burst's top, or ends before it, the burst need never fall below
// half.
const edge_share = 0.7

// The rows may miss a burst's very top. So this ratio will do, if the continuum's edge is seen.
const least_ratio = 1.8

// Says whether it's dark on one side, and twice as high as the other.
fn Cut.is_hump_at_edge(self, settings: Settings) -> Bool {
  if not @falls_soon(settings) or @is_flank() { return false }
  (earlier, later) = (glow_in(@before), glow_in(@after))
  glow = max(earlier, later)

  // Away from its top a burst only falls, so a rise there is the continuum's edge.
  least_step = max(settings.threshold + spare_height, waver_share * glow)
  has_edge = [(@before + @heights[..@top + 1]).reversed(), @heights[@top..] + @after].any(
    flank => stats.steps(flank).any(step => step > least_step)
  )
  min(earlier, later) < max(dark_height, waver_share * glow)
    and @heights.size < settings.steady_rows
    and @level >= glow + dark_height
    and @body() >= glow + settings.threshold
    and @body() > glow * if has_edge { least_ratio } else { 2.0 }
}

// Says whether it's more than the start of a continuum that fades. That takes longer than a lull to
// halve, going by the lower half of its decay.
fn Cut.falls_soon(self, settings: Settings) -> Bool {
  middle = (@heights[@top] + @level) / 2.0
  not @after.is_empty()
    and F64(@heights[@top..].count(height => height < middle))
      <= F64(settings.lull_rows()) * (middle / @level).log2()
}

// The lower quartile, which a hump's own flank or the next burst of a group hardly moves.
fn glow_in(side: [F64]) -> F64 { side.sorted().get(side.size / 4) else 0.0 }

// A continuum may waver by this share of its height.
pub const waver_share = 0.25

// Returns the height at which a hump sinks into a continuum.
pub fn foot_over(glow: F64, settings: Settings) -> F64 {
  glow + max(settings.threshold, waver_share * glow)
}

// Returns a hump's first position and its end. Those are usually beyond the cut, but one that's
// only just above a continuum is cut in its noise.
fn Cut.extent(self, settings: Settings) -> (Size, Size) {
  (rise_foot, decay_foot) =
    (foot_over(glow_in(@far_before), settings), foot_over(glow_in(@far_after), settings))
  early = @heights[..@top].find_where(height => height >= rise_foot) else @top
  late = @heights[@top..].find_last_where(height => height >= decay_foot) else 0
  end = @first + @top + late + 1
  (
    if early > 0 { @first + early } else { @first - count_flank(@before.reversed(), settings) },
    if end < @end() { end } else { end + count_flank(@after, settings) },
  )
}

// Counts the heights on one side of a cut that are still the hump's. They run away from it.
fn count_flank(side: [F64], settings: Settings) -> Size {
  if side.is_empty() { 0 } else { count_over(side, foot_over(median(side), settings)) }
}
