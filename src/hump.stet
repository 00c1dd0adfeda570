// Finds the light in one channel that stands clear of a continuum. Heights are in standard
// deviations above the background.
//
// A burst that adds twice what a continuum does has fallen to a third of its height once it's over.
// So a hump is a top that falls below half of its height on both sides, and soon.

import ./settings { Settings }
import ./sweep { instant_rows }

pub data Humps {
  // For each height, whether it's in a hump.
  is_lit: List<Bool>,
  // Something is above the continuum in the last rows, and may yet turn out to be a hump.
  is_rising: Bool,
}

// A hump is this much more than the threshold above the continuum, so that noise makes none.
const spare_height = 2.5

pub fn least_height(settings: Settings) -> F64 { settings.threshold + spare_height }

// The continuum is measured over twice a hump's width on each side, or at least this many rows.
const min_side_rows = 8

pub fn find(heights: [F64], settings: Settings) -> Humps {
  least = least_height(settings)
  var tops = List.filled_by(heights.size, at => Size(at)).filter(at => heights[at] >= least)
  tops.sort_by(at => -heights[at])

  // A hump may be on the flank of a higher one, or under a spark, so lower tops are tried too.
  var is_tried = List.filled(heights.size, false), is_lit = copy is_tried, is_rising = false
  for top in tops {
    if is_tried[top] { continue }
    height = heights[top]
    first = top - count_over(heights[..top], height / 2.0, -1)
    end = top + count_over(heights[top..], height / 2.0, 1)
    for at in first..end { is_tried[at] = true }
    if end - first >= settings.steady_rows { continue }

    side_rows = max(min(2 * (end - first), settings.lull_rows()), min_side_rows)
    (before, after) =
      (heights[..first].last_items(side_rows), heights[end..].first_items(side_rows))
    (earlier, later) = (level_of(before), level_of(after))
    if height - max(earlier, later) < least { continue }
    if after.is_empty() {
      if end - first > instant_rows and earlier > 1.0 { is_rising = true }
      continue
    }

    if is_fading(heights[top..end], settings) { continue }
    from = top - count_over(heights[first - before.size..top], foot_of(earlier, settings), -1)
    to = top + count_over(heights[top..end + after.size], foot_of(later, settings), 1)
    for at in from..to { (is_lit[at], is_tried[at]) = (true, true) }
  }

  Humps { is_lit, is_rising }
}

// Counts the heights on end that reach a level, from the first if `direction` is 1 or else the
// last.
fn count_over(heights: [F64], level: F64, direction: Int) -> Size {
  if direction > 0 {
    return heights.find_where(height => height < level) else heights.size
  }

  heights.size - 1 - (heights.find_last_where(height => height < level) else -1)
}

// The lower quartile, which a hump's own flank or the next burst of a group hardly moves.
fn level_of(side: [F64]) -> F64 { side.sorted().get(side.size / 4) else 0.0 }

// A continuum may waver by this share of its height.
const waver_share = 0.25

// Returns the height at which a hump sinks into a continuum.
fn foot_of(level: F64, settings: Settings) -> F64 {
  level + max(settings.threshold, waver_share * level)
}

// A burst falls from three quarters of its height to half in one part of `steady_rows` in this
// many.
const fading_ratio = 6

// Says whether a top is only the start of a continuum that fades. `heights` run from it to half.
fn is_fading(heights: [F64], settings: Settings) -> Bool {
  heights.count(height => height < 0.75 * heights[0]) * fading_ratio > settings.steady_rows
}
