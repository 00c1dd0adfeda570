// Finds where each burst passes through one channel. Heights are in standard deviations above the
// background.
//
// A pulse may be one row wide or a thousand, and a thin one may be on top of a broad one. So the
// heights are searched again and again, each time with half as many, and without what's thinnest.

import ./lane { Lane }
import ./stats

pub data Pulse {
  // The middle of its upper half. That's steadier than its top, which it's beside if it's lopsided.
  row: F64,
  // Its rows at half of its height.
  width: F64,
  // The higher of its two dips, and its height from there.
  dip: F64,
  height: F64,
  // The highest reading in its upper half. That may be in a tip that's too thin to count above.
  highest: F64,
}

pub fn Pulse.top(self) -> F64 { @dip + @height }

// Says whether a row is in its upper half.
pub fn Pulse.covers(self, row: F64) -> Bool { (row - @row).abs() <= @width / 2.0 }

// Noise hardly moves a pulse that's this high, so no coarser search need look at it.
const sure_height = 12.0

// Returns the pulses in a lane's own light that aren't hidden, in order.
pub fn find(lane: Lane) -> List<Pulse> {
  var heights = copy lane.heights, stride: Size = 1, pulses = List<Pulse>()

  // For each row, the length of the stretch that was erased there.
  var erased = List.filled(heights.size, 0.0)
  while F64(heights.size) > least_width {
    found = pulses_in(heights, F64(stride))
    coarser = found.map(each => each.in_rows(F64(stride))).filter(each => not each.is_skirt(erased))
    pulses = merged(pulses, coarser)
    for each in found {
      if each.height < sure_height { continue }
      (first, end) = each.erase(edit heights)
      for edit rows in erased[first * stride..].first_items((end - first) * stride) {
        rows = max(rows, F64((end - first) * stride))
      }
    }

    (heights, stride) = (coarsened(heights), 2 * stride)
  }

  pulses.filter(each => each.is_seen_in(lane)).map(each => Pulse {
    ..each,
    row: each.row + F64(lane.first_row),
    highest: each.part_of(lane.heights).max() else each.highest,
  })
}

// Takes one that's measured in heights, each of which stands for `stride` rows.
pub fn Pulse.in_rows(self, stride: F64) -> Pulse {
  Pulse { ..self, row: (@row + 0.5) * stride - 0.5, width: @width * stride }
}

// Returns the position that's a share of its width from its middle, among so many.
fn Pulse.position(self, share: F64, count: Size) -> Size {
  (@row + share * @width).round().to_int_clamped(0, count - 1)
}

// Returns the items of a list that are in its upper half.
fn Pulse.part_of<T>(self, items: [T]) -> [T] {
  items[@position(-0.5, items.size)..=@position(0.5, items.size)]
}

// Says whether it may be just what's left of one that was erased.
fn Pulse.is_skirt(self, erased: [F64]) -> Bool { @part_of(erased).any(rows => 2.0 * rows > @width) }

// With over a third of it hidden, there's no telling where it peaks.
fn Pulse.is_seen_in(self, lane: Lane) -> Bool {
  is_hidden = @part_of(lane.is_hidden)
  lane.is_own[@position(0.0, lane.is_own.size)]
    and is_hidden.count(hidden => hidden) * 3 <= is_hidden.size
}

// A pulse's flank falls by at least this share from one height to the next.
const flank_share = 0.1

// Takes it out of the heights that it was found in, and returns the first position that it had and
// the end. A bright one's foot is far wider than it is.
fn Pulse.erase(self, edit heights: [F64]) -> (Size, Size) {
  first = @foot_in(heights, -1) + 1
  end = max(@foot_in(heights, 1), first)
  for at in first..end {
    heights[at] = min(heights[at], stats.between(heights, first, end, at))
  }

  (first, end)
}

fn Pulse.foot_in(self, heights: [F64], direction: Int) -> Size {
  var at = @position(F64(direction) / 2.0, heights.size)
  while heights[at] > 0.0
      and heights.get(at + direction) is some(next)
      and next < (1.0 - flank_share) * heights[at] {
    at += direction
  }

  at
}

// Takes out whatever is under three heights wide, and averages each pair of what's left.
fn coarsened(heights: [F64]) -> List<F64> {
  last = heights.size - 1
  lows = List.filled_by(heights.size, at => {
    min(heights[at], min(heights[max(at - 1, 0)], heights[min(at + 1, last)]))
  })

  List.filled_by(heights.size.ceil_div(2), half => {
    (one, other) = (2 * half, min(2 * half + 1, last))
    both = max(lows[one], lows[other])
    (max(both, lows[max(one - 1, 0)]) + max(both, lows[min(other + 1, last)])) / 2.0
  })
}

// Each search finds the pulses that are between so many heights wide. The first finds thinner ones
// too.
const least_width = 3.0
const most_width = 8.0

// A pulse's dips are within so many heights of its top.
const side_size = 20

// A burst that shows falls by half, or by five times the noise. These leave a little for noise.
const least_share = 0.3
const least_height = 4.5

// Averages have less noise, so a broad pulse need only be this high.
const least_broad_height = 2.5

// A pulse that's over this wide has a long tail if it falls by this share in the far half of a
// side.
const tip_width = 4.0
const tail_share = 0.25

// Each height stands for `stride` rows. The pulses' rows and widths are counted in heights.
fn pulses_in(heights: [F64], stride: F64) -> List<Pulse> {
  least = max(least_height / stride.sqrt(), least_broad_height)
  var pulses = List<Pulse>()
  for top in 1..heights.size - 1 {
    found = at_top(heights, top, least) else continue
    if found.width > most_width or (stride > 1.0 and found.width < least_width) { continue }

    // If it has a long tail, this is only its tip, and the next search will see all of it.
    tail = dip_within(side_size / 2, heights, top) - found.dip
    if found.width > tip_width and tail > tail_share * found.height + 1.0 { continue }
    pulses.push(found)
  }

  pulses
}

// Returns the pulse whose top is at a position, if there's one that's at least so high. Its row and
// its width are counted in heights.
pub fn at_top(heights: [F64], top: Size, least: F64) -> Pulse? {
  peak = heights[top]
  if peak < least or peak <= heights[top - 1] or peak < heights[top + 1] { return none }
  dip = dip_within(side_size, heights, top)
  if peak - dip < max(least, least_share * peak) { return none }

  half = (peak + dip) / 2.0
  (rise, decay) = (crossing(heights, top, -1, half), crossing(heights, top, 1, half))
  Pulse {
    row: middle_over(heights, rise, decay, half),
    width: decay - rise,
    dip,
    height: peak - dip,
    highest: peak,
  }
}

// Returns the higher of the dips that are within so many heights of a top.
fn dip_within(size: Int, heights: [F64], top: Size) -> F64 {
  max(dip_beside(size, heights, top, -1), dip_beside(size, heights, top, 1))
}

// A bright pulse's own flank may rise again by this share of it.
const rise_share = 0.05

// Returns how low the heights go on one side of a top, before any is higher than it. Of two tops
// that are level, the first counts as higher.
fn dip_beside(size: Int, heights: [F64], top: Size, direction: Int) -> F64 {
  var dip = heights[top]
  for away in 1..=size {
    height = heights.get(top + direction * away) else break
    if height > heights[top] or (direction < 0 and height == heights[top]) { break }

    // That's the next pulse, and what's beyond it doesn't count.
    is_deep = dip <= (1.0 - least_share) * heights[top]
    if is_deep and height - dip > least_height + rise_share * heights[top] { break }
    dip = min(dip, height)
  }

  max(dip, 0.0)
}

// Returns where the heights on one side of a top fall to a level, which is over that side's dip.
fn crossing(heights: [F64], top: Size, direction: Int, level: F64) -> F64 {
  var at: Int = top
  while heights[at + direction] > level { at += direction }

  // A reading far below the background would leave a thin pulse no width at all.
  F64(at)
    + F64(direction) * (heights[at] - level) / (heights[at] - max(heights[at + direction], 0.0))
}

// Returns the center of what's over a level, from one crossing to the next. The heights are joined
// by straight lines, so that it hardly matters where the rows fall.
fn middle_over(heights: [F64], rise: F64, decay: F64, level: F64) -> F64 {
  var from = rise, before = 0.0, area = 0.0, moment = 0.0
  while from < decay {
    to = min(from.floor() + 1.0, decay)
    after = if to < decay { heights[to.to_int_clamped()] - level } else { 0.0 }
    area += (to - from) * (before + after) / 2.0
    moment += (to - from) * (before * (2.0 * from + to) + after * (from + 2.0 * to)) / 6.0
    (from, before) = (to, after)
  }

  moment / area
}

// Two searches may find the same pulse. It's another, on top, if it's this many times as thin.
const thin_ratio = 3.0

// Noise makes pulses on a broad one that are this many times as thin.
const noise_ratio = 5.0

// Adds a search's pulses to those of the finer ones, in order. Where both have a faint one the
// coarser is kept, since it has less noise, unless it has run several together.
fn merged(finer: [Pulse], coarser: [Pulse]) -> List<Pulse> {
  var is_kept = List.filled(finer.size, true), added = List<Pulse>()
  for pulse in coarser {
    first = finer.partition_point(each => each.row < pulse.row - pulse.width / 2.0)
    end = finer.partition_point(each => each.row <= pulse.row + pulse.width / 2.0)
    inside = finer[first..end]
    if inside.find_where(each => each.width * thin_ratio >= pulse.width) is some(same) {
      if inside[same].height >= sure_height { continue }
      if inside.count(each => each.width * noise_ratio >= pulse.width) > 1 { continue }
      is_kept[first + same] = false
    }

    added.push(pulse)
  }

  for at, each in finer {
    if is_kept[at] { added.push(each) }
  }

  added.sorted_by(each => each.row)
}
