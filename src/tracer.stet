// Links each row's bright spans to those of the rows before, to make ridges.

import graph { UnionFind }
import ./ridge { Ending, Ridge, Span }
import ./settings { Settings }

// A ridge takes in any span that lights one of these channels, up to and including `last_row`.
data Reach { first: Size, last: Size, last_row: Int, is_crossing: Bool = false }

// A ridge that may still grow.
type Trail {
  ridge: Ridge,
  // A span from its first row.
  start: Span,
  reaches: List<Reach>,
  // The channels that it could reach at an earlier row, to tell whether it's moving.
  checkpoint: Span? = none,
}

fn Trail.absorb(edit self, take other: Trail) {
  Trail { ridge, start, reaches, checkpoint } = take other
  if start.row < @start.row { (@start, @checkpoint) = (start, checkpoint) }
  @ridge.absorb(ridge)
  @reaches.append(reaches)
}

// A ridge has moved if either edge has shifted by more than its width over this.
const width_per_move = 8

// Returns why a trail ends at this row, or none if it goes on.
fn Trail.close_row(edit self, row: Size, settings: Settings) -> Ending? {
  @reaches.retain(reach => reach.last_row > row)
  first = @reaches.map(reach => reach.first).min() else return :faded
  last = @reaches.map(reach => reach.last).max() else return :faded
  if row - @ridge.area.first_row + 1 >= settings.max_burst_rows { return :cut_short }

  // A ridge that's out of sight behind a mask isn't standing still.
  if @ridge.area.last_row < row { return none }
  if @checkpoint is some(before) {
    if row - before.row < settings.steady_rows { return none }
    shift = max((first - before.first).abs(), (last - before.last).abs())
    if shift * width_per_move <= last - first { return :stood_still }
  }

  @checkpoint = Span { row, first, last }
  none
}

pub type Tracer { settings: Settings, trails: List<Trail> = [] }

pub fn Tracer.new(settings: Settings) -> Tracer { Tracer { settings } }

// The first row of any ridge that's still open.
pub fn Tracer.oldest_row(self) -> Size? { @trails.map(trail => trail.ridge.area.first_row).min() }

// Takes one row's spans, in order of channel, and returns the ridges that have now ended.
pub fn Tracer.advance(edit self, row: Size, spans: [Span], is_masked: [Bool]) -> List<Ridge> {
  reaches = spans.map(span => reach_of(span, is_masked, @settings))

  // Spans belong together if one reaches the next, or if the same trail reaches them.
  var groups = UnionFind.new()
  for i in 1..spans.size {
    if spans[i].first <= reaches[i - 1].last { _ = groups.union(i - 1, i) }
  }

  var joining: List<Trail?> = List.filled(spans.size, none)
  var trails = List<Trail>()
  var earlier = replace(edit @trails, []), firsts = List<Size?>()
  for edit trail in earlier {
    firsts.push(link(edit trail.reaches, row, spans, edit groups))
  }

  for i, trail in take earlier {
    if firsts[i] is some(first) {
      join(edit joining[groups.find(first)], trail)
    } else {
      trails.push(trail)
    }
  }

  for i, span in spans {
    edit group = joining[groups.find(i)]
    start = group?.start else span
    var trail = Trail { ridge: Ridge.of(span), start, reaches: [reaches[i]] }
    if crossing_of(span, reaches[i], start, is_masked, @settings) is some(crossing) {
      trail.reaches.push(crossing)
    }

    join(edit group, trail)
  }

  for group in take joining {
    if take group is some(trail) { trails.push(trail) }
  }

  @keep_open(trails, row)
}

// Ends every ridge that's still open.
pub fn Tracer.finish(edit self, ending: Ending) -> List<Ridge> {
  replace(edit @trails, []).map(trail => Ridge { ..trail.ridge, ending })
}

// Keeps the trails that may go on after this row, and returns the ridges of the others.
fn Tracer.keep_open(edit self, take trails: List<Trail>, row: Size) -> List<Ridge> {
  var ended = List<Ridge>()
  for each in take trails {
    var trail = each
    if trail.close_row(row, @settings) is some(ending) {
      ended.push(Ridge { ..trail.ridge, ending })
    } else {
      @trails.push(trail)
    }
  }

  ended
}

// Puts all the spans that a trail reaches in one group, and returns the position of one of them.
fn link(edit reaches: [Reach], row: Size, spans: [Span], edit groups: UnionFind) -> Size? {
  var found: Size? = none
  for edit reach in reaches {
    if reach.last_row < row { continue }
    var at = spans.partition_point(span => span.last < reach.first)
    while at < spans.size and spans[at].first <= reach.last {
      if found is some(first) { _ = groups.union(first, at) } else { found = at }
      at += 1

      // The ridge has come out. To wait any longer would only catch the next burst.
      if reach.is_crossing { reach.last_row = row }
    }
  }

  found
}

fn join(edit group: Trail?, take trail: Trail) {
  if edit group is some(joined) { joined.absorb(trail) } else { group = trail }
}

fn reach_of(span: Span, is_masked: [Bool], settings: Settings) -> Reach {
  steps = Int(settings.gap_channels) + 1
  Reach {
    first: step_from(span.first, -1, steps, is_masked),
    last: step_from(span.last, 1, steps, is_masked),
    last_row: span.row + settings.gap_rows + 1,
  }
}

// A ridge's pace is only known once its middle has moved this many channels.
const min_channels_moved = 2

// Bursts slow down as they fall, so a ridge is given this many times as long as its pace suggests.
const crossing_allowance = 3

// A slow ridge is out of sight for many rows while it's behind masked channels. If a span is
// heading into some, this returns a reach on their far side, which lasts until the ridge should be
// there.
fn crossing_of(
  span: Span,
  reach: Reach,
  start: Span,
  is_masked: [Bool],
  settings: Settings,
) -> Reach? {
  moved = (span.first + span.last - start.first - start.last) / 2
  if moved.abs() < min_channels_moved { return none }

  (near, far) = if moved > 0 { (span.last, reach.last) } else { (span.first, reach.first) }
  ahead = is_masked[min(near, far)..max(near, far)]
  hidden = min(near, far) + try ahead.find(true)
  age = span.row - start.row
  wait = crossing_allowance * ahead.count(masked => masked) * age / moved.abs()

  // Learning stops while a ridge is open, so one that's young can't hold it up for long.
  Reach {
    first: min(hidden, far),
    last: max(hidden, far),
    last_row: reach.last_row + min(wait, age + settings.steady_rows),
    is_crossing: true,
  }
}

// Returns the unmasked channel that's so many unmasked channels away, or the last before the edge.
fn step_from(start: Size, direction: Int, steps: Int, is_masked: [Bool]) -> Size {
  var reached = start, channel = start + direction, left = steps
  while left > 0 and 0 <= channel < is_masked.size {
    if not is_masked[channel] { (reached, left) = (channel, left - 1) }
    channel += direction
  }

  reached
}
