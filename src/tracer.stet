// Links each row's bright spans to those of the rows before, to make ridges.

import graph { UnionFind }
import ./ridge { Ridge, Span }
import ./settings { Settings }

// A ridge takes in any span that lights one of these channels, up to and including `last_row`.
data Reach { first: Size, last: Size, last_row: Int }

// A ridge that may still grow. `start` is a span from its first row.
type Trail { ridge: Ridge, start: Span, reaches: List<Reach> }

fn Trail.absorb(edit self, take other: Trail) {
  Trail { ridge, start, reaches } = take other
  if start.row < @start.row { @start = start }
  @ridge.absorb(ridge)
  @reaches.append(reaches)
}

pub type Tracer { settings: Settings, trails: List<Trail> = [] }

pub fn Tracer.new(settings: Settings) -> Tracer { Tracer { settings } }

// The first row of any ridge that's still open.
pub fn Tracer.oldest_row(self) -> Size? { @trails.map(trail => trail.ridge.area.first_row).min() }

// Takes one row's spans, in order of channel, and returns the ridges that have now ended.
pub fn Tracer.advance(edit self, row: Size, spans: [Span], is_masked: [Bool]) -> List<Ridge> {
  reaches = spans.map(span => reach_of(span, is_masked, @settings))

  // Spans belong together if one reaches the next, or if the same trail reaches them.
  var groups = UnionFind.new()
  for i in 1..spans.size {
    if spans[i].first <= reaches[i - 1].last { _ = groups.union(i - 1, i) }
  }

  var joining: List<Trail?> = List.filled(spans.size, none)
  var trails = List<Trail>()
  earlier = replace(edit @trails, [])
  firsts = earlier.map(trail => link(trail, row, spans, edit groups))
  for i, trail in take earlier {
    if firsts[i] is some(first) {
      join(edit joining[groups.find(first)], trail)
    } else {
      trails.push(trail)
    }
  }

  for i, span in spans {
    edit group = joining[groups.find(i)]
    start = group?.start else span
    crossings = crossings_of(span, reaches[i], start, is_masked, @settings)
    join(edit group, Trail { ridge: Ridge.of(span), start, reaches: crossings + [reaches[i]] })
  }

  for group in take joining {
    if take group is some(trail) { trails.push(trail) }
  }

  @keep_open(trails, row)
}

// Ends every ridge that's still open.
pub fn Tracer.finish(edit self) -> List<Ridge> {
  replace(edit @trails, []).map(trail => Ridge { ..trail.ridge, is_cut_short: true })
}

// Keeps the trails that may go on after this row, and returns the ridges of the others.
fn Tracer.keep_open(edit self, take trails: List<Trail>, row: Size) -> List<Ridge> {
  var ended = List<Ridge>()
  for each in take trails {
    var trail = each
    trail.reaches.retain(reach => reach.last_row > row)
    if trail.reaches.is_empty() {
      ended.push(trail.ridge)
    } else if row - trail.ridge.area.first_row + 1 >= @settings.max_burst_rows {
      ended.push(Ridge { ..trail.ridge, is_cut_short: true })
    } else {
      @trails.push(trail)
    }
  }

  ended
}

// Puts all the spans that a trail reaches in one group, and returns the position of one of them.
fn link(trail: Trail, row: Size, spans: [Span], edit groups: UnionFind) -> Size? {
  var found: Size? = none
  for reach in trail.reaches {
    if reach.last_row < row { continue }
    var at = spans.partition_point(span => span.last < reach.first)
    while at < spans.size and spans[at].first <= reach.last {
      if found is some(first) { _ = groups.union(first, at) } else { found = at }
      at += 1
    }
  }

  found
}

fn join(edit group: Trail?, take trail: Trail) {
  if edit group is some(joined) { joined.absorb(trail) } else { group = trail }
}

fn reach_of(span: Span, is_masked: [Bool], settings: Settings) -> Reach {
  steps = Int(settings.gap_channels) + 1
  Reach {
    first: step_from(span.first, -1, steps, is_masked),
    last: step_from(span.last, 1, steps, is_masked),
    last_row: span.row + settings.gap_rows + 1,
  }
}

// A ridge's pace is only known once its middle has moved this many channels.
const min_channels_moved = 2

// Bursts slow down as they fall, so a ridge is given this many times as long as its pace suggests.
const crossing_allowance = 3

// A slow ridge is out of sight for many rows while it's behind masked channels. For each side of a
// span that has some, this returns a reach that lasts until the ridge should have crossed them.
fn crossings_of(
  span: Span,
  reach: Reach,
  start: Span,
  is_masked: [Bool],
  settings: Settings,
) -> List<Reach> {
  moved = (span.first + span.last - start.first - start.last).abs() / 2
  if moved < min_channels_moved { return [] }

  var crossings = List<Reach>()
  for (first, last) in [(reach.first, span.first), (span.last, reach.last)] {
    hidden = is_masked[first..last].count(masked => masked)
    if hidden == 0 { continue }
    wait = crossing_allowance * hidden * (span.row - start.row) / moved
    crossings.push(Reach {
      first,
      last,
      last_row: reach.last_row + min(wait, Int(settings.steady_rows)),
    })
  }

  crossings
}

// Returns the unmasked channel that's so many unmasked channels away, or the last before the edge.
fn step_from(start: Size, direction: Int, steps: Int, is_masked: [Bool]) -> Size {
  var reached = start, channel = start + direction, left = steps
  while left > 0 and 0 <= channel < is_masked.size {
    if not is_masked[channel] { (reached, left) = (channel, left - 1) }
    channel += direction
  }

  reached
}
