// Follows the leading or trailing edge of a ridge from channel to channel.
//
// Where bursts touch, an edge jumps from one to another at the frequency where either begins or
// ends. Between the jumps it's a single burst's edge.

import ./passage { Passage }
import ./stats { median }

// Where an edge crosses a channel.
pub data Point { channel: Size, mhz: F64, row: F64 }

// The points run from high frequencies to low, one for each of the passages that it was made from.
pub data Edge { points: List<Point> }

// Some of an edge's points, by their positions. `end` is left out.
pub data Stretch { start: Size, end: Size } where start <= end

pub fn Stretch.size(self) -> Size { @end - @start }

pub fn Edge.leading(passages: [Passage], frequencies: [F64]) -> Edge {
  Edge { points: passages.map(each => Point.at(each.channel, each.first_row, frequencies)) }
}

pub fn Edge.trailing(passages: [Passage], frequencies: [F64]) -> Edge {
  Edge { points: passages.map(each => Point.at(each.channel, each.last_row, frequencies)) }
}

fn Point.at(channel: Size, row: Size, frequencies: [F64]) -> Point {
  Point { channel, mhz: frequencies[channel], row: F64(row) }
}

// A speck on an edge is at most this many channels wide.
const speck_channels = 2

// Returns the rows that some points would have without any specks on them.
fn smooth_rows(points: [Point]) -> List<F64> {
  rows = points.map(point => point.row)
  List.filled_by(rows.size, at => {
    median(around(rows, at, min(speck_channels, min(at, rows.size - 1 - at))))
  })
}

fn around(values: [F64], at: Size, count: Int) -> [F64] {
  values[max(at - count, 0)..min(at + count + 1, values.size)]
}

fn Edge.channels_to(self, at: Size) -> Int { (@points[at].channel - @points[at - 1].channel).abs() }

// A step is compared with this many on each side.
const neighbors = 12

// Rows are whole, so even a clean edge may be out by one.
const min_jump = 1.2

// A jump also stands out by this many times as much as its neighbors do on average.
const jump_ratio = 2.0

// Smoothing takes out a speck. It may blunt a jump, but it leaves this share of it.
const min_lasting_share = 0.3

// Returns the positions of the points that the edge jumps to.
pub fn Edge.jumps(self) -> Set<Int> {
  steps = List.filled_by(@points.size - 1, at => @points[at + 1].row - @points[at].row)
  rows = smooth_rows(@points)
  var found = Set<Int>()
  for at in 1..@points.size {
    // The wildest of the neighbors may be jumps too.
    near = around(steps, at - 1, neighbors)
    usual = median(near)
    wild = 2.0 + 3.0 * median(near.map(step => (step - usual).abs()))
    var tame = near.sorted_by(step => (step - usual).abs())
    tame.truncate(near.size - near.size / 8)
    tame.retain(step => (step - usual).abs() <= wild)
    scatter = tame.sum(step => (step - usual).abs()) / F64(tame.size)
    expected = tame.sum() / F64(tame.size) * F64(@channels_to(at))

    limit = min_jump + jump_ratio * scatter + expected.abs() / 2.0
    jump = steps[at - 1] - expected
    lasting = rows[at] - rows[at - 1] - expected
    if lasting.abs() > limit or (jump.abs() > limit and lasting / jump >= min_lasting_share) {
      found.add(at)
    }
  }

  found
}

// Splits the edge at its jumps, and wherever it skips so many channels that one could be hidden.
pub fn Edge.stretches(self, gap_channels: Int) -> List<Stretch> {
  jumps = @jumps()
  @split(at => jumps.has(at) or @channels_to(at) > gap_channels + 1)
}

// Splits the edge wherever it goes back in time, however little.
pub fn Edge.runs(self) -> List<Stretch> { @split(at => @points[at].row < @points[at - 1].row) }

fn Edge.split(self, is_start: fn(Size) -> Bool) -> List<Stretch> {
  var parts = List<Stretch>(), start: Size = 0
  for end in 1..=@points.size {
    if end < @points.size and not is_start(end) { continue }
    parts.push(Stretch { start, end })
    start = end
  }

  parts
}

// A stretch needs this many points to have a pace.
const min_pace_points = 5

// A pace is measured over about this many rows, and over an eighth to a half of its stretch.
const rows_per_pace = 3.0

// Returns the rows that the edge takes to fall by a MHz, at each place along it. Points are only
// compared with others in their own stretch.
pub fn Edge.paces(self, gap_channels: Int) -> List<F64> {
  var found = List<F64>()
  for stretch in @stretches(gap_channels) {
    points = @points[stretch.start..stretch.end]
    if points.size < min_pace_points { continue }
    rows = smooth_rows(points)
    share = rows_per_pace / max((rows[rows.size - 1] - rows[0]).abs(), rows_per_pace)
    apart = (share * F64(points.size)).ceil().to_int_clamped(points.size / 8, points.size / 2)

    // Smoothing can't move the two ends, which may belong to the stretches beside this one.
    for at in apart + 1..points.size - 1 {
      fall = points[at - apart].mhz - points[at].mhz
      if fall > 0.0 { found.push((rows[at] - rows[at - apart]) / fall) }
    }
  }

  found
}
