import random
import ./area { Area }
import ./pictures { spans_of }
import ./ridge { Ridge, Span }
import ./settings { Settings }

const tight = Settings { ..Settings.standard(1.0, 0.0), gap_rows: 1, gap_channels: 1 }

// In a picture, a | marks a masked channel.
fn ridges_in(picture: [Text], settings: Settings = tight, downward: Int = 1) -> List<Ridge> {
  var tracer = Tracer.new(0, downward, settings), ridges = List<Ridge>()
  is_masked = picture[0].bytes.map(b => b == '|')
  for row, line in picture {
    ridges.append(tracer.advance(row, spans_of(row, line), is_masked, _ => false))
  }

  ridges + tracer.finish(:cut_short, is_masked)
}

test "a ridge ends once it has been dark for longer than the gap" {
  [ridge] = ridges_in(["##..", ".##.", "....", "...#", "....", "...."]) else panic("one ridge")
  expect ridge.area == Area { first_row: 0, last_row: 3, first_channel: 0, last_channel: 3 }
  expect ridge.ending == :faded
  expect ridges_in(["#", ".", ".", "#"]).map(each => each.ending) == [:faded, :cut_short]
}

test "a ridge skips a few dark channels, and any number of masked ones" {
  expect ridges_in(["#...", "..#."]).size == 1
  expect ridges_in(["#...", "...#"]).size == 2
  expect ridges_in(["#||||||.", ".||||||#"]).size == 1
  expect ridges_in(["#|||.|||#"]).size == 1
}

// Draws a ridge that takes five rows over each channel, with channels 4 to 7 masked.
fn slow_crossing(channels: [Int]) -> List<Text> {
  channels.flat_map(lit => {
    line = List.filled_by(12, at => if 4 <= at < 8 { "|" } else if at == lit { "#" } else { "." })
    List.filled(5, line.join(""))
  })
}

test "a slow ridge is waited for while it's behind masked channels" {
  channels = List.filled_by(12, i => Int(i))
  expect ridges_in(slow_crossing(channels)).size == 1
  expect ridges_in(slow_crossing(channels.reversed()), downward: -1).size == 1
}

test "a ridge isn't waited for if it's far too late, or wasn't moving" {
  expect ridges_in(slow_crossing([0, 1, 2, 3] + List.filled(20, 5) + [8, 9])).size == 2
  expect ridges_in(slow_crossing([3, 3, 3, 3, 4, 5, 6, 7, 8])).size == 2
}

test "a slow ridge is followed through masks that have single channels between them" {
  picture = List.filled_by(5 * 34, row => {
    line = List.filled_by(34, at => if at > 3 and at % 3 != 0 {
      "|"
    } else if at == row / 5 {
      "#"
    } else {
      "."
    })

    line.join("")
  })

  expect ridges_in(picture).size == 1
}

test "a ridge that's still behind a mask when the stream ends is cut short" {
  expect ridges_in(slow_crossing([0, 1, 2, 3, 4, 5])).map(ridge => ridge.ending) == [:cut_short]
  expect ridges_in(slow_crossing([0, 1, 2, 3] + List.filled(20, 5))).map(ridge => ridge.ending)
    == [:faded]
}

test "ridges that meet become one" {
  ridges = ridges_in(["#......#", ".#....#.", "..####.."])
  expect ridges.map(ridge => ridge.spans.size) == [5]
}

test "a ridge is cut short at the longest length" {
  ridges = ridges_in(List.filled(7, "#"), Settings { ..tight, max_burst_rows: 3 })
  expect ridges.map(ridge => ridge.area.row_count()) == [3, 3, 1]
  expect ridges.all(ridge => ridge.ending == :cut_short)
}

test "a ridge that stands still is ended, and one that creeps along isn't" {
  impatient = Settings { ..tight, steady_rows: 8 }
  still = ridges_in(List.filled(12, "..##.."), impatient)
  expect still.map(ridge => (ridge.area.last_row, ridge.ending))
    == [(8, :stood_still), (11, :cut_short)]

  creeping = List.filled_by(60, row => ".".repeat(row / 6) + "#" + ".".repeat(10 - row / 6))
  expect ridges_in(creeping, impatient).size == 1
}

test "a wide mask doesn't make a ridge that creeps out of it look still" {
  creeping = List.filled_by(
    18,
    row => "." + "|".repeat(30) + ".".repeat(row / 6) + "#" + ".".repeat(6 - row / 6),
  )
  expect ridges_in(creeping, Settings { ..tight, steady_rows: 8 }).size == 1
}

type Row = Int where 0 <= it < 12
type Channel = Int where 0 <= it < 12

// The plain version gives each reading the least label of those near it, until nothing changes.
fn plain_labels(cells: [(Row, Channel)]) -> List<Int> {
  var labels = List.filled_by(cells.size, i => Int(i))
  for _ in cells {
    for i, a in cells {
      for j, b in cells {
        if (a.0 - b.0).abs() <= 2 and (a.1 - b.1).abs() <= 2 {
          labels[i] = min(labels[i], labels[j])
        }
      }
    }
  }

  labels
}

test "readings share a ridge just when a chain of near ones joins them" (
  cells: List<(Row, Channel)>,
) {
  picture = List.filled_by(12, row => {
    List.filled_by(12, channel => if cells.has((row, channel)) { "#" } else { "." }).join("")
  })

  ridges = ridges_in(picture)
  owners = cells.map(((row, channel)) => {
    ridges.find_where(ridge => ridge.spans.any(span => span.area().has(row, channel)))
  })

  labels = plain_labels(cells)
  for i, owner in owners {
    expect owner is not none
    for j in 0..i { expect (owner == owners[j]) == (labels[i] == labels[j]) }
  }
}

type Percent = Int where 0 <= it <= 100
type Limit = u32 where 3 <= it <= 40

test "among any spikes and masks, each span is held just once, and never for too long" (
  seed: u16,
  masked: Set<Channel>,
  density: Percent,
  max_burst_rows: Limit,
  steady_rows: Limit,
) {
  var tracer = Tracer.new(0, each(1, -1), Settings { ..tight, max_burst_rows, steady_rows })
  var rng = random.new(seed), waiting = List<Span>()
  is_masked = List.filled_by(24, channel => masked.has(Channel(channel / 2)))
  for row in 0..120 {
    is_lit = is_masked.map(is_hidden => not is_hidden and rng.below(200) < density)
    spans = ridge.spans_where(row, 0, 23, channel => is_lit[channel])
    waiting.extend(spans)
    for ended in tracer.advance(row, spans, is_masked, _ => false) {
      waiting.retain(span => not ended.spans.has(span))
    }

    ridges = tracer.trails.map(trail => trail.ridge) + tracer.held.map(piece => piece.ridge)
    expect ridges.flat_map(each => each.spans).sorted_by(span => (span.row, span.first)) == waiting
    expect waiting.all(span => row - span.row + 1 < max_burst_rows)
    expect tracer.trails.all(trail => trail.reaches.all(reach => reach.last_row > row))
    expect tracer.trails.all(trail => trail.reaches.size <= trail.ridge.spans.size)
  }
}
