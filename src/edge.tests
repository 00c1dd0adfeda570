import ./passage { Passage }

// Channel c is at 100 - c MHz.
fn edge_of(rows: [Size]) -> Edge {
  passages = List.filled_by(rows.size, at => Passage {
    channel: at,
    first_row: rows[at],
    last_row: rows[at],
  })

  Edge.leading(passages, List.filled_by(rows.size, at => 100.0 - F64(at)))
}

fn ramp(first_row: Size, count: Size) -> List<Size> {
  List.filled_by(count, at => Size(first_row + at / 2))
}

test "an edge jumps where it goes back or leaps ahead, and not at its usual steps" {
  expect edge_of(ramp(10, 30)).jumps().is_empty()
  expect edge_of(ramp(10, 15) + ramp(each(0, 30), 15)).jumps().keys() == [15]
}

test "a speck on an edge isn't a jump" {
  var rows = ramp(10, 30)
  rows[15] -= 3
  expect edge_of(rows).jumps().is_empty()
}

test "no pace is measured across a jump" {
  paces = edge_of(List.filled_by(32, at => Size(2 * (at % 16)))).paces(2)
  expect not paces.is_empty() and paces.all(pace => pace == 2.0)
}
