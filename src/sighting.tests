fn bell(top_row: F64, deviation: F64) -> List<F64> {
  List.filled_by(20, row => 1000.0 * (-((F64(row) - top_row) / deviation).powi(2) / 2.0).exp())
}

fn sighting_in(heights: [F64], due_row: F64? = none) -> Sighting {
  Sighting.of(heights, due_row, 100.0, 4.0) else panic("it's bright")
}

test "a burst is timed between the rows, though it's only a few of them wide" {
  (row, deviation) = (each(8.0, 8.2, 8.7), each(0.6, 1.5))
  found = sighting_in(bell(row, deviation))
  expect found.lingers and found.top_row.is_near(row, 0.01) and found.middle_row.is_near(row, 0.15)
  expect found.end_row.is_near(row + 3.1 * deviation, 0.2)
}

test "a brighter crackle beside it changes nothing" {
  var heights = bell(8.2, 0.6)
  heights[each(3, 13)] += 5000.0
  found = sighting_in(heights, each(none, some(9.0)))
  expect found.top_row.is_near(8.2, 0.01) and found.middle_row.is_near(8.2, 0.15)
}

test "light that's as brief as a crackle is only seen where it's due" {
  heights = [0.0, 0.0, 0.0, 50.0, 20.0, 0.0, 0.0, 0.0]
  expect Sighting.of(heights, each(none, some(0.0), some(7.0)), 100.0, 4.0) is none
  expect not sighting_in(heights, 4.0).lingers
}

test "a clipped top has its flanks" {
  found = sighting_in(bell(8.5, 1.5).map(height => min(height, 155.0)))
  expect found.flat_top is some(top) and top.row(1.0).is_near(8.5, 0.01)
}
