import ./settings { Settings }

const usual = Settings.standard(1.0, 0.0)

fn edges_in(heights: [F64]) -> List<(F64, F64)> {
  find(heights, 0, 100, usual).map(swell => (swell.rise, swell.decay))
}

test "a swell's edges are halfway from its top to the higher of its dips" {
  expect edges_in([0.0, 10.0, 30.0, 10.0, 30.0, 30.0, 0.0])
    == [(101.5, 102.5), (103.5, 105.0 + 1.0 / 3.0)]
}

test "it has to fall by nearly a third, and by more than the threshold, on both sides" {
  expect edges_in([20.0, 30.0, 20.0]).size == 1
  expect edges_in([0.0, 30.0, 22.0]).is_empty() and edges_in([22.0, 30.0, 0.0]).is_empty()
  expect edges_in([-3.0, 4.5, -3.0]).is_empty()
}

test "light that lasts over ten seconds is no swell" {
  (rows, count) = each((10, 1), (11, 0))
  expect edges_in([0.0] + List.filled(rows, 30.0) + [0.0]).size == count
}

test "any heights give swells that are in order, and among their rows" (heights: List<i16>) {
  var latest = 100.0
  for (rise, decay) in edges_in(heights.map(height => F64(height))) {
    expect latest <= rise < decay <= F64(99 + heights.size)
    latest = decay
  }
}
