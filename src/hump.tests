import ./settings { Settings }

const usual = Settings.standard(1.0, 0.0)

// Each run is a count of rows and their height.
fn heights_of(runs: [(Size, F64)]) -> List<F64> {
  runs.flat_map(((count, height)) => List.filled(count, height))
}

fn lit_rows(heights: [F64]) -> List<Int> {
  is_lit = find(heights, usual).is_lit
  List.filled_by(heights.size, at => Int(at)).filter(at => is_lit[at])
}

test "a burst is a hump, whether the continuum began before it or during it" {
  expect lit_rows(heights_of([(50, each(0.0, 10.0)), (3, 30.0), (100, 10.0)])) == [50, 51, 52]
}

test "a continuum isn't, nor is a burst that adds no more than it does" {
  expect lit_rows(heights_of([(9, 0.0), (50, 10.0), (3, each(10.0, 20.0)), (50, 10.0), (9, 0.0)]))
    .is_empty()
}

test "a continuum that fades isn't, but a burst on it is" {
  var heights = List.filled(9, 0.0) + List.filled_by(200, at => 100.0 * 0.5.pow(F64(at) / 40.0))
  expect lit_rows(heights).is_empty()
  for at in 49..52 { heights[at] += 100.0 }
  expect lit_rows(heights) == [49, 50, 51]
}

test "a spark doesn't hide the burst that's under it" {
  expect lit_rows(heights_of([(50, 10.0), (4, 40.0), (1, 900.0), (4, 40.0), (50, 10.0)])).size == 9
}

test "what's above the continuum at the end is rising" {
  (rows, is_rising) = each((2, false), (3, true), (89, true), (90, false))
  expect find(heights_of([(100, 10.0), (Size(rows), 30.0)]), usual).is_rising == is_rising
}
