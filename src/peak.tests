// It rises in a bell curve to row 50, and decays exponentially.
fn lopsided(height: F64, ceiling: F64) -> List<F64> {
  List.filled_by(200, row => {
    widths = F64(row - 50) / 5.0
    exponent = if widths < 0.0 { widths * widths } else { widths }
    min(height * (-exponent / 2.0).exp(), ceiling)
  })
}

fn peak_of(heights: [F64]) -> Peak { find(heights, 0, 4.0) else panic("it has a peak") }

test "a peak is between the rows that its range of roundness gives, however much is clipped" {
  found = peak_of(lopsided(each(20.0, 300.0, 1e4, 1e6), each(155.0, 1e9)))
  (least, most) = roundness_range([found])
  expect found.row(least) - 0.5 <= 50.0 <= found.row(most) + 0.5
  expect found.row(2.0).is_near(50.0, 1.5)
}

test "a crackle on a flank isn't the peak" {
  var heights = lopsided(30.0, 155.0)
  for row in 70..72 { heights[row] += 1000.0 }
  expect peak_of(heights).row(2.0).is_near(50.0, 1.0)
}

test "of two humps that are alike, it's the first" {
  hump = lopsided(100.0, 155.0)
  expect peak_of(hump + hump.map(height => 1.1 * height)).row(2.0).is_near(50.0, 1.0)
}

test "a flash peaks as it comes on, even if it's clipped" {
  expect peak_of(lopsided(1e4, 155.0)[50..]).row(3.0) == -0.5
}

test "a faint hump, a block and an instant have no peak" {
  expect find(lopsided(7.0, 155.0), 0, 4.0) is none
  expect find(List.filled(20, 30.0), 0, 4.0) is none
  expect find([1000.0, 500.0], 0, 4.0) is none
}

// Each is a sign, and a height's logarithm. The largest is a reading's, in a channel with no noise.
type Exponent = Int where 0 <= it <= 450
type Heights = List<(Bool, Exponent)> where it.size > 0

test "whatever the heights are, a peak is among their rows" (drawn: Heights, is_mild: Bool) {
  heights = drawn.map(((is_negative, exponent)) => {
    size = (F64(exponent) / if is_mild { 100.0 } else { 2.0 }).exp()
    if is_negative and exponent % 4 == 0 { -size } else { size }
  })

  found = find(heights, 10, each(0.01, 4.0)) else return
  expect 9.0 <= found.row(each(1.0 / 3.0, 3.0)) <= F64(10 + heights.size)
}
