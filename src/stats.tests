import random

test "the median is the middle of the sorted values" (first: i16, rest: List<i16>) {
  values = (rest + [first]).map(n => F64(n))
  in_order = values.sorted()
  expect median(values) == (in_order[(values.size - 1) / 2] + in_order[values.size / 2]) / 2.0
}

expect middle_mean([900.0, 2.0, 1.0, -50.0]) == 1.5

test "an estimate finds the level and the noise, despite some wild values" {
  var rng = random.new(1)
  found =
    estimate(List.filled_by(2000, i => if i % 50 == 0 { 1e9 } else { 7.0 + 2.0 * rng.normal() }))
  expect found.level.is_near(7.0, 0.2) and found.noise.is_near(2.0, 0.2)
}
