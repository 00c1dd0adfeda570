// Statistics that a few wild values can't move.

import sorted

// Of an even count of values, this is halfway between the middle two.
pub fn median(take values: List<F64>) -> F64 {
  require values.size > 0

  middle = values.size / 2
  sorted.select_nth(edit values, middle, (a, b) => a < b)
  if values.size % 2 == 1 { return values[middle] }
  below = values[..middle].max() else panic("an even count is at least two")
  (below + values[middle]) / 2.0
}

pub fn mean(values: [F64]) -> F64 {
  require values.size > 0

  values.sum() / F64(values.size)
}

// The mean of the middle half of some values. It's finer than their median if they're rounded.
pub fn middle_mean(values: [F64]) -> F64 {
  require values.size > 0

  quarter = values.size / 4
  mean(values.sorted()[quarter..values.size - quarter])
}

// Returns how much each value but the first is over the one before.
pub fn steps(values: [F64]) -> List<F64> {
  List.filled_by(values.size - 1, at => values[at + 1] - values[at])
}

// Returns the value at a position, on a straight line across those from `first` to before `end`.
pub fn between(values: [F64], first: Size, end: Size, at: Size) -> F64 {
  before = values.get(first - 1) else values.get(end) else 0.0
  after = values.get(end) else before
  before + (after - before) * F64(at - first + 1) / F64(end - first + 1)
}

// Returns how much some values grow from the middle of the first third to that of the last. As in
// Tukey's resistant line, a few strays can't move it.
pub fn change(values: [F64]) -> F64 {
  third = values.size / 3
  middle_mean(values.last_items(third)) - middle_mean(values.first_items(third))
}

// The usual value of some readings, and their standard deviation around it.
pub data Estimate { level: F64, noise: F64 }

// The standard deviation of normal noise is this many times its median deviation.
const deviations_per_median = 1.4826

pub fn estimate(values: [F64]) -> Estimate {
  require values.size > 0

  level = median(values)
  Estimate { level, noise: deviations_per_median * median(values.map(x => (x - level).abs())) }
}
