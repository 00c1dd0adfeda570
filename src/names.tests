type Step = give(Bool, Bool, Bool) | push | forget(u8)

test "it answers as a copy of each row's list would, and keeps only the changes" (
  steps: List<Step>,
) {
  var latest: List<Bool> = [true, false, false]
  var names = Names.new(latest), rows = List<List<Bool>>(), first_row = 0
  for step in steps {
    match step {
      :give(a, b, c) => {
        latest = [a, b, c]
        names.replace(latest)
      }
      :push => {
        names.push()
        rows.push(latest)
      }
      :forget(count) => {
        first_row = min(first_row + count % 3, rows.size)
        names.forget_before(first_row)
      }
    }
  }

  expect names.terms.size == rows[first_row..].chunks_by(row => copy row).size
  for first in first_row..rows.size {
    expect names.in_row(first) == rows[first]
    for last in first..rows.size {
      is_added = [0, 1, 2].any(at => rows[last][at] and not rows[first..last].any(row => row[at]))
      if first < last { expect names.adds_in(last, since: first) == is_added }
      expect names.in_any_of(first, last)
        == List.filled_by(3, channel => rows[first..last + 1].any(row => row[channel]))
    }
  }
}
