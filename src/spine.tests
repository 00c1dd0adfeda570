import ./passage { Passage }

// Channel c is at 100 - c MHz, and `spells` gives the first row and the length of each of its
// passages.
fn slope_of(spells: fn(Int) -> List<(Int, Int)>) -> F64? {
  channels = List.filled_by(48, channel => {
    spells(channel).map(((first_row, bright_rows)) => {
      Passage { channel, first_row, last_row: first_row + bright_rows - 1, bright_rows }
    })
  })

  straight_slope(channels, List.filled_by(48, channel => 100.0 - F64(channel)))
}

test "a straight burst has a slope, however its edges fray" {
  expect slope_of(at => [(10 + 2 * at, 30)]) == -0.5
  expect slope_of(at => [(10 + 2 * at - at * at % 7, 30 + 2 * (at * at % 7))]) == -0.5
}

test "a ridge that's level, climbs, jumps or curves has none" {
  expect slope_of(_ => [(10, 30)]) is none
  expect slope_of(at => [(100 - at, 30)]) is none
  expect slope_of(at => [(10 + at, if at < 20 { 30 } else { 36 })]) is none
  expect slope_of(at => [(10 + at * at / 20, 30)]) is none
}

test "nor has a slow burst that a fast one crosses, though their middle is straight" {
  expect slope_of(at => [(10, 4), (20 + 4 * at, 12)]) is none
}
