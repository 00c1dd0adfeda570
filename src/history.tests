import ./area { Area }

// Each reading's tens are its row, and its units are its channel.
fn numbered(row_count: u8) -> History {
  var history = History.new(4)
  for row in 0..Int(row_count) {
    history.push(List.filled_by(4, channel => F32(row * 10 + channel)))
  }

  history
}

test "a cutout has its area's readings, a row at a time" {
  area = Area { first_row: 2, last_row: 4, first_channel: 1, last_channel: 2 }
  expect numbered(6).cut_out(area).readings == [21.0, 22.0, 31.0, 32.0, 41.0, 42.0]
}

test "rows keep their numbers when older ones are forgotten" {
  var history = numbered(6)
  history.forget_before(4)
  history.forget_before(-3)
  expect history.first_row == 4 and history.next_row() == 6
  expect history.row(4) == [40.0, 41.0, 42.0, 43.0]
}
