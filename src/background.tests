import ./area { Area }
import ./settings { Settings }

fn two_channels() -> Background {
  Background.new(2, Settings { ..Settings.standard(1.0, 0.5), background_rows: 8 })
}

fn Background.watch(edit self, readings: [F32], row_count: Size) {
  for _ in 0..row_count {
    @learn(readings)
    _ = @update_estimates()
  }
}

test "nothing is bright until the background is known" {
  var background = two_channels()
  background.watch([10.0, 50.0], 7)
  expect background.find_bright([99.0, 99.0]) == [false, false]
  background.watch([10.0, 50.0], 1)
  expect background.find_bright([99.0, 99.0]) == [true, true]
}

test "each channel is judged against its own level, and the least noise" {
  var background = two_channels()
  background.watch([10.0, 50.0], 8)
  expect background.find_bright([12.0, 52.1]) == [false, true]
  expect background.find_bright([12.1, 0.0]) == [true, false]
}

test "the background follows a lasting change, and forgets old readings" {
  var background = two_channels()
  background.watch([10.0, 50.0], 8)
  background.watch([30.0, 50.0], 8)
  expect background.estimates.map(estimate => estimate.level) == [30.0, 50.0]
  expect background.quiet[0].size == 8
}

test "readings inside a burst aren't learned, and those beside and after it are" {
  var background = two_channels()
  background.watch([10.0, 50.0], 8)
  background.leave_out(Area { first_row: 9, last_row: 28, first_channel: 0, last_channel: 0 })
  background.watch([11.0, 50.0], 1)
  background.watch([90.0, 90.0], 20)
  expect background.estimates.map(estimate => estimate.level) == [10.0, 90.0]
  background.watch([12.0, 50.0], 1)
  expect background.quiet[0].into_list().last_items(3) == [10.0, 11.0, 12.0]
  expect background.bursts_ahead.is_empty()
}

test "where there's been a continuum, a fall isn't taken for noise" {
  var background = two_channels()
  background.expect_fading([1])
  for level in [F32(40), 30, 20, 10] { background.watch([level, level], 2) }
  expect background.find_bright([30.0, 30.0]) == [false, true]
}
