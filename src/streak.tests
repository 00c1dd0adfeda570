import random
import ./area { Area }
import ./settings { Settings }

// Looks at 200 rows of 60 channels, which are 1 MHz apart. `power` takes a row and a channel.
fn streaks_in(power: fn(F64, Size) -> F64, masked: (Int, Int) = (0, 0)) -> List<Streak> {
  var rng = random.new(1)
  rows = List.filled_by(200, row => {
    List.filled_by(60, channel => power(F64(row), channel) + rng.normal())
  })

  find(
    Area { first_row: 0, last_row: 199, first_channel: 0, last_channel: 59 },
    (row, channel) => rows[row][channel],
    List.filled_by(60, channel => masked.0 <= channel < masked.1),
    List.filled_by(60, channel => 100.0 - F64(channel)),
    Settings.standard(0.25, 0.0),
  )
}

fn bell(deviations: F64) -> F64 { 30.0 * (-deviations * deviations / 2.0).exp() }

// Eight bursts that are 16 rows apart, and touch.
fn eight(row: F64, delay: F64) -> F64 {
  List.filled_by(8, at => bell((row - delay - 40.0 - 16.0 * F64(at)) / 4.0)).sum()
}

test "each burst of a group is a streak with its own slope, on a continuum or across a mask" {
  (glow, masked) = each((0.0, (0, 0)), (15.0, (0, 0)), (0.0, (20, 40)))
  streaks = streaks_in((row, channel) => glow + eight(row, F64(channel) / 2.0), masked)
  expect streaks.size == 8
  expect streaks.all(
    streak => streak.slope.is_near(-2.0, 0.1) and streak.area.channel_count() == 60
  )
}

test "a transmitter that isn't masked yet doesn't cut a streak in two" {
  streaks = streaks_in((row, channel) => {
    eight(row, F64(channel) / 2.0) + if 25 <= channel < 35 { 200.0 } else { 0.0 }
  })

  expect streaks.map(streak => streak.area.channel_count()) == List.filled(8, 60)
}

test "pulses are none if they come all at once or rise" {
  pace = each(0.0, -0.2)
  expect streaks_in((row, channel) => eight(row, pace * F64(channel))).is_empty()
}

test "nor is one that only lingers at low frequencies" {
  expect streaks_in((row, channel) => {
    bell((row - 50.0) / if row < 50.0 { 2.0 } else { 2.0 + F64(channel) / 6.0 })
  }).is_empty()
}

test "nor are a few flashes in turn" {
  width = each(15, 20, 30)
  expect streaks_in((row, channel) => bell((row - 50.0 - 4.0 * F64(channel / width)) / 4.0))
    .is_empty()
}

test "nor are dense spikes" {
  var rng = random.new(2)
  percent = each(10, 20, 40)
  is_spike = List.filled_by(200 * 60, _ => rng.below(100) < percent)
  expect streaks_in((row, channel) => {
    if is_spike[60 * row.to_int_clamped() + channel] { 30.0 } else { 0.0 }
  }).is_empty()
}
