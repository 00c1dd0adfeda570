// The frequencies are whole, from `high` down to `low`.
fn points_of(high: Int, low: Int, seconds_at: fn(F64) -> F64) -> List<Point> {
  List.filled_by(high - low + 1, channel => {
    frequency = F64(high - channel)
    Point { channel, frequency, seconds: seconds_at(frequency), row: 0, strength: 1.0 }
  })
}

fn track_of(high: Int, low: Int, seconds_at: fn(F64) -> F64) -> Track {
  Track.through(points_of(high, low, seconds_at)) else panic("it falls")
}

fn is_about(rate: F64?, wanted: F64) -> Bool { rate is some(found) and found.is_near(wanted, 1e-6) }

test "a rate is from the line of time against frequency, and not the other way round" {
  // The times are 0, 0, 0 and 10. The other line would fall by 0.2 MHz a second.
  expect is_about(track_of(4, 1, mhz => if mhz == 1.0 { 10.0 } else { 0.0 }).rate, -1.0 / 3.0)
}

test "it's as good after a year of rows" {
  expect is_about(track_of(200, 40, mhz => 3e7 - mhz / 4.0).rate, -4.0)
}

test "points that are level or rise, or are all at one frequency, make no track" {
  expect Track.through(points_of(200, each(40, 97), _ => 0.1)) is none
  expect Track.through(points_of(200, 40, mhz => mhz)) is none
  expect Track.through(points_of(200, 200, _ => 0.0) + points_of(200, 200, _ => 1.0)) is none
  expect Track.through([]) is none
}

test "a rate at a frequency follows a curve" {
  curve = track_of(200, 40, mhz => (200.0 - mhz).powi(2) / 1000.0)
  expect is_about(curve.rate_at(150.0), -10.0) and is_about(curve.rate_at(100.0), -5.0)
}

test "it's from the points at 0.8 and 1.2 times that frequency, and none beyond" {
  fifth = each(3..=100)
  (moved, counts) =
    each((4 * fifth - 1, false), (4 * fifth, true), (6 * fifth, true), (6 * fifth + 1, false))
  track = track_of(700, 1, mhz => if mhz == F64(moved) { 0.5 - mhz } else { -mhz })
  expect is_about(track.rate_at(F64(5 * fifth)), -1.0) != counts
}

test "there's none outside the track's range" {
  track = track_of(200, 41, mhz => -mhz)
  expect is_about(track.rate_at(each(200.0, 41.0)), -1.0)
  expect track.rate_at(each(200.1, 40.9, F64.nan(), F64.infinity(), -100.0)) is none
  expect Track { points: [], rate: -1.0 }.rate_at(100.0) is none
}

test "nor from under six points" {
  expect track_of(100, 25, mhz => -mhz).rate_at(25.0) is not none
  expect track_of(100, 24, mhz => -mhz).rate_at(24.0) is none
}

test "nor where it's level or rises" {
  pace = each(0.0, 0.01)
  track = track_of(200, 40, mhz => if mhz > 100.0 { pace * (mhz - 100.0) } else { 100.0 - mhz })
  expect track.rate_at(150.0) is none
}
