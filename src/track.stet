// The path of one burst's peak down the band, and how fast it falls.

import ./line { Line, Mark }

// Where one burst peaks in one channel.
pub data Point {
  channel: Size,
  // The channel's frequency, in MHz.
  frequency: F64,
  // When it peaks, which may be between rows. Row r is at r times `row_seconds`.
  seconds: F64,
  // The row that's nearest that time.
  row: Size,
  // That row's reading, less the channel's level.
  strength: F64,
}

pub data Track {
  // At most one for each channel, from high frequencies to low.
  points: List<Point>,
  // In MHz a second, from the least-squares line of time against frequency. It's always negative.
  rate: F64,
}

// Returns none unless the points fall.
pub fn Track.through(take points: List<Point>) -> Track? {
  claim if result is some(track) { identical(track.points, old points) and track.rate < 0.0 }

  rate = try rate_through(points)
  Track { points, rate }
}

// A rate at a frequency needs this many points.
const least_points = 6

// Returns its rate in MHz a second, from just its points from 0.8 to 1.2 times a frequency. There's
// none if that frequency isn't within its range, if there are under six such points, or if their
// line doesn't fall.
export fn Track.rate_at(self, frequency: F64) -> F64? {
  claim if result is some(rate) { rate < 0.0 }

  if not (try @points.last()).frequency <= frequency <= @points[0].frequency { return none }

  // Neither 0.8 nor 1.2 is exact as a float, and a point that's right on a limit has to count.
  near = @points.filter(point => 4.0 * frequency <= 5.0 * point.frequency <= 6.0 * frequency)
  if near.size < least_points { none } else { rate_through(near) }
}

fn rate_through(points: [Point]) -> F64? {
  claim if result is some(rate) { rate < 0.0 }

  if points.is_empty() { return none }
  line = Line.through(points.map(point => Mark { mhz: point.frequency, time: point.seconds }))
  rate = -1.0 / line.pace
  if rate < 0.0 and rate.is_finite() { rate } else { none }
}
