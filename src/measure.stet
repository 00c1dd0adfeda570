// Finds a burst's peak and its tracks.
//
// Each channel's lane has pulses. Those are linked down the band into strands, which are spliced
// where a burst was hidden. The strands that are each one burst become its tracks. A slow burst
// that has patches is followed through the middle of its light instead.

import ./body { Strip }
import ./course { Course }
import ./envelope { Envelope }
import ./gauge { Gauge, Peak }
import ./lane { Lane, Lanes }
import ./mend
import ./patch
import ./pulse
import ./settings { Settings }
import ./skew
import ./strand { Bead }
import ./track { Point, Track }

pub data Measures { peak: Peak?, tracks: List<Track>, drift_rate: F64 }

spec fn shows_peak(gauge: Gauge, found: Peak?) -> Bool {
  if found is some(peak) {
    gauge.shows(peak.row, peak.channel, peak.frequency, peak.strength)
  }
}

spec fn shows_points(gauge: Gauge, points: [Point]) -> Bool {
  every point in points {
    gauge.shows(point.row, point.channel, point.frequency, point.strength)
  }
}

spec fn shows_tracks(gauge: Gauge, tracks: [Track], settings: Settings) -> Bool {
  every each in tracks {
    each.rate < 0.0
      and each.points.size >= settings.min_channels
      and shows_points(gauge, each.points)
  }
}

// `ridge_rate` stays the drift rate unless it's a lone burst with a track. `height_at` takes a row
// and a channel, and says how many standard deviations that reading is above the background.
pub fn of(
  lanes: Lanes,
  ridge_rate: F64,
  gauge: Gauge,
  height_at: fn(Size, Size) -> F64,
  settings: Settings,
) -> Measures {
  claim shows_peak(gauge, result.peak) and shows_tracks(gauge, result.tracks, settings)
  claim if ridge_rate < 0.0 { result.drift_rate < 0.0 }

  var peak: Peak? = none, steps = List<List<Bead>>(), is_own = List<List<Bool>>()
  var strips = List<Strip>()
  for step, channel in lanes.channels {
    lane = lanes.lane(step, height_at, settings)
    peak = strongest(peak, lane, gauge)
    mhz = gauge.frequencies[channel]
    steps.push(pulse.find(lane).map(each => Bead { step, channel, mhz, pulse: each }))
    (noise, envelope) = (gauge.noise_in(channel), Envelope.of(lane, settings))
    strips.push(Strip { channel, mhz, noise, envelope })
    is_own.push(lane.is_own)
  }

  courses = patch.sift(course.find(steps, settings), steps, strips, is_own, settings)
  chosen = mend.all(course.distinct(courses), steps, settings)
  tracks = tracks_of(chosen, lanes, gauge, is_own, height_at, settings)
  is_lone = chosen.size == 1
    and tracks.size == 1
    and chosen[0].is_alone(courses, lanes.lit, gauge.frequencies, settings)
    and (chosen[0].is_patchy
      or (tracks[0].rate / ridge_rate).is_near(1.0, rate_share)
      or not chosen[0].may_be_several(channel => gauge.noise_in(channel)))
  Measures { peak, drift_rate: if is_lone { tracks[0].rate } else { ridge_rate }, tracks }
}

// A track that may go through several bursts is still trusted if its rate is this near the ridge's.
const rate_share = 0.05

// Returns the strongest of a lane's own readings, and of the peak so far.
fn strongest(so_far: Peak?, lane: Lane, gauge: Gauge) -> Peak? {
  claim if shows_peak(gauge, so_far) { shows_peak(gauge, result) }

  var best = so_far
  for at, is_own in lane.is_own {
    if not is_own { continue }
    reading = gauge.read_at(lane.first_row + at, lane.channel)
    if best is some(other) and not beats(reading, other) { continue }
    best = reading
  }

  best
}

fn beats(one: Peak, other: Peak) -> Bool {
  if one.strength != other.strength { return one.strength > other.strength }
  if one.row != other.row { one.row < other.row } else { one.frequency > other.frequency }
}

// `is_free` says for each step which readings may be points, in the rows that the lanes have.
fn tracks_of(
  courses: [Course],
  lanes: Lanes,
  gauge: Gauge,
  take is_free: List<List<Bool>>,
  height_at: fn(Size, Size) -> F64,
  settings: Settings,
) -> List<Track> {
  claim shows_tracks(gauge, result, settings)

  var tracks = List<Track>()
  for each in courses {
    // Patches would hide how lopsided a burst is.
    share = if each.is_patchy {
      0.0
    } else {
      skew.of(each.strand.beads, lanes.around, height_at, settings)
    }

    points = points_of(each.strand.beads, share, lanes, gauge, edit is_free, settings)
    if points.size < settings.min_channels { continue }
    tracks.push(Track.through(points) else continue)
  }

  tracks.sorted_by(each => each.points[0].seconds)
}

// Returns the points of some beads, and keeps any other track from having their readings.
fn points_of(
  beads: [Bead],
  skew_share: F64,
  lanes: Lanes,
  gauge: Gauge,
  edit is_free: [List<Bool>],
  settings: Settings,
) -> List<Point> {
  claim shows_points(gauge, result)

  var points = List<Point>()
  for bead in beads {
    time = lanes.kept_lit(bead.step, bead.pulse.row, bead.pulse.row + skew_share * bead.pulse.width)
    row = time.round().to_int() else panic("it's in a row that was lit")
    if not replace(edit is_free[bead.step][row - lanes.around.first_row], false) { continue }
    Peak { channel, frequency, strength, .. } = gauge.read_at(row, bead.channel)
    points.push(Point { channel, frequency, seconds: time * settings.row_seconds, row, strength })
  }

  points
}
