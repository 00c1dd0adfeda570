// Measures a burst that has been found. Each measurement is read from its cutout.

import ./course { Course }
import ./history { Cutout }
import ./lane { Lane, Lanes }
import ./mend
import ./pulse
import ./settings { Settings }
import ./skew
import ./splice
import ./strand { Bead }
import ./track { Point, Track }

// One of a cutout's readings.
pub data Peak {
  row: Size,
  channel: Size,
  // The channel's frequency, in MHz.
  frequency: F64,
  // The reading, less the channel's level.
  strength: F64,
}

// What a burst's measurements can be checked against. `frequencies` has all of the receiver's.
pub data Gauge { cutout: read Cutout, levels: [F64], noises: [F64], frequencies: [F64] }

fn Gauge.read_at(self, row: Size, channel: Size) -> Peak {
  cut = @cutout.area
  across = channel - cut.first_channel
  reading = @cutout.readings[(row - cut.first_row) * cut.channel_count() + across]
  Peak { row, channel, frequency: @frequencies[channel], strength: F64(reading) - @levels[across] }
}

pub data Measures { peak: Peak?, tracks: List<Track>, drift_rate: F64 }

// A track that may go through several bursts is still trusted if its rate is this near the ridge's.
const rate_share = 0.05

// `ridge_rate` stays the drift rate unless it's a lone burst with a track. `height_at` takes a row
// and a channel, and says how many standard deviations that reading is above the background.
pub fn of(
  lanes: Lanes,
  ridge_rate: F64,
  gauge: Gauge,
  height_at: fn(Size, Size) -> F64,
  settings: Settings,
) -> Measures {
  var peak: Peak? = none, steps = List<List<Bead>>(), free = List<List<Bool>>()
  for step, channel in lanes.channels {
    lane = lanes.lane(step, height_at, settings)
    peak = strongest(peak, lane, gauge)
    mhz = gauge.frequencies[channel]
    steps.push(pulse.find(lane).map(each => Bead { step, channel, mhz, pulse: each }))
    free.push(lane.is_own)
  }

  strands = splice.join(strand.find(steps, settings), steps.size)
  courses = strands.filter_map(each => Course.of(each, settings))
  chosen = mend.all(course.distinct(courses), steps, settings)
  var tracks = List<Track>()
  for each in chosen {
    share = skew.of(each.strand.beads, lanes.around, height_at, settings)
    points = points_of(each.strand.beads, share, lanes, gauge, edit free, settings)
    if points.size < settings.min_channels { continue }
    tracks.push(Track.through(points) else continue)
  }

  tracks.sort_by(each => each.points[0].seconds)
  lit = lanes.lit.filter(passages => not passages.is_empty())
  is_lone = chosen.size == 1
    and tracks.size == 1
    and chosen[0].is_alone(courses, lit, gauge.frequencies, settings)
    and ((tracks[0].rate / ridge_rate).is_near(1.0, rate_share)
      or not chosen[0].is_patchwork(
        channel => gauge.noises[channel - gauge.cutout.area.first_channel]
      ))
  Measures { peak, drift_rate: if is_lone { tracks[0].rate } else { ridge_rate }, tracks }
}

// `free` says for each step which readings may yet be a point, in the rows that the lanes have.
fn points_of(
  beads: [Bead],
  skew_share: F64,
  lanes: Lanes,
  gauge: Gauge,
  edit free: [List<Bool>],
  settings: Settings,
) -> List<Point> {
  var points = List<Point>()
  for bead in beads {
    time = lanes.kept_lit(bead.step, bead.pulse.row, bead.pulse.row + skew_share * bead.pulse.width)
    row = time.round().to_int_clamped()
    edit is_free = free[bead.step].get(row - lanes.around.first_row) else continue
    if not replace(edit is_free, false) { continue }
    Peak { channel, frequency, strength, .. } = gauge.read_at(row, bead.channel)
    points.push(Point { channel, frequency, seconds: time * settings.row_seconds, row, strength })
  }

  points
}

// Returns the strongest of a lane's own readings, and of the peak so far.
fn strongest(so_far: Peak?, lane: Lane, gauge: Gauge) -> Peak? {
  var best = so_far
  for at, is_own in lane.is_own {
    if not is_own { continue }
    reading = gauge.read_at(lane.first_row + at, lane.channel)
    if best is some(other) and not reading.beats(other) { continue }
    best = reading
  }

  best
}

fn Peak.beats(self, other: Peak) -> Bool {
  if @strength != other.strength { return @strength > other.strength }
  if @row != other.row { @row < other.row } else { @frequency > other.frequency }
}
