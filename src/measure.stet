// Measures a burst that has been found. Each measurement is read from its cutout.

import ./history { Cutout }
import ./lane { Lane, Lanes }
import ./settings { Settings }

// One of a cutout's readings.
pub data Peak {
  row: Size,
  channel: Size,
  // The channel's frequency, in MHz.
  frequency: F64,
  // The reading, less the channel's level.
  strength: F64,
}

// What a burst's measurements can be checked against. `frequencies` has all of the receiver's.
pub data Gauge { cutout: read Cutout, levels: [F64], frequencies: [F64] }

fn Gauge.read_at(self, row: Size, channel: Size) -> Peak {
  cut = @cutout.area
  across = channel - cut.first_channel
  reading = @cutout.readings[(row - cut.first_row) * cut.channel_count() + across]
  Peak { row, channel, frequency: @frequencies[channel], strength: F64(reading) - @levels[across] }
}

pub data Measures { peak: Peak? }

// `height_at` takes a row and a channel, and says how many standard deviations that reading is
// above the background.
pub fn of(
  lanes: Lanes,
  gauge: Gauge,
  height_at: fn(Size, Size) -> F64,
  settings: Settings,
) -> Measures {
  var peak: Peak? = none
  for step in 0..lanes.channels.size {
    peak = strongest(peak, lanes.lane(step, height_at, settings), gauge)
  }

  Measures { peak }
}

// Returns the strongest of a lane's own readings, and of the peak so far.
fn strongest(so_far: Peak?, lane: Lane, gauge: Gauge) -> Peak? {
  var best = so_far
  for at, is_own in lane.is_own {
    if not is_own { continue }
    reading = gauge.read_at(lane.first_row + at, lane.channel)
    if best is some(other) and not reading.beats(other) { continue }
    best = reading
  }

  best
}

fn Peak.beats(self, other: Peak) -> Bool {
  if @strength != other.strength { return @strength > other.strength }
  if @row != other.row { @row < other.row } else { @frequency > other.frequency }
}
