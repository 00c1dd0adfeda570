// Reads a burst's measurements from its cutout, so that its owner can check each of them there.

import ./area { Area }
import ./history { Cutout }

// One of a cutout's readings.
pub data Peak {
  row: Size,
  channel: Size,
  // The channel's frequency, in MHz.
  frequency: F64,
  // The reading, less the channel's level.
  strength: F64,
}

// The parts of a burst that it's measured from. `levels` and `noises` have its cutout's channels,
// and the other lists have all of the receiver's.
pub data Gauge {
  area: Area,
  cutout: read Cutout,
  levels: [F64],
  noises: [F64],
  is_listed: [Bool],
  frequencies: [F64],
}

// Says that a strength is exactly one of a cutout's readings, less its channel's level.
pub spec fn is_strength(
  strength: F64,
  row: Int,
  channel: Int,
  cutout: Cutout,
  levels: [F64],
) -> Bool {
  cut = cutout.area
  across = channel - cut.first_channel
  at = (row - cut.first_row) * (cut.last_channel - cut.first_channel + 1) + across
  0 <= at < cutout.readings.size
    and 0 <= across < levels.size
    and identical(strength, F64(cutout.readings[at]) - levels[across])
}

pub spec fn Gauge.shows(self, row: Int, channel: Int, frequency: F64, strength: F64) -> Bool {
  @area.first_row <= row <= @area.last_row
    and @area.first_channel <= channel <= @area.last_channel
    and channel < @is_listed.size
    and not @is_listed[channel]
    and channel < @frequencies.size
    and identical(frequency, @frequencies[channel])
    and is_strength(strength, row, channel, @cutout, @levels)
}

pub fn Gauge.read_at(self, row: Size, channel: Size) -> Peak {
  require @area.has(row, channel), not @is_listed[channel]
  claim result.row == row and result.channel == channel
  claim @shows(row, channel, result.frequency, result.strength)

  cut = @cutout.area
  across = channel - cut.first_channel
  reading = @cutout.readings[(row - cut.first_row) * cut.channel_count() + across]
  Peak { row, channel, frequency: @frequencies[channel], strength: F64(reading) - @levels[across] }
}

pub fn Gauge.noise_in(self, channel: Size) -> F64 { @noises[channel - @cutout.area.first_channel] }
