// Learns what each channel reads when the sun is quiet.
//
// A burst is only known once it has ended, so learning runs behind the stream. The finder hands
// over a row when no ridge that's still open could include it, and names each burst before that.

import ./area { Area }
import ./settings { Settings }
import ./stats { Estimate }

// The estimates are worked out again this many times while a channel's readings are all replaced.
const estimates_per_window = 4

pub type Background {
  pub readonly settings: Settings,
  // For each channel, the latest readings that were outside every burst, oldest first.
  pub readonly quiet: List<Deque<F32>>,
  // This has an item for each channel, or is empty until enough rows have been learned.
  pub readonly estimates: List<Estimate> = [],
  // The row that's to be learned next.
  pub readonly next_row: Size = 0,
  next_estimate_row: Size,
  // For each channel, whether a continuum has been found in it.
  pub readonly has_glowed: List<Bool>,
  // The bursts whose rows haven't all gone by.
  bursts_ahead: List<Area> = [],
  // The last row of the latest burst that was named.
  burst_end: Size? = none,
  // Every burst that was ever named.
  pub readonly bursts: ProofOnly<List<Area>> = proof_only([]),
}
  claim every area in @bursts { area.last_row < @next_row or @bursts_ahead.has(area) }
  claim every area in @bursts_ahead { @bursts.has(area) and area.last_row >= @next_row }
  claim every readings in @quiet { readings.size <= max(@settings.background_rows, 1) }

pub fn Background.new(channel_count: Size, settings: Settings) -> Background {
  Background {
    settings,
    quiet: List.filled(channel_count, Deque<F32>()),
    next_estimate_row: settings.background_rows,
    has_glowed: List.filled(channel_count, false),
  }
}

// Notes that some channels have a continuum, which will fade or end some time after it's learned.
pub fn Background.expect_fading(edit self, channels: [Size]) {
  for channel in channels { @has_glowed[channel] = true }
}

// Puts off the next estimates until well after a row has been learned.
pub fn Background.hold_estimates(edit self, row: Size) {
  @next_estimate_row =
    max(@next_estimate_row, row + @settings.background_rows / estimates_per_window)
}

// Keeps a burst's readings out of the background. None of its rows may have been learned yet.
pub fn Background.leave_out(edit self, burst: Area) {
  proved require burst.first_row >= @next_row
  claim @bursts == old @bursts + [burst]
  claim identical(@quiet, old @quiet) and @next_row == old @next_row

  // The few rows between close bursts hold their flanks. Estimates from those would creep up, until
  // they hid a long group's faint bursts.
  if @burst_end is some(end)
      and 0 < burst.first_row - end - 1 <= min(burst.row_count() / 2, @settings.spacing_rows()) {
    @hold_estimates(burst.last_row)
  }

  @burst_end = burst.last_row
  @bursts_ahead.push(burst)
  @bursts = proof_only(@bursts + [burst])
}

// This is apart from `Area.has`, so that a slip in that would break the claim below.
spec fn is_inside(area: Area, row: Int, channel: Int) -> Bool {
  area.first_row <= row <= area.last_row and area.first_channel <= channel <= area.last_channel
}

// Learns from the readings of `next_row`.
pub fn Background.learn(edit self, readings: [F32]) {
  require readings.size == @quiet.size
  claim @next_row == old @next_row + 1 and @bursts == old @bursts
  claim @quiet.size == (old @quiet).size

  // A reading inside a burst leaves its channel as it was, and any other is learned.
  claim every channel in 0..@quiet.size {
    if @bursts.any(area => is_inside(area, old @next_row, channel)) {
      identical(@quiet[channel], (old @quiet)[channel])
    } else {
      identical(@quiet[channel].last(), some(readings[channel]))
    }
  }

  row = @next_row
  bursts_here = @bursts_ahead.filter(area => area.first_row <= row <= area.last_row)
  for channel, reading in readings {
    if bursts_here.any(area => area.has(row, channel)) { continue }
    edit quiet = @quiet[channel]
    if quiet.size >= @settings.background_rows { quiet.pop_front() }
    quiet.push_back(reading)
  }

  @bursts_ahead.retain(area => area.last_row > row)
  @next_row += 1
}

// Works out the estimates again, if enough rows have been learned since the last time, and says
// whether it did.
pub fn Background.update_estimates(edit self) -> Bool {
  claim identical(@quiet, old @quiet) and @next_row == old @next_row and @bursts == old @bursts

  if @next_row < @next_estimate_row { return false }
  @next_estimate_row = @next_row + @settings.background_rows / estimates_per_window
  @estimates = List.filled_by(@quiet.size, channel => {
    readings = @quiet[channel].map(reading => F64(reading))
    faded = if @has_glowed[channel] { estimate_if_fading(readings, @settings) } else { none }
    faded else estimate_of(readings, @settings)
  })

  true
}

fn estimate_of(readings: [F64], settings: Settings) -> Estimate {
  found = stats.estimate(readings)
  Estimate { ..found, noise: max(found.noise, settings.min_noise) }
}

// If some readings have been falling, this returns the estimate from just the latest of them. That
// from all of them would take the fall for noise, and hide a burst.
fn estimate_if_fading(readings: [F64], settings: Settings) -> Estimate? {
  count = readings.size / estimates_per_window
  parts = List.filled_by(estimates_per_window, at => {
    estimate_of(readings[..readings.size - at * count].last_items(count), settings)
  })

  // The parts run from the latest to the oldest.
  latest = parts[0]
  rises = stats.steps(parts.map(part => part.level))
  has_fallen =
    rises.all(rise => rise > -latest.noise) and rises.sum() > settings.threshold * latest.noise
  if has_fallen { latest } else { none }
}

// This is far below any difference between two readings, so a height is finite even with no noise.
const least_noise = 1e-60

// Returns how many standard deviations a reading is above its channel's background, once that's
// known.
pub fn Background.height_of(self, reading: F32, channel: Size) -> F64 {
  estimate = @estimates[channel]
  (F64(reading) - estimate.level) / max(estimate.noise, least_noise)
}

// Returns the heights of a row's readings. They're all 0 until the background is known.
pub fn Background.find_heights(self, readings: [F32]) -> List<F64> {
  if @estimates.is_empty() { return List.filled(readings.size, 0.0) }
  List.filled_by(readings.size, channel => @height_of(readings[channel], channel))
}

// Says whether a reading is over the threshold, once the background is known.
pub fn Background.is_bright(self, reading: F32, channel: Size) -> Bool {
  estimate = @estimates[channel]
  F64(reading) - estimate.level > @settings.threshold * estimate.noise
}

// Says which of a row's readings are bright. None are until the background is known.
pub fn Background.find_bright(self, readings: [F32]) -> List<Bool> {
  claim result.size == readings.size
  claim every channel, is_bright in result {
    is_bright
      == (@estimates.get(channel) is some(usual)
        and F64(readings[channel]) - usual.level > @settings.threshold * usual.noise)
  }

  if @estimates.is_empty() { return List.filled(readings.size, false) }
  List.filled_by(readings.size, channel => @is_bright(readings[channel], channel))
}
