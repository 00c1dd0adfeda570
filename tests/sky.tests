// Makes up a receiver's rows, and runs a finder over them.

import random
import ../burstfinder { Burst, Finder }
import ../src/settings { Settings }

pub const channel_count = 48

// Channel 0 is at 100 MHz, and each is 1 MHz below the one before.
pub fn frequencies() -> List<F64> { List.filled_by(channel_count, at => 100.0 - F64(at)) }

// Two rows a second, with short limits so that a test needs few rows.
pub const brisk = Settings {
  ..Settings.standard(0.5, 0.0),
  background_rows: 48,
  lead_in_rows: 10,
  steady_rows: 60,
  max_burst_rows: 400,
}

pub data Sky { rows: List<List<F32>> }

// The noise is even, and within 1 of a level that slopes across the band, so it's never bright.
pub fn Sky.quiet(row_count: Size, seed: Int = 1) -> Sky {
  var rng = random.new(seed)
  Sky {
    rows: List.filled_by(row_count, _ => {
      List.filled_by(channel_count, at => F32(50.0 + 0.25 * F64(at) + 2.0 * rng.float() - 1.0))
    }),
  }
}

// Adds power to a rectangle. Each range leaves out its end.
pub fn Sky.light(edit self, rows: (Int, Int), channels: (Int, Int), power: F32 = 20.0) {
  for row in rows.0..min(rows.1, @rows.size) {
    for channel in channels.0..channels.1 { @rows[row][channel] += power }
  }
}

// A transmitter drowns whatever else is in its channels.
pub fn Sky.transmit(edit self, rows: (Int, Int), channels: (Int, Int)) {
  for row in rows.0..min(rows.1, @rows.size) {
    for channel in channels.0..channels.1 { @rows[row][channel] = 200.0 + F32(row % 3) / 2.0 }
  }
}

// Adds a burst that falls through channels 4 to 43, and lights each of them for `dwell` rows.
pub fn Sky.sweep(edit self, first_row: Int, rows_per_channel: F64, dwell: Int) {
  for step in 0..40 {
    row = first_row + (F64(step) * rows_per_channel).to_int_clamped()
    @light((row, row + dwell), (4 + step, 5 + step))
  }
}

pub fn Sky.push_to(self, edit finder: Finder) -> List<Burst> {
  var bursts = List<Burst>()
  for row in @rows { bursts.append(finder.push(row)) }
  bursts
}

pub fn Sky.bursts(self, settings: Settings = brisk) -> List<Burst> {
  var finder = Finder.new(frequencies(), [], settings)
  bursts = @push_to(edit finder)
  bursts + finder.flush()
}

pub fn only(bursts: [Burst]) -> Burst {
  [burst] = bursts else panic("expected one burst, and found {bursts.map(each => each.area)}")
  burst
}
