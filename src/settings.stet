// What an observatory tells the finder about its receiver, and about what counts as a burst.

// Begin with `Settings.standard`, and change the fields that don't suit your receiver.
pub data Settings {
  // The time from one row to the next. It has to be from a nanosecond to a day.
  row_seconds: F64,
  // No channel's noise is taken to be less than this, in the readings' own unit. Give the step
  // between two readings if they're rounded, or a quiet channel's every flicker would be bright.
  min_noise: F64,
  // A reading is bright if it's more than this many standard deviations above the background.
  threshold: F64,
  // How many readings a channel's background is learned from, which is at least 8. Nothing is found
  // in this many rows at the start.
  background_rows: u32,
  // How many rows from before a burst are in its cutout.
  lead_in_rows: u32,
  // How many dark rows a ridge may skip.
  gap_rows: u32,
  // How many dark channels a ridge may skip. Masked channels don't count.
  gap_channels: u32,
  // How many channels a burst has to light, which is at least 3.
  min_channels: u32,
  // A flash of one or two rows is a crackle if it lights this share of the unmasked channels. So
  // is one that comes on across that share in a single row, and is over within a second. It has to
  // be over 0 and at most 1.
  crackle_share: F64,
  // A ridge that stays on the same channels for this many rows is interference. It has to be at
  // least 3.
  steady_rows: u32,
  // A ridge is cut short at this many rows, which limits the finder's memory. It has to be at
  // least 3.
  max_burst_rows: u32,
}

// Names a field of Settings that's out of range.
pub type Setting =
  | row_seconds
  | min_noise
  | threshold
  | background_rows
  | min_channels
  | crackle_share
  | steady_rows
  | max_burst_rows

// Returns settings that suit bursts of seconds to minutes. They learn the background from one
// minute, keep ten seconds before a burst, give up on a ridge that stands still for 90 seconds,
// and cut a burst short at twenty minutes.
export fn Settings.standard(row_seconds: F64, min_noise: F64) -> Settings {
  Settings {
    row_seconds,
    min_noise,
    threshold: 4.0,
    background_rows: rows_in(60.0, row_seconds, at_least: 64),
    lead_in_rows: rows_in(10.0, row_seconds, at_least: 1),
    gap_rows: 2,
    gap_channels: 2,
    min_channels: 6,
    crackle_share: 0.5,
    steady_rows: rows_in(90.0, row_seconds, at_least: 16),
    max_burst_rows: rows_in(1200.0, row_seconds, at_least: 128),
  }
}

// A `row_seconds` that makes no sense gets some count too, and is refused when the finder is made.
fn rows_in(seconds: F64, row_seconds: F64, at_least: u32) -> u32 {
  u32((seconds / row_seconds).ceil().to_int_clamped(at_least, u32.max_value()))
}

// A channel that's dark for this many rows isn't just flickering.
pub fn Settings.lull_rows(self) -> Int { Int(@steady_rows).ceil_div(4) }

// The rows in a second, which is the longest that a spark lasts. The division may fall just short.
pub fn Settings.spark_rows(self) -> Size {
  (1.0 / @row_seconds + 1e-6).to_int_clamped(0, u32.max_value())
}

// The rows in ten seconds, which is the longest from one burst of a group to the next.
pub fn Settings.spacing_rows(self) -> Size { rows_in(10.0, @row_seconds, at_least: 1) }

// Says whether a flash lights enough to be a crackle, out of the channels that could show one.
pub fn Settings.is_broad(self, flashing: Int, watching: Int) -> Bool {
  flashing >= @min_channels and F64(flashing) >= @crackle_share * F64(watching)
}

pub fn Settings.first_bad(self) -> Setting? {
  if not 1e-9 <= @row_seconds <= 86_400.0 { return :row_seconds }
  if not (@min_noise.is_finite() and @min_noise >= 0.0) { return :min_noise }
  if not (@threshold.is_finite() and @threshold > 0.0) { return :threshold }
  if @background_rows < 8 { return :background_rows }
  if @min_channels < 3 { return :min_channels }
  if not 0.0 < @crackle_share <= 1.0 { return :crackle_share }
  if @steady_rows < 3 { return :steady_rows }
  if @max_burst_rows < 3 { return :max_burst_rows }
  none
}
