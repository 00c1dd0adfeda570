// Decides whether a ridge slides from high frequencies to low ones, and measures how fast.

import ./ridge { Ridge }
import ./settings { Settings }
import ./stats { median }

// Anything that's over in this many rows is instant. It's two because a spark may straddle rows.
pub const instant_rows = 2

// How a ridge passed through one channel.
// `mean_row` counts from the ridge's first row.
pub data Passage { channel: Size, bright_rows: Int, mean_row: F64 }

// Returns a passage for each channel that a ridge lit, in order of channel.
pub fn passages_of(ridge: Ridge) -> List<Passage> {
  area = ridge.area
  var counts = List.filled(area.channel_count(), 0), sums = List.filled(area.channel_count(), 0)
  for span in ridge.spans {
    for channel in span.first..span.last + 1 {
      counts[channel - area.first_channel] += 1
      sums[channel - area.first_channel] += span.row - area.first_row
    }
  }

  var passages = List<Passage>()
  for at, bright_rows in counts {
    if bright_rows == 0 { continue }
    mean_row = F64(sums[at]) / F64(bright_rows)
    passages.push(Passage { channel: area.first_channel + at, bright_rows, mean_row })
  }

  passages
}

// A cheap first test, which the specks of noise that make up most ridges fail.
pub fn is_large_enough(ridge: Ridge, settings: Settings) -> Bool {
  ridge.area.row_count() > instant_rows and ridge.area.channel_count() >= settings.min_channels
}

// A channel is on a ridge's fringe if its core's channels were bright this many times as long.
const fringe_ratio = 8

// Returns a ridge's drift rate in MHz a second, or none if it isn't a burst.
pub fn drift_rate(ridge: Ridge, frequencies: [F64], settings: Settings) -> F64? {
  require settings.min_channels >= 3
  claim if result is some(rate) { rate < 0.0 }
  claim if result is not none { ridge.area.row_count() >= 3 }
  claim if result is not none { ridge.area.channel_count() >= settings.min_channels }

  if not is_large_enough(ridge, settings) { return none }
  var passages = passages_of(ridge)
  if passages.size < settings.min_channels { return none }
  passages.sort_by(passage => -frequencies[passage.channel])

  // Something brief that touches a slow burst mustn't set its rate, so the core is tried first.
  lengths = passages.map(passage => passage.bright_rows).sorted()
  core_rows = lengths[lengths.size - settings.min_channels]
  core = passages.filter(passage => passage.bright_rows * fringe_ratio >= core_rows)
  per_row = try (slope(core, frequencies) else slope(passages, frequencies))
  rate = per_row / settings.row_seconds
  if rate < 0.0 { rate } else { none }
}

// A sweep has to take at least this share of the time that a channel stays bright. Less than that
// could be the jitter of something that lit every channel at once.
const min_delay_share = 0.2

// Of the pairs of channels that are a third of a ridge apart, this share has to be in order.
const min_share_in_order = 0.75

// Returns the MHz that a ridge falls in a row, as a negative number, or none if it doesn't fall all
// along. Its passages run from high frequencies to low. This is Tukey's resistant line, which joins
// the medians of the first and last thirds, so that a few stray channels can't tilt it.
fn slope(passages: [Passage], frequencies: [F64]) -> F64? {
  third = passages.size / 3
  if third == 0 { return none }
  high = passages[..third]
  middle = passages[third..passages.size - third]
  low = passages[passages.size - third..]
  if not median_row(high) < median_row(middle) < median_row(low) { return none }

  delay = median_row(low) - median_row(high)
  usual_length = median(passages.map(passage => F64(passage.bright_rows)))
  if delay < max(1.0, min_delay_share * usual_length) { return none }
  if share_in_order(passages, third) < min_share_in_order { return none }

  (median_frequency(low, frequencies) - median_frequency(high, frequencies)) / delay
}

fn share_in_order(passages: [Passage], apart: Size) -> F64 {
  var in_order = 0
  for i in apart..passages.size {
    if passages[i - apart].mean_row < passages[i].mean_row { in_order += 1 }
  }

  F64(in_order) / F64(passages.size - apart)
}

fn median_row(passages: [Passage]) -> F64 { median(passages.map(passage => passage.mean_row)) }

fn median_frequency(passages: [Passage], frequencies: [F64]) -> F64 {
  median(passages.map(passage => frequencies[passage.channel]))
}
