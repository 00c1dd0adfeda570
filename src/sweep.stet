// Decides whether a ridge slides from high frequencies to low ones, and measures how fast.

import ./passage { Passage }
import ./ridge { Ridge }
import ./settings { Settings }
import ./stats { median, middle_mean }

// Anything that's over in this many rows is instant. It's two because a spark may straddle rows.
pub const instant_rows = 2

// A cheap first test, which the specks of noise that make up most ridges fail.
pub fn is_large_enough(ridge: Ridge, settings: Settings) -> Bool {
  ridge.area.row_count() > instant_rows and ridge.area.channel_count() >= settings.min_channels
}

// A passage is left out of a ridge's core if those in the core weigh this many times as much.
const fringe_ratio = 6.0

// Returns a ridge's drift rate in MHz a second, or none if it isn't a burst.
pub fn drift_rate(ridge: Ridge, frequencies: [F64], settings: Settings) -> F64? {
  require settings.min_channels >= 3
  claim if result is some(rate) { rate < 0.0 }
  claim if result is not none { ridge.area.row_count() >= 3 }
  claim if result is not none { ridge.area.channel_count() >= settings.min_channels }

  if not is_large_enough(ridge, settings) { return none }
  var channels = passage.by_channel(ridge, settings.gap_rows)
  if channels.size < settings.min_channels { return none }
  channels.sort_by(passages => -frequencies[passages[0].channel])

  // The core is the slow burst, if a crackle or a fast burst has touched one. A group of fast
  // bursts has no one core, but its front is the first of them.
  front = channels.map(passages => passages[0])
  per_row = try (slope(core_of(channels, settings), frequencies) else slope(front, frequencies))
  rate = per_row / settings.row_seconds
  if rate < 0.0 { rate } else { none }
}

// Returns each channel's heaviest passage, if it's not far lighter than the other channels'.
fn core_of(channels: [List<Passage>], settings: Settings) -> List<Passage> {
  heaviest = channels.filter_map(passages => passages.max_by(each => each.weight))
  weights = heaviest.map(each => each.weight).sorted()
  core_weight = weights[weights.size - settings.min_channels]
  heaviest.filter(each => each.weight * fringe_ratio >= core_weight)
}

// Returns the MHz that some passages fall in a row, as a negative number, or none if they aren't a
// sweep. They run from high frequencies to low. The line joins the middles of the first and last
// thirds, as Tukey's resistant line does, so that a few stray channels can't tilt it.
fn slope(passages: [Passage], frequencies: [F64]) -> F64? {
  third = passages.size / 3
  if third == 0 or not arrives_in_steps(passages) or not is_in_order(passages) { return none }

  high = passages.first_items(third)
  low = passages.last_items(third)
  delay = middle_mean(low.map(each => each.middle_row()))
    - middle_mean(high.map(each => each.middle_row()))

  // A band that comes on all at once has ragged edges, which matter less the more channels it has.
  jitter = median(passages.map(each => F64(each.length()))) / 4.0 / F64(passages.size).sqrt()
  if delay < max(1.0, jitter) { return none }

  fall = middle_mean(low.map(each => frequencies[each.channel]))
    - middle_mean(high.map(each => frequencies[each.channel]))
  fall / delay
}

const min_steps = 3

// A few crackles can make a staircase by chance, so a ridge of instant flashes needs more steps.
const min_instant_steps = 6

// Says whether each stretch of the channels lights later than the stretch above it.
fn arrives_in_steps(passages: [Passage]) -> Bool {
  is_instant = passages.count(each => each.bright_rows <= instant_rows) * 2 > passages.size
  steps = min(if is_instant { min_instant_steps } else { min_steps }, passages.size)
  var previous = -1.0
  for step in 0..steps {
    stretch = passages[step * passages.size / steps..(step + 1) * passages.size / steps]
    arrival = median(stretch.map(each => F64(each.first_row)))
    if arrival <= previous { return false }
    previous = arrival
  }

  true
}

// Of the pairs of channels that are a third of a ridge apart, this share has to be in order.
const min_share_in_order = 0.8

fn is_in_order(passages: [Passage]) -> Bool {
  apart = passages.size / 3
  var in_order = 0
  for i in apart..passages.size {
    if passages[i - apart].first_row < passages[i].first_row { in_order += 1 }
  }

  F64(in_order) >= min_share_in_order * F64(passages.size - apart)
}
