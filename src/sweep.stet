// Decides whether a ridge slides from high frequencies to low ones, and measures how fast.

import ./crest
import ./group
import ./passage { Passage }
import ./ridge { Ridge }
import ./settings { Settings }
import ./spine
import ./stats { median }

// Anything that's over in this many rows is instant. It's two because a spark may straddle rows.
pub const instant_rows = 2

// A cheap first test, which the specks of noise that make up most ridges fail.
pub fn is_large_enough(ridge: Ridge, settings: Settings) -> Bool {
  ridge.area.row_count() > instant_rows and ridge.area.channel_count() >= settings.min_channels
}

// A passage is left out of a ridge's core if those in the core weigh this many times as much.
const fringe_ratio = 6.0

// Returns a ridge's drift rate in MHz a second, or none if it isn't a burst. `height_at` takes a
// row and a channel, and says how many standard deviations that reading is above the background.
// `corrected` takes the MHz that the ridge seems to fall in a row, if any, and corrects that from
// the light around it.
pub fn drift_rate(
  ridge: Ridge,
  height_at: fn(Size, Size) -> F64,
  frequencies: [F64],
  settings: Settings,
  corrected: fn(F64?) -> F64?,
) -> F64? {
  require settings.min_channels >= 3
  claim if result is some(rate) { rate < 0.0 }
  claim if result is not none { ridge.area.row_count() >= 3 }
  claim if result is not none { ridge.area.channel_count() >= settings.min_channels }
  claim if result is not none { ridge.lit_channel_count() >= settings.min_channels }

  if not is_large_enough(ridge, settings) { return none }
  var channels = passage.by_channel(ridge, settings.gap_rows)
  if channels.size < settings.min_channels or is_spikes(channels, settings) { return none }
  channels.sort_by(passages => -frequencies[passages[0].channel])

  // A ridge's outline can show a burst under other things, and its crest one that's very bright.
  per_row = slope_of(channels, frequencies, settings)
    else crest.slope(channels.map(outline_of), height_at, frequencies, settings)
  rate = (try corrected(per_row)) / settings.row_seconds
  if rate < 0.0 { rate } else { none }
}

// Interference seldom lines up through this many times `min_channels`, but a thin or frayed sweep
// does.
const long_chain_ratio = 4

fn is_long(channels: [List<Passage>], settings: Settings) -> Bool {
  channels.size >= long_chain_ratio * Int(settings.min_channels)
}

// Says whether a ridge is too short and too broken to tell from spikes that lie in a line by
// chance. The last channel of an unbroken ridge has none to run on into.
fn is_spikes(channels: [List<Passage>], settings: Settings) -> Bool {
  if is_long(channels, settings) { return false }
  var unbroken = 0
  for at, passages in channels {
    next = channels[at + 1..].first_items(1).join([])
    runs_on = passages.any(one => {
      one.bright_rows > instant_rows
        or next.any(other => other.channel == one.channel + 1 and one.meets(other))
    })

    if runs_on { unbroken += 1 }
  }

  unbroken < Int(settings.min_channels) - 1
}

// The line through a core may differ from the slope of the ridge's edges by one of these ratios.
const smooth_ratio = 1.6
const jumpy_ratio = 1.07

// Returns the MHz that a ridge falls in a row. Its channels run from high frequencies to low.
fn slope_of(channels: [List<Passage>], frequencies: [F64], settings: Settings) -> F64? {
  // The core is the slow burst, if a crackle or a fast burst has touched one. If the core is
  // interference instead, the front may still be a burst.
  core = core_of(channels, settings)
  front = channels.map(passages => passages[0])
  outline = channels.map(outline_of)
  core_line = slope(core, frequencies)
  line = core_line else slope(front, frequencies)
  straight = spine.straight_slope(channels, frequencies)

  // A line that goes across jumps may only be a staircase of interference. But if a long ridge is
  // straight, they're only noise.
  is_frayed = straight is not none and is_long(channels, settings)
  is_smooth = line is not none and (is_frayed or not group.has_jumps(outline, frequencies))
  is_burst = is_smooth
    or (line is not none and (has_steps(core, many_steps) or has_steps(front, many_steps)))
    or group.holds_sweep(outline, frequencies, settings)
    or group.holds_sweep(core, frequencies, settings)
    or group.holds_sweep(front, frequencies, settings)
  if not is_burst { return none }
  if straight is not none { return straight }

  // The core's line is the finer measure, unless it has strayed from one burst to another.
  by_edges = group.slope(outline, frequencies, settings) else return line
  by_core = core_line else return by_edges
  ratio = if is_smooth and not group.has_jumps(core, frequencies) {
    smooth_ratio
  } else {
    jumpy_ratio
  }

  if 1.0 / ratio < by_core / by_edges < ratio { by_core } else { by_edges }
}

// Joins one channel's passages, apart from any that are far lighter than its heaviest.
fn outline_of(passages: [Passage]) -> Passage {
  most = passages.map(each => each.weight).max() else panic("a lit channel has a passage")
  kept = passages.filter(each => each.weight * fringe_ratio >= most)
  Passage {
    ..kept[0],
    last_row: kept[kept.size - 1].last_row,
    bright_rows: kept.sum(each => each.bright_rows),
    weight: kept.sum(each => each.weight),
  }
}

// Returns each channel's heaviest passage, if it's not far lighter than the other channels'.
fn core_of(channels: [List<Passage>], settings: Settings) -> List<Passage> {
  heaviest = channels.filter_map(passages => passages.max_by(each => each.weight))
  weights = heaviest.map(each => each.weight).sorted()
  core_weight = weights[weights.size - settings.min_channels]
  heaviest.filter(each => each.weight * fringe_ratio >= core_weight)
}

// Returns the MHz that some passages fall in a row, as a negative number, or none if they aren't a
// sweep. They run from high frequencies to low.
fn slope(passages: [Passage], frequencies: [F64]) -> F64? {
  if passages.size < 3 or not arrives_in_steps(passages) { return none }
  if not is_in_order(passages.map(each => each.first_row)) { return none }

  delay = stats.change(passages.map(each => each.middle_row()))
  if delay < least_delay(passages) { return none }
  stats.change(passages.map(each => frequencies[each.channel])) / delay
}

// A band that comes on all at once has ragged edges, which matter less the more channels it has.
pub fn least_delay(passages: [Passage]) -> F64 {
  max(1.0, median(passages.map(each => F64(each.length()))) / 4.0 / F64(passages.size).sqrt())
}

const min_steps = 3

// A few crackles can make a staircase by chance, so a ridge of flashes or jumps needs more steps.
const many_steps = 6

pub fn arrives_in_steps(passages: [Passage]) -> Bool {
  is_instant = passages.count(each => each.bright_rows <= instant_rows) * 2 > passages.size
  has_steps(passages, if is_instant { many_steps } else { min_steps })
}

// Says whether each of so many stretches of the channels lights later than the stretch above it.
fn has_steps(passages: [Passage], count: Int) -> Bool {
  steps = min(count, passages.size)
  var previous = -1.0
  for step in 0..steps {
    stretch = passages[step * passages.size / steps..(step + 1) * passages.size / steps]
    arrival = median(stretch.map(each => F64(each.first_row)))
    if arrival <= previous { return false }
    previous = arrival
  }

  true
}

// Of the pairs of channels that are a third of a ridge apart, this share has to be in order.
const min_share_in_order = 0.8

pub fn is_in_order(rows: [Size]) -> Bool {
  apart = rows.size / 3
  var in_order = 0
  for i in apart..rows.size {
    if rows[i - apart] < rows[i] { in_order += 1 }
  }

  F64(in_order) >= min_share_in_order * F64(rows.size - apart)
}
