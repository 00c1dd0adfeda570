// Looks at a burst's own light one channel at a time, without any crackles, sparks and spikes.
// Heights are in standard deviations above the background.

import ./area { Area }
import ./flash { Flash }
import ./passage { Passage }
import ./ridge { Ridge }
import ./settings { Settings }
import ./spike
import ./stats

// One channel's readings, from `first_row` on.
pub data Lane {
  channel: Size,
  first_row: Size,
  // A straight line stands in for those that are hidden.
  heights: List<F64>,
  is_hidden: List<Bool>,
  // Whether each is in the burst's own light, and isn't hidden.
  is_own: List<Bool>,
}

// All of a burst's lanes. A long group's would take as much memory as its rows do, so each is made
// when it's wanted.
pub type Lanes {
  // The burst's area, with some rows on each side.
  pub readonly around: Area,
  // Its unlisted channels, from high frequencies to low.
  pub readonly channels: List<Size>,
  // What its ridge lit, for each of those.
  pub readonly lit: List<List<Passage>>,
  flashes: List<Flash>,
}

pub fn Lanes.new(
  ridge: Ridge,
  around: Area,
  is_listed: [Bool],
  take flashes: List<Flash>,
  downward: Int,
) -> Lanes {
  var channels = around.channels_where(is_listed.map(listed => not listed))
  if downward < 0 { channels.reverse() }

  var by_channel = List.filled(is_listed.size, List<Passage>())
  for passages in take passage.by_channel(ridge, 0) {
    channel = passages[0].channel
    by_channel[channel] = passages
  }

  lit = channels.map(channel => replace(edit by_channel[channel], []))
  Lanes { around, channels, lit, flashes }
}

// `step` is a position in `channels`. `height_at` takes a row and a channel.
pub fn Lanes.lane(self, step: Size, height_at: fn(Size, Size) -> F64, settings: Settings) -> Lane {
  (channel, first_row) = (@channels[step], @around.first_row)
  var heights = List.filled_by(@around.row_count(), at => height_at(first_row + at, channel))
  is_hidden = List.filled_by(heights.size, at => {
    row = first_row + at
    @under_flash(row, channel, height_at) is not none
      or (heights[at] > settings.threshold and @is_spike(row, step, height_at, settings))
  })

  bridge(edit heights, is_hidden)

  var is_own = List.filled(heights.size, false)
  for each in @lit[step] {
    for row in each.first_row..=each.last_row {
      is_own[row - first_row] = not is_hidden[row - first_row]
    }
  }

  Lane { channel, first_row, heights, is_hidden, is_own }
}

// If a flash hides a reading, this returns about what's under it.
fn Lanes.under_flash(self, row: Size, channel: Size, height_at: fn(Size, Size) -> F64) -> F64? {
  next = try @flashes.get(@flashes.partition_point(each => each.end_row() <= row))
  if row < next.first_row { none } else { next.under(row, channel, @around, height_at) }
}

// A flash would pass for a burst that a spike beside it is part of.
fn Lanes.is_spike(
  self,
  row: Size,
  step: Size,
  height_at: fn(Size, Size) -> F64,
  settings: Settings,
) -> Bool {
  spike.is_at(row, step, @channels, @around, (each, channel) => {
    @under_flash(each, channel, height_at) else height_at(each, channel)
  }, settings)
}

// Returns the time that's nearest to `wanted`, among the rows on end that were lit around
// `lit_row`.
pub fn Lanes.kept_lit(self, step: Size, lit_row: F64, wanted: F64) -> F64 {
  at = @lit[step].partition_point(each => F64(each.last_row) + 0.5 < lit_row)
  passage = @lit[step].get(at) else panic("the row was lit")
  wanted.clamp(F64(passage.first_row) - 0.49, F64(passage.last_row) + 0.49)
}

// Replaces each run of hidden heights with a straight line between those on each side.
fn bridge(edit heights: [F64], is_hidden: [Bool]) {
  var end: Size = 0
  while is_hidden[end..].find(true) is some(skipped) {
    first = end + skipped
    end = first + (is_hidden[first..].find(false) else is_hidden.size - first)
    for at in first..end { heights[at] = stats.between(heights, first, end, at) }
  }
}
