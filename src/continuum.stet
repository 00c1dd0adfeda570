// Takes continua out of a ridge, and leaves whatever stands clear of them.
//
// A continuum that has only just come on isn't in the background yet, so it's traced like anything
// else. A burst in its channels is then lost in one broad ridge.

import ./area { Area }
import ./crackles { CrackleFilter }
import ./hump { Humps }
import ./interference { Onset }
import ./passage
import ./ridge { Ridge }
import ./settings { Settings }
import ./spark
import ./stats
import ./steady { Light, Spell }
import ./sweep { instant_rows }
import ./tracer
import ./train { Train }

// A ridge as it would be without its continua.
pub data View {
  ridge: Ridge,
  // The continua's spells.
  spells: List<Spell>,
  // For each channel, whether something stands clear of a continuum there.
  is_clear: List<Bool>,
  // For each channel that has a continuum, whether something was seen before that or clear of it,
  // or a train would have been.
  is_seen: List<Bool>,
  // Something is above a continuum in the last rows, and may yet turn out to be a burst.
  is_rising: Bool,
}

// The view of a ridge that has no continuum.
pub fn View.plain(ridge: Ridge, channel_count: Size) -> View {
  nowhere = List.filled(channel_count, false)
  View { ridge, spells: [], is_clear: nowhere, is_seen: nowhere, is_rising: false }
}

// Returns what hides a channel, earliest first, given the onsets of what the whole ridge stood
// still in.
pub fn View.onsets(self, standing: [Onset], settings: Settings) -> List<Onset> {
  if @spells.is_empty() { return copy standing }

  // A channel in which something was seen is only hidden from a later row on, and only if nothing
  // stands clear of the continuum anywhere.
  has_clear = @is_clear.has(true)
  kept = standing.filter(onset => not (@is_seen[onset.channel] and (has_clear or onset.row == 0)))

  // A continuum that ended too soon to be found still hides the channels that have nothing else.
  var is_spoken_for = copy @is_seen
  for onset in standing { is_spoken_for[onset.channel] = true }
  for each in passage.by_channel(@ridge, settings.gap_rows).join([]) {
    if each.bright_rows > instant_rows { is_spoken_for[each.channel] = true }
  }

  passing = @spells
    .filter(spell => not is_spoken_for[spell.channel])
    .map(spell => Onset { channel: spell.channel, row: 0 })
  passing + kept
}

// Says whether a burst is still going on above a continuum, or may be behind a mask. Flashes
// don't count, or a storm would keep a jump in gain from being learned.
pub fn View.is_busy(self, settings: Settings) -> Bool {
  @is_rising or passage.by_channel(@ridge, settings.gap_rows).join([]).any(each => {
    wait = min(tracer.hiding_ratio * each.length(), settings.steady_rows)
    @is_clear[each.channel]
      and each.bright_rows > max(instant_rows, settings.spark_rows())
      and @ridge.area.last_row - each.last_row < wait
  })
}

// A spell, with its channel's humps in all of the rows that were looked at, and its own heights
// outside those. A train's light is lit like a hump, but its rows can't show what's under it. So
// they're counted apart.
data Glow { spell: Spell, humps: Humps, rest: List<F64>, train_rows: Int }

fn Glow.of(
  spell: Spell,
  around: Area,
  trains: [Train],
  height_at: fn(Size, Size) -> F64,
  settings: Settings,
) -> Glow {
  heights =
    List.filled_by(around.row_count(), at => height_at(around.first_row + at, spell.channel))
  var humps = hump.find(heights, settings)
  for train in trains {
    train.mark(heights, around.first_row, settings, edit humps.is_lit)
  }

  outside =
    train.rows_outside(spell.first_row, spell.last_row, trains).map(row => row - around.first_row)
  rest = outside.filter_map(at => if humps.is_lit[at] { none } else { heights[at] })
  Glow { spell, humps, rest, train_rows: spell.length() - outside.size }
}

fn Glow.hump_rows(self) -> Int { @spell.length() - @rest.size - @train_rows }

fn Glow.is_mostly_hump(self) -> Bool { @hump_rows() > @rest.size }

// Says whether a train that's so high would be seen on it. If so it hides nothing, though none of
// the bursts may have reached its channel.
fn Glow.would_show(self, train: Train, height: F64) -> Bool {
  @spell.first_row <= train.last_row
    and train.first_row <= @spell.last_row
    and @rest.count(each => each < height) * 2 > @rest.size
}

// Returns none if a ridge has no continuum. Only the rows of `around` are kept, which has its
// channels. `height_at` takes a row and a channel, and says how many standard deviations that
// reading is above the background.
pub fn see_through(
  whole: Ridge,
  is_still: Bool,
  around: Area,
  trains: [Train],
  height_at: fn(Size, Size) -> F64,
  is_masked: [Bool],
  downward: Int,
  settings: Settings,
) -> View? {
  claim if result is some(view) { view.ridge.is_part_of(whole) }

  if whole.area.row_count() < settings.lull_rows() { return none }

  // A glow that's still on may not have had its time yet, as at the end of a slow front.
  var glows = List<Glow>()
  for light in steady.find(around, trains, settings.lull_rows(), height_at, is_masked, settings) {
    if not light.is_wide { continue }
    own = light.spells.map(spell => Glow.of(spell, around, trains, height_at, settings))
    has_stood = is_still and light.spells.any(spell => spell.last_row >= whole.area.last_row)
    if not is_continuum(own, has_stood, settings) { continue }
    glows.append(own)
    glows.append(fringe_of(light, around, trains, height_at, settings))
  }

  if glows.is_empty() { return none }
  is_lit = light_left(around, glows, height_at, is_masked, downward, settings)
  var is_seen = seen_in(glows, is_lit, around, settings, (spell, row) => row <= spell.last_row)
  for train in trains {
    height = train.height()
    for glow in glows {
      if glow.would_show(train, height) { is_seen[glow.spell.channel] = true }
    }
  }

  View {
    ridge: whole.keeping(
      (row, channel) => around.has(row, channel) and is_lit[row - around.first_row][channel]
    ),
    spells: glows.map(glow => glow.spell),
    is_clear: seen_in(glows, is_lit, around, settings, (spell, row) => spell.has(row)),
    is_seen,
    is_rising: glows.any(glow => glow.humps.is_rising),
  }
}

// A slow, broad burst glows for as long as a continuum. But it's mostly one hump, or else it swells
// and shrinks with nothing on top.
fn is_continuum(glows: [Glow], has_stood: Bool, settings: Settings) -> Bool {
  if glows.count(glow => glow.is_mostly_hump()) * 2 > glows.size { return false }
  if has_stood { return true }

  // A ridge in a faint glow may break up before that has stood still.
  lasting = glows.filter(glow => glow.spell.length() >= settings.steady_rows)
  carrying = glows.count(glow => {
    glow.hump_rows() + glow.train_rows > instant_rows
      and glow.hump_rows() * 2 < glow.rest.size
      and (glow.spell.length() >= settings.steady_rows or is_faint(glow.rest, settings))
  })

  carrying >= settings.min_channels
    or lasting.count(glow => not glow.is_mostly_hump() and is_even(glow.rest, settings)) * 2
      > glows.size
}

// Returns the glows in or beside a continuum that are just too faint or too brief for whole spells.
// They would look like transmitters. Each gets the rows of the longest spell that's near it.
fn fringe_of(
  light: Light,
  around: Area,
  trains: [Train],
  height_at: fn(Size, Size) -> F64,
  settings: Settings,
) -> List<Glow> {
  var glows = List<Glow>()
  for channel in around.first_channel..=around.last_channel {
    at = min(light.spells.partition_point(spell => spell.channel < channel), light.spells.size - 1)
    nearest = light.spells[max(at - neighbors, 0)..].first_items(2 * neighbors + 1)
    near = nearest.max_by(spell => spell.length()) else panic("a light has a spell")
    heights =
      train.rows_outside(near.first_row, near.last_row, trains).map(row => height_at(row, channel))
    is_missed = light.spells[at].channel != channel
    if is_faint(heights, settings)
        or (is_missed and is_glowing(heights) and is_even(heights, settings)) {
      glows.push(Glow.of(Spell { ..near, channel }, around, trains, height_at, settings))
    }
  }

  glows
}

// Says whether three in four of some heights are over the background.
fn is_glowing(heights: [F64]) -> Bool {
  heights.count(height => height > 0.0) * 4 > heights.size * 3
}

fn is_faint(heights: [F64], settings: Settings) -> Bool {
  is_glowing(heights) and heights.count(height => height > settings.threshold) * 2 < heights.size
}

// Says whether the middle half of some heights are as close as noise and wavering leave them.
pub fn is_even(heights: [F64], settings: Settings) -> Bool {
  if heights.is_empty() { return false }
  sorted = heights.sorted()
  (low, high) = (sorted[sorted.size / 4], sorted[sorted.size * 3 / 4])
  high - low <= max(settings.threshold / 2.0, hump.waver_share * low)
}

// Says which readings are still bright, for each of the rows. The crackle filter couldn't see into
// a continuum, so they go through one again.
fn light_left(
  around: Area,
  glows: [Glow],
  height_at: fn(Size, Size) -> F64,
  is_masked: [Bool],
  downward: Int,
  settings: Settings,
) -> List<List<Bool>> {
  var filter = CrackleFilter.new(downward, settings), rows = List<List<Bool>>()
  for row in around.first_row..=around.last_row {
    heights = List.filled_by(is_masked.size, channel => height_at(row, channel))
    var is_bright = heights.map(height => height > settings.threshold)
    for glow in glows {
      if glow.spell.has(row) {
        is_bright[glow.spell.channel] = glow.humps.is_lit[row - around.first_row]
      }
    }

    strays = glows.filter_map(glow => {
      channel = glow.spell.channel
      if glow.spell.has(row) and is_stray(channel, is_bright, heights, settings) {
        channel
      } else {
        none
      }
    })

    for channel in strays { is_bright[channel] = false }
    filter.push(is_bright, heights)
    if row - around.first_row >= settings.spark_rows() + spark.margin_rows {
      rows.push(filter.pop(is_masked))
    }
  }

  while rows.size < around.row_count() { rows.push(filter.pop(is_masked)) }
  rows
}

// A reading is compared with this many channels on each side.
const neighbors = 3

// Says whether a reading was taken for a hump, though most of those beside it are as high and
// weren't.
fn is_stray(channel: Size, is_lit: [Bool], heights: [F64], settings: Settings) -> Bool {
  (first, end) = (max(channel - neighbors, 0), min(channel + neighbors + 1, heights.size))
  is_lit[channel]
    and is_lit[first..end].count(lit => lit) * 2 < end - first
    and heights[channel] < hump.foot_over(stats.median(heights[first..end]), settings)
}

// Says which channels of some glows have a hump left that's more than a speck, in the rows that
// pass a test. `is_lit` has the rows of `around`.
fn seen_in(
  glows: [Glow],
  is_lit: [List<Bool>],
  around: Area,
  settings: Settings,
  is_wanted: fn(Spell, Size) -> Bool,
) -> List<Bool> {
  var is_seen = List.filled(is_lit[0].size, false)
  for glow in glows {
    channel = glow.spell.channel
    for at, row in is_lit {
      if not (glow.humps.is_lit[at] and row[channel]) { continue }
      if not is_wanted(glow.spell, around.first_row + at) { continue }
      is_wide = row[max(channel - 2, 0)..min(channel + 3, row.size)].count(lit => lit) > 2
      lit_rows = is_lit[at..].first_items(instant_rows + 1).count(later => later[channel])
      if is_wide or lit_rows > instant_rows { is_seen[channel] = true }
    }
  }

  // Noise can hide a hump in a channel or two.
  seen = around.channels_where(is_seen)
  for at in 1..seen.size {
    if seen[at] - seen[at - 1] - 1 > settings.gap_channels { continue }
    for channel in seen[at - 1]..seen[at] { is_seen[channel] = true }
  }

  is_seen
}
