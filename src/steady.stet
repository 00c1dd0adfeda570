// Finds the light that stands still in part of the stream, which is a transmitter if it's narrow
// and a continuum if it's wide.
//
// It goes by the readings, and not by ridges. A faint glow only flickers over the threshold, and a
// ridge that has a burst in it may never be seen to stand still.

import graph { UnionFind }
import ./area { Area }
import ./settings { Settings }
import ./train { Train }

// Some rows in which one channel glows. The first and the last are over the threshold.
pub data Spell { channel: Size, first_row: Size, last_row: Size } where first_row <= last_row

pub fn Spell.length(self) -> Int { @last_row - @first_row + 1 }

pub fn Spell.has(self, row: Int) -> Bool { @first_row <= row <= @last_row }

fn Spell.rows_shared_with(self, other: Spell) -> Int {
  min(@last_row, other.last_row) - max(@first_row, other.first_row) + 1
}

// Spells that are side by side, in order of channel.
pub data Light { spells: List<Spell>, is_wide: Bool }

// Returns the first and last rows that all of its spells have. The first is later if there are
// none.
pub fn Light.shared_rows(self) -> (Size, Size) {
  var first = @spells[0].first_row, last = @spells[0].last_row
  for spell in @spells {
    (first, last) = (max(first, spell.first_row), min(last, spell.last_row))
  }

  (first, last)
}

// Returns the most channels that a transmitter is on.
pub fn widest_transmitter(channel_count: Size) -> Int { max(channel_count / 10, 6) }

// Returns the lights in an area's rows that have any of its channels. Each spell lasts
// `steady_rows`, or `least_rows` if it's still on in the last row. `height_at` takes a row and a
// channel, and says how many standard deviations that reading is above the background. A spell that
// begins and ends with a train is the heap of its bursts, and is left out.
pub fn find(
  area: Area,
  trains: [Train],
  least_rows: Int,
  height_at: fn(Size, Size) -> F64,
  is_masked: [Bool],
  settings: Settings,
) -> List<Light> {
  var channels = List.filled(is_masked.size, List<Spell>())
  for channel in area.first_channel..=area.last_channel {
    channels[channel] = spells_in(area, channel, trains, least_rows, height_at, settings)
  }

  // A light is followed beyond the area for as far as it goes.
  for (edge, step) in [(area.first_channel, -1), (area.last_channel, 1)] {
    var channel: Int = edge
    while (is_masked[channel] or not channels[channel].is_empty())
        and 0 <= channel + step < channels.size {
      channel += step
      channels[channel] = spells_in(area, channel, trains, least_rows, height_at, settings)
    }
  }

  side_by_side(channels, is_masked, settings)
    .map(spells => Light.of(spells, is_masked.size, settings))
}

// A spell that's far younger than the rest may be a burst passing by, so it adds no width.
fn Light.of(spells: [Spell], channel_count: Size, settings: Settings) -> Light {
  longest = spells.map(spell => spell.length()).max() else panic("a light has a spell")
  lasting = spells.filter(spell => spell.length() * 4 >= min(longest, settings.steady_rows) * 3)
  is_wide = lasting.chunks_by(spell => spell.channel).size > widest_transmitter(channel_count)
  Light { spells: if is_wide { copy spells } else { lasting }, is_wide }
}

// Groups the spells of each channel with those of the next that were on at the same time. A masked
// channel may be unable to show a light, so it doesn't cut one in two.
fn side_by_side(
  channels: [List<Spell>],
  is_masked: [Bool],
  settings: Settings,
) -> List<List<Spell>> {
  var spells = List<Spell>(), groups = UnionFind.new(), beside: Size = 0
  for channel, own in channels {
    start = spells.size
    for spell in own {
      for at in beside..start {
        if spells[at].rows_shared_with(spell) >= settings.lull_rows() {
          _ = groups.union(at, spells.size)
        }
      }

      spells.push(spell)
    }

    if not is_masked[channel] { beside = start }
  }

  var lights = Map<Size, List<Spell>>()
  for at, spell in spells { lights.get_or_insert(groups.find(at), []).push(spell) }
  lights.values()
}

fn spells_in(
  area: Area,
  channel: Size,
  trains: [Train],
  least_rows: Int,
  height_at: fn(Size, Size) -> F64,
  settings: Settings,
) -> List<Spell> {
  heights = List.filled_by(area.row_count(), at => height_at(area.first_row + at, channel))
  find_spells(heights, least_rows, settings)
    .map(((first, last)) => {
      Spell { channel, first_row: area.first_row + first, last_row: area.first_row + last }
    })
    .filter(spell => {
      not trains.any(
        each => each.reaches(spell.first_row, settings) and each.reaches(spell.last_row, settings)
      )
    })
}

// A channel glows while most of its readings are over this share of the threshold. A fainter glow
// seldom has a bright reading.
const glow_share = 0.375

// Returns the first and last positions of each spell in one channel's heights.
pub fn find_spells(heights: [F64], least_rows: Int, settings: Settings) -> List<(Size, Size)> {
  var spells = List<(Size, Size)>(), start: Size = 0
  while heights[start..].find_where(height => height > settings.threshold) is some(skipped) {
    first = start + skipped
    (count, is_on) = glowing_rows(heights[first..], settings)
    start = first + count
    last = heights[..start].find_last_where(height => height > settings.threshold) else first
    if last - first + 1 >= if is_on { least_rows } else { settings.steady_rows } {
      spells.push((first, last))
    }
  }

  spells
}

// Counts the heights that glow from the first on, and says whether the glow lasts to the end.
fn glowing_rows(heights: [F64], settings: Settings) -> (Size, Bool) {
  // The lead is how many more rows have glowed than not.
  var count: Size = 1, lead = 0, best_lead = 0, total = 0.0, dark_rows = 0
  for at, height in heights {
    total += height
    if height > glow_share * settings.threshold {
      (lead, dark_rows) = (lead + 1, 0)
      if lead > best_lead { (count, best_lead) = (at + 1, lead) }
      continue
    }

    // A faint glow has gaps, but a bright one that has a gap is over.
    (lead, dark_rows) = (lead - 1, dark_rows + 1)
    is_bright = total > settings.threshold * F64(at + 1 - dark_rows)
    if dark_rows > settings.gap_rows and (is_bright or lead <= 0) { return (count, false) }
    if best_lead - lead > settings.lull_rows() / 4 + settings.gap_rows { return (count, false) }
  }

  (count, true)
}
