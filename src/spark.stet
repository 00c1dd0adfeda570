// Finds a spark, which is a flash that comes on in a single row across much of the band, and is
// over within a second. Only unmasked channels count, and the spark's first row is row 0.

import ./settings { Settings }
import ./sweep { instant_rows }
import ./visit { Band }

// So many rows on each side of a spark are looked at too.
pub const margin_rows = 2

// Its height is in standard deviations above the background.
pub data Reading { is_bright: Bool = false, height: F64 = 0.0 }

// Other light that lit some channels just before a spark, and some just after it.
data Passer { before: Band, after: Band }

pub type Spark { pub readonly row_count: Size, passers: List<Passer> }

// Says whether a channel has other light in one of the spark's rows. That can't be seen, so each
// edge of it is taken to move at an even pace.
pub fn Spark.hides_light(self, row: Size, channel: Size) -> Bool {
  share = F64(row + 1) / F64(@row_count + 1)
  @passers.any(each => {
    first = F64(each.before.first) + share * F64(each.after.first - each.before.first)
    last = F64(each.before.last) + share * F64(each.after.last - each.before.last)
    first.round() <= F64(channel) <= last.round()
  })
}

// A channel that's bright already shows a flash by how much it rises.
fn comes_on(before: Reading, first: Reading, settings: Settings) -> Bool {
  first.is_bright and (not before.is_bright or first.height - before.height > settings.threshold)
}

// Says whether enough channels come on in row 0. `at` takes a row and a channel.
pub fn may_begin(at: fn(Int, Size) -> Reading, is_masked: [Bool], settings: Settings) -> Bool {
  var clear = 0, lit = 0
  for channel, masked in is_masked {
    if masked { continue }
    clear += 1
    first = at(0, channel)
    if first.is_bright and comes_on(at(-1, channel), first, settings) { lit += 1 }
  }

  settings.is_broad(lit, clear)
}

// `downward` is the step, 1 or -1, from a channel to the next lower frequency. `row_count` rows
// have come, from row 0 on.
pub fn find(
  at: fn(Int, Size) -> Reading,
  row_count: Size,
  is_masked: [Bool],
  downward: Int,
  settings: Settings,
) -> Spark? {
  clear =
    List.filled_by(is_masked.size, channel => Size(channel)).filter(each => not is_masked[each])
  lit = clear.filter(channel => comes_on(at(-1, channel), at(0, channel), settings))

  end = try end_of(at, lit, clear.size, min(row_count, settings.spark_rows()), settings)

  // A burst may move into many of its channels meanwhile, but a flash that only dims isn't over.
  was_dark = lit.filter(channel => not at(-1, channel).is_bright)
  dark_again = was_dark.count(channel => not at(end, channel).is_bright)
  gone = was_dark.count(
    channel => not at(end, channel).is_bright or is_square(at, end, channel, settings)
  )
  if dark_again == 0 or gone * 4 <= was_dark.size { return none }
  if runs_on(at, if downward > 0 { copy clear } else { clear.reversed() }, end) { return none }
  Spark { row_count: end, passers: find_passers(at, clear, end, settings) }
}

// A flash has stopped fading if twice as long would end it in under one more channel of this many.
const settled_ratio = 32

// Returns the row by which a flash is over in enough channels, if that's within so many rows.
fn end_of(
  at: fn(Int, Size) -> Reading,
  lit: [Size],
  clear_count: Size,
  most_rows: Size,
  settings: Settings,
) -> Size? {
  for end in 1..=most_rows {
    over = lit.count(channel => is_over(at, end, channel, settings))
    if not settings.is_broad(over, clear_count) { continue }
    later = lit.count(channel => is_over(at, min(2 * end, most_rows), channel, settings))
    if (later - over) * settled_ratio < lit.size { return end }
  }

  none
}

// A channel that stays bright shows the end of a flash by how much it falls.
fn is_over(at: fn(Int, Size) -> Reading, row: Int, channel: Size, settings: Settings) -> Bool {
  rise = at(0, channel).height - at(-1, channel).height
  fall = at(row - 1, channel).height - at(row, channel).height
  not at(row, channel).is_bright or fall > max(settings.threshold, 0.75 * rise)
}

// Says whether a flash is over in a channel, and didn't swell much first as a burst's top would.
fn is_square(at: fn(Int, Size) -> Reading, end: Size, channel: Size, settings: Settings) -> Bool {
  heights = List.filled_by(end, row => at(row, channel).height)
  fall = heights[end - 1] - at(end, channel).height
  is_over(at, end, channel, settings) and heights.all(height => height - heights[0] < fall / 2.0)
}

// This many channels below a flash show whether it runs on.
const side_channels = 6

// A fast, curved burst can cross its high channels just as a spark does. But it isn't over then,
// since the channels below those were lit with them, and go dark a moment later. `clear` runs from
// high frequencies to low.
fn runs_on(at: fn(Int, Size) -> Reading, clear: [Size], end: Int) -> Bool {
  is_within = clear.map(channel => {
    not at(-1, channel).is_bright
      and not at(end, channel).is_bright
      and List.filled_by(end, row => at(row, channel).is_bright).has(true)
  })

  // The burst's faint edges flicker, so a channel only counts between two others.
  solid = List
    .filled_by(max(clear.size - 2, 0), first => Size(first))
    .filter(first => is_within[first..first + 3].all(within => within))
  lowest = solid.last() else return false
  brief = clear[lowest + 3..].first_items(side_channels).count(channel => {
    (at(-1, channel).is_bright or at(end, channel).is_bright)
      and not at(-margin_rows, channel).is_bright
      and not at(end + margin_rows, channel).is_bright
  })

  brief * 3 >= side_channels
}

// Returns the runs of channels that pass a test, with gaps as wide as a ridge may skip.
fn bands_where(clear: [Size], settings: Settings, is_lit: fn(Size) -> Bool) -> List<Band> {
  var bands = List<Band>(), latest = 0
  for step, channel in clear {
    if not is_lit(channel) { continue }
    if edit bands.last() is some(band) and step - latest - 1 <= settings.gap_channels {
      band.last = channel
    } else {
      bands.push(Band { first: channel, last: channel })
    }

    latest = step
  }

  bands
}

// A thin, fast burst can come out clear of where it went in, by a few times its width.
const widths_per_move = 3

// Light that began or ended during the spark has no other side, and isn't among these.
fn find_passers(
  at: fn(Int, Size) -> Reading,
  clear: [Size],
  end: Int,
  settings: Settings,
) -> List<Passer> {
  later = bands_where(clear, settings, channel => at(end, channel).is_bright)
  bands_where(clear, settings, channel => at(-1, channel).is_bright).flat_map(before => {
    later.filter_map(after => {
      (first, last) = (max(before.first, after.first), min(before.last, after.last))
      if first - last - 1 > widths_per_move * (min(before.size(), after.size()) - 1) { return none }

      // The filter judges the channels of an instant flash one by one, so it's left all of them.
      if end <= instant_rows {
        both = Band { first: min(before.first, after.first), last: max(before.last, after.last) }
        return Passer { before: both, after: both }
      }

      (going, coming) =
        (motion_of(at, clear, before, -1, -2), motion_of(at, clear, after, end, end + 1))
      if going == :brief and coming == :brief { return none }

      // A thin, slow burst doesn't move in every row.
      is_thin = max(before.size(), after.size()) < 2 * Int(settings.min_channels)
      match (going, coming) {
        (:moving, :moving) => return Passer { before, after }
        (:moving | :still, :moving | :still) if is_thin => return Passer { before, after }
        else => {}
      }

      // Two other flashes, or two spikes, would be made into a sweep.
      if first > last { return none }
      Passer { before: Band { first, last }, after: Band { first, last } }
    })
  })
}

// Light is brief if it isn't in the next row away from a spark, and still if it's just the same
// there.
type Motion = brief | still | moving

fn motion_of(
  at: fn(Int, Size) -> Reading,
  clear: [Size],
  band: Band,
  row: Int,
  other_row: Int,
) -> Motion {
  from = clear.partition_point(channel => channel < band.first - 1)
  near = clear[from..clear.partition_point(channel => channel <= band.last + 1)]
  if not near.any(channel => at(row, channel).is_bright and at(other_row, channel).is_bright) {
    return :brief
  }

  if near.all(channel => at(row, channel).is_bright == at(other_row, channel).is_bright) {
    :still
  } else {
    :moving
  }
}
