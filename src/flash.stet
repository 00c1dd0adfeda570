// Finds the crackles and sparks in a burst's rows. Its ridge is carried through those, so its own
// light may have them on top. Heights are in standard deviations above the background, and
// `height_at` takes a row and a channel.

import ./area { Area }
import ./crackles { CrackleFilter }
import ./settings { Settings }
import ./spark
import ./stats { median }
import ./sweep { instant_rows }

// Rows on end that have crackles or sparks. `lifts` has the usual height that's added in each.
pub data Flash { first_row: Size, lifts: List<F64> }

// A flash needn't cross the whole band. It's in the channels where it adds this share of its lift.
const least_share = 0.25

pub fn Flash.end_row(self) -> Size { @first_row + @lifts.size }

// If it hides a reading in one of its rows, this returns about what's under it. Only the rows of
// `around` are looked at.
pub fn Flash.under(
  self,
  row: Size,
  channel: Size,
  around: Area,
  height_at: fn(Size, Size) -> F64,
) -> F64? {
  // A reading beside it may be a spike, so the lower of two is taken.
  earlier = lowest_in(@first_row - 2, @first_row, channel, around, height_at)
  later = lowest_in(@end_row(), @end_row() + 2, channel, around, height_at)
  (before, after) = (earlier else later else 0.0, later else earlier else 0.0)
  at = row - @first_row
  below = before + (after - before) * F64(at + 1) / F64(@lifts.size + 1)
  if height_at(row, channel) - below > least_share * @lifts[at] { below } else { none }
}

fn lowest_in(
  first: Int,
  end: Int,
  channel: Size,
  around: Area,
  height_at: fn(Size, Size) -> F64,
) -> F64? {
  var lowest: F64? = none
  for row in max(first, around.first_row)..min(end, around.last_row + 1) {
    height = height_at(row, channel)
    lowest = min(height, lowest else height)
  }

  lowest
}

// Returns the flashes in an area's rows, in order. They're judged across all of the channels.
pub fn find(
  area: Area,
  height_at: fn(Size, Size) -> F64,
  is_masked: [Bool],
  downward: Int,
  settings: Settings,
) -> List<Flash> {
  clear = Area { ..area, first_channel: 0, last_channel: is_masked.size - 1 }.channels_where(
    is_masked.map(masked => not masked)
  )
  var lifts = filtered_lifts(area, clear, height_at, is_masked, downward, settings)
  for row in area.first_row + 1..area.last_row {
    jump = broad_jump(row, area, clear, height_at, settings) else continue
    for edit lift in lifts[row - area.first_row..].first_items(jump.row_count) { lift = jump.lift }
  }

  var flashes = List<Flash>()
  for at, found in lifts {
    lift = found else continue
    row = area.first_row + at
    if edit flashes.last() is some(flash) and flash.end_row() == row {
      flash.lifts.push(lift)
    } else {
      flashes.push(Flash { first_row: row, lifts: [lift] })
    }
  }

  flashes
}

// Returns for each row the usual height of the readings that the crackle filter drops, if any.
fn filtered_lifts(
  area: Area,
  clear: [Size],
  height_at: fn(Size, Size) -> F64,
  is_masked: [Bool],
  downward: Int,
  settings: Settings,
) -> List<F64?> {
  var filter = CrackleFilter.new(downward, settings), next_row = area.first_row
  List.filled_by(area.row_count(), at => {
    row = area.first_row + at
    while next_row <= min(row + settings.spark_rows() + spark.margin_rows, area.last_row) {
      heights = List.filled_by(is_masked.size, channel => height_at(next_row, channel))
      filter.push(heights.map(height => height > settings.threshold), heights)
      next_row += 1
    }

    is_lit = filter.pop(is_masked)
    dropped = clear.filter_map(channel => {
      height = height_at(row, channel)
      if height > settings.threshold and not is_lit[channel] { height } else { none }
    })

    if dropped.is_empty() { none } else { median(dropped) }
  })
}

// A flash that lasts so many rows, and adds at least this height in one channel or in most.
data Jump { row_count: Size, lift: F64 }

// The filter can't see a flash if the whole band is lit. But it still comes on and goes off far
// more steeply than a burst does. This returns the one that begins in a row, if any does.
fn broad_jump(
  row: Size,
  area: Area,
  clear: [Size],
  height_at: fn(Size, Size) -> F64,
  settings: Settings,
) -> Jump? {
  most_rows = min(max(settings.spark_rows(), instant_rows), area.last_row - row)
  jumps = clear.filter_map(channel => {
    jump_in(most_rows, settings, at => {
      height_at((row + at).clamp(area.first_row, area.last_row), channel)
    })
  })

  for alike in jumps.sorted_by(jump => jump.row_count).chunks_by(jump => jump.row_count) {
    if settings.is_broad(alike.size, clear.size) {
      return Jump { ..alike[0], lift: median(alike.map(jump => jump.lift)) }
    }
  }

  none
}

// A flash's edges are this many times as steep as anything between or beside them.
const sheer_ratio = 3.0

// `height_in` takes a row of one channel, counted from the flash's first.
fn jump_in(most_rows: Size, settings: Settings, height_in: fn(Int) -> F64) -> Jump? {
  rise = height_in(0) - height_in(-1)
  if rise <= settings.threshold { return none }
  var steepest = (height_in(-1) - height_in(-2)).abs()
  for row_count in 1..=most_rows {
    if rise <= sheer_ratio * steepest { break }
    fall = height_in(row_count - 1) - height_in(row_count)
    beyond = (height_in(row_count) - height_in(row_count + 1)).abs()
    if min(rise, fall) > max(sheer_ratio * max(steepest, beyond), settings.threshold) {
      return Jump { row_count, lift: min(rise, fall) }
    }

    steepest = max(steepest, fall.abs())
  }

  none
}
