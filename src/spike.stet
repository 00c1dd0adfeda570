// Tells a lone spike from the top of a thin burst. Heights are in standard deviations above the
// background, and `height_at` takes a row and a channel.

import ./area { Area }
import ./settings { Settings }

// A reading is compared with this many rows on each side, and this many channels.
const side_rows = 2
const side_channels = 3

// A burst's own light may vary by this share from one reading to the next.
const rough_share = 0.25

// Where another reading is from the one that's judged. `channels` is positive below it.
data Offset { rows: F64, channels: F64 }

// Says whether a reading juts out from the rows beside it, and isn't in line with others that do.
// `step` is a position in `channels`, which run from high frequencies to low. Only the rows of
// `around` are looked at.
pub fn is_at(
  row: Size,
  step: Size,
  channels: [Size],
  around: Area,
  height_at: fn(Size, Size) -> F64,
  settings: Settings,
) -> Bool {
  height = height_at(row, channels[step])
  jut = jut_of(row, channels[step], around, height_at)
  if jut <= settings.threshold + rough_share * (height - jut) { return false }

  // The rows may miss half of a thin burst's top, and each channel's noise is only roughly known.
  least = height - max(jut / 2.0, height / 3.0) - settings.threshold
  slowest = Int(settings.gap_rows) + thin_rows(row, channels[step], around, height_at, settings)
  var alike = List<Offset>()
  for away in -side_channels..=side_channels {
    if away == 0 { continue }
    channel = channels.get(step + away) else continue
    apart = away.sign() * (channel - channels[step]).abs()
    if apart.abs() > 2 * side_channels { continue }
    due = row + apart * slowest
    for each in max(min(row, due) - 1, around.first_row)..=min(max(row, due) + 1, around.last_row) {
      if height_at(each, channel) >= least
          and 2.0 * jut_of(each, channel, around, height_at) >= jut - settings.threshold {
        alike.push(Offset { rows: F64(each - row), channels: F64(apart) })
      }
    }
  }

  not alike.any(each => channels_in_line(alike, each.rows / each.channels) >= side_channels)
}

// Counts the channels that have an offset within a row of a line. Two may be spikes by chance.
fn channels_in_line(offsets: [Offset], pace: F64) -> Int {
  var near = offsets.filter(each => (each.rows - pace * each.channels).abs() <= 1.0)
  near.dedup_by(each => each.channels)
  near.size
}

// A burst whose top juts out is dark again within this many rows, however bright it is.
const most_flank_rows = 6

// Returns the bright rows around a reading, or 1 if those are too many for a thin burst. The next
// channel's are within so many rows, besides those that a ridge may skip.
fn thin_rows(
  row: Size,
  channel: Size,
  around: Area,
  height_at: fn(Size, Size) -> F64,
  settings: Settings,
) -> Int {
  var count = 1
  for direction in [-1, 1] {
    var away = 1
    while around.has(row + direction * away, channel)
        and height_at(row + direction * away, channel) > settings.threshold {
      if away > most_flank_rows { return 1 }
      (away, count) = (away + 1, count + 1)
    }
  }

  count
}

// Returns how far a reading is above the second highest of those beside it in time, since the
// highest may be a spike too.
fn jut_of(row: Size, channel: Size, around: Area, height_at: fn(Size, Size) -> F64) -> F64 {
  var highest = 0.0, second = 0.0
  for each in max(row - side_rows, around.first_row)..=min(row + side_rows, around.last_row) {
    if each == row { continue }
    height = height_at(each, channel)
    (highest, second) = (max(highest, height), max(second, min(highest, height)))
  }

  height_at(row, channel) - second
}
