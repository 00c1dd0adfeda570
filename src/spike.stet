// Tells a lone spike from the top of a thin burst. Heights are in standard deviations above the
// background, and `height_at` takes a row and a channel.

import ./area { Area }
import ./settings { Settings }

// A reading is compared with this many on each side, in time and in frequency.
const neighbors = 2

// A burst's own light may vary by this share from one reading to the next.
const rough_share = 0.25

// Says whether a reading juts out from the rows beside it, as none does in the nearby channels.
// `step` is a position in `channels`, which run from high frequencies to low. Only the rows of
// `around` are looked at.
pub fn is_at(
  row: Size,
  step: Size,
  channels: [Size],
  around: Area,
  height_at: fn(Size, Size) -> F64,
  settings: Settings,
) -> Bool {
  height = height_at(row, channels[step])
  jut = jut_of(row, channels[step], around, height_at)
  if jut <= settings.threshold + rough_share * (height - jut) { return false }

  // A burst is earlier in the channels above, and later in those below, by as much as a ridge may
  // skip. The rows may miss half of a thin one's top, and each channel's noise is only roughly
  // known.
  least = height - max(jut / 2.0, height / 3.0) - settings.threshold
  var alike = 0
  for away in -neighbors..=neighbors {
    if away == 0 { continue }
    channel = channels.get(step + away) else continue
    due = row + away * (Int(settings.gap_rows) + 1)
    for each in max(min(row - 1, due), around.first_row)..=min(max(row + 1, due), around.last_row) {
      if height_at(each, channel) >= least
          and 2.0 * jut_of(each, channel, around, height_at) >= jut - settings.threshold {
        alike += 1
        break
      }
    }
  }

  // One may be another spike.
  alike < neighbors
}

// Returns how far a reading is above the second highest of those beside it in time, since the
// highest may be a spike too.
fn jut_of(row: Size, channel: Size, around: Area, height_at: fn(Size, Size) -> F64) -> F64 {
  var highest = 0.0, second = 0.0
  for each in max(row - neighbors, around.first_row)..=min(row + neighbors, around.last_row) {
    if each == row { continue }
    height = height_at(each, channel)
    (highest, second) = (max(highest, height), max(second, min(highest, height)))
  }

  height_at(row, channel) - second
}
