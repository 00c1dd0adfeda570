// Takes broadband crackles out of the bright readings, before they can join unrelated ridges.
//
// The front of a fast burst also lights many channels at once. The difference is that a crackle's
// channels go dark again, so a row is only judged once the rows after it have come.

import ./settings { Settings }
import ./sweep { instant_rows }

pub type CrackleFilter {
  settings: Settings,
  // The row that `pop` will return next.
  pub readonly next_row: Size,
  // The last few rows that were popped, and then those that are waiting.
  rows: Deque<List<Bool>> = Deque(),
  popped: Size = 0,
}

pub fn CrackleFilter.new(first_row: Size, settings: Settings) -> CrackleFilter {
  CrackleFilter { settings, next_row: first_row }
}

pub fn CrackleFilter.push(edit self, take is_bright: List<Bool>) { @rows.push_back(is_bright) }

// Says which of the next row's readings are bright, unmasked and not from a crackle. Unless the
// stream has ended, push `instant_rows` more rows before you pop one.
pub fn CrackleFilter.pop(edit self, is_masked: [Bool]) -> List<Bool> {
  require @popped < @rows.size

  lengths = List.filled_by(is_masked.size, channel => {
    if is_masked[channel] { 0 } else { @flash_length(channel) }
  })

  // A channel that's masked, or bright anyway, couldn't show a crackle.
  watching = is_masked.count(masked => not masked) - lengths.count(length => length > instant_rows)
  flashing = lengths.count(length => 1 <= length <= instant_rows)
  is_crackle =
    flashing >= @settings.min_channels and F64(flashing) >= @settings.crackle_share * F64(watching)

  if @popped < instant_rows { @popped += 1 } else { @rows.pop_front() }
  @next_row += 1
  lengths.map(length => length > if is_crackle { instant_rows } else { 0 })
}

// For how many rows on end a channel is bright around the next row, looking `instant_rows` each
// way.
fn CrackleFilter.flash_length(self, channel: Size) -> Int {
  if not @rows[@popped][channel] { return 0 }
  var first = @popped, end = @popped + 1
  while first > 0 and @rows[first - 1][channel] { first -= 1 }
  while end < min(@rows.size, @popped + instant_rows + 1) and @rows[end][channel] { end += 1 }
  end - first
}
