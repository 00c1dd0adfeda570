// Takes broadband crackles out of the bright readings, before they can join unrelated ridges.
//
// The front of a fast burst also lights many channels at once. The difference is that a crackle's
// channels go dark again, so a row is only judged once the rows after it have come.

import ./settings { Settings }
import ./sweep { instant_rows }

pub type CrackleFilter {
  settings: Settings,
  // The row that `pop` will return next.
  pub readonly next_row: Size = 0,
  // The last few rows that were popped, and then those that are waiting.
  rows: Deque<List<Bool>> = Deque(),
  popped: Size = 0,
  // Every row that was ever pushed.
  pub readonly stream: ProofOnly<List<List<Bool>>> = proof_only([]),
}
  claim @popped <= instant_rows
  claim @popped <= min(@next_row, @rows.size) and @stream.size == @next_row - @popped + @rows.size
  claim every i in 0..@rows.size { @rows[i] == @stream[@next_row - @popped + i] }

pub spec fn CrackleFilter.was_bright(self, row: Int, channel: Int) -> Bool {
  0 <= row < @stream.size and 0 <= channel < @stream[row].size and @stream[row][channel]
}

pub fn CrackleFilter.new(settings: Settings) -> CrackleFilter { CrackleFilter { settings } }

pub fn CrackleFilter.push(edit self, take is_bright: List<Bool>) {
  claim @stream == old @stream + [old is_bright]

  @stream = proof_only(@stream + [is_bright])
  @rows.push_back(is_bright)
}

// Forgets the rows that were popped, so that no flash reaches back across a break in the stream.
pub fn CrackleFilter.restart(edit self) {
  proved require @next_row == @stream.size

  @rows = Deque()
  @popped = 0
}

// Says which of the next row's readings are bright, unmasked and not from a crackle. Unless the
// stream has ended, push `instant_rows` more rows before you pop one.
pub fn CrackleFilter.pop(edit self, is_masked: [Bool]) -> List<Bool> {
  require @popped < @rows.size
  claim @next_row == old @next_row + 1 and @stream == old @stream
  claim every channel, is_lit in result {
    if is_lit { @was_bright(old @next_row, channel) }
  }

  lengths = List.filled_by(is_masked.size, channel => {
    if is_masked[channel] { 0 } else { @flash_length(channel) }
  })

  // A channel that's masked, or bright anyway, couldn't show a crackle.
  watching = is_masked.count(masked => not masked) - lengths.count(length => length > instant_rows)
  flashing = lengths.count(length => 1 <= length <= instant_rows)
  is_crackle =
    flashing >= @settings.min_channels and F64(flashing) >= @settings.crackle_share * F64(watching)

  if @popped < instant_rows { @popped += 1 } else { @rows.pop_front() }
  @next_row += 1
  lengths.map(length => length > if is_crackle { instant_rows } else { 0 })
}

// For how many rows on end a channel is bright around the next row, looking `instant_rows` each
// way.
fn CrackleFilter.flash_length(self, channel: Size) -> Int {
  claim result == 0 or @was_bright(@next_row, channel)

  if not @rows[@popped][channel] { return 0 }
  var first = @popped, end = @popped + 1
  while first > 0 and @rows[first - 1][channel] { first -= 1 }
  while end < min(@rows.size, @popped + instant_rows + 1) and @rows[end][channel] { end += 1 }
  end - first
}
