// Takes broadband crackles out of the bright readings, before they can join unrelated ridges.
//
// The front of a fast burst also lights many channels at once. The difference is that a crackle's
// channels go dark again, so a row is only judged once the rows after it have come. A crackle is
// a flash of one or two rows, or a spark.

import ./settings { Settings }
import ./spark { Reading, Spark }
import ./sweep { instant_rows }

pub type CrackleFilter {
  pub readonly settings: Settings,
  downward: Int,
  // The row that `pop` will return next.
  pub readonly next_row: Size = 0,
  // The last few rows that were popped, and then those that are waiting.
  rows: Deque<List<Bool>> = Deque(),
  heights: Deque<List<F64>> = Deque(),
  popped: Size = 0,
  // The spark that's being popped, and its first row.
  spark: Spark? = none,
  spark_row: Size = 0,
  // Every row that was ever pushed.
  pub readonly stream: ProofOnly<List<List<Bool>>> = proof_only([]),
}
  claim @popped <= instant_rows
  claim @popped <= min(@next_row, @rows.size) and @stream.size == @next_row - @popped + @rows.size
  claim every i in 0..@rows.size { @rows[i] == @stream[@next_row - @popped + i] }

pub spec fn CrackleFilter.was_bright(self, row: Int, channel: Int) -> Bool {
  0 <= row < @stream.size and 0 <= channel < @stream[row].size and @stream[row][channel]
}

// `downward` is the step, 1 or -1, from a channel to the next lower frequency.
pub fn CrackleFilter.new(downward: Int, settings: Settings) -> CrackleFilter {
  CrackleFilter { settings, downward }
}

// `heights` says how many standard deviations each reading is above the background.
pub fn CrackleFilter.push(edit self, take is_bright: List<Bool>, take heights: List<F64>) {
  claim @stream == old @stream + [old is_bright]

  @stream = proof_only(@stream + [is_bright])
  @rows.push_back(is_bright)
  @heights.push_back(heights)
}

// Forgets the rows that were popped, so that no flash reaches back across a break in the stream.
pub fn CrackleFilter.restart(edit self) {
  proved require @next_row == @stream.size

  @rows = Deque()
  @heights = Deque()
  @popped = 0
  @spark = none
}

// Says whether the next row may begin a spark, and too few rows have come to tell.
pub fn CrackleFilter.is_waiting(self, is_masked: [Bool]) -> Bool {
  require @popped < @rows.size
  claim if result { @stream.size - @next_row <= @settings.spark_rows() + 2 }

  @rows.size - @popped <= @settings.spark_rows() + spark.margin_rows and @may_spark(is_masked)
}

fn CrackleFilter.may_spark(self, is_masked: [Bool]) -> Bool {
  @spark is none
    and @popped > 0
    and @rows[@popped].count(is_bright => is_bright) >= @settings.min_channels
    and spark.may_begin((row, channel) => @reading(row, channel), is_masked, @settings)
}

// Rows are counted from the next one. Those beyond a break in the stream are dark.
fn CrackleFilter.reading(self, row: Int, channel: Size) -> Reading {
  at = @popped + row
  if not 0 <= at < @rows.size { return Reading {} }
  Reading { is_bright: @rows[at][channel], height: @heights[at][channel] }
}

// Says which of the next row's readings are bright, unmasked and not from a crackle. Unless the
// stream has ended, push `instant_rows` more rows before you pop one, and more while it's waiting.
pub fn CrackleFilter.pop(edit self, is_masked: [Bool]) -> List<Bool> {
  require @popped < @rows.size
  claim @next_row == old @next_row + 1 and @stream == old @stream
  claim every channel, is_lit in result {
    if is_lit { @was_bright(old @next_row, channel) }
  }

  if @may_spark(is_masked) {
    @spark = spark.find(
      (row, channel) => @reading(row, channel),
      @rows.size - @popped,
      is_masked,
      @downward,
      @settings,
    )
    @spark_row = @next_row
  }

  var lengths = List.filled_by(is_masked.size, channel => {
    if is_masked[channel] { 0 } else { @flash_length(channel) }
  })

  // A channel that's masked, or bright anyway, couldn't show a crackle.
  watching = is_masked.count(masked => not masked) - lengths.count(length => length > instant_rows)
  flashing = lengths.count(length => 1 <= length <= instant_rows)
  is_crackle = @settings.is_broad(flashing, watching)
  if @spark is some(flash) {
    row = @next_row - @spark_row
    for channel in 0..lengths.size {
      if not flash.hides_light(row, channel) { lengths[channel] = 0 }
    }

    if row + 1 == flash.row_count { @spark = none }
  }

  if @popped < instant_rows {
    @popped += 1
  } else {
    @rows.pop_front()
    @heights.pop_front()
  }

  @next_row += 1
  lengths.map(length => length > if is_crackle { instant_rows } else { 0 })
}

// For how many rows on end a channel is bright around the next row, looking `instant_rows` each
// way.
fn CrackleFilter.flash_length(self, channel: Size) -> Int {
  claim result == 0 or @was_bright(@next_row, channel)

  if not @rows[@popped][channel] { return 0 }
  var first = @popped, end = @popped + 1
  while first > 0 and @rows[first - 1][channel] { first -= 1 }
  while end < min(@rows.size, @popped + instant_rows + 1) and @rows[end][channel] { end += 1 }
  end - first
}
