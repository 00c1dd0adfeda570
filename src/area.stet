// A rectangle of the stream. Rows are numbered from 0 in the order that they were pushed, and
// channels from 0 in the order that they have in a row. Both ends are included.
pub data Area { first_row: Size, last_row: Size, first_channel: Size, last_channel: Size }
  where first_row <= last_row and first_channel <= last_channel

pub fn Area.row_count(self) -> Int { @last_row - @first_row + 1 }

pub fn Area.channel_count(self) -> Int { @last_channel - @first_channel + 1 }

// Returns the channels whose flags are set, in order.
pub fn Area.channels_where(self, is_wanted: [Bool]) -> List<Size> {
  require @last_channel < is_wanted.size
  claim every channel in @first_channel..@last_channel + 1 {
    result.has(channel) == is_wanted[channel]
  }

  claim every channel in result { @first_channel <= channel <= @last_channel }
  claim every at in 1..result.size { result[at - 1] < result[at] }

  var found = List<Size>()
  for channel in @first_channel..@last_channel + 1 {
    if is_wanted[channel] { found.push(channel) }
  }

  found
}

pub fn Area.has(self, row: Int, channel: Int) -> Bool {
  @first_row <= row <= @last_row and @first_channel <= channel <= @last_channel
}

pub fn Area.overlaps(self, other: Area) -> Bool {
  @first_row <= other.last_row
    and other.first_row <= @last_row
    and @first_channel <= other.last_channel
    and other.first_channel <= @last_channel
}

// The smallest area that holds both.
pub fn Area.around(self, other: Area) -> Area {
  Area {
    first_row: min(@first_row, other.first_row),
    last_row: max(@last_row, other.last_row),
    first_channel: min(@first_channel, other.first_channel),
    last_channel: max(@last_channel, other.last_channel),
  }
}
