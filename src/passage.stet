// Looks at a ridge one channel at a time.

import ./ridge { Ridge }

// A spell in which a ridge lit one channel, with no break longer than a ridge may skip.
pub data Passage {
  channel: Size,
  first_row: Size,
  last_row: Size,
  bright_rows: Int = 0,
  // How much of the ridge's time it accounts for, if each row is shared among the channels that are
  // lit in it. That's about the rows that the ridge takes to move by one channel.
  weight: F64 = 0.0,
}

pub fn Passage.length(self) -> Int { @last_row - @first_row + 1 }

pub fn Passage.middle_row(self) -> F64 { F64(@first_row + @last_row) / 2.0 }

// Says whether two passages share a row, or one begins just as the other ends.
pub fn Passage.meets(self, other: Passage) -> Bool {
  @first_row <= other.last_row + 1 and other.first_row <= @last_row + 1
}

// Returns the passages of each channel that a ridge lit. The channels are in order, and so are each
// one's passages.
pub fn by_channel(ridge: Ridge, gap_rows: Int) -> List<List<Passage>> {
  claim result.size <= ridge.lit_channel_count()

  var channels = List.filled(ridge.area.channel_count(), List<Passage>())
  for row in ridge.rows() {
    invariant has_only_lit(channels, ridge)

    share = 1.0 / F64(row.sum(span => span.last - span.first + 1))
    for span in row {
      for channel in span.first..span.last + 1 {
        add_reading(
          edit channels[channel - ridge.area.first_channel],
          span.row,
          channel,
          share,
          gap_rows,
        )
      }
    }
  }

  channels.retain(passages => not passages.is_empty())
  channels
}

spec fn has_only_lit(channels: [List<Passage>], ridge: Ridge) -> Bool {
  channels.size == ridge.area.last_channel - ridge.area.first_channel + 1
    and every at, passages in channels {
      passages.is_empty() or ridge.lights(ridge.area.first_channel + at)
    }
}

fn add_reading(edit passages: List<Passage>, row: Size, channel: Size, share: F64, gap_rows: Int) {
  goes_on = passages.last() is some(latest) and row - latest.last_row - 1 <= gap_rows
  if not goes_on {
    passages.push(Passage { channel, first_row: row, last_row: row })
  }

  edit passage = passages[passages.size - 1]
  passage.last_row = row
  passage.bright_rows += 1
  passage.weight += share
}
