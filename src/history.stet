// Keeps the latest rows just as they were pushed, so that cutouts can be made from them.

import ./area { Area }

// The original readings from a rectangle of the stream.
pub data Cutout {
  area: Area,
  // The area's first row, then its second, and so on, each from its first channel to its last.
  readings: List<F32>,
}

pub type History {
  pub readonly channel_count: Size,
  // The oldest row that's still kept.
  pub readonly first_row: Size = 0,
  rows: Deque<List<F32>> = Deque(),
  // Every row that was ever pushed.
  pub readonly stream: ProofOnly<List<List<F32>>> = proof_only([]),
}
  claim @stream.size == @first_row + @rows.size
  claim every i in 0..@rows.size { identical(@rows[i], @stream[@first_row + i]) }
  claim every row in @stream { row.size == @channel_count }

pub fn History.new(channel_count: Size) -> History { History { channel_count } }

// The number that the next row will get.
pub fn History.next_row(self) -> Size { @first_row + @rows.size }

pub fn History.push(edit self, readings: [F32]) {
  require readings.size == @channel_count
  claim identical(@stream, old @stream + [readings])

  @rows.push_back(copy readings)
  @stream = proof_only(@stream + [readings])
}

pub fn History.row(self, row: Size) -> [F32] {
  require @first_row <= row < @next_row()
  claim identical(result, @stream[row])

  @rows[row - @first_row]
}

// Returns an area with up to so many more rows on each side, as far as those are kept.
pub fn History.around(self, area: Area, row_count: Size) -> Area {
  Area {
    ..area,
    first_row: max(area.first_row - row_count, @first_row),
    last_row: min(area.last_row + row_count, @next_row() - 1),
  }
}

pub fn History.forget_before(edit self, row: Int) {
  require row <= @next_row()
  claim @first_row == max(old @first_row, row)
  claim identical(@stream, old @stream)

  while @first_row < row {
    @rows.pop_front()
    @first_row += 1
  }
}

// Says that a cutout has all of its area's readings, bit for bit, and nothing else.
pub spec fn is_exact(cutout: Cutout, stream: [List<F32>]) -> Bool {
  area = cutout.area
  area.last_row < stream.size
    and identical(
      cutout.readings,
      stream[area.first_row..area.last_row + 1].flat_map(row => channels_of(row, area)),
    )
}

spec fn channels_of(row: [F32], area: Area) -> [F32] {
  if area.last_channel < row.size { row[area.first_channel..area.last_channel + 1] } else { [] }
}

pub fn History.cut_out(self, area: Area) -> Cutout {
  require @first_row <= area.first_row, area.last_row < @next_row()
  require area.last_channel < @channel_count
  claim result.area == area and is_exact(result, @stream)
  claim result.readings.size == area.row_count() * area.channel_count()

  var readings = List<F32>()
  readings.reserve(area.row_count() * area.channel_count())
  for row in area.first_row..area.last_row + 1 {
    readings.extend(@row(row)[area.first_channel..area.last_channel + 1])
  }

  Cutout { area, readings }
}
