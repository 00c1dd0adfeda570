// A ridge is a set of bright readings that are linked across rows and channels.

import ./area { Area }

// Neighboring bright channels in one row. Both ends are included.
pub data Span { row: Size, first: Size, last: Size } where first <= last

pub fn Span.area(self) -> Area {
  Area { first_row: @row, last_row: @row, first_channel: @first, last_channel: @last }
}

// Returns the runs of channels in `first..=last` that pass a test, in order.
pub fn spans_where(row: Size, first: Size, last: Size, is_lit: fn(Size) -> Bool) -> List<Span> {
  claim every span in result {
    span.row == row and first <= span.first and span.last <= last
  }

  claim every span in result {
    every channel in span.first..span.last + 1 { is_lit(channel) }
  }

  var spans = List<Span>()
  for channel in first..last + 1 {
    if not is_lit(channel) { continue }
    if edit spans.last() is some(span) and span.last + 1 == channel {
      span.last = channel
    } else {
      spans.push(Span { row, first: channel, last: channel })
    }
  }

  spans
}

// Why a ridge was ended.
pub type Ending =
  // It went dark.
  | faded
  // It stayed on the same channels for `steady_rows`.
  | stood_still
  // It reached `max_burst_rows`, or the stream ended.
  | cut_short

pub type Ridge {
  // These are in no particular order.
  pub readonly spans: List<Span>,
  // The smallest area that holds the spans, and any that were taken out.
  pub readonly area: Area,
  pub ending: Ending = :faded,
  // The spans that were still lit when it, or a ridge that it took in, was found to stand still.
  pub readonly standing: List<Span> = [],
}
  claim every span in @spans {
    @area.has(span.row, span.first) and span.last <= @area.last_channel
  }

pub fn Ridge.of(span: Span) -> Ridge { Ridge { spans: [span], area: span.area() } }

pub spec fn Ridge.lights(self, channel: Int) -> Bool {
  any span in @spans { span.first <= channel <= span.last }
}

pub spec fn Ridge.has_stood_in(self, channel: Int) -> Bool {
  any span in @standing { span.first <= channel <= span.last }
}

// Masked channels and dark ones can be inside a ridge's area, and don't count here.
pub spec fn Ridge.lit_channel_count(self) -> Int {
  range_list(@area.first_channel, @area.last_channel + 1).count(channel => @lights(channel))
}

pub fn Ridge.ended(take self, ending: Ending) -> Ridge { Ridge { ..self, ending } }

pub spec fn Span.is_part_of(self, spans: [Span]) -> Bool {
  any own in spans {
    own.row == @row and own.first <= @first and @last <= own.last
  }
}

pub spec fn Ridge.is_part_of(self, whole: Ridge) -> Bool {
  @area == whole.area and every span in @spans { span.is_part_of(whole.spans) }
}

// Returns it with just the readings that pass a test, which takes a row and a channel.
pub fn Ridge.keeping(self, is_kept: fn(Size, Size) -> Bool) -> Ridge {
  claim result.is_part_of(self)

  var spans = List<Span>()
  for span in @spans {
    spans.append(
      spans_where(span.row, span.first, span.last, channel => is_kept(span.row, channel))
    )
  }

  Ridge { spans, area: @area, ending: @ending, standing: @standing }
}

// Notes that whatever it lit in its last few rows has stood still.
pub fn Ridge.mark_standing(edit self, gap_rows: Int) {
  @standing = @spans.filter(span => span.row >= @area.last_row - gap_rows)
}

// Returns the channels in which it stood still, each with the first row that was found to.
pub fn Ridge.still_rows(self) -> Map<Size, Size> {
  claim every channel: Size {
    if result.has(channel) { @has_stood_in(channel) }
  }

  var rows = Map<Size, Size>()
  for span in @standing {
    for channel in span.first..span.last + 1 {
      rows[channel] = min(span.row, rows.get(channel) else span.row)
    }
  }

  rows
}

// Returns the spans of each row that has some, in order of row and then of channel.
pub fn Ridge.rows(self) -> List<List<Span>> {
  claim every row in result {
    every span in row { @spans.has(span) }
  }

  @spans.sorted_by(span => (span.row, span.first)).chunks_by(span => span.row).map(row => copy row)
}

pub fn Ridge.absorb(edit self, take other: Ridge) {
  claim @area == (old @area).around((old other).area)
  claim every span in @spans { (old @spans).has(span) or (old other).spans.has(span) }

  // Moving the shorter list keeps a long ridge from being copied at every row.
  if other.spans.size > @spans.size { swap(edit @spans, edit other.spans) }
  @area = @area.around(other.area)
  @spans.append(other.spans)
  @standing.append(other.standing)
}

// Returns the unmasked channel that's so many unmasked channels away, or the last before the edge.
pub fn step_from(start: Size, direction: Int, steps: Int, is_masked: [Bool]) -> Size {
  var reached = start, channel = start + direction, left = steps
  while left > 0 and 0 <= channel < is_masked.size {
    if not is_masked[channel] { (reached, left) = (channel, left - 1) }
    channel += direction
  }

  reached
}
