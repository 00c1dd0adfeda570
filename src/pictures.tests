// Lets a test draw bright readings as lines of text, with a # for each. Time runs downward.

import ./ridge { Ridge, Span }

pub fn spans_of(row: Size, line: Str) -> List<Span> {
  ridge.spans_where(row, 0, line.size - 1, channel => line[channel] == '#')
}
