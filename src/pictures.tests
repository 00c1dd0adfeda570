// Lets a test draw bright readings as lines of text, with a # for each. Time runs downward.

import ./ridge { Ridge, Span }

pub fn spans_of(row: Size, line: Str) -> List<Span> {
  ridge.spans_where(row, 0, line.size - 1, channel => line[channel] == '#')
}

// Takes everything in a picture as one ridge.
pub fn ridge_of(picture: [Text]) -> Ridge {
  var spans = List<Span>()
  for row, line in picture { spans.append(spans_of(row, line)) }
  var whole = Ridge.of(spans[0])
  for span in spans[1..] { whole.absorb(Ridge.of(span)) }
  whole
}
