// Takes transmitters out of a ridge that has ended.
//
// A transmitter that has only just come on isn't masked yet, so it's traced like anything else. If
// a burst crosses it, the two make one ridge, which is too long and may hold other bursts too.

import ./passage
import ./ridge { Ridge, Span }
import ./settings { Settings }
import ./stats { median }
import ./tracer { Tracer }

// A channel is compared with this many on each side, so a transmitter may spill over that many.
const neighbors = 3

// A transmitter is bright for more than twice as long as its neighbors, and this many rows more.
const spare_rows = 4.0

// Masks the channels in which a ridge looks like a transmitter.
pub fn mask_transmitters(ridge: Ridge, edit is_masked: [Bool], settings: Settings) {
  claim every channel in 0..is_masked.size {
    if (old is_masked)[channel] { is_masked[channel] }
  }

  var lengths = List.filled(is_masked.size, 0.0)
  passages = passage.by_channel(ridge, settings.gap_rows).join([])
  for each in passages { lengths[each.channel] += F64(each.bright_rows) }

  // A burst's length changes smoothly from channel to channel.
  // At a ridge's end the neighbors are all on one side, or one faint channel would be their median.
  clear = ridge.area.channels_where(is_masked.map(masked => not masked))
  for at, channel in clear {
    if lengths[channel] <= spare_rows { continue }
    around = clear.first_items(max(at, neighbors) + neighbors + 1).last_items(2 * neighbors + 1)
    if lengths[channel] > 2.0 * median(around.map(each => lengths[each])) + spare_rows {
      is_masked[channel] = true
    }
  }

  // Whatever was still there when a ridge was found to stand still is a transmitter, however wide.
  for span in ridge.standing {
    for channel in span.first..span.last + 1 { is_masked[channel] = true }
  }
}

// Says that a span is within one of some others, and has no masked channel.
pub spec fn is_clear_part(span: Span, spans: [Span], is_masked: [Bool]) -> Bool {
  (any own in spans {
    own.row == span.row and own.first <= span.first and span.last <= own.last
  })
    and every channel in span.first..span.last + 1 {
      channel < is_masked.size and not is_masked[channel]
    }
}

fn clear_parts(spans: [Span], is_masked: [Bool]) -> List<Span> {
  claim every part in result { is_clear_part(part, spans, is_masked) }

  var parts = List<Span>()
  for span in spans {
    parts.append(
      ridge.spans_where(span.row, span.first, span.last, channel => not is_masked[channel])
    )
  }

  parts
}

// Traces a ridge again without its masked channels, and returns the ridges that are left.
pub fn retrace(whole: Ridge, is_masked: [Bool], downward: Int, settings: Settings) -> List<Ridge> {
  claim every piece in result { piece.area.first_row >= whole.area.first_row }
  claim every piece in result {
    every span in piece.spans { is_clear_part(span, whole.spans, is_masked) }
  }

  var tracer = Tracer.new(whole.area.first_row, downward, settings), pieces = List<Ridge>()
  for in_row in whole.rows() {
    invariant every span in tracer.given { is_clear_part(span, whole.spans, is_masked) }

    clear = clear_parts(in_row, is_masked)

    pieces.append(tracer.advance(in_row[0].row, clear, is_masked))
  }

  pieces + tracer.finish(whole.ending, is_masked)
}
