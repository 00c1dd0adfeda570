// Takes transmitters out of a ridge that has ended.
//
// A transmitter that has only just come on isn't masked yet, so it's traced like anything else. If
// a burst crosses it, the two make one ridge, which is too long and may hold other bursts too.

import ./continuum
import ./passage { Passage }
import ./ridge { Ridge, Span }
import ./settings { Settings }
import ./stats { median }
import ./sweep { instant_rows }
import ./tracer { Tracer }
import ./train { Train }

// A channel is compared with this many on each side, so a transmitter may spill over that many.
const neighbors = 3

// A transmitter is bright for more than twice as long as its neighbors, and this many rows more.
const spare_rows = 4.0

// Masks the channels in which a ridge looks like a narrow transmitter, if they pass a test too.
// That takes a channel, and those around it.
pub fn mask_transmitters(
  ridge: Ridge,
  edit is_masked: [Bool],
  settings: Settings,
  is_likely: fn(Size, [Size]) -> Bool,
) {
  claim every channel in 0..is_masked.size {
    if (old is_masked)[channel] { is_masked[channel] }
  }

  var lengths = List.filled(is_masked.size, 0.0)
  passages = passage.by_channel(ridge, settings.gap_rows).join([])
  for each in passages { lengths[each.channel] += F64(each.bright_rows) }

  // A burst's length changes smoothly from channel to channel.
  // At a ridge's end the neighbors are all on one side, or one faint channel would be their median.
  clear = ridge.area.channels_where(is_masked.map(masked => not masked))
  for at, channel in clear {
    if lengths[channel] <= spare_rows { continue }
    around = clear.first_items(max(at, neighbors) + neighbors + 1).last_items(2 * neighbors + 1)
    if lengths[channel] > 2.0 * median(around.map(each => lengths[each])) + spare_rows
        and is_likely(channel, around) {
      is_masked[channel] = true
    }
  }
}

// Says whether a channel is usually brighter than those around it, in the rows that a ridge lit it.
// One in which a glow only flickers over the threshold more often isn't. It has to be so steadily,
// and for longer than a distinct burst lasts, or it may be the end of one that was cut short.
pub fn outshines(
  channel: Size,
  around: [Size],
  ridge: Ridge,
  height_at: fn(Size, Size) -> F64,
  settings: Settings,
) -> Bool {
  rows =
    ridge.spans.filter_map(span => if span.first <= channel <= span.last { span.row } else { none })
  excesses = rows
    .map(row => height_at(row, channel) - median(around.map(each => height_at(row, each))))
    .filter(excess => excess > settings.threshold)
  excesses.size > max(rows.size / 2, settings.spacing_rows())
    and continuum.is_even(excesses, settings)
}

// The row from which something that stood still hides a channel.
pub data Onset { channel: Size, row: Size }

// Whatever was still there when a ridge was found to stand still is interference, however wide.
// This returns its onsets, earliest first. `height_at` takes a row and a channel, and says how many
// standard deviations that reading is above the background.
pub fn find_onsets(
  ridge: Ridge,
  height_at: fn(Size, Size) -> F64,
  settings: Settings,
) -> List<Onset> {
  claim every onset in result { ridge.has_stood_in(onset.channel) }

  if ridge.standing.is_empty() { return [] }
  still_rows = ridge.still_rows()
  var onsets = List<Onset>()
  for passages in passage.by_channel(ridge, settings.gap_rows) {
    channel = passages[0].channel
    still_row = still_rows.get(channel) else continue

    // The channel is hidden throughout, unless something strong was over before the rest settled.
    strong = passages.find_last_where(each => {
      each.last_row < still_row and is_strong(each, height_at, settings)
    })

    row = match strong {
      some(at) if passages[at].last_row < still_row - settings.steady_rows =>
        passages[at + 1].first_row
      else => 0
    }

    onsets.push(Onset { channel, row })
  }

  onsets.sorted_by(onset => onset.row)
}

// Says whether a passage is more than a crackle, or the flicker of something that's coming on.
fn is_strong(passage: Passage, height_at: fn(Size, Size) -> F64, settings: Settings) -> Bool {
  heights =
    List.filled_by(passage.length(), at => height_at(passage.first_row + at, passage.channel))
  heights.count(height => height > 2.0 * settings.threshold) > instant_rows
}

// Returns the channels that are masked, or that were hidden before a piece of a ridge could be seen
// in them.
pub fn hidden_from(piece: Ridge, is_masked: [Bool], onsets: [Onset]) -> List<Bool> {
  claim result.size == is_masked.size
  claim every channel in 0..result.size {
    result[channel] == is_hidden_from(piece, channel, is_masked, onsets)
  }

  var is_hidden = copy is_masked
  for onset in onsets {
    if onset.row <= piece.area.last_row { is_hidden[onset.channel] = true }
  }

  for span in piece.spans {
    for channel in span.first..span.last + 1 { is_hidden[channel] = is_masked[channel] }
  }

  is_hidden
}

pub spec fn is_hidden_from(piece: Ridge, channel: Int, is_masked: [Bool], onsets: [Onset]) -> Bool {
  (0 <= channel < is_masked.size and is_masked[channel])
    or (not piece.lights(channel) and any onset in onsets {
      onset.channel == channel and onset.row <= piece.area.last_row
    })
}

// Says whether a piece of a ridge ends beside a hidden channel, so that it may have gone on unseen.
// Where it was clear of a continuum, it would have been seen.
pub fn runs_into(piece: Ridge, onsets: [Onset], is_clear: [Bool], settings: Settings) -> Bool {
  (end, steps) = (piece.area.last_row, Int(settings.gap_channels) + 1)
  piece.spans.any(span => {
    span.row == end and not is_clear[span.first..span.last + 1].has(true) and onsets.any(onset => {
      onset.row <= end and span.first - steps <= onset.channel <= span.last + steps
    })
  })
}

// Says that a span is within one of some others, and has no masked channel.
pub spec fn is_clear_part(span: Span, spans: [Span], is_masked: [Bool]) -> Bool {
  (any own in spans {
    own.row == span.row and own.first <= span.first and span.last <= own.last
  })
    and every channel in span.first..span.last + 1 {
      channel < is_masked.size and not is_masked[channel]
    }
}

spec fn masks_all(is_hidden: [Bool], is_masked: [Bool]) -> Bool {
  is_hidden.size == is_masked.size and every channel in 0..is_masked.size {
    if is_masked[channel] { is_hidden[channel] }
  }
}

fn clear_parts(spans: [Span], is_masked: [Bool]) -> List<Span> {
  claim every part in result { is_clear_part(part, spans, is_masked) }

  var parts = List<Span>()
  for span in spans {
    parts.append(
      ridge.spans_where(span.row, span.first, span.last, channel => not is_masked[channel])
    )
  }

  parts
}

// Traces a ridge again without its masked channels, or the others from their onsets on, and returns
// the ridges that are left.
pub fn retrace(
  whole: Ridge,
  is_masked: [Bool],
  onsets: [Onset],
  trains: [Train],
  downward: Int,
  settings: Settings,
) -> List<Ridge> {
  claim every piece in result { piece.area.first_row >= whole.area.first_row }
  claim every piece in result { piece.area.last_row <= whole.area.last_row }
  claim every piece in result {
    every span in piece.spans { is_clear_part(span, whole.spans, is_masked) }
  }

  var tracer = Tracer.new(whole.area.first_row, downward, settings), pieces = List<Ridge>()
  var is_hidden = copy is_masked, begun = 0
  for in_row in whole.rows() {
    invariant every span in tracer.given { is_clear_part(span, whole.spans, is_masked) }
    invariant masks_all(is_hidden, is_masked)

    row = in_row[0].row
    while onsets.get(begun) is some(onset) and onset.row <= row {
      is_hidden[onset.channel] = true
      begun += 1
    }

    pieces.append(tracer.advance(row, clear_parts(in_row, is_hidden), is_hidden, still => {
      train.keeps_open(trains, still, row, settings)
    }))
  }

  // The ridge may have gone on with nothing but a continuum in it.
  if whole.spans.all(span => span.row < whole.area.last_row) {
    pieces.append(tracer.advance(whole.area.last_row, [], is_hidden, _ => false))
  }

  pieces + tracer.finish(whole.ending, is_hidden)
}
