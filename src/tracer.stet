// Links each row's bright spans to those of the rows before, to make ridges.
//
// A slow ridge is out of sight for many rows while it's behind masked channels, so it's traced in
// pieces. A piece that has ended is held until it's been joined to the rest, or nothing more can
// come.

import graph { UnionFind }
import ./area { Area }
import ./crossing { Crossing, best_fit }
import ./passage { Passage }
import ./ridge { Ending, Ridge, Span, step_from }
import ./settings { Settings }
import ./sweep { instant_rows }

// A ridge takes in any span that lights one of these channels, up to and including `last_row`.
data Reach { first: Size, last: Size, last_row: Int }

// A ridge that may still grow.
type Trail { ridge: Ridge, reaches: List<Reach>, checkpoint: Checkpoint? = none }

// The channels that a trail could reach at an earlier row, to tell whether it's moving. It also has
// their unmasked width, and counts the rows that were lit since.
data Checkpoint { reach: Span, width: Int, rows_in_place: Int = 0, rows_away: Int = 0 }

fn Trail.absorb(edit self, take other: Trail) {
  Trail { ridge, reaches, checkpoint } = take other
  if ridge.area.first_row < @ridge.area.first_row { @checkpoint = checkpoint }
  @ridge.absorb(ridge)
  @reaches.append(reaches)
}

// A ridge has moved if either edge has shifted by more than its unmasked width over this.
const width_per_move = 8

// Returns why a trail ends at this row, or none if it goes on.
fn Trail.close_row(
  edit self,
  row: Size,
  is_masked: [Bool],
  is_busy: fn(Ridge) -> Bool,
  settings: Settings,
) -> Ending? {
  @reaches.retain(reach => reach.last_row > row)
  if @reaches.is_empty() and @may_come_out(row, is_masked, is_busy, settings) {
    Area { first_channel, last_channel, .. } = @ridge.area
    @reaches.push(Reach {
      first: first_channel,
      last: last_channel,
      last_row: row + settings.steady_rows,
    })

    @checkpoint = none
  }

  first = @reaches.map(reach => reach.first).min() else return :faded
  last = @reaches.map(reach => reach.last).max() else return :faded
  if row - @ridge.area.first_row + 1 >= settings.max_burst_rows { return :cut_short }

  // A ridge that's dark isn't standing still.
  if @ridge.area.last_row < row { return none }
  if edit @checkpoint is some(before) {
    shift = max((first - before.reach.first).abs(), (last - before.reach.last).abs())
    is_in_place = shift * width_per_move <= before.width
    if is_in_place { before.rows_in_place += 1 } else { before.rows_away += 1 }
    if row - before.reach.row < settings.steady_rows { return none }

    // A ridge that was usually elsewhere is only back in place by chance.
    is_still = is_in_place and before.rows_in_place >= before.rows_away
    if is_still and not @is_advancing(settings) and not is_busy(@ridge) { return :stood_still }
  }

  width = last - first - is_masked[first..last].count(masked => masked)
  @checkpoint = Checkpoint { reach: Span { row, first, last }, width }
  none
}

// Says whether a continuum has just ended, while a burst in it may be behind a mask. The burst's
// way in was lost in the continuum, so nothing else would wait for it.
fn Trail.may_come_out(
  self,
  row: Size,
  is_masked: [Bool],
  is_busy: fn(Ridge) -> Bool,
  settings: Settings,
) -> Bool {
  area = @ridge.area
  area.row_count() >= settings.steady_rows
    and row - area.last_row == Int(settings.gap_rows) + 1
    and is_masked[area.first_channel..area.last_channel].has(true)
    and is_busy(@ridge)
}

// Says whether a ridge has lately moved on to some channel. Its outer edges don't show that if
// they're transmitters', or are far apart because of one.
fn Trail.is_advancing(self, settings: Settings) -> Bool {
  passage.by_channel(@ridge, settings.gap_rows).any(passages => {
    @is_recent(passages[passages.size - 1], settings)
      and ends_in_arrival(passages, @ridge, settings)
  })
}

// A burst may be behind a transmitter for this many times as long as it lit the channel beside it.
// Learning waits meanwhile, so that's limited to twice `steady_rows`.
pub const hiding_ratio = 6

fn Trail.is_recent(self, passage: Passage, settings: Settings) -> Bool {
  if passage.length() >= settings.steady_rows { return false }
  dark_rows = @ridge.area.last_row - passage.last_row
  dark_rows < settings.lull_rows()
    or (dark_rows < min(hiding_ratio * passage.length(), 2 * Int(settings.steady_rows))
      and @reaches.any(reach => reach.first <= passage.channel <= reach.last))
}

// A channel was dark if it was bright in under one row of this many.
const dark_ratio = 4

// Says whether a channel's last passage came out of the dark. Noise lights dark channels too, but
// only for an instant, or much as it did before.
fn ends_in_arrival(passages: [Passage], ridge: Ridge, settings: Settings) -> Bool {
  latest = passages[passages.size - 1]
  rows_before = min(latest.first_row - ridge.area.first_row, settings.steady_rows)
  bright_before = passages[..passages.size - 1]
    .filter(each => latest.first_row - each.last_row <= rows_before)
    .sum(each => each.bright_rows)
  rows_before >= settings.lull_rows()
    and bright_before * dark_ratio < rows_before
    and latest.bright_rows > bright_before
    and (latest.bright_rows > instant_rows or latest.last_row == ridge.area.last_row)
}

// A ridge whose trail has ended.
type Piece { ridge: Ridge, crossings: List<Crossing> }

fn Piece.absorb(edit self, take tail: Piece) {
  claim @ridge.area == (old @ridge).area.around((old tail).ridge.area)
  claim every span in @ridge.spans {
    (old @ridge).spans.has(span) or (old tail).ridge.spans.has(span)
  }

  Piece { ridge, crossings } = take tail
  if ridge.area.last_row >= @ridge.area.last_row { @ridge.ending = ridge.ending }
  @ridge.absorb(ridge)
  crossing.join(edit @crossings, crossings)
}

// The channels that have been masked at any time since a ridge began, if the mask has changed.
// `settled` leaves out those that came after its last light, and under `gap_rows` + 1 rows ago.
// They can't be what it came out of, but may be why it went dark.
pub data Masks { settled: List<Bool>, latest: List<Bool> }

pub fn unchanged(_ridge: Ridge) -> Masks? { none }

pub type Tracer {
  pub readonly settings: Settings,
  pub readonly downward: Int,
  trails: List<Trail> = [],
  held: List<Piece> = [],
  // No ridge that's still to be returned begins before this row.
  pub readonly first_row: ProofOnly<Size>,
  // Every span that it was ever given.
  pub readonly given: ProofOnly<List<Span>> = proof_only([]),
}
  claim every trail in @trails { @may_return(trail.ridge) }
  claim every piece in @held { @may_return(piece.ridge) }

pub spec fn Tracer.may_return(self, ridge: Ridge) -> Bool {
  ridge.area.first_row >= @first_row
    and (any span in @given { span.row >= ridge.area.last_row })
    and every span in ridge.spans { @given.has(span) }
}

// Says that no ridge that it holds would be too long if it went on to this row.
pub spec fn Tracer.has_room_for(self, row: Int) -> Bool {
  oldest = row - @settings.max_burst_rows + 1
  (every trail in @trails { trail.ridge.area.first_row >= oldest })
    and every piece in @held { piece.ridge.area.first_row >= oldest }
}

pub spec fn Tracer.is_empty(self) -> Bool { @trails.is_empty() and @held.is_empty() }

// `downward` is the step, 1 or -1, from a channel to the next lower frequency.
pub fn Tracer.new(first_row: Size, downward: Int, settings: Settings) -> Tracer {
  Tracer { settings, downward, first_row: proof_only(first_row) }
}

// Takes the row that's to be traced next, and returns the first that any later ridge can have.
pub fn Tracer.settle(edit self, next_row: Size) -> Size {
  claim result == @first_row and min(old @first_row, next_row) <= result <= next_row
  claim if (old self).is_empty() { result == next_row }
  claim if (old self).has_room_for(next_row) {
    @has_room_for(next_row) and next_row - result <= @settings.max_burst_rows
  }

  var oldest = next_row
  for trail in @trails { oldest = min(oldest, trail.ridge.area.first_row) }
  for piece in @held { oldest = min(oldest, piece.ridge.area.first_row) }
  @first_row = proof_only(oldest)
  oldest
}

// Takes one row's spans, in order of channel, and returns the ridges that have now ended. A ridge
// that stands still is kept while `is_busy` says that a burst is going on inside it.
pub fn Tracer.advance(
  edit self,
  row: Size,
  spans: [Span],
  is_masked: [Bool],
  is_busy: fn(Ridge) -> Bool,
  masks_of: fn(Ridge) -> Masks? = unchanged,
) -> List<Ridge> {
  proved require every span in spans { span.row >= @first_row }
  claim @first_row == old @first_row and @given == old @given + spans
  claim @has_room_for(row + 1)
  claim every ridge in result { @may_return(ridge) }

  @given = proof_only(@given + spans)
  reaches = spans.map(span => reach_of(span, is_masked, @settings))

  // Spans belong together if one reaches the next, or if the same trail reaches them.
  var groups = UnionFind.new()
  for i in 1..spans.size {
    if spans[i].first <= reaches[i - 1].last { _ = groups.union(i - 1, i) }
  }

  var joining: List<Trail?> = List.filled(spans.size, none)
  var trails = List<Trail>()
  var earlier = replace(edit @trails, []), firsts = List<Size?>()
  for trail in earlier { firsts.push(link(trail.reaches, row, spans, edit groups)) }

  for i, trail in take earlier {
    invariant @may_keep(trails, joining)

    if firsts[i] is some(first) {
      join(edit joining[groups.find(first)], trail)
    } else {
      trails.push(trail)
    }
  }

  for i, span in spans {
    invariant @may_keep(trails, joining)

    join(edit joining[groups.find(i)], Trail { ridge: Ridge.of(span), reaches: [reaches[i]] })
  }

  for group in take joining {
    if take group is some(trail) { trails.push(trail) }
  }

  ended = @hold(@keep_open(trails, row, is_masked, is_busy), is_masked, masks_of)
  @hold_back(ended + @release(row, is_masked.size), row, masks_of)
}

spec fn Tracer.may_keep(self, trails: [Trail], groups: [Trail?]) -> Bool {
  (every trail in trails { @may_return(trail.ridge) }) and every group in groups {
    if group is some(trail) { @may_return(trail.ridge) }
  }
}

// Ends every ridge that's still open, or is still behind a mask.
pub fn Tracer.finish(
  edit self,
  ending: Ending,
  is_masked: [Bool],
  masks_of: fn(Ridge) -> Masks? = unchanged,
) -> List<Ridge> {
  claim @first_row == old @first_row and @given == old @given and @is_empty()
  claim every ridge in result { @may_return(ridge) }

  open = replace(edit @trails, []).map(trail => trail.ridge.ended(ending))
  ended = @hold(open, is_masked, masks_of)
  ended + replace(edit @held, []).map(piece => {
    if piece.crossings.any(each => each.is_hidden()) {
      piece.ridge.ended(ending)
    } else {
      piece.ridge
    }
  })
}

// Holds the ridges that are near a mask, joined to any pieces that they fit, and returns the
// others.
fn Tracer.hold(
  edit self,
  take ridges: List<Ridge>,
  is_masked: [Bool],
  masks_of: fn(Ridge) -> Masks?,
) -> List<Ridge> {
  proved require every ridge in ridges { @may_return(ridge) }
  claim every ridge in result { @may_return(ridge) }

  var others = List<Ridge>()
  for ridge in take ridges {
    var crossings = crossing.find(ridge, is_masked, @downward, @settings)
    if masks_of(ridge) is some(masks) {
      earlier = crossing.find(ridge, @with_held_masks(masks.settled), @downward, @settings)
      crossing.overlay(edit crossings, earlier.filter(each => each.has_visit()))
    }

    if crossings.is_empty() {
      others.push(ridge)
      continue
    }

    // It's usually the rest of a piece that's held, but the rest may have ended first.
    var piece = Piece { ridge, crossings }
    @gather(edit piece, :head)
    @gather(edit piece, :tail)
    @held.push(piece)
  }

  others
}

// Adds the masks that held pieces are behind. One may be lifted long before its piece is seen
// again.
fn Tracer.with_held_masks(self, is_masked: [Bool]) -> List<Bool> {
  var all = copy is_masked
  for piece in @held {
    for each in piece.crossings { each.keep_masked(edit all) }
  }

  all
}

// Looks again at where each held piece may come out, once more masks have settled.
pub fn Tracer.widen_masks(edit self, masks_of: fn(Ridge) -> Masks?) {
  claim @first_row == old @first_row and @given == old @given
  claim every row: Int {
    if (old self).has_room_for(row) { @has_room_for(row) }
  }

  for edit piece in @held {
    masks = masks_of(piece.ridge) else continue
    wider = crossing.find_hiding(piece.ridge, masks.settled, @downward, @settings)
    crossing.overlay(edit piece.crossings, wider)
  }
}

// Holds the ridges that may only have gone behind a new mask in this row or lately, and returns the
// others.
fn Tracer.hold_back(
  edit self,
  take ridges: List<Ridge>,
  row: Size,
  masks_of: fn(Ridge) -> Masks?,
) -> List<Ridge> {
  proved require every ridge in ridges { @may_return(ridge) }
  claim every ridge in result { @may_return(ridge) }

  var others = List<Ridge>()
  for ridge in take ridges {
    has_room = row - ridge.area.first_row + 1 < @settings.max_burst_rows
    crossings = if has_room and masks_of(ridge) is some(masks) and masks.latest != masks.settled {
      crossing.find_hiding(ridge, masks.latest, @downward, @settings)
    } else {
      []
    }

    if crossings.is_empty() { others.push(ridge) } else { @held.push(Piece { ridge, crossings }) }
  }

  others
}

// A head goes in behind a mask, and a tail comes out.
type Role = head | tail

// Joins each held piece that fits in this role to a piece, with the best fit first.
fn Tracer.gather(edit self, edit piece: Piece, role: Role) {
  proved require @may_return(piece.ridge)
  claim @may_return(piece.ridge)

  // Among dense spikes a ridge can gather thousands, so a misfit is kept until its mask changes.
  var misfits: List<F64?> = List.filled(@held.size, none)
  var changed = crossing.band_of(piece.crossings)
  loop {
    for at, held in @held {
      if not crossing.band_of(held.crossings).overlaps(changed) { continue }
      misfits[at] = match role {
        :head => crossing.misfit(held.crossings, piece.crossings)
        :tail => crossing.misfit(piece.crossings, held.crossings)
      }
    }

    (best, _) = best_fit(misfits, misfit => misfit) else return
    misfits.remove(best)
    var other = @held.remove(best)
    changed = crossing.band_changed_by(other.crossings, piece.crossings)
    if role == :head { swap(edit piece, edit other) }
    piece.absorb(other)
  }
}

// Returns the pieces that nothing more can be joined to after this row.
fn Tracer.release(edit self, row: Size, channel_count: Size) -> List<Ridge> {
  claim every ridge in result { @may_return(ridge) }

  if @held.is_empty() { return [] }
  open_since = @open_since(row + 1, channel_count)
  var ended = List<Ridge>()
  for held in take replace(edit @held, []) {
    var piece = held
    crossing.forget_stale(edit piece.crossings, open_since)
    if not piece.crossings.any(each => each.is_waiting(open_since)) {
      ended.push(piece.ridge)
    } else if row - piece.ridge.area.first_row + 1 >= @settings.max_burst_rows {
      ended.push(piece.ridge.ended(:cut_short))
    } else {
      @held.push(piece)
    }
  }

  ended
}

// For each channel, the first row of any open ridge whose area has it, or else the next row.
fn Tracer.open_since(self, next_row: Size, channel_count: Size) -> List<Size> {
  var rows = List.filled(channel_count, next_row)
  for trail in @trails {
    area = trail.ridge.area
    for edit row in rows[area.first_channel..area.last_channel + 1] {
      row = min(row, area.first_row)
    }
  }

  rows
}

// Keeps the trails that may go on after this row, and returns the ridges of the others.
fn Tracer.keep_open(
  edit self,
  take trails: List<Trail>,
  row: Size,
  is_masked: [Bool],
  is_busy: fn(Ridge) -> Bool,
) -> List<Ridge> {
  proved require every trail in trails { @may_return(trail.ridge) }
  claim every ridge in result { @may_return(ridge) }

  var ended = List<Ridge>()
  for each in take trails {
    var trail = each
    if trail.close_row(row, is_masked, is_busy, @settings) is some(ending) {
      if ending == :stood_still { trail.ridge.mark_standing(@settings.gap_rows) }
      ended.push(trail.ridge.ended(ending))
    } else {
      @trails.push(trail)
    }
  }

  ended
}

// Puts all the spans that a trail reaches in one group, and returns the position of one of them.
fn link(reaches: [Reach], row: Size, spans: [Span], edit groups: UnionFind) -> Size? {
  var found: Size? = none
  for reach in reaches {
    if reach.last_row < row { continue }
    var at = spans.partition_point(span => span.last < reach.first)
    while at < spans.size and spans[at].first <= reach.last {
      if found is some(first) { _ = groups.union(first, at) } else { found = at }
      at += 1
    }
  }

  found
}

fn join(edit group: Trail?, take trail: Trail) {
  if edit group is some(joined) { joined.absorb(trail) } else { group = trail }
}

fn reach_of(span: Span, is_masked: [Bool], settings: Settings) -> Reach {
  steps = Int(settings.gap_channels) + 1
  Reach {
    first: step_from(span.first, -1, steps, is_masked),
    last: step_from(span.last, 1, steps, is_masked),
    last_row: span.row + settings.gap_rows + 1,
  }
}
