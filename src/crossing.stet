// Matches a ridge that goes in behind masked channels with one that comes out.
//
// Whatever comes out in time, and isn't far too brief, may be the rest of the ridge and is joined
// to it. But only something that looks just like it ends the wait, so clutter can't split a burst.

import ./passage
import ./ridge { Ridge, step_from }
import ./settings { Settings }
import ./visit { Band, Visit }

// A visit to a mask's high side, which may come out on its low side until `last_row`. It has
// `hidden` masked channels to cross.
data Entry { visit: Visit, is_moving: Bool, hidden: Int, last_row: Int }

// A visit to a mask's low side. Once it's paired with an entry, it has their misfit.
data Exit { visit: Visit, misfit: F64? = none }

// What a ridge did at one run of masked channels.
pub type Crossing {
  mask: Band,
  // The channels that are watched on each side.
  high_side: Band,
  low_side: Band,
  // The entries that haven't been seen to come out.
  entries: List<Entry>,
  exits: List<Exit>,
}

// Returns what a ridge did at each mask that's near it. `downward` is the step, 1 or -1, from a
// channel to the next lower frequency.
pub fn find(whole: Ridge, is_masked: [Bool], downward: Int, settings: Settings) -> List<Crossing> {
  steps = max(visit.most_channels, Int(settings.gap_channels) + 1)
  first = step_from(whole.area.first_channel, -1, steps, is_masked)
  last = step_from(whole.area.last_channel, 1, steps, is_masked)
  var runs = ridge.spans_where(0, first, last, channel => is_masked[channel])
  runs.retain(run => first < run.first and run.last < last)
  if runs.is_empty() { return [] }

  channels = passage.by_channel(whole, settings.gap_rows)
  start = whole.spans.min_by(span => span.row) else panic("a ridge has a span")
  runs.map(run => {
    mask = Band.between(run.first, run.last)
    (top, bottom) = if downward > 0 { (run.first, run.last) } else { (run.last, run.first) }
    high_side = Band.between(top - downward, step_from(top, -downward, steps, is_masked))
    low_side = Band.between(bottom + downward, step_from(bottom, downward, steps, is_masked))

    arrivals = visit.find(channels, high_side, mask, downward, settings.gap_rows)
    is_faded = has_faded(whole, arrivals, settings)
    entries = arrivals.filter_map(each => {
      far = step_from(each.edge, downward, Int(settings.gap_channels) + 1, is_masked)
      ahead = Band.between(each.edge, far)
      if not ahead.overlaps(mask) { return none }
      hidden = is_masked[ahead.first..ahead.last + 1].count(masked => masked)
      moved = min((each.edge - start.first) * downward, (each.edge - start.last) * downward)
      is_moving = each.slides() or moved >= min_channels_moved
      Entry {
        visit: each,
        is_moving,
        hidden,
        last_row: wait_until(each, hidden, whole, is_faded, settings),
      }
    })

    exits = visit.find(channels, low_side, mask, downward, settings.gap_rows)
      .map(each => Exit { visit: each })
    var crossing = Crossing { mask, high_side, low_side, entries, exits }
    crossing.pair_up()
    crossing
  })
}

// Returns just the crossings at which a ridge went in and didn't come out.
pub fn find_hiding(
  whole: Ridge,
  is_masked: [Bool],
  downward: Int,
  settings: Settings,
) -> List<Crossing> {
  find(whole, is_masked, downward, settings).filter(each => each.is_hidden())
}

// A ridge is moving if it has come this many channels from where it began.
const min_channels_moved = 2

// Says whether a ridge had gone dark at a mask's edge. A transmitter may keep it open long after.
fn has_faded(whole: Ridge, arrivals: [Visit], settings: Settings) -> Bool {
  whole.ending == :faded
    or arrivals.all(each => whole.area.last_row - each.edge_last_row >= settings.lull_rows())
}

// Bursts slow down as they fall, so a ridge is given this many times as long as its pace suggests.
const allowance = 3.0

// Returns the last row at which an entry may come out from behind so many channels.
fn wait_until(entry: Visit, hidden: Int, whole: Ridge, is_faded: Bool, settings: Settings) -> Int {
  // What was still lit when its ridge was given up on hasn't gone in.
  if not is_faded and entry.last_row >= whole.area.last_row - settings.gap_rows {
    return entry.last_row
  }

  // A ridge that was given up on may be noise, whose slopes mean nothing.
  pace = if is_faded { max(entry.pace, entry.weight) } else { entry.weight }

  // Learning stops while a ridge is held, so only one that slides can hold it up for long.
  age = entry.last_row - whole.area.first_row
  limit: Int = if entry.slides() { settings.max_burst_rows } else { age + settings.steady_rows }
  wait = (allowance * F64(hidden) * pace).to_int_clamped(0, limit)
  entry.last_row + settings.gap_rows + 1 + wait
}

// Says whether an exit came in time to be this entry's, and wasn't far too brief. A group's pace
// may be far out, so an exit also has to be about as slow as its own lateness says.
fn Entry.may_lead_to(self, exit: Visit) -> Bool {
  rows_per_channel = F64(exit.last_row - exit.first_row + 1) / F64(exit.channel_count)
  exit.first_row <= @last_row
    and exit.last_row >= @visit.first_row
    and rows_per_channel * allowance >= @visit.weight
    and rows_per_channel * allowance * allowance * F64(@hidden)
      >= F64(exit.first_row - @visit.last_row)
}

// Ends the wait for the entries that have come out.
fn Crossing.pair_up(edit self) {
  for edit exit in @exits {
    if exit.misfit is not none { continue }
    (at, misfit) = best_fit(@entries, entry => {
      is_answer = entry.may_lead_to(exit.visit) and entry.visit.is_repeated_by(exit.visit, @mask)
      if is_answer { entry.visit.misfit(exit.visit) } else { none }
    }) else continue

    // An exit that lasts over twice as long as its entry did may hold another burst too.
    if exit.visit.edge_rows <= 2 * @entries[at].visit.edge_rows + 1 { exit.misfit = misfit }
    if exit.visit.channel_count == visit.most_channels {
      @entries.remove(at)
    } else {
      // A faint ridge may have broken off, and go on in a moment. Or this was only some specks, and
      // the ridge isn't due yet.
      edit entry = @entries[at]
      pause = (allowance * entry.visit.weight).to_int_clamped(0, entry.last_row)
      due = entry.visit.due_row(@mask).to_int_clamped(0, entry.last_row)
      entry.last_row = min(entry.last_row, max(exit.visit.last_row, due) + pause)
    }
  }
}

// Returns the position of the item with the least misfit, and that misfit.
pub fn best_fit<T>(items: [T], misfit_of: fn(T) -> F64?) -> (Size, F64)? {
  var best: (Size, F64)? = none
  for at, item in items {
    misfit = misfit_of(item) else continue
    if best is some((_, least)) and least <= misfit { continue }
    best = (at, misfit)
  }

  best
}

// If one ridge may be the rest of another that went in behind a mask, this returns their misfit.
pub fn misfit(head: [Crossing], tail: [Crossing]) -> F64? {
  var misfits = List<F64>()
  for going in overlapping(head, band_of(tail)) {
    if not going.is_hidden() { continue }
    coming = overlapping(tail, going.mask).first() else continue
    for entry in going.entries {
      for exit in coming.exits {
        fits = entry.may_lead_to(exit.visit) and exit.is_open_to(entry.visit, going.mask)
        if entry.is_moving and fits { misfits.push(entry.visit.misfit(exit.visit)) }
      }
    }
  }

  misfits.min()
}

// The channels from a ridge's first mask to its last.
pub fn band_of(crossings: [Crossing]) -> Band {
  require crossings.size > 0

  Band.between(crossings[0].mask.first, crossings[crossings.size - 1].mask.last)
}

// The channels in which a ridge's crossings change when some more are joined to them. A mask may
// have been wider when one of the two was traced.
pub fn band_changed_by(more: [Crossing], own: [Crossing]) -> Band {
  band = band_of(more)
  touched = overlapping(own, band)
  if touched.is_empty() { return band }
  wider = band_of(touched)
  Band { first: min(band.first, wider.first), last: max(band.last, wider.last) }
}

// A ridge's crossings are in order of channel, and their masks don't overlap.
fn overlapping(crossings: [Crossing], band: Band) -> [Crossing] {
  rest = crossings[crossings.partition_point(each => each.mask.last < band.first)..]
  rest[..rest.partition_point(each => each.mask.first <= band.last)]
}

// An exit that's paired may have been given the wrong entry, or hold two bursts. So it's still open
// to an entry that was due just then, or that fits it about as well.
fn Exit.is_open_to(self, entry: Visit, mask: Band) -> Bool {
  paired = @misfit else return true
  F64(@visit.first_row) <= entry.due_row(mask) <= F64(@visit.edge_last_row + 1)
    or entry.misfit(@visit) <= paired + F64(@visit.edge_rows)
}

// Adds the crossings of the rest of a ridge.
pub fn join(edit head: List<Crossing>, take tail: List<Crossing>) {
  // A ridge's own masks never overlap, so those that are added here needn't be searched.
  own = head.size
  for each in take tail {
    // Between two masks there may be too few channels to show that it's moving.
    var coming = each
    for edit entry in coming.entries { entry.is_moving = true }

    if edit head[..own].first_where(going => going.mask.overlaps(coming.mask)) is some(going) {
      going.entries.append(coming.entries)
      going.exits.append(coming.exits)
      going.pair_up()
    } else {
      head.push(coming)
    }
  }

  if head.size > own { head.sort_by_int(each => each.mask.first) }
}

// Puts in the crossings that were found with another mask, in place of any that they overlap.
pub fn overlay(edit crossings: List<Crossing>, take others: List<Crossing>) {
  crossings.retain(each => overlapping(others, each.mask).is_empty())
  crossings.append(others)
  crossings.sort_by_int(each => each.mask.first)
}

pub fn Crossing.has_visit(self) -> Bool { not @entries.is_empty() or not @exits.is_empty() }

// Says whether the ridge went in and hasn't been seen to come out.
pub fn Crossing.is_hidden(self) -> Bool { @entries.any(entry => entry.is_moving) }

// Masks the channels that the ridge is still behind, if it is.
pub fn Crossing.keep_masked(self, edit is_masked: [Bool]) {
  if @is_hidden() { is_masked[@mask.first..@mask.last + 1].fill(true) }
}

// Drops the visits that nothing still to be traced could answer. Among dense spikes a ridge would
// gather hundreds at each mask, and every speck would be compared with them all. `open_since` has
// the first row of the oldest open ridge in each channel, or else the next row.
pub fn forget_stale(edit crossings: List<Crossing>, open_since: [Size]) {
  for edit each in crossings {
    (high_since, low_since) =
      (oldest_in(each.high_side, open_since), oldest_in(each.low_side, open_since))
    each.entries.retain(entry => low_since <= entry.last_row)
    each.exits.retain(exit => high_since <= exit.visit.last_row)
  }

  crossings.retain(each => each.has_visit())
}

// Says whether more of the ridge may yet be traced on either side, once stale visits are forgotten.
pub fn Crossing.is_waiting(self, open_since: [Size]) -> Bool {
  // What went in may still be open, if it touched something that's still lit.
  high_since = oldest_in(@high_side, open_since)
  @is_hidden() or @exits.any(exit => {
    exit.misfit is none and exit.visit.slides() and high_since <= exit.visit.first_row
  })
}

fn oldest_in(side: Band, open_since: [Size]) -> Size {
  open_since[side.first..side.last + 1].min() else panic("a band has a channel")
}
