// Finds when a group of distinct bursts was going on. That's called a train here.
//
// Its bursts may run together into a heap that never goes dark, and looks just like a continuum or
// a transmitter. So whatever judges light that stands still has to know of the trains first.

import ./area { Area }
import ./hump
import ./ridge { Ridge }
import ./settings { Settings }
import ./stats { median }
import ./streak { Streak }
import ./sweep { instant_rows }
import ./swell
import ./visit { Band }

// The rows include any blurred bursts before, between or after the streaks.
pub data Train { first_row: Size, last_row: Size, streaks: List<Streak> }

fn Train.of(streak: Streak) -> Train {
  Train { first_row: streak.area.first_row, last_row: streak.area.last_row, streaks: [streak] }
}

// Returns the trains in an area, in order. `height_at` takes a row and a channel, and says how many
// standard deviations that reading is above the background. What goes on from a `cut` is a train,
// however few of its bursts are left.
pub fn find(
  area: Area,
  cut: Cut?,
  height_at: fn(Size, Size) -> F64,
  is_masked: [Bool],
  frequencies: [F64],
  settings: Settings,
) -> List<Train> {
  streaks = streak.find(area, height_at, is_masked, frequencies, settings)
  resumed = cut?.resumed_in(area)
  var parts = streaks.map(Train.of)
  if resumed is some(start) { parts.push(start) }
  runs = joined(parts.sorted_by(part => part.first_row), settings)
  if runs.size == streaks.size and resumed is none { return [] }

  widened = List.filled_by(runs.size, at => {
    run = runs[at]
    Train {
      first_row: run.first_row - blurred_rows(run, -1, runs.get(at - 1), area, height_at, settings),
      last_row: run.last_row + blurred_rows(run, 1, runs.get(at + 1), area, height_at, settings),
      streaks: run.streaks,
    }
  })

  joined(widened, settings).filter(train => {
    train.has_pair(settings)
      or (resumed is some(start) and train.first_row <= start.first_row <= train.last_row)
  })
}

// Says whether two of its streaks follow each other directly, in the same channels. A slow burst
// may be found in parts. A storm of flashes has a streak now and then by chance, and its other
// flashes would pass for blurred bursts between those.
fn Train.has_pair(self, settings: Settings) -> Bool {
  for at, one in @streaks {
    for next in @streaks[at + 1..] {
      if next.area.first_row - one.area.first_row > settings.spacing_rows() + settings.gap_rows {
        break
      }

      if one.band().overlaps(next.band()) { return true }
    }
  }

  false
}

// Joins each train to the one before, if it follows as soon as a group's bursts do.
fn joined(take trains: List<Train>, settings: Settings) -> List<Train> {
  var runs = List<Train>()
  for train in take trains {
    if edit runs.last() is some(run) and train.first_row - run.last_row <= settings.spacing_rows() {
      run.last_row = max(run.last_row, train.last_row)
      run.streaks.append(train.streaks)
    } else {
      runs.push(train)
    }
  }

  runs
}

// A direction is 1 for later rows, and -1 for earlier ones.
fn Train.end_row(self, direction: Int) -> Size {
  if direction > 0 { @last_row } else { @first_row }
}

// Returns how low one channel's light dips near one of its ends.
fn Train.dip_in(
  self,
  channel: Size,
  direction: Int,
  height_at: fn(Size, Size) -> F64,
  settings: Settings,
) -> F64 {
  count = min(@last_row - @first_row + 1, settings.spacing_rows())
  heights =
    List.filled_by(count, step => height_at(@end_row(direction) - direction * step, channel))
  heights.sorted()[count / 8]
}

// Counts the rows beyond one end of a run in which bursts that have no streaks go on. They stand
// out from its dips and from the next run's, as a continuum that's under either can't.
fn blurred_rows(
  run: Train,
  direction: Int,
  next: read Train?,
  area: Area,
  height_at: fn(Size, Size) -> F64,
  settings: Settings,
) -> Size {
  end = run.end_row(direction)
  bound = next?.end_row(-direction) else if direction > 0 { area.last_row } else { area.first_row }
  room = (bound - end) * direction
  dips = List.filled_by(area.channel_count(), at => {
    own = run.dip_in(area.first_channel + at, direction, height_at, settings)
    if next is some(other) and room < settings.steady_rows {
      max(own, other.dip_in(area.first_channel + at, -direction, height_at, settings))
    } else {
      own
    }
  })

  var count: Size = 0, lit_rows = 0
  for step in 1..=room {
    var lit = 0
    for at, dip in dips {
      height = height_at(end + direction * step, area.first_channel + at)
      if swell.stands_out(height, dip, settings) { lit += 1 }
    }

    lit_rows = if lit >= streak.least_channels(settings) { lit_rows + 1 } else { 0 }
    if step - lit_rows - count > settings.spacing_rows() { break }

    // A spark is too brief to count.
    if lit_rows <= settings.spark_rows() { continue }
    count = step

    // It's a new continuum if it lasts, and that may have begun among the rows that gave the dips.
    if settings.spacing_rows() + count >= settings.steady_rows { return 0 }
  }

  count
}

// Returns the rows from `first` to `last` that aren't in any of some trains.
pub fn rows_outside(first: Size, last: Size, trains: [Train]) -> List<Size> {
  var rows = List<Size>()
  for row in first..=last {
    if not trains.any(train => train.first_row <= row <= train.last_row) { rows.push(row) }
  }

  rows
}

// Returns how far its bursts usually rise from the dips between them.
pub fn Train.height(self) -> F64 { median(@streaks.map(each => each.height)) }

// Returns the rows of an area that are in it, if there are any.
pub fn Train.part_of(self, area: Area) -> Area? {
  (first_row, last_row) = (max(@first_row, area.first_row), min(@last_row, area.last_row))
  if first_row <= last_row { Area { ..area, first_row, last_row } } else { none }
}

// Says whether most of its streaks begin and end in a band, whose light is then its own.
pub fn Train.is_within(self, band: Band, settings: Settings) -> Bool {
  @streaks.count(each => {
    band.first - settings.min_channels <= each.area.first_channel
      and each.area.last_channel <= band.last + settings.min_channels
  }) * 2 > @streaks.size
}

// Says whether a row is in it, or so near that its first or last bursts may light it.
pub fn Train.reaches(self, row: Int, settings: Settings) -> Bool {
  @first_row - settings.lull_rows() <= row <= @last_row + settings.lull_rows()
}

// Says whether a ridge is lit in the row that's being traced, while one of some trains goes on.
// It's kept for `steady_rows` more, so that the train's tail isn't taken for what stays on.
pub fn keeps_open(trains: [Train], ridge: Ridge, row: Size, settings: Settings) -> Bool {
  ridge.area.last_row == row
    and trains.any(
      train => train.first_row - settings.lull_rows() <= row < train.last_row + settings.steady_rows
    )
}

// A ridge's own slope may be this many times as steep as that of its streaks.
const steep_ratio = 1.15

// Returns the MHz that a ridge falls in a row, given the slope that it seems to have. That of its
// streaks is better if it's all one train, and a continuum or a cut has flattened one of its edges.
// Otherwise a slower slope may be right, since a slow burst counts for more than fast ones.
pub fn slope_in(
  ridge: Ridge,
  own: F64?,
  trains: [Train],
  has_continuum: Bool,
  settings: Settings,
) -> F64? {
  is_one_train = trains.any(
    train => train.reaches(ridge.area.first_row, settings)
      and train.reaches(ridge.area.last_row, settings)
  )
  if own is not none and not is_one_train { return own }
  slopes = trains.flat_map(train => {
    train.streaks.filter_map(each => if each.is_in(ridge) { each.slope } else { none })
  })

  if slopes.is_empty() { return own }
  usual = median(slopes)
  seeming = own else return usual
  if slopes.size > 1 and (has_continuum or seeming < steep_ratio * usual) { usual } else { own }
}

// Marks the heights of one channel that are its own light. They begin at `first_row`. A continuum
// can only be measured outside it, so one that isn't on both sides counts as its own meanwhile.
pub fn Train.mark(self, heights: [F64], first_row: Size, settings: Settings, edit is_lit: [Bool]) {
  (start, end) = (@first_row - first_row, @last_row - first_row + 1)
  before = foot_in(heights[..start].last_items(2 * settings.lull_rows()), settings)
  after = foot_in(heights[end..].first_items(2 * settings.lull_rows()), settings)

  // Otherwise a continuum that comes on in its last rows would be cut to a flash, and hide those.
  spare = max(settings.spark_rows(), instant_rows) + 1
  for at, height in heights {
    foot = if at < start - spare {
      before
    } else if at >= end + spare {
      after
    } else {
      min(before, after)
    }

    if height > foot and @reaches(first_row + at, settings) { is_lit[at] = true }
  }
}

// Returns the height at which a train sinks into whatever is on one side of it. If there are too
// few rows there, it may have gone on through them.
fn foot_in(side: [F64], settings: Settings) -> F64 {
  glow = if side.size > settings.spacing_rows() { max(median(side), 0.0) } else { 0.0 }
  hump.foot_over(glow, settings)
}

// A train that was still going on when its ridge was cut short, at this row, and its latest streak.
// It goes on at least until that has crossed the ridge's channels, which is at `due_row`.
pub data Cut { first_row: Size, row: Size, due_row: Size, streak: Streak }

pub fn Cut.of(ridge: Ridge, trains: [Train], settings: Settings) -> Cut? {
  if ridge.ending != :cut_short { return none }
  row = ridge.area.last_row
  train =
    try trains.first_where(each => each.first_row <= row <= each.last_row + settings.spacing_rows())
  streak = train.streaks[train.streaks.size - 1]

  // Otherwise, if ridges are cut very short, each cut would carry the train on to the next.
  if row - streak.area.last_row >= settings.steady_rows { return none }
  Cut {
    first_row: train.first_row,
    row,
    due_row: max(streak.row_leaving(ridge.area), row + 1),
    streak,
  }
}

// Returns the rows of an area up to `due_row` as a train, if the area has the first row of its
// rest.
fn Cut.resumed_in(self, area: Area) -> Train? {
  if not area.first_row <= @row + 1 <= area.last_row { return none }
  Train {
    first_row: max(@first_row, area.first_row),
    last_row: min(@due_row, area.last_row),
    streaks: [@streak],
  }
}

// Returns its slope if a ridge goes on from it. Too little may be left for that to be seen to fall.
pub fn Cut.slope_of_rest(self, ridge: Ridge, settings: Settings) -> F64? {
  Area { first_channel, last_channel, .. } = @streak.area
  next = Area {
    first_row: @row + 1,
    last_row: @row + 1 + settings.gap_rows,
    first_channel,
    last_channel,
  }

  if ridge.spans.any(span => span.area().overlaps(next)) { @streak.slope } else { none }
}
