// Follows each distinct burst from channel to channel, however many others touch it.
//
// A long group lights its channels without a break, so a ridge's outline says little about it. But
// each of its bursts still rises and falls, a little later in each channel than in the one above.

import ./area { Area }
import ./ridge { Ridge }
import ./settings { Settings }
import ./stats { median }
import ./swell { Swell }
import ./visit { Band }

pub data Streak {
  // One for each channel that it was seen in, from high frequencies to low.
  swells: List<Swell>,
  // This includes any lower channels in which it has run together with others.
  area: Area,
  // The MHz that it falls in a row, as a negative number.
  slope: F64,
  // The usual height of its swells.
  height: F64,
}

pub fn Streak.band(self) -> Band {
  Band { first: @area.first_channel, last: @area.last_channel }
}

// Returns the fewest channels that a streak is seen in. A distinct burst has a third more, since
// noise may hide it in some.
pub fn least_channels(settings: Settings) -> Int { 3 * Int(settings.min_channels) }

// Returns the streaks in an area, in order of their first rows. `height_at` takes a row and a
// channel, and says how many standard deviations that reading is above the background.
pub fn find(
  area: Area,
  height_at: fn(Size, Size) -> F64,
  is_masked: [Bool],
  frequencies: [F64],
  settings: Settings,
) -> List<Streak> {
  var clear = area.channels_where(is_masked.map(masked => not masked))
  if clear.size < least_channels(settings) { return [] }
  if frequencies[area.first_channel] < frequencies[area.last_channel] { clear.reverse() }

  var open = List<Chain>(), streaks = List<Streak>()
  for channel in clear {
    heights = List.filled_by(area.row_count(), at => height_at(area.first_row + at, channel))
    for edit chain in open {
      due = chain.row_in(channel, area)
      latest = chain.swells[chain.swells.size - 1]
      if not latest.is_drowned_in(heights[due - area.first_row]) { chain.misses += 1 }
    }

    link(edit open, swell.find(heights, channel, area.first_row, settings), settings.gap_rows)
    for chain in open {
      is_over = chain.misses > settings.gap_channels or channel == clear[clear.size - 1]
      if is_over and Streak.of(chain.swells, frequencies, settings) is some(streak) {
        streaks.push(Streak {
          ..streak,
          area: streak.area.around(chain.blurred_end(clear, area, height_at)),
        })
      }
    }

    open.retain(chain => chain.misses <= settings.gap_channels)
  }

  streaks.sort_by_int(streak => streak.area.first_row)
  streaks
}

// Returns the row at which it would reach an area's lowest frequency, if it kept its pace.
pub fn Streak.row_leaving(self, area: Area) -> Size {
  (first, last) = (@swells[0], @swells[@swells.size - 1])
  lowest = if first.channel < last.channel { area.last_channel } else { area.first_channel }
  due = last.middle() + first.pace_to(last) * F64(lowest - last.channel)
  due.to_int_clamped(0, area.last_row + area.row_count())
}

// Any one place may have been taken out of the ridge, so a few are tried.
pub fn Streak.is_in(self, ridge: Ridge) -> Bool {
  [1, 2, 3].any(quarter => {
    each = @swells[quarter * @swells.size / 4]
    (row, channel) = (each.middle().round().to_int_clamped(), each.channel)
    ridge.area.has(row, channel) and ridge.spans.any(span => span.area().has(row, channel))
  })
}

// Swells that may be one burst's. Since its latest, `misses` channels could have shown another. One
// that's masked or has a transmitter couldn't.
type Chain { swells: List<Swell>, misses: Int = 0 }

// A chain's pace is measured over this many channels, once it has them.
const pace_channels = 8

// Returns the row at which it's due in a channel, which may be beyond a mask.
fn Chain.due_row(self, channel: Size) -> F64 {
  latest = @swells[@swells.size - 1]
  earlier = @swells.get(@swells.size - 1 - pace_channels) else return latest.middle()
  latest.middle() + earlier.pace_to(latest) * F64(channel - latest.channel)
}

// A continuum that a burst stands clear of has under this share of its height, even with noise.
const blurred_share = 0.6

// Follows it on through the `clear` channels for as long as they're about as bright as it was, just
// when it's due. Returns the last reading that is.
fn Chain.blurred_end(self, clear: [Size], area: Area, height_at: fn(Size, Size) -> F64) -> Area {
  latest = @swells[@swells.size - 1]
  var end = area_of(latest)
  at = clear.find(latest.channel) else panic("a swell's channel is clear")
  for channel in clear[at + 1..] {
    row = @row_in(channel, area)
    if height_at(row, channel) < blurred_share * (latest.dip + latest.height) { break }
    end = Area { first_row: row, last_row: row, first_channel: channel, last_channel: channel }
  }

  end
}

// Returns the row of an area that's nearest to when it's due in a channel.
fn Chain.row_in(self, channel: Size, area: Area) -> Size {
  @due_row(channel).round().to_int_clamped(area.first_row, area.last_row)
}

// Returns the position of the swell that's nearest to where it's due, and by how many rows they
// miss. There's none unless that swell would touch its latest, as near as a ridge's readings do.
fn Chain.next_among(self, swells: [Swell], gap_rows: Int) -> (Size, F64)? {
  due = @due_row((try swells.first()).channel)
  from = max(swells.partition_point(each => each.middle() < due) - 1, 0)
  at = from + try swells[from..].first_items(2).find_min_by(each => (each.middle() - due).abs())
  misfit = (swells[at].middle() - due).abs()
  reach = (swells[at].width() + @swells[@swells.size - 1].width()) / 2.0
  if misfit <= max(reach, F64(gap_rows + 1)) { (at, misfit) } else { none }
}

// Adds each of the next channel's swells to the chain that it fits best, or begins a new one.
fn link(edit open: List<Chain>, swells: [Swell], gap_rows: Int) {
  var fits: List<(Size, F64)?> = List.filled(swells.size, none)
  for owner, chain in open {
    (at, misfit) = chain.next_among(swells, gap_rows) else continue

    // An older chain keeps its swell, so that one which noise began doesn't cut a streak in two.
    if fits[at] is some((_, least)) and misfit >= least - swells[at].width() / 2.0 { continue }
    fits[at] = (owner, misfit)
  }

  for at, each in swells {
    if fits[at] is some((owner, _)) {
      open[owner].swells.push(each)
      open[owner].misses = 0
    } else {
      open.push(Chain { swells: [each] })
    }
  }
}

// Returns none unless some swells clearly fall. Both edges have to, since a pulse that's broader at
// low frequencies only ends later there.
fn Streak.of(swells: [Swell], frequencies: [F64], settings: Settings) -> Streak? {
  if swells.size < least_channels(settings) { return none }
  rise = try delay_of(swells.map(each => each.rise))
  decay = try delay_of(swells.map(each => each.decay))
  delay = (rise + decay) / 2.0
  fall = stats.change(swells.map(each => frequencies[each.channel]))
  if delay < 1.0 or fall >= 0.0 { return none }

  middles = swells.map(each => each.middle())
  width = median(swells.map(each => each.width()))
  if is_lopsided(rise, decay, width) or is_ragged(swells, width) or is_staircase(middles, delay) {
    return none
  }

  var area = area_of(swells[0])
  for each in swells { area = area.around(area_of(each)) }
  Streak { swells, area, slope: fall / delay, height: median(swells.map(each => each.height)) }
}

fn area_of(swell: Swell) -> Area {
  Area {
    first_row: swell.rise.floor().to_int() else panic("a swell is among its rows"),
    last_row: swell.decay.ceil().to_int() else panic("a swell is among its rows"),
    first_channel: swell.channel,
    last_channel: swell.channel,
  }
}

// Noise seldom makes a delay of this many of its standard errors.
const standard_errors = 3.0

// Returns the delay from the first third of some rows to the last, if it's more than noise.
fn delay_of(rows: [F64]) -> F64? {
  // A step has the noise of two rows, as the difference of two thirds has that of two means.
  error = stats.estimate(stats.steps(rows)).noise / F64(rows.size / 3).sqrt()
  delay = stats.change(rows)
  if delay > standard_errors * error { delay } else { none }
}

// Says whether one edge's delay is small beside the other's, and beside the width. Where pulses
// linger, each one's tail hides a little more of the next one's rise.
fn is_lopsided(rise: F64, decay: F64, width: F64) -> Bool {
  least = min(rise, decay)
  least * 1.5 < max(rise, decay) and least * 4.0 < width
}

// Says whether some swells' middles wander by much of their width, as a chain of spikes does.
fn is_ragged(swells: [Swell], width: F64) -> Bool {
  steps = List.filled_by(swells.size - 1, at => swells[at].pace_to(swells[at + 1]))
  usual = median(steps)
  stats.mean(steps.map(step => (step - usual).abs())) * 6.0 > width
}

// Says whether rows that are an eighth of the way apart usually show under half of their share of
// the delay, as those of a few flashes in turn do.
fn is_staircase(middles: [F64], delay: F64) -> Bool {
  apart = max(middles.size / 8, 1)
  share = F64(apart) / (F64(middles.size) * 2.0 / 3.0)
  usual = median(List.filled_by(middles.size - apart, at => middles[at + apart] - middles[at]))
  usual * 2.0 < share * delay
}
