// Finds the transmitters that were on during a cutout, whether or not they hid any of its burst.

import ./area { Area }
import ./background { Background }
import ./continuum
import ./history { History }
import ./ridge
import ./settings { Settings }
import ./stats
import ./steady { Light }
import ./train { Train }
import ./visit { Band }

// Says which channels held a transmitter in some of a cutout's rows. Only the answers for its own
// channels are sure. `still_rows` has the channels in which the burst's ridge stood still.
pub fn find(
  cutout: Area,
  still_rows: Map<Size, Size>,
  trains: [Train],
  history: History,
  background: Background,
  is_masked: [Bool],
) -> List<Bool> {
  settings = background.settings
  var is_held = List.filled(is_masked.size, false)
  around = history.around(cutout, settings.steady_rows)
  lights = steady.find(
    around,
    trains,
    settings.lull_rows(),
    (row, channel) => background.height_of(history.row(row)[channel], channel),
    is_masked,
    settings,
  )

  for light in lights {
    if light.is_wide or not has_lasted(light, still_rows, settings) { continue }
    if not stands_alone(light, trains, history, background, is_masked) { continue }
    for spell in light.spells {
      if spell.first_row <= cutout.last_row and cutout.first_row <= spell.last_row {
        is_held[spell.channel] = true
      }
    }
  }

  // Either end of the cutout may have the only row in which a transmitter is on.
  for row in [cutout.first_row, cutout.last_row] {
    for channel in raised_channels(cutout, row, trains, history, background, is_masked) {
      is_held[channel] = true
    }
  }

  is_held
}

// Says whether a light has been in one place for `steady_rows`, as a very slow burst isn't. A
// younger one counts if it was still on when its ridge was given up on.
fn has_lasted(light: Light, still_rows: Map<Size, Size>, settings: Settings) -> Bool {
  (first, last) = light.shared_rows()
  light.spells.any(spell => still_rows.get(spell.channel) is some(row) and spell.has(row))
    or (light.spells.any(spell => spell.length() >= settings.steady_rows)
      and last - first + 1 >= Int(settings.steady_rows) - settings.lull_rows())
}

// Says whether a light is bright, and the channels beside it are far dimmer. Otherwise it's just
// the part of a continuum or of a broad burst that lasted longest. A train's rows can't tell.
fn stands_alone(
  light: Light,
  trains: [Train],
  history: History,
  background: Background,
  is_masked: [Bool],
) -> Bool {
  (first, last) = light.shared_rows()
  rows = train.rows_outside(first, last, trains)
  if rows.is_empty() { return false }
  (top, bottom) = (light.spells[0].channel, light.spells[light.spells.size - 1].channel)
  beside = [
    ridge.step_from(top, -1, 1, is_masked),
    ridge.step_from(bottom, 1, 1, is_masked),
  ].filter(channel => not top <= channel <= bottom)
  own = light.spells.map(spell => heights_in(spell.channel, rows, history, background))
  brightest = own.max_by(heights => stats.median(copy heights)) else panic("a light has a spell")

  // What outlasts a train and dies away is its tail.
  if rows.size <= last - first and not continuum.is_even(brightest, background.settings) {
    return false
  }

  highest = stats.median(brightest)
  highest > background.settings.threshold
    and beside.all(
      channel => 2.0 * stats.median(heights_in(channel, rows, history, background)) < highest
    )
}

fn heights_in(channel: Size, rows: [Size], history: History, background: Background) -> List<F64> {
  rows.map(row => background.height_of(history.row(row)[channel], channel))
}

// So many rows are sampled in `steady_rows`.
const samples = 8

// A transmitter has no spell of its own if it's on top of a continuum, or the background has
// learned it. But it still has sharp edges. This returns the channels that are between such edges
// in every sample of `steady_rows`, with one of those in the cutout. The samples are in step with
// `anchor`.
fn raised_channels(
  cutout: Area,
  anchor: Size,
  trains: [Train],
  history: History,
  background: Background,
  is_masked: [Bool],
) -> List<Size> {
  widest = steady.widest_transmitter(is_masked.size)
  clear = Area {
    ..cutout,
    first_channel: max(cutout.first_channel - widest, 0),
    last_channel: min(cutout.last_channel + widest, is_masked.size - 1),
  }.channels_where(is_masked.map(masked => not masked))

  margins = edge_margins(clear, background)

  stride = Int(background.settings.steady_rows).ceil_div(samples)
  first = cutout.first_row + (anchor - cutout.first_row) % stride - (samples - 1) * stride
  end = min(cutout.last_row + (samples - 1) * stride + 1, history.next_row())
  var runs: List<Run?> = List.filled(clear.size, none), found = Set<Size>()
  for row in first..end by stride {
    near = trains.find_where(
      train => row >= history.first_row and train.reaches(row, background.settings)
    )

    // One row would catch a train's bursts on their way, and their flanks can be as steep as edges.
    // This spread evens out any that keep time with the samples.
    spread = if near is none { 0 } else { stride - 1 }
    levels = clear.map(channel => level_at(row, spread, channel, history, background))
    bands = if near is none {
      between_edges(clear, levels, margins, is_masked.size)
    } else {
      between_edges(clear, levels, steep_margins(clear, levels, margins), is_masked.size)
    }

    for at, widest_band in bands {
      is_own = near is some(which)
        and widest_band is some(edges)
        and trains[which].is_within(edges, background.settings)
      band = if is_own { none } else { widest_band }
      runs[at] = band.map(edges => Run.after(runs[at], edges))
      if runs[at] is some(run) and run.count >= samples { found.add(clear[at]) }
    }
  }

  found.keys()
}

// So many samples on end have had a channel in much the same band.
data Run { band: Band, count: Int }

// A very slow burst has sharp edges too, but they move.
fn Run.after(earlier: Run?, band: Band) -> Run {
  match earlier {
    some(run)
      if (run.band.first - band.first).abs() <= 1
        and (run.band.last - band.last).abs() <= 1 => Run { ..run, count: run.count + 1 }
    else => Run { band, count: 1 }
  }
}

// Returns the mean of a row's reading and of so many on each side, as far as those are kept. The
// farther ones weigh less, or a thin burst would make an edge where it leaves those rows.
fn level_at(row: Int, spread: Int, channel: Size, history: History, background: Background) -> F64 {
  var total = 0.0, weights = 0.0
  for each in max(row - spread, min(row, history.first_row))..min(
    row + spread + 1,
    history.next_row(),
  ) {
    weight = F64(spread + 1 - (each - row).abs())
    total += weight * F64(reading_at(each, channel, history, background))
    weights += weight
  }

  total / weights
}

// The background has some rows that are older than the history's. Its oldest stands in for the
// rest.
fn reading_at(row: Int, channel: Size, history: History, background: Background) -> F32 {
  if row >= history.first_row { return history.row(row)[channel] }
  quiet = background.quiet[channel]
  quiet[max(quiet.size - (background.next_row - row), 0)]
}

// An edge is a step of this many times the threshold.
const edge_ratio = 1.5

// Returns the least step that's an edge, from each channel to the next. A receiver's gain ripples
// from channel to channel, so that counts as noise.
fn edge_margins(clear: [Size], background: Background) -> List<F64> {
  if clear.size < 2 { return [] }
  estimates = clear.map(channel => background.estimates[channel])
  ripple = stats.estimate(stats.steps(estimates.map(each => each.level))).noise
  List.filled_by(clear.size - 1, at => {
    noise = min(estimates[at].noise, estimates[at + 1].noise)
    edge_ratio * background.settings.threshold * max(noise, ripple)
  })
}

// A slope is measured over this many steps on each side.
const slope_steps = 3

// The heap of a bright train slopes steeply from channel to channel, and more so across a mask.
// This returns some margins with room for twice that slope. Nor is a step an edge if a far steeper
// one is near, since that's where the train's light ends.
fn steep_margins(clear: [Size], levels: [F64], margins: [F64]) -> List<F64> {
  widths = List.filled_by(margins.size, at => F64(clear[at + 1] - clear[at]))
  slopes = List.filled_by(margins.size, at => (levels[at + 1] - levels[at]) / widths[at])
  List.filled_by(margins.size, at => {
    near = slopes[max(at - slope_steps, 0)..min(at + slope_steps + 1, slopes.size)]
    steepest = near.map(slope => slope.abs()).max() else panic("it's near itself")
    max(margins[at] + 2.0 * stats.median(copy near).abs() * widths[at], steepest / 2.0)
  })
}

// Returns for each of some channels the widest band that it's in, if any, that's as narrow as a
// transmitter and an edge's height above both of its sides. One side may be the receiver's end.
fn between_edges(clear: [Size], levels: [F64], margins: [F64], channel_count: Size) -> List<Band?> {
  var bands: List<Band?> = List.filled(clear.size, none)
  for first in reverse 0..clear.size {
    if first == 0 and clear[0] > 0 { continue }
    outside = clear.get(first - 1) else -1
    floor = if first == 0 { -F64.infinity() } else { levels[first - 1] + margins[first - 1] }
    var lowest = F64.infinity()
    for last in first..clear.size {
      lowest = min(lowest, levels[last])
      beyond = clear.get(last + 1) else channel_count
      if lowest <= floor or beyond - outside - 1 > steady.widest_transmitter(channel_count) {
        break
      }

      falls = if last + 1 == clear.size {
        first > 0
      } else {
        lowest - levels[last + 1] > margins[last]
      }

      if not falls { continue }
      for at in first..=last { bands[at] = Band { first: clear[first], last: clear[last] } }
    }
  }

  bands
}
