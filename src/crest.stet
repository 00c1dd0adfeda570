// Judges a ridge by when its channels peak.
//
// The brighter a burst is, the further out on its flanks its edges lie. If it's broader at low
// frequencies, those can even light first. But its peak is in the same place however bright it is.

import ./edge { Edge, Point }
import ./passage { Passage }
import ./peak { Peak }
import ./settings { Settings }
import ./stats { mean, median, middle_mean }

// A curved burst crosses its high channels within a row or two, so it may only be seen to fall in
// its lowest half or quarter. Each part is another chance for noise to pass, so it needs this many
// channels.
const min_part_channels = 12

// Returns the MHz that a ridge's peaks fall in a row, as a negative number, if they clearly fall
// whatever the shape of their tops. `outline` has a passage for each channel, from high frequencies
// to low.
pub fn slope(
  outline: [Passage],
  height_at: fn(Size, Size) -> F64,
  frequencies: [F64],
  settings: Settings,
) -> F64? {
  peaks = outline.map(each => {
    heights = List.filled_by(each.length(), at => height_at(each.first_row + at, each.channel))
    peak.find(heights, each.first_row, settings.threshold)
  })

  for parts in [1, 2, 4] {
    count = outline.size / parts
    if parts > 1 and count < min_part_channels { break }
    found = slope_of_part(outline.last_items(count), peaks.last_items(count), frequencies, settings)
    if found is not none { return found }
  }

  none
}

// `tops` has the peak of each passage, if it has one.
fn slope_of_part(part: [Passage], tops: [Peak?], frequencies: [F64], settings: Settings) -> F64? {
  var peaks = List<Peak>(), channels = List<Size>()
  for at, each in part {
    peaks.push(tops[at] else continue)
    channels.push(each.channel)
  }

  if peaks.size < settings.min_channels or peaks.size * 2 < part.size { return none }

  (least, most) = peak.roundness_range(peaks)
  var paces = List<F64>()
  for roundness in [least, most] {
    points = List.filled_by(peaks.size, at => {
      Point { channel: channels[at], mhz: frequencies[channels[at]], row: peaks[at].row(roundness) }
    })

    paces.push(try pace_of(points, settings))
  }

  -1.0 / mean(paces)
}

// This share of the paces along a crest have to be forward.
const min_forward_share = 0.7

// Returns the rows that some points take to fall by a MHz, if they clearly do. In a group they jump
// from one burst to another, so they're measured between the jumps.
fn pace_of(points: [Point], settings: Settings) -> F64? {
  paces = Edge { points }.paces(settings.gap_channels)

  // Too few paces are left if it's nearly all jumps.
  if paces.size * 6 < points.size { return none }
  if F64(paces.count(pace => pace > 0.0)) < min_forward_share * F64(paces.size) { return none }

  // This is the delay from the first third to the last, as it would be without the jumps.
  pace = middle_mean(paces)
  delay = -pace * stats.change(points.map(point => point.mhz))
  rows = points.map(point => point.row)
  if delay < least_delay(rows) or is_staircase(rows, delay) or is_jerky(rows, delay) { return none }
  pace
}

// A delay has to be this many times the noise in one row, since a smaller one could be a jump that
// the noise hides. That's doubled for this many rows, which may line up by chance.
const noise_ratio = 3.0
const few_rows = 24.0

fn least_delay(rows: [F64]) -> F64 {
  steps = stats.steps(rows)
  usual = median(steps)
  noise = middle_mean(steps.map(step => (step - usual).abs()))
  max(1.0, noise_ratio * noise * (1.0 + few_rows / F64(rows.size)))
}

// Says whether some rows stay level from one sixth of them to the next more than once, as those of
// a few flashes in turn do. A steady fall would take a quarter of the delay each time.
fn is_staircase(rows: [F64], delay: F64) -> Bool {
  sixths = List.filled_by(6, at => {
    middle_mean(rows[at * rows.size / 6..((at + 1) * rows.size).ceil_div(6)])
  })

  stats.steps(sixths).count(step => step.abs() * 3.0 < delay / 4.0) > 1
}

// Says whether rows that are close together usually show under half of their share of the delay,
// as those in a storm of crackles do.
fn is_jerky(rows: [F64], delay: F64) -> Bool {
  apart = max(rows.size / 16, 1)
  share = F64(apart) / (F64(rows.size) * 2.0 / 3.0)
  usual = middle_mean(List.filled_by(rows.size - apart, at => rows[at + apart] - rows[at]))
  usual * 2.0 < share * delay
}
