// Judges a burst that falls in only a few rows, as a fast one does if the rows come slowly. Heights
// are in standard deviations above the background, and `height_at` takes a row and a channel.
//
// Its front may light every channel at once, and its top is as brief as a crackle. So its ridge
// shows little of its fall. Here it's followed up into that top, and timed between the rows.

import ./area { Area }
import ./line { Curve, Line, Mark }
import ./peak
import ./settings { Settings }
import ./sighting { Sighting }
import ./stats { middle_mean }

// Its top may be this many rows before its ridge.
pub const margin_rows = 4

// It lingers in this many times `min_channels`. One that has to be found does in twice as many, but
// noise decides for a channel where it only just does.
const lingering_ratio = 2

// Returns the MHz that a ridge falls in a row, as a negative number, if it's such a burst. `around`
// is its area, with some rows on each side. `downward` is the step, 1 or -1, from a channel to the
// next lower frequency.
pub fn slope(
  around: Area,
  height_at: fn(Size, Size) -> F64,
  is_masked: [Bool],
  frequencies: [F64],
  downward: Int,
  settings: Settings,
) -> F64? {
  sightings = follow(around, height_at, is_masked, frequencies, downward, settings)
  lingering = sightings.filter(each => each.lingers)
  if lingering.size < lingering_ratio * Int(settings.min_channels) { return none }

  // The middle has less noise than the end, but it goes by whole rows if the rise is sheer.
  if not glides(lingering.map(each => Mark { mhz: each.mhz, time: each.middle_row }))
      and not glides(lingering.map(each => Mark { mhz: each.mhz, time: each.end_row })) {
    return none
  }

  // A flash that lasts longer at low frequencies glides too, but its peaks don't fall.
  (least, most) = peak.roundness_range(sightings.filter_map(each => each.flat_top))
  -2.0 / ((try pace_of(sightings, least)) + (try pace_of(sightings, most)))
}

// Follows it from an area's lowest frequency up, and on beyond the area for as long as it's brief.
// The sightings run from high frequencies to low.
fn follow(
  around: Area,
  height_at: fn(Size, Size) -> F64,
  is_masked: [Bool],
  frequencies: [F64],
  downward: Int,
  settings: Settings,
) -> List<Sighting> {
  var sightings = List<Sighting>(), misses = 0
  var channel: Int = if downward > 0 { around.last_channel } else { around.first_channel }
  while 0 <= channel < is_masked.size and misses <= settings.gap_channels {
    if not is_masked[channel] {
      heights = List.filled_by(around.row_count(), at => height_at(around.first_row + at, channel))
      found =
        Sighting.of(heights, sightings.last()?.top_row, frequencies[channel], settings.threshold)
      is_own = around.has(around.first_row, channel)
      if found is some(next) and (is_own or not next.lingers) {
        sightings.push(next)
        misses = 0
      } else if not is_own or not sightings.is_empty() {
        misses += 1
      }
    }

    channel -= downward
  }

  sightings.reversed()
}

// Times that glide miss their curve by under this many rows, besides noise, and go on by this many.
const gliding_scatter = 0.25
const least_glide = 0.4

// From one channel to another that's near, they usually go on by this share of what the curve does.
const gliding_share = 0.6

// That's seen in the lower half of the channels, where a curve is slowest, or in this many.
const least_low_channels = 24

// Says whether some times get steadily later, and not in steps as those of a few crackles do.
fn glides(marks: [Mark]) -> Bool {
  curve = Curve.through(marks)
  if curve.scatter() > gliding_scatter + noise_in(marks) or delay_of(curve, marks) < least_glide {
    return false
  }

  low = marks.last_items(max(marks.size / 2, least_low_channels))
  apart = max(low.size / 8, 1)
  var shares = List<F64>()
  for at in apart..low.size {
    (upper, lower) = (low[at - apart], low[at])
    due = curve.time_at(lower.mhz) - curve.time_at(upper.mhz)
    if due > 0.0 { shares.push((lower.time - upper.time) / due) }
  }

  not shares.is_empty() and middle_mean(shares) >= gliding_share
}

// A thin peak is only placed to within half a row, so one that takes four rows to fall may seem to
// take three. Three flashes in turn take two.
const least_delay = 2.75

// Peaks miss their curve by under this many rows, besides noise. Flat ones may by a row more.
const peak_scatter = 0.35

// Returns the rows that some sightings' peaks take to fall by a MHz, if they fall along a curve.
fn pace_of(sightings: [Sighting], roundness: F64) -> F64? {
  marks = sightings.map(each => {
    Mark { mhz: each.mhz, time: each.flat_top?.row(roundness) else each.top_row }
  })

  curve = Curve.through(marks)
  flat_share = F64(sightings.count(each => each.flat_top is not none)) / F64(sightings.size)
  if curve.scatter() > peak_scatter + flat_share + noise_in(marks) { return none }
  if delay_of(curve, marks) < least_delay { none } else { Line.through(marks).pace }
}

// Returns how much later a curve is at the last of its marks than at the first. It overshoots if
// they go by steps, so this is no more than they span.
fn delay_of(curve: Curve, marks: [Mark]) -> F64 {
  times = marks.map(each => each.time).sorted()
  delay = curve.time_at(marks[marks.size - 1].mhz) - curve.time_at(marks[0].mhz)
  min(delay, times[times.size - 1] - times[0])
}

fn noise_in(marks: [Mark]) -> F64 {
  stats.estimate(stats.steps(marks.map(each => each.time))).noise
}
