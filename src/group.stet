// Judges a ridge that may be several bursts that touch, and so is no one line.

import ./edge { Edge, Stretch }
import ./passage { Passage }
import ./settings { Settings }
import ./stats { middle_mean }
import ./sweep

// Says whether some passages, one for each channel from high frequencies to low, have a jump in
// either edge.
pub fn has_jumps(passages: [Passage], frequencies: [F64]) -> Bool {
  not Edge.leading(passages, frequencies).jumps().is_empty()
    or not Edge.trailing(passages, frequencies).jumps().is_empty()
}

// So many channels don't line up by chance, even if they're ragged or lit for long.
const many_channels = 18

// Says whether any part of some passages is a sweep. Nothing hides the front of a group's earliest
// burst, so a group has such a part.
pub fn holds_sweep(passages: [Passage], frequencies: [F64], settings: Settings) -> Bool {
  front = Edge.leading(passages, frequencies)

  // Each part is another chance for noise to pass, so small ones aren't tried. In a short ridge a
  // jump may be too small to stand out, and only shows as the end of a run.
  var parts =
    front.stretches(settings.gap_channels).filter(part => part.size() * 8 >= passages.size)
  parts.append(front.runs().filter(part => part.size() * 3 >= passages.size))

  // A curved burst may only be seen to fall at its low end.
  halves = parts.map(part => Stretch { ..part, start: part.start + part.size() / 2 })
  parts.append(halves.filter(part => part.size() >= many_channels))

  parts.any(part => {
    part.size() >= settings.min_channels
      and is_sweep(passages[part.start..part.end], frequencies, settings)
  })
}

// The trailing edge may be other bursts', with jumps of its own, so it's only known by its paces.
fn is_sweep(part: [Passage], frequencies: [F64], settings: Settings) -> Bool {
  if not is_solid(part) or not sweep.arrives_in_steps(part) { return false }
  is_long = part.size >= many_channels
  is_in_order = sweep.is_in_order(part.map(each => each.first_row))
    or (is_long and sweep.is_in_order(part.map(each => each.last_row)))
  paces = Edge.trailing(part, frequencies).paces(settings.gap_channels)
  if not is_in_order or paces.is_empty() { return false }

  // A patch that swells and shrinks has a leading edge that falls, but its trailing edge doesn't.
  leading = stats.change(part.map(each => F64(each.first_row)))
  trailing = -stats.change(part.map(each => frequencies[each.channel])) * middle_mean(paces)
  if trailing * 3.0 < leading { return false }
  min(leading, trailing) >= if is_long { 1.0 } else { sweep.least_delay(part) }
}

// Says whether passages are mostly lit, and nine in ten of them touch the next.
fn is_solid(part: [Passage]) -> Bool {
  var meeting = 0
  for i in 1..part.size {
    if part[i - 1].meets(part[i]) { meeting += 1 }
  }

  part.sum(each => each.bright_rows) * 2 >= part.sum(each => each.length())
    and meeting * 10 >= (part.size - 1) * 9
}

// Returns the MHz that a group's bursts fall in a row, as a negative number. It's the mean slope of
// both edges over the middle half of the time that they spend falling. So it's that of a slow burst
// if fast ones touch it, and a crackle doesn't count.
pub fn slope(outline: [Passage], frequencies: [F64], settings: Settings) -> F64? {
  leading = Edge.leading(outline, frequencies).paces(settings.gap_channels)
  trailing = Edge.trailing(outline, frequencies).paces(settings.gap_channels)
  paces = (leading + trailing).filter(pace => pace > 0.0).sorted()
  if paces.is_empty() { return none }

  total = paces.sum()
  var time = 0.0, fall = 0.0
  for pace in paces {
    in_middle = min(time + pace, 0.75 * total) - max(time, 0.25 * total)
    if in_middle > 0.0 { fall += in_middle / pace }
    time += pace
  }

  -fall / (0.5 * total)
}
