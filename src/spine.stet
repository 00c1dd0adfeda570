// Follows the middle of a ridge's light from channel to channel.
//
// Noise frays a broad burst's edges until they seem to jump, but it hardly moves the middle. So
// that's where a lone straight burst can be told from a group, and its rate measured.

import ./passage { Passage }
import ./stats { mean, middle_mean }
import ./sweep { instant_rows }

// Returns the MHz that a ridge falls in a row, as a negative number, if it's one straight burst.
// Its channels run from high frequencies to low.
pub fn straight_slope(channels: [List<Passage>], frequencies: [F64]) -> F64? {
  if channels.count(is_lit_twice) * 10 > channels.size { return none }

  rows = channels.map(middle_row)
  mhz = channels.map(passages => frequencies[passages[0].channel])
  (delay, fall) = (stats.change(rows), stats.change(mhz))
  if delay < 1.0 or fall >= 0.0 { return none }

  misses = List.filled_by(rows.size, at => rows[at] - mhz[at] * delay / fall)
  if is_noise(misses, channels.map(bright_rows)) { fall / delay } else { none }
}

fn bright_rows(passages: [Passage]) -> F64 { F64(passages.sum(each => each.bright_rows)) }

fn middle_row(passages: [Passage]) -> F64 {
  passages.sum(each => each.middle_row() * F64(each.bright_rows)) / bright_rows(passages)
}

// A faint burst flickers at its edges, but it doesn't go dark for a quarter as long as it's bright.
fn is_lit_twice(passages: [Passage]) -> Bool {
  solid = passages.filter(each => each.bright_rows > instant_rows)
  for at in 1..solid.size {
    dark_rows = solid[at].first_row - solid[at - 1].last_row - 1
    if F64(dark_rows) * 4.0 > bright_rows(passages) { return true }
  }

  false
}

// Noise doesn't put two means this many of its standard errors apart.
const standard_errors = 5.0

// Rows are whole, so even a clean line is a little out.
const rounding_rows = 0.25

// Says whether noise accounts for the rows by which each channel misses a line. A jump or a curve
// sets a whole run of channels apart from the run before. `lengths` has each one's bright rows.
fn is_noise(misses: [F64], lengths: [F64]) -> Bool {
  // A row more or less at one edge moves the middle by half a row.
  wobbles = stats.steps(lengths).map(step => step.abs() / 2.0)
  usual = middle_mean(wobbles)
  for parts in [4, 8, 16] {
    run = max(misses.size / parts, 1)
    for at in run..=misses.size - run {
      // A burst is noisier where it's fainter.
      noise = max(usual, mean(wobbles[at - run..at + run - 1]))
      limit = rounding_rows + standard_errors * noise * (2.0 / F64(run)).sqrt()
      if (mean(misses[at..at + run]) - mean(misses[at - run..at])).abs() > limit { return false }
    }
  }

  true
}
