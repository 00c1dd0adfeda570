import math { tau }
import ./lane { Lane }
import ./settings { Settings }

// A bell curve with a deviation of 30 rows, whose patches come every 20 rows and have some depth.
fn patchy(row: F64, middle: F64, depth: F64) -> F64 {
  40.0 * (depth * (tau * row / 20.0).sin() - ((row - middle) / 30.0).powi(2) / 2.0).exp()
}

const is_own = List.filled(800, true)

// The lane begins at row 1,000, and each height of the envelope stands for 8 rows.
fn envelope_of(height_at: fn(F64) -> F64) -> Envelope {
  heights = List.filled_by(800, at => height_at(F64(1000 + at)))
  lane = Lane { channel: 0, first_row: 1000, heights, is_hidden: List.filled(800, false), is_own }
  Envelope.of(lane, Settings.standard(0.25, 1.0)).smoothed(1).smoothed(2)
}

test "a slow burst is one pulse at its middle, however deep its patches are" {
  (middle, depth) = (each(1300.0, 1307.0), each(0.0, 0.5, 1.2))
  pulses = envelope_of(row => patchy(row, middle, depth)).pulses(is_own)
  expect pulses.size == 1 and pulses[0].row.is_near(middle, 2.0)
  expect pulses[0].width.is_near(71.0, 10.0)
}

test "it's none unless its middle is in the ridge's own light" {
  expect envelope_of(row => patchy(row, 1300.0, 0.5)).pulses(List.filled(800, false)).is_empty()
}

test "two bursts are two pulses, and the light of each ends between them" {
  both = envelope_of(row => patchy(row, 1300.0, 1.2) + patchy(row, 1450.0, 1.2))
  expect both.pulses(is_own).size == 2
  (first, last) = both.feet(1300.0, 280.0)
  expect first < 1225.0 and last.is_near(1375.0, 12.0)
}

test "on a continuum, its light ends where it sinks into that" {
  (first, last) = envelope_of(row => 8.0 + patchy(row, 1300.0, 0.5)).feet(1300.0, 280.0)
  expect first.is_near(1220.0, 15.0) and last.is_near(1380.0, 15.0)
}
