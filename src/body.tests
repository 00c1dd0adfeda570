import math { tau }
import ./lane { Lane }
import ./pulse { Pulse }

const usual = Settings.standard(0.25, 1.0)
const is_own = List.filled(40, List.filled(1000, true))

// There are 40 channels from 140 MHz down. `height_at` takes a row and a step.
fn strips_of(height_at: fn(F64, F64) -> F64) -> List<Strip> {
  List.filled_by(40, step => {
    heights = List.filled_by(1000, row => height_at(F64(row), F64(step)))
    is_hidden = List.filled(1000, false)
    lane = Lane { channel: step, first_row: 0, heights, is_hidden, is_own: is_own[step] }
    Strip { channel: step, mhz: 140.0 - F64(step), noise: 1.0, envelope: Envelope.of(lane, usual) }
  })
}

// It has a deviation of 30 rows, and patches of two lengths.
fn patchy(row: F64, middle: F64) -> F64 {
  waves = (tau * row / 20.0).sin() + (tau * row / 55.0).sin()
  40.0 * (0.6 * waves - ((row - middle) / 30.0).powi(2) / 2.0).exp()
}

fn Body.is_at(self, first_row: F64) -> Bool {
  beads = @path.strand.beads
  beads.size == 40
    and beads.all(bead => bead.pulse.row.is_near(first_row + 10.0 * F64(bead.step), 15.0))
}

test "a patchy burst has one body, which holds what's in its light" {
  strips = strips_of((row, step) => patchy(row, 200.0 + 10.0 * step))
  bodies = find(strips, is_own, usual)
  expect bodies.size == 1 and bodies[0].is_at(200.0)

  (row, is_held) = each((290.0, false), (350.0, true), (450.0, true), (510.0, false))
  pulse = Pulse { row, width: 5.0, dip: 0.0, height: 30.0, highest: 30.0 }
  expect bodies[0].holds(Bead { step: 20, channel: 20, mhz: 120.0, pulse }, usual) == is_held
}

test "two side by side have one each, and their heap has none" {
  strips =
    strips_of((row, step) => patchy(row, 200.0 + 10.0 * step) + patchy(row, 360.0 + 10.0 * step))
  bodies = find(strips, is_own, usual)
  expect bodies.size == 2 and [200.0, 360.0].all(row => bodies.any(body => body.is_at(row)))
}

test "light that falls fast, or only by a jump, has none" {
  (pace, jump) = each((1.0, 0.0), (0.0, 100.0))
  strips = strips_of((row, step) => patchy(row, 200.0 + pace * step + jump * (step / 20.0).floor()))
  expect find(strips, is_own, usual).is_empty()
}
