// Smooth shapes in normal noise, at an observatory's size and with the standard settings. Channel c
// is at 220 - c MHz, and there are four rows a second. hosts/c/shapes.c tries many more seeds.

import random
import ../burstfinder { Burst, Finder }
import ../src/settings { Settings }
import ./sky { Sky, only }

// How a shape rises to its peak, or falls from it.
type Flank = bell | exponential | sheer

table share_of_peak(flank: Flank, widths: F64) -> F64 {
  :bell        | _ => (-widths * widths / 2.0).exp()
  :exponential | _ => (-widths / 2.0).exp()
  :sheer       | _ => 0.0
}

// It peaks at `high` MHz at `start` seconds, and at `low` MHz `delay` seconds later. Its width
// there is `widening` seconds more.
type Shape {
  peak: F64,
  delay: F64,
  width: F64,
  widening: F64 = 0.0,
  rise: Flank = :bell,
  decay: Flank = :bell,
  start: F64 = 130.0,
  high: Int = 200,
  low: Int = 40,
}

// Like a real fast burst, it lasts longer at low frequencies and dies away more slowly than it
// rises.
fn widening(peak: F64, delay: F64) -> Shape {
  Shape { peak, delay, width: 0.5, widening: 1.5, decay: :exponential }
}

fn Shape.power(self, mhz: Int, seconds: F64) -> F64 {
  x = F64(@high - mhz) / F64(@high - @low)
  widths = (seconds - @start - @delay * x) / (@width + @widening * x)
  @peak * share_of_peak(if widths < 0.0 { @rise } else { @decay }, widths.abs())
}

fn noise(seed: Int) -> Sky {
  var rng = random.new(seed)
  Sky { rows: List.filled_by(900, _ => List.filled_by(200, _ => F32(100.0 + rng.normal()))) }
}

fn Sky.draw(edit self, shape: Shape) {
  for row in 0..@rows.size {
    for mhz in shape.low..=shape.high {
      @rows[row][220 - mhz] += F32(shape.power(mhz, F64(row) / 4.0))
    }
  }
}

fn Sky.watch(self) -> List<Burst> {
  frequencies = List.filled_by(200, channel => 220.0 - F64(channel))
  var finder = Finder.new(frequencies, [], Settings.standard(0.25, 0.01))
  bursts = @push_to(edit finder)
  bursts + finder.flush()
}

// The receiver gives no reading over `ceiling`.
fn Shape.bursts(self, seed: Int, ceiling: F32 = F32.max_value()) -> List<Burst> {
  var sky = noise(seed)
  sky.draw(self)
  Sky { rows: sky.rows.map(row => row.map(reading => min(reading, ceiling))) }.watch()
}

fn Shape.is_covered_by(self, burst: Burst) -> Bool {
  burst.high_frequency.is_near(F64(@high), 3.0) and burst.low_frequency.is_near(F64(@low), 3.0)
}

test "a broad, straight burst gets its rate" {
  (width, peak) = each((2.0, 6.0), (4.0, 10.0), (4.0, 50.0))
  burst = only(Shape { peak, delay: 4.0, width }.bursts(each(1..4)))
  expect burst.drift_rate.is_near(-40.0, 6.0)
}

test "so does one at low frequencies" {
  burst = only(Shape { peak: 10.0, delay: 5.9, width: 4.0, high: 80, low: 21 }.bursts(each(1..4)))
  expect burst.drift_rate.is_near(-10.0, 1.5)
}

test "so does a faint, fast one, whose frayed edges seem to jump" {
  burst = only(Shape { peak: 6.0, delay: 1.2, width: 0.5 }.bursts(each(12..16)))
  expect burst.drift_rate.is_near(-133.0, 20.0)
}

test "a widening burst is found however bright it is" {
  shape = widening(each(10.0, 30.0, 100.0, 300.0, 10_000.0), 4.0)
  expect shape.is_covered_by(only(shape.bursts(1)))
}

test "even if the receiver clips its top" {
  shape = widening(each(300.0, 10_000.0), 4.0)
  expect shape.is_covered_by(only(shape.bursts(1, ceiling: 255)))
}

test "or another bright one touches it" {
  shape = widening(300.0, 4.0)
  var sky = noise(1)
  sky.draw(shape)
  sky.draw(Shape { ..shape, start: each(126.0, 133.0, 145.0), high: each(200, 160) })
  expect shape.is_covered_by(only(sky.watch()))
}

test "or a brighter crackle does" {
  shape = widening(300.0, 4.0)
  var sky = noise(1)
  sky.draw(shape)
  sky.light((528, 530), (0, 200), power: 1000.0)
  expect shape.is_covered_by(only(sky.watch()))
}

test "a widening shape that peaks all at once, or climbs, is no burst" {
  shape = widening(each(10.0, 30.0, 300.0, 10_000.0), each(0.0, -2.0))
  expect shape.bursts(1, ceiling: each(255, F32.max_value())).is_empty()
}

test "nor is a flash that lingers at low frequencies" {
  shape = Shape { ..widening(each(10.0, 30.0, 300.0, 10_000.0), 0.0), rise: :sheer }
  expect shape.bursts(1, ceiling: each(255, F32.max_value())).is_empty()
}

test "nor are a few flashes in turn, though each is at lower frequencies than the last" {
  var sky = noise(each(1..6))
  for step in 0..3 {
    high = 200 - 50 * step
    sky.draw(Shape {
      ..widening(12.0, 0.0),
      widening: 0.0,
      start: 130.0 + F64(step),
      high,
      low: high - 49,
    })
  }

  expect sky.watch().is_empty()
}
