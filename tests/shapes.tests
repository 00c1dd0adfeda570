// Smooth shapes in normal noise, at an observatory's size and with the standard settings. Channel c
// is at 220 - c MHz, and there are four rows a second. hosts/c/shapes.c tries many more seeds.

import random
import ../burstfinder { Burst, Finder }
import ../src/settings { Settings }
import ./sky { Sky, only }

// It peaks at `high` MHz at 130 s, and at `low` MHz `delay` seconds later.
type Shape { peak: F64, delay: F64, width: F64, high: Int = 200, low: Int = 40 }

fn Shape.power(self, mhz: Int, seconds: F64) -> F64 {
  x = F64(@high - mhz) / F64(@high - @low)
  widths = (seconds - 130.0 - @delay * x) / @width
  @peak * (-widths * widths / 2.0).exp()
}

fn noise(seed: Int) -> Sky {
  var rng = random.new(seed)
  Sky { rows: List.filled_by(900, _ => List.filled_by(200, _ => F32(100.0 + rng.normal()))) }
}

fn Sky.draw(edit self, shape: Shape) {
  for row in 0..@rows.size {
    for mhz in shape.low..=shape.high {
      @rows[row][220 - mhz] += F32(shape.power(mhz, F64(row) / 4.0))
    }
  }
}

fn Sky.watch(self) -> List<Burst> {
  frequencies = List.filled_by(200, channel => 220.0 - F64(channel))
  var finder = Finder.new(frequencies, [], Settings.standard(0.25, 0.01))
  bursts = @push_to(edit finder)
  bursts + finder.flush()
}

fn Shape.bursts(self, seed: Int) -> List<Burst> {
  var sky = noise(seed)
  sky.draw(self)
  sky.watch()
}

test "a broad, straight burst gets its rate" {
  (width, peak) = each((2.0, 6.0), (4.0, 10.0), (4.0, 50.0))
  burst = only(Shape { peak, delay: 4.0, width }.bursts(each(1..4)))
  expect burst.drift_rate.is_near(-40.0, 6.0)
}

test "so does one at low frequencies" {
  burst = only(Shape { peak: 10.0, delay: 5.9, width: 4.0, high: 80, low: 21 }.bursts(each(1..4)))
  expect burst.drift_rate.is_near(-10.0, 1.5)
}

test "so does a faint, fast one, whose frayed edges seem to jump" {
  burst = only(Shape { peak: 6.0, delay: 1.2, width: 0.5 }.bursts(each(12..16)))
  expect burst.drift_rate.is_near(-133.0, 20.0)
}
