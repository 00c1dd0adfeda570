// Fast bursts that curve as real ones do, in normal noise and with the standard settings. There are
// 200 even channels. hosts/c/curves.c and slow_rows.c try many more seeds.

import random
import ../burstfinder { Burst, Finder }
import ../src/settings { Settings }
import ./sky { Sky, only }

// It runs from `high` MHz, where it peaks at `start` seconds, to the bottom of the band. It takes
// `slowness` times as long to fall as a usual one.
type Curve {
  peak: F64,
  start: F64,
  high: F64,
  band: (F64, F64) = (400.0, 45.0),
  masks_fm_band: Bool = false,
  slowness: F64 = 1.0,
  row_seconds: F64 = 0.25,
}

fn Curve.power(self, mhz: F64, seconds: F64) -> F64 {
  if mhz > @high { return 0.0 }
  middle = @start + @slowness * (mhz.pow(-0.84) - @high.pow(-0.84)) / 0.0084
  decays = (seconds - middle) / max(10.0.pow(7.71) / (mhz * 1e6).pow(0.95), 0.25)
  @peak * (if decays < 0.0 { -2.0 * decays * decays } else { -decays }).exp()
}

fn Curve.bursts(self) -> List<Burst> {
  frequencies = List.filled_by(200, at => @band.0 - (@band.0 - @band.1) * F64(at) / 199.0)
  masked = List
    .filled_by(200, at => Int(at))
    .filter(at => @masks_fm_band and 88.0 <= frequencies[at] <= 108.0)
  var finder = Finder.new(frequencies, masked, Settings.standard(@row_seconds, 0.01))
  var rng = random.new(1)
  sky = Sky {
    rows: List.filled_by(480, row => {
      frequencies.map(mhz => F32(100.0 + rng.normal() + @power(mhz, F64(row) * @row_seconds)))
    }),
  }

  bursts = sky.push_to(edit finder)
  bursts + finder.flush()
}

fn Curve.is_found(self) -> Bool {
  burst = only(@bursts())
  burst.high_frequency.is_near(@high, 2.0) and burst.low_frequency == @band.1
}

// Its high channels all peak within a row or two, so it matters where in a row it starts.
test "a curved burst is found however bright it is, and whenever it starts" {
  expect Curve {
    peak: each(100.0, 300.0, 1000.0),
    start: each(70.0, 70.1, 70.17),
    high: 400.0,
  }.is_found()
}

test "so is one that begins just above a mask" {
  (peak, start) = (each(10.0, 300.0, 10_000.0), each(70.05, 70.16))
  expect Curve { peak, start, high: 150.0, masks_fm_band: true }.is_found()
}

test "and one that only slows down in the lowest quarter of its channels" {
  (high, low) = each((220.0, 21.0), (870.0, 45.0))
  expect Curve { peak: each(300.0, 10_000.0), start: 70.15, high, band: (high, low) }.is_found()
}

test "a curve that peaks all at once, or climbs, is no burst" {
  (peak, slowness) = (each(10.0, 300.0, 10_000.0), each(0.0, -1.0))
  expect Curve { peak, start: 70.16, high: 400.0, slowness }.bursts().is_empty()
}

test "a curved burst is found when the rows come slowly, though its top may be left out" {
  (peak, start, row_seconds) = (each(40.0, 300.0), each(80.1, 80.4, 80.8), each(0.5, 1.0))
  burst = only(Curve { peak, start, high: 400.0, masks_fm_band: true, row_seconds }.bursts())
  expect burst.high_frequency >= 80.0 and burst.low_frequency == 45.0
}

test "so it is if the receiver's frequencies rise" {
  curve = Curve { peak: 40.0, start: 80.1, high: 400.0, band: (45.0, 400.0), row_seconds: 1.0 }
  expect only(Curve { ..curve, masks_fm_band: true }.bursts()).low_frequency == 45.0
}

test "slow rows don't make a burst of a curve that peaks all at once, or climbs" {
  (peak, slowness, row_seconds) = (each(40.0, 300.0), each(0.0, -1.0), each(0.5, 1.0))
  expect Curve { peak, start: 80.4, high: 400.0, slowness, row_seconds }.bursts().is_empty()
}
