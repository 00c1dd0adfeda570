// Long groups of fast bursts in normal noise, at an observatory's size and with the standard
// settings. There are four rows a second. hosts/c/flares.c tries more skies, and many more seeds.

import random
import ../burstfinder { Burst, Finder }
import ../src/settings { Settings }
import ./sky { Sky, only }

// In one channel, a burst peaks at `seconds`.
data Top { channel: Size, seconds: F64 }

// A sky, with the peaks that have to be found in it.
type Flare { sky: Sky, frequencies: List<F64>, named: List<Int> = [], tops: List<Top> = [] }

fn noise(row_count: Size, seed: Int) -> Sky {
  var rng = random.new(seed)
  Sky { rows: List.filled_by(row_count, _ => List.filled_by(200, _ => F32(100.0 + rng.normal()))) }
}

// Adds one burst. `power` takes a channel and the seconds since its peak there. Its first and last
// four channels aren't judged.
fn Flare.add(edit self, tops: [Top], power: fn(Size, F64) -> F64) {
  for top in tops {
    middle = (4.0 * top.seconds).to_int_clamped()
    for row in middle - 40..middle + 100 {
      @sky.rows[row][top.channel] += F32(power(top.channel, F64(row) / 4.0 - top.seconds))
    }
  }

  @tops.extend(tops[4..tops.size - 4])
}

// Each burst has its own brightness and highest frequency, and slows down and lingers as it falls.
fn curved(count: Int, seed: Int) -> Flare {
  frequencies = List.filled_by(200, channel => 400.0 - 355.0 * F64(channel) / 199.0)
  var flare = Flare {
    sky: noise(1800, seed),
    frequencies,
    named: List.filled_by(11, at => 164 + at),
  }

  var rng = random.new(seed)
  widths = frequencies.map(mhz => 102.3 / mhz.pow(0.95))
  for at in 0..count {
    start = 100.0 + 3.0 * F64(at) + rng.float()
    (high, peak) = (150.0 + 250.0 * rng.float(), 15.0 + 45.0 * rng.float())
    tops = List.filled_by(200, channel => {
      Top { channel, seconds: start + (frequencies[channel].pow(-0.84) - high.pow(-0.84)) / 0.0084 }
    })

    flare.add(tops[frequencies.count(mhz => mhz > high)..], (channel, since) => {
      x = since / widths[channel]
      peak * (if x < 0.0 { -2.0 * x * x } else { -x }).exp()
    })
  }

  flare.sky.light((0, 1800), (164, 175), power: 300.0)
  flare
}

// The bursts fall from 200 to 40 MHz, and take `delay` seconds over that.
fn straight(count: Int, spacing: F64, width: F64, seed: Int, delay: F64 = 4.0) -> Flare {
  frequencies = List.filled_by(200, channel => 220.0 - F64(channel))
  var flare = Flare { sky: noise(1800, seed), frequencies }
  for at in 0..count {
    start = 130.0 + spacing * F64(at)
    tops = List.filled_by(161, step => {
      Top { channel: 20 + step, seconds: start + delay * F64(step) / 160.0 }
    })

    flare.add(tops, (_, since) => 30.0 * (-since * since / (2.0 * width * width)).exp())
  }

  flare
}

fn Flare.watch(self) -> List<Burst> {
  var finder = Finder.new(@frequencies, @named, Settings.standard(0.25, 0.01))
  bursts = @sky.push_to(edit finder)
  bursts + finder.flush()
}

fn Flare.is_covered(self, transmitter: [Int] = []) -> Bool {
  bursts = @watch()
  rows = @tops.map(top => (4.0 * top.seconds).round().to_int_clamped())
  (first, last) = (rows[0], rows.max() else panic("a flare has a peak"))
  for at, top in @tops {
    if not bursts.any(burst => burst.area.has(rows[at], top.channel)) { return false }
  }

  bursts.all(burst => {
    first - 120 <= burst.area.first_row
      and burst.area.last_row <= last + 120
      and burst.masked_channels.map(channel => Int(channel)) == @named + transmitter
  })
}

test "a long group of curved bursts keeps its low end" { expect curved(100, 1).is_covered() }

test "a long group of like bursts doesn't vanish" { expect straight(50, 4.0, 1.0, 1).is_covered() }

test "nor does a short one on a faint continuum" {
  var flare = straight(10, 4.0, 1.0, 1)
  flare.sky.light((480, 1800), (20, 181), power: 10.0)
  expect flare.is_covered()
}

test "a group that crosses a transmitter lists just that" {
  var flare = straight(50, 4.0, 1.0, 1)
  flare.sky.light((480, 1800), (80, 85), power: 50.0)
  expect flare.is_covered([80, 81, 82, 83, 84])
}

test "a group whose bursts only just touch lists no sunlit channel" {
  expect straight(60, 3.0, 0.5, each(1..5)).is_covered()
}

// Makes the bursts a hundred times as bright, and leaves the noise as it was.
fn Flare.brighten(edit self, seed: Int) {
  quiet = noise(@sky.rows.size, seed)
  for row, readings in quiet.rows {
    for channel, reading in readings {
      @sky.rows[row][channel] += 99.0 * (@sky.rows[row][channel] - reading)
    }
  }
}

test "nor does a very bright one, though its heap slopes steeply" {
  var flare = curved(100, 1)
  flare.brighten(1)
  expect flare.is_covered()
}

test "nor one that's as narrow as a transmitter, on a receiver with many channels" {
  var flare = straight(50, 4.0, 1.0, 1)
  flare.frequencies = List.filled_by(1800, channel => 220.0 - F64(channel) / 10.0)
  for edit row in flare.sky.rows { row.append(List.filled(80, copy row[..20]).join([])) }
  expect flare.is_covered()
}

test "a transmitter doesn't stretch a group, though it goes off too soon to be found still" {
  var flare = straight(20, 4.0, 1.0, 1)
  flare.sky.light((300, 1100), (80, 85), power: 15.0)
  expect flare.is_covered([80, 81, 82, 83, 84])
}

test "a glow that flickers around the threshold has no channel listed, whenever it came on" {
  var flare = straight(10, 4.0, 1.0, each(1..3))
  flare.sky.light((each(490, 600), 1800), (0, 200), power: each(3.5, 4.5))
  expect flare.is_covered()
}

test "a group keeps its rate, though a continuum comes on during it or the stream ends" {
  var flare = straight(50, 4.0, 1.0, 1)
  if each(true, false) {
    flare.sky.light((800, 1800), (0, 200), power: 15.0)
  } else {
    flare.sky.rows.truncate(1000)
  }

  expect only(flare.watch()).drift_rate.is_near(-40.0, 2.0)
}

test "a speck beyond the FM band doesn't stretch a group that ended long before" {
  var flare = curved(20, 10)
  flare.sky.light((810, 811), (176, 177))
  expect flare.is_covered()
}

test "a narrow transmitter that's only on for a while under a group is listed" {
  var flare = straight(3, 4.0, 1.0, 1)
  flare.sky.light((500, 740), (80, 82), power: 50.0)
  expect flare.is_covered([80, 81])
}

test "a band that pulses all at once is no burst, and nor are pulses that rise" {
  expect straight(50, 4.0, 1.0, 1, delay: each(0.0, -4.0)).watch().is_empty()
}
