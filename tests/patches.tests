// Slow bursts that brighten and fade as they fall, in noiseless skies where the noise is taken to
// be 1. Channel c is at 220 - c MHz, and there are four rows a second. hosts/c/patches.c tries
// noisy skies.

import math { tau }
import ../burstfinder { Burst, Finder }
import ../src/settings { Settings }
import ../src/track { Track }
import ./sky { Sky, only }

fn dark() -> Sky { Sky { rows: List.filled(2400, List.filled(200, F32(100))) } }

// Adds power to each channel from `high` MHz down to `low`. `power` takes MHz and seconds.
fn Sky.add(edit self, high: Int, low: Int, power: fn(F64, F64) -> F64) {
  for mhz in low..=high {
    for row in 0..@rows.size {
      @rows[row][220 - mhz] += F32(power(F64(mhz), F64(row) / 4.0))
    }
  }
}

fn bell(deviations: F64) -> F64 { (-deviations * deviations / 2.0).exp() }

// The time at which the slow burst's middle passes a frequency.
fn middle_at(mhz: F64) -> F64 { 130.0 + 300.0 * (160.0 / mhz).ln() }

// It falls from 160 to 50 MHz. At a depth of 0.4, its patches are up to 11 times as bright as the
// faint parts between them.
fn slow_burst(peak: F64, width: F64, depth: F64 = 0.4) -> Sky {
  var sky = dark()
  sky.add(160, 50, (mhz, seconds) => {
    waves = [5.0, 9.0, 17.0].sum(period => (tau * seconds / period).sin())
    peak * (depth * waves).exp() * bell((seconds - middle_at(mhz)) / width)
  })

  sky
}

// The receiver may have its frequencies, and each row, the other way round.
fn Sky.watch(self, is_reversed: Bool = false) -> Burst {
  frequencies =
    List.filled_by(200, at => if is_reversed { 21.0 + F64(at) } else { 220.0 - F64(at) })
  var finder = Finder.new(frequencies, [], Settings.standard(0.25, 1.0))
  rows = @rows.map(row => if is_reversed { row.reversed() } else { row })
  bursts = Sky { rows }.push_to(edit finder)
  only(bursts + finder.flush())
}

fn Track.follows_slow_burst(self, width: F64) -> Bool {
  near = @points.count(point => point.seconds.is_near(middle_at(point.frequency), 1.5 * width))
  @points.size * 4 >= 111 * 3 and near * 10 >= @points.size * 9 and @rate.is_near(-0.329, 0.049)
}

test "a slow burst that pulses has one track, and takes its rate" {
  (peak, width) = each((40.0, 7.5), (300.0, 15.0))
  burst = slow_burst(peak, width).watch(each(false, true))
  expect burst.tracks.size == 1 and burst.tracks[0].follows_slow_burst(width)
  expect burst.drift_rate == burst.tracks[0].rate
}

test "a patch may hold its peak" {
  expect slow_burst(40.0, 7.5).watch().peak is some(peak) and peak.strength > 100.0
}

// Adds a fast burst that passes 140 MHz when the slow one does.
fn Sky.add_fast(edit self, high: Int, low: Int) {
  @add(high, low, (mhz, seconds) => {
    600.0 * bell((seconds - middle_at(140.0) - (140.0 - mhz) / 20.0) / 0.5)
  })
}

test "a short fast burst that's wholly within a slow one's light is a patch" {
  var sky = slow_burst(300.0, 15.0, depth: each(0.0, 0.4))
  sky.add_fast(155, 126)
  burst = sky.watch()
  expect burst.tracks.size == 1 and burst.tracks[0].follows_slow_burst(15.0)
  expect burst.drift_rate == burst.tracks[0].rate
}

test "it keeps its track if it also shows in six channels outside that light" {
  var sky = slow_burst(300.0, 15.0, depth: each(0.0, 0.4))
  sky.add_fast(166, 126)
  tracks = sky.watch().tracks
  expect tracks.size == 2
    and tracks[0].follows_slow_burst(15.0)
    and tracks[1].rate.is_near(-20.0, 3.0)
}

test "the bursts of a group keep their tracks, though each begins lower than the last" {
  var sky = dark()
  for at in 0..30 {
    high = 200 - 3 * at
    sky.add(high, high - 30, (mhz, seconds) => {
      30.0 * bell(seconds - 130.0 - 4.0 * F64(at) - (F64(high) - mhz) / 10.0)
    })
  }

  // Their heap has a track too, at the pace that they step down.
  tracks = sky.watch().tracks
  expect tracks.count(track => track.rate.is_near(-10.0, 1.5)) == 30
  expect tracks.size == 31 and tracks.any(track => track.rate.is_near(-0.75, 0.1))
}
