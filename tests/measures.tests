// Measures bursts in noiseless skies, where the noise is taken to be 1. Channel c is at 220 - c
// MHz, and there are four rows a second. hosts/c/tracks.c tries noisy skies.

import ../burstfinder { Burst, Finder }
import ../src/area { Area }
import ../src/gauge { Peak }
import ../src/settings { Settings }
import ../src/track { Point, Track }
import ./sky { Sky, only }

fn dark() -> Sky { Sky { rows: List.filled(1800, List.filled(200, F32(100))) } }

// Adds a burst that peaks at 30 in each of channels 20 to 179, in row 400 + channel.
fn Sky.slope(edit self) {
  for channel in 20..=179 {
    for at, power in [10.0, 20.0, 30.0, 20.0, 10.0] {
      @rows[398 + channel + at][channel] += F32(power)
    }
  }
}

fn one_slope() -> Sky {
  var sky = dark()
  sky.slope()
  sky
}

// The receiver may have its frequencies, and each row, the other way round.
fn Sky.watch(self, is_reversed: Bool = false, named: [Int] = []) -> List<Burst> {
  frequencies = List.filled_by(200, at => 220.0 - F64(channel_on(is_reversed, at)))
  var finder = Finder.new(frequencies, named, Settings.standard(0.25, 1.0))
  rows = @rows.map(row => if is_reversed { row.reversed() } else { row })
  bursts = Sky { rows }.push_to(edit finder)
  bursts + finder.flush()
}

fn channel_on(is_reversed: Bool, channel: Int) -> Size {
  if is_reversed { 199 - channel } else { channel }
}

test "a burst has the level and noise of each of its channels" {
  burst = only(one_slope().watch(each(false, true)))
  expect burst.area == Area { first_row: 418, last_row: 581, first_channel: 20, last_channel: 179 }
  expect burst.levels == List.filled(160, 100.0) and burst.noises == List.filled(160, 1.0)
}

test "they're in the cutout's order, and from before the burst began" {
  var sky = one_slope()
  for channel in 0..200 {
    sky.light((0, 1800), (channel, channel + 1), F32(channel) / 8.0)
  }

  sky.light((418, 1800), (0, 200), -2.0)
  expect only(sky.watch()).levels == List.filled_by(160, at => 100.0 + F64(20 + at) / 8.0)
}

fn peak_at(row: Size, channel: Size, strength: F64, is_reversed: Bool = false) -> Peak {
  Peak { row, channel: channel_on(is_reversed, channel), frequency: 220.0 - F64(channel), strength }
}

test "a tie for the peak goes to the earliest row, and then the highest frequency" {
  is_reversed = each(false, true)
  var sky = one_slope()
  expect only(sky.watch(is_reversed)).peak == peak_at(420, 20, 30.0, is_reversed)

  for (row, channel) in [(500, 100), (500, 101), (501, 99)] { sky.rows[row][channel] = 132 }
  expect only(sky.watch(is_reversed)).peak == peak_at(500, 100, 32.0, is_reversed)
}

test "a reading that's a third stronger than the rest is the peak" {
  is_reversed = each(false, true)
  var sky = one_slope()
  sky.rows[490][90] += 10
  expect only(sky.watch(is_reversed)).peak == peak_at(490, 90, 40.0, is_reversed)
}

test "a spike isn't, on the burst or beside it, and nor is a bright pair" {
  var sky = one_slope()
  row = each(487, 489, 490)
  (power, count) = each((F32(35), 1), (F32(200), 1), (F32(200), 2))
  sky.light((row, row + count), (90, 91), power)
  expect only(sky.watch()).peak == peak_at(420, 20, 30.0)
}

test "nor is a reading in a listed channel" {
  var sky = one_slope()
  sky.light((400, 500), (88, 93), 5.0)
  expect only(sky.watch(named: [88, 89, 90, 91, 92])).peak == peak_at(420, 20, 30.0)
}

test "nor is a separate burst in the rectangle" {
  var sky = one_slope()
  for step in 0..40 {
    sky.light((520 + step / 4, 526 + step / 4), (30 + step, 31 + step), 90.0)
  }

  expect sky.watch().map(burst => burst.peak) == [peak_at(520, 30, 90.0), peak_at(420, 20, 30.0)]
}

test "a burst that lights each channel for one row isn't taken for spikes" {
  var sky = dark()
  pace = each(1, 3)
  for step in 0..100 { sky.rows[400 + pace * step][20 + step] += 30 }
  expect only(sky.watch()).peak == peak_at(400, 20, 30.0)
}

test "a crackle or a spark isn't the peak, however faint it is" {
  var sky = one_slope()
  sky.light((490, 490 + each(1..=4)), (0, each(120, 200)), each(F32(6), 200))
  expect only(sky.watch()).peak == peak_at(420, 20, 30.0)
}

test "nor is one on top of a continuum that lights the whole band" {
  var sky = one_slope()
  sky.light((300, 1800), (0, 200), 10.0)
  sky.light((490, 490 + each(1..=4)), (0, 200), 200.0)
  expect only(sky.watch()).peak == peak_at(420, 20, 40.0)
}

test "a spike beside a crackle doesn't let either pass for the peak" {
  var sky = one_slope()
  sky.light((490, 490 + each(1, 2)), (0, 200), 100.0)
  sky.rows[each(488, 489, 492)][90] += each(F32(80), 400)
  expect only(sky.watch()).peak == peak_at(420, 20, 30.0)
}

test "a crackle only hides the channels that it crosses" {
  var sky = one_slope()
  sky.rows[560][160] += 2
  sky.light((560, 561), (0, 150), 200.0)
  expect only(sky.watch()).peak == peak_at(560, 160, 32.0)
}

fn only_track(burst: Burst) -> Track {
  [track] = burst.tracks else panic("expected one track, and found {burst.tracks.size}")
  track
}

test "a track has a point in each channel, and a lone burst takes its rate" {
  (is_reversed, extra) = (each(false, true), each(0.0, 10.0))
  var sky = one_slope()
  sky.rows[490][90] += F32(extra)
  burst = only(sky.watch(is_reversed))
  track = only_track(burst)
  expect track.points.size == 160
  for at, point in track.points {
    wanted = peak_at(420 + at, 20 + at, if at == 70 { 30.0 + extra } else { 30.0 }, is_reversed)
    Point { row, channel, frequency, strength, seconds } = point
    expect Peak { row, channel, frequency, strength } == wanted
    expect seconds.is_near(F64(row) / 4.0, 0.01)
  }

  expect track.rate.is_near(-4.0, 0.01) and burst.drift_rate == track.rate
  expect [120.0, 41.0].all(mhz => track.rate_at(mhz) is some(rate) and rate.is_near(-4.0, 0.01))
  expect [201.0, 40.0, F64.nan()].all(mhz => track.rate_at(mhz) is none)
}

// Adds a bell curve to each of some channels. `row_in` takes a channel, and gives its peak's row.
fn Sky.bell(
  edit self,
  channels: (Int, Int),
  deviation: F64,
  power: fn(Int) -> F64,
  row_in: fn(F64) -> F64,
) {
  for channel in channels.0..=channels.1 {
    for row in 300..1800 {
      away = (F64(row) - row_in(F64(channel))) / deviation
      if away.abs() < 7.0 {
        @rows[row][channel] += F32(power(channel) * (-away * away / 2.0).exp())
      }
    }
  }
}

test "a lone burst takes its track's rate however it curves, and though its brightness jumps" {
  var sky = dark()
  power = each(1.0, 2.0, 3.0)
  sky.bell(
    (20, 179),
    4.0,
    channel => if channel < 90 { 30.0 } else { 60.0 },
    channel => { 400.0 + channel / 10.0 + 60.0 * (channel / 179.0).pow(power) },
  )

  burst = only(sky.watch())
  expect only_track(burst).points.size == 160 and burst.drift_rate == only_track(burst).rate
}

test "one that bends sharply still has one track" {
  var sky = dark()
  sky.bell((20, 179), 4.0, _ => 30.0, channel => 400.0 + channel / 4.0 + max(channel - 100.0, 0.0))
  expect only_track(only(sky.watch())).points.size >= 150
}

test "a thin, slow burst's tops aren't taken for spikes" {
  var sky = dark()
  sky.bell((20, 119), 1.0, _ => 10_000.0, channel => 400.0 + 5.0 * channel)
  burst = only(sky.watch())
  expect only_track(burst).points.size == 100 and burst.peak == peak_at(500, 20, 10_000.0)
}

test "a slow burst that has no track keeps its rate, though a fast one that crosses it has" {
  var sky = dark()
  sky.bell((60, 74), 32.0, _ => 30.0, channel => 10.0 * channel)
  sky.bell((20, 179), 2.0, _ => 30.0, channel => 670.0 + channel / 10.0)
  burst = only(sky.watch())
  expect only_track(burst).rate.is_near(-40.0, 1.0) and burst.drift_rate > -1.0
}

test "a track has no point where a spark hides the peak, and goes on beyond that" {
  var sky = one_slope()
  sky.light((490, 494), (0, 200), 200.0)
  points = only_track(only(sky.watch())).points
  expect points.size >= 152
    and points.all(point => point.strength == 30.0 and point.row == 400 + point.channel)
}

test "a group that's cut short has each of its bursts' tracks in one part or the other" {
  var sky = dark()
  for at in 0..40 {
    sky.bell((20, 179), 4.0, _ => 30.0, channel => 400.0 + 16.0 * F64(at) + channel / 10.0)
  }

  frequencies = List.filled_by(200, at => 220.0 - F64(at))
  var finder =
    Finder.new(frequencies, [], Settings { ..Settings.standard(0.25, 1.0), max_burst_rows: 400 })
  bursts = sky.push_to(edit finder)
  tracks = bursts.flat_map(burst => burst.tracks)
  expect bursts.size == 2 and 40 <= tracks.size <= 41
  expect tracks.all(track => track.rate.is_near(-40.0, 2.0))
    and tracks.sum(track => track.points.size) >= 39 * 160
}
