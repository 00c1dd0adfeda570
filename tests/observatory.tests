// Noiseless skies at an observatory's size, with the standard settings. Channel c is at 220 - c
// MHz, and there are four rows a second.

import ../burstfinder { Burst, Finder }
import ../src/area { Area }
import ../src/settings { Settings }
import ./sky { Sky, only }

fn ten_minutes() -> Sky { Sky { rows: List.filled(2400, List.filled(200, F32(100))) } }

// Here a range includes both of its ends.
fn Sky.block(edit self, rows: (Int, Int), channels: (Int, Int)) {
  @light((rows.0, rows.1 + 1), (channels.0, channels.1 + 1), power: 30.0)
}

fn Sky.slow_sweep(edit self, first_channel: Int = 60, last_channel: Int = 159) {
  for channel in first_channel..=last_channel {
    row = 400 + 10 * (channel - 60)
    @block((row, row + 29), (channel, channel))
  }
}

fn Sky.fast_sweep(edit self, first_row: Int, first_channel: Int, dwell: Int = 8) {
  for channel in first_channel..=179 {
    row = first_row + (channel - first_channel) / 10
    @block((row, row + dwell - 1), (channel, channel))
  }
}

fn fm_band() -> List<Int> { List.filled_by(21, at => 112 + at) }

fn Sky.watch(self, always_masked: [Int]) -> List<Burst> {
  frequencies = List.filled_by(200, channel => 220.0 - F64(channel))
  var finder = Finder.new(frequencies, always_masked, Settings.standard(0.25, 1.0))
  bursts = @push_to(edit finder)
  bursts + finder.flush()
}

fn area(rows: (Size, Size), channels: (Size, Size)) -> Area {
  Area { first_row: rows.0, last_row: rows.1, first_channel: channels.0, last_channel: channels.1 }
}

test "a speck beyond the band doesn't split the slow burst that's behind it" {
  var sky = ten_minutes()
  sky.slow_sweep()
  sky.block((1000, 1000), (133, 133))
  burst = only(sky.watch(fm_band()))
  expect burst.area == area((400, 1419), (60, 159)) and burst.drift_rate.is_near(-0.4, 0.02)
  expect burst.masked_channels.map(channel => Int(channel)) == fm_band()
}

test "nor does a fast burst" {
  var sky = ten_minutes()
  sky.slow_sweep()
  sky.fast_sweep(1000, 20)
  bursts = sky.watch(fm_band())
  expect bursts.map(burst => burst.area)
    == [area((1000, 1022), (20, 179)), area((400, 1419), (60, 159))]
  expect bursts[1].drift_rate.is_near(-0.4, 0.04)
}

test "a slow burst needs three channels above the band to keep them" {
  (first, kept_from) = each((109, 109), (110, 133), (111, 133))
  var sky = ten_minutes()
  sky.slow_sweep(first_channel: first)
  expect only(sky.watch(fm_band())).area.first_channel == kept_from
}

test "a fast burst stays apart from a slow one that has ended, behind the band or beyond it" {
  var sky = ten_minutes()
  sky.slow_sweep(last_channel: each(120, 134, 159))
  sky.fast_sweep(1450, 20)
  expect sky.watch(fm_band()).map(burst => Int(burst.area.first_row)).sorted() == [400, 1450]
}

test "two fast bursts that cross the band stay apart" {
  var sky = ten_minutes()
  sky.fast_sweep(400, 20)
  sky.fast_sweep(440, 20)
  expect sky.watch(fm_band()).map(burst => burst.area)
    == [area((400, 422), (20, 179)), area((440, 462), (20, 179))]
}

test "a burst that dies behind the band isn't cut short" {
  var sky = ten_minutes()
  sky.slow_sweep(last_channel: 120)
  burst = only(sky.watch(fm_band()))
  expect burst.area == area((400, 939), (60, 111)) and not burst.is_cut_short
}

test "two fast bursts that touch are one, though the earlier begins at a lower frequency" {
  (first_channel, dwell) = each((80, 8), (100, 12))
  var sky = ten_minutes()
  sky.fast_sweep(400, first_channel, dwell)
  sky.fast_sweep(404, 20)
  burst = only(sky.watch([]))
  expect burst.area == area((400, 426), (20, 179)) and -50.0 <= burst.drift_rate <= -30.0
}

test "two blocks in a staircase aren't a burst, since neither slides" {
  var sky = ten_minutes()
  sky.block((400, 411), (20, 99))
  sky.block((406, 417), (100, 179))
  expect sky.watch([]).is_empty()
}

test "spikes that happen to lie along a slope aren't a burst" {
  var sky = ten_minutes()
  for (row, channel) in [
    (400, 50),
    (402, 53),
    (403, 55),
    (406, 56),
    (408, 59),
    (409, 61),
    (412, 62),
  ] {
    sky.block((row, row), (channel, channel))
  }

  expect sky.watch([]).is_empty()
}

// It stays on to the end.
fn Sky.switch_on(edit self, first_row: Int, channels: (Int, Int)) {
  @block((first_row, @rows.size - 1), channels)
}

// Adds a burst from `first_channel` on, which lights each channel until just after the next.
fn Sky.arrive(edit self, first_channel: Int, rows: [Int]) {
  for step in 0..rows.size - 1 {
    @block((rows[step], rows[step + 1] + 19), (first_channel + step, first_channel + step))
  }
}

test "a burst that slows down isn't cut in two by a transmitter that it crossed" {
  var sky = ten_minutes()
  sky.arrive(60, List.filled_by(101, step => 300 + 2 * step + step.pow(3) / 550))
  sky.switch_on(290, (70, 70))
  burst = only(sky.watch([]))
  expect burst.area == area((300, 2337), (60, 159)) and not burst.is_cut_short
  expect burst.masked_channels == [70]
}

test "nor is one that falls between two transmitters, which a fast burst has joined" {
  var sky = ten_minutes()
  sky.slow_sweep()
  sky.switch_on(380, (70, 70))
  sky.switch_on(380, (170, 170))
  sky.fast_sweep(500, 20)
  burst = only(sky.watch([]))
  expect burst.area == area((400, 1419), (20, 179)) and not burst.is_cut_short
  expect burst.masked_channels == [70, 170]
}

test "nor is one that's behind the band when a transmitter beside that is given up on" {
  var sky = ten_minutes()
  sky.arrive(100, List.filled_by(42, step => 300 + 45 * step))
  sky.switch_on(290, (108, 108))
  expect only(sky.watch(fm_band())).area == area((300, 2164), (100, 140))
}

test "a wide transmitter is listed, though it was given up on while the burst was behind the band" {
  var sky = ten_minutes()
  sky.arrive(90, List.filled_by(52, step => 300 + 30 * step))
  sky.switch_on(290, (96, 100))
  expect only(sky.watch(fm_band())).masked_channels.map(channel => Int(channel))
    == [96, 97, 98, 99, 100] + fm_band()
}

test "a burst that outlasts a jump in gain isn't stretched over the whole band" {
  var sky = ten_minutes()
  sky.slow_sweep()
  sky.switch_on(390, (0, 199))
  burst = only(sky.watch([]))
  expect burst.area.first_channel >= 60 and burst.area.last_channel == 159
}

test "a slow burst isn't lost when the gain jumps just before its end" {
  var sky = ten_minutes()
  sky.slow_sweep()
  sky.switch_on(1400, (0, 199))
  burst = only(sky.watch([]))
  expect burst.area == area((400, 1389), (60, 156)) and burst.drift_rate.is_near(-0.4, 0.02)
  expect burst.is_cut_short and burst.masked_channels.is_empty()
}

test "nor is a fast one that a continuum follows, over all of its channels or some" {
  var sky = ten_minutes()
  sky.fast_sweep(400, 20)
  sky.switch_on(424, (each(0, 100), 199))
  burst = only(sky.watch([]))
  expect burst.area == area((400, 420), (20, 159)) and burst.drift_rate.is_near(-40.0, 4.0)
}

test "a spark of three or four rows doesn't widen the burst that it touches" {
  var sky = ten_minutes()
  sky.fast_sweep(400, 20)
  sky.block((408, each(410, 411)), (0, 199))
  expect only(sky.watch([])).area == area((400, 422), (20, 179))
}

// It adds a third as much as a burst does, and stays on for five minutes.
fn Sky.glow(edit self, first_row: Int, channels: (Int, Int)) {
  @light((first_row, first_row + 1200), (channels.0, channels.1 + 1), power: 10.0)
}

test "a burst isn't lost to a continuum that began before it, or during it" {
  var sky = ten_minutes()
  sky.fast_sweep(400, 20)
  sky.glow(each(300, 412), (each(0, 20), 179))
  burst = only(sky.watch([]))
  expect burst.area.first_channel == 20 and burst.area.last_channel == 179
  expect burst.area.first_row == 400 and burst.area.last_row == 422
  expect burst.drift_rate.is_near(-40.0, 6.0) and burst.masked_channels.is_empty()
  expect not burst.is_cut_short
}

test "nor to one in its wake" {
  var sky = ten_minutes()
  sky.slow_sweep()
  for channel in 60..=159 { sky.glow(415 + 10 * (channel - 60), (channel, channel)) }
  burst = only(sky.watch([]))
  expect burst.area == area((400, 1419), (60, 159)) and burst.masked_channels.is_empty()
}

test "nor is a slow one cut in two, though the continuum stands still under it" {
  var sky = ten_minutes()
  sky.slow_sweep()
  sky.glow(300, (0, 199))
  expect only(sky.watch(each(List<Int>(), fm_band()))).area == area((400, 1419), (60, 159))
}

test "nor if the continuum ends while the burst is behind the band" {
  var sky = ten_minutes()
  sky.slow_sweep()
  sky.light((300, 1000), (0, 200), power: 10.0)
  expect only(sky.watch(fm_band())).area == area((400, 1419), (60, 159))
}

test "a group of bursts on a continuum lists no channel on its account" {
  var sky = ten_minutes()
  for row in [400, 409, 418] { sky.fast_sweep(row, 20) }
  sky.glow(300, (0, 199))
  burst = only(sky.watch([]))
  expect burst.area == area((400, 440), (20, 179)) and burst.masked_channels.is_empty()
}

test "a burst isn't lost to a fading continuum that the background has learned" {
  var sky = ten_minutes()
  for row in 300..2400 {
    sky.light((row, row + 1), (0, 200), power: F32(80.0 * 0.5.pow(F64(row - 300) / 140.0)))
  }

  // The continuum adds about 12 by then, and has just been found to stand still.
  sky.fast_sweep(680, 20)
  expect only(sky.watch([])).area == area((680, 702), (20, 179))
}

test "a transmitter that comes on as a burst leaves it, or later, is listed in full" {
  var sky = ten_minutes()
  sky.slow_sweep()
  last = each(84, 89)
  sky.switch_on(each(650, 890), (80, last))
  burst = only(sky.watch([]))
  expect burst.area == area((400, 1419), (60, 159))
  expect burst.masked_channels == List.filled_by(last - 79, at => Size(80 + at))
}

fn listed(burst: Burst) -> List<Int> { burst.masked_channels.map(channel => Int(channel)) }

test "light on twenty channels is a transmitter, and on more it's a continuum" {
  (width, count) = each((20, 20), (21, 0))
  var sky = ten_minutes()
  sky.slow_sweep()
  sky.light((each(300, 1000), 2400), (80, 80 + width), power: 10.0)
  expect listed(only(sky.watch([]))) == List.filled_by(count, at => 80 + at)
}

test "a transmitter that's too wide to be masked is listed, though it has been learned" {
  var sky = ten_minutes()
  sky.fast_sweep(1500, 20)
  sky.switch_on(each(0, 300), (80, 95))
  expect listed(only(sky.watch([]))) == List.filled_by(16, at => 80 + at)
}

test "so is one on top of a continuum" {
  var sky = ten_minutes()
  sky.slow_sweep()
  sky.glow(300, (0, 199))
  sky.switch_on(890, (80, 84))
  expect listed(only(sky.watch([]))) == [80, 81, 82, 83, 84]
}

test "one that's off before the cutout begins, or comes on after it ends, isn't" {
  var sky = ten_minutes()
  sky.fast_sweep(1500, 20)
  sky.light(each((300, 1460), (1523, 2400)), (80, 96), power: 10.0)
  expect listed(only(sky.watch([]))).is_empty()
}

test "a burst is still reported if under `min_channels` of its channels are left unlisted" {
  var sky = ten_minutes()
  sky.arrive(60, List.filled_by(9, step => 300 + 100 * step))
  sky.switch_on(740, (58, 62))
  burst = only(sky.watch([]))
  expect burst.area.channel_count() == 8 and listed(burst) == [60, 61, 62]
}

test "a slow burst comes out whole from behind a brighter continuum that doesn't stay on" {
  var sky = ten_minutes()
  sky.slow_sweep()
  sky.light((560, 1000), (80, 110), power: 50.0)
  burst = only(sky.watch([]))
  expect burst.area == area((400, 1419), (60, 159))
  expect listed(burst) == List.filled_by(30, at => 80 + at)
}

test "the last few channels beside a learned continuum aren't taken for dead ones" {
  var sky = ten_minutes()
  sky.fast_sweep(1200, 2)
  sky.glow(300, (8, 199))
  expect listed(only(sky.watch([]))).is_empty()
}
