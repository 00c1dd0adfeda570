// Draws slow bursts that cross a mask, and whatever else may be going on at the time.

import random
import ../burstfinder { Burst, Finder }
import ../src/area { Area }
import ../src/settings { Settings }
import ./sky { Sky, brisk, channel_count, frequencies }

type Pace = Int where 2 <= it <= 7
type Offset = Int where 0 <= it <= 12
type Percent = Int where 0 <= it <= 100

// A burst that falls through channels 4 to 43, and a mask that leaves it 3 channels or more on each
// side.
type Scene { pace: Pace, channels_before: Offset, extra_width: Offset, is_rising: Bool }

const first_row = 60

fn Scene.first_masked(self) -> Int { 7 + @channels_before }

fn Scene.first_beyond(self) -> Int { @first_masked() + 10 + @extra_width }

fn Scene.dwell(self) -> Int { 2 * @pace }

fn Scene.arrival(self, channel: Int) -> Int { first_row + (channel - 4) * @pace }

fn Scene.last_row(self) -> Int { @arrival(43) + @dwell() - 1 }

// A row at which the burst is out of sight.
fn Scene.hidden_row(self, when: Percent) -> Int {
  gone = @arrival(@first_masked() - 1) + @dwell()
  gone + (@arrival(@first_beyond()) - 1 - gone) * when / 100
}

fn Scene.sky(self, row_count: Size) -> Sky {
  var sky = Sky.quiet(row_count)
  sky.sweep(first_row, F64(@pace), @dwell())
  sky
}

// Returns the areas that are reported, with channel 0 as the highest frequency.
fn Scene.areas_in(self, sky: Sky) -> List<Area> {
  masked = List.filled_by(@first_beyond() - @first_masked(), at => @first_masked() + at)
  if not @is_rising { return watch(sky, frequencies(), masked) }

  top = channel_count - 1
  mirrored = Sky { rows: sky.rows.map(row => row.reversed()) }
  watch(mirrored, frequencies().reversed(), masked.map(channel => top - channel)).map(area => {
    Area { ..area, first_channel: top - area.last_channel, last_channel: top - area.first_channel }
  })
}

fn watch(sky: Sky, mhz: [F64], masked: [Int]) -> List<Area> {
  var finder = Finder.new(mhz, masked, Settings { ..brisk, max_burst_rows: 800 })
  bursts = sky.push_to(edit finder)
  (bursts + finder.flush()).map(burst => burst.area)
}

fn Scene.is_whole_in(self, sky: Sky) -> Bool {
  @areas_in(sky).count(area => area.has(first_row, 4) and area.has(@last_row(), 43)) == 1
}

// Each says when it begins, and how far beyond the mask.
type Clutter =
  | speck(Percent, Offset)
  | crackle(Percent, Offset)
  | transmitter(Percent, Offset, Percent)
  | fast_burst(Percent)

type Clutters = List<Clutter> where it.size <= 3

fn Scene.is_whole_despite(self, clutters: [Clutter]) -> Bool {
  var sky = @sky(420)
  far = @first_beyond()
  for clutter in clutters {
    match clutter {
      :speck(when, beyond) => {
        (row, channel) = (@hidden_row(when), far + beyond / 2)
        sky.light((row, row + 1), (channel, channel + 1))
      }
      :crackle(when, width) => {
        row = @hidden_row(when)
        sky.light((row, row + 2), (far, min(far + 1 + width, channel_count)))
      }
      :transmitter(when, beyond, rows) => {
        (row, channel) = (@hidden_row(when), far + beyond % 2)
        sky.transmit((row, row + rows), (channel, channel + 1))
      }
      :fast_burst(when) => sky.sweep(@hidden_row(when), 0.2, dwell: 3)
    }
  }

  @is_whole_in(sky)
}

test "a burst comes back whole, whatever lights the far side while it's hidden" (
  scene: Scene,
  clutters: Clutters,
) {
  expect scene.is_whole_despite(clutters)
}

fn scene_of(pace: Pace, channels_before: Offset, extra_width: Offset) -> Scene {
  Scene { pace, channels_before, extra_width, is_rising: each(false, true) }
}

test "a jumble that has a burst's pace by chance doesn't end the wait before it's due" {
  expect scene_of(2, 12, 7).is_whole_despite([:crackle(84, 5), :fast_burst(46)])
  expect scene_of(3, 5, 12)
    .is_whole_despite([:transmitter(23, 5, 46), :transmitter(29, 2, 31), :crackle(76, 5)])
  expect scene_of(2, 12, 9)
    .is_whole_despite([:transmitter(0, 10, 29), :crackle(45, 2), :speck(57, 8)])
}

test "nor do a few specks, even if they have its weight too" {
  expect scene_of(2, 9, 7)
    .is_whole_despite([:speck(75, 7), :transmitter(23, 12, 19), :crackle(10, 1)])
}

test "a burst comes back whole though a transmitter that it touched is given up on" {
  (scene, rows) = each(
    (Scene { pace: 5, channels_before: 2, extra_width: 9, is_rising: false }, (90, 178)),
    (Scene { pace: 7, channels_before: 3, extra_width: 7, is_rising: false }, (110, 181)),
  )

  var sky = scene.sky(420)
  sky.transmit(rows, (scene.first_beyond(), scene.first_beyond() + 1))
  expect scene.is_whole_in(sky)
}

test "a burst that has got to where a fast one was before isn't standing still" {
  scene = Scene { pace: 3, channels_before: 11, extra_width: 1, is_rising: false }
  var sky = scene.sky(420)
  sky.transmit((105, 179), (29, 30))
  sky.sweep(109, 0.2, dwell: 3)
  expect scene.is_whole_in(sky)
}

test "nor is one that has got to where a crackle was" {
  scene = Scene { pace: 7, channels_before: 0, extra_width: 0, is_rising: false }
  var sky = scene.sky(420)
  sky.light((126, 128), (17, 22))
  sky.transmit((126, 185), (18, 19))
  expect scene.is_whole_in(sky)
}

test "nor is one that a transmitter joins to a flash, though it gets to just where that was" {
  expect scene_of(4, 6, 7).is_whole_despite([:speck(40, 8), :transmitter(45, 3, 36)])
  expect scene_of(5, 4, 0)
    .is_whole_despite([:crackle(25, 4), :fast_burst(33), :transmitter(38, 1, 56)])
}

test "a burst that fast ones cover just as it goes in comes back whole" {
  (extra_width, last) = each((4, 85), (0, 81))
  scene = Scene { pace: 2, channels_before: 0, extra_width: Offset(extra_width), is_rising: false }
  var sky = scene.sky(420)
  for row in [68, 72, last] { sky.sweep(row, 0.2, dwell: 3) }
  expect scene.is_whole_in(sky)
}

test "so does one that they cover just as it comes out, beside a transmitter" {
  expect scene_of(2, 12, 9)
    .is_whole_despite([:transmitter(59, 3, 56), :fast_burst(88), :fast_burst(99)])
}

test "a transmitter and a fast burst together don't pass for the burst that's hidden" {
  scene = Scene { pace: 2, channels_before: 0, extra_width: 3, is_rising: false }
  var sky = scene.sky(420)
  sky.transmit((71, 82), (20, 21))
  sky.sweep(81, 0.2, dwell: 3)
  expect scene.is_whole_in(sky)
}

test "a burst whose last few channels are under a fast one comes back whole" {
  scene = Scene { pace: 2, channels_before: 12, extra_width: 12, is_rising: false }
  var sky = scene.sky(420)
  sky.sweep(126, 0.2, dwell: 3)
  expect scene.is_whole_in(sky)
}

test "a burst isn't lost because a block of interference touches it across a mask" {
  scene = Scene { pace: 2, channels_before: 7, extra_width: 12, is_rising: false }
  var sky = scene.sky(420)
  sky.light((82, 86), (36, 47))
  expect scene.is_whole_in(sky)
}

test "a burst comes back whole, however it flickers as it comes out" (scene: Scene, seed: u16) {
  var sky = scene.sky(420), rng = random.new(seed)
  quiet = Sky.quiet(420)
  for channel in scene.first_beyond()..scene.first_beyond() + 2 {
    for row in scene.hidden_row(50)..scene.arrival(channel) + scene.dwell() {
      chance = if row < scene.arrival(channel) { 0.1 } else { 0.4 }
      sky.rows[row][channel] = quiet.rows[row][channel]
        + if rng.chance(chance) { 20.0 } else { 0.0 }
    }
  }

  expect scene.is_whole_in(sky)
}

test "two bursts stay apart, unless they light the mask's two edges at once" (
  scene: Scene,
  delay: Percent,
) {
  rows = scene.dwell() + 3 * scene.pace + 4 + 2 * delay
  var sky = scene.sky(620)
  sky.sweep(first_row + rows, F64(scene.pace), scene.dwell())

  crossing_rows = (scene.first_beyond() - scene.first_masked()) * scene.pace
  ends = scene.areas_in(sky).map(area => (Int(area.first_row), Int(area.last_row)))
  one = (first_row, scene.last_row())
  other = (first_row + rows, scene.last_row() + rows)
  may_touch = (rows - crossing_rows).abs() <= scene.dwell() + 3 * scene.pace + 2
  expect ends == [one, other] or (may_touch and ends == [(one.0, other.1)])
}
