// Draws a slow burst, and interference that comes on too late to have been learned and stays on.

import ../burstfinder { Burst, Finder }
import ../src/settings { Settings }
import ./sky { Sky, brisk, channel_count, frequencies, only }

type Pace = Int where 2 <= it <= 7
type Slowing = Int where 0 <= it <= 3

// A burst that falls through channels 4 to 43. It takes `pace` rows over the first, and up to
// `slowing` times as many more over the last. Channels 24 to 35 may be named.
type Scene { pace: Pace, slowing: Slowing, has_band: Bool }

const first_row = 70

fn Scene.arrival(self, channel: Int) -> Int {
  steps = channel - 4
  first_row + @pace * steps + @pace * @slowing * steps * steps / 80
}

// Each channel is lit until the burst has gone two further.
fn Scene.last_row(self, channel: Int = 43) -> Int { @arrival(channel + 2) - 1 }

fn Scene.band(self) -> List<Int> {
  if @has_band { List.filled_by(12, at => 24 + at) } else { [] }
}

// It goes on for long enough that whatever stays on is found to stand still.
fn Scene.sky(self) -> Sky {
  var sky = Sky.quiet(Size(@last_row() + 4 * Int(brisk.steady_rows)))
  for channel in 4..=43 {
    sky.light((@arrival(channel), @last_row(channel) + 1), (channel, channel + 1))
  }

  sky
}

fn Scene.bursts_in(self, sky: Sky) -> List<Burst> {
  var finder = Finder.new(frequencies(), @band(), Settings { ..brisk, max_burst_rows: 1200 })
  bursts = sky.push_to(edit finder)
  bursts + finder.flush()
}

fn Scene.is_covered_by(self, burst: Burst) -> Bool {
  burst.area.has(first_row, 4) and burst.area.has(@last_row(), 43)
}

type Delay = Int where 0 <= it <= 40
type Place = Int where 0 <= it <= 9

// These are clear of the burst's ends and the band's edges, which a transmitter would hide.
const places = [0, 2, 8, 12, 16, 20, 22, 38, 41, 46]

type Transmitters = List<(Place, Delay)> where it.size <= 3

test "a slow burst comes back whole, and lists just the transmitters, whichever of them come on" (
  scene: Scene,
  transmitters: Transmitters,
  flash: Delay?,
) {
  var sky = scene.sky()
  for (place, delay) in transmitters {
    sky.transmit((55 + delay, sky.rows.size), (places[place], places[place] + 1))
  }

  // This is too long for a crackle, so it joins whatever is on.
  if flash is some(delay) { sky.light((75 + delay, 78 + delay), (0, channel_count)) }

  burst = only(scene.bursts_in(sky))
  expect scene.is_covered_by(burst)
  expect burst.masked_channels.all(channel => {
    scene.band().has(channel) or transmitters.any(((place, _)) => places[place] == channel)
  })
}

test "a burst keeps its last channel, though it ends just as a transmitter is given up on" {
  scene = Scene { pace: 2, slowing: 2, has_band: true }
  var sky = scene.sky()
  sky.transmit((56, sky.rows.size), (2, 3))
  expect scene.is_covered_by(only(scene.bursts_in(sky)))
}

type Width = Int where 1 <= it <= 6

test "a transmitter of any width is listed, whenever it's given up on" (
  scene: Scene,
  width: Width,
  delay: Delay,
) {
  var sky = scene.sky()
  sky.transmit((scene.arrival(10) - 30 + delay / 2, sky.rows.size), (10, 10 + width))
  burst = only(scene.bursts_in(sky))
  expect scene.is_covered_by(burst)
  expect burst.masked_channels.map(channel => Int(channel))
    == List.filled_by(width, at => 10 + at) + scene.band()
}

test "a burst that's behind a wide transmitter isn't given up on with it" {
  scene = Scene { pace: 3, slowing: 3, has_band: false }
  var sky = scene.sky()
  sky.transmit((62, sky.rows.size), (10, 16))
  expect scene.is_covered_by(only(scene.bursts_in(sky)))
}

test "nor is one that's behind it for longer than a ridge may stand still" {
  scene = Scene { pace: 7, slowing: 3, has_band: false }
  var sky = scene.sky()
  sky.transmit((scene.arrival(10) - 30, sky.rows.size), (10, 16))
  expect scene.is_covered_by(only(scene.bursts_in(sky)))
}

test "a channel that a burst has only just reached isn't taken for a transmitter's" {
  scene = Scene { pace: 3, slowing: 2, has_band: true }
  var sky = scene.sky()
  sky.transmit((55, sky.rows.size), (22, 23))
  sky.transmit((62, sky.rows.size), (2, 3))
  expect not only(scene.bursts_in(sky)).masked_channels.has(36)
}

type Percent = Int where 0 <= it <= 100
type Gain = Int where 8 <= it <= 60

// Every reading rises, some way through the burst.
fn Scene.jump_row(self, when: Percent) -> Int {
  first_row + (@arrival(43) - first_row) * when / 100
}

fn Scene.bursts_with_jump(self, when: Percent, gain: Gain) -> List<Burst> {
  var sky = @sky()
  sky.light((@jump_row(when), sky.rows.size), (0, channel_count), power: F32(gain))
  @bursts_in(sky)
}

test "nothing outside a burst is reported as part of it, whenever the gain jumps" (
  scene: Scene,
  when: Percent,
  gain: Gain,
) {
  for burst in scene.bursts_with_jump(when, gain) {
    expect burst.area.first_channel >= 4 and burst.area.last_channel <= 43
    expect burst.area.first_row >= first_row and burst.area.last_row <= scene.last_row()
  }
}

test "what a burst had finished with is reported, whatever covers it afterward" (
  scene: Scene,
  when: Percent,
  gain: Gain,
  first_covered: Place,
) {
  // The burst has passed at least 8 channels by then.
  row = max(scene.jump_row(when), scene.last_row(11) + 5)
  var sky = scene.sky()
  sky.light((row, sky.rows.size), (first_covered, channel_count), power: F32(gain))

  passed = List
    .filled_by(40, step => 4 + step)
    .filter(channel => scene.last_row(channel) + 4 < row and not scene.band().has(channel))
  last = passed[passed.size - 1]

  // The burst adds 20, so more of it may be seen above a smaller jump.
  expect scene.bursts_in(sky).any(burst => {
    burst.area.has(first_row, 4)
      and burst.area.has(scene.last_row(last), last)
      and burst.area.last_row <= if gain < 30 { scene.last_row() } else { row - 1 }
  })
}

test "a burst that ends far from a transmitter isn't waited for as if it were behind it" {
  scene = Scene { pace: 7, slowing: 3, has_band: false }
  var sky = scene.sky()
  sky.transmit((each(60, 80, 100), sky.rows.size), (12, 16))

  // The ridge is seen to have shrunk within `steady_rows`, and to stand still within as many more.
  sky.rows.truncate(Size(scene.last_row() + 2 * Int(brisk.steady_rows) + 10))
  expect only(scene.bursts_in(sky)).area.last_row == scene.last_row()
}

type Spell = Int where 60 <= it <= 400

test "a transmitter that's on during a cutout is listed, whenever it comes on and goes off" (
  scene: Scene,
  width: Width,
  when: Percent,
  rows: Spell,
) {
  // It has been on for `steady_rows` by the burst's end, and is still on in the cutout's first row.
  start = 50 + (scene.last_row() - Int(brisk.steady_rows) - 49) * when / 100
  var sky = scene.sky()
  sky.transmit((start, start + rows), (10, 10 + width))
  bursts = scene.bursts_in(sky).filter(burst => burst.cutout.area.has(start + 20, 10))
  expect not bursts.is_empty()
  for burst in bursts {
    expect burst.masked_channels.map(channel => Int(channel)).filter(channel => channel < 24)
      == List.filled_by(width, at => 10 + at)
  }
}

test "a burst that's barely seen above a jump in gain doesn't run on into the noise" {
  scene = Scene { pace: 3, slowing: 1, has_band: false }
  var sky = scene.sky()
  sky.light((104, sky.rows.size), (0, channel_count), power: 19.0)
  expect only(scene.bursts_in(sky)).area.last_row == scene.last_row()
}
