// Draws a steady continuum of any brightness and timing, with or without a burst that stands clear.

import ../burstfinder { Burst }
import ./sky { Sky, channel_count, only }

type Percent = Int where 0 <= it <= 100
type Pace = Int where 2 <= it <= 12
type Power = Int where 4 <= it <= 100
type Ratio = Int where 2 <= it <= 9
type Length = Int where 61 <= it <= 260
type Channel = Int where 0 <= it <= 24

// The continuum comes on everywhere at once, or follows the burst's front.
type Start = at_once(Percent) | wake

// The burst takes `quarters` quarters of a row over each of channels 4 to 43, and adds `ratio`
// times as much as the continuum. That runs from `first_channel` to the end of the band.
type Scene {
  quarters: Pace,
  power: Power,
  ratio: Ratio,
  start: Start,
  length: Length,
  first_channel: Channel,
}

const first_row = 130
const dwell = 6

fn Scene.arrival(self, channel: Int) -> Int { first_row + (channel - 4) * @quarters / 4 }

fn Scene.last_row(self) -> Int { @arrival(43) + dwell - 1 }

fn Scene.onset(self, channel: Int) -> Int {
  match @start {
    :at_once(when) => 75 + (@last_row() - 75) * when / 100
    :wake => @arrival(channel) + dwell / 2
  }
}

fn Scene.continuum(self) -> Sky {
  var sky = Sky.quiet(540)
  for channel in @first_channel..channel_count {
    sky.light((@onset(channel), @onset(channel) + @length), (channel, channel + 1), F32(@power))
  }

  sky
}

fn Scene.sky(self) -> Sky {
  var sky = @continuum()
  for channel in 4..=43 {
    row = @arrival(channel)
    sky.light((row, row + dwell), (channel, channel + 1), F32(@ratio * @power))
  }

  sky
}

fn Scene.is_just(self, burst: Burst) -> Bool {
  area = burst.area

  // A continuum that comes or goes within a few rows of the burst can't be told from its flank.
  area.first_channel == 4
    and area.last_channel == 43
    and first_row - dwell <= area.first_row <= first_row
    and @last_row() <= area.last_row <= @last_row() + dwell
    and (burst.drift_rate * F64(@quarters) / -8.0).is_near(1.0, 0.15)
    and burst.masked_channels.is_empty()
}

test "a burst that stands clear of a continuum comes back with its own area and rate" (
  scene: Scene,
) {
  expect scene.is_just(only(scene.sky().bursts()))
}

test "a steady continuum alone is no burst, however its front falls" (scene: Scene) {
  expect scene.continuum().bursts().is_empty()
}
