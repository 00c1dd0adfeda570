// Draws a burst, and a broad flash at any time from just before it to just after.

import ../burstfinder { Burst }
import ../src/settings { Settings }
import ./sky { Sky, brisk, channel_count, only }

type Percent = Int where 0 <= it <= 100
type Rate = Int where 3 <= it <= 10
type Pace = Int where 2 <= it <= 8
type Dwell = Int where 2 <= it <= 8
type Margin = Int where 0 <= it <= 3

// The burst takes `quarters` quarters of a row over each channel, and lights it for `extra_rows`
// more than a second. The flash leaves out a few channels at each end of the band.
type Scene { rows_a_second: Rate, quarters: Pace, extra_rows: Dwell, margins: (Margin, Margin) }

fn Scene.sky(self) -> Sky {
  var sky = Sky.quiet(220)
  sky.sweep(80, F64(@quarters) / 4.0, dwell: @rows_a_second + @extra_rows)
  sky
}

fn Scene.burst_in(self, sky: Sky) -> Burst {
  only(sky.bursts(Settings { ..brisk, row_seconds: 1.0 / F64(@rows_a_second) }))
}

fn Scene.flash(self, edit sky: Sky, first_row: Int, row_count: Int) {
  sky.light((first_row, first_row + row_count), (@margins.0, channel_count - @margins.1), 50.0)
}

test "a flash of up to a second adds nothing to a burst's area, and stays in its cutout" (
  scene: Scene,
  when: Percent,
  length: Percent,
) {
  var sky = scene.sky()
  own = scene.burst_in(sky).area
  row_count = 3 + (scene.rows_a_second - 3) * length / 100
  earliest = own.first_row - row_count - 2
  scene.flash(edit sky, earliest + (own.last_row + 3 - earliest) * when / 100, row_count)

  burst = scene.burst_in(sky)
  (area, cut) = (burst.area, burst.cutout.area)
  expect area.first_channel == 4 and area.last_channel == 43

  // The flash may hide the burst's first or last rows.
  expect 0 <= area.first_row - own.first_row <= row_count
  expect 0 <= own.last_row - area.last_row <= row_count
  expect burst.cutout.readings
    == sky.rows[cut.first_row..cut.last_row + 1].flat_map(row => copy row[4..44])
}

test "a longer flash is part of the burst that it touches" {
  scene = Scene { rows_a_second: each(4, 10), quarters: 8, extra_rows: 2, margins: (0, 0) }
  var sky = scene.sky()
  scene.flash(edit sky, 120, scene.rows_a_second + 1)
  expect scene.burst_in(sky).area.channel_count() == channel_count
}

test "a flash is taken out though a broad burst moves into most of the channels that were dark" {
  scene = Scene { rows_a_second: 7, quarters: 2, extra_rows: 7, margins: (1, 3) }
  var sky = scene.sky()
  scene.flash(edit sky, 94, 5)
  expect scene.burst_in(sky).area.channel_count() == 40
}

test "a thin, slow burst isn't cut in two, though it comes out beside where it went in" {
  scene = Scene { rows_a_second: 3, quarters: 7, extra_rows: 2, margins: (0, 0) }
  var sky = scene.sky()
  scene.flash(edit sky, 99, 3)
  expect scene.burst_in(sky).area.channel_count() == 40
}
