import ./gauge { Gauge }
import ./history { History }
import ./lane { Lanes }
import ./pictures
import ./settings { Settings }

const picture: List<Text> = ["#..", "##.", "###", ".##", "..#"]

fn measures_with(is_listed: [Bool]) -> Measures {
  ridge = pictures.ridge_of(picture)
  var history = History.new(3)
  for line in picture {
    history.push(line.bytes.map(mark => F32(if mark == '#' { 30.0 } else { 0.0 })))
  }

  cutout = history.cut_out(ridge.area)
  (levels, noises, frequencies) = ([0.0; 3], [1.0; 3], [30.0, 20.0, 10.0])
  of(
    Lanes.new(ridge, ridge.area, is_listed, [], 1),
    -1.0,
    Gauge { area: ridge.area, cutout, levels, noises, is_listed, frequencies },
    (row, channel) => F64(history.row(row)[channel]),
    Settings.standard(0.25, 1.0),
  )
}

test "a burst has a peak while one channel is unlisted, and then has none" {
  expect measures_with([true, true, false]).peak?.channel == 2
  nothing = measures_with([true, true, true])
  expect nothing.peak is none and nothing.tracks.is_empty() and nothing.drift_rate == -1.0
}
