import random
import ./lane { Lane }

// The lane begins at row 1,000, and all of it is the burst's own.
fn lane_of(heights: [F64]) -> Lane {
  Lane {
    channel: 0,
    first_row: 1000,
    heights,
    is_hidden: List.filled(heights.size, false),
    is_own: List.filled(heights.size, true),
  }
}

data Bell { row: F64, width: F64, height: F64 }

fn heights_of(bells: [Bell]) -> List<F64> {
  List.filled_by(2000, at => {
    bells.sum(
      bell => bell.height * 0.5.pow((2.0 * (F64(1000 + at) - bell.row) / bell.width).powi(2))
    )
  })
}

fn Pulse.is_at(self, bell: Bell) -> Bool {
  @row.is_near(bell.row, bell.width / 10.0) and (@width / bell.width).is_near(1.0, 0.4)
}

test "a pulse is found once, between rows, however broad or bright it is" {
  bell = Bell {
    row: each(2000.0, 2000.3, 2001.5),
    width: 1.5 * 1.3.powi(each(0..22)),
    height: each(10.0, 1e9),
  }

  [pulse] = find(lane_of(heights_of([bell]))) else panic("there's one pulse")
  expect pulse.is_at(bell)
}

test "a flat top's is in its middle" {
  rows = each(1, 2, 7, 30, 200)
  dark = List.filled(300, 0.0)
  [pulse] = find(lane_of(dark + List.filled(rows, 50.0) + dark)) else panic("there's one pulse")
  expect pulse.is_at(Bell { row: 1300.0 + F64(rows - 1) / 2.0, width: F64(rows), height: 50.0 })
}

test "a thin pulse and a broad one under it are both found" {
  bells = [
    Bell { row: 2000.0, width: 75.0, height: 30.0 },
    Bell { row: 2000.0 + each(-60.0, -20.0, 1.0, 35.0), width: 5.0, height: each(30.0, 3000.0) },
  ]

  pulses = find(lane_of(heights_of(bells)))
  expect pulses.size == 2 and bells.all(bell => pulses.any(pulse => pulse.is_at(bell)))
}

test "a faint, broad pulse is found once in noise, which only adds thin ones" {
  var rng = random.new(each(1..=30))
  bell = Bell { row: 2000.0, width: each(20.0, 75.0, 300.0), height: 10.0 }
  pulses = find(lane_of(heights_of([bell]).map(height => height + rng.normal())))
  [pulse] = pulses.filter(each => each.width > bell.width / 3.0) else panic("one is broad")
  expect pulse.is_at(bell)
}

test "light that doesn't fall on both sides has none" {
  heights = heights_of([Bell { row: 2000.0, width: each(5.0, 75.0), height: 30.0 }])
  expect find(lane_of(heights[..1001])).is_empty() and find(lane_of(heights[1000..])).is_empty()
}

test "nor has light that's hidden, or another burst's" {
  var lane = lane_of([0.0, 10.0, 20.0, 30.0, 20.0, 10.0, 0.0])
  expect find(lane).size == 1
  if each(true, false) {
    lane.is_own[3] = false
  } else {
    (lane.is_hidden[2], lane.is_hidden[4]) = (true, true)
  }

  expect find(lane).is_empty()
}

test "any heights give pulses that are in order, and among their rows" (heights: List<i16>) {
  var latest = 1000.0
  for pulse in find(lane_of(heights.map(height => F64(height)))) {
    expect latest <= pulse.row < F64(999 + heights.size) and pulse.width > 0.0
    latest = pulse.row
  }
}
