import ./pulse { Pulse }
import ./settings { Settings }
import ./strand { Bead }

// A burst that's at `row` in channel 0, and is seen in the channels from `first` to before `end`.
data Course {
  row: F64,
  pace: F64,
  width: F64 = 6.0,
  bend: F64 = 0.0,
  first: Size = 0,
  end: Size = 100,
}

fn Course.row_in(self, channel: Size) -> F64 {
  @row + @pace * F64(channel) + @bend * F64(channel).powi(2)
}

// Two that are alike, and under a width apart, run together.
fn pulses_in(channel: Size, courses: [Course]) -> List<Pulse> {
  var pulses = List<Pulse>()
  seen = courses.filter(each => each.first <= channel < each.end)
  for each in seen.sorted_by(each => each.row_in(channel)) {
    (row, width) = (each.row_in(channel), each.width)
    if edit pulses.last() is some(before) and before.width == width and row - before.row < width {
      (before.row, before.width) = ((before.row + row) / 2.0, width + row - before.row)
    } else {
      pulses.push(Pulse { row, width, dip: 0.0, height: 30.0, highest: 30.0 })
    }
  }

  pulses
}

// Returns each strand's first row and size, in order. A mask is on channels 40 to 59.
fn strands_of(courses: [Course], has_mask: Bool = false) -> List<(F64, Int)> {
  channels = List.filled_by(100, at => Size(at)).filter(at => not (has_mask and 40 <= at < 60))
  steps = List.filled_by(channels.size, step => {
    channel = channels[step]
    pulses_in(channel, courses)
      .map(pulse => Bead { step, channel, mhz: 200.0 - F64(channel), pulse })
  })

  settings = Settings.standard(0.25, 1.0)
  join(strand.find(steps, settings), steps.size)
    .map(each => (each.top().pulse.row, Int(each.size())))
    .sorted_by(((row, _)) => row)
}

test "a burst is one strand, whether it's fast, slow or curved" {
  course = Course { row: 10.0, pace: each(0.1, 2.0, 15.0), bend: each(0.0, 0.01) }
  expect strands_of([course]) == [(10.0, 100)]
}

test "a group's bursts keep their places, though they're behind a mask for longer than their spacing" {
  (pace, bend) = each((0.1, 0.0), (2.0, 0.0), (0.1, 0.01))
  courses = List.filled_by(3, at => Course { row: 10.0 * F64(at), pace, bend })
  expect strands_of(courses, has_mask: true) == [(0.0, 80), (10.0, 80), (20.0, 80)]
}

test "one that ends at a mask isn't joined to another that begins there" {
  courses = [Course { row: 0.0, pace: 1.0, end: 40 }, Course { row: 10.0, pace: 1.0, first: 60 }]
  expect strands_of(courses, has_mask: true) == [(0.0, 40), (70.0, 40)]
}

test "a burst goes on where it can't be seen for a while" {
  courses = [Course { row: 0.0, pace: 1.0, end: 30 }, Course { row: 0.0, pace: 1.0, first: 70 }]
  expect strands_of(courses) == [(0.0, 60)]
}

test "a thin burst and a broad one cross" {
  courses = [Course { row: 0.0, pace: 10.0, width: 75.0 }, Course { row: 500.0, pace: 0.1 }]
  expect strands_of(courses) == [(0.0, 100), (500.0, 100)]
}

test "so do two alike, which don't change places where they run together" {
  courses = [Course { row: 0.0, pace: 1.5, end: 90 }, Course { row: 25.0, pace: 1.0 }]
  expect strands_of(courses) == [(0.0, 67), (25.0, 77), (61.25, 23)]
}
