// Draws bursts that touch, each with its own channels and its own start.

import ../burstfinder { Burst }
import ./sky { Sky, only }

type First = Int where 0 <= it <= 18
type Last = Int where 30 <= it <= 47
type Step = Int where 0 <= it <= 6

// It lights channel 24 for `4 + extra_rows`, from `lag` rows after the burst before it does.
type Member { first: First, last: Last, lag: Step, extra_rows: Step }
type Members = List<Member> where 2 <= it.size <= 5
type Speed = fast | medium | slow

table rows_per_channel(speed: Speed) -> F64 {
  :fast   => 0.5
  :medium => 1.0
  :slow   => 2.0
}

fn Sky.add(edit self, member: Member, middle_row: Int, pace: F64) {
  for channel in member.first..=member.last {
    row = middle_row + (F64(channel - 24) * pace).floor().to_int_clamped()
    @light((row, row + 4 + member.extra_rows), (channel, channel + 1))
  }
}

test "bursts that are found alone are one burst when they touch, which covers them at their rate" (
  members: Members,
  speed: Speed,
) {
  pace = rows_per_channel(speed)
  var together = Sky.quiet(210), alone = List<Burst>(), row = 100
  for member in members {
    row += member.lag
    var sky = Sky.quiet(210)
    sky.add(member, row, pace)
    alone.push(only(sky.bursts()))
    together.add(member, row, pace)
  }

  group = only(together.bursts())
  var covered = alone[0].area
  for burst in alone { covered = covered.around(burst.area) }
  expect group.area == covered

  // These fall for as few as 6 rows, and a jump of a row or two can't be told from their own steps.
  expect (group.drift_rate / alone[0].drift_rate).is_near(1.0, 1.0 / 3.0)
}

test "two bursts that a third one bridges keep their rate" {
  var sky = Sky.quiet(210)
  sky.add(Member { first: 5, last: 34, lag: 0, extra_rows: 2 }, 100, 1.0)
  sky.add(Member { first: 13, last: 30, lag: 0, extra_rows: 0 }, 104, 1.0)
  sky.add(Member { first: 5, last: 34, lag: 0, extra_rows: 4 }, 109, 1.0)
  expect only(sky.bursts()).drift_rate.is_near(-2.0, 0.2)
}

test "three short bursts keep their rate, though their front jumps every few channels" {
  var sky = Sky.quiet(210)
  for (first, row) in [(15, 100), (10, 105), (3, 108)] {
    sky.add(Member { first: First(first), last: 30, lag: 0, extra_rows: 0 }, row, 1.0)
  }

  expect only(sky.bursts()).drift_rate.is_near(-2.0, 0.2)
}

// Each has its first and last channels, its extra rows, and the row at which it lights channel 24.
const run_together: List<List<(Int, Int, Int, Int)>> = [
  [(11, 30, 0, 100), (0, 30, 4, 102)],
  [(16, 44, 4, 102), (16, 30, 0, 105), (12, 30, 6, 106)],
  [(9, 30, 0, 100), (0, 30, 4, 100), (0, 30, 0, 104), (0, 30, 0, 108)],
  [(7, 30, 2, 100), (12, 47, 5, 106), (2, 33, 6, 112)],
  [(13, 30, 6, 100), (12, 30, 1, 100), (0, 30, 0, 105)],
  [(15, 36, 5, 101), (3, 30, 3, 106), (3, 30, 5, 112)],
  [(18, 30, 0, 100), (8, 30, 2, 104), (8, 30, 3, 110)],
  [(6, 30, 0, 100), (2, 32, 2, 102), (0, 30, 0, 107), (15, 34, 4, 110)],
]

test "bursts that have run together keep their rate, though one track goes through them all" {
  var sky = Sky.quiet(210)
  for (first, last, extra_rows, row) in run_together[each(0..run_together.size)] {
    sky.add(Member { first, last, lag: 0, extra_rows }, row, 0.5)
  }

  expect only(sky.bursts()).drift_rate.is_near(-4.0, 0.6)
}

// These fall at -4 MHz/s, so the drawn test above fails on them. They have since before there were
// tracks, and a group's rate may stay as it is. README.md gives that limit.
test "three short bursts whose front jumps evenly keep their ridge's rate, which is too fast" {
  var sky = Sky.quiet(210)
  for (first, row) in [(16, 100), (10, 103), (0, 106)] {
    sky.add(Member { first: First(first), last: 30, lag: 0, extra_rows: 0 }, row, 0.5)
  }

  expect only(sky.bursts()).drift_rate.is_near(-5.6, 0.01)
}
