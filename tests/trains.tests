// Draws a group of distinct bursts of any length, alone or with other light in its channels.

import ../burstfinder { Burst }
import ../src/settings { Settings }
import ./sky { Sky, brisk, channel_count }

type Count = Int where 2 <= it <= 60
type Spacing = Int where 6 <= it <= 20
type Share = Int where 10 <= it <= 25
type Pace = Int where 1 <= it <= 8
type Power = Int where 10 <= it <= 1000
type First = Int where 0 <= it <= 8
type Last = Int where 39 <= it <= 47
type Percent = Int where 0 <= it <= 100
type Width = Int where 1 <= it <= 6

// Other light comes on before the group or during it, and outlasts it. A continuum adds up to half
// as much as a burst does.
type Other = nothing | continuum(Percent, Percent) | transmitter(Percent, Width)

// The bursts are `spacing` rows apart, and their deviation is `share` percent of that. They take
// `quarters` quarters of a row over each channel.
type Train {
  count: Count,
  spacing: Spacing,
  share: Share,
  quarters: Pace,
  power: Power,
  first: First,
  last: Last,
  runs_together: Bool,
  other: Other,
}

const first_row = 140
const first_spoiled = 20

// At two rows a second, these are the ticket's ten seconds and its thirty.
const cut_rows = 20
const spare_rows = 60

fn Train.peak_row(self, burst: Int, channel: Int) -> F64 {
  F64(first_row + burst * @spacing) + F64((channel - @first) * @quarters) / 4.0
}

fn Train.last_row(self) -> Int { @peak_row(@count - 1, @last).to_int_clamped() }

// The bursts only broaden below the channels in which they have to be distinct.
fn Train.deviation(self, channel: Int) -> F64 {
  broadening = if @runs_together { max(channel - @first - 30, 0) } else { 0 }
  F64(@spacing) * (F64(@share) / 100.0 + F64(broadening) / 40.0)
}

fn Train.row_at(self, when: Percent) -> Int { 60 + (@last_row() - 60) * when / 100 }

fn Train.sky(self) -> Sky {
  var sky = Sky.quiet(Size(@last_row() + 300))
  for burst in 0..@count {
    for channel in @first..=@last {
      (middle, deviation) = (@peak_row(burst, channel), @deviation(channel))
      for row in middle.to_int_clamped() - 70..middle.to_int_clamped() + 70 {
        x = (F64(row) - middle) / deviation
        sky.rows[row][channel] += F32(F64(@power) * (-x * x / 2.0).exp())
      }
    }
  }

  match @other {
    :nothing => {}
    :continuum(when, share) =>
      sky.light((@row_at(when), sky.rows.size), (0, channel_count), F32(@power * share / 200))
    :transmitter(when, width) =>
      sky.light((@row_at(when), sky.rows.size), (first_spoiled, first_spoiled + width), 50.0)
  }

  sky
}

fn Train.is_spoiled(self, channel: Int) -> Bool {
  @other is :transmitter(_, width) and first_spoiled <= channel < first_spoiled + width
}

// A burst doesn't wait for a glow that's under the threshold, so some flicker may be joined to it.
// That's up to four times this sky's noise, and what its estimate may be out by.
fn Train.has_faint_glow(self) -> Bool {
  @other is :continuum(_, share) and 0 < @power * share / 200 < 4
}

// No light comes on before row 60, so no ridge reaches `max_burst_rows` sooner than this.
fn Train.is_near_a_cut(self, row: Int, bursts: [Burst]) -> Bool {
  // Other light may begin a ridge of bursts that come back apart, with none reported as cut short.
  if @other is :continuum(when, _) | :transmitter(when, _)
      and (row - @row_at(when) - brisk.max_burst_rows).abs() <= cut_rows {
    return true
  }

  bursts.any(
    burst => burst.is_cut_short
      and burst.area.last_row >= 60 + brisk.max_burst_rows - 1
      and (row - burst.area.last_row).abs() <= cut_rows
  )
}

// A continuum may be given up on while the first burst is too small to be one, and too thin to tell
// from a flash. Then that much of it is lost, as a lone burst's would be.
fn Train.may_be_cut_off(self, channel: Int) -> Bool {
  is_small = channel - @first < brisk.min_channels or @peak_row(0, channel) < F64(first_row + 2)
  is_small and @other is :continuum(_, _)
}

fn Train.expect_covered(self) {
  bursts = @sky().bursts()

  // A channel that flickers can pass for a transmitter's, and an area doesn't end in one of those.
  unjudged = if @has_faint_glow() { 4 } else { 0 }
  for burst in 0..@count {
    for channel in @first + unjudged..=@last - unjudged {
      if burst == 0 and @may_be_cut_off(channel) { continue }
      row = @peak_row(burst, channel).round().to_int_clamped()
      expect bursts.any(each => each.area.has(row, channel)) or @is_near_a_cut(row, bursts)
    }
  }

  if @has_faint_glow() { return }
  for burst in bursts {
    expect first_row - spare_rows <= burst.area.first_row
    expect burst.area.last_row <= @last_row() + spare_rows
    expect burst.masked_channels.all(channel => @is_spoiled(channel))
  }
}

test "a group of distinct bursts is covered however long it is, and only interference is listed" (
  train: Train,
) {
  train.expect_covered()
}

const plain = Train {
  count: 18,
  spacing: 20,
  share: 22,
  quarters: 7,
  power: 24,
  first: 0,
  last: 42,
  runs_together: false,
  other: :nothing,
}

test "the rest of a group isn't hidden by the start of a continuum that was learned at the cut" {
  Train { ..plain, other: :continuum(10, 84) }.expect_covered()
}

test "nor is it lost if just one burst is left, in a glow that flickers" {
  Train {
    ..plain,
    count: 17,
    share: 23,
    power: 10,
    last: 39,
    other: :continuum(10, 40),
  }.expect_covered()
}

test "or just its end" { Train { ..plain, power: 36, last: 41 }.expect_covered() }

test "even where that has run together with the bursts before the cut" {
  Train {
    ..plain,
    share: 10,
    quarters: 5,
    power: 10,
    runs_together: true,
    other: :continuum(8, 40),
  }.expect_covered()
}

test "a low end that's lit long after the last peak isn't a transmitter" {
  Train {
    ..plain,
    count: 2,
    spacing: 19,
    quarters: 6,
    power: 39,
    last: 39,
    runs_together: true,
  }.expect_covered()
}

test "nor does it count toward a continuum that comes on just then" {
  Train {
    ..plain,
    count: 3,
    share: 25,
    power: 20,
    last: 40,
    runs_together: true,
    other: :continuum(100, 90),
  }.expect_covered()
}

test "the last few channels aren't listed for being brighter than those above" {
  Train {
    ..plain,
    count: 8,
    spacing: 8,
    share: 10,
    quarters: 1,
    power: 86,
    first: 6,
    last: 39,
    runs_together: true,
  }.expect_covered()
}

test "a faint group is found across a transmitter that isn't masked yet" {
  Train {
    ..plain,
    count: 5,
    spacing: 17,
    quarters: 1,
    power: 10,
    first: 3,
    last: 39,
    other: :transmitter(15, 3),
  }.expect_covered()
}

test "nor are any if the bursts keep time with the rows that are sampled for edges" {
  Train {
    ..plain,
    count: 10,
    spacing: 8,
    share: 10,
    quarters: each(3, 4),
    power: 117,
    last: 39,
  }.expect_covered()
}

test "a group of thin, slow bursts is covered" {
  Train {
    ..plain,
    count: 19,
    spacing: 6,
    share: 10,
    power: 10,
    first: 1,
    last: 39,
  }.expect_covered()
}

test "even across a mask" {
  Train {
    ..plain,
    count: 8,
    spacing: 8,
    share: 10,
    quarters: 8,
    power: 12,
    last: 39,
    other: :transmitter(0, 5),
  }.expect_covered()
}

test "and where they run together, long after the last of them was distinct" {
  Train {
    ..plain,
    count: 6,
    spacing: 10,
    share: 11,
    quarters: 8,
    power: 10,
    last: 46,
    runs_together: true,
    other: :continuum(9, 80),
  }.expect_covered()
}

test "the end of a burst that's cut short isn't a narrow transmitter" {
  Train {
    ..plain,
    share: 10,
    quarters: 6,
    power: 17,
    first: 3,
    last: 39,
    runs_together: true,
    other: :continuum(16, 48),
  }.expect_covered()
}

test "a group is found even if nothing is ever to stand still" {
  expect not plain.sky().bursts(Settings { ..brisk, steady_rows: u32.max_value() }).is_empty()
}

test "a continuum isn't carried on as a group's rest from one cut to the next" {
  var sky = Train { ..plain, count: 12, spacing: 6, share: 20, quarters: 1 }.sky()
  sky.light((170, sky.rows.size), (0, channel_count), power: 8.0)
  bursts = sky.bursts(Settings { ..brisk, max_burst_rows: 20 })
  expect not bursts.is_empty() and bursts.all(burst => burst.area.last_row < 320)
}

test "the flanks between a long group's bursts don't raise the background until it hides them" {
  Train {
    ..plain,
    count: 31,
    spacing: 14,
    share: 11,
    quarters: 1,
    power: 10,
    first: 8,
    last: 39,
  }.expect_covered()
}

test "the end of a broad burst that's cut short isn't a narrow transmitter either" {
  Train {
    ..plain,
    count: 58,
    spacing: 19,
    share: 11,
    quarters: 8,
    power: 18,
    last: 39,
    runs_together: true,
    other: :continuum(2, 78),
  }.expect_covered()
}

test "a group is followed across a transmitter that it only just fails to stand out from" {
  Train {
    ..plain,
    count: 15,
    spacing: 19,
    share: 10,
    quarters: 2,
    power: 19,
    first: 5,
    last: 39,
    other: :transmitter(19, 5),
  }.expect_covered()
}

test "a group keeps its last row, though a continuum comes on in that" {
  Train {
    ..plain,
    count: 2,
    spacing: 6,
    share: 10,
    quarters: 1,
    power: 16,
    first: 3,
    last: 39,
    other: :continuum(100, 50),
  }.expect_covered()
}

test "a long tail isn't found to stand still along with a transmitter" {
  Train {
    ..plain,
    count: 47,
    spacing: 19,
    share: 10,
    quarters: 6,
    power: 271,
    first: 1,
    last: 47,
    runs_together: true,
    other: :transmitter(8, 1),
  }.expect_covered()
}

test "nor is the rest of a slow group, though it's too little to be seen to fall" {
  Train {
    ..plain,
    count: 30,
    spacing: 12,
    share: 18,
    quarters: 8,
    power: 10,
    last: 44,
    runs_together: true,
    other: :transmitter(13, 2),
  }.expect_covered()
}
