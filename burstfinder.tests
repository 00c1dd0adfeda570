import ./src/area { Area }
import ./src/settings { Settings }
import ./src/track { Point }
import ./tests/sky { Sky, brisk, channel_count, frequencies, only }

fn one_burst(row_count: Size = 140) -> Sky {
  var sky = Sky.quiet(row_count)
  sky.sweep(80, 0.5, dwell: 4)
  sky
}

test "a quiet sky has no bursts" { expect Sky.quiet(200).bursts().is_empty() }

test "a burst is reported with its extent, duration and drift rate" {
  burst = only(one_burst().bursts())
  expect burst.area == Area { first_row: 80, last_row: 102, first_channel: 4, last_channel: 43 }
  expect burst.duration_seconds == 11.5 and burst.drift_rate.is_near(-4.0, 0.2)
  expect burst.high_frequency == 96.0 and burst.low_frequency == 57.0
  expect not burst.is_cut_short
}

test "a receiver whose frequencies rise gives the same burst" {
  var finder = Finder.new(frequencies().reversed(), [], brisk)
  burst = only(Sky { rows: one_burst().rows.map(row => row.reversed()) }.push_to(edit finder))
  expect burst.drift_rate == only(one_burst().bursts()).drift_rate
  expect burst.high_frequency == 96.0 and burst.low_frequency == 57.0
}

test "a cutout has the original readings, from before the burst to its end" {
  sky = one_burst()
  cutout = only(sky.bursts()).cutout
  expect cutout.area == Area { first_row: 70, last_row: 102, first_channel: 4, last_channel: 43 }
  expect cutout.readings == sky.rows[70..103].flat_map(row => copy row[4..44])
}

test "a lead-in stops at the start of the stream" {
  expect only(one_burst().bursts(Settings { ..brisk, lead_in_rows: 999 })).cutout.area.first_row
    == 0
}

test "crackles aren't bursts, however many there are" {
  var sky = Sky.quiet(140)
  for row in 60..130 by each(3, 4, 7) { sky.light((row, row + 1 + row % 2), (0, channel_count)) }
  expect sky.bursts().is_empty()
}

test "a crackle doesn't stretch a burst that it touches" {
  var sky = one_burst()
  row = each(78, 90, 104)
  sky.light((row, row + 1), (0, channel_count))
  burst = only(sky.bursts())
  expect burst.area == only(one_burst().bursts()).area and burst.drift_rate.is_near(-4.0, 0.2)
}

test "a burst is traced behind a transmitter, whose readings stay in the cutout" {
  var sky = Sky.quiet(260)
  sky.sweep(80, each(0.5, 4.0), dwell: 4)
  sky.transmit((0, 260), (20, 26))
  burst = only(sky.bursts())
  expect burst.area.first_channel == 4 and burst.area.last_channel == 43
  expect burst.masked_channels == [20, 21, 22, 23, 24, 25]
  expect burst.cutout.readings
    == sky.rows[70..burst.area.last_row + 1].flat_map(row => copy row[4..44])
}

test "a burst is traced behind a wide band that the observatory names" {
  var sky = one_burst()
  sky.transmit((0, 140), (12, 34))
  var finder = Finder.new(frequencies(), List.filled_by(22, at => 12 + at) + [47], brisk)
  burst = only(sky.push_to(edit finder))
  expect burst.area == only(one_burst().bursts()).area and burst.drift_rate.is_near(-4.0, 0.2)
  expect burst.masked_channels == List.filled_by(22, at => 12 + at)
}

test "a burst lists just the channels that were named or had a transmitter" (
  named: Set<Channel>,
  loud: Channel,
  is_new: Bool,
) {
  masked = named.keys().first_items(8).map(channel => Int(channel))
  var sky = one_burst(200), finder = Finder.new(frequencies(), masked, brisk)
  sky.transmit((if is_new { 70 } else { 0 }, 200), (loud, loud + 1))
  burst = only(sky.push_to(edit finder))
  channels = List.filled_by(burst.area.channel_count(), at => burst.area.first_channel + at)
  expect burst.masked_channels.map(channel => Int(channel))
    == channels.filter(channel => channel == loud or masked.has(channel))
}

test "a mask that's lifted during a burst's lead-in is listed, and one that's lifted before isn't" {
  var sky = Sky.quiet(240), finder = Finder.new(frequencies(), [], brisk), lifted = 0
  sky.transmit((0, 100), (20, 21))
  for row, readings in sky.rows {
    _ = finder.push(readings)
    if finder.mask.is_masked[20] { lifted = row }
  }

  // Tracing is two rows behind, so row `lifted` is the first that's traced without the mask.
  (delay, is_listed) = each((9, true), (10, false))
  sky.sweep(lifted + delay, 0.5, dwell: 4)
  expect only(sky.bursts()).masked_channels.has(20) == is_listed
}

test "a slow burst may be behind a wide mask for longer than a ridge may stand still" {
  var sky = Sky.quiet(300)
  sky.sweep(60, 5.0, dwell: 8)
  var finder = Finder.new(frequencies(), List.filled_by(18, at => 20 + at), brisk)
  expect only(sky.push_to(edit finder)).area.channel_count() == 40
}

test "two bursts that cross the same wide mask stay apart" {
  var sky = one_burst(160)
  sky.sweep(100, 0.5, dwell: 4)
  var finder = Finder.new(frequencies(), List.filled_by(22, at => 12 + at), brisk)
  expect sky.push_to(edit finder).map(burst => burst.area.first_row) == [80, 100]
}

test "a slow burst keeps its drift rate when a fast one crosses it" {
  var sky = Sky.quiet(280)
  sky.sweep(70, 4.0, dwell: 12)
  sky.sweep(each(80, 150), 0.2, dwell: 4)
  expect only(sky.bursts()).drift_rate.is_near(-0.5, 0.03)
}

test "a group of bursts that touch is one burst, with their drift rate" {
  var sky = Sky.quiet(140)
  for start in [80, 85, 90, 95] { sky.sweep(start, 0.25, dwell: 4) }
  burst = only(sky.bursts())
  expect burst.area.first_row == 80 and burst.drift_rate.is_near(-8.0, 0.4)
}

test "a transmitter that has just come on doesn't stretch or join the bursts that cross it" {
  var sky = one_burst(260)
  sky.sweep(110, 0.5, dwell: 4)
  sky.transmit((70, each(135, 260)), (20, each(21, 23)))
  bursts = sky.bursts()
  expect bursts.map(burst => (burst.area.first_row, burst.area.last_row)) == [(80, 102), (110, 132)]
  expect bursts.all(burst => burst.masked_channels.has(20) and not burst.is_cut_short)
}

test "nor does a wide one, if it stays on" {
  var sky = one_burst(260)
  sky.transmit((70, 260), (18, 28))
  burst = only(sky.bursts())
  expect burst.area == only(one_burst().bursts()).area and burst.masked_channels.size == 10
}

type Channel = Int where 0 <= it < 48

test "a transmitter on one channel is never a burst, even among crackles" (
  channel: Channel,
  spells: List<(u8, u8)>,
  crackles: Set<u8>,
) {
  var sky = Sky.quiet(260)
  for (start, length) in spells {
    sky.transmit((start, Int(start) + length), (channel, channel + 1))
  }

  for row in crackles { sky.light((row, Int(row) + 1), (0, channel_count)) }
  expect sky.bursts().is_empty()
}

test "masked channels don't count toward those that a burst has to light" {
  // This leaves channels 4 to 6, and either 41 to 43 or 42 and 43.
  (width, count) = each((34, 1), (35, 0))
  var finder = Finder.new(frequencies(), List.filled_by(width, at => 7 + at), brisk)
  expect one_burst().push_to(edit finder).size == count
}

test "a transmitter that comes on is learned and masked, and unmasked once it has gone" {
  var sky = Sky.quiet(360)
  sky.transmit((60, 220), (20, 21))
  sky.sweep(160, 0.5, dwell: 4)
  sky.sweep(320, 0.5, dwell: 4)
  expect sky.bursts().map(burst => (burst.area.first_row, burst.masked_channels))
    == [(160, [20]), (320, [])]
}

test "bursts are found again soon after the receiver's gain jumps, a lot or a little" {
  var sky = Sky.quiet(300)
  sky.light((60, 300), (0, channel_count), power: each(2.5, 3.0, 30.0))
  sky.sweep(260, 0.5, dwell: 4)
  area = only(sky.bursts()).area
  expect area.first_row == 260 and area.last_row == 282
}

test "a flush cuts a burst short, and nothing reaches back across it" {
  sky = one_burst()
  var finder = Finder.new(frequencies(), [], brisk)
  expect Sky { rows: sky.rows[..90] }.push_to(edit finder).is_empty()
  before = only(finder.flush())
  expect before.is_cut_short and before.area.last_row == 89

  after = only(Sky { rows: sky.rows[90..] }.push_to(edit finder))
  expect after.area.first_row == 90 and after.cutout.area.first_row == 90
  expect finder.flush().is_empty()
}

test "what a burst's readings are makes no difference to the background" {
  var faint = Sky.quiet(190)
  faint.sweep(60, 2.0, dwell: 40)
  var strong = copy faint
  strong.sweep(60, 2.0, dwell: 40)

  var one = Finder.new(frequencies(), [], brisk), other = Finder.new(frequencies(), [], brisk)
  expect only(faint.push_to(edit one)).area == only(strong.push_to(edit other)).area
  expect one.background.next_row > 180
  expect one.background.quiet == other.background.quiet
}

test "only the lead-in is kept while the sky is quiet" {
  var finder = Finder.new(frequencies(), [], brisk)
  _ = one_burst(300).push_to(edit finder)
  expect finder.history.first_row == 300 - 2 - 10  // Two rows wait in the crackle filter.
}

test "a bad row is refused" {
  var finder = Finder.new(frequencies(), [], brisk), row = List.filled(channel_count, F32(1))
  expect finder.push(row[1..]) fails :wrong_size
  expect finder.push([]) fails :wrong_size
  row[7] = each(F32.nan(), F32.infinity(), -F32.infinity())
  expect finder.push(row) fails :not_finite(7)
  expect finder.history.next_row() == 0
}

test "a bad setup is refused" {
  expect Finder.new(frequencies(), [], Settings { ..brisk, threshold: 0.0 }) fails :bad_setting(
    :threshold
  )
  expect Finder.new(frequencies()[..each(0, 5)], [], brisk) fails :too_few_channels
  expect Finder.new(
    [6.0, 5.0, each(7.0, 0.0, F64.nan()), 3.0, 2.0, 1.0],
    [],
    brisk,
  ) fails :bad_frequency(2)
  expect Finder.new([1.0, 2.0, 1.5, 4.0, 5.0, 6.0], [], brisk) fails :bad_frequency(2)
  expect Finder.new(frequencies(), [0, each(-1, 48)], brisk) fails :no_such_channel(_)
  expect Finder.new(List.filled(6, 1.0), [], brisk) fails :bad_frequency(5)
  expect Finder.new([5.0, 4.0, 3.0, 2.0, 1.0, 1.0], [], brisk) succeeds
}

type Small = u32 where it <= 12
type Length = Int where 1 <= it <= 70
type Event = wait(Length) | flush | patch(Length, Channel, Length) | sweep(Small, Length)
type Events = List<Event> where it.size <= 10

// Returns the sky that some events make, and the rows before which the finder is to be flushed.
fn sky_of(events: [Event]) -> (Sky, List<Int>) {
  var sky = Sky.quiet(240), flushes = List<Int>(), now = 24
  for event in events {
    match event {
      :wait(rows) => now += rows
      :flush => flushes.push(now)
      :patch(rows, first, width) =>
        sky.light((now, now + rows), (first, min(first + width, channel_count)))
      :sweep(quarters, dwell) => sky.sweep(now, F64(quarters) / 4.0, dwell)
    }
  }

  (sky, flushes)
}

test "in any sky, the background is the latest readings outside the bursts, and few rows are kept" (
  events: Events,
  gap_rows: Small,
  gap_channels: Small,
  lead_in_rows: Small,
  steady_rows: Length,
  max_burst_rows: Length,
) {
  settings = Settings {
    ..brisk,
    background_rows: 24,
    min_noise: 0.6,
    gap_rows,
    gap_channels,
    lead_in_rows,
    steady_rows: u32(2 + steady_rows),
    max_burst_rows: u32(2 + max_burst_rows),
  }

  (sky, flushes) = sky_of(events)
  var finder = Finder.new(frequencies(), [9], settings), bursts = List<Burst>()
  for row, readings in sky.rows {
    bursts.append(finder.push(readings))
    kept = finder.history.next_row() - finder.history.first_row
    expect kept <= Int(lead_in_rows) + settings.max_burst_rows + 2 + 2  // A second is two rows.
    if not flushes.has(row) and row < sky.rows.size - 1 { continue }

    bursts.append(finder.flush())
    for channel in 0..channel_count {
      outside = List
        .filled_by(row + 1, at => at)
        .filter(at => not bursts.any(burst => burst.area.has(at, channel)))
      expect finder.background.quiet[channel].into_list()
        == outside.last_items(24).map(at => sky.rows[at][channel])
    }
  }
}

// It falls through channels 4 to 43 in a triangle that's `side` rows on each side.
type Ray { row: Length, quarters: Small, side: Small, power: Length }
type Glitch = spike(Length, Channel, Wild) | flash(Length, Small) | glow(Length, Channel)
type Wild = bright | highest | lowest
type Rays = List<Ray> where 1 <= it.size <= 4
type Glitches = List<Glitch> where it.size <= 6

table reading_of(wild: Wild) -> F32 {
  :bright  => 300.0
  :highest => F32.max_value()
  :lowest  => -F32.max_value()
}

fn sky_with(rays: [Ray], glitches: [Glitch], is_noisy: Bool) -> Sky {
  var sky = if is_noisy {
    Sky.quiet(240)
  } else {
    Sky { rows: List.filled(240, List.filled(48, F32(50))) }
  }

  for ray in rays {
    side = Int(ray.side)
    for step in 0..40 {
      for away in -side..=side {
        row = 70 + ray.row + step * Int(ray.quarters) / 4 + away
        sky.light((row, row + 1), (4 + step, 5 + step), F32(ray.power * (side + 1 - away.abs())))
      }
    }
  }

  for glitch in glitches {
    match glitch {
      :spike(row, channel, wild) => sky.rows[70 + row][channel] = reading_of(wild)
      :flash(row, count) =>
        sky.light((70 + row, 71 + row + Int(count) / 4), (0, channel_count), 90.0)
      :glow(row, channel) => sky.light((50 + row, 240), (channel, channel_count), 8.0)
    }
  }

  sky
}

// The rate of the least-squares line, by the textbook's formula.
fn plain_rate(points: [Point]) -> F64 {
  count = F64(points.size)
  (mhz, seconds) = (points.sum(each => each.frequency), points.sum(each => each.seconds))
  (count * points.sum(each => each.frequency.powi(2)) - mhz * mhz)
    / (count * points.sum(each => each.frequency * each.seconds) - mhz * seconds)
}

test "in any sky, tracks are in order, share no reading and have no point above the peak" (
  rays: Rays,
  glitches: Glitches,
  is_noisy: Bool,
  is_padded: Bool,
  named: Set<Channel>,
  gap_rows: Small,
  lead_in_rows: Small,
  min_channels: Small,
  flush_row: u8,
) {
  settings = Settings { ..brisk, gap_rows, lead_in_rows, min_channels: 3 + min_channels }
  mhz = List.filled_by(channel_count, at => 100.0 - F64(if is_padded { at / 5 } else { at }))
  var finder = Finder.new(mhz, named.keys().first_items(8).map(each => Int(each)), settings)
  var bursts = List<Burst>(), taken = Set<(Size, Size)>()
  sky = sky_with(rays, glitches, is_noisy)
  for row, readings in sky.rows {
    bursts.append(finder.push(readings))
    if row == flush_row or row == 239 { bursts.append(finder.flush()) }
  }

  for burst in bursts {
    expect burst.tracks.map(each => each.points[0].seconds).is_sorted()
    for each in burst.tracks {
      expect (each.rate / plain_rate(each.points)).is_near(1.0, 1e-6)
      for at, point in each.points {
        level = burst.levels[point.channel - burst.area.first_channel]
        expect point.strength == F64(sky.rows[point.row][point.channel]) - level
        expect burst.peak is some(peak) and point.strength <= peak.strength
        expect point.seconds.is_near(0.5 * F64(point.row), 0.25)
        expect at == 0 or each.points[at - 1].channel < point.channel
        expect not taken.has((point.row, point.channel))
        taken.add((point.row, point.channel))
      }
    }
  }
}
