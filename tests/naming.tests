// Changes the named channels while a finder runs, in noiseless skies. Channel c is at 220 - c MHz,
// and there are four rows a second. hosts/c/radar.c tries noisy skies.

import ../burstfinder { Burst, Finder }
import ../src/area { Area }
import ../src/settings { Settings }
import ./sky { Sky, brisk, frequencies, only }

fn channels(first: Int, last: Int) -> List<Int> {
  List.filled_by(last - first + 1, at => first + at)
}

fn band() -> List<Int> { channels(100, 119) }

fn sweeps_at(rows: [Int]) -> Sky {
  var sky = Sky { rows: List.filled(1400, List.filled(200, F32(100))) }
  for row in rows {
    for channel in 20..=179 {
      for at, power in [10.0, 20.0, 30.0, 20.0, 10.0] {
        sky.rows[row + channel - 20 + at][channel] += F32(power)
      }
    }
  }

  sky
}

fn finder_with(named: [Int]) -> Finder {
  Finder.new(List.filled_by(200, at => 220.0 - F64(at)), named, Settings.standard(0.25, 1.0))
}

// A list that's given just before a row.
data Change { row: Int, named: List<Int> }

fn before(row: Int, named: [Int]) -> Change { Change { row, named } }

fn Sky.run(self, take finder: Finder, changes: [Change]) -> List<Burst> {
  var running = finder, bursts = List<Burst>()
  for row, readings in @rows {
    for change in changes {
      if change.row == row { running.name_channels(change.named) }
    }

    bursts.append(running.push(readings))
  }

  bursts + running.flush()
}

fn Sky.watch(self, named: [Int], changes: [Change]) -> List<Burst> {
  @run(finder_with(named), changes)
}

fn listed_by(burst: Burst) -> List<Int> { burst.masked_channels.map(channel => Int(channel)) }

fn expect_sweep(burst: Burst, first_row: Size, listed: [Int]) {
  expect burst.area
    == Area { first_row, last_row: first_row + 163, first_channel: 20, last_channel: 179 }
  expect burst.drift_rate.is_near(-4.0, 0.01) and listed_by(burst) == listed
  expect burst.tracks.map(each => each.points.map(point => Int(point.channel)))
    == [channels(20, 179).filter(channel => not listed.has(channel))]
}

fn expect_lists(bursts: [Burst], first: [Int], second: [Int]) {
  expect bursts.size == 2
  expect_sweep(bursts[0], 400, first)
  expect_sweep(bursts[1], 1000, second)
}

fn two_sweeps() -> Sky { sweeps_at([400, 1000]) }

test "a newly named band is masked and listed" {
  expect_lists(two_sweeps().watch([], [before(950, band())]), [], band())
}

test "a band that's no longer named is traced and measured" {
  expect_lists(two_sweeps().watch(band(), [before(950, [])]), band(), [])
}

test "a list replaces the old one whole, in any order and with repeats" {
  expect_lists(two_sweeps().watch(band(), [before(950, [61, 60, 61])]), band(), [60, 61])
}

test "a list is refused with its first number that's no channel, and the old one holds" {
  sky = two_sweeps()
  var finder = finder_with(band())
  first = Sky { rows: sky.rows[..950] }.push_to(edit finder)
  expect finder.name_channels([60, 200, -1]) fails :no_such_channel(200)
  expect finder.name_channels([-1, 200]) fails :no_such_channel(-1)
  expect_lists(first + Sky { rows: sky.rows[950..] }.run(finder, []), band(), band())
}

test "a channel that's no longer named stays masked if it stands out, from that very row" {
  var sky = two_sweeps()
  sky.light((0, 1400), (110, 111), 300.0)
  expect_lists(sky.watch(band(), [before(each(950, 960), [])]), band(), [110])

  var finder = finder_with(band())
  _ = Sky { rows: sky.rows[..310] }.push_to(edit finder)
  finder.name_channels([])
  _ = Sky { rows: sky.rows[310..313] }.push_to(edit finder)
  expect finder.mask.is_masked == List.filled_by(200, channel => channel == 110)
}

test "only the last list before a row counts" {
  changes = [before(0, [60, 61]), before(950, [70]), before(950, [80])]
  expect_lists(two_sweeps().watch(band(), changes), [60, 61], [80])
}

test "a band is listed just when it's named in a row of the cutout, which is 360 to 563" {
  (first, end, is_listed) =
    each((300, 360, false), (300, 361, true), (480, 481, true), (563, 564, true), (564, 565, false))
  burst = only(sweeps_at([400]).watch([], [before(first, band()), before(end, [])]))
  expect_sweep(burst, 400, if is_listed { band() } else { [] })
}

test "a list changes nothing about a burst that has ended, but hasn't been reported" {
  sky = sweeps_at([400])
  change = before(each(564..570), if each(false, true) { channels(0, 199) } else { [] })
  expect sky.watch(band(), [change]) == sky.watch(band(), [])
}

test "nor does one that's followed by a flush, and it holds after that" {
  sky = two_sweeps()
  var finder = finder_with([])
  expect Sky { rows: sky.rows[..564] }.push_to(edit finder).is_empty()
  finder.name_channels(band())
  first = finder.flush()
  expect_lists(first + Sky { rows: sky.rows[564..] }.run(finder, []), [], band())
}

test "a radar's last rows stay masked, though they're traced after its band is freed" {
  var sky = sweeps_at([]), finder = finder_with(band())
  sky.light((398, 400), (100, 120))
  for row, readings in sky.rows[..410] {
    if row == 400 { finder.name_channels([]) }
    _ = finder.push(readings)

    // Learning would wait for a ridge.
    expect finder.background.next_row == finder.crackles.next_row
  }
}

type Channel = Int where 0 <= it < 48
type Channels = List<Channel> where it.size <= 12

fn ints(named: Channels) -> List<Int> { named.map(channel => Int(channel)) }

// It has two bursts, a transmitter and a spark.
fn busy_sky() -> Sky {
  var sky = Sky.quiet(256)
  sky.sweep(60, 2.0, dwell: 6)
  sky.sweep(200, 0.5, dwell: 4)
  sky.light((100, 102), (0, 48))
  sky.transmit((0, 150), (30, 31))
  sky
}

fn brisk_finder(named: Channels) -> Finder { Finder.new(frequencies(), ints(named), brisk) }

test "a list before the first row is as good as one that the finder was made with" (
  made: Channels,
  given: Channels,
) {
  expect busy_sky().run(brisk_finder(made), [before(0, ints(given))])
    == busy_sky().run(brisk_finder(given), [])
}

test "a list that's taken back before the next row changes nothing" (
  made: Channels,
  passing: List<(u8, Channels)>,
) {
  changes = passing.flat_map(((row, named)) => {
    [before(row, ints(named)), before(row, ints(made).reversed())]
  })

  expect busy_sky().run(brisk_finder(made), changes) == busy_sky().run(brisk_finder(made), [])
}

test "a burst is reported whole, whenever a band that it crosses is named or freed" {
  row = each(401, 478, 481, 485, 490, 499, 503, 520, 563)
  (named, given) = each((band(), List<Int>()), (List<Int>(), band()))
  expect_sweep(only(sweeps_at([400]).watch(named, [before(row, given)])), 400, band())
}

test "so is one that can't be seen in the band once that's freed" {
  var sky = sweeps_at([400])
  row = each(470, 490)
  sky.light((0, row), (100, 120), 300.0)
  expect_sweep(only(sky.watch(band(), [before(row, [])])), 400, band())
}

test "so is one whose band is moved while it's behind that" {
  sky = sweeps_at([400])
  expect_sweep(
    only(sky.watch(channels(60, 69), [before(447, channels(70, 139))])),
    400,
    channels(60, 139),
  )
}

// A band is at least six channels from each end of the burst.
type Inner = Int where 10 <= it <= 37
type Delay = Int where 0 <= it <= 100
type Renamings = List<(Delay, Inner, Inner)> where it.size <= 4

test "a slow burst is reported once, and lists what was named, however the list changes meanwhile" (
  renamings: Renamings,
  is_fast: Bool,
  is_reversed: Bool,
) {
  var sky = Sky.quiet(300), row = 70, changes = List<Change>()
  sky.sweep(70, if is_fast { 1.0 } else { 5.0 }, dwell: 8)
  for (delay, first, end) in renamings {
    named = List.filled_by(max(end - first, 0), at => first + at)
    changes.push(before(row, named.map(channel => if is_reversed {
      47 - channel
    } else {
      channel
    })))

    row += 1 + if is_fast { delay / 5 } else { delay }
  }

  if is_reversed { sky.rows = sky.rows.map(readings => readings.reversed()) }
  mhz = if is_reversed { frequencies().reversed() } else { frequencies() }
  burst = only(sky.run(Finder.new(mhz, [], brisk), changes))
  expect burst.area.first_row == 70 and burst.area.channel_count() == 40
  expect listed_by(burst) == channels(0, 47).filter(channel => {
    changes.any(change => change.row <= burst.area.last_row and change.named.has(channel))
  })
}

test "a burst is reported once if a band is named around it, just after it came out of another" {
  bursts = sweeps_at([400]).watch(channels(53, 60), [before(each(455..465), channels(57, 96))])
  expect_sweep(only(bursts), 400, channels(53, 96))
}

test "so is one that shows between two masks, in a band that has been freed" {
  changes = [before(420, channels(56, 94) + channels(112, 132))]
  expect_sweep(only(sweeps_at([400]).watch(channels(85, 132), changes)), 400, channels(56, 132))
}

test "if all that a burst has lit is named, what it had done is reported on its own" {
  bursts = sweeps_at([400]).watch([], [before(440, channels(10, 99))])
  expect bursts.map(burst => (burst.area.first_channel, burst.area.last_channel))
    == [(20, 59), (100, 179)]
}

test "the list may change before every row" {
  changes = List.filled_by(700, row => before(row, [100 + row % 20]))
  expect_lists(two_sweeps().watch([], changes + [before(700, [])]), band(), [])
}
