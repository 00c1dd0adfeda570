// Measures a ridge in the few channels on one side of a mask.

import ./passage { Passage }
import ./stats { median }

// Neighboring channels. Both ends are included.
pub data Band { first: Size, last: Size } where first <= last

pub fn Band.between(one: Size, other: Size) -> Band {
  Band { first: min(one, other), last: max(one, other) }
}

pub fn Band.overlaps(self, other: Band) -> Bool { @first <= other.last and other.first <= @last }

pub fn Band.size(self) -> Int { @last - @first + 1 }

// A visit is measured in at most this many channels, and only has a slope if it lit the least.
pub const most_channels = 6
pub const least_channels = 3

// A spell in which a ridge lit some of the channels beside a mask.
pub data Visit {
  first_row: Size,
  last_row: Size,
  // The lit channel that's nearest the mask, its last light, and the rows from its first to that.
  edge: Size,
  edge_last_row: Size,
  edge_rows: Int,
  channel_count: Int,
  // The rows that it took to fall by a channel, going by the slope of its passages.
  pace: F64,
  // The usual weight of its passages. That's a rougher pace, which even one channel has.
  weight: F64,
  // The row at which its slope meets the middle of the mask.
  midway_row: F64,
}

// Returns the visits to one side of a mask, oldest first. `channels` is from `passage.by_channel`.
pub fn find(
  channels: [List<Passage>],
  side: Band,
  mask: Band,
  downward: Int,
  gap_rows: Int,
) -> List<Visit> {
  from = channels.partition_point(passages => passages[0].channel < side.first)
  to = channels.partition_point(passages => passages[0].channel <= side.last)
  var spells = List<List<Passage>>(), dark_from = 0
  for each in channels[from..to].join([]).sorted_by(each => each.first_row) {
    if spells.is_empty() or each.first_row - dark_from > gap_rows { spells.push([]) }
    spells[spells.size - 1].push(each)
    dark_from = max(dark_from, each.last_row + 1)
  }

  spells.map(spell => Visit.of(spell, F64(mask.first + mask.last) / 2.0, downward))
}

// Medians keep a transmitter or a speck among the channels from moving the measures.
fn Visit.of(spell: [Passage], midway: F64, downward: Int) -> Visit {
  var core = spell.sorted_by(each => ((F64(each.channel) - midway).abs(), -each.weight))
  core.dedup_by(each => each.channel)
  core.truncate(most_channels)

  var slopes = List<F64>()
  for i, one in core {
    for other in core[..i] {
      slopes.push((one.middle_row() - other.middle_row()) / F64(one.channel - other.channel))
    }
  }

  slope = if core.size >= least_channels { median(slopes) } else { 0.0 }
  at_edge = spell.filter(each => each.channel == core[0].channel)
  Visit {
    first_row: spell[0].first_row,
    last_row: spell.map(each => each.last_row).max() else panic("a spell has a passage"),
    edge: core[0].channel,
    edge_last_row: at_edge[at_edge.size - 1].last_row,
    edge_rows: at_edge[at_edge.size - 1].last_row - at_edge[0].first_row + 1,
    channel_count: core.size,
    pace: slope * F64(downward),
    weight: core.map(each => each.weight).sorted()[(core.size - 1) / 2],
    midway_row: median(core.map(each => each.middle_row() + slope * (midway - F64(each.channel)))),
  }
}

// One burst's weights may differ by this ratio, from each other and from its pace.
const weight_ratio = 6.0

// A few channels only give a pace to within this many rows a channel.
const pace_error = 1.0

// Says whether it falls, as a transmitter or a crackle doesn't.
pub fn Visit.slides(self) -> Bool { @pace * weight_ratio >= @weight }

// The row at which it would reach a mask's low side, if it kept its pace.
pub fn Visit.due_row(self, mask: Band) -> F64 { @midway_row + @pace * F64(mask.size() + 1) / 2.0 }

// By how many rows two visits on opposite sides miss each other behind the mask.
pub fn Visit.misfit(self, other: Visit) -> F64 { (@midway_row - other.midway_row).abs() }

// A jumble of flashes and transmitters can have a pace by chance, but it seldom has the weight too.
// So what's over before a burst is due is held to this closer ratio.
const early_weight_ratio = 2.0

// Says whether a visit to a mask's low side looks just like this one, coming out.
pub fn Visit.is_repeated_by(self, exit: Visit, mask: Band) -> Bool {
  rows_early = @due_row(mask) - F64(exit.last_row)
  (lighter, heavier) = (min(@weight, exit.weight), max(@weight, exit.weight))
  exit.channel_count >= least_channels
    and rows_early <= pace_error * F64(mask.size()) / 2.0
    and (rows_early <= 0.0 or heavier <= early_weight_ratio * lighter)
    // A burst slows down within reason, and doesn't speed up.
    and exit.pace <= 4.0 * max(@pace, 0.0) + pace_error
    and @pace <= 2.0 * max(exit.pace, 0.0) + pace_error / 2.0
    and heavier <= weight_ratio * lighter + pace_error
}
