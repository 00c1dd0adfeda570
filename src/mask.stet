// Keeps track of the channels that can't be trusted to show a burst.

import ./names { either }
import ./stats { Estimate }

pub type Mask {
  // The channels that the observatory named for the row that's being traced.
  pub readonly is_named: List<Bool>,
  // The channels whose background stands out. One isn't judged again while it's named.
  pub readonly is_spoiled: List<Bool>,
  pub readonly is_masked: List<Bool>,
  // For each channel, the row at which it last stopped being spoiled, or 0.
  lifted_at: List<Size>,
}
  where is_named.size == is_masked.size
    and is_spoiled.size == is_masked.size
    and lifted_at.size == is_masked.size
  claim every channel in 0..@is_masked.size {
    @is_masked[channel] == (@is_named[channel] or @is_spoiled[channel])
  }

pub spec fn Mask.was_spoiled_since(self, row: Int, channel: Int) -> Bool {
  0 <= channel < @is_masked.size and (@is_spoiled[channel] or @lifted_at[channel] > max(row, 0))
}

pub fn Mask.new(channel_count: Size) -> Mask {
  nowhere = List.filled(channel_count, false)
  Mask {
    is_named: nowhere,
    is_spoiled: nowhere,
    is_masked: nowhere,
    lifted_at: List.filled(channel_count, 0),
  }
}

// Masks these channels in place of those that were named. Call `update` next, since what stands out
// depends on them.
pub fn Mask.name(edit self, is_named: [Bool]) {
  self = Mask { ..self, is_named, is_masked: either(is_named, @is_spoiled) }
}

// Masks the channels whose background stands out, from this row on, and unmasks the others.
// `has_glowed` says which channels have had a continuum, if any have.
pub fn Mask.update(edit self, estimates: [Estimate], row: Size, has_glowed: [Bool] = []) {
  require estimates.size == @is_masked.size
  claim @is_named == old @is_named

  // The time that a mask is lifted is kept, and no other.
  claim every channel in 0..@is_masked.size {
    is_lifted = (old @is_spoiled)[channel] and not @is_spoiled[channel]
    @lifted_at[channel] == if is_lifted { row } else { (old @lifted_at)[channel] }
  }

  // Between a continuum and the band's end there may be too few channels to outvote it.
  first_glow = has_glowed.find(true) else 0
  end_of_glow = (has_glowed.find_last_where(glowed => glowed) else estimates.size - 1) + 1
  for channel in 0..estimates.size {
    if @is_named[channel] { continue }
    peers = if channel < first_glow {
      estimates[..first_glow]
    } else if channel >= end_of_glow {
      estimates[end_of_glow..]
    } else {
      estimates
    }

    is_spoiled = stands_out(channel, estimates, @is_named, peers)
    if @is_spoiled[channel] and not is_spoiled { @lifted_at[channel] = row }
    @is_spoiled[channel] = is_spoiled
    @is_masked[channel] = is_spoiled
  }
}

// Says which channels were spoiled at any time from a row on.
pub fn Mask.spoiled_since(self, row: Int) -> List<Bool> {
  claim result.size == @is_masked.size
  claim every channel in 0..result.size { result[channel] == @was_spoiled_since(row, channel) }

  List.filled_by(
    @is_masked.size,
    channel => @is_spoiled[channel] or @lifted_at[channel] > max(row, 0),
  )
}

// A channel is compared with this many on each side, so a wider band of interference is missed.
const neighbors = 12

// How many standard deviations from its neighbors' level a channel has to be.
const level_ratio = 8.0

// How many times its neighbors' noise a channel has to have.
const noise_ratio = 4.0

// A transmitter raises a channel's level or its noise, and a dead channel's level is low. If it has
// only a few `peers`, it has to be low for them too.
fn stands_out(channel: Size, estimates: [Estimate], is_named: [Bool], peers: [Estimate]) -> Bool {
  var around = List<Estimate>()
  for at in max(channel - neighbors, 0)..min(channel + neighbors + 1, estimates.size) {
    if at == channel or not is_named[at] { around.push(estimates[at]) }
  }

  // A receiver's gain ripples from channel to channel, so the levels' own scatter counts as noise.
  levels = stats.estimate(around.map(each => each.level))
  noise = stats.median(around.map(each => each.noise))
  own = estimates[channel]
  limit = level_ratio * max(levels.noise, noise)
  is_low = levels.level - own.level > limit
    and (not 3 <= peers.size <= neighbors
      or peers.size == estimates.size
      or stats.median(peers.map(each => each.level)) - own.level > limit)
  is_low or own.level - levels.level > limit or own.noise > noise_ratio * noise
}
