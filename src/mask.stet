// Keeps track of the channels that can't be trusted to show a burst.

import ./stats { Estimate }

pub type Mask {
  // The channels that the observatory named, which are always masked.
  pub readonly is_named: List<Bool>,
  pub readonly is_masked: List<Bool>,
  // For each channel, the row at which its last mask was lifted, or 0.
  lifted_at: List<Size>,
} where is_named.size == is_masked.size and lifted_at.size == is_masked.size
  claim every channel in 0..@is_named.size {
    if @is_named[channel] { @is_masked[channel] }
  }

pub spec fn Mask.was_masked_since(self, row: Int, channel: Int) -> Bool {
  0 <= channel < @is_masked.size and (@is_masked[channel] or @lifted_at[channel] > max(row, 0))
}

pub fn Mask.new(is_named: [Bool]) -> Mask {
  Mask { is_named, is_masked: is_named, lifted_at: List.filled(is_named.size, 0) }
}

// Masks the channels whose background stands out, from this row on, and unmasks the others.
pub fn Mask.update(edit self, estimates: [Estimate], row: Size) {
  require estimates.size == @is_masked.size
  claim @is_named == old @is_named

  // The time that a mask is lifted is kept, and no other.
  claim every channel in 0..@is_masked.size {
    is_lifted = (old @is_masked)[channel] and not @is_masked[channel]
    @lifted_at[channel] == if is_lifted { row } else { (old @lifted_at)[channel] }
  }

  for channel in 0..estimates.size {
    is_masked = @is_named[channel] or stands_out(channel, estimates, @is_named)
    if @is_masked[channel] and not is_masked { @lifted_at[channel] = row }
    @is_masked[channel] = is_masked
  }
}

// Says which channels were masked at any time from a row on.
pub fn Mask.masked_since(self, row: Int) -> List<Bool> {
  claim result.size == @is_masked.size
  claim every channel in 0..result.size { result[channel] == @was_masked_since(row, channel) }

  List.filled_by(
    @is_masked.size,
    channel => @is_masked[channel] or @lifted_at[channel] > max(row, 0),
  )
}

// A channel is compared with this many on each side, so a wider band of interference is missed.
const neighbors = 12

// How many standard deviations from its neighbors' level a channel has to be.
const level_ratio = 8.0

// How many times its neighbors' noise a channel has to have.
const noise_ratio = 4.0

// A transmitter raises a channel's level or its noise, and a dead channel's level is low.
fn stands_out(channel: Size, estimates: [Estimate], is_named: [Bool]) -> Bool {
  var around = List<Estimate>()
  for at in max(channel - neighbors, 0)..min(channel + neighbors + 1, estimates.size) {
    if at == channel or not is_named[at] { around.push(estimates[at]) }
  }

  // A receiver's gain ripples from channel to channel, so the levels' own scatter counts as noise.
  levels = stats.estimate(around.map(each => each.level))
  noise = stats.median(around.map(each => each.noise))
  own = estimates[channel]
  (own.level - levels.level).abs() > level_ratio * max(levels.noise, noise)
    or own.noise > noise_ratio * noise
}
