// Defines the terms of the finder's claims. None of this is ever run.

part of burstfinder

// What's promised of every burst that's reported.
spec fn Finder.vouches_for(self, burst: Burst, run_start: Int) -> Bool {
  // The background will never learn from it.
  @background.bursts.has(burst.area) and @is_sound(burst, run_start)
}

spec fn Finder.is_sound(self, burst: Burst, run_start: Int) -> Bool {
  @has_made_well(burst, run_start)
    and @has_listed_masks(burst)
    and clear_channel_count(burst, @crackles, channel => @was_unmasked(burst.cutout.area, channel))
      >= @settings.min_channels
}

// Counts the channels that pass a test, and had a bright reading during a burst.
spec fn clear_channel_count(
  burst: Burst,
  crackles: CrackleFilter,
  is_clear: fn(Int) -> Bool,
) -> Int {
  range_list(burst.area.first_channel, burst.area.last_channel + 1)
    .count(channel => is_lit_during(burst, channel, crackles) and is_clear(channel))
}

spec fn is_lit_during(burst: Burst, channel: Int, crackles: CrackleFilter) -> Bool {
  any row in burst.area.first_row..burst.area.last_row + 1 { crackles.was_bright(row, channel) }
}

// Says that a channel wasn't named or masked in any of a cutout's rows.
spec fn Finder.was_unmasked(self, cut: Area, channel: Int) -> Bool {
  @was_unmasked_in(cut.first_row, cut.last_row, channel)
}

spec fn Finder.was_unmasked_in(self, first_row: Int, last_row: Int, channel: Int) -> Bool {
  every row in first_row..last_row + 1 {
    not @names.was_named(row, channel)
      and not (0 <= row < @masks.size and is_set(@masks[row], channel))
  }
}

spec fn Finder.has_made_well(self, burst: Burst, run_start: Int) -> Bool {
  (area, cut) = (burst.area, burst.cutout.area)

  // It's no transmitter on one channel, and no instant crackle.
  area.last_channel - area.first_channel + 1 >= @settings.min_channels
    and area.last_row - area.first_row + 1 >= 3
    and burst.drift_rate < 0.0
    and @has_measured(burst)
    // Its cutout has all of it and its lead-in, just as they were pushed.
    and cut.first_row == max(area.first_row - @settings.lead_in_rows, run_start)
    and cut.last_row == area.last_row
    and cut.first_channel == area.first_channel
    and cut.last_channel == area.last_channel
    and cut.last_channel < @history.channel_count
    and history.is_exact(burst.cutout, @history.stream)
}

// Says that a burst lists each of its cutout's channels that was named or masked in any of its
// rows.
spec fn Finder.has_listed_masks(self, burst: Burst) -> Bool {
  (cut, listed) = (burst.cutout.area, burst.masked_channels)
  is_listed_in_order(burst) and every channel in cut.first_channel..cut.last_channel + 1 {
    listed.has(channel) or @was_unmasked(cut, channel)
  }
}

spec fn is_listed_in_order(burst: Burst) -> Bool {
  (area, listed) = (burst.area, burst.masked_channels)
  (every at in 1..listed.size { listed[at - 1] < listed[at] })
    and every channel in listed { area.first_channel <= channel <= area.last_channel }
}

spec fn is_set(flags: [Bool], channel: Int) -> Bool { 0 <= channel < flags.size and flags[channel] }

// Says that a burst lists the channels of its cutout in which it was hidden or a transmitter was
// found, and no others.
spec fn Finder.lists_just(self, burst: Burst, piece: Ridge, scene: Scene) -> Bool {
  every channel in burst.area.first_channel..burst.area.last_channel + 1 {
    burst.masked_channels.has(channel)
      == (interference.is_hidden_from(piece, channel, scene.is_masked, scene.onsets)
        or is_set(@transmitters_in(burst.cutout.area, scene), channel))
  }
}

// Says that a burst is a piece of a ridge, and lists just what that piece should.
spec fn Finder.lists_exactly(self, burst: Burst, whole: Ridge) -> Bool {
  scene = @scene_of(whole)
  any piece in @pieces_of(scene) {
    piece.area == burst.area and @lists_just(burst, piece, scene)
  }
}

// Says that a burst's duration and frequencies are those of its area.
spec fn Finder.has_measured(self, burst: Burst) -> Bool {
  area = burst.area
  if area.last_channel >= @frequencies.size { return false }
  (one_end, other_end) = (@frequencies[area.first_channel], @frequencies[area.last_channel])
  identical(burst.duration_seconds, F64(area.last_row - area.first_row + 1) * @settings.row_seconds)
    and (burst.high_frequency == one_end or burst.high_frequency == other_end)
    and (burst.low_frequency == one_end or burst.low_frequency == other_end)
    and every channel in area.first_channel..area.last_channel + 1 {
      burst.low_frequency <= @frequencies[channel] <= burst.high_frequency
    }
}

// Says that a burst has its channels' estimates from a background that hadn't learned its first
// row, or any after that.
spec fn has_background(burst: Burst, background: Background) -> Bool {
  cut = burst.cutout.area
  background.next_row <= burst.area.first_row
    and cut.last_channel < background.estimates.size
    and burst.levels.size == cut.last_channel - cut.first_channel + 1
    and burst.noises.size == burst.levels.size
    and every at in 0..burst.levels.size {
      identical(burst.levels[at], background.estimates[cut.first_channel + at].level)
        and identical(burst.noises[at], background.estimates[cut.first_channel + at].noise)
    }
}

// Says that a burst's peak and points can all be checked against its cutout, and that its tracks
// are long enough and fall.
spec fn Finder.can_be_checked(self, burst: Burst) -> Bool {
  (if burst.peak is some(peak) {
    @has_reading(burst, peak.row, peak.channel, peak.frequency, peak.strength)
  })
    and every each in burst.tracks {
      each.rate < 0.0
        and each.points.size >= @settings.min_channels
        and every point in each.points {
          @has_reading(burst, point.row, point.channel, point.frequency, point.strength)
        }
    }
}

spec fn Finder.has_reading(
  self,
  burst: Burst,
  row: Int,
  channel: Int,
  frequency: F64,
  strength: F64,
) -> Bool {
  area = burst.area
  area.first_row <= row <= area.last_row
    and area.first_channel <= channel <= area.last_channel
    and not burst.masked_channels.has(channel)
    and channel < @frequencies.size
    and identical(frequency, @frequencies[channel])
    and gauge.is_strength(strength, row, channel, burst.cutout, burst.levels)
}

// The most rows that wait in the crackle filter.
spec fn Finder.most_waiting(self) -> Int { @settings.spark_rows() + 2 }

spec fn is_all_bright(span: Span, crackles: CrackleFilter) -> Bool {
  every channel in span.first..span.last + 1 { crackles.was_bright(span.row, channel) }
}

// Says that each row's mask had the channels that were named in it, and no others but those that
// the mask can still tell were spoiled.
spec fn accounts_for(mask: Mask, names: Names, masks: [List<Bool>]) -> Bool {
  every row, is_masked in masks {
    every channel in 0..is_masked.size {
      if names.was_named(row, channel) {
        is_masked[channel]
      } else {
        not is_masked[channel] or mask.was_spoiled_since(row, channel)
      }
    }
  }
}

spec fn Finder.is_set_up_like(self, other: Finder) -> Bool {
  identical(@settings, other.settings)
    and identical(@frequencies, other.frequencies)
    and @names.latest == other.names.latest
}

// Says that some channels will be named in the next row, and no others.
spec fn Finder.names_just(self, channels: [Int]) -> Bool {
  every channel in 0..@frequencies.size { is_set(@names.latest, channel) == channels.has(channel) }
}

spec fn is_monotonic(mhz: [F64]) -> Bool { never_falls(mhz) or never_rises(mhz) }

spec fn never_falls(mhz: [F64]) -> Bool {
  every later in 0..mhz.size {
    every at in 0..later + 1 { mhz[at] <= mhz[later] }
  }
}

spec fn never_rises(mhz: [F64]) -> Bool {
  every later in 0..mhz.size {
    every at in 0..later + 1 { mhz[at] >= mhz[later] }
  }
}

// A finder that's given a list before its first row is the very one that's made with that list.
pub fn naming_first_is_making(
  frequencies: [F64],
  made: [Int],
  given: [Int],
  settings: Settings,
) -> ProofOnly<Bool> {
  claim if succeeds { result }

  var renamed = Finder.new(frequencies, made, settings)
  renamed.name_channels(given)
  fresh = Finder.new(frequencies, given, settings)
  proof_only(identical(renamed, fresh))
}
