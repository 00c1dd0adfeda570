// Finds sweeping solar radio bursts in a stream of spectra. The program that owns the receiver
// makes a Finder, and pushes it a row of readings at a time.

part src/promises

import ./src/area { Area }
import ./src/background { Background }
import ./src/continuum { View }
import ./src/crackles { CrackleFilter }
import ./src/dive
import ./src/flash
import ./src/gauge { Gauge, Peak }
import ./src/history { Cutout, History }
import ./src/interference { Onset }
import ./src/lane { Lanes }
import ./src/mask { Mask }
import ./src/measure { Measures }
import ./src/names { Names, either }
import ./src/ridge { Ridge, Span }
import ./src/settings { Setting, Settings }
import ./src/sweep
import ./src/tracer { Masks, Tracer }
import ./src/track { Track }
import ./src/train { Cut, Train }
import ./src/transmitter

pub data Burst {
  // The rows and channels in which it was bright.
  area: Area,
  duration_seconds: F64,
  // In MHz a second. It's always negative, since a burst falls. A lone burst that has a track has
  // that track's rate.
  drift_rate: F64,
  // The highest and lowest frequencies that it lit, in MHz.
  high_frequency: F64,
  low_frequency: F64,
  // It may have gone on, but it reached `max_burst_rows`, stopped moving, ran into something that
  // had stopped, or the finder was flushed.
  is_cut_short: Bool,
  // The burst's area, and the same channels for `lead_in_rows` before it.
  cutout: Cutout,
  // The cutout's channels that were masked or held a transmitter, in order. Their readings are left
  // as they were. A transmitter that never touched the burst, and hadn't been on for `steady_rows`
  // when the burst ended, may not be among them.
  masked_channels: List<Size>,
  // The background of each of the cutout's channels, from its first to its last. It was learned
  // only from rows before the burst began. The noise is a standard deviation.
  levels: List<F64>,
  noises: List<F64>,
  // The strongest reading in its own light that isn't in a listed channel, or a crackle, a spark or
  // a lone spike. Ties go to the earliest row, and then the highest frequency.
  peak: Peak?,
  // One for each burst that can be followed in its own light, in order of their first points'
  // times. No point is in a listed channel, or is a crackle, a spark or a lone spike.
  tracks: List<Track>,
}

// `bad_frequency` holds the channel whose frequency is out of order, or isn't a positive number.
// `no_such_channel` holds a number that was given as a channel to mask.
pub type BadSetup =
  | bad_setting(Setting)
  | too_few_channels
  | bad_frequency(Size)
  | no_such_channel(Int)

// `not_finite` holds the first channel whose reading is infinite or NaN.
pub type BadRow = wrong_size | not_finite(Size)

pub type Finder {
  settings: Settings,
  frequencies: List<F64>,
  history: History,
  names: Names,
  background: Background,
  mask: Mask,
  crackles: CrackleFilter,
  tracer: Tracer,
  // The latest train that was cut short, since the last flush.
  cut: Cut? = none,
  // The first row since the last flush.
  run_start: ProofOnly<Size> = proof_only(0),
  // For each row that has been traced, the channels that were masked in it.
  masks: ProofOnly<List<List<Bool>>> = proof_only([]),
}
  claim @settings.min_channels >= 3 and identical(@background.settings, @settings)
  claim identical(@crackles.settings, @settings)
  claim is_monotonic(@frequencies)
  // No row is learned while it could still be in a burst.
  claim @background.next_row <= @tracer.first_row <= @crackles.next_row <= @history.stream.size
  // Each row that's kept has its names.
  claim @names.next_row == @history.stream.size and @names.first_row <= @history.first_row
  claim @names.latest.size == @frequencies.size and @mask.is_masked.size == @frequencies.size
  // A row is traced with the names that it was pushed with, and no mask is forgotten.
  claim @masks.size == @crackles.next_row and accounts_for(@mask, @names, @masks)
  // Only bright readings are traced.
  claim @crackles.stream.size == @history.stream.size
  claim every span in @tracer.given { is_all_bright(span, @crackles) }
  // No ridge is kept for longer than `max_burst_rows`.
  claim identical(@tracer.settings, @settings) and @tracer.has_room_for(@crackles.next_row)
  // Just enough rows are kept for the lead-in of any burst that may yet be reported.
  claim @history.first_row == max(@run_start, @background.next_row - @settings.lead_in_rows)

// `frequencies` has each channel's frequency in MHz, in the order of a row's readings. They may
// rise or fall, and needn't be evenly spaced. `always_masked` lists the channels that are known to
// be spoiled, such as a broadcast band's. It may be empty, since narrow interference is found
// anyway.
export fn Finder.new(frequencies: [F64], always_masked: [Int], settings: Settings) -> Finder
    fails BadSetup {
  claim if succeeds {
    identical(result.settings, settings) and result.history.stream.size == 0
  }

  claim if succeeds { identical(result.frequencies, frequencies) }
  claim if succeeds { result.names_just(always_masked) }

  if settings.first_bad() is some(setting) { fail :bad_setting(setting) }
  if frequencies.size < settings.min_channels { fail :too_few_channels }
  if first_bad_frequency(frequencies) is some(channel) { fail :bad_frequency(channel) }

  downward = if frequencies[0] > frequencies[frequencies.size - 1] { 1 } else { -1 }
  Finder {
    settings,
    frequencies,
    history: History.new(frequencies.size),
    names: Names.new(flags_for(always_masked, frequencies.size)),
    background: Background.new(frequencies.size, settings),
    mask: Mask.new(frequencies.size),
    crackles: CrackleFilter.new(downward, settings),
    tracer: Tracer.new(0, downward, settings),
  }
}

// Replaces the channels that were named, in `always_masked` or here, from the next row that's
// pushed. The list may be empty, be in any order, and have repeats. It's refused with
// `no_such_channel` and the first number that's no channel, and then nothing changes. This isn't a
// flush, and you may call it at any time. A burst lists each channel that was named in any of its
// cutout's rows.
export fn Finder.name_channels(edit self, channels: [Int]) fails BadSetup {
  claim fails == channels.any(channel => not 0 <= channel < @frequencies.size)
  claim if channels.first_where(channel => not 0 <= channel < @frequencies.size) is some(first) {
    fails BadSetup.no_such_channel(number) and number == first
  }

  claim if fails { identical(self, old self) }
  claim if succeeds { @names_just(channels) }
  claim if (old self).names_just(channels) { identical(self, old self) }

  // The rows that were pushed keep their names, and nothing else is touched.
  claim identical(self, Finder { ..old self, names: @names })
  claim @names.stream == old @names.stream

  @names.replace(flags_for(channels, @frequencies.size))
}

// Says for each channel whether it's in a list.
fn flags_for(channels: [Int], channel_count: Size) -> List<Bool> fails BadSetup {
  var is_named = List.filled(channel_count, false)
  for channel in channels {
    if not 0 <= channel < channel_count { fail :no_such_channel(channel) }
    is_named[channel] = true
  }

  is_named
}

// Neighbors may be equal, since some receivers pad their rows by repeating a frequency. The ends
// may not, or nothing could ever fall.
fn first_bad_frequency(frequencies: [F64]) -> Size? {
  require frequencies.size > 0
  claim if result is none { is_monotonic(frequencies) }

  if frequencies.find_where(mhz => not (mhz.is_finite() and mhz > 0.0)) is some(at) { return at }
  last = frequencies.size - 1
  if frequencies[0] == frequencies[last] { return last }
  rises = frequencies[0] < frequencies[last]
  for at in 1..frequencies.size {
    invariant if rises { never_falls(frequencies[..at]) } else { never_rises(frequencies[..at]) }

    (before, mhz) = (frequencies[at - 1], frequencies[at])
    if (rises and mhz < before) or (not rises and mhz > before) { return at }
  }

  none
}

// Takes the next row, with a reading for each channel, and returns the bursts that are now known to
// have ended. A row that's refused changes nothing, and doesn't get a number.
export fn Finder.push(edit self, readings: [F32]) -> List<Burst> fails BadRow {
  claim fails == (readings.size != @frequencies.size or readings.any(x => not x.is_finite()))
  claim if fails { identical(self, old self) }
  claim if succeeds { identical(@history.stream, old @history.stream + [readings]) }
  claim if succeeds { @names.stream == old @names.stream + [old @names.latest] }
  claim if succeeds {
    every burst in result { @vouches_for(burst, @run_start) }
  }

  claim if succeeds {
    every burst in result {
      has_background(burst, old @background) and @can_be_checked(burst)
    }
  }

  claim if succeeds {
    @crackles.stream == old @crackles.stream + [(old @background).find_bright(readings)]
  }

  // However long it runs, it keeps only so many rows.
  claim if succeeds {
    @history.stream.size - @history.first_row
      <= @settings.max_burst_rows + @settings.lead_in_rows + @most_waiting()
  }

  claim @run_start == old @run_start and @is_set_up_like(old self)

  if readings.size != @frequencies.size { fail :wrong_size }
  if readings.find_where(x => not x.is_finite()) is some(channel) { fail :not_finite(channel) }

  @history.push(readings)
  @names.push()
  @crackles.push(@background.find_bright(readings), @background.find_heights(readings))
  bursts = @report(@trace_waiting(has_ended: false))
  @learn_before(@tracer.settle(@crackles.next_row))
  bursts
}

// Returns the bursts that are still going on. Call it when the stream ends, or where rows were
// lost. You may go on pushing afterward. The background is kept, and rows go on being numbered, but
// no burst or cutout will reach back across the break.
export fn Finder.flush(edit self) -> List<Burst> {
  claim identical(@history.stream, old @history.stream) and @run_start == @history.stream.size
  claim every burst in result { @vouches_for(burst, old @run_start) }
  claim every burst in result {
    has_background(burst, old @background) and @can_be_checked(burst)
  }

  claim @is_set_up_like(old self) and @crackles.stream == old @crackles.stream
  claim @names.stream == old @names.stream

  end = @history.next_row()
  ended = @trace_waiting(has_ended: true)
  open = @tracer.finish(:cut_short, @mask.is_masked, each => {
    masks_of(each, end - 1, @names, @history, @mask, @settings)
  })

  bursts = @report(ended + open)
  @learn_before(@tracer.settle(end))
  @history.forget_before(end)
  @run_start = proof_only(end)
  @crackles.restart()
  @cut = none
  bursts
}

// Passes the rows that the crackle filter can judge to the tracer, and returns the ridges that end.
// If the stream has ended, that's all of them.
fn Finder.trace_waiting(edit self, has_ended: Bool) -> List<Ridge> {
  claim @tracer.first_row == old @tracer.first_row and @crackles.stream == old @crackles.stream
  claim @crackles.next_row >= old @crackles.next_row
  claim @history.stream.size - @crackles.next_row <= if has_ended { 0 } else { @most_waiting() }
  claim every each in result { @tracer.may_return(each) }

  var ended = List<Ridge>()
  end = @history.next_row() - if has_ended { 0 } else { sweep.instant_rows }
  while @crackles.next_row < end {
    @take_up_names()
    if not has_ended and @crackles.is_waiting(@mask.is_masked) { break }
    row = @crackles.next_row
    @widen_masks(row)
    is_lit = @crackles.pop(@mask.is_masked)
    @masks = proof_only(@masks + [@mask.is_masked])

    // The background may have been learned again while the row waited in the filter.
    readings = @history.row(row)
    spans = ridge.spans_where(row, 0, is_lit.size - 1, channel => {
      is_lit[channel] and @background.is_bright(readings[channel], channel)
    })

    downward = @tracer.downward
    ridges = @tracer.advance(
      row,
      spans,
      @mask.is_masked,
      still => is_busy(still, row, @cut, @history, @background, @mask, @frequencies, downward),
      each => masks_of(each, row, @names, @history, @mask, @settings),
    )
    ended.append(ridges)
  }

  ended
}

// Masks the channels that were named for the next row to be traced.
fn Finder.take_up_names(edit self) {
  claim @mask.is_named == @names.stream[@crackles.next_row]

  is_named = @names.in_row(@crackles.next_row)
  if is_named == @mask.is_named { return }
  @mask.name(is_named)
  if not @background.estimates.is_empty() {
    @mask.update(@background.estimates, @crackles.next_row, @background.has_glowed)
  }
}

// Has the tracer wait longer for what's behind a mask, if a row that widens that has just settled.
fn Finder.widen_masks(edit self, now: Size) {
  claim @tracer.first_row == old @tracer.first_row and @tracer.given == old @tracer.given

  row = now - @settings.gap_rows - 1
  if row < @history.first_row or not @names.adds_in(row, since: @lead_in_start(row)) { return }
  @tracer.widen_masks(held => masks_of(held, now, @names, @history, @mask, @settings))
}

// Returns the bursts among some ridges that have ended, and keeps them out of the background.
fn Finder.report(edit self, ridges: [Ridge]) -> List<Burst> {
  proved require every whole in ridges { @tracer.may_return(whole) }
  claim every burst in result { @vouches_for(burst, @run_start) }
  claim every burst in result {
    has_background(burst, old @background) and @can_be_checked(burst)
  }

  claim every burst in result {
    any whole in ridges { (old self).lists_exactly(burst, whole) }
  }

  (bursts, glowing, cut) = @bursts_among(ridges)
  for burst in bursts { @background.leave_out(burst.area) }

  @background.expect_fading(glowing)
  if cut is some(latest) {
    @cut = latest

    // Only the start of a continuum that's under the train can be learned. That would pass for
    // noise, and hide the train's rest.
    @background.hold_estimates(latest.row)
  }

  bursts
}

// Returns the bursts among some ridges, the channels that had a continuum, and any train that was
// cut short.
fn Finder.bursts_among(self, ridges: [Ridge]) -> (List<Burst>, List<Size>, Cut?) {
  proved require every whole in ridges { @tracer.may_return(whole) }
  claim every burst in result.0 {
    burst.area.first_row >= @tracer.first_row and @is_sound(burst, @run_start)
  }

  claim every burst in result.0 {
    has_background(burst, @background) and @can_be_checked(burst)
  }

  claim every burst in result.0 {
    any whole in ridges { @lists_exactly(burst, whole) }
  }

  var bursts = List<Burst>(), glowing = List<Size>(), cut: Cut? = none
  for whole in ridges {
    if not sweep.is_large_enough(whole, @settings) { continue }
    scene = @scene_of(whole)
    glowing.append(scene.view.spells.map(spell => spell.channel))
    cut = Cut.of(whole, scene.trains, @settings) else cut
    for piece in @pieces_of(scene) {
      burst = @burst_from(piece, scene) else continue
      prove every channel in burst.area.first_channel..burst.area.last_channel + 1 {
        is_set(scene.is_masked, channel) or @was_unmasked(burst.cutout.area, channel)
      }

      bursts.push(burst)
    }
  }

  (bursts, glowing, cut)
}

// A ridge that has ended, the interference that hides some of it, and the distinct bursts around
// it. The sky around it is read without the channels in `is_ignored`, which are spoiled now or were
// named in its rows.
data Scene {
  view: View,
  is_masked: List<Bool>,
  is_ignored: List<Bool>,
  onsets: List<Onset>,
  trains: List<Train>,
}

fn Finder.scene_of(self, whole: Ridge) -> Scene {
  claim result.view.ridge.is_part_of(whole)
  claim every channel in 0..@frequencies.size {
    is_set(result.is_masked, channel)
      or @was_unmasked_in(@lead_in_start(whole.area.first_row), whole.area.last_row, channel)
  }

  is_still = not whole.standing.is_empty()
  is_ignored = ignored_for(whole, whole.area.last_row, @names, @history, @mask, @settings)
  trains = trains_near(whole.area, @cut, @history, @background, is_ignored, @frequencies)
  view = view_of(
    whole, whole.area, is_still, trains, @history, @background, is_ignored, @tracer.downward,
  )
  standing = interference.find_onsets(whole, (row, channel) => @height_at(row, channel), @settings)
  Scene {
    is_masked: @masked_for(view.ridge, is_ignored, trains),
    is_ignored,
    onsets: view.onsets(standing, @settings),
    view,
    trains,
  }
}

fn Finder.pieces_of(self, scene: Scene) -> List<Ridge> {
  interference.retrace(
    scene.view.ridge, scene.is_masked, scene.onsets, scene.trains, @tracer.downward, @settings,
  )
}

// Returns the channels that are spoiled now, or were named from a ridge's lead-in to a row. This
// and the next four take the finder's parts, since the tracer calls them.
fn ignored_for(
  whole: Ridge,
  last_row: Size,
  names: Names,
  history: History,
  mask: Mask,
  settings: Settings,
) -> List<Bool> {
  first_row = max(whole.area.first_row - settings.lead_in_rows, history.first_row)
  either(names.in_any_of(first_row, last_row), mask.is_spoiled)
}

fn masks_of(
  whole: Ridge,
  now: Size,
  names: Names,
  history: History,
  mask: Mask,
  settings: Settings,
) -> Masks? {
  if not names.have_changed() { return none }
  settled_row = max(whole.area.last_row, now - settings.gap_rows - 1)
  Masks {
    settled: ignored_for(whole, settled_row, names, history, mask, settings),
    latest: ignored_for(whole, now, names, history, mask, settings),
  }
}

// Says whether a burst is going on inside a ridge that stands still. Only its latest rows can tell.
fn is_busy(
  still: Ridge,
  row: Size,
  cut: Cut?,
  history: History,
  background: Background,
  mask: Mask,
  frequencies: [F64],
  downward: Int,
) -> Bool {
  settings = background.settings
  lately = Area {
    ..still.area,
    first_row: max(still.area.last_row - settings.steady_rows, still.area.first_row),
  }

  trains = trains_near(lately, cut, history, background, mask.is_masked, frequencies)
  train.keeps_open(trains, still, row, settings)
    or view_of(still, lately, true, trains, history, background, mask.is_masked, downward)
      .is_busy(settings)
}

// Returns the trains in and around an area.
fn trains_near(
  part: Area,
  cut: Cut?,
  history: History,
  background: Background,
  is_masked: [Bool],
  frequencies: [F64],
) -> List<Train> {
  train.find(
    history.around(part, background.settings.steady_rows),
    cut,
    (row, channel) => background.height_of(history.row(row)[channel], channel),
    is_masked,
    frequencies,
    background.settings,
  )
}

// Returns part of a ridge without its continua.
fn view_of(
  whole: Ridge,
  part: Area,
  is_still: Bool,
  trains: [Train],
  history: History,
  background: Background,
  is_masked: [Bool],
  downward: Int,
) -> View {
  claim result.ridge.is_part_of(whole)

  continuum.see_through(
    whole,
    is_still,
    history.around(part, background.settings.steady_rows),
    trains,
    (row, channel) => background.height_of(history.row(row)[channel], channel),
    is_masked,
    downward,
    background.settings,
  ) else View.plain(whole, history.channel_count)
}

// The channels that are ignored, or were spoiled since a ridge's lead-in began, and any new
// transmitters in it.
fn Finder.masked_for(self, whole: Ridge, is_ignored: [Bool], trains: [Train]) -> List<Bool> {
  claim every channel in 0..@mask.is_masked.size {
    if is_set(is_ignored, channel)
        or @mask.was_spoiled_since(@lead_in_start(whole.area.first_row), channel) {
      is_set(result, channel)
    }
  }

  var is_masked = either(is_ignored, @mask.spoiled_since(@lead_in_start(whole.area.first_row)))

  // A continuum may be left in a train's rows, and be lit far longer in one channel than the next.
  interference.mask_transmitters(whole, edit is_masked, @settings, (channel, around) => {
    trains.is_empty()
      or interference.outshines(
        channel,
        around,
        whole,
        (row, each) => @height_at(row, each),
        @settings,
      )
  })

  // A train keeps its ridge open, so a transmitter under it may never be found to stand still.
  for train in trains {
    during = train.part_of(whole.area) else continue
    is_held =
      transmitter.find(during, whole.still_rows(), trains, @history, @background, is_ignored)
    for channel in during.channels_where(is_held) { is_masked[channel] = true }
  }

  is_masked
}

fn Finder.transmitters_in(self, cutout: Area, scene: Scene) -> List<Bool> {
  transmitter.find(
    cutout,
    scene.view.ridge.still_rows(),
    scene.trains,
    @history,
    @background,
    scene.is_ignored,
  )
}

fn Finder.burst_from(self, ridge: Ridge, scene: Scene) -> Burst? {
  proved require ridge.area.first_row >= @tracer.first_row
  proved require every span in ridge.spans {
    is_all_bright(span, @crackles)
      and every channel in span.first..span.last + 1 { not is_set(scene.is_masked, channel) }
  }

  claim if result is some(burst) {
    clear_channel_count(burst, @crackles, channel => not is_set(scene.is_masked, channel))
      >= @settings.min_channels
  }

  claim if result is some(burst) {
    burst.area == ridge.area and @has_made_well(burst, @run_start)
  }

  claim if result is some(burst) {
    has_background(burst, @background) and @can_be_checked(burst)
  }

  claim if result is some(burst) {
    @lists_just(burst, ridge, scene) and is_listed_in_order(burst)
  }

  drift_rate = try sweep.drift_rate(
    ridge,
    (row, channel) => @height_at(row, channel),
    @frequencies,
    @settings,
    own => train.slope_in(ridge, own, scene.trains, not scene.view.spells.is_empty(), @settings)
      else @cut?.slope_of_rest(ridge, @settings)
      else @slope_of_dive(ridge, scene),
  )
  area = ridge.area
  cutout = @history.cut_out(Area { ..area, first_row: @lead_in_start(area.first_row) })
  is_hidden = interference.hidden_from(ridge, scene.is_masked, scene.onsets)
  is_held = @transmitters_in(cutout.area, scene)
  (one_end, other_end) = (@frequencies[area.first_channel], @frequencies[area.last_channel])
  is_listed = List.filled_by(is_hidden.size, channel => is_hidden[channel] or is_held[channel])
  usual = @background.estimates[area.first_channel..area.last_channel + 1]
  (levels, noises) = (usual.map(each => each.level), usual.map(each => each.noise))
  gauge = Gauge { area, cutout, levels, noises, is_listed, frequencies: @frequencies }
  measures = @measure(ridge, drift_rate, gauge, scene.is_ignored)
  burst = Burst {
    area,
    duration_seconds: F64(area.row_count()) * @settings.row_seconds,
    drift_rate: measures.drift_rate,
    high_frequency: max(one_end, other_end),
    low_frequency: min(one_end, other_end),
    is_cut_short: ridge.ending != :faded
      or interference.runs_into(ridge, scene.onsets, scene.view.is_clear, @settings),
    cutout,
    masked_channels: area.channels_where(is_listed),
    levels,
    noises,
    peak: measures.peak,
    tracks: measures.tracks,
  }

  // So the ridge's count of lit channels carries over to the burst.
  prove every channel in area.first_channel..area.last_channel + 1 {
    if ridge.lights(channel) {
      is_lit_during(burst, channel, @crackles) and not is_set(scene.is_masked, channel)
    }
  }

  burst
}

// Returns the MHz that a ridge falls in a row, if it does that too fast for its edges to show.
fn Finder.slope_of_dive(self, ridge: Ridge, scene: Scene) -> F64? {
  dive.slope(
    @history.around(ridge.area, dive.margin_rows),
    (row, channel) => @height_at(row, channel),
    scene.is_masked,
    @frequencies,
    @tracer.downward,
    @settings,
  )
}

fn Finder.measure(self, ridge: Ridge, rate: F64, gauge: Gauge, is_ignored: [Bool]) -> Measures {
  // The light has to be seen to fall on both sides of a peak.
  around = @history.around(ridge.area, min(ridge.area.row_count(), @settings.lull_rows()))
  flashes = flash.find(
    around,
    (row, channel) => @height_at(row, channel),
    is_ignored,
    @tracer.downward,
    @settings,
  )
  lanes = Lanes.new(ridge, around, gauge.is_listed, flashes, @tracer.downward)
  measure.of(lanes, rate, gauge, (row, channel) => @height_at(row, channel), @settings)
}

fn Finder.height_at(self, row: Size, channel: Size) -> F64 {
  @background.height_of(@history.row(row)[channel], channel)
}

fn Finder.lead_in_start(self, first_row: Size) -> Size {
  max(first_row - @settings.lead_in_rows, @history.first_row)
}

// Learns from the rows that no burst can claim any more, and forgets those that no cutout can need.
fn Finder.learn_before(edit self, row: Size) {
  proved require row <= @tracer.first_row
  claim @background.bursts == old @background.bursts

  // The background goes by a row's number to tell whether it's in a burst.
  claim before Background.learn(learner, readings) {
    identical(readings, (old @history.stream)[learner.next_row])
  }

  while @background.next_row < row { @background.learn(@history.row(@background.next_row)) }
  if @background.update_estimates() {
    @mask.update(@background.estimates, @crackles.next_row, @background.has_glowed)
  }

  @history.forget_before(@background.next_row - @settings.lead_in_rows)
  @names.forget_before(@history.first_row)
}
