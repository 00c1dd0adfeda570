# Solar Radio Burst Finder

A library for C programs that traces sweeping bursts through a stream of solar radio spectra. Your
recorder keeps the receiver, and pushes a row of readings at a time. The library learns each
channel's background, masks transmitters, drops broadband crackles, sees through continua, and links
what's left into ridges. A long group of bursts is told from a continuum by following each one down
the band. It returns each ridge that falls in frequency, with its duration, its drift rate and a
cutout that begins a little before it. It also measures the background, the peak, and a track for
each burst in the ridge that it can follow. A slow burst that brightens and fades as it falls has one
track, and its patches have none.

## Try it

    stet build --lib c burstfinder.stet -o dist/c
    cc -O2 -Idist/c hosts/c/recorder.c hosts/c/receiver.c dist/c/libburstfinder.a -lm -o dist/recorder
    dist/recorder dist

The sample recorder watches ten minutes of a simulated sky, with FM radio, two other transmitters,
three crackles and two bursts. It saves each cutout in the folder as a PGM picture, and prints:

    Burst at 119 s: 7 s long, 200 to 40 MHz, -40 MHz/s, 23 channels masked
      Peak of 10.6 at 120.00 s and 199 MHz, 1 track
    Burst at 231 s: 268 s long, 160 to 60 MHz, -0.4 MHz/s, 22 channels masked
      Peak of 6.3 at 287.25 s and 141 MHz, 1 track

## Call it

This reads rows of 200 floats from its standard input, and masks a radar's channels for the second
hour. Build it like the recorder.

```c
#include <stdio.h>
#include "burstfinder.h"

static void report(burstfinder_BurstList bursts) {
  for (size_t i = 0; i < bursts.size; i++) {
    const burstfinder_Burst *burst = &bursts.data[i];
    printf("%g s, %.2g MHz/s\n", burst->duration_seconds, burst->drift_rate);
    if (burst->peak.is_some) printf("  Peak of %g\n", burst->peak.value.strength);
    for (size_t at = 0; at < burst->tracks.size; at++) {
      burstfinder_F64OrNone rate = burstfinder_Track_rate_at(&burst->tracks.data[at], 80);
      if (rate.is_some) printf("  %.2g MHz/s at 80 MHz\n", rate.value);
    }
  }
  burstfinder_drop_BurstList(&bursts);
}

int main(void) {
  double mhz[200];
  for (int i = 0; i < 200; i++) mhz[i] = 220 - i;

  // A row every quarter of a second, with readings that are good to 0.01.
  burstfinder_Settings settings = burstfinder_Settings_standard(0.25, 0.01);
  burstfinder_IntSlice always_masked = {NULL, 0};
  burstfinder_FinderOrBadSetup made =
    burstfinder_Finder_new((burstfinder_F64Slice){mhz, 200}, always_masked, &settings);
  if (made.kind != burstfinder_FinderOrBadSetup_ok) return 1;

  int64_t radar[20];
  for (int i = 0; i < 20; i++) radar[i] = 100 + i;

  float row[200];
  for (long count = 0; fread(row, sizeof row, 1, stdin) == 1; count++) {
    // Each list replaces the last one whole, from the next row on. An empty one names nothing.
    if (count == 14400 || count == 28800) {
      burstfinder_IntSlice named = {radar, count == 14400 ? 20 : 0};
      burstfinder_NothingOrBadSetup given = burstfinder_Finder_name_channels(&made.ok, named);
      if (given.kind != burstfinder_NothingOrBadSetup_ok) {
        fprintf(stderr, "There's no channel %lld.\n", (long long)given.failed.no_such_channel);
      }
    }

    burstfinder_BurstListOrBadRow pushed =
      burstfinder_Finder_push(&made.ok, (burstfinder_F32Slice){row, 200});
    if (pushed.kind == burstfinder_BurstListOrBadRow_ok) {
      report(pushed.ok);
    } else {
      fputs("Skipped a row with a NaN or an infinity.\n", stderr);
      report(burstfinder_Finder_flush(&made.ok));  // This marks the break in time.
    }
  }

  report(burstfinder_Finder_flush(&made.ok));
  burstfinder_drop_Finder(&made.ok);
}
```

dist/c/burstfinder.h describes each setting, and each field of a burst, a peak and a track.

- **The figures here are for four rows a second,** unless they say otherwise. With slower rows, a fast
  burst has to take four rows to fall. The limits are below.
- **Nothing is found in the first minute,** while the background is learned. After that a burst
  usually comes back five rows after it ends, or a second later if there's a flash. It can take
  minutes if it met a transmitter or a continuum that had just come on, or ended at a mask. A group
  whose bursts touch comes back when all of it has ended.
- **If your readings are whole numbers, give 1 as the least noise.**
- **Name any band of interference that's over six channels wide** in `always_masked`. The finder
  compares a channel with its neighbors, so it can miss a wide band.
- **`name_channels` replaces that list while the finder runs.** Give it every channel that's to stay
  named. It isn't a flush, and a list that's refused changes nothing. A burst lists each channel that
  was named in any row of its cutout, and has no points there, so a channel is only back in full for
  bursts that begin ten seconds after it's freed. If a band was filled for over half of the time, keep
  it named for a minute more, while the background forgets it.
- **A burst is yours,** with its cutout and its tracks, and outlives the finder. Use a finder from
  one thread at a time.
- **A push takes about 50 ns a reading on average.** Some do a lot more than others, up to 0.3 s at
  4,096 channels, so buffer the receiver's rows. A continuum or a jump in gain took 0.8 s there, and
  3.5 s in a storm of flashes. A group of twenty minutes took 6 s there, and one of four minutes
  took 0.07 s at 200 channels. A quiet day at 200 channels and four rows a second
  takes 4 s and about 2 MB. Rows are kept while a ridge is open, for up to twenty minutes.
- **Measuring adds to the push that reports a burst,** and to no other. That push takes up to three
  times as long for it. For a group of 280 bursts at 4,096 channels it went from 2 s to 6 s, and
  from 190 MB to 370 MB. Looking for patches has since added about a tenth to that time, and a fifth
  to that memory. A patchy burst of 19 minutes took 1.1 s there, and 175 MB.
- **Dense spikes make one ridge of the whole sky,** and the push that ends it is slow. At 4,096
  channels, with every sixth one named and spikes in 7% of the readings, it took 2 to 4 s. Over
  spikes in 4% to 40% and up to half of the channels named, the worst sky took 11 to 19 s, from run
  to run, and the most memory was about 320 MB. At 200 channels it was 0.2 s. Those are
  measurements, and not bounds.
- **A list that differs from the last slows the next few pushes.** That was 2 ms in all at 4,096
  channels. Among dense spikes, one that named new channels took up to 0.7 s there. At 200 channels,
  naming a new one before every row took 7 ms a row among them, and 0.1 ms in a quiet sky.
- **Running out of memory ends the process,** unless you make the calls inside `burstfinder_TRY`.

## What's proved
These hold for every call that returns. None says that a burst is ever found, or that one that's
reported is real. Light that doesn't fall can meet them all.

Bursts and cutouts:
- A burst lasts at least three rows. It has a reading over the threshold in each of `min_channels`
  channels (never under three) that weren't named or masked in its cutout's rows. So one channel
  alone, or one instant alone, is never a burst. The background that readings are compared with is
  only tested.
- A burst's duration is its number of rows times `row_seconds`. Its high and low frequencies are the
  highest and lowest of its area's channels.
- A cutout holds, bit for bit, the readings that were pushed for the burst's channels, masked or
  not. It runs from `lead_in_rows` before the burst, or from the start or the last flush if that's
  later, to the burst's last row.
- A burst lists, in order, each of its cutout's channels that was named or masked in any of the
  cutout's rows, and no channel outside the cutout. It also lists those in which interference was
  found, but finding that is only tested. So a cutout can hold interference that isn't listed.
- No reading in a reported burst's rectangle is ever learned as background, either before it's
  reported or after.

Measurements:
- A burst's levels and noises are the ones that the finder had for those channels just before it
  reported the burst. It had only learned from rows before the burst began.
- A peak or a point is one of the cutout's readings, with its channel's frequency, and its strength
  is exactly that reading less the level given. It's inside the burst's area and in no listed
  channel, which is checked on every call. That it's the right reading is only tested.
- A track has at least `min_channels` points.
- Every rate is negative, whether it's a burst's, a track's, or a track's at a frequency. That a rate
  or an area matches the sky is only tested, and so is that a track's rates are least-squares fits.

Rows and lists:
- A row is refused just when it has the wrong size, a NaN or an infinity. Then nothing changes.
- A list is refused just when it has a number that's no channel. The refusal gives the first such
  number, and nothing changes.
- A list that's accepted names just its own channels, from the next row that's pushed until the next
  list. Of several between two rows, only the last counts.
- A list that names the same channels as are named now changes nothing. One that's given before the
  first row leaves the same finder as if it had been made with that list.

It isn't proved that a clean channel stays unlisted, or that a name only affects the bursts in whose
rows it held. If a transmitter or a continuum touches a burst, channels that were named well before or
after it can be listed and hidden from it. That can lose the burst.

Memory:
- The finder keeps at most `max_burst_rows` + `lead_in_rows` + 2 rows, plus those of one second. It
  follows no ridge for more than `max_burst_rows`.
- The background keeps at most `background_rows` readings a channel, and forgets a burst once it has
  learned past that burst's rows. That the memory as a whole doesn't grow is only tested.

## What's only tested
Finding the bursts is only tested, and on simulated skies, never on a real receiver's data. That
covers the estimates of the background, which channels get masked, the crackle filter, telling a
burst or a group from a continuum or a transmitter, linking ridges across rows and masks, finding
peaks and the drift rate. It also covers which reading is a burst's peak, following its tracks,
their order and times, that they share no reading, telling patches from bursts, and telling a fast
burst from a crackle when the rows come slowly. Linking and learning are compared with plain models.
Indexes and sums that aren't proved safe are checked at run time, where a slip would end the process.

| Script in test/ | What it tries, from C |
|-|-|
| hosts.sh | The sample recorder, and a whole simulated day |
| trials.sh | Hundreds of noisy skies, with masks, groups and spikes |
| shapes.sh | Lone bursts of many widths and brightnesses, and shapes that don't fall |
| curves.sh | Fast bursts that curve, on three receivers and up to 10,000 times the noise |
| overlaps.sh | Bursts with glows, sparks and transmitters. slow/all_overlaps.sh tries 100 seeds of each |
| flares.sh | Long groups of bursts, and trains of pulses. slow/all_flares.sh tries 100 seeds of each |
| tracks.sh | Peaks, tracks and rates in fifteen skies whose true peaks are known |
| any_tracks.sh | Tracks of drawn bursts of twelve kinds. slow/all_tracks.sh tries more seeds of both |
| patches.sh | Patchy slow bursts, alone and with others. slow/all_patches.sh tries more seeds |
| slow_rows.sh | Fast bursts and crackles when rows come slowly. slow/all_slow_rows.sh tries more seeds |
| radar.sh | A radar that's named while it's on, and lists that change during a burst |
| memory.sh | That the heap stays level over 300,000 rows of each of seven busy skies |
| load.sh | The slowest push among dense spikes and masks. slow/worst_load.sh tries a worse sky |

The tests and some random trials showed these limits, at four rows a second:
- Bursts that touch are reported as one, with a drift rate like theirs. A slow burst keeps its rate
  when a fast one crosses it. About one group in a hundred was still lost where its bursts were
  barely found alone, because they lit under 17 channels or lingered almost as fast as they fell.
- A group of distinct bursts was covered in at least 98 runs of 100, straight or curved, 1 to 10 s
  apart, from 10 times the noise to 10,000, alone or with a transmitter or a steady continuum of 3
  times the noise or more. One in thirty was lost in whole or in part if its bursts were faint, and
  only 24 to 45 channels wide. Those took far less time to fall than they lasted. One in fifty was
  too long if its bursts took a minute to fall, on a continuum. A spark can hide the start of a
  group, as it can a lone burst's. So can a continuum that's given up on just then, if the first
  burst is as thin as a flash. That loses its first six channels, or its first two rows.
- A continuum under a group can't be told from the heap of its bursts. So it may count as the
  group's while that lasts, and for a quarter of `steady_rows` (22 s) on each side. The group's area
  then takes in the continuum's channels, and a slow burst that's wholly inside it gets its rate.
  Broad light that touches a group, and is over the threshold for less than `steady_rows`, counts as
  the group's in full, and so does a continuum that ends that soon after a group is cut short. A
  glow of 2 to 3 times the noise stretched one group in ten.
- A group that's more blurred is only found as one burst would be. If it's level for 90 s, it's a
  continuum, and is lost in whole or in part. So is a blurred stretch of over 80 s in a distinct
  group, and a group that's so bright that the receiver clips its dips.
- A lone straight burst's rate was within 15% in at least 99 of 100 that were found, from 6 times the
  noise up, with no lean either way. A faint one may not be found if it takes less time to fall than
  its own deviation in time, or only a few rows.
- Other rates are rougher. A chain of fifty bursts or more was over 15% out in about one trial in
  twenty. Broad, faint bursts tend to come out too slow if they curve or are in a group. Without a
  track, a lopsided burst's rate is only sure to be negative, and so is that of a burst that a long
  flash overlaps. A group's rate may be far out. Three short bursts at -4 MHz/s got -5.6, since their
  front jumped evenly from one to the next.
- A burst that lasts longer at low frequencies, and dies away slowly, was found from 10 times the
  noise up to a billion. If it's broad for how fast it falls, it can come and go below about 30.
  Up to 3% of tight groups of such bursts were lost.
- A fast burst that curves as real ones do, and takes about four seconds to fall, was found in every
  run from 30 times the noise up to a million, or in 99 of 100 up to 10,000 with its top clipped at
  155. Fainter, it can come and go. At 10 times the noise it was lost in up to 6% of runs if it
  crossed a mask, and in up to a quarter if it fell in 60% of the usual time, or four fifths if it
  also began at 150 MHz, just above a mask. It was lost more often too if it lit only about 20
  channels.
- A lone curved burst from 400 to 45 MHz gets about -128 MHz/s from its track, at 20 times the noise
  or at 10,000. A group of them still has its ridge's rate, which may be anything from -15 to -215,
  so go by its tracks.
- A clipped burst is placed by its flanks, so enough of them has to be left. With the top clipped at
  155 times the noise, it was found up to a million times the noise. Clipped at 50 it was found up
  to 10,000, at 30 up to 1,000, and at 15 up to 100. Near those limits, a shape that peaks at once
  can pass for a burst if it starts or ends abruptly, far from its peak.
- A burst that lights all of its channels for about three minutes stands still, and is lost in whole
  or in part. One with a deviation of 30 s did at 1,000 times the noise. So is one that stays level
  in its channels for 90 s. Raise `steady_rows` for those.
- Over half of the even staircases of three or four lingering flashes were reported.
- A burst that stands clear of a steady continuum of 3 times the noise or more came back right in at
  least 95 runs of 100, whenever that began. In a glow of 2 to 3 times the noise, a third were too
  wide or had false bursts beside them. A continuum that wavers by 30% can have clear channels
  listed, and so did one that faded under a slow burst, in one run in six.
- A fainter burst was still found whole if it added 7 times the noise, and 1.5 times what the
  continuum did. Below that it loses channels, and one that adds no more than the continuum is
  reported as far as it had got when the continuum began, if it was over twice the threshold, and is
  traced behind the rest as it is behind a mask.
- A continuum that fades, and has a falling front, passed for a burst in under one run in ten.
- A slow burst needs a steady gain. Creeping up by half of the noise each minute stretched or broke
  every burst of five minutes, and a quarter of the noise stretched one in five.
- A slow burst that crosses a transmitter that has just come on was split in 1 run of 900, when that
  transmitter was wide.
- A flash that lasts over a second isn't a crackle, so a burst that it touches takes on its channels.
  A spark can hide too much of a burst that's very fast or thin. At 130 MHz/s it lost a fifth of
  those that it touched, and spoiled the rate of another fifth.
- A transmitter that has been learned, or is on top of a continuum, is only listed if it's masked or
  has sharp edges. That needs about 7 times the noise.
- A slow burst that begins only one or two channels above a mask loses those channels, since it
  takes three to show that it's moving.
- Two bursts that light a mask's two edges at once count as touching. A hidden burst can still be
  split by another that begins behind the mask, and comes out at much the same pace just as it's
  due. One that barely reaches the threshold can break up anywhere, with a mask or without. With
  three specks, crackles, transmitters or fast bursts on the far side, none of 400,000 drawn
  crossings was split.
- Scattered spikes can lie along a slope by chance. So a ridge that lights under four times
  `min_channels` (24 channels) has to be unbroken in at least `min_channels` - 1 (5) of them. A
  channel is unbroken if it's lit for three rows, or has a reading that touches one in the next
  channel, even by a corner. With spikes in 4 of each row's 200 readings, under 1% of ten-minute
  runs had a false burst. At 6 a row it was 1%, and at 8 it was 26%. A real burst that's so short
  and broken is lost.
- Interference can pass for a sweep by chance. A false burst came from under 1% of two-minute storms
  with a crackle on a random part of the band each second, and from about 4% of jumps in gain that
  were close to the threshold. An unnamed band of 20 channels, each busy for a fifth of the time,
  gave one in nine of ten runs of twenty minutes. Spikes in 4% to 7% of 4,096 channels gave 20 to
  300 in 25 minutes.
- A burst that lights half of the band at once, for no more than two rows a channel, is taken for a
  crackle. One that's so thin and slow that it goes dark between channels needs a larger `gap_rows`.

Changing the named channels has these limits:
- A burst came back whole in all but 1 of 2,000 runs in which the list changed up to five times while
  it fell, with each band ten channels or more from its ends.
- It may come back in two pieces if every channel that it has lit so far is named, or if a band that
  it's in or behind is widened to the receiver's end and then freed. It's lost if under
  `min_channels` of its channels stay unnamed through all of its cutout's rows.
- Bursts that other light joins, such as a transmitter or a continuum, list whatever was named from
  the first one's lead-in until that light ended.
- The background learns a named channel like any other. When a steady band of 20 channels was freed
  just as it went off, a burst that got there within 55 s was usually split in two.

At other rates of rows, a fast burst has these limits:
- It has to add 30 times the noise, take four rows to fall, and be over the threshold for three rows
  in each of 24 unmasked channels. So one that falls in four seconds needs a row a second. All of
  1,500 such curves were found, from four rows a second to one a minute. One that falls in fewer rows
  may be lost, as a crackle is.
- Its top may be left out of its area, where it's as brief as a crackle. About 1% of those bursts had
  no track, and 4% kept their ridge's rate.
- About 1 in 250 straight ones was lost if it widened or came on in a single row. So were 3% of curves
  that were clipped at 155 times the noise, and 15% if a crackle came while they fell.
- At ten rows a second or more, four rows are so brief that it can pass for a spark. That lost 0.4% at
  ten, and 2% at twenty. With very slow rows, it's a continuum if it stays lit for `steady_rows`.
- No lone crackle was reported at any rate. But flashes that linger, and come on in rows that follow
  each other, can pass for a burst if each is lower than the last. So can a dense storm of crackles,
  each on part of the band.

The measurements have these limits too. Each rate of failure is from 500 drawn skies.
- A burst that shows in 24 channels had its one track in every run if it was straight, alone or in a
  group, or was clipped to no less than a thirteenth of its height. It was wrong in about 1% of runs
  on a continuum, or where two of like width crossed. That usually loses the part beyond the
  crossing.
- Where two bursts of like width have run together, neither has points, unless one is far fainter.
- A fainter burst usually has a track down to 5 times the noise, though with fewer points. One whose
  light falls by under 30% on either side has no point there. Bursts that are so blurred throughout
  may have one track between them, or none.
- A burst that's followed through under 18 channels only has a track if no other is followed in the
  same ridge. One whose peaks don't clearly fall, by at least half a row, has none.
- The top of a curved burst loses its points where it's about a row wide, since it may pass for a
  crackle or fall between rows. That was 1% to 2% of curved skies, nearly all from 870 MHz down.
- A burst that's clipped further still has a track, placed by its flanks. If it's lopsided, and 250
  times as high as the clip or more, its points may be a quarter of its width out.
- A burst that comes on in a single row had too few points, or late ones, in about one run in twelve.
  Those were faint, or only a few rows wide.
- A spike that adds under about a quarter of the light that's under it, and `threshold` more, counts
  as the burst's. So may one that lies in line with three others. With a spike in one reading of
  200, one was the peak in 2% of runs. A flash that's too narrow or too long to be a crackle, or a
  transmitter that isn't listed, can be the peak if it touches the burst.
- A lone burst may keep its ridge's rate, though it has a track, if its light looks like several
  bursts'. That was 4% of widening bursts, all of which came on in a single row, and about 1% of
  those on a continuum among spikes.

Patches have these limits. Each rate of failure is from 200 drawn skies or more.
- A short fast burst that's wholly within a slow one's light can't be told from a patch, and has no
  track. It needs to show in six unlisted channels outside that light.
- With patches of up to a dozen times the faint parts between them, a lone slow burst had its one
  track and that track's rate in at least 99 runs of 100. At other rates of rows it was 98, and most
  of the others were only a few rows wide.
- A burst that goes dark between patches may come back in pieces. That was 2% of those that pulsed
  evenly and deeply, and 4% of those at 8 to 20 times the noise. One with a deviation of over 15 s may
  be taken for a continuum, as 4% were.
- A slow burst has to take over 22 s to fall, and longer than its own width at half height. The
  patches of any other may get tracks, as they did in a quarter of those that fell by only 10 to 30
  MHz.
- Two patchy bursts side by side had a track each in about 99 runs of 100, if they were 4.5 deviations
  apart or more. Closer ones may share one.
- A slow burst that fast ones cross isn't lone, so go by its track and not by its drift rate. A dense
  group can hide part of that track.
- A group whose bursts each begin lower than the last keeps their tracks if they end abruptly, and its
  heap may get a slow one too. If they fade toward both ends, they count as patches. About one group
  in 1,500 whose slow bursts had run together was also taken for one patchy burst.
