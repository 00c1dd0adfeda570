# Reviews

## 2027-01-09, at 8a473b8
I called the built library from C. Unless it says otherwise, a sky has 200 channels, with channel c at
220 - c MHz, and the standard settings for four rows a second. Each reading is 100 plus normal noise
with a deviation of 1, the least noise is 0.01, and it ends with a flush. "Without noise" has a least
noise of 1. *The band* and *a sweep* are as in TICKET.md, and the rules are those of NOTES.md.

These came out right: the band named or freed at each row of a sweep; a radar that's named or freed
during straight and curved bursts, groups and continua; mirrored receivers; 16 to 4,096 channels;
decibels; repeated frequencies; rising chirps; and a flush during a burst. About 16,000 random skies,
with odd settings, lists and flushes, gave no panic, and none took over 8 s.

### Bugs, worst first
1. **Steady light that doesn't fall at all is reported as a burst.**
   - Input: 800 rows. Add 30 to channels 100 to 119 in rows 400 to 499, all at once.
   - Right: no burst. Nothing slides, and rules 2, 12 and 18 rule it out. README.md only allows it for
     jumps in gain that are close to the threshold.
   - Got: a burst in 110 of 1,000 seeds, with a made-up rate such as -8.9 MHz/s. On all 200 channels, as
     from a calibration source, it was 157 of 1,000. It happens from 12 channels up, for 5 to 80 s, and
     at 30 to 1,000 times the noise.
   - So it does if a flush cuts a steady continuum short (30 on channels 50 to 150 from row 800, and a
     flush before row 900: 50 of 300), or if a steady band is named 10 s late (7 of 40).
   - A block that *rises* is given a falling rate too. Adding 30 to channels 20 to 179, for 100 rows
     from row 1,000 - (c - 20) / 20, rounding the quotient down, gave a burst in 46 of 300.
2. **A burst is lost because of names that held in none of its rows, if a transmitter touches it.**
   - Input: 2,600 rows. Channel 98 has 300 added from row 950 on. A short sweep lights channels 96 to
     119, from row 1,000 + c - 96, so it's over by row 1,027. Name the band just before row 1,200.
   - Right: that burst, listing only 98, as it does without the call. A list "holds from the next row
     that's pushed", and NOTES.md says that a channel that's only named after a burst has ended isn't
     hidden from it. README.md allows extra listed channels here, but only allows a loss for names in
     the cutout's rows.
   - Got: nothing, in 100 of 100 seeds and without noise.
   - It's also lost if the band was *freed* 72 s before it began. Make the finder with the band, start
     the transmitter at row 700, and give an empty list just before row 710 (100 of 100).
   - A whole sweep at row 1,000, with channel 60 on from row 950, is lost if every channel is named for
     row 1,220 alone. That's 14 s after it ended.
3. **A lone straight burst with a flat or clipped top gets a wrong drift rate.**
   - Input: 1,400 rows without noise. Add 30 to channels 20 to 179, for 160 rows from row
     700 + (c - 20) / 10, rounded down. Its front, middle and end all fall at 40 MHz/s.
   - Right: within 15% of -40, in 95 runs of 100 (rule 10).
   - Got: -59.1, for the burst and its one track. With noise, 76 of 100 were over 15% out, from -29 to
     -7,641. At 100 rows long it was 60 of 100.
   - A bell curve does it too. Give it a height of 1,000, a deviation of 16 rows and its peak at row
     800 + (c - 20) / 20. Round the readings, clip them at 255, and give a least noise of 1. It falls at
     80 MHz/s, and 32 of 40 were over 15% out, with a median of -99.
4. **A bright, broad, fast burst isn't reported.**
   - Input: 1,400 rows. Channels 20 to 179 have a bell curve with a height of 30, a deviation of 40 rows
     and its peak at row 800 + (c - 20) / 20. So it takes eight rows to fall.
   - Right: one burst at -80 MHz/s, as it gives without noise. It meets all of rule 28. README.md only
     excuses a *faint* burst that falls in less than its own deviation.
   - Got: nothing, in 100 of 100 seeds, and in 83 at a height of 50. With a deviation of 16 rows and a
     fall of five rows (0.03 a channel), 84 of 100 were lost.
5. **Keeping a band named for a minute more, as README.md says to, doesn't always clear it.**
   - Input: 2,400 rows. The band has 30 added in rows 400 to 1,599, and is named in rows 400 to 1,839.
     Channel 5 has 300 added from row 1,650 on. There's a sweep at row 1,890, which never touches that.
   - Right: one burst in channels 20 to 179 that lists nothing, as it gives without channel 5. The
     ticket says that bursts are traced and measured in a channel that's no longer named.
   - Got: two bursts, in channels 20 to 99 and 120 to 179, in 100 of 100 seeds. Neither lists anything
     or is marked as cut short.

### Known gaps, for the owner to decide
README.md or NOTES.md names each of these. I tried them, and they could hurt.
- Naming every channel for one row loses a sweep that's under way, with no sign of it. Naming channels
  110 to 199 for row 1,050 alone ends a sweep at row 1,000 at channel 109, though it only gets there 40
  rows later. It lists nothing, and isn't marked as cut short.
- Naming channels 0 to 40 at row 1,015 splits that sweep in two, and neither part says so.
- If a steady band is freed as it goes off, a sweep that begins 12 s later is split (100 of 100).
- A burst that a transmitter or a continuum touches lists channels that were clean and unnamed through
  all of its cutout, and has no points there. With channel 60 on from row 950 and the band named at row
  1,220, the sweep at row 1,000 has 139 points and not 159.
- A transmitter that's on for one second inside a burst isn't listed, and becomes its peak. Adding 100
  to channel 70 in rows 1,050 to 1,053 gave that sweep a peak of 130, where its own is 30.
- After 40 s of zeros, as from a receiver that drops out, a sweep that began 5, 25 or 50 s later was
  lost every time. Nothing tells the caller that the finder is blind.
- A sweep that stays level in each channel for 100 s was lost in 20 of 20.
- False bursts came in 25 of 100 ten-minute runs with spikes in 4% of the readings. A glow of 2.5 times
  the noise added false bursts or widened the real one in 15 of 100.
- At 4,096 channels, with every sixth one named and spikes in 7% of the readings, 900 rows took 1 s.
  Naming a different extra channel before each row made that 41 s.

## 2027-01-09, second review, at 8168ef3
I called the built library from C, with the same sky and terms as above, and looked where that review
didn't. *The fast burst* is a bell curve in channels 20 to 179, with a height of 30, a deviation of 2
rows and its peak at row 1,000 + (c - 20) / 10. Alone, it has one track and falls at 40 MHz/s.

These came out right: each setting varied alone; 1 to 1,000 rows a second; sloping, rippled,
logarithmic and padded receivers; readings scaled by 1e-30 to 1e30; correlated, skewed and rounded
noise; blinking transmitters; harmonics; U bursts; bursts of 24 and 40 minutes; and flashes that don't
drift. None of 6,000 bursts that crossed a transmitter was lost or split, nor any of 8,000 lone ones
with a random shape and mask. The order and rates of 7,890 tracks, and `rate_at`, matched a separate
check. Nothing panicked.

### Bugs, worst first
1. **A burst is lost if something that rises crosses it.**
   - Input: 2,000 rows, with the fast burst. From row 612 on, add 50 to channel 199 - (r - 612) / 4 in
     each row r, rounding the quotient down. That's a sounder, one channel wide, that climbs at 1 MHz/s.
   - Right: a burst at -40 MHz/s, as it gives without the sounder, which alone gives nothing. The burst
     meets rule 28, and rules 7 and 24 don't let what touches it lose it. README.md has no such limit.
   - Got: nothing, in 100 of 100 seeds, without noise, and with the burst at a height of 3,000. With 1
     to 8 rows a channel and the crossing anywhere, 775 of 1,000 were lost.
   - A rising burst does it too. A sweep at row 1,000 was lost in 81 of 100, and without noise, when it
     met a sweep at row 900 that was mirrored, with channel 199 - c for c.
2. **Making a thin, lopsided burst brighter loses its track, and gives it a wrong peak.**
   - Input: 2,000 rows without noise. Let x be r - 700 - 5(c - 20). Add 300 exp(-x²/2) to channels 20
     to 179 up to x = 0, and 300 exp(-x/2) after that.
   - Right: a peak of 300 at row 700, and a track of 160 points (rules 22, 24 and 25). At a height of
     30 it gives that track, and a peak of 30. Each channel has the same top, so none is a lone spike.
   - Got: a peak of 182 at row 699, and no track. With noise, 100 of 100 had no track. So it was at four
     rows a channel, and with the burst twice as wide in time.
3. **One dark row in a fast burst gives it two tracks, both with wrong rates.**
   - Input: 1,600 rows, with the fast burst. Every reading of row 1,008 is 0, as from a recorder that
     drops a row. A ridge may skip two.
   - Right: one track at about -40 MHz/s (rules 24 and 25). It's one burst, and is reported as one.
   - Got: two tracks of about 110 points, at about -60 MHz/s. The count was wrong in 100 of 100
     seeds, and without noise. It's the same if that row has just the background, or is only dimmed to 80%.
   - A burst at -80 MHz/s, with a deviation of 4 rows and zeros in row 1,004, got -833 and -808.
4. **With fast rows, a faint continuum stalls one push for minutes.**
   - Input: 1,024 channels, and the standard settings for 100 rows a second. There are 40,000 rows,
     with 5 added to every channel from row 10,000 on.
   - Right: seconds. With 30 added instead, the slowest push takes 1.5 s. README.md's figure for a
     continuum is 0.8 s, at 4,096 channels and four rows a second, and it doesn't warn of this.
   - Got: no burst, which is right, but one push took 103 s of processor time. At 200 channels it took
     1.4, 5.4 and 20 s at 25, 50 and 100 rows a second. At 1,000, with 3 added, it took 209 s.
5. **A burst has no track if the receiver repeats each frequency.**
   - Input: 1,900 rows. Channel c is at 220 - 4(c / 4) MHz, rounding the quotient down. Each has a bell
     curve with a height of 30, a deviation of 3 rows and its peak at row 820 less its frequency.
   - Right: one track at -4 MHz/s (rule 24). Equal neighbors are allowed, and the same sky gives that
     track on a receiver of 50 channels that has each frequency once.
   - Got: the burst with no track, in 100 of 100 seeds and without noise. So it was with frequencies in
     pairs, at -1 MHz/s with a deviation of 4 rows. Padding only one end of the row did no harm.
6. **A slow burst has no track if regular crackles keep step with it.** This needs a close match.
   - Input: 3,200 rows. Channels 20 to 179 have a bell curve with a height of 30, a deviation of 16
     rows and its peak at row 1,500 + 6(c - 20). After row 1,400, every sixth row has 100 added.
   - Right: one track, which goes on across crackles (rules 24 and 25). It has one at 5.75 or 6.25 rows
     a channel.
   - Got: none, in 20 of 20 seeds. So it was with 4, 5 or 10 in place of both sixes.

### Known gaps, for the owner to decide
These are new since the list above, and could hurt. The last isn't named in README.md or NOTES.md, but
an owner could want it either way.
- A minute of a calibration source (50 on every channel) lost a fast burst that came 10 s after it, in
  85 of 100. A drop of 30 in the gain, 10 s before a sweep, left that whole in none of 100.
- A transmitter on four channels for 73 s (100 on 77 to 80, in rows 850 to 1,140) isn't listed by the
  sweep at row 1,000. That then begins 37 s early, and has a peak of 131 where its own is 30.
- Thirteen dead channels side by side split a sweep in two, in 100 of 100, and neither part lists
  anything. Ten are masked. Three that die 12 s before the sweep split it too.
- A burst that's under way when the first minute ends is reported from there on, with no sign that its
  start is missing. A sweep at row 100 came back as channels 158 to 179.
- A receiver whose frequencies skip a band splits a burst there. Skipping 20 MHz, as for FM radio, split
  one at -4 MHz/s in 100 of 100. Named channels in that band would have kept it whole.
