# Reviews

## 2027-01-09, at 8a473b8
I called the built library from C. Unless it says otherwise, a sky has 200 channels, with channel c at
220 - c MHz, and the standard settings for four rows a second. Each reading is 100 plus normal noise
with a deviation of 1, the least noise is 0.01, and it ends with a flush. "Without noise" has a least
noise of 1. *The band* and *a sweep* are as in TICKET.md, and the rules are those of NOTES.md.

These came out right: the band named or freed at each row of a sweep; a radar that's named or freed
during straight and curved bursts, groups and continua; mirrored receivers; 16 to 4,096 channels;
decibels; repeated frequencies; rising chirps; and a flush during a burst. About 16,000 random skies,
with odd settings, lists and flushes, gave no panic, and none took over 8 s.

### Bugs, worst first
1. **Steady light that doesn't fall at all is reported as a burst.**
   - Input: 800 rows. Add 30 to channels 100 to 119 in rows 400 to 499, all at once.
   - Right: no burst. Nothing slides, and rules 2, 12 and 18 rule it out. README.md only allows it for
     jumps in gain that are close to the threshold.
   - Got: a burst in 110 of 1,000 seeds, with a made-up rate such as -8.9 MHz/s. On all 200 channels, as
     from a calibration source, it was 157 of 1,000. It happens from 12 channels up, for 5 to 80 s, and
     at 30 to 1,000 times the noise.
   - So it does if a flush cuts a steady continuum short (30 on channels 50 to 150 from row 800, and a
     flush before row 900: 50 of 300), or if a steady band is named 10 s late (7 of 40).
   - A block that *rises* is given a falling rate too. Adding 30 to channels 20 to 179, for 100 rows
     from row 1,000 - (c - 20) / 20, rounding the quotient down, gave a burst in 46 of 300.
2. **A burst is lost because of names that held in none of its rows, if a transmitter touches it.**
   - Input: 2,600 rows. Channel 98 has 300 added from row 950 on. A short sweep lights channels 96 to
     119, from row 1,000 + c - 96, so it's over by row 1,027. Name the band just before row 1,200.
   - Right: that burst, listing only 98, as it does without the call. A list "holds from the next row
     that's pushed", and NOTES.md says that a channel that's only named after a burst has ended isn't
     hidden from it. README.md allows extra listed channels here, but only allows a loss for names in
     the cutout's rows.
   - Got: nothing, in 100 of 100 seeds and without noise.
   - It's also lost if the band was *freed* 72 s before it began. Make the finder with the band, start
     the transmitter at row 700, and give an empty list just before row 710 (100 of 100).
   - A whole sweep at row 1,000, with channel 60 on from row 950, is lost if every channel is named for
     row 1,220 alone. That's 14 s after it ended.
3. **A lone straight burst with a flat or clipped top gets a wrong drift rate.**
   - Input: 1,400 rows without noise. Add 30 to channels 20 to 179, for 160 rows from row
     700 + (c - 20) / 10, rounded down. Its front, middle and end all fall at 40 MHz/s.
   - Right: within 15% of -40, in 95 runs of 100 (rule 10).
   - Got: -59.1, for the burst and its one track. With noise, 76 of 100 were over 15% out, from -29 to
     -7,641. At 100 rows long it was 60 of 100.
   - A bell curve does it too. Give it a height of 1,000, a deviation of 16 rows and its peak at row
     800 + (c - 20) / 20. Round the readings, clip them at 255, and give a least noise of 1. It falls at
     80 MHz/s, and 32 of 40 were over 15% out, with a median of -99.
4. **A bright, broad, fast burst isn't reported.**
   - Input: 1,400 rows. Channels 20 to 179 have a bell curve with a height of 30, a deviation of 40 rows
     and its peak at row 800 + (c - 20) / 20. So it takes eight rows to fall.
   - Right: one burst at -80 MHz/s, as it gives without noise. It meets all of rule 28. README.md only
     excuses a *faint* burst that falls in less than its own deviation.
   - Got: nothing, in 100 of 100 seeds, and in 83 at a height of 50. With a deviation of 16 rows and a
     fall of five rows (0.03 a channel), 84 of 100 were lost.
5. **Keeping a band named for a minute more, as README.md says to, doesn't always clear it.**
   - Input: 2,400 rows. The band has 30 added in rows 400 to 1,599, and is named in rows 400 to 1,839.
     Channel 5 has 300 added from row 1,650 on. There's a sweep at row 1,890, which never touches that.
   - Right: one burst in channels 20 to 179 that lists nothing, as it gives without channel 5. The
     ticket says that bursts are traced and measured in a channel that's no longer named.
   - Got: two bursts, in channels 20 to 99 and 120 to 179, in 100 of 100 seeds. Neither lists anything
     or is marked as cut short.

### Known gaps, for the owner to decide
README.md or NOTES.md names each of these. I tried them, and they could hurt.
- Naming every channel for one row loses a sweep that's under way, with no sign of it. Naming channels
  110 to 199 for row 1,050 alone ends a sweep at row 1,000 at channel 109, though it only gets there 40
  rows later. It lists nothing, and isn't marked as cut short.
- Naming channels 0 to 40 at row 1,015 splits that sweep in two, and neither part says so.
- If a steady band is freed as it goes off, a sweep that begins 12 s later is split (100 of 100).
- A burst that a transmitter or a continuum touches lists channels that were clean and unnamed through
  all of its cutout, and has no points there. With channel 60 on from row 950 and the band named at row
  1,220, the sweep at row 1,000 has 139 points and not 159.
- A transmitter that's on for one second inside a burst isn't listed, and becomes its peak. Adding 100
  to channel 70 in rows 1,050 to 1,053 gave that sweep a peak of 130, where its own is 30.
- After 40 s of zeros, as from a receiver that drops out, a sweep that began 5, 25 or 50 s later was
  lost every time. Nothing tells the caller that the finder is blind.
- A sweep that stays level in each channel for 100 s was lost in 20 of 20.
- False bursts came in 25 of 100 ten-minute runs with spikes in 4% of the readings. A glow of 2.5 times
  the noise added false bursts or widened the real one in 15 of 100.
- At 4,096 channels, with every sixth one named and spikes in 7% of the readings, 900 rows took 1 s.
  Naming a different extra channel before each row made that 41 s.
