# Notes

## Open questions about the spec
- **What is a reading?** Taken to be a finite 32-bit float, in any unit where more means brighter,
  with rows at a fixed interval. Counts of up to 24 bits fit exactly.
- **What is "inside" a burst?** Taken to be its whole rectangle, from its first row to its last and
  from its first channel to its last, so that its faint edges are kept out of the background too.
- **Where does a slow burst end and a transmitter begin?** A ridge that stays on the same channels
  for `steady_rows` (90 seconds) is taken for a transmitter. So is a long solar continuum.
- **Do bursts that touch count as one?** They do here. Telling them apart is left to whoever reads
  the cutout.

## Rules that must always hold
1. A steady transmitter on one channel is never reported as a burst.
2. An instant broadband crackle is never reported as a burst, and every burst slides from high
   frequencies to low ones.
3. Readings inside a detected burst don't update the background.
4. A cutout holds exactly the readings that I pushed, from before the burst began to its end.
   Masked channels are listed beside it, and never blanked.
5. A burst that crosses masked channels is reported once, and not in pieces.
6. A row that's refused changes nothing.
7. The finder can run for ever without its memory growing.
