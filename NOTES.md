# Notes

## Open questions
1. Should a burst that's going on when the list changes keep the channels that weren't named while it
   lit them? For now a channel that's named in any of its cutout's rows is listed, and hidden from all
   of the burst, as rules 4 and 20 ask. So naming nearly every channel, even for a row, loses it.
   If just the channels that it has lit so far are named, that part is reported as a burst that had
   ended, and the rest as another. Joining them, as rule 5 asks, would lose the first part.
2. Should the background leave out a channel's readings while it's named? For now it learns them, as
   it always has. So if a band was filled for over half of the time, a burst can't be seen in it for
   most of a minute after the interference stops, named or not.

## Rules that must always hold
1. A steady transmitter on one channel is never reported as a burst.
2. An instant broadband crackle is never reported as a burst, and every burst slides from high
   frequencies to low ones. A passing shape whose front and middle both fall does, even if its peak
   doesn't.
3. Readings inside a detected burst don't update the background.
4. A cutout holds exactly the readings that I pushed, from before the burst began to its end.
   Masked channels are listed beside it, and never blanked.
5. A burst that crosses masked channels is reported once, and not in pieces, however faintly it comes
   out and whatever else lights the far side. Separate bursts that cross the same mask stay apart.
   That holds while the named channels change too, within the limits in README.md.
6. A row that's refused changes nothing.
7. A burst isn't lost because others touch it, however long their group goes on, and the group's
   readings don't update the background.
8. The finder can run for ever without its memory growing.
9. Making a burst brighter doesn't make it vanish, even if the receiver clips its top. But one that
   stands still for `steady_rows` is a continuum. README.md gives the other limits.
10. A lone straight burst's drift rate is within 15% in at least 95 runs in 100, from 6 times the
    noise up, and its errors aren't in one direction.
11. A burst stands clear of a continuum in a channel if it adds at least ten times the noise there,
    and at least twice what the continuum adds. It's reported in all such channels, whenever the
    continuum began, with its own area and rate. They aren't listed on the continuum's account.
    The limit is a narrow continuum that has been learned, which stays masked. That's one of 7 to 12
    channels, on a receiver of under 120, that's over 8 times the noise.
12. A steady continuum alone is no burst, even if its front falls.
13. A flash is also a crackle if it comes on in a single row across `crackle_share` of the unmasked
    channels, and is over within one second. It adds nothing to a burst's area. A burst that fits
    this is a crackle too, however fast the rows come.
14. A burst lists every channel of its cutout that held a transmitter during the cutout's rows, if
    that transmitter touched it, or had been on for `steady_rows` when it ended.
15. A group is a run of bursts that each begin within ten seconds of the one before. One of them is
    distinct if there are 24 unmasked channels in which it adds at least ten times the noise, and
    the group's light dips below half of that peak on both sides. If most are distinct, the group is
    neither a continuum nor a transmitter, even where its bursts have run together, and no channel
    is listed on its account. The limit is a blurred stretch of over 80 seconds, which is a continuum.
16. Each burst of such a group has its peak inside a reported area, in every unmasked channel where
    it adds ten times the noise, or stands clear of a continuum. The group may come back as one
    burst or as several. It's cut short at `max_burst_rows`, and its rest is reported too.
17. A continuum under a group may count as the group's while that lasts, and no longer. README.md
    gives the limit.
18. A band that pulses in all of its channels at once is no burst, and nor are pulses that rise.
19. A burst gives each cutout channel's level and noise, as the finder has them when it reports,
    learned only from rows before the burst began. A reading's strength is the reading less that
    level, so a continuum that hasn't been learned counts toward it.
20. Every measurement can be checked against the cutout. A peak or a point is one of its readings,
    inside the burst's area and in no listed channel, and its strength is exactly that reading less
    the level given.
21. Measuring doesn't change which bursts are reported, or when, or their areas, cutouts and listed
    channels. A quiet sky is no slower for it.
22. A burst's peak is the strongest reading in its own light, which leaves out a separate burst in
    its rectangle. Ties go to the earliest row, and then the highest frequency. No peak or point is
    a crackle, a spark or a lone spike, and a burst has no peak only if that leaves no reading.
23. A track has at least `min_channels` points, at most one a channel, from high frequencies to low.
    A point has the time at which its burst peaks there, and the reading nearest that time. No
    reading is a point of two tracks. Tracks are in order of their first points' times.
24. A burst shows in a channel if it adds ten times the noise and the light dips below half of that
    on both sides, or if it stands clear of a continuum. A reported burst, or one inside it, that
    shows in 24 unlisted channels has exactly one track, however fast or bright it is and whatever
    it crosses, unless it's a patch. One that's cut short may have another in its rest. README.md
    gives the limits.
25. That track has a point in nine tenths of those channels. Nine tenths of its points are within a
    quarter of the burst's width at half height of the true peak, or one row if that's more. It goes
    on across masks, transmitters and crackles, with no point where its peak is hidden or cut off.
    A peak is hidden where a burst of like width has run into it. Rule 30 is for a patchy burst.
26. A track's rate is from the least-squares line of time against frequency through its points, and
    is always negative. A lone burst that has a track takes that as its drift rate.
27. A track's rate at a frequency is from the same line through just its points from 0.8 to 1.2
    times that frequency, inclusive. There's none outside the track's range, from under six points,
    or if the line doesn't fall.
28. A burst is reported, whatever `row_seconds` is, if it adds 30 times the noise, its peak takes
    four rows or more to fall, and it's over the threshold for three rows in each of 24 unmasked
    channels. Its top may be left out of its area. Rules 2, 9 and 13 come first, so a crackle is no
    burst however slowly the rows come. README.md gives the limits.
29. A brightening that lies wholly within the light of one far slower burst is a patch, and has no
    track. A short fast burst there counts as one. One that also shows in six unlisted channels
    outside that light keeps its track, as do a second slow burst beside it and a group's bursts.
    Bursts that each begin lower than the last are a group if most are as bright at their ends as in
    their middles. If they fade toward both ends and the light stays on, they're patches.
30. A slow burst that's reported whole has one track, with patches or without. With patches of up to
    a dozen times the faint parts between them, that has a point in three quarters of its unlisted
    channels, and a rate within 15% of what it would be without them. Patches don't stop a burst from
    being lone, and one may hold its peak. README.md gives the limits.
31. A new list of named channels replaces the old one whole, from the next row that's pushed. Of
    several between two rows, only the last that's accepted counts. Giving one isn't a flush.
32. A named channel is masked, and is listed by each burst whose cutout has a row in which it was
    named. Otherwise it's like any other, and is only masked or listed for the finder's own reasons.
33. A list is refused if it has a number that's no channel, and the refusal gives the first. That
    changes nothing, and nor does a list that names the same channels as are named now.
34. A finder that's given a list before its first row answers just like one that was made with it.

## Other rules
- A reading is a finite 32-bit float, in any unit where more means brighter, and rows come at a
  fixed interval. Counts of up to 24 bits fit exactly.
- "Inside" a burst means its whole rectangle, from its first row to its last and from its first
  channel to its last, so that its faint edges are kept out of the background too.
- Light that stands still for `steady_rows` (90 seconds) is a transmitter if it's on at most a tenth
  of the receiver's channels side by side, or on six if that's more. Anything wider is a continuum.
- A ridge is given up on if it's on the same channels after `steady_rows`, and was for at least half
  of the rows that it lit between.
- That's put off for another `steady_rows` while a burst is going on above a continuum, and for six
  times as long as it lit a channel afterward, up to `steady_rows`. A burst also waits `steady_rows`
  more if its continuum ends meanwhile, and has a masked channel.
- It's also put off while a burst in the ridge is advancing, which is for a quarter of `steady_rows`
  after it lights a channel that had been dark. If it went dark beside something that's still lit,
  it's for six times as long as it lit that channel, up to twice `steady_rows`.
- It's put off while a group goes on, and for `steady_rows` after.
- A burst doesn't wait to see whether a glow that's under the threshold will stand still.
- A channel of a continuum is hidden and listed, like a transmitter's, if nothing can be seen in it.
  It isn't if a group was going on whose bursts are brighter than the continuum.
- A burst on a continuum runs from where it rises out of that to where it sinks back. If the
  continuum comes or goes within about the burst's own width, that much of it counts as the burst's.
- Light that takes over a quarter of `steady_rows` to halve is a continuum that's fading.
- A spark hides what's under it. A burst that goes in and comes out is taken to have moved evenly,
  and one that begins or ends under it loses those rows.
- A flash isn't a spark if it runs on into the channels below, as the top of a curved burst does.
- A group is known by two bursts that follow each other, and are each seen to fall through three
  times `min_channels` (18 channels). Blurred bursts before, between or after count as the group's
  if they're clearly above its dips, and are over within ten seconds less than `steady_rows`.
- A transmitter that's found under a group is masked for all the bursts that it or a continuum
  joined to the group. One with sharp edges may be listed though it came on, or went off, up to an
  eighth of `steady_rows` outside the group's cutout.
- Whatever goes on in a group's channels when it's cut short at `max_burst_rows` is its rest. A
  flush ends a group.
- Bursts that touch are reported as one, with a track for each that can be followed.
- A channel's background is the median of its latest `background_rows` readings outside bursts, and
  its noise is their median deviation, scaled to a standard deviation. Both are worked out again
  four times in that many rows. Where there's been a continuum, only the latest quarter of those
  readings count while they're falling.
- Learning waits, in every channel, for the oldest ridge that's still open or behind a mask. So the
  background is stale for as long as a burst lasts, even if the gain creeps. For a group that's cut
  short, that's until its rest has ended too.
- The background isn't worked out again while bursts follow each other with gaps of up to half of
  their length, and ten seconds. The readings in those gaps are outside the bursts, so they count
  afterward, until they're replaced.
- A channel is masked while its level or its noise stands out from its neighbors'. That includes a
  dead channel, but not three or more that are only low because a continuum stops short of the
  band's end. The mask is lifted once the background has forgotten the cause.
- The finder judges its own masks again as soon as a new list holds, from the background that it has.
- A channel that's only named after a burst has ended isn't hidden from it, even if it hasn't been
  reported yet. But one that has just gone dark beside a newly named band is waited for behind that.
- Bursts that other light joined, such as a transmitter, all list the masks since the first one's
  lead-in began, and the channels that were named until that light ended. So one may list a channel
  that was only masked before its own cutout, or only named after it.
- A transmitter that has just come on is masked for the bursts that cross it if it's up to three
  channels wide and outlasts them twice over, or if it stays on until its ridge is found to stand
  still. Any other makes those bursts look longer.
- What stands still hides a channel only from when it came on, if three readings there had been over
  twice the threshold before that. A burst that ends beside a hidden channel is cut short, unless it
  was clear of a continuum there.
- A band with sharp edges is listed as a transmitter even if it has been on since the stream began,
  or is on top of a continuum. It has to be 1.5 times the threshold above both sides, and may be
  listed after only seven eighths of `steady_rows`.
- After a jump in the receiver's gain, bursts may be missed for up to about twice `steady_rows`, and
  now and then for longer if the jump was close to the threshold. A jump is a continuum, so bursts
  that stand clear of it are found.
- A ridge that's heading into masked channels is waited for three times as long as its pace in the
  last six channels suggests. If it doesn't slide in those, the wait is no longer than its own age
  plus `steady_rows`.
- The wait only ends early for a ridge that comes out on time and at a like pace. One that's over
  before the burst is due has to light six channels, and spend within a factor of two as long on
  each. Anything else that begins within six channels of the far side is joined to the burst, unless
  it's far briefer, is too brief for how late it is, or went in on its own. So a transmitter there
  can widen the burst's area.
- A burst's own light is the bright readings that were linked into it, without any continuum's that
  it doesn't stand clear of.
- A crackle or a spark hides the readings that it adds to, and no others in its rows.
- A lone spike juts out from the rows beside it by `threshold` and a quarter of their light, and
  isn't in line with like readings in three nearby channels.
- A flat top peaks at its middle, unless its flanks are lopsided.
- A slow burst takes over a quarter of `steady_rows` to fall, and longer than its own width at half
  height. A patch falls at least 2.5 times as fast. The burst's light is where it's usually over the
  threshold, or over a sixth of a patch's height.
- A burst that has patches in an eighth of its channels, and in twice `min_channels`, has its points
  at the middle of its light. Half as many will do if it takes 15 times its own width to fall. Any
  other burst that's wholly within that light has no track, unless it's slow, unbroken and half as
  long. The light of two such bursts that are side by side counts as one.
- A burst is lone if it has one track, which leaves little of its light unexplained. Without patches,
  that track also mustn't jump as one through several bursts does, unless it's within 5% of the rate
  below.
- The drift rates below are for a burst that isn't lone, or has no track.
- A straight burst's drift rate is the slope of the middle of its light, however ragged its edges
  are. Bursts that overlap so closely that they look like one straight burst are measured as one.
- Any other burst has one drift rate too, even if it curves. That's a straight line through the
  middle of the ridge, or the slope of its edges if the two disagree. So a faint curve gets about
  the rate of its slow, low end, and a bright one that of its middle.
- A ridge whose edges jump from one burst to another is a burst if any part between the jumps is a
  sweep, or if it falls in six steps or more. Its drift rate is the slope of its edges between the
  jumps. Slower parts count for more, so a slow burst keeps its rate when fast ones touch it.
- A ridge whose edges don't fall is still a burst if its peaks clearly do, and its rate is then their
  slope. Half of its channels have to reach twice the threshold for that. A channel's peak is the
  first hump that's at least 60% as high as its highest, not counting flashes of one or two rows.
- A group has the median rate of its distinct bursts if it has no other, if that would be over 15%
  faster, or if it's on a continuum. That doesn't go for a ridge that lasts well beyond the group.
- A curved burst's peaks need only fall in the lowest half or quarter of its channels, if that's 12
  or more. Its rate is then that part's slope.
- A bright burst that falls too fast for any of that is followed up into its top, even where that's
  as brief as a crackle. Its peaks have to fall along a curve for nearly three rows, and its light
  has to get steadily later where it lingers. Its rate is then the slope of those peaks.
- A clipped peak is placed by how steep its two flanks are, nearer the steeper one. The peaks have to
  fall whether each flank is a bell curve or an exponential, as far as the readings leave that open.
- A burst that's cut short is still reported, and its rest may be reported as another.
- Bursts come back in the order that they're known to have ended, which may not be the order that
  they began.
