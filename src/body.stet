// Follows the body of each slow burst, which is its light with any patches smoothed away.
//
// There's no telling how long the patches last. So the light is smoothed further and further, and
// each burst is taken from where it's first followed well.

import ./course { Course }
import ./envelope { Envelope }
import ./mend
import ./settings { Settings }
import ./stats { middle_mean }
import ./strand { Bead }

// One of a ridge's unlisted channels. Its envelope isn't smoothed yet.
pub data Strip { channel: Size, mhz: F64, noise: F64, envelope: Envelope }

// Its course's beads are at the middle of its light, which is between its `feet` in each step
// that it lights.
pub type Body { pub readonly path: Course, strips: [Strip], feet: List<(F64, F64)?> }

// A course in the envelopes that have been halved so many times.
data Draft { path: Course, halvings: Int }

// Each halving blurs a burst into its neighbors, so it has to find this many times as many beads.
const halving_cost = 1.08

// Returns the slow bursts in some strips, which run from high frequencies to low. `is_own` says for
// each which readings are the ridge's.
pub fn find(strips: [Strip], is_own: [List<Bool>], settings: Settings) -> List<Body> {
  var drafts = drafts_in(strips, is_own, settings)
  drafts.sort_by(each => halving_cost.powi(each.halvings) / F64(each.path.strand.size()))

  var bodies = List<Body>()
  for draft in drafts {
    is_known = bodies.any(each => draft.path.runs_with(each.path))
      or is_in_light(draft.path, bodies, settings)
    if not is_known and not draft.is_heap(drafts) { bodies.push(Body.of(draft, strips)) }
  }

  bodies
}

fn drafts_in(strips: [Strip], is_own: [List<Bool>], settings: Settings) -> List<Draft> {
  // For each halving, the beads of each step.
  var levels = List<List<List<Bead>>>()
  for step, strip in strips {
    Strip { channel, mhz, .. } = strip
    var smooth = strip.envelope.smoothed(1), halvings = 0
    while smooth.stride <= settings.lull_rows() {
      levels.grow_to(halvings + 1, [])
      levels[halvings].push(smooth.pulses(is_own[step])
        .map(pulse => Bead { step, channel, mhz, pulse }))
      (smooth, halvings) = (smooth.smoothed(2), halvings + 1)
    }
  }

  var drafts = List<Draft>()
  for halvings, steps in levels {
    slow = course.find(steps, settings).filter(each => is_slow(each, settings))
    for path in mend.all(slow, steps, settings) { drafts.push(Draft { path, halvings }) }
  }

  drafts
}

// Says whether a course takes a lull to fall, and longer than its own width, not counting jumps. A
// fast burst is over sooner, and the heap of a group only moves where one of its bursts begins or
// ends.
fn is_slow(path: Course, settings: Settings) -> Bool {
  beads = path.strand.beads
  paces = List.filled_by(beads.size - 1, at => {
    (upper, lower) = (beads[at], beads[at + 1])
    (lower.pulse.row - upper.pulse.row) / F64((lower.channel - upper.channel).abs())
  })

  span = (path.strand.bottom().channel - path.strand.top().channel).abs()
  middle_mean(paces) * F64(span) >= max(path.width, F64(settings.lull_rows()))
}

// Says whether it's two bursts that are followed apart where they're less smoothed.
fn Draft.is_heap(self, drafts: [Draft]) -> Bool {
  parts = drafts.filter(each => {
    each.halvings < @halvings
      and each.path.strand.size() * 2 >= @path.strand.size()
      and @path.runs_with(each.path)
  })

  parts.any(one => parts.any(other => not one.path.runs_with(other.path)))
}

// Its light is within this many widths of its middle, even if it has a long tail.
const foot_widths = 4.0

// Its course may stop this many steps short of its ends, or wherever its middle is cut off.
const spare_steps = 3

fn Body.of(draft: Draft, strips: [Strip]) -> Body {
  from strips

  (top, bottom, width) = (draft.path.strand.top(), draft.path.strand.bottom(), draft.path.width)
  feet = List.filled_by(strips.size, step => {
    strip = strips[step]
    row = draft.path.row_at(strip.mhz)
    is_followed = top.step - spare_steps <= step <= bottom.step + spare_steps
    if not is_followed and strip.envelope.has_all_around(row, width) { return none }

    var smooth = strip.envelope.smoothed(1)
    for _ in 0..draft.halvings { smooth = smooth.smoothed(2) }
    some(smooth.feet(row, foot_widths * width))
  })

  Body { path: draft.path, strips, feet }
}

// A patch is up to 3.5 times as high as the light around it usually is. This leaves room for noise.
const patch_ratio = 6.0

// Says whether a bead is in its light. That's under the threshold at the fringe of a patch.
pub fn Body.holds(self, bead: Bead, settings: Settings) -> Bool {
  (first, last) = @feet[bead.step] else return false
  first <= bead.pulse.row <= last
    and @strips[bead.step].envelope.height_around(bead.pulse.row, @path.width / 2.0)
      >= min(settings.threshold, bead.pulse.top() / patch_ratio)
}

// Says whether a course is far faster than it, and is seen in too few channels outside its light.
pub fn Body.has_patch(self, other: Course, settings: Settings) -> Bool {
  other.is_far_faster_than(@path)
    and other.strand.beads.count(bead => not @holds(bead, settings)) < settings.min_channels
}

// Says whether a course is only some of the light of some bodies, and no other slow burst beside
// them. One that hops from patch to patch can keep their pace, but it's short or has gaps.
pub fn is_in_light(other: Course, bodies: [Body], settings: Settings) -> Bool {
  beads = other.strand.beads
  is_beside = beads.size * 10 >= (other.strand.bottom().step - other.strand.top().step + 1) * 9
    and bodies.all(each => {
      beads.size * 2 >= each.path.strand.size()
        and not other.is_far_faster_than(each.path)
        and not other.runs_with(each.path)
    })

  not is_beside and count_outside(other, bodies, settings) < settings.min_channels
}

// Counts a course's beads that are in the light of none of some bodies.
pub fn count_outside(other: Course, bodies: [Body], settings: Settings) -> Int {
  other.strand.beads.count(bead => not bodies.any(each => each.holds(bead, settings)))
}
