// Tells a slow burst's patches from other bursts. A patch is a brightening that lies wholly within
// the light of one far slower burst.

import ./body { Body, Strip }
import ./course { Course }
import ./settings { Settings }
import ./stats { median }
import ./strand { Bead }

// Returns a ridge's courses without any that are patches, and with one through the middle of each
// slow burst that's patchy. The other lists have an item for each step.
pub fn sift(
  take courses: List<Course>,
  steps: [List<Bead>],
  strips: [Strip],
  is_own: [List<Bool>],
  settings: Settings,
) -> List<Course> {
  found = body.find(strips, is_own, settings)
  var bodies = found.filter(each => not is_group(each, found, courses, strips, settings))
  if bodies.is_empty() { return courses }
  courses.retain(other => not bodies.any(each => each.has_patch(other, settings)))

  // Patches break up a slow burst's own course too, or lead it astray. Those of two bursts that are
  // side by side can line up into one course.
  others = courses.filter(
    other => not (outpaces(other, bodies) and body.is_in_light(other, bodies, settings))
  )

  bodies.retain(each => is_patchy(each, others, steps, strips, settings))
  if bodies.is_empty() { return courses }
  courses.retain(other => not body.is_in_light(other, bodies, settings))
  relinked(courses, bodies, steps, settings) + bodies.map(each => each.path.with_patches())
}

fn outpaces(other: Course, bodies: [Body]) -> Bool {
  bodies.all(each => other.is_far_faster_than(each.path))
}

// A fast burst's course may end at a patch, or go off along it. This links it again from just its
// beads outside some bodies' light, and returns that in its place if it's longer.
fn relinked(
  take courses: List<Course>,
  bodies: [Body],
  steps: [List<Bead>],
  settings: Settings,
) -> List<Course> {
  outside =
    steps.map(beads => beads.filter(bead => not bodies.any(each => each.holds(bead, settings))))
  var longer = course.find(outside, settings)
  longer.retain(each => {
    outpaces(each, bodies)
      and each.strand.size() >= course.long_size
      and not courses.any(
        other => other.strand.size() >= each.strand.size() and other.shares_beads(each, settings)
      )
  })

  courses.retain(other => not longer.any(each => other.shares_beads(each, settings)))
  courses + longer
}

fn strength_of(bead: Bead, strips: [Strip]) -> F64 { bead.pulse.top() * strips[bead.step].noise }

// A group that steps down the band has at least this many bursts.
const least_group_size = 3

// Says whether a body is just the heap of a group, whose bursts each begin lower than the last.
// That may be in several of the `bodies`.
fn is_group(
  heap: Body,
  bodies: [Body],
  courses: [Course],
  strips: [Strip],
  settings: Settings,
) -> Bool {
  inside = courses.filter(each => {
    each.strand.size() >= course.long_size
      and each.is_far_faster_than(heap.path)
      and body.count_outside(each, bodies, settings) * 2 < each.strand.size()
  })

  bursts = inside.filter(each => is_even(each, strips))
  covered = heap.path.strand.beads.count(own => {
    bursts.any(each => {
      each.strand.top().step <= own.step <= each.strand.bottom().step
        and own.pulse.covers(each.row_at(own.mhz))
    })
  })

  bursts.size >= least_group_size
    and bursts.size * 2 > inside.size
    and covered * 3 > heap.path.strand.size() * 2
}

// An even course has this share of its usual strength in its first and last few channels.
const even_share = 0.8
const end_size = 3

// A patch fades toward each end, along with the light that it's in.
fn is_even(path: Course, strips: [Strip]) -> Bool {
  strengths = path.strand.beads.map(bead => strength_of(bead, strips))
  min(median(strengths.first_items(end_size)), median(strengths.last_items(end_size)))
    >= even_share * median(strengths)
}

// Returns each step's beads that aren't on the way of any of some courses.
fn loose_among(steps: [List<Bead>], courses: [Course]) -> List<List<Bead>> {
  var loose = copy steps
  for each in courses {
    for edit beads in loose[each.strand.top().step..=each.strand.bottom().step] {
      due = each.row_at((beads.first() else continue).mhz)
      beads.retain(bead => (bead.pulse.row - due).abs() > max(bead.pulse.width / 4.0, 1.0))
    }
  }

  loose
}

// Noise makes thin pulses on a broad one, but none that are this high.
const least_height = 8.0

// A patch is this many times as thin as its burst.
const thin_ratio = 1.5

// Says whether a body has patches in a sixth of its channels. `courses` are no patches.
fn is_patchy(
  slow: Body,
  courses: [Course],
  steps: [List<Bead>],
  strips: [Strip],
  settings: Settings,
) -> Bool {
  loose = loose_among(steps, courses)
  uncrossed = loose_among(steps, courses.filter(each => each.is_far_faster_than(slow.path)))
  var early = 0, late = 0, jumps = 0, above: F64? = none
  for own in slow.path.strand.beads {
    thin = loose[own.step].filter(bead => {
      bead.pulse.height >= least_height
        and bead.pulse.width * thin_ratio < own.pulse.width
        and slow.holds(bead, settings)
    })

    if thin.any(bead => bead.pulse.row < own.pulse.row) { early += 1 }
    if thin.any(bead => bead.pulse.row > own.pulse.row) { late += 1 }
    strength = strongest_near(own, uncrossed[own.step], strips)
    if flickers(above, strength, strips[own.step].noise) { jumps += 1 }
    above = strength
  }

  // The tip of a lopsided burst is a thin pulse too, but it's always on the same side.
  (2 * min(early, late) + jumps) * 6 >= slow.path.strand.size()
}

// The rows may miss the top of a pulse that's thinner than this.
const least_width = 3.0

fn strongest_near(own: Bead, beads: [Bead], strips: [Strip]) -> F64? {
  near = beads.filter(bead => own.pulse.covers(bead.pulse.row))
  if near.all(bead => bead.pulse.width < least_width) { return none }
  near.map(bead => strength_of(bead, strips)).max()
}

// A smooth burst's strength changes by under this ratio from channel to channel, besides this much
// noise.
const smooth_ratio = 1.2
const noise_height = 6.0

// A burst that's about as thin as its patches shows them by how its strength jumps.
fn flickers(above: F64?, below: F64?, noise: F64) -> Bool {
  above is some(one)
    and below is some(other)
    and max(one, other) > smooth_ratio * min(one, other) + noise_height * noise
}
