// Tells a slow burst's patches from other bursts. A patch is a brightening that lies wholly within
// the light of one far slower burst.

import ./body { Body, Strip }
import ./course { Course }
import ./settings { Settings }
import ./stats { median }
import ./strand { Bead }

// Returns a ridge's courses without any that are patches, and with one through the middle of each
// slow burst that's patchy. The other lists have an item for each step.
pub fn sift(
  take courses: List<Course>,
  steps: [List<Bead>],
  strips: [Strip],
  is_own: [List<Bool>],
  settings: Settings,
) -> List<Course> {
  found = body.find(strips, is_own, settings)
  var bodies = found.filter(each => not is_group(each, found, courses, strips, settings))
  if bodies.is_empty() { return courses }
  courses.retain(other => not bodies.any(each => each.has_patch(other, settings)))

  // Patches break up a slow burst's own course too, or lead it astray. Those of two bursts that are
  // side by side can line up into one course.
  others = courses.filter(
    other => not (outpaces(other, bodies) and body.is_in_light(other, bodies, settings))
  )

  bodies.retain(each => is_patchy(each, others, steps, strips, settings))
  if bodies.is_empty() { return courses }
  courses.retain(other => not body.is_in_light(other, bodies, settings))
  relinked(courses, bodies, steps, settings) + bodies.map(each => each.path.with_patches())
}

fn outpaces(other: Course, bodies: [Body]) -> Bool {
  bodies.all(each => other.is_far_faster_than(each.path))
}

// A fast burst's course may end at a patch, or go off along it. This links it again from just its
// beads outside some bodies' light, and returns that in its place if it's longer.
fn relinked(
  take courses: List<Course>,
  bodies: [Body],
  steps: [List<Bead>],
  settings: Settings,
) -> List<Course> {
  outside =
    steps.map(beads => beads.filter(bead => not bodies.any(each => each.holds(bead, settings))))
  var longer = course.find(outside, settings)
  longer.retain(each => {
    outpaces(each, bodies)
      and each.strand.size() >= course.long_size
      and not courses.any(
        other => other.strand.size() >= each.strand.size() and other.shares_beads(each, settings)
      )
  })

  courses.retain(other => not longer.any(each => other.shares_beads(each, settings)))
  courses + longer
}

fn strength_of(bead: Bead, strips: [Strip]) -> F64 { bead.pulse.top() * strips[bead.step].noise }

// A group that steps down the band has at least this many bursts.
const least_group_size = 3

// Says whether a body is just the heap of a group, whose bursts each begin lower than the last.
// That may be in several of the `bodies`.
fn is_group(
  heap: Body,
  bodies: [Body],
  courses: [Course],
  strips: [Strip],
  settings: Settings,
) -> Bool {
  inside = courses.filter(each => {
    each.strand.size() >= course.long_size
      and each.is_far_faster_than(heap.path)
      and body.count_outside(each, bodies, settings) * 2 < each.strand.size()
  })

  bursts = inside.filter(each => is_even(each, strips))
  covered = heap.path.strand.beads.count(own => {
    bursts.any(each => {
      each.strand.top().step <= own.step <= each.strand.bottom().step
        and own.pulse.covers(each.row_at(own.mhz))
    })
  })

  bursts.size >= least_group_size
    and bursts.size * 2 > inside.size
    and covered * 3 > heap.path.strand.size() * 2
}

// An even course has this share of its usual strength in its first and last few channels.
const even_share = 0.8
const end_size = 3

// A patch fades toward each end, along with the light that it's in.
fn is_even(path: Course, strips: [Strip]) -> Bool {
  strengths = path.strand.beads.map(bead => strength_of(bead, strips))
  min(median(strengths.first_items(end_size)), median(strengths.last_items(end_size)))
    >= even_share * median(strengths)
}

// Returns each step's beads that aren't on the way of any of some courses.
fn loose_among(steps: [List<Bead>], courses: [Course]) -> List<List<Bead>> {
  var loose = copy steps
  for each in courses {
    for edit beads in loose[each.strand.top().step..=each.strand.bottom().step] {
      due = each.row_at((beads.first() else continue).mhz)
      beads.retain(bead => (bead.pulse.row - due).abs() > max(bead.pulse.width / 4.0, 1.0))
    }
  }

  loose
}

// Noise makes thin pulses on a broad one, but none that are this high.
const least_height = 8.0

// A patch is this many times as thin as its burst.
const thin_ratio = 1.5

// Says whether a body has patches in an eighth of its channels, and in twice `min_channels`.
// `courses` are no patches.
fn is_patchy(
  slow: Body,
  courses: [Course],
  steps: [List<Bead>],
  strips: [Strip],
  settings: Settings,
) -> Bool {
  loose = loose_among(steps, courses)
  var early = 0, late = 0
  for own in slow.path.strand.beads {
    thin = loose[own.step].filter(bead => {
      bead.pulse.height >= least_height
        and bead.pulse.width * thin_ratio < own.pulse.width
        and slow.holds(bead, settings)
        and not keeps_pace(bead, slow.path, steps)
    })

    if thin.any(bead => bead.pulse.row < own.pulse.row) { early += 1 }
    if thin.any(bead => bead.pulse.row > own.pulse.row) { late += 1 }
  }

  uncrossed = loose_among(steps, courses.filter(each => each.is_far_faster_than(slow.path)))

  // The tip of a lopsided burst is a thin pulse too, but it's always on the same side.
  var signs = 2 * min(early, late) + count_flickers(slow.path, uncrossed, strips)
  if is_slender(slow.path) { signs *= 2 }
  signs >= 2 * settings.min_channels and signs * 8 >= slow.path.strand.size()
}

// A slender burst takes this many times its own width to fall.
const slender_ratio = 15.0

// It has room for fewer patches in each channel, and a group's heap is seldom so thin.
fn is_slender(slow: Course) -> Bool {
  slow.strand.bottom().pulse.row - slow.strand.top().pulse.row >= slender_ratio * slow.width
}

// A patch is left behind once its burst has gone on by this many rows, and by this many steps.
const telling_rows = 4.0
const telling_steps = 3

// The pace of a group's bursts is within this share of their heap's.
const pace_share = 0.3

// Says whether a bead goes on into the steps above or below at a slow course's pace, as the bursts
// do in a group that has run together.
fn keeps_pace(bead: Bead, slow: Course, steps: [List<Bead>]) -> Bool {
  (top, bottom) = (slow.strand.top(), slow.strand.bottom())
  pace = (bottom.pulse.row - top.pulse.row) / F64(bottom.step - top.step)
  reach = max((telling_rows / pace).ceil().to_int_clamped(0, steps.size), telling_steps)
  [-1, 1].any(way => {
    every far in 1..=reach {
      delay = F64(way * far) * pace
      leeway = max(pace_share * delay.abs(), 1.0)
      steps.get(bead.step + way * far) is some(beads) and beads.any(other => {
        strand.are_alike(other.pulse.width, bead.pulse.width)
          and (other.pulse.row - bead.pulse.row - delay).abs() <= leeway
      })
    }
  })
}

// The rows may miss the top of a pulse that's thinner than this.
const least_width = 3.0

fn strongest_near(own: Bead, beads: [Bead], strips: [Strip]) -> F64? {
  near = beads.filter(bead => own.pulse.covers(bead.pulse.row))
  if near.all(bead => bead.pulse.width < least_width) { return none }
  near.map(bead => bead.pulse.highest * strips[bead.step].noise).max()
}

// A smooth burst's strength changes by under this ratio from channel to channel, besides this much
// noise.
const smooth_ratio = 1.2
const noise_height = 6.0

// A burst that's about as thin as its patches shows them by how its strength jumps. This counts the
// jumps that undo the last, since a group's also jumps where each of its bursts begins or ends.
fn count_flickers(slow: Course, steps: [List<Bead>], strips: [Strip]) -> Int {
  var count = 0, above: F64? = none, was_rise: Bool? = none
  for own in slow.strand.beads {
    below = strongest_near(own, steps[own.step], strips)
    if above is some(one)
        and below is some(other)
        and max(one, other)
          > smooth_ratio * min(one, other) + noise_height * strips[own.step].noise {
      if was_rise == some(other < one) { count += 1 }
      was_rise = some(other > one)
    }

    above = below
  }

  count
}
