// Goes over the strands that are each one burst, now that their courses are known.

import ./course { Course }
import ./settings { Settings }
import ./strand { Bead, Strand, course_size }

// Returns each course with any loose beads that are on its way, and without those in which it
// has run together with another. `steps` has each step's beads, in order of row.
pub fn all(courses: [Course], steps: [List<Bead>], settings: Settings) -> List<Course> {
  var loose = Loose { steps, is_taken: steps.map(beads => List.filled(beads.size, false)) }
  for each in courses {
    for bead in each.strand.beads { _ = loose.take_near(bead.step, bead, _ => bead.pulse.row) }
  }

  var mended = List<Course>()
  for each in courses {
    // Its beads aren't among the steps', which only have its patches.
    if each.is_patchy {
      mended.push(each)
      continue
    }

    near = courses.filter(other => other.overlaps(each))
    var beads = loose.filled(each, settings)
    beads.retain(bead => not near.any(other => other.is_blended_in(bead)))
    if beads.is_empty() { continue }
    mended.push(Course.of(Strand { beads }, settings) else continue)
  }

  mended
}

type Loose { steps: [List<Bead>], is_taken: List<List<Bool>> }

// Takes the bead of a step that's like another, and is due. `due_at` takes a frequency.
fn Loose.take_near(edit self, step: Size, like: Bead, due_at: fn(F64) -> F64) -> Bead? {
  beads = @steps[step]
  due = due_at((try beads.first()).mhz)
  slack = max(like.pulse.width / 4.0, 1.0)
  for at in beads.partition_point(bead => bead.pulse.row < due - slack)..beads.size {
    if beads[at].pulse.row > due + slack { break }
    if strand.are_alike(beads[at].pulse.width, like.pulse.width)
        and not replace(edit @is_taken[step][at], true) {
      return beads[at]
    }
  }

  none
}

fn Loose.filled(edit self, path: Course, settings: Settings) -> List<Bead> {
  own = path.strand.beads
  var beads = @beyond(own.first_items(course_size).reversed(), -1, settings).reversed()
  for at, bead in own {
    beads.push(bead)
    next = own.get(at + 1) else break
    for step in bead.step + 1..next.step {
      beads.push(@take_near(step, bead, mhz => path.row_at(mhz)) else continue)
    }
  }

  beads + @beyond(own.last_items(course_size), 1, settings)
}

// Takes the beads that go straight on from the last of some others. The direction is 1 for down the
// band, and -1 for up.
fn Loose.beyond(edit self, end: [Bead], direction: Int, settings: Settings) -> List<Bead> {
  (line, last) = (strand.line_of(end), end[end.size - 1])
  var beads = List<Bead>(), step = last.step + direction, misses = 0
  while 0 <= step < @steps.size and misses <= settings.gap_channels {
    if @take_near(step, last, mhz => line.time_at(mhz)) is some(bead) {
      beads.push(bead)
      misses = 0
    } else {
      misses += 1
    }

    step += direction
  }

  beads
}
