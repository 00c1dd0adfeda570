// Fits a straight line or a curve to times at some frequencies, by least squares.

// A time, in any unit, at a frequency in MHz.
pub data Mark { mhz: F64, time: F64 }

pub type Line {
  // The mean of its marks.
  pub readonly middle: Mark,
  // The time that it takes to fall by one MHz, which is negative if it rises.
  pub readonly pace: F64,
  count: F64,
  // The sum of the squares of the frequencies' distances from the middle.
  spread: F64,
  // The standard deviation of its marks' times from it.
  pub readonly scatter: F64,
}

// If the marks are all at one frequency, its pace is 0.
pub fn Line.through(marks: [Mark]) -> Line {
  require marks.size > 0

  // Measuring from the first mark keeps rounding from giving equal times a slope.
  (first, count) = (marks[0], F64(marks.size))
  middle = Mark {
    mhz: first.mhz + marks.sum(each => each.mhz - first.mhz) / count,
    time: first.time + marks.sum(each => each.time - first.time) / count,
  }

  spread = marks.sum(each => (middle.mhz - each.mhz).powi(2))
  lean = marks.sum(each => (middle.mhz - each.mhz) * (each.time - middle.time))
  pace = if spread > 0.0 { lean / spread } else { 0.0 }
  misses = marks.sum(each => (each.time - middle.time - pace * (middle.mhz - each.mhz)).powi(2))
  Line { middle, pace, count, spread, scatter: (misses / max(count - 2.0, 1.0)).sqrt() }
}

pub fn Line.time_at(self, mhz: F64) -> F64 { @middle.time + @pace * (@middle.mhz - mhz) }

// The standard error of its pace.
pub fn Line.pace_error(self) -> F64 {
  if @spread > 0.0 { @scatter / @spread.sqrt() } else { 0.0 }
}

// The standard error of its time at a frequency.
pub fn Line.error_at(self, mhz: F64) -> F64 {
  (@scatter.powi(2) / @count + (@pace_error() * (@middle.mhz - mhz)).powi(2)).sqrt()
}

// A line of time against some power of the frequency, which is how a fast burst curves.
pub type Curve { power: F64, line: Line }

// Returns the one that fits some marks best.
pub fn Curve.through(marks: [Mark]) -> Curve {
  curves = List.filled_by(13, at => {
    power = 1.0 - 0.24 * F64(at)  // From 1 to about -2, without 0.
    Curve {
      power,
      line: Line.through(marks.map(each => Mark { ..each, mhz: each.mhz.pow(power) })),
    }
  })

  curves.min_by(each => each.scatter()) else panic("some were tried")
}

pub fn Curve.time_at(self, mhz: F64) -> F64 { @line.time_at(mhz.pow(@power)) }

// The standard deviation of its marks' times from it.
pub fn Curve.scatter(self) -> F64 { @line.scatter }
