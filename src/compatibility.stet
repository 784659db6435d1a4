// Scores how well two links would bundle.

import ./geometry { Point, distance }

// A shorter link counts as a loop, since the squares of its distances would underflow.
const min_length = 1e-100

// A link's straight line, with the measures that each of its scores needs. A loop's direction is 0.
pub data Line { from: Point, to: Point, middle: Point, direction: Point, length: F64 }

pub fn Line.new(from: Point, to: Point) -> Line {
  length = distance(from, to)
  direction = if length < min_length { Point.zero() } else { (to - from) / length }
  Line { from, to, middle: (from + to) / 2.0, direction, length }
}

// Whether the two lines' directions are more than a right angle apart.
pub fn Line.opposes(self, other: Line) -> Bool { @direction.dot(other.direction) < 0.0 }

// Returns a score from 0 to 1, which doesn't depend on which way either link runs, or on the unit
// of length. A loop scores 0 with everything.
pub fn score(a: Line, b: Line) -> F64 {
  shorter = min(a.length, b.length)
  if shorter < min_length { return 0.0 }

  // This is the squared cosine. Going by the sine makes it exactly 1 for a link and its copy.
  sine = a.direction.cross(b.direction)
  by_direction = max(1.0 - sine * sine, 0.0)
  by_length = shorter / max(a.length, b.length)
  mean_length = (a.length + b.length) / 2.0
  by_nearness = mean_length / (mean_length + distance(a.middle, b.middle))
  by_direction * by_length * by_nearness
}
