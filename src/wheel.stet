// The tangents and arcs that a route around circles is made of.

import math { tau }
import ./geometry { Point, distance }
import ./obstacle { Circle }

// An arc is drawn as segments that touch the rim from outside, with this many corners in a full
// turn.
const max_corners = 32
const max_turn = tau / F64(max_corners)

// The corners between those segments stick out by less than this fraction of the radius.
const max_bulge = 0.005

// A circle and a way around it: counterclockwise if the radius is positive, and otherwise
// clockwise. A place on its rim is given by the heading there, which is a unit vector. Its pinches
// are the places that face a circle which overlaps it, or nearly does. A corner there could stick
// into that circle, or step over it, and an arc would be clear or not by chance.
pub type Wheel {
  pub readonly center: Point,
  pub readonly radius: F64,
  // The circles that overlap it, or nearly do. No others can cut one of its arcs.
  neighbors: List<Circle>,
  pinches: List<Point>,
}

pub fn Wheel.at_point(center: Point) -> Wheel {
  Wheel { center, radius: 0.0, neighbors: [], pinches: [] }
}

pub spec fn Wheel.is_point(self, point: Point) -> Bool {
  @radius == 0.0 and identical(@center, point)
}

// Returns the two ways around a circle.
pub fn Wheel.both_ways(circle: Circle, others: [Circle]) -> [Wheel; 2] {
  (center, radius) = (circle.center, circle.radius)
  neighbors = others.filter(other => {
    reach = radius * (1.0 + max_bulge) + other.radius
    other != circle and (other.center - center).length_squared() <= reach * reach
  })

  pinches = neighbors.filter_map(other => (other.center - center).perpendicular().normalize())
  [
    Wheel { center, radius, neighbors, pinches },
    Wheel { center, radius: -radius, neighbors, pinches: pinches.map(pinch => -pinch) },
  ]
}

// Whether a path runs into a circle that's next to this one.
pub fn Wheel.neighbor_cuts(self, path: [Point]) -> Bool {
  @neighbors.any(circle => circle.cuts(path))
}

// Returns where a line with this heading touches the wheel.
pub fn Wheel.touch(self, heading: Point) -> Point {
  if @radius == 0.0 { @center } else { @center - heading.perpendicular() * @radius }
}

// Returns the direction of the tangent to another wheel. There's none if their overlap rules it
// out.
pub fn Wheel.heading_to(self, other: Wheel) -> Point? {
  apart = distance(@center, other.center)
  if apart == 0.0 { return none }
  sine = (@radius - other.radius) / apart
  if sine.abs() * obstacle.inner_fraction > 1.0 { return none }

  // A point on a rim can be just inside it, which puts the sine just past 1.
  rotation = Point { x: max(1.0 - sine * sine, 0.0).sqrt(), y: sine.clamp(-1.0, 1.0) }
  ((other.center - @center) / apart).rotate(rotation)
}

// Returns the angle around the wheel from one heading to another, from 0 to a full turn.
pub fn Wheel.sweep(self, from: Point, to: Point) -> F64 {
  angle = (@radius.sign() * from.cross(to)).atan2(from.dot(to))
  if angle < 0.0 { angle + tau } else { angle }
}

// Returns the angle around the wheel from a heading to the first pinch that's inside a neighbor. No
// arc from there can go farther.
pub fn Wheel.free_sweep(self, from: Point) -> F64 {
  var free = tau
  for pinch in @pinches {
    angle = @sweep(from, pinch)
    if angle < free and @neighbors.any(circle => circle.holds(@touch(pinch))) { free = angle }
  }

  free
}

// Returns the path around the wheel from one heading to another. It touches the rim at each pinch.
pub fn Wheel.arc(self, from: Point, to: Point) -> List<Point> {
  claim result.size >= 1 and identical(result[0], @touch(from))

  var arc: List<Point> = [@touch(from)]
  if @radius == 0.0 { return arc }

  sweep = @sweep(from, to)
  pinches = @pinches.map(pinch => @sweep(from, pinch)).filter(angle => angle < sweep)
  var done = 0.0
  for end in pinches.sorted_by(angle => angle) + [sweep] {
    // A sweep is at most a full turn, so this clamps nothing. It tells the prover, which can't see
    // that.
    count = ((end - done) / max_turn).ceil().to_int_clamped(0, max_corners)
    turn = (end - done) / F64(count)
    for i in 0..count {
      angle = @radius.sign() * (done + (F64(i) + 0.5) * turn)
      heading = from.rotate(Point { x: angle.cos(), y: angle.sin() })
      arc.push(@touch(heading / (turn / 2.0).cos()))
    }

    done = end
  }

  arc.push(@touch(to))
  arc
}
