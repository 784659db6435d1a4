// The tangents and arcs that a route around circles is made of.

import math { tau }
import ./field { Field }
import ./geometry { Point }
import ./obstacle { Circle }

// An arc is drawn as segments that touch the rim from outside, with this many corners in a full
// turn.
const max_corners = 32
const max_turn = tau / F64(max_corners)

// The corners between those segments stick out by less than this fraction of the radius.
const max_bulge = 0.005

// A wheel's neighbors come within this fraction of its radius from its rim.
const max_gap = 0.25

// As a fraction of a circle's coordinates, this is where rounding nears the depth that it's
// allowed.
const tiny_radius = 1e-8

// What comes within this fraction of a radius is inside the circle, however it's rounded.
pub const sure_fraction = obstacle.inner_fraction - 1e-6

// A line that only grazes a wheel may seem to turn back by this angle. That's no turn at all.
pub const max_backlash = 1e-7

// A circle and a way around it: counterclockwise if the radius is positive, and otherwise
// clockwise. A place on its rim is given by the heading there, which is a unit vector. Its pinches
// are the places that face a circle which barely overlaps it, or nearly does. A corner there could
// stick into that circle, or step over it, and an arc would be clear or not by chance.
pub type Wheel {
  pub readonly center: Point,
  pub readonly radius: F64,
  // No other circles can cut one of its arcs. Among many, these cut most of its tangents too.
  pub readonly neighbors: List<Circle>,
  // Whether even those are too far off to cut an arc.
  pub readonly is_free: Bool,
  pinches: List<Point>,
}

// A line from one wheel to another.
pub data Tangent { from: Point, heading: Point, length: F64 }

// This is quicker than `Circle.cuts`, and only misses a tangent that barely dips into the circle.
inline fn Tangent.surely_enters(self, circle: Circle) -> Bool {
  offset = circle.center - @from
  along = @heading.dot(offset)
  beyond = along - min(max(along, 0.0), @length)
  @heading.cross(offset).powi(2) + beyond.powi(2) < (circle.radius * sure_fraction).powi(2)
}

pub fn Wheel.at_point(center: Point) -> Wheel {
  Wheel { center, radius: 0.0, neighbors: [], is_free: true, pinches: [] }
}

// Returns the two ways around a circle.
pub fn Wheel.both_ways(circle: Circle, field: Field) -> [Wheel; 2] {
  (center, radius) = (circle.center, circle.radius)
  near = field.positions_where(other => circle.has_within(radius * (1.0 + max_gap), other))
  var neighbors = near.map(at => field.circles[at]), is_free = true, pinches = List<Point>()

  // If a circle is tiny for its place, rounding can take its own arcs inside it.
  if radius > tiny_radius * center.max_abs_component() {
    neighbors.retain(other => other != circle)
  }

  outer = radius * (1.0 + max_bulge)
  for other in neighbors {
    if not circle.has_within(outer, other) { continue }
    is_free = false

    // No arc can step over a circle that covers all from the rim out to the corners.
    apart = geometry.distance(center, other.center)
    if max(apart - radius, outer - apart) < other.radius * sure_fraction { continue }
    if (other.center - center).perpendicular().normalize() is some(pinch) { pinches.push(pinch) }
  }

  [
    Wheel { center, radius, neighbors, is_free, pinches },
    Wheel { center, radius: -radius, neighbors, is_free, pinches: pinches.map(pinch => -pinch) },
  ]
}

pub fn Wheel.is_arc_clear(self, from: Point, to: Point) -> Bool {
  if @is_free { return true }
  arc = @arc(from, to)
  not @neighbors.any(circle => circle.cuts(arc))
}

pub inline fn Wheel.neighbor_blocks(self, tangent: Tangent) -> Bool {
  for circle in @neighbors {
    if tangent.surely_enters(circle) { return true }
  }

  false
}

// Returns where a line with this heading touches the wheel.
pub inline fn Wheel.touch(self, heading: Point) -> Point {
  if @radius == 0.0 { @center } else { @center - heading.perpendicular() * @radius }
}

// Returns the tangent to the wheel with this center and radius. There's none if their overlap rules
// it out.
pub inline fn Wheel.tangent_to(self, center: Point, radius: F64) -> Tangent? {
  (offset, step) = (center - @center, @radius - radius)
  squared = offset.length_squared()
  if squared == 0.0 or (step * obstacle.inner_fraction).powi(2) > squared { return none }

  // A point on a rim can be just inside it, and the tangent to it then has no length.
  length = max(squared - step * step, 0.0).sqrt()
  aside = if length > 0.0 { step } else { step.sign() * squared.sqrt() }
  heading = offset.rotate(Point { x: length, y: aside }) / squared
  Tangent { from: @touch(heading), heading, length }
}

// Returns the angle around the wheel from one heading to another, from 0 to a full turn.
pub fn Wheel.sweep(self, from: Point, to: Point) -> F64 {
  angle = (@radius.sign() * from.cross(to)).atan2(from.dot(to))
  if angle < -max_backlash { angle + tau } else { max(angle, 0.0) }
}

// Returns the path around the wheel from one heading to another. It touches the rim at its two ends
// and at each pinch, and its other points are corners.
pub fn Wheel.arc(self, from: Point, to: Point) -> List<Point> {
  claim result.size >= 1 and identical(result[0], @touch(from))

  var arc: List<Point> = [@touch(from)]
  if @radius == 0.0 { return arc }

  sweep = @sweep(from, to)
  pinches = @pinches.map(pinch => @sweep(from, pinch)).filter(angle => angle < sweep)
  var done = 0.0
  for end in pinches.sorted_by(angle => angle) + [sweep] {
    // A sweep is at most a full turn, so this clamps nothing. It tells the prover, which can't see
    // that.
    count = ((end - done) / max_turn).ceil().to_int_clamped(0, max_corners)
    turn = (end - done) / F64(count)
    for i in 0..count {
      angle = @radius.sign() * (done + (F64(i) + 0.5) * turn)
      heading = from.rotate(Point { x: angle.cos(), y: angle.sin() })
      arc.push(@touch(heading / (turn / 2.0).cos()))
    }

    done = end
  }

  arc.push(@touch(to))
  arc
}
