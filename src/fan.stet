// The directions in which a route can leave a wheel.
//
// In a wall, the next circle hides nearly everything from a wheel. A tangent that turns past the
// one to that circle runs into it, unless it's short enough to end first. So the search only has to
// look at the wheels in a thin fan, and at those that are close by.

import ./field { Field }
import ./geometry { Point, distance }
import ./wheel { Tangent, Wheel, max_backlash, sure_fraction }

// A tangent is long if it's over this multiple of the distance to the next circle.
const long_ratio = 1.1

// A long tangent that comes within this angle of the next circle is hidden too. The way along that
// circle is as short, and a straight wall would otherwise have a tangent for every pair of circles.
const grazing_angle = max_backlash / 100.0

// The quick test widens a fan by this angle, to allow for rounding.
const margin = 1e-5

pub type Fan {
  wheel: read Wheel,
  // The headings of long tangents run from the first to the last, within `spread` of the middle.
  first: Point,
  last: Point,
  middle: Point,
  spread: F64,
  // The offset to the next circle. If there's none, it's 0 and no tangent is long.
  toward: Point,
  long_squared: F64,
}

// Returns the fan of a route that has reached a wheel with this heading.
pub fn Fan.new(wheel: Wheel, first: Point) -> Fan {
  var last = first, toward = Point.zero(), long = F64.infinity(), least_turn = F64.infinity()
  side = wheel.radius.sign()
  for circle in wheel.neighbors {
    // Only a circle that covers the rim ahead keeps the route from turning past it.
    offset = circle.center - wheel.center
    if offset.dot(first) <= 0.0 { continue }
    apart = offset.length()
    if not ((apart - wheel.radius.abs()).abs() < circle.radius * sure_fraction) { continue }

    // On the inside of a bend, the route is heading into that circle already.
    tangent = wheel.tangent_to(circle.center, side * circle.radius) else continue
    onward = if side * first.cross(tangent.heading) < 0.0 { first } else { tangent.heading }
    turn = (onward - first).length_squared()
    if turn < least_turn and first.dot(onward) > 0.0 {
      (last, toward, long, least_turn) = (onward, offset, long_ratio * apart, turn)
    }
  }

  middle = (first + last).normalize_or_zero()
  spread = distance(first, middle) + margin
  Fan { wheel, first, last, middle, spread, toward, long_squared: long * long }
}

// Returns the positions of the circles that the route might go on to. This is a quick test, which
// rules out most of those that are hidden.
pub fn Fan.positions_in(self, field: Field) -> List<Int> {
  claim every at in result { 0 <= at < field.circles.size }

  if @toward == Point.zero() { return List.filled_by(field.circles.size, at => at) }

  (center, radius) = (@wheel.center, @wheel.radius)
  field.positions_where(circle => {
    offset = circle.center - center
    (squared, ahead) = (offset.length_squared(), @middle.dot(offset))

    // This is how far a line in the middle of the fan is from touching the circle, on either side.
    aside = (@middle.cross(offset) + radius).abs() - circle.radius
    behind = if ahead < 0.0 { ahead } else { 0.0 }
    both_radii = radius.abs() + circle.radius
    (aside * aside + behind * behind <= @spread * @spread * squared)
      | (squared - both_radii * both_radii <= @long_squared)
  })
}

// Whether a shortest route has no need of this tangent.
pub inline fn Fan.hides(self, tangent: Tangent) -> Bool {
  (heading, side) = (tangent.heading, @wheel.radius.sign())

  // Instead of going over halfway around a free wheel, a route could go around its other side.
  if @wheel.is_free { return side * @first.cross(heading) < -max_backlash }

  // To turn away from the next circle, even for a short tangent, an arc has to go through it.
  if heading.dot(@toward) < -margin * @toward.max_abs_component() { return true }
  tangent.length.powi(2) > @long_squared and side * heading.cross(@last) <= grazing_angle
}
