// Circles to keep clear, and what it means for a path to enter one.

import ./geometry { Point, comes_first, distance }

// A path may touch a rim. To allow for rounding, only this fraction of the radius counts as inside.
pub const inner_fraction = 0.999999

pub data Circle { center: Point, radius: F64 }

pub inline fn Circle.holds(self, point: Point) -> Bool {
  inner = @radius * inner_fraction
  (point - @center).length_squared() < inner * inner
}

// Whether the other circle comes within a distance of this one's center.
pub inline fn Circle.has_within(self, reach: F64, other: Circle) -> Bool {
  (other.center - @center).length_squared() <= (reach + other.radius) * (reach + other.radius)
}

// It's measured from the same end either way, so that a path is clear exactly if its reverse is.
pub inline fn Circle.cuts_segment(self, a: Point, b: Point) -> Bool {
  (first, last) = if comes_first(a, b) { (a, b) } else { (b, a) }
  @holds(geometry.nearest_on_segment(@center, first, last))
}

pub fn Circle.cuts(self, path: [Point]) -> Bool {
  claim result == not @misses(path)

  for i in 1..path.size {
    if @cuts_segment(path[i - 1], path[i]) { return true }
  }

  false
}

pub spec fn Circle.misses(self, path: [Point]) -> Bool {
  every i in 1..path.size { not @cuts_segment(path[i - 1], path[i]) }
}

// Returns the part of the circle that a link between these points has to keep out of. The link's
// ends can't move, so a circle that holds one shrinks until the deeper end is on its rim. A ring
// around one of the ends shrinks to nothing.
pub fn Circle.shrunk_for(self, from: Point, to: Point) -> Circle {
  nearest = min(distance(@center, from), distance(@center, to))
  is_ring = nearest <= @radius / 100.0
  Circle { center: @center, radius: if is_ring { 0.0 } else { min(nearest, @radius) } }
}

// Whether a link's path goes deeper into the circle than its ends do.
pub fn Circle.obstructs(self, path: [Point]) -> Bool {
  require path.size >= 2

  @shrunk_for(path[0], path[path.size - 1]).cuts(path)
}

// This tests every circle, so unlike the shortcuts that routing takes, it can't miss one by
// rounding.
pub fn is_clear(path: [Point], circles: [Circle]) -> Bool {
  require path.size >= 2

  not circles.any(circle => circle.obstructs(path))
}

// Returns the circles that a link of at most this length could run into, each shrunk for that link.
pub fn within_reach(circles: [Circle], from: Point, to: Point, max_length: F64) -> List<Circle> {
  circles.map(circle => circle.shrunk_for(from, to)).filter(circle => {
    by_way_of_center = distance(from, circle.center) + distance(circle.center, to)
    circle.radius > 0.0 and by_way_of_center - 2.0 * circle.radius <= max_length
  })
}

// Returns the circles that reach the box around a path, so no other cuts a shortcut across it.
pub fn near(circles: [Circle], path: [Point]) -> List<Circle> {
  require path.size >= 2

  (low, high) = box_around(path)
  circles.filter(circle => circle.reaches(low, high))
}

// Returns the circles that cut a path. Most are ruled out by the box around it. For a list that's
// searched many times, `Field.positions_cutting` is quicker.
pub fn cutting(circles: [Circle], path: [Point]) -> List<Circle> {
  require path.size >= 2

  claim if not circles.any(circle => circle.cuts(path)) { result.is_empty() }
  claim every circle in result { not circle.misses(path) and is_among(circle, circles) }

  (low, high) = box_around(path)
  circles.filter(circle => circle.reaches(low, high) and circle.cuts(path))
}

// Returns the box's lowest and highest corners.
pub fn box_around(path: [Point]) -> (Point, Point) {
  proved require path.size >= 2

  var low = path[0], high = path[0]
  for point in path { (low, high) = (low.min(point), high.max(point)) }
  (low, high)
}

// Whether the square around the circle overlaps a box. It has no branches, to suit a Field.
pub inline fn Circle.reaches(self, low: Point, high: Point) -> Bool {
  (before, after) = (low - @center, @center - high)
  (before.x < @radius) & (before.y < @radius) & (after.x < @radius) & (after.y < @radius)
}

pub spec fn is_among(circle: Circle, circles: [Circle]) -> Bool {
  any other in circles { identical(other, circle) }
}
