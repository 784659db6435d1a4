// Circles to keep clear, and what it means for a path to enter one.

import ./geometry { Point, distance }

// A path may touch a rim. To allow for rounding, only this fraction of the radius counts as inside.
pub const inner_fraction = 0.999999

pub data Circle { center: Point, radius: F64 }

pub fn Circle.holds(self, point: Point) -> Bool {
  inner = @radius * inner_fraction
  (point - @center).length_squared() < inner * inner
}

pub fn Circle.cuts(self, path: [Point]) -> Bool {
  claim result == not @misses(path)

  for i in 1..path.size {
    if @holds(geometry.nearest_on_segment(@center, path[i - 1], path[i])) { return true }
  }

  false
}

pub spec fn Circle.misses(self, path: [Point]) -> Bool {
  every i in 1..path.size {
    not @holds(geometry.nearest_on_segment(@center, path[i - 1], path[i]))
  }
}

// A circle that holds one of a path's ends can't be avoided, so it isn't an obstacle to that path.
pub fn Circle.obstructs(self, path: [Point]) -> Bool {
  require path.size >= 2

  not @holds(path[0]) and not @holds(path[path.size - 1]) and @cuts(path)
}

// This tests every circle, so unlike the shortcuts that routing takes, it can't miss one by
// rounding.
pub fn is_clear(path: [Point], circles: [Circle]) -> Bool {
  require path.size >= 2

  not circles.any(circle => circle.obstructs(path))
}

// Returns the circles that a path between two points, of at most this length, could run into.
pub fn within_reach(circles: [Circle], from: Point, to: Point, max_length: F64) -> List<Circle> {
  circles.filter(circle => {
    by_way_of_center = distance(from, circle.center) + distance(circle.center, to)
    by_way_of_center - 2.0 * circle.radius <= max_length
      and not circle.holds(from)
      and not circle.holds(to)
  })
}

// Returns the circles that obstruct a path. Most are ruled out by the box around it.
pub fn obstructing(circles: [Circle], path: [Point]) -> List<Circle> {
  require path.size >= 2

  claim if not circles.any(circle => circle.obstructs(path)) { result.is_empty() }
  claim every circle in result { not circle.misses(path) and is_among(circle, circles) }

  var low = path[0], high = path[0]
  for point in path { (low, high) = (low.min(point), high.max(point)) }
  circles.filter(circle => {
    outside = (low - circle.center).max(circle.center - high)
    max(outside.x, outside.y) < circle.radius and circle.obstructs(path)
  })
}

pub spec fn is_among(circle: Circle, circles: [Circle]) -> Bool {
  any other in circles { identical(other, circle) }
}
