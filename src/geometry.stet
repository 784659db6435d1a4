// Points, circles and paths. A path is a list of two or more points, joined by straight segments.

import vectors

pub type Point = vectors.Vec2<F64>

pub fn distance(a: Point, b: Point) -> F64 { (b - a).length() }

pub fn path_length(path: [Point]) -> F64 {
  var total = 0.0
  for i in 1..path.size { total += distance(path[i - 1], path[i]) }
  total
}
