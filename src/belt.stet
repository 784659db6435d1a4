// Joins the arcs that a search has found into a path, and trims the points that it doesn't need.
//
// There are two kinds of those. The ends of the arcs go first, from each path that's tried. Stubs
// go last, and only from the path that's chosen.

import ./geometry { Point, distance, joins, path_length }
import ./obstacle { Circle }

// As a fraction of a radius, this is well under the depth to which a path may dip into a circle.
const max_stub = 1e-7

// An arc's two ends are on the straight lines between corners, and along a wall they'd be most of
// the path's points. But where rims meet, leaving them out can take it a hair too deep, and the
// arcs are then kept whole. Returns none if a circle cuts that path too.
pub fn path_along(from: Point, arcs: [List<Point>], to: Point, circles: [Circle]) -> List<Point>? {
  claim if result is some(path) { joins(path, from, to) and avoids(path, circles) }

  trimmed = by_corners(from, arcs, to)
  if not circles.any(circle => circle.cuts(trimmed)) { return trimmed }

  whole = [from] + arcs.flat_map(arc => arc) + [to]
  if circles.any(circle => circle.cuts(whole)) { none } else { whole }
}

fn by_corners(from: Point, arcs: [List<Point>], to: Point) -> List<Point> {
  claim joins(result, from, to)

  var path: List<Point> = [from]
  for arc in arcs {
    for k in 1..arc.size - 1 { path.push(arc[k]) }
  }

  path.push(to)
  path
}

// A path that ends on a rim also touches it there, at a place that differs only by rounding. That
// leaves a stub which could point anywhere, as would an arrowhead that's drawn along it. The stubs
// stay if the path would round to over `max_length` without them.
pub fn without_stubs(take path: List<Point>, circles: [Circle], max_length: F64) -> List<Point> {
  require path.size >= 2

  claim joins(result, path[0], path[path.size - 1]) and result.size <= path.size
  claim if path_length(path) <= max_length { path_length(result) <= max_length }

  smallest = circles.min_by(circle => circle.radius) else return path
  (from, to) = (path[0], path[path.size - 1])
  kept = path[1..path.size - 1].filter(point => {
    min(distance(from, point), distance(point, to)) > max_stub * smallest.radius
  })

  trimmed = [from] + kept + [to]
  if path_length(trimmed) <= max_length { trimmed } else { path }
}

spec fn avoids(path: [Point], circles: [Circle]) -> Bool {
  every circle in circles { circle.misses(path) }
}
