// One link's limits, and how a path is made to fit them.

import ./obstacle { Circle }
import ./compatibility { Line }
import ./geometry { Point, distance, joins, path_length }
import ./routing

// Each try halves the range in which the most bent path that fits can lie.
const relaxing_tries = 10

pub data Strand {
  line: Line,
  weight: F64,
  max_length: F64,
  // The circles that a path of that length could run into.
  obstacles: List<Circle>,
  // The path that the link takes if nothing attracts it. It's straight if the link is blocked.
  route: List<Point>,
  is_blocked: Bool,
}

// Whether the path has the link's ends, and is straight or else within the detour limit.
pub spec fn Strand.allows(self, path: [Point]) -> Bool {
  joins(path, @line.from, @line.to) and (path.size == 2 or path_length(path) <= @max_length)
}

pub fn Strand.new(
  from: Point,
  to: Point,
  weight: F64,
  circles: [Circle],
  max_detour: F64,
) -> Strand {
  claim identical(result.line, Line(from, to)) and result.allows(result.route)
  claim identical(result.max_length, max_detour * distance(from, to))
  claim if not circles.any(circle => circle.obstructs([from, to])) { result.route.size == 2 }

  line = Line(from, to)
  max_length = max_detour * line.length
  obstacles = circles.filter(circle => {
    by_way_of_center = distance(from, circle.center) + distance(circle.center, to)
    by_way_of_center - 2.0 * circle.radius <= max_length
      and not circle.holds(from)
      and not circle.holds(to)
  })

  found = routing.shortest(from, to, obstacles, max_length)
  is_blocked = found is none
  Strand { line, weight, max_length, obstacles, route: found else [from, to], is_blocked }
}

// Returns a path like this one that's clear and short enough. If steering it around the obstacles
// doesn't give one, it's relaxed toward the route until that does.
pub fn Strand.fit(self, path: [Point]) -> List<Point> {
  proved require joins(path, @line.from, @line.to), @allows(@route)

  claim @allows(result)

  if @steer(path) is some(fitted) { return fitted }

  relaxed = geometry.resample(@route, path.size - 1)
  var best = @route, low = 0.0, high = 1.0
  for _ in 0..relaxing_tries {
    fraction = (low + high) / 2.0
    if @steer(geometry.blend(relaxed, path, fraction)) is some(fitted) {
      best = fitted
      low = fraction
    } else {
      high = fraction
    }
  }

  best
}

// Drops the points that are inside obstacles, and joins the rest by their shortest routes. Returns
// none if the result is too long.
fn Strand.steer(self, path: [Point]) -> List<Point>? {
  proved require joins(path, @line.from, @line.to)

  claim if result is some(steered) { @allows(steered) }

  in_way = obstacle.obstructing(@obstacles, path)
  steered = if in_way.is_empty() {
    copy path
  } else {
    kept = path[1..path.size - 1].filter(point => not in_way.any(circle => circle.holds(point)))
    try routing.through([@line.from] + kept + [@line.to], @obstacles, @max_length)
  }

  if path_length(steered) <= @max_length { steered } else { none }
}
