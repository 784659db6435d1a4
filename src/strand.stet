// One link's limits, and how a path is made to fit them.

import ./compatibility { Line }
import ./field { Field }
import ./geometry { Point, distance, joins, key_of, path_length }
import ./numbers { without_minus_zero }
import ./obstacle { Circle, is_clear }
import ./routing

// Each try halves the range in which the most bent path that fits can lie.
const relaxing_tries = 10

pub data Strand {
  line: Line,
  weight: F64,
  max_length: F64,
  // The circles that a path of that length could run into, shrunk so that none holds an end.
  obstacles: List<Circle>,
  // The path that the link takes if nothing attracts it. It's straight if the link is blocked.
  route: List<Point>,
  is_blocked: Bool,
}

// Whether the path has the link's ends, and is straight or else within the detour limit.
pub spec fn Strand.allows(self, path: [Point]) -> Bool {
  joins(path, @line.from, @line.to) and (path.size == 2 or path_length(path) <= @max_length)
}

// Whether copies that are identical, bit for bit, have the same items in a list.
pub spec fn copies_match<T: Exact>(strands: [Strand], items: [T]) -> Bool {
  opaque

  items.size == strands.size and every a, first in strands {
    every b, second in strands {
      if identical(first, second) { identical(items[a], items[b]) }
    }
  }
}

pub fn Strand.new(
  from: Point,
  to: Point,
  weight: F64,
  circles: [Circle],
  max_detour: F64,
) -> Strand {
  claim identical(result.line, Line(from, to)) and result.allows(result.route)
  claim identical(result.max_length, max_detour * distance(from, to))
  claim if not circles.any(circle => circle.obstructs([from, to])) { result.route.size == 2 }
  claim result.is_blocked == not is_clear(result.route, circles)
  claim result.is_blocked
    == (way_around(from, to, circles, max_detour * distance(from, to)) is none)
  claim if result.is_blocked { result.route.size == 2 }

  line = Line(from, to)
  max_length = max_detour * line.length
  obstacles = obstacle.within_reach(circles, from, to, max_length)
  found = route_among(obstacles, from, to, circles, max_length)
  Strand {
    line,
    weight,
    max_length,
    obstacles,
    route: found else [from, to],
    is_blocked: found is none,
  }
}

pub fn Strand.is_loop(self) -> Bool { @line.from == @line.to }

// Copies have an equal start, end and weight. They look the same even if one has -0 where the other
// has 0, so they have to be drawn alike. Only their ranks tell those apart, as order.stet explains.
pub fn Strand.is_copy_of(self, other: Strand) -> Bool {
  key_of(@line.from) == key_of(other.line.from)
    and key_of(@line.to) == key_of(other.line.to)
    and without_minus_zero(@weight).bits() == without_minus_zero(other.weight).bits()
}

// The shortest clear path, or none if that would be over `max_length`.
pub spec fn way_around(from: Point, to: Point, circles: [Circle], max_length: F64) -> List<Point>? {
  route_among(obstacle.within_reach(circles, from, to, max_length), from, to, circles, max_length)
}

// Searches among a link's obstacles, and then tests the route against all of the circles.
fn route_among(
  obstacles: [Circle],
  from: Point,
  to: Point,
  circles: [Circle],
  max_length: F64,
) -> List<Point>? {
  proved require identical(obstacles, obstacle.within_reach(circles, from, to, max_length))

  claim if result is some(path) { joins(path, from, to) and is_clear(path, circles) }
  claim if result is some(path) { path.size == 2 or path_length(path) <= max_length }
  claim if is_clear([from, to], circles) { result is some(path) and path.size == 2 }

  path = try routing.shortest(from, to, Field(obstacles), max_length)
  if is_clear(path, circles) { path } else { none }
}

// Returns a path like this one that's clear and short enough. If steering it around the obstacles
// doesn't give one, it's relaxed toward the route until that does.
pub fn Strand.fit(self, path: [Point]) -> List<Point> {
  proved require joins(path, @line.from, @line.to), @allows(@route)

  claim never panics
  claim @allows(result)

  if @steer(path) is some(fitted) { return fitted }

  relaxed = geometry.resample(@route, path.size - 1)
  var best = @route, low = 0.0, high = 1.0
  for _ in 0..relaxing_tries {
    fraction = (low + high) / 2.0
    if @steer(geometry.blend(relaxed, path, fraction)) is some(fitted) {
      best = fitted
      low = fraction
    } else {
      high = fraction
    }
  }

  best
}

// Drops the points that are inside obstacles, and joins the rest by their shortest routes. Returns
// none if the result is too long.
fn Strand.steer(self, path: [Point]) -> List<Point>? {
  proved require joins(path, @line.from, @line.to), @allows(@route)

  claim if result is some(steered) { @allows(steered) }

  in_way = obstacle.cutting(@obstacles, path)
  steered = if in_way.is_empty() {
    copy path
  } else {
    kept = path[1..path.size - 1].filter(point => not in_way.any(circle => circle.holds(point)))

    // Along a shore this can happen in every round, and the search would only find the route again.
    if kept.is_empty() { return @route }
    try routing.through([@line.from] + kept + [@line.to], @obstacles, @max_length)
  }

  if path_length(steered) <= @max_length { steered } else { none }
}
