// Finds the shortest way around circles.
//
// Most circles are nowhere near a link's way. So this starts with those that cut the straight line,
// has search.stet find a route around them, and takes in more until none cuts that route.

import ./belt
import ./field { Field }
import ./geometry { Point, comes_first, distance, joins, path_length }
import ./obstacle { Circle }
import ./search

// The circles that a search takes in. `has` says which of a field's those are.
data Met { circles: List<Circle>, has: List<Bool> }

// Returns the shortest path that no circle cuts, or none if it would be over `max_length`. The path
// the other way is the same one, backward.
pub fn shortest(from: Point, to: Point, field: Field, max_length: F64) -> List<Point>? {
  claim never panics
  claim terminates
  claim if result is some(path) {
    joins(path, from, to) and (path.size == 2 or path_length(path) <= max_length)
  }

  claim if not field.circles.any(circle => circle.cuts([from, to])) {
    result is some(path) and path.size == 2
  }

  in_way = field.positions_cutting([from, to])
  if in_way.is_empty() { return [from, to] }

  // Both directions make the same search, so that a tie goes to the same side for both.
  is_forward = comes_first(from, to)
  (first, last) = if is_forward { (from, to) } else { (to, from) }
  there = try detour(first, last, field, in_way, max_length)

  // A length rounds by the order of its segments.
  back = there.reversed()
  if not (path_length(back) <= max_length) { return none }
  if is_forward { there } else { back }
}

// Returns a shortest path, given the circles that cut the straight one. Which path wins a tie
// depends on the end that it starts from.
fn detour(from: Point, to: Point, field: Field, in_way: [Int], max_length: F64) -> List<Point>? {
  proved require every at in in_way { 0 <= at < field.circles.size }

  claim never panics
  claim terminates
  claim if result is some(path) { joins(path, from, to) and path_length(path) <= max_length }

  var met = Met { circles: [], has: List.filled(field.circles.size, false) }
  met.add(in_way, field)
  loop {
    decreases met.has.count(has => not has)

    arcs = try search.arcs_around(from, to, Field(met.circles), max_length)
    path = try belt.path_along(from, arcs, to, met.circles)

    // The search measures true arcs, and the segments that stand for them are slightly longer.
    if not (path_length(path) <= max_length) { return none }

    new = field.positions_cutting(path, skipped: met.has)
    if new.is_empty() { return belt.without_stubs(path, met.circles, max_length) }

    wanted = 2 * met.circles.size
    met.add(new, field)
    met.add_neighbors(field, wanted)
  }
}

fn Met.add(edit self, positions: [Int], field: Field) {
  proved require @has.size == field.circles.size, every at in positions { 0 <= at < @has.size }

  claim @circles.size >= (old @circles).size
    and identical(@circles[..(old @circles).size], old @circles)
  claim @has.size == old @has.size
    and every at, had in old @has { @has[at] == (had or positions.has(at)) }

  for at in positions {
    if not @has[at] { @circles.push(field.circles[at]) }
    @has[at] = true
  }
}

// Adds circles that overlap those that were met, until there are as many as wanted. A long wall
// then takes a few searches, and not one for each of its circles.
fn Met.add_neighbors(edit self, field: Field, wanted: Int) {
  proved require @has.size == field.circles.size

  claim @circles.size >= (old @circles).size
    and identical(@circles[..(old @circles).size], old @circles)
  claim @has.size == old @has.size and every at, had in old @has {
    if had { @has[at] }
  }

  for at in 0..wanted {
    if at >= @circles.size or @circles.size >= wanted { return }
    own = @circles[at]
    @add(field.positions_where(other => own.has_within(own.radius, other)), field)
  }
}

// Joins the points by their shortest routes. Returns none if that would be over `max_length`.
pub fn through(points: [Point], circles: [Circle], max_length: F64) -> List<Point>? {
  require points.size >= 2

  claim if result is some(path) { joins(path, points[0], points[points.size - 1]) }

  field = Field(circles)
  var path: List<Point> = [points[0]], spare = max_length - path_length(points)
  for i in 1..points.size {
    invariant path.size >= i and identical(path[0], points[0])

    direct = distance(points[i - 1], points[i])
    part = try shortest(points[i - 1], points[i], field, direct + spare)
    spare -= path_length(part) - direct
    path.extend(part[1..])
  }

  path
}
