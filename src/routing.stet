// Finds the shortest way around circles.
//
// That way is like a belt around wheels: it runs along tangents from one circle to the next, and
// follows each one's rim in between. So this is an A* search over those tangents.

part proofs/routing

import ./belt
import ./fan { Fan }
import ./field { Field }
import ./obstacle { Circle }
import ./geometry { Point, comes_first, distance, joins, path_length }
import ./wheel { Wheel }

// The first two wheels are the route's ends. Each circle then has two.
const start = 0
const goal = 1

// A route that has just reached a wheel. Its last leg went around the wheel of the stop `previous`,
// and then along a tangent.
data Stop { wheel: Int, heading: Point, length: F64, estimate: F64, previous: Int? }

// The circles that a search takes in. `has` says which of a field's those are.
data Met { circles: List<Circle>, has: List<Bool> }

// Returns the shortest path that no circle cuts, or none if it would be over `max_length`. The path
// the other way is the same one, backward.
pub fn shortest(from: Point, to: Point, field: Field, max_length: F64) -> List<Point>? {
  claim never panics
  claim terminates
  claim if result is some(path) {
    joins(path, from, to) and (path.size == 2 or path_length(path) <= max_length)
  }

  claim if not field.circles.any(circle => circle.cuts([from, to])) {
    result is some(path) and path.size == 2
  }

  in_way = field.positions_cutting([from, to])
  if in_way.is_empty() { return [from, to] }

  // Both directions make the same search, so that a tie goes to the same side for both.
  is_forward = comes_first(from, to)
  (first, last) = if is_forward { (from, to) } else { (to, from) }
  there = try detour(first, last, field, in_way, max_length)

  // A length rounds by the order of its segments.
  back = there.reversed()
  if not (path_length(back) <= max_length) { return none }
  if is_forward { there } else { back }
}

// Returns a shortest path, given the circles that cut the straight one. Which path wins a tie
// depends on the end that it starts from.
fn detour(from: Point, to: Point, field: Field, in_way: [Int], max_length: F64) -> List<Point>? {
  proved require every at in in_way { 0 <= at < field.circles.size }

  claim never panics
  claim terminates
  claim if result is some(path) { joins(path, from, to) and path_length(path) <= max_length }

  // Most circles are nowhere near, so the search only takes in those that have got in its way.
  var met = Met { circles: [], has: List.filled(field.circles.size, false) }
  met.add(in_way, field)
  loop {
    decreases met.has.count(has => not has)

    arcs = try search(from, to, Field(met.circles), max_length)
    path = try belt.path_along(from, arcs, to, met.circles)

    // The search measures true arcs, and the segments that stand for them are slightly longer.
    if not (path_length(path) <= max_length) { return none }

    new = field.positions_cutting(path, skipped: met.has)
    if new.is_empty() { return belt.without_stubs(path, met.circles, max_length) }

    spec before = met.has
    wanted = 2 * met.circles.size
    met.add(new, field)
    met.add_neighbors(field, wanted)
    proof fewer_are_unmet(before, met.has, new[0])
  }
}

fn Met.add(edit self, positions: [Int], field: Field) {
  proved require @has.size == field.circles.size, every at in positions { 0 <= at < @has.size }

  claim @circles.size >= (old @circles).size
    and identical(@circles[..(old @circles).size], old @circles)
  claim @has.size == old @has.size
    and every at, had in old @has { @has[at] == (had or positions.has(at)) }

  for at in positions {
    if not @has[at] { @circles.push(field.circles[at]) }
    @has[at] = true
  }
}

// Adds circles that overlap those that were met, until there are as many as wanted. A long wall
// then takes a few searches, and not one for each of its circles.
fn Met.add_neighbors(edit self, field: Field, wanted: Int) {
  proved require @has.size == field.circles.size

  claim @circles.size >= (old @circles).size
    and identical(@circles[..(old @circles).size], old @circles)
  claim @has.size == old @has.size and every at, had in old @has {
    if had { @has[at] }
  }

  for at in 0..wanted {
    if at >= @circles.size or @circles.size >= wanted { return }
    own = @circles[at]
    @add(field.positions_where(other => own.has_within(own.radius, other)), field)
  }
}

// Joins the points by their shortest routes. Returns none if that would be over `max_length`.
pub fn through(points: [Point], circles: [Circle], max_length: F64) -> List<Point>? {
  require points.size >= 2

  claim if result is some(path) { joins(path, points[0], points[points.size - 1]) }

  field = Field(circles)
  var path: List<Point> = [points[0]], spare = max_length - path_length(points)
  for i in 1..points.size {
    invariant path.size >= i and identical(path[0], points[0])

    direct = distance(points[i - 1], points[i])
    part = try shortest(points[i - 1], points[i], field, direct + spare)
    spare -= path_length(part) - direct
    path.extend(part[1..])
  }

  path
}

// Returns the arcs of the shortest route around all of these circles.
fn search(from: Point, to: Point, field: Field, max_length: F64) -> List<List<Point>>? {
  claim never panics
  claim terminates

  var wheels: List<Wheel> = [Wheel.at_point(from), Wheel.at_point(to)]
  for done, circle in field.circles {
    invariant wheels.size == 2 * done + 2

    wheels.extend(Wheel.both_ways(circle, field))
  }

  // `stops` holds the routes that are known to be clear. `traveled` has their tangents, and those
  // that are known to be cut.
  var stops = List<Stop>(), traveled = Set<(Int, Int)>()
  var visits = List.filled(wheels.size, List<Int>()), queue = Heap<Stop>()
  first = Stop { wheel: start, heading: Point.zero(), length: 0.0, estimate: 0.0, previous: none }
  queue.push(first, is_more_promising)
  while queue.pop(is_more_promising) is some(stop) {
    decreases (untraveled(traveled, wheels.size) + if stops.is_empty() { 1 } else { 0 }, queue.size)
    invariant visits.size == wheels.size
    invariant every visited in visits {
      every at in visited { 0 <= at < stops.size }
    }

    invariant every known in stops { 0 <= known.wheel < wheels.size }
    invariant every next in queue.items() {
      0 <= next.wheel < wheels.size
        and if next.previous is some(at) {
          0 <= at < stops.size
        } else {
          stops.is_empty() and next.wheel == start
        }
    }

    invariant if stops.is_empty() { queue.size <= 1 }
    invariant are_chained(stops)

    if stop.previous is some(previous) {
      tangent = (stops[previous].wheel, stop.wheel)
      if traveled.has(tangent) { continue }
      if visits[stop.wheel].any(at => outruns(stops[at], stop, wheels[stop.wheel])) { continue }

      // If only the arc is cut, another route may still take the tangent.
      here = wheels[tangent.0]
      is_cut = field.cuts([here.touch(stop.heading), wheels[stop.wheel].touch(stop.heading)])
      if not is_cut and not here.is_arc_clear(stops[previous].heading, stop.heading) { continue }

      spec before = traveled
      traveled.add(tangent)
      proof fewer_are_untraveled(before, traveled, tangent, wheels.size)
      if is_cut { continue }
    }

    visits[stop.wheel].push(stops.size)
    stops.push(stop)
    if stop.wheel == goal { return arcs_to_last(stops, wheels) }

    for next in next_stops(stop, stops.size - 1, wheels, field, max_length) {
      queue.push(next, is_more_promising)
    }
  }

  none
}

fn is_more_promising(a: Stop, b: Stop) -> Bool { a.estimate < b.estimate }

// Whether one stop can get to another on the same wheel, along its rim, as soon as that one does.
// Without this test, a wall of circles would have a stop for every pair of them.
fn outruns(stop: Stop, other: Stop, wheel: Wheel) -> Bool {
  cross = stop.heading.cross(other.heading)
  angle = cross.atan2(stop.heading.dot(other.heading))
  if stop.length + (angle * wheel.radius).abs() > other.length * (1.0 + 1e-12) { return false }

  (from, to) = if cross * wheel.radius >= 0.0 { (stop, other) } else { (other, stop) }
  wheel.is_arc_clear(from.heading, to.heading)
}

// Goes on from a stop, at this position, along each tangent that might be clear. Among crowded
// circles nearly every one is cut by a neighbor of its wheels, so those are dropped here, where
// that's cheap to see.
fn next_stops(stop: Stop, at: Int, wheels: [Wheel], field: Field, max_length: F64) -> List<Stop> {
  proved require 0 <= stop.wheel < wheels.size, wheels.size == 2 * field.circles.size + 2

  claim every next in result { 0 <= next.wheel < wheels.size and next.previous == at }

  here = wheels[stop.wheel]
  fan = Fan(here, stop.heading)
  shown = fan.circles_in(field)
  var targets: List<Int> = [goal], nexts = List<Stop>()
  targets.reserve(2 * shown.size)
  for circle in shown { targets.extend([2 * circle + 2, 2 * circle + 3]) }
  for wheel in targets {
    there = wheels[wheel]
    tangent = here.tangent_to(there.center, there.radius) else continue
    if fan.hides(tangent) or here.neighbor_blocks(tangent) or there.neighbor_blocks(tangent) {
      continue
    }

    heading = tangent.heading
    length = stop.length + here.radius.abs() * here.sweep(stop.heading, heading) + tangent.length
    estimate = length + distance(there.touch(heading), wheels[goal].center)
    if estimate <= max_length {
      nexts.push(Stop { wheel, heading, length, estimate, previous: at })
    }
  }

  nexts
}

// Returns the arcs that lead from the first stop to the last.
fn arcs_to_last(stops: [Stop], wheels: [Wheel]) -> List<List<Point>> {
  proved require stops.size >= 1, are_chained(stops)
  proved require every stop in stops { 0 <= stop.wheel < wheels.size }

  var at = stops.size - 1, arcs = List<List<Point>>()
  while stops[at].previous is some(previous) {
    decreases at

    stop = stops[previous]
    if stop.wheel != start {
      arcs.push(wheels[stop.wheel].arc(stop.heading, stops[at].heading))
    }

    at = previous
  }

  arcs.reverse()
  arcs
}
