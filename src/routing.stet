// Finds the shortest way around circles.
//
// That way is like a belt around wheels: it runs along tangents from one circle to the next, and
// follows each one's rim in between. So this is an A* search over those tangents.

part proofs/routing

import ./obstacle { Circle, is_among }
import ./geometry { Point, distance, joins, path_length }
import ./wheel { Wheel }

// The first two wheels are the route's ends.
const start = 0
const goal = 1

// As a fraction of a radius, this is well under the depth to which a path may dip into a circle.
const max_stub = 1e-7

// A route that has just reached a wheel. Its last leg went around the wheel of the stop `previous`,
// and then along a tangent.
data Stop { wheel: Int, heading: Point, length: F64, estimate: F64, previous: Int? }

// Returns the shortest path that no circle cuts, or none if it would be over `max_length`. The path
// the other way is the same one, backward.
pub fn shortest(from: Point, to: Point, circles: [Circle], max_length: F64) -> List<Point>? {
  claim never panics
  claim terminates
  claim if result is some(path) {
    joins(path, from, to) and (path.size == 2 or path_length(path) <= max_length)
  }

  claim if not circles.any(circle => circle.cuts([from, to])) {
    result is some(path) and path.size == 2
  }

  if obstacle.cutting(circles, [from, to]).is_empty() { return [from, to] }

  // Both directions make the same search, so that a tie goes to the same side for both.
  is_forward = (from.x, from.y) <= (to.x, to.y)
  (first, last) = if is_forward { (from, to) } else { (to, from) }
  there = try detour(first, last, circles, max_length)

  // A length rounds by the order of its segments.
  back = there.reversed()
  if not (path_length(back) <= max_length) { return none }
  if is_forward { there } else { back }
}

// Returns a shortest path. Which one, if there's a tie, depends on the end that it starts from.
fn detour(from: Point, to: Point, circles: [Circle], max_length: F64) -> List<Point>? {
  claim never panics
  claim terminates
  claim if result is some(path) {
    joins(path, from, to) and (path.size == 2 or path_length(path) <= max_length)
  }

  // Most circles are nowhere near, so the search only takes in those that have got in its way.
  var path: List<Point> = [from, to], met = List<Circle>()
  loop {
    // A search avoids the circles that it's given, so each pass meets a new one.
    decreases circles.count(circle => not is_among(circle, met))
    invariant avoids(path, met)

    in_way = obstacle.cutting(circles, path)
    if in_way.is_empty() {
      trimmed = without_stubs(path, met)
      return if path_length(trimmed) <= max_length { trimmed } else { path }
    }

    spec before = met
    spec new = in_way[0]
    wanted = 2 * met.size
    met.append(in_way)
    add_neighbors(edit met, circles, wanted)
    proof fewer_are_unmet(circles, before, met, new)
    path = try search(from, to, met, max_length)

    // The search measures true arcs, and the segments that stand for them are slightly longer.
    if not (path_length(path) <= max_length) { return none }
  }
}

// A route that ends on a rim also touches it there, at a place that differs only by rounding. That
// leaves a stub which could point anywhere, as would an arrowhead that's drawn along it.
fn without_stubs(path: [Point], circles: [Circle]) -> List<Point> {
  require path.size >= 2

  claim joins(result, path[0], path[path.size - 1]) and result.size <= path.size

  smallest = circles.min_by(circle => circle.radius) else return path
  (from, to) = (path[0], path[path.size - 1])
  kept = path[1..path.size - 1].filter(point => {
    min(distance(from, point), distance(point, to)) > max_stub * smallest.radius
  })

  [from] + kept + [to]
}

// Adds circles that overlap those that were met, until there are as many as wanted. A long wall
// then takes a few searches, and not one for each of its circles.
fn add_neighbors(edit met: List<Circle>, circles: [Circle], wanted: Int) {
  claim met.size >= (old met).size and identical(met[..(old met).size], old met)

  for at in 0..wanted {
    if at >= met.size or met.size >= wanted { return }
    for circle in circles {
      overlaps = distance(circle.center, met[at].center) < circle.radius + met[at].radius
      if overlaps { met.push_unique(circle) }
    }
  }
}

// Joins the points by their shortest routes. Returns none if that would be over `max_length`.
pub fn through(points: [Point], circles: [Circle], max_length: F64) -> List<Point>? {
  require points.size >= 2

  claim if result is some(path) { joins(path, points[0], points[points.size - 1]) }

  var path: List<Point> = [points[0]], spare = max_length - path_length(points)
  for i in 1..points.size {
    invariant path.size >= i and identical(path[0], points[0])

    direct = distance(points[i - 1], points[i])
    part = try shortest(points[i - 1], points[i], circles, direct + spare)
    spare -= path_length(part) - direct
    path.extend(part[1..])
  }

  path
}

// Returns the shortest route around all of these circles.
fn search(from: Point, to: Point, obstacles: [Circle], max_length: F64) -> List<Point>? {
  claim never panics
  claim terminates
  claim if result is some(path) { joins(path, from, to) and avoids(path, obstacles) }

  var wheels: List<Wheel> = [Wheel.at_point(from), Wheel.at_point(to)]
  for circle in obstacles {
    invariant wheels.size > goal and wheels[start].is_point(from) and wheels[goal].is_point(to)

    wheels.extend(Wheel.both_ways(circle, obstacles))
  }

  // `stops` and `legs` hold the routes that are known to be clear, and `traveled` their tangents.
  var stops = List<Stop>(), legs = List<List<Point>>(), traveled = Set<(Int, Int)>()
  var visits = List.filled(wheels.size, List<Int>()), queue = Heap<Stop>()
  first = Stop { wheel: start, heading: Point.zero(), length: 0.0, estimate: 0.0, previous: none }
  queue.push(first, is_more_promising)
  while queue.pop(is_more_promising) is some(stop) {
    decreases (untraveled(traveled, wheels.size) + if stops.is_empty() { 1 } else { 0 }, queue.size)
    invariant visits.size == wheels.size and legs.size == stops.size
    invariant every visited in visits {
      every at in visited { 0 <= at < stops.size }
    }

    invariant every known in stops { 0 <= known.wheel < wheels.size }
    invariant every next in queue.items() {
      0 <= next.wheel < wheels.size
        and if next.previous is some(at) {
          0 <= at < stops.size
        } else {
          stops.is_empty() and next.wheel == start
        }
    }

    invariant if stops.is_empty() { queue.size <= 1 }
    invariant every at, known in stops {
      identical(end_of(legs[at]), wheels[known.wheel].touch(known.heading))
    }

    invariant are_chained(stops, legs)
    invariant if legs.size > 0 { identical(legs[0][0], from) }
    invariant every known in legs { avoids(known, obstacles) }

    var leg: List<Point> = [from]
    if stop.previous is some(previous) {
      tangent = (stops[previous].wheel, stop.wheel)
      if traveled.has(tangent) { continue }
      if visits[stop.wheel].any(at => outruns(stops[at], stop, wheels[stop.wheel])) { continue }

      leg = leg_between(stops[previous], stop, wheels)
      if obstacles.any(circle => circle.cuts(leg)) { continue }
      spec before = traveled
      traveled.add(tangent)
      proof fewer_are_untraveled(before, traveled, tangent, wheels.size)
    }

    visits[stop.wheel].push(stops.size)
    stops.push(stop)
    legs.push(leg)
    if stop.wheel == goal { return route_to_last(stops, legs) }

    free_sweep = wheels[stop.wheel].free_sweep(stop.heading)
    for wheel in goal..wheels.size {
      if next_stop(stops, wheel, wheels, free_sweep) is some(next) and next.estimate <= max_length {
        queue.push(next, is_more_promising)
      }
    }
  }

  none
}

fn is_more_promising(a: Stop, b: Stop) -> Bool { a.estimate < b.estimate }

// Whether one stop can get to another on the same wheel, along its rim, as soon as that one does.
// Without this test, a wall of circles would have a stop for every pair of them.
fn outruns(stop: Stop, other: Stop, wheel: Wheel) -> Bool {
  cross = stop.heading.cross(other.heading)
  angle = cross.atan2(stop.heading.dot(other.heading))
  if stop.length + (angle * wheel.radius).abs() > other.length * (1.0 + 1e-12) { return false }

  (from, to) = if cross * wheel.radius >= 0.0 { (stop, other) } else { (other, stop) }
  not wheel.neighbor_cuts(wheel.arc(from.heading, to.heading))
}

// Goes on from the last stop to a wheel, if there's a tangent to it. The leg may not be clear. But
// along a wall nearly every leg is cut by a neighbor of its wheels, so those are dropped here,
// where that's cheap to see.
fn next_stop(stops: [Stop], wheel: Int, wheels: [Wheel], free_sweep: F64) -> Stop? {
  stop = stops[stops.size - 1]
  here = wheels[stop.wheel]
  there = wheels[wheel]
  heading = try here.heading_to(there)
  sweep = here.sweep(stop.heading, heading)
  if sweep > free_sweep { return none }

  arrival = there.touch(heading)
  tangent = [here.touch(heading), arrival]
  if here.neighbor_cuts(tangent) or there.neighbor_cuts(tangent) { return none }

  arc_length = here.radius.abs() * sweep
  length = stop.length + arc_length + distance(tangent[0], arrival)
  estimate = length + distance(arrival, wheels[goal].center)
  Stop { wheel, heading, length, estimate, previous: stops.size - 1 }
}

// Returns the path from where one stop arrived to where the next one does.
fn leg_between(stop: Stop, next: Stop, wheels: [Wheel]) -> List<Point> {
  var leg = wheels[stop.wheel].arc(stop.heading, next.heading)
  leg.push(wheels[next.wheel].touch(next.heading))
  leg
}

// Joins the legs that lead from the first stop to the last.
fn route_to_last(stops: [Stop], legs: [List<Point>]) -> List<Point> {
  proved require stops.size >= 1, are_chained(stops, legs)

  claim result.size >= legs[legs.size - 1].size
  claim identical(result[0], legs[0][0]) and identical(end_of(result), end_of(legs[legs.size - 1]))
  claim every circle: Circle {
    if every leg in legs { circle.misses(leg) } { circle.misses(result) }
  }

  var at = stops.size - 1, path = copy legs[at]
  while stops[at].previous is some(previous) {
    decreases at
    invariant identical(path[0], legs[at][0])
      and identical(end_of(path), end_of(legs[legs.size - 1]))

    path = legs[previous] + path[1..]
    at = previous
  }

  path
}
