// Finds the shortest route around a set of circles.
//
// That route is like a belt around wheels: it runs along tangents from one circle to the next, and
// follows each one's rim in between. So this is an A* search over those tangents.

part proofs/search

import ./fan { Fan }
import ./field { Field }
import ./geometry { Point, distance }
import ./wheel { Wheel }

// Wheels go by number. The first two are the route's ends, and each circle then has two.
const start = 0
const goal = 1

inline fn wheels_around(circle: Size) -> [Int; 2] { [2 * circle + 2, 2 * circle + 3] }

spec fn wheel_count(circle_count: Int) -> Int { 2 * circle_count + 2 }

fn numbered_wheels(from: Point, to: Point, field: Field) -> List<Wheel> {
  claim result.size == wheel_count(field.circles.size)

  var wheels: List<Wheel> = [Wheel.at_point(from), Wheel.at_point(to)]
  for circle in field.circles { wheels.extend(Wheel.both_ways(circle, field)) }

  wheels
}

// A route that has just reached a wheel. It went around the wheel of the visit at the position
// `previous`, and then along a tangent. The first visit is to the start, and is its own previous.
data Visit { wheel: Int, heading: Point, length: F64, estimate: F64, previous: Int }

type Search {
  wheels: List<Wheel>,
  // The routes that are known to be clear, and the positions of those that reach each wheel.
  visits: List<Visit>,
  visits_by_wheel: List<List<Int>>,
  // The tangents that needn't be tried again, since a visit has taken them or a circle cuts them.
  // Each is given by the wheels at its ends.
  settled: Set<(Int, Int)>,
}
  claim @visits.size >= 1 and @visits_by_wheel.size == @wheels.size
  claim every at, visit in @visits {
    0 <= visit.wheel < @wheels.size and (visit.previous == 0 or 0 < visit.previous < at)
  }
  claim every positions in @visits_by_wheel {
    every at in positions { 0 <= at < @visits.size }
  }

// Returns the arcs of the shortest route, in order, or none if it would be over `max_length`.
pub fn arcs_around(from: Point, to: Point, field: Field, max_length: F64) -> List<List<Point>>? {
  claim never panics
  claim terminates

  var search = Search(from, to, field), queue = Heap<Visit>()
  for next in search.onward(field, max_length) { queue.push(next, is_more_promising) }
  while queue.pop(is_more_promising) is some(visit) {
    decreases (unsettled(search.settled, search.wheels.size), queue.size)
    invariant every next in queue.items() { search.knows_ends_of(next) }

    if not search.admit(visit, field) { continue }
    if visit.wheel == goal { return search.arcs() }
    for next in search.onward(field, max_length) { queue.push(next, is_more_promising) }
  }

  none
}

fn is_more_promising(a: Visit, b: Visit) -> Bool { a.estimate < b.estimate }

fn Search.new(from: Point, to: Point, field: Field) -> Search {
  claim result.wheels.size == wheel_count(field.circles.size)

  wheels = numbered_wheels(from, to, field)
  first = Visit { wheel: start, heading: Point.zero(), length: 0.0, estimate: 0.0, previous: 0 }
  visits_by_wheel = List.filled(wheels.size, List<Int>())
  Search { wheels, visits: [first], visits_by_wheel, settled: Set() }
}

// Whether the search has both the visit that this one comes from, and the wheel that it reaches.
spec fn Search.knows_ends_of(self, visit: Visit) -> Bool {
  0 <= visit.wheel < @wheels.size and 0 <= visit.previous < @visits.size
}

// Keeps a visit if it's clear, and no earlier one makes it needless. Returns whether it was kept.
inline fn Search.admit(edit self, visit: Visit, field: Field) -> Bool {
  proved require @knows_ends_of(visit)

  claim @wheels.size == old @wheels.size and @visits.size >= old @visits.size
  claim unsettled(@settled, @wheels.size)
    <= unsettled(old @settled, @wheels.size) - if result { 1 } else { 0 }

  previous = @visits[visit.previous]
  tangent = (previous.wheel, visit.wheel)
  if @settled.has(tangent) or @is_outrun(visit) { return false }

  (here, there) = (@wheels[previous.wheel], @wheels[visit.wheel])
  if field.cuts([here.touch(visit.heading), there.touch(visit.heading)]) {
    @settle(tangent)
    return false
  }

  // If only the arc is cut, another route may still take the tangent.
  if not here.is_arc_clear(previous.heading, visit.heading) { return false }

  @settle(tangent)
  @visits_by_wheel[visit.wheel].push(@visits.size)
  @visits.push(visit)
  true
}

inline fn Search.settle(edit self, tangent: (Int, Int)) {
  proved require 0 <= tangent.0 < @wheels.size, 0 <= tangent.1 < @wheels.size
  proved require not @settled.has(tangent)

  claim unsettled(@settled, @wheels.size) < unsettled(old @settled, @wheels.size)

  spec before = @settled
  @settled.add(tangent)
  proof fewer_are_unsettled(before, @settled, tangent, @wheels.size)
}

// Without this test, a wall of circles would have a visit for every pair of them.
inline fn Search.is_outrun(self, visit: Visit) -> Bool {
  proved require @knows_ends_of(visit)

  @visits_by_wheel[visit.wheel].any(at => outruns(@visits[at], visit, @wheels[visit.wheel]))
}

// Whether one visit can get to another on the same wheel, along its rim, as soon as that one does.
fn outruns(visit: Visit, other: Visit, wheel: Wheel) -> Bool {
  cross = visit.heading.cross(other.heading)
  angle = cross.atan2(visit.heading.dot(other.heading))
  if visit.length + (angle * wheel.radius).abs() > other.length * (1.0 + 1e-12) { return false }

  (from, to) = if cross * wheel.radius >= 0.0 { (visit, other) } else { (other, visit) }
  wheel.is_arc_clear(from.heading, to.heading)
}

// Goes on from the latest visit, along each tangent that might be clear. Among crowded circles
// nearly every one is cut by a neighbor of its wheels, so those are dropped here, where that's
// cheap to see.
fn Search.onward(self, field: Field, max_length: F64) -> List<Visit> {
  proved require @wheels.size == wheel_count(field.circles.size)

  claim every next in result { @knows_ends_of(next) and next.previous == @visits.size - 1 }

  previous = @visits.size - 1
  visit = @visits[previous]
  here = @wheels[visit.wheel]
  fan = Fan(here, visit.heading)
  shown = fan.positions_in(field)
  var targets: List<Int> = [goal], nexts = List<Visit>()
  targets.reserve(2 * shown.size)
  for circle in shown { targets.extend(wheels_around(circle)) }
  for wheel in targets {
    there = @wheels[wheel]
    tangent = here.tangent_to(there.center, there.radius) else continue
    if fan.hides(tangent) or here.neighbor_blocks(tangent) or there.neighbor_blocks(tangent) {
      continue
    }

    heading = tangent.heading
    length = visit.length + here.radius.abs() * here.sweep(visit.heading, heading) + tangent.length
    estimate = length + distance(there.touch(heading), @wheels[goal].center)
    if estimate <= max_length {
      nexts.push(Visit { wheel, heading, length, estimate, previous })
    }
  }

  nexts
}

// Returns the arcs that lead from the start to the latest visit.
fn Search.arcs(self) -> List<List<Point>> {
  var at = @visits.size - 1, arcs = List<List<Point>>()
  while @visits[at].previous > 0 {
    decreases at

    previous = @visits[@visits[at].previous]
    arcs.push(@wheels[previous.wheel].arc(previous.heading, @visits[at].heading))
    at = @visits[at].previous
  }

  arcs.reverse()
  arcs
}
