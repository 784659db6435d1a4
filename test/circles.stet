// Draws links among circles that are slow to route around. It prints how long each drawing
// takes, and fails if one is wrong or slow.

import bundling { Link, Point }
import math { tau }
import /tests/audit { Network }
import /tests/networks { rings_on }
import /tests/timing { Report, timed }

const link_count = 5000

// Other scripts run beside this one, so a slow time may only mean that the machine was busy.
const max_tries = 3

// `max_slowdown` is a multiple of the time of 5000 links and no circles.
data Case { name: Text, network: Network, min_saved: F64, max_slowdown: Int }

fn square_of_points(side: Size, spacing: F64) -> List<Point> {
  List.filled_by(side * side, k => Point { x: F64(k % side), y: F64(k / side) } * spacing)
}

// A caller who reads a table of trips may add a ring on both ends of each.
fn check_repeats(edit report: Report) {
  points = square_of_points(5, 100.0)
  links = List.filled_by(link_count, i => Link { from: i % 25, to: i / 25 % 25 })
  once = Network { points, links, circles: rings_on(points, 20.0) }
  ends = links.flat_map(link => [points[link.from], points[link.to]])
  repeated = Network { ..once, circles: rings_on(ends, 20.0) }
  name = "25 rings, listed 400 times"
  for _ in 0..max_tries {
    (expected, time_once) = timed("25 rings", once)
    (drawing, elapsed) = timed(name, repeated)
    if drawing != expected {
      return report.add_fault(name, "should be drawn as if listed once")
    }

    if elapsed <= time_once + 1s { return }
  }

  report.add_fault(name, "should add at most a second")
}

fn polar(radius: F64, angle: F64) -> Point { Point { x: angle.cos(), y: angle.sin() } * radius }

// Links run a third of the way around a lake, whose shore is traced by circles of radius 10.
fn lake(count: Size, distance: F64, shore_at: fn(F64) -> Point) -> Network {
  Network {
    points: List.filled_by(count + 2, i => polar(distance, F64(i))),
    links: List.filled_by(count, i => Link { from: i, to: i + 2 }),
    circles: rings_on(List.filled_by(900, i => shore_at(tau * F64(i) / 900.0)), 10.0),
  }
}

// Each link has very many ways between the rings that are about equally short.
fn close_rings(count: Size, radius: F64) -> Network {
  points = square_of_points(20, 50.0)
  links = List.filled_by(count, i => Link { from: 37 * i % 400, to: 91 * i % 397 })
  Network { points, links, circles: rings_on(points, radius) }
}

// The first two are at full size. A search that tried every circle from every other took about 92
// and 32 times the plain time for them, in a development build. Their limits of 23 and 8 are a
// quarter of that, which is what the owner asked for. The rest have a tenth of the links, and vary
// where those end and how the circles meet.
fn cases() -> List<Case> {
  [
    Case {
      name: "a traced lake",
      network: lake(link_count, 330.0, angle => polar(300.0, angle)),
      min_saved: 0.78,
      max_slowdown: 23,
    },
    Case {
      name: "rings that nearly touch",
      network: close_rings(link_count, 24.0),
      min_saved: 0.58,
      max_slowdown: 8,
    },
    Case {
      name: "links that end among a shore's circles",
      network: lake(500, 305.0, angle => polar(300.0, angle)),
      min_saved: 0.9,
      max_slowdown: 3,
    },
    Case {
      name: "a lake with bays",
      network: lake(500, 330.0, angle => polar(270.0 + 30.0 * (7.0 * angle).sin(), angle)),
      min_saved: 0.7,
      max_slowdown: 2,
    },
    Case {
      name: "a lake with straight sides",
      network: lake(
        500,
        330.0,
        angle => polar(1.0, angle) * (220.0 / polar(1.0, angle).max_abs_component()),
      ),
      min_saved: 0.7,
      max_slowdown: 2,
    },
    Case {
      name: "rings that touch",
      network: close_rings(500, 25.0),
      min_saved: 0.45,
      max_slowdown: 2,
    },
  ]
}

fn check(edit report: Report, case: Case) {
  without_circles = Network { ..close_rings(link_count, 0.0), circles: [] }
  for _ in 0..max_tries {
    (drawing, elapsed) = timed(case.name, case.network)
    report.check_ink(case.name, drawing, case.min_saved)
    if drawing.curves.any(curve => curve.is_blocked) {
      report.add_fault(case.name, "should have no blocked link")
    }

    (_, time_without) = timed("  5000 links and no circles", without_circles)
    if elapsed <= time_without * case.max_slowdown { return }
  }

  report.add_fault(case.name, "should take at most {case.max_slowdown} times the plain time")
}

fn main() -> u8 {
  var report = Report()
  check_repeats(edit report)
  for case in cases() { check(edit report, case) }
  report.exit_code()
}
