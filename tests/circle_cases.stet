// What test/circles.stet and test/lake.stet share. They're two scripts, so that each takes under a
// minute.

import bundling { Link, Point }
import math { tau }
import ./audit { Network }
import ./networks { rings_on }
import ./timing { Report, timed }

pub const link_count = 5000

// Other scripts run beside this one, so a slow time may only mean that the machine was busy.
pub const max_tries = 3

// `max_slowdown` is a multiple of the plain time, which is that of 5000 links and no circles.
pub data Case { name: Text, network: Network, min_saved: F64, max_slowdown: Int }

pub fn square_of_points(side: Size, spacing: F64) -> List<Point> {
  List.filled_by(side * side, k => Point { x: F64(k % side), y: F64(k / side) } * spacing)
}

pub fn polar(radius: F64, angle: F64) -> Point { Point { x: angle.cos(), y: angle.sin() } * radius }

// Links run a third of the way around a lake, whose shore is traced by circles of radius 10.
pub fn lake(count: Size, distance: F64, shore_at: fn(F64) -> Point) -> Network {
  Network {
    points: List.filled_by(count + 2, i => polar(distance, F64(i))),
    links: List.filled_by(count, i => Link { from: i, to: i + 2 }),
    circles: rings_on(List.filled_by(900, i => shore_at(tau * F64(i) / 900.0)), 10.0),
  }
}

// Each link has very many ways between the rings that are about equally short.
pub fn close_rings(count: Size, radius: F64) -> Network {
  points = square_of_points(20, 50.0)
  links = List.filled_by(count, i => Link { from: 37 * i % 400, to: 91 * i % 397 })
  Network { points, links, circles: rings_on(points, radius) }
}

pub fn check(edit report: Report, case: Case) {
  without_circles = Network { ..close_rings(link_count, 0.0), circles: [] }
  for _ in 0..max_tries {
    (drawing, elapsed) = timed(case.name, case.network)
    report.check_ink(case.name, drawing, case.min_saved)
    if drawing.curves.any(curve => curve.is_blocked) {
      report.add_fault(case.name, "should have no blocked link")
    }

    (_, time_without) = timed("  5000 links and no circles", without_circles)
    if elapsed <= time_without * case.max_slowdown { return }
  }

  report.add_fault(case.name, "should take at most {case.max_slowdown} times the plain time")
}
