// Draws 5000 links among circles that are slow to route around. It prints how long each drawing
// takes, and fails if one is wrong or slow.

import bundling { Circle, Drawing, Link, Point }
import math { tau }
import /tests/audit { Network }

const link_count = 5000

// Times are compared with that of the same links without circles, so that they suit any machine.
const max_slowdown = 12

data Case { name: Text, network: Network, min_saved: F64 }

fn timed(name: Str, network: Network) -> (Drawing, Duration) {
  start = Clock.monotonic()
  drawing = network.draw()
  elapsed = Clock.monotonic() - start
  Console.print("{name}: {elapsed}, {drawing.ink.saved().to_fixed(3)} saved")
  (drawing, elapsed)
}

fn square_of_points(side: Size, spacing: F64) -> List<Point> {
  List.filled_by(side * side, k => Point { x: F64(k % side), y: F64(k / side) } * spacing)
}

fn rings_on(points: [Point], radius: F64) -> List<Circle> {
  points.map(center => Circle { center, radius })
}

// A caller who reads a table of trips may add a ring on both ends of each.
fn are_repeats_free() -> Bool {
  points = square_of_points(5, 100.0)
  links = List.filled_by(link_count, i => Link { from: i % 25, to: i / 25 % 25 })
  once = Network { points, links, circles: rings_on(points, 20.0) }
  ends = links.flat_map(link => [points[link.from], points[link.to]])
  repeated = Network { ..once, circles: rings_on(ends, 20.0) }

  // Other scripts run beside this one, so a slow time may only mean that the machine was busy.
  for _ in 0..3 {
    (expected, time_once) = timed("25 rings", once)
    (drawing, elapsed) = timed("25 rings, listed 400 times", repeated)
    if drawing != expected { return false }
    if elapsed <= time_once + 1s { return true }
  }

  false
}

fn polar(radius: F64, angle: F64) -> Point { Point { x: angle.cos(), y: angle.sin() } * radius }

// Each link follows the shore along about 140 of its circles.
fn traced_lake() -> Case {
  network = Network {
    points: List.filled_by(link_count + 2, i => polar(330.0, F64(i))),
    links: List.filled_by(link_count, i => Link { from: i, to: i + 2 }),
    circles: rings_on(List.filled_by(900, i => polar(300.0, tau * F64(i) / 900.0)), 10.0),
  }

  Case { name: "a lake traced by 900 circles", network, min_saved: 0.78 }
}

// Each link has very many ways between the rings that are about equally short.
fn close_rings() -> Case {
  points = square_of_points(20, 50.0)
  links = List.filled_by(link_count, i => Link { from: 37 * i % 400, to: 91 * i % 397 })
  network = Network { points, links, circles: rings_on(points, 24.0) }
  Case { name: "400 rings that nearly touch", network, min_saved: 0.58 }
}

fn is_quick(case: Case) -> Bool {
  (drawing, elapsed) = timed(case.name, case.network)
  (_, time_without) = timed("the same links alone", Network { ..case.network, circles: [] })
  elapsed <= time_without * max_slowdown
    and drawing.ink.saved() >= case.min_saved
    and not drawing.curves.any(curve => curve.is_blocked)
}

fn main() -> u8 {
  var code: u8 = 0
  if not are_repeats_free() {
    Console.print("repeats should change nothing, and add at most a second")
    code = 1
  }

  for case in [traced_lake(), close_rings()] {
    if not is_quick(case) {
      Console.print("{case.name} should be unblocked, well bundled and quick")
      code = 1
    }
  }

  code
}
