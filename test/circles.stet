// Draws 5000 links among circles that are slow to route around. It prints how long each drawing
// takes, and fails if one is wrong or slow.

import bundling { Circle, Drawing, Link, Point }
import /tests/audit { Network }

const link_count = 5000

fn timed(name: Str, network: Network) -> (Drawing, Duration) {
  start = Clock.monotonic()
  drawing = network.draw()
  elapsed = Clock.monotonic() - start
  Console.print("{name}: {elapsed}, {drawing.ink.saved().to_fixed(3)} saved")
  (drawing, elapsed)
}

fn square_of_points(side: Size, spacing: F64) -> List<Point> {
  List.filled_by(side * side, k => Point { x: F64(k % side), y: F64(k / side) } * spacing)
}

fn rings_on(points: [Point], radius: F64) -> List<Circle> {
  points.map(center => Circle { center, radius })
}

// A caller who reads a table of trips may add a ring on both ends of each.
fn are_repeats_free() -> Bool {
  points = square_of_points(5, 100.0)
  links = List.filled_by(link_count, i => Link { from: i % 25, to: i / 25 % 25 })
  once = Network { points, links, circles: rings_on(points, 20.0) }
  ends = links.flat_map(link => [points[link.from], points[link.to]])
  repeated = Network { ..once, circles: rings_on(ends, 20.0) }

  // Other scripts run beside this one, so a slow time may only mean that the machine was busy.
  for _ in 0..3 {
    (expected, time_once) = timed("25 rings", once)
    (drawing, elapsed) = timed("25 rings, listed 400 times", repeated)
    if drawing != expected { return false }
    if elapsed <= time_once + 1s { return true }
  }

  false
}

fn main() -> u8 {
  if are_repeats_free() { return 0 }
  Console.print("repeats should change nothing, and add at most a second")
  1
}
