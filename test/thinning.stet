// Thins the curves and flow maps of 5000 links, from the smallest tolerance to the largest. It
// prints how long each takes, and fails if one breaks a rule or is slow.

import bundling { Circle, Drawing, Link, Options, Point }
import random
import /tests/audit { Network }
import /tests/thinning_audit { with_tolerance }

// Times are compared with the same network's at tolerance 0, so that they suit any machine.
const max_slowdown = 3

fn anywhere(edit rng: random.Rng) -> Point { Point { x: rng.float(), y: rng.float() } * 1000.0 }

fn scattered(circle_count: Size, merge_distance: F64) -> Network {
  var rng = random.new(1)
  points = List.filled_by(300, _ => anywhere(edit rng))
  links = List.filled_by(5000, _ => Link { from: rng.below(300), to: rng.below(300) })
  circles = List.filled_by(circle_count, _ => Circle {
    center: anywhere(edit rng),
    radius: 5.0 + rng.float() * 20.0,
  })

  Network { points, links, circles, options: Options { merge_distance } }
}

fn timed(name: Str, network: Network) -> (Drawing, Duration) {
  start = Clock.monotonic()
  drawing = network.draw()
  elapsed = Clock.monotonic() - start
  in_curves = drawing.curves.sum(curve => curve.points.size)
  in_map = drawing.flow_map.map(map => map.stretches.sum(stretch => stretch.points.size)) else 0
  Console.print("{name}: {elapsed}, {in_curves} points in curves and {in_map} in stretches")
  (drawing, elapsed)
}

fn main() -> u8 {
  var code: u8 = 0
  for (circle_count, merge_distance) in [(0, 0.0), (0, 4.0), (300, 4.0)] {
    base = scattered(circle_count, merge_distance)
    title = "{circle_count} circles, merge distance {merge_distance}"
    (full, time_before) = timed(title, base)
    var slowest = 0s
    for tolerance in [5e-324, 0.5, 1e100] {
      (name, network) = ("{title}, tolerance {tolerance}", with_tolerance(base, tolerance))
      (drawing, elapsed) = timed(name, network)
      slowest = max(slowest, elapsed)
      thinning_audit.check(network, drawing, full) catch rule {
        Console.print("{name} breaks the rule {rule}")
        code = 1
      }
    }

    // Other scripts run beside this one, so the machine may be busier than it was.
    (_, time_after) = timed(title, base)
    time_limit = max(time_before, time_after) * max_slowdown
    if slowest > time_limit {
      Console.print("{title} should take at most {time_limit} at any tolerance")
      code = 1
    }
  }

  code
}
