// Draws flow maps of 5000 links, from the smallest merge distance to the largest. It prints how
// long each takes, and fails if one breaks a rule, shares too little or is slow.

import bundling { Circle, Link, Options, Point }
import random
import /tests/audit { Network, length_of }
import /tests/flow_audit

const link_count = 5000

// Times are compared with that of the first network's curves alone, so that they suit any machine.
const max_slowdown = 12

// At a merge distance of 4, the stretches are at most `max_length` times as long as the curves.
data Case { name: Text, network: Network, merge_distances: List<F64>, max_length: F64 }

fn network_of(ends: fn(Int) -> (Point, Point)) -> Network {
  var points = List<Point>()
  for i in 0..link_count {
    (from, to) = ends(i)
    points.extend([from, to])
  }

  Network { points, links: List.filled_by(link_count, i => Link { from: 2 * i, to: 2 * i + 1 }) }
}

fn anywhere(edit rng: random.Rng) -> Point { Point { x: rng.float(), y: rng.float() } * 1000.0 }

// The curves all weave through each other, so each is near thousands of others.
fn weave() -> Case {
  network = network_of(
    i => (Point { x: 0.0, y: F64(37 * i % 1000) }, Point { x: 1000.0, y: F64(91 * i % 997) })
  )

  Case { name: "a weave", network, merge_distances: [1e-9, 0.1, 4.0, 1e100], max_length: 0.02 }
}

fn scattered() -> Case {
  var rng = random.new(1)
  circles = List.filled_by(20, _ => Circle { center: anywhere(edit rng), radius: 20.0 })
  network = Network {
    ..network_of(_ => (anywhere(edit rng), anywhere(edit rng))),
    circles,
    options: Options { lane_gap: 5.0 },
  }

  Case { name: "circles and lanes", network, merge_distances: [4.0, 1e100], max_length: 0.35 }
}

// Every link runs beside thousands, and may share with none.
fn rigid_star() -> Case {
  var rng = random.new(2)
  network = Network {
    ..network_of(_ => (Point.zero(), anywhere(edit rng))),
    options: Options { strength: 0.0, max_detour: 1.0 },
  }

  Case { name: "a star with no detours", network, merge_distances: [0.1], max_length: 1.0 }
}

fn main() -> u8 {
  var code: u8 = 0
  first = Clock.monotonic()
  _ = weave().network.draw()
  time_limit = (Clock.monotonic() - first) * max_slowdown
  for case in [weave(), scattered(), rigid_star()] {
    for merge_distance in case.merge_distances {
      name = "{case.name} at {merge_distance}"
      network = Network {
        ..case.network,
        options: Options { ..case.network.options, merge_distance },
      }

      start = Clock.monotonic()
      drawing = network.draw()
      elapsed = Clock.monotonic() - start
      stretches = drawing.flow_map?.stretches else panic("a map was asked for")
      length = stretches.sum(stretch => length_of(stretch.points))
        / drawing.curves.sum(curve => curve.length())
      Console.print("{name}: {elapsed}, {stretches.size} stretches, {length.to_fixed(3)} as long")
      if merge_distance == 4.0 and length > case.max_length { code = 1 }
      if elapsed > time_limit {
        Console.print("{name} should take at most {time_limit}")
        code = 1
      }

      flow_audit.check(network, drawing) catch rule {
        Console.print("{name} breaks the rule {rule}")
        code = 1
      }
    }
  }

  code
}
