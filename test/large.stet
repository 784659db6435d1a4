// Bundles networks of the size that SPEC.md speaks of, in shapes that are hard in different ways.
// It prints how long each takes, and fails if one breaks a rule, isn't bundled well or is slow.

import bundling { Circle, Link, Options, Point }
import random
import /tests/audit { Network }

const link_count = 5000

// Times are compared with the first case's, which has no circles, so that they suit any machine.
const max_slowdown = 25

data Case { name: Text, network: Network, min_saved: F64 }

fn anywhere(edit rng: random.Rng) -> Point { Point { x: rng.float(), y: rng.float() } * 1000.0 }

fn scattered_links() -> Network {
  var rng = random.new(1)
  points = List.filled_by(300, _ => anywhere(edit rng))
  links = List.filled_by(link_count, _ => Link {
    from: rng.below(300),
    to: rng.below(300),
    weight: 1.0 / (rng.float() + 0.001),
  })

  Network { points, links }
}

fn scattered() -> Case {
  Case { name: "scattered", network: scattered_links(), min_saved: 0.5 }
}

fn all_compatible() -> Case {
  var rng = random.new(2)
  points =
    List.filled_by(2 * link_count, i => Point { x: F64(i % 2) * 1000.0, y: rng.float() * 200.0 })
  links = List.filled_by(link_count, i => Link { from: 2 * i, to: 2 * i + 1 })
  Case { name: "all compatible", network: Network { points, links }, min_saved: 0.8 }
}

// A sample that kept all of a link's copies would be slow, and one that kept none wouldn't gather.
fn copies() -> Case {
  points = List.filled_by(10, i => Point { x: F64(i % 2) * 1000.0, y: F64(i / 2) * 30.0 })
  links = List.filled_by(link_count, i => Link { from: 2 * (i % 5), to: 2 * (i % 5) + 1 })
  Case {
    name: "a thousand copies of five links",
    network: Network { points, links },
    min_saved: 0.6,
  }
}

fn ringed_points() -> Case {
  base = scattered_links()
  circles = base.points.map(center => Circle { center, radius: 6.0 })
  network = Network { ..base, circles, options: Options { lane_gap: 3.0 } }
  Case { name: "a circle on each point, and lanes", network, min_saved: 0.4 }
}

// The circles overlap, so they form walls, and shut some of the points in.
fn thicket() -> Case {
  var rng = random.new(3)
  circles = List.filled_by(500, _ => Circle {
    center: anywhere(edit rng),
    radius: 5.0 + rng.float() * 20.0,
  })

  network = Network { ..scattered_links(), circles }
  Case { name: "a thicket of circles", network, min_saved: 0.4 }
}

// Links that cross the wall have to go all the way to one of its ends, if they can.
fn wall() -> Case {
  circles = List.filled_by(100, i => Circle {
    center: Point { x: 500.0, y: 250.0 + 5.0 * F64(i) },
    radius: 4.0,
  })

  network = Network { ..scattered_links(), circles }
  Case { name: "a wall of circles", network, min_saved: 0.4 }
}

// A coast or a border is traced by circles that overlap deeply, so that it has no notches.
fn smooth_wall() -> Case {
  circles =
    List.filled_by(500, i => Circle { center: Point { x: 500.0, y: 250.0 + F64(i) }, radius: 4.0 })

  network = Network { ..scattered_links(), circles }
  Case { name: "a smooth wall of 500 circles", network, min_saved: 0.4 }
}

// This one has bays and capes, and links meet it at every angle.
fn winding_wall() -> Case {
  circles = List.filled_by(400, i => Circle {
    center: Point { x: 500.0 + 40.0 * (F64(i) / 30.0).sin(), y: 300.0 + F64(i) },
    radius: 6.0,
  })

  network = Network { ..scattered_links(), circles }
  Case { name: "a winding wall of 400 circles", network, min_saved: 0.4 }
}

fn reversed(network: Network) -> Network { Network { ..network, links: network.links.reversed() } }

fn main() -> u8 {
  var code: u8 = 0, time_limit: Duration? = none
  for case in [
    scattered(),
    all_compatible(),
    copies(),
    ringed_points(),
    thicket(),
    wall(),
    smooth_wall(),
    winding_wall(),
  ] {
    start = Clock.monotonic()
    drawing = case.network.draw()
    elapsed = Clock.monotonic() - start
    blocked = drawing.curves.count(curve => curve.is_blocked)
    saved = drawing.ink.saved()
    Console.print(
      "{case.name}: {elapsed}, {drawing.bundles.size} bundles, {blocked} blocked, {saved.to_fixed(3)} saved"
    )
    if saved < case.min_saved { code = 1 }
    if time_limit is none { time_limit = elapsed * max_slowdown }
    if time_limit is some(limit) and elapsed > limit {
      Console.print("{case.name} should take at most {limit}")
      code = 1
    }

    // The cases with circles are too slow to draw twice.
    if case.network.circles.is_empty() and reversed(case.network).draw().ink != drawing.ink {
      Console.print("{case.name} takes other ink in reverse")
      code = 1
    }

    audit.check(case.network, drawing) catch rule {
      Console.print("{case.name} breaks the rule {rule}")
      code = 1
    }
  }

  code
}
