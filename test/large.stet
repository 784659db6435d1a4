// Bundles networks of the size that SPEC.md speaks of, in shapes that are hard in different ways.
// It prints how long each takes, and fails if one breaks a rule, isn't bundled well or is slow.

import bundling { Link, Options, Point }
import random
import /tests/audit { Network }
import /tests/networks { network_between, rings_on, scattered_circles, scattered_links }
import /tests/timing { Report, timed }

const link_count = 5000

// Times are compared with that of the scattered links, which have no circles.
const max_slowdown = 25

fn scattered() -> Network {
  var rng = random.new(1)
  scattered_links(edit rng, link_count, are_weighted: true)
}

fn all_compatible() -> Network {
  var rng = random.new(2)
  network_between(link_count, _ => {
    (Point { x: 0.0, y: rng.float() * 200.0 }, Point { x: 1000.0, y: rng.float() * 200.0 })
  })
}

// A sample that kept all of a link's copies would be slow, and one that kept none wouldn't gather.
fn copies() -> Network {
  points = List.filled_by(10, i => Point { x: F64(i % 2) * 1000.0, y: F64(i / 2) * 30.0 })
  links = List.filled_by(link_count, i => Link { from: 2 * (i % 5), to: 2 * (i % 5) + 1 })
  Network { points, links }
}

fn ringed_points() -> Network {
  base = scattered()
  Network { ..base, circles: rings_on(base.points, 6.0), options: Options { lane_gap: 3.0 } }
}

fn thicket() -> Network {
  var rng = random.new(3)
  Network { ..scattered(), circles: scattered_circles(edit rng, 500) }
}

// Links that cross the wall have to go all the way to one of its ends, if they can.
fn wall() -> Network {
  centers = List.filled_by(100, i => Point { x: 500.0, y: 250.0 + 5.0 * F64(i) })
  Network { ..scattered(), circles: rings_on(centers, 4.0) }
}

// A coast or a border is traced by circles that overlap deeply, so that it has no notches.
fn smooth_wall() -> Network {
  centers = List.filled_by(500, i => Point { x: 500.0, y: 250.0 + F64(i) })
  Network { ..scattered(), circles: rings_on(centers, 4.0) }
}

// This one has bays and capes, and links meet it at every angle.
fn winding_wall() -> Network {
  centers =
    List.filled_by(400, i => Point { x: 500.0 + 40.0 * (F64(i) / 30.0).sin(), y: 300.0 + F64(i) })

  Network { ..scattered(), circles: rings_on(centers, 6.0) }
}

// Checks all but the time, which it returns.
fn check(edit report: Report, name: Str, network: Network, min_saved: F64) -> Duration {
  (drawing, elapsed) = timed(name, network)
  report.check_ink(name, drawing, min_saved)

  // The networks with circles are too slow to draw twice.
  reversed = Network { ..network, links: network.links.reversed() }
  if network.circles.is_empty() and reversed.draw().ink != drawing.ink {
    report.add_fault(name, "takes other ink in reverse")
  }

  audit.check(network, drawing) catch rule { report.add_fault(name, "breaks the rule {rule}") }
  elapsed
}

fn main() -> u8 {
  var report = Report()
  time_limit = check(edit report, "scattered", scattered(), min_saved: 0.5) * max_slowdown
  for (name, network, min_saved) in [
    ("all compatible", all_compatible(), 0.8),
    ("a thousand copies of five links", copies(), 0.6),
    ("a circle on each point, and lanes", ringed_points(), 0.4),
    ("a thicket of circles", thicket(), 0.4),
    ("a wall of circles", wall(), 0.4),
    ("a smooth wall of 500 circles", smooth_wall(), 0.4),
    ("a winding wall of 400 circles", winding_wall(), 0.4),
  ] {
    elapsed = check(edit report, name, network, min_saved)
    report.check_time(name, elapsed, time_limit)
  }

  report.exit_code()
}
