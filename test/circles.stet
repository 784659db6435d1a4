// Draws links among circles that are slow to route around. It prints how long each drawing
// takes, and fails if one is wrong or slow. The slowest of all is in lake.stet.

import bundling { Link }
import /tests/audit { Network }
import /tests/circle_cases {
  Case, check, close_rings, lake, link_count, max_tries, polar, square_of_points,
}
import /tests/networks { rings_on }
import /tests/timing { Report, timed }

// A caller who reads a table of trips may add a ring on both ends of each.
fn check_repeats(edit report: Report) {
  points = square_of_points(5, 100.0)
  links = List.filled_by(link_count, i => Link { from: i % 25, to: i / 25 % 25 })
  once = Network { points, links, circles: rings_on(points, 20.0) }
  ends = links.flat_map(link => [points[link.from], points[link.to]])
  repeated = Network { ..once, circles: rings_on(ends, 20.0) }
  name = "25 rings, listed 400 times"
  for _ in 0..max_tries {
    (expected, time_once) = timed("25 rings", once)
    (drawing, elapsed) = timed(name, repeated)
    if drawing != expected {
      return report.add_fault(name, "should be drawn as if listed once")
    }

    if elapsed <= time_once + 1s { return }
  }

  report.add_fault(name, "should add at most a second")
}

// The first is at full size. A search that tried every circle from every other took about 32 times
// the plain time for it, and the owner asked for a quarter of that, which is 8. The rest have a
// tenth of the links, and vary where those end and how the circles meet.
fn cases() -> List<Case> {
  [
    Case {
      name: "rings that nearly touch",
      network: close_rings(link_count, 24.0),
      min_saved: 0.58,
      max_slowdown: 8,
    },
    Case {
      name: "links that end among a shore's circles",
      network: lake(500, 305.0, angle => polar(300.0, angle)),
      min_saved: 0.9,
      max_slowdown: 3,
    },
    Case {
      name: "a lake with bays",
      network: lake(500, 330.0, angle => polar(270.0 + 30.0 * (7.0 * angle).sin(), angle)),
      min_saved: 0.7,
      max_slowdown: 2,
    },
    Case {
      name: "a lake with straight sides",
      network: lake(
        500,
        330.0,
        angle => polar(1.0, angle) * (220.0 / polar(1.0, angle).max_abs_component()),
      ),
      min_saved: 0.7,
      max_slowdown: 2,
    },
    Case {
      name: "rings that touch",
      network: close_rings(500, 25.0),
      min_saved: 0.45,
      max_slowdown: 2,
    },
  ]
}

fn main() -> u8 {
  var report = Report()
  check_repeats(edit report)
  for case in cases() { check(edit report, case) }
  report.exit_code()
}
