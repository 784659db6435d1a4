// Draws flow maps of 5000 links, from the smallest merge distance to the largest. It prints how
// long each takes, and fails if one breaks a rule, shares too little or is slow.

import bundling { Drawing, Options, Point }
import random
import /tests/audit { Network, length_of }
import /tests/flow_audit { map_in }
import /tests/networks { anywhere, network_between, rings_on, weave }
import /tests/timing { Report, timed }

const link_count = 5000

// Times are compared with that of the weave's curves alone.
const max_slowdown = 12

fn circles_and_lanes() -> Network {
  var rng = random.new(1)
  circles = rings_on(List.filled_by(20, _ => anywhere(edit rng)), 20.0)
  Network {
    ..network_between(link_count, _ => (anywhere(edit rng), anywhere(edit rng))),
    circles,
    options: Options { lane_gap: 5.0 },
  }
}

// Every link runs beside thousands, and may share with none.
fn rigid_star() -> Network {
  var rng = random.new(2)
  Network {
    ..network_between(link_count, _ => (Point.zero(), anywhere(edit rng))),
    options: Options { strength: 0.0, max_detour: 1.0 },
  }
}

// Returns the length of the stretches, as a fraction of the curves'.
fn relative_length(drawing: Drawing) -> F64 {
  map_in(drawing).stretches.sum(stretch => length_of(stretch.points))
    / drawing.curves.sum(curve => curve.length())
}

fn main() -> u8 {
  var report = Report()
  (_, time_without) = timed("a weave with no flow map", weave(link_count))

  // Each has a merge distance, and perhaps a limit on its relative length.
  cases: List<(Text, Network, F64, F64?)> = [
    ("a weave", weave(link_count), 1e-9, none),
    ("a weave", weave(link_count), 0.1, none),
    ("a weave", weave(link_count), 4.0, 0.02),
    ("a weave", weave(link_count), 1e100, none),
    ("circles and lanes", circles_and_lanes(), 4.0, 0.35),
    ("circles and lanes", circles_and_lanes(), 1e100, none),
    ("a star with no detours", rigid_star(), 0.1, none),
  ]

  for (title, base, merge_distance, max_length) in cases {
    name = "{title} at {merge_distance}"
    network = Network { ..base, options: Options { ..base.options, merge_distance } }
    (drawing, elapsed) = timed(name, network)
    report.check_time(name, elapsed, time_without * max_slowdown)
    if max_length is some(most) and relative_length(drawing) > most {
      report.add_fault(name, "should have stretches at most {most} times as long as its curves")
    }

    flow_audit.check(network, drawing) catch rule {
      report.add_fault(name, "breaks the rule {rule}")
    }
  }

  report.exit_code()
}
