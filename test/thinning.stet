// Thins the curves and flow maps of 5000 links, from the smallest tolerance to the largest. It
// prints how long each takes, and fails if one breaks a rule or is slow.

import bundling { Options }
import random
import /tests/audit { Network }
import /tests/networks { scattered_circles, scattered_links }
import /tests/thinning_audit { with_tolerance }
import /tests/timing { Report, timed }

const link_count = 5000

// Times are compared with the same network's at tolerance 0.
const max_slowdown = 3

fn check(edit report: Report, circle_count: Size, merge_distance: F64) {
  var rng = random.new(1)
  links = scattered_links(edit rng, link_count, are_weighted: false)
  circles = scattered_circles(edit rng, circle_count)
  base = Network { ..links, circles, options: Options { merge_distance } }

  title = "{circle_count} circles, merge distance {merge_distance}"
  (full, time_before) = timed(title, base)
  var slowest = 0s
  for tolerance in [5e-324, 0.5, 1e100] {
    (name, network) = ("{title}, tolerance {tolerance}", with_tolerance(base, tolerance))
    (drawing, elapsed) = timed(name, network)
    slowest = max(slowest, elapsed)
    thinning_audit.check(network, drawing, full) catch rule {
      report.add_fault(name, "breaks the rule {rule}")
    }
  }

  // Other scripts run beside this one, so the machine may be busier than it was.
  (_, time_after) = timed(title, base)
  time_limit = max(time_before, time_after) * max_slowdown
  report.check_time("{title}, at any tolerance,", slowest, time_limit)
}

fn main() -> u8 {
  var report = Report()
  check(edit report, circle_count: 0, merge_distance: 0.0)
  check(edit report, circle_count: 0, merge_distance: 4.0)
  check(edit report, circle_count: 300, merge_distance: 4.0)
  report.exit_code()
}
