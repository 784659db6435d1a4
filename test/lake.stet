// Draws 5000 links around a lake that's traced by 900 circles. It prints how long that takes, and
// fails if the drawing is wrong or slow.

import /tests/circle_cases { Case, check, lake, link_count, polar }
import /tests/timing { Report }

// A search that tried every circle from every other took about 92 times the plain time, and the
// owner asked for a quarter of that.
const max_slowdown = 23

fn main() -> u8 {
  var report = Report()
  network = lake(link_count, 330.0, angle => polar(300.0, angle))
  check(edit report, Case { name: "a traced lake", network, min_saved: 0.78, max_slowdown })
  report.exit_code()
}
