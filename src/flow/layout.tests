import /tests/helpers { at }

// A way from (0, 0) to (8, 0) may go by (4, 3). The second line runs backward.
fn is_sound_way(steps: [(Int, Bool)], max_detour: F64 = 1.25, circles: [Circle] = []) -> Bool {
  lines: List<List<Point>> = [[at(0.0, 0.0), at(4.0, 3.0)], [at(8.0, 0.0), at(4.0, 3.0)]]
  way = steps.map(((stretch, is_forward)) => Step { stretch, is_forward })
  is_sound(way, lines, Strand(at(0.0, 0.0), at(8.0, 0.0), 1.0, circles, max_detour), circles)
}

const over_the_top = [(0, true), (1, false)]

test "a way is sound if it's unbroken and within its limits" { expect is_sound_way(over_the_top) }

test "a way isn't sound if it's broken, stops short or takes a line twice" {
  expect not is_sound_way([], 9.0)
  expect not is_sound_way([(0, true)], 9.0)
  expect not is_sound_way([(1, false)], 9.0)
  expect not is_sound_way([(0, true), (1, true)], 9.0)
  expect not is_sound_way([(0, true), (2, false)], 9.0)
  expect not is_sound_way([(0, true), (0, false), (0, true), (1, false)], 9.0)
}

test "a way isn't sound if it's too long, or enters a circle" {
  expect not is_sound_way(over_the_top, max_detour: 1.2499999)
  expect not is_sound_way(over_the_top, circles: [Circle { center: at(4.0, 3.5), radius: 1.0 }])
}
