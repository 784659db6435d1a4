import bundling { Point, score }
import ./audit
import ./helpers { at }

const level = (Point { x: 0.0, y: 0.0 }, Point { x: 10.0, y: 0.0 })

test "direction, length and nearness each lower the score" {
  expect score(level, level) == 1.0
  expect score(level, (at(1.0, -3.0), at(9.0, 3.0))).is_near(0.64, 1e-12)
  expect score(level, (at(5.0, -5.0), at(5.0, 5.0))) == 0.0
  expect score(level, (at(3.0, 0.0), at(7.0, 0.0))) == 0.4
  expect score(level, (at(0.0, 30.0), at(10.0, 30.0))) == 0.25
}

test "a loop scores 0, even with itself" {
  dot = (at(5.0, 0.0), at(5.0, 0.0))
  expect score(dot, level) == 0.0 and score(dot, dot) == 0.0
}

test "a score is from 0 to 1, and ignores order, sense and scale" (xs: [i8; 4], ys: [i8; 4]) {
  [a, b, c, d] = List.filled_by(4, i => at(F64(xs[i]), F64(ys[i]))) else panic("there are four")
  found = score((a, b), (c, d))
  expect 0.0 <= found <= 1.0
  expect found.is_near(audit.plain_score((a, b), (c, d)), 1e-12)
  expect score((c, d), (a, b)) == found
  expect score((b, a), (c, d)) == found
  expect score((a * 1024.0, b * 1024.0), (c * 1024.0, d * 1024.0)) == found
  expect a == b or score((a, b), (b, a)) == 1.0
}
