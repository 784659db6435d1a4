// A list of circles that's quick to search. It has a column for each of their numbers, so that a
// test can run on several at once. That takes a copy, so a list that's only searched once is left
// to `obstacle.cutting`.

import ./geometry { Point }
import ./obstacle { Circle }

const block = 8

// The columns are padded to a whole number of blocks.
pub type Field { pub readonly circles: [Circle], xs: List<F64>, ys: List<F64>, radii: List<F64> }
  claim @xs.size == @circles.size.ceil_div(block) * block
  claim @ys.size == @xs.size and @radii.size == @xs.size

pub fn Field.new(circles: [Circle]) -> Field {
  claim identical(result.circles, circles)

  size = circles.size.ceil_div(block) * block
  var xs = List.filled(size, 0.0), ys = List.filled(size, 0.0), radii = List.filled(size, 0.0)
  for i, circle in circles {
    (xs[i], ys[i], radii[i]) = (circle.center.x, circle.center.y, circle.radius)
  }

  Field { circles, xs, ys, radii }
}

// Returns the positions of the circles that pass a test, in order. The test should have no
// branches, so it's written with `&` and `|`.
pub simd fn Field.positions_where(self, test: pure fn(Circle) -> Bool) -> List<Int> {
  claim every at in result { 0 <= at < @circles.size }

  var found = List<Int>()
  found.reserve(4 * block)
  for number in 0..@circles.size.ceil_div(block) {
    (first, end) = (number * block, (number + 1) * block)
    (xs, ys, radii) = (@xs[first..end], @ys[first..end], @radii[first..end])
    var passed: u64 = 0
    for k in 0..block {
      circle = Circle { center: Point { x: xs[k], y: ys[k] }, radius: radii[k] }
      passed |= if test(circle) { u64(1) << k } else { 0 }
    }

    if passed == 0 { continue }
    for at in first..min(end, @circles.size) {
      if (passed >> (at - first)) & 1 == 1 { found.push(at) }
    }
  }

  found
}

// Whether any of the circles cuts a path.
pub inline fn Field.cuts(self, path: [Point]) -> Bool {
  require path.size >= 2

  @positions_near(path).any(at => @circles[at].cuts(path))
}

// Returns the positions of the circles that cut a path. Those that are marked in `skipped` aren't
// tested.
pub fn Field.positions_cutting(self, path: [Point], skipped: [Bool] = []) -> List<Int> {
  require path.size >= 2

  claim every at in result {
    0 <= at < @circles.size and @circles[at].cuts(path) and skipped.get(at) != true
  }

  @positions_near(path).filter(at => skipped.get(at) != true and @circles[at].cuts(path))
}

// Returns the positions of the circles that reach the box around a path, so no other cuts it.
fn Field.positions_near(self, path: [Point]) -> List<Int> {
  require path.size >= 2

  claim every at in result { 0 <= at < @circles.size }

  (low, high) = obstacle.box_around(path)
  @positions_where(circle => circle.reaches(low, high))
}
