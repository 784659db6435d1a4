import ./flow/layout { Step }
import /tests/helpers { at }

test "a point goes if it's no farther than the tolerance from its segment" {
  (unit, origin) = each((1.0, 0.0), (1.0, 1e15), (1e-200, 0.0))
  line = [at(origin, origin), at(origin + 4.0, origin + unit), at(origin + 8.0, origin)]
  expect thin(line, [], unit) == [line[0], line[2]]
  expect thin(line, [], 0.999 * unit) == line
}

test "a point beyond an end of the segment is measured from that end" {
  line = [at(0.0, 0.0), at(each(-4.0, 14.0), 3.0), at(10.0, 0.0)]
  expect thin(line, [], 5.001).size == 2
  expect thin(line, [], 4.999) == line
}

test "a long segment is found where a shorter one doesn't fit" {
  line = [at(0.0, 0.0), at(10.0, 1.0), at(20.0, -1.0), at(30.0, 0.0)]
  expect thin(line[..3], [], 1.0).size == 3
  expect thin(line, [], 1.0) == [line[0], line[3]]
}

test "a short segment is taken if that saves a point later" {
  line = [at(0.0, 0.0), at(10.0, 0.0), at(20.0, 0.0), at(30.0, 3.0), at(40.0, 3.0)]
  expect thin(line, [], 1.1) == [line[0], line[1], line[4]]
}

test "a line keeps just the points that it needs to get around an obstacle" {
  line = [at(0.0, 0.0), at(2.0, 2.0), at(5.0, 5.0), at(8.0, 2.0), at(10.0, 0.0)]
  circle = Circle { center: at(5.0, 0.0), radius: 2.0 }
  expect thin(line, [circle], 1e100) == [line[0], line[2], line[4]]
}

test "a ring isn't thinned to a single place" {
  line = [at(0.0, 0.0), at(1.0, 0.0), at(1.0, 1.0), at(0.0, 0.0)]
  expect thin(line, [], 1e100) == [line[0], line[2], line[3]]
}

test "a point that's repeated is kept once" {
  (a, b) = (at(0.0, 0.0), at(3.0, 0.0))
  expect thin([a, a, b, b], [], 5e-324) == [a, b]
}

// Rounding can hide a circle from a strand's obstacles, as it's made to here.
test "a curve that thinning would take into a circle keeps its points" {
  path = [at(0.0, 0.0), at(2.0, 2.0), at(5.0, 5.0), at(10.0, 0.0)]
  circles = [Circle { center: at(5.0, 0.0), radius: 2.0 }]
  expect thin_curve(Strand(path[0], path[3], 1.0, [], 2.0), path, circles, 9.0) == path
}

// The squares of this way's short segments underflow, so it measures 0 until it's thinned.
test "a way that thinning would take over its limit keeps its points, and other ways don't" {
  tiny = List.filled_by(101, i => at(F64(i) * 1e-162, 0.0))
  bent: List<Point> = [at(0.0, 9.0), at(1.0, 10.0), at(2.0, 9.0)]
  lines: List<List<Point>> = [tiny[..51], tiny[50..], bent]
  steps = [0, 1, 2].map(stretch => Step { stretch, is_forward: true })
  strands = [
    Strand { ..Strand(tiny[0], tiny[100], 1.0, [], 1.0), max_length: 1e-161 },
    Strand(bent[0], bent[2], 1.0, [], 2.0),
  ]

  thinned = thin_layout(Layout { lines, ways: [steps[..2], steps[2..]] }, strands, [], 9.0)
  expect thinned.lines.map(line => line.size) == [51, 51, 2]
}
