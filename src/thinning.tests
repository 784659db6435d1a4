fn at(x: F64, y: F64) -> Point { Point { x, y } }

test "a point goes if it's no farther than the tolerance from its segment" {
  (unit, origin) = each((1.0, 0.0), (1.0, 1e15), (1e-200, 0.0))
  line = [at(origin, origin), at(origin + 4.0, origin + unit), at(origin + 8.0, origin)]
  expect thin(line, [], unit) == [line[0], line[2]]
  expect thin(line, [], 0.999 * unit) == line
}

test "a point beyond an end of the segment is measured from that end" {
  line = [at(0.0, 0.0), at(each(-4.0, 14.0), 3.0), at(10.0, 0.0)]
  expect thin(line, [], 5.001).size == 2
  expect thin(line, [], 4.999) == line
}

test "a long segment is found where a shorter one doesn't fit" {
  line = [at(0.0, 0.0), at(10.0, 1.0), at(20.0, -1.0), at(30.0, 0.0)]
  expect thin(line[..3], [], 1.0).size == 3
  expect thin(line, [], 1.0) == [line[0], line[3]]
}

test "a short segment is taken if that saves a point later" {
  line = [at(0.0, 0.0), at(10.0, 0.0), at(20.0, 0.0), at(30.0, 3.0), at(40.0, 3.0)]
  expect thin(line, [], 1.1) == [line[0], line[1], line[4]]
}

test "a line keeps just the points that it needs to get around an obstacle" {
  line = [at(0.0, 0.0), at(2.0, 2.0), at(5.0, 5.0), at(8.0, 2.0), at(10.0, 0.0)]
  circle = Circle { center: at(5.0, 0.0), radius: 2.0 }
  expect thin(line, [circle], 1e100) == [line[0], line[2], line[4]]
}

test "a ring isn't thinned to a single place" {
  line = [at(0.0, 0.0), at(1.0, 0.0), at(1.0, 1.0), at(0.0, 0.0)]
  expect thin(line, [], 1e100) == [line[0], line[2], line[3]]
}

test "a point that's repeated is kept once" {
  (a, b) = (at(0.0, 0.0), at(3.0, 0.0))
  expect thin([a, a, b, b], [], 5e-324) == [a, b]
}
