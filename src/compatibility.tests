fn toward(x: F64, y: F64) -> Line { Line(Point.zero(), Point { x, y }) }

test "lines are opposite if they're more than a right angle apart" {
  east = toward(1.0, 0.0)
  side = each(1.0, -1.0)
  expect east.opposes(toward(-1e-9, side))
  expect not east.opposes(toward(0.0, side)) and not east.opposes(toward(1e-9, side))
}
