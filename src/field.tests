test "a field finds what a plain filter does, whatever is left of its last block" {
  circles = List.filled_by(each(0..20), i => Circle {
    center: Point { x: F64(i), y: 1.0 },
    radius: F64(i % 3),
  })

  limit = F64(each(0..3))
  expect Field(circles).positions_where(circle => circle.radius <= limit)
    == List.filled_by(circles.size, i => i).filter(i => circles[i].radius <= limit)
}

test "a field finds the same circles in a path's way as a plain list does" {
  circles =
    List.filled_by(20, i => Circle { center: Point { x: F64(i), y: 1.0 }, radius: F64(i % 3) })
  path = [Point { x: 3.0, y: F64(each(0..5)) }, Point { x: 12.0, y: 3.0 }]
  (field, in_way) = (Field(circles), obstacle.cutting(circles, path))
  expect field.positions_cutting(path).map(at => circles[at]) == in_way
  expect field.cuts(path) == not in_way.is_empty()

  skipped = circles.map(circle => circle.radius == 1.0)
  expect field.positions_cutting(path, skipped).map(at => circles[at])
    == in_way.filter(circle => circle.radius != 1.0)
}
