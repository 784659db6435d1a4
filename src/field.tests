test "a field finds what a plain filter does, whatever is left of its last block" {
  circles = List.filled_by(each(0..20), i => Circle {
    center: Point { x: F64(i), y: 1.0 },
    radius: F64(i % 3),
  })

  limit = F64(each(0..3))
  expect Field(circles).positions_where(circle => circle.radius <= limit)
    == List.filled_by(circles.size, i => i).filter(i => circles[i].radius <= limit)
}
