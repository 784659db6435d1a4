import random

// `bundle` puts a path that enters a circle back on its route, which would hide a fault here.
test "a fitted path is clear of the circles" (seed: Int) {
  var rng = random.new(seed)
  (from, to) = (Point.zero(), Point { x: 100.0, y: 0.0 })
  circles = List.filled_by(rng.between(1, 10), _ => Circle {
    center: Point { x: rng.float() * 140.0 - 20.0, y: rng.float() * 100.0 - 50.0 },
    radius: rng.float() * 20.0,
  })

  strand = Strand(from, to, 1.0, circles, 1.0 + rng.float())
  if strand.is_blocked { return }

  var path = geometry.resample([from, to], 8)
  for k in 1..8 { path[k].y = rng.normal() * 15.0 }
  expect is_clear(strand.fit(path), circles)
}
