import random
import /tests/helpers { at }

fn corridor_of(path: [Point], merge_distance: F64, circles: [Circle] = []) -> Corridor {
  Corridor(Strand(path[0], path[path.size - 1], 1.0, circles, 100.0), path, merge_distance)
}

test "a road is usable if it's well within reach, and not if it's out of reach or in a circle" (
  seed: Int,
) {
  var rng = random.new(seed)
  points = List.filled_by(8, _ => at(rng.float(), rng.float()) * 100.0)
  (path, a, b) = (points[..5], points[5], points[6])
  circle = Circle { center: points[7], radius: 10.0 }
  corridor = corridor_of(path, rng.float() * 30.0, [circle])
  parts = corridor.usable_parts(a, b)
  for k in 1..parts.size { expect parts[k - 1].to < parts[k].from }
  for k in 0..=100 {
    fraction = F64(k) / 100.0
    point = a.mix(b, fraction)
    gap = geometry.distance(point, geometry.nearest_on_path(point, path))
    is_usable = parts.any(part => part.from <= fraction <= part.to)
    is_inside =
      obstacle.within_reach([circle], path[0], path[4], 1e9).any(shrunk => shrunk.holds(point))
    if gap > corridor.reach or is_inside { expect not is_usable }
    if gap < 0.75 * corridor.reach and not circle.holds(point) { expect is_usable }
  }
}

test "a copy of the curve is usable at any merge distance and scale" {
  scale = each(1e-90, 1.0, 1e90)
  path = [at(0.1, 0.7), at(3.3, 1.9), at(7.7, 0.3)].map(point => point * scale)
  corridor = corridor_of(path, each(5e-324, scale, 1e100))
  for k in 1..path.size {
    expect corridor.usable_parts(path[k - 1], path[k]) == [whole]
  }
}

test "a link may cut a corner only as far as it reaches, and not through a circle" {
  path = [at(0.0, 0.0), at(50.0, 0.0), at(50.0, 50.0)]
  expect corridor_of(path, 2.0).allows(at(47.0, 0.0), at(50.0, 3.0))
  expect not corridor_of(path, 2.0).allows(at(45.0, 0.0), at(50.0, 5.0))

  circle = Circle { center: at(48.5, 1.5), radius: 1.0 }
  expect not corridor_of(path, 2.0, [circle]).allows(at(47.0, 0.0), at(50.0, 3.0))
}
