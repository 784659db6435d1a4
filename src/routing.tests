import math { pi }
import random
import /tests/helpers { at }

fn circle_at(x: F64, y: F64, radius: F64) -> Circle { Circle { center: at(x, y), radius } }

fn route(all: [Circle], max_length: F64 = 1000.0) -> List<Point>? {
  shortest(at(-10.0, 0.0), at(10.0, 0.0), Field(all), max_length)
}

test "circles that are off the line, touch it or are empty aren't in the way" {
  circle = each(circle_at(0.0, 9.0, 5.0), circle_at(0.0, 5.0, 5.0), circle_at(0.0, 0.0, 0.0))

  expect route([circle]) == [at(-10.0, 0.0), at(10.0, 0.0)]
}

test "a route around one circle is two tangents and an arc, if the limit allows that" {
  exact = 2.0 * 75.0.sqrt() + 5.0 * pi / 3.0
  path = route([circle_at(0.0, 0.0, 5.0)], exact * 1.001) else panic("no route")
  expect exact <= path_length(path) <= exact * 1.001
  expect route([circle_at(0.0, 0.0, 5.0)], exact * 0.999) is none

  // The true arc would fit here, but the segments that are drawn for it don't.
  expect route([circle_at(0.0, 0.0, 5.0)], exact * 1.00001) is none
}

test "a route takes the nearer side, unless another circle closes it" {
  side = each(1.0, -1.0)
  near = route([circle_at(0.0, side, 5.0)]) else panic("no route")
  expect near.all(point => point.y * side <= 0.0)
  far = route([circle_at(0.0, side, 5.0), circle_at(0.0, -7.0 * side, 4.0)]) else panic("no route")
  expect far.all(point => point.y * side >= 0.0)
}

test "a route between two points on a rim follows it" {
  angle = F64(each(1..30)) / 10.0
  (from, to) = (at(0.3.cos(), 0.3.sin()), at((0.3 + angle).cos(), (0.3 + angle).sin()))
  path = shortest(from, to, Field([circle_at(0.0, 0.0, 1.0)]), 9.0) else panic("no route")
  expect angle * 0.999 <= path_length(path) <= angle * 1.004
}

test "a route can curve through the place where two circles touch" {
  all = [circle_at(-6.0, 0.0, 2.0), circle_at(-6.0, 4.0, 2.0), circle_at(-6.0, -3.0, 2.0)]
  path = route(all) else panic("no route")
  expect path.all(point => 0.0 <= point.y < 2.01)
}

// A generated case, in which the route was too long while arcs couldn't pass such a place.
test "touching circles don't hide the shortest route" {
  all = [
    (-2, -2, 3),
    (0, 4, 2),
    (4, -4, 2),
    (-6, 4, 2),
    (0, -6, 3),
    (-6, 0, 2),
    (4, 4, 3),
    (-6, -4, 2),
  ]
  path = route(all.map(((x, y, r)) => circle_at(F64(x), F64(y), F64(r)))) else panic("no route")
  expect path_length(path) < 21.0
}

// Another, in which one arc stepped over the small circle and the next ran into it.
test "a circle that barely sticks out of another doesn't hide the shortest route" {
  all = [
    (-0.293, 4.412, 3.224),
    (2.845, 3.316, 2.979),
    (4.584, -4.229, 0.865),
    (-1.159, -5.582, 3.343),
    (4.663, -1.908, 3.178),
  ]
  path = route(all.map(((x, y, r)) => circle_at(x, y, r))) else panic("no route")
  expect path_length(path) < 23.8
}

test "there's no route out of a ring of circles" {
  ring =
    [(-14.0, 0.0), (-6.0, 0.0), (-10.0, 4.0), (-10.0, -4.0)].map(((x, y)) => circle_at(x, y, 3.0))
  expect route(ring) is none
  expect route(ring[1..]) is not none
}

// A plain search for comparison, which tries every way between points just outside the rims.
fn plain_length(from: Point, to: Point, all: [Circle]) -> F64 {
  var nodes: List<Point> = [from, to]
  for circle in all {
    for i in 0..12 {
      angle = F64(i) * pi / 6.0
      nodes.push(circle.center + at(angle.cos(), angle.sin()) * (circle.radius * 1.05))
    }
  }

  var best = List.filled(nodes.size, F64.infinity()), changed = true
  best[0] = 0.0
  while changed {
    changed = false
    for i, a in nodes {
      for j, b in nodes {
        length = best[i] + distance(a, b)
        if length < best[j] and not all.any(circle => circle.cuts([a, b])) {
          best[j] = length
          changed = true
        }
      }
    }
  }

  best[1]
}

test "a route is clear, and no longer than a plain search's" (seed: Int) {
  var rng = random.new(seed), all = List<Circle>()
  for _ in 0..rng.between(1, 6) {
    all.push(circle_at(rng.float() * 12.0 - 6.0, rng.float() * 12.0 - 6.0, rng.float() * 3.9))
  }

  path = route(all) else panic("no route")
  expect not all.any(circle => circle.cuts(path))
  expect path_length(path) <= plain_length(at(-10.0, 0.0), at(10.0, 0.0), all) * 1.004
}

test "a route among circles that touch or coincide is clear, and as short as a plain search's" (
  seed: Int,
) {
  var rng = random.new(seed), all = List<Circle>()
  for _ in 0..rng.between(4, 12) {
    (x, y) = (2 * rng.between(-3, 3), 2 * rng.between(-3, 3))
    all.push(circle_at(F64(x), F64(y), F64(rng.between(1, 3))))
  }

  path = route(all) else panic("no route")
  expect not all.any(circle => circle.cuts(path))
  expect path_length(path) <= plain_length(at(-10.0, 0.0), at(10.0, 0.0), all) * 1.004
}

test "a route follows a long wall to its nearer end" {
  wall = List.filled_by(60, i => circle_at(0.0, F64(i) - 25.0, 0.6))
  path = route(wall) else panic("no route")
  expect path.all(point => point.y <= 0.0)
  expect path_length(path).is_near(2.0 * 25.0.hypot(10.0) + 1.44, 0.02)
}

// A wall of overlapping circles, which may be straight, bent or winding, and smooth or notched.
fn wall_of(edit rng: random.Rng) -> List<Circle> {
  var wall = List<Circle>(), center = at(rng.float() * 4.0 - 2.0, -3.0), angle = pi / 2.0
  (step, bend, spread) = (0.1 + rng.float(), F64(rng.between(-2, 2)) / 10.0, F64(rng.below(2)))
  for _ in 0..rng.between(4, 10) {
    wall.push(Circle { center, radius: 0.6 + spread * rng.float() })
    angle += bend + spread * (rng.float() - 0.5)
    center += at(angle.cos(), angle.sin()) * step
  }

  wall
}

test "a route along walls is no longer than a plain search's" (seed: Int) {
  var rng = random.new(seed)
  turn = F64(rng.below(8)) * pi / 8.0
  all = wall_of(edit rng).map(circle => Circle {
    ..circle,
    center: (circle.center + at(0.0, 1.0)).rotate(at(turn.cos(), turn.sin())),
  })

  if all.any(circle => circle.holds(at(-10.0, 0.0)) or circle.holds(at(10.0, 0.0))) { return }

  path = route(all) else panic("no route")
  expect not all.any(circle => circle.cuts(path))
  expect path_length(path) <= plain_length(at(-10.0, 0.0), at(10.0, 0.0), all) * 1.004
}

test "if rounding cuts the arc on one side of a tiny circle, a route takes the other" {
  center = at(5e9, 5e9)
  field = Field([Circle { center, radius: 0.5 }])
  expect shortest(center + at(-10.0, 0.0), center + at(10.0, 0.46), field, 30.0) is not none
}
