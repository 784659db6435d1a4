import bundling { Circle, Options }
import random
import ./audit { arc_allowance, plain_way_around }
import ./helpers { at, draw, eastward, height_at_middle }

test "a lone link goes around a circle, even at no strength" {
  circle = Circle { center: at(50.0, -1.0), radius: 10.0 }
  curve = draw([eastward(0.0)], Options { strength: each(0.0, 1.0) }, [circle]).curves[0]
  expect not curve.is_blocked
  expect height_at_middle(curve).is_near(9.0, 0.05)
}

test "links that would meet inside a circle meet beside it" {
  circle = Circle { center: at(50.0, 4.0), radius: 3.0 }
  curves = draw([eastward(0.0), eastward(10.0)], Options {}, [circle]).curves
  for curve in curves { expect height_at_middle(curve).is_near(7.0, 0.05) }
}

test "a link that can't get around within its limit is straight and blocked, and attracts none" {
  circle = Circle { center: at(50.0, -10.0), radius: 19.0 }
  curves = draw([eastward(0.0), eastward(10.0)], Options { max_detour: 1.01 }, [circle]).curves
  expect curves.map(curve => (curve.is_blocked, curve.points.size)) == [(true, 2), (false, 2)]
}

test "a link may leave a circle that it starts in" {
  circle = Circle { center: at(5.0, 0.0), radius: 10.0 }
  curve = draw([eastward(0.0)], Options {}, [circle]).curves[0]
  expect not curve.is_blocked and curve.points.size == 2
}

fn is_blocked(circles: [Circle], max_detour: F64) -> Bool {
  draw([eastward(0.0)], Options { max_detour }, circles).curves[0].is_blocked
}

test "a circle blocks a link just when two tangents and an arc would be over its limit" {
  radius = each(10.0, 25.0, 40.0, 50.0)
  circles = [Circle { center: at(50.0, 0.0), radius }]
  detour = ((2500.0 - radius * radius).sqrt() + radius * (radius / 50.0).asin()) / 50.0
  expect not is_blocked(circles, detour * arc_allowance)
  expect is_blocked(circles, detour * 0.9999)
}

test "a link goes around a wall of any length, if its limit allows" {
  half = each(1, 4, 30)
  wall = List.filled_by(2 * half + 1, i => Circle {
    center: at(50.0, 60.0 * F64(i - half)),
    radius: 40.0,
  })

  reach = 60.0 * F64(half) + 40.0
  expect not is_blocked(wall, (2.0 * reach + 100.0) / 100.0)
  expect is_blocked(wall, 2.0 * reach.hypot(50.0) / 100.0)
}

test "a link isn't blocked if its limit just allows the way that a plain search finds" (seed: Int) {
  var rng = random.new(seed)
  (from, to) = (at(0.0, 0.0), at(100.0, 0.0))
  circles = List.filled_by(rng.between(1, 14), _ => Circle {
    center: at(rng.float() * 160.0 - 30.0, rng.float() * 160.0 - 80.0),
    radius: rng.float() * 45.0,
  })

  obstacles = audit.obstacles_of(from, to, circles)
  length = plain_way_around(from, to, obstacles, 1e6) else return
  expect not is_blocked(circles, length * arc_allowance / 100.0)
}

// Without this, a plain search that never found a way would agree with every blocked link.
test "the plain search finds the way around a circle, and none out of a ring" {
  (from, to) = (at(0.0, 0.0), at(100.0, 0.0))
  circle = Circle { center: at(50.0, 0.0), radius: 25.0 }
  expect plain_way_around(from, to, [circle], 200.0) is some(length) and 112.7 < length < 114.5
  expect plain_way_around(from, to, [circle], 112.7) is none

  ring = [at(4.0, 0.0), at(-4.0, 0.0), at(0.0, 4.0), at(0.0, -4.0)].map(center => Circle {
    center,
    radius: 3.0,
  })

  expect plain_way_around(from, to, ring, 1e6) is none
}
