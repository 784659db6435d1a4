import bundling { Circle, Options }
import ./helpers { at, draw, eastward, height_at_middle }

test "a lone link goes around a circle, even at no strength" {
  circle = Circle { center: at(50.0, -1.0), radius: 10.0 }
  curve = draw([eastward(0.0)], Options { strength: each(0.0, 1.0) }, [circle]).curves[0]
  expect not curve.is_blocked
  expect height_at_middle(curve).is_near(9.0, 0.05)
}

test "links that would meet inside a circle meet beside it" {
  circle = Circle { center: at(50.0, 4.0), radius: 3.0 }
  curves = draw([eastward(0.0), eastward(10.0)], Options {}, [circle]).curves
  for curve in curves { expect height_at_middle(curve).is_near(7.0, 0.05) }
}

test "a link that can't get around within its limit is straight and blocked, and attracts none" {
  circle = Circle { center: at(50.0, -10.0), radius: 19.0 }
  curves = draw([eastward(0.0), eastward(10.0)], Options { max_detour: 1.01 }, [circle]).curves
  expect curves.map(curve => (curve.is_blocked, curve.points.size)) == [(true, 2), (false, 2)]
}

test "a link may leave a circle that it starts in" {
  circle = Circle { center: at(5.0, 0.0), radius: 10.0 }
  curve = draw([eastward(0.0)], Options {}, [circle]).curves[0]
  expect not curve.is_blocked and curve.points.size == 2
}
