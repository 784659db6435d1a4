// The limits here are about a third above today's corners. With no smoothing, a link turns by 45
// degrees or more where it joins a bundle.

import bundling { Circle, Curve, Options }
import random
import ./helpers { Stroke, at, draw, eastward, hub_network, westward }

// The largest angle, in degrees, by which a curve turns at one of its points.
fn sharpest_turn(curve: Curve) -> F64 {
  var sharpest = 0.0
  for k in 2..curve.points.size {
    (u, v) = (curve.points[k - 1] - curve.points[k - 2], curve.points[k] - curve.points[k - 1])
    sharpest = max(sharpest, u.cross(v).atan2(u.dot(v)).abs().to_degrees())
  }

  sharpest
}

test "links ease into a bundle, and into their lanes" {
  options = Options { strength: each(0.6, 1.0), lane_gap: each(0.0, 2.0) }
  drawing = draw([eastward(0.0), westward(each(5.0, 10.0, 20.0))], options)
  for curve in drawing.curves { expect 5.0 < sharpest_turn(curve) < 21.0 }
}

test "the curves of a network have no sharp corners" {
  turns = hub_network(each(0..3), 12, 60).draw().curves.map(sharpest_turn).sorted_by(turn => turn)
  expect turns[turns.size / 2] < 17.0
  expect turns[turns.size - 1] < 35.0
}

test "a link rounds a circle in small turns" {
  circle = Circle { center: at(50.0, 1.0), radius: each(5.0, 25.0, 49.0) }
  curve = draw([eastward(0.0)], Options { max_detour: 2.0 }, [circle]).curves[0]
  expect 0.0 < sharpest_turn(curve) < 15.0
}

test "a link that ends in a circle has no stub there, where it meets the rim" (seed: Int) {
  var rng = random.new(seed)
  lake = Circle { center: at(40.0, 0.0), radius: 40.0 }
  shore = at(1.0 + rng.float() * 30.0, rng.float() * 10.0 - 5.0)
  town = if rng.below(2) == 0 { at(200.0, 0.0) } else { at(80.0 - shore.x, shore.y) }
  strokes = [Stroke { from: shore, to: town }, Stroke { from: town, to: shore }]
  options = Options { max_detour: 2.0, strength: 0.0 }
  for curve in draw(strokes, options, [lake]).curves {
    expect sharpest_turn(curve) < 15.0
    for k in 1..curve.points.size { expect curve.points[k] != curve.points[k - 1] }
  }
}
