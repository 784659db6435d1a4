import bundling { Circle, Options }
import math { pi }
import random
import ./audit
import ./helpers { Stroke, at, bent_wall, draw, eastward, height_at_middle, westward }

test "two compatible links meet halfway, whichever way they run" {
  curves = draw([eastward(0.0), each(eastward(10.0), westward(10.0))]).curves
  for curve in curves { expect height_at_middle(curve).is_near(5.0, 0.01) }
}

test "a light link goes most of the way to a heavy one" {
  curves = draw([eastward(0.0, 9.0), eastward(10.0)]).curves
  expect height_at_middle(curves[0]).is_near(height_at_middle(curves[1]), 0.01)
  expect 0.0 < height_at_middle(curves[0]) < 2.0
}

test "a link of no weight follows others, and attracts none" {
  curves = draw([eastward(0.0), eastward(10.0, 0.0)]).curves
  expect curves[0].points.size == 2
  expect height_at_middle(curves[1]).is_near(0.0, 0.01)
}

test "a link of little or no weight stays where it is, if its partner is beyond the strength" {
  strokes = [eastward(0.0), eastward(20.0, each(0.0, 1e-30))]
  drawing = draw(strokes, Options { strength: each(0.001, 0.1) })
  expect drawing.bundles.is_empty()
  for i, curve in drawing.curves {
    expect curve.points.all(point => point.y.is_near(strokes[i].from.y, 1e-9))
    expect curve.length().is_near(100.0, 1e-9)
  }
}

test "a link of no weight follows a partner that's within the strength times its length" {
  drawing = draw([eastward(0.0), eastward(20.0, 0.0)], Options { strength: each(0.201, 0.6) })
  expect drawing.curves[0].points == [at(0.0, 0.0), at(100.0, 0.0)]
  path = drawing.curves[1].points
  expect audit.gap(path[path.size / 2], at(50.0, 0.0)) < 1.0
  expect drawing.bundles == [[0, 1]]
}

test "a link of no weight is only attracted where a partner that fans out from it is near" {
  fan = Stroke { from: at(0.0, 0.0), to: at(100.0, 40.0) }
  path = draw([eastward(0.0, 0.0), fan], Options { strength: 0.1 }).curves[0].points
  expect path.any(point => point.y > 7.0) and path.all(point => point.y <= 10.0)
}

test "around a circle, a link of no weight follows a partner that's near its way around" {
  circle = Circle { center: at(50.0, -1.0), radius: 21.0 }
  strokes = [eastward(0.0, 0.0), eastward(25.0)]
  heights = [0.04, 0.08].map(strength => {
    height_at_middle(draw(strokes, Options { strength }, [circle]).curves[0])
  })

  expect heights[0].is_near(20.0, 0.1) and heights[1].is_near(25.0, 0.5)
}

test "more strength gathers links from farther away" {
  gaps = [0.0, 0.3, 0.6, 1.0].map(strength => {
    curves = draw([eastward(0.0), eastward(25.0)], Options { strength }).curves
    height_at_middle(curves[1]) - height_at_middle(curves[0])
  })

  expect gaps[0] == 25.0 and gaps[0] > gaps[1] > gaps[2] > gaps[3]
  expect gaps[3].is_near(0.0, 0.01)
}

test "a link that crosses a bundle, or is too short or too far for it, stays straight" {
  stranger = each(
    Stroke { from: at(50.0, -50.0), to: at(50.0, 50.0) },
    Stroke { from: at(40.0, 3.0), to: at(60.0, 3.0) },
    eastward(90.0),
  )

  curves = draw([eastward(0.0), eastward(10.0), stranger], Options { strength: 1.0 }).curves
  expect curves[2].points == [stranger.from, stranger.to]
}

test "a score of exactly min_score is enough" {
  strokes = [eastward(0.0), eastward(100.0)]
  expect draw(strokes, Options { min_score: 0.5 }).curves[0].points.size > 2
  expect draw(strokes, Options { min_score: 0.501 }).curves[0].points.size == 2
}

test "the units of length and weight don't matter" {
  unit = each(1e-90, 1e-3, 1e90)
  strokes = [eastward(0.0, 3.0), eastward(10.0), Stroke { from: at(5.0, 20.0), to: at(90.0, 9.0) }]
  scaled =
    strokes.map(s => Stroke { from: s.from * unit, to: s.to * unit, weight: s.weight * unit })
  curves = draw(scaled).curves
  for i, curve in draw(strokes).curves {
    for k, point in curve.points { expect (curves[i].points[k] / unit - point).length() < 1e-6 }
  }
}

test "a link bends as far as its detour limit allows" {
  curves = draw([eastward(0.0), eastward(20.0)], Options { strength: 1.0, max_detour: 1.01 }).curves
  for curve in curves { expect 100.9 < curve.length() <= 101.0 }
}

test "a crowd that's too large to use every partner still gathers into one bundle" {
  drawing = draw(List.filled_by(120, i => eastward(F64(i) / 10.0)))
  expect drawing.bundles.map(links => links.size) == [120]
  for curve in drawing.curves { expect height_at_middle(curve).is_near(5.95, 0.3) }
}

test "links that are half their length apart don't gather, even at full strength" {
  curves = draw([eastward(0.0), eastward(50.0)], Options { strength: 1.0 }).curves
  expect height_at_middle(curves[1]) - height_at_middle(curves[0]) > 40.0
}

test "links gather after they've turned back to get around a wall" {
  strokes = [eastward(0.0), Stroke { from: at(0.0, 0.0), to: at(100.0, 10.0) }]
  curves = draw(strokes, Options {}, bent_wall(at(8.0, -1.0), 2.4)).curves
  expect height_at_middle(curves[0]).is_near(height_at_middle(curves[1]), 0.01)
}

test "links from one point gather beyond a wall of any slant, whichever way they run" (seed: Int) {
  var rng = random.new(seed)
  wall = bent_wall(at(5.0 + rng.float() * 7.0, -1.0), (0.1 + 0.8 * rng.float()) * pi)
  strokes = [0.0, rng.float() * 15.0].map(y => {
    (west, east) = (at(0.0, 0.0), at(100.0, y))
    if rng.below(4) == 0 {
      Stroke { from: east, to: west }
    } else {
      Stroke { from: west, to: east }
    }
  })

  curves = draw(strokes, Options { max_detour: 3.0 }, wall).curves
  expect height_at_middle(curves[0]).is_near(height_at_middle(curves[1]), 0.1)
}
