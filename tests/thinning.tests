// Tries thinning on small networks, whose lines are known.

import bundling { Circle, Drawing, FlowMap, Options }
import ./audit { Network, comes_within }
import ./flow_audit { map_in, path_of }
import ./helpers { Stroke, at, draw, eastward, network_of_strokes, westward }
import ./networks { weave }
import ./thinning_audit { with_tolerance }

// Every drawing that's thinned here is audited too.
fn thinned(strokes: [Stroke], options: Options, circles: [Circle] = []) -> Drawing {
  network = network_of_strokes(strokes, options, circles)
  drawing = network.draw()
  expect thinning_audit.check(network, drawing, with_tolerance(network, 0.0).draw()) succeeds
  drawing
}

fn sizes_in(drawing: Drawing) -> List<Int> { drawing.curves.map(curve => curve.points.size) }

fn copies_and_a_loop() -> List<Stroke> {
  [eastward(0.0), eastward(0.0), Stroke { from: at(7.0, 7.0), to: at(7.0, 7.0) }]
}

fn pair() -> List<Stroke> { [eastward(0.0, 3.0), eastward(10.0, 2.0)] }

test "straight copies and a loop are just their ends, and the copies are still a bundle" {
  drawing = thinned(copies_and_a_loop(), Options { tolerance: 0.01 })
  expect sizes_in(drawing) == [2, 2, 2] and drawing.bundles == [[0, 1]]
}

test "at tolerance 0, which is the default, even a straight run keeps its points" {
  expect sizes_in(draw(pair())) == [33, 33]
  expect draw(pair(), Options { tolerance: each(0.0, -0.0) }) == draw(pair())
  expect sizes_in(draw([eastward(0.0), eastward(0.0), eastward(1.0)])) == [33, 33, 33]
}

test "a small tolerance leaves a few points, and the curves still meet" {
  for curve in thinned(pair(), Options { tolerance: 0.25 }).curves {
    expect 4 <= curve.points.size <= 12 and comes_within(curve.points, at(50.0, 3.65), 0.26)
  }
}

test "a curve that bends by less than the tolerance is just its ends" {
  sizes = sizes_in(thinned(pair(), Options { tolerance: 5.0 }))
  expect sizes[0] == 2 and 3 <= sizes[1] <= 5

  drawing = thinned(pair(), Options { tolerance: each(20.0, 1e100) })
  expect sizes_in(drawing) == [2, 2] and drawing.curves.all(curve => curve.length() == 100.0)
}

test "curves that are thinned until they part are still a bundle, and save the same ink" {
  drawing = thinned(pair(), Options { tolerance: each(5.0, 20.0, 1e100) })
  expect drawing.bundles == [[0, 1]]
  expect drawing.ink == draw(pair()).ink and drawing.ink.saved().is_near(0.35, 0.01)
}

test "a link of no weight repeats points at its partner's ends, and a small tolerance drops them" {
  short = Stroke { from: at(15.0, 5.0), to: at(85.0, 5.0) }
  strokes = [eastward(0.0, 0.0), short]
  full = draw(strokes).curves
  expect full[0].points.size == 33 and full[0].points.chunks_by(point => point).size < 33
  expect full[1].points == [short.from, short.to]

  curves = thinned(strokes, Options { tolerance: 0.001 }).curves
  expect curves[0].points == [at(0.0, 0.0), short.from, short.to, at(100.0, 0.0)]
  expect curves[1].points == [short.from, short.to]
}

test "thinned lanes stay apart" {
  drawing = thinned([eastward(0.0), westward(0.0)], Options { lane_gap: 4.0, tolerance: 0.1 })
  expect sizes_in(drawing).all(size => size <= 12)
  expect comes_within(drawing.curves[0].points, at(50.0, -2.0), 0.11)
  expect comes_within(drawing.curves[1].points, at(50.0, 2.0), 0.11)
}

test "a curve still goes around a circle at any tolerance, and is thinned elsewhere" {
  circle = Circle { center: at(50.0, 1.0), radius: 4.0 }
  drawing = thinned(pair(), Options { tolerance: each(5.0, 1e100) }, [circle])
  expect not drawing.curves.any(curve => comes_within(curve.points, circle.center, 3.99999))
  expect 3 <= sizes_in(drawing)[0] <= 5
}

test "a ring around a link's own end keeps none of its points" {
  ring = Circle { center: at(0.0, 0.0), radius: 8.0 }
  expect sizes_in(thinned(pair(), Options { tolerance: 20.0 }, [ring])) == [2, 2]
}

fn points_in(map: FlowMap) -> Int { map.stretches.sum(stretch => stretch.points.size) }

test "straight copies share one stretch of two points" {
  map = map_in(thinned(copies_and_a_loop(), Options { merge_distance: 2.0, tolerance: 0.01 }))
  expect map.stretches.map(stretch => (stretch.points.size, stretch.forward + stretch.backward))
    == [(2, 2.0)]
}

test "a trunk and its four branches lose over half of their points" {
  map = map_in(thinned(pair(), Options { merge_distance: 2.0, tolerance: 0.25 }))
  expect map.stretches.size == 5 and points_in(map) <= 20
  expect map.stretches[map.ways[0][1].stretch].points.size == 2
  expect points_in(map_in(draw(pair(), Options { merge_distance: 2.0 }))) == 47
}

// The heavier link starts at the circle's center, so the circle doesn't apply to it.
test "a stretch keeps out of a circle that only one of its links has to" {
  inner = Stroke { from: at(0.0, 0.0), to: at(100.0, 0.0), weight: 3.0 }
  outer = Stroke { from: at(-20.0, 0.0), to: at(100.0, 0.0) }
  circle = Circle { center: at(0.0, 0.0), radius: 10.0 }
  options = Options { merge_distance: 4.0, tolerance: 1e100 }
  map = map_in(thinned([inner, outer, Stroke { ..outer, from: at(-20.0, 2.0) }], options, [circle]))
  expect not comes_within(path_of(map, each(1, 2)), circle.center, 9.9999)
  expect map.ways[0].all(step => map.stretches[step.stretch].points.size == 2)
}

test "a thousand links lose four points in ten, and keep their bundles, ink and traffic" {
  set_time_limit(120s)
  network = Network { ..weave(), options: Options { merge_distance: 4.0, tolerance: 2.0 } }
  (drawing, full) = (network.draw(), with_tolerance(network, 0.0).draw())
  expect sizes_in(full).sum() == 33_000 and sizes_in(drawing).sum() <= 20_000
  expect thinning_audit.check(network, drawing, full) succeeds
}
