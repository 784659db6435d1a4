import bundling { Circle, Curve, Link, Options, Point }
import random
import ./audit { Network, arc_allowance, plain_way_around }
import ./helpers {
  Stroke, at, draw, eastward, height_at_middle, lattice_of, maze_of, coarse_network,
  network_of_strokes, ringed_grid, shores_of, westward,
}

test "a lone link goes around a circle, even at no strength" {
  circle = Circle { center: at(50.0, -1.0), radius: 10.0 }
  curve = draw([eastward(0.0)], Options { strength: each(0.0, 1.0) }, [circle]).curves[0]
  expect not curve.is_blocked
  expect height_at_middle(curve).is_near(9.0, 0.05)
}

test "links that would meet inside a circle meet beside it" {
  circle = Circle { center: at(50.0, 4.0), radius: 3.0 }
  curves = draw([eastward(0.0), eastward(10.0)], Options {}, [circle]).curves
  for curve in curves { expect height_at_middle(curve).is_near(7.0, 0.05) }
}

test "a link that can't get around within its limit is straight and blocked, and attracts none" {
  circle = Circle { center: at(50.0, -10.0), radius: 19.0 }
  curves = draw([eastward(0.0), eastward(10.0)], Options { max_detour: 1.01 }, [circle]).curves
  expect curves.map(curve => (curve.is_blocked, curve.points.size)) == [(true, 2), (false, 2)]
}

// The 1e-6 is the depth that's allowed for rounding.
fn keeps_away(curve: Curve, center: Point, distance: F64) -> Bool {
  not audit.comes_within(curve.points, center, distance * (1.0 - 1e-6))
}

test "a link that starts just inside a circle goes around the rest of it, or is blocked" {
  lake = Circle { center: at(40.0, 0.0), radius: 40.0 }
  (shore, town) = (at(1.0, 0.0), at(200.0, 0.0))
  stroke = each(Stroke { from: shore, to: town }, Stroke { from: town, to: shore })
  curve = draw([stroke], Options {}, [lake]).curves[0]
  expect not curve.is_blocked and keeps_away(curve, lake.center, 39.0)
  expect 226.0 < curve.length() < 227.0

  blocked = draw([stroke], Options { max_detour: 1.1 }, [lake]).curves[0]
  expect blocked.is_blocked and blocked.points == [stroke.from, stroke.to]
}

test "a link with both ends in a circle goes around its middle, or is blocked" {
  lake = Circle { center: at(0.0, 0.0), radius: 40.0 }
  stroke = Stroke { from: at(-30.0, 0.0), to: at(30.0, 0.0) }
  blocked = draw([stroke], Options {}, [lake]).curves[0]
  expect blocked.is_blocked and blocked.points == [stroke.from, stroke.to]

  curve = draw([stroke], Options { max_detour: 1.6 }, [lake]).curves[0]
  expect not curve.is_blocked and keeps_away(curve, lake.center, 30.0)
  expect 94.2 < curve.length() < 94.7
}

fn is_left_alone(stroke: Stroke, circles: [Circle]) -> Bool {
  curve = draw([stroke], Options {}, circles).curves[0]
  not curve.is_blocked and curve.points == [stroke.from, stroke.to]
}

test "a link that leads out of a circle stays straight" {
  stroke = Stroke { from: at(30.0, 0.0), to: at(200.0, 0.0) }
  expect is_left_alone(stroke, [Circle { center: at(0.0, 0.0), radius: 40.0 }])
}

test "a ring doesn't apply to a link that ends within a hundredth of its radius from its center" {
  rings = [0.0, 99.95].map(x => Circle { center: at(x, 0.0), radius: 10.0 })
  expect is_left_alone(eastward(0.0), rings)
  expect is_left_alone(eastward(0.0), [Circle { center: at(0.1, 0.0), radius: 10.0 }])
  expect not is_left_alone(eastward(0.0), [Circle { center: at(0.1001, 0.0), radius: 10.0 }])
}

test "neither attraction nor lanes take a link deeper into a circle than its start" {
  lake = Circle { center: at(18.0, 18.0), radius: 26.0 }
  options = Options { strength: 1.0, lane_gap: each(0.0, 4.0) }
  curves = draw([eastward(0.0), eastward(22.0, 50.0)], options, [lake]).curves
  expect curves.all(curve => not curve.is_blocked)
  expect keeps_away(curves[0], lake.center, 18.0.hypot(18.0))
  expect keeps_away(curves[1], lake.center, 18.0.hypot(4.0))
}

// A generated case. The step out to the lake's rim went into the pond, which had shrunk to the end.
test "a link that starts a hair inside one circle, and well inside another, isn't blocked" {
  stroke = Stroke { from: at(19.9, 42.2), to: at(33.7, 4.0) }
  center = at(48.0, 33.9)
  lake = Circle { center, radius: audit.gap(center, stroke.from) / 0.9999995 }
  pond = Circle { center: at(15.8, 46.7), radius: 32.0 }
  expect not draw([stroke], Options {}, [lake, pond]).curves[0].is_blocked
}

test "a link is shut in by rings that overlap around its start, and gets out between smaller ones" {
  (start, end) = (at(0.0, 0.0), at(100.0, 30.0))
  points = [start, at(10.0, 0.0), at(0.0, 10.0), at(-10.0, 0.0), at(0.0, -10.0), end]
  curves = [8.0, 4.9].map(radius => {
    rings = points.map(center => Circle { center, radius })
    draw([Stroke { from: start, to: end }], Options { max_detour: 100.0 }, rings).curves[0]
  })

  expect curves[0].is_blocked and curves[0].points == [start, end]
  expect not curves[1].is_blocked and 104.6 < curves[1].length() < 104.7
}

fn is_blocked(circles: [Circle], max_detour: F64) -> Bool {
  draw([eastward(0.0)], Options { max_detour }, circles).curves[0].is_blocked
}

test "a circle blocks a link just when two tangents and an arc would be over its limit" {
  radius = each(10.0, 25.0, 40.0, 50.0)
  circles = [Circle { center: at(50.0, 0.0), radius }]
  detour = ((2500.0 - radius * radius).sqrt() + radius * (radius / 50.0).asin()) / 50.0
  expect not is_blocked(circles, detour * arc_allowance)
  expect is_blocked(circles, detour * 0.9999)
}

test "a link goes around a wall of any length, if its limit allows" {
  half = each(1, 4, 30)
  wall = List.filled_by(2 * half + 1, i => Circle {
    center: at(50.0, 60.0 * F64(i - half)),
    radius: 40.0,
  })

  reach = 60.0 * F64(half) + 40.0
  expect not is_blocked(wall, (2.0 * reach + 100.0) / 100.0)
  expect is_blocked(wall, 2.0 * reach.hypot(50.0) / 100.0)
}

test "a link isn't blocked if its limit just allows the way that a plain search finds" (seed: Int) {
  var rng = random.new(seed)
  (from, to) = (at(0.0, 0.0), at(100.0, 0.0))
  circles = List.filled_by(rng.between(1, 14), _ => Circle {
    center: at(rng.float() * 160.0 - 30.0, rng.float() * 160.0 - 80.0),
    radius: rng.float() * 45.0,
  })

  obstacles = audit.obstacles_of(from, to, circles)
  length = plain_way_around(from, to, obstacles, 1e6) else return
  expect not is_blocked(circles, length * arc_allowance / 100.0)
}

// Without this, a plain search that never found a way would agree with every blocked link.
test "the plain search finds the way around a circle, and none out of a ring" {
  (from, to) = (at(0.0, 0.0), at(100.0, 0.0))
  circle = Circle { center: at(50.0, 0.0), radius: 25.0 }
  expect plain_way_around(from, to, [circle], 200.0) is some(length) and 112.7 < length < 114.5
  expect plain_way_around(from, to, [circle], 112.7) is none

  ring = [at(4.0, 0.0), at(-4.0, 0.0), at(0.0, 4.0), at(0.0, -4.0)].map(center => Circle {
    center,
    radius: 3.0,
  })

  expect plain_way_around(from, to, ring, 1e6) is none
}

test "a link and its reverse pass on the same side of a circle that's centered on their line" {
  strokes = [eastward(0.0), westward(0.0)]
  circles = [Circle { center: at(50.0, 0.0), radius: 20.0 }]
  drawing = draw(strokes, Options {}, circles)
  expect height_at_middle(drawing.curves[0]).is_near(height_at_middle(drawing.curves[1]), 0.01)
  expect drawing.bundles == [[0, 1]]
  expect drawing.ink.saved().is_near(-0.08, 0.01)

  // Lanes narrow to half their gap beside a circle.
  heights = draw(strokes, Options { lane_gap: 4.0 }, circles).curves.map(height_at_middle)
  expect heights[0] * heights[1] > 0.0
  expect (heights[0] - heights[1]).abs().is_near(2.0, 0.1)
}

// Each link comes again after all the others, the other way.
fn with_reverses(network: Network) -> Network {
  reverses = network.links.map(link => Link { ..link, from: link.to, to: link.from })
  Network { ..network, links: network.links + reverses }
}

fn expect_reverses_to_run_alike(network: Network) {
  curves = with_reverses(network).draw().curves
  for link, there in curves[..network.links.size] {
    back = curves[network.links.size + link]
    expect there.is_blocked == back.is_blocked
    rounding = 1e-7 * there.length()
    expect there.points.size == back.points.size
    for k, point in back.points.reversed() { expect audit.gap(point, there.points[k]) <= rounding }
  }
}

test "on a grid of ringed points, each link takes its reverse's way" {
  set_time_limit(120s)
  grid = ringed_grid(500)
  links = grid.links.filter(link => link.from != link.to)
  expect links.size == 494
  expect_reverses_to_run_alike(Network { ..grid, links, options: Options { strength: 0.0 } })
}

test "any link's way around circles is its reverse's way backward" (seed: Int) {
  network = each(lattice_of(seed), coarse_network(seed), maze_of(seed), shores_of(seed))
  options = Options { strength: 0.0, max_detour: network.options.max_detour }
  expect_reverses_to_run_alike(Network { ..network, options })
}

// A generated case. This line dips into the circle by just the depth that's allowed for rounding.
test "a line that only just clears a circle does so both ways" {
  (a, b) =
    (at(-11.068466216645309, 28.152711925191465), at(-18.469828278594957, 25.116293043034972))
  circle = Circle { center: at(-15.52825120905463, 28.484841149260344), radius: 2.0 }
  network = network_of_strokes([Stroke { from: a, to: b }], Options { strength: 0.0 }, [circle])
  expect not with_reverses(network).draw().curves.any(curve => curve.is_blocked)
  expect_reverses_to_run_alike(network)
}
