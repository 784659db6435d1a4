// Tries the rules in NOTES.md on generated networks.

import bundling { Circle, Drawing, Link, Options, Point, bundle }
import math { pi }
import random
import ./audit { Network }
import ./helpers { at, bent_wall, crowd_of, hub_network, network_of, pick }

test "every drawing keeps the rules" (seed: Int) {
  network = network_of(seed)
  drawing = network.draw()
  expect audit.check(network, drawing) succeeds
  expect drawing.ink.saved() <= 1.0 and drawing.ink.saved().is_finite()
}

// A few links share their ends, or nearly do. The walls across their way slant forward or back, so
// that some routes turn by far more than a right angle.
fn maze_of(seed: Int) -> Network {
  var rng = random.new(seed), circles = List<Circle>()
  for _ in 0..rng.between(1, 2) {
    middle = at(pick(edit rng, [8.0, 50.0, 92.0]), 2.0)
    circles.append(bent_wall(middle, (0.1 + 0.8 * rng.float()) * pi))
  }

  points = List.filled_by(4, i => at(100.0 * F64(i % 2), rng.float() * 4.0))
  links = List.filled_by(rng.between(2, 4), _ => {
    (west, east) = (2 * rng.below(2), 2 * rng.below(2) + 1)
    if rng.below(3) == 0 { Link { from: east, to: west } } else { Link { from: west, to: east } }
  })

  options = Options {
    strength: pick(edit rng, [0.0, 0.6]),
    max_detour: 3.0,
    lane_gap: pick(edit rng, [0.0, 2.0]),
  }

  Network { points, links, circles, options }
}

test "links that wind among walls keep the rules" (seed: Int) {
  network = maze_of(seed)
  expect audit.check(network, network.draw()) succeeds
}

// Every point is in a lake, at any depth from its center to its rim. Lakes often overlap, so a
// point may be in several, and both ends of a link may be in one.
fn shores_of(seed: Int) -> Network {
  var rng = random.new(seed)
  circles = List.filled_by(rng.between(1, 5), _ => Circle {
    center: at(rng.float() * 150.0, rng.float() * 50.0),
    radius: 5.0 + rng.float() * 35.0,
  })

  points = List.filled_by(6, _ => {
    lake = circles[rng.below(circles.size)]
    fraction = pick(edit rng, [0.0, 0.009, 0.011, 0.3, 0.7, 0.7, 0.99, 0.999998, 0.9999995, 1.0])
    angle = rng.float() * 2.0 * pi
    lake.center + at(angle.cos(), angle.sin()) * (lake.radius * fraction)
  })

  links = List.filled_by(8, _ => Link {
    from: rng.below(6),
    to: rng.below(6),
    weight: pick(edit rng, [1.0, 1.0, 50.0]),
  })

  options = Options {
    strength: pick(edit rng, [0.0, 0.6, 1.0]),
    max_detour: pick(edit rng, [1.05, 1.5, 3.0]),
    min_score: pick(edit rng, [0.3, 0.6]),
    lane_gap: pick(edit rng, [0.0, 4.0]),
  }

  Network { points, links, circles, options }
}

test "links that end inside circles keep the rules" (seed: Int) {
  network = shores_of(seed)
  expect audit.check(network, network.draw()) succeeds
}

// The links fan out from one place or lie in a row, so a light one can be led away bit by bit: by
// a partner that it only meets at one end, or by one that's itself on the move.
test "links of very different weights keep the rules at any strength" (seed: Int) {
  var rng = random.new(seed)
  spread = pick(edit rng, [0.0, 40.0])
  points = List.filled_by(10, i => {
    if i % 2 == 0 { at(0.0, rng.float() * spread) } else { at(100.0, rng.float() * 40.0) }
  })

  links = List.filled_by(rng.between(2, 5), i => Link {
    from: 2 * i,
    to: 2 * i + 1,
    weight: pick(edit rng, [0.0, 0.0, 1e-30, 1.0, 1e6, 1e100]),
  })

  options = Options { strength: pick(edit rng, [0.001, 0.03, 0.1, 0.2, 0.3]) }
  network = Network { points, links, options }
  expect audit.check(network, network.draw()) succeeds
}

test "a network in which every link is given twice keeps the rules" (seed: Int) {
  set_time_limit(120s)
  var rng = random.new(seed)
  base = hub_network(seed, 2, 20)
  again = base.links.map(link => {
    if rng.below(2) == 0 { link } else { Link { from: link.to, to: link.from } }
  })

  options = Options {
    strength: pick(edit rng, [0.0, 0.1, 0.6]),
    lane_gap: pick(edit rng, [0.0, 3.0]),
  }

  network = Network { ..base, links: base.links + again, options }
  expect audit.check(network, network.draw()) succeeds
}

test "a crowd whose partners are sampled keeps the rules" {
  set_time_limit(120s)
  network = crowd_of(each(0..4))
  drawing = network.draw()
  expect audit.check(network, drawing) succeeds

  // Blocked links attract none, so this makes sure that enough are left to need a sample.
  free = List.filled_by(network.links.size, i => i).filter(i => not drawing.curves[i].is_blocked)
  expect free.any(
    a => free.count(b => bundling.score(network.ends(a), network.ends(b)) >= 0.6) > 100
  )
}

fn wild_number(edit rng: random.Rng) -> F64 {
  pick(edit rng, [0.0, 5e-324, 1e-160, 1e-100, 1e-8, 1.0, 1.0, 1.0, 1e16, 1e100]) * rng.float()
}

fn wild_point(edit rng: random.Rng) -> Point {
  at(wild_number(edit rng), wild_number(edit rng)) * pick(edit rng, [1.0, -1.0])
}

fn wild_drawing(seed: Int) -> Drawing {
  var rng = random.new(seed)
  points = List.filled_by(6, _ => wild_point(edit rng))
  links = List.filled_by(8, _ => Link {
    from: rng.below(6),
    to: rng.below(6),
    weight: wild_number(edit rng),
  })

  circles =
    List.filled_by(4, _ => Circle { center: wild_point(edit rng), radius: wild_number(edit rng) })
  options = Options {
    strength: rng.float(),
    max_detour: 1.0 + wild_number(edit rng),
    min_score: 0.1,
    lane_gap: wild_number(edit rng),
  }

  bundle(points, links, circles, options)
}

fn are_blocked_links_left_alone(drawing: Drawing) -> Bool {
  drawing.curves.all(
    curve => not curve.is_blocked or (curve.points.size == 2 and curve.bundle is none)
  )
}

test "sizes that are wildly apart in one network still give finite curves" (seed: Int) {
  drawing = wild_drawing(seed)
  expect are_blocked_links_left_alone(drawing)
  expect drawing.curves.all(curve => curve.points.all(point => point.is_finite()))
  expect drawing.ink.saved().is_finite()
}

test "a network whose links were once bundled for under a third of the way" {
  network = network_of(65667074)
  expect audit.check(network, network.draw()) succeeds
}

test "a network in which rounding once left a blocked link bent or bundled" {
  expect are_blocked_links_left_alone(wild_drawing(1379016495259))
}
