// Tries the rules in NOTES.md and README.md on generated networks.

import bundling { Drawing, Link, Options }
import random
import ./audit { Network }
import ./helpers {
  at, two_town_crowd, hub_network, maze_of, coarse_network, pick, shores_of, wild_network,
}

test "every drawing keeps the rules" (seed: Int) {
  network = coarse_network(seed)
  drawing = network.draw()
  expect audit.check(network, drawing) succeeds
  expect drawing.ink.saved() <= 1.0 and drawing.ink.saved().is_finite()
}

test "links that wind among walls keep the rules" (seed: Int) {
  network = maze_of(seed)
  expect audit.check(network, network.draw()) succeeds
}

test "links that end inside circles keep the rules" (seed: Int) {
  network = shores_of(seed)
  expect audit.check(network, network.draw()) succeeds
}

// The links fan out from one place or lie in a row, so a light one can be led away bit by bit: by
// a partner that it only meets at one end, or by one that's itself on the move.
test "links of very different weights keep the rules at any strength" (seed: Int) {
  var rng = random.new(seed)
  spread = pick(edit rng, [0.0, 40.0])
  points = List.filled_by(10, i => {
    if i % 2 == 0 { at(0.0, rng.float() * spread) } else { at(100.0, rng.float() * 40.0) }
  })

  links = List.filled_by(rng.between(2, 5), i => Link {
    from: 2 * i,
    to: 2 * i + 1,
    weight: pick(edit rng, [0.0, 0.0, 1e-30, 1.0, 1e6, 1e100]),
  })

  options = Options { strength: pick(edit rng, [0.001, 0.03, 0.1, 0.2, 0.3]) }
  network = Network { points, links, options }
  expect audit.check(network, network.draw()) succeeds
}

test "a network in which every link is given twice keeps the rules" (seed: Int) {
  set_time_limit(120s)
  var rng = random.new(seed)
  base = hub_network(seed, 2, 20)
  again = base.links.map(link => {
    if rng.below(2) == 0 { link } else { Link { from: link.to, to: link.from } }
  })

  options = Options {
    strength: pick(edit rng, [0.0, 0.1, 0.6]),
    lane_gap: pick(edit rng, [0.0, 3.0]),
  }

  network = Network { ..base, links: base.links + again, options }
  expect audit.check(network, network.draw()) succeeds
}

test "a crowd whose partners are sampled keeps the rules" {
  set_time_limit(120s)
  network = two_town_crowd(each(0..4))
  drawing = network.draw()
  expect audit.check(network, drawing) succeeds

  // Blocked links attract none, so this makes sure that enough are left to need a sample.
  free = List.filled_by(network.links.size, i => i).filter(i => not drawing.curves[i].is_blocked)
  expect free.any(
    a => free.count(b => bundling.score(network.ends(a), network.ends(b)) >= 0.6) > 100
  )
}

fn are_blocked_links_left_alone(drawing: Drawing) -> Bool {
  drawing.curves.all(
    curve => not curve.is_blocked or (curve.points.size == 2 and curve.bundle is none)
  )
}

test "sizes that are wildly apart in one network still give finite curves" (seed: Int) {
  drawing = wild_network(seed).draw()
  expect are_blocked_links_left_alone(drawing)
  expect drawing.curves.all(curve => curve.points.all(point => point.is_finite()))
  expect drawing.ink.saved().is_finite()
}

test "a network whose links were once bundled for under a third of the way keeps the rules" {
  network = coarse_network(65667074)
  expect audit.check(network, network.draw()) succeeds
}

test "a blocked link that rounding once left bent or bundled is straight, and in no bundle" {
  expect are_blocked_links_left_alone(wild_network(1379016495259).draw())
}
