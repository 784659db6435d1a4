import bundling { Drawing, Link, Options }
import random
import ./audit { Network }
import ./helpers { at, coarse_network, lattice_of, pick, shores_of, two_town_crowd, wild_network }
import ./networks { weave }

fn are_drawn_as_one(drawing: Drawing, a: Int, b: Int) -> Bool {
  drawing.curves[a] == drawing.curves[b] and drawing.curves[a].bundle is not none
}

test "in a crowd that's listed twice, each link is drawn and bundled with its copy" {
  set_time_limit(120s)
  once = weave(110)
  drawing = Network { ..once, links: once.links + once.links }.draw()
  for link in 0..110 { expect are_drawn_as_one(drawing, link, link + 110) }
  expect drawing.ink.saved() >= 0.7
}

test "the one link of a crowd that has a copy is drawn and bundled with it" {
  set_time_limit(120s)
  once = weave(250)
  drawing = Network { ..once, links: once.links + [once.links[122]] }.draw()
  expect are_drawn_as_one(drawing, 122, 250)
}

// Half of the links come again, between points of their own in which each 0 is -0.
fn expect_copies_as_one(base: Network, seed: Int) {
  var rng = random.new(seed)
  twins = base.points.map(point => -(at(0.0, 0.0) - point))
  again = base.links.filter(_ => rng.below(2) == 0).map(link => Link {
    ..link,
    from: link.from + base.points.size,
    to: link.to + base.points.size,
  })

  tolerance = pick(edit rng, [0.0, 0.5])
  network = Network {
    points: base.points + twins,
    links: base.links + again,
    circles: base.circles,
    options: Options { ..base.options, tolerance },
  }

  drawing = network.draw()
  for link in 0..network.links.size { expect audit.check_copies(network, drawing, link) succeeds }
}

test "copies are drawn as one in any small network" (seed: Int) {
  base = each(coarse_network(seed), lattice_of(seed), shores_of(seed), wild_network(seed))
  expect_copies_as_one(base, seed)
}

test "copies are drawn as one in crowds whose partners are sampled" {
  set_time_limit(120s)
  seed = each(0..5)
  expect_copies_as_one(if seed == 0 { weave(200) } else { two_town_crowd(seed) }, seed)
}

test "copies are drawn as one if they're barely longer than their coordinates' rounding" (
  seed: Int,
) {
  var rng = random.new(seed)
  origin = pick(edit rng, [1e14, 1e15, 1e16])
  points = List.filled_by(6, _ => at(origin + rng.float() * 20.0, origin + rng.float() * 20.0))
  links = List.filled_by(6, _ => Link { from: rng.below(6), to: rng.below(6) })
  options = Options { strength: pick(edit rng, [0.0, 0.6]), lane_gap: pick(edit rng, [0.0, 4.0]) }
  expect_copies_as_one(Network { points, links, options }, seed)
}
