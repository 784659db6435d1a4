// Tries the flow map's rules on generated networks.

import bundling { Circle, Drawing, FlowMap, Link, Options, Point }
import random
import ./audit { Network, comes_within, gap, length_of }
import ./flow_audit { crossing, east_and_west, map_in, path_of }
import ./helpers {
  Stroke, at, coarse_network, hub_network, inserted, maze_of, network_of_strokes, pick, shores_of,
  shuffled, two_town_crowd, wild_network,
}
import ./networks { weave }
import ./thinning_audit { with_tolerance }

fn merged(network: Network, merge_distance: F64) -> Network {
  Network { ..network, options: Options { ..network.options, merge_distance } }
}

// Most of the merge distances are in proportion to the network, and the rest are the extremes.
fn merged_at_random(network: Network, seed: Int) -> Network {
  var rng = random.new(seed +% 1)
  size = network.points.map(point => gap(point, network.points[0])).max() else 0.0
  fitting = size * pick(edit rng, [1e-9, 0.001, 0.005, 0.02, 0.02, 0.05, 0.2])
  merged(
    network,
    if fitting > 0.0 and rng.below(8) > 0 { fitting } else { pick(edit rng, [5e-324, 1e100]) },
  )
}

fn expect_sound_map(network: Network) { expect flow_audit.check(network, network.draw()) succeeds }

test "every flow map keeps the rules" (seed: Int) {
  expect_sound_map(merged_at_random(coarse_network(seed), seed))
}

test "a flow map keeps the rules if its links wind among walls, or end inside circles" (seed: Int) {
  expect_sound_map(merged_at_random(maze_of(seed), seed))
  expect_sound_map(merged_at_random(shores_of(seed), seed))
}

test "a flow map keeps the rules if its links are at their detour limits" (seed: Int) {
  var rng = random.new(seed)
  options = Options { max_detour: pick(edit rng, [1.0001, 1.003, 1.02]) }
  expect_sound_map(merged_at_random(Network { ..hub_network(seed, 2, 12), options }, seed))
}

// The audit's own measures are too rough to judge the rest of the rules here.
test "sizes that are wildly apart still give unbroken ways" (seed: Int) {
  network = merged_at_random(wild_network(seed), seed)
  map = map_in(network.draw())
  for link in 0..network.links.size {
    (from, to) = network.ends(link)
    path = path_of(map, link)
    expect if from == to { path.is_empty() } else { path.first() == from and path.last() == to }
    expect path.all(point => point.is_finite())
  }
}

test "a flow map keeps the rules where a bridge once cut a corner of its curve" {
  seed = each(101012, 201198, 209039, 304824)
  expect_sound_map(merged_at_random(coarse_network(seed), seed))
}

test "a flow map keeps the rules where a curve doubles back through a point" {
  expect_sound_map(merged_at_random(coarse_network(311023), 311023))
  expect_sound_map(merged_at_random(shores_of(1506), 1506))
}

test "a link whose way is pushed over its limit by rounding runs alone, and the rest still share" {
  network = merged_at_random(coarse_network(8150), 8150)
  expect_sound_map(network)
  expect map_in(network.draw()).stretches.any(stretch => stretch.links.size > 1)
}

test "links that have the same curve take the same way" {
  seed = each(121, 2487, 2803, 4012, 4122, 6585)
  network = merged_at_random(each(coarse_network(seed), shores_of(seed)), seed)
  drawing = network.draw()
  ways = map_in(drawing).ways
  for a, first in drawing.curves {
    for b, second in drawing.curves {
      if first.points == second.points and not first.is_blocked { expect ways[a] == ways[b] }
    }
  }
}

test "a crowd's flow map keeps the rules" {
  set_time_limit(120s)
  expect_sound_map(merged(two_town_crowd(each(0..4)), each(0.01, 1.0, 1e100)))
}

test "asking for a flow map changes nothing else" (seed: Int) {
  network = coarse_network(seed)
  expect Drawing { ..merged_at_random(network, seed).draw(), flow_map: none } == network.draw()
}

// Returns places along a path that are `spacing` apart.
fn places_along(path: [Point], spacing: F64) -> List<Point> {
  var places = List<Point>(), ahead = 0.0
  for k in 1..path.size {
    length = gap(path[k - 1], path[k])
    while ahead < length {
      places.push(path[k - 1].mix(path[k], ahead / length))
      ahead += spacing
    }

    ahead -= length
  }

  places
}

// Two links that run either way, and may be drawn together, cross, or pass the same circles.
fn pair_of(seed: Int) -> Network {
  var rng = random.new(seed)
  spread = pick(edit rng, [0.5, 3.0, 15.0])
  strokes = List.filled_by(2, _ => {
    west = at(rng.float() * 10.0, rng.float() * spread)
    east = at(100.0 + rng.float() * 10.0, rng.float() * spread)
    if rng.below(2) == 0 {
      Stroke { from: west, to: east }
    } else {
      Stroke { from: east, to: west }
    }
  })

  circles = List.filled_by(rng.below(3), _ => Circle {
    center: at(30.0 + rng.float() * 50.0, rng.float() * spread),
    radius: rng.float() * 10.0,
  })

  options = Options {
    strength: pick(edit rng, [0.0, 0.1, 0.6]),
    max_detour: 3.0,
    merge_distance: 0.1 * 100.0.pow(rng.float()),
  }

  network_of_strokes(strokes, options, circles)
}

test "two curves share wherever they stay within half the merge distance for ten times it" (
  seed: Int,
) {
  network = pair_of(seed)
  drawing = network.draw()
  expect flow_audit.check(network, drawing) succeeds

  distance = network.options.merge_distance
  trunks = map_in(drawing).stretches.filter(stretch => stretch.links.size == 2)
  places = places_along(drawing.curves[0].points, distance / 4.0)
  are_close = places.map(place => comes_within(drawing.curves[1].points, place, distance / 2.0))
  for k in 20..places.size - 20 {
    if are_close[k - 20..k + 21].has(false) { continue }
    expect trunks.any(trunk => comes_within(trunk.points, places[k], distance))
  }
}

test "straight links that cross at 20 degrees or more share at no merge distance" {
  rise = 50.0 * (each(20.0, 30.0, 60.0, 90.0) / 2.0).to_radians().tan()
  strokes = [rise, -rise].map(y => Stroke { from: at(0.0, -y), to: at(100.0, y) })
  merge_distance = each(1e-14, 0.01, 2.0, 10.0, 1e100)
  network =
    network_of_strokes(strokes, Options { strength: 0.0, min_score: 1e-300, merge_distance })
  expect map_in(network.draw()).stretches.size == 2
}

fn total_turning(path: [Point]) -> F64 {
  var total = 0.0
  for k in 2..path.size {
    (a, b) = (path[k - 1] - path[k - 2], path[k] - path[k - 1])
    total += a.cross(b).atan2(a.dot(b)).abs()
  }

  total
}

test "a thousand links share a few smooth trunks" {
  set_time_limit(120s)
  network = merged(weave(), 4.0)
  drawing = network.draw()
  expect flow_audit.check(network, drawing) succeeds

  map = map_in(drawing)
  length = map.stretches.sum(stretch => length_of(stretch.points))
  expect length <= 0.06 * drawing.curves.sum(curve => curve.length())

  middle = crossing(map, 500.0).map(east_and_west)
  expect middle.size <= 25 and middle.sum(((east, west)) => east - west) == 1000.0

  turning = List.filled_by(1000, link => total_turning(path_of(map, link))).sum()
  expect turning <= 2.0 * drawing.curves.sum(curve => total_turning(curve.points))
}

test "evenly spaced links make trunks that run from end to end, with no ladders between them" {
  set_time_limit(120s)
  strokes =
    List.filled_by(300, i => Stroke { from: at(0.0, F64(i) / 5.0), to: at(1000.0, F64(i) / 5.0) })
  map = map_in(network_of_strokes(strokes, Options { strength: 0.0, merge_distance: 1.0 }).draw())
  expect crossing(map, 500.0).size <= 60
  expect crossing(map, 100.0) == crossing(map, 900.0)
}

// Each stretch's line and totals, and the ends and weights of the links that it carries.
fn stretch_looks(network: Network, map: FlowMap) -> List<(List<Point>, F64, F64, List<List<F64>>)> {
  map.stretches.map(stretch => {
    links: List<List<F64>> = stretch.links.map(link => {
      (from, to) = network.ends(link)
      [from.x, from.y, to.x, to.y, network.links[link].weight]
    })

    (stretch.points, stretch.forward, stretch.backward, links.sorted_by(link => link))
  })
}

fn expect_same_map_in_any_order(network: Network, seed: Int) {
  other = shuffled(network, seed)
  is_same =
    stretch_looks(network, map_in(network.draw())) == stretch_looks(other, map_in(other.draw()))
  expect is_same
}

test "the order of the links and points changes no stretch or total" (seed: Int) {
  expect_same_map_in_any_order(merged_at_random(coarse_network(seed), seed), seed)
}

test "the order of the links and points changes no thinned stretch or total" (seed: Int) {
  expect_same_map_in_any_order(with_tolerance(merged_at_random(shores_of(seed), seed), 2.0), seed)
}

test "a thousand links around a circle keep the rules, and have the same map in any order" {
  set_time_limit(120s)
  base = weave()
  network = Network {
    points: base.points,
    links: List.filled_by(1000, i => Link { ..base.links[i], weight: F64(1 + i % 7) / 10.0 }),
    circles: [Circle { center: at(500.0, 500.0), radius: 60.0 }],
    options: Options { max_detour: 1.1, merge_distance: 4.0 },
  }

  expect_sound_map(network)
  expect_same_map_in_any_order(network, 1)
}

// Adds a link, and if it's blocked or compatible with no other, compares the other stretches.
fn expect_loner_to_change_nothing(network: Network, from: Point, to: Point) {
  larger = inserted(network, 0, from, to)
  drawing = larger.draw()
  for link in 1..larger.links.size {
    if audit.may_be_partners(larger, 0, link) and not drawing.curves[0].is_blocked { return }
  }

  var map = map_in(drawing)
  map.stretches.retain(stretch => stretch.links != [0])
  is_same = stretch_looks(larger, map) == stretch_looks(network, map_in(network.draw()))
  expect is_same
}

test "a link that's blocked, or compatible with no other, changes no other stretch" (
  seed: Int,
  a: u8,
  b: u8,
) {
  network = merged_at_random(each(coarse_network(seed), shores_of(seed)), seed)
  (from, to) = (Int(a) % network.points.size, Int(b) % network.points.size)
  expect_loner_to_change_nothing(network, network.points[from], network.points[to])
}

test "in a crowd, a link that's blocked or compatible with no other changes no other stretch" {
  set_time_limit(120s)
  circles: List<Circle> = [Circle { center: at(50.0, 30.0), radius: 16.0 }]
  options = Options { max_detour: 1.03, merge_distance: each(0.05, 1.0), tolerance: each(0.0, 0.5) }
  (from, to) = each((at(40.0, 6.0), at(45.0, 6.0)), (at(0.0, 30.0), at(100.0, 30.0)))
  expect_loner_to_change_nothing(Network { ..two_town_crowd(0), circles, options }, from, to)
}

test "a far-off link or a loop leaves the stretches of 2000 others as they are" {
  set_time_limit(120s)
  (merge_distance, from, to, weight) = each(
    (8.0, at(5000.0, 0.0), at(5000.0, 3000.0), 1.0),
    (8.0, at(7.0, 7.0), at(7.0, 7.0), 2.0),
    (2.0, at(7.0, 7.0), at(7.0, 7.0), 2.0),
  )

  network = merged(weave(2000), merge_distance)
  var larger = inserted(network, 2000, from, to)
  larger.links[2000].weight = weight
  stretches = map_in(larger.draw()).stretches
  expect stretches.count(stretch => stretch.links == [2000]) == if from == to { 0 } else { 1 }
  is_same = stretches.filter(stretch => stretch.links != [2000]) == map_in(network.draw()).stretches
  expect is_same
}

// A loop, a short link among the rest, a far-off one, a blocked one, and one that's compatible only
// with that. The lake is far from the weave.
const lake = Circle { center: at(-3000.0, 0.0), radius: 99.0 }

const loners = [
  (at(7.0, 7.0), at(7.0, 7.0)),
  (at(500.0, 400.0), at(500.0, 450.0)),
  (at(5000.0, 0.0), at(5000.0, 3000.0)),
  (at(-3100.0, 0.0), at(-2900.0, 0.0)),
  (at(-3100.0, 100.0), at(-2900.0, 100.0)),
]

// The crowd is so large that its links can't consider every road. Weights decide where in their
// order the loners come.
test "loners of any kind or weight change no stretch of a crowd that's too large to search in full" {
  set_time_limit(120s)
  var rng = random.new(each(0..3))
  crowd = weave(rng.between(1000, 1500))
  network = Network {
    points: crowd.points,
    links: crowd.links.map(link => Link { ..link, weight: pick(edit rng, [1.0, 1.0, 3.0]) }),
    circles: [lake],
    options: Options {
      strength: pick(edit rng, [0.0, 0.6]),
      max_detour: 1.2,
      merge_distance: pick(edit rng, [2.0, 4.0, 8.0]),
    },
  }

  var larger = copy network
  for (from, to) in loners {
    larger = inserted(larger, 0, from, to)
    larger.links[0].weight = pick(edit rng, [0.0, 1.0, 2.0, 9.0])
  }

  var map = map_in(larger.draw())
  map.stretches.retain(stretch => stretch.links[0] >= loners.size)
  is_same = stretch_looks(larger, map) == stretch_looks(network, map_in(network.draw()))
  expect is_same
}
