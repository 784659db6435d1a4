// Tries the rules in NOTES.md on generated networks. The measures here are written from the README,
// and share no code with the package.

import bundling { Circle, Drawing, Link, Options, Point, bundle }
import random
import ./helpers { at }

data Network { points: List<Point>, links: List<Link>, circles: List<Circle>, options: Options }

// Points lie on a coarse grid, so that loops, copies and ties are common.
fn network_of(seed: Int) -> Network {
  var rng = random.new(seed)
  unit = pick(edit rng, [1.0, 1.0, 0.1, 1e-40, 1e40])
  origin = pick(edit rng, [0.0, 0.0, -5.0, 1e6]) * unit
  var points = List<Point>(), links = List<Link>()
  for _ in 0..rng.between(2, 10) {
    points.push(at(origin + F64(rng.below(12)) * unit, origin + F64(rng.below(12)) * unit))
  }

  for _ in 0..rng.between(1, 12) {
    weight = pick(edit rng, [1.0, 1.0, 1.0, 7.0, 0.0, 1e-300, 1e100])
    links.push(Link { from: rng.below(points.size), to: rng.below(points.size), weight })
  }

  var circles = List<Circle>()
  for _ in 0..rng.below(5) {
    center = at(origin + F64(rng.below(12)) * unit, origin + F64(rng.below(12)) * unit)
    circles.push(Circle { center, radius: pick(edit rng, [0.0, 0.01, 1.0, 1.0, 2.0, 5.0]) * unit })
  }

  options = Options {
    strength: pick(edit rng, [0.0, 1e-300, 0.3, 0.6, 1.0, 1.0]),
    max_detour: pick(edit rng, [1.0, 1.001, 1.05, 1.5, 1.5, 1e100]),
    min_score: pick(edit rng, [1e-300, 0.3, 0.6, 1.0]),
    lane_gap: pick(edit rng, [0.0, 0.0, 1e-9, 0.3, 50.0]) * unit,
  }

  Network { points, links, circles, options }
}

fn pick(edit rng: random.Rng, choices: [F64]) -> F64 { choices[rng.below(choices.size)] }

fn gap(a: Point, b: Point) -> F64 { (a.x - b.x).hypot(a.y - b.y) }

fn plain_score(network: Network, first: Link, second: Link) -> F64 {
  (a, b) = (network.points[first.from], network.points[first.to])
  (c, d) = (network.points[second.from], network.points[second.to])
  if a == b or c == d { return 0.0 }
  angle = (b.y - a.y).atan2(b.x - a.x) - (d.y - c.y).atan2(d.x - c.x)
  mean = (gap(a, b) + gap(c, d)) / 2.0
  nearness = mean / (mean + gap(a + b, c + d) / 2.0)
  angle.cos().powi(2) * min(gap(a, b), gap(c, d)) / max(gap(a, b), gap(c, d)) * nearness
}

// The 1e-9 here and below allows for these measures rounding differently from the package's.
fn may_have_partner(network: Network, i: Int) -> Bool {
  for j, other in network.links {
    found = plain_score(network, network.links[i], other)
    if j != i and found >= network.options.min_score - 1e-9 { return true }
  }

  false
}

fn gap_to_segment(point: Point, a: Point, b: Point) -> F64 {
  is_beside = (point - a).dot(b - a) > 0.0 and (point - b).dot(a - b) > 0.0
  if is_beside {
    (b - a).cross(point - a).abs() / gap(a, b)
  } else {
    min(gap(point, a), gap(point, b))
  }
}

// Whether the path goes into a circle that holds neither of its ends.
fn enters_any(path: [Point], circles: [Circle]) -> Bool {
  for circle in circles {
    inner = circle.radius * (1.0 - 1e-6)
    if min(gap(circle.center, path[0]), gap(circle.center, path[path.size - 1])) < inner {
      continue
    }

    for k in 1..path.size {
      if gap_to_segment(circle.center, path[k - 1], path[k]) < inner * (1.0 - 1e-7) { return true }
    }
  }

  false
}

fn expect_rules(network: Network, drawing: Drawing) {
  expect drawing.curves.size == network.links.size
  for i, link in network.links {
    (from, to) = (network.points[link.from], network.points[link.to])
    path = drawing.curves[i].points
    expect path.size >= 2 and path[0] == from and path[path.size - 1] == to

    var length = 0.0
    for k in 1..path.size { length += gap(path[k - 1], path[k]) }
    expect length <= network.options.max_detour * gap(from, to) * (1.0 + 1e-9)

    has_obstacle = enters_any([from, to], network.circles)
    if not has_obstacle and not may_have_partner(network, i) { expect path == [from, to] }

    if drawing.curves[i].is_blocked {
      expect has_obstacle and path == [from, to]
    } else {
      expect not enters_any(path, network.circles)
    }
  }
}

fn expect_sound_bundles(network: Network, drawing: Drawing) {
  for i, curve in drawing.curves {
    expect curve.bundle == drawing.bundles.find_where(links => links.has(i))
    expect drawing.bundles.sum(links => links.count(link => link == i)) <= 1
    if curve.bundle is not none { expect may_have_partner(network, i) and not curve.is_blocked }
  }

  expect drawing.bundles.is_sorted()
  for links in drawing.bundles { expect links.size >= 2 and links.is_sorted() }

  if network.options.lane_gap == 0.0 { return }
  for links in drawing.bundles {
    spans =
      links.map(i => network.points[network.links[i].to] - network.points[network.links[i].from])
    expect spans.all(a => spans.all(b => a.dot(b) >= -1e-9 * a.length() * b.length()))
  }
}

test "every drawing keeps the rules" (seed: Int) {
  network = network_of(seed)
  drawing = bundle(network.points, network.links, network.circles, network.options)
  expect_rules(network, drawing)
  expect_sound_bundles(network, drawing)
  expect drawing.ink.saved() <= 1.0 and drawing.ink.saved().is_finite()
}

fn wild_number(edit rng: random.Rng) -> F64 {
  pick(edit rng, [0.0, 5e-324, 1e-160, 1e-100, 1e-8, 1.0, 1.0, 1.0, 1e16, 1e100]) * rng.float()
}

fn wild_point(edit rng: random.Rng) -> Point {
  at(wild_number(edit rng), wild_number(edit rng)) * pick(edit rng, [1.0, -1.0])
}

test "sizes that are wildly apart in one network still give finite curves" (seed: Int) {
  var rng = random.new(seed)
  points = List.filled_by(6, _ => wild_point(edit rng))
  links = List.filled_by(8, _ => Link {
    from: rng.below(6),
    to: rng.below(6),
    weight: wild_number(edit rng),
  })

  circles =
    List.filled_by(4, _ => Circle { center: wild_point(edit rng), radius: wild_number(edit rng) })
  options = Options {
    strength: rng.float(),
    max_detour: 1.0 + wild_number(edit rng),
    min_score: 0.1,
    lane_gap: wild_number(edit rng),
  }

  drawing = bundle(points, links, circles, options)
  expect drawing.curves.all(curve => curve.points.all(point => point.is_finite()))
  expect drawing.ink.saved().is_finite()
}
