// What the tests share. A network is either written out as strokes, or generated from a seed, and
// each generator is hard on the package in its own way.

import bundling { Circle, Curve, Drawing, Link, Options, Point }
import math { pi }
import random
import ./audit { Network }
import ./networks { rings_on }

pub fn at(x: F64, y: F64) -> Point { Point { x, y } }

// A link that's given by the places of its ends.
pub data Stroke { from: Point, to: Point, weight: F64 = 1.0 }

// A link from x = 0 to x = 100 at this height.
pub fn eastward(y: F64, weight: F64 = 1.0) -> Stroke {
  Stroke { from: at(0.0, y), to: at(100.0, y), weight }
}

pub fn westward(y: F64) -> Stroke { Stroke { from: at(100.0, y), to: at(0.0, y) } }

pub fn draw(strokes: [Stroke], options: Options = Options {}, circles: [Circle] = []) -> Drawing {
  network_of_strokes(strokes, options, circles).draw()
}

// Gives each stroke two points of its own.
pub fn network_of_strokes(strokes: [Stroke], options: Options, circles: [Circle] = []) -> Network {
  var points = List<Point>(), links = List<Link>()
  for stroke in strokes {
    links.push(Link { from: points.size, to: points.size + 1, weight: stroke.weight })
    points.extend([stroke.from, stroke.to])
  }

  Network { points, links, circles, options }
}

// The curve's height where it first crosses x = 50.
pub fn height_at_middle(curve: Curve) -> F64 {
  for i in 1..curve.points.size {
    (a, b) = (curve.points[i - 1], curve.points[i])
    if (a.x < 50.0) != (b.x < 50.0) { return a.y + (b.y - a.y) * (50.0 - a.x) / (b.x - a.x) }
  }

  panic("the curve doesn't cross the middle")
}

// A wall with two arms, 22 long, which leave its middle at this angle to either side of east.
pub fn bent_wall(middle: Point, slant: F64) -> List<Circle> {
  [slant, -slant].flat_map(angle => List.filled_by(12, i => Circle {
    center: middle + at(angle.cos(), angle.sin()) * (2.0 * F64(i)),
    radius: 1.2,
  }))
}

// Links of equal weight between places near a few hubs, in a square about 1000 wide.
pub fn hub_network(seed: Int, hub_count: Size, link_count: Size) -> Network {
  var rng = random.new(seed)
  hubs = List.filled_by(hub_count, _ => at(rng.float(), rng.float()) * 900.0)
  points = List.filled_by(2 * link_count, _ => {
    hubs[rng.below(hub_count)] + at(rng.normal(), rng.normal()) * 30.0
  })

  Network { points, links: List.filled_by(link_count, i => Link { from: 2 * i, to: 2 * i + 1 }) }
}

pub fn pick(edit rng: random.Rng, choices: [F64]) -> F64 { choices[rng.below(choices.size)] }

// Links run both ways between two towns, so most have over 96 partners, which are then sampled.
// A few others go anywhere.
pub fn two_town_crowd(seed: Int) -> Network {
  var rng = random.new(seed), points = List<Point>(), links = List<Link>()
  for i in 0..140 {
    (a, b) = (at(rng.float(), rng.float()), at(rng.float(), rng.float()))
    (from, to) = if i % 14 == 0 {
      (a * 100.0, b * 100.0)
    } else {
      (a * 12.0, b * 12.0 + at(90.0, 0.0))
    }

    points.extend(if rng.below(2) == 0 { [from, to] } else { [to, from] })
    links.push(Link { from: 2 * i, to: 2 * i + 1, weight: pick(edit rng, [1.0, 1.0, 1.0, 30.0]) })
  }

  circles = List.filled_by(rng.below(4), _ => Circle {
    center: at(rng.float() * 100.0, rng.float() * 12.0),
    radius: rng.float() * 8.0,
  })

  options = Options {
    strength: pick(edit rng, [0.3, 0.6, 1.0]),
    max_detour: pick(edit rng, [1.005, 1.05, 1.5]),
    lane_gap: pick(edit rng, [0.0, 0.3, 3.0]),
  }

  Network { points, links, circles, options }
}

// A few links on a coarse grid, so that loops, copies and ties are common.
pub fn coarse_network(seed: Int) -> Network {
  var rng = random.new(seed)
  unit = pick(edit rng, [1.0, 1.0, 0.1, 1e-40, 1e40])
  origin = pick(edit rng, [0.0, 0.0, -5.0, 1e6]) * unit
  var points = List<Point>(), links = List<Link>()
  for _ in 0..rng.between(2, 10) {
    points.push(at(origin + F64(rng.below(12)) * unit, origin + F64(rng.below(12)) * unit))
  }

  for _ in 0..rng.between(1, 12) {
    weight = pick(edit rng, [1.0, 1.0, 1.0, 7.0, 0.0, 1e-300, 1e100])
    links.push(Link { from: rng.below(points.size), to: rng.below(points.size), weight })
  }

  var circles = List<Circle>()
  for _ in 0..rng.below(5) {
    center = at(origin + F64(rng.below(12)) * unit, origin + F64(rng.below(12)) * unit)
    circles.push(Circle { center, radius: pick(edit rng, [0.0, 0.01, 1.0, 1.0, 2.0, 5.0]) * unit })
  }

  options = Options {
    strength: pick(edit rng, [0.0, 1e-300, 0.3, 0.6, 1.0, 1.0]),
    max_detour: pick(edit rng, [1.0, 1.001, 1.05, 1.5, 1.5, 1e100]),
    min_score: pick(edit rng, [1e-300, 0.3, 0.6, 1.0]),
    lane_gap: pick(edit rng, [0.0, 0.0, 1e-9, 0.3, 50.0]) * unit,
  }

  Network { points, links, circles, options }
}

// Shuffles the links, and renumbers the points.
pub fn shuffled(network: Network, seed: Int) -> Network {
  var rng = random.new(seed), numbers = List.filled_by(network.points.size, i => i)
  rng.shuffle(edit numbers)
  var points = copy network.points
  for i, point in network.points { points[numbers[i]] = point }
  var links =
    network.links.map(link => Link { ..link, from: numbers[link.from], to: numbers[link.to] })
  rng.shuffle(edit links)
  Network { ..network, points, links }
}

pub fn inserted(network: Network, position: Int, from: Point, to: Point) -> Network {
  var links = copy network.links
  links.insert(position, Link { from: network.points.size, to: network.points.size + 1 })
  Network { ..network, points: network.points + [from, to], links }
}

// A few links share their ends, or nearly do. The walls across their way slant forward or back, so
// that some routes turn by far more than a right angle.
pub fn maze_of(seed: Int) -> Network {
  var rng = random.new(seed), circles = List<Circle>()
  for _ in 0..rng.between(1, 2) {
    middle = at(pick(edit rng, [8.0, 50.0, 92.0]), 2.0)
    circles.append(bent_wall(middle, (0.1 + 0.8 * rng.float()) * pi))
  }

  points = List.filled_by(4, i => at(100.0 * F64(i % 2), rng.float() * 4.0))
  links = List.filled_by(rng.between(2, 4), _ => {
    (west, east) = (2 * rng.below(2), 2 * rng.below(2) + 1)
    if rng.below(3) == 0 { Link { from: east, to: west } } else { Link { from: west, to: east } }
  })

  options = Options {
    strength: pick(edit rng, [0.0, 0.6]),
    max_detour: 3.0,
    lane_gap: pick(edit rng, [0.0, 2.0]),
  }

  Network { points, links, circles, options }
}

// Every point is in a lake, at any depth from its center to its rim. Lakes often overlap, so a
// point may be in several, and both ends of a link may be in one.
pub fn shores_of(seed: Int) -> Network {
  var rng = random.new(seed)
  circles = List.filled_by(rng.between(1, 5), _ => Circle {
    center: at(rng.float() * 150.0, rng.float() * 50.0),
    radius: 5.0 + rng.float() * 35.0,
  })

  points = List.filled_by(6, _ => {
    lake = circles[rng.below(circles.size)]
    fraction = pick(edit rng, [0.0, 0.009, 0.011, 0.3, 0.7, 0.7, 0.99, 0.999998, 0.9999995, 1.0])
    angle = rng.float() * 2.0 * pi
    lake.center + at(angle.cos(), angle.sin()) * (lake.radius * fraction)
  })

  links = List.filled_by(8, _ => Link {
    from: rng.below(6),
    to: rng.below(6),
    weight: pick(edit rng, [1.0, 1.0, 50.0]),
  })

  options = Options {
    strength: pick(edit rng, [0.0, 0.6, 1.0]),
    max_detour: pick(edit rng, [1.05, 1.5, 3.0]),
    min_score: pick(edit rng, [0.3, 0.6]),
    lane_gap: pick(edit rng, [0.0, 4.0]),
  }

  Network { points, links, circles, options }
}

fn wild_number(edit rng: random.Rng) -> F64 {
  pick(edit rng, [0.0, 5e-324, 1e-160, 1e-100, 1e-8, 1.0, 1.0, 1.0, 1e16, 1e100]) * rng.float()
}

fn wild_point(edit rng: random.Rng) -> Point {
  at(wild_number(edit rng), wild_number(edit rng)) * pick(edit rng, [1.0, -1.0])
}

// A few links whose coordinates, weights and options are of wildly different sizes.
pub fn wild_network(seed: Int) -> Network {
  var rng = random.new(seed)
  points = List.filled_by(6, _ => wild_point(edit rng))
  links = List.filled_by(8, _ => Link {
    from: rng.below(6),
    to: rng.below(6),
    weight: wild_number(edit rng),
  })

  circles =
    List.filled_by(4, _ => Circle { center: wild_point(edit rng), radius: wild_number(edit rng) })
  options = Options {
    strength: rng.float(),
    max_detour: 1.0 + wild_number(edit rng),
    min_score: 0.1,
    lane_gap: wild_number(edit rng),
  }

  Network { points, links, circles, options }
}

// A hundred points on a grid, with a ring on each. Very many of its routes tie.
pub fn ringed_grid(link_count: Size) -> Network {
  points = List.filled_by(100, k => at(F64(k % 10), F64(k / 10)) * 100.0)
  Network {
    points,
    links: List.filled_by(link_count, i => Link { from: 37 * i % 100, to: 91 * i % 97 }),
    circles: rings_on(points, 10.0),
  }
}

// A few links on a small grid, most of whose points have rings. Those may be apart, touch or
// overlap, and many are centered on a link's line, so that its two ways around them tie.
pub fn lattice_of(seed: Int) -> Network {
  var rng = random.new(seed)
  points = List.filled_by(25, k => at(F64(k % 5 - 2), F64(k / 5 - 2)) * 10.0)
  radius = pick(edit rng, [1.0, 3.0, 4.8, 5.0, 6.0])
  Network {
    points,
    links: List.filled_by(4, _ => Link { from: rng.below(25), to: rng.below(25) }),
    circles: rings_on(points.filter(_ => rng.below(4) > 0), radius),
    options: Options { max_detour: pick(edit rng, [1.1, 1.5, 3.0]), merge_distance: 1.0 },
  }
}
