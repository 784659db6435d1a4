import bundling { Circle, Curve, Drawing, Link, Options, Point }
import random
import ./audit { Network }
import ./helpers {
  at, coarse_network, hub_network, inserted, lattice_of, pick, ringed_grid, shuffled,
  two_town_crowd,
}
import ./networks { weave }

test "the same input gives the same drawing, even in a crowd with circles and lanes" {
  set_time_limit(120s)
  network = Network {
    ..two_town_crowd(0),
    circles: [Circle { center: at(50.0, 6.0), radius: 3.0 }],
    options: Options { lane_gap: 1.0 },
  }

  expect network.draw() == network.draw()
}

// What can be seen of a link, apart from its position in the list.
fn link_look(network: Network, drawing: Drawing, link: Int) -> List<F64> {
  curve = drawing.curves[link]
  var look: List<F64> = [network.links[link].weight, if curve.is_blocked { 1.0 } else { 0.0 }]
  for point in curve.points { look.extend([point.x, point.y]) }
  look
}

// Groups the links' looks by bundle, and sorts them. So two drawings have the same picture exactly
// if each link has the same curve and companions in both, where only copies may trade places.
fn picture(network: Network, drawing: Drawing) -> List<List<List<F64>>> {
  var groups = copy drawing.bundles
  for link, curve in drawing.curves {
    if curve.bundle is none { groups.push([link]) }
  }

  groups
    .map(group => group.map(link => link_look(network, drawing, link)).sorted_by(look => look))
    .sorted_by(looks => looks)
}

fn expect_same_drawing(network: Network, drawing: Drawing, reordered: Network) {
  other = reordered.draw()
  is_same = picture(reordered, other) == picture(network, drawing)
  expect is_same and other.ink == drawing.ink
}

test "a thousand links are drawn the same in reverse, or shuffled" {
  set_time_limit(120s)
  network = weave()
  drawing = network.draw()
  expect drawing.ink.saved() >= 0.84
  expect_same_drawing(network, drawing, Network { ..network, links: network.links.reversed() })
  expect_same_drawing(network, drawing, shuffled(network, 1))
}

test "a thousand links with lanes and a circle are drawn the same in reverse, or shuffled" {
  set_time_limit(120s)
  circles: List<Circle> = [Circle { center: at(500.0, 500.0), radius: 60.0 }]
  network = Network { ..weave(), circles, options: Options { lane_gap: 6.0 } }
  drawing = network.draw()
  expect_same_drawing(network, drawing, Network { ..network, links: network.links.reversed() })
  expect_same_drawing(network, drawing, shuffled(network, 1))
}

test "a loop and a stray link change nothing for a thousand others" {
  set_time_limit(120s)
  network = weave()
  (origin, from, to) = (at(0.0, 0.0), at(500.0, 400.0), at(500.0, 410.0))
  larger = inserted(inserted(network, 500, from, to), 0, origin, origin)
  drawing = larger.draw()
  expect drawing.curves[0].points == [origin, origin] and drawing.curves[0].bundle is none
  expect drawing.curves[501].points == [from, to] and drawing.curves[501].bundle is none

  others = picture(larger, drawing).filter(looks => {
    looks != [link_look(larger, drawing, 0)] and looks != [link_look(larger, drawing, 501)]
  })

  is_same = others == picture(network, network.draw())
  expect is_same
}

test "links that are too few to be sampled are drawn the same in any order" {
  seed = each(0..4)
  network = Network { ..hub_network(seed, 5, 50), options: Options { lane_gap: each(0.0, 3.0) } }
  expect_same_drawing(network, network.draw(), shuffled(network, seed))
}

test "a network that's full of ties and copies is drawn the same in any order" (seed: Int) {
  network = coarse_network(seed)
  expect_same_drawing(network, network.draw(), shuffled(network, seed))
}

// Some of its links come again: as they were, reversed, or with another weight.
fn crowd_with_copies(seed: Int) -> Network {
  crowd = two_town_crowd(seed)
  var rng = random.new(seed)
  again = List.filled_by(40, _ => {
    link = crowd.links[rng.below(10)]
    match rng.below(4) {
      0 => Link { ..link, from: link.to, to: link.from }
      1 => Link { ..link, weight: F64(rng.below(3)) }
      else => link
    }
  })

  Network { ..crowd, links: crowd.links + again }
}

test "a crowd with copies is drawn the same in any order" {
  set_time_limit(120s)
  seed = each(0..6)
  network = crowd_with_copies(seed)
  expect_same_drawing(network, network.draw(), shuffled(network, seed))
}

test "a grid is drawn the same with its rings in reverse, or each listed twice" {
  set_time_limit(120s)
  network = Network { ..ringed_grid(1000), options: Options { merge_distance: 4.0 } }
  rings = network.circles
  circles = each(rings.reversed(), rings + rings)
  is_same = Network { ..network, circles }.draw() == network.draw()
  expect is_same
}

// Some circles come again, with or without a sign on their zeros, and all are shuffled.
fn with_circles_relisted(network: Network, seed: Int) -> Network {
  var rng = random.new(seed)
  var circles = network.circles.flat_map(circle => List.filled_by(rng.between(1, 3), _ => {
    zero = pick(edit rng, [0.0, -0.0])
    (x, y) = (circle.center.x, circle.center.y)
    Circle {
      ..circle,
      center: at(if x == 0.0 { zero } else { x }, if y == 0.0 { zero } else { y }),
    }
  }))

  rng.shuffle(edit circles)
  Network { ..network, circles }
}

test "any order of the same circles, with any repeats, gives the same drawing" (seed: Int) {
  network = each(lattice_of(seed), coarse_network(seed))
  expect with_circles_relisted(network, seed).draw() == network.draw()
}

// Adds a link at any position, and if it's compatible with no other, compares the rest.
fn expect_stray_to_change_nothing(network: Network, from: Point, to: Point, seed: Int) {
  for link in 0..network.links.size {
    if bundling.score(network.ends(link), (from, to)) >= network.options.min_score { return }
  }

  var rng = random.new(seed)
  position = rng.between(0, network.links.size)
  before = network.draw()
  var after = inserted(network, position, from, to).draw()
  expect after.curves.remove(position).bundle is none
  bundles = after.bundles.map(links => links.map(i => if i > position { i - 1 } else { i }))
  is_same = after.curves == before.curves and bundles == before.bundles
  expect is_same
}

test "a link that's compatible with no other changes nothing for the rest" (
  seed: Int,
  a: u8,
  b: u8,
) {
  network = coarse_network(seed)
  from = network.points[Int(a) % network.points.size]
  to = network.points[Int(b) % network.points.size]
  expect_stray_to_change_nothing(network, from, to, seed)
}

test "a link that's compatible with no other changes nothing for a crowd, wherever it lies" {
  set_time_limit(120s)
  seed = each(0..3)
  from = at(each(-5.0, 6.0, 96.0), 6.0)
  expect_stray_to_change_nothing(crowd_with_copies(seed), from, from + at(0.1, 0.0), seed)
}

test "a pair of links elsewhere changes nothing for a crowd" {
  set_time_limit(120s)
  network = crowd_with_copies(0)
  (from, to) = (at(-900.0, 0.0), at(-800.0, 0.0))
  curves = inserted(inserted(network, 0, from, to), 0, from, to).draw().curves
  is_same =
    curves[2..].map(curve => curve.points) == network.draw().curves.map(curve => curve.points)
  expect is_same
}

test "links of no weight change no curve of a crowd" {
  set_time_limit(120s)
  network = Network { ..crowd_with_copies(0), options: Options {} }
  weightless = network.links[..20].map(link => Link { ..link, weight: 0.0 })
  curves = Network { ..network, links: weightless + network.links }.draw().curves
  is_same =
    curves[20..].map(curve => curve.points) == network.draw().curves.map(curve => curve.points)
  expect is_same
}

fn middle_of(curve: Curve) -> Point { curve.points[curve.points.size / 2] }

fn expect_same_curves_when_moved(network: Network, scale: F64, shift: F64) {
  offset = at(shift, shift)
  moved = Network {
    points: network.points.map(point => point * scale + offset),
    links: network.links,
    circles: network.circles.map(circle => Circle {
      center: circle.center * scale + offset,
      radius: circle.radius * scale,
    }),
    options: Options { ..network.options, lane_gap: network.options.lane_gap * scale },
  }

  before = network.draw()
  for link, curve in moved.draw().curves {
    path = before.curves[link].points
    expect curve.points.all(point => audit.comes_within(path, (point - offset) / scale, 0.001))
    expect audit.gap((middle_of(curve) - offset) / scale, middle_of(before.curves[link])) <= 0.001
  }
}

test "tripling or moving a thousand links doesn't change their curves" {
  set_time_limit(120s)
  (scale, shift) = each((3.0, 0.0), (1.0, 50.0))
  expect_same_curves_when_moved(weave(), scale, shift)
}

test "scaling or moving a crowd with copies, circles and lanes doesn't change its curves" {
  set_time_limit(120s)
  (scale, shift) = each((1.5, 0.0), (0.001, -7.3), (1.0, 1e6))
  expect_same_curves_when_moved(crowd_with_copies(each(0..4)), scale, shift)
}

test "scaling and moving a crowd of parallel links doesn't change their curves" {
  set_time_limit(120s)
  span = each(at(1000.0, 0.0), at(600.0, 800.0))
  points = List.filled_by(400, i => at(0.0, F64(i / 2) * 2.0) + span * F64(i % 2))
  links = List.filled_by(200, i => Link { from: 2 * i, to: 2 * i + 1 })
  expect_same_curves_when_moved(Network { points, links }, 1.1, 0.3)
}

test "one more link moves few of a thousand others" {
  set_time_limit(120s)
  before = weave().draw().curves
  after = inserted(weave(), 1000, at(0.0, 500.0), at(1000.0, 480.0)).draw().curves
  moves = List.filled_by(1000, i => audit.gap(middle_of(before[i]), middle_of(after[i])))
  expect moves.count(move => move > 20.0) <= 100
}
