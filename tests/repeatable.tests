import bundling { Circle, Drawing, Link, Options, Point }
import random
import ./audit { Network }
import ./helpers { at, crowd_of, hub_network, network_of }

test "the same input gives the same drawing, even in a crowd with circles and lanes" {
  set_time_limit(120s)
  network = Network {
    ..crowd_of(0),
    circles: [Circle { center: at(50.0, 6.0), radius: 3.0 }],
    options: Options { lane_gap: 1.0 },
  }

  expect network.draw() == network.draw()
}

// What can be seen of a link, apart from its position in the list.
fn look_of(network: Network, drawing: Drawing, link: Int) -> List<F64> {
  curve = drawing.curves[link]
  var look: List<F64> = [network.links[link].weight, if curve.is_blocked { 1.0 } else { 0.0 }]
  for point in curve.points { look.extend([point.x, point.y]) }
  look
}

// Groups the links' looks by bundle, and sorts them. So two drawings have the same picture exactly
// if each link has the same curve and companions in both, where only exact copies may trade places.
fn picture(network: Network, drawing: Drawing) -> List<List<List<F64>>> {
  var groups = copy drawing.bundles
  for link, curve in drawing.curves {
    if curve.bundle is none { groups.push([link]) }
  }

  groups
    .map(group => group.map(link => look_of(network, drawing, link)).sorted_by(look => look))
    .sorted_by(looks => looks)
}

// Shuffles the links, and renumbers the points.
fn shuffled(network: Network, seed: Int) -> Network {
  var rng = random.new(seed), numbers = List.filled_by(network.points.size, i => i)
  rng.shuffle(edit numbers)
  var points = copy network.points
  for i, point in network.points { points[numbers[i]] = point }
  var links =
    network.links.map(link => Link { ..link, from: numbers[link.from], to: numbers[link.to] })
  rng.shuffle(edit links)
  Network { ..network, points, links }
}

fn inserted(network: Network, position: Int, from: Point, to: Point) -> Network {
  var links = copy network.links
  links.insert(position, Link { from: network.points.size, to: network.points.size + 1 })
  Network { ..network, points: network.points + [from, to], links }
}

// A thousand links, which cross a square from west to east at all slants.
fn weave() -> Network {
  var points = List<Point>()
  for i in 0..1000 {
    points.extend([at(0.0, F64(37 * i % 1000)), at(1000.0, F64(91 * i % 997))])
  }

  Network { points, links: List.filled_by(1000, i => Link { from: 2 * i, to: 2 * i + 1 }) }
}

fn expect_same_drawing(network: Network, drawing: Drawing, reordered: Network) {
  other = reordered.draw()
  is_same = picture(reordered, other) == picture(network, drawing)
  expect is_same and other.ink == drawing.ink
}

test "a thousand links are drawn the same in reverse, or shuffled" {
  set_time_limit(120s)
  network = weave()
  drawing = network.draw()
  expect drawing.ink.saved() >= 0.84
  expect_same_drawing(network, drawing, Network { ..network, links: network.links.reversed() })
  expect_same_drawing(network, drawing, shuffled(network, 1))
}

test "that also holds with lanes and a circle" {
  set_time_limit(120s)
  circles: List<Circle> = [Circle { center: at(500.0, 500.0), radius: 60.0 }]
  network = Network { ..weave(), circles, options: Options { lane_gap: 6.0 } }
  drawing = network.draw()
  expect_same_drawing(network, drawing, Network { ..network, links: network.links.reversed() })
  expect_same_drawing(network, drawing, shuffled(network, 1))
}

test "a loop and a stray link change nothing for a thousand others" {
  set_time_limit(120s)
  network = weave()
  (origin, from, to) = (at(0.0, 0.0), at(500.0, 400.0), at(500.0, 410.0))
  larger = inserted(inserted(network, 500, from, to), 0, origin, origin)
  drawing = larger.draw()
  expect drawing.curves[0].points == [origin, origin] and drawing.curves[0].bundle is none
  expect drawing.curves[501].points == [from, to] and drawing.curves[501].bundle is none

  others = picture(larger, drawing).filter(looks => {
    looks != [look_of(larger, drawing, 0)] and looks != [look_of(larger, drawing, 501)]
  })

  is_same = others == picture(network, network.draw())
  expect is_same
}

test "links that are too few to be sampled are drawn the same in any order" {
  seed = each(0..4)
  network = Network { ..hub_network(seed, 5, 50), options: Options { lane_gap: each(0.0, 3.0) } }
  expect_same_drawing(network, network.draw(), shuffled(network, seed))
}

test "a network that's full of ties and copies is drawn the same in any order" (seed: Int) {
  network = network_of(seed)
  expect_same_drawing(network, network.draw(), shuffled(network, seed))
}

// Some of its links come again: as they were, reversed, or with another weight.
fn crowd_with_copies(seed: Int) -> Network {
  crowd = crowd_of(seed)
  var rng = random.new(seed)
  again = List.filled_by(40, _ => {
    link = crowd.links[rng.below(10)]
    match rng.below(4) {
      0 => Link { ..link, from: link.to, to: link.from }
      1 => Link { ..link, weight: F64(rng.below(3)) }
      else => link
    }
  })

  Network { ..crowd, links: crowd.links + again }
}

test "a crowd with copies is drawn the same in any order" {
  set_time_limit(120s)
  seed = each(0..6)
  network = crowd_with_copies(seed)
  expect_same_drawing(network, network.draw(), shuffled(network, seed))
}

// Adds a link at any position, and if it's compatible with no other, compares the rest.
fn expect_stray_to_change_nothing(network: Network, from: Point, to: Point, seed: Int) {
  for link in 0..network.links.size {
    if bundling.score(network.ends(link), (from, to)) >= network.options.min_score { return }
  }

  var rng = random.new(seed)
  position = rng.between(0, network.links.size)
  before = network.draw()
  var after = inserted(network, position, from, to).draw()
  expect after.curves.remove(position).bundle is none
  bundles = after.bundles.map(links => links.map(i => if i > position { i - 1 } else { i }))
  is_same = after.curves == before.curves and bundles == before.bundles
  expect is_same
}

test "a link that's compatible with no other changes nothing for the rest" (
  seed: Int,
  a: u8,
  b: u8,
) {
  network = network_of(seed)
  from = network.points[Int(a) % network.points.size]
  to = network.points[Int(b) % network.points.size]
  expect_stray_to_change_nothing(network, from, to, seed)
}

test "that also holds in a crowd, wherever the link lies" {
  set_time_limit(120s)
  seed = each(0..3)
  from = at(each(-5.0, 6.0, 96.0), 6.0)
  expect_stray_to_change_nothing(crowd_with_copies(seed), from, from + at(0.1, 0.0), seed)
}

test "a pair of links elsewhere changes nothing for a crowd" {
  set_time_limit(120s)
  network = crowd_with_copies(0)
  (from, to) = (at(-900.0, 0.0), at(-800.0, 0.0))
  curves = inserted(inserted(network, 0, from, to), 0, from, to).draw().curves
  is_same =
    curves[2..].map(curve => curve.points) == network.draw().curves.map(curve => curve.points)
  expect is_same
}

test "links of no weight change no curve of a crowd" {
  set_time_limit(120s)
  network = Network { ..crowd_with_copies(0), options: Options {} }
  weightless = network.links[..20].map(link => Link { ..link, weight: 0.0 })
  curves = Network { ..network, links: weightless + network.links }.draw().curves
  is_same =
    curves[20..].map(curve => curve.points) == network.draw().curves.map(curve => curve.points)
  expect is_same
}
