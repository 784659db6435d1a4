// Checks a drawing against the rules in NOTES.md and README.md, for the tests and for
// test/large.stet. The measures here are written from those pages, and share no code with the
// package.

import bundling { Circle, Drawing, Link, Options, Point }
import math { tau }
import parallel

// Arcs are drawn as segments, which may be this much longer.
pub const arc_allowance = 1.004

pub data Network {
  points: List<Point>,
  links: List<Link>,
  circles: List<Circle> = [],
  options: Options = Options {},
}

pub fn Network.draw(self) -> Drawing { bundling.bundle(@points, @links, @circles, @options) }

pub fn Network.ends(self, link: Int) -> (Point, Point) {
  (@points[@links[link].from], @points[@links[link].to])
}

fn Network.straight_length(self, link: Int) -> F64 {
  (from, to) = @ends(link)
  gap(from, to)
}

pub type Rule =
  | one_curve_each
  | fixed_ends
  | within_detour
  | true_length
  | lone_link_straight
  | attracted_from_near
  | clear_of_circles
  | blocked_by_circle
  | blocked_only_without_a_way
  | blocked_link_straight
  | blocked_link_unbundled
  | bundles_in_order
  | bundles_match_curves
  | members_run_together
  | companions_are_bundled
  | twins_share_a_bundle
  | copies_have_one_curve
  | copies_share_a_bundle
  | bundles_one_way

// Fails with the first rule that the drawing breaks.
pub fn check(network: Network, drawing: Drawing) fails Rule {
  if drawing.curves.size != network.links.size { fail :one_curve_each }
  parallel.each_index(network.links.size, link => check_curve(network, drawing, link))
  check_bundles(network, drawing)
  parallel.each_index(network.links.size, link => check_membership(network, drawing, link))
  parallel.each_index(network.links.size, link => check_twins(network, drawing, link))
  parallel.each_index(network.links.size, link => check_copies(network, drawing, link))
}

fn check_curve(network: Network, drawing: Drawing, link: Int) fails Rule {
  (from, to) = network.ends(link)
  curve = drawing.curves[link]
  path = curve.points
  if path.size < 2 or path[0] != from or path[path.size - 1] != to { fail :fixed_ends }

  // The 1e-9 here and below allows for these measures rounding differently from the package's.
  max_length = network.options.max_detour * gap(from, to)
  if not (length_of(path) <= max_length * (1.0 + 1e-9)) { fail :within_detour }
  if not curve.length().is_near(length_of(path), length_of(path) * 1e-9) { fail :true_length }

  obstacles = obstacles_of(from, to, network.circles)
  has_obstacle = enters_any([from, to], obstacles)
  if path.size > 2 and not has_obstacle and not may_have_partner(network, link) {
    fail :lone_link_straight
  }

  // Circles move a link too, so this is only judged where none is near enough to matter.
  max_move = network.options.strength * gap(from, to) + network.options.lane_gap / 2.0
  rounding = 1e-9 * (gap(from, to) + from.length() / 1000.0)
  if not obstacles.any(circle => comes_within([from, to], circle.center, circle.radius + max_move))
      and path.any(point => gap_to_segment(point, from, to) > max_move + rounding) {
    fail :attracted_from_near
  }

  if curve.is_blocked {
    if not has_obstacle { fail :blocked_by_circle }
    if path.size > 2 { fail :blocked_link_straight }
    if curve.bundle is not none { fail :blocked_link_unbundled }
    if plain_way_around(from, to, obstacles, max_length / arc_allowance) is not none {
      fail :blocked_only_without_a_way
    }
  } else if enters_any(path, obstacles) {
    fail :clear_of_circles
  }
}

fn check_bundles(network: Network, drawing: Drawing) fails Rule {
  if not drawing.bundles.is_sorted() { fail :bundles_in_order }
  for at, links in drawing.bundles {
    if links.size < 2 or not links.is_sorted() { fail :bundles_in_order }
    if Set.of(links).size < links.size { fail :bundles_match_curves }
    if links.any(link => drawing.curves[link].bundle != at) { fail :bundles_match_curves }

    spans = links.map(link => network.ends(link)).map(((from, to)) => to - from)
    if network.options.lane_gap > 0.0
        and spans.any(a => spans.any(b => a.dot(b) < -1e-9 * a.length() * b.length())) {
      fail :bundles_one_way
    }
  }
}

fn check_membership(network: Network, drawing: Drawing, link: Int) fails Rule {
  at = drawing.curves[link].bundle else return check_loner(network, drawing, link)
  members = drawing.bundles.get(at) else fail :bundles_match_curves
  if not members.has(link) { fail :bundles_match_curves }
  if not members.any(other => may_run_together(network, drawing, link, other)) {
    fail :members_run_together
  }
}

// A link is only left out of every bundle if it doesn't run with a link that it could join.
fn check_loner(network: Network, drawing: Drawing, link: Int) fails Rule {
  for other, curve in drawing.curves {
    if not surely_run_together(network, drawing, link, other) { continue }
    members: List<Int> = if curve.bundle is some(at) { drawing.bundles[at] } else { [other] }
    if not members.any(member => may_be_kept_apart(network, link, member)) {
      fail :companions_are_bundled
    }
  }
}

// Links between the same two places that are drawn as one line are in one bundle.
fn check_twins(network: Network, drawing: Drawing, link: Int) fails Rule {
  (from, to) = network.ends(link)
  own = drawing.curves[link]
  for other, curve in drawing.curves[..link] {
    if curve.bundle == own.bundle or may_be_kept_apart(network, link, other) { continue }
    if [(from, to), (to, from)].has(network.ends(other))
        and most_beside(own.points, curve.points, 0.001 * gap(from, to)) > 0.99 {
      fail :twins_share_a_bundle
    }
  }
}

// Links with the same start, end and weight have one curve, and are in one bundle if they can be.
pub fn check_copies(network: Network, drawing: Drawing, link: Int) fails Rule {
  (from, to) = network.ends(link)
  own = drawing.curves[link]
  for other, curve in drawing.curves[..link] {
    if network.ends(other) != (from, to)
        or network.links[other].weight != network.links[link].weight {
      continue
    }

    if curve.points != own.points or curve.is_blocked != own.is_blocked {
      fail :copies_have_one_curve
    }

    can_be_bundled = not own.is_blocked and gap(from, to) >= 1e-100
    if can_be_bundled and (own.bundle is none or own.bundle != curve.bundle) {
      fail :copies_share_a_bundle
    }
  }
}

fn may_be_kept_apart(network: Network, first: Int, second: Int) -> Bool {
  ((a, b), (c, d)) = (network.ends(first), network.ends(second))
  network.options.lane_gap > 0.0 and (b - a).dot(d - c) < 1e-9 * gap(a, b) * gap(c, d)
}

// Whether the links are compatible, and well over a third of each is well within 1% of the other.
fn surely_run_together(network: Network, drawing: Drawing, a: Int, b: Int) -> Bool {
  (first, second) = (drawing.curves[a], drawing.curves[b])
  reach = 0.008 * min(network.straight_length(a), network.straight_length(b))
  a != b
    and not (first.is_blocked or second.is_blocked)
    and plain_score(network.ends(a), network.ends(b)) >= network.options.min_score + 1e-9
    and most_beside(first.points, second.points, reach) >= 0.6
    and most_beside(second.points, first.points, reach) >= 0.6
}

// Whether the links are compatible, and a third of the shorter one is within 1% of its length of
// the other. If they're equally long, either may count as the shorter.
fn may_run_together(network: Network, drawing: Drawing, a: Int, b: Int) -> Bool {
  may_be_partners(network, a, b) and [(a, b), (b, a)].any(((short, long)) => {
    length = network.straight_length(short)
    length <= network.straight_length(long) * (1.0 + 1e-9)
      and most_beside(drawing.curves[short].points, drawing.curves[long].points, 0.01 * length)
        >= 1.0 / 3.0
  })
}

// Returns the fraction of a path that's within `reach` of another, or slightly more. It counts each
// small piece whose middle is near enough that some of the piece could be.
fn most_beside(path: [Point], other: [Point], reach: F64) -> F64 {
  total = length_of(path)
  var beside = 0.0
  for k in 1..path.size {
    length = gap(path[k - 1], path[k])
    count = 1 + (length / total * 500.0).to_int_clamped(0, 500)
    piece = length / F64(count)
    for i in 0..count {
      middle = path[k - 1].mix(path[k], (F64(i) + 0.5) / F64(count))
      if comes_within(other, middle, reach + piece / 2.0) { beside += piece }
    }
  }

  beside / total
}

// Returns the length of the paths, without the parts that are within `reach` of an earlier path.
pub fn visible_length(paths: [List<Point>], reach: F64) -> F64 {
  var visible = 0.0
  for at, path in paths {
    for k in 1..path.size {
      count = 1 + (gap(path[k - 1], path[k]) / length_of(path) * 500.0).to_int_clamped(0, 500)
      for i in 0..count {
        middle = path[k - 1].mix(path[k], (F64(i) + 0.5) / F64(count))
        if not paths[..at].any(earlier => comes_within(earlier, middle, reach)) {
          visible += gap(path[k - 1], path[k]) / F64(count)
        }
      }
    }
  }

  visible
}

pub fn gap(a: Point, b: Point) -> F64 { (a.x - b.x).hypot(a.y - b.y) }

pub fn length_of(path: [Point]) -> F64 {
  var length = 0.0
  for k in 1..path.size { length += gap(path[k - 1], path[k]) }
  length
}

pub fn plain_score(first: (Point, Point), second: (Point, Point)) -> F64 {
  ((a, b), (c, d)) = (first, second)
  if a == b or c == d { return 0.0 }
  angle = (b.y - a.y).atan2(b.x - a.x) - (d.y - c.y).atan2(d.x - c.x)
  mean = (gap(a, b) + gap(c, d)) / 2.0
  nearness = mean / (mean + gap(a + b, c + d) / 2.0)
  angle.cos().powi(2) * min(gap(a, b), gap(c, d)) / max(gap(a, b), gap(c, d)) * nearness
}

pub fn may_be_partners(network: Network, a: Int, b: Int) -> Bool {
  a != b and plain_score(network.ends(a), network.ends(b)) >= network.options.min_score - 1e-9
}

fn may_have_partner(network: Network, link: Int) -> Bool {
  for other in 0..network.links.size {
    if may_be_partners(network, link, other) { return true }
  }

  false
}

pub fn gap_to_segment(point: Point, a: Point, b: Point) -> F64 {
  is_beside = (point - a).dot(b - a) > 0.0 and (point - b).dot(a - b) > 0.0
  if is_beside {
    (b - a).cross(point - a).abs() / gap(a, b)
  } else {
    min(gap(point, a), gap(point, b))
  }
}

fn inner_radius(circle: Circle) -> F64 { circle.radius * (1.0 - 1e-6) }

// Returns what a link has to keep out of: each circle, from as deep as the link's own ends lie. One
// that's centered on an end is exempt.
pub fn obstacles_of(from: Point, to: Point, circles: [Circle]) -> List<Circle> {
  circles.filter_map(circle => {
    nearest = min(gap(circle.center, from), gap(circle.center, to))
    if nearest * 100.0 <= circle.radius { return none }
    Circle { ..circle, radius: min(nearest, circle.radius) }
  })
}

pub fn enters_any(path: [Point], circles: [Circle]) -> Bool {
  circles.any(circle => comes_within(path, circle.center, inner_radius(circle) * (1.0 - 1e-7)))
}

pub fn comes_within(path: [Point], point: Point, reach: F64) -> Bool {
  for k in 1..path.size {
    (a, b) = (path[k - 1], path[k])

    // The test against the segment's box only saves time.
    outside = (a.min(b) - point).max(point - a.max(b))
    if outside.x < reach and outside.y < reach and gap_to_segment(point, a, b) < reach {
      return true
    }
  }

  false
}

// Returns the length of a clear path of at most `max_length`, if it finds one. This is Dijkstra's
// search over twelve points just outside each rim, so its path is a little longer than the best.
pub fn plain_way_around(from: Point, to: Point, circles: [Circle], max_length: F64) -> F64? {
  // Leaving out what's too far off to matter only saves time.
  obstacles = circles.filter(circle => {
    gap(from, circle.center) + gap(circle.center, to) <= max_length + 3.0 * circle.radius
  })

  var unvisited: List<(Point, F64)> = [(from, 0.0), (to, F64.infinity())]
  for circle in obstacles {
    for i in 0..12 {
      angle = F64(i) * tau / 12.0
      point = circle.center + Point { x: angle.cos(), y: angle.sin() } * (circle.radius * 1.04)
      if not enters_any([point, point], obstacles) { unvisited.push((point, F64.infinity())) }
    }
  }

  while unvisited.find_min_by(((point, length)) => length + gap(point, to)) is some(at) {
    (here, so_far) = unvisited.swap_remove(at)
    if not (so_far + gap(here, to) <= max_length) { return none }
    if here == to { return so_far }
    for edit next in unvisited {
      length = so_far + gap(here, next.0)
      if length < next.1
          and length + gap(next.0, to) <= max_length
          and not enters_any([here, next.0], obstacles) {
        next.1 = length
      }
    }
  }

  none
}
