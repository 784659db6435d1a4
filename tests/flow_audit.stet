// Checks a flow map against the rules in NOTES.md and README.md, for the tests and the scripts.
// Like audit.stet, it shares no code with the package.

import bundling { Drawing, FlowMap, Point, Stretch }
import parallel
import ./audit { Network, enters_any, gap, gap_to_segment, length_of, obstacles_of }

pub type Rule =
  | has_map
  | one_way_each
  | stretch_is_a_line
  | stretch_carries_a_link
  | lists_its_links
  | totals_its_links
  | stretch_is_whole
  | one_way_with_lanes
  | loop_takes_none
  | way_unbroken
  | taken_once
  | near_curve
  | within_detour
  | clear_of_circles
  | loner_shares_nothing

// Fails with the first rule that the drawing's flow map breaks.
pub fn check(network: Network, drawing: Drawing) fails Rule {
  map = drawing.flow_map else fail :has_map
  if map.ways.size != network.links.size { fail :one_way_each }
  check_stretches(network, map)
  parallel.each_index(network.links.size, link => check_way(network, drawing, map, link))
}

fn check_stretches(network: Network, map: FlowMap) fails Rule {
  var takers = List.filled(map.stretches.size, List<(Int, Bool)>())
  for link, way in map.ways {
    for step in way { takers[step.stretch].push((link, step.is_forward)) }
  }

  for at, stretch in map.stretches {
    if stretch.points.all(point => point == stretch.points[0]) { fail :stretch_is_a_line }
    if stretch.links.is_empty() { fail :stretch_carries_a_link }
    if stretch.links != takers[at].map(((link, _)) => link) { fail :lists_its_links }
    for (total, direction) in [(stretch.forward, true), (stretch.backward, false)] {
      weight = takers[at]
        .filter(((_, is_forward)) => is_forward == direction)
        .sum(((link, _)) => network.links[link].weight)
      if not total.is_near(weight, weight * 1e-12) { fail :totals_its_links }
    }

    if network.options.lane_gap > 0.0 and takers[at].any(taker => taker.1 != takers[at][0].1) {
      fail :one_way_with_lanes
    }
  }
}

fn check_way(network: Network, drawing: Drawing, map: FlowMap, link: Int) fails Rule {
  (from, to) = network.ends(link)
  (way, curve) = (map.ways[link], drawing.curves[link])
  if (from == to) != way.is_empty() { fail :loop_takes_none }
  if way.is_empty() { return }

  if Set.of(way.map(step => step.stretch)).size < way.size { fail :taken_once }
  for k in 1..way.size {
    if all_carry_on(map, way[k - 1].stretch, way[k].stretch) { fail :stretch_is_whole }
  }

  path = path_of(map, link)
  if path[0] != from or path[path.size - 1] != to { fail :way_unbroken }
  check_limits(network, link, path, curve.is_blocked)

  rounding = 1e-14 * (from.length() + length_of(curve.points))
  if not stays_within(path, curve.points, network.options.merge_distance + rounding) {
    fail :near_curve
  }

  if curve.is_blocked or not may_have_free_partner(network, drawing, link) {
    own = map.stretches[way[0].stretch]
    if way.size > 1 or own.links != [link] or path != curve.points { fail :loner_shares_nothing }
  }
}

// Checks that a path for this link keeps its detour limit, and the rule on circles.
pub fn check_limits(network: Network, link: Int, path: [Point], is_blocked: Bool) fails Rule {
  (from, to) = network.ends(link)
  if not (length_of(path) <= network.options.max_detour * gap(from, to) * (1.0 + 2e-12)) {
    fail :within_detour
  }

  if not is_blocked and enters_any(path, obstacles_of(from, to, network.circles)) {
    fail :clear_of_circles
  }
}

// Whether two stretches have the same links, and each goes straight from one to the other.
fn all_carry_on(map: FlowMap, a: Int, b: Int) -> Bool {
  links = map.stretches[a].links
  links == map.stretches[b].links and links.all(link => {
    way = map.ways[link].map(step => step.stretch)
    way.find(a) is some(first) and way.find(b) is some(second) and (first - second).abs() == 1
  })
}

fn may_have_free_partner(network: Network, drawing: Drawing, link: Int) -> Bool {
  for other, curve in drawing.curves {
    if not curve.is_blocked and audit.may_be_partners(network, link, other) { return true }
  }

  false
}

pub fn map_in(drawing: Drawing) -> FlowMap { drawing.flow_map else panic("a map was asked for") }

// Joins the stretches of a link's way.
pub fn path_of(map: FlowMap, link: Int) -> List<Point> fails Rule {
  var path = List<Point>()
  for step in map.ways[link] {
    line = map.stretches[step.stretch].points
    points = if step.is_forward { line } else { line.reversed() }
    if path.pop() is some(end) and end != points[0] { fail :way_unbroken }
    path.append(points)
  }

  path
}

// Returns the stretches that cross a vertical line.
pub fn crossing(map: FlowMap, x: F64) -> List<Stretch> {
  map.stretches.filter(stretch => {
    stretch.points.any(point => point.x < x) and stretch.points.any(point => point.x >= x)
  })
}

// Returns the weights that go east and west along a stretch.
pub fn east_and_west(stretch: Stretch) -> (F64, F64) {
  is_eastward = stretch.points[0].x < stretch.points[stretch.points.size - 1].x
  if is_eastward {
    (stretch.forward, stretch.backward)
  } else {
    (stretch.backward, stretch.forward)
  }
}

// Tries the ends of each of the path's segments, and seven places between them.
fn stays_within(path: [Point], curve: [Point], reach: F64) -> Bool {
  var segment = 1
  for k in 1..path.size {
    for eighth in 0..=8 {
      place = path[k - 1].mix(path[k], F64(eighth) / 8.0)

      // Trying the segment that was near the last place only saves time.
      if gap_to_segment(place, curve[segment - 1], curve[segment]) <= reach { continue }
      segment = List
          .filled_by(curve.size - 1, i => i + 1)
          .first_where(i => gap_to_segment(place, curve[i - 1], curve[i]) <= reach)
        else return false
    }
  }

  true
}
