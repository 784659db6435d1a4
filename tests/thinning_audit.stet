// Checks a thinned drawing against the same network's at tolerance 0, for the tests and the
// scripts. Like audit.stet, it shares no code with the package.

import bundling { Curve, Drawing, FlowMap, Options, Point }
import parallel
import ./audit { Network, gap, gap_to_segment, length_of }
import ./flow_audit { check_limits, path_of }

pub type Rule =
  | same_bundles
  | same_ink
  | only_points_go
  | same_ways
  | same_traffic
  | curve_is_thinned
  | stretch_is_thinned
  | stretch_is_a_line
  | loner_has_its_curve
  | true_length

pub fn with_tolerance(network: Network, tolerance: F64) -> Network {
  Network { ..network, options: Options { ..network.options, tolerance } }
}

// Fails with the first rule that the drawing breaks. `full` is the drawing at tolerance 0.
pub fn check(network: Network, drawing: Drawing, full: Drawing) fails Rule | flow_audit.Rule {
  if drawing.bundles != full.bundles { fail :same_bundles }
  if drawing.ink != full.ink { fail :same_ink }
  if drawing.curves.size != full.curves.size { fail :only_points_go }
  parallel.each_index(network.links.size, link => {
    check_curve(network, link, drawing.curves[link], full.curves[link])
  })

  if (drawing.flow_map is none) != (full.flow_map is none) { fail :only_points_go }
  if drawing.flow_map is some(map) and full.flow_map is some(full_map) {
    check_stretches(map, full_map, network.options.tolerance)
    parallel.each_index(network.links.size, link => {
      check_way(
        network,
        link,
        map,
        drawing.curves[link],
        is_alone(full_map, link, full.curves[link]),
      )
    })
  }
}

fn check_way(network: Network, link: Int, map: FlowMap, curve: Curve, is_loner: Bool)
    fails Rule | flow_audit.Rule {
  path = path_of(map, link)
  check_limits(network, link, path, curve.is_blocked)
  if is_loner and path != curve.points { fail :loner_has_its_curve }
}

fn check_stretches(map: FlowMap, full: FlowMap, tolerance: F64) fails Rule {
  if map.ways != full.ways { fail :same_ways }
  if map.stretches.size != full.stretches.size { fail :only_points_go }
  for at, stretch in map.stretches {
    before = full.stretches[at]
    if stretch.links != before.links { fail :same_traffic }
    if (stretch.forward, stretch.backward) != (before.forward, before.backward) {
      fail :same_traffic
    }

    if not is_thinned(stretch.points, before.points, tolerance) { fail :stretch_is_thinned }
    if stretch.points.all(point => point == stretch.points[0]) { fail :stretch_is_a_line }
  }
}

// Whether a link's whole curve is one stretch, which no other link takes.
fn is_alone(map: FlowMap, link: Int, curve: Curve) -> Bool {
  [step] = map.ways[link] else return false
  map.stretches[step.stretch].links == [link] and map.stretches[step.stretch].points == curve.points
}

fn check_curve(network: Network, link: Int, curve: Curve, full: Curve)
    fails Rule | flow_audit.Rule {
  if (Curve { ..curve, points: full.points }) != full { fail :only_points_go }
  if not is_thinned(curve.points, full.points, network.options.tolerance) { fail :curve_is_thinned }

  length = length_of(curve.points)
  if not curve.length().is_near(length, length * 1e-9) { fail :true_length }
  check_limits(network, link, curve.points, curve.is_blocked)
}

// A line may pass a point twice, so this follows every position that each kept point could have.
pub fn is_thinned(kept: [Point], full: [Point], tolerance: F64) -> Bool {
  if kept.first() != full.first() { return false }

  all_positions = List.filled_by(full.size, i => i)
  var positions: List<Int> = [0]
  for point in kept[1..] {
    positions = all_positions.filter(end => {
      full[end] == point
        and positions.any(start => start < end and is_flat(full[start..end + 1], tolerance))
    })
  }

  positions.has(full.size - 1)
}

// Whether all of a line is within the tolerance of the segment between its ends, but for rounding.
pub fn is_flat(line: [Point], tolerance: F64) -> Bool {
  (a, b) = (line[0], line[line.size - 1])
  line.all(point => {
    // Measuring in this unit keeps the products of tiny distances from underflowing.
    unit = gap(a, b) + gap(a, point)
    unit == 0.0
      or gap_to_segment((point - a) / unit, Point.zero(), (b - a) / unit)
        <= tolerance / unit + 1e-15
  })
}
