// Tries the rules on thinning on generated networks.

import bundling { Circle, Options, Point }
import random
import ./audit { Network, enters_any, gap, obstacles_of }
import ./helpers { coarse_network, maze_of, pick, shores_of, two_town_crowd, wild_network }
import ./networks { weave }
import ./thinning_audit { is_flat, is_thinned, with_tolerance }

// Most of the distances are in proportion to the network, and the rest are the extremes.
fn thinned_at_random(network: Network, seed: Int) -> Network {
  var rng = random.new(seed +% 2)
  size = network.points.map(point => gap(point, network.points[0])).max() else 0.0
  merge_distance = min(size * pick(edit rng, [0.0, 0.001, 0.02, 0.02, 0.2]), 1e100)
  fitting = min(size * pick(edit rng, [1e-16, 1e-9, 0.001, 0.01, 0.1]), 1e100)
  tolerance = pick(edit rng, [fitting, fitting, fitting, fitting, 5e-324, 1e100])
  Network { ..network, options: Options { ..network.options, merge_distance, tolerance } }
}

fn expect_sound_thinning(network: Network) {
  expect thinning_audit.check(network, network.draw(), with_tolerance(network, 0.0).draw()) succeeds
}

test "every thinned drawing keeps the rules" (seed: Int) {
  expect_sound_thinning(thinned_at_random(coarse_network(seed), seed))
}

test "a thinned drawing keeps the rules if its links wind among walls, or end inside circles" (
  seed: Int,
) {
  set_time_limit(120s)
  expect_sound_thinning(thinned_at_random(each(maze_of(seed), shores_of(seed)), seed))
}

test "a thinned crowd keeps the rules" {
  set_time_limit(120s)
  crowd = two_town_crowd(each(0..4))
  options = Options { ..crowd.options, merge_distance: 1.0, tolerance: each(0.1, 1e100) }
  expect_sound_thinning(Network { ..crowd, options })
}

// Measures each curve as a caller would, with no allowance for rounding.
fn expect_exact_limits(network: Network) {
  (drawing, full) = (network.draw(), with_tolerance(network, 0.0).draw())
  expect drawing.bundles == full.bundles and drawing.ink == full.ink
  for link, curve in drawing.curves {
    expect is_thinned(curve.points, full.curves[link].points, network.options.tolerance)
    (from, to) = network.ends(link)
    expect curve.points.size == 2
      or curve.length() <= network.options.max_detour * (to - from).length()
  }
}

// The audit's own measures are too rough to judge the rest of the rules here.
test "sizes that are wildly apart still only lose points" (seed: Int) {
  expect_exact_limits(thinned_at_random(wild_network(seed), seed))
}

test "curves whose segments were once too short for the audit to measure only lose points" {
  seed = each(338, 3005, 108618, 301049)
  expect_exact_limits(thinned_at_random(wild_network(seed), seed))
}

test "a curve keeps its detour limit where thinning would round it over" {
  seed = each(847, 2421, 101449)
  expect_exact_limits(thinned_at_random(coarse_network(seed), seed))
}

// Tries every segment, to find the fewest points that a curve could keep.
fn fewest_points(line: [Point], circles: [Circle], tolerance: F64) -> Int {
  obstacles = obstacles_of(line[0], line[line.size - 1], circles)
  var fewest = List.filled_by(line.size, end => end + 1)
  for end in 1..line.size {
    for start in 0..end {
      if is_flat(line[start..end + 1], tolerance)
          and not enters_any([line[start], line[end]], obstacles) {
        fewest[end] = min(fewest[end], fewest[start] + 1)
      }
    }
  }

  fewest[line.size - 1]
}

test "each curve keeps the fewest points that it can" {
  set_time_limit(120s)
  network = each(weave(), two_town_crowd(each(0..4)))
  tolerance = each(0.1, 2.0, 1e100)
  full = network.draw().curves
  for link, curve in with_tolerance(network, tolerance).draw().curves {
    expect curve.points.size == fewest_points(full[link].points, network.circles, tolerance)
  }
}

test "a curve keeps the same points when it's moved, or scaled along with the tolerance" {
  set_time_limit(120s)
  (scale, offset) = each((3.0, Point.zero()), (1.0, Point { x: 50.0, y: 50.0 }))
  moved = Network { ..weave(), points: weave().points.map(point => point * scale + offset) }
  before = with_tolerance(weave(), 0.5).draw().curves
  for link, curve in with_tolerance(moved, 0.5 * scale).draw().curves {
    expect curve.points.size == before[link].points.size
    for i, point in curve.points {
      expect gap((point - offset) / scale, before[link].points[i]) <= 0.001
    }
  }
}
