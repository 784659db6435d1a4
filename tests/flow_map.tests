// Tries the flow map on small networks, whose stretches are known.

import bundling { Circle, FlowMap, Options }
import ./audit { comes_within, length_of }
import ./flow_audit { crossing, east_and_west, map_in }
import ./helpers { Stroke, at, draw, eastward, network_of_strokes, westward }

const merging = Options { merge_distance: 2.0 }
const straight = Options { ..merging, strength: 0.0 }

// Every map that's drawn here is audited too.
fn map_of(strokes: [Stroke], options: Options = merging, circles: [Circle] = []) -> FlowMap {
  network = network_of_strokes(strokes, options, circles)
  drawing = network.draw()
  expect flow_audit.check(network, drawing) succeeds
  map_in(drawing)
}

test "there's no flow map unless it's asked for" {
  expect draw([eastward(0.0), eastward(0.0)]).flow_map is none
}

test "an empty network has an empty map" {
  expect map_of([]) == FlowMap { stretches: [], ways: [] }
}

fn eastward_at(map: FlowMap, x: F64) -> List<F64> {
  crossing(map, x).map(stretch => east_and_west(stretch).0)
}

fn four_twins() -> List<Stroke> {
  [
    eastward(0.0, 3.0),
    eastward(0.0, 2.0),
    eastward(0.0, 0.0),
    Stroke { ..westward(0.0), weight: 4.0 },
  ]
}

test "links between the same places share one stretch, with a total for each direction" {
  map = map_of(four_twins(), Options { merge_distance: each(2.0, 5e-324, 1e100) })
  expect map.stretches.map(stretch => (stretch.links, east_and_west(stretch)))
    == [([0, 1, 2, 3], (5.0, 4.0))]
}

test "with lanes, each direction has its own stretch" {
  map = map_of(four_twins(), Options { ..merging, lane_gap: 1.0 })
  expect map.stretches.map(stretch => (stretch.links, east_and_west(stretch))).sorted()
    == [([0, 1, 2], (5.0, 0.0)), ([3], (0.0, 4.0))]
}

test "two bundled links share a trunk, with a branch to each end" {
  map = map_of([eastward(0.0, 3.0), eastward(10.0, 2.0)])
  expect map.stretches.map(stretch => east_and_west(stretch).0).sorted()
    == [2.0, 2.0, 3.0, 3.0, 5.0]
  expect map.ways.all(way => way.size == 3 and way[1] == map.ways[0][1])

  trunk = map.stretches[map.ways[0][1].stretch]
  expect east_and_west(trunk) == (5.0, 0.0)
  expect length_of(trunk.points) >= 70.0 and comes_within(trunk.points, at(50.0, 3.65), 2.1)
}

test "links on one line share just where they overlap, even with no room for a detour" {
  slope = each(0.0, 1.0, 0.37)
  first = Stroke { from: at(0.0, 0.0), to: at(100.0, 100.0 * slope), weight: 3.0 }
  second = Stroke { from: at(20.0, 20.0 * slope), to: at(120.0, 120.0 * slope), weight: 2.0 }
  map = map_of([first, second], Options { ..straight, max_detour: each(1.5, 1.0) })
  expect [10.0, 60.0, 110.0].map(x => eastward_at(map, x)) == [[3.0], [5.0], [2.0]]
  expect map.stretches.size == 3
}

test "parallel links share, by gentler ramps if the detour limit is tight" {
  options = Options { ..straight, max_detour: each(1.5, 1.001, 1.00005) }
  expect eastward_at(map_of([eastward(0.0, 3.0), eastward(0.4, 2.0)], options), 50.0) == [5.0]
}

test "parallel links run alone if the detour limit leaves no room" {
  map = map_of([eastward(0.0, 3.0), eastward(0.4, 2.0)], Options { ..straight, max_detour: 1.0 })
  expect map.stretches.map(stretch => stretch.points)
    == [[at(0.0, 0.0), at(100.0, 0.0)], [at(0.0, 0.4), at(100.0, 0.4)]]
}

test "a link keeps out of a circle that its companion starts in, and shares beyond it" {
  inner = Stroke { from: at(0.0, 0.0), to: at(300.0, 0.0), weight: 3.0 }
  outer = Stroke { from: at(-20.0, 0.0), to: at(300.0, 0.0), weight: 2.0 }
  circle = Circle { center: at(0.0, 0.0), radius: 10.0 }
  options = Options { ..straight, merge_distance: 12.0 }
  expect draw([inner, outer], options, [circle]).bundles.is_empty()
  expect eastward_at(map_of([inner, outer], options, [circle]), 250.0) == [5.0]
}

test "a link that's compatible with no other shares nothing, and a loop takes no stretch" {
  short = Stroke { from: at(40.0, 0.0), to: at(50.0, 0.0) }
  map = map_of([
    eastward(0.0),
    eastward(0.0),
    short,
    Stroke { from: at(7.0, 7.0), to: at(7.0, 7.0) },
  ])
  expect map.stretches
      .map(stretch => (length_of(stretch.points).round(), east_and_west(stretch).0))
      .sorted()
    == [(10.0, 1.0), (100.0, 2.0)]
  expect map.ways[3].is_empty()
}

test "compatible links that cross don't share" {
  rising = Stroke { from: at(0.0, -20.0), to: at(100.0, 20.0) }
  falling = Stroke { from: at(0.0, 20.0), to: at(100.0, -20.0) }
  expect map_of([rising, falling], Options { ..straight, min_score: 0.4 }).stretches.size == 2
}

test "blocked links each have a straight stretch of their own" {
  circle = Circle { center: at(50.0, 0.0), radius: 30.0 }
  map = map_of([eastward(0.0), eastward(0.0)], Options { ..merging, max_detour: 1.1 }, [circle])
  expect map.stretches.map(stretch => stretch.links) == [[0], [1]]
  expect map.stretches.all(stretch => stretch.points == [at(0.0, 0.0), at(100.0, 0.0)])
}

// Each link is just its two ends, in no bundle, with a stretch of its own.
fn expect_to_run_alone(strokes: [Stroke], options: Options) {
  (drawing, map) = (draw(strokes, options), map_of(strokes, options))
  expect drawing.bundles.is_empty() and map.stretches.size == strokes.size
  for link, stroke in strokes {
    expect drawing.curves[link].points == [stroke.from, stroke.to]
    expect map.ways[link].map(step => map.stretches[step.stretch].links) == [[link]]
  }
}

test "two links of no weight stay apart, but copies of one share a bundle and a stretch" {
  expect_to_run_alone([eastward(0.0, 0.0), eastward(10.0, 0.0)], merging)

  copies = [eastward(0.0, 0.0), eastward(0.0, 0.0)]
  expect draw(copies, merging).bundles == [[0, 1]]
  expect map_of(copies).stretches.map(stretch => (stretch.links, east_and_west(stretch)))
    == [([0, 1], (0.0, 0.0))]
}

test "copies run alone if they're shorter than 1e-100, and otherwise share a bundle and a stretch" {
  options = Options { merge_distance: 1.0 }
  too_short = Stroke { from: at(0.0, 0.0), to: at(1e-101, 0.0) }
  expect_to_run_alone([too_short, too_short], options)

  copies = List.filled(2, Stroke { from: at(0.0, 0.0), to: at(1e-99, 0.0) })
  expect draw(copies, options).bundles == [[0, 1]]
  expect map_of(copies, options).stretches.map(stretch => (stretch.links, east_and_west(stretch)))
    == [([0, 1], (2.0, 0.0))]
}
