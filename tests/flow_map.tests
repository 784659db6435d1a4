// Tries the flow map on small networks, whose stretches are known.

import bundling { Circle, FlowMap, Options }
import ./flow_audit
import ./helpers { Stroke, at, draw, eastward, network_with }

const merging = Options { merge_distance: 2.0 }
const straight = Options { ..merging, strength: 0.0 }

// Every map that's drawn here is audited too.
fn map_of(strokes: [Stroke], options: Options = merging, circles: [Circle] = []) -> FlowMap {
  network = network_with(strokes, options, circles)
  drawing = network.draw()
  expect flow_audit.check(network, drawing) succeeds
  drawing.flow_map else panic("the audit found a map")
}

test "there's no flow map unless it's asked for" {
  expect draw([eastward(0.0), eastward(0.0)]).flow_map is none
}

test "an empty network has an empty map" {
  expect map_of([]) == FlowMap { stretches: [], ways: [] }
}

test "compatible links that cross don't share" {
  rising = Stroke { from: at(0.0, -20.0), to: at(100.0, 20.0) }
  falling = Stroke { from: at(0.0, 20.0), to: at(100.0, -20.0) }
  expect map_of([rising, falling], Options { ..straight, min_score: 0.4 }).stretches.size == 2
}

test "blocked links each have a straight stretch of their own" {
  circle = Circle { center: at(50.0, 0.0), radius: 30.0 }
  map = map_of([eastward(0.0), eastward(0.0)], Options { ..merging, max_detour: 1.1 }, [circle])
  expect map.stretches.map(stretch => stretch.links) == [[0], [1]]
  expect map.stretches.all(stretch => stretch.points == [at(0.0, 0.0), at(100.0, 0.0)])
}
