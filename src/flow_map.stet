// What a flow map holds, and how each stretch's traffic is added up.

import ./geometry { Point }
import ./layout { Layout, Step }
import ./order { Order }
import ./strand { Strand }

pub data Stretch {
  // Join these with straight segments.
  points: List<Point>,
  // The positions of the links that it carries, in order.
  links: List<Int>,
  // The total weight that travels from its first point to its last, and the other way.
  forward: F64,
  backward: F64,
}

pub data FlowMap {
  stretches: List<Stretch>,
  // For each link, in the links' order, the stretches that it takes from its start to its end.
  ways: List<List<Step>>,
}

// The layout and the strands go by rank, and the result by position. Weights are added by rank, so
// that the caller's order can't change how a total rounds.
pub fn tally(layout: Layout, strands: [Strand], order: Order) -> FlowMap {
  var stretches =
    layout.lines.map(points => Stretch { points, links: [], forward: 0.0, backward: 0.0 })
  for rank, way in layout.ways {
    weight = strands[rank].weight
    for step in way {
      edit stretch = stretches[step.stretch]
      if step.is_forward { stretch.forward += weight } else { stretch.backward += weight }
    }
  }

  ways = order.ranks.map(rank => layout.ways[rank])
  for link, way in ways {
    for step in way { stretches[step.stretch].links.push(link) }
  }

  FlowMap { stretches, ways }
}
