// What a flow map holds, and how each stretch's traffic is added up.

import ../geometry { Point }
import ./layout { Layout, Step, are_distinct_lines }

pub data Stretch {
  // Join these with straight segments.
  points: List<Point>,
  // The positions of the links that it carries, in order.
  links: List<Int>,
  // The total weight that travels from its first point to its last, and the other way.
  forward: F64,
  backward: F64,
}

pub data FlowMap {
  stretches: List<Stretch>,
  // For each link, in the links' order, the stretches that it takes from its start to its end.
  ways: List<List<Step>>,
}

// The layout and the weights go by rank, and the result by position. Weights are added by rank, so
// that the caller's order can't change how a total rounds.
pub fn tally(layout: Layout, weights: [F64], ranks: [Int]) -> FlowMap {
  proved require weights.size == layout.ways.size
  proved require every rank in ranks { 0 <= rank < weights.size }
  proved require every way in layout.ways { are_distinct_lines(way, layout.lines.size) }

  claim never panics
  claim terminates
  claim identical(lines_of(result), layout.lines)
  claim result.ways.size == ranks.size
  claim every link, rank in ranks { identical(result.ways[link], layout.ways[rank]) }
  claim every at, stretch in result.stretches { lists_takers(stretch.links, at, result.ways) }
  claim every at, stretch in result.stretches { has_totals(stretch, at, layout.ways, weights) }

  ways = ranks.map(rank => layout.ways[rank])
  takers = takers_of(ways, layout.lines.size)
  forward = totals_of(layout.ways, weights, layout.lines.size, true)
  backward = totals_of(layout.ways, weights, layout.lines.size, false)
  stretches = List.filled_by(layout.lines.size, at => Stretch {
    points: layout.lines[at],
    links: takers[at],
    forward: forward[at],
    backward: backward[at],
  })

  FlowMap { stretches, ways }
}

// Returns the links whose ways take each of `count` lines.
pub fn takers_of(ways: [List<Step>], count: Size) -> List<List<Int>> {
  proved require every way in ways { are_distinct_lines(way, count) }

  claim result.size == count
  claim every at, links in result { identical(links, takers(at, ways, ways.size)) }

  var lists = List.filled(count, List<Int>())
  for link, way in ways {
    invariant every at, links in lists { identical(links, takers(at, ways, link)) }

    for step in way { lists[step.stretch].push(link) }
  }

  lists
}

fn totals_of(ways: [List<Step>], weights: [F64], count: Size, is_forward: Bool) -> List<F64> {
  proved require weights.size == ways.size, every way in ways { are_distinct_lines(way, count) }

  claim result.size == count
  claim every stretch, total in result {
    identical(total, traffic(stretch, is_forward, ways, weights, ways.size))
  }

  var totals = List.filled(count, 0.0)
  for link, way in ways {
    invariant every stretch, total in totals {
      identical(total, traffic(stretch, is_forward, ways, weights, link))
    }

    for step in way {
      if step.is_forward == is_forward { totals[step.stretch] += weights[link] }
    }
  }

  totals
}

pub spec fn lines_of(map: FlowMap) -> [List<Point>] { map.stretches.map(stretch => stretch.points) }

spec fn takes(way: [Step], stretch: Int) -> Bool {
  any step in way { step.stretch == stretch }
}

spec fn goes(way: [Step], stretch: Int, is_forward: Bool) -> Bool {
  any step in way { step.stretch == stretch and step.is_forward == is_forward }
}

// Those of the first `count` links whose ways take a stretch.
spec fn takers(stretch: Int, ways: [List<Step>], count: Int) -> [Int] {
  if count <= 0 or count > ways.size { return [] }
  takers(stretch, ways, count - 1) + if takes(ways[count - 1], stretch) { [count - 1] } else { [] }
}

// Whether these are exactly the links whose ways take a stretch, each once, and in order.
pub spec fn lists_takers(links: [Int], stretch: Int, ways: [List<Step>]) -> Bool {
  identical(links, takers(stretch, ways, ways.size))
}

// The weight of those of the first `count` links that go one way along a stretch, added in order.
spec fn traffic(
  stretch: Int,
  is_forward: Bool,
  ways: [List<Step>],
  weights: [F64],
  count: Int,
) -> F64 {
  if count <= 0 or count > ways.size or count > weights.size { return 0.0 }
  before = traffic(stretch, is_forward, ways, weights, count - 1)
  if goes(ways[count - 1], stretch, is_forward) { before + weights[count - 1] } else { before }
}

pub spec fn has_totals(stretch: Stretch, at: Int, ways: [List<Step>], weights: [F64]) -> Bool {
  identical(stretch.forward, traffic(at, true, ways, weights, ways.size))
    and identical(stretch.backward, traffic(at, false, ways, weights, ways.size))
}
