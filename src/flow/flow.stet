// The way in to the flow map, which merges the links' finished curves so that their traffic can be
// added up.
//
// It's made in this order:
// 1. sharing.stet takes the links one at a time, heaviest first. For each of them,
//    - corridor.stet marks out the area around its curve that it has to keep to,
//    - twins.stet gives it the way of an earlier link with the same ends and curve, or else
//    - atlas.stet finds the roads near that corridor,
//    - runs.stet cuts those down to the runs that lie inside it,
//    - itinerary.stet chooses the rides to take along those runs,
//    - ramps.stet joins the rides to the curve, within the link's limits, and
//    - roads.stet lays new roads wherever the link isn't riding.
// 2. roads.stet cuts the roads into lines, and layout.stet checks each link's way along those.
// 3. src/thinning.stet drops points from the lines, if there's a tolerance.
// 4. flow_map.stet adds up the traffic on each line.
//
// Roads and curves are both measured by course.stet. These are the words that the files share:
// - A *road* is a path that one link lays, and later ones may follow.
// - A *leg* is a part of one road, in the direction in which a link takes it.
// - A *run* is a leg that a link could take: as much of a road as stays in its corridor.
// - A *stop* is a place on a run where the link could get on, get off or turn onto another.
// - A *hop* is a leg from one stop to another, which the itinerary tries.
// - A *ride* is the legs of the hops that were chosen, from a ramp on to the next ramp off.
// - A *way* is all that a link takes from its start to its end: first as legs, and then as steps.
// - A *line* is a piece of road between two places where legs end, so the same links take all of
//   it. A *step* is a line and a direction. (compatibility.Line, a link's straight line, is
//   unrelated.)
// - A *stretch* is a line with its links and totals, as the caller gets it.

import ../geometry { Point }
import ../input { Options }
import ../obstacle { Circle }
import ../order { Order }
import ../strand { Strand }
import ../thinning { thin_layout }
import ./flow_map { FlowMap, has_totals, lines_of }
import ./layout
import ./sharing

// The strands and paths go by rank, and the result by position.
pub fn flow_map_of(
  strands: [Strand],
  paths: [List<Point>],
  order: Order,
  circles: [Circle],
  options: Options,
) -> FlowMap? {
  proved require layout.are_curves(paths, strands, circles), order.ranks.size == strands.size

  claim (result is not none) == (options.merge_distance > 0.0)
  claim if result is some(map) {
    map.ways.size == strands.size and every link, rank in order.ranks {
      layout.is_way_for(strands[rank], map.ways[link], lines_of(map), circles)
    }
  }

  claim if result is some(map) {
    every at, stretch in map.stretches {
      has_totals(
        stretch,
        at,
        order.positions.map(i => map.ways[i]),
        strands.map(strand => strand.weight),
      )
    }
  }

  if not (options.merge_distance > 0.0) { return none }
  shared = sharing.share(strands, paths, circles, options)
  thinned = thin_layout(shared, strands, circles, options.tolerance)
  map = flow_map.tally(thinned, strands.map(strand => strand.weight), order.ranks)
  map
}
