// Finds each link's path: first its route around the circles, and then its bend toward its
// partners.

import parallel
import ./attraction
import ./geometry { Point }
import ./input { Options }
import ./lanes
import ./obstacle { Circle, is_clear }
import ./order { Span }
import ./partners { draws_of, is_alone, partners_of }
import ./strand { Strand, copies_match }

// Returns each link's limits, and the route that it would take alone.
pub fn strands_of(spans: [Span], circles: [Circle], max_detour: F64) -> List<Strand> {
  claim never panics

  parallel.map(spans, span => Strand(span.from, span.to, span.weight, circles, max_detour))
}

// Returns each link's finished path.
pub fn bend(strands: [Strand], circles: [Circle], options: Options) -> List<List<Point>> {
  proved require every strand in strands { strand.allows(strand.route) }

  claim result.size == strands.size
  claim every i, strand in strands { strand.allows(result[i]) }
  claim every i, strand in strands {
    is_clear(result[i], circles) or identical(result[i], strand.route)
  }

  claim every i, strand in strands {
    if is_alone(i, strands, options.min_score) { identical(result[i], strand.route) }
  }

  claim copies_match(strands, result)

  draws = draws_of(strands, options.min_score)
  partners = parallel.map(strands, strand => partners_of(strand, strands, draws, options.min_score))
  var paths = attraction.attract(strands, partners, options.strength)
  if options.lane_gap > 0.0 {
    paths = lanes.separate(strands, paths, options.min_score, options.lane_gap)
  }

  // Rounding can let a bent path into a circle that's tiny for its place. Its route was tested.
  parallel.filled_by(strands.size, i => {
    if is_clear(paths[i], circles) { paths[i] } else { strands[i].route }
  })
}
