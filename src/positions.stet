// Lists the bundles and curves in the caller's order. They're worked out by rank, as order.stet
// explains.

part of bundling

import ./membership { Tracks, are_together }
import ./partners { are_compatible }
import ./strand { Strand }

// The strands and paths go by rank, and the result by position.
fn bundles_of(
  strands: [Strand],
  paths: [List<Point>],
  order: Order,
  options: Options,
) -> List<List<Int>> {
  proved require paths.size == strands.size, order.ranks.size == strands.size
  proved require every path in paths { path.size >= 2 }

  claim never panics
  claim terminates
  claim every link: Int { membership.times_listed(link, result) <= 1 }
  claim every a in 0..strands.size {
    every b in 0..strands.size {
      are_together(a, b, result) == are_together(
        order.ranks[a],
        order.ranks[b],
        Tracks(strands, paths, options.min_score).bundles(options.lane_gap > 0.0),
      )
    }
  }

  claim every members in result {
    members.size >= 2 and every link in members { 0 <= link < strands.size }
  }

  claim every members in result {
    every a in members {
      any b in members {
        a != b and are_paired(strands[order.ranks[a]], strands[order.ranks[b]], options.min_score)
      }
    }
  }

  claim if options.lane_gap > 0.0 {
    every members in result {
      every a in members {
        every b in members {
          a == b or not strands[order.ranks[a]].line.opposes(strands[order.ranks[b]].line)
        }
      }
    }
  }

  groups = Tracks(strands, paths, options.min_score).bundles(options.lane_gap > 0.0)
  prove every members in groups {
    every a in members {
      any b in members {
        a != b and are_paired(strands[a], strands[b], options.min_score)
      }
    }
  }

  order.relisted(groups)
}

// The strands and paths go by rank, and the bundles and the result by position.
fn curves_of(
  strands: [Strand],
  paths: [List<Point>],
  ranks: [Int],
  bundles: [List<Int>],
) -> List<Curve> {
  proved require paths.size == strands.size, every rank in ranks { 0 <= rank < strands.size }
  proved require every members in bundles {
    every link in members {
      0 <= link < ranks.size and not strands[ranks[link]].is_blocked
    }
  }

  proved require every link: Int { membership.times_listed(link, bundles) <= 1 }

  claim never panics
  claim result.size == ranks.size
  claim every link, curve in result {
    identical(curve.points, paths[ranks[link]])
      and curve.is_blocked == strands[ranks[link]].is_blocked
  }

  claim every curve in result {
    if curve.is_blocked { curve.bundle is none }
  }

  claim every link, curve in result {
    every at: Int {
      (curve.bundle == at) == (0 <= at < bundles.size and bundles[at].has(link))
    }
  }

  places = membership.places_in(bundles, ranks.size)
  List.filled_by(ranks.size, i => Curve {
    points: paths[ranks[i]],
    bundle: places[i],
    is_blocked: strands[ranks[i]].is_blocked,
  })
}

spec fn are_paired(a: Strand, b: Strand, min_score: F64) -> Bool {
  are_compatible(a, b, min_score) or are_compatible(b, a, min_score)
}
