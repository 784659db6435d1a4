// The stages of `bundle` work on sorted links and circles. These lemmas carry what's claimed of
// those over to the caller's own.

part of bundling

import ../circle_set { clears_alike }
import ../obstacle { is_clear }
import ../partners { is_alone }

proof fn strands_match_links(
  points: [Point],
  links: [Link],
  circles: [Circle],
  options: Options,
  order: Order,
  strands: [Strand],
) {
  require input.is_network(points, links, circles), order.ranks.size == links.size
  require identical(
    strands,
    strands_of(order.sorted(spans_of(points, links)), distinct(circles), options.max_detour),
  )

  claim strands.size == links.size
  claim every i, link in links {
    identical(
      strands[order.ranks[i]],
      Strand(
        points[link.from],
        points[link.to],
        link.weight,
        distinct(circles),
        options.max_detour,
      ),
    )
  }

  claim every i, link in links {
    identical(strands[order.ranks[i]].line, line_of(link, points))
      and identical(
        strands[order.ranks[i]].max_length,
        options.max_detour * distance(points[link.from], points[link.to]),
      )
      and identical(strands[order.ranks[i]].weight, link.weight)
  }

  claim every i, link in links {
    if is_clear([points[link.from], points[link.to]], circles) {
      strands[order.ranks[i]].route.size == 2
    }
  } by {
    clears_alike([points[link.from], points[link.to]], circles)
  }

  claim every rank, strand in strands {
    identical(strand.line, line_of(links[order.positions[rank]], points))
  }

  claim every i in 0..links.size {
    if not has_partner(i, points, links, options.min_score) {
      is_alone(order.ranks[i], strands, options.min_score)
    }
  }

  claim every a in 0..links.size {
    every b in 0..links.size {
      if are_paired(strands[order.ranks[a]], strands[order.ranks[b]], options.min_score) {
        are_partners(links[a], links[b], points, options.min_score)
      }
    }
  }

  claim every a in 0..links.size {
    every b in 0..links.size {
      strands[order.ranks[a]].line.opposes(strands[order.ranks[b]].line)
        == line_of(links[a], points).opposes(line_of(links[b], points))
    }
  }

  claim identical(order.positions.map(i => links[i].weight), strands.map(strand => strand.weight))
}

// What keeps out of the sorted circles keeps out of those that were given.
proof fn given_circles_are_kept(
  circles: [Circle],
  order: Order,
  strands: [Strand],
  curves: [Curve],
  found: FlowMap?,
) {
  require order.ranks.size == strands.size, curves.size == strands.size
  require every i, curve in curves { strands[order.ranks[i]].allows(curve.points) }
  require every curve in curves {
    curve.is_blocked == not is_clear(curve.points, distinct(circles))
  }

  require if found is some(map) {
    map.ways.size == strands.size and every i, rank in order.ranks {
      layout.is_way_for(strands[rank], map.ways[i], lines_of(map), distinct(circles))
    }
  }

  claim every curve in curves { curve.is_blocked == not is_clear(curve.points, circles) } by {
    clears_alike(curve.points, circles)
  }

  claim if found is some(map) {
    every i, rank in order.ranks {
      layout.is_way_for(strands[rank], map.ways[i], lines_of(map), circles)
    }
  }
}
