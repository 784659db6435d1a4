// Compares drawings and curves, to show what the input's order and some options don't change.

part of bundling

import ../circle_set { distinct_alike }
import ../flow/sharing
import ../obstacle { is_among }
import ../order { Span, sorts_alike }
import ../thinning { is_thinned, thin_layout }

// If two networks have the same links in any order, then those can be matched one to one, so that
// each has the same ends, weight, curve and companions as its match. The ink is the same too, as
// are the flow map's stretches and totals, and each link's way.
pub proof fn order_is_ignored(
  points: [Point],
  links: [Link],
  other_points: [Point],
  other_links: [Link],
  circles: [Circle],
  options: Options,
) {
  require input.is_network(points, links, circles),
    input.is_network(other_points, other_links, circles)
  require input.are_in_range(options)
  require is_permutation(spans_of(points, links), spans_of(other_points, other_links))

  spec spans = spans_of(points, links)
  spec other_spans = spans_of(other_points, other_links)
  spec drawing = bundle(points, links, circles, options)
  spec other = bundle(other_points, other_links, circles, options)

  // Links match if they have the same rank. `Order` claims that each link has a rank of its own.
  spec here = Order(spans).positions
  spec there = Order(other_spans).positions
  claim here.size == links.size and there.size == links.size and other_links.size == links.size
  claim every rank in 0..links.size {
    identical(spans[here[rank]], other_spans[there[rank]])
      and identical(drawing.curves[here[rank]].points, other.curves[there[rank]].points)
      and drawing.curves[here[rank]].is_blocked == other.curves[there[rank]].is_blocked
  }

  claim every a in 0..links.size {
    every b in 0..links.size {
      are_together(here[a], here[b], drawing.bundles)
        == are_together(there[a], there[b], other.bundles)
    }
  }

  claim identical(drawing.ink, other.ink)
  claim if drawing.flow_map is some(map) and other.flow_map is some(other_map) {
    identical(lines_of(map), lines_of(other_map))
      and (every rank in 0..links.size {
        identical(map.ways[here[rank]], other_map.ways[there[rank]])
      })
      and every at, stretch in map.stretches {
        identical(stretch.forward, other_map.stretches[at].forward)
          and identical(stretch.backward, other_map.stretches[at].backward)
      }
  }

  sorts_alike(spans, other_spans)
  goes_by_rank(points, links, circles, options, Order(spans).sorted(spans))
  goes_by_rank(other_points, other_links, circles, options, Order(spans).sorted(spans))
}

// If two lists have the same circles, in any order and with any repeats, they give the same
// drawing.
pub proof fn circles_are_a_set(
  points: [Point],
  links: [Link],
  circles: [Circle],
  other_circles: [Circle],
  options: Options,
) {
  require input.is_network(points, links, circles), input.is_network(points, links, other_circles)
  require input.are_in_range(options)
  require every circle in circles { is_among(circle, other_circles) }
  require every circle in other_circles { is_among(circle, circles) }

  claim identical(
    bundle(points, links, circles, options),
    bundle(points, links, other_circles, options),
  )

  distinct_alike(circles, other_circles)
}

// Links with the same start, end and weight get exactly the same curve.
pub proof fn copies_are_drawn_alike(
  points: [Point],
  links: [Link],
  circles: [Circle],
  options: Options,
  a: Int,
  b: Int,
) {
  require input.is_network(points, links, circles), input.are_in_range(options)
  require 0 <= a < links.size, 0 <= b < links.size
  require identical(spans_of(points, links)[a], spans_of(points, links)[b])

  spec drawing = bundle(points, links, circles, options)
  claim identical(drawing.curves[a].points, drawing.curves[b].points)
  claim drawing.curves[a].is_blocked == drawing.curves[b].is_blocked

  spec order = Order(spans_of(points, links))
  spec sorted = order.sorted(spans_of(points, links))
  goes_by_rank(points, links, circles, options, sorted)
  prove order.positions[order.ranks[a]] == a and order.positions[order.ranks[b]] == b
}

// Asking for a flow map changes no curve, no bundle and no ink.
pub proof fn merge_distance_is_ignored(
  points: [Point],
  links: [Link],
  circles: [Circle],
  options: Options,
) {
  require input.is_network(points, links, circles), input.are_in_range(options)

  spec drawing = bundle(points, links, circles, options)
  spec plain = bundle(points, links, circles, Options { ..options, merge_distance: 0.0 })
  claim identical(drawing.curves, plain.curves)
  claim identical(drawing.bundles, plain.bundles) and identical(drawing.ink, plain.ink)
}

// A tolerance only drops points, and each of those is within it of the segment that replaces it.
// It changes no bundle, no ink and no traffic.
pub proof fn tolerance_only_drops_points(
  points: [Point],
  links: [Link],
  circles: [Circle],
  options: Options,
) {
  require input.is_network(points, links, circles), input.are_in_range(options)

  spec drawing = bundle(points, links, circles, options)
  spec full = bundle(points, links, circles, Options { ..options, tolerance: 0.0 })
  claim identical(drawing.bundles, full.bundles) and identical(drawing.ink, full.ink)
  claim drawing.curves.size == full.curves.size
  claim every link, curve in drawing.curves {
    is_thinned(curve.points, full.curves[link].points, options.tolerance)
      and curve.bundle == full.curves[link].bundle
      and curve.is_blocked == full.curves[link].is_blocked
  }

  claim (drawing.flow_map is none) == (full.flow_map is none)
  claim if drawing.flow_map is some(map) and full.flow_map is some(full_map) {
    identical(map.ways, full_map.ways)
      and map.stretches.size == full_map.stretches.size
      and every at, stretch in map.stretches {
        is_thinned(stretch.points, full_map.stretches[at].points, options.tolerance)
          and identical(stretch.links, full_map.stretches[at].links)
          and identical(stretch.forward, full_map.stretches[at].forward)
          and identical(stretch.backward, full_map.stretches[at].backward)
      }
  }

  // Both drawings are made from the same paths.
  spec sorted = Order(spans_of(points, links)).sorted(spans_of(points, links))
  spec sorted_circles = distinct(circles)
  spec strands = strands_of(sorted, sorted_circles, options.max_detour)
  spec paths = bend(strands, sorted_circles, options)
  prove identical(paths, bend(strands, sorted_circles, Options { ..options, tolerance: 0.0 }))
  prove layout.are_curves(paths, strands, sorted_circles)

  // These steps only make the proof quicker.
  spec ranks = Order(spans_of(points, links)).ranks
  spec thinned = thin_curves(strands, paths, sorted_circles, options.tolerance)
  prove every link, curve in full.curves { identical(curve.points, paths[ranks[link]]) }
  prove every link, curve in drawing.curves { identical(curve.points, thinned[ranks[link]]) }
  prove every link, curve in drawing.curves { curve.bundle == full.curves[link].bundle }
}

// All that's drawn is worked out from the sorted links.
proof fn goes_by_rank(
  points: [Point],
  links: [Link],
  circles: [Circle],
  options: Options,
  sorted: [Span],
) {
  require input.is_network(points, links, circles), input.are_in_range(options)
  require identical(sorted, Order(spans_of(points, links)).sorted(spans_of(points, links)))

  spec drawing = bundle(points, links, circles, options)
  spec positions = Order(spans_of(points, links)).positions
  spec sorted_circles = distinct(circles)
  spec strands = strands_of(sorted, sorted_circles, options.max_detour)
  spec paths = bend(strands, sorted_circles, options)
  spec thinned = thin_curves(strands, paths, sorted_circles, options.tolerance)
  spec groups = Tracks(strands, paths, options.min_score).bundles(options.lane_gap > 0.0)
  claim every rank in 0..links.size {
    identical(spans_of(points, links)[positions[rank]], sorted[rank])
      and identical(drawing.curves[positions[rank]].points, thinned[rank])
      and drawing.curves[positions[rank]].is_blocked == strands[rank].is_blocked
  }

  claim every a in 0..links.size {
    every b in 0..links.size {
      are_together(positions[a], positions[b], drawing.bundles) == are_together(a, b, groups)
    }
  }

  claim identical(drawing.ink, ink.estimate(paths))

  spec full = sharing.share(strands, paths, sorted_circles, options)
  spec shared = thin_layout(full, strands, sorted_circles, options.tolerance)
  claim layout.are_curves(paths, strands, sorted_circles)
  claim if layout.are_curves(paths, strands, sorted_circles) and drawing.flow_map is some(map) {
    identical(lines_of(map), shared.lines)
      and (every rank in 0..links.size { identical(map.ways[positions[rank]], shared.ways[rank]) })
      and every at, stretch in map.stretches {
        has_totals(stretch, at, shared.ways, strands.map(strand => strand.weight))
      }
  }

  // These steps only make the proof quicker.
  prove layout.are_curves(paths, strands, sorted_circles)
  prove drawing.curves.size == links.size
  prove every link, rank in Order(spans_of(points, links)).ranks {
    drawing.curves[link].is_blocked == strands[rank].is_blocked
  }

  prove every link, rank in Order(spans_of(points, links)).ranks {
    identical(drawing.curves[link].points, thinned[rank])
      and drawing.curves[link].is_blocked == strands[rank].is_blocked
  }
}
