// Draws compatible links together into bundles, to clear space in a crowded network.

pub module

part src/positions, src/proofs/bundling, src/proofs/stages

import ./src/bending { bend, strands_of }
import ./src/circle_set { distinct }
import ./src/compatibility { Line }
import ./src/flow/flow { flow_map_of }
import ./src/flow/flow_map { has_totals, lines_of, lists_takers }
import ./src/flow/layout
import ./src/geometry { distance, joins }
import ./src/ink
import ./src/input
import ./src/obstacle
import ./src/order { Order, spans_of }
import ./src/strand { way_around }
import ./src/thinning { thin_curves }

// This is std's `Vec2<F64>`, with the fields `x` and `y`.
pub type Point = geometry.Point
pub type Link = input.Link
pub type Circle = obstacle.Circle
pub type Options = input.Options
pub type Ink = ink.Ink
pub type FlowMap = flow_map.FlowMap
pub type Stretch = flow_map.Stretch
pub type Step = layout.Step
pub type Problem = input.Problem

pub data Curve {
  // Join these with straight segments. A straight link has just its two ends.
  points: List<Point>,
  // The position of its bundle in the drawing's list, if it's in one.
  bundle: Int?,
  // It goes deeper into a circle than its ends do, as there's no way around in the detour limit.
  is_blocked: Bool,
}

pub fn Curve.length(self) -> F64 { geometry.path_length(@points) }

pub data Drawing {
  // One curve for each link, in the links' order.
  curves: List<Curve>,
  // Each bundle lists the positions of two or more links that run together, in order.
  bundles: List<List<Int>>,
  // `ink.saved()` is the fraction of the straight links' ink that the curves save.
  ink: Ink,
  // There's one if the merge distance is above 0.
  flow_map: FlowMap? = none,
}

// Bends compatible links toward each other, and all links around the circles.
pub fn bundle(
  points: [Point],
  links: [Link],
  circles: [Circle] = [],
  options: Options = Options {},
) -> Drawing fails Problem {
  // Whatever the input, it returns or is refused.
  claim never panics
  claim terminates

  // It only refuses input that's out of range.
  claim succeeds == (input.is_network(points, links, circles) and input.are_in_range(options))

  // Every link comes back as exactly one curve, and its endpoints don't move.
  claim if succeeds { result.curves.size == links.size }
  claim if succeeds {
    every i, link in links {
      joins(result.curves[i].points, points[link.from], points[link.to])
    }
  }

  // A curve is the straight line itself, or else within the detour limit.
  claim if succeeds {
    every i, link in links {
      result.curves[i].points.size == 2
        or result.curves[i].length()
          <= options.max_detour * distance(points[link.from], points[link.to])
    }
  }

  // A link with no compatible partner and no obstacle in its way stays straight.
  claim if succeeds {
    every i, link in links {
      if not has_partner(i, points, links, options.min_score)
          and not circles.any(circle => circle.obstructs([points[link.from], points[link.to]])) {
        result.curves[i].points.size == 2
      }
    }
  }

  // No curve goes deeper into a circle than its own ends lie, without my being told.
  claim if succeeds {
    every curve in result.curves {
      curve.is_blocked == circles.any(circle => circle.obstructs(curve.points))
    }
  }

  // A link is blocked exactly if a search, with its whole detour limit, finds no way around. So
  // other links never block it.
  claim if succeeds {
    every i, link in links {
      result.curves[i].is_blocked
        == (way_around(
          points[link.from],
          points[link.to],
          distinct(circles),
          options.max_detour * distance(points[link.from], points[link.to]),
        ) is none)
    }
  }

  // A blocked link is straight, and in no bundle.
  claim if succeeds {
    every curve in result.curves {
      if curve.is_blocked { curve.points.size == 2 and curve.bundle is none }
    }
  }

  // A bundle lists two or more links, and no link is listed twice, in one bundle or in two.
  claim if succeeds {
    every members in result.bundles {
      members.size >= 2 and every link in members { 0 <= link < links.size }
    }
  }

  claim if succeeds {
    every link: Int { membership.times_listed(link, result.bundles) <= 1 }
  }

  // A curve names a bundle exactly if that bundle lists its link.
  claim if succeeds {
    every link, curve in result.curves {
      every at: Int {
        (curve.bundle == at) == (0 <= at < result.bundles.size and result.bundles[at].has(link))
      }
    }
  }

  // No link is bundled only with links that it isn't compatible with.
  claim if succeeds {
    every members in result.bundles {
      every a in members {
        any b in members {
          a != b and are_partners(links[a], links[b], points, options.min_score)
        }
      }
    }
  }

  // With lanes, links that run in opposite directions never share a bundle.
  claim if succeeds and options.lane_gap > 0.0 {
    every members in result.bundles {
      every a in members {
        every b in members {
          a == b or not line_of(links[a], points).opposes(line_of(links[b], points))
        }
      }
    }
  }

  // There's a flow map exactly if I ask for one, and it has a way for each link.
  claim if succeeds {
    (result.flow_map is not none) == (options.merge_distance > 0.0)
  }

  claim if succeeds and result.flow_map is some(map) { map.ways.size == links.size }

  // Each way is unbroken from its link's start to its end, and takes no stretch twice.
  claim if succeeds and result.flow_map is some(map) {
    every i, link in links {
      layout.is_unbroken(map.ways[i], lines_of(map), points[link.from], points[link.to])
    }
  }

  // No way exceeds its detour limit, or enters a circle that its curve has to keep out of.
  claim if succeeds and result.flow_map is some(map) {
    every i, link in links {
      layout.keeps_limits(
        layout.traced(map.ways[i], lines_of(map), points[link.from]),
        options.max_detour * distance(points[link.from], points[link.to]),
        circles,
        result.curves[i].is_blocked,
      )
    }
  }

  // Each stretch lists and totals exactly the links whose ways take it. Weights are added by rank.
  claim if succeeds and result.flow_map is some(map) {
    every at, stretch in map.stretches { lists_takers(stretch.links, at, map.ways) }
  }

  claim if succeeds and result.flow_map is some(map) {
    every at, stretch in map.stretches {
      has_totals(
        stretch,
        at,
        Order(spans_of(points, links)).positions.map(i => map.ways[i]),
        Order(spans_of(points, links)).positions.map(i => links[i].weight),
      )
    }
  }

  input.check_network(points, links, circles)
  input.check_options(options)

  // Sort the links and the circles, so that the caller's order can't change the picture.
  spans = spans_of(points, links)
  order = Order(spans)
  sorted_circles = distinct(circles)

  // Route each link around the circles, and then bend it toward its partners.
  strands = strands_of(order.sorted(spans), sorted_circles, options.max_detour)
  proof strands_match_links(points, links, circles, options, order, strands)
  paths = bend(strands, sorted_circles, options)

  // The bundles, the ink and the flow map all go by the paths as they are before thinning.
  bundles = bundles_of(strands, paths, order, options)
  thinned = thin_curves(strands, paths, sorted_circles, options.tolerance)
  curves = curves_of(strands, thinned, order.ranks, bundles)
  map = flow_map_of(strands, paths, order, sorted_circles, options)
  proof given_circles_are_kept(circles, order, strands, curves, map)

  Drawing { curves, bundles, ink: ink.estimate(paths), flow_map: map }
}

// Scores two links, each given by its two ends, from 0 to 1. The score is the product of:
// - direction: the squared cosine of the angle between them
// - length: the shorter length divided by the longer
// - nearness: their mean length, divided by that plus the distance between their middles
pub fn score(a: (Point, Point), b: (Point, Point)) -> F64 {
  compatibility.score(Line(a.0, a.1), Line(b.0, b.1))
}

// This goes by scores alone, as SPEC.md does, so a blocked link counts too.
spec fn has_partner(link: Int, points: [Point], links: [Link], min_score: F64) -> Bool {
  own = (points[links[link].from], points[links[link].to])
  any i, other in links {
    i != link and score(own, (points[other.from], points[other.to])) >= min_score
  }
}

spec fn line_of(link: Link, points: [Point]) -> Line { Line(points[link.from], points[link.to]) }

spec fn are_partners(a: Link, b: Link, points: [Point], min_score: F64) -> Bool {
  (first, second) = ((points[a.from], points[a.to]), (points[b.from], points[b.to]))
  score(first, second) >= min_score or score(second, first) >= min_score
}
