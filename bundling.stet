// Draws compatible links together into bundles, to clear space in a crowded network.

pub module

import parallel
import ./src/attraction
import ./src/obstacle
import ./src/compatibility { Line }
import ./src/geometry { distance, joins }
import ./src/ink
import ./src/input
import ./src/lanes
import ./src/membership { Tracks }
import ./src/partners { partners_of }
import ./src/strand { Strand }

// This is std's `Vec2<F64>`, with the fields `x` and `y`.
pub type Point = geometry.Point
pub type Link = input.Link
pub type Circle = obstacle.Circle
pub type Options = input.Options
pub type Ink = ink.Ink
pub type Problem = input.Problem

pub data Curve {
  // Join these with straight segments. A straight link has just its two ends.
  points: List<Point>,
  // The position of its bundle in the drawing's list, if it's in one.
  bundle: Int?,
  // It enters a circle, since there's no way around within the detour limit.
  is_blocked: Bool,
}

pub fn Curve.length(self) -> F64 { geometry.path_length(@points) }

pub data Drawing {
  // One curve for each link, in the links' order.
  curves: List<Curve>,
  // Each bundle lists the positions of two or more links that run together, in order.
  bundles: List<List<Int>>,
  // `ink.saved()` is the fraction of the straight links' ink that the curves save.
  ink: Ink,
}

// Bends compatible links toward each other, and all links around the circles.
pub fn bundle(
  points: [Point],
  links: [Link],
  circles: [Circle] = [],
  options: Options = Options {},
) -> Drawing fails Problem {
  // It only refuses input that's out of range.
  claim succeeds == (input.is_network(points, links, circles) and input.are_in_range(options))

  // Every link comes back as exactly one curve, and its endpoints don't move.
  claim if succeeds { result.curves.size == links.size }
  claim if succeeds {
    every i, link in links {
      joins(result.curves[i].points, points[link.from], points[link.to])
    }
  }

  // A curve is the straight line itself, or else within the detour limit.
  claim if succeeds {
    every i, link in links {
      result.curves[i].points.size == 2
        or result.curves[i].length()
          <= options.max_detour * distance(points[link.from], points[link.to])
    }
  }

  // A link with no compatible partner and no obstacle in its way stays straight.
  claim if succeeds {
    every i, link in links {
      if not has_partner(i, points, links, options.min_score)
          and not circles.any(circle => circle.obstructs([points[link.from], points[link.to]])) {
        result.curves[i].points.size == 2
      }
    }
  }

  // No curve enters a circle without my being told, unless it ends there.
  claim if succeeds {
    every curve in result.curves {
      curve.is_blocked == circles.any(circle => circle.obstructs(curve.points))
    }
  }

  input.check_network(points, links, circles)
  input.check_options(options)

  strands = parallel.map(links, link => {
    Strand(points[link.from], points[link.to], link.weight, circles, options.max_detour)
  })

  partners = parallel.filled_by(links.size, i => partners_of(i, strands, options.min_score))
  var paths = attraction.attract(strands, partners, options.strength)
  has_lanes = options.lane_gap > 0.0
  if has_lanes {
    paths = lanes.separate(strands, paths, options.min_score, options.lane_gap)
  }

  bundles = Tracks(strands, paths, options.min_score).bundles(has_lanes)

  // Each finished path is tested against every circle, so this doesn't rely on the routing.
  var curves = parallel.map(paths, path => Curve {
    points: path,
    bundle: none,
    is_blocked: circles.any(circle => circle.obstructs(path)),
  })

  for at, members in bundles {
    for link in members { curves[link].bundle = at }
  }

  Drawing { curves, bundles, ink: ink.estimate(paths) }
}

// Scores two links, each given by its two ends, from 0 to 1. The score is the product of:
// - direction: the squared cosine of the angle between them
// - length: the shorter length divided by the longer
// - nearness: their mean length, divided by that plus the distance between their middles
pub fn score(a: (Point, Point), b: (Point, Point)) -> F64 {
  compatibility.score(Line(a.0, a.1), Line(b.0, b.1))
}

spec fn has_partner(link: Int, points: [Point], links: [Link], min_score: F64) -> Bool {
  own = (points[links[link].from], points[links[link].to])
  any i, other in links {
    i != link and score(own, (points[other.from], points[other.to])) >= min_score
  }
}
