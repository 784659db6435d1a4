// Draws compatible links together into bundles, to clear space in a crowded network.

pub module

import parallel
import ./src/attraction
import ./src/compatibility { Line }
import ./src/geometry
import ./src/input
import ./src/strand { Strand }

// This is std's `Vec2<F64>`, with the fields `x` and `y`.
pub type Point = geometry.Point
pub type Link = input.Link
pub type Options = input.Options
pub type Problem = input.Problem

// Draw a curve by joining its points with straight segments. A straight link has just its two ends.
pub data Curve { points: List<Point> }

pub fn Curve.length(self) -> F64 { geometry.path_length(@points) }

// `curves` has one curve for each link, in the links' order.
pub data Drawing { curves: List<Curve> }

pub fn bundle(points: [Point], links: [Link], options: Options = Options {}) -> Drawing
    fails Problem {
  input.check_network(points, links)
  input.check_options(options)

  lines = links.map(link => Line(points[link.from], points[link.to]))
  weights = links.map(link => link.weight)
  strands = parallel.filled_by(links.size, i => Strand(i, lines, weights, options))
  paths = attraction.attract(strands, options.strength)
  Drawing { curves: paths.map(path => Curve { points: path }) }
}

// Scores two links, each given by its two ends, from 0 to 1. The score is the product of:
// - direction: the squared cosine of the angle between them
// - length: the shorter length divided by the longer
// - nearness: their mean length, divided by that plus the distance between their middles
pub fn score(a: (Point, Point), b: (Point, Point)) -> F64 {
  compatibility.score(Line(a.0, a.1), Line(b.0, b.1))
}
