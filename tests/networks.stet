// The large networks that more than one script or test draws.

import bundling { Circle, Link, Point }
import random
import ./audit { Network }

// Gives link `i` two points of its own, at `ends(i)`.
pub fn network_between(link_count: Size, ends: fn(Int) -> (Point, Point)) -> Network {
  var points = List<Point>()
  for i in 0..link_count {
    (from, to) = ends(i)
    points.extend([from, to])
  }

  Network { points, links: List.filled_by(link_count, i => Link { from: 2 * i, to: 2 * i + 1 }) }
}

// Links that cross a square from west to east at all slants, so each curve is near very many
// others.
pub fn weave(link_count: Size = 1000) -> Network {
  network_between(link_count, i => {
    (Point { x: 0.0, y: F64(37 * i % 1000) }, Point { x: 1000.0, y: F64(91 * i % 997) })
  })
}

// Returns a point in a square 1000 wide.
pub fn anywhere(edit rng: random.Rng) -> Point { Point { x: rng.float(), y: rng.float() } * 1000.0 }

// Links between 300 points that lie anywhere. If they're weighted, a few are far heavier than most.
pub fn scattered_links(edit rng: random.Rng, count: Size, are_weighted: Bool) -> Network {
  points = List.filled_by(300, _ => anywhere(edit rng))
  links = List.filled_by(count, _ => Link {
    from: rng.below(300),
    to: rng.below(300),
    weight: if are_weighted { 1.0 / (rng.float() + 0.001) } else { 1.0 },
  })

  Network { points, links }
}

// Hundreds of these overlap, so they form walls, and shut some points in.
pub fn scattered_circles(edit rng: random.Rng, count: Size) -> List<Circle> {
  List.filled_by(count, _ => Circle {
    center: anywhere(edit rng),
    radius: 5.0 + rng.float() * 20.0,
  })
}

pub fn rings_on(points: [Point], radius: F64) -> List<Circle> {
  points.map(center => Circle { center, radius })
}
