import bundling { Circle, Curve, Drawing, Link, Options, Point, bundle }
import random
import ./audit { Network }

pub fn at(x: F64, y: F64) -> Point { Point { x, y } }

// A link that's given by the places of its ends.
pub data Stroke { from: Point, to: Point, weight: F64 = 1.0 }

// A link from x = 0 to x = 100 at this height.
pub fn eastward(y: F64, weight: F64 = 1.0) -> Stroke {
  Stroke { from: at(0.0, y), to: at(100.0, y), weight }
}

pub fn westward(y: F64) -> Stroke { Stroke { from: at(100.0, y), to: at(0.0, y) } }

pub fn draw(strokes: [Stroke], options: Options = Options {}, circles: [Circle] = []) -> Drawing {
  var points = List<Point>(), links = List<Link>()
  for stroke in strokes {
    links.push(Link { from: points.size, to: points.size + 1, weight: stroke.weight })
    points.extend([stroke.from, stroke.to])
  }

  bundle(points, links, circles, options)
}

// The curve's height where it first crosses x = 50.
pub fn height_at_middle(curve: Curve) -> F64 {
  for i in 1..curve.points.size {
    (a, b) = (curve.points[i - 1], curve.points[i])
    if (a.x < 50.0) != (b.x < 50.0) { return a.y + (b.y - a.y) * (50.0 - a.x) / (b.x - a.x) }
  }

  panic("the curve doesn't cross the middle")
}

// Links of equal weight between places near a few hubs, in a square about 1000 wide.
pub fn hub_network(seed: Int, hub_count: Size, link_count: Size) -> Network {
  var rng = random.new(seed)
  hubs = List.filled_by(hub_count, _ => at(rng.float(), rng.float()) * 900.0)
  points = List.filled_by(2 * link_count, _ => {
    hubs[rng.below(hub_count)] + at(rng.normal(), rng.normal()) * 30.0
  })

  Network { points, links: List.filled_by(link_count, i => Link { from: 2 * i, to: 2 * i + 1 }) }
}
