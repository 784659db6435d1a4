// Bundles the trips between some made-up towns, and prints the result as an SVG picture.
// It takes a strength, a number of trips, a gap between lanes, a merge distance and a tolerance,
// which are all optional. With a merge distance, it draws a flow map.

import bundling { Circle, Drawing, FlowMap, Link, Options, Point, Stretch }
import markup
import math { tau }
import random

const town_count = 12
const places_per_town = 25

// The widths of a stretch that carries no weight, and of the busiest one.
const min_width = 0.2
const max_width = 14.0

// No trip may cross these.
const lakes = [
  Circle { center: Point { x: 520.0, y: 390.0 }, radius: 45.0 },
  Circle { center: Point { x: 490.0, y: 740.0 }, radius: 55.0 },
  Circle { center: Point { x: 270.0, y: 520.0 }, radius: 35.0 },
]

data Network { points: List<Point>, links: List<Link> }

// The towns lie on a spiral, which spreads them evenly over a square 1000 wide.
fn town_center(town: Int) -> Point {
  radius = 410.0 * ((F64(town) + 0.5) / F64(town_count)).sqrt()
  angle = F64(town) * tau * 0.382
  Point { x: 500.0 + radius * angle.cos(), y: 500.0 + radius * angle.sin() }
}

fn made_up_network(trips: Size) -> Network {
  var rng = random.new(1), points = List<Point>(), links = List<Link>()
  for town in 0..town_count {
    for _ in 0..places_per_town {
      place = town_center(town) + Point { x: rng.normal(), y: rng.normal() } * 30.0
      if lakes.all(lake => (place - lake.center).length() > lake.radius) { points.push(place) }
    }
  }

  for _ in 0..trips {
    weight = F64(rng.between(1, 5))
    links.push(Link { from: rng.below(points.size), to: rng.below(points.size), weight })
  }

  Network { points, links }
}

fn points_text(points: [Point]) -> Text {
  points.map(point => "{point.x.to_fixed(1)},{point.y.to_fixed(1)}").join(" ")
}

fn curves(drawing: Drawing) -> List<Html> {
  var shapes = List<Html>()
  for curve in drawing.curves {
    color = if curve.bundle is some(number) {
      "hsl({number * 137 % 360}, 80%, 35%)"
    } else {
      "gray"
    }

    shapes.push("<polyline points='{points_text(curve.points)}' stroke='{color}'/>\n")
  }

  shapes
}

fn traffic(stretch: Stretch) -> F64 { stretch.forward + stretch.backward }

// The busiest stretches are drawn last, on top. Pointing at one shows its trips.
fn trunks(map: FlowMap) -> List<Html> {
  busiest = map.stretches.map(traffic).max() else return []
  var shapes = List<Html>()
  for stretch in map.stretches.sorted_by(traffic) {
    width = (min_width + (max_width - min_width) * traffic(stretch) / busiest).to_fixed(2)
    title = "weight {traffic(stretch)}, trips {stretch.links}"
    shapes.push(
      "<polyline points='{points_text(stretch.points)}' stroke-width='{width}'><title>{title}</title></polyline>\n"
    )
  }

  [
    "<g stroke='navy' stroke-opacity='1' stroke-linecap='round' stroke-linejoin='round'>\n{shapes}</g>\n",
  ]
}

fn picture(drawing: Drawing) -> Html {
  var shapes = List<Html>()
  for lake in lakes {
    shapes.push(
      "<circle cx='{lake.center.x}' cy='{lake.center.y}' r='{lake.radius}' fill='lightblue'/>\n"
    )
  }

  shapes.append(if drawing.flow_map is some(map) { trunks(map) } else { curves(drawing) })
  """
    <svg xmlns='http://www.w3.org/2000/svg' viewBox='0 0 1000 1000' fill='none' stroke-opacity='0.3'>
    <rect width='1000' height='1000' fill='white'/>
    {shapes}</svg>
    """
}

fn usage() -> u8 {
  Log.line("usage: demo [STRENGTH [TRIPS [LANE_GAP [MERGE_DISTANCE [TOLERANCE]]]]]")
  2
}

fn main() -> u8 {
  args = Env.args()
  if args.size > 5 { return usage() }
  strength = (args.get(0) else "0.6").to_float() else return usage()
  trips = (args.get(1) else "2000").to_int() else return usage()
  lane_gap = (args.get(2) else "0").to_float() else return usage()
  merge_distance = (args.get(3) else "0").to_float() else return usage()
  tolerance = (args.get(4) else "0").to_float() else return usage()
  network = made_up_network(Size.of(trips) else return usage())

  options = Options { strength, lane_gap, merge_distance, tolerance }
  drawing = bundling.bundle(network.points, network.links, lakes, options)
  bundled = drawing.bundles.sum(links => links.size)
  percent = (drawing.ink.saved() * 100.0).round()
  Log.line("{bundled} trips are in {drawing.bundles.size} bundles, saving {percent}% of the ink")
  Console.print(picture(drawing).text())
  0
}
