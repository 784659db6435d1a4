# bundling
A Stet package that draws similar links together into bundles, to clear space in a crowded network.
You give it points, weighted links, circles to keep clear and a strength. It gives back a curve for
each link, the bundles, an estimate of the ink saved, and if you ask for one, a flow map. It only
computes, and uses no ports.

Add it to your project with `stet add PATH_TO_THIS_FOLDER graphs/bundling`.

```stet
import graphs/bundling { Circle, Link, Options, Point }

fn main() {
  points = [
    Point { x: 0.0, y: 0.0 },
    Point { x: 100.0, y: 0.0 },
    Point { x: 0.0, y: 10.0 },
    Point { x: 100.0, y: 10.0 },
  ]

  links = [Link { from: 0, to: 1, weight: 3.0 }, Link { from: 2, to: 3 }, Link { from: 0, to: 2 }]
  label = Circle { center: Point { x: 50.0, y: 0.0 }, radius: 4.0 }
  drawing = bundling.bundle(points, links, [label], Options { strength: 0.8, max_detour: 1.2 })

  for i, curve in drawing.curves {
    if curve.is_blocked { Log.line("link {i} has no way around the circles") }

    // To draw a curve, join its points with straight segments.
    Console.print("link {i} is {curve.length().to_fixed(1)} long")
  }

  Console.print("bundles: {drawing.bundles}, ink saved: {drawing.ink.saved().to_fixed(2)}")
}
```

demo/main.stet draws 2000 trips between towns, around three lakes, with a color for each bundle:

    stet build demo/main.stet -o tmp/demo
    tmp/demo 0 > tmp/before.svg
    tmp/demo > tmp/after.svg
    tmp/demo 0.6 400 6 > tmp/lanes.svg        # strength, trips and lane gap
    tmp/demo 0.6 2000 0 6 > tmp/flow.svg      # and a merge distance, for a flow map
    tmp/demo 0.6 2000 0 0 0.5 > tmp/thin.svg  # and a tolerance, for fewer points

## Options
| Option | Default | What it does |
|-|-|-|
| `strength` | 0.6 | From 0, for no attraction, to 1, where links gather from about a quarter of their length apart. |
| `max_detour` | 1.5 | No curve is longer than this multiple of its straight length. It's 1 or more. |
| `min_score` | 0.6 | Two links are compatible if they score at least this. It's above 0, and at most 1. |
| `lane_gap` | 0 | If it's above 0, opposite directions that have gathered run in lanes this far apart. They never share a bundle. |
| `merge_distance` | 0 | If it's above 0, there's a flow map, in which no link strays farther than this from its curve. It's at most 1e100. |
| `tolerance` | 0 | If it's above 0, curves and stretches lose the points that they can do without, and move no farther than this. It's at most 1e100. |

`bundling.score((a, b), (c, d))` scores two links from 0 to 1. It multiplies the squared cosine of
their angle, the ratio of their lengths, and their nearness, which is their mean length divided by
that plus the distance between their middles. Compatible links are then split into up to 32
segments, and attract each other for 32 rounds. A heavier link pulls harder and moves less. But
whatever the weights, no part of a link is attracted from farther away than `strength` times that
link's straight length.

Lanes move each link to its right from wherever it is. So at low strength they can bring together
two opposite links that haven't gathered. Beside a circle, they narrow to half their gap.

`bundle` fails with a `Problem` if a link names a missing point, an option is out of range, a weight
or a radius is negative, or a number is NaN or beyond 1e100.

## What comes back
- **`curves`** has a curve for each link, in order, with its `points`, its `bundle` if it has one,
  and `is_blocked`. A link is blocked if it can't get around the circles within `max_detour`, and
  it's then left straight. A circle that holds one or both of a link's ends is shrunk about its
  center, for that link alone, until the deeper end is on its rim. If an end is within a hundredth
  of the radius from the center, the circle doesn't apply to that link. So a ring around each point
  keeps only the other links off it.
- **`bundles`** lists the links in each bundle, ordered by their positions. Each member runs beside
  a compatible member for at least a third of the shorter one's way, no farther from it than 1% of
  that one's length.
- **`ink`** has the length of visible line with `straight` links and with the `curved` ones, where
  overlaps count once. It's estimated on a grid 1000 cells across, and lines overlap if they share a
  cell or are within half a cell. `ink.saved()` is the fraction saved.
- **`flow_map`** is none unless `merge_distance` is above 0.

**Overlapping rings can block most of a network,** since they shut in the points of a cluster. With
a ring of radius 20 on each of the demo's points, 1398 of its 2000 trips are blocked, and the ink
saved falls from 0.76 to 0.08. The call still succeeds, so check
`drawing.curves.count(curve => curve.is_blocked)`. To avoid it, use smaller rings, or keep each
one's radius under half the distance to the nearest other point. Rings of radius 5 block none of
those trips. A higher `max_detour` hardly helps.

## How long it takes
List your circles in any order, and with any repeats. That changes nothing in the drawing, and
10,000 repeats add about 10 ms. On four cores, 5000 links take (test/large.stet, test/circles.stet):

| Among | Seconds |
|-|-|
| No circles, or a few dozen | about 1 |
| Hundreds that are scattered, or form a wall that some links meet | 1 to 3 |
| 400 rings that nearly touch | about 6, or 11 if they do |
| 900 that trace a lake, which every link goes around | 3 to 14, by how closely they follow the shore |
| 3000 that are scattered | 6 to 15, and longer the more they crowd |

A development build takes up to twice as long. Every pair of links is scored, so far larger networks
take time by the square.

## Flow maps
Bundled curves lie on top of each other, so they don't show how busy a trunk is. A flow map merges
them into stretches that you can draw as wide as their traffic. Try a merge distance of a few
pixels.

```stet
import graphs/bundling { Link, Options, Point }

fn main() {
  points = [0.0, 10.0].flat_map(y => [Point { x: 0.0, y }, Point { x: 100.0, y }])
  links = [Link { from: 0, to: 1, weight: 3.0 }, Link { from: 2, to: 3, weight: 2.0 }]
  drawing = bundling.bundle(points, links, options: Options { merge_distance: 2.0 })
  map = drawing.flow_map else panic("a merge distance was given")

  // Round caps hide the joints between stretches of different widths.
  Console.print("<svg xmlns='http://www.w3.org/2000/svg' viewBox='-5 -5 110 20'>")
  Console.print("<g fill='none' stroke='navy' stroke-linecap='round' stroke-linejoin='round'>")
  for stretch in map.stretches {
    line = stretch.points.map(point => "{point.x},{point.y}").join(" ")
    width = 0.1 + 0.5 * (stretch.forward + stretch.backward)
    Console.print("<polyline points='{line}' stroke-width='{width}'>")
    Console.print("<title>links {stretch.links}</title></polyline>")
  }

  Console.print("</g></svg>")
}
```

- **`stretches`** each have their `points`, the positions of the `links` that they carry, in order,
  and the total weights that travel `forward`, from the first point to the last, and `backward`. A
  stretch ends only where a link starts, ends, joins or leaves. With lanes, each is one-way.
- **`ways`** has a list of steps for each link. A step names a `stretch` by its position, and says
  whether the link `is_forward` on it. The steps meet exactly from the link's start to its end. A
  link whose ends are at the same place has none.

A way keeps within the merge distance of its curve, and keeps the detour limit and the rule on
circles. Where sharing would break one of those, the link runs alone. A link that's blocked, or
compatible with no other, has its whole curve as one stretch.

**What counts as alongside.** A link's *reach* is the merge distance, or an eighth of its curve's
length if that's less. The heaviest links go first, and each later one follows an earlier one's line
where that runs alongside its curve, whichever bundles they're in:
- The line stays within about 0.9 of the reach, for long enough to be worth a ramp on and off. That
  takes from one reach, if they coincide, to about six.
- It comes within about half the reach, or else runs beside a quarter of the curve.

So two curves that stay within half the merge distance for ten times that distance share there,
apart from the ramps, and straight ones that cross at 20 degrees or more don't. Among three or more,
two close curves can end up on different trunks, since a trunk may be in reach of only one of them.

On four cores, a flow map of 5000 links adds about a second at a merge distance of a few pixels or
more, and up to five at a fraction of a pixel (test/flow.stet), or if they all follow a traced
shore.

## Fewer points
Most curves have 33 points, even where they run straight. With `Options { tolerance: 0.5 }`, each
curve and each stretch keeps as few of its points as it can, with its first and last, so that every
dropped point is within 0.5 of the segment that replaces it.

**To choose a tolerance,** take half a pixel at the closest zoom that you'll show, in the drawing's
units. If a drawing 1000 wide is shown 2000 pixels wide, that's 0.25. Keep it under a quarter of any
lane gap, or lanes may seem to touch. In the demo, which is 1000 wide, 2000 curves come to:

| Tolerance | 0 | 0.1 | 0.25 | 0.5 | 1 | 2 |
|-|-|-|-|-|-|-|
| Points | 62,689 | 43,001 | 34,884 | 27,956 | 21,240 | 15,402 |

A flow map gains less, since its stretches are short and each keeps its ends.

- Only points go. The bundles, the ink, each stretch's links and totals, and the steps of each way
  are what they are at tolerance 0. A curve's `length()` is that of the points that come back.
- The detour limit and the rule on circles hold at any tolerance, so a line keeps the points that it
  needs to get around a circle.
- Wherever this page says that two lines lie near each other, as in a bundle, or a way and its
  curve, each may be off by the tolerance. Corners get sharper too.

On four cores, thinning 5000 links adds about 10 ms, or up to 0.2 s with a flow map among hundreds
of circles (test/thinning.stet). If they all follow a traced shore, it adds up to a second.

## What's proved
These hold for every call of `bundle`, given enough memory and time, and that Stet's own library
works as it says:
- The call ends, and never panics. It fails exactly when its input is out of range.
- Every link comes back as exactly one curve, which starts and ends exactly at the link's points.
- Each curve is the straight line, or else its `length()` is at most `max_detour` times that line's.
- A link stays straight if it's compatible with no other, and no circle is in its way.
- A link is blocked exactly if the package's search finds no way around the circles within
  `max_detour`. Other links never block it. A blocked link is straight, and in no bundle.
- A bundle has two or more links, and no link is listed twice. A curve's `bundle` names a bundle
  exactly if that bundle lists its link.
- Each member of a bundle is compatible with another member.
- With lanes, no two links in a bundle run in opposite directions.
- Reordering the links or renumbering the points changes no link's curve or way, nor which links
  are bundled together, the ink, or the stretches and their totals. Only exact copies of a link may
  trade places.
- Reordering or repeating the circles changes nothing in the drawing.
- Links with the same start, end and weight get exactly the same curve.
- There's a flow map exactly if `merge_distance` is above 0, and it changes no curve, bundle or ink.
- Each stretch lists exactly the links whose ways take it, once each and in order. Its totals are
  the sums of the weights of those that go in each direction.
- A tolerance only drops points, and never the first or last of a curve or a stretch. Each dropped
  point is within the tolerance of the segment that replaces it.
- The tolerance changes no bundle, no ink, no way's steps, and no stretch's links or totals. Nor
  does it change which links are blocked.

**Checked on every call.** For these rules, the package tests its own answer, and it's proved that
one which fails never comes back. Instead, a link is bent less, is blocked or runs alone, or a line
keeps all of its points. A curve's detour limit, above, is kept in the same way.
- A curve enters a circle only if it's marked as blocked, and every blocked curve does enter one.
  That goes by the circle as it's shrunk for that link.
- Each way is unbroken from its link's start to its end, and takes no stretch twice.
- Each way keeps the detour limit, and enters no circle unless its link is blocked.

**Where the proofs stop.** All of those rules use the package's own measures, which are only tested,
against separate versions:
- length, score, whether two links are opposite, how far a circle is shrunk, whether a line enters
  it, and a point's distance from a segment
- how much is allowed for rounding. A line may dip into a circle by a millionth of its radius, and a
  way may exceed its detour limit by a trillionth. A dropped point may be beyond the tolerance by
  about 1e-15 of its segment's length.

The rules would also hold if nothing were ever routed around a circle, bundled, shared or thinned.

**Only tested:**
- that the search finds a way around the circles when there is one, and that it's the same way for a
  link and its reverse
- that links gather, that those which run together are bundled, and that copies share a bundle
  unless they're blocked or compatible with nothing
- that links, or circles, which differ only by 0 and -0 count as copies
- that each member of a bundle runs beside another for a third of the way
- that no link is attracted from beyond `strength` times its length, and that one of weight 0
  attracts none
- that adding a link which is compatible with no other changes no other curve or bundle, and that
  neither it nor a blocked one changes any other stretch
- that curves are smooth. The tests hold pairs of equally heavy links to turns of 21 degrees, and
  small networks to 35. No limit is promised, and crowds and very unequal weights give sharper
  corners. Among many circles, a few curves turn by more than a right angle, or even double back.
- that moving or scaling a network changes its curves only by rounding, unless that tips a tie.
  Points on a grid, with a ring around each, have many ties and can be drawn quite differently.
- the rest of a flow map's rules: that links which run alongside do share, that a way stays near its
  curve, where stretches end, that each carries a link, and that they're one-way with lanes
- that thinning drops any points, and that a curve keeps the fewest that it can
- where lanes lie, the order within `bundles`, and the ink
- that the same input gives the same drawing, in separate runs and on 1, 3 or 8 cores

tests/audit.stet checks drawings against the rules, with measures of its own. It's run on generated
networks, on crowds whose partners are sampled, and on the eight networks of 5000 links.
tests/flow_audit.stet does the same for flow maps, and tests/thinning_audit.stet for thinning.
