# bundling
Thousands of straight lines between fixed points merge into a gray smear. This Stet package clears
space in such a network, by drawing links of similar direction, length and place together into
bundles. You give it points, weighted links and any circles to keep clear. It gives back a curve for
each link, the bundles, an estimate of the ink saved and, if you ask for one, a flow map. It only
computes, so it needs no permissions.

## Bundle a network and draw it
In your project's folder, run `stet add PATH_TO_THIS_FOLDER graphs/bundling`. Then put this in
src/main.stet:

```stet
import graphs/bundling { Circle, Link, Options, Point }

fn main() {
  points = [
    Point { x: 0.0, y: 0.0 },
    Point { x: 100.0, y: 0.0 },
    Point { x: 0.0, y: 20.0 },
    Point { x: 100.0, y: 20.0 },
  ]

  // A link joins two points, by their positions in that list. Its weight is 1 unless you give one.
  links = [Link { from: 0, to: 1, weight: 2.0 }, Link { from: 2, to: 3 }, Link { from: 0, to: 2 }]
  label = Circle { center: Point { x: 50.0, y: 0.0 }, radius: 4.0 }
  drawing = bundling.bundle(points, links, [label], Options { strength: 0.8, tolerance: 1.0 })

  // To draw a curve, join its points with straight segments.
  Console.print("<svg xmlns='http://www.w3.org/2000/svg' viewBox='-5 -5 110 30' fill='none'>")
  for curve in drawing.curves {
    line = curve.points.map(point => "{point.x.round()},{point.y.round()}").join(" ")
    color = if curve.is_blocked { "red" } else { "navy" }
    Console.print("<polyline points='{line}' stroke='{color}'/>")
  }

  Console.print("<desc>bundles {drawing.bundles}, {drawing.ink.saved().to_fixed(2)} saved</desc>")
  Console.print("</svg>")
}
```

`stet run` prints this picture, which you can save as an .svg file and open in a browser. The two
long links meet and pass beside the circle, and the short one stays straight.

```svg
<svg xmlns='http://www.w3.org/2000/svg' viewBox='-5 -5 110 30' fill='none'>
<polyline points='0,0 12,5 91,4 100,0' stroke='navy'/>
<polyline points='0,20 8,8 18,5 89,6 96,14 100,20' stroke='navy'/>
<polyline points='0,0 0,20' stroke='navy'/>
<desc>bundles [[0, 1]], 0.24 saved</desc>
</svg>
```

For a larger picture, demo/main.stet draws 2000 trips around three lakes. Run these in this folder:

    stet build demo/main.stet -o tmp/demo
    tmp/demo 0 > tmp/before.svg
    tmp/demo > tmp/after.svg
    tmp/demo 0.6 400 6 > tmp/lanes.svg        # strength, trips and lane gap
    tmp/demo 0.6 2000 0 6 > tmp/flow.svg      # and a merge distance, for a flow map
    tmp/demo 0.6 2000 0 0 0.5 > tmp/thin.svg  # and a tolerance, for fewer points

**Overlapping rings can block most of a network.** A link is *blocked* if it can't get around the
circles within its detour limit, and rings on a cluster of points can shut those points in. With a
ring of radius 20 on each of the demo's points, 1398 of its 2000 trips are blocked, and the ink
saved falls from 0.76 to 0.08. The call still succeeds, so check
`drawing.curves.count(curve => curve.is_blocked)`. To avoid this, use smaller rings, or keep each
radius under half the distance to the nearest other point. A higher `max_detour` hardly helps.

## What's proved, and what's only tested
These are proved for every call of `bundle`, given enough memory and time, and that Stet's own
library works as it says:
- The call ends, and never panics. It fails exactly when its input is out of range.
- Every link comes back as exactly one curve, which starts and ends exactly at the link's points.
- A link stays straight if it's compatible with no other, and no circle is in its way.
- A link is blocked exactly if the package's search finds no way around, so other links never block
  it. A blocked link is straight, and in no bundle.
- A bundle has two or more links, and each is compatible with another of them. No link is listed
  twice, and a curve names a bundle exactly if that bundle lists its link.
- With lanes, no two links in a bundle run in opposite directions.
- Reordering the links or points changes no link's curve, companions or way, nor the ink, the
  stretches or their totals. Only copies, with the same start, end and weight, may trade places.
- Copies get exactly the same curve.
- Reordering or repeating the circles changes nothing.
- There's a flow map exactly if you ask for one, and it changes no curve, bundle or ink. Each
  stretch lists exactly the links whose ways take it, once each and in order, and totals their
  weights in each direction.
- A tolerance only drops points, never a line's first or last, and each dropped point is within the
  tolerance of the segment that replaces it. It changes no bundle, ink, way or traffic, nor which
  links are blocked.

**These are checked on every call.** It's proved that an answer which breaks one never comes back.
Instead, a link is bent less, is blocked or runs alone, or a line keeps all of its points.
- No curve, and no way in a flow map, is longer than `max_detour` times its straight line.
- A curve enters a circle exactly if it's blocked, and only a blocked link's way may enter one. That
  goes by the circle as it's shrunk for that link (see "Circles that hold a link's end").
- Each way is unbroken from its link's start to its end, and takes no stretch twice.

**The rest is only tested.** The proofs rely on the package's own measures of length, score,
opposite directions, shrinking and entering a circle, distance from a segment and rounding. Tests
compare those with separate versions. The proofs would also hold if nothing were ever routed around
a circle, bundled, shared or thinned. So it's only tested that:
- The search finds a way around when there is one, and the same way for a link and its reverse.
- Links gather, and those that run together are bundled. So are copies, unless they're blocked or
  compatible with nothing.
- Links or circles that differ only by 0 and -0 count as copies.
- Adding a link that's compatible with no other changes no other curve or bundle, and neither it nor
  a blocked link changes another stretch.
- The same input gives the same drawing, in separate runs and on any number of cores. The tests
  use 1, 3 and 8.
- Curves are smooth in small networks. No limit on corners is promised. Crowds and very unequal
  weights give sharper ones, and among many circles a few curves even double back.
- Moving a network, or scaling it along with its circles and distances, changes its curves only by
  rounding, unless that tips a tie. A grid has many ties, so it can look quite different.

Whatever else this page and NOTES.md say of the drawing is at most tested too.

## Finer points
### Options
| Option | Default | Range | What it does |
|-|-|-|-|
| `strength` | 0.6 | 0 to 1 | At 0 there's no attraction, and at 1 links gather from about a quarter of their length apart. |
| `max_detour` | 1.5 | 1 or more | It limits a curve's length, as a multiple of its straight length. |
| `min_score` | 0.6 | above 0, up to 1 | Two links are compatible if they score at least this. |
| `lane_gap` | 0 | 0 or more | Above 0, opposite directions that have gathered run in lanes this far apart. |
| `merge_distance` | 0 | 0 or more | Above 0, there's a flow map, in which no link strays farther than this from its curve. |
| `tolerance` | 0 | 0 or more | Above 0, curves and stretches keep as few points as they can. |

`bundling.score((a, b), (c, d))` scores two links from 0 to 1. It multiplies the squared cosine of
their angle, the ratio of their lengths, and their nearness, which is their mean length divided by
that plus the distance between their middles.

A heavier link pulls harder and moves less, and one of weight 0 attracts none. No part of a link is
attracted from farther away than `strength` times that link's straight length.

Lanes move each link to its right from wherever it is, so at low strength they can bring together
two opposite links that haven't gathered. Beside a circle, they narrow to half their gap.

### What comes back
- `curves` has a curve for each link, in order, with its `points`, its `bundle` if it has one,
  `is_blocked` and a `length()`.
- `bundles` lists the links in each bundle, ordered by their positions. Each member runs beside a
  compatible member for at least a third of the shorter one's way, within 1% of that one's length.
- `ink` has the length of visible line with `straight` links and with the `curved` ones, and
  `ink.saved()` is the fraction saved. It's estimated on a grid 1000 cells across, where lines count
  once if they share a cell or are within half a cell.
- `flow_map` is none unless you give a merge distance.

### Circles that hold a link's end
Such a circle shrinks about its center, for that link alone, until the deeper end is on its rim. If
an end is within a hundredth of the radius from the center, the circle doesn't apply to that link.
So a ring around each point keeps only the other links off it.

### Flow maps
Bundled curves lie on top of each other, so they don't show how busy a trunk is. A flow map merges
them into stretches that you can draw as wide as their traffic, as `trunks` does in demo/main.stet.
Try a merge distance of a few pixels.
- `stretches` each have their `points`, the positions of the `links` that they carry, in order, and
  the total weights that travel `forward`, from the first point to the last, and `backward`. A
  stretch ends only where a link starts, ends, joins or leaves. With lanes, each is one-way.
- `ways` has a list of steps for each link. A step names a `stretch` by its position, and says
  whether the link `is_forward` on it. A link whose ends are at the same place has none.

Links share where they run alongside each other, whichever bundles they're in. A link that's
blocked, or compatible with no other, has its whole curve as one stretch.

### Fewer points
Most curves have 33 points, even where they run straight. For a tolerance, take half a pixel at the
closest zoom that you'll show, and keep it under a quarter of any lane gap, or lanes may seem to
touch. In the demo, which is 1000 wide, a tolerance of 0.5 takes 62,689 points down to 27,956. A
flow map gains less, since its stretches are short. Wherever this page says that two lines lie near
each other, each may be off by the tolerance, and corners get sharper too.

### Limits
`bundle` fails with a `Problem` if a link names a missing point, an option is out of range, a weight
or a radius is negative, or a number is NaN or beyond 1e100.

To allow for rounding, a line may dip into a circle by a millionth of its radius, so pass a larger
circle if you want a margin. A way in a flow map may exceed its detour limit by a trillionth, and a
dropped point may be beyond the tolerance by about 1e-15 of its segment's length.

### How long it takes
These times are for 5000 links on four cores, in an optimized build, which `stet build` and
`stet release` make. A *development build*, which `stet build --dev` makes, skips the optimizing so
that it's ready in a second or two. It takes up to twice as long to run. `stet run` and `stet test`
don't optimize either.

| With | Seconds |
|-|-|
| No circles, or a few dozen | about 1 |
| Hundreds of circles that are scattered, or form a wall that some links meet | 1 to 3 |
| 400 rings that nearly touch | about 6, or 11 if they do |
| 900 circles that trace a lake, which every link goes around | 3 to 14, by how closely they follow the shore |
| 3000 scattered circles | 6 to 15, and longer the more they crowd |
| 10,000 repeats of circles | 0.01 more |
| A flow map | about 1 more, or up to 5 at a fraction of a pixel or along a traced shore |
| A tolerance | 0.01 to 0.2 more, or up to 1 along a traced shore |

Every pair of links is scored, so the time for far larger networks grows with the square of their
size.

## Working on the package
Start at `bundle` in bundling.stet, and for the flow map at src/flow/flow.stet. NOTES.md has the
rules that must always hold, and the smaller ones that this page leaves out. The audits in tests/
check drawings with measures of their own, and the scripts in test/ time large networks.
