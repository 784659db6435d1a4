# Notes

## Rules that must always hold
1. Every link comes back as exactly one curve, in the order that I gave them, and its endpoints
   never move.
2. A link keeps its limits at any tolerance, both on its curve and on its way in a flow map. Neither
   is longer than the allowed multiple of its straight length. Unless I'm told that the link is
   blocked, neither enters a circle deeper than the link's own ends lie. Only a circle that's
   centered on one of those ends is exempt. README.md says how much is allowed for rounding.
3. A link with no compatible partner and no obstacle in its way stays straight.
4. When I ask for lanes, links that run in opposite directions never share a bundle.
5. The order in which I list my links, points or circles doesn't change the picture, and nor does
   repeating a circle. Each link has exactly the same curve and companions, and the ink, the
   stretches and their totals are the same. Only copies of a link may trade places.
6. Copies of a link, which have the same start, end and weight, get exactly the same curve.
7. No traffic is lost or counted twice: each link's way is unbroken from its start to its end, and
   each stretch lists and totals exactly the links whose ways take it.
8. A tolerance only drops points, never a line's first or last, and each one that it drops is within
   the tolerance of the segment that replaces it. It changes no bundle, no ink and no traffic, and
   each way takes the same stretches.
9. A link that's compatible with no other leaves the other curves, bundles and stretches as they'd
   be without it. A blocked link leaves the other stretches so too, as does one that's compatible
   only with blocked links.

## Other rules that a user would notice

### Attraction
- Compatible links are split into up to 32 segments, and attract each other for 32 rounds.
- The limit on how far away a link is attracted from is measured both from where each part of it is,
  and from the path that it would take alone. So a partner can't lead it farther off bit by bit.
- A link of weight 0 follows the partners within that limit, and can pass right through their ends.
- A curve can have the same point twice in a row, mostly at weight 0. A small tolerance drops the
  repeat.
- A blocked link attracts no others.
- A link from a point to itself, or shorter than 1e-100, is compatible with nothing.
- A link with more than 96 partners is attracted by a sample of about that many. Adding a link
  seldom changes the sample. But one that's exactly parallel to many partners, and starts at a
  lesser x, then y, than all of them, changes which of those are sampled.
- `score` doesn't check its points. For ones that `bundle` would refuse, it can return NaN.

### Circles
- Links go around circles even at strength 0, so the ink saved can be negative.
- A circle that's shrunk to a link's end is like any other, so every rule goes by its new radius.
- Before any attraction or lanes, a link's way around circles is its reverse's way backward, apart
  from rounding. Either side may win a tie.
- Arcs are drawn as segments, which are up to 0.4% longer, and that counts against the detour limit.
- A circle whose radius is under about a ten-billionth of its coordinates can block a link that had
  room to go around it, or keep a link from bending toward its partners. Coordinates as large as
  timestamps should first be moved near 0.

### Lanes
- Two links are opposite if their directions are more than a right angle apart.
- With lanes, each link that runs with a compatible one keeps to its right when y points up, which
  is its left on a screen. Two that only cross may get lanes or not, depending on where they cross.
- Lanes narrow toward their ends, and to nothing if the detour limit leaves no room.

### Bundles and ink
- The heaviest links lead the bundles. Ties in weight go to the start with the least x, then y.
- The third of the way that bundled links share is measured cautiously, so two that only just reach
  it may not be reported as a bundle.
- Compatible links that already lie along each other are bundled, even at strength 0. A link is in
  just one bundle, so two that run together may each be put with others. But links between the same
  two places share a bundle if they're drawn as one line at tolerance 0, unless lanes part them.
- Weights don't count toward the ink. Its grid covers the whole drawing, so one very long link can
  hide what the rest save.

### Flow maps
- A link's *reach* is the merge distance, or an eighth of its curve's length if that's less. The
  heaviest links go first, and each later one follows an earlier one's line where both of these
  hold:
  - The line stays within about 0.9 of the reach, for long enough to be worth a ramp on and off.
    That takes from one reach, if they coincide, to about six.
  - It comes within about half the reach, or else runs beside a quarter of the curve.
- So two curves that stay within half the merge distance for ten times that distance share there,
  apart from the ramps, and straight ones that cross at 20 degrees or more don't. Among three or
  more, two close curves can end up on different trunks, as a trunk may be in reach of only one.
- Every stretch carries a link. Where sharing would break one of a link's limits, it runs alone.
- The more links there are, the fewer places each may join a trunk at: 12 among 5000 links, and 62
  among 1000. Where thousands of lines lie close but unmerged, a link may also overlook some.
- Links whose curves are at their detour limits share less, since a ramp usually adds length.
- If rounding takes a way over a limit, that link runs alone from end to end. If that still happens
  after eight tries, nothing is shared.
- Moving or scaling a network can move the junctions of its flow map.

### Thinning
- A line keeps the points that it needs to get around a circle, and a stretch those that any of its
  links needs. A stretch that ends where it starts is never thinned to a single place.
- If rounding would take a thinned curve or way over a limit, it keeps all of its points. If that
  still happens to some way after eight tries, no stretch is thinned.
- Where several choices keep equally few points, a line takes its longest segments first, so the
  same line in reverse may keep other points.
