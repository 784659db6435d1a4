# Notes

## Open questions
- **Should lanes keep their whole gap beside a circle?** The ticket "Five faults" has a link and its
  reverse "about 4 apart" beside a circle, at a lane gap of 4 (case 5). But it also says that every
  other rule stays, and by the rule below, lanes narrow to half the gap there. I kept that rule, so
  they're 2 apart. The whole gap would move the outer lane farther out, at every circle in every
  drawing with lanes.

## Rules that must always hold
1. My endpoints never move.
2. Every link comes back as exactly one curve, in the order that I gave them.
3. No curve is longer than the allowed multiple of its straight length.
4. A link with no compatible partner and no obstacle in its way stays straight.
5. Unless I'm told that it's blocked, no curve enters a circle deeper than its own ends lie. Only a
   circle that's centered on one of its ends, to within a hundredth of the radius, is exempt.
6. When I ask for lanes, links that run in opposite directions never share a bundle.
7. The order in which I list my links, or number my points, doesn't change the picture: each link
   has exactly the same curve and companions, and the ink, the stretches and their totals are the
   same. Only exact copies, with the same start, end and weight, may trade places.
8. No traffic is lost or counted twice: each link's way is unbroken from its start to its end, and
   each stretch lists and totals exactly the links whose ways take it.
9. No way exceeds its detour limit, or enters a circle that its curve must keep out of. Both allow
   for rounding: a way may be longer than its limit by a trillionth.
10. Thinning only drops points, never a line's first or last, and each one that it drops is within
    the tolerance of the segment that replaces it.
11. The tolerance changes no bundle, no ink and no traffic, and each way takes the same stretches.
12. The order of my circles, and any repeats among them, change nothing in the drawing.
13. Exact copies of a link get exactly the same curve.
14. A link that's blocked, or compatible with no other, leaves the other stretches as they'd be
    without it. One that's compatible only with blocked links counts as compatible with no other.

## Other rules that a user would notice
- The same input gives the same drawing, on any number of cores.
- Adding or removing a link that's compatible with no other leaves every other link's curve and
  companions exactly as they were.
- The heaviest links lead the bundles. Ties in weight go to the start with the least x, then y.
- A curve may touch a circle's rim, and to allow for rounding, dip a millionth of the radius inside.
  For a margin, pass a larger circle.
- A circle that's shrunk to a link's end is like any other, so these rules go by its new radius.
  A link that ends where rings overlap can be shut in by them, and is then blocked. On clustered
  points that can be most of the links, and README.md says how to see and avoid it.
- Before any attraction or lanes, a link's way around circles is its reverse's way backward, apart
  from rounding. Either side may win a tie.
- Arcs are drawn as segments, which are up to 0.4% longer, and that counts against the detour limit.
- Links go around circles even at strength 0, so the ink saved can be negative.
- The detour limit wins over circles: a link that can't get around within it is straight and
  blocked, and the call succeeds. A blocked link attracts no others, and is in no bundle.
- A circle whose radius is under about a ten-billionth of its coordinates can block a link that had
  room to go around it, or keep a link from bending toward its partners. Coordinates as large as
  timestamps should first be moved near 0.
- The third of the way that bundled links share is measured cautiously, so two that only just reach
  it may not be reported as a bundle.
- Whatever the weights, no part of a link is attracted from farther away than the strength times
  that link's straight length. That's measured both from where the part is and from the path that
  the link would take alone, so a partner can't lead it farther off bit by bit.
- A link of weight 0 follows partners within that distance, and attracts none. Weights don't count
  toward the ink.
- The ink's grid covers the whole drawing, so one very long link can hide what the rest save.
- A link from a point to itself, or shorter than 1e-100, is compatible with nothing.
- `score` doesn't check its points. For ones that `bundle` would refuse, it can return NaN.
- A link with more than 96 partners is attracted by a sample of about that many.
- Moving a network, or scaling it along with its circles, lane gap and tolerance, changes its curves
  only by rounding, unless that tips a tie. A grid has many ties, so it can look quite different.
- There's no limit on how sharp a corner is. A link of weight 0 can pass right through a partner's
  ends.
- A curve can have the same point twice in a row, mostly at weight 0. A small tolerance drops the
  repeat.
- Two links are opposite if their directions are more than a right angle apart.
- With lanes, each link that runs with a compatible one keeps to its right when y points up, which
  is its left on a screen. Lanes narrow toward their ends, to half the gap beside a circle, and to
  nothing if the detour limit leaves no room.
- Two compatible links that only cross may get lanes or not, depending on just where they cross.
- Compatible links that already lie along each other are bundled, even at strength 0. A link is in
  just one bundle, so two that run together may each be put with others. But links between the same
  two places share a bundle if they're drawn as one line at tolerance 0, unless lanes part them.
- Exact copies share a bundle, unless they're blocked or compatible with nothing, as loops are. Each
  counts in the totals.
- Adding a link seldom changes a crowd's sample. But one that's exactly parallel to many partners,
  and starts at a lesser x, then y, than all of them, changes which of those are sampled.
- The more links there are, the fewer places each may join a trunk at: 12 among 5000 links, and 62
  among 1000. Where thousands of lines lie close but unmerged, a link may also overlook some.
- Links whose curves are at their detour limits share less, since a ramp usually adds length.
- If rounding takes a way over a limit, that link runs alone from end to end. If that still happens
  after eight tries, nothing is shared.
- Moving or scaling a network can move the junctions of its flow map.
- Rules 3, 5 and 9 hold at any tolerance. So a line keeps the points that it needs to get around a
  circle, and a stretch those that any of its links needs.
- If rounding would take a thinned curve or way over a limit, it keeps all of its points. If that
  still happens to some way after eight tries, no stretch is thinned.
- Where several choices keep equally few points, a line takes its longest segments first, so the
  same line in reverse may keep other points.
- A stretch that ends where it starts is never thinned to a single place.
