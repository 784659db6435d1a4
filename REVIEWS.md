# Reviews

## 2027-01-09, at 783df13
I found two bugs. Neither loses traffic, or breaks a numbered rule in NOTES.md. Options are the
defaults and weights are 1, unless given. Times are on four cores.

**What I tried,** through a built caller, with measures of my own:
- 6000 small networks with copies, reversed links, weights of 0, circles and lanes, each also moved,
  scaled and thinned. Crowds of 2000 were moved and scaled too.
- 40,000 routes among touching, nested and overlapping circles, each also reversed, mirrored and
  given a detour limit that only just fits.
- 3000 thinned networks with flow maps, against tolerance 0 and a plain greedy thinning.
- 11,000 pairs that cross or run alongside, against README.md's rule on which of those share.
- 5000 links as copies, parallels, a star and one line, among rings and walls, and at merge
  distances from 5e-324 to 1e100. The demo gives the numbers of points in README.md's table.

### Bugs
**1. A link that's compatible with no other changes the rest of a crowd's flow map.**
- Input: for i from 0 to 1999, link i runs from (0, 37i mod 1000) to (1000, 91i mod 997), at merge
  distance 8. Draw that, and again with (5000,0)-(5000,3000) added last, which scores under 0.08
  with every link.
- Right answer: the same stretches, and one more for the new link. NOTES.md says that such a link
  "leaves the other stretches as they'd be without it", as did the flow map's ticket.
- What it did: the curves are the same, but the others' 3961 stretches become 3959, and 8 are gone
  or changed. Link 1068's way moves by 4.0, and the stretch from (979.82,443.47) to (985.84,458.21)
  carries 143 where it carried 142.
- A loop at (7,7) of weight 2 does the same. At merge distance 2, it changes 23 stretches and moves
  7 ways. I saw it with 1000 links or more, and never with 500 or fewer.

**2. Links around a lake that's traced by hundreds of circles take over a minute.**
- Input: 900 circles of radius 10, evenly spaced at 300 from (0,0). For i from 0 to 4999, link i
  runs from the angle i to the angle i + 2, in radians, at 330 from (0,0). No end is in the lake.
- Right answer: a drawing in seconds. README.md says 2 to 8 for 5000 links among hundreds of
  circles, or 17 if some end inside a wall. With one circle of radius 310 as the lake, it takes 1.2.
- What it did: it took 77 seconds, or 30 at strength 0, and 26 with 500 circles. On this machine,
  5000 links among 300 scattered circles take 1.9.
- Rings that nearly touch are slow too. Put point k at (50(k mod 20), 50 floor(k / 20)) for k under
  400, with a ring of radius 24 on each. 5000 links from point 37i mod 400 to 91i mod 397 take 27.

### For the owner to decide
These keep the rules as they're written, but could hurt a user.
1. **A link and its reverse go around opposite sides of a circle that's centered on their line.**
   With a circle at (50,0) of radius 15, (0,0)-(100,0) and (100,0)-(0,0) are 30 apart in the middle,
   without lanes. They're reported as one bundle, and the ink saved is -0.77. With the circle 0.001
   higher they run as one, and it's -0.05. Ringed points in a row give just this case. Should both
   take the same side?
2. **Moving a grid of ringed points redraws it.** NOTES.md excepts ties, but a grid is full of them.
   Put point k at (100(k mod 10), 100 floor(k / 10)) for k under 100, with a ring of radius 10 on
   each, and 1000 links from point 37i mod 100 to 91i mod 97. Adding 50 to every coordinate moves
   162 curves by over 20, and one by 187, and changes the bundles. Scaling by 1.5 does as much.
   Networks with random coordinates didn't change. Should a grid keep its picture too?
3. **A light link can seem to stop at another link's ends.** Beside (15,5)-(85,5), the link
   (0,0)-(100,0) of weight 0 goes exactly through both of those points. It also repeats a point, so
   some segments have no direction. Beside (0,10)-(100,10) of weight 1000, one of weight 1 sets off
   at 88 degrees and turns a corner of 67. README.md promises no limit on corners. Should it?

I also saw these known limits, which the owner has already accepted:
- Lanes can put opposite links on one line. At strength 0 and lane gap 4, two copies each of
  (0,0)-(100,0) and (100,-4)-(0,-4) all run along y = -2.
- At coordinates of 1.8e12, a circle of radius 10 blocks links that have room to go around it.
- The ink's grid can hide a saving, and one far-off link is enough, even if it's short. Adding
  (20000,0)-(20000,1) to (0,0)-(100,0) and (0,10)-(100,10) takes the ink saved from 0.35 to 0.
