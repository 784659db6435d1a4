# Reviews
These say what was found at the time. Each point has since been mended, or else accepted as a limit
that README.md or NOTES.md gives.

## 2027-01-09, at 783df13
I found two bugs. Neither loses traffic, or breaks a numbered rule in NOTES.md. Options are the
defaults and weights are 1, unless given. Times are on four cores.

**What I tried,** through a built caller, with measures of my own:
- 6000 small networks with copies, reversed links, weights of 0, circles and lanes, each also moved,
  scaled and thinned. Crowds of 2000 were moved and scaled too.
- 40,000 routes among touching, nested and overlapping circles, each also reversed, mirrored and
  given a detour limit that only just fits.
- 3000 thinned networks with flow maps, against tolerance 0 and a plain greedy thinning.
- 11,000 pairs that cross or run alongside, against README.md's rule on which of those share.
- 5000 links as copies, parallels, a star and one line, among rings and walls, and at merge
  distances from 5e-324 to 1e100. The demo gives the numbers of points in README.md's table.

### Bugs
**1. A link that's compatible with no other changes the rest of a crowd's flow map.**
- Input: for i from 0 to 1999, link i runs from (0, 37i mod 1000) to (1000, 91i mod 997), at merge
  distance 8. Draw that, and again with (5000,0)-(5000,3000) added last, which scores under 0.08
  with every link.
- Right answer: the same stretches, and one more for the new link. NOTES.md says that such a link
  "leaves the other stretches as they'd be without it", as did the flow map's ticket.
- What it did: the curves are the same, but the others' 3961 stretches become 3959, and 8 are gone
  or changed. Link 1068's way moves by 4.0, and the stretch from (979.82,443.47) to (985.84,458.21)
  carries 143 where it carried 142.
- A loop at (7,7) of weight 2 does the same. At merge distance 2, it changes 23 stretches and moves
  7 ways. I saw it with 1000 links or more, and never with 500 or fewer.

**2. Links around a lake that's traced by hundreds of circles take over a minute.**
- Input: 900 circles of radius 10, evenly spaced at 300 from (0,0). For i from 0 to 4999, link i
  runs from the angle i to the angle i + 2, in radians, at 330 from (0,0). No end is in the lake.
- Right answer: a drawing in seconds. README.md says 2 to 8 for 5000 links among hundreds of
  circles, or 17 if some end inside a wall. With one circle of radius 310 as the lake, it takes 1.2.
- What it did: it took 77 seconds, or 30 at strength 0, and 26 with 500 circles. On this machine,
  5000 links among 300 scattered circles take 1.9.
- Rings that nearly touch are slow too. Put point k at (50(k mod 20), 50 floor(k / 20)) for k under
  400, with a ring of radius 24 on each. 5000 links from point 37i mod 400 to 91i mod 397 take 27.

### For the owner to decide
These keep the rules as they're written, but could hurt a user.
1. **A link and its reverse go around opposite sides of a circle that's centered on their line.**
   With a circle at (50,0) of radius 15, (0,0)-(100,0) and (100,0)-(0,0) are 30 apart in the middle,
   without lanes. They're reported as one bundle, and the ink saved is -0.77. With the circle 0.001
   higher they run as one, and it's -0.05. Ringed points in a row give just this case. Should both
   take the same side?
2. **Moving a grid of ringed points redraws it.** NOTES.md excepts ties, but a grid is full of them.
   Put point k at (100(k mod 10), 100 floor(k / 10)) for k under 100, with a ring of radius 10 on
   each, and 1000 links from point 37i mod 100 to 91i mod 97. Adding 50 to every coordinate moves
   162 curves by over 20, and one by 187, and changes the bundles. Scaling by 1.5 does as much.
   Networks with random coordinates didn't change. Should a grid keep its picture too?
3. **A light link can seem to stop at another link's ends.** Beside (15,5)-(85,5), the link
   (0,0)-(100,0) of weight 0 goes exactly through both of those points. It also repeats a point, so
   some segments have no direction. Beside (0,10)-(100,10) of weight 1000, one of weight 1 sets off
   at 88 degrees and turns a corner of 67. README.md promises no limit on corners. Should it?

I also saw these known limits, which the owner has already accepted:
- Lanes can put opposite links on one line. At strength 0 and lane gap 4, two copies each of
  (0,0)-(100,0) and (100,-4)-(0,-4) all run along y = -2.
- At coordinates of 1.8e12, a circle of radius 10 blocks links that have room to go around it.
- The ink's grid can hide a saving, and one far-off link is enough, even if it's short. Adding
  (20000,0)-(20000,1) to (0,0)-(100,0) and (0,10)-(100,10) takes the ink saved from 0.35 to 0.

## 2027-01-09, a second look, at 26f9316
I found three more bugs, of which the last is slight. None loses traffic, or breaks a numbered rule
in NOTES.md. The code hasn't changed, so the two above are still open. Options are the defaults and
weights are 1, unless given. Times are on four cores.

**What I tried,** through a caller that adds the package as README.md says:
- The same thing twice: copies and reverses of links in crowds, and repeated or concentric circles.
- 300 small networks mirrored, with every link reversed, with the circles reversed and with the
  weights scaled. Only reversing links among circles moved a curve by over 10, in 34 of 6000.
- Crowds at map coordinates, in meters and in degrees, and flow maps up to 1e9 from the origin.
- 15,000 pairs of links, most among circles, for where they share and how far their ways stray, and
  6000 of those for lanes and corners. Three didn't share where they ran close, each beside a circle
  that one of the two ends in.
- Ink and traffic with known answers: copies and overlaps at 49 angles, and 40 stations on a line.
- The time of thinning and of flow maps around a traced lake, extreme options among 500 circles,
  20,000 links, README.md's two programs, and odd arguments to the demo.

### Bugs
**1. In a crowd, two exact copies of a link can be drawn far apart, and put in different bundles.**
- Input: for i from 0 to 109, link i runs from (0, 37i mod 1000) to (1000, 91i mod 997). Give that
  list twice, so that there are 220 links.
- Right answer: links 14 and 124, which are both (0,518)-(1000,277), run together in one bundle.
  They score 1, nothing tells them apart, and README.md lists "that copies share a bundle" among
  its tested rules. NOTES.md only promises that for copies which are drawn as one line.
- What it did: one sets off up and the other down, and they're up to 304 apart, in a drawing 1000
  wide. They're in bundles 0 and 3. At merge distance 4 they share under a quarter of the way.
- It's rare: of 32 such lists, from 100 to 410 links, one other splits a pair between bundles (link
  258 of 280). One copy is enough to part the curves. Take i up to 249, and add link 122 again. The
  two are up to 294 apart, though they're reported as one bundle.

**2. Listing the same circles many times turns under a second into three minutes.**
- Input: point k is at (100(k mod 5), 100 floor(k / 5)), for k under 25. For i from 0 to 4999, link
  i runs from point i mod 25 to point floor(i / 25) mod 25. For each link, add a ring of radius 20
  on each of its ends, as a caller would who reads a table of trips.
- Right answer: a drawing in about a second, since there are just 25 different circles, and no two
  of those touch. With each listed once, it takes 0.7 seconds. Even for thousands of circles,
  README.md says 10 to 30 unless they crowd.
- What it did: it took 181 seconds. The first 1000 links and their rings take 1.9, and 2000 take 11.
  With the points moved off the grid, 5000 still took over 90.

**3. Two compatible links that cross get lanes or not, depending on just where they cross.**
- Input: (0,0)-(100,0) and (3,-20)-(103,20), at strength 0 and lane gap 4. They score 0.78.
- Right answer: each moves 2 to its right. NOTES.md says that "each link that meets a compatible one
  keeps to its right", and they do if the second is (0,-20)-(100,20).
- What it did: both stay straight, with two points. So did 18 of 82 such pairs. It does little harm,
  and the owner may prefer to change the note.

### For the owner to decide
1. **Rings on clustered points can block most of a network.** NOTES.md says that a link can be shut
   in where rings overlap heavily, and the owner accepted "a few more" blocked links. But put a ring
   of radius 20 on each of the demo's points, and 1398 of its 2000 trips are blocked. They're drawn
   straight through the lakes and rings, and the ink saved falls from 0.76 to 0.08. With no detour
   limit, 1326 still are. Radius 10 blocks 190, and 5 blocks none. Should a link that's shut in
   still be bundled, and go around the circles that it can?
2. **The order of the circles can change the picture.** Only the order of links and points is
   promised not to, but circles come from the same queries and hash tables. Take the grid of ringed
   points in question 2 of the review above, and list its rings in reverse. 165 of the 1000 curves
   move by over 20, and the bundles change. Listing each ring twice moves 175. Networks with random
   coordinates didn't change. Should rule 7 cover circles?
