# Notes

## Open questions
- **What if a link can't get around the circles within its detour limit?** SPEC.md makes the limit
  a rule, and says that every link comes back. So the limit wins: the link is left straight and
  marked as blocked, and the call succeeds.
- **What if a link ends inside a circle?** Its endpoint can't move, so that circle doesn't apply to
  that link. This lets a caller put a circle around each point, to keep other links off it.

## Rules that must always hold
1. My endpoints never move.
2. Every link comes back as exactly one curve, in the order that I gave them.
3. No curve is longer than the allowed multiple of its straight length.
4. A link with no compatible partner and no obstacle in its way stays straight.
5. No curve enters a circle that I asked to keep clear, unless it ends there or I'm told that it's
   blocked.
6. When I ask for lanes, links that run in opposite directions never share a bundle.
