// Lets a link take the very way of an earlier one that has the same ends, and so the same limits,
// if their curves are all but the same. Planned by itself, it might lay a second ramp beside the
// first, or find no room for a way that only just fitted.

import ../geometry { Point, PointKey, distance, key_of }
import ./corridor { Corridor, spare_width }
import ./roads { Leg, Move }

data Planned { curve: List<Point>, legs: List<Leg> }

// The last way that was planned from each place to each other.
pub type Twins { by_ends: Map<(PointKey, PointKey), Planned> }

pub fn Twins.new() -> Twins { Twins { by_ends: Map() } }

pub fn Twins.add(edit self, corridor: Corridor, take legs: List<Leg>) {
  ends = (key_of(corridor.curve.start().point), key_of(corridor.curve.end().point))
  @by_ends[ends] = Planned { curve: corridor.curve.points, legs }
}

pub fn Twins.moves_for(self, corridor: Corridor, are_one_way: Bool) -> List<Move>? {
  (from, to) = (key_of(corridor.curve.start().point), key_of(corridor.curve.end().point))
  if @by_ends.get((from, to)) is some(twin) and is_like(twin.curve, corridor) {
    return twin.legs.map(leg => :follow(leg))
  }

  twin = try @by_ends.get((to, from))
  if are_one_way or not is_like(twin.curve.reversed(), corridor) { return none }
  twin.legs.reversed().map(leg => :follow(leg.reversed()))
}

fn is_like(curve: [Point], corridor: Corridor) -> Bool {
  own = corridor.curve.points
  if curve.size != own.size { return false }
  for i, point in curve {
    if distance(point, own[i]) > spare_width * corridor.reach { return false }
  }

  true
}
