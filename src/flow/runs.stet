// Finds the parts of earlier roads that run beside a link's curve.

import ../geometry { Point, distance }
import ./corridor { Corridor }
import ./course { Place }
import ./roads { Leg }

// A run that's shorter than this fraction of the curve only touches it.
const max_touch = 0.01

// A place on a road. `along` is how far along the curve it lies, and `gap` is how far from it.
pub data Stop { place: Place, along: F64, gap: F64 }

pub fn Stop.new(place: Place, corridor: Corridor) -> Stop {
  nearest = corridor.curve.nearest(place.point)
  Stop { place, along: nearest.along, gap: distance(place.point, nearest.point) }
}

// As much of a road as stays in a link's corridor, in the direction in which the link would take
// it. `gap` is about its mean distance from the curve.
pub data Run { leg: Leg, first: Stop, last: Stop, gap: F64 }

// The segments have to be in order, by road and then along it. The runs are too.
pub fn runs_of(
  corridor: Corridor,
  segments: [Leg],
  are_one_way: Bool,
  max_touches: Size,
) -> List<Run> {
  var legs = List<Leg>()
  for segment in segments {
    for part in corridor.usable_parts(segment.from.point, segment.to.point) {
      (from, to) = (place_on(segment, part.from), place_on(segment, part.to))
      if legs.last() is some(last)
          and last.road.number == segment.road.number
          and last.to.along >= from.along {
        legs[legs.size - 1].to = to
      } else {
        legs.push(Leg { road: segment.road, from, to })
      }
    }
  }

  without_most_touches(legs, corridor, max_touches)
    .filter_map(leg => run_on(leg, corridor, are_one_way))
}

// In a crowd, a link touches hundreds of roads for too short a way to see. It keeps the longest.
fn without_most_touches(take legs: List<Leg>, corridor: Corridor, max_touches: Size) -> List<Leg> {
  brief = max_touch * corridor.curve.length()
  lengths = legs.filter_map(leg => if is_touch(leg, brief) { -leg.length() } else { none })
  if lengths.sorted().get(max_touches) is some(dropped) {
    legs.retain(leg => not is_touch(leg, brief) or leg.length() > -dropped)
  }

  legs
}

// A short leg at the end of a road may lead on to another.
fn is_touch(leg: Leg, brief: F64) -> Bool {
  leg.length() < brief and leg.from.along > 0.0 and leg.to.along < leg.road.course.length()
}

fn place_on(segment: Leg, fraction: F64) -> Place {
  (from, to) = (segment.from, segment.to)
  if fraction == 1.0 { return to }
  Place {
    along: from.along + (to.along - from.along) * fraction,
    point: from.point + (to.point - from.point) * fraction,
  }
}

fn run_on(leg: Leg, corridor: Corridor, are_one_way: Bool) -> Run? {
  var first = Stop(leg.from, corridor), last = Stop(leg.to, corridor)
  if first.along > last.along {
    if are_one_way { return none }
    (first, last) = (last, first)
  }

  // The corridor reaches beyond the link's ends, but the link shouldn't.
  curve = corridor.curve
  if first.along == 0.0 { first = stop_beside(curve.start().point, leg, corridor) }
  if last.along == curve.length() { last = stop_beside(curve.end().point, leg, corridor) }
  if not (first.along < last.along) { return none }

  gaps = [0.25, 0.5, 0.75].sum(fraction => {
    along = first.place.along + (last.place.along - first.place.along) * fraction
    Stop(leg.road.course.at(along), corridor).gap
  })

  Run { leg: Leg { ..leg, from: first.place, to: last.place }, first, last, gap: gaps / 3.0 }
}

// A link's end that's on the road, but for rounding, becomes a point of the road.
fn stop_beside(end: Point, leg: Leg, corridor: Corridor) -> Stop {
  place = leg.nearest(end)
  is_on_road = distance(place.point, end) <= corridor.rounding
  Stop(if is_on_road { Place { ..place, point: end } } else { place }, corridor)
}
