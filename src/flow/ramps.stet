// Joins a link's rides to its curve by ramps, and keeps the whole way within the link's limits.

import ../geometry { Point, distance, path_length }
import ./corridor { Corridor }
import ./course { Place }
import ./itinerary { Ride }
import ./layout { length_allowance }
import ./roads { Leg, Move }
import ./runs { Stop }

// A link keeps to its curve until the road is within this fraction of its reach, but for no more
// than this many reaches.
const close_gap = 0.55
const max_approach = 12

// Its ramp then meets the road this multiple of the gap farther on. In all, that gives up no more
// than this fraction of the ride at each end.
const trim_per_gap = 3.0
const max_natural_trim = 0.35

// A ramp is this multiple of the gap long, if there's room.
const span_per_gap = 24.0

// If such a ramp would break a limit, these fractions of the ride are given up for a gentler one.
const gentler_trims = [0.0, 0.03, 0.1, 0.2, 0.3, 0.45, 0.7]

// A ride that never comes close is only worth taking for this fraction of the curve, or more.
const max_swerve = 0.25

// With less than this fraction of a ride left, the link would only touch the road.
const min_shared = 0.05

// Where a way gets on or off a road, and how far along its curve it leaves or rejoins that.
data Gate { point: Point, along: F64 }

// A ride that the link takes.
data Taken { legs: Ride, entry: Gate, exit: Gate }

// One way to get on or off a ride: on which leg and where, how much of the ride that gives up, and
// how far it is from the gate before, or to the one after.
data Ramp { leg: Int, place: Place, gate: Gate, trim: F64, bridge_length: F64 }

// The rides have to be in order. The longest are tried first, and one that can't fit is left out.
pub fn moves_of(corridor: Corridor, rides: [Ride], max_rides: Size) -> List<Move> {
  curve = corridor.curve
  start = Gate { point: curve.start().point, along: 0.0 }
  end = Gate { point: curve.end().point, along: curve.length() }
  var taken = List<(Int, Taken)>()

  // Half of the allowance for rounding is left for the cuts that later links make in this way.
  var spare = corridor.max_length * (1.0 + length_allowance / 2.0) - curve.length()
  for i in List.filled_by(rides.size, i => i).sorted_by(i => -length_of(rides[i])) {
    if taken.size == max_rides { break }
    if is_swerve(rides[i], corridor) { continue }

    at = taken.partition_point(((other, _)) => other < i)
    before = if at > 0 { taken[at - 1].1.exit } else { start }
    after = if at < taken.size { taken[at].1.entry } else { end }
    room = spare + path_length(bridge(before, after, corridor))
    (ride, length) = fitted(rides[i], before, after, room, gentler_trims[..1], corridor)
      else fitted(rides[i], before, after, room, gentler_trims, corridor)
      else continue
    taken.insert(at, (i, ride))
    spare = room - length
  }

  var moves = List<Move>(), before = start
  for (_, ride) in taken {
    moves.push(:lay(bridge(before, ride.entry, corridor)))
    for leg in ride.legs { moves.push(:follow(leg)) }
    before = ride.exit
  }

  moves + [:lay(bridge(before, end, corridor))]
}

fn length_of(ride: Ride) -> F64 { ride.sum(leg => leg.length()) }

// Whether a ride is short, and never comes close to the curve. Links that swerve out to such rides
// make ladders between the trunks on their two sides.
fn is_swerve(ride: Ride, corridor: Corridor) -> Bool {
  length = length_of(ride)
  length < max_swerve * corridor.curve.length() and [0.1, 0.3, 0.5, 0.7, 0.9].all(fraction => {
    gap_at(ride, fraction * length, corridor) is some(gap) and gap > close_gap * corridor.reach
  })
}

fn gap_at(ride: Ride, trim: F64, corridor: Corridor) -> F64? {
  Stop((try trimmed(ride, trim, corridor.reach)).1, corridor).gap
}

// Returns as much of the ride as fits between two gates in this much length, and what it takes.
fn fitted(
  ride: Ride,
  before: Gate,
  after: Gate,
  room: F64,
  fractions: [F64],
  corridor: Corridor,
) -> (Taken, F64)? {
  backward = ride.reversed().map(leg => leg.reversed())
  exits = fractions.filter_map(fraction => ramp_onto(backward, fraction, after, false, corridor))
  var best: (Ramp, Ramp, F64)? = none, most = min_shared * length_of(ride)
  for entry in fractions.filter_map(fraction => ramp_onto(ride, fraction, before, true, corridor)) {
    for exit in exits {
      shared = length_of(ride) - entry.trim - exit.trim
      length = entry.bridge_length + shared + exit.bridge_length
      if shared > most and length <= room { (best, most) = ((entry, exit, length), shared) }
    }
  }

  (entry, exit, length) = try best
  var legs = List<Leg>()
  for i, leg in ride {
    from_end = ride.size - 1 - i
    if i < entry.leg or from_end < exit.leg { continue }
    legs.push(Leg {
      road: leg.road,
      from: if i == entry.leg { entry.place } else { leg.from },
      to: if from_end == exit.leg { exit.place } else { leg.to },
    })
  }

  (Taken { legs, entry: entry.gate, exit: exit.gate }, length)
}

// Returns a clear ramp from another gate, which gives up at least this fraction of the ride. An
// exit is found as an entry to the reversed ride.
fn ramp_onto(ride: Ride, fraction: F64, other: Gate, is_entry: Bool, corridor: Corridor) -> Ramp? {
  least = try natural_trim(ride, corridor)
  (leg, place, trim) = try trimmed(ride, max(least, fraction * length_of(ride)), corridor.reach)
  stop = Stop(place, corridor)
  longest = max(span_per_gap * stop.gap, 2.0 * fraction * length_of(ride))

  // A long ramp turns least, but it may cut a corner too far, or run into a circle.
  for span in [longest, longest / 2.0, 6.0 * stop.gap, 2.0 * stop.gap] {
    gate = Gate { point: place.point, along: stop.along + if is_entry { -span } else { span } }
    path = if is_entry { bridge(other, gate, corridor) } else { bridge(gate, other, corridor) }
    if has_clear_ends(path, corridor) {
      return Ramp { leg, place, gate, trim, bridge_length: path_length(path) }
    }
  }

  none
}

// A ride starts at the corridor's edge, where a ramp would be a step sideways. So the link keeps to
// its curve until the road is close, and then merges at about the angle that the curve does.
fn natural_trim(ride: Ride, corridor: Corridor) -> F64? {
  most = max_natural_trim * length_of(ride)
  var trim = 0.0, gap = 0.0
  for reaches in 0..=max_approach {
    trim = min(F64(reaches) * corridor.reach, most)
    gap = try gap_at(ride, trim, corridor)
    if gap <= close_gap * corridor.reach or trim == most { break }
  }

  if gap <= corridor.rounding { trim } else { min(trim + trim_per_gap * gap, most) }
}

// Returns a leg and a place that are a little over `least` along the ride, and how far along it
// they are. The place is at a round distance along its road, so that links which get on near each
// other use one junction.
fn trimmed(ride: Ride, least: F64, reach: F64) -> (Int, Place, F64)? {
  step = 2.0.pow(reach.log2().floor() - 1.0)
  var passed = 0.0
  for i, leg in ride {
    if least <= passed { return (i, leg.from, passed) }

    sign = if leg.is_forward() { 1.0 } else { -1.0 }
    wanted = sign * leg.from.along + least - passed
    along = sign * (wanted + (-wanted).floor_mod(step))
    trim = (along - leg.from.along).abs()
    if trim < leg.length() { return (i, leg.road.course.at(along), passed + trim) }
    passed += leg.length()
  }

  none
}

// Returns the path from one gate to the next. It goes by way of the curve, unless the ramps leave
// none of that between them. If the gates are at one point, it has just that point.
fn bridge(from: Gate, to: Gate, corridor: Corridor) -> List<Point> {
  curve = corridor.curve
  var path: List<Point> = [from.point]
  if from.along < to.along {
    // A point that's at a gate but for rounding would make a stub that points anywhere.
    own = curve.between(curve.at(from.along), curve.at(to.along))
    if own.find_where(point => distance(from.point, point) > corridor.rounding) is some(first)
        and own.find_last_where(point => distance(point, to.point) > corridor.rounding)
          is some(last)
        and first <= last {
      path.extend(own[first..last + 1])
    }
  }

  path.push(to.point)
  path.dedup()
  path
}

// The rest of a bridge is part of the curve.
fn has_clear_ends(path: [Point], corridor: Corridor) -> Bool {
  path.size < 2
    or (corridor.allows(path[0], path[1])
      and corridor.allows(path[path.size - 2], path[path.size - 1]))
}
