// Chooses which of the roads beside its curve a link follows.
//
// This is a search for the cheapest way, in one sweep along the curve. New road costs its length,
// and old road next to nothing. Getting on or off a road costs a ramp, except at a junction that's
// there already, so links change trunks where earlier ones did, and don't build ladders.

import ../geometry { distance }
import ./corridor { Corridor }
import ./roads { Leg }
import ./runs { Run, Stop }

// A ramp costs half the reach, and this multiple of the gap that it spans. That's what tells
// running alongside from crossing: a road that crosses the corridor at over about 16 degrees isn't
// worth its two ramps, and one that stays in it for ten reaches is.
const ramp_per_gap = 2.5

// What a length of old road costs at the corridor's edge, so that the nearer of two roads wins.
const edge_rate = 0.1

// What it costs to turn at a junction, as a fraction of the reach. It has to be less than any ramp
// costs, or a link would lay a ramp on top of one that's there.
const turn_cost = 0.4

// What it costs to lengthen the way, which keeps links from zigzagging. It's more for a link that's
// near its detour limit, which then looks for a road on the inside of each bend.
const min_detour_rate = 2.0
const max_detour_rate = 30.0

// Where a link gets off a road, it considers changing to this many others, which lead the farthest.
const max_changes = 8

// Legs that meet end to end.
pub type Ride = List<Leg>

// A leg of a way, and the position of the one before it.
data Hop { leg: Leg, previous: Int?, follows_ramp: Bool }

// The cheapest way so far onto a run, which costs `cost` up to its entry.
data Rider { cost: F64, entry: Stop, previous: Int?, follows_ramp: Bool }

// The cheapest way so far that has gone back to the curve. It has saved this much of its length.
data Walker { saving: F64, previous: Int? }

data RunStop { run: Int, stop: Stop }

// What a run costs for each length of the curve, and for each length that it adds to the way.
data Fare { rate: F64, detour_rate: F64 }

// The cheapest ways that are known, as far along the curve as the sweep has got.
type Sweep {
  corridor: read Corridor,
  runs: [Run],
  // Each run has a fare, and a rider once it has begun.
  fares: List<Fare>,
  riders: List<Rider?>,
  // The runs that have begun, in order of where they end.
  open: List<Int>,
  hops: List<Hop>,
  walker: Walker,
}
  claim @fares.size == @runs.size and @riders.size == @runs.size
  claim every run in @open { 0 <= run < @runs.size }

// Returns the rides in order. The runs have to be in order, by road and then along it.
pub fn rides_of(corridor: Corridor, runs: [Run]) -> List<Ride> {
  claim never panics
  claim terminates

  var sweep = Sweep(corridor, runs)
  for group in stops_of(runs).chunks_by(at => at.stop.place.point) { sweep.pass(group) }
  rides_up_to(sweep.walker.previous, sweep.hops)
}

fn Sweep.new(corridor: Corridor, runs: [Run]) -> Sweep {
  slack = max(corridor.max_length - corridor.curve.length(), 0.0)
  detour_rate = min(max(2.0 * corridor.reach / slack, min_detour_rate), max_detour_rate)
  Sweep {
    corridor,
    runs,
    fares: runs.map(run => Fare { rate: edge_rate * run.gap / corridor.reach, detour_rate }),
    riders: List.filled(runs.size, none),
    open: [],
    hops: [],
    walker: Walker { saving: 0.0, previous: none },
  }
}

// Passes the stops that are at one point. A link gets onto their runs either by a ramp from its
// curve, or by turning off the run that's the cheapest way to get there.
fn Sweep.pass(edit self, group: [RunStop]) {
  proved require group.size >= 1, every at in group { 0 <= at.run < @runs.size }

  here = group[0].stop
  var best = @walker.getting_on(here, @corridor)
  if @cheapest_arrival(group) is some((hop, cost)) {
    previous = @hops.size
    @hops.push(hop)
    turning = cost + turn_cost * @corridor.reach
    if turning < best.cost {
      best = Rider { ..best, cost: turning, previous, follows_ramp: false }
    }

    @try_getting_off(here, cost, previous)
  }

  for at in group { @try_getting_on(at.run, Rider { ..best, entry: at.stop }) }
}

// Returns the last hop of the cheapest way that rides up to any of these stops, and that way's
// cost.
inline fn Sweep.cheapest_arrival(self, group: [RunStop]) -> (Hop, F64)? {
  proved require every at in group { 0 <= at.run < @runs.size }

  var arrival: Hop? = none, least = F64.infinity()
  for at in group {
    rider = @riders[at.run] else continue
    cost = rider.cost_at(at.stop, @fares[at.run])
    if cost < least and rider.hop_to(at.stop, @runs[at.run]) is some(hop) {
      (arrival, least) = (hop, cost)
    }
  }

  (try arrival, least)
}

// Takes a ramp back to the curve, if that saves the most so far. The link may then change to any of
// the runs that lead the farthest, which needn't have a stop here.
inline fn Sweep.try_getting_off(edit self, here: Stop, cost: F64, previous: Int) {
  saving = here.along - cost - ramp_cost(here, @corridor)
  if not (saving > @walker.saving) { return }

  @walker = Walker { saving, previous }
  beside = @corridor.curve.at(here.along).point
  for run in @open.last_items(max_changes) {
    if @runs[run].last.along <= here.along { continue }

    place = @runs[run].leg.nearest(beside)
    entry = Stop { place, along: here.along, gap: distance(beside, place.point) }
    offer(edit @riders[run], @walker.getting_on(entry, @corridor), @fares[run])
  }
}

// Offers a rider to a run, which begins if it has had none.
inline fn Sweep.try_getting_on(edit self, run: Int, rider: Rider) {
  proved require 0 <= run < @runs.size

  if @riders[run] is none {
    end = @runs[run].last.along
    @open.insert(@open.partition_point(other => @runs[other].last.along <= end), run)
  }

  offer(edit @riders[run], rider, @fares[run])
}

// Returns each run's ends, and the places where other runs meet it, in order along the curve.
fn stops_of(runs: [Run]) -> List<RunStop> {
  claim every at in result { 0 <= at.run < runs.size }

  var stops = List<RunStop>()
  for i, run in runs {
    stops.extend([RunStop { run: i, stop: run.first }, RunStop { run: i, stop: run.last }])
    for junction in run.leg.road.junctions {
      stop = [run.first, run.last].first_where(end => end.place.point == junction.place.point)
        else continue
      host = runs.partition_point(other => other.leg.ends_before(junction))
      if host < runs.size and runs[host].leg.passes(junction) {
        stops.push(RunStop { run: host, stop: Stop { ..stop, place: junction.place } })
      }
    }
  }

  stops.sorted_by(at => (at.stop.along, at.stop.place.point.x, at.stop.place.point.y))
}

fn ramp_cost(stop: Stop, corridor: Corridor) -> F64 {
  if corridor.ends_at(stop.place.point) { return 0.0 }
  corridor.reach / 2.0 + ramp_per_gap * (stop.gap + corridor.rounding)
}

fn Walker.getting_on(self, entry: Stop, corridor: Corridor) -> Rider {
  cost = entry.along - @saving + ramp_cost(entry, corridor)
  Rider { cost, entry, previous: @previous, follows_ramp: true }
}

fn Rider.cost_at(self, stop: Stop, fare: Fare) -> F64 {
  progress = stop.along - @entry.along
  detour = (stop.place.along - @entry.place.along).abs() - progress
  @cost + progress * fare.rate + detour * fare.detour_rate
}

fn offer(edit rider: Rider?, other: Rider, fare: Fare) {
  if rider is some(known) and known.cost_at(other.entry, fare) <= other.cost { return }
  rider = other
}

// Returns none if the stop isn't ahead, as can happen where the curve turns sharply.
fn Rider.hop_to(self, stop: Stop, run: Run) -> Hop? {
  leg = Leg { road: run.leg.road, from: @entry.place, to: stop.place }
  if leg.length() == 0.0 or leg.is_forward() != run.leg.is_forward() { return none }
  Hop { leg, previous: @previous, follows_ramp: @follows_ramp }
}

fn rides_up_to(last: Int?, hops: [Hop]) -> List<Ride> {
  var rides = List<Ride>(), ride = List<Leg>(), wanted = last
  for i, hop in reverse hops {
    if wanted != i { continue }
    ride.push(hop.leg)
    wanted = hop.previous
    if hop.follows_ramp { rides.push(replace(edit ride, []).reversed()) }
  }

  rides.reversed()
}
