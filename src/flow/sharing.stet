// Lets links share their ways. They go one at a time, and each follows the roads that earlier ones
// have laid where those run beside its curve, and lays its own elsewhere.

import parallel
import ../geometry { Point }
import ../input { Options }
import ../numbers { golden_ratio }
import ../obstacle { Circle }
import ../partners { has_unblocked_partner }
import ../strand { Strand }
import ./atlas { Atlas }
import ./corridor { Corridor }
import ./itinerary
import ./layout { Layout, are_curves }
import ./ramps
import ./roads { Leg, Roads, segments_of }
import ./runs { Run, runs_of }
import ./twins { Twins }

// Most of the time goes to finding the roads near each link. This many links do that at once, and
// each then only has to add those that the others of its batch have laid. In a crowd, what a link
// finds depends on its batch.
const batch_size = 16

// For each so many segments that a link may look at, it may consider one road that it only touches,
// and take one ride. So a crowd isn't cut into millions of stretches, and a few links have no limit
// that they could meet.
const segments_per_touch = 200
const segments_per_ride = 80

// How many times the roads are laid before sharing is given up.
const max_tries = 8

// A link that may share its way.
data Sharer { link: Int, corridor: read Corridor }

// Returns a layout in which every way has been checked. A way is planned within its limits, but
// later links cut it, and rounding might then take it over one. Its link then has to run alone.
pub fn share(
  strands: [Strand],
  paths: [List<Point>],
  circles: [Circle],
  options: Options,
) -> Layout {
  proved require are_curves(paths, strands, circles)

  claim never panics
  claim terminates
  claim result.is_sound_for(strands, circles)

  var corridors = parallel.filled_by(strands.size, i => {
    if has_unblocked_partner(i, strands, options.min_score) {
      Corridor(strands[i], paths[i], options.merge_distance)
    } else {
      none
    }
  })

  for _ in 0..max_tries {
    draft = lay_roads(strands, paths, corridors, options.lane_gap > 0.0)
    are_sound = layout.check_ways(draft, strands, circles)
    if not are_sound.has(false) { return draft }
    for i, is_kept in are_sound {
      if not is_kept { corridors[i] = none }
    }
  }

  layout.unshared(strands, paths, circles)
}

// A link that has no corridor runs alone. It goes after the rest, so it can't change their ways.
fn lay_roads(
  strands: [Strand],
  paths: [List<Point>],
  corridors: [Corridor?],
  are_one_way: Bool,
) -> Layout {
  proved require paths.size == strands.size, corridors.size == strands.size

  claim never panics
  claim terminates
  claim result.ways.size == strands.size

  queue = queue_of(strands, corridors)
  var laid = Roads(), atlas = Atlas(corridors), twins = Twins()
  var ways = List.filled(strands.size, List<Leg>())
  max_touches = atlas.budget / segments_per_touch
  for batch_number in 0..queue.size.ceil_div(batch_size) {
    batch = queue[batch_number * batch_size..].first_items(batch_size)
    old_runs = runs_in(atlas, batch, are_one_way, max_touches)
    var fresh = List<Leg>()
    for i, sharer in batch {
      (link, corridor) = (sharer.link, sharer.corridor)
      if twins.moves_for(corridor, are_one_way) is some(moves) {
        ways[link] = laid.add_way(moves)
        continue
      }

      found = old_runs[i] + runs_of(corridor, fresh, are_one_way, max_touches)
      rides = itinerary.rides_of(corridor, found)
      known = laid.all.size
      ways[link] = laid.add_way(ramps.moves_of(corridor, rides, atlas.budget / segments_per_ride))
      twins.add(corridor, ways[link])
      for road in laid.all[known..] {
        atlas.add(road, corridor)
        fresh.append(segments_of(road))
      }
    }
  }

  for link, strand in strands {
    if corridors[link] is none and not strand.is_loop() {
      ways[link] = laid.add_way([:lay(paths[link])])
    }
  }

  laid.layout(ways)
}

// Returns the runs that each of these links has on the roads so far.
fn runs_in(atlas: Atlas, batch: [Sharer], are_one_way: Bool, max_touches: Size) -> List<List<Run>> {
  claim never panics
  claim terminates

  parallel.map(batch, sharer => {
    runs_of(sharer.corridor, atlas.near(sharer.corridor), are_one_way, max_touches)
  })
}

// The heaviest links go first, and keep to their own curves. Then the longer ones lay unbroken
// trunks. Among links that are much alike, neighbors mustn't go one after another, or each would
// branch off the last one's ramps.
fn queue_of(strands: [Strand], corridors: [Corridor?]) -> List<Sharer> {
  proved require corridors.size == strands.size

  claim every sharer in result { 0 <= sharer.link < strands.size }

  var keyed = List<(Sharer, (F64, F64, F64))>(), scatter = 0.0
  for link, strand in strands {
    corridor = corridors[link] else continue
    scatter = (scatter + golden_ratio).floor_mod(1.0)
    key = (-strand.weight, -(2.0 * strand.line.length.log2()).floor(), scatter)
    keyed.push((Sharer { link, corridor }, key))
  }

  keyed.sorted_by(((_, key)) => key).map(((sharer, _)) => sharer)
}
