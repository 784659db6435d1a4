// Lets links share their ways. They go one at a time, and each follows the roads that earlier ones
// have laid where those run beside its curve, and lays its own elsewhere.

import parallel
import ./atlas { Atlas }
import ./corridor { Corridor }
import ./geometry { Point }
import ./input { Options }
import ./itinerary
import ./layout { Layout, is_sound }
import ./obstacle { Circle }
import ./partners { are_compatible, golden_ratio }
import ./ramps
import ./roads { Leg, Roads, segments_of }
import ./runs { Run, runs_of }
import ./strand { Strand }
import ./twins { Twins }

// Most of the time goes to finding the roads near each link. This many links do that at once, and
// each then only has to add those that the others of its batch have laid.
const batch_size = 16

// For each so many segments that a link may look at, it may consider one road that it only touches,
// and take one ride. So a crowd isn't cut into millions of stretches, and a few links have no limit
// that they could meet.
const segments_per_touch = 200
const segments_per_ride = 80

// How many times the roads are laid before sharing is given up.
const max_tries = 8

// Returns a layout in which every way has been checked. A way is planned within its limits, but
// later links cut it, and rounding might then take it over one. Its link then has to run alone.
pub fn share(
  strands: [Strand],
  paths: [List<Point>],
  circles: [Circle],
  options: Options,
) -> Layout {
  var corridors = parallel.filled_by(strands.size, i => {
    if has_partner(i, strands, options.min_score) {
      Corridor(strands[i], paths[i], options.merge_distance)
    } else {
      none
    }
  })

  for _ in 0..max_tries {
    draft = lay_roads(strands, paths, corridors, options.lane_gap > 0.0)
    are_sound = parallel.filled_by(
      strands.size,
      i => is_sound(draft.ways[i], draft.lines, strands[i], circles),
    )
    if not are_sound.has(false) { return draft }
    for i, is_kept in are_sound {
      if not is_kept { corridors[i] = none }
    }
  }

  layout.unshared(strands, paths)
}

// A link that has no corridor runs alone, and no other follows its road.
fn lay_roads(
  strands: [Strand],
  paths: [List<Point>],
  corridors: [Corridor?],
  are_one_way: Bool,
) -> Layout {
  queue = queue_of(strands, corridors)
  var laid = Roads(), atlas = Atlas(corridors), twins = Twins()
  max_touches = atlas.budget / segments_per_touch
  for batch in queue.chunks(batch_size) {
    old_runs = parallel.map(batch, link => {
      corridor = corridors[link] else return List<Run>()
      runs_of(corridor, atlas.near(corridor), are_one_way, max_touches)
    })

    var fresh = List<Leg>()
    for i, link in batch {
      corridor = corridors[link] else {
        _ = laid.add_way(if strands[link].is_loop() { [] } else { [:lay(paths[link])] })
        continue
      }

      if twins.moves_for(corridor, are_one_way) is some(moves) {
        _ = laid.add_way(moves)
        continue
      }

      found = old_runs[i] + runs_of(corridor, fresh, are_one_way, max_touches)
      rides = itinerary.rides_of(corridor, found)
      known = laid.all.size
      legs = laid.add_way(ramps.moves_of(corridor, rides, atlas.budget / segments_per_ride))
      twins.add(corridor, legs)
      for road in laid.all[known..] {
        atlas.add(road, corridor)
        fresh.append(segments_of(road))
      }
    }
  }

  var turns = List.filled(strands.size, 0)
  for turn, link in queue { turns[link] = turn }
  cut = laid.layout()
  Layout { lines: cut.lines, ways: turns.map(turn => cut.ways[turn]) }
}

// The heaviest links go first, and keep to their own curves. Then the longer ones lay unbroken
// trunks. Among links that are much alike, neighbors mustn't go one after another, or each would
// branch off the last one's ramps.
fn queue_of(strands: [Strand], corridors: [Corridor?]) -> List<Int> {
  var keys = List<(F64, F64, F64)>(), scatter = 0.0
  for i, strand in strands {
    if corridors[i] is not none { scatter = (scatter + golden_ratio).floor_mod(1.0) }
    keys.push((-strand.weight, -(2.0 * strand.line.length.log2()).floor(), scatter))
  }

  List.filled_by(strands.size, i => i).sorted_by(i => keys[i])
}

fn has_partner(link: Int, strands: [Strand], min_score: F64) -> Bool {
  for i, other in strands {
    if i != link and are_compatible(strands[link], other, min_score) { return true }
  }

  false
}
