// Lets links share their ways. They go one at a time, and each follows the roads that earlier ones
// have laid where those run beside its curve, and lays its own elsewhere.

import parallel
import ./corridor { Corridor }
import ./geometry { Point }
import ./input { Options }
import ./itinerary
import ./layout { Layout, is_sound }
import ./obstacle { Circle }
import ./partners { are_compatible }
import ./ramps
import ./roads { Leg, Roads, segments_of }
import ./runs
import ./strand { Strand }

// How many times the roads are laid before sharing is given up.
const max_tries = 8

// Returns a layout in which every way has been checked. A way is planned within its limits, but
// later links cut it, and rounding might then take it over one. Its link then has to run alone.
pub fn share(
  strands: [Strand],
  paths: [List<Point>],
  circles: [Circle],
  options: Options,
) -> Layout {
  var corridors = parallel.filled_by(strands.size, i => {
    if has_partner(i, strands, options.min_score) {
      Corridor(strands[i], paths[i], options.merge_distance)
    } else {
      none
    }
  })

  for _ in 0..max_tries {
    draft = lay_roads(strands, paths, corridors, options.lane_gap > 0.0)
    are_sound = parallel.filled_by(
      strands.size,
      i => is_sound(draft.ways[i], draft.lines, strands[i], circles),
    )
    if not are_sound.has(false) { return draft }
    for i, is_kept in are_sound {
      if not is_kept { corridors[i] = none }
    }
  }

  layout.unshared(strands, paths)
}

// A link that has no corridor runs alone, and no other follows its road.
fn lay_roads(
  strands: [Strand],
  paths: [List<Point>],
  corridors: [Corridor?],
  are_one_way: Bool,
) -> Layout {
  // The heaviest links keep to their own curves, and the longest lay unbroken trunks.
  queue = List
    .filled_by(strands.size, i => i)
    .sorted_by(i => (-strands[i].weight, -strands[i].line.length))
  var laid = Roads(), segments = List<Leg>(), turns = List.filled(strands.size, 0)
  for turn, link in queue {
    turns[link] = turn
    corridor = corridors[link] else {
      laid.add_way(if strands[link].is_loop() { [] } else { [:lay(paths[link])] })
      continue
    }

    rides = itinerary.rides_of(corridor, runs.runs_of(corridor, segments, are_one_way))
    known = laid.all.size
    laid.add_way(ramps.moves_of(corridor, rides))
    for road in laid.all[known..] { segments.append(segments_of(road)) }
  }

  cut = laid.layout()
  Layout { lines: cut.lines, ways: turns.map(turn => cut.ways[turn]) }
}

fn has_partner(link: Int, strands: [Strand], min_score: F64) -> Bool {
  for i, other in strands {
    if i != link and are_compatible(strands[link], other, min_score) { return true }
  }

  false
}
