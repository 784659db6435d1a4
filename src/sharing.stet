// Lets links share their ways. They go one at a time, and each follows the roads that earlier ones
// have laid where those run beside its curve, and lays its own elsewhere.

import parallel
import ./corridor { Corridor }
import ./geometry { Point }
import ./itinerary
import ./layout { Layout }
import ./partners { are_compatible }
import ./ramps
import ./roads { Leg, Roads, segments_of }
import ./runs
import ./strand { Strand }

pub fn share(
  strands: [Strand],
  paths: [List<Point>],
  min_score: F64,
  merge_distance: F64,
  are_one_way: Bool,
) -> Layout {
  corridors = parallel.filled_by(strands.size, i => {
    if has_partner(i, strands, min_score) {
      Corridor(strands[i], paths[i], merge_distance)
    } else {
      none
    }
  })

  var laid = Roads(), segments = List<Leg>(), turns = List.filled(strands.size, 0)
  for turn, link in List
      .filled_by(strands.size, i => i)
      .sorted_by(i => (-strands[i].weight, -strands[i].line.length)) {
    turns[link] = turn
    corridor = corridors[link] else {
      laid.add_way(if strands[link].is_loop() { [] } else { [:lay(paths[link])] })
      continue
    }

    rides = itinerary.rides_of(corridor, runs.runs_of(corridor, segments, are_one_way))
    known = laid.all.size
    laid.add_way(ramps.moves_of(corridor, rides))
    for road in laid.all[known..] { segments.append(segments_of(road)) }
  }

  cut = laid.layout()
  Layout { lines: cut.lines, ways: turns.map(turn => cut.ways[turn]) }
}

fn has_partner(link: Int, strands: [Strand], min_score: F64) -> Bool {
  for i, other in strands {
    if i != link and are_compatible(strands[link], other, min_score) { return true }
  }

  false
}
