// Parts the two directions of a bundle into lanes.
//
// Both directions are bundled together first. Then each link that meets another keeps to its right,
// as traffic does, so that the lanes run side by side with an even gap.

import math { pi }
import parallel
import ./geometry { Point, joins }
import ./membership { Tracks }
import ./partners { is_alone, last_compatible_copy }
import ./strand { Strand, copies_match }

const segments = 32

// A link moves over into its lane during this many segments at each end.
const merging_segments = 4

pub fn separate(
  strands: [Strand],
  paths: [List<Point>],
  min_score: F64,
  gap: F64,
) -> List<List<Point>> {
  require paths.size == strands.size
  proved require every i, strand in strands {
    strand.allows(strand.route) and strand.allows(paths[i])
  }

  claim never panics
  claim result.size == strands.size
  claim every i, strand in strands { strand.allows(result[i]) }
  claim every i, path in paths {
    if is_alone(i, strands, min_score) { identical(result[i], path) }
  }

  claim if copies_match(strands, paths) { copies_match(strands, result) }

  tracks = Tracks(strands, paths, min_score)
  parallel.filled_by(strands.size, i => {
    if last_compatible_copy(strands[i], strands, min_score) is some(itself)
        and tracks.meets_another(itself) {
      strands[i].fit(keep_right(paths[i], gap / 2.0))
    } else {
      paths[i]
    }
  })
}

fn keep_right(path: [Point], offset: F64) -> List<Point> {
  require path.size >= 2

  claim joins(result, path[0], path[path.size - 1])

  even = geometry.resample(path, segments)
  var moved = copy even
  for k in 1..segments {
    left = (even[k + 1] - even[k - 1]).normalize_or_zero().perpendicular()
    merged = F64(min(min(k, segments - k), merging_segments)) / F64(merging_segments)
    moved[k] -= left * (offset * (merged * pi / 2.0).sin())
  }

  moved
}
