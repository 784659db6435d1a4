// Lets partners attract each other, over several rounds.
//
// In each round, a point moves to a weighted mean of itself and the nearest point on each partner.
// Unlike a step along a force, that can't overshoot, whatever the weights and the unit of length.
// Early rounds have few segments and a long reach, and decide which links gather. Later ones have
// many segments and a short reach, and pull each bundle tight.

import parallel
import ./geometry { Point, Walk, joins }
import ./partners { Partner }
import ./strand { Strand, copies_match }

const segments_by_stage = [4, 8, 16, 32]
const rounds_per_stage = 8
const round_count = segments_by_stage.size * rounds_per_stage

// The reach at full strength in the first and last rounds, as a fraction of a link's length.
const first_reach = 0.25
const last_reach = 0.05

// This keeps the reach's square above 0, however small the strength is.
const min_reach = 1e-6

// How far a round smooths a path of 32 segments.
const stiffness = 0.75

// Returns a path for each strand. One that has no partners keeps its route.
pub fn attract(strands: [Strand], partners: [List<Partner>], strength: F64) -> List<List<Point>> {
  require partners.size == strands.size
  proved require every strand in strands { strand.allows(strand.route) }
  proved require every list in partners {
    every partner in list { partner.link < strands.size }
  }

  claim never panics
  claim result.size == strands.size
  claim every i, strand in strands { strand.allows(result[i]) }
  claim every i, strand in strands {
    if partners[i].is_empty() { identical(result[i], strand.route) }
  }

  claim if copies_match(strands, partners) { copies_match(strands, result) }

  var paths = strands.map(strand => strand.route)
  if strength == 0.0 { return paths }

  for round in 0..round_count {
    invariant paths.size == strands.size
    invariant every i, strand in strands { strand.allows(paths[i]) }
    invariant if copies_match(strands, partners) { copies_match(strands, paths) }

    segments = segments_by_stage[round / rounds_per_stage]
    progress = F64(round) / F64(round_count - 1)
    reach = max(strength * first_reach * (last_reach / first_reach).pow(progress), min_reach)
    paths = parallel.filled_by(strands.size, i => {
      if partners[i].is_empty() { return paths[i] }

      strand = strands[i]
      var path = geometry.resample(paths[i], segments)
      length = strand.line.length
      pull(edit path, strand, partners[i], paths, reach * length, strength * length)

      // Smoothing reaches farther when segments are long, so a coarse path needs less of it.
      geometry.smooth(edit path, stiffness * (F64(segments) / 32.0).powi(2))
      strand.fit(path)
    })
  }

  paths
}

// A partner's pull fades beyond `reach`, but that alone doesn't hold back a light link. So there's
// none from beyond `limit`. That's measured from a point's home on the link's route too, or else a
// partner could lead it away a little in each round.
fn pull(
  edit path: [Point],
  strand: Strand,
  partners: [Partner],
  paths: [List<Point>],
  reach: F64,
  limit: F64,
) {
  require path.size >= 2
  proved require strand.route.size >= 2
  proved require every partner in partners {
    partner.link < paths.size and paths[partner.link].size >= 2
  }

  claim never panics
  claim joins(path, old path[0], old path[path.size - 1])

  var moves = List.filled(path.size, Point.zero()), weights = List.filled(path.size, strand.weight)
  homes = path.map(point => geometry.nearest_on_path(point, strand.route))
  stride = geometry.path_length(path) / F64(path.size - 1)
  for partner in partners {
    other = paths[partner.link]
    var walk = Walk {}
    for step in 1..path.size - 1 {
      k = if partner.is_opposite { path.size - 1 - step } else { step }
      target = walk.nearest_ahead(path[k], other, stride)
      offset = target - path[k]
      if offset.length_squared() > limit * limit
          or (target - homes[k]).length_squared() > limit * limit {
        continue
      }

      closeness = reach * reach / (reach * reach + offset.length_squared())
      weight = partner.pull * closeness * closeness * closeness
      moves[k] += offset * weight
      weights[k] += weight
    }
  }

  for k in 1..path.size - 1 {
    if weights[k] > 0.0 { path[k] += moves[k] / weights[k] }
  }
}
