// Works out which links have ended up in the same bundle.
//
// Bundles touch and merge all over a crowded network, so joining every two links that run together
// would make one bundle of nearly everything. Instead, each bundle forms around one leading link.

import ./geometry { Point }
import ./partners { are_compatible }
import ./strand { Strand }

// Two links run together if this much of the shorter one is beside the other.
const min_shared = 1.0 / 3.0

// Beside means no farther away than this fraction of the shorter link's length.
const max_gap = 0.01

// The places that are compared along a path split it into this many parts.
const sample_segments = 16

// The links' paths, ready to be compared.
pub type Tracks {
  strands: [Strand],
  paths: [List<Point>],
  samples: List<List<Point>>,
  min_score: F64,
}

pub fn Tracks.new(strands: [Strand], paths: [List<Point>], min_score: F64) -> Tracks {
  require paths.size == strands.size

  samples = paths.map(path => geometry.resample(path, sample_segments))
  Tracks { strands, paths, samples, min_score }
}

fn Tracks.shorter_first(self, a: Int, b: Int) -> (Int, Int) {
  if (@strands[a].line.length, a) < (@strands[b].line.length, b) { (a, b) } else { (b, a) }
}

// Estimates the fraction of the shorter link that's beside the other, from a few places along it.
// It's 0 if they aren't compatible.
fn Tracks.shared(self, a: Int, b: Int) -> F64 {
  if a == b or not are_compatible(@strands[a], @strands[b], @min_score) { return 0.0 }

  (short, long) = @shorter_first(a, b)
  is_opposite = @strands[a].line.opposes(@strands[b].line)
  gap = max_gap * @strands[short].line.length
  var beside = 0, segment = 0
  for step in 1..sample_segments {
    point = @samples[short][if is_opposite { sample_segments - step } else { step }]
    nearest = geometry.nearest_ahead(point, @paths[long], edit segment)
    if (nearest - point).length_squared() <= gap * gap { beside += 1 }
  }

  F64(beside) / F64(sample_segments - 1)
}

// Whether enough of the shorter link is surely beside the other. This is slower than the estimate,
// which can take a quarter of the way for a third.
fn Tracks.stay_beside(self, a: Int, b: Int) -> Bool {
  (short, long) = @shorter_first(a, b)
  is_opposite = @strands[a].line.opposes(@strands[b].line)
  path = if is_opposite { @paths[short].reversed() } else { @paths[short] }
  geometry.fraction_beside(path, @paths[long], max_gap * @strands[short].line.length) >= min_shared
}

// Whether any part of this link is beside a compatible one.
pub fn Tracks.meets_another(self, link: Int) -> Bool {
  for other in 0..@strands.size {
    if @shared(link, other) > 0.0 { return true }
  }

  false
}

// Returns groups of two or more links. A group's links are in order, as are the groups' first
// links. If they're one-way, no two links in a group run in opposite directions.
pub fn Tracks.bundles(self, are_one_way: Bool) -> List<List<Int>> {
  // The heaviest links go first, and each that finds no leader to run with becomes one.
  var groups = List<List<Int>>()
  for link in List.filled_by(@strands.size, i => i).sorted_by(i => -@strands[i].weight) {
    match @closest_group(link, groups, 1, are_one_way) {
      some(at) => groups[at].push(link)
      none => groups.push([link])
    }
  }

  // A link that's left alone may still run with a link that isn't a leader.
  var bundles = groups.filter(group => group.size > 1)
  for group in groups {
    if group.size == 1
        and @closest_group(group[0], bundles, @strands.size, are_one_way) is some(at) {
      bundles[at].push(group[0])
    }
  }

  for edit links in bundles { links.sort() }
  bundles.sorted_by(links => links[0])
}

// Finds the group whose first `depth` links include the one that this link runs with the most.
fn Tracks.closest_group(
  self,
  link: Int,
  groups: [List<Int>],
  depth: Size,
  are_one_way: Bool,
) -> Int? {
  var closest: Int? = none, most = 0.0
  for at, group in groups {
    for other in group.first_items(depth) {
      shared = @shared(link, other)
      if shared < min_shared or shared <= most { continue }
      if are_one_way and @opposes_any(link, group) { break }
      if @stay_beside(link, other) { (closest, most) = (at, shared) }
    }
  }

  closest
}

fn Tracks.opposes_any(self, link: Int, group: [Int]) -> Bool {
  group.any(other => @strands[link].line.opposes(@strands[other].line))
}
