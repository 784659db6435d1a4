// Works out which links have ended up in the same bundle.
//
// Bundles touch and merge all over a crowded network, so joining every two links that run together
// would make one bundle of nearly everything. Instead, each bundle forms around one leading link.

import ./geometry { Point }
import ./partners { are_compatible }
import ./strand { Strand }

// Two links run together if this much of the shorter one is beside the other.
const min_shared = 1.0 / 3.0

// Beside means no farther away than this fraction of the shorter link's length.
const max_gap = 0.01

// The places that are compared along a path split it into this many parts.
const sample_segments = 16

// The links of a group that a newcomer is compared with. Its twins join the same two places as it.
type Among = twins | leader | everyone

// The links' paths, ready to be compared.
pub type Tracks {
  strands: [Strand],
  paths: [List<Point>],
  samples: List<List<Point>>,
  bulges: List<F64>,
  min_score: F64,
}
  claim @paths.size == @strands.size and @samples.size == @strands.size
  claim @bulges.size == @strands.size
  claim every path in @paths { path.size >= 2 }
  claim every places in @samples { places.size == sample_segments + 1 }

pub fn Tracks.new(strands: [Strand], paths: [List<Point>], min_score: F64) -> Tracks {
  require paths.size == strands.size
  proved require every path in paths { path.size >= 2 }

  samples = paths.map(path => geometry.resample(path, sample_segments))
  Tracks { strands, paths, samples, bulges: paths.map(geometry.bulge), min_score }
}

fn Tracks.shorter_first(self, a: Int, b: Int) -> (Int, Int) {
  if (@strands[a].line.length, a) < (@strands[b].line.length, b) { (a, b) } else { (b, a) }
}

// Estimates the fraction of the shorter link that's beside the other, from a few places along it.
// It's 0 if they aren't compatible.
fn Tracks.shared(self, a: Int, b: Int) -> F64 {
  if a == b or not are_compatible(@strands[a], @strands[b], @min_score) { return 0.0 }

  (short, long) = @shorter_first(a, b)
  gap = max_gap * @strands[short].line.length
  line = @strands[long].line

  // The first test only saves time, since most places are nowhere near.
  beside = @samples[short][1..sample_segments].count(place => {
    geometry.is_near_segment(place, line.from, line.to, @bulges[long] + gap)
      and geometry.is_beside(place, place, @paths[long], gap)
  })

  F64(beside) / F64(sample_segments - 1)
}

// Whether enough of the shorter link is surely beside the other. This is slower than the estimate,
// which can take a quarter of the way for a third.
fn Tracks.stay_beside(self, a: Int, b: Int) -> Bool {
  require 0 <= a < @strands.size, 0 <= b < @strands.size

  claim never panics
  claim terminates

  (short, long) = @shorter_first(a, b)
  gap = max_gap * @strands[short].line.length
  geometry.fraction_beside(@paths[short], @paths[long], gap) >= min_shared
}

// Whether this link is beside a compatible one, at any of the places that are compared.
pub fn Tracks.meets_another(self, link: Int) -> Bool {
  for other in 0..@strands.size {
    if @shared(link, other) > 0.0 { return true }
  }

  false
}

// Returns groups of two or more links. If they're one-way, no two links in a group run in opposite
// directions.
pub fn Tracks.bundles(self, are_one_way: Bool) -> List<List<Int>> {
  claim never panics
  claim terminates
  claim every links in result { links.size >= 2 and @is_group(links, are_one_way) }
  claim every link: Int { times_listed(link, result) <= 1 }

  @place_loners(@around_leaders(are_one_way), are_one_way)
}

// The heaviest links go first, and each that finds no twin or leader to run with becomes a leader.
// Twins are tried first, since a closer leader may have appeared after one of them was placed.
fn Tracks.around_leaders(self, are_one_way: Bool) -> List<List<Int>> {
  claim every group in result { @is_group(group, are_one_way) }
  claim every link: Int { times_listed(link, result) <= 1 }

  order = List.filled_by(@strands.size, i => i).sorted_by(i => -@strands[i].weight)
  var groups = List<List<Int>>()
  for done, link in order {
    invariant every group in groups { @is_group(group, are_one_way) }
    invariant every other: Int { times_listed(other, groups) == order[..done].count_of(other) }

    closest = @closest_group(link, groups, :twins, are_one_way)
      else @closest_group(link, groups, :leader, are_one_way)
    match closest {
      some(at) => {
        proof @joining_keeps_a_group(link, groups[at], are_one_way)
        groups[at].push(link)
      }
      none => groups.push([link])
    }
  }

  groups
}

// A link that's left alone may still run with a link that isn't a leader. If not, it's left out.
fn Tracks.place_loners(self, groups: [List<Int>], are_one_way: Bool) -> List<List<Int>> {
  proved require every group in groups { @is_group(group, are_one_way) }

  claim every links in result { links.size >= 2 and @is_group(links, are_one_way) }
  claim every link: Int { times_listed(link, result) <= times_listed(link, groups) }

  var bundles = groups.filter(group => group.size > 1)
  for done, group in groups {
    invariant every link: Int {
      times_listed(link, bundles)
          + groups[done..].sum(rest => if rest.size > 1 { 0 } else { rest.count_of(link) })
        <= times_listed(link, groups)
    }

    if group.size == 1 and @closest_group(group[0], bundles, :everyone, are_one_way) is some(at) {
      proof @joining_keeps_a_group(group[0], bundles[at], are_one_way)
      bundles[at].push(group[0])
    }
  }

  bundles
}

// Finds the group of the link that this one runs with the most.
fn Tracks.closest_group(
  self,
  link: Int,
  groups: [List<Int>],
  among: Among,
  are_one_way: Bool,
) -> Int? {
  proved require 0 <= link < @strands.size
  proved require every group in groups { @is_group(group, are_one_way) }

  claim if result is some(at) {
    0 <= at < groups.size and @may_join(link, groups[at], are_one_way)
  }

  var closest: Int? = none, most = 0.0
  for at, group in groups {
    invariant if closest is some(best) {
      0 <= best < groups.size and @may_join(link, groups[best], are_one_way)
    }

    for other in group.first_items(if among == :leader { 1 } else { group.size }) {
      if most == 1.0 { return closest }
      if among == :twins and not @are_twins(link, other, are_one_way) { continue }
      shared = @shared(link, other)
      if shared < min_shared or shared <= most { continue }
      if are_one_way and @opposes_any(link, group) { break }
      if @stay_beside(link, other) { (closest, most) = (at, shared) }
    }
  }

  closest
}

fn Tracks.are_twins(self, a: Int, b: Int, are_one_way: Bool) -> Bool {
  (first, second) = (@strands[a].line, @strands[b].line)
  (first.from == second.from and first.to == second.to)
    or (not are_one_way and first.from == second.to and first.to == second.from)
}

fn Tracks.opposes_any(self, link: Int, group: [Int]) -> Bool {
  group.any(other => @strands[link].line.opposes(@strands[other].line))
}

// Returns the position of each link's bundle, if it's in one.
pub fn places_in(bundles: [List<Int>], link_count: Size) -> List<Int?> {
  proved require every links in bundles {
    every link in links { 0 <= link < link_count }
  }

  proved require every link: Int { times_listed(link, bundles) <= 1 }

  claim result.size == link_count
  claim every link, place in result {
    every at: Int {
      (place == at) == (0 <= at < bundles.size and bundles[at].has(link))
    }
  }

  var places = List<Int?>.filled(link_count, none)
  for at, links in bundles {
    invariant every link, place in places {
      if place is some(found) {
        0 <= found < at and bundles[found].has(link)
      } else {
        every i in 0..at { not bundles[i].has(link) }
      }
    }

    for done, member in links {
      invariant every link, place in places {
        if place is some(found) {
          0 <= found <= at and bundles[found].has(link)
        } else {
          not links[..done].has(link) and every i in 0..at { not bundles[i].has(link) }
        }
      }

      places[member] = at
    }
  }

  prove every link in 0..link_count {
    every a in 0..bundles.size {
      every b in 0..a { not (bundles[a].has(link) and bundles[b].has(link)) }
    }
  } by {
    listed_once(link, bundles)
  }

  places
}

proof fn listed_once(link: Int, groups: [List<Int>]) {
  require times_listed(link, groups) <= 1

  claim every a in 0..groups.size {
    every b in 0..a { not (groups[a].has(link) and groups[b].has(link)) }
  }
}

pub spec fn times_listed(link: Int, groups: [List<Int>]) -> Int {
  groups.sum(group => group.count_of(link))
}

pub spec fn are_together(a: Int, b: Int, groups: [List<Int>]) -> Bool {
  any group in groups { group.has(a) and group.has(b) }
}

// Whether one link was found to run with another.
spec fn Tracks.follows(self, a: Int, b: Int) -> Bool {
  0 <= a < @strands.size
    and 0 <= b < @strands.size
    and a != b
    and are_compatible(@strands[a], @strands[b], @min_score)
    and @stay_beside(a, b)
}

pub spec fn Tracks.is_group(self, group: [Int], are_one_way: Bool) -> Bool {
  group.size >= 1
    and (every a in group { 0 <= a < @strands.size })
    and (group.size == 1 or every a in group {
      any b in group { @follows(a, b) or @follows(b, a) }
    })
    and (not are_one_way or every a in group {
      every b in group { a == b or not @strands[a].line.opposes(@strands[b].line) }
    })
}

spec fn Tracks.may_join(self, link: Int, group: [Int], are_one_way: Bool) -> Bool {
  0 <= link < @strands.size
    and (any other in group { @follows(link, other) })
    and (not are_one_way or every other in group {
      0 <= other < @strands.size and not @strands[link].line.opposes(@strands[other].line)
    })
}

proof fn Tracks.joining_keeps_a_group(self, link: Int, group: [Int], are_one_way: Bool) {
  require @is_group(group, are_one_way), @may_join(link, group, are_one_way)

  claim @is_group(group + [link], are_one_way)

  line = @strands[link].line
  prove every other in group {
    line.opposes(@strands[other].line) == @strands[other].line.opposes(line)
  }
}
