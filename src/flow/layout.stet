// The lines of a flow map, and the way that each link takes along them.

import parallel
import ../geometry { Point, path_length }
import ../obstacle { Circle, is_clear }
import ../strand { Strand }

// Cutting a line can lengthen it by rounding, so a way may exceed its limit by this fraction.
pub const length_allowance = 1e-12

// A stretch that a link takes, by its position in the map, and whether the link goes from its first
// point to its last.
pub data Step { stretch: Int, is_forward: Bool }

pub data Layout { lines: List<List<Point>>, ways: List<List<Step>> }

// Gives each link its whole curve as one line. A loop gets none.
pub fn unshared(strands: [Strand], paths: [List<Point>], circles: [Circle]) -> Layout {
  proved require are_curves(paths, strands, circles)

  claim result.is_sound_for(strands, circles)

  var lines = List<List<Point>>(), ways = List<List<Step>>()
  for i, strand in strands {
    invariant ways.size == i
    invariant every link, way in ways {
      if strands[link].is_loop() {
        way.size == 0
      } else {
        way.size == 1
          and way[0].is_forward
          and 0 <= way[0].stretch < lines.size
          and identical(lines[way[0].stretch], paths[link])
      }
    }

    if strand.is_loop() {
      ways.push([])
    } else {
      ways.push([Step { stretch: lines.size, is_forward: true }])
      lines.push(paths[i])
    }
  }

  Layout { lines, ways }
}

// Returns whether each link's way is sound.
pub fn check_ways(draft: Layout, strands: [Strand], circles: [Circle]) -> List<Bool> {
  proved require draft.ways.size == strands.size

  claim never panics
  claim terminates

  parallel.filled_by(strands.size, i => is_sound(draft.ways[i], draft.lines, strands[i], circles))
}

// Whether a link's way is unbroken, and keeps the detour limit and the rule on circles.
fn is_sound(way: [Step], lines: [List<Point>], strand: Strand, circles: [Circle]) -> Bool {
  claim never panics
  claim terminates
  claim if result { is_way_for(strand, way, lines, circles) }

  if strand.is_loop() { return way.is_empty() }
  if way.is_empty() or not leads(way, lines, strand.line.from, strand.line.to) { return false }

  path = path_of(way, lines, strand.line.from)
  is_short_enough(path, strand.max_length) and (strand.is_blocked or is_clear(path, circles))
}

// Whether a way keeps its detour limit, with the allowance that a curve doesn't have.
pub fn is_short_enough(path: [Point], max_length: F64) -> Bool {
  length = path_length(path)
  path.size == 2 or length <= max_length or length <= max_length * (1.0 + length_allowance)
}

// Whether the steps meet end to end from one point to another, and take no line twice.
fn leads(way: [Step], lines: [List<Point>], from: Point, to: Point) -> Bool {
  proved require way.size > 0

  claim if result { are_joined(way, lines, from, to) }

  var here = from, taken = Set<Int>()
  for done, step in way {
    invariant every i in 0..done { taken.has(way[i].stretch) }
    invariant are_distinct_lines(way[..done], lines.size)
    invariant identical(here, if done == 0 { from } else { end_of(way[done - 1], lines) })
    invariant if done > 0 { start_of(way[0], lines) == from }
    invariant every i in 1..done { start_of(way[i], lines) == end_of(way[i - 1], lines) }

    line = lines.get(step.stretch) else return false
    if line.size < 2 or taken.has(step.stretch) { return false }

    (first, last) = (line[0], line[line.size - 1])
    (start, end) = if step.is_forward { (first, last) } else { (last, first) }
    if start != here { return false }
    taken.add(step.stretch)
    here = end
  }

  here == to
}

// Joins the lines of an unbroken way.
fn path_of(way: [Step], lines: [List<Point>], from: Point) -> List<Point> {
  proved require every step in way {
    0 <= step.stretch < lines.size and lines[step.stretch].size >= 2
  }

  claim identical(result, traced(way, lines, from)) and result.size > way.size

  var path: List<Point> = [from]
  for step in way {
    line = lines[step.stretch]
    if step.is_forward { path.extend(line[1..]) } else { path.extend(line.reversed()[1..]) }
  }

  path
}

// The points of a step's line, in the order in which its link passes them.
spec fn points_of(step: Step, lines: [List<Point>]) -> [Point] {
  if not (0 <= step.stretch < lines.size) { return [] }
  if step.is_forward { lines[step.stretch] } else { lines[step.stretch].reversed() }
}

spec fn start_of(step: Step, lines: [List<Point>]) -> Point {
  points_of(step, lines).first() else Point.zero()
}

spec fn end_of(step: Step, lines: [List<Point>]) -> Point {
  points_of(step, lines).last() else Point.zero()
}

// The whole path of an unbroken way.
pub spec fn traced(way: [Step], lines: [List<Point>], from: Point) -> [Point] {
  last = way.last() else return [from]
  points = points_of(last, lines)
  traced(way[..way.size - 1], lines, from) + points[min(1, points.size)..]
}

pub spec fn are_distinct_lines(way: [Step], count: Int) -> Bool {
  every i, step in way {
    0 <= step.stretch < count and every earlier in 0..i { way[earlier].stretch != step.stretch }
  }
}

spec fn are_joined(way: [Step], lines: [List<Point>], from: Point, to: Point) -> Bool {
  way.size > 0
    and are_distinct_lines(way, lines.size)
    and (every step in way { lines[step.stretch].size >= 2 })
    and start_of(way[0], lines) == from
    and (every i in 1..way.size { start_of(way[i], lines) == end_of(way[i - 1], lines) })
    and end_of(way[way.size - 1], lines) == to
}

// Whether the steps meet exactly from one point to another, and take no line twice. From a point to
// itself, there are none.
pub spec fn is_unbroken(way: [Step], lines: [List<Point>], from: Point, to: Point) -> Bool {
  if from == to { way.size == 0 } else { are_joined(way, lines, from, to) }
}

// A loop's path is a single point. The last size is the most that any list can hold.
pub spec fn keeps_limits(
  path: [Point],
  max_length: F64,
  circles: [Circle],
  is_blocked: Bool,
) -> Bool {
  path.size == 1
    or (2 <= path.size <= 1 << 48
      and is_short_enough(path, max_length)
      and (is_blocked or is_clear(path, circles)))
}

pub spec fn is_way_for(
  strand: Strand,
  way: [Step],
  lines: [List<Point>],
  circles: [Circle],
) -> Bool {
  is_unbroken(way, lines, strand.line.from, strand.line.to)
    and keeps_limits(
      traced(way, lines, strand.line.from),
      strand.max_length,
      circles,
      strand.is_blocked,
    )
}

pub spec fn Layout.is_sound_for(self, strands: [Strand], circles: [Circle]) -> Bool {
  @ways.size == strands.size
    and every i, strand in strands { is_way_for(strand, @ways[i], @lines, circles) }
}

// Whether each strand has real ends, and a path that keeps its limits.
pub spec fn are_curves(paths: [List<Point>], strands: [Strand], circles: [Circle]) -> Bool {
  paths.size == strands.size and every i, strand in strands {
    strand.line.from == strand.line.from
      and strand.line.to == strand.line.to
      and strand.allows(paths[i])
      and (strand.is_blocked or is_clear(paths[i], circles))
  }
}
