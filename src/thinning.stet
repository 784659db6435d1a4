// Drops the points of a line that nobody could see.

import parallel
import ./flow/flow_map { takers_of }
import ./flow/layout { Layout, are_curves }
import ./geometry { Point, joins, path_length }
import ./obstacle { Circle, is_clear }
import ./strand { Strand, copies_match }

// How many times the ways are checked before thinning them is given up.
const max_tries = 8

pub fn thin_curves(
  strands: [Strand],
  paths: [List<Point>],
  circles: [Circle],
  tolerance: F64,
) -> List<List<Point>> {
  proved require are_curves(paths, strands, circles)

  claim never panics
  claim terminates
  claim result.size == paths.size
  claim every i, path in paths { is_thinned(result[i], path, tolerance) }
  claim every i, path in paths {
    if path.size == 2 { identical(result[i], path) }
  }

  claim every i, strand in strands { strand.allows(result[i]) }
  claim every i, path in paths { is_clear(result[i], circles) or identical(result[i], path) }
  claim if not (tolerance > 0.0) { identical(result, paths) }
  claim if copies_match(strands, paths) { copies_match(strands, result) }

  if not (tolerance > 0.0) { return copy paths }
  parallel.filled_by(strands.size, i => thin_curve(strands[i], paths[i], circles, tolerance))
}

// Dropping a point from a straight run can lengthen it by rounding, so the limits are tested again.
// A curve has to keep its detour limit exactly. Only a way in a flow map has an allowance.
fn thin_curve(strand: Strand, path: [Point], circles: [Circle], tolerance: F64) -> List<Point> {
  proved require path.size >= 2

  claim never panics
  claim terminates
  claim is_thinned(result, path, tolerance)
  claim if path.size == 2 { identical(result, path) }
  claim if strand.allows(path) { strand.allows(result) }
  claim is_clear(result, circles) or identical(result, path)

  thinned = thin(path, obstacle.near(strand.obstacles, path), tolerance)
  keeps_exact_limit = thinned.size == 2 or path_length(thinned) <= strand.max_length
  if keeps_exact_limit and is_clear(thinned, circles) { thinned } else { copy path }
}

// Returns a layout in which every way has been checked again. One that rounding has taken over a
// limit gets all of its points back, which changes the ways that it shares with too.
pub fn thin_layout(
  take full: Layout,
  strands: [Strand],
  circles: [Circle],
  tolerance: F64,
) -> Layout {
  proved require full.is_sound_for(strands, circles)

  claim never panics
  claim terminates
  claim result.is_sound_for(strands, circles)
  claim identical(result.ways, full.ways) and result.lines.size == full.lines.size
  claim every at, line in full.lines { is_thinned(result.lines[at], line, tolerance) }
  claim if not (tolerance > 0.0) { identical(result, full) }

  if not (tolerance > 0.0) { return full }

  var draft = Layout { lines: thin_lines(full, strands, circles, tolerance), ways: full.ways }
  for _ in 0..max_tries {
    are_sound = layout.check_ways(draft, strands, circles)
    if not are_sound.has(false) { return draft }
    for link, way in full.ways {
      if are_sound[link] { continue }
      for step in way { draft.lines[step.stretch] = full.lines[step.stretch] }
    }
  }

  full
}

fn thin_lines(
  full: Layout,
  strands: [Strand],
  circles: [Circle],
  tolerance: F64,
) -> List<List<Point>> {
  proved require full.is_sound_for(strands, circles)

  claim never panics
  claim terminates
  claim result.size == full.lines.size
  claim every at, line in full.lines { is_thinned(result[at], line, tolerance) }

  takers = takers_of(full.ways, full.lines.size)
  parallel.filled_by(full.lines.size, at => {
    line = full.lines[at]
    if line.size <= 2 { return copy line }

    // A link that runs alone has its curve as its stretch, so the two have to be thinned alike.
    if takers[at] is [link] and full.ways[link].size == 1 {
      return thin_curve(strands[link], line, circles, tolerance)
    }

    thin(line, shrunk_for_all(obstacle.near(circles, line), takers[at], strands), tolerance)
  })
}

// Returns as much of each circle as any of these links has to keep out of.
fn shrunk_for_all(circles: [Circle], links: [Int], strands: [Strand]) -> List<Circle> {
  proved require every link in links { 0 <= link < strands.size }

  circles.filter_map(circle => {
    links
      .map(link => circle.shrunk_for(strands[link].line.from, strands[link].line.to))
      .max_by(shrunk => shrunk.radius)
  })
}

// Keeps the fewest points whose segments enter no obstacle, and pass within `tolerance` of the
// points that they replace.
fn thin(line: [Point], take obstacles: List<Circle>, tolerance: F64) -> List<Point> {
  proved require line.size >= 2

  claim never panics
  claim terminates
  claim is_thinned(result, line, tolerance)
  claim joins(result, line[0], line[line.size - 1]) and result.size <= line.size

  next = best_steps(line, obstacles, tolerance)
  var kept: List<Point> = [line[0]], start = 0
  spec var positions: [Int] = [0]
  while start < line.size - 1 {
    invariant are_positions(positions, kept, line, tolerance) and positions[kept.size - 1] == start
    decreases line.size - start

    start = next[start]
    kept.push(line[start])
    spec positions = positions + [start]
  }

  kept
}

// Returns the position to go to from each point, to reach the last one in the fewest segments. Ties
// go to the longest first step, and not by any distance, which rounding could tip.
fn best_steps(line: [Point], take obstacles: List<Circle>, tolerance: F64) -> List<Int> {
  proved require line.size >= 2

  claim never panics
  claim terminates
  claim result.size == line.size - 1
  claim every start, end in result { is_shortcut(line, start, end, tolerance) }

  var next = List.filled_by(line.size - 1, start => start + 1)
  var segments_left = List.filled_by(line.size, start => line.size - 1 - start)
  for start in reverse 0..line.size - 1 {
    for end in reverse start + 1..line.size {
      if segments_left[end] + 1 < segments_left[start]
          and (end == start + 1 or can_skip(line[start..end + 1], edit obstacles, tolerance)) {
        (next[start], segments_left[start]) = (end, segments_left[end] + 1)
      }
    }
  }

  next
}

// Whether one segment can replace a part of a line. It can't replace a ring, which would vanish.
fn can_skip(part: [Point], edit obstacles: [Circle], tolerance: F64) -> Bool {
  proved require part.size >= 2

  claim if result {
    every i in 1..part.size - 1 { gap(part[i], part[0], part[part.size - 1]) <= tolerance }
  }

  (from, to) = (part[0], part[part.size - 1])
  if from == to { return false }

  // Trying the middle point first, and then the last obstacle that was hit, only saves time.
  chord = Chord(from, to)
  if not (chord.gap_to(part[part.size / 2]) <= tolerance) { return false }
  if obstacles.find_where(circle => circle.cuts([from, to])) is some(hit) {
    obstacles.swap(0, hit)
    return false
  }

  part[1..part.size - 1].all(point => chord.gap_to(point) <= tolerance)
}

// A segment that might replace some points. Unlike `is_near_segment`, it measures from its own
// start and squares nothing, so it's right for a tolerance that's tiny beside the coordinates.
type Chord { from: Point, direction: Point, length: F64 }

fn Chord.new(from: Point, to: Point) -> Chord {
  length = (to.x - from.x).hypot(to.y - from.y)
  Chord { from, direction: (to - from) / length, length }
}

fn Chord.gap_to(self, point: Point) -> F64 {
  (along, across) = (@direction.dot(point - @from), @direction.cross(point - @from))
  beyond = max(-along, along - @length)
  if beyond > 0.0 { beyond.hypot(across) } else { across.abs() }
}

// Whether `kept` is some of a line's points, in order and with its first and last, and each of the
// others is within the tolerance of the segment that replaces it.
pub spec fn is_thinned(kept: [Point], line: [Point], tolerance: F64) -> Bool {
  identical(kept, line) or any positions: List<Int> {
    are_positions(positions, kept, line, tolerance) and positions[kept.size - 1] == line.size - 1
  }
}

// Whether the kept points are at these positions in the line, from its first on.
spec fn are_positions(positions: [Int], kept: [Point], line: [Point], tolerance: F64) -> Bool {
  positions.size == kept.size
    and kept.size > 0
    and positions[0] == 0
    and (every k, at in positions { 0 <= at < line.size and identical(kept[k], line[at]) })
    and every k in 1..positions.size {
      is_shortcut(line, positions[k - 1], positions[k], tolerance)
    }
}

spec fn is_shortcut(line: [Point], start: Int, end: Int, tolerance: F64) -> Bool {
  0 <= start < end < line.size
    and every i in start + 1..end { gap(line[i], line[start], line[end]) <= tolerance }
}

// The distance from a point to a segment, stated apart from the code that it checks.
spec fn gap(point: Point, a: Point, b: Point) -> F64 {
  length = (b.x - a.x).hypot(b.y - a.y)
  direction = (b - a) / length
  (along, across) = (direction.dot(point - a), direction.cross(point - a))
  beyond = max(-along, along - length)
  if beyond > 0.0 { beyond.hypot(across) } else { across.abs() }
}
