// Drops the points of a line that nobody could see.

import parallel
import ./flow_map { takers_of }
import ./geometry { Point, path_length }
import ./layout { Layout, are_curves }
import ./obstacle { Circle, is_clear }
import ./sharing { check_ways }
import ./strand { Strand }

// How many times the ways are checked before thinning them is given up.
const max_tries = 8

pub fn thin_curves(
  strands: [Strand],
  paths: [List<Point>],
  circles: [Circle],
  tolerance: F64,
) -> List<List<Point>> {
  proved require are_curves(paths, strands, circles)

  if not (tolerance > 0.0) { return copy paths }
  parallel.filled_by(strands.size, i => thin_curve(strands[i], paths[i], circles, tolerance))
}

// Dropping a point from a straight run can lengthen it by rounding, so the limits are tested again.
fn thin_curve(strand: Strand, path: [Point], circles: [Circle], tolerance: F64) -> List<Point> {
  proved require path.size >= 2

  thinned = thin(path, obstacle.near(strand.obstacles, path), tolerance)
  is_short_enough = thinned.size == 2 or path_length(thinned) <= strand.max_length
  if is_short_enough and is_clear(thinned, circles) { thinned } else { copy path }
}

// Returns a layout in which every way has been checked again. One that rounding has taken over a
// limit gets all of its points back, which changes the ways that it shares with too.
pub fn thin_layout(
  take full: Layout,
  strands: [Strand],
  circles: [Circle],
  tolerance: F64,
) -> Layout {
  proved require full.is_sound_for(strands, circles)

  if not (tolerance > 0.0) { return full }

  var draft = Layout { lines: thin_lines(full, strands, circles, tolerance), ways: full.ways }
  for _ in 0..max_tries {
    are_sound = check_ways(draft, strands, circles)
    if not are_sound.has(false) { return draft }
    for link, way in full.ways {
      if are_sound[link] { continue }
      for step in way { draft.lines[step.stretch] = full.lines[step.stretch] }
    }
  }

  full
}

fn thin_lines(
  full: Layout,
  strands: [Strand],
  circles: [Circle],
  tolerance: F64,
) -> List<List<Point>> {
  proved require full.is_sound_for(strands, circles)

  takers = takers_of(full.ways, full.lines.size)
  parallel.filled_by(full.lines.size, at => {
    line = full.lines[at]
    if line.size <= 2 { return copy line }

    // A link that runs alone has its curve as its stretch, so the two have to be thinned alike.
    if takers[at] is [link] and full.ways[link].size == 1 {
      return thin_curve(strands[link], line, circles, tolerance)
    }

    thin(line, shrunk_for_all(obstacle.near(circles, line), takers[at], strands), tolerance)
  })
}

// Returns as much of each circle as any of these links has to keep out of.
fn shrunk_for_all(circles: [Circle], links: [Int], strands: [Strand]) -> List<Circle> {
  proved require every link in links { 0 <= link < strands.size }

  circles.filter_map(circle => {
    links
      .map(link => circle.shrunk_for(strands[link].line.from, strands[link].line.to))
      .max_by(shrunk => shrunk.radius)
  })
}

// Goes from each point that's kept to the farthest one that a segment can reach, without entering
// an obstacle or passing over `tolerance` from a point in between.
fn thin(line: [Point], obstacles: [Circle], tolerance: F64) -> List<Point> {
  proved require line.size >= 2

  var kept: List<Point> = [line[0]], start = 0
  while start < line.size - 1 {
    start = farthest_from(start, line, obstacles, tolerance)
    kept.push(line[start])
  }

  kept
}

// A segment may fit where a shorter one doesn't, as across an S, so the longest is tried first.
fn farthest_from(start: Int, line: [Point], obstacles: [Circle], tolerance: F64) -> Int {
  proved require 0 <= start < line.size - 1

  for end in reverse start + 2..line.size {
    (a, b) = (line[start], line[end])

    // Trying the middle point first only saves time.
    if is_within(line[(start + end) / 2], a, b, tolerance)
        and line[start + 1..end].all(point => is_within(point, a, b, tolerance))
        and not obstacles.any(circle => circle.cuts([a, b])) {
      return end
    }
  }

  start + 1
}

// Unlike `is_near_segment`, this measures from `a` and squares no gap, so it's right for a
// tolerance that's tiny beside the coordinates. It's false if `a` is `b`, which keeps a ring from
// vanishing.
fn is_within(point: Point, a: Point, b: Point, tolerance: F64) -> Bool {
  length = (b.x - a.x).hypot(b.y - a.y)
  if length == 0.0 { return false }

  direction = (b - a) / length
  (along, across) = (direction.dot(point - a), direction.cross(point - a))
  beyond = max(-along, along - length)
  gap = if beyond > 0.0 { beyond.hypot(across) } else { across.abs() }
  gap <= tolerance
}
