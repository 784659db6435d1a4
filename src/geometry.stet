// Points and paths. A path is a list of two or more points, joined by straight segments.

import vectors
import ./numbers { without_minus_zero }

pub type Point = vectors.Vec2<F64>

// `fraction_beside` cuts a path into about this many pieces.
const beside_pieces = 256

// Whether this is a path from exactly one point to exactly another.
pub spec fn joins(path: [Point], from: Point, to: Point) -> Bool {
  path.size >= 2 and identical(path[0], from) and identical(path[path.size - 1], to)
}

// Points have the same key exactly if they're equal.
pub type PointKey = (u64, u64)

pub fn key_of(point: Point) -> PointKey {
  (without_minus_zero(point.x).bits(), without_minus_zero(point.y).bits())
}

// Points go by x, and then y.
pub inline fn comes_first(a: Point, b: Point) -> Bool {
  (a.x < b.x) | ((a.x == b.x) & (a.y <= b.y))
}

pub fn distance(a: Point, b: Point) -> F64 { (b - a).length() }

pub fn path_length(path: [Point]) -> F64 {
  var total = 0.0
  for i in 1..path.size { total += distance(path[i - 1], path[i]) }
  total
}

// Returns the point of the segment from `a` to `b` that's nearest to `point`.
pub inline fn nearest_on_segment(point: Point, a: Point, b: Point) -> Point {
  along = (point - a).dot(b - a)
  full = (b - a).length_squared()
  if along <= 0.0 { a } else if along >= full { b } else { a.mix(b, along / full) }
}

pub fn nearest_on_path(point: Point, path: [Point]) -> Point {
  require path.size >= 2

  var nearest = path[0]
  for i in 1..path.size {
    other = nearest_on_segment(point, path[i - 1], path[i])
    if (other - point).length_squared() < (nearest - point).length_squared() { nearest = other }
  }

  nearest
}

// How far along a path its nearest points have got, and how near the last one was.
pub data Walk { segment: Int = 0, gap_squared: F64 = F64.infinity() }

// Moves forward along a path until it's beside `point`, and returns its nearest point. Matching all
// the points of a path that runs alongside, `stride` apart, then takes just one walk.
pub inline fn Walk.nearest_ahead(edit self, point: Point, path: [Point], stride: F64) -> Point {
  start = @segment
  while @segment + 2 < path.size
      and (point - path[@segment + 1]).dot(path[@segment + 2] - path[@segment]) > 0.0 {
    @segment += 1
  }

  var nearest = nearest_on_segment(point, path[@segment], path[@segment + 1])

  // What's beyond a sharp turn can seem to be behind it, and the points then leave the walk there.
  if @segment == start and distance(point, nearest) > @gap_squared.sqrt() + stride / 2.0 {
    for later in start + 1..path.size - 1 {
      other = nearest_on_segment(point, path[later], path[later + 1])
      if (other - point).length_squared() < (nearest - point).length_squared() {
        (nearest, @segment) = (other, later)
      }
    }
  }

  @gap_squared = (nearest - point).length_squared()
  nearest
}

pub fn is_near_segment(point: Point, a: Point, b: Point, gap: F64) -> Bool {
  (nearest_on_segment(point, a, b) - point).length_squared() <= gap * gap
}

// Returns the farthest that a path strays from the straight line between its ends.
pub fn bulge(path: [Point]) -> F64 {
  var most = 0.0
  for point in path {
    most = max(most, distance(point, nearest_on_segment(point, path[0], path[path.size - 1])))
  }

  most
}

// Whether some one segment of the path is within `gap` of both points, and so of all between them.
pub fn is_beside(start: Point, end: Point, path: [Point], gap: F64) -> Bool {
  for i in 1..path.size {
    (a, b) = (path[i - 1], path[i])
    if is_near_segment(start, a, b, gap) and is_near_segment(end, a, b, gap) { return true }
  }

  false
}

// Returns the fraction of a path that's within `gap` of another, or a little less.
pub fn fraction_beside(path: [Point], other: [Point], gap: F64) -> F64 {
  total = path_length(path)
  var beside = 0.0
  for i in 1..path.size {
    share = distance(path[i - 1], path[i]) / total
    count = (share * F64(beside_pieces)).ceil().to_int_clamped(1, beside_pieces)
    for k in 0..count {
      start = path[i - 1].mix(path[i], F64(k) / F64(count))
      end = path[i - 1].mix(path[i], F64(k + 1) / F64(count))
      if is_beside(start, end, other, gap) { beside += share / F64(count) }
    }
  }

  beside
}

// Returns a path with the same ends, whose other points are evenly spaced along this one.
pub fn resample(path: [Point], segments: Size) -> List<Point> {
  require path.size >= 2, segments >= 1

  claim result.size == segments + 1 and joins(result, path[0], path[path.size - 1])

  spacing = path_length(path) / F64(segments)
  var out: List<Point> = [path[0]]
  var at = 1, passed = 0.0, piece = distance(path[0], path[1])
  for k in 1..segments {
    wanted = spacing * F64(k)
    while passed + piece < wanted and at + 1 < path.size {
      passed += piece
      at += 1
      piece = distance(path[at - 1], path[at])
    }

    fraction = if piece > 0.0 { (wanted - passed) / piece } else { 0.0 }
    out.push(path[at - 1].mix(path[at], fraction))
  }

  out.push(path[path.size - 1])
  out
}

// Moves each point but the ends this fraction of the way to the middle of its two neighbors.
pub fn smooth(edit path: [Point], fraction: F64) {
  require path.size >= 2

  claim joins(path, old path[0], old path[path.size - 1])

  var before = path[0]
  for i in 1..path.size - 1 {
    here = path[i]
    path[i] = here.mix((before + path[i + 1]) / 2.0, fraction)
    before = here
  }
}

// Returns the path that's this fraction of the way from one path to another with the same ends.
pub fn blend(from: [Point], to: [Point], fraction: F64) -> List<Point> {
  require from.size == to.size, from.size >= 2

  claim joins(result, from[0], from[from.size - 1])

  var path = copy from
  for i in 1..path.size - 1 { path[i] = from[i].mix(to[i], fraction) }
  path
}
