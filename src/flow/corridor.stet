// The area around a link's curve that its way has to keep to.

import ../geometry { Point, is_near_segment }
import ../obstacle { Circle }
import ../strand { Strand }
import ./course { Course }

// However large the merge distance is, a link reaches no farther than this fraction of its curve's
// length. At a tenth or more, that never parts curves which run together for ten merge distances.
const max_reach = 0.125

// As fractions of the reach: how far the spine may be from the curve, and how far from the spine a
// link looks for roads, and may go. Half of what's left is spare, and half is for rounding.
const spine_tolerance = 0.1
pub const search_width = 0.88
const full_width = 0.89
pub const spare_width = (1.0 - spine_tolerance - full_width) / 2.0

// A way keeps out of this fraction of a radius, so that rounding doesn't take it inside the circle.
const guarded_fraction = obstacle.inner_fraction + 1e-9

// A part of a segment, as fractions of the way along it.
pub data Part { from: F64, to: F64 }

const whole = Part { from: 0.0, to: 1.0 }

pub data Corridor {
  curve: Course,
  // How far a way may stray from the curve.
  reach: F64,
  // Points that are this close differ only by rounding.
  rounding: F64,
  max_length: F64,
  // The curve with fewer segments, which keeps a wide corridor quick to test against.
  spine: List<Bone>,
  obstacles: List<Circle>,
}

pub fn Corridor.new(strand: Strand, path: [Point], merge_distance: F64) -> Corridor {
  proved require path.size >= 2

  curve = Course(path)
  reach = min(merge_distance, max_reach * curve.length())
  spine = spine_of(path, spine_tolerance * reach)
  obstacles = strand.obstacles
    .filter(circle => {
      spine.any(bone => is_near_segment(circle.center, bone.from, bone.to, circle.radius + reach))
    })
    .map(circle => Circle { ..circle, radius: circle.radius * guarded_fraction })

  rounding = 1e-15 * (path[0].max_abs_component() + curve.length())
  Corridor { curve, reach, rounding, max_length: strand.max_length, spine, obstacles }
}

fn spine_of(path: [Point], tolerance: F64) -> List<Bone> {
  proved require path.size >= 2

  var spine = List<Bone>(), start = 0
  for end in 2..path.size {
    if not path[start..end].all(
      point => is_near_segment(point, path[start], path[end], tolerance)
    ) {
      spine.push(Bone(path[start], path[end - 1]))
      start = end - 1
    }
  }

  spine + [Bone(path[start], path[path.size - 1])]
}

pub fn Corridor.ends_at(self, point: Point) -> Bool {
  point == @curve.start().point or point == @curve.end().point
}

// Returns the parts of a segment of road that the link could take, in order.
pub fn Corridor.usable_parts(self, a: Point, b: Point) -> List<Part> {
  var parts = @parts_within(a, b, search_width * @reach)
  for circle in @obstacles {
    if parts.is_empty() { break }
    inside = part_in_circle(a, b, circle.center, circle.radius) else continue
    parts = parts
      .flat_map(part => [
        Part { from: part.from, to: min(part.to, inside.from) },
        Part { from: max(part.from, inside.to), to: part.to },
      ])
      .filter(part => part.from < part.to)
  }

  parts
}

// Whether the link may go straight from one point to another.
pub fn Corridor.allows(self, a: Point, b: Point) -> Bool {
  @parts_within(a, b, full_width * @reach) == [whole]
    and not @obstacles.any(circle => is_near_segment(circle.center, a, b, circle.radius))
}

fn Corridor.parts_within(self, a: Point, b: Point, width: F64) -> List<Part> {
  var parts = List<Part>()
  for bone in @spine {
    if bone.is_far_from(a, b, width) { continue }

    // Parts that overlap the new one become part of it.
    var new = bone.part_within(a, b, width) else continue
    for part in parts {
      if part.overlaps(new) { new = new.hull(part) }
    }

    parts.retain(part => not part.overlaps(new))
    parts.insert(parts.partition_point(part => part.to < new.from), new)
    if new == whole { break }
  }

  parts
}

fn Part.overlaps(self, other: Part) -> Bool { @from <= other.to and other.from <= @to }

fn Part.hull(self, other: Part) -> Part {
  Part { from: min(@from, other.from), to: max(@to, other.to) }
}

fn Part.within(self, other: Part) -> Part? {
  common = Part { from: max(@from, other.from), to: min(@to, other.to) }
  if @overlaps(other) { common } else { none }
}

// A segment of a spine.
pub data Bone { from: Point, to: Point, per_length: F64, length: F64 }

fn Bone.new(from: Point, to: Point) -> Bone {
  per_length = 1.0 / geometry.distance(from, to)
  Bone { from, to, per_length, length: (to - from).dot(to - from) * per_length }
}

// Returns how far a point is along the bone, and to its left. The bone's own ends come out exactly,
// so that copies of a curve lie on each other at any merge distance.
inline fn Bone.local(self, point: Point) -> Point {
  (span, offset) = (@to - @from, point - @from)
  Point { x: span.dot(offset), y: span.cross(offset) } * @per_length
}

// A quick test, which rules out most of the segments that don't come within `width`.
pub inline fn Bone.is_far_from(self, a: Point, b: Point, width: F64) -> Bool {
  (p, q) = (@local(a), @local(b))
  (p.y > width and q.y > width)
    or (p.y < -width and q.y < -width)
    or (p.x < -width and q.x < -width)
    or (p.x > @length + width and q.x > @length + width)
}

// What's within `width` of a bone is a box with a circle at each end. That's convex, so a segment
// has just one part in it.
fn Bone.part_within(self, a: Point, b: Point, width: F64) -> Part? {
  var found = part_in_box(@local(a), @local(b), @length, width)
  for center in [@from, @to] {
    if found == whole { break }
    part = part_in_circle(a, b, center, width) else continue
    found = part.hull(found else part)
  }

  found
}

fn part_in_box(a: Point, b: Point, length: F64, width: F64) -> Part? {
  along = try part_in_band(a.x, b.x, 0.0, length)
  along.within(try part_in_band(a.y, b.y, -width, width))
}

fn part_in_band(a: F64, b: F64, low: F64, high: F64) -> Part? {
  if low <= a <= high and low <= b <= high { return whole }
  if a == b { return none }

  (first, second) = ((low - a) / (b - a), (high - a) / (b - a))
  Part { from: min(first, second), to: max(first, second) }.within(whole)
}

fn part_in_circle(a: Point, b: Point, center: Point, radius: F64) -> Part? {
  if not is_near_segment(center, a, b, radius) { return none }

  length = geometry.distance(a, b)
  if length == 0.0 { return whole }

  direction = (b - a) / length
  (middle, gap) = (direction.dot(center - a), direction.cross(center - a))
  half = max((radius - gap) * (radius + gap), 0.0).sqrt()
  Part { from: (middle - half) / length, to: (middle + half) / length }.within(whole)
}
