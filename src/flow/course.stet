// A path whose places go by their distance along it.

import ../geometry { Point, distance }

// A place keeps its point, so that everything which meets there meets exactly.
pub data Place { along: F64, point: Point }

// `marks` has the distance along the course to each point.
pub type Course { pub readonly points: List<Point>, marks: List<F64> }
  claim @points.size >= 2 and @marks.size == @points.size

pub fn Course.new(points: [Point]) -> Course {
  proved require points.size >= 2

  var marks = List.filled(points.size, 0.0)
  for i in 1..points.size { marks[i] = marks[i - 1] + distance(points[i - 1], points[i]) }
  Course { points, marks }
}

pub fn Course.length(self) -> F64 { @marks[@marks.size - 1] }

pub fn Course.corner(self, i: Int) -> Place {
  require 0 <= i < @points.size

  Place { along: @marks[i], point: @points[i] }
}

pub fn Course.start(self) -> Place { @corner(0) }

pub fn Course.end(self) -> Place { @corner(@points.size - 1) }

// Beyond either end, this is the end itself.
pub fn Course.at(self, along: F64) -> Place {
  next = @marks.partition_point(mark => mark <= along)
  if next == 0 { return @start() }
  if next == @marks.size { return @end() }

  fraction = (along - @marks[next - 1]) / (@marks[next] - @marks[next - 1])
  Place { along, point: @points[next - 1] + (@points[next] - @points[next - 1]) * fraction }
}

// Returns the positions of the points that lie strictly between two distances, as a range.
fn Course.corners(self, from: F64, to: F64) -> (Int, Int) {
  claim 0 <= result.0 <= result.1 <= @points.size

  first = @marks.partition_point(mark => mark <= from)
  (first, max(first, @marks.partition_point(mark => mark < to)))
}

// Returns the path from one place to a later one.
pub fn Course.between(self, from: Place, to: Place) -> List<Point> {
  claim result.size >= 2

  if from == @start() and to == @end() { return @points }

  (first, end) = @corners(from.along, to.along)
  [from.point] + @points[first..end] + [to.point]
}

// Returns the place that's nearest to a point, from one place to a later one.
pub fn Course.nearest_between(self, point: Point, from: Place, to: Place) -> Place {
  (first, end) = @corners(from.along, to.along)
  var nearest = from.point, least = F64.infinity(), segment = first, a = from.point
  for i in first..=end {
    b = if i < end { @points[i] } else { to.point }
    other = geometry.nearest_on_segment(point, a, b)
    gap = (other - point).length_squared()
    if gap < least { (nearest, least, segment) = (other, gap, i) }
    a = b
  }

  before = if segment > first { @corner(segment - 1) } else { from }
  after = if segment < end { @corner(segment) } else { to }
  if nearest == after.point { return after }
  Place { along: min(before.along + distance(before.point, nearest), after.along), point: nearest }
}

pub fn Course.nearest(self, point: Point) -> Place { @nearest_between(point, @start(), @end()) }
