// Estimates how much line a drawing shows, by drawing it on a grid in which overlaps count once.

import ./geometry { Point }

// The grid has this many cells along the drawing's longer side, about as a screen has pixels.
const cells = 1000

// The length of visible line, in the points' own unit, with straight links and with the curves.
pub data Ink { straight: F64, curved: F64 }

// The fraction of the straight links' ink that the curves save. It's negative if they take more.
pub fn Ink.saved(self) -> F64 {
  if @straight > 0.0 { 1.0 - @curved / @straight } else { 0.0 }
}

pub fn estimate(paths: [List<Point>]) -> Ink {
  proved require every path in paths { path.size >= 2 }

  claim never panics

  if paths.is_empty() { return Ink { straight: 0.0, curved: 0.0 } }

  var low = paths[0][0], high = low
  for path in paths {
    for point in path { (low, high) = (low.min(point), high.max(point)) }
  }

  side = (high - low).max_abs_component()
  if side == 0.0 { return Ink { straight: 0.0, curved: 0.0 } }

  var straight = Grid(low, side), curved = Grid(low, side)
  for path in paths {
    straight.draw(path[0], path[path.size - 1])
    for i in 1..path.size { curved.draw(path[i - 1], path[i]) }
  }

  Ink { straight: straight.length(), curved: curved.length() }
}

// The longest piece of line that was drawn in a cell, and a place on the first. Both are in cells.
data Mark { piece: F32 = 0.0, x: F32 = 0.0, y: F32 = 0.0 }

// `total` is the sum of the pieces. The far edges of the square fall in an extra row and column.
type Grid { corner: Point, side: F64, marks: List<Mark>, total: F64 }
  claim @marks.size == (cells + 1) * (cells + 1)

fn Grid.new(corner: Point, side: F64) -> Grid {
  Grid { corner, side, marks: List.filled((cells + 1) * (cells + 1), Mark {}), total: 0.0 }
}

fn Grid.length(self) -> F64 { @total / F64(cells) * @side }

// Marks one cell in each column whose middle the segment crosses, or in each row if it's steep.
fn Grid.draw(edit self, from: Point, to: Point) {
  var a = (from - @corner) / @side * F64(cells), b = (to - @corner) / @side * F64(cells)
  is_steep = (b.y - a.y).abs() > (b.x - a.x).abs()
  (a, b) = (flipped(a, is_steep), flipped(b, is_steep))
  if a.x == b.x { return }
  if a.x > b.x { (a, b) = (b, a) }

  slope = (b.y - a.y) / (b.x - a.x)
  piece = F32((1.0 + slope * slope).sqrt())
  for along in cell_of(a.x + 0.5)..cell_of(b.x + 0.5) {
    place = Point { x: F64(along) + 0.5, y: a.y + (F64(along) + 0.5 - a.x) * slope }
    edit mark = @marks[@cell_for(place, slope, is_steep)]
    if mark.piece == 0.0 {
      first = flipped(place, is_steep)
      mark = Mark { x: F32(first.x), y: F32(first.y) }
    }

    if piece > mark.piece {
      @total += F64(piece - mark.piece)
      mark.piece = piece
    }
  }
}

// Returns the position of the cell that a line counts in, at this place. Lines that run as one can
// fall on the two sides of an edge, so it's the next cell if only that has a line, half a cell away
// or less.
fn Grid.cell_for(self, place: Point, slope: F64, is_steep: Bool) -> Int {
  own = index_of(flipped(place, is_steep))
  if @marks[own].piece > 0.0 { return own }

  step = if place.y - place.y.floor() < 0.5 { -0.5 } else { 0.5 }
  next = index_of(flipped(Point { x: place.x, y: place.y + step }, is_steep))
  mark = @marks[next]
  offset = flipped(Point { x: mark.x, y: mark.y }, is_steep) - place
  if mark.piece > 0.0 and (offset.y - offset.x * slope).abs() <= 0.5 { next } else { own }
}

// A steep segment is drawn with x and y exchanged.
fn flipped(point: Point, is_steep: Bool) -> Point {
  if is_steep { Point { x: point.y, y: point.x } } else { point }
}

fn index_of(place: Point) -> Int { cell_of(place.y) * (cells + 1) + cell_of(place.x) }

// Rounding can put a coordinate a hair outside the square.
fn cell_of(coordinate: F64) -> Int { coordinate.to_int_clamped(0, cells) }
