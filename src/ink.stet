// Estimates how much line a drawing shows, by drawing it on a grid in which overlaps count once.

import ./geometry { Point }

// The grid has this many cells along the drawing's longer side, about as a screen has pixels.
const cells = 1000

// The length of visible line, in the points' own unit, with straight links and with the curves.
pub data Ink { straight: F64, curved: F64 }

// The fraction of the straight links' ink that the curves save. It's negative if they take more.
pub fn Ink.saved(self) -> F64 {
  if @straight > 0.0 { 1.0 - @curved / @straight } else { 0.0 }
}

pub fn estimate(paths: [List<Point>]) -> Ink {
  proved require every path in paths { path.size >= 2 }

  claim never panics

  if paths.is_empty() { return Ink { straight: 0.0, curved: 0.0 } }

  var low = paths[0][0], high = low
  for path in paths {
    for point in path { (low, high) = (low.min(point), high.max(point)) }
  }

  side = (high - low).max_abs_component()
  if side == 0.0 { return Ink { straight: 0.0, curved: 0.0 } }

  var straight = Grid(low, side), curved = Grid(low, side)
  for path in paths {
    straight.draw(path[0], path[path.size - 1])
    for i in 1..path.size { curved.draw(path[i - 1], path[i]) }
  }

  Ink { straight: straight.length(), curved: curved.length() }
}

// Each cell holds the longest piece of line that was drawn in it, and `total` is their sum. Both
// are in cells. The far edges of the square fall in an extra row and column.
type Grid { corner: Point, side: F64, pieces: List<F32>, total: F64 }
  claim @pieces.size == (cells + 1) * (cells + 1)

fn Grid.new(corner: Point, side: F64) -> Grid {
  Grid { corner, side, pieces: List.filled((cells + 1) * (cells + 1), F32(0)), total: 0.0 }
}

fn Grid.length(self) -> F64 { @total / F64(cells) * @side }

// Marks one cell in each column whose middle the segment crosses, or in each row if it's steep.
fn Grid.draw(edit self, from: Point, to: Point) {
  var a = (from - @corner) / @side * F64(cells), b = (to - @corner) / @side * F64(cells)
  is_steep = (b.y - a.y).abs() > (b.x - a.x).abs()
  if is_steep {
    (a, b) = (Point { x: a.y, y: a.x }, Point { x: b.y, y: b.x })
  }

  if a.x == b.x { return }
  if a.x > b.x { (a, b) = (b, a) }

  slope = (b.y - a.y) / (b.x - a.x)
  piece = F32((1.0 + slope * slope).sqrt())
  for along in cell_of(a.x + 0.5)..cell_of(b.x + 0.5) {
    across = cell_of(a.y + (F64(along) + 0.5 - a.x) * slope)
    at = if is_steep { along * (cells + 1) + across } else { across * (cells + 1) + along }
    if piece > @pieces[at] {
      @total += F64(piece - @pieces[at])
      @pieces[at] = piece
    }
  }
}

// Rounding can put a coordinate a hair outside the square.
fn cell_of(coordinate: F64) -> Int { coordinate.to_int_clamped(0, cells) }
