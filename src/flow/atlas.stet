// Finds the segments of road that are near a link's corridor, in a bounded time for each link.
//
// Segments are filed in a grid. Its lines are closest where the curves are thickest, so it suits a
// drawing of any shape, and its size doesn't depend on how small the merge distance is.

import ../geometry { Point, PointKey, key_of }
import ./corridor { Corridor, search_width }
import ./roads { Leg, Road, segments_of }

// The grid has at most this many rows, and as many columns.
const max_bands = 64

// In all, the links of a crowd look closely at about this many segments.
const total_budget = 5_000_000

// However many links there are, each may look at this many.
const min_budget = 1000

// A twig leads from a link's end to a road, and is shorter than this many reaches. A crowd has
// thousands, which are of little use to other links. So a cell that has this many segments takes no
// more twigs, and those are then only found by links that end at the same place.
const max_twig = 6.0
const busy_cell = 16

// A segment's ends are kept beside its position, so that a cell is quick to scan.
data Entry { segment: Int, from: Point, to: Point }

pub type Atlas {
  columns: List<F64>,
  rows: List<F64>,
  cells: List<List<Entry>>,
  by_end: Map<PointKey, List<Int>>,
  segments: List<Leg>,
  pub readonly budget: Size,
}
  claim @columns.size <= max_bands and @rows.size <= max_bands
  claim @cells.size == (max_bands + 1) * (max_bands + 1)
  claim every cell in @cells {
    every entry in cell { 0 <= entry.segment < @segments.size }
  }
  claim every _, twigs in @by_end {
    every segment in twigs { 0 <= segment < @segments.size }
  }

pub fn Atlas.new(corridors: [Corridor?]) -> Atlas {
  var places = List<Point>(), reaches = List<F64>()
  for maybe in corridors {
    corridor = maybe else continue
    places.append(geometry.resample(corridor.curve.points, 8))
    reaches.push(corridor.reach)
  }

  // Cells that are narrower than a corridor would only be more to scan.
  spacing = reaches.sorted().get(reaches.size / 2) else 0.0
  columns = lines_among(places.map(place => place.x), spacing)
  rows = lines_among(places.map(place => place.y), spacing)
  Atlas {
    columns,
    rows,
    cells: List.filled((max_bands + 1) * (max_bands + 1), []),
    by_end: Map(),
    segments: [],
    budget: max(total_budget / max(reaches.size, 1), min_budget),
  }
}

// Returns lines that split the coordinates into equal numbers, but are over `spacing` apart.
fn lines_among(coordinates: [F64], spacing: F64) -> List<F64> {
  claim result.size <= max_bands

  sorted = coordinates.sorted()
  var lines = List<F64>()
  for band in 0..max_bands {
    line = sorted.get(band * sorted.size / max_bands) else break
    if lines.last() is some(last) and line - last <= spacing { continue }
    lines.push(line)
  }

  lines
}

// Returns the positions of the cells that come within `margin` of a segment.
fn Atlas.cells_near(self, a: Point, b: Point, margin: F64) -> List<Int> {
  claim every cell in result { 0 <= cell < @cells.size }

  (low, high) = if a.y <= b.y { (a, b) } else { (b, a) }
  var cells = List<Int>()
  for row in band_of(low.y - margin, @rows)..=band_of(high.y + margin, @rows) {
    bottom = if row > 0 { @rows[row - 1] - margin } else { low.y }
    top = if row < @rows.size { @rows[row] + margin } else { high.y }
    first = if bottom > low.y { x_at(bottom, low, high) } else { low.x }
    second = if top < high.y { x_at(top, low, high) } else { high.x }
    left = band_of(min(first, second) - margin, @columns)
    for column in left..=band_of(max(first, second) + margin, @columns) {
      cells.push(row * (max_bands + 1) + column)
    }
  }

  cells
}

fn band_of(coordinate: F64, lines: [F64]) -> Int {
  lines.partition_point(line => line <= coordinate)
}

fn x_at(y: F64, low: Point, high: Point) -> F64 {
  low.x + (high.x - low.x) * ((y - low.y) / (high.y - low.y))
}

// Files a road that the link with this corridor has just laid.
pub fn Atlas.add(edit self, road: Frozen<Road>, corridor: Corridor) {
  claim never panics

  is_twig = road.junctions.size == 1 and road.course.length() < max_twig * corridor.reach
  for segment in segments_of(road) {
    entry = Entry { segment: @segments.size, from: segment.from.point, to: segment.to.point }
    @segments.push(segment)
    for cell in @cells_near(entry.from, entry.to, 0.0) {
      if not (is_twig and @cells[cell].size >= busy_cell) { @cells[cell].push(entry) }
    }

    for end in [road.course.start().point, road.course.end().point] {
      if is_twig and corridor.ends_at(end) {
        @by_end.get_or_insert(key_of(end), []).push(entry.segment)
      }
    }
  }
}

// Returns the segments near a corridor, in the order in which they were laid. If there are too
// many, it's the first, which are the main trunks, and the last, which were laid by the most
// similar links.
pub fn Atlas.near(self, corridor: Corridor) -> List<Leg> {
  claim never panics

  width = search_width * corridor.reach
  var found = List<Int>(), is_found = List.filled(@segments.size, false)
  for bone in corridor.spine {
    for cell in @cells_near(bone.from, bone.to, corridor.reach + corridor.rounding) {
      entries = @cells[cell]
      for (first, end) in outermost(entries.size, @budget / 4) {
        for entry in entries[first..end] {
          if is_found[entry.segment] or bone.is_far_from(entry.from, entry.to, width) { continue }
          is_found[entry.segment] = true
          found.push(entry.segment)
        }
      }
    }
  }

  for point in [corridor.curve.start().point, corridor.curve.end().point] {
    twigs = @by_end.get(key_of(point)) else continue
    for (first, end) in outermost(twigs.size, @budget / 4) { found.extend(twigs[first..end]) }
  }

  prove every segment in found { 0 <= segment < @segments.size }
  found.sort_by_int(segment => segment)
  prove every segment in found { 0 <= segment < @segments.size }
  found.dedup()
  prove every segment in found { 0 <= segment < @segments.size }
  if found.size > @budget { found.remove_range(@budget / 2, found.size - @budget / 2) }
  found.map(segment => @segments[segment])
}

// Returns the ranges of the first and the last items of a list, at most `count` in all.
fn outermost(size: Size, count: Size) -> [(Int, Int); 2] {
  head = min(count / 2, size)
  [(0, head), (max(size - count / 2, head), size)]
}
