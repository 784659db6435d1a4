// The lines of a flow map, and the way that each link takes along them.

import ./geometry { Point, path_length }
import ./obstacle { Circle, is_clear }
import ./strand { Strand }

// Cutting a line can lengthen it by rounding, so a way may exceed its limit by this fraction.
pub const length_allowance = 1e-12

// A stretch that a link takes, by its position in the map, and whether the link goes from its first
// point to its last.
pub data Step { stretch: Int, is_forward: Bool }

pub data Layout { lines: List<List<Point>>, ways: List<List<Step>> }

// Gives each link its whole curve as one line. A loop gets none.
pub fn unshared(strands: [Strand], paths: [List<Point>]) -> Layout {
  var layout = Layout { lines: [], ways: [] }
  for i, strand in strands {
    if strand.is_loop() {
      layout.ways.push([])
    } else {
      layout.ways.push([Step { stretch: layout.lines.size, is_forward: true }])
      layout.lines.push(paths[i])
    }
  }

  layout
}

// Whether a link's way is unbroken, and keeps the detour limit and the rule on circles.
pub fn is_sound(way: [Step], lines: [List<Point>], strand: Strand, circles: [Circle]) -> Bool {
  if strand.is_loop() { return way.is_empty() }
  if way.is_empty() or not leads(way, lines, strand.line.from, strand.line.to) { return false }

  path = path_of(way, lines, strand.line.from)
  (path.size == 2 or path_length(path) <= strand.max_length * (1.0 + length_allowance))
    and (strand.is_blocked or is_clear(path, circles))
}

// Whether the steps meet end to end from one point to another, and take no line twice.
fn leads(way: [Step], lines: [List<Point>], from: Point, to: Point) -> Bool {
  var here = from, taken = Set<Int>()
  for step in way {
    line = lines.get(step.stretch) else return false
    if line.size < 2 or taken.has(step.stretch) or step.start_on(line) != here { return false }
    taken.add(step.stretch)
    here = step.end_on(line)
  }

  here == to
}

fn Step.start_on(self, line: [Point]) -> Point {
  line[if @is_forward { 0 } else { line.size - 1 }]
}

fn Step.end_on(self, line: [Point]) -> Point {
  line[if @is_forward { line.size - 1 } else { 0 }]
}

// Joins the lines of an unbroken way.
fn path_of(way: [Step], lines: [List<Point>], from: Point) -> List<Point> {
  var path: List<Point> = [from]
  for step in way {
    line = lines[step.stretch]
    if step.is_forward {
      path.extend(line[1..])
    } else {
      path.append(line[..line.size - 1].reversed())
    }
  }

  path
}
