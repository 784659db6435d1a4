// The lines of a flow map, and the way that each link takes along them.

import ./geometry { Point }
import ./strand { Strand }

// Cutting a line can lengthen it by rounding, so a way may exceed its limit by this fraction.
pub const length_allowance = 1e-12

// A stretch that a link takes, by its position in the map, and whether the link goes from its first
// point to its last.
pub data Step { stretch: Int, is_forward: Bool }

pub data Layout { lines: List<List<Point>>, ways: List<List<Step>> }

// Gives each link its whole curve as one line. A loop gets none.
pub fn unshared(strands: [Strand], paths: [List<Point>]) -> Layout {
  var layout = Layout { lines: [], ways: [] }
  for i, strand in strands {
    if strand.is_loop() {
      layout.ways.push([])
    } else {
      layout.ways.push([Step { stretch: layout.lines.size, is_forward: true }])
      layout.lines.push(paths[i])
    }
  }

  layout
}
