// What's known about one link before any bundling, and stays the same through it.

import ./compatibility { Line, Partner }
import ./geometry { Point }
import ./input { Options }

// The route is the path that the link takes if nothing attracts it.
pub data Strand { line: Line, weight: F64, route: List<Point>, partners: List<Partner> }

pub fn Strand.new(link: Size, lines: [Line], weights: [F64], options: Options) -> Strand {
  require link < lines.size, weights.size == lines.size

  line = lines[link]
  partners = compatibility.partners_of(link, lines, weights, options.min_score)
  Strand { line, weight: weights[link], route: [line.from, line.to], partners }
}
