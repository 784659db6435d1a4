// What's known about one link before any bundling, and stays the same through it.

import ./compatibility { Line, Partner }
import ./geometry { Point, path_length }
import ./input { Options }

// Each try halves the range in which the most bent path that fits can lie.
const relaxing_tries = 10

// The route is the path that the link takes if nothing attracts it.
pub data Strand {
  line: Line,
  weight: F64,
  max_length: F64,
  route: List<Point>,
  partners: List<Partner>,
}

pub fn Strand.new(link: Size, lines: [Line], weights: [F64], options: Options) -> Strand {
  require link < lines.size, weights.size == lines.size

  line = lines[link]
  partners = compatibility.partners_of(link, lines, weights, options.min_score)
  max_length = options.max_detour * line.length
  Strand { line, weight: weights[link], max_length, route: [line.from, line.to], partners }
}

// Returns the path if it's short enough. Otherwise relaxes it toward the route until it is.
pub fn Strand.limit(self, take path: List<Point>) -> List<Point> {
  if path_length(path) <= @max_length { return path }

  relaxed = geometry.resample(@route, path.size - 1)
  var best = @route, low = 0.0, high = 1.0
  for _ in 0..relaxing_tries {
    fraction = (low + high) / 2.0
    candidate = geometry.blend(relaxed, path, fraction)
    if path_length(candidate) <= @max_length {
      best = candidate
      low = fraction
    } else {
      high = fraction
    }
  }

  best
}
