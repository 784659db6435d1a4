// Makes a set of the caller's circles, so that their order and repeats can't change the picture.

part proofs/circle_set

import ./geometry { Point, distance, nearest_on_segment }
import ./numbers { without_minus_zero }
import ./obstacle { Circle, is_among, is_clear }

// Returns each circle once, in order. Where two routes tie, that order decides between them.
pub fn distinct(circles: [Circle]) -> List<Circle> {
  claim never panics
  claim is_sorted_set(result, circles)

  var sorted = circles.map(normalized).sorted_by(sort_key_of)
  sorted.dedup_by(sort_key_of)
  sorted
}

// Circles whose centers differ only by 0 and -0 are repeats.
fn normalized(circle: Circle) -> Circle {
  Circle { ..circle, center: normalized_center(circle.center) }
}

fn normalized_center(center: Point) -> Point {
  Point { x: without_minus_zero(center.x), y: without_minus_zero(center.y) }
}

fn sort_key_of(circle: Circle) -> (u64, u64, u64) {
  (circle.center.x.ordered_bits(), circle.center.y.ordered_bits(), circle.radius.ordered_bits())
}

spec fn is_lesser(a: Circle, b: Circle) -> Bool { sort_key_of(a) < sort_key_of(b) }

spec fn is_sorted_set(sorted: [Circle], circles: [Circle]) -> Bool {
  opaque

  sorted.strictly_sorted(is_lesser)
    and (every circle in sorted {
      any given in circles { identical(circle, normalized(given)) }
    })
    and every given in circles { is_among(normalized(given), sorted) }
}
