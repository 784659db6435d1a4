// Shows that the distinct circles depend only on which were given, and keep out the same paths.

part of circle_set

pub proof fn distinct_alike(a: [Circle], b: [Circle]) {
  require every circle in a { is_among(circle, b) }
  require every circle in b { is_among(circle, a) }

  claim identical(distinct(a), distinct(b))

  // They have the same members, and a set has just one sorted order.
  prove every circle in distinct(a) { is_among(circle, distinct(b)) }
  prove every circle in distinct(b) { is_among(circle, distinct(a)) }

  same_members_sorted(distinct(a), distinct(b), is_lesser)
}

pub proof fn clears_alike(path: [Point], circles: [Circle]) {
  claim if 2 <= path.size <= 1 << 48 {
    is_clear(path, distinct(circles)) == is_clear(path, circles)
  }

  if not (2 <= path.size <= 1 << 48) { return }
  prove every circle in circles {
    normalized(circle).obstructs(path) == circle.obstructs(path)
  } by {
    obstructs_alike(circle, path)
  }
}

proof fn obstructs_alike(circle: Circle, path: [Point]) {
  require 2 <= path.size <= 1 << 48

  claim normalized(circle).obstructs(path) == circle.obstructs(path)

  (from, to) = (path[0], path[path.size - 1])
  center = normalized_center(circle.center)
  prove identical(distance(center, from), distance(circle.center, from))
  prove identical(distance(center, to), distance(circle.center, to))
  prove identical(normalized(circle).shrunk_for(from, to), normalized(circle.shrunk_for(from, to)))
  misses_alike(circle.shrunk_for(from, to), path)
}

proof fn misses_alike(circle: Circle, path: [Point]) {
  claim normalized(circle).misses(path) == circle.misses(path)

  prove every i in 1..path.size {
    normalized(circle).cuts_segment(path[i - 1], path[i])
      == circle.cuts_segment(path[i - 1], path[i])
  } by {
    has_same_nearest(circle.center, path[i - 1], path[i])
    has_same_nearest(circle.center, path[i], path[i - 1])
  }
}

proof fn has_same_nearest(point: Point, a: Point, b: Point) {
  claim identical(
    nearest_on_segment(normalized_center(point), a, b),
    nearest_on_segment(point, a, b),
  )

  prove identical((normalized_center(point) - a).dot(b - a) + 0.0, (point - a).dot(b - a) + 0.0)
  prove (point - a).dot(b - a) == 0.0
    or identical((normalized_center(point) - a).dot(b - a), (point - a).dot(b - a))
}
