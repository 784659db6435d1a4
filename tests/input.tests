import bundling { Circle, Link, Options, Problem, bundle }
import ./helpers { at }

test "an empty network has no curves" { expect bundle([], []).curves.is_empty() }

test "a lone link and a loop come back as their two ends" {
  points = [at(0.0, 0.0), at(3.0, 4.0)]
  curves = bundle(points, [Link { from: 1, to: 0 }, Link { from: 1, to: 1 }]).curves
  expect curves.map(curve => curve.points) == [[points[1], points[0]], [points[1], points[1]]]
  expect curves.map(curve => curve.length()) == [5.0, 0.0]
}

test "a point that's not a number or is too far out is refused" {
  bad = each(F64.nan(), F64.infinity(), -1e101)
  expect bundle([at(0.0, 0.0), each(at(bad, 0.0), at(0.0, bad))], []) fails :bad_point(1)
}

test "a link to a point that isn't there is refused" {
  bad = each(-1, 1, Int.max_value())
  links = [Link { from: 0, to: 0 }, each(Link { from: bad, to: 0 }, Link { from: 0, to: bad })]
  expect bundle([at(0.0, 0.0)], links) fails :missing_point(1)
}

test "a weight that's negative, too large or not a number is refused" {
  link = Link { from: 0, to: 0, weight: each(-1.0, 1e101, F64.nan()) }
  expect bundle([at(0.0, 0.0)], [link]) fails :bad_weight(0)
}

test "a circle with a bad center or radius is refused" {
  circle = each(
    Circle { center: at(F64.nan(), 0.0), radius: 1.0 },
    Circle { center: at(0.0, 0.0), radius: each(-1.0, 1e101, F64.nan()) },
  )

  expect bundle([], [], [circle]) fails :bad_circle(0)
}

test "an option outside its range is refused" {
  bad = each(-0.1, 1.1, F64.nan())
  expect bundle([], [], options: Options { strength: bad }) fails :bad_strength
  expect bundle([], [], options: Options { min_score: bad }) fails :bad_min_score
  expect bundle([], [], options: Options { min_score: 0.0 }) fails :bad_min_score
}

test "a lane gap that's negative or isn't finite is refused" {
  lane_gap = each(-1.0, F64.infinity(), F64.nan())
  expect bundle([], [], options: Options { lane_gap }) fails :bad_lane_gap
}

test "a merge distance that's negative, too large or not a number is refused" {
  merge_distance = each(-1.0, 1e101, F64.infinity(), F64.nan())
  expect bundle([], [], options: Options { merge_distance }) fails :bad_merge_distance
}

test "a tolerance that's negative, too large or not a number is refused" {
  tolerance = each(-1.0, 2e100, F64.infinity(), F64.nan())
  expect bundle([], [], options: Options { tolerance }) fails :bad_tolerance
}

test "a detour limit that even a straight link would break, or that isn't finite, is refused" {
  max_detour = each(0.99, F64.infinity(), F64.nan())
  expect bundle([], [], options: Options { max_detour }) fails :bad_max_detour
}

test "problems are reported in turn, each by its position in the caller's own list" {
  var points = [at(0.0, 0.0), at(F64.nan(), 0.0)]
  var links = [Link { from: 0, to: 0, weight: -1.0 }, Link { from: 0, to: 5 }]
  ring = Circle { center: at(9.0, 0.0), radius: 1.0 }
  var circles = [ring, ring, Circle { center: at(0.0, 0.0), radius: -1.0 }]
  options = Options { strength: 2.0 }
  expect bundle(points, links, circles, options) fails :bad_point(1)
  points[1].x = 1.0
  expect bundle(points, links, circles, options) fails :missing_point(1)
  links[1].to = 1
  expect bundle(points, links, circles, options) fails :bad_weight(0)
  links[0].weight = 1.0
  expect bundle(points, links, circles, options) fails :bad_circle(2)
  circles[2].radius = 1.0
  expect bundle(points, links, circles, options) fails :bad_strength
}

expect "{Problem.missing_point(3)}" == "link 3 ends at a point that isn't in the list"
expect "{Problem.bad_tolerance}" == "tolerance has to be from 0 to 1e100"
