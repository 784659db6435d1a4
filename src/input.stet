// What a caller passes in, and the reasons for refusing it.

import ./geometry { Point }
import ./obstacle { Circle }

// Distances are squared and multiplied, which would overflow for much larger numbers.
const max_magnitude = 1e100

// `from` and `to` are positions in the list of points. A heavier link pulls harder and moves less.
pub data Link { from: Int, to: Int, weight: F64 = 1.0 }

pub data Options {
  // From 0 to 1. No link is attracted from farther away than this multiple of its straight length.
  strength: F64 = 0.6,
  // No curve is longer than this multiple of its straight length. It's 1 or more.
  max_detour: F64 = 1.5,
  // Two links are compatible if they score at least this. It's above 0, and at most 1.
  min_score: F64 = 0.6,
  // If this is above 0, opposite directions run in separate lanes, this far apart.
  lane_gap: F64 = 0.0,
  // If this is above 0, there's a flow map, in which no link strays farther than this from its
  // curve.
  merge_distance: F64 = 0.0,
  // If this is above 0, curves and stretches lose the points that they can do without, and move no
  // farther than this. It changes no bundle, no ink and no traffic.
  tolerance: F64 = 0.0,
}

// Each case that holds a number holds the position of the item in its list.
pub type Problem =
  | bad_point(Int)
  | missing_point(Int)
  | bad_weight(Int)
  | bad_circle(Int)
  | bad_strength
  | bad_max_detour
  | bad_min_score
  | bad_lane_gap
  | bad_merge_distance
  | bad_tolerance

pub Problem is Shown {
  fn text(self) -> Text {
    match self {
      :bad_point(i) => "point {i} needs coordinates from -1e100 to 1e100"
      :missing_point(i) => "link {i} ends at a point that isn't in the list"
      :bad_weight(i) => "link {i} needs a weight from 0 to 1e100"
      :bad_circle(i) => "circle {i} needs a center within 1e100 of 0, and a radius from 0 to 1e100"
      :bad_strength => "strength has to be from 0 to 1"
      :bad_max_detour => "max_detour has to be from 1 to 1e100"
      :bad_min_score => "min_score has to be above 0, and at most 1"
      :bad_lane_gap => "lane_gap has to be from 0 to 1e100"
      :bad_merge_distance => "merge_distance has to be from 0 to 1e100"
      :bad_tolerance => "tolerance has to be from 0 to 1e100"
    }
  }
}

// These tests are all false for NaN.
fn is_amount(x: F64) -> Bool { 0.0 <= x <= max_magnitude }

fn is_place(point: Point) -> Bool { is_amount(point.x.abs()) and is_amount(point.y.abs()) }

fn is_disk(circle: Circle) -> Bool { is_place(circle.center) and is_amount(circle.radius) }

fn Link.has_ends_in(self, points: [Point]) -> Bool {
  0 <= @from < points.size and 0 <= @to < points.size
}

// These two state the ranges for claims, apart from the code that checks them.
pub spec fn is_network(points: [Point], links: [Link], circles: [Circle]) -> Bool {
  points.all(point => point.x.abs() <= 1e100 and point.y.abs() <= 1e100)
    and links.all(link => 0 <= link.from < points.size and 0 <= link.to < points.size)
    and links.all(link => 0.0 <= link.weight <= 1e100)
    and circles.all(circle => circle.center.x.abs() <= 1e100 and circle.center.y.abs() <= 1e100)
    and circles.all(circle => 0.0 <= circle.radius <= 1e100)
}

pub spec fn are_in_range(options: Options) -> Bool {
  0.0 <= options.strength <= 1.0
    and 1.0 <= options.max_detour <= 1e100
    and 0.0 < options.min_score <= 1.0
    and 0.0 <= options.lane_gap <= 1e100
    and 0.0 <= options.merge_distance <= 1e100
    and 0.0 <= options.tolerance <= 1e100
}

pub fn check_network(points: [Point], links: [Link], circles: [Circle]) fails Problem {
  if points.find_where(point => not is_place(point)) is some(i) { fail :bad_point(i) }
  if links.find_where(link => not link.has_ends_in(points)) is some(i) { fail :missing_point(i) }
  if links.find_where(link => not is_amount(link.weight)) is some(i) { fail :bad_weight(i) }
  if circles.find_where(circle => not is_disk(circle)) is some(i) { fail :bad_circle(i) }
}

pub fn check_options(options: Options) fails Problem {
  if not (0.0 <= options.strength <= 1.0) { fail :bad_strength }
  if not (1.0 <= options.max_detour <= max_magnitude) { fail :bad_max_detour }
  if not (0.0 < options.min_score <= 1.0) { fail :bad_min_score }
  if not is_amount(options.lane_gap) { fail :bad_lane_gap }
  if not is_amount(options.merge_distance) { fail :bad_merge_distance }
  if not is_amount(options.tolerance) { fail :bad_tolerance }
}
