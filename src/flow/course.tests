import /tests/helpers { at }

// It repeats its corner, as a curve may.
fn elbow() -> Course {
  Course([at(0.0, 0.0), at(4.0, 0.0), at(4.0, 0.0), at(4.0, 8.0)])
}

test "a place goes by its distance along the course, and stops at the ends" {
  points = [-1.0, 1.0, 4.0, 6.0, 12.0, 13.0].map(along => elbow().at(along).point)
  expect points
    == [at(0.0, 0.0), at(1.0, 0.0), at(4.0, 0.0), at(4.0, 2.0), at(4.0, 8.0), at(4.0, 8.0)]
}

test "a path between two places has only the corners that lie between them" {
  course = elbow()
  expect course.between(course.start(), course.end()) == course.points
  expect course.between(course.at(4.0), course.at(6.0)) == [at(4.0, 0.0), at(4.0, 2.0)]
}

test "the nearest place keeps within the part that's searched" {
  course = elbow()
  expect course.nearest(at(5.0, 2.0)) == course.at(6.0)
  expect course.nearest_between(at(5.0, 2.0), course.at(1.0), course.at(3.0)) == course.at(3.0)
}
