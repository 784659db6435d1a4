import ../geometry { Point }
import ../strand { Strand }
import ./roads { Roads, segments_of }
import ./runs { runs_of }
import /tests/helpers { at }

fn roads_along(paths: [List<Point>]) -> Roads {
  var laid = Roads()
  for path in paths { _ = laid.add_way([:lay(path)]) }
  laid
}

// Returns the numbers of the roads in each ride, for a link along the x axis with a reach of 2.
fn roads_taken(laid: Roads, are_one_way: Bool = false) -> List<List<Int>> {
  (from, to) = (at(0.0, 0.0), at(100.0, 0.0))
  corridor = Corridor(Strand(from, to, 1.0, [], 1.5), [from, to], 2.0)
  found = runs_of(corridor, laid.all.flat_map(segments_of), are_one_way, 9)
  rides_of(corridor, found).map(ride => ride.map(leg => leg.road.number))
}

test "a link follows the nearer of two roads" {
  laid = roads_along([[at(0.0, 1.5), at(100.0, 1.5)], [at(0.0, -0.5), at(100.0, -0.5)]])
  expect roads_taken(laid) == [[1]]
}

test "a link follows a road backward, unless roads are one-way" {
  laid = roads_along([[at(100.0, 1.0), at(0.0, 1.0)]])
  expect roads_taken(laid) == [[0]]
  expect roads_taken(laid, are_one_way: true).is_empty()
}

test "a link doesn't follow a road that only crosses its curve" {
  rise = each(15.0, 50.0, 1000.0)
  expect roads_taken(roads_along([[at(0.0, -rise), at(100.0, rise)]])).is_empty()
}

test "a link changes roads by a junction if there is one, and otherwise by a ramp" {
  var laid = roads_along([[at(0.0, 1.0), at(60.0, 1.0)], [at(30.0, -1.0), at(100.0, -1.0)]])
  expect roads_taken(laid) == [[0], [1]]

  (upper, lower) = (laid.all[0], laid.all[1])
  _ = laid.add_way([
    :follow(Leg { road: upper, from: upper.course.start(), to: upper.course.at(40.0) }),
    :lay([at(40.0, 1.0), at(46.0, -1.0)]),
    :follow(Leg { road: lower, from: lower.course.at(16.0), to: lower.course.end() }),
  ])

  expect roads_taken(laid) == [[0, 2, 1]]
}
