fn at(x: F64, y: F64) -> Point { Point { x, y } }

fn one_road() -> Roads {
  var roads = Roads()
  _ = roads.add_way([:lay([at(0.0, 0.0), at(8.0, 0.0), at(8.0, 8.0)])])
  roads
}

fn Roads.following(self, from: F64, to: F64) -> Move {
  road = @all[0]
  :follow(Leg { road, from: road.course.at(from), to: road.course.at(to) })
}

fn forward(stretch: Int) -> Step { Step { stretch, is_forward: true } }

fn backward(stretch: Int) -> Step { Step { stretch, is_forward: false } }

test "a road is cut where other links join and leave it" {
  var roads = one_road()
  _ = roads.add_way([:lay([at(0.0, 1.0), at(2.0, 0.0)]), roads.following(2.0, 12.0)])
  _ = roads.add_way([roads.following(16.0, 2.0)])
  expect roads.all[1].junctions == [Junction { road: 0, place: roads.all[0].course.at(2.0) }]
  expect roads.layout() == Layout {
    lines: [
      [at(0.0, 0.0), at(2.0, 0.0)],
      [at(2.0, 0.0), at(8.0, 0.0), at(8.0, 4.0)],
      [at(8.0, 4.0), at(8.0, 8.0)],
      [at(0.0, 1.0), at(2.0, 0.0)],
    ],
    ways: [
      [forward(0), forward(1), forward(2)],
      [forward(3), forward(1)],
      [backward(2), backward(1)],
    ],
  }
}

test "a link that only touches a road, or carries on along it, doesn't cut it" {
  var roads = one_road()
  _ = roads.add_way([roads.following(3.0, 3.0)])
  _ = roads.add_way([roads.following(0.0, 5.0), :lay([at(5.0, 0.0)]), roads.following(5.0, 16.0)])
  expect roads.layout().ways == [[forward(0)], [], [forward(0)]]
}
