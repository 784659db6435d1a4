test "two links that oppose each other don't share a one-way bundle through a leader between them" {
  // They're 50 degrees to either side of the leader, and have been drawn onto its line.
  paths = [0.0, 50.0, -50.0].map(degrees => {
    end = Point { x: degrees.to_radians().cos(), y: degrees.to_radians().sin() } * 50.0
    path: List<Point> = [-end, Point { x: -45.0, y: 0.0 }, Point { x: 45.0, y: 0.0 }, end]
    path
  })

  strands = paths.map(path => Strand(path[0], path[3], 1.0, [], 2.0))
  tracks = Tracks(strands, paths, 0.1)
  expect tracks.bundles(false) == [[0, 1, 2]]
  expect tracks.bundles(true) == [[0, 1]]
}
