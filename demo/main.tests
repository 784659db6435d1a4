test "the picture has a line for each trip" {
  network = made_up_network(20)
  svg = picture(bundling.bundle(network.points, network.links)).text()
  expect svg.starts_with("<svg ") and svg.count("<polyline ") == 20
}

test "a flow map has a line for each stretch, as wide as its weight, which names its trips" {
  points = [0.0, 500.0].flat_map(y => [Point { x: 0.0, y }, Point { x: 100.0, y }])
  links = [
    Link { from: 0, to: 1, weight: 3.0 },
    Link { from: 1, to: 0 },
    Link { from: 2, to: 3, weight: 2.0 },
  ]
  svg = picture(bundling.bundle(points, links, options: Options { merge_distance: 2.0 })).text()
  expect svg.count("<polyline ") == 2
  expect svg.contains("stroke-width='14.00'><title>weight 4, trips [0, 1]</title>")
  expect svg.contains("stroke-width='7.10'><title>weight 2, trips [2]</title>")
}
