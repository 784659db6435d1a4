test "the picture has a line for each trip" {
  network = made_up_network(20)
  svg = picture(bundling.bundle(network.points, network.links)).text()
  expect svg.starts_with("<svg ") and svg.count("<polyline ") == 20
}
