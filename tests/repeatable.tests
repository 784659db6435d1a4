import bundling { Circle, Options }
import random
import ./audit { Network }
import ./helpers { at, crowd_of, hub_network }

test "the same input gives the same drawing, even in a crowd with circles and lanes" {
  set_time_limit(120s)
  network = Network {
    ..crowd_of(0),
    circles: [Circle { center: at(50.0, 6.0), radius: 3.0 }],
    options: Options { lane_gap: 1.0 },
  }

  expect network.draw() == network.draw()
}

test "reordering links that are too few to be sampled moves their curves only by rounding" {
  seed = each(0..4)
  network = Network { ..hub_network(seed, 5, 50), options: Options { lane_gap: each(0.0, 3.0) } }
  var order = List.filled_by(50, i => i), rng = random.new(seed)
  rng.shuffle(edit order)

  before = network.draw()
  after = Network { ..network, links: order.map(i => network.links[i]) }.draw()
  for at, link in order {
    (path, moved) = (before.curves[link].points, after.curves[at].points)
    expect moved.size == path.size
    for k, point in path { expect audit.gap(point, moved[k]) < 1e-6 }
  }
}
