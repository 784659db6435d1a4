// Tries the flow map's rules on generated networks.

import bundling { Drawing, Options }
import random
import ./audit { Network, gap }
import ./flow_audit
import ./helpers { crowd_of, network_of, pick }

fn merged(network: Network, merge_distance: F64) -> Network {
  Network { ..network, options: Options { ..network.options, merge_distance } }
}

// Most of the merge distances are in proportion to the network, and the rest are the extremes.
fn merged_at_random(network: Network, seed: Int) -> Network {
  var rng = random.new(seed +% 1)
  size = network.points.map(point => gap(point, network.points[0])).max() else 0.0
  fitting = size * pick(edit rng, [1e-9, 0.001, 0.005, 0.02, 0.02, 0.05, 0.2])
  merged(
    network,
    if fitting > 0.0 and rng.below(8) > 0 { fitting } else { pick(edit rng, [5e-324, 1e100]) },
  )
}

fn expect_sound_map(network: Network) { expect flow_audit.check(network, network.draw()) succeeds }

test "every flow map keeps the rules" (seed: Int) {
  expect_sound_map(merged_at_random(network_of(seed), seed))
}

test "a crowd's flow map keeps the rules" {
  set_time_limit(120s)
  expect_sound_map(merged(crowd_of(each(0..4)), each(0.01, 1.0, 1e100)))
}

test "asking for a flow map changes nothing else" (seed: Int) {
  network = network_of(seed)
  expect Drawing { ..merged_at_random(network, seed).draw(), flow_map: none } == network.draw()
}
