import ./plain
import ./samples

test "a ring of routes is one cycle, and each wait names its route" {
  dependencies = Dependencies(network.parse(samples.triangle + "route a b c\n"))
  cycle: List<Wait> = [
    Wait { held: 0, wanted: 2, line: 4 },
    Wait { held: 2, wanted: 4, line: 5 },
    Wait { held: 4, wanted: 0, line: 6 },
  ]
  expect dependencies.waits == cycle
  expect dependencies.tangles() == [Tangle { buffer_count: 3, cycle }]
}

test "a ring of links is harmless if the routes don't close it" {
  open_ring = network.parse(samples.open_triangle)
  expect Dependencies(open_ring).tangles().is_empty()
}

test "one route can make a cycle alone" {
  expect Dependencies(network.parse("link a b\nlink b c\nroute a b a b c")).tangles().size == 1
}

test "waits and cycles agree with a plain search" (seed: u32) {
  sample = samples.random_network(seed, 10)
  dependencies = Dependencies(sample)
  chains = plain.wait_chains(sample)
  buffers = List.filled_by(sample.channels.size, id => id)
  var expected_tangles = List<(Int, Int)>()
  for a in buffers {
    expect dependencies.waits.filter(wait => wait.held == a).map(wait => Int(wait.wanted))
      == buffers.filter(b => plain.waits_directly(sample, a, b))
    group = buffers.filter(b => chains[a][b] and chains[b][a])
    if group.first() == a { expected_tangles.push((a, group.size)) }
  }

  for wait in dependencies.waits {
    expect dependencies.is_on_cycle(wait) == chains[wait.wanted][wait.held]
  }

  tangles = dependencies.tangles()
  expect tangles.map(each => (Int(each.cycle[0].held), Int(each.buffer_count))) == expected_tangles
  for tangle in tangles {
    for i, wait in tangle.cycle {
      expect dependencies.waits.has(wait)
      expect wait.wanted == tangle.cycle[(i + 1) % tangle.cycle.size].held
    }
  }
}

test "the random networks include ones with no tangle, one and several" {
  counts = List.filled_by(100, seed => {
    min(Dependencies(samples.random_network(u32(seed), 10)).tangles().size, 2)
  })

  for tangles in 0..=2 { expect counts.count(count => count == tangles) >= 10 }
}

// Buffers 0 and 1 wait on each other, 1 waits on 2, and 2 waits on 3.
fn are_levels_accepted(levels: [u32]) -> Bool {
  pairs: List<(ChannelId, ChannelId)> = [(0, 1), (1, 0), (1, 2), (2, 3)]
  are_components(pairs.map(((held, wanted)) => Wait { held, wanted, line: 1 }), levels)
}

test are_levels_accepted {
  [2, 2, 1, 0] => true
  [3, 2, 1, 0] => false  // A cycle is split.
  [1, 1, 1, 0] => false  // A cycle takes in a buffer that it only leads to.
  [1, 1, 0, 0] => false  // A wait is taken for a cycle.
  [2, 2, 0, 1] => false  // A wait leads up.
}
