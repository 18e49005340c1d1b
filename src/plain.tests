// Slow, plain versions of the rules, for the tests of several modules to compare the code with.
import ./network { Network, Route }

// A plain version of the dependency graph: whether a route takes these two channels in a row.
pub fn waits_directly(network: Network, held: Int, wanted: Int) -> Bool {
  for route in network.routes {
    for i in 1..route.hops.size {
      if route.hops[i - 1] == held and route.hops[i] == wanted { return true }
    }
  }

  false
}

// Item [a][b] is whether a chain of one or more waits leads from channel a to channel b.
pub fn wait_chains(network: Network) -> List<List<Bool>> {
  size = network.channels.size
  var chains = List.filled_by(size, a => List.filled_by(size, b => waits_directly(network, a, b)))
  for via in 0..size {
    for a in 0..size {
      if not chains[a][via] { continue }
      for b in 0..size { chains[a][b] = chains[a][b] or chains[via][b] }
    }
  }

  chains
}

// The routes that have a wait from which a chain of waits leads back.
pub fn dangerous_routes(network: Network) -> List<Route> {
  chains = wait_chains(network)
  network.routes.filter(route => {
    any i in 1..route.hops.size { chains[route.hops[i]][route.hops[i - 1]] }
  })
}
