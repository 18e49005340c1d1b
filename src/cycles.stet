// What a cycle of waits is, in terms of the routes alone. Claims use these words, and no code does.
import ./network { Network, Route }

// Whether some route takes these two buffers in a row.
pub spec fn waits_on(network: Network, held: Int, wanted: Int) -> Bool {
  any route in network.routes {
    any hop in 1..route.hops.size { route.hops[hop - 1] == held and route.hops[hop] == wanted }
  }
}

spec data Chain { buffers: List<Int> }

spec fn is_chain(network: Network, buffers: [Int], first: Int, last: Int) -> Bool {
  buffers.first() == first
    and buffers.last() == last
    and every i in 1..buffers.size { waits_on(network, buffers[i - 1], buffers[i]) }
}

// Whether a chain of zero or more waits leads from one buffer to the other.
pub spec fn leads_to(network: Network, first: Int, last: Int) -> Bool {
  opaque
  any chain: Chain { is_chain(network, chain.buffers, first, last) }
}

// Whether one of the route's own waits is on a cycle.
pub spec fn is_in_cycle(network: Network, route: Route) -> Bool {
  any hop in 1..route.hops.size { leads_to(network, route.hops[hop], route.hops[hop - 1]) }
}

pub spec fn has_cycle(network: Network) -> Bool {
  any route in network.routes { is_in_cycle(network, route) }
}

proof fn chain_leads(network: Network, chain: Chain, first: Int, last: Int) {
  require is_chain(network, chain.buffers, first, last)
  claim leads_to(network, first, last)
}

pub proof fn leads_to_itself(network: Network, buffer: Int) {
  claim leads_to(network, buffer, buffer)

  chain_leads(network, Chain { buffers: [buffer] }, buffer, buffer)
}

pub proof fn wait_leads(network: Network, held: Int, wanted: Int) {
  require waits_on(network, held, wanted)
  claim leads_to(network, held, wanted)

  chain_leads(network, Chain { buffers: [held, wanted] }, held, wanted)
}

pub proof fn leads_on(network: Network, first: Int, via: Int, last: Int) {
  require leads_to(network, first, via), leads_to(network, via, last)
  claim leads_to(network, first, last)

  prove every a: Chain {
    if is_chain(network, a.buffers, first, via) { leads_to(network, first, last) }
  } by {
    prove every b: Chain {
      if is_chain(network, b.buffers, via, last) { leads_to(network, first, last) }
    } by {
      chain_leads(network, Chain { buffers: a.buffers + b.buffers[1..] }, first, last)
    }
  }
}

pub spec fn level(levels: [u32], buffer: Int) -> Int { Int(levels.get(buffer) else 0) }

pub spec fn never_rises(network: Network, levels: [u32]) -> Bool {
  every route in network.routes {
    every hop in 1..route.hops.size {
      level(levels, route.hops[hop]) <= level(levels, route.hops[hop - 1])
    }
  }
}

// If no wait leads to a higher level, then no chain does.
pub proof fn leads_no_higher(network: Network, levels: [u32], first: Int, last: Int) {
  require never_rises(network, levels), leads_to(network, first, last)
  claim level(levels, last) <= level(levels, first)

  prove every chain: Chain {
    if is_chain(network, chain.buffers, first, last) { level(levels, last) <= level(levels, first) }
  } by {
    prove every i in 0..chain.buffers.size {
      level(levels, chain.buffers[i]) <= level(levels, first)
    }
  }
}
