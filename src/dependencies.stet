// The channel dependency graph. One buffer waits on another if some route takes them in a row,
// since a message keeps its slot in the first until the second has room.
part proofs/dependencies

import graph { Graph }
import ./cycles { leads_to, level, waits_on }
import ./network { ChannelId, Network, Route }

// `line` is that of the first route that makes `held` wait on `wanted`.
pub data Wait { held: ChannelId, wanted: ChannelId, line: Int }

// A largest group of buffers that all wait on each other, directly or not. It can have
// exponentially many cycles, so `cycle` is just one: the shortest through its first buffer.
pub data Tangle { buffer_count: Size, cycle: List<Wait> }

pub type Dependencies {
  pub readonly waits: List<Wait>,  // Each pair of buffers is here once, in ascending order.

  // The number of each buffer's strongly connected component. A wait that's on a cycle stays on
  // its level, and any other leads to a lower one.
  pub readonly levels: List<u32>,
}

// Whether these are the waits of the network's routes, with none left out and none made up.
pub spec fn are_waits_of(network: Network, waits: [Wait]) -> Bool {
  (every wait in waits { waits_on(network, wait.held, wait.wanted) })
    and every route in network.routes { lists_waits(waits, route, route.hops.size) }
}

// Whether the waits among a route's first `hop_count` buffers are in the list.
spec fn lists_waits(waits: [Wait], route: Route, hop_count: Int) -> Bool {
  every hop in 1..min(hop_count, route.hops.size) {
    is_listed(waits, route.hops[hop - 1], route.hops[hop])
  }
}

spec fn is_listed(waits: [Wait], held: Int, wanted: Int) -> Bool {
  any wait in waits { wait.held == held and wait.wanted == wanted }
}

// Whether a wait stays on its level just when it's on a cycle, and otherwise leads to a lower one.
pub spec fn are_levels_of(network: Network, levels: [u32]) -> Bool {
  levels.size == network.channels.size
    and cycles.never_rises(network, levels)
    and every a in 0..levels.size {
      every b in 0..levels.size {
        if levels[a] == levels[b] { leads_to(network, a, b) }
      }
    }
}

fn distinct_waits(network: Network) -> List<Wait> {
  claim are_waits_of(network, result)

  var seen = Set<(ChannelId, ChannelId)>(), waits = List<Wait>()
  for id, route in network.routes {
    invariant every wait in waits { waits_on(network, wait.held, wait.wanted) }
    invariant every (held, wanted) in seen { is_listed(waits, held, wanted) }
    invariant every done in network.routes[..id] {
      every hop in 1..done.hops.size { seen.has((done.hops[hop - 1], done.hops[hop])) }
    }

    spec seen_before = seen
    for hop in 1..route.hops.size {
      invariant every wait in waits { waits_on(network, wait.held, wait.wanted) }
      invariant every (held, wanted) in seen { is_listed(waits, held, wanted) }
      invariant every pair in seen_before { seen.has(pair) }
      invariant every done in 1..hop { seen.has((route.hops[done - 1], route.hops[done])) }

      (held, wanted) = (route.hops[hop - 1], route.hops[hop])
      if seen.add((held, wanted)) { waits.push(Wait { held, wanted, line: route.line }) }
    }
  }

  waits.sort_by(wait => (wait.held, wait.wanted))
  waits
}

fn edges_of(waits: [Wait]) -> List<(Int, Int)> {
  waits.map(wait => (Int(wait.held), Int(wait.wanted)))
}

fn graph_of(buffer_count: Size, edges: [(Int, Int)]) -> Graph {
  Graph.from_edges(buffer_count, edges) else panic("a graph holds at most 2^30 buffers and waits")
}

// Whether the edges lead from the starts to every buffer.
fn reaches_all(buffer_count: Size, edges: [(Int, Int)], starts: [Int]) -> Bool {
  claim if result { spreads_to_all(buffer_count, edges, starts) }

  var is_reached = List.filled(buffer_count, false)
  graph = graph_of(buffer_count, edges)

  // allow(slow-guard): It checks the starts once, and the search visits them all anyway.
  reached = graph.mark_reached(edit is_reached, starts, (_, _) => true)

  proof if is_reached.all(flag => flag) { search_spreads(buffer_count, edges, starts, reached) }
  is_reached.all(flag => flag)
}

// Confirms the library's components, which it doesn't prove. No wait may lead to a higher level,
// and the waits inside each level have to lead from one of its buffers to all the rest, and back
// again.
fn are_components(waits: [Wait], levels: [u32]) -> Bool {
  claim every network: Network {
    if result and are_waits_of(network, waits) and levels.size == network.channels.size {
      are_levels_of(network, levels)
    }
  }

  if waits.any(wait => levels[wait.wanted] > levels[wait.held]) { return false }

  top = levels.max() else return true
  var starts = List.filled(Int(top) + 1, 0)
  for buffer, its_level in levels { starts[its_level] = buffer }
  if not every i in 0..starts.size { levels[starts[i]] == i } { return false }

  inner = edges_of(waits.filter(wait => levels[wait.wanted] == levels[wait.held]))
  backward = inner.map(((held, wanted)) => (wanted, held))
  if not reaches_all(levels.size, inner, starts) { return false }
  if not reaches_all(levels.size, backward, starts) { return false }

  prove every network: Network {
    if are_waits_of(network, waits) and levels.size == network.channels.size {
      are_levels_of(network, levels)
    }
  } by {
    levels_are_connected(network, levels, starts, inner, backward)
  }

  true
}

pub fn Dependencies.new(network: Network) -> Dependencies {
  claim are_waits_of(network, result.waits) and are_levels_of(network, result.levels)

  waits = distinct_waits(network)
  components = graph_of(network.channels.size, edges_of(waits)).strongly_connected_components()
  if not are_components(waits, components.labels) { panic("the levels are the components") }
  Dependencies { waits, levels: components.labels }
}

pub fn Dependencies.is_on_cycle(self, wait: Wait) -> Bool {
  claim every network: Network {
    if are_levels_of(network, @levels) and waits_on(network, wait.held, wait.wanted) {
      result == leads_to(network, wait.wanted, wait.held)
    }
  } by {
    level_shows_cycle(network, @levels, wait.held, wait.wanted)
  }

  @levels[wait.wanted] == @levels[wait.held]
}

pub spec fn Dependencies.level(self, channel: ChannelId) -> Int { level(@levels, channel) }

// Whether one of the route's own waits is on a cycle.
pub fn Dependencies.is_dangerous(self, route: Route) -> Bool {
  claim if not result {
    every hop in 1..route.hops.size { @level(route.hops[hop]) < @level(route.hops[hop - 1]) }
  }

  claim every network: Network {
    if are_levels_of(network, @levels) and network.routes.has(route) {
      result == cycles.is_in_cycle(network, route)
    }
  } by {
    prove every hop in 1..route.hops.size {
      leads_to(network, route.hops[hop], route.hops[hop - 1])
        == (@level(route.hops[hop]) >= @level(route.hops[hop - 1]))
    } by {
      level_shows_cycle(network, @levels, route.hops[hop - 1], route.hops[hop])
    }
  }

  for hop in 1..route.hops.size {
    if @levels[route.hops[hop]] >= @levels[route.hops[hop - 1]] { return true }
  }

  false
}

fn Dependencies.wait_between(self, held: Int, wanted: Int) -> Wait {
  @waits[@waits.partition_point(wait => (Int(wait.held), Int(wait.wanted)) < (held, wanted))]
}

pub fn Dependencies.tangles(self) -> List<Tangle> {
  claim result.is_empty() == not @waits.any(wait => @is_on_cycle(wait))

  // Without the other waits, each search stays inside its own tangle.
  cyclic = graph_of(@levels.size, edges_of(@waits.filter(wait => @is_on_cycle(wait))))
  var tangles = List<Tangle>(), is_covered = List.filled(@levels.size, false)
  for first in 0..@levels.size {
    invariant if tangles.is_empty() {
      not is_covered.has(true)
        and every wait in @waits { wait.held >= first or not @is_on_cycle(wait) }
    } else {
      @waits.any(wait => @is_on_cycle(wait))
    }

    if is_covered[first] or cyclic.successors(first).is_empty() { continue }
    members = cyclic.mark_reached(edit is_covered, [first], (_, _) => true)
    path = cyclic.shortest_path(first, buffer => buffer == first) else panic("it's on a cycle")
    cycle = List.filled_by(path.size - 1, i => @wait_between(path[i], path[i + 1]))
    tangles.push(Tangle { buffer_count: members.size, cycle })
  }

  tangles
}
