// The channel dependency graph. One buffer waits on another if some route takes them in a row,
// since a message keeps its slot in the first until the second has room.
import graph { Graph }
import ./network { ChannelId, Network, Route }

// `line` is that of the first route that makes `held` wait on `wanted`.
pub data Wait { held: ChannelId, wanted: ChannelId, line: Int }

// A largest group of buffers that all wait on each other, directly or not. It can have
// exponentially many cycles, so `cycle` is just one: the shortest through its first buffer.
pub data Tangle { buffer_count: Size, cycle: List<Wait> }

pub type Dependencies {
  pub readonly waits: List<Wait>,  // Each pair of buffers is here once, in ascending order.

  // The number of each buffer's strongly connected component. A wait that's on a cycle stays on
  // its level, and any other leads to a lower one.
  pub readonly levels: List<u32>,
}

fn distinct_waits(network: Network) -> List<Wait> {
  var seen = Set<(ChannelId, ChannelId)>(), waits = List<Wait>()
  for route in network.routes {
    for hop in 1..route.hops.size {
      (held, wanted) = (route.hops[hop - 1], route.hops[hop])
      if seen.add((held, wanted)) { waits.push(Wait { held, wanted, line: route.line }) }
    }
  }

  waits.sort_by(wait => (wait.held, wait.wanted))
  waits
}

fn graph_of(buffer_count: Size, waits: [Wait]) -> Graph {
  edges = waits.map(wait => (Int(wait.held), Int(wait.wanted)))
  Graph.from_edges(buffer_count, edges) else panic("a graph holds at most 2^30 buffers and waits")
}

pub fn Dependencies.new(network: Network) -> Dependencies {
  waits = distinct_waits(network)
  components = graph_of(network.channels.size, waits).strongly_connected_components()
  Dependencies { waits, levels: components.labels }
}

pub fn Dependencies.is_on_cycle(self, wait: Wait) -> Bool {
  @levels[wait.wanted] == @levels[wait.held]
}

pub spec fn Dependencies.level(self, channel: ChannelId) -> Int { Int(@levels.get(channel) else 0) }

// Whether one of the route's own waits is on a cycle.
pub fn Dependencies.is_dangerous(self, route: Route) -> Bool {
  claim if not result {
    every hop in 1..route.hops.size { @level(route.hops[hop]) < @level(route.hops[hop - 1]) }
  }

  for hop in 1..route.hops.size {
    if @levels[route.hops[hop]] >= @levels[route.hops[hop - 1]] { return true }
  }

  false
}

fn Dependencies.wait_between(self, held: Int, wanted: Int) -> Wait {
  @waits[@waits.partition_point(wait => (Int(wait.held), Int(wait.wanted)) < (held, wanted))]
}

pub fn Dependencies.tangles(self) -> List<Tangle> {
  // Without the other waits, each search stays inside its own tangle.
  cyclic = graph_of(@levels.size, @waits.filter(wait => @is_on_cycle(wait)))
  var tangles = List<Tangle>(), is_covered = List.filled(@levels.size, false)
  for first in 0..@levels.size {
    if is_covered[first] or cyclic.successors(first).is_empty() { continue }
    members = cyclic.mark_reached(edit is_covered, [first], (_, _) => true)
    path = cyclic.shortest_path(first, buffer => buffer == first) else panic("it's on a cycle")
    cycle = List.filled_by(path.size - 1, i => @wait_between(path[i], path[i + 1]))
    tangles.push(Tangle { buffer_count: members.size, cycle })
  }

  tangles
}
