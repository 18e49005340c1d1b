// Chooses which escape lanes to add, and measures the detours that they make.
//
// Three things keep the added space small. The trees span only the links over which dangerous
// routes are forwarded, a lane is added only if some message could use it, and each has one slot.
import ./forest { Forest, Lane }
import ./network { Capacity, Network, Node }

pub const lane_capacity: Capacity = 1

// A message on this route may escape at the node `at`, with `hops_left` of its route still to go.
pub data EscapePoint { route: u32, at: Node, hops_left: u32 }

pub data Detours {
  point_count: Int = 0,
  longer_count: Int = 0,  // The points from which the lanes take more hops than the route.
  most_extra_hops: Int = 0,
  worst: EscapePoint? = none,
}

fn Detours.add(edit self, point: EscapePoint, escape_hops: Int) {
  extra_hops = escape_hops - Int(point.hops_left)
  @point_count += 1
  if extra_hops > 0 { @longer_count += 1 }
  if extra_hops > @most_extra_hops {
    @most_extra_hops = extra_hops
    @worst = point
  }
}

pub type Escapes {
  pub readonly forest: Forest,
  pub readonly lanes: List<Lane> = [],
  pub readonly detours: Detours = Detours {},
  positions: List<Size?>,  // Where each lane is in `lanes`, by its `key`.
}

// A tree's edge is named by its lower node, so keys are less than twice the number of nodes.
fn key(lane: Lane) -> Int {
  match lane.direction {
    :up => 2 * Int(lane.from)
    :down => 2 * Int(lane.to) + 1
  }
}

pub fn Escapes.position(self, lane: Lane) -> Size {
  @positions[key(lane)] else panic("every lane on the path from an escape point has been added")
}

fn Escapes.add(edit self, lane: Lane) {
  if @positions[key(lane)] is not none { return }
  @positions[key(lane)] = @lanes.size
  @lanes.push(lane)
}

// Says that a node has all of its lanes to `destination`, and how many those are.
data Reached { destination: Node, hops: Int }

// Adds the lanes from a node to a destination, and returns how many hops they take. It stops where
// it joins an earlier path, so all the paths to one destination visit each node at most once.
fn Escapes.connect(edit self, from: Node, destination: Node, edit reached: [Reached]) -> Int {
  var at = from, passed = List<Node>()
  while reached[at].destination != destination {
    lane = @forest.next_lane(at, destination)
    @add(lane)
    passed.push(at)
    at = lane.to
  }

  var hops = reached[at].hops
  for node in reverse passed {
    hops += 1
    reached[node] = Reached { destination, hops }
  }

  hops
}

// A route's first hop needs no escape, since a message that's waiting to enter holds no buffer.
pub fn Escapes.new(network: Network, is_dangerous: [Bool]) -> Escapes {
  require is_dangerous.size == network.routes.size

  // A network with no dangerous route gets no lanes.
  claim if not is_dangerous.has(true) { result.lanes.is_empty() }

  var points = Map<Node, List<EscapePoint>>(), is_used = List.filled(network.channels.size, false)
  for id, route in network.routes {
    if not is_dangerous[id] { continue }
    edit same_destination = points.get_or_insert(route.destination, [])
    for hop in 1..route.hops.size {
      is_used[route.hops[hop]] = true
      at = network.channels[route.hops[hop]].from
      same_destination.push(EscapePoint {
        route: u32(id),
        at,
        hops_left: u32(route.hops.size - hop),
      })
    }
  }

  var links = List<(Int, Int)>()
  for id, channel in network.channels {
    if is_used[id] { links.push((Int(channel.from), Int(channel.to))) }
  }

  node_count = network.names.size
  var escapes = Escapes {
    forest: Forest.spanning(node_count, links),
    positions: List<Size?>.filled(2 * node_count, none),
  }

  var reached = List.filled_by(node_count, node => Reached { destination: Node(node), hops: 0 })
  for destination, same_destination in points {
    reached[destination] = Reached { destination, hops: 0 }
    for point in same_destination {
      hops = escapes.connect(point.at, destination, edit reached)
      escapes.detours.add(point, hops)
    }
  }

  escapes
}
