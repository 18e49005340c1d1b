// Adds escape lanes to the trees, and measures the detours that they make. To keep the added space
// small, a lane is added only if some message could use it, and each has one slot.
part proofs/escapes

import ./forest { Direction, Forest, Lane }
import ./network { Capacity, Network, Node, Route }
import ./trees

pub const lane_capacity: Capacity = 1

// A message on this route may escape at the node `at`, with `hops_left` of its route still to go.
pub data EscapePoint { route: u32, at: Node, hops_left: u32 }

pub data Detours {
  point_count: Int = 0,
  longer_count: Int = 0,  // The points from which the lanes take more hops than the route.
  most_extra_hops: Int = 0,
  worst: EscapePoint? = none,
}

fn Detours.add(edit self, point: EscapePoint, escape_hops: Int) {
  extra_hops = escape_hops - Int(point.hops_left)
  @point_count += 1
  if extra_hops > 0 { @longer_count += 1 }
  if extra_hops > @most_extra_hops {
    @most_extra_hops = extra_hops
    @worst = point
  }
}

pub type Escapes {
  pub readonly forest: Forest,
  pub readonly lanes: List<Lane> = [],
  pub readonly detours: Detours = Detours {},
  positions: List<Size?>,  // Where each lane is in `lanes`, by its `key`.
}
  claim @positions.size == 2 * @forest.node_count()
  claim every position, lane in @lanes {
    @forest.has_edge(lane) and @positions.get(key(lane)) is some(some(found)) and found == position
  }
  claim every lane_key, found in @positions {
    if found is some(position) { @lanes.get(position) is some(lane) and key(lane) == lane_key }
  }

// Whether all of the lanes from this node to this destination have been added.
pub spec fn Escapes.serves(self, at: Node, destination: Node) -> Bool {
  @forest.are_joined(at, destination) and every lane: Lane {
    if @forest.is_on_path(lane, at, destination) { @lanes.has(lane) }
  }
}

// Whether a message on this route can escape at every node that forwards it.
pub spec fn Escapes.serves_route(self, network: Network, route: Route) -> Bool {
  every hop in 1..route.hops.size {
    network.channels.get(route.hops[hop]) is some(channel)
      and @serves(channel.from, route.destination)
  }
}

// Whether a message that escapes from a dangerous route could use this lane.
pub spec fn is_needed(forest: Forest, lane: Lane, network: Network, is_dangerous: [Bool]) -> Bool {
  any at: Node {
    any destination: Node {
      is_escape_point(network, is_dangerous, at, destination)
        and forest.is_on_path(lane, at, destination)
    }
  }
}

spec fn is_escape_point(
  network: Network,
  is_dangerous: [Bool],
  at: Node,
  destination: Node,
) -> Bool {
  any id, route in network.routes {
    is_dangerous.get(id) == true
      and route.destination == destination
      and any hop in 1..route.hops.size { network.channels.get(route.hops[hop])?.from == at }
  }
}

// A tree's edge is named by its lower node, so keys are less than twice the number of nodes.
fn key(lane: Lane) -> Int {
  match lane.direction {
    :up => 2 * Int(lane.from)
    :down => 2 * Int(lane.to) + 1
  }
}

pub fn Escapes.position(self, lane: Lane) -> Size {
  claim if @lanes.has(lane) { @lanes.get(result) == lane }

  @positions[key(lane)] else panic("every lane on the path from an escape point has been added")
}

fn Escapes.add(edit self, lane: Lane) {
  proved require @forest.has_edge(lane)
  claim @forest == old @forest
  claim every each: Lane { @lanes.has(each) == (each == lane or (old @lanes).has(each)) }

  if @positions[key(lane)] is not none { return }
  @positions[key(lane)] = @lanes.size
  @lanes.push(lane)
}

// Adds the lanes in one direction from a node up to the first that has `other` below it.
//
// Each node's shortcut is an ancestor up to which those lanes are there already, or else the node
// itself. They get longer as they're used, as in a union-find, so paths that overlap cost little.
fn Escapes.climb(edit self, from: Node, other: Node, direction: Direction, edit shortcuts: [Node]) {
  proved require @forest.are_joined(from, other) and are_shortcuts(self, direction, shortcuts)
  claim @forest == old @forest and are_shortcuts(self, direction, shortcuts)
  claim every lane: Lane {
    @lanes.has(lane)
      == ((old @lanes).has(lane) or is_between(@forest, lane, direction, from, other))
  }

  var at = from
  while not @forest.is_below(other, at) {
    invariant @forest == old @forest and are_shortcuts(self, direction, shortcuts)
    invariant @forest.is_below(from, at) and is_shortcut(self, direction, from, at)

    invariant every lane in @lanes {
      (old @lanes).has(lane) or is_between(@forest, lane, direction, from, other)
    }

    if shortcuts[at] == at {
      lane = @forest.lane_above(at, direction)
      @add(lane)
      shortcuts[at] = lane.upper()
    }

    proof forest.ancestors_chain(@forest, at, shortcuts[at])
    shortcuts[at] = shortcuts[shortcuts[at]]
    proof forest.ancestors_chain(@forest, from, at)
    at = shortcuts[at]
  }

  proof forest.ancestors_chain(@forest, other, at)
}

data Shortcuts { up: List<Node>, down: List<Node> }

// Adds the lanes from a node to a destination.
fn Escapes.connect(edit self, from: Node, destination: Node, edit shortcuts: Shortcuts) {
  require @forest.are_joined(from, destination)
  proved require shortcuts.are_for(self)
  claim @forest == old @forest and shortcuts.are_for(self)
  claim every lane: Lane {
    @lanes.has(lane) == ((old @lanes).has(lane) or @forest.is_on_path(lane, from, destination))
  }

  @climb(from, destination, :up, edit shortcuts.up)
  @climb(destination, from, :down, edit shortcuts.down)
}

// Says that a node has all of its lanes to `destination`, and how many those are.
data Reached { destination: Node, hops: Int }

// Groups the escape points by destination. A route's first hop needs no escape, since a message
// that's waiting to enter holds no buffer.
fn escape_points(network: Network, is_dangerous: [Bool]) -> Map<Node, List<EscapePoint>> {
  require is_dangerous.size == network.routes.size
  claim are_escape_points(network, is_dangerous, result)
  claim every id, route in network.routes {
    if is_dangerous[id] { has_points(result, network, route, route.hops.size) }
  }

  var points = Map<Node, List<EscapePoint>>()
  for id, route in network.routes {
    invariant every done in 0..id {
      if is_dangerous[done] {
        has_points(points, network, network.routes[done], network.routes[done].hops.size)
      }
    }

    if not is_dangerous[id] { continue }
    edit same_destination = points.get_or_insert(route.destination, [])
    spec earlier = same_destination
    for hop in 1..route.hops.size {
      invariant every at: Node {
        if is_among(earlier, at) { is_among(same_destination, at) }
      }

      invariant every done in 1..hop {
        is_among(same_destination, network.channels[route.hops[done]].from)
      }

      same_destination.push(EscapePoint {
        route: u32(id),
        at: network.channels[route.hops[hop]].from,
        hops_left: u32(route.hops.size - hop),
      })
    }
  }

  points
}

pub fn Escapes.new(network: Network, is_dangerous: [Bool]) -> Escapes {
  require is_dangerous.size == network.routes.size

  // Every lane that a dangerous route could use is added, and no other.
  claim if succeeds {
    every id, route in network.routes {
      if is_dangerous[id] { result.serves_route(network, route) }
    }
  }

  claim if succeeds {
    every lane in result.lanes { is_needed(result.forest, lane, network, is_dangerous) }
  }

  // A network with no dangerous route gets no lanes.
  claim if not is_dangerous.has(true) { succeeds and result.lanes.is_empty() }

  // Only a file with tree lines or marks can be refused, and its own trees are never extended.
  claim if not network.has_trees() and network.marks.is_empty() { succeeds }
  claim if succeeds { trees.keeps_to_tree_lines(result.forest, network) }
  claim if succeeds { trees.keeps_off_marks(result.forest, network) }

  claim if succeeds { result.forest.node_count() == network.names.size }
  claim if succeeds {
    every lane in result.lanes { network.are_linked(lane.from, lane.to) }
  }

  node_count = network.names.size
  var escapes = Escapes {
    forest: trees.choose(network, is_dangerous),
    positions: List<Size?>.filled(2 * node_count, none),
  }

  spec chosen = escapes.forest
  points = escape_points(network, is_dangerous)

  // Each node remembers the last destination that it was connected to, so that routes which share
  // both cost only one climb. At first that's the node itself, which it reaches with no lanes.
  var reached = List.filled_by(node_count, node => Reached { destination: Node(node), hops: 0 })
  nodes = List.filled_by(node_count, node => Node(node))
  var shortcuts = Shortcuts { up: nodes, down: nodes }
  for destination, same_destination in points {
    invariant every done, its_points in points {
      _rest.has(done) or every point in its_points { escapes.serves(point.at, done) }
    }

    for i, point in same_destination {
      invariant escapes.forest == chosen and are_reached(escapes, reached)
      invariant every lane in escapes.lanes { is_needed(chosen, lane, network, is_dangerous) }
      invariant every done in same_destination[..i] { escapes.serves(done.at, destination) }

      if reached[point.at].destination != destination {
        escapes.connect(point.at, destination, edit shortcuts)
        hops = escapes.forest.path_size(point.at, destination)
        reached[point.at] = Reached { destination, hops }
      }

      escapes.detours.add(point, reached[point.at].hops)
    }
  }

  escapes
}

// However many links and routes they have, n nodes gain at most 2(n - 1) lanes.
pub proof fn lanes_are_few(escapes: Escapes) {
  claim escapes.lanes.size <= max(2 * (escapes.forest.node_count() - 1), 0)

  // No lane is named by a root, which leaves two keys unused.
  if escapes.lanes.first() is some(first) {
    root = escapes.forest.root_above(first)
    pigeonhole_in_range(
      escapes.lanes,
      lane => if lane.lower() > root { key(lane) - 2 } else { key(lane) },
      0,
      2 * (escapes.forest.node_count() - 1),
    )
  }
}
