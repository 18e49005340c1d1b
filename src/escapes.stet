// Chooses which escape lanes to add, and measures the detours that they make.
//
// Three things keep the added space small. Unless the file gives its own, the trees span only the
// unmarked links over which dangerous routes are forwarded, and any that are needed to get round
// the marked ones. A lane is added only if some message could use it, and each has one slot.
part proofs/escapes

import ./bridges
import ./forest { Direction, Forest, Lane }
import ./network { Capacity, Channel, Link, Network, Node, Route, invalid }

pub const lane_capacity: Capacity = 1

// A message on this route may escape at the node `at`, with `hops_left` of its route still to go.
pub data EscapePoint { route: u32, at: Node, hops_left: u32 }

pub data Detours {
  point_count: Int = 0,
  longer_count: Int = 0,  // The points from which the lanes take more hops than the route.
  most_extra_hops: Int = 0,
  worst: EscapePoint? = none,
}

fn Detours.add(edit self, point: EscapePoint, escape_hops: Int) {
  extra_hops = escape_hops - Int(point.hops_left)
  @point_count += 1
  if extra_hops > 0 { @longer_count += 1 }
  if extra_hops > @most_extra_hops {
    @most_extra_hops = extra_hops
    @worst = point
  }
}

pub type Escapes {
  pub readonly forest: Forest,
  pub readonly lanes: List<Lane> = [],
  pub readonly detours: Detours = Detours {},
  positions: List<Size?>,  // Where each lane is in `lanes`, by its `key`.
}
  claim @positions.size == 2 * @forest.node_count()
  claim every position, lane in @lanes {
    @forest.has_edge(lane) and @positions.get(key(lane)) is some(some(found)) and found == position
  }
  claim every lane_key, found in @positions {
    if found is some(position) { @lanes.get(position) is some(lane) and key(lane) == lane_key }
  }

// Whether all of the lanes from this node to this destination have been added.
pub spec fn Escapes.serves(self, at: Node, destination: Node) -> Bool {
  @forest.are_joined(at, destination) and every lane: Lane {
    if @forest.is_on_path(lane, at, destination) { @lanes.has(lane) }
  }
}

// Whether a message on this route can escape at every node that forwards it.
pub spec fn Escapes.serves_route(self, network: Network, route: Route) -> Bool {
  every hop in 1..route.hops.size {
    network.channels.get(route.hops[hop]) is some(channel)
      and @serves(channel.from, route.destination)
  }
}

// Whether a message that escapes from a dangerous route could use this lane.
pub spec fn is_needed(forest: Forest, lane: Lane, network: Network, is_dangerous: [Bool]) -> Bool {
  any at: Node {
    any destination: Node {
      is_escape_point(network, is_dangerous, at, destination)
        and forest.is_on_path(lane, at, destination)
    }
  }
}

spec fn is_escape_point(
  network: Network,
  is_dangerous: [Bool],
  at: Node,
  destination: Node,
) -> Bool {
  any id, route in network.routes {
    is_dangerous.get(id) == true
      and route.destination == destination
      and any hop in 1..route.hops.size { network.channels.get(route.hops[hop])?.from == at }
  }
}

// Whether each edge is a tree line with the same parent and child, if the file has any such lines.
pub spec fn keeps_to_tree_lines(forest: Forest, network: Network) -> Bool {
  network.parents.all(parent => parent is none) or every lane: Lane {
    if forest.has_edge(lane) {
      network.parents.get(lane.lower()) == some(some(lane.upper()))
    }
  }
}

// Whether no edge lies on a marked link, even one that gets no lane.
pub spec fn keeps_off_marks(forest: Forest, network: Network) -> Bool {
  every lane: Lane {
    if forest.has_edge(lane) { network.allows_lanes(lane.from, lane.to) }
  }
}

// A tree's edge is named by its lower node, so keys are less than twice the number of nodes.
fn key(lane: Lane) -> Int {
  match lane.direction {
    :up => 2 * Int(lane.from)
    :down => 2 * Int(lane.to) + 1
  }
}

pub fn Escapes.position(self, lane: Lane) -> Size {
  claim if @lanes.has(lane) { @lanes.get(result) == lane }

  @positions[key(lane)] else panic("every lane on the path from an escape point has been added")
}

fn Escapes.add(edit self, lane: Lane) {
  proved require @forest.has_edge(lane)
  claim @forest == old @forest
  claim every each: Lane { @lanes.has(each) == (each == lane or (old @lanes).has(each)) }

  if @positions[key(lane)] is not none { return }
  @positions[key(lane)] = @lanes.size
  @lanes.push(lane)
}

// Adds the lanes in one direction from a node up to the first that has `other` below it.
//
// Each node's shortcut is an ancestor up to which those lanes are there already, or else the node
// itself. They get longer as they're used, as in a union-find, so paths that overlap cost little.
fn Escapes.climb(edit self, from: Node, other: Node, direction: Direction, edit shortcuts: [Node]) {
  proved require @forest.are_joined(from, other) and are_shortcuts(self, direction, shortcuts)
  claim @forest == old @forest and are_shortcuts(self, direction, shortcuts)
  claim every lane: Lane {
    @lanes.has(lane)
      == ((old @lanes).has(lane) or is_between(@forest, lane, direction, from, other))
  }

  var at = from
  while not @forest.is_below(other, at) {
    invariant @forest == old @forest and are_shortcuts(self, direction, shortcuts)
    invariant @forest.is_below(from, at) and is_shortcut(self, direction, from, at)

    invariant every lane in @lanes {
      (old @lanes).has(lane) or is_between(@forest, lane, direction, from, other)
    }

    if shortcuts[at] == at {
      lane = @forest.lane_above(at, direction)
      @add(lane)
      shortcuts[at] = lane.upper()
    }

    proof forest.ancestors_chain(@forest, at, shortcuts[at])
    shortcuts[at] = shortcuts[shortcuts[at]]
    proof forest.ancestors_chain(@forest, from, at)
    at = shortcuts[at]
  }

  proof forest.ancestors_chain(@forest, other, at)
}

data Shortcuts { up: List<Node>, down: List<Node> }

// Adds the lanes from a node to a destination.
fn Escapes.connect(edit self, from: Node, destination: Node, edit shortcuts: Shortcuts) {
  require @forest.are_joined(from, destination)
  proved require shortcuts.are_for(self)
  claim @forest == old @forest and shortcuts.are_for(self)
  claim every lane: Lane {
    @lanes.has(lane) == ((old @lanes).has(lane) or @forest.is_on_path(lane, from, destination))
  }

  @climb(from, destination, :up, edit shortcuts.up)
  @climb(destination, from, :down, edit shortcuts.down)
}

// Says that a node has all of its lanes to `destination`, and how many those are.
data Reached { destination: Node, hops: Int }

// Groups the escape points by destination. A route's first hop needs no escape, since a message
// that's waiting to enter holds no buffer.
fn escape_points(network: Network, is_dangerous: [Bool]) -> Map<Node, List<EscapePoint>> {
  require is_dangerous.size == network.routes.size
  claim are_escape_points(network, is_dangerous, result)
  claim every id, route in network.routes {
    if is_dangerous[id] { has_points(result, network, route, route.hops.size) }
  }

  var points = Map<Node, List<EscapePoint>>()
  for id, route in network.routes {
    invariant every done in 0..id {
      if is_dangerous[done] {
        has_points(points, network, network.routes[done], network.routes[done].hops.size)
      }
    }

    if not is_dangerous[id] { continue }
    edit same_destination = points.get_or_insert(route.destination, [])
    spec earlier = same_destination
    for hop in 1..route.hops.size {
      invariant every at: Node {
        if is_among(earlier, at) { is_among(same_destination, at) }
      }

      invariant every done in 1..hop {
        is_among(same_destination, network.channels[route.hops[done]].from)
      }

      same_destination.push(EscapePoint {
        route: u32(id),
        at: network.channels[route.hops[hop]].from,
        hops_left: u32(route.hops.size - hop),
      })
    }
  }

  points
}

// The links over which dangerous routes are forwarded.
fn dangerous_links(network: Network, is_dangerous: [Bool]) -> List<Link> {
  claim every (from, to) in result { network.are_linked(from, to) }

  var is_used = List.filled(network.channels.size, false), links = List<Link>()
  for id, route in network.routes {
    if not is_dangerous[id] { continue }
    for channel in route.hops[1..] { is_used[channel] = true }
  }

  for id, channel in network.channels {
    if is_used[id] { links.push((channel.from, channel.to)) }
  }

  links
}

// Refuses a dangerous route if a message that escaped from it couldn't reach its destination.
fn check_route(network: Network, route: Route, forest: Forest) {
  for hop in route.hops[1..] {
    at = network.channels[hop].from
    if forest.are_joined(at, route.destination) { continue }
    fail invalid(
      route.line,
      "{network.names[at]} forwards this dangerous route, "
        + "but isn't in the same tree as its destination, {network.names[route.destination]}",
    )
  }
}

fn unmarked(network: Network, links: [Link]) -> List<Link> {
  claim every (a, b) in result { links.has((a, b)) and network.allows_lanes(a, b) }

  links.filter(((a, b)) => not network.is_marked(a, b))
}

// Refuses a dangerous route that's forwarded over a marked link whose ends no tree could join.
fn check_marked_hops(network: Network, route: Route, forest: Forest) {
  for hop in route.hops[1..] {
    Channel { from, to, .. } = network.channels[hop]
    if forest.are_joined(from, to) or not network.is_marked(from, to) { continue }
    fail invalid(
      route.line,
      "this dangerous route is forwarded over the marked link {network.channel_name(hop)}, "
        + "and no unmarked links lead round it",
    )
  }
}

fn own_trees(network: Network, is_dangerous: [Bool]) -> Forest {
  claim if network.marks.is_empty() or not is_dangerous.has(true) { succeeds }
  claim if succeeds { is_over_unmarked_links(result, network) }

  node_count = network.names.size
  used = dangerous_links(network, is_dangerous)
  kept = unmarked(network, used)
  pieces = Forest.spanning(node_count, kept)
  gaps = used.filter(((a, b)) => not pieces.are_joined(a, b))
  if gaps.is_empty() { return pieces }

  // Messages have to escape across these marked links too, so the trees go round them.
  links = network.channels.map(channel => (channel.from, channel.to))
  added = bridges.across(node_count, gaps, kept, unmarked(network, links))
  forest = Forest.spanning(node_count, kept + added)
  for id, route in network.routes {
    if is_dangerous[id] { check_marked_hops(network, route, forest) }
  }

  forest
}

// The trees that will have lanes: those of the file if it has any, and otherwise the tool's own.
fn choose_trees(network: Network, is_dangerous: [Bool]) -> Forest {
  claim if not is_dangerous.has(true) { succeeds }
  claim if not network.has_trees() and network.marks.is_empty() { succeeds }
  claim if succeeds { is_over_unmarked_links(result, network) }
  claim if succeeds { keeps_to_tree_lines(result, network) }

  if not network.has_trees() { return own_trees(network, is_dangerous) }

  // Every lane leads toward a dangerous route's destination, and each of those needs a lane.
  var destinations = List<Node>()
  for id, route in network.routes {
    if is_dangerous[id] { destinations.push(route.destination) }
  }

  forest = Forest.holding(network.parents, destinations)
  for id, route in network.routes {
    if is_dangerous[id] { check_route(network, route, forest) }
  }

  forest
}

pub fn Escapes.new(network: Network, is_dangerous: [Bool]) -> Escapes {
  require is_dangerous.size == network.routes.size

  // Every lane that a dangerous route could use is added, and no other.
  claim if succeeds {
    every id, route in network.routes {
      if is_dangerous[id] { result.serves_route(network, route) }
    }
  }

  claim if succeeds {
    every lane in result.lanes { is_needed(result.forest, lane, network, is_dangerous) }
  }

  // A network with no dangerous route gets no lanes.
  claim if not is_dangerous.has(true) { succeeds and result.lanes.is_empty() }

  // Only a file with tree lines or marks can be refused, and its own trees are never extended.
  claim if not network.has_trees() and network.marks.is_empty() { succeeds }
  claim if succeeds { keeps_to_tree_lines(result.forest, network) }
  claim if succeeds { keeps_off_marks(result.forest, network) }

  claim if succeeds { result.forest.node_count() == network.names.size }
  claim if succeeds {
    every lane in result.lanes { network.are_linked(lane.from, lane.to) }
  }

  node_count = network.names.size
  var escapes = Escapes {
    forest: choose_trees(network, is_dangerous),
    positions: List<Size?>.filled(2 * node_count, none),
  }

  spec trees = escapes.forest
  points = escape_points(network, is_dangerous)
  var reached = List.filled_by(node_count, node => Reached { destination: Node(node), hops: 0 })
  nodes = List.filled_by(node_count, node => Node(node))
  var shortcuts = Shortcuts { up: nodes, down: nodes }
  for destination, same_destination in points {
    invariant every done, its_points in points {
      _rest.has(done) or every point in its_points { escapes.serves(point.at, done) }
    }

    for i, point in same_destination {
      invariant escapes.forest == trees and are_reached(escapes, reached)
      invariant every lane in escapes.lanes { is_needed(trees, lane, network, is_dangerous) }
      invariant every done in same_destination[..i] { escapes.serves(done.at, destination) }

      if reached[point.at].destination != destination {
        escapes.connect(point.at, destination, edit shortcuts)
        hops = escapes.forest.path_size(point.at, destination)
        reached[point.at] = Reached { destination, hops }
      }

      escapes.detours.add(point, reached[point.at].hops)
    }
  }

  escapes
}

// However many links and routes they have, n nodes gain at most 2(n - 1) lanes.
pub proof fn lanes_are_few(escapes: Escapes) {
  claim escapes.lanes.size <= max(2 * (escapes.forest.node_count() - 1), 0)

  // No lane is named by a root, which leaves two keys unused.
  if escapes.lanes.first() is some(first) {
    root = escapes.forest.root_above(first)
    pigeonhole_in_range(
      escapes.lanes,
      lane => if lane.lower() > root { key(lane) - 2 } else { key(lane) },
      0,
      2 * (escapes.forest.node_count() - 1),
    )
  }
}
