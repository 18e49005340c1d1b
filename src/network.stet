// A network as its file describes it: nodes, the links between them, the routes that messages
// follow, any escape trees, and the links that are marked to get no lanes. Each node is one
// forwarding thread of the program that's being prototyped.
import graph { UnionFind }
import ./lines

// A position in `Network.names`.
pub type Node = u32

// A position in `Network.channels`.
pub type ChannelId = u32

// The two ends of a link, in either order.
pub type Link = (Node, Node)

// How many messages a buffer has slots for.
pub type Capacity = u32 where it >= 1

// One direction of a link. Each has a buffer of its own.
pub data Channel { from: Node, to: Node, capacity: Capacity }

pub data Route { hops: List<ChannelId>, destination: Node, line: Int } where hops.size >= 1

pub type Network {
  pub readonly names: List<Text> = [],
  pub readonly channels: List<Channel> = [],
  pub readonly routes: List<Route> = [],
  pub readonly parents: List<Node?> = [],  // What each node hangs below, if a tree line says so.
  pub readonly marks: Set<Link> = Set(),   // The ends of each `nolane` line, in its order.
}
  claim every channel in @channels { channel.from < @names.size and channel.to < @names.size }
  claim every route in @routes { is_path(@channels, route) }
  claim @parents.size == @names.size
  claim every child, above in @parents {
    if above is some(parent) { @are_linked(parent, child) }
  }

  // No link has both a mark and a tree line.
  claim every (a, b) in @marks {
    a < @names.size and b < @names.size and @parents[a] != b and @parents[b] != a
  }

// Each hop starts where the one before it ended, and only the last one reaches the destination.
pub spec fn is_path(channels: [Channel], route: Route) -> Bool {
  hops = route.hops
  (every hop in hops { hop < channels.size })
    and (every i in 1..hops.size { channels[hops[i]].from == channels[hops[i - 1]].to })
    and every i in 0..hops.size {
      (channels[hops[i]].to == route.destination) == (i == hops.size - 1)
    }
}

pub spec fn Network.are_linked(self, a: Int, b: Int) -> Bool {
  any channel in @channels {
    (channel.from == a and channel.to == b) or (channel.from == b and channel.to == a)
  }
}

// Whether no mark names these two nodes, in either order.
pub spec fn Network.allows_lanes(self, a: Int, b: Int) -> Bool {
  every (one, other) in @marks {
    not (one == a and other == b) and not (one == b and other == a)
  }
}

pub fn Network.has_trees(self) -> Bool { @parents.any(parent => parent is not none) }

pub fn Network.is_marked(self, a: Node, b: Node) -> Bool {
  claim result == not @allows_lanes(a, b)

  @marks.has((a, b)) or @marks.has((b, a))
}

pub fn Network.slot_count(self) -> Int { @channels.sum(channel => Int(channel.capacity)) }

pub fn Network.hop_name(self, from: Node, to: Node) -> Text { "{@names[from]}->{@names[to]}" }

pub fn Network.channel_name(self, id: ChannelId) -> Text {
  @hop_name(@channels[id].from, @channels[id].to)
}

pub data Invalid { message: Text }

pub fn invalid(line: Int, problem: Str) -> Invalid { Invalid { message: "line {line}: {problem}" } }

type Builder {
  network: Network = Network {},
  nodes: Map<Text, Node> = Map(),
  channels: Map<(Node, Node), ChannelId> = Map(),
  trees: UnionFind = UnionFind.new(),  // Which nodes the tree lines have joined so far.
}
  claim every _, node in @nodes { node < @network.names.size }
  claim every (from, to), id in @channels {
    @network.channels.get(id) is some(channel) and channel.from == from and channel.to == to
  }

fn Builder.find_or_add_node(edit self, name: Str, line: Int) -> Node {
  if @nodes.get(name) is some(node) { return node }
  for character in name.chars {
    if character.is_unsafe_to_print() { fail invalid(line, "a name has a control character") }
  }

  node = Node(@network.names.size)
  @network.names.push(name)
  @network.parents.push(none)
  @nodes[name] = node
  node
}

fn parse_capacity(word: Str) -> Capacity? { Capacity.of(try word.to_u64()) }

fn Builder.add_link(edit self, first: Str, second: Str, slots: Str, line: Int) {
  capacity = parse_capacity(slots)
    else fail invalid(line, "a capacity has to be a whole number from 1 to {u32.max_value()}")
  a = @find_or_add_node(first, line)
  b = @find_or_add_node(second, line)
  if a == b { fail invalid(line, "{first} can't be linked to itself") }
  if @channels.has((a, b)) {
    fail invalid(line, "{first} and {second} are already linked")
  }

  for (from, to) in [(a, b), (b, a)] {
    @channels[(from, to)] = ChannelId(@network.channels.size)
    @network.channels.push(Channel { from, to, capacity })
  }
}

fn Builder.linked_node(self, name: Str, line: Int) -> Node {
  @nodes.get(name) else fail invalid(line, "no link above this line mentions {name}")
}

fn Builder.add_route(edit self, stops: [Str], line: Int) {
  require stops.size >= 2

  var at = @linked_node(stops[0], line), hops = List<ChannelId>()
  destination = @linked_node(stops[stops.size - 1], line)
  for i in 1..stops.size {
    invariant hops.size == i - 1
    invariant if i > 1 { @network.channels[hops[i - 2]].to == at }
    invariant every j in 1..hops.size {
      @network.channels[hops[j]].from == @network.channels[hops[j - 1]].to
    }

    invariant every j in 0..hops.size {
      (@network.channels[hops[j]].to == destination) == (j == stops.size - 2)
    }

    next = @linked_node(stops[i], line)
    channel = @channels.get((at, next))
      else fail invalid(line, "no link above this line joins {stops[i - 1]} and {stops[i]}")
    if next == destination and i < stops.size - 1 {
      fail invalid(line, "the route passes through its own destination, {stops[i]}")
    }

    hops.push(channel)
    at = next
  }

  @network.routes.push(Route { hops, destination, line })
}

fn Builder.link_ends(self, first: Str, second: Str, line: Int) -> Link {
  ends = (@linked_node(first, line), @linked_node(second, line))
  if not @channels.has(ends) {
    fail invalid(line, "no link above this line joins {first} and {second}")
  }

  ends
}

fn Builder.add_tree_edge(edit self, upper: Str, lower: Str, line: Int) {
  (parent, child) = @link_ends(upper, lower, line)
  if @network.is_marked(parent, child) {
    fail invalid(line, "the link between {upper} and {lower} is marked, so it can't be in a tree")
  }

  if @network.parents[child] is some(earlier) {
    fail invalid(line, "{lower} already has a parent, {@network.names[earlier]}")
  }

  // The child is the top of its tree, so a parent in the same tree is below it.
  if not @trees.union(parent, child) {
    fail invalid(line, "{upper} is already below {lower}, so this closes a loop of tree lines")
  }

  @network.parents[child] = parent
}

fn Builder.add_mark(edit self, first: Str, second: Str, line: Int) {
  (a, b) = @link_ends(first, second, line)
  if @network.parents[a] == b or @network.parents[b] == a {
    fail invalid(line, "the link between {first} and {second} is in a tree, so it can't be marked")
  }

  @network.marks.add((a, b))
}

const line_forms: Str =
  "`link NODE NODE [CAPACITY]`, `route NODE NODE...`, `tree PARENT CHILD` or `nolane NODE NODE`"

pub fn parse(input: [u8]) -> Network {
  // No carriage return, and no line break in a comment, hides a link, a route, a tree line or a
  // mark.
  claim if succeeds {
    every line in input.split('\n').remaining() { not lines.hides_text(line) }
  }

  var builder = Builder {}, line = 0
  for bytes in input.split('\n') {
    line += 1
    text = lines.content(bytes) catch fault { fail invalid(line, fault.message()) }
    words = text.words().list()
    match words {
      [] => {}
      ["link", first, second] => builder.add_link(first, second, "1", line)
      ["link", first, second, slots] => builder.add_link(first, second, slots, line)
      ["route", _, _, ..] => builder.add_route(words[1..], line)
      ["tree", parent, child] => builder.add_tree_edge(parent, child, line)
      ["nolane", first, second] => builder.add_mark(first, second, line)
      else => fail invalid(line, "expected {line_forms}")
    }
  }

  // An empty input more likely comes from a broken generator than from a safe network.
  if builder.network.routes.is_empty() { fail Invalid { message: "there are no routes" } }
  builder.network
}
