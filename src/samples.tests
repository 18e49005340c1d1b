// Networks for the tests of several modules.
import graph { UnionFind }
import random
import ./network { Network, Node }
import ./plan { Plan }

pub fn plan_of(file: Str) -> Plan { Plan(network.parse(file)) }

pub const triangle_links: Str = "link a b\nlink b c\nlink c a\n"
pub const triangle_routes: Str = "route a b c\nroute b c a\nroute c a b\n"

// Three nodes, each of which sends the long way round to the one before it.
pub const triangle: Text = triangle_links + triangle_routes

// The same, but for the one wait that would close its cycle.
pub const open_triangle: Text = triangle_links + "route a b c\nroute b c a\nroute c a\n"

// The triangle, and a route that its gridlock doesn't block.
pub const bypassed_triangle: Text = triangle + "route b a\n"

// A ring in which every node sends `reach` hops clockwise.
pub fn ring(size: Int, reach: Size) -> Text {
  var text = ""
  for node in 0..size { text.add("link n{node} n{(node + 1) % size}\n") }
  for node in 0..size {
    text.add("route {List.filled_by(reach + 1, hop => "n{(node + hop) % size}").join(" ")}\n")
  }

  text
}

// Makes a network of up to `max_nodes` whose routes are random walks, linked as they go. Few walks
// tend to be free of cycles or to lie apart, and many tend to tangle.
pub fn random_file(seed: u32, max_nodes: Int) -> Text {
  var rng = random.new(seed), text = "", links = Set<(Int, Int)>()
  node_count = rng.between(2, max_nodes)
  for _ in 0..rng.between(1, 3 * node_count) {
    var stops: List<Int> = [rng.below(node_count)]
    for _ in 0..rng.between(1, 6) {
      stride = rng.choice([1, 1, 1, -1, -1, 2, 5]) else panic("there are strides")
      next = (stops[stops.size - 1] + stride).floor_mod(node_count)
      if next != stops[stops.size - 1] { stops.push(next) }
    }

    if stops.size == 1 { stops.push((stops[0] + 1) % node_count) }
    while stops[1..stops.size - 1].has(stops[stops.size - 1]) { _ = stops.pop() }
    for i in 1..stops.size {
      (a, b) = (min(stops[i - 1], stops[i]), max(stops[i - 1], stops[i]))
      if links.add((a, b)) {
        text.add("link n{a} n{b} {if rng.chance(0.8) { 1 } else { 2 }}\n")
      }
    }

    text.add("route {stops.map(stop => "n{stop}").join(" ")}\n")
  }

  text
}

pub fn random_network(seed: u32, max_nodes: Int) -> Network {
  network.parse(random_file(seed, max_nodes))
}

// Adds to such a network a few nodes and links that no route takes, and then tree lines in a random
// order. The trees span all that's connected, but for edges that are cut with a `cut_chance`.
pub fn random_file_with_trees(seed: u32, max_nodes: Int, cut_chance: F64 = 0.0) -> Text {
  var rng = random.new(~seed), text = random_file(seed, max_nodes)
  for name in network.parse(text).names {
    if rng.chance(0.4) { text.add("link spare{rng.below(3)} {name}\n") }
  }

  // Each node that's reached hangs below the one that it was reached from.
  sample = network.parse(text)
  var channels = copy sample.channels, is_reached = sample.names.map(_ => false)
  var lines: List<Text> = []
  loop {
    rng.shuffle(edit channels)
    edge = channels.first_where(each => is_reached[each.from] and not is_reached[each.to]) else {
      root = channels.first_where(each => not is_reached[each.from])?.from else break
      is_reached[root] = true
      continue
    }

    is_reached[edge.to] = true
    if lines.is_empty() or not rng.chance(cut_chance) {
      lines.push("tree {sample.names[edge.from]} {sample.names[edge.to]}\n")
    }
  }

  rng.shuffle(edit lines)
  text + lines.join("")
}

// Adds to such a network some chains of links that no route takes, and then marks most links but
// for a spanning tree, which favors the chains. So there's a way round each mark, unless one of
// that tree's edges is marked too, with a `cut_chance`.
pub fn random_file_with_marks(seed: u32, max_nodes: Int, cut_chance: F64 = 0.0) -> Text {
  var rng = random.new(~seed), text = random_file(seed, max_nodes)
  routed = network.parse(text)
  for name in routed.names {
    if rng.chance(0.6) { text.add("link spare{rng.below(4)} {name}\n") }
  }

  for i in 1..4 {
    if rng.chance(0.5) { text.add("link spare{i - 1} spare{i}\n") }
  }

  sample = network.parse(text)
  var links = copy sample.channels, groups = UnionFind.new(), tree = Set<(Node, Node)>()
  rng.shuffle(edit links)
  links.sort_by(link => max(link.from, link.to) < routed.names.size)
  for link in links {
    if groups.union(link.from, link.to) {
      tree.extend([(link.from, link.to), (link.to, link.from)])
    }

    if rng.chance(if tree.has((link.from, link.to)) { cut_chance } else { 0.6 }) {
      text.add("nolane {sample.names[link.from]} {sample.names[link.to]}\n")
    }
  }

  text
}

// Makes a circle that's sure to freeze under endless traffic, since a route goes round it so often
// that it fills before any message leaves. That route may have a long way to come, and the circle
// may pass through n0. Two more routes share its nodes, and are never blocked by it.
pub fn random_trap(seed: u32) -> Text {
  var rng = random.new(seed), text = ""
  circle = List.filled_by(rng.between(3, 5), i => {
    if i == 0 and rng.chance(0.5) { "n0" } else { "c{i}" }
  })

  approach = List.filled_by(rng.between(1, 30), i => "a{i}") + circle[..1]
  for i in 1..approach.size { text.add("link {approach[i - 1]} {approach[i]}\n") }
  for i, node in circle {
    text.add("link {node} {circle[(i + 1) % circle.size]} {rng.between(1, 4)}\n")
  }

  lap = "{circle[1..].join(" ")} {circle[0]} "
  text
    + "link {circle[0]} exit\n"
    + "route {approach.join(" ")} {lap.repeat(1000)}exit\n"
    + "route {circle[0]} exit\n"
    + "route {circle[2]} {circle[1]} {circle[0]} exit\n"
}

// The refusal of a route that the file's trees don't serve.
pub fn stranded(line: Int, node: Str, destination: Str) -> Text {
  "line {line}: {node} forwards this dangerous route, "
    + "but isn't in the same tree as its destination, {destination}"
}

// The refusal of a route that marks cut off from its destination.
pub fn cut_off(line: Int, hop: Str) -> Text {
  "line {line}: this dangerous route is forwarded over the marked link {hop}, "
    + "and no unmarked links lead round it"
}
