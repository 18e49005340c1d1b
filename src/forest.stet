// Spanning trees, and the up-then-down routing that escape lanes follow. A message climbs until its
// destination is below it, and then only descends, so lanes can't wait on each other in a circle.
part proofs/forest

import graph { Graph }
import ./network { Link, Node }

// Four rounds are enough to find the corners of a mesh, and so its middle.
const root_search_rounds = 4

pub type Direction = up | down
pub data Lane { from: Node, to: Node, direction: Direction }

// Nodes are numbered in preorder, so that a node's subtree has the numbers `number..end`. This
// takes the place of a routing table for each pair of nodes. Roots, and each node's children, are
// taken in ascending order, so the numbers depend on the trees and not on how they were found.
data Place {
  parent: Node? = none,
  children: List<Node> = [],
  root: Node = 0,
  depth: u32 = 0,
  leap: Node = 0,  // An ancestor, chosen so that any other is a logarithmic number of moves away.
  number: u32 = 0,
  end: u32 = 0,  // This stays 0 for a node that's in no tree.
}

// Building the trees isn't proved, so the `where` checks all that the proofs rely on.
pub type Forest {
  places: List<Place>,
  pub readonly preorder: List<Node>,
  pub readonly roots: List<Node>,
} where every node in 0..places.size { is_in_preorder(places, preorder, node) }
  claim every node in 0..@places.size { is_placed(@places, @preorder, node) }

fn is_in_preorder(places: [Place], preorder: [Node], node: Size) -> Bool {
  claim if result { is_placed(places, preorder, node) }

  place = places.get(node) else return false
  if place.end == 0 { return place.parent is none and place.children.is_empty() }
  if preorder.get(place.number) != node { return false }

  root = places.get(place.root) else return false
  if root.parent is not none or not root.number <= place.number < root.end { return false }
  if place.parent is some(above) {
    parent = places.get(above) else return false
    if parent.root != place.root or parent.number >= place.number { return false }
    if parent.end < place.end or place.depth != Int(parent.depth) + 1 { return false }
  } else if place.root != node {
    return false
  }

  ancestor = places.get(place.leap) else return false
  if not ancestor.number <= place.number < ancestor.end { return false }

  // Its children's subtrees follow it with no gaps, and fill the rest of its own.
  var next_number = Int(place.number) + 1
  for below in place.children {
    child = places.get(below) else return false
    if child.parent != node or child.number != next_number { return false }
    if child.end <= child.number { return false }
    next_number = child.end
  }

  next_number == place.end
}

pub fn Forest.parent(self, node: Node) -> Node? { @places[node].parent }

pub fn Forest.number(self, node: Node) -> Int { @places[node].number }

pub fn Forest.last_number_below(self, top: Node) -> Int { Int(@places[top].end) - 1 }

pub fn Forest.is_below(self, node: Node, top: Node) -> Bool {
  node < @places.size
    and top < @places.size
    and @places[top].number <= @places[node].number < @places[top].end
}

// Whether both nodes are in one tree.
pub fn Forest.are_joined(self, a: Node, b: Node) -> Bool {
  a < @places.size
    and b < @places.size
    and @places[a].end > 0
    and @places[b].end > 0
    and @places[a].root == @places[b].root
}

pub spec fn Forest.node_count(self) -> Int { @places.size }

// An edge of a tree is named by its lower node.
pub spec fn Lane.lower(self) -> Node {
  if @direction is :up { @from } else { @to }
}

pub fn Lane.upper(self) -> Node {
  if @direction is :up { @to } else { @from }
}

// Whether the lane runs along an edge of a tree, in the direction that it says.
pub spec fn Forest.has_edge(self, lane: Lane) -> Bool {
  @places.get(lane.lower()) is some(place) and place.parent == lane.upper()
}

pub spec fn Forest.root_above(self, edge: Lane) -> Int {
  claim if @has_edge(edge) {
    0 <= result < @places.size and every lane: Lane {
      if @has_edge(lane) { lane.lower() != result }
    }
  }

  Int(@places.get(edge.lower())?.root else 0)
}

// The path between two nodes of a tree climbs out of each subtree that has only its start, and goes
// down into each that has only its end.
pub spec fn Forest.is_on_path(self, lane: Lane, start: Node, end: Node) -> Bool {
  @has_edge(lane)
    and @is_below(start, lane.lower()) == (lane.direction is :up)
    and @is_below(end, lane.lower()) == (lane.direction is :down)
}

// How many lanes are on that path.
pub spec fn Forest.distance(self, start: Node, end: Node) -> Int {
  range_list(0, @places.size).count(top => separates(@places, top, start, end))
}

// Whether a message for this destination could be in this lane.
pub spec fn Forest.may_carry(self, lane: Lane, destination: Node) -> Bool {
  lane.direction is :up or @is_below(destination, lane.to)
}

// Ranks are made from the nodes' numbers, which are u32s.
pub const max_rank: Int = u32.max_value()

// A lane only ever waits on one of lower rank. Ranks fall on the way up, and again on the way down.
pub spec fn Forest.rank(self, lane: Lane) -> Int {
  claim result <= max_rank

  if lane.to >= @places.size { return 0 }
  number = Int(@places[lane.to].number)
  if lane.direction is :up { number } else { -1 - number }
}

// How many of a node's children have subtrees that end before this number.
fn Forest.children_before(self, node: Node, number: u32) -> Size {
  proved require node < @places.size
  claim never panics
  claim terminates
  claim result <= @places[node].children.size
  claim if @places[node].number < number < @places[node].end {
    @places[node].children.get(result) is some(child)
      and @places[child].number <= number < @places[child].end
  }

  children = @places[node].children
  prove every i, child in children {
    child < @places.size
      and @places[child].number == first_number(@places, node, i)
      and @places[child].end == first_number(@places, node, i + 1)
  } by {
    prove is_child(@places, node, i)
  }

  children.partition_point(child => @places[child].end <= number)
}

// The first lane on the path between two different nodes of one tree.
pub fn Forest.next_lane(self, at: Node, destination: Node) -> Lane {
  claim result.from == at and @may_carry(result, destination)
  claim every held: Lane {
    if held.to == at and @may_carry(held, destination) { @rank(result) < @rank(held) }
  }

  // What's left of the path is the same, but for this lane.
  claim if @are_joined(at, destination) and at != destination {
    @are_joined(result.to, destination)
      and @distance(result.to, destination) == @distance(at, destination) - 1
      and every lane: Lane {
        @is_on_path(lane, at, destination)
          == (lane == result or @is_on_path(lane, result.to, destination))
      }
  } by {
    shortens_path(self, result, destination)
  }

  place = @places[at]
  if not @is_below(destination, at) {
    parent = place.parent else panic("both nodes are in one tree")
    return Lane { from: at, to: parent, direction: :up }
  }

  child = place.children[@children_before(at, @places[destination].number)]
  if not @is_below(destination, child) { panic("a node's children divide up its subtree") }
  Lane { from: at, to: child, direction: :down }
}

// The lane between a node and its parent.
pub fn Forest.lane_above(self, node: Node, direction: Direction) -> Lane {
  claim @has_edge(result) and result.lower() == node and result.direction == direction
  claim every top: Node {
    @is_below(node, top) == (top == node or @is_below(result.upper(), top))
  } by {
    edge_separates(self, result)
  }

  parent = @places[node].parent else panic("it isn't a root")
  match direction {
    :up => Lane { from: node, to: parent, direction }
    :down => Lane { from: parent, to: node, direction }
  }
}

// How many lanes are on the path between two nodes, found without walking all of it.
pub fn Forest.path_size(self, from: Node, destination: Node) -> Int {
  require @are_joined(from, destination)
  claim result == @distance(from, destination)

  var top = from
  while not @is_below(destination, top) {
    invariant @are_joined(top, destination)
    invariant @distance(from, destination)
      == @places[from].depth - @places[top].depth + @distance(top, destination)

    leap = @places[top].leap
    if @is_below(destination, leap) {
      lane = @lane_above(top, :up)
      proof shortens_path(self, lane, destination)
      top = lane.to
    } else {
      proof depths_measure_climb(self, top, leap, destination)
      top = leap
    }
  }

  proof depths_measure_climb(self, destination, top, top)
  proof distance_is_mutual(self, destination, top)
  proof paths_are_short(self, top, top)
  Int(@places[from].depth) + Int(@places[destination].depth) - 2 * Int(@places[top].depth)
}

pub fn Forest.path(self, from: Node, destination: Node) -> List<Lane> {
  claim if @are_joined(from, destination) {
    result.size == @distance(from, destination)
      and every lane: Lane { result.has(lane) == @is_on_path(lane, from, destination) }
  }

  var lanes = List<Lane>(), at = from
  while at != destination {
    invariant if @are_joined(from, destination) {
      @are_joined(at, destination)
        and lanes.size + @distance(at, destination) == @distance(from, destination)
        and every lane: Lane {
          (lanes.has(lane) or @is_on_path(lane, at, destination))
            == @is_on_path(lane, from, destination)
        }
    }

    lane = @next_lane(at, destination)
    lanes.push(lane)
    at = lane.to
  }

  lanes
}

data Visit { node: Node, parent: Node?, distance: Int }

spec fn are_over_links(visits: [Visit], links: Graph) -> Bool {
  every visit in visits {
    if visit.parent is some(parent) { links.has_edge(parent, visit.node) }
  }
}

spec fn has_linked_parents(parents: [Node?], links: Graph) -> Bool {
  every node, above in parents {
    if above is some(parent) {
      node <= u32.max_value() and links.has_edge(parent, u32(node))
    }
  }
}

// Searches breadth first. `is_seen` is scratch space that's all false before and after, so that a
// search only costs as much as its own tree.
fn search(links: Graph, start: Node, edit is_seen: [Bool]) -> List<Visit> {
  claim are_over_links(result, links)

  var visits: List<Visit> = [Visit { node: start, parent: none, distance: 0 }], done = 0
  is_seen[start] = true
  while done < visits.size {
    visit = visits[done]
    done += 1
    for node in links.successors(visit.node) {
      if is_seen[node] { continue }
      is_seen[node] = true
      visits.push(Visit { node, parent: visit.node, distance: visit.distance + 1 })
    }
  }

  for visit in visits { is_seen[visit.node] = false }
  visits
}

// Searches from near the middle of `start`'s component, which keeps detours short. The exact middle
// would take a search from every node, so this takes the node that's closest to a few outliers.
fn search_from_middle(links: Graph, start: Node, edit is_seen: [Bool]) -> List<Visit> {
  claim are_over_links(result, links)

  var visits = search(links, start, edit is_seen), farthest = Map<Node, Int>()
  for _ in 0..root_search_rounds {
    var best = (Int.max_value(), start)
    for visit in search(links, visits[visits.size - 1].node, edit is_seen) {
      edit distance = farthest.get_or_insert(visit.node, 0)
      distance = max(distance, visit.distance)
      if (distance, visit.node) < best { best = (distance, visit.node) }
    }

    visits = search(links, best.1, edit is_seen)
  }

  visits
}

// Where the two leaps from a parent are equally long, its children leap past both. That makes leaps
// of 1, 3, 7, 15 and so on, like the digits of a skew binary number.
fn leap_from_child(places: [Place], parent: Node) -> Node {
  first = places[parent].leap
  second = places[first].leap
  is_even = places[parent].depth - places[first].depth == places[first].depth - places[second].depth
  if is_even { second } else { parent }
}

// Makes the trees that hang from these roots, given each node's parent. Other trees are left out.
fn Forest.grow(parents: [Node?], take roots: List<Node>) -> Forest {
  claim result.node_count() == parents.size
  claim every lane: Lane {
    if result.has_edge(lane) { parents[lane.lower()] == lane.upper() }
  }

  var children = List.filled(parents.size, List<Node>())
  for node, above in parents {
    if above is some(parent) { children[parent].push(Node(node)) }
  }

  roots.sort()
  var places = List.filled(parents.size, Place {}), preorder = List<Node>()
  var stack = roots.reversed()
  while stack.pop() is some(node) {
    number = u32(preorder.size)
    preorder.push(node)
    for child in reverse children[node] { stack.push(child) }

    var place = Place { root: node, leap: node, number, end: number + 1 }
    place.children = replace(edit children[node], [])
    if parents[node] is some(parent) {
      place.parent = parent
      place.root = places[parent].root
      place.depth = places[parent].depth + 1
      place.leap = leap_from_child(places, parent)
    }

    places[node] = place
  }

  for node in reverse preorder {
    parent = parents[node] else continue
    places[parent].end = max(places[parent].end, places[node].end)
  }

  Forest { places, preorder, roots }
}

// Makes a tree for each group of nodes that these two-way links connect.
pub fn Forest.spanning(node_count: Size, links: [Link]) -> Forest {
  claim result.node_count() == node_count
  claim every lane: Lane {
    if result.has_edge(lane) {
      links.has((lane.from, lane.to)) or links.has((lane.to, lane.from))
    }
  }

  edges = links.map(((a, b)) => (Int(a), Int(b))) + links.map(((a, b)) => (Int(b), Int(a)))
  both_ways = Graph.from_edges(node_count, edges) else {
    panic("a graph holds at most 2^30 nodes and links")
  }

  var parents = List<Node?>.filled(node_count, none), roots = List<Node>()
  var is_seen = List.filled(node_count, false), is_spanned = List.filled(node_count, false)
  for node in 0..node_count {
    invariant parents.size == node_count and has_linked_parents(parents, both_ways)

    if is_spanned[node] or both_ways.successors(node).is_empty() { continue }
    visits = search_from_middle(both_ways, Node(node), edit is_seen)
    roots.push(visits[0].node)
    for visit in visits {
      parents[visit.node] = visit.parent
      is_spanned[visit.node] = true
    }
  }

  Forest.grow(parents, roots)
}

// Takes the trees that hold any of these nodes, whole and as they're given, and no others.
pub fn Forest.holding(parents: [Node?], nodes: [Node]) -> Forest {
  var roots = List<Node>(), is_climbed = List.filled(parents.size, false)
  for node in nodes {
    var at = node
    while not is_climbed[at] {
      is_climbed[at] = true
      match parents[at] {
        some(parent) => at = parent
        none => roots.push(at)
      }
    }
  }

  Forest.grow(parents, roots)
}
