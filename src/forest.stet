// Spanning trees, and the up-then-down routing that escape lanes follow. A message climbs until its
// destination is below it, and then only descends, so lanes can't wait on each other in a circle.
import graph { Graph }
import ./network { Node }

// Four rounds are enough to find the corners of a mesh, and so its middle.
const root_search_rounds = 4

pub type Direction = up | down
pub data Lane { from: Node, to: Node, direction: Direction }

// Nodes are numbered in preorder, so that a node's subtree has the numbers `number..end`. This
// takes the place of a routing table for each pair of nodes.
data Place { parent: Node? = none, children: List<Node> = [], number: u32 = 0, end: u32 = 0 }

pub type Forest { places: List<Place>, pub readonly roots: List<Node> }
  where every node in 0..places.size { is_in_preorder(places, places[node]) }

fn is_in_preorder(places: [Place], place: Place) -> Bool {
  if place.parent is some(parent) {
    if parent >= places.size or places[parent].number >= place.number { return false }
  }

  place.children.all(child => child < places.size and places[child].number > place.number)
}

pub fn Forest.is_below(self, node: Node, top: Node) -> Bool {
  node < @places.size
    and top < @places.size
    and @places[top].number <= @places[node].number < @places[top].end
}

// Whether a message for this destination could be in this lane.
pub spec fn Forest.may_carry(self, lane: Lane, destination: Node) -> Bool {
  lane.direction is :up or @is_below(destination, lane.to)
}

// A lane only ever waits on one of lower rank. Ranks fall on the way up, and again on the way down.
pub spec fn Forest.rank(self, lane: Lane) -> Int {
  claim result <= u32.max_value()

  if lane.to >= @places.size { return 0 }
  number = Int(@places[lane.to].number)
  if lane.direction is :up { number } else { -1 - number }
}

// The first lane on the path between two different nodes of one tree.
pub fn Forest.next_lane(self, at: Node, destination: Node) -> Lane {
  claim result.from == at and @may_carry(result, destination)
  claim every held: Lane {
    if held.to == at and @may_carry(held, destination) { @rank(result) < @rank(held) }
  }

  place = @places[at]
  if not @is_below(destination, at) {
    parent = place.parent else panic("both nodes are in one tree")
    return Lane { from: at, to: parent, direction: :up }
  }

  number = @places[destination].number
  child = place.children[place.children.partition_point(each => @places[each].end <= number)]
  if not @is_below(destination, child) { panic("a node's children divide up its subtree") }
  Lane { from: at, to: child, direction: :down }
}

pub fn Forest.path(self, from: Node, destination: Node) -> List<Lane> {
  var lanes = List<Lane>(), at = from
  while at != destination {
    lane = @next_lane(at, destination)
    lanes.push(lane)
    at = lane.to
  }

  lanes
}

data Visit { node: Node, parent: Node?, distance: Int }

// Searches breadth first. `is_seen` is scratch space that's all false before and after, so that a
// search only costs as much as its own tree.
fn search(links: Graph, start: Node, edit is_seen: [Bool]) -> List<Visit> {
  var visits: List<Visit> = [Visit { node: start, parent: none, distance: 0 }], done = 0
  is_seen[start] = true
  while done < visits.size {
    visit = visits[done]
    done += 1
    for node in links.successors(visit.node) {
      if is_seen[node] { continue }
      is_seen[node] = true
      visits.push(Visit { node, parent: visit.node, distance: visit.distance + 1 })
    }
  }

  for visit in visits { is_seen[visit.node] = false }
  visits
}

// Searches from near the middle of `start`'s component, which keeps detours short. The exact middle
// would take a search from every node, so this takes the node that's closest to a few outliers.
fn search_from_middle(links: Graph, start: Node, edit is_seen: [Bool]) -> List<Visit> {
  var visits = search(links, start, edit is_seen), farthest = Map<Node, Int>()
  for _ in 0..root_search_rounds {
    var best = (Int.max_value(), start)
    for visit in search(links, visits[visits.size - 1].node, edit is_seen) {
      edit distance = farthest.get_or_insert(visit.node, 0)
      distance = max(distance, visit.distance)
      if (distance, visit.node) < best { best = (distance, visit.node) }
    }

    visits = search(links, best.1, edit is_seen)
  }

  visits
}

// Adds the tree that a search found, numbered from `first_number`, and returns the next number.
fn plant(edit places: [Place], visits: [Visit], first_number: u32) -> u32 {
  for visit in visits {
    places[visit.node].parent = visit.parent
    if visit.parent is some(parent) { places[parent].children.push(visit.node) }
  }

  var next_number = first_number, stack: List<Node> = [visits[0].node]
  while stack.pop() is some(node) {
    places[node].number = next_number
    next_number += 1
    places[node].end = next_number
    for child in reverse places[node].children { stack.push(child) }
  }

  for visit in reverse visits {
    parent = visit.parent else continue
    places[parent].end = max(places[parent].end, places[visit.node].end)
  }

  next_number
}

// Makes a tree for each group of nodes that these two-way links connect.
pub fn Forest.spanning(node_count: Size, links: [(Int, Int)]) -> Forest {
  both_ways = Graph.from_edges(node_count, links + links.map(((a, b)) => (b, a))) else {
    panic("a graph holds at most 2^30 nodes and links")
  }

  var places = List.filled(node_count, Place {}), is_seen = List.filled(node_count, false)
  var roots = List<Node>(), next_number: u32 = 0
  for node in 0..node_count {
    is_planted = places[node].end > 0
    if is_planted or both_ways.successors(node).is_empty() { continue }
    visits = search_from_middle(both_ways, Node(node), edit is_seen)
    roots.push(visits[0].node)
    next_number = plant(edit places, visits, next_number)
  }

  Forest { places, roots }
}
