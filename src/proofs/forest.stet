// Why the numbering that's checked at run time makes `next_lane` follow the path in the tree.
part of forest

// The number that a node's child `i` should have, which follows the subtree of the child before.
spec fn first_number(places: [Place], node: Int, i: Int) -> Int {
  place = places.get(node) else return 0
  before = place.children.get(i - 1) else return place.number + 1
  Int(places.get(before)?.end else 0)
}

spec fn is_child(places: [Place], node: Int, i: Int) -> Bool {
  places.get(node) is some(place)
    and place.children.get(i) is some(below)
    and places.get(below) is some(child)
    and child.parent == node
    and child.number == first_number(places, node, i)
    and place.number < child.number < child.end
}

spec fn is_placed(places: [Place], preorder: [Node], node: Int) -> Bool {
  place = places.get(node) else return false
  if place.end == 0 { return place.parent is none and place.children.is_empty() }
  preorder.get(place.number) == node
    and place.number < place.end
    and places.get(place.root) is some(root)
    and root.parent is none
    and root.number <= place.number < root.end
    and (match place.parent {
      none => place.root == node
      some(above) => places.get(above) is some(parent)
        and parent.root == place.root
        and parent.number < place.number
        and place.end <= parent.end
        and place.depth == parent.depth + 1
    })
    and is_within(places, node, place.leap)
    and (every i in 0..place.children.size { is_child(places, node, i) })
    and first_number(places, node, place.children.size) == place.end
}

spec fn is_within(places: [Place], node: Int, top: Int) -> Bool {
  places.get(node) is some(place)
    and places.get(top) is some(above)
    and above.number <= place.number < above.end
}

spec fn separates(places: [Place], top: Int, a: Int, b: Int) -> Bool {
  is_within(places, a, top) != is_within(places, b, top)
}

// Which of a node's first `count` children has this number in its subtree.
spec fn find_child(places: [Place], node: Int, count: Int, number: Int) -> Int {
  claim if count >= 0
      and first_number(places, node, 0) <= number < first_number(places, node, count) {
    0 <= result < count
      and first_number(places, node, result) <= number < first_number(places, node, result + 1)
  }

  if count <= 1 or first_number(places, node, count - 1) <= number { return count - 1 }
  find_child(places, node, count - 1, number)
}

// A node's parent and its whole subtree are inside any other subtree that the node is in.
proof fn subtrees_nest(forest: Forest, node: Node, top: Node) {
  require is_within(forest.places, node, top), forest.places[node].end > 0
  decreases forest.places[node].number - forest.places[top].number
  claim forest.places[node].end <= forest.places[top].end
  claim node == top
    or (forest.places[node].parent is some(parent) and is_within(forest.places, parent, top))

  places = forest.places
  if node != top {
    i = find_child(places, top, places[top].children.size, places[node].number)
    child = places[top].children[i]
    subtrees_nest(forest, node, child)
  }
}

// Crossing an edge enters or leaves the subtree below it, and no other.
proof fn edge_separates(forest: Forest, lane: Lane) {
  require forest.has_edge(lane)
  claim forest.are_joined(lane.from, lane.to)
  claim is_within(forest.places, lane.lower(), lane.lower())
  claim every top: Int {
    separates(forest.places, top, lane.from, lane.to) == (top == lane.lower())
  }

  places = forest.places
  prove every top: Node {
    separates(places, top, lane.from, lane.to) == (top == lane.lower())
  } by {
    if is_within(places, lane.lower(), top) { subtrees_nest(forest, lane.lower(), top) }
    if is_within(places, lane.upper(), top) { subtrees_nest(forest, lane.upper(), top) }
  }
}

proof fn shortens_path(forest: Forest, first: Lane, destination: Node) {
  require forest.are_joined(first.from, destination), forest.has_edge(first)
  require forest.is_below(destination, first.lower()) == (first.direction is :down)
  claim forest.are_joined(first.to, destination)
  claim forest.distance(first.to, destination) == forest.distance(first.from, destination) - 1
  claim every lane: Lane {
    forest.is_on_path(lane, first.from, destination)
      == (lane == first or forest.is_on_path(lane, first.to, destination))
  }

  edge_separates(forest, first)
  count_differs_at(
    range_list(0, forest.places.size),
    first.lower(),
    top => separates(forest.places, top, first.from, destination),
    top => separates(forest.places, top, first.to, destination),
  )
}

// A path that climbs to `top`, or past it, takes one lane for each level on the way.
proof fn depths_measure_climb(forest: Forest, start: Node, top: Node, end: Node) {
  require forest.are_joined(start, end), forest.is_below(start, top)
  require end == top or not forest.is_below(end, top)
  decreases forest.places[start].number
  claim forest.are_joined(top, end)
  claim forest.distance(start, end)
    == forest.places[start].depth - forest.places[top].depth + forest.distance(top, end)

  subtrees_nest(forest, start, top)
  if start != top and forest.places[start].parent is some(parent) {
    shortens_path(forest, Lane { from: start, to: parent, direction: :up }, end)
    depths_measure_climb(forest, parent, top, end)
  }
}

proof fn distance_is_mutual(forest: Forest, a: Node, b: Node) {
  claim forest.distance(a, b) == forest.distance(b, a)
}

// What's above a node's ancestor is above the node too.
pub proof fn ancestors_chain(forest: Forest, node: Node, middle: Node) {
  require forest.is_below(node, middle)
  claim every top: Node {
    if forest.is_below(middle, top) { forest.is_below(node, top) }
  } by {
    if forest.is_below(middle, top) { subtrees_nest(forest, middle, top) }
  }
}

// Between two different nodes of a tree, there's always a next lane.
pub proof fn has_next_lane(forest: Forest, at: Node, destination: Node) {
  require forest.are_joined(at, destination), at != destination
  claim forest.next_lane(at, destination) returns _
}

// A node has one lane up, and no destination is below two of its children.
pub proof fn lanes_do_not_overlap(forest: Forest, a: Lane, b: Lane, destination: Node) {
  require forest.has_edge(a), forest.has_edge(b), a.from == b.from, a.direction == b.direction
  require forest.may_carry(a, destination), forest.may_carry(b, destination)
  claim a == b

  if a.direction is :down {
    if is_within(forest.places, a.to, b.to) { subtrees_nest(forest, a.to, b.to) }
    if is_within(forest.places, b.to, a.to) { subtrees_nest(forest, b.to, a.to) }
  }
}

// No path has as many lanes as there are nodes.
pub proof fn paths_are_short(forest: Forest, start: Node, end: Node) {
  require forest.are_joined(start, end)
  claim 0 <= forest.distance(start, end) < forest.node_count()
  claim if start == end { forest.distance(start, end) == 0 }

  // The root has both nodes below it, so it isn't counted.
  places = forest.places
  prove range_list(0, places.size)[places[start].root] == places[start].root
}
