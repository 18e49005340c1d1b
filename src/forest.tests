test "a path climbs only as far as it has to" {
  forest = Forest.spanning(5, [(0, 1), (1, 2), (2, 3), (3, 4)])
  expect forest.roots == [2]
  expect forest.path(0, 1) == [Lane { from: 0, to: 1, direction: :up }]
  expect forest.path(1, 4).map(lane => lane.direction) == [:up, :down, :down]
}

test "a mesh is rooted in its middle" {
  side = each(3, 5, 9)
  var links = List<Link>()
  for node in 0..side * side {
    if node % side > 0 { links.push((Node(node - 1), Node(node))) }
    if node >= side { links.push((Node(node - side), Node(node))) }
  }

  expect Forest.spanning(side * side, links).roots == [Node(side * side / 2)]
}

test "separate groups get a tree each, and a node with no link gets none" {
  expect Forest.spanning(6, [(0, 1), (3, 4), (5, 4)]).roots == [0, 4]
  expect Forest.spanning(3, []).roots.is_empty()
}

test "roots and children are numbered in ascending order, whatever the order of the links" {
  forest = Forest.spanning(7, [(6, 5), (6, 0), (6, 4), (2, 3), (2, 1)])
  expect forest.roots == [2, 6]
  expect forest.preorder == [2, 1, 3, 6, 0, 4, 5]
}

type FewNodes = Int where 0 <= it < 9

test "connected nodes have a path over the links, up and then down" (
  pairs: List<(FewNodes, FewNodes)>,
) {
  links = pairs.filter(((a, b)) => a != b).map(((a, b)) => (Node(a), Node(b)))
  forest = Forest.spanning(9, links)
  var groups = graph.UnionFind.new()
  for (a, b) in links { _ = groups.union(a, b) }

  for from in 0..9 {
    for to in 0..9 {
      if groups.find(from) != groups.find(to) { continue }
      var stops: List<Node> = [Node(from)], has_descended = false
      for lane in forest.path(Node(from), Node(to)) {
        (a, b) = (lane.from, lane.to)
        expect stops.last() == a and not stops.has(b)
        expect links.has((a, b)) or links.has((b, a))
        expect not (has_descended and lane.direction is :up)
        has_descended = lane.direction is :down
        stops.push(b)
      }

      expect stops.last() == Node(to)
    }
  }
}
