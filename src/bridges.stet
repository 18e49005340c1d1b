// Finds other links to take the place of marked ones, where those leave the trees in pieces.
import graph { UnionFind }
import ./forest { Forest }
import ./network { Link }

// The links that can be reached from the gaps' ends, nearest first. So where two searches meet, the
// link that closes the shortest way comes first.
fn nearest_first(node_count: Size, links: [Link], gaps: [Link]) -> List<Link> {
  edges = links.map(((a, b)) => (Int(a), Int(b)))
  both_ways = graph.Network.undirected(node_count, edges) else {
    panic("a graph holds at most 2^30 nodes and links")
  }

  ends = gaps.map(gap => Int(gap.0)) + gaps.map(gap => Int(gap.1))

  // allow(slow-guard): one pass over the ends costs less than the search.
  paths = both_ways.shortest_paths(ends, List.filled(links.size, u32(1)))
  links
    .filter(((a, _)) => paths.cost(a) is not none)
    .sorted_by(((a, b)) => distance(paths, a) + distance(paths, b))
}

fn distance(paths: graph.ShortestPaths, node: Int) -> Int {
  paths.cost(node) else panic("if one end of a link is reached, so is the other")
}

// By each node's number, whether the edge above it is on the path between the ends of a gap. It is
// if one end is below the node, and the other has a number outside its subtree.
fn crossed_edges(forest: Forest, gaps: [Link]) -> List<Bool> {
  var lowest = List.filled_by(forest.preorder.size, number => Int(number)), highest = copy lowest
  for (a, b) in gaps {
    if not forest.are_joined(a, b) { continue }
    (one, other) = (forest.number(a), forest.number(b))
    (first, last) = (min(one, other), max(one, other))
    highest[first] = max(highest[first], last)
    lowest[last] = min(lowest[last], first)
  }

  for number, node in reverse forest.preorder {
    above = forest.number(forest.parent(node) else continue)
    lowest[above] = min(lowest[above], lowest[number])
    highest[above] = max(highest[above], highest[number])
  }

  List.filled_by(forest.preorder.size, number => {
    lowest[number] < number or highest[number] > forest.last_number_below(forest.preorder[number])
  })
}

// Chooses which of the `allowed` links to add to those of them that are `kept`, so that the ends of
// each gap are connected wherever they can be. None could be left out. All links are two-way.
pub fn across(node_count: Size, gaps: [Link], kept: [Link], allowed: [Link]) -> List<Link> {
  claim every bridge in result { allowed.has(bridge) }

  // A search for each gap would take too long, so all that can be joined is joined at once, as in
  // Kruskal's algorithm, and what no gap needs is then dropped.
  var groups = UnionFind.new(), bridges = List<Link>()
  for (a, b) in kept { _ = groups.union(a, b) }
  for (a, b) in nearest_first(node_count, allowed, gaps) {
    if groups.union(a, b) { bridges.push((a, b)) }
  }

  forest = Forest.spanning(node_count, kept + bridges)
  is_crossed = crossed_edges(forest, gaps)
  bridges.filter(((a, b)) => is_crossed[max(forest.number(a), forest.number(b))])
}
