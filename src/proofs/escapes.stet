// What the loops that add the lanes keep true.
part of escapes

spec fn are_reached(escapes: Escapes, reached: [Reached]) -> Bool {
  reached.size == escapes.forest.node_count() and every node: Node {
    if reached.get(node) is some(mark) {
      mark.hops == escapes.forest.distance(node, mark.destination)
        and (node == mark.destination or escapes.serves(node, mark.destination))
    }
  }
}

// Whether the path from `node` to the destination is a part of the one from `start`.
spec fn is_inside_path(forest: Forest, node: Node, start: Node, destination: Node) -> Bool {
  forest.are_joined(node, destination) and every lane: Lane {
    if forest.is_on_path(lane, node, destination) { forest.is_on_path(lane, start, destination) }
  }
}

spec fn are_escape_points(
  network: Network,
  is_dangerous: [Bool],
  points: Map<Node, List<EscapePoint>>,
) -> Bool {
  every destination, its_points in points {
    every point in its_points {
      is_escape_point(network, is_dangerous, point.at, destination)
    }
  }
}

spec fn is_among(points: [EscapePoint], at: Node) -> Bool {
  any point in points { point.at == at }
}

// Whether the escape points among a route's first `hop_count` hops are all there.
spec fn has_points(
  points: Map<Node, List<EscapePoint>>,
  network: Network,
  route: Route,
  hop_count: Int,
) -> Bool {
  every hop in 1..min(hop_count, route.hops.size) {
    points.get(route.destination) is some(its_points)
      and network.channels.get(route.hops[hop]) is some(channel)
      and is_among(its_points, channel.from)
  }
}
