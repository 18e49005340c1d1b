// What the loops that add the lanes keep true.
part of escapes

spec fn are_reached(escapes: Escapes, reached: [Reached]) -> Bool {
  reached.size == escapes.forest.node_count() and every node: Node {
    if reached.get(node) is some(mark) {
      mark.hops == escapes.forest.distance(node, mark.destination)
        and (node == mark.destination or escapes.serves(node, mark.destination))
    }
  }
}

// Whether the lane, in this direction, is on the climb from `node` to where `top` is below it.
spec fn is_between(
  forest: Forest,
  lane: Lane,
  direction: Direction,
  node: Node,
  top: Node,
) -> Bool {
  forest.has_edge(lane)
    and lane.direction == direction
    and forest.is_below(node, lane.lower())
    and not forest.is_below(top, lane.lower())
}

spec fn is_shortcut(escapes: Escapes, direction: Direction, node: Node, top: Node) -> Bool {
  (top == node or escapes.forest.is_below(node, top)) and every lane: Lane {
    if is_between(escapes.forest, lane, direction, node, top) { escapes.lanes.has(lane) }
  }
}

spec fn are_shortcuts(escapes: Escapes, direction: Direction, shortcuts: [Node]) -> Bool {
  every node: Node {
    if shortcuts.get(node) is some(top) { is_shortcut(escapes, direction, node, top) }
  }
}

spec fn Shortcuts.are_for(self, escapes: Escapes) -> Bool {
  are_shortcuts(escapes, :up, @up) and are_shortcuts(escapes, :down, @down)
}

spec fn are_escape_points(
  network: Network,
  is_dangerous: [Bool],
  points: Map<Node, List<EscapePoint>>,
) -> Bool {
  every destination, its_points in points {
    every point in its_points {
      is_escape_point(network, is_dangerous, point.at, destination)
    }
  }
}

spec fn is_among(points: [EscapePoint], at: Node) -> Bool {
  any point in points { point.at == at }
}

// Whether the escape points among a route's first `hop_count` hops are all there.
spec fn has_points(
  points: Map<Node, List<EscapePoint>>,
  network: Network,
  route: Route,
  hop_count: Int,
) -> Bool {
  every hop in 1..min(hop_count, route.hops.size) {
    points.get(route.destination) is some(its_points)
      and network.channels.get(route.hops[hop]) is some(channel)
      and is_among(its_points, channel.from)
  }
}
