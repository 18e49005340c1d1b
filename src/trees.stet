// Chooses the trees that escape lanes follow, and refuses a dangerous route that they can't serve.
//
// Unless the file gives its own, the trees span only the unmarked links over which dangerous routes
// are forwarded, and any that are needed to get round the marked ones. That keeps the lanes few.
import ./bridges
import ./forest { Forest, Lane }
import ./network { Channel, ChannelId, Link, Network, Node, Route, invalid }

// Whether the trees are over this network's nodes, and each edge lies on one of its links.
spec fn follows_links(forest: Forest, network: Network) -> Bool {
  forest.node_count() == network.names.size and every lane: Lane {
    if forest.has_edge(lane) { network.are_linked(lane.from, lane.to) }
  }
}

// Whether each edge is a tree line with the same parent and child, if the file has any such lines.
pub spec fn keeps_to_tree_lines(forest: Forest, network: Network) -> Bool {
  network.parents.all(parent => parent is none) or every lane: Lane {
    if forest.has_edge(lane) {
      network.parents.get(lane.lower()) == some(some(lane.upper()))
    }
  }
}

// Whether no edge lies on a marked link, even one that gets no lane.
pub spec fn keeps_off_marks(forest: Forest, network: Network) -> Bool {
  every lane: Lane {
    if forest.has_edge(lane) { network.allows_lanes(lane.from, lane.to) }
  }
}

// Visits the hops at whose start a message can escape, in the order of the file. Those are all of a
// dangerous route's hops but the first.
fn for_each_dangerous_hop<E>(
  network: Network,
  is_dangerous: [Bool],
  visit: fn(Route, ChannelId) fails E,
) {
  for id, route in network.routes {
    if not is_dangerous[id] { continue }
    for hop in route.hops[1..] { visit(route, hop) }
  }
}

// Refuses the route if a message that escaped at the hop's start couldn't reach its destination.
fn refuse_if_stranded(network: Network, forest: Forest, route: Route, hop: ChannelId) {
  at = network.channels[hop].from
  if forest.are_joined(at, route.destination) { return }
  fail invalid(
    route.line,
    "{network.names[at]} forwards this dangerous route, "
      + "but isn't in the same tree as its destination, {network.names[route.destination]}",
  )
}

// Refuses the route if the hop is over a marked link whose ends no tree could join.
fn refuse_if_no_way_round(network: Network, forest: Forest, route: Route, hop: ChannelId) {
  Channel { from, to, .. } = network.channels[hop]
  if forest.are_joined(from, to) or not network.is_marked(from, to) { return }
  fail invalid(
    route.line,
    "this dangerous route is forwarded over the marked link {network.channel_name(hop)}, "
      + "and no unmarked links lead round it",
  )
}

// The links over which dangerous routes are forwarded.
fn dangerous_links(network: Network, is_dangerous: [Bool]) -> List<Link> {
  claim every (from, to) in result { network.are_linked(from, to) }

  var is_used = List.filled(network.channels.size, false), links = List<Link>()
  for_each_dangerous_hop(network, is_dangerous, (_, hop) => { is_used[hop] = true })
  for id, channel in network.channels {
    if is_used[id] { links.push((channel.from, channel.to)) }
  }

  links
}

fn unmarked(network: Network, links: [Link]) -> List<Link> {
  claim every (a, b) in result { links.has((a, b)) and network.allows_lanes(a, b) }

  links.filter(((a, b)) => not network.is_marked(a, b))
}

fn own_trees(network: Network, is_dangerous: [Bool]) -> Forest {
  claim if network.marks.is_empty() or not is_dangerous.has(true) { succeeds }
  claim if succeeds {
    follows_links(result, network) and keeps_off_marks(result, network)
  }

  node_count = network.names.size
  used = dangerous_links(network, is_dangerous)
  kept = unmarked(network, used)
  pieces = Forest.spanning(node_count, kept)
  gaps = used.filter(((a, b)) => not pieces.are_joined(a, b))
  if gaps.is_empty() { return pieces }

  // Messages have to escape across these marked links too, so the trees go round them.
  links = network.channels.map(channel => (channel.from, channel.to))
  added = bridges.across(node_count, gaps, kept, unmarked(network, links))
  forest = Forest.spanning(node_count, kept + added)
  for_each_dangerous_hop(network, is_dangerous, (route, hop) => {
    refuse_if_no_way_round(network, forest, route, hop)
  })

  forest
}

// The trees that will have lanes: those of the file if it has any, and otherwise the tool's own.
pub fn choose(network: Network, is_dangerous: [Bool]) -> Forest {
  claim if not is_dangerous.has(true) { succeeds }
  claim if not network.has_trees() and network.marks.is_empty() { succeeds }
  claim if succeeds {
    follows_links(result, network) and keeps_off_marks(result, network)
  }

  claim if succeeds { keeps_to_tree_lines(result, network) }

  if not network.has_trees() { return own_trees(network, is_dangerous) }

  // Every lane leads toward a dangerous route's destination, and each of those needs a lane.
  var destinations = List<Node>()
  for id, route in network.routes {
    if is_dangerous[id] { destinations.push(route.destination) }
  }

  forest = Forest.holding(network.parents, destinations)
  for_each_dangerous_hop(network, is_dangerous, (route, hop) => {
    refuse_if_stranded(network, forest, route, hop)
  })

  forest
}
