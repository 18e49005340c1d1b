// Slow, plain versions of the rules, for the tests of several modules to compare the code with.
import ./network { Network, Node, Route }
import ./samples

// A plain version of the dependency graph: whether a route takes these two channels in a row.
pub fn waits_directly(network: Network, held: Int, wanted: Int) -> Bool {
  for route in network.routes {
    for i in 1..route.hops.size {
      if route.hops[i - 1] == held and route.hops[i] == wanted { return true }
    }
  }

  false
}

// Item [a][b] is whether a chain of one or more waits leads from channel a to channel b.
pub fn wait_chains(network: Network) -> List<List<Bool>> {
  size = network.channels.size
  var chains = List.filled_by(size, a => List.filled_by(size, b => waits_directly(network, a, b)))
  for via in 0..size {
    for a in 0..size {
      if not chains[a][via] { continue }
      for b in 0..size { chains[a][b] = chains[a][b] or chains[via][b] }
    }
  }

  chains
}

// The routes that have a wait from which a chain of waits leads back.
pub fn dangerous_routes(network: Network) -> List<Route> {
  chains = wait_chains(network)
  network.routes.filter(route => {
    any i in 1..route.hops.size { chains[route.hops[i]][route.hops[i - 1]] }
  })
}

// A node and all that are above it by the tree lines, up to its root.
fn ancestry(sample: Network, node: Node) -> List<Node> {
  var nodes: List<Node> = [node]
  while sample.parents[nodes[nodes.size - 1]] is some(parent) { nodes.push(parent) }
  nodes
}

fn subtree(sample: Network, top: Node) -> List<Node> {
  var nodes: List<Node> = [top]
  for node, parent in sample.parents {
    if parent == top { nodes.append(subtree(sample, Node(node))) }
  }

  nodes
}

// The plan for a file with tree lines, or its refusal.
pub fn plan_text(sample: Network) -> Text {
  names = sample.names
  var lanes = Set<(Node, Node)>(), used_roots = Set<Node>(), escape_lines = ""
  for route in dangerous_routes(sample) {
    stops = route.hops.map(hop => sample.channels[hop].from)
    escape_lines.add("escape {route.line} {names[stops[0]]} {names[route.destination]}\n")
    for at in stops[1..] {
      (up, down) = (ancestry(sample, at), ancestry(sample, route.destination))
      if up.last() != down.last() {
        return samples.stranded(route.line, names[at], names[down[0]])
      }

      used_roots.add(up[up.size - 1])
      for i, node in up {
        if not down.has(node) { lanes.add((node, up[i + 1])) }
      }

      for i, node in down {
        if not up.has(node) { lanes.add((down[i + 1], node)) }
      }
    }
  }

  order = used_roots.keys().sorted().flat_map(root => subtree(sample, root))
  var tree_lines = "", node_lines = "", lane_lines = ""
  for number, node in order {
    node_lines.add("node {names[node]} {number}\n")
    for first, child in order {
      if sample.parents[child] != node or not lanes.has((node, child)) { continue }
      last = first + subtree(sample, child).size - 1
      lane_lines.add("lane {names[node]} {names[child]} down {first} {last}\n")
    }

    parent = sample.parents[node] else continue
    tree_lines.add("tree {names[parent]} {names[node]}\n")
    if lanes.has((node, parent)) { lane_lines.add("lane {names[node]} {names[parent]} up\n") }
  }

  tree_lines + node_lines + lane_lines + escape_lines
}
