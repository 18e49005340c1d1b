// The plan in a form that engineers can take away and build: the trees, the nodes' numbers, each
// node's lanes, and the routes that may escape. Programs read it too, so nothing is shortened.
import ./escapes { Escapes }
import ./forest { Lane }
import ./network { Network }
import ./plan { Plan }

// A lane, with the numbers of the node that it leads to and of all that's below that node.
data Entry { lane: Lane, first: Int, last: Int }

// A message takes the first of its node's lanes that fits, and an up lane fits any destination. So
// that comes after the node's down lanes.
fn lane_table(escapes: Escapes) -> List<Entry> {
  forest = escapes.forest
  var entries = escapes.lanes.map(lane => Entry {
    lane,
    first: forest.number(lane.to),
    last: forest.last_number_below(lane.to),
  })

  entries.sort_by(entry => {
    (forest.number(entry.lane.from), entry.lane.direction is :up, entry.first)
  })

  entries
}

fn lane_line(network: Network, entry: Entry) -> Text {
  ends = "{network.names[entry.lane.from]} {network.names[entry.lane.to]}"
  match entry.lane.direction {
    :down => "lane {ends} down {entry.first} {entry.last}\n"
    :up => "lane {ends} up\n"
  }
}

pub fn text(plan: Plan) -> Text {
  network = plan.network
  forest = plan.escapes.forest
  var lines = ""
  for node in forest.preorder {
    parent = forest.parent(node) else continue
    lines.add("tree {network.names[parent]} {network.names[node]}\n")
  }

  for node in forest.preorder {
    lines.add("node {network.names[node]} {forest.number(node)}\n")
  }

  for entry in lane_table(plan.escapes) { lines.add(lane_line(network, entry)) }
  for id, route in network.routes {
    if not plan.is_dangerous[id] { continue }
    source = network.channels[route.hops[0]].from
    lines.add("escape {route.line} {network.names[source]} {network.names[route.destination]}\n")
  }

  lines
}
