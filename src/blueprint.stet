// The plan in a form that engineers can take away and build: the trees, the nodes' numbers, each
// node's lanes, and the routes that may escape. Programs read it too, so nothing is shortened.
import ./escapes { Escapes }
import ./forest { Forest, Lane }
import ./network { Network, Node }
import ./plan { Buffer, Message, Plan }

// A lane, with the numbers of the node that it leads to and of all that's below that node.
data Entry { lane: Lane, first: Int, last: Int }

spec fn Entry.fits(self, at: Node, number: Int) -> Bool {
  @lane.from == at and (@lane.direction is :up or @first <= number <= @last)
}

// How the table is read: a message takes its node's first lane that fits its destination's number.
spec fn look_up(entries: [Entry], at: Node, number: Int) -> Lane? {
  entries.first_where(entry => entry.fits(at, number))?.lane
}

// An up lane fits any destination, so it comes after its node's down lanes.
fn lane_table(escapes: Escapes) -> List<Entry> {
  claim result.size == escapes.lanes.size
  claim every lane in escapes.lanes {
    any entry in result { entry.lane == lane }
  }

  claim every entry in result {
    escapes.lanes.has(entry.lane)
      and entry.first == escapes.forest.number(entry.lane.to)
      and entry.last == escapes.forest.last_number_below(entry.lane.to)
  }

  claim every later, entry in result {
    every earlier in result[..later] {
      if earlier.lane.from == entry.lane.from and earlier.lane.direction is :up {
        entry.lane.direction is :up
      }
    }
  }

  forest = escapes.forest
  var entries = escapes.lanes.map(lane => Entry {
    lane,
    first: forest.number(lane.to),
    last: forest.last_number_below(lane.to),
  })

  entries.sort_by(entry => {
    (forest.number(entry.lane.from), entry.lane.direction is :up, entry.first)
  })

  entries
}

// Wherever a run offers a message a lane, whether to escape or to go on, the table gives that lane.
pub proof fn table_agrees_with_run(plan: Plan, held: Buffer, message: Message) {
  require plan.may_hold(held, message.route, message.hops)

  spec at = plan.channel(held).to
  spec destination = plan.network.routes[message.route].destination
  claim every lane: Lane {
    if plan.step(held, message).offers(:escape(lane)) {
      look_up(lane_table(plan.escapes), at, plan.escapes.forest.number(destination)) == lane
    }
  }

  if at != destination and (held is :escape(_) or plan.is_dangerous[message.route]) {
    table_gives_next_lane(plan.escapes, at, destination)
  }
}

proof fn table_gives_next_lane(escapes: Escapes, at: Node, destination: Node) {
  require escapes.serves(at, destination), at != destination
  claim look_up(lane_table(escapes), at, escapes.forest.number(destination))
    == escapes.forest.next_lane(at, destination)

  trees = escapes.forest
  next = trees.next_lane(at, destination)
  entries = lane_table(escapes)
  number = trees.number(destination)
  prove escapes.lanes.has(next)
  prove any entry in entries { entry.lane == next and entry.fits(at, number) }

  // The first entry that fits goes the same way as `next`, since down lanes come first.
  if look_up(entries, at, number) is some(found) {
    prove trees.has_edge(found) and trees.may_carry(found, destination)
    forest.lanes_do_not_overlap(trees, found, next, destination)
  }
}

fn lane_line(network: Network, entry: Entry) -> Text {
  ends = "{network.names[entry.lane.from]} {network.names[entry.lane.to]}"
  match entry.lane.direction {
    :down => "lane {ends} down {entry.first} {entry.last}\n"
    :up => "lane {ends} up\n"
  }
}

pub fn text(plan: Plan) -> Text {
  network = plan.network
  forest = plan.escapes.forest
  var lines = ""
  for node in forest.preorder {
    parent = forest.parent(node) else continue
    lines.add("tree {network.names[parent]} {network.names[node]}\n")
  }

  for node in forest.preorder {
    lines.add("node {network.names[node]} {forest.number(node)}\n")
  }

  for entry in lane_table(plan.escapes) { lines.add(lane_line(network, entry)) }
  for id, route in network.routes {
    if not plan.is_dangerous[id] { continue }
    source = network.channels[route.hops[0]].from
    lines.add("escape {route.line} {network.names[source]} {network.names[route.destination]}\n")
  }

  lines
}
