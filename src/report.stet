// Turns what was found into text for a person. It decides nothing.
import unicode { Align }
import ./dependencies { Dependencies, Wait }
import ./escapes
import ./forwarder { Load }
import ./ledger { Journeys }
import ./network { Network, Node }
import ./plan { Buffer, Plan }
import ./traffic { Ending, Outcome }

const brief_rows = 12

// Whether a long list is cut to its first few rows.
pub type Detail = brief | full

fn Detail.shown(self, count: Size) -> Size {
  match self {
    :brief => min(count, brief_rows)
    :full => count
  }
}

fn Detail.omission(self, count: Size, noun: Str, indent: Str) -> Text {
  left_out = count - @shown(count)
  if left_out == 0 { return "" }
  "{indent}... and {left_out.with_noun("more {noun}")} (--all lists them)\n"
}

fn aligned(rows: [List<Text>], alignments: [Align], indent: Str) -> Text {
  var text = ""
  for line in unicode.format_table(rows, alignments).lines() {
    text.add("{indent}{line.trim_end()}\n")
  }

  text
}

fn summary(network: Network) -> Text {
  nodes = network.names.size.with_noun("node")
  buffers = network.channels.size.with_noun("buffer")
  slots = network.slot_count().with_noun("slot")
  "Network: {nodes}, {buffers} with {slots}, {network.routes.size.with_noun("route")}\n"
}

fn wait_row(network: Network, wait: Wait, remark: Str = "") -> List<Text> {
  [
    network.channel_name(wait.held),
    "waits on",
    network.channel_name(wait.wanted),
    "(route on line {wait.line})",
    remark,
  ]
}

fn waits(network: Network, graph: Dependencies, detail: Detail) -> Text {
  count = graph.waits.size
  rows = graph.waits[..detail.shown(count)].map(wait => {
    wait_row(network, wait, if graph.is_on_cycle(wait) { "in a cycle" } else { "" })
  })

  "\nDependencies: {count.with_commas()}\n"
    + aligned(rows, [], "  ")
    + detail.omission(count, "wait", "  ")
}

fn cycles(network: Network, graph: Dependencies, detail: Detail) -> Text {
  tangles = graph.tangles()
  if tangles.is_empty() { return "\nDangerous cycles: none\n" }

  var text = "\nDangerous cycles: in {tangles.size.with_noun("group")} of buffers\n"
  for tangle in tangles[..detail.shown(tangles.size)] {
    length = tangle.cycle.size
    group = tangle.buffer_count.with_commas()
    text.add("  A cycle of {length.with_commas()}, among {group} that wait on each other:\n")
    rows = tangle.cycle[..detail.shown(length)].map(wait => wait_row(network, wait))
    text.add(aligned(rows, [], "    ") + detail.omission(length, "wait", "    "))
  }

  text + detail.omission(tangles.size, "group", "  ")
}

fn lanes(plan: Plan, detail: Detail) -> Text {
  count = plan.escapes.lanes.size
  if count == 0 { return "\nEscape lanes: none needed\n" }

  slots = count * Int(escapes.lane_capacity)
  share = (100.0 * F64(slots) / F64(plan.network.slot_count())).to_fixed(1)
  dangerous = plan.is_dangerous.count(is_dangerous => is_dangerous).with_commas()
  rows = plan.escapes.lanes[..detail.shown(count)].map(lane => {
    row: List<Text> = [plan.network.hop_name(lane.from, lane.to), lane.direction.name]
    row
  })

  "\nEscape lanes: {count.with_commas()}, "
    + "on {plan.escapes.forest.roots.size.with_noun("spanning tree")}, "
    + "for {dangerous} of {plan.network.routes.size.with_noun("route")}\n"
    + aligned(rows, [], "  ")
    + detail.omission(count, "lane", "  ")
    + "  Added space: {slots.with_noun("slot")} (+{share}%)\n"
}

fn path_text(network: Network, start: Node, stops: [Node], detail: Detail) -> Text {
  var names = stops.map(node => copy network.names[node])
  if detail.shown(names.size) < names.size {
    names.remove_range(brief_rows - 1, names.size - 1)
    names.insert(brief_rows - 1, "...")
  }

  "{network.names[start]} {names.join(" ")}"
}

fn detours(plan: Plan, detail: Detail) -> Text {
  network = plan.network
  found = plan.escapes.detours
  worst = found.worst else return "\nDetours: none\n"
  route = network.routes[worst.route]
  planned = route.hops.last_items(worst.hops_left).map(id => network.channels[id].to)
  escaped = plan.escapes.forest.path(worst.at, route.destination).map(lane => lane.to)

  "\nDetours: at {found.longer_count.with_commas()} of "
    + "{found.point_count.with_noun("point")} where a message can escape\n"
    + "  The worst adds {found.most_extra_hops.with_noun("hop")} to the route on line {route.line}:\n"
    + "    route   {path_text(network, worst.at, planned, detail)}\n"
    + "    escape  {path_text(network, worst.at, escaped, detail)}\n"
}

pub fn analysis(plan: Plan, detail: Detail) -> Text {
  summary(plan.network)
    + waits(plan.network, plan.graph, detail)
    + cycles(plan.network, plan.graph, detail)
}

pub const no_remedy: Str = "\nEscape lanes: turned off\n"

pub fn remedy(plan: Plan, detail: Detail) -> Text { lanes(plan, detail) + detours(plan, detail) }

fn buffer_name(plan: Plan, buffer: Buffer) -> Text {
  match buffer {
    :main(id) => plan.network.channel_name(id)
    :escape(lane) => "{plan.network.hop_name(lane.from, lane.to)} (escape)"
  }
}

fn detours_taken(journeys: Journeys) -> Text {
  if journeys.longer == 0 { return "" }
  mean = F64(journeys.extra_hops) / F64(journeys.longer)
  "extra hops: mean {mean.to_fixed(1)}, most {journeys.most_extra_hops.with_commas()}"
}

pub fn traffic_totals(plan: Plan, load: Load, outcome: Outcome, elapsed: Duration) -> Text {
  journeys = outcome.journeys
  rows: List<List<Text>> = [
    ["accepted", outcome.audit.accepted.with_commas()],
    ["delivered", outcome.audit.delivered.with_commas()],
    ["escaped", journeys.escaped.with_commas()],
    ["detoured", journeys.longer.with_commas(), detours_taken(journeys)],
    ["hops", journeys.hops.with_commas(), "in {elapsed.float_seconds().to_fixed(2)} s"],
  ]

  "\nTraffic: {load.messages_per_route.with_noun("message")} per route, "
    + "{plan.network.names.size.with_noun("node")} on {outcome.thread_count.with_noun("thread")}\n"
    + aligned(rows, [:left, :right], "  ")
}

pub fn buffer_use(plan: Plan, outcome: Outcome, detail: Detail) -> Text {
  var used =
    plan.buffers().filter(buffer => outcome.contents[plan.number(buffer)].usage.carried > 0)
  used.sort_by_int(buffer => -outcome.contents[plan.number(buffer)].usage.carried)

  var rows: List<List<Text>> = [["buffer", "capacity", "peak", "carried", "stalls"]]
  for buffer in used[..detail.shown(used.size)] {
    fifo = outcome.contents[plan.number(buffer)]
    rows.push([
      buffer_name(plan, buffer),
      Int(fifo.capacity).with_commas(),
      fifo.usage.peak.with_commas(),
      fifo.usage.carried.with_commas(),
      fifo.usage.stalls.with_commas(),
    ])
  }

  filled = outcome.contents.count(fifo => fifo.usage.peak == fifo.capacity)
  "\nBuffer use: {used.size.with_commas()} used, {filled.with_commas()} filled up\n"
    + aligned(rows, [:left, :right, :right, :right, :right], "  ")
    + detail.omission(used.size, "buffer", "  ")
}

fn gridlock(plan: Plan, outcome: Outcome, detail: Detail) -> Text {
  circle = outcome.gridlock
  rows = List.filled_by(detail.shown(circle.size), i => {
    wanted = circle[(i + 1) % circle.size]
    row: List<Text> = [buffer_name(plan, circle[i]), "waits on", buffer_name(plan, wanted)]
    row
  })

  "\nGRIDLOCK: {outcome.stuck_count().with_commas()} messages are stuck. These buffers are full:\n"
    + aligned(rows, [], "  ")
    + detail.omission(circle.size, "wait", "  ")
}

const all_delivered: Str = "\nEvery message reached its destination exactly once.\n"

const cycle_warning: Str =
  "The network still has a dangerous cycle, so another run without lanes may freeze.\n"

pub fn conclusion(plan: Plan, outcome: Outcome, ending: Ending, detail: Detail) -> Text {
  claim if ending is :drained { result == all_delivered }
  claim if ending is :lucky { result == all_delivered + cycle_warning }

  match ending {
    :drained => all_delivered
    :lucky => all_delivered + cycle_warning
    :frozen => gridlock(plan, outcome, detail)
    :faulty => "\nAUDIT FAILED: messages were lost, repeated, stuck or never sent. This is a bug.\n"
  }
}
