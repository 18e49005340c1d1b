// Turns what was found into text for a person. It decides nothing.
import unicode { Align }
import ./dependencies { Dependencies, Wait }
import ./network { Network }

const brief_rows = 12

// Whether a long list is cut to its first few rows.
pub type Detail = brief | full

fn Detail.shown(self, count: Size) -> Size {
  match self {
    :brief => min(count, brief_rows)
    :full => count
  }
}

fn Detail.omission(self, count: Size, noun: Str, indent: Str) -> Text {
  left_out = count - @shown(count)
  if left_out == 0 { return "" }
  "{indent}... and {left_out.with_noun("more {noun}")} (--all lists them)\n"
}

fn aligned(rows: [List<Text>], alignments: [Align], indent: Str) -> Text {
  var text = ""
  for line in unicode.format_table(rows, alignments).lines() {
    text.add("{indent}{line.trim_end()}\n")
  }

  text
}

pub fn summary(network: Network) -> Text {
  nodes = network.names.size.with_noun("node")
  buffers = network.channels.size.with_noun("buffer")
  slots = network.slot_count().with_noun("slot")
  "Network: {nodes}, {buffers} with {slots}, {network.routes.size.with_noun("route")}\n"
}

fn wait_row(network: Network, wait: Wait, remark: Str = "") -> List<Text> {
  [
    network.channel_name(wait.held),
    "waits on",
    network.channel_name(wait.wanted),
    "(route on line {wait.line})",
    remark,
  ]
}

pub fn waits(network: Network, graph: Dependencies, detail: Detail) -> Text {
  count = graph.waits.size
  rows = graph.waits[..detail.shown(count)].map(wait => {
    wait_row(network, wait, if graph.is_on_cycle(wait) { "in a cycle" } else { "" })
  })

  "\nDependencies: {count.with_commas()}\n"
    + aligned(rows, [], "  ")
    + detail.omission(count, "wait", "  ")
}

pub fn cycles(network: Network, graph: Dependencies, detail: Detail) -> Text {
  tangles = graph.tangles()
  if tangles.is_empty() { return "\nDangerous cycles: none\n" }

  var text = "\nDangerous cycles: in {tangles.size.with_noun("group")} of buffers\n"
  for tangle in tangles[..detail.shown(tangles.size)] {
    length = tangle.cycle.size
    group = tangle.buffer_count.with_commas()
    text.add("  A cycle of {length.with_commas()}, among {group} that wait on each other:\n")
    rows = tangle.cycle[..detail.shown(length)].map(wait => wait_row(network, wait))
    text.add(aligned(rows, [], "    ") + detail.omission(length, "wait", "    "))
  }

  text + detail.omission(tangles.size, "group", "  ")
}
