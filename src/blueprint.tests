import graph { UnionFind }
import ./network { Node, Route }
import ./plan { Message }
import ./report
import ./plain
import ./samples { plan_of }

// A node and all that are above it by the tree lines, up to its root.
fn ancestry(sample: Network, node: Node) -> List<Node> {
  var nodes: List<Node> = [node]
  while sample.parents[nodes[nodes.size - 1]] is some(parent) { nodes.push(parent) }
  nodes
}

fn subtree(sample: Network, top: Node) -> List<Node> {
  var nodes: List<Node> = [top]
  for node, parent in sample.parents {
    if parent == top { nodes.append(subtree(sample, Node(node))) }
  }

  nodes
}

// A plain version of the plan for a file with tree lines, or of its refusal.
fn model(sample: Network) -> Text {
  names = sample.names
  var lanes = Set<(Node, Node)>(), used_roots = Set<Node>(), escape_lines = ""
  for route in plain.dangerous_routes(sample) {
    stops = route.hops.map(hop => sample.channels[hop].from)
    escape_lines.add("escape {route.line} {names[stops[0]]} {names[route.destination]}\n")
    for at in stops[1..] {
      (up, down) = (ancestry(sample, at), ancestry(sample, route.destination))
      if up.last() != down.last() {
        return samples.stranded(route.line, names[at], names[down[0]])
      }

      used_roots.add(up[up.size - 1])
      for i, node in up {
        if not down.has(node) { lanes.add((node, up[i + 1])) }
      }

      for i, node in down {
        if not up.has(node) { lanes.add((down[i + 1], node)) }
      }
    }
  }

  order = used_roots.keys().sorted().flat_map(root => subtree(sample, root))
  var tree_lines = "", node_lines = "", lane_lines = ""
  for number, node in order {
    node_lines.add("node {names[node]} {number}\n")
    for first, child in order {
      if sample.parents[child] != node or not lanes.has((node, child)) { continue }
      last = first + subtree(sample, child).size - 1
      lane_lines.add("lane {names[node]} {names[child]} down {first} {last}\n")
    }

    parent = sample.parents[node] else continue
    tree_lines.add("tree {names[parent]} {names[node]}\n")
    if lanes.has((node, parent)) { lane_lines.add("lane {names[node]} {names[parent]} up\n") }
  }

  tree_lines + node_lines + lane_lines + escape_lines
}

test "any trees give the plan, or the refusal, of a plain version" (seed: u32) {
  sample = network.parse(samples.random_file_with_trees(seed, 12, cut_chance: 0.15))
  expect (text(Plan(sample)) catch e { e.message }) == model(sample)
}

test "the drawn trees are often refused, and often accepted with lanes" {
  outcomes = List.filled_by(100, seed => {
    model(network.parse(samples.random_file_with_trees(u32(seed), 8, cut_chance: 0.15)))
  })

  expect outcomes.count(outcome => outcome.starts_with("line")) >= 20
  expect outcomes.count(outcome => outcome.starts_with("tree")) >= 20
}

fn has_mark(file: Str, a: Str, b: Str) -> Bool {
  file.contains("nolane {a} {b}\n") or file.contains("nolane {b} {a}\n")
}

// The line of the first dangerous route with a forwarder that can't reach its destination at all
// without a marked link.
fn first_cut_off(file: Str) -> Int? {
  sample = network.parse(file)
  var groups = UnionFind.new()
  for link in sample.channels {
    if has_mark(file, sample.names[link.from], sample.names[link.to]) { continue }
    _ = groups.union(link.from, link.to)
  }

  for route in plain.dangerous_routes(sample) {
    for hop in route.hops[1..] {
      if groups.find(sample.channels[hop].from) != groups.find(route.destination) {
        return route.line
      }
    }
  }

  none
}

test "a plan keeps off every mark, and is only refused if no plan could" (seed: u32) {
  file = samples.random_file_with_marks(seed, 12, cut_chance: 0.1)
  plan = plan_of(file) catch e {
    expect first_cut_off(file) is some(line) and e.message.starts_with("line {line}: ")
    return
  }

  expect first_cut_off(file) is none
  for line in text(plan).lines() {
    if line.split(' ').list() is ["tree" | "lane", a, b, ..] { expect not has_mark(file, a, b) }
  }

  // The rest is as if the same trees had been given, with no marks.
  unmarked = file.replace("nolane", "#")
  tree_lines = text(plan).lines().filter(line => line.starts_with("tree "))
  expect text(plan) == model(network.parse(unmarked + tree_lines.join("\n")))
  expect report.analysis(plan, :full) == report.analysis(plan_of(unmarked), :full)
}

test "the drawn marks are often refused, and often need a way round" {
  files = List.filled_by(100, seed => samples.random_file_with_marks(u32(seed), 8, cut_chance: 0.1))
  accepted = files.filter(file => first_cut_off(file) is none)
  expect files.size - accepted.size >= 10
  expect accepted.count(file => text(plan_of(file)).contains("lane spare")) >= 10
}

// The nodes that a message visits after it escapes, by the printed lines alone.
fn follow(printed: Str, start: Str, destination: Str) -> List<Text> {
  rows = printed.lines().map(line => line.split(' ').list())
  numbered = rows.first_where(row => row[0] == "node" and row[1] == destination)
  number = numbered?.get(2)?.to_int() else panic("the destination has a number")
  var stops = List<Text>(), at: Text = start
  while at != destination {
    lane = rows.first_where(row => match row {
      ["lane", from, _, "up"] => from == at
      ["lane", from, _, "down", first, last] => from == at
        and first.to_int() is some(low)
        and last.to_int() is some(high)
        and low <= number <= high
      else => false
    }) else panic("a lane fits")

    at = lane[2]
    expect not stops.has(at)
    stops.push(at)
  }

  stops
}

// The same by the rule that `run` follows, or none if it offers no lane after this many hops.
fn escape_in_run(plan: Plan, route: Size, hops: Size) -> List<Text>? {
  var held = plan.entry(route), stops = List<Text>()
  for done in 1..hops { held = :main(plan.network.routes[route].hops[done]) }
  while plan.step(held, Message { route, serial: 0, hops: hops + stops.size })
      is :forward(next, escape) {
    held = if held is :main(_) { try escape } else { next }
    stops.push(plan.network.names[plan.channel(held).to])
  }

  stops
}

test "the printed plan alone leads each message by the lanes that run would use" (seed: u32) {
  plan = plan_of(
    each(
      samples.random_file(seed, 12),
      samples.random_file_with_trees(seed, 12),
      samples.random_file_with_marks(seed, 12),
    )
  )
  printed = text(plan)
  for id, route in plan.network.routes {
    may_escape = printed.contains("\nescape {route.line} ")
    destination = plan.network.names[route.destination]
    for hops in 1..route.hops.size {
      at = plan.network.names[plan.network.channels[route.hops[hops]].from]
      by_plan: List<Text>? = if may_escape { follow(printed, at, destination) } else { none }
      expect by_plan == escape_in_run(plan, id, hops)
    }
  }
}

fn full_report(plan: Plan) -> Text { report.analysis(plan, :full) + report.remedy(plan, :full) }

test "adding the printed tree lines changes neither the report nor the plan" (seed: u32) {
  // The second network lies apart from the first, so there are often several trees.
  file = each(samples.random_file(seed, 16), samples.random_file_with_marks(seed, 16))
    + samples.random_file(seed / 2, 6).replace(" n", " m")
  before = plan_of(file)
  tree_lines = text(before).lines().filter(line => line.starts_with("tree "))
  after = plan_of(file + tree_lines.join("\n"))
  expect full_report(after) == full_report(before)
  expect text(after) == text(before)
}
