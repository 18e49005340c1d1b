import server/scenarios { CommandResult, run_command, write_file }
import ./main { with_tool }
import ./plan { Message }
import ./plain
import ./report
import ./samples { plan_of, triangle_links }

test "plan prints the tool's own tree, and exits with 0 though there's a cycle" with scenarios {
  with_tool(() => {
    stdout = """
      tree a b
      tree a c
      node a 0
      node b 1
      node c 2
      lane a b down 1 1
      lane a c down 2 2
      lane b a up
      lane c a up
      escape 4 a c
      escape 5 b a
      escape 6 c b

      """
    expect run_command("plan -", input: samples.triangle) == CommandResult { stdout }
  })
}

test "plan covers the whole of a tree that has a lane, and no other" with scenarios {
  with_tool(() => {
    file = """
      link in a
      link a b
      link b c
      link c a
      link hub c
      link hub b
      link hub a
      link c out
      link x y
      tree x y
      tree c out
      tree hub c
      tree hub a   # no route takes the hub's links
      tree hub b
      tree a in
      route in a b c
      route x y
      route b c a
      route c a b
      route b a in

      """
    stdout = """
      tree hub a
      tree a in
      tree hub b
      tree hub c
      tree c out
      node hub 0
      node a 1
      node in 2
      node b 3
      node c 4
      node out 5
      lane hub a down 1 2
      lane hub b down 3 3
      lane hub c down 4 5
      lane a hub up
      lane b hub up
      lane c hub up
      escape 16 in c
      escape 18 b a
      escape 19 c b

      """
    write_file("hub.net", file)
    expect run_command("plan hub.net") == CommandResult { stdout }
  })
}

test "plan numbers on from tree to tree, in the order of the link lines" with scenarios {
  with_tool(() => {
    input = "link p q\nlink q r\nlink r p\n{samples.triangle}"
      + "route p q r\nroute q r p\nroute r p q\ntree b c\ntree a b\ntree r q\ntree r p\n"
    stdout = """
      tree r p
      tree r q
      tree a b
      tree b c
      node r 0
      node p 1
      node q 2
      node a 3
      node b 4
      node c 5
      lane r p down 1 1
      lane r q down 2 2
      lane p r up
      lane q r up
      lane a b down 4 5
      lane b c down 5 5
      lane b a up
      lane c b up
      escape 7 a c
      escape 8 b a
      escape 9 c b
      escape 10 p r
      escape 11 q p
      escape 12 r q

      """
    expect run_command("--all plan -", input: input) == CommandResult { stdout }
    expect run_command("plan -", input: input) == CommandResult { stdout }
  })
}

test "plan prints nothing if there are no lanes" with scenarios {
  with_tool(() => {
    input = "{triangle_links}tree c a\nroute a b c\nroute b c a\n"
    expect run_command("plan -", input: input) == CommandResult {}
    expect run_command("plan chain") == CommandResult {}
  })
}

test "any trees give the plan, or the refusal, of a plain version" (seed: u32) {
  sample = network.parse(samples.random_file_with_trees(seed, 12, cut_chance: 0.15))
  expect (text(Plan(sample)) catch e { e.message }) == plain.plan_text(sample)
}

test "the drawn trees are often refused, and often accepted with lanes" {
  outcomes = List.filled_by(100, seed => {
    plain.plan_text(network.parse(samples.random_file_with_trees(u32(seed), 8, cut_chance: 0.15)))
  })

  expect outcomes.count(outcome => outcome.starts_with("line")) >= 20
  expect outcomes.count(outcome => outcome.starts_with("tree")) >= 20
}

// The nodes that a message visits after it escapes, by the printed lines alone.
fn follow(printed: Str, start: Str, destination: Str) -> List<Text> {
  rows = printed.lines().map(line => line.split(' ').list())
  numbered = rows.first_where(row => row[0] == "node" and row[1] == destination)
  number = numbered?.get(2)?.to_int() else panic("the destination has a number")
  var stops = List<Text>(), at: Text = start
  while at != destination {
    lane = rows.first_where(row => match row {
      ["lane", from, _, "up"] => from == at
      ["lane", from, _, "down", first, last] => from == at
        and first.to_int() is some(low)
        and last.to_int() is some(high)
        and low <= number <= high
      else => false
    }) else panic("a lane fits")

    at = lane[2]
    expect not stops.has(at)
    stops.push(at)
  }

  stops
}

// The same by the rule that `run` follows, or none if it offers no lane after this many hops.
fn escape_in_run(plan: Plan, route: Size, hops: Size) -> List<Text>? {
  var held = plan.entry(route), stops = List<Text>()
  for done in 1..hops { held = :main(plan.network.routes[route].hops[done]) }
  while plan.step(held, Message { route, serial: 0, hops: hops + stops.size })
      is :forward(next, escape) {
    held = if held is :main(_) { try escape } else { next }
    stops.push(plan.network.names[plan.channel(held).to])
  }

  stops
}

test "the printed plan alone leads each message by the lanes that run would use" (seed: u32) {
  plan = plan_of(
    each(
      samples.random_file(seed, 12),
      samples.random_file_with_trees(seed, 12),
      samples.random_file_with_marks(seed, 12),
    )
  )
  printed = text(plan)
  for id, route in plan.network.routes {
    may_escape = printed.contains("\nescape {route.line} ")
    destination = plan.network.names[route.destination]
    for hops in 1..route.hops.size {
      at = plan.network.names[plan.network.channels[route.hops[hops]].from]
      by_plan: List<Text>? = if may_escape { follow(printed, at, destination) } else { none }
      expect by_plan == escape_in_run(plan, id, hops)
    }
  }
}

fn full_report(plan: Plan) -> Text { report.analysis(plan, :full) + report.remedy(plan, :full) }

test "adding the printed tree lines changes neither the report nor the plan" (seed: u32) {
  // The second network lies apart from the first, so there are often several trees.
  file = each(samples.random_file(seed, 16), samples.random_file_with_marks(seed, 16))
    + samples.random_file(seed / 2, 6).replace(" n", " m")
  before = plan_of(file)
  tree_lines = text(before).lines().filter(line => line.starts_with("tree "))
  after = plan_of(file + tree_lines.join("\n"))
  expect full_report(after) == full_report(before)
  expect text(after) == text(before)
}
