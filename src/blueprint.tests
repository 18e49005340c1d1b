import ./plan { Message }
import ./report
import ./plain
import ./samples { plan_of }

test "any trees give the plan, or the refusal, of a plain version" (seed: u32) {
  sample = network.parse(samples.random_file_with_trees(seed, 12, cut_chance: 0.15))
  expect (text(Plan(sample)) catch e { e.message }) == plain.plan_text(sample)
}

test "the drawn trees are often refused, and often accepted with lanes" {
  outcomes = List.filled_by(100, seed => {
    plain.plan_text(network.parse(samples.random_file_with_trees(u32(seed), 8, cut_chance: 0.15)))
  })

  expect outcomes.count(outcome => outcome.starts_with("line")) >= 20
  expect outcomes.count(outcome => outcome.starts_with("tree")) >= 20
}

// The nodes that a message visits after it escapes, by the printed lines alone.
fn follow(printed: Str, start: Str, destination: Str) -> List<Text> {
  rows = printed.lines().map(line => line.split(' ').list())
  numbered = rows.first_where(row => row[0] == "node" and row[1] == destination)
  number = numbered?.get(2)?.to_int() else panic("the destination has a number")
  var stops = List<Text>(), at: Text = start
  while at != destination {
    lane = rows.first_where(row => match row {
      ["lane", from, _, "up"] => from == at
      ["lane", from, _, "down", first, last] => from == at
        and first.to_int() is some(low)
        and last.to_int() is some(high)
        and low <= number <= high
      else => false
    }) else panic("a lane fits")

    at = lane[2]
    expect not stops.has(at)
    stops.push(at)
  }

  stops
}

// The same by the rule that `run` follows, or none if it offers no lane after this many hops.
fn escape_in_run(plan: Plan, route: Size, hops: Size) -> List<Text>? {
  var held = plan.entry(route), stops = List<Text>()
  for done in 1..hops { held = :main(plan.network.routes[route].hops[done]) }
  while plan.step(held, Message { route, serial: 0, hops: hops + stops.size })
      is :forward(next, escape) {
    held = if held is :main(_) { try escape } else { next }
    stops.push(plan.network.names[plan.channel(held).to])
  }

  stops
}

test "the printed plan alone leads each message by the lanes that run would use" (seed: u32) {
  plan = plan_of(
    each(
      samples.random_file(seed, 12),
      samples.random_file_with_trees(seed, 12),
      samples.random_file_with_marks(seed, 12),
    )
  )
  printed = text(plan)
  for id, route in plan.network.routes {
    may_escape = printed.contains("\nescape {route.line} ")
    destination = plan.network.names[route.destination]
    for hops in 1..route.hops.size {
      at = plan.network.names[plan.network.channels[route.hops[hops]].from]
      by_plan: List<Text>? = if may_escape { follow(printed, at, destination) } else { none }
      expect by_plan == escape_in_run(plan, id, hops)
    }
  }
}

fn full_report(plan: Plan) -> Text { report.analysis(plan, :full) + report.remedy(plan, :full) }

test "adding the printed tree lines changes neither the report nor the plan" (seed: u32) {
  // The second network lies apart from the first, so there are often several trees.
  file = each(samples.random_file(seed, 16), samples.random_file_with_marks(seed, 16))
    + samples.random_file(seed / 2, 6).replace(" n", " m")
  before = plan_of(file)
  tree_lines = text(before).lines().filter(line => line.starts_with("tree "))
  after = plan_of(file + tree_lines.join("\n"))
  expect full_report(after) == full_report(before)
  expect text(after) == text(before)
}
