import ./ledger { Audit }
import ./samples

// Sweeps each node once, and returns whether any message moved.
fn sweep_all(edit nodes: [Forwarder], plan: Plan, load: Load, edit outbox: Outbox) -> Bool {
  var has_moved = false
  for edit node in nodes {
    if node.sweep(plan, load, edit outbox) { has_moved = true }
  }

  has_moved
}

test "a frozen triangle drains once its messages may escape" {
  plan = Plan(network.parse(samples.triangle))
  var nodes = for_plan(plan), outbox = Outbox {}
  with Buffers = empty_buffers(plan) {
    load = Load { messages_per_route: 5 }
    while sweep_all(edit nodes, plan, Load { ..load, may_escape: false }, edit outbox) {}
    frozen = outbox.ledger.audit()
    expect frozen.accepted - frozen.delivered == 3 and outbox.ledger.journeys.escaped == 0

    while sweep_all(edit nodes, plan, load, edit outbox) {}
    expect outbox.ledger.audit() == Audit { accepted: 15, delivered: 15, strays: 0 }
    expect outbox.ledger.journeys.escaped > 0
  }
}

test "a node alerts the reader of its message, and the writer that it made room for" {
  plan = Plan(network.parse("link a b\nroute a b"))
  load = Load { messages_per_route: 2 }
  var nodes = for_plan(plan), outbox = Outbox {}
  with Buffers = empty_buffers(plan) {
    expect nodes[0].sweep(plan, load, edit outbox) and outbox.alerts == [1]
    expect not nodes[0].sweep(plan, load, edit outbox) and outbox.alerts == [1]
    expect nodes[1].sweep(plan, load, edit outbox) and outbox.alerts == [1, 0]
  }
}

test "a message that isn't blocked keeps to its route" {
  plan = Plan(network.parse(samples.triangle))
  var nodes = for_plan(plan), outbox = Outbox {}
  with Buffers = empty_buffers(plan) {
    expect nodes[0].sweep(plan, Load { messages_per_route: 1 }, edit outbox)
    while sweep_all(edit nodes, plan, Load { messages_per_route: 0 }, edit outbox) {}
    expect outbox.ledger.journeys == ledger.Journeys { count: 1, hops: 2 }
  }
}
