import ./ledger { Audit, Journeys }
import ./samples

// Starts these nodes, and handles every alert in order on one thread.
fn settle(text: Str, load: Load, senders: [Node]) -> Ledger {
  plan = Plan(network.parse(text))
  var nodes = for_plan(plan), outbox = Outbox {}
  for sender in senders { nodes[sender].start(edit outbox) }
  with Buffers = empty_buffers(plan) {
    while not outbox.alerts.is_empty() {
      alert = outbox.alerts.remove(0)
      nodes[alert.node].handle(plan, load, alert.event, edit outbox)
    }
  }

  outbox.ledger
}

test "a triangle only drains if its messages may escape" {
  frozen = settle(samples.triangle, Load { messages_per_route: 5, may_escape: false }, [0, 1, 2])
  expect frozen.audit() == Audit { accepted: 3, delivered: 0, strays: 0 }

  drained = settle(samples.triangle, Load { messages_per_route: 5 }, [0, 1, 2])
  expect drained.audit() == Audit { accepted: 15, delivered: 15, strays: 0 }
  expect drained.journeys.escaped > 0
}

test "a node alerts the reader of its message, and the writer that it made room for" {
  plan = Plan(network.parse("link a b\nroute a b"))
  load = Load { messages_per_route: 2 }
  var nodes = for_plan(plan), outbox = Outbox {}
  with Buffers = empty_buffers(plan) {
    for _ in 0..2 { nodes[0].handle(plan, load, :turn(1), edit outbox) }
    expect outbox.alerts
      == [Alert { node: 1, event: :arrival(:main(0)) }, Alert { node: 0, event: :turn(1) }]

    outbox.alerts.clear()
    nodes[1].handle(plan, load, :arrival(:main(0)), edit outbox)
    expect outbox.alerts
      == [Alert { node: 0, event: :room(:main(0)) }, Alert { node: 1, event: :turn(0) }]
  }
}

test "a message that isn't blocked keeps to its route" {
  expect settle(samples.triangle, Load { messages_per_route: 1 }, [0]).journeys
    == Journeys { count: 1, hops: 2 }
}
