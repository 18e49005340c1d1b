const route = Route { hops: [0, 2], destination: 2, line: 1 }

// Accepts two messages on one thread, and has these serial numbers arrive at these nodes on
// another.
fn audit_of(arrivals: [(Size, Node)]) -> Audit {
  var sender = Ledger(), receiver = Ledger()
  for _ in 0..2 { sender.record_acceptance(0) }
  for (serial, at) in arrivals {
    receiver.record_arrival(Message { route: 0, serial, hops: 2 }, route, at, has_escaped: false)
  }

  sender.merge(receiver)
  sender.audit()
}

test audit_of {
  [(1, 2), (0, 2)] => Audit { accepted: 2, delivered: 2, strays: 0 }
  [(1, 2)]         => Audit { accepted: 2, delivered: 1, strays: 0 }  // lost
  [(1, 2), (1, 2)] => Audit { accepted: 2, delivered: 1, strays: 1 }  // lost, and a duplicate
  [(0, 2), (1, 1)] => Audit { accepted: 2, delivered: 1, strays: 1 }  // at the wrong node
  [(0, 2), (2, 2)] => Audit { accepted: 2, delivered: 1, strays: 1 }  // never accepted
}

test "a shortcut doesn't hide another message's detour" {
  var ledger = Ledger()
  for serial, hops in [5, 1, 2, 3] {
    ledger.record_arrival(Message { route: 0, serial, hops }, route, 2, has_escaped: hops != 2)
  }

  expect ledger.journeys
    == Journeys { count: 4, hops: 11, escaped: 3, longer: 2, extra_hops: 4, most_extra_hops: 3 }
}
