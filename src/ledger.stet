// Records what was accepted and what arrived, so that each run can check for itself that every
// message reached its destination exactly once. Each thread keeps a ledger, and they're merged
// last.
part proofs/ledger

import bitset { BitSet }
import ./network { Node, Route }
import ./plan { Message }

// The serial numbers that a route has given out are `0..accepted`.
data Account { accepted: Size = 0, arrived: BitSet = BitSet.new() }

// What the journeys of the messages that arrived were like.
pub data Journeys {
  count: Int = 0,
  hops: Int = 0,
  escaped: Int = 0,
  longer: Int = 0,      // These took more hops than their routes have.
  extra_hops: Int = 0,  // This is the total for the longer ones.
  most_extra_hops: Int = 0,
}

fn Journeys.add(edit self, other: Journeys) {
  @count += other.count
  @hops += other.hops
  @escaped += other.escaped
  @longer += other.longer
  @extra_hops += other.extra_hops
  @most_extra_hops = max(@most_extra_hops, other.most_extra_hops)
}

pub data Arrival { route: Size, serial: Size, is_at_destination: Bool }

pub type Ledger {
  accounts: Map<Size, Account> = Map(),
  pub readonly journeys: Journeys = Journeys {},

  // Every arrival that was recorded, including any that the accounts have no way to show.
  pub readonly arrivals: ProofOnly<List<Arrival>> = proof_only([]),
}
  claim @journeys.count == @arrivals.size
  claim every route: Size {
    every serial: Size {
      has_arrived(@accounts, route, serial)
        == @arrivals.has(Arrival { route, serial, is_at_destination: true })
    }
  }

spec fn has_arrived(accounts: Map<Size, Account>, route: Size, serial: Size) -> Bool {
  accounts.get(route) is some(account) and account.arrived.has(serial)
}

spec fn accepted_on(accounts: Map<Size, Account>, route: Size) -> Int {
  accounts.get(route)?.accepted else 0
}

// How many messages of this route were accepted.
pub spec fn Ledger.accepted(self, route: Size) -> Int { accepted_on(@accounts, route) }

// Whatever arrived was an accepted message at its destination, and none arrived twice.
pub spec fn Ledger.has_no_strays(self) -> Bool {
  @arrivals.all_distinct(arrival => arrival) and every arrival in @arrivals {
    arrival.is_at_destination and arrival.serial < @accepted(arrival.route)
  }
}

// Each accepted message arrived at its destination.
pub spec fn Ledger.has_no_losses(self) -> Bool {
  every route: Size {
    every serial: Size {
      if serial < @accepted(route) {
        @arrivals.has(Arrival { route, serial, is_at_destination: true })
      }
    }
  }
}

pub fn Ledger.new() -> Ledger {
  claim result.arrivals.is_empty() and every route: Size { result.accepted(route) == 0 }

  Ledger {}
}

pub fn Ledger.record_acceptance(edit self, route: Size) {
  claim @arrivals == old @arrivals
  claim every each: Size {
    @accepted(each) == (old self).accepted(each) + Int(each == route)
  }

  @accounts.get_or_insert(route, Account {}).accepted += 1
}

pub fn Ledger.record_arrival(
  edit self,
  message: Message,
  route: Route,
  at: Node,
  has_escaped: Bool,
) {
  spec arrival = Arrival {
    route: message.route,
    serial: message.serial,
    is_at_destination: at == route.destination,
  }

  claim @arrivals == old @arrivals + [arrival]
  claim every each: Size { @accepted(each) == (old self).accepted(each) }

  @arrivals = proof_only(@arrivals + [arrival])
  if at == route.destination {
    @accounts.get_or_insert(message.route, Account {}).arrived.add(message.serial)
  }

  extra_hops = max(message.hops - route.hops.size, 0)
  @journeys.add(Journeys {
    count: 1,
    hops: message.hops,
    escaped: Int(has_escaped),
    longer: Int(extra_hops > 0),
    extra_hops,
    most_extra_hops: extra_hops,
  })
}

pub fn Ledger.total_journeys(self) -> Journeys { @journeys }

pub fn Ledger.merge(edit self, other: Ledger) {
  claim @arrivals == old @arrivals + other.arrivals
  claim every route: Size {
    @accepted(route) == (old self).accepted(route) + other.accepted(route)
  }

  @arrivals = proof_only(@arrivals + other.arrivals)
  @journeys.add(other.journeys)
  for route, theirs in other.accounts {
    invariant every each: Size {
      accepted_on(@accounts, each)
        == accepted_on(old @accounts, each) + if _rest.has(each) { 0 } else { other.accepted(each) }
    }

    invariant every each: Size {
      every serial: Size {
        has_arrived(@accounts, each, serial)
          == (has_arrived(old @accounts, each, serial)
            or (not _rest.has(each) and has_arrived(other.accounts, each, serial)))
      }
    }

    edit ours = @accounts.get_or_insert(route, Account {})
    ours.accepted += theirs.accepted
    ours.arrived.add_all(theirs.arrived)
  }
}

// `delivered` counts each accepted message at most once. Any other arrival is a stray: a duplicate,
// one at the wrong node, or one that was never accepted.
pub data Audit { accepted: Int, delivered: Int, strays: Int }

pub fn Ledger.audit(self) -> Audit {
  // The audit passes just when every accepted message reached its destination exactly once.
  claim (result.strays == 0) == @has_no_strays()
  claim (result.delivered == result.accepted) == @has_no_losses()

  claim result.accepted == @accounts.values().sum(account => account.accepted)
  claim result.delivered + result.strays == @arrivals.size

  var accepted = 0, delivered = 0
  spec var found = List<Arrival>()
  spec var is_complete = true
  for route, account in @accounts {
    invariant delivered == found.size and found.all_distinct(arrival => arrival)
    invariant delivered <= accepted and is_complete == (delivered == accepted)
    invariant every arrival: Arrival {
      found.has(arrival) == (is_delivery(@accounts, arrival) and not _rest.has(arrival.route))
    }

    invariant is_complete
      == every each: Size { _rest.has(each) or has_all_arrived(@accounts, each) }

    spec found_before = found
    spec was_complete = is_complete
    for serial in 0..account.accepted {
      invariant delivered == found.size and found.all_distinct(arrival => arrival)
      invariant delivered <= accepted + serial and is_complete == (delivered == accepted + serial)
      invariant every arrival: Arrival {
        found.has(arrival)
          == (found_before.has(arrival)
            or (is_delivery(@accounts, arrival)
              and arrival.route == route
              and arrival.serial < serial))
      }

      invariant is_complete
        == (was_complete and every done in 0..serial { account.arrived.has(done) })

      if account.arrived.has(serial) {
        delivered += 1
        spec found = found + [Arrival { route, serial, is_at_destination: true }]
      } else {
        spec is_complete = false
      }
    }

    accepted += account.accepted
  }

  proof counts_show_strays(self, found)
  Audit { accepted, delivered, strays: @journeys.count - delivered }
}
