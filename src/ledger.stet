// Records what was accepted and what arrived, so that each run can check for itself that every
// message reached its destination exactly once. Each thread keeps a ledger, and they're merged
// last.
import bitset { BitSet }
import ./network { Node, Route }
import ./plan { Message }

// The serial numbers that a route has given out are `0..accepted`.
data Account { accepted: Size = 0, arrived: BitSet = BitSet.new() }

// What the journeys of the messages that arrived were like.
pub data Journeys {
  count: Int = 0,
  hops: Int = 0,
  escaped: Int = 0,
  longer: Int = 0,      // These took more hops than their routes have.
  extra_hops: Int = 0,  // This is the total for the longer ones.
  most_extra_hops: Int = 0,
}

fn Journeys.add(edit self, other: Journeys) {
  @count += other.count
  @hops += other.hops
  @escaped += other.escaped
  @longer += other.longer
  @extra_hops += other.extra_hops
  @most_extra_hops = max(@most_extra_hops, other.most_extra_hops)
}

pub type Ledger {
  accounts: Map<Size, Account> = Map(),
  pub readonly journeys: Journeys = Journeys {},
}

pub fn Ledger.new() -> Ledger { Ledger {} }

pub fn Ledger.record_acceptance(edit self, route: Size) {
  @accounts.get_or_insert(route, Account {}).accepted += 1
}

pub fn Ledger.record_arrival(
  edit self,
  message: Message,
  route: Route,
  at: Node,
  has_escaped: Bool,
) {
  if at == route.destination {
    @accounts.get_or_insert(message.route, Account {}).arrived.add(message.serial)
  }

  extra_hops = max(message.hops - route.hops.size, 0)
  @journeys.add(Journeys {
    count: 1,
    hops: message.hops,
    escaped: Int(has_escaped),
    longer: Int(extra_hops > 0),
    extra_hops,
    most_extra_hops: extra_hops,
  })
}

pub fn Ledger.total_journeys(self) -> Journeys { @journeys }

pub fn Ledger.merge(edit self, other: Ledger) {
  @journeys.add(other.journeys)
  for route, theirs in other.accounts {
    edit ours = @accounts.get_or_insert(route, Account {})
    ours.accepted += theirs.accepted
    ours.arrived.add_all(theirs.arrived)
  }
}

// `delivered` counts each accepted message at most once. Any other arrival is a stray: a duplicate,
// one at the wrong node, or one that was never accepted.
pub data Audit { accepted: Int, delivered: Int, strays: Int }

pub fn Ledger.audit(self) -> Audit {
  var accepted = 0, delivered = 0
  for _, account in @accounts {
    accepted += account.accepted
    delivered += account.arrived.count_in(0, account.accepted)
  }

  Audit { accepted, delivered, strays: @journeys.count - delivered }
}
