// Why counting is enough for the audit.
part of ledger

spec fn is_delivery(accounts: Map<Size, Account>, arrival: Arrival) -> Bool {
  arrival.is_at_destination
    and arrival.serial < accepted_on(accounts, arrival.route)
    and has_arrived(accounts, arrival.route, arrival.serial)
}

spec fn has_all_arrived(accounts: Map<Size, Account>, route: Size) -> Bool {
  every serial: Size {
    if serial < accepted_on(accounts, route) { has_arrived(accounts, route, serial) }
  }
}

// Each delivery is a different arrival, so if there are as many, there's no other arrival.
proof fn counts_show_strays(ledger: Ledger, deliveries: [Arrival]) {
  require deliveries.all_distinct(arrival => arrival)
  require every arrival: Arrival {
    deliveries.has(arrival) == is_delivery(ledger.accounts, arrival)
  }

  claim (deliveries.size == ledger.arrivals.size) == ledger.has_no_strays()

  pigeonhole(deliveries, arrival => arrival, ledger.arrivals)
  if ledger.has_no_strays() { pigeonhole(ledger.arrivals, arrival => arrival, deliveries) }
}
