// What one node does: it moves messages from its incoming buffers to its outgoing ones, and offers
// new ones. A message keeps its slot until it has the next, so there's no hidden room between them.
import ./fifo { Fifo, Pushed }
import ./ledger { Ledger }
import ./network { Node }
import ./plan { Buffer, Message, Plan }

// Each buffer has a lock of its own, and is chosen by its `Plan.number`.
pub port Buffers {
  head(number: Int) -> Message?
  push(number: Int, message: Message) -> Pushed
  pop(number: Int) -> Bool
  snapshot(number: Int) -> Fifo
}

pub locked type LockedFifo { fifo: Fifo }

pub LockedFifo is Buffers {
  fn head(self, _number: Int) -> Message? { @fifo.messages.first() }
  fn push(edit self, _number: Int, message: Message) -> Pushed { @fifo.push(message) }
  fn pop(edit self, _number: Int) -> Bool { @fifo.pop() }
  fn snapshot(self, _number: Int) -> Fifo { @fifo }
}

pub fn empty_buffers(plan: Plan) -> List<LockedFifo> {
  plan.buffers().map(buffer => LockedFifo { fifo: Fifo(plan.channel(buffer).capacity) })
}

pub data Load { messages_per_route: Int, may_escape: Bool = true }

// The routes that begin in one buffer. They take turns, so each sends its first message, then each
// its second, and so on.
data Source { entry: Buffer, routes: List<Size>, turn: Size = 0, serial: Size = 0 }

pub type Forwarder { inputs: List<Buffer> = [], sources: List<Source> = [], first_turn: Size = 0 }

// Returns a forwarder for each node.
pub fn for_plan(plan: Plan) -> List<Forwarder> {
  var forwarders = List.filled(plan.network.names.size, Forwarder {})
  for buffer in plan.buffers() { forwarders[plan.channel(buffer).to].inputs.push(buffer) }

  var routes_by_entry = Map<Buffer, List<Size>>()
  for route in 0..plan.network.routes.size {
    routes_by_entry.get_or_insert(plan.entry(route), []).push(route)
  }

  for entry, routes in routes_by_entry {
    forwarders[plan.channel(entry).from].sources.push(Source { entry, routes })
  }

  forwarders
}

// What forwarders leave for their thread: the records, and the nodes that may now have work.
pub data Outbox { ledger: Ledger = Ledger.new(), alerts: List<Node> = [] }

fn try_send(plan: Plan, to: Buffer, message: Message, edit outbox: Outbox) -> Bool {
  pushed = Buffers.push(plan.number(to), Message { ..message, hops: message.hops + 1 })
  if pushed is :at_head { outbox.alerts.push(plan.channel(to).to) }
  pushed is not :full
}

// Moves the message at the head of a buffer, and returns false if there's none or it's blocked.
// Nobody else reads this buffer, so the head can't change between the look and the pop.
fn try_forward(plan: Plan, load: Load, held: Buffer, edit outbox: Outbox) -> Bool {
  number = plan.number(held)
  message = Buffers.head(number) else return false
  match plan.step(held, message) {
    :deliver => {
      route = plan.network.routes[message.route]
      outbox.ledger.record_arrival(message, route, plan.channel(held).to, held is :escape(_))
    }
    :forward(next, escape) => if not try_send(plan, next, message, edit outbox) {
      lane = escape else return false
      if not (load.may_escape and try_send(plan, lane, message, edit outbox)) { return false }
    }
  }

  if Buffers.pop(number) { outbox.alerts.push(plan.channel(held).from) }
  true
}

fn Source.try_offer(edit self, plan: Plan, load: Load, edit outbox: Outbox) -> Bool {
  if @serial >= load.messages_per_route { return false }
  message = Message { route: @routes[@turn], serial: @serial, hops: 0 }
  if not try_send(plan, @entry, message, edit outbox) { return false }

  outbox.ledger.record_acceptance(message.route)
  @turn = (@turn + 1) % @routes.size
  if @turn == 0 { @serial += 1 }
  true
}

// Gives each input and source one try, and returns whether any message moved. If none did, then a
// neighbor will alert this node as soon as one might.
pub fn Forwarder.sweep(edit self, plan: Plan, load: Load, edit outbox: Outbox) -> Bool {
  turn_count = @inputs.size + @sources.size
  first = @first_turn
  var has_moved = false
  for offset in 0..turn_count {
    turn = (first + offset) % turn_count
    is_moved = if turn < @inputs.size {
      try_forward(plan, load, @inputs[turn], edit outbox)
    } else {
      @sources[turn - @inputs.size].try_offer(plan, load, edit outbox)
    }

    // The first to move goes last in the next sweep, so that rivals for a buffer share it.
    if is_moved and not has_moved {
      @first_turn = turn + 1
      has_moved = true
    }
  }

  has_moved
}
