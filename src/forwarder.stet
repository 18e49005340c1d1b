// What one node does: it moves messages from its incoming buffers to its outgoing ones, and offers
// new ones. A message keeps its slot until it has the next, so there's no hidden room between them.
//
// A node never polls. It acts on events, and blocked messages wait in line for the buffers that
// they want, so a move costs no more at a hub with thousands of links.
import ./fifo { Fifo, Pushed }
import ./ledger { Ledger }
import ./network { Node }
import ./plan { Buffer, Message, Plan, Step }

// Each buffer has a lock of its own, and is chosen by its `Plan.number`.
pub port Buffers {
  head(number: Int) -> Message?
  push(number: Int, message: Message) -> Pushed
  pop(number: Int) -> Bool
  snapshot(number: Int) -> Fifo
}

pub locked type LockedFifo { fifo: Fifo }

pub LockedFifo is Buffers {
  fn head(self, _number: Int) -> Message? { @fifo.messages.first() }
  fn push(edit self, _number: Int, message: Message) -> Pushed { @fifo.push(message) }
  fn pop(edit self, _number: Int) -> Bool { @fifo.pop() }
  fn snapshot(self, _number: Int) -> Fifo { @fifo }
}

pub fn empty_buffers(plan: Plan) -> List<LockedFifo> {
  plan.buffers().map(buffer => LockedFifo { fifo: Fifo(plan.channel(buffer).capacity) })
}

pub data Load { messages_per_route: Int, may_escape: Bool = true }

// The routes that begin in one buffer. They take turns, so each sends its first message, then each
// its second, and so on.
data Source { entry: Buffer, routes: List<Size>, turn: Size = 0, serial: Size = 0 }

type Origin = buffer(Buffer) | source(Source)

// A place that a node takes messages from. While it's active, it either has a turn coming or is
// waiting in line.
data Inlet { origin: Origin, is_active: Bool = true, moves: Size = 0 }

// A blocked message has a ticket in the line of each buffer that it could take. Once it has moved,
// `moves` no longer matches its inlet's, and so its tickets are void.
data Ticket { inlet: Size, moves: Size }

// An outgoing buffer counts as full from when it refuses a message until its `room` event.
data Outlet { is_full: Bool = false, line: Deque<Ticket> = Deque() }

pub type Event =
  | arrival(Buffer)    // An incoming buffer is no longer empty.
  | room(Buffer)       // An outgoing buffer is no longer full.
  | turn(inlet: Size)  // A node sends itself this, so that a busy inlet doesn't hog its thread.

pub data Alert { node: Node, event: Event }

// What forwarders leave for their thread.
pub data Outbox { ledger: Ledger = Ledger.new(), alerts: List<Alert> = [] }

pub type Forwarder {
  node: Node,
  inlets: List<Inlet> = [],
  inlet_of: Map<Buffer, Size> = Map(),
  outlets: Map<Buffer, Outlet> = Map(),
}

// Returns a forwarder for each node.
pub fn for_plan(plan: Plan) -> List<Forwarder> {
  var forwarders = List.filled_by(plan.network.names.size, node => Forwarder { node: Node(node) })
  for buffer in plan.buffers() {
    edit reader = forwarders[plan.channel(buffer).to]
    reader.inlet_of[buffer] = reader.inlets.size
    reader.inlets.push(Inlet { origin: :buffer(buffer), is_active: false })
  }

  var routes_by_entry = Map<Buffer, List<Size>>()
  for route in 0..plan.network.routes.size {
    routes_by_entry.get_or_insert(plan.entry(route), []).push(route)
  }

  for entry, routes in routes_by_entry {
    edit writer = forwarders[plan.channel(entry).from]
    writer.inlets.push(Inlet { origin: :source(Source { entry, routes }) })
  }

  forwarders
}

pub fn Forwarder.start(self, edit outbox: Outbox) {
  for index, inlet in @inlets {
    if inlet.is_active {
      outbox.alerts.push(Alert { node: @node, event: :turn(index) })
    }
  }
}

fn Origin.head(self, plan: Plan, load: Load) -> (Message, Step)? {
  match self {
    :buffer(held) => {
      message = try Buffers.head(plan.number(held))
      step = plan.step(held, message)
      if step is :forward(next, _) and not load.may_escape {
        return (message, :forward(next, none))
      }

      (message, step)
    }
    :source(source) => {
      if source.serial >= load.messages_per_route { return none }
      message = Message { route: source.routes[source.turn], serial: source.serial, hops: 0 }
      (message, :forward(source.entry, none))
    }
  }
}

// Lets go of the message that `head` returned. Only this node reads from its buffers, so the head
// can't have changed since.
fn Origin.release(edit self, plan: Plan, edit outbox: Outbox) {
  match edit self {
    :buffer(held) => if Buffers.pop(plan.number(held)) {
      outbox.alerts.push(Alert { node: plan.channel(held).from, event: :room(held) })
    }
    :source(source) => {
      outbox.ledger.record_acceptance(source.routes[source.turn])
      source.turn = (source.turn + 1) % source.routes.size
      if source.turn == 0 { source.serial += 1 }
    }
  }
}

fn Forwarder.try_send(
  edit self,
  plan: Plan,
  to: Buffer,
  message: Message,
  edit outbox: Outbox,
) -> Bool {
  edit outlet = @outlets.get_or_insert_by(to, () => Outlet {})
  if outlet.is_full { return false }
  match Buffers.push(plan.number(to), Message { ..message, hops: message.hops + 1 }) {
    :full => outlet.is_full = true
    :at_head => outbox.alerts.push(Alert { node: plan.channel(to).to, event: :arrival(to) })
    :behind_others => {}
  }

  not outlet.is_full
}

type Attempt = moved | empty | blocked(next: Buffer, escape: Buffer?)

fn Forwarder.try_move(
  edit self,
  plan: Plan,
  load: Load,
  inlet: Size,
  edit outbox: Outbox,
) -> Attempt {
  (message, step) = @inlets[inlet].origin.head(plan, load) else return :empty
  match step {
    :deliver => {
      has_escaped = @inlets[inlet].origin is :buffer(:escape(_))
      outbox.ledger.record_arrival(message, plan.network.routes[message.route], @node, has_escaped)
    }
    :forward(next, escape) => {
      is_sent = @try_send(plan, next, message, edit outbox)
        or (escape is some(lane) and @try_send(plan, lane, message, edit outbox))
      if not is_sent { return :blocked(next, escape) }
    }
  }

  @inlets[inlet].origin.release(plan, edit outbox)
  @inlets[inlet].moves += 1
  outbox.alerts.push(Alert { node: @node, event: :turn(inlet) })
  :moved
}

fn Forwarder.outlet(self, buffer: Buffer) -> edit Outlet {
  @outlets.get(buffer) else panic("a buffer is only waited for after it has refused a message")
}

fn Forwarder.take_turn(edit self, plan: Plan, load: Load, inlet: Size, edit outbox: Outbox) {
  attempt = @try_move(plan, load, inlet, edit outbox)
  @inlets[inlet].is_active = attempt is not :empty
  :blocked(next, escape) = attempt else return

  ticket = Ticket { inlet, moves: @inlets[inlet].moves }
  @outlet(next).line.push_back(ticket)
  if escape is some(lane) { @outlet(lane).line.push_back(ticket) }
}

// Moves the messages that wait for a buffer, oldest first, until it's full again.
fn Forwarder.serve_line(edit self, plan: Plan, load: Load, buffer: Buffer, edit outbox: Outbox) {
  @outlet(buffer).is_full = false
  while @outlet(buffer).line.first() is some(ticket) {
    is_void = ticket.moves != @inlets[ticket.inlet].moves
    if not is_void and @try_move(plan, load, ticket.inlet, edit outbox) is not :moved { return }
    @outlet(buffer).line.pop_front()
  }
}

pub fn Forwarder.handle(edit self, plan: Plan, load: Load, event: Event, edit outbox: Outbox) {
  match event {
    :turn(inlet) => @take_turn(plan, load, inlet, edit outbox)
    :room(buffer) => @serve_line(plan, load, buffer, edit outbox)
    :arrival(buffer) => {
      inlet = @inlet_of.get(buffer) else panic("an arrival is announced to the buffer's reader")
      if not @inlets[inlet].is_active { @take_turn(plan, load, inlet, edit outbox) }
    }
  }
}
