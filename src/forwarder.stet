// What one node does: it moves messages from its incoming buffers to its outgoing ones, and offers
// new ones. A message keeps its slot until it has the next, so there's no hidden room between them.
//
// A node never polls. It acts on events, and blocked messages wait in line for the buffers that
// they want, so a move costs no more at a hub with thousands of links.
import ./fifo { Fifo, Pushed }
import ./ledger { Ledger }
import ./network { Node }
import ./plan { Buffer, Message, Plan, Step }

// Each buffer has a lock of its own, and is chosen by its `Plan.number`.
pub port Buffers {
  head(number: Int) -> Message?
  jammed_head(number: Int) -> Message?
  push(number: Int, message: Message) -> Pushed
  pop(number: Int) -> Bool
  snapshot(number: Int) -> Fifo
}

pub locked type LockedFifo { fifo: Fifo }

pub LockedFifo is Buffers {
  fn head(self, _number: Int) -> Message? {
    claim result == @fifo.messages.items().first()

    @fifo.messages.first()
  }

  fn jammed_head(self, _number: Int) -> Message? {
    claim result == @fifo.jammed_head()

    @fifo.jammed_head()
  }

  fn push(edit self, _number: Int, message: Message) -> Pushed {
    claim @fifo.capacity == old @fifo.capacity
    claim @fifo.messages.items()
      == (old @fifo).messages.items() + if result is :full { [] } else { [message] }

    // It only refuses a message when it's full, and says when the reader has to be told.
    claim (result is :full) == ((old @fifo).messages.size == @fifo.capacity)
    claim (result is :at_head) == (old @fifo).messages.is_empty()
    claim @fifo.is_writer_waiting == (result is :full or old @fifo.is_writer_waiting)

    @fifo.push(message)
  }

  fn pop(edit self, _number: Int) -> Bool {
    claim @fifo.capacity == old @fifo.capacity
    claim @fifo.messages.items() == (old @fifo).messages.items()[1..]

    // It says when a refused writer has to be told.
    claim result == old @fifo.is_writer_waiting

    @fifo.pop()
  }

  fn snapshot(self, _number: Int) -> Fifo { @fifo }
}

pub fn empty_buffers(plan: Plan) -> List<LockedFifo> {
  // Each buffer gets the capacity that the file gave it, and a lane gets one slot.
  claim result.size == plan.network.channels.size + plan.escapes.lanes.size
  claim every number, buffer in result {
    buffer.fifo.messages.is_empty()
      and buffer.fifo.capacity == (plan.network.channels.get(number)?.capacity else 1)
  }

  plan.buffers().map(buffer => LockedFifo { fifo: Fifo(plan.channel(buffer).capacity) })
}

pub data Load { messages_per_route: Int, may_escape: Bool = true }

// Under this load, no route has anything left to send.
pub fn Load.cut_short(self) -> Load { Load { ..self, messages_per_route: 0 } }

// The routes that begin in one buffer. They take turns, so each sends its first message, then each
// its second, and so on.
data Source { entry: Buffer, routes: List<Size>, turn: Size = 0, serial: Size = 0 }

type Origin = buffer(Buffer) | source(Source)

// A place that a node takes messages from. While it's active, it either has a turn coming or is
// waiting in line.
data Inlet { origin: Origin, is_active: Bool = true, moves: Size = 0 }

// A blocked message has a ticket in the line of each buffer that it could take. Once it has moved,
// `moves` no longer matches its inlet's, and so its tickets are void.
data Ticket { inlet: Size, moves: Size }

// An outgoing buffer counts as full from when it refuses a message until its `room` event.
data Outlet { is_full: Bool = false, line: Deque<Ticket> = Deque() }

pub type Event =
  | arrival(Buffer)    // An incoming buffer is no longer empty.
  | room(Buffer)       // An outgoing buffer is no longer full.
  | turn(inlet: Size)  // A node sends itself this, so that a busy inlet doesn't hog its thread.

pub data Alert { node: Node, event: Event }

// What forwarders leave for their thread.
pub data Outbox { ledger: Ledger = Ledger.new(), alerts: List<Alert> = [] }

pub type Forwarder {
  node: Node,
  inlets: List<Inlet> = [],
  inlet_of: Map<Buffer, Size> = Map(),
  outlets: Map<Buffer, Outlet> = Map(),
}
  // A node goes on taking messages from the same places.
  claim every method except [outlet] { @is_wired_like(old self) }

spec fn Forwarder.is_wired_like(self, other: Forwarder) -> Bool {
  @node == other.node
    and identical(@inlet_of, other.inlet_of)
    and @inlets.size == other.inlets.size
    and every index, inlet in @inlets { inlet.origin.is_like(other.inlets[index].origin) }
}

spec fn Origin.is_like(self, other: Origin) -> Bool {
  match self {
    :buffer(_) => other == self
    :source(source) =>
      other is :source(its) and its.entry == source.entry and its.routes == source.routes
  }
}

// Whether a node may take messages from here: a buffer that leads to it, or routes that start
// there.
spec fn Origin.is_at(self, plan: Plan, node: Int) -> Bool {
  match self {
    :buffer(held) => plan.has(held) and plan.channel(held).to == node
    :source(source) => plan.channel(source.entry).from == node
      and every route in source.routes { plan.entry(route) == source.entry }
  }
}

spec fn are_wired(plan: Plan, forwarders: [Forwarder]) -> Bool {
  forwarders.size == plan.network.names.size and every node, each in forwarders {
    each.node == node
      and (every inlet in each.inlets { inlet.origin.is_at(plan, node) })
      and every held, index in each.inlet_of { each.inlets.get(index)?.origin == :buffer(held) }
  }
}

// Returns a forwarder for each node.
pub fn for_plan(plan: Plan) -> List<Forwarder> {
  claim are_wired(plan, result)

  var forwarders = List.filled_by(plan.network.names.size, node => Forwarder { node: Node(node) })
  for buffer in plan.buffers() {
    edit reader = forwarders[plan.channel(buffer).to]
    reader.inlet_of[buffer] = reader.inlets.size
    reader.inlets.push(Inlet { origin: :buffer(buffer), is_active: false })
  }

  var routes_by_entry = Map<Buffer, List<Size>>()
  for route in 0..plan.network.routes.size {
    invariant every entry, routes in routes_by_entry {
      every each in routes { plan.entry(each) == entry }
    }

    routes_by_entry.get_or_insert(plan.entry(route), []).push(route)
  }

  for entry, routes in routes_by_entry {
    invariant are_wired(plan, forwarders)

    edit writer = forwarders[plan.channel(entry).from]
    writer.inlets.push(Inlet { origin: :source(Source { entry, routes }) })
  }

  forwarders
}

pub fn Forwarder.start(self, edit outbox: Outbox) {
  for index, inlet in @inlets {
    if inlet.is_active {
      outbox.alerts.push(Alert { node: @node, event: :turn(index) })
    }
  }
}

// Whether this is the message that's next to leave the origin.
spec fn Origin.has_at_head(self, plan: Plan, message: Message) -> Bool {
  match self {
    :buffer(held) => any Buffers.head(number) returned head {
      number == plan.number(held) and head == message
    }
    :source(source) => source.routes.get(source.turn) == message.route
      and message.serial == source.serial
      and message.hops == 0
  }
}

// What the routing rule says to do with that message.
spec fn Origin.step(self, plan: Plan, load: Load, message: Message) -> Step {
  match self {
    :source(source) => :forward(source.entry, none)
    :buffer(held) => match plan.step(held, message) {
      :deliver => :deliver
      :forward(next, escape) => :forward(next, if load.may_escape { escape } else { none })
    }
  }
}

fn Origin.head(self, plan: Plan, load: Load) -> (Message, Step)? {
  match self {
    :buffer(held) => {
      message = try Buffers.head(plan.number(held))
      step = plan.step(held, message)
      if step is :forward(next, _) and not load.may_escape {
        return (message, :forward(next, none))
      }

      (message, step)
    }
    :source(source) => {
      if source.serial >= load.messages_per_route { return none }
      message = Message { route: source.routes[source.turn], serial: source.serial, hops: 0 }
      (message, :forward(source.entry, none))
    }
  }
}

// Lets go of the message that `head` returned. Only this node reads from its buffers, so the head
// can't have changed since.
fn Origin.release(edit self, plan: Plan, edit outbox: Outbox) {
  // A writer that was refused is told that there's room.
  claim if old self is :buffer(held) {
    outbox.alerts
      == old outbox.alerts
        + if last Buffers.pop returned true {
          [Alert { node: plan.channel(held).from, event: :room(held) }]
        } else {
          []
        }
  }

  match edit self {
    :buffer(held) => if Buffers.pop(plan.number(held)) {
      outbox.alerts.push(Alert { node: plan.channel(held).from, event: :room(held) })
    }
    :source(source) => {
      outbox.ledger.record_acceptance(source.routes[source.turn])
      source.turn = (source.turn + 1) % source.routes.size
      if source.turn == 0 { source.serial += 1 }
    }
  }
}

spec fn Forwarder.is_full(self, buffer: Buffer) -> Bool { @outlets.get(buffer)?.is_full == true }

fn Forwarder.try_send(
  edit self,
  plan: Plan,
  to: Buffer,
  message: Message,
  edit outbox: Outbox,
) -> Bool {
  // A reader whose buffer was empty is told that there's a message.
  claim outbox.alerts
    == old outbox.alerts
      + if last Buffers.push returned :at_head {
        [Alert { node: plan.channel(to).to, event: :arrival(to) }]
      } else {
        []
      }

  edit outlet = @outlets.get_or_insert_by(to, () => Outlet {})
  if outlet.is_full { return false }
  match Buffers.push(plan.number(to), Message { ..message, hops: message.hops + 1 }) {
    :full => outlet.is_full = true
    :at_head => outbox.alerts.push(Alert { node: plan.channel(to).to, event: :arrival(to) })
    :behind_others => {}
  }

  not outlet.is_full
}

// How many messages the buffers have taken.
spec fn pushes() -> Int { Buffers.push.calls.count(call => call.result != :full) }

type Attempt = moved | empty | blocked(next: Buffer, escape: Buffer?)

fn Forwarder.try_move(
  edit self,
  plan: Plan,
  load: Load,
  inlet: Size,
  edit outbox: Outbox,
) -> Attempt {
  require inlet < @inlets.size
  spec origin = (old @inlets)[inlet].origin

  // A move puts one message in one new place, and takes it from the old one. Any other attempt does
  // neither, so no message is lost or copied.
  claim pushes() + Ledger.record_arrival.calls.size == Int(result is :moved)
  claim Buffers.pop.calls.size + Ledger.record_acceptance.calls.size == Int(result is :moved)

  // What's passed on is the message at the head, to a buffer that the routing rule offers it.
  claim before Buffers.push(number, sent) {
    any Origin.head(_) returned some((message, step)) {
      origin.has_at_head(plan, message)
        and step == origin.step(plan, load, message)
        and sent.route == message.route
        and sent.serial == message.serial
        and sent.hops == message.hops + 1
        and step is :forward(next, escape)
        and (number == plan.number(next) or (escape is some(lane) and number == plan.number(lane)))
    }
  }

  // What's delivered is the message at the head, and only if the routing rule says so.
  claim before Ledger.record_arrival(_, message, route, at, _) {
    origin.has_at_head(plan, message)
      and origin.step(plan, load, message) is :deliver
      and plan.network.routes.get(message.route) == route
      and at == old @node
  }

  // A message keeps its slot until it has its new place.
  claim before Buffers.pop(number) {
    origin is :buffer(held)
      and number == plan.number(held)
      and pushes() + Ledger.record_arrival.calls.size == 1
  }

  claim before Ledger.record_acceptance(_, route) {
    origin is :source(source) and source.routes.get(source.turn) == route and pushes() == 1
  }

  // After a move the inlet gets another turn, and it only rests if it has nothing to send.
  claim if result is :moved {
    outbox.alerts.last() == Alert { node: @node, event: :turn(inlet) }
  }

  claim if result is :empty {
    match origin {
      :buffer(held) => Buffers.head(plan.number(held)) returned none
      :source(source) => source.serial >= load.messages_per_route
    }
  }

  // A blocked message waits for just what the routing rule offers it, and all of that is full.
  claim if result is :blocked(next, escape) {
    (any Origin.head(_) returned some((message, _)) {
      origin.has_at_head(plan, message)
        and origin.step(plan, load, message) == :forward(next, escape)
    })
      and @is_full(next)
      and @is_full(escape else next)
  }

  (message, step) = @inlets[inlet].origin.head(plan, load) else return :empty
  match step {
    :deliver => {
      has_escaped = @inlets[inlet].origin is :buffer(:escape(_))
      outbox.ledger.record_arrival(message, plan.network.routes[message.route], @node, has_escaped)
    }
    :forward(next, escape) => {
      is_sent = @try_send(plan, next, message, edit outbox)
        or (escape is some(lane) and @try_send(plan, lane, message, edit outbox))
      if not is_sent { return :blocked(next, escape) }
    }
  }

  @inlets[inlet].origin.release(plan, edit outbox)
  @inlets[inlet].moves += 1
  outbox.alerts.push(Alert { node: @node, event: :turn(inlet) })
  :moved
}

fn Forwarder.outlet(self, buffer: Buffer) -> edit Outlet {
  @outlets.get(buffer) else panic("a buffer is only waited for after it has refused a message")
}

spec fn Forwarder.is_in_line(self, inlet: Size, buffer: Buffer) -> Bool {
  @outlets.get(buffer) is some(outlet)
    and @inlets.get(inlet) is some(waiting)
    and outlet.line.items().has(Ticket { inlet, moves: waiting.moves })
}

fn Forwarder.take_turn(edit self, plan: Plan, load: Load, inlet: Size, edit outbox: Outbox) {
  // A blocked message joins the line of each buffer that it could take, escape lane included.
  claim every Forwarder.try_move(_) returned attempt {
    if attempt is :blocked(next, escape) {
      @is_in_line(inlet, next) and @is_in_line(inlet, escape else next)
    }
  }

  attempt = @try_move(plan, load, inlet, edit outbox)
  @inlets[inlet].is_active = attempt is not :empty
  :blocked(next, escape) = attempt else return

  ticket = Ticket { inlet, moves: @inlets[inlet].moves }
  @outlet(next).line.push_back(ticket)
  if escape is some(lane) { @outlet(lane).line.push_back(ticket) }
}

// Moves the messages that wait for a buffer, oldest first, until it's full again.
fn Forwarder.serve_line(edit self, plan: Plan, load: Load, buffer: Buffer, edit outbox: Outbox) {
  @outlet(buffer).is_full = false
  while @outlet(buffer).line.first() is some(ticket) {
    is_void = ticket.moves != @inlets[ticket.inlet].moves
    if not is_void {
      match @try_move(plan, load, ticket.inlet, edit outbox) {
        :moved => {}
        :blocked(_, _) => return
        :empty => @inlets[ticket.inlet].is_active = false  // Its load was cut short as it waited.
      }
    }

    @outlet(buffer).line.pop_front()
  }
}

pub fn Forwarder.handle(edit self, plan: Plan, load: Load, event: Event, edit outbox: Outbox) {
  match event {
    :turn(inlet) => @take_turn(plan, load, inlet, edit outbox)
    :room(buffer) => @serve_line(plan, load, buffer, edit outbox)
    :arrival(buffer) => {
      inlet = @inlet_of.get(buffer) else panic("an arrival is announced to the buffer's reader")
      if not @inlets[inlet].is_active { @take_turn(plan, load, inlet, edit outbox) }
    }
  }
}
