import random
import ./ledger { Audit, Journeys }
import ./lookout
import ./samples { plan_of }

// Starts these nodes, and handles every alert in order on one thread.
fn settle(text: Str, load: Load, senders: [Node]) -> Ledger {
  plan = plan_of(text)
  var nodes = for_plan(plan), outbox = Outbox {}
  for sender in senders { nodes[sender].start(edit outbox) }
  with Buffers = empty_buffers(plan) {
    while not outbox.alerts.is_empty() {
      alert = outbox.alerts.remove(0)
      nodes[alert.node].handle(plan, load, alert.event, edit outbox)
    }
  }

  outbox.ledger
}

test "a triangle only drains if its messages may escape" {
  frozen = settle(samples.triangle, Load { messages_per_route: 5, may_escape: false }, [0, 1, 2])
  expect frozen.audit() == Audit { accepted: 3, delivered: 0, strays: 0 }

  drained = settle(samples.triangle, Load { messages_per_route: 5 }, [0, 1, 2])
  expect drained.audit() == Audit { accepted: 15, delivered: 15, strays: 0 }
  expect drained.journeys.escaped > 0
}

test "a node alerts the reader of its message, and the writer that it made room for" {
  plan = plan_of("link a b\nroute a b")
  load = Load { messages_per_route: 2 }
  var nodes = for_plan(plan), outbox = Outbox {}
  with Buffers = empty_buffers(plan) {
    for _ in 0..2 { nodes[0].handle(plan, load, :turn(1), edit outbox) }
    expect outbox.alerts
      == [Alert { node: 1, event: :arrival(:main(0)) }, Alert { node: 0, event: :turn(1) }]

    outbox.alerts.clear()
    nodes[1].handle(plan, load, :arrival(:main(0)), edit outbox)
    expect outbox.alerts
      == [Alert { node: 0, event: :room(:main(0)) }, Alert { node: 1, event: :turn(0) }]
  }
}

test "a message that isn't blocked keeps to its route" {
  expect settle(samples.triangle, Load { messages_per_route: 1 }, [0]).journeys
    == Journeys { count: 1, hops: 2 }
}

// The tests below run the real forwarders one call of Buffers at a time, which is as finely as
// threads can interleave. A handler can't be paused, so it's run again from its start, and is given
// the answers that it has had so far.
type Answer = head(Message?) | pushed(Pushed) | popped(Bool)

// Repeats the earlier answers, and lets one more call through. Any after that change nothing.
type Replay { fifos: List<Fifo>, answers: List<Answer>, known: Size, calls: Size = 0 }

fn Replay.is_live(edit self) -> Bool {
  @calls += 1
  @calls == @known + 1
}

Replay is Buffers {
  fn head(edit self, number: Int) -> Message? {
    if @is_live() { @answers.push(:head(@fifos[number].messages.first())) }
    if @answers.get(@calls - 1) is some(:head(message)) { message } else { none }
  }

  fn jammed_head(self, number: Int) -> Message? { @fifos[number].jammed_head() }

  fn push(edit self, number: Int, message: Message) -> Pushed {
    if @is_live() { @answers.push(:pushed(@fifos[number].push(message))) }
    if @answers.get(@calls - 1) is some(:pushed(pushed)) { pushed } else { :full }
  }

  fn pop(edit self, number: Int) -> Bool {
    if @is_live() { @answers.push(:popped(@fifos[number].pop())) }
    @answers.get(@calls - 1) == :popped(true)
  }

  fn snapshot(self, number: Int) -> Fifo { @fifos[number] }
}

// An event that a node has begun to handle.
data Work { event: Event, answers: List<Answer> = [] }

data World {
  nodes: List<Forwarder>,
  work: List<Work?>,  // for each node
  fifos: List<Fifo>,
  outbox: Outbox,  // Its alerts may be handled in any order, and after any delay.
}

fn World.new(plan: Plan) -> World {
  nodes = for_plan(plan)
  var outbox = Outbox {}
  for node in nodes { node.start(edit outbox) }
  fifos = empty_buffers(plan).map(buffer => copy buffer.fifo)
  World { work: List<Work?>.filled(nodes.size, none), nodes, fifos, outbox }
}

// What can happen next: a busy node goes on with its event, or a free one takes up an alert.
fn World.choices(self) -> List<Alert> {
  var choices = @outbox.alerts.filter(alert => @work[alert.node] is none)
  for node, work in @work {
    if work is some(begun) { choices.push(Alert { node: Node(node), event: begun.event }) }
  }

  choices
}

fn World.advance(edit self, plan: Plan, load: Load, choice: Alert) {
  if @work[choice.node] is none {
    _ = @outbox.alerts.remove(@outbox.alerts.find(choice) else panic("it's a choice"))
  }

  answers = @work[choice.node].take()?.answers else []
  var replay = Replay { fifos: replace(edit @fifos, []), known: answers.size, answers }
  var node = copy @nodes[choice.node], outbox = Outbox {}
  with Buffers = edit replay { node.handle(plan, load, choice.event, edit outbox) }
  @fifos = take replay.fifos
  if replay.calls > replay.answers.size {
    @work[choice.node] = Work { event: choice.event, answers: replay.answers }
    return
  }

  @nodes[choice.node] = node
  @outbox.alerts.append(outbox.alerts)
  @outbox.ledger.merge(outbox.ledger)
}

fn World.has_room(self, plan: Plan, buffer: Buffer) -> Bool {
  @fifos[plan.number(buffer)].messages.size < plan.channel(buffer).capacity
}

// What a lookout would say if it looked now.
fn World.looks_frozen(self, plan: Plan, load: Load) -> Bool {
  with Buffers = Replay { fifos: @fifos, answers: [], known: 0 } {
    lookout.is_frozen(plan, lookout.buffers_to_watch(plan, load))
  }
}

// Checks the messages that were accepted, in a world in which nothing more will happen.
fn World.expect_none_lost(self, plan: Plan, load: Load) {
  stuck = @fifos.sum(fifo => fifo.messages.size)
  audit = @outbox.ledger.audit()
  expect audit.strays == 0 and audit.delivered + stuck == audit.accepted
  if load.may_escape or not plan.has_cycle() { expect stuck == 0 }
  if not load.may_escape { expect @outbox.ledger.journeys.escaped == 0 }

  // No wake-up was lost, since whatever is left is waiting for a buffer that really is full.
  for number, held in plan.buffers() {
    message = @fifos[number].messages.first() else continue
    expect plan.step(held, message) is :forward(next, _) and not @has_room(plan, next)
  }

  expect @looks_frozen(plan, load) == (stuck > 0)
}

// Checks that the whole load was offered too, and returns whether the world has frozen.
fn World.expect_fair_end(self, plan: Plan, load: Load) -> Bool {
  @expect_none_lost(plan, load)
  for inlet in @nodes.flat_map(node => copy node.inlets) {
    :source(source) = inlet.origin else continue
    expect source.serial == load.messages_per_route or not @has_room(plan, source.entry)
  }

  if @fifos.any(fifo => not fifo.messages.is_empty()) { return true }
  expect @outbox.ledger.audit().delivered == load.messages_per_route * plan.network.routes.size
  false
}

test "a source that's cut short as it waits doesn't hold up the message behind it" {
  plan = plan_of("link a b\nlink b c\nroute b c\nroute a b c")
  load = Load { messages_per_route: 5, may_escape: false }
  var world = World(plan)

  // While c does nothing, b's own route and then a's message get in line for b->c.
  for node in [1, 0, 1] {
    while world.choices().first_where(choice => choice.node == node) is some(choice) {
      world.advance(plan, load, copy choice)
    }
  }

  while world.choices().first() is some(choice) {
    world.advance(plan, load.cut_short(), copy choice)
  }

  expect world.outbox.ledger.audit() == Audit { accepted: 2, delivered: 2, strays: 0 }
}

// All of a world that bears on its future, in a form that a Set can hold.
data Fingerprint {
  inlets: List<List<Inlet>>,
  outlets: List<(Size, Bool, List<Ticket>)>,
  work: List<Work?>,
  fifos: List<(List<Message>, Bool)>,
  alerts: List<Int>,
  audit: Audit,
}

fn World.fingerprint(self, plan: Plan) -> Fingerprint {
  var outlets = List<(Size, Bool, List<Ticket>)>()
  for node in @nodes {
    for buffer, outlet in node.outlets {
      if not outlet.is_full and outlet.line.is_empty() { continue }
      outlets.push((plan.number(buffer), outlet.is_full, outlet.line.into_list()))
    }
  }

  alerts = @outbox.alerts.map(alert => {
    event = match alert.event {
      :arrival(buffer) => 3 * plan.number(buffer)
      :room(buffer) => 3 * plan.number(buffer) + 1
      :turn(inlet) => 3 * inlet + 2
    }

    event * @nodes.size + alert.node
  })

  Fingerprint {
    inlets: @nodes.map(node => copy node.inlets),
    outlets: outlets.sorted_by(outlet => outlet.0),
    work: @work,
    fifos: @fifos.map(fifo => (fifo.messages.into_list(), fifo.is_writer_waiting)),
    alerts: alerts.sorted(),
    audit: @outbox.ledger.audit(),
  }
}

// Tries every order of events, and returns whether any of them ends frozen.
fn freezes_in_some_order(text: Str, load: Load) -> Bool {
  plan = plan_of(text)
  var todo: List<World> = [World(plan)], seen = Set<Fingerprint>(), has_frozen = false
  while todo.pop() is some(world) {
    choices = world.choices()
    if choices.is_empty() and world.expect_fair_end(plan, load) { has_frozen = true }
    looks_frozen = world.looks_frozen(plan, load)
    for choice in choices {
      var next = copy world
      next.advance(plan, load, choice)

      // No alarm is false, since what looks frozen stays so to the end, where it's checked.
      if looks_frozen { expect next.looks_frozen(plan, load) }
      if seen.add(next.fingerprint(plan)) { todo.push(next) }
    }
  }

  has_frozen
}

test "in no order of events does a small cyclic network lose a message, a wake-up or its way" {
  set_time_limit(240s)
  (text, messages_per_route) = each(
    (samples.triangle, 1),
    ("link a b\nlink b c\nroute a b a b c", 2),
    ("link a b\nroute a b a\nroute b a b", 2),
  )
  expect not freezes_in_some_order(text, Load { messages_per_route })
  expect freezes_in_some_order(text, Load { messages_per_route, may_escape: false })
}

test "in no order of events is a message or a wake-up lost in a shared line or a wide buffer" {
  set_time_limit(120s)
  (text, messages_per_route) = each(
    ("link a h\nlink b h\nlink h c\nroute a h c\nroute b h c\nroute h c", 1),
    ("link a h\nlink b h\nlink h c\nroute a h c\nroute b h c", 2),
    ("link a b 2\nlink b c\nroute a b c\nroute b c", 3),
    ("link a b 2\nlink b c\nroute a b c\nroute a b", 3),
  )
  expect not freezes_in_some_order(text, Load { messages_per_route })
}

// Runs to the end in a random order. Some nodes are far slower than others, so that lines build up.
// Before each event, there's a `cut_chance` that its node's load is cut short.
fn run_at_random(plan: Plan, load: Load, seed: u32, cut_chance: F64 = 0.0) -> World {
  var rng = random.new(seed), world = World(plan), loads = world.nodes.map(_ => load)
  speeds = world.nodes.map(_ => rng.choice([0.05, 0.3, 1.0]) else panic("there are speeds"))
  loop {
    choices = world.choices()
    choice = rng.choice(choices) else return world
    if not rng.chance(speeds[choice.node]) { continue }
    if world.work[choice.node] is none and rng.chance(cut_chance) {
      loads[choice.node] = load.cut_short()
    }

    world.advance(plan, loads[choice.node], choice)
  }
}

test "random networks lose no message or wake-up, in random orders of events" (
  seed: u32,
  order: u32,
) {
  plan = Plan(samples.random_network(seed, 10))
  for may_escape in [true, false] {
    load = Load { messages_per_route: 4, may_escape }
    _ = run_at_random(plan, load, order).expect_fair_end(plan, load)
  }
}

test "random networks lose no message or wake-up if their nodes stop sending at random times" (
  seed: u32,
  order: u32,
) {
  plan = Plan(samples.random_network(seed, 10))
  load = Load { messages_per_route: 4, may_escape: false }
  run_at_random(plan, load, order, cut_chance: 0.1).expect_none_lost(plan, load)
}

test "random orders often escape, stall in a lane, and freeze without lanes" {
  set_time_limit(120s)
  var escaped = 0, stalled = 0, frozen = 0
  for seed in 0..300 {
    plan = Plan(samples.random_network(u32(seed), 10))
    load = Load { messages_per_route: 4 }
    world = run_at_random(plan, load, u32(seed))
    expect not world.expect_fair_end(plan, load)
    escaped += Int(world.outbox.ledger.journeys.escaped > 0)
    stalled += Int(world.fifos[plan.network.channels.size..].any(lane => lane.usage.stalls > 0))

    no_escape = Load { ..load, may_escape: false }
    frozen += Int(run_at_random(plan, no_escape, u32(seed)).expect_fair_end(plan, no_escape))
  }

  expect min(escaped, min(stalled, frozen)) >= 100
}
