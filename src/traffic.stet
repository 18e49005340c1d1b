// Runs a plan on real threads, with every route sending as fast as its first buffer allows, until
// no message can move. If part of the network freezes, the routes stop sending.
import cores
import tasks { Notify }
import ./cycles
import ./fifo { Fifo }
import ./forwarder { Alert, Buffers, Forwarder, Load, Outbox }
import ./ledger { Audit, Journeys, Ledger }
import ./lookout { Lookout, Rota, Watch }
import ./network { ChannelId, Node }
import ./plan { Buffer, Plan }
import ./switchboard { Envelope, Switchboard }

pub const max_threads = 256  // This is the most that the runtime will start.
pub type ThreadCount = Int where 1 <= it <= max_threads

locked port Board = Switchboard { post, collect, status }
locked port Records = Ledger { merge, audit, total_journeys }

// Each node has its own thread if there are enough. Otherwise a thread serves a run of consecutive
// nodes, which tend to be neighbors, and sleeps only if all of them are blocked or idle.
data Crew { node_count: Size, bells: List<Notify> }

fn Crew.thread_of(self, node: Node) -> Size { Int(node) * @bells.size / @node_count }

fn Crew.first_node(self, thread: Size) -> Size { (thread * @node_count).ceil_div(@bells.size) }

// Posts the alerts that are for other threads, and leaves this thread's own.
fn Crew.dispatch(self, thread: Size, edit alerts: List<Alert>) {
  spec others = (old alerts).filter(alert => @thread_of(alert.node) != thread)
  claim alerts == (old alerts).filter(alert => @thread_of(alert.node) == thread)
  claim others.is_empty()
    or any Board.post(posted) returned _ {
      posted.map(envelope => envelope.alert) == others
        and every envelope in posted { envelope.thread == @thread_of(envelope.alert.node) }
    }

  var envelopes = List<Envelope>()
  for done, alert in alerts {
    invariant envelopes.map(envelope => envelope.alert)
      == alerts[..done].filter(each => @thread_of(each.node) != thread)
    invariant every envelope in envelopes { envelope.thread == @thread_of(envelope.alert.node) }

    owner = @thread_of(alert.node)
    if owner != thread { envelopes.push(Envelope { thread: owner, alert }) }
  }

  if envelopes.is_empty() { return }
  alerts.retain(alert => @thread_of(alert.node) == thread)

  // Waking a thread takes a system call, so it's done after the board's lock is released.
  for sleeper in Board.post(envelopes) { @bells[sleeper].wake_all() }
}

// Returns true when the thread has an alert, or false when the run has finished.
fn Crew.sleep(self, thread: Size) -> Bool {
  if not @bells[thread].wait_until(forever, () => Board.status(thread) is not :asleep) {
    panic("nothing cancels a run")
  }

  if Board.status(thread) is :awake { return true }

  // Each thread wakes the next, so the news goes all the way round from whichever slept last.
  @bells[(thread + 1) % @bells.size].wake_all()
  false
}

fn Crew.work(
  self,
  thread: Size,
  plan: Plan,
  whole_load: Load,
  all_forwarders: [Forwarder],
  watched: [ChannelId],
) -> Ledger {
  // A thread can't count as asleep while it has an alert to send, or the run could end too soon.
  claim before Board.collect(_, _) {
    after Forwarder.handle(_) returned _ { Crew.dispatch returned _ }
  }

  // Its routes only stop sending once there's word of a gridlock.
  claim before Forwarder.handle(_, _, given, _, _) {
    given == whole_load
      or (given == whole_load.cut_short() and Lookout.reports_gridlock returned true)
  }

  first_node = @first_node(thread)
  var forwarders = copy all_forwarders[first_node..@first_node(thread + 1)]
  var outbox = Outbox {}, batch = List<Alert>()
  var load = whole_load, lookout = Lookout {}
  for each in forwarders { each.start(edit outbox) }

  loop {
    swap(edit batch, edit outbox.alerts)
    for alert in batch {
      forwarders[Int(alert.node) - first_node].handle(plan, load, alert.event, edit outbox)
    }

    if lookout.reports_gridlock(plan, watched, batch.size) { load = whole_load.cut_short() }
    batch.clear()

    @dispatch(thread, edit outbox.alerts)
    outbox.alerts.append(Board.collect(thread, is_idle: outbox.alerts.is_empty()))
    if outbox.alerts.is_empty() and not @sleep(thread) { return outbox.ledger }
  }
}

// Whether `held` has a message whose first choice is `wanted`, and `wanted` is full.
spec fn is_blocked_by(plan: Plan, contents: [Fifo], held: Buffer, wanted: Buffer) -> Bool {
  contents.get(plan.number(held)) is some(fifo)
    and fifo.messages.first() is some(message)
    and plan.step(held, message) is :forward(next, _)
    and next == wanted
    and contents.get(plan.number(wanted)) is some(ahead)
    and ahead.messages.size == ahead.capacity
}

// Follows the waits of the messages that are left until they come full circle.
fn find_gridlock(plan: Plan, contents: [Fifo]) -> List<Buffer> {
  claim result.is_empty() == contents.all(fifo => fifo.messages.is_empty())
  claim every i in 1..result.size { is_blocked_by(plan, contents, result[i - 1], result[i]) }
  claim result.is_empty() or is_blocked_by(plan, contents, result[result.size - 1], result[0])

  stuck = contents.find_where(fifo => not fifo.messages.is_empty()) else return []
  var trail = Map<Buffer, Size>(), at = plan.buffers()[stuck]
  loop {
    spec passed = trail.entry_list()

    invariant every i, entry in passed { entry.value == i }
    invariant every i in 1..passed.size {
      is_blocked_by(plan, contents, passed[i - 1].key, passed[i].key)
    }

    invariant if passed.last() is some(entry) { is_blocked_by(plan, contents, entry.key, at) }

    if trail.get(at) is some(position) { return trail.keys()[position..] }
    trail[at] = trail.size
    message = contents[plan.number(at)].messages[0]
    :forward(next, _) = plan.step(at, message) else panic("a run ended before a delivery")
    wanted = contents[plan.number(next)]
    if wanted.messages.size < wanted.capacity { panic("a run ended while a message could move") }
    at = next
  }
}

pub data Outcome {
  thread_count: Size,
  audit: Audit,
  journeys: Journeys,
  contents: List<Fifo>,    // Each buffer as the run left it, by its `Plan.number`.
  gridlock: List<Buffer>,  // Full buffers that each wait on the next, or none if all have drained.
}

pub fn run(plan: Plan, load: Load, most_threads: ThreadCount) -> Outcome {
  claim any Ledger.audit(_) returned audit { audit == result.audit }
  claim result.gridlock.is_empty() == result.contents.all(fifo => fifo.messages.is_empty())

  forwarders = forwarder.for_plan(plan)
  watched = lookout.buffers_to_watch(plan, load)
  thread_count = min(forwarders.size, most_threads)
  crew = Crew {
    node_count: forwarders.size,
    bells: List.filled_by(thread_count, _ => Notify.new()),
  }

  with Buffers = forwarder.empty_buffers(plan),
      Board = Switchboard(thread_count),
      Watch = Rota(watched.size),
      Records = Ledger() {
    cores.each(
      thread_count,
      thread => Records.merge(crew.work(thread, plan, load, forwarders, watched)),
    )

    contents = plan.buffers().map(buffer => Buffers.snapshot(plan.number(buffer)))
    Outcome {
      thread_count,
      audit: Records.audit(),
      journeys: Records.total_journeys(),
      gridlock: find_gridlock(plan, contents),
      contents,
    }
  }
}

pub type Ending =
  | drained
  | lucky  // It drained through a cycle without lanes, which is no promise for the next run.
  | frozen
  | faulty  // This would mean a bug in this program, and not in the network.

pub fn Outcome.stuck_count(self) -> Int { @contents.sum(fifo => fifo.messages.size) }

pub fn Outcome.ending(self, plan: Plan, load: Load) -> Ending {
  spec stuck = @contents.sum(fifo => fifo.messages.size)
  spec is_accounted_for = @audit.strays == 0 and @audit.delivered + stuck == @audit.accepted

  // A run has drained just when all of its load was accepted and delivered, and nothing else was.
  claim (result is :drained | :lucky)
    == (@audit.strays == 0
      and @audit.accepted == load.messages_per_route * plan.network.routes.size
      and @audit.delivered == @audit.accepted
      and stuck == 0
      and @gridlock.is_empty())

  // That was luck just when it had a cycle and no lanes.
  claim if result is :drained | :lucky {
    (result is :lucky) == (not load.may_escape and cycles.has_cycle(plan.network))
  }

  // The network is only blamed for a gridlock that it had without lanes, and with nothing lost.
  claim (result is :frozen)
    == (is_accounted_for and not @gridlock.is_empty() and not load.may_escape)

  if @audit.strays != 0 or @audit.delivered + @stuck_count() != @audit.accepted { return :faulty }

  // Lanes leave no way to freeze, so a message that's stuck in spite of them has missed an alert.
  if not @gridlock.is_empty() {
    return if load.may_escape { :faulty } else { :frozen }
  }

  is_all_sent = load.messages_per_route.checked_mul(plan.network.routes.size) == @audit.delivered
  if not is_all_sent or @stuck_count() != 0 { return :faulty }
  if not load.may_escape and plan.has_cycle() { :lucky } else { :drained }
}
