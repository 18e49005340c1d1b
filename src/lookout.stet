// Notices a gridlock while other routes are still moving, so that they can stop sending. A frozen
// circle's own threads may be asleep, so those that are at work take turns to look for it.
import ./cycles
import ./forwarder { Buffers, Load }
import ./network { ChannelId }
import ./plan { Plan }

// A look holds up all threads while it reads each watched buffer, so it's only due after this much
// work.
const alerts_per_look = 4096
const alerts_per_watched_buffer = 16

// A thread only takes the rota's lock after this many alerts.
const alerts_per_report = 64

// The buffers that could freeze. With lanes or without a cycle there are none, so no lane is one.
pub fn buffers_to_watch(plan: Plan, load: Load) -> List<ChannelId> {
  claim if load.may_escape or not cycles.has_cycle(plan.network) { result.is_empty() }
  claim every wait in plan.graph.waits {
    if not load.may_escape and plan.graph.is_on_cycle(wait) { result.has(wait.held) }
  }

  if load.may_escape { return [] }
  cyclic = plan.graph.waits.filter(wait => plan.graph.is_on_cycle(wait))
  var watched = cyclic.map(wait => wait.held)

  // The graph's waits are sorted by the buffer that's held, so its repeats are side by side. A
  // repeat that was missed would only slow each look.
  watched.dedup()
  watched
}

spec data Group { buffers: List<ChannelId> }

// Whether there are some buffers in the group, and each waits for one of them.
spec fn Group.is_trapped(self, waits: Map<ChannelId, ChannelId>) -> Bool {
  not @buffers.is_empty()
    and every held in @buffers { waits.get(held) is some(wanted) and @buffers.has(wanted) }
}

// Whether following the waits from some buffer leads round in a circle.
fn has_circle(waits: Map<ChannelId, ChannelId>) -> Bool {
  claim result == any group: Group { group.is_trapped(waits) }

  var reached_from = Map<ChannelId, ChannelId>()
  for start, _ in waits {
    invariant every _, from in reached_from { not _rest.has(from) }
    invariant every group: Group {
      if group.is_trapped(waits) {
        every held in group.buffers { not reached_from.has(held) and _rest.has(held) }
      }
    }

    var at = start
    spec var trail = List<ChannelId>()
    spec reached_before = reached_from
    while not reached_from.has(at) and waits.get(at) is some(next) {
      invariant every held: ChannelId {
        reached_from.get(held) == if trail.has(held) { start } else { reached_before.get(held) }
      }

      invariant every held in trail {
        waits.get(held) is some(wanted) and (trail.has(wanted) or wanted == at)
      }

      invariant every group: Group {
        if group.is_trapped(waits)
            and (group.buffers.has(start) or trail.any(held => group.buffers.has(held))) {
          group.buffers.has(at)
        }
      }

      spec trail = trail + [at]
      reached_from[at] = start
      at = next
    }

    // A walk that meets its own trail has come full circle, and one that meets another's hasn't.
    prove if reached_from.get(at) == start { Group { buffers: trail }.is_trapped(waits) }
    if reached_from.get(at) == start { return true }
  }

  false
}

// Whether this buffer was seen to be jammed, with a first message whose next buffer is `wanted`.
spec fn was_seen_waiting(plan: Plan, held: ChannelId, wanted: ChannelId) -> Bool {
  any Buffers.jammed_head(number) returned some(message) {
    number == plan.number(:main(held))
      and plan.step(:main(held), message) is :forward(next, _)
      and next == :main(wanted)
  }
}

// Returns the buffer that each jammed one waits for.
//
// Being full isn't enough. Partway through a move, a message fills the next buffer while it still
// heads the last one, and so seems to wait for itself. But a node finishes a move before it tries
// another, so it's never partway through one into a buffer that's jammed.
fn read_waits(plan: Plan, watched: [ChannelId]) -> Map<ChannelId, ChannelId> {
  claim every held, wanted in result { was_seen_waiting(plan, held, wanted) }

  var waits = Map<ChannelId, ChannelId>()
  for held in watched {
    message = Buffers.jammed_head(plan.number(:main(held))) else continue
    :forward(:main(wanted), _) = plan.step(:main(held), message) else continue
    waits[held] = wanted
  }

  waits
}

// Whether some circle of these buffers can never move again, in a run without lanes.
pub fn is_frozen(plan: Plan, watched: [ChannelId]) -> Bool {
  claim any read_waits(_) returned waits {
    result == any group: Group { group.is_trapped(waits) }
  }

  // Read at different times, buffers that took turns to be jammed could look like a circle. It
  // locks them all, since naming just the watched ones makes each read search that list.
  waits = atomic Buffers { read_waits(plan, watched) }
  has_circle(waits)
}

pub type Duty = carry_on | look | stop

// Counts the work of all threads, so that looks are as frequent with many as with one.
pub type Rota { interval: Int, alerts_since_look: Int = 0, is_alarm_raised: Bool = false }

pub locked port Watch = Rota { report, raise_alarm }

pub fn Rota.new(watched_count: Size) -> Rota {
  claim not result.is_alarm_raised

  Rota { interval: alerts_per_look + watched_count * alerts_per_watched_buffer }
}

pub fn Rota.report(edit self, alert_count: Int) -> Duty {
  claim (result is :stop) == old @is_alarm_raised and @is_alarm_raised == old @is_alarm_raised

  if @is_alarm_raised { return :stop }
  @alerts_since_look += alert_count
  if @alerts_since_look < @interval { return :carry_on }
  @alerts_since_look = 0
  :look
}

pub fn Rota.raise_alarm(edit self) { @is_alarm_raised = true }

// One thread's part in the watch.
pub data Lookout { unreported: Int = 0 }

// Counts alerts that the thread has handled. Returns true if it learns of a gridlock.
pub fn Lookout.reports_gridlock(
  edit self,
  plan: Plan,
  watched: [ChannelId],
  alert_count: Size,
) -> Bool {
  claim if result { is_frozen returned true or Watch.report returned :stop }
  claim before Watch.raise_alarm() { is_frozen returned true }
  claim if watched.is_empty() { not result and Watch.report never called }

  if watched.is_empty() { return false }
  @unreported += alert_count
  if @unreported < alerts_per_report { return false }

  match Watch.report(replace(edit @unreported, 0)) {
    :carry_on => false
    :stop => true
    :look => {
      if not is_frozen(plan, watched) { return false }
      Watch.raise_alarm()
      true
    }
  }
}
