// Carries alerts between nodes on different threads, and knows when all of the threads are asleep.
// Only a thread that's awake can alert another, so from then on nothing can ever move. That's how a
// run ends, whether it has drained or frozen, and no timeout has to guess which.
import ./forwarder { Alert }

pub data Envelope { thread: Size, alert: Alert }

pub type Switchboard { pending: List<List<Alert>>, is_asleep: List<Bool>, awake_count: Size }
  where pending.size == is_asleep.size
  claim @awake_count == @is_asleep.count(is_asleep => not is_asleep)

  // No thread sleeps while it has an alert.
  claim every thread in 0..@is_asleep.size { not @is_asleep[thread] or @pending[thread].is_empty() }

pub fn Switchboard.new(thread_count: Size) -> Switchboard {
  Switchboard {
    pending: List.filled(thread_count, List<Alert>()),
    is_asleep: List.filled(thread_count, false),
    awake_count: thread_count,
  }
}

spec fn alerts_for(thread: Int, envelopes: [Envelope]) -> [Alert] {
  envelopes.filter(envelope => envelope.thread == thread).map(envelope => envelope.alert)
}

// Returns the threads that were asleep. They now count as awake, and the caller has to wake them.
pub fn Switchboard.post(edit self, envelopes: [Envelope]) -> List<Size> {
  // No alert is lost, and no sleeper is left out.
  claim @pending.size == (old @pending).size
  claim every thread, alerts in @pending {
    alerts == (old @pending)[thread] + alerts_for(thread, envelopes)
      and result.has(thread) == ((old @is_asleep)[thread] and not @is_asleep[thread])
  }

  var sleepers = List<Size>()
  for done, envelope in envelopes {
    invariant every thread, alerts in @pending {
      alerts == (old @pending)[thread] + alerts_for(thread, envelopes[..done])
        and sleepers.has(thread) == ((old @is_asleep)[thread] and not @is_asleep[thread])
        and ((old @is_asleep)[thread] or not @is_asleep[thread])
    }

    @pending[envelope.thread].push(envelope.alert)
    if @is_asleep[envelope.thread] {
      @is_asleep[envelope.thread] = false
      @awake_count += 1
      sleepers.push(envelope.thread)
    }
  }

  sleepers
}

// Takes a thread's alerts. If it has none and no other work, it counts as asleep from now on.
pub fn Switchboard.collect(edit self, thread: Size, is_idle: Bool) -> List<Alert> {
  require thread < @is_asleep.size, not @is_asleep[thread]
  claim result == (old @pending)[thread]
  claim @pending == (old @pending).with_item_at(thread, [])
  claim @is_asleep == (old @is_asleep).with_item_at(thread, is_idle and result.is_empty())

  if is_idle and @pending[thread].is_empty() {
    @is_asleep[thread] = true
    @awake_count -= 1
  }

  replace(edit @pending[thread], [])
}

pub type Status = awake | asleep | finished

pub fn Switchboard.status(self, thread: Size) -> Status {
  // A run finishes just when every thread is asleep, and then no alert is left unanswered.
  claim (result is :finished) == @is_asleep.all(is_asleep => is_asleep)
  claim if result is :finished { @pending.all(alerts => alerts.is_empty()) }

  if @awake_count == 0 { :finished } else if @is_asleep[thread] { :asleep } else { :awake }
}
