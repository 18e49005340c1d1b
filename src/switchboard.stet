// Carries alerts between nodes on different threads, and knows when all of the threads are asleep.
// Only a thread that's awake can alert another, so from then on nothing can ever move. That's how a
// run ends, whether it has drained or frozen, and no timeout has to guess which.
import ./forwarder { Alert }

pub data Envelope { thread: Size, alert: Alert }

pub type Switchboard { pending: List<List<Alert>>, is_asleep: List<Bool>, awake_count: Size }
  where pending.size == is_asleep.size
  claim @awake_count == @is_asleep.count(is_asleep => not is_asleep)

  // No thread sleeps while it has an alert.
  claim every thread in 0..@is_asleep.size { not @is_asleep[thread] or @pending[thread].is_empty() }

pub fn Switchboard.new(thread_count: Size) -> Switchboard {
  Switchboard {
    pending: List.filled(thread_count, List<Alert>()),
    is_asleep: List.filled(thread_count, false),
    awake_count: thread_count,
  }
}

// Returns the threads that were asleep. They now count as awake, and the caller has to wake them.
pub fn Switchboard.post(edit self, envelopes: [Envelope]) -> List<Size> {
  var sleepers = List<Size>()
  for envelope in envelopes {
    @pending[envelope.thread].push(envelope.alert)
    if @is_asleep[envelope.thread] {
      @is_asleep[envelope.thread] = false
      @awake_count += 1
      sleepers.push(envelope.thread)
    }
  }

  sleepers
}

// Takes a thread's alerts. If it has none and no other work, it counts as asleep from now on.
pub fn Switchboard.collect(edit self, thread: Size, is_idle: Bool) -> List<Alert> {
  require thread < @is_asleep.size, not @is_asleep[thread]
  claim result == (old @pending)[thread]

  if is_idle and @pending[thread].is_empty() {
    @is_asleep[thread] = true
    @awake_count -= 1
  }

  replace(edit @pending[thread], [])
}

pub type Status = awake | asleep | finished

pub fn Switchboard.status(self, thread: Size) -> Status {
  // A run finishes just when every thread is asleep, and then no alert is left unanswered.
  claim (result is :finished) == @is_asleep.all(is_asleep => is_asleep)
  claim if result is :finished { @pending.all(alerts => alerts.is_empty()) }

  if @awake_count == 0 { :finished } else if @is_asleep[thread] { :asleep } else { :awake }
}
