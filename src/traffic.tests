import ./samples { plan_of }

fn expect_clean_run(plan: Plan, messages_per_route: Int, threads: ThreadCount) {
  load = Load { messages_per_route }
  outcome = run(plan, load, threads)
  total = messages_per_route * plan.network.routes.size
  expect outcome.audit == Audit { accepted: total, delivered: total, strays: 0 }
  expect outcome.ending(plan, load) == :drained
  expect outcome.contents.all(fifo => fifo.messages.is_empty())
  expect outcome.contents.sum(fifo => fifo.usage.carried) == outcome.journeys.hops
  for number, fifo in outcome.contents {
    expect fifo.usage.peak <= (plan.network.channels.get(number)?.capacity else 1)
  }
}

test "any network delivers everything once, on any number of threads" (seed: u32, threads: u8) {
  expect_clean_run(Plan(samples.random_network(seed, 10)), 5, 1 + Int(threads) % 10)
}

test "a network delivers everything once with any trees that are accepted" (
  seed: u32,
  threads: u8,
) {
  plan = plan_of(samples.random_file_with_trees(seed, 10))
  expect_clean_run(plan, 5, 1 + Int(threads) % 10)
}

test "a network delivers everything once if its trees go round marked links" (
  seed: u32,
  threads: u8,
) {
  plan = plan_of(samples.random_file_with_marks(seed, 10))
  expect_clean_run(plan, 5, 1 + Int(threads) % 10)
}

test "everything is delivered once, however the threads interleave" {
  plan = plan_of(samples.ring(4, 3) + "link x n0 2\nroute x n0 n1\n")
  threads = each(2, 5)
  simulate(only: [], () => expect_clean_run(plan, 3, threads))
}

test "random networks deliver everything once, however the threads interleave" (
  seed: u32,
  threads: u8,
) {
  plan = Plan(samples.random_network(seed, 6))
  simulate(only: [], () => expect_clean_run(plan, 3, 2 + Int(threads) % 5))
}

test "without its lanes a ring freezes, and only the ring is blamed" {
  plan = plan_of("link x a\n" + samples.triangle + "route x a b\n")
  load = Load { messages_per_route: 1000, may_escape: false }
  simulate(only: [], () => {
    outcome = run(plan, load, max_threads)
    expect outcome.ending(plan, load) == :frozen and outcome.stuck_count() == 4
    expect outcome.gridlock == [:main(2), :main(4), :main(6)]
  })
}

test "without lanes, a run only freezes in a cycle that was reported" (seed: u32) {
  plan = Plan(samples.random_network(seed, 10))
  load = Load { messages_per_route: 5, may_escape: false }
  outcome = run(plan, load, max_threads)
  cyclic = plan.graph.waits.filter(wait => plan.graph.is_on_cycle(wait))
  if_none_stuck: Ending = if cyclic.is_empty() { :drained } else { :lucky }
  expect outcome.ending(plan, load)
    == if outcome.stuck_count() == 0 { if_none_stuck } else { :frozen }
  for i, held in outcome.gridlock {
    wanted = outcome.gridlock[(i + 1) % outcome.gridlock.size]
    expect cyclic.any(wait => held == :main(wait.held) and wanted == :main(wait.wanted))
  }
}

test "a run that freezes anywhere ends, with only blocked messages left" (seed: u32, threads: u8) {
  plan = plan_of(samples.random_file(seed, 6) + samples.random_trap(seed))
  load = Load { messages_per_route: Int.max_value(), may_escape: false }
  outcome = run(plan, load, 1 + Int(threads) % 12)
  expect outcome.ending(plan, load) == :frozen
  expect outcome.audit.strays == 0
  expect outcome.audit.accepted == outcome.audit.delivered + outcome.stuck_count()
  for number, held in plan.buffers() {
    message = outcome.contents[number].messages.first() else continue
    expect plan.step(held, message) is :forward(next, _)
      and outcome.contents[plan.number(next)].messages.size == plan.channel(next).capacity
  }
}

test "a crowded circle that can't freeze delivers its whole load without lanes" {
  // One buffer has room for every message, while the other two keep filling up. The load is
  // enough for several looks.
  plan = plan_of(samples.triangle.replace("link c a", "link c a 2000"))
  load = Load { messages_per_route: 500, may_escape: false }
  threads = each(1, 3)
  simulate(only: [], () => {
    outcome = run(plan, load, threads)
    expect outcome.audit == Audit { accepted: 1500, delivered: 1500, strays: 0 }
    expect outcome.ending(plan, load) == :lucky
  })
}

test "a run that loses, repeats or never sends a message is faulty" {
  plan = plan_of(samples.triangle)
  load = Load { messages_per_route: 1 }
  (accepted, delivered, strays) = each((3, 2, 0), (3, 3, 1), (2, 2, 0))
  outcome = Outcome { ..run(plan, load, 1), audit: Audit { accepted, delivered, strays } }
  expect outcome.ending(plan, load) == :faulty
}

test "a run that freezes in spite of its lanes is faulty" {
  plan = plan_of(samples.triangle)
  outcome = run(plan, Load { messages_per_route: 5, may_escape: false }, 1)
  expect outcome.ending(plan, Load { messages_per_route: 5, may_escape: false }) == :frozen
  expect outcome.ending(plan, Load { messages_per_route: 5, may_escape: true }) == :faulty
}

test "a run that leaves extra messages in the buffers is faulty" {
  plan = plan_of(samples.triangle)
  outcome = Outcome {
    ..run(plan, Load { messages_per_route: 5, may_escape: false }, 1),
    audit: Audit { accepted: 6, delivered: 3, strays: 0 },
    gridlock: [],
  }

  expect outcome.ending(plan, Load { messages_per_route: 1 }) == :faulty
}

test "each node is in the range of the thread that's alerted for it" (
  extra: u8,
  threads: ThreadCount,
) {
  crew = Crew { node_count: threads + Int(extra), bells: List.filled(threads, Notify.new()) }
  for node in 0..crew.node_count {
    thread = crew.thread_of(Node(node))
    expect thread < threads and crew.first_node(thread) <= node < crew.first_node(thread + 1)
  }
}
