import ./samples { plan_of }

// The messages in each buffer, oldest first.
type State = List<List<Message>>

fn moved(plan: Plan, take state: State, to: Buffer, message: Message) -> State? {
  if state[plan.number(to)].size >= plan.channel(to).capacity { return none }
  state[plan.number(to)].push(Message { ..message, hops: message.hops + 1 })
  state
}

// The states after one message that's already in the network has moved.
fn after_one_move(plan: Plan, state: State, may_escape: Bool) -> List<State> {
  var states = List<State>()
  for number, buffer in plan.buffers() {
    message = state[number].first() else continue
    var rest = copy state
    _ = rest[number].remove(0)
    match plan.step(buffer, message) {
      :deliver => states.push(rest)
      :forward(next, escape) => if moved(plan, rest, next, message) is some(after) {
        states.push(after)
      } else if may_escape and escape is some(lane) {
        if moved(plan, rest, lane, message) is some(after) { states.push(after) }
      }
    }
  }

  states
}

// Visits every state that endless traffic can reach by the routing rule, in any order of moves, and
// returns whether any of them is frozen.
fn has_frozen_state(text: Str, may_escape: Bool) -> Bool {
  plan = plan_of(text)
  var todo: List<State> = [plan.buffers().map(_ => List<Message>())], seen = Set<State>()
  while todo.pop() is some(state) {
    var next_states = after_one_move(plan, state, may_escape)
    if next_states.is_empty() and state.any(held => not held.is_empty()) { return true }
    for route in 0..plan.network.routes.size {
      message = Message { route, serial: 0, hops: 0 }
      if moved(plan, state, plan.entry(route), message) is some(after) { next_states.push(after) }
    }

    for next in next_states {
      if seen.add(next) { todo.push(next) }
    }
  }

  false
}

test "small cyclic networks can freeze without their lanes, and in no way with them" {
  set_time_limit(120s)
  text: Text = each(
    samples.ring(3, 2),
    samples.ring(3, 3),
    samples.ring(4, 2),
    samples.triangle + "link x a 2\nroute x a b\n",
    "link a b\nlink b c\nroute a b a b c",
    samples.triangle + "tree a b\ntree b c\n",
    samples.triangle + "link h a\nlink h b\ntree h a\ntree h b\ntree b c\n",
    samples.triangle + "link h a\nlink h b\nnolane a b\nnolane a c\n",
  )
  expect has_frozen_state(text, may_escape: false) and not has_frozen_state(text, may_escape: true)
}

test "routes that are free of cycles can't freeze, though they have no lanes" {
  expect plan_of(samples.open_triangle).escapes.lanes.is_empty()
  expect not has_frozen_state(samples.open_triangle, may_escape: true)
}

// Follows every choice that a route's message has, checks that each ends at its destination, and
// returns the waits that it can't avoid, as pairs of buffer numbers.
fn forced_waits(plan: Plan, route: Size) -> List<(Int, Int)> {
  buffers = plan.buffers()
  var waits = List<(Int, Int)>(), todo: List<(Buffer, Size)> = [(plan.entry(route), 1)]
  while todo.pop() is some((held, hops)) {
    expect buffers[plan.number(held)] == held
    expect hops < plan.network.routes[route].hops.size + plan.network.names.size
    match plan.step(held, Message { route, serial: 0, hops }) {
      :deliver => expect plan.channel(held).to == plan.network.routes[route].destination
      :forward(next, escape) => {
        if escape is none { waits.push((plan.number(held), plan.number(next))) }
        for choice in [some(next), escape] {
          buffer = choice else continue
          expect plan.channel(buffer).from == plan.channel(held).to
          todo.push((buffer, hops + 1))
        }
      }
    }
  }

  waits
}

test "every choice leads to the destination, and waits with no escape make no cycle" (seed: u32) {
  file = each(
    samples.random_file(seed, 16),
    samples.random_file_with_trees(seed, 16),
    samples.random_file_with_marks(seed, 16),
  )
  plan = plan_of(file)
  var waits = List<(Int, Int)>()
  for route in 0..plan.network.routes.size { waits.append(forced_waits(plan, route)) }

  // Waits for a buffer that waits for nothing are struck out. Those on a cycle would remain.
  for _ in plan.buffers() {
    waiting = Set.of(waits.map(wait => wait.0))
    waits.retain(wait => waiting.has(wait.1))
  }

  expect waits.is_empty()
}
