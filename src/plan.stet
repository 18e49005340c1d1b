// A network with its escape lanes, and the rule for where each message may go next.
import ./cycles
import ./dependencies { Dependencies }
import ./escapes { Escapes }
import ./forest { Lane }
import ./network { Channel, ChannelId, Network }
import ./trees

pub type Buffer = main(ChannelId) | escape(Lane)

// `serial` counts the messages of one route, and `hops` the buffers that this one has entered.
pub data Message { route: Size, serial: Size, hops: Size }

// A message that's forwarded takes `next` if it has room, and otherwise `escape`. If neither has
// room, it waits for both.
pub type Step = deliver | forward(next: Buffer, escape: Buffer?)

pub type Plan {
  pub readonly network: Network,
  pub readonly graph: Dependencies,
  pub readonly is_dangerous: List<Bool>,  // for each route
  pub readonly escapes: Escapes,
} where is_dangerous.size == network.routes.size
  // The graph has just the routes' waits, and its levels show which of them are on cycles.
  claim dependencies.are_waits_of(@network, @graph.waits)
  claim dependencies.are_levels_of(@network, @graph.levels)

  // A route is dangerous just when one of its own waits is on a cycle.
  claim every id, route in @network.routes {
    @is_dangerous[id] == cycles.is_in_cycle(@network, route)
  }

  // A route without escapes only ever waits for buffers on lower levels.
  claim every id, route in @network.routes {
    @is_dangerous[id] or every hop in 1..route.hops.size {
      @graph.level(route.hops[hop]) < @graph.level(route.hops[hop - 1])
    }
  }

  // Every lane that a dangerous route could use has been added, and no other.
  claim every id, route in @network.routes {
    if @is_dangerous[id] { @escapes.serves_route(@network, route) }
  }
  claim every lane in @escapes.lanes {
    escapes.is_needed(@escapes.forest, lane, @network, @is_dangerous)
      and @network.are_linked(lane.from, lane.to)
  }
  claim if not @is_dangerous.has(true) { @escapes.lanes.is_empty() }
  claim @escapes.forest.node_count() == @network.names.size

  // If the file has tree lines, no tree has an edge that isn't one of them.
  claim trees.keeps_to_tree_lines(@escapes.forest, @network)

  // No tree's edge and no lane lies on a marked link.
  claim trees.keeps_off_marks(@escapes.forest, @network)
  claim every lane in @escapes.lanes { @network.allows_lanes(lane.from, lane.to) }

// Fails if the file's own trees or marks leave a dangerous route without a way to its destination.
pub fn Plan.new(take network: Network) -> Plan {
  claim if succeeds { result.network == network }

  // A file without tree lines or marks is never refused.
  claim if not network.has_trees() and network.marks.is_empty() { succeeds }

  // Routes that are already free of cycles get no extra lanes.
  claim if not cycles.has_cycle(network) { succeeds and result.escapes.lanes.is_empty() }

  graph = Dependencies(network)
  is_dangerous = network.routes.map(route => graph.is_dangerous(route))
  Plan { escapes: Escapes(network, is_dangerous), network, graph, is_dangerous }
}

pub fn Plan.has_cycle(self) -> Bool {
  claim result == cycles.has_cycle(@network)

  @is_dangerous.has(true)
}

// A group of buffers is reported if the routes have a cycle, and only then.
pub proof fn cycles_are_reported(plan: Plan) {
  claim if plan.graph.tangles() returns tangles {
    tangles.is_empty() == not cycles.has_cycle(plan.network)
  }
}

// Lanes add at most 2(n - 1) slots to a network of n nodes.
pub proof fn added_space_is_small(plan: Plan) {
  require plan.network.names.size >= 1
  claim plan.escapes.lanes.sum(lane => plan.channel(:escape(lane)).capacity)
    <= 2 * (plan.network.names.size - 1)

  escapes.lanes_are_few(plan.escapes)
}

pub spec fn Plan.has(self, buffer: Buffer) -> Bool {
  match buffer {
    :main(id) => id < @network.channels.size
    :escape(lane) => @escapes.lanes.has(lane)
  }
}

// Buffers are numbered from 0: first the network's own, and then the lanes.
pub spec fn Plan.is_number_of(self, number: Int, buffer: Buffer) -> Bool {
  match buffer {
    :main(id) => id < @network.channels.size and number == id
    :escape(lane) => @escapes.lanes.get(number - @network.channels.size) == lane
  }
}

pub fn Plan.buffers(self) -> List<Buffer> {
  claim result.size == @network.channels.size + @escapes.lanes.size
  claim every number, buffer in result { @is_number_of(number, buffer) }

  List.filled_by(@network.channels.size, id => Buffer.main(ChannelId(id)))
    + @escapes.lanes.map(lane => Buffer.escape(lane))
}

pub fn Plan.number(self, buffer: Buffer) -> Size {
  claim if @has(buffer) { @is_number_of(result, buffer) }

  match buffer {
    :main(id) => id
    :escape(lane) => @network.channels.size + @escapes.position(lane)
  }
}

// Each buffer has a number of its own, which is its place in `buffers`.
pub proof fn numbers_are_distinct(plan: Plan, a: Buffer, b: Buffer) {
  require plan.has(a), plan.has(b)
  claim plan.number(a) returns _
  claim (plan.number(a) == plan.number(b)) == (a == b)
  claim if plan.buffers() returns buffers { buffers.get(plan.number(a)) == a }
}

pub fn Plan.channel(self, buffer: Buffer) -> Channel {
  match buffer {
    :main(id) => @network.channels[id]
    :escape(lane) => Channel { from: lane.from, to: lane.to, capacity: escapes.lane_capacity }
  }
}

// Whether this message could be in this buffer. `entry` makes it so, and `step` keeps it so.
pub spec fn Plan.may_hold(self, buffer: Buffer, route_id: Size, hops: Int) -> Bool {
  route = @network.routes.get(route_id) else return false
  match buffer {
    :main(id) => 1 <= hops <= route.hops.size and route.hops[hops - 1] == id
    :escape(lane) => @has(buffer)
      and @escapes.forest.may_carry(lane, route.destination)
      and @escapes.serves(lane.to, route.destination)
  }
}

// The most buffers that a message in this one may still enter. In the lanes it's exact.
pub spec fn Plan.hops_left(self, buffer: Buffer, route_id: Size, hops: Int) -> Int {
  route = @network.routes.get(route_id) else return 0
  match buffer {
    :main(_) => route.hops.size - hops + @network.names.size - 1
    :escape(lane) => @escapes.forest.distance(lane.to, route.destination)
  }
}

pub spec fn Step.offers(self, buffer: Buffer) -> Bool {
  self is :forward(next, escape) and (buffer == next or escape == buffer)
}

// Puts all buffers in one order, with the lanes below the rest.
pub spec fn Plan.rank(self, buffer: Buffer) -> Int {
  match buffer {
    :main(id) => forest.max_rank + 1 + @graph.level(id)
    :escape(lane) => @escapes.forest.rank(lane)
  }
}

// The buffer in which a route's messages are accepted.
pub fn Plan.entry(self, route: Size) -> Buffer {
  claim @may_hold(result, route, 1)

  :main(@network.routes[route].hops[0])
}

// Decides what becomes of the message at the head of a buffer.
pub fn Plan.step(self, held: Buffer, message: Message) -> Step {
  // A message is delivered at its destination, and nowhere else.
  claim (result is :deliver) == (@channel(held).to == @network.routes[message.route].destination)

  // Until it escapes, its first choice is the next buffer on its route.
  claim if held is :main(_) and result is :forward(next, _) {
    next == :main(@network.routes[message.route].hops[message.hops])
  }

  // Each buffer that it's offered exists, starts at the node that holds it, and brings it nearer.
  claim every offered: Buffer {
    if @may_hold(held, message.route, message.hops) and result.offers(offered) {
      @has(offered)
        and @channel(offered).from == @channel(held).to
        and @may_hold(offered, message.route, message.hops + 1)
        and 0
          <= @hops_left(offered, message.route, message.hops + 1)
          < @hops_left(held, message.route, message.hops)
    }
  }

  // A message on a dangerous route can always wait for an escape lane, and no other can.
  claim if held is :main(_) and result is :forward(_, escape) {
    if @is_dangerous[message.route] { escape is some(:escape(_)) } else { escape is none }
  }

  // Once it's in the lanes, it stays in them.
  claim if held is :escape(_) and result is :forward(next, escape) {
    next is :escape(_) and escape is none
  }

  // One of the buffers that it waits for has a lower rank.
  claim if @may_hold(held, message.route, message.hops) and result is :forward(next, escape) {
    @rank(escape else next) < @rank(held)
  }

  route = @network.routes[message.route]
  at = @channel(held).to
  if at == route.destination { return :deliver }

  match held {
    :escape(_) => :forward(:escape(@escapes.forest.next_lane(at, route.destination)), none)
    :main(_) => {
      next = Buffer.main(route.hops[message.hops])
      if not @is_dangerous[message.route] { return :forward(next, none) }
      :forward(next, Buffer.escape(@escapes.forest.next_lane(at, route.destination)))
    }
  }
}

// There's always a next step for a message, so deciding it can't panic.
pub proof fn has_a_step(plan: Plan, held: Buffer, message: Message) {
  require plan.may_hold(held, message.route, message.hops)
  claim plan.has(held)
  claim plan.step(held, message) returns _

  route = plan.network.routes[message.route]
  at = plan.channel(held).to
  if at != route.destination and (held is :escape(_) or plan.is_dangerous[message.route]) {
    // Wherever it may take a lane, it's in the same tree as its destination.
    forest.has_next_lane(plan.escapes.forest, at, route.destination)
  }
}

// The buffers that a message has entered so far, each of which it was offered in the one before.
pub spec fn is_journey(plan: Plan, route: Size, serial: Size, buffers: [Buffer]) -> Bool {
  buffers.first() == plan.entry(route) and every hops in 1..buffers.size {
    plan.step(buffers[hops - 1], Message { route, serial, hops }).offers(buffers[hops])
  }
}

// Whichever choices a message takes, it's soon delivered. It always has a step, and it can only be
// forwarded so often: its journey is less than n hops longer than its route, for n nodes.
pub proof fn every_journey_ends(plan: Plan, route: Size, serial: Size, buffers: [Buffer]) {
  require route < plan.network.routes.size
  require is_journey(plan, route, serial, buffers)
  claim buffers.size < plan.network.routes[route].hops.size + plan.network.names.size
  claim plan.may_hold(buffers[buffers.size - 1], route, buffers.size)

  most = plan.network.routes[route].hops.size + plan.network.names.size - 1
  prove every i in 0..buffers.size {
    plan.may_hold(buffers[i], route, i + 1)
      and 0 <= plan.hops_left(buffers[i], route, i + 1) < most - i
  }
}

// A full buffer, and the message at its head.
pub data Head { buffer: Buffer, message: Message }

// Whether the message can be delivered, or has a choice of a buffer that isn't one of these.
pub spec fn has_way_out(step: Step, full: [Head]) -> Bool {
  match step {
    :deliver => true
    :forward(next, escape) => every other in full { other.buffer != (escape else next) }
  }
}

// A gridlock is a set of full buffers whose messages wait only for buffers of that set. There's no
// such set, because the message in its lowest buffer always has a way out.
pub proof fn no_gridlock(plan: Plan, full: [Head]) {
  require not full.is_empty()
  require every head in full {
    plan.may_hold(head.buffer, head.message.route, head.message.hops)
  }

  claim any head in full { has_way_out(plan.step(head.buffer, head.message), full) }

  lowest = full[find_lowest(plan, full)]
  has_a_step(plan, lowest.buffer, lowest.message)
  prove has_way_out(plan.step(lowest.buffer, lowest.message), full)
}

spec fn find_lowest(plan: Plan, heads: [Head]) -> Int {
  claim heads.is_empty() or 0 <= result < heads.size
  claim every head in heads { plan.rank(heads[result].buffer) <= plan.rank(head.buffer) }

  if heads.size <= 1 { return 0 }
  last = heads.size - 1
  earlier = find_lowest(plan, heads[..last])
  if plan.rank(heads[last].buffer) < plan.rank(heads[earlier].buffer) { last } else { earlier }
}
