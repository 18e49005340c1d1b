// A network with its escape lanes, and the rule for where each message may go next.
import ./cycles
import ./dependencies { Dependencies }
import ./escapes { Escapes }
import ./forest { Lane }
import ./network { Channel, ChannelId, Network }

pub type Buffer = main(ChannelId) | escape(Lane)

// `serial` counts the messages of one route, and `hops` the buffers that this one has entered.
pub data Message { route: Size, serial: Size, hops: Size }

// A message that's forwarded takes `next` if it has room, and otherwise `escape`. If neither has
// room, it waits for both.
pub type Step = deliver | forward(next: Buffer, escape: Buffer?)

pub type Plan {
  pub readonly network: Network,
  pub readonly graph: Dependencies,
  pub readonly is_dangerous: List<Bool>,  // for each route
  pub readonly escapes: Escapes,
} where is_dangerous.size == network.routes.size
  // A route is dangerous just when one of its own waits is on a cycle.
  claim every id, route in @network.routes {
    @is_dangerous[id] == cycles.is_in_cycle(@network, route)
  }

  // A route without escapes only ever waits for buffers on lower levels.
  claim every id, route in @network.routes {
    @is_dangerous[id] or every hop in 1..route.hops.size {
      @graph.level(route.hops[hop]) < @graph.level(route.hops[hop - 1])
    }
  }

pub fn Plan.new(take network: Network) -> Plan {
  claim result.network == network
  claim if not result.is_dangerous.has(true) { result.escapes.lanes.is_empty() }

  // Routes that are already free of cycles get no extra lanes.
  claim if not cycles.has_cycle(network) { result.escapes.lanes.is_empty() }

  graph = Dependencies(network)
  is_dangerous = network.routes.map(route => graph.is_dangerous(route))
  Plan { escapes: Escapes(network, is_dangerous), network, graph, is_dangerous }
}

// Buffers are numbered from 0: first the network's own, and then the lanes.
pub fn Plan.buffers(self) -> List<Buffer> {
  List.filled_by(@network.channels.size, id => Buffer.main(ChannelId(id)))
    + @escapes.lanes.map(lane => Buffer.escape(lane))
}

pub fn Plan.number(self, buffer: Buffer) -> Size {
  match buffer {
    :main(id) => id
    :escape(lane) => @network.channels.size + @escapes.position(lane)
  }
}

pub fn Plan.channel(self, buffer: Buffer) -> Channel {
  match buffer {
    :main(id) => @network.channels[id]
    :escape(lane) => Channel { from: lane.from, to: lane.to, capacity: escapes.lane_capacity }
  }
}

// Whether this message could be in this buffer. `entry` makes it so, and `step` keeps it so.
pub spec fn Plan.may_hold(self, buffer: Buffer, route_id: Size, hops: Int) -> Bool {
  route = @network.routes.get(route_id) else return false
  match buffer {
    :main(id) => 1 <= hops <= route.hops.size and route.hops[hops - 1] == id
    :escape(lane) => @escapes.forest.may_carry(lane, route.destination)
  }
}

// Puts all buffers in one order, with the lanes below the rest.
pub spec fn Plan.rank(self, buffer: Buffer) -> Int {
  match buffer {
    :main(id) => (1 << 32) + @graph.level(id)
    :escape(lane) => @escapes.forest.rank(lane)
  }
}

// The buffer in which a route's messages are accepted.
pub fn Plan.entry(self, route: Size) -> Buffer {
  claim @may_hold(result, route, 1)

  :main(@network.routes[route].hops[0])
}

// Decides what becomes of the message at the head of a buffer.
pub fn Plan.step(self, held: Buffer, message: Message) -> Step {
  // A message on a dangerous route can always wait for an escape lane, and no other can.
  claim if held is :main(_) and result is :forward(_, escape) {
    if @is_dangerous[message.route] { escape is some(:escape(_)) } else { escape is none }
  }

  // Once it's in the lanes, it stays in them.
  claim if held is :escape(_) and result is :forward(next, escape) {
    next is :escape(_) and escape is none
  }

  // One of the buffers that it waits for has a lower rank.
  claim if @may_hold(held, message.route, message.hops) and result is :forward(next, escape) {
    @rank(escape else next) < @rank(held)
      and @may_hold(next, message.route, message.hops + 1)
      and @may_hold(escape else next, message.route, message.hops + 1)
  }

  route = @network.routes[message.route]
  at = @channel(held).to
  if at == route.destination { return :deliver }

  match held {
    :escape(_) => :forward(:escape(@escapes.forest.next_lane(at, route.destination)), none)
    :main(_) => {
      next = Buffer.main(route.hops[message.hops])
      if not @is_dangerous[message.route] { return :forward(next, none) }
      :forward(next, Buffer.escape(@escapes.forest.next_lane(at, route.destination)))
    }
  }
}

// A full buffer, and the message at its head.
pub data Head { buffer: Buffer, message: Message }

// Whether the message can be delivered, or has a choice of a buffer that isn't one of these.
pub spec fn has_way_out(step: Step, full: [Head]) -> Bool {
  match step {
    :deliver => true
    :forward(next, escape) => every other in full { other.buffer != (escape else next) }
  }
}

// A gridlock is a set of full buffers whose messages wait only for buffers of that set. There's no
// such set, because the message in its lowest buffer always has a way out.
pub proof fn no_gridlock(plan: Plan, full: [Head]) {
  require not full.is_empty()
  require every head in full {
    plan.may_hold(head.buffer, head.message.route, head.message.hops)
  }

  claim any head in full { has_way_out(plan.step(head.buffer, head.message), full) }

  lowest = full[find_lowest(plan, full)]
  prove has_way_out(plan.step(lowest.buffer, lowest.message), full)
}

spec fn find_lowest(plan: Plan, heads: [Head]) -> Int {
  claim heads.is_empty() or 0 <= result < heads.size
  claim every head in heads { plan.rank(heads[result].buffer) <= plan.rank(head.buffer) }

  if heads.size <= 1 { return 0 }
  last = heads.size - 1
  earlier = find_lowest(plan, heads[..last])
  if plan.rank(heads[last].buffer) < plan.rank(heads[earlier].buffer) { last } else { earlier }
}
