// Why the levels that `are_components` accepts show exactly the cycles.
part of dependencies

spec data Marks { is_marked: List<Bool> }

// Whether the marks cover the starts, and pass along each edge.
spec fn is_closed(marks: [Bool], edges: [(Int, Int)], starts: [Int]) -> Bool {
  (every start in starts { marks.get(start) == true }) and every (from, to) in edges {
    if marks.get(from) == true { marks.get(to) == true }
  }
}

// Whether anything that's true of the starts, and passes along each edge, is true of every buffer.
spec fn spreads_to_all(buffer_count: Int, edges: [(Int, Int)], starts: [Int]) -> Bool {
  every marks: Marks {
    if is_closed(marks.is_marked, edges, starts) {
      every buffer in 0..buffer_count { marks.is_marked.get(buffer) == true }
    }
  }
}

proof fn search_spreads(buffer_count: Int, edges: [(Int, Int)], starts: [Int], reached: [u32]) {
  require every i in 0..reached.size {
    starts.has(Int(reached[i])) or any j in 0..i { edges.has((Int(reached[j]), Int(reached[i]))) }
  }

  require every buffer in 0..buffer_count {
    any i in 0..reached.size { reached[i] == buffer }
  }

  claim spreads_to_all(buffer_count, edges, starts)

  prove every marks: Marks {
    if is_closed(marks.is_marked, edges, starts) {
      every buffer in 0..buffer_count { marks.is_marked.get(buffer) == true }
    }
  } by {
    prove every i in 0..reached.size { marks.is_marked.get(reached[i]) == true }
  }
}

proof fn spread(buffer_count: Int, edges: [(Int, Int)], starts: [Int], marks: Marks) {
  require spreads_to_all(buffer_count, edges, starts), is_closed(marks.is_marked, edges, starts)
  claim every buffer in 0..buffer_count { marks.is_marked.get(buffer) == true }
}

// Each buffer leads to its level's start, which leads to every other buffer on that level.
proof fn levels_are_connected(
  network: Network,
  levels: [u32],
  starts: [Int],
  inner: [(Int, Int)],
  backward: [(Int, Int)],
) {
  require every i, start in starts { 0 <= start < levels.size and levels[start] == i }
  require every (held, wanted) in inner {
    0 <= held < levels.size
      and 0 <= wanted < levels.size
      and levels[held] == levels[wanted]
      and waits_on(network, held, wanted)
  }

  require every (wanted, held) in backward { inner.has((held, wanted)) }
  require spreads_to_all(levels.size, inner, starts), spreads_to_all(levels.size, backward, starts)
  claim every a in 0..levels.size {
    every b in 0..levels.size {
      if levels[a] == levels[b] { leads_to(network, a, b) }
    }
  }

  buffers = range_list(0, levels.size)
  from_start = buffers.map(b => leads_to(network, start_of(levels, starts, b), b))
  to_start = buffers.map(b => leads_to(network, b, start_of(levels, starts, b)))
  prove every start in starts { from_start[start] and to_start[start] } by {
    cycles.leads_to_itself(network, start)
  }

  prove every (held, wanted) in inner {
    if from_start[held] { from_start[wanted] }
  } by {
    cycles.wait_leads(network, held, wanted)
    cycles.leads_on(network, start_of(levels, starts, held), held, wanted)
  }

  prove every (held, wanted) in inner {
    if to_start[wanted] { to_start[held] }
  } by {
    cycles.wait_leads(network, held, wanted)
    cycles.leads_on(network, held, wanted, start_of(levels, starts, held))
  }

  spread(levels.size, inner, starts, Marks { is_marked: from_start })
  spread(levels.size, backward, starts, Marks { is_marked: to_start })
  prove every a in 0..levels.size {
    every b in 0..levels.size {
      if levels[a] == levels[b] { leads_to(network, a, b) }
    }
  } by {
    prove to_start[a] and from_start[b]
    cycles.leads_on(network, a, start_of(levels, starts, a), b)
  }
}

spec fn start_of(levels: [u32], starts: [Int], buffer: Int) -> Int {
  starts.get(level(levels, buffer)) else 0
}

proof fn level_shows_cycle(network: Network, levels: [u32], held: Int, wanted: Int) {
  require are_levels_of(network, levels), waits_on(network, held, wanted)
  claim level(levels, wanted) <= level(levels, held)
  claim (level(levels, wanted) == level(levels, held)) == leads_to(network, wanted, held)

  if leads_to(network, wanted, held) { cycles.leads_no_higher(network, levels, wanted, held) }
}
