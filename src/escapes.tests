import random
import ./dependencies { Dependencies }
import ./plain
import ./samples

pub fn escapes_for(sample: Network) -> Escapes {
  graph = Dependencies(sample)
  Escapes(sample, sample.routes.map(route => graph.is_dangerous(route)))
}

pub fn lane_names(text: Str) -> List<Text> {
  sample = network.parse(text)
  escapes_for(sample).lanes.map(lane => sample.hop_name(lane.from, lane.to)).sorted()
}

test "a ring gets lanes on all of its links but one" {
  expect lane_names(samples.triangle) == ["a->b", "a->c", "b->a", "c->a"]
}

test "routes that only feed a cycle, or leave it, add no lanes" {
  spurs = "link x a\nlink y x\nroute y x a b\nroute c a x y\nroute a c b\n"
  expect lane_names(samples.triangle + spurs) == lane_names(samples.triangle)
}

test "the file's trees get only the lanes that a message could use" {
  spurs = "link x a\nlink b y\nroute x a b c\nroute b y\n"
  expect lane_names(samples.triangle + spurs + "tree y b\ntree b a\ntree b c\n")
    == ["a->b", "b->a", "b->c", "c->b"]
  expect lane_names(samples.triangle.replace("route c a b", "tree c a")).is_empty()
}

test "the worst detour in a ring goes all the way back round" {
  detours = escapes_for(network.parse(samples.ring(9, 2))).detours
  expect (detours.point_count, detours.longer_count, detours.most_extra_hops) == (9, 1, 7)
}

test "the lanes are exactly those on the paths from routes that are in a cycle" (seed: u32) {
  sample = samples.random_network(seed, 12)
  escapes = escapes_for(sample)
  var needed = Set<Lane>(), extra_hops = List<Int>(), links = Set<(Node, Node)>()
  for route in plain.dangerous_routes(sample) {
    for i in 1..route.hops.size {
      path = escapes.forest.path(sample.channels[route.hops[i - 1]].to, route.destination)
      needed.extend(path)
      extra_hops.push(i + path.size - route.hops.size)
      links.add((sample.channels[route.hops[i]].from, sample.channels[route.hops[i]].to))
    }
  }

  expect Set.of(escapes.lanes) == needed and escapes.lanes.size == needed.size
  expect escapes.lanes.size <= 2 * (sample.names.size - 1)
  for position, lane in escapes.lanes {
    expect escapes.position(lane) == position
    expect links.has((lane.from, lane.to)) or links.has((lane.to, lane.from))
  }

  expect escapes.detours.point_count == extra_hops.size
  expect escapes.detours.longer_count == extra_hops.count(extra => extra > 0)
  expect escapes.detours.most_extra_hops == max(extra_hops.max() else 0, 0)
}

// Shortcuts and leaps only grow long in deep trees, which those networks don't have.
test "on long branches, lanes and detours are those of a plain walk" (seed: u32) {
  var rng = random.new(seed), text = "link 0 1\n"
  rails = rng.between(2, 4)
  for node in 2..100 {
    text.add("link {node} {node - 1}\n")
    if node >= rails { text.add("link {node} {node - rails}\n") }
  }

  var links = network.parse(text + "route 0 1").channels.filter(link => link.from < link.to)
  rng.shuffle(edit links)
  for link in links { text.add("route {link.from} {link.to} {link.from}\n") }
  sample = network.parse(text)
  escapes = Escapes(sample, sample.routes.map(_ => true))
  paths = links.map(link => escapes.forest.path(link.to, link.from))
  for i, link in links {
    expect escapes.forest.path_size(link.to, link.from) == paths[i].size
  }

  expect Set.of(escapes.lanes) == Set.of(paths.flatten())
  expect escapes.detours.longer_count == paths.count(path => path.size > 1)
  expect paths.map(path => path.size - 1).max() == escapes.detours.most_extra_hops
}
