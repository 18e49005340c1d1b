import random
import ./network { Node }

test "of two ways round a gap, the shorter is taken, and nothing that leads elsewhere" {
  long: List<Link> = [(0, 2), (2, 3), (3, 4), (4, 1)]
  short: List<Link> = [(0, 5), (5, 6), (6, 1)]
  allowed = each(long + short, short + long) + [(5, 7), (8, 9)]
  expect across(10, [(0, 1)], [], allowed).sorted() == short
}

test "a way round may begin further along the links that are kept" {
  kept: List<Link> = [(0, 2), (2, 4), (1, 3), (3, 5)]
  expect across(6, [(0, 1)], kept, kept + [(4, 5), (2, 3)]) == [(2, 3)]
}

const node_count = 14

fn random_link(edit rng: random.Rng) -> Link {
  (Node(rng.below(node_count)), Node(rng.below(node_count)))
}

fn connected(gaps: [Link], links: [Link]) -> List<Bool> {
  var groups = UnionFind.new()
  for (a, b) in links { _ = groups.union(a, b) }
  gaps.map(((a, b)) => groups.find(a) == groups.find(b))
}

test "every gap that can be crossed is crossed, and no bridge could be left out" (seed: u32) {
  var rng = random.new(seed)
  gaps = List.filled_by(rng.between(0, 4), _ => random_link(edit rng))
  allowed = List.filled_by(rng.between(0, 24), _ => random_link(edit rng))
  kept = allowed.filter(_ => rng.chance(0.3))
  bridges = across(node_count, gaps, kept, allowed)
  expect bridges.all(bridge => allowed.has(bridge))
  expect connected(gaps, kept + bridges) == connected(gaps, allowed)
  for i in 0..bridges.size {
    expect connected(gaps, kept + bridges[..i] + bridges[i + 1..]) != connected(gaps, allowed)
  }
}
