// What `nolane` lines do to the trees, the lanes and each command. How the lines themselves are
// read is tested in network.tests.
import graph { UnionFind }
import server/scenarios { CommandResult, run_command, write_file }
import ./blueprint
import ./escapes { escapes_for, lane_names }
import ./main { expect_refusal, with_tool }
import ./network
import ./plain
import ./report
import ./samples { cut_off, plan_of, triangle_links, triangle_routes }

test "a mark that's joined to a comment is part of it" with scenarios {
  with_tool(() => {
    unmarked = run_command("plan triangle")
    expect unmarked.exit_code == 0 and unmarked.stdout.contains("lane a c down 2 2\n")
    expect run_command("plan -", input: samples.triangle + "# endnolane c a\n") == unmarked
  })
}

test "every command refuses a bad mark, or a tree line on a marked link" with scenarios {
  (input, problem) = each<(Text, Str)>(
    (
      samples.triangle.replace("link c a", "nolane c a\nlink c a"),
      "line 3: no link above this line joins c and a",
    ),
    (
      samples.triangle + "tree a b\ntree a c\nnolane c a\n",
      "line 9: the link between c and a is in a tree, so it can't be marked",
    ),
    (
      "{triangle_links}nolane a b\nroute a b c\ntree b a\n",
      "line 6: the link between b and a is marked, so it can't be in a tree",
    ),
  )
  expect_refusal(input, problem)
}

test "a mark leaves routes that are free of cycles as they are" with scenarios {
  with_tool(() => {
    stdout = """
      Network: 3 nodes, 6 buffers with 6 slots, 2 routes

      Dependencies: 2
        a->b  waits on  b->c  (route on line 5)
        b->c  waits on  c->a  (route on line 6)

      Dangerous cycles: none

      Escape lanes: none needed

      Detours: none

      """
    input = "{triangle_links}nolane a b\nroute a b c\nroute b c a\n"
    expect run_command("check -", input: input) == CommandResult { stdout }
  })
}

test "a file may have both trees and marks, on different links" with scenarios {
  with_tool(() => {
    stdout = """
      tree a b
      tree b c
      node a 0
      node b 1
      node c 2
      lane a b down 1 2
      lane b c down 2 2
      lane b a up
      lane c b up
      escape 4 a c
      escape 5 b a
      escape 6 c b

      """
    input = samples.triangle + "tree a b\nnolane a c\ntree b c\n"
    expect run_command("plan -", input: input) == CommandResult { stdout }
  })
}

test "the tool's own trees keep off marked links" with scenarios {
  with_tool(() => {
    one_tree = """
      tree b a
      tree b c
      node b 0
      node a 1
      node c 2
      lane b a down 1 1
      lane b c down 2 2
      lane a b up
      lane c b up
      escape 4 a c
      escape 5 b a
      escape 6 c b

      """
    expect run_command("plan -", input: samples.triangle + "nolane c a\n")
      == CommandResult { stdout: one_tree }

    two_trees = """
      tree c a
      tree c b
      tree q p
      tree q r
      node c 0
      node a 1
      node b 2
      node q 3
      node p 4
      node r 5
      lane c a down 1 1
      lane c b down 2 2
      lane a c up
      lane b c up
      lane q p down 4 4
      lane q r down 5 5
      lane p q up
      lane r q up
      escape 9 a c
      escape 10 b a
      escape 11 c b
      escape 12 p r
      escape 13 q p
      escape 14 r q

      """
    input = "{triangle_links}link p q\nlink q r\nlink r p\nnolane a b\nnolane p r\n"
      + "{triangle_routes}route p q r\nroute q r p\nroute r p q\n"
    expect run_command("plan -", input: input) == CommandResult { stdout: two_trees }
  })
}

test "a marked link keeps its buffers and routes, and the tree is rooted opposite" with scenarios {
  with_tool(() => {
    file = """
      link a b 2
      link b c
      link c d
      link d e
      link e a
      nolane b a   # another team owns this link
      route a b c
      route b c d
      route c d e
      route d e a
      route e a b
      nolane a b

      """
    stdout = """
      Network: 5 nodes, 10 buffers with 12 slots, 5 routes

      Dependencies: 5
        a->b  waits on  b->c  (route on line 7)   in a cycle
        b->c  waits on  c->d  (route on line 8)   in a cycle
        c->d  waits on  d->e  (route on line 9)   in a cycle
        d->e  waits on  e->a  (route on line 10)  in a cycle
        e->a  waits on  a->b  (route on line 11)  in a cycle

      Dangerous cycles: in 1 group of buffers
        A cycle of 5, among 5 that wait on each other:
          a->b  waits on  b->c  (route on line 7)
          b->c  waits on  c->d  (route on line 8)
          c->d  waits on  d->e  (route on line 9)
          d->e  waits on  e->a  (route on line 10)
          e->a  waits on  a->b  (route on line 11)

      Escape lanes: 8, on 1 spanning tree, for 5 of 5 routes
        b->c  up
        c->d  up
        d->e  down
        e->a  down
        a->e  up
        e->d  up
        c->b  down
        d->c  down
        Added space: 8 slots (+66.7%)

      Detours: at 1 of 5 points where a message can escape
        The worst adds 3 hops to the route on line 11:
          route   a b
          escape  a e d c b

      """
    write_file("five.net", file)
    expect run_command("check five.net") == CommandResult { exit_code: 1, stdout }

    drained = run_command("run five.net --messages 20 --all")
    expect drained.exit_code == 0 and drained.stdout.contains("(escape)")
    expect ["a->b", "b->a"].all(hop => not drained.stdout.contains("{hop} (escape)"))
  })
}

test "where marks cut the dangerous links apart, the tree goes round by others" with scenarios {
  with_tool(() => {
    input = samples.triangle
      + "link a x\nlink x y\nlink y b\nlink y far\nlink far farther\nnolane a b\nnolane a c\n"
    stdout = """
      tree y b
      tree b c
      tree y x
      tree x a
      node y 0
      node b 1
      node c 2
      node x 3
      node a 4
      lane y b down 1 2
      lane y x down 3 4
      lane b c down 2 2
      lane b y up
      lane c b up
      lane x a down 4 4
      lane x y up
      lane a x up
      escape 4 a c
      escape 5 b a
      escape 6 c b

      """
    expect run_command("plan -", input: input) == CommandResult { stdout }

    drained = run_command("run - --messages 20 --all", input: input)
    expect drained.exit_code == 0 and drained.stdout.contains("x->y (escape)")
  })
}

test "a way round leaves out a spare link that branches off it" with scenarios {
  with_tool(() => {
    input =
      samples.triangle + "link a x\nlink x y\nlink y c\nlink x spare\nnolane b a\nnolane c a\n"
    stdout = """
      tree y c
      tree c b
      tree y x
      tree x a
      node y 0
      node c 1
      node b 2
      node x 3
      node a 4
      lane y c down 1 2
      lane y x down 3 4
      lane c b down 2 2
      lane c y up
      lane b c up
      lane x a down 4 4
      lane x y up
      lane a x up
      escape 4 a c
      escape 5 b a
      escape 6 c b

      """
    expect run_command("plan -", input: input) == CommandResult { stdout }
  })
}

test "every command refuses marks that leave a message no way to escape" with scenarios {
  (marks, problem) = each<(Str, Text)>(
    ("nolane a b\nnolane a c\n", cut_off(5, "c->a")),
    ("link c x\nnolane x c\nroute a b c x\n", cut_off(9, "c->x")),
    ("link a x\nlink x b\nnolane a b\nnolane a c\nnolane b x\n", cut_off(5, "c->a")),
    (
      "link a x\nlink x b\nlink c y\nnolane a b\nnolane a c\nnolane c y\nroute a b c y\n",
      cut_off(13, "c->y"),
    ),
    ("nolane a b\nnolane a c\nlink a a\n", "line 9: a can't be linked to itself"),
  )
  expect_refusal(samples.triangle + marks, problem)
}

test "a marked last hop with no way round is refused, unless the route ends before it"
    with scenarios {
  with_tool(() => {
    rest = "{triangle_links}link c log\nnolane c log\nroute b c a\nroute c a b\n"
    expect run_command("check -", input: rest + "route a b c log\n")
      == CommandResult { exit_code: 2, stderr: "gridlock: {cut_off(8, "c->log")}\n" }

    shortened = run_command("check -", input: rest + "route a b c\n")
    expect shortened.exit_code == 1 and shortened.stdout.contains("for 3 of 3 routes\n")
  })
}

test "a mark changes nothing on a link that forwards no dangerous route" {
  spurs = "link x a\nlink c y\nroute x a b c\nroute b c y\n"
  expect lane_names(samples.triangle + spurs + "nolane a x\nnolane c y\n")
    == lane_names(samples.triangle + spurs)
}

test "a way round is only sought if marks cut the dangerous links apart" {
  hub = "link h a\nlink h b\nlink h c\n"
  expect lane_names(samples.triangle + hub + "nolane a b\n") == ["a->c", "b->c", "c->a", "c->b"]
}

test "two groups only share a tree if a way round passes from one to the other" {
  both = samples.triangle + samples.ring(3, 2) + "nolane a b\nnolane a c\nlink a n0\n"
  expect escapes_for(network.parse(both + "link a x\nlink x b\n")).forest.roots.size == 2
  expect escapes_for(network.parse(both + "link n1 b\n")).forest.roots.size == 1
}

fn has_mark(file: Str, a: Str, b: Str) -> Bool {
  file.contains("nolane {a} {b}\n") or file.contains("nolane {b} {a}\n")
}

// The line of the first dangerous route with a forwarder that can't reach its destination at all
// without a marked link.
fn first_cut_off(file: Str) -> Int? {
  sample = network.parse(file)
  var groups = UnionFind.new()
  for link in sample.channels {
    if has_mark(file, sample.names[link.from], sample.names[link.to]) { continue }
    _ = groups.union(link.from, link.to)
  }

  for route in plain.dangerous_routes(sample) {
    for hop in route.hops[1..] {
      if groups.find(sample.channels[hop].from) != groups.find(route.destination) {
        return route.line
      }
    }
  }

  none
}

test "a plan keeps off every mark, and is only refused if no plan could" (seed: u32) {
  file = samples.random_file_with_marks(seed, 12, cut_chance: 0.1)
  plan = plan_of(file) catch e {
    expect first_cut_off(file) is some(line) and e.message.starts_with("line {line}: ")
    return
  }

  expect first_cut_off(file) is none
  for line in blueprint.text(plan).lines() {
    if line.split(' ').list() is ["tree" | "lane", a, b, ..] { expect not has_mark(file, a, b) }
  }

  // The rest is as if the same trees had been given, with no marks.
  unmarked = file.replace("nolane", "#")
  tree_lines = blueprint.text(plan).lines().filter(line => line.starts_with("tree "))
  expect blueprint.text(plan) == plain.plan_text(network.parse(unmarked + tree_lines.join("\n")))
  expect report.analysis(plan, :full) == report.analysis(plan_of(unmarked), :full)
}

test "the drawn marks are often refused, and often need a way round" {
  files = List.filled_by(100, seed => samples.random_file_with_marks(u32(seed), 8, cut_chance: 0.1))
  accepted = files.filter(file => first_cut_off(file) is none)
  expect files.size - accepted.size >= 10
  expect accepted.count(file => blueprint.text(plan_of(file)).contains("lane spare")) >= 10
}
