// The command line, and the report of `check`. These tests run the real main on a simulated
// machine, and so do others that use `with_tool`, such as those in runs.tests and marks.tests.
import server/scenarios { CommandResult, run_command, write_file }
import ./samples

const chain: Str = "link a b\nlink b c 2 # wide\nroute a b c\nroute c b\n"

pub fn with_tool(scene: fn()) {
  scenarios.run(
    main,
    autostart: false,
    files: [("triangle", samples.triangle), ("chain", chain)],
    scene,
  )
}

// Every command refuses this input in these words, whether it's in a file or on standard input.
pub fn expect_refusal(input: Str, problem: Str) {
  command = each("check", "plan", "run", "run --no-escape")
  with_tool(() => {
    write_file("bad.net", input)
    refused = CommandResult { exit_code: 2, stderr: "gridlock: {problem}\n" }
    expect run_command("{command} bad.net") == refused
    expect run_command("{command} -", input: input) == refused
  })
}

pub const triangle_report: Str = """
  Network: 3 nodes, 6 buffers with 6 slots, 3 routes

  Dependencies: 3
    a->b  waits on  b->c  (route on line 4)  in a cycle
    b->c  waits on  c->a  (route on line 5)  in a cycle
    c->a  waits on  a->b  (route on line 6)  in a cycle

  Dangerous cycles: in 1 group of buffers
    A cycle of 3, among 3 that wait on each other:
      a->b  waits on  b->c  (route on line 4)
      b->c  waits on  c->a  (route on line 5)
      c->a  waits on  a->b  (route on line 6)

  Escape lanes: 4, on 1 spanning tree, for 3 of 3 routes
    b->a  up
    a->c  down
    c->a  up
    a->b  down
    Added space: 4 slots (+66.7%)

  Detours: at 1 of 3 points where a message can escape
    The worst adds 1 hop to the route on line 4:
      route   b c
      escape  b a c

  """

pub const chain_report: Str = """
  Network: 3 nodes, 4 buffers with 6 slots, 2 routes

  Dependencies: 1
    a->b  waits on  b->c  (route on line 3)

  Dangerous cycles: none

  Escape lanes: none needed

  Detours: none

  """

test "check exits with 1 only if there's a cycle" with scenarios {
  with_tool(() => {
    expect run_command("check triangle") == CommandResult { exit_code: 1, stdout: triangle_report }
    expect run_command("check chain") == CommandResult { stdout: chain_report }
    expect run_command("check -", input: chain) == CommandResult { stdout: chain_report }
  })
}

test "one route alone can make a cycle, and get lanes that are no detour" with scenarios {
  with_tool(() => {
    stdout = """
      Network: 3 nodes, 4 buffers with 4 slots, 1 route

      Dependencies: 3
        a->b  waits on  b->a  (route on line 3)  in a cycle
        a->b  waits on  b->c  (route on line 3)
        b->a  waits on  a->b  (route on line 3)  in a cycle

      Dangerous cycles: in 1 group of buffers
        A cycle of 2, among 2 that wait on each other:
          a->b  waits on  b->a  (route on line 3)
          b->a  waits on  a->b  (route on line 3)

      Escape lanes: 2, on 1 spanning tree, for 1 of 1 route
        b->c  down
        a->b  up
        Added space: 2 slots (+50.0%)

      Detours: none

      """
    expect run_command("check -", input: "link a b\nlink b c\nroute a b a b c\n")
      == CommandResult { exit_code: 1, stdout }
  })
}

test "a list of 13 shows its first 12, and says that one is left out" with scenarios {
  with_tool(() => {
    stops = "a b c d e f g h i j k l m n o"
    names = stops.words().list()
    links = List.filled_by(14, i => "link {names[i]} {names[i + 1]}\n").join("")
    stdout = """
      Network: 15 nodes, 28 buffers with 28 slots, 1 route

      Dependencies: 13
        a->b  waits on  b->c  (route on line 15)
        b->c  waits on  c->d  (route on line 15)
        c->d  waits on  d->e  (route on line 15)
        d->e  waits on  e->f  (route on line 15)
        e->f  waits on  f->g  (route on line 15)
        f->g  waits on  g->h  (route on line 15)
        g->h  waits on  h->i  (route on line 15)
        h->i  waits on  i->j  (route on line 15)
        i->j  waits on  j->k  (route on line 15)
        j->k  waits on  k->l  (route on line 15)
        k->l  waits on  l->m  (route on line 15)
        l->m  waits on  m->n  (route on line 15)
        ... and 1 more wait (--all lists them)

      Dangerous cycles: none

      Escape lanes: none needed

      Detours: none

      """
    expect run_command("check -", input: "{links}route {stops}\n") == CommandResult { stdout }
  })
}

test "long lists are shortened, unless --all is given" with scenarios {
  with_tool(() => {
    brief = run_command("check -", input: samples.ring(13, 2)).stdout
    expect brief.count("waits on") == 24 and brief.count("... and 1 more wait ") == 2
    expect brief.contains("... and 12 more lanes ")
    full = run_command("check - --all", input: samples.ring(13, 2)).stdout
    expect full.count("waits on") == 26 and not full.contains("...")
    expect run_command("check -", input: samples.ring(15, 2)).stdout
      .contains("escape  n9 n8 n7 n6 n5 n4 n3 n2 n1 n0 n14 n13 ... n10\n")
  })
}

test "bad input exits with 2" with scenarios {
  with_tool(() => {
    expect run_command("check x")
      == CommandResult { exit_code: 2, stderr: "gridlock: \"x\": no such file or folder\n" }
    expect run_command("plan x") == run_command("check x")
    expect run_command("check -", input: "link a a")
      == CommandResult { exit_code: 2, stderr: "gridlock: line 1: a can't be linked to itself\n" }
  })
}

test "every command refuses a bad capacity, a bad route or a file with no routes" with scenarios {
  (input, problem) = each(
    (
      "link a b\nlink b c 4294967296\nroute a b c\n",
      "line 2: a capacity has to be a whole number from 1 to 4294967295",
    ),
    (
      "link a b\nlink b c\nroute a b c b\n",
      "line 3: the route passes through its own destination, b",
    ),
    ("link a b\ntree a b\n# route a b\n", "there are no routes"),
  )
  expect_refusal(input, problem)
}

test "counts out of range are refused" with scenarios {
  (option, count) = each(("--messages", 0), ("--threads", 0), ("--threads", 257))
  file = each("chain", "-")
  with_tool(() => {
    refused = run_command("run {file} {option} {count}", input: samples.triangle)
    expect refused.exit_code == 2 and refused.stdout == "" and refused.stderr.contains(option)
  })
}

test "the help covers tree lines, marks and the plan" with scenarios {
  with_tool(() => {
    help = run_command("--help").stdout
    expect help.contains("`tree PARENT CHILD`") and help.contains("plan FILE")
    expect help.contains("`nolane NODE NODE`")
  })
}
