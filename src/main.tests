// These tests run the real main on a simulated machine.
import server/scenarios { CommandResult, run_command, write_file }
import ./plain
import ./samples { stranded, triangle_links, triangle_routes }

const chain: Str = "link a b\nlink b c 2 # wide\nroute a b c\nroute c b\n"

pub fn with_tool(scene: fn()) {
  scenarios.run(
    main,
    autostart: false,
    files: [("triangle", samples.triangle), ("chain", chain)],
    scene,
  )
}

// Every command refuses this input in these words, whether it's in a file or on standard input.
pub fn expect_refusal(input: Str, problem: Str) {
  command = each("check", "plan", "run", "run --no-escape")
  with_tool(() => {
    write_file("bad.net", input)
    refused = CommandResult { exit_code: 2, stderr: "gridlock: {problem}\n" }
    expect run_command("{command} bad.net") == refused
    expect run_command("{command} -", input: input) == refused
  })
}

pub const triangle_report: Str = """
  Network: 3 nodes, 6 buffers with 6 slots, 3 routes

  Dependencies: 3
    a->b  waits on  b->c  (route on line 4)  in a cycle
    b->c  waits on  c->a  (route on line 5)  in a cycle
    c->a  waits on  a->b  (route on line 6)  in a cycle

  Dangerous cycles: in 1 group of buffers
    A cycle of 3, among 3 that wait on each other:
      a->b  waits on  b->c  (route on line 4)
      b->c  waits on  c->a  (route on line 5)
      c->a  waits on  a->b  (route on line 6)

  Escape lanes: 4, on 1 spanning tree, for 3 of 3 routes
    b->a  up
    a->c  down
    c->a  up
    a->b  down
    Added space: 4 slots (+66.7%)

  Detours: at 1 of 3 points where a message can escape
    The worst adds 1 hop to the route on line 4:
      route   b c
      escape  b a c

  """

const triangle_gridlock: Str = """
  GRIDLOCK: 3 messages are stuck. These buffers are full:
    a->b  waits on  b->c
    b->c  waits on  c->a
    c->a  waits on  a->b

  """

pub const chain_report: Str = """
  Network: 3 nodes, 4 buffers with 6 slots, 2 routes

  Dependencies: 1
    a->b  waits on  b->c  (route on line 3)

  Dangerous cycles: none

  Escape lanes: none needed

  Detours: none

  """

test "check exits with 1 only if there's a cycle" with scenarios {
  with_tool(() => {
    expect run_command("check triangle") == CommandResult { exit_code: 1, stdout: triangle_report }
    expect run_command("check chain") == CommandResult { stdout: chain_report }
    expect run_command("check -", input: chain) == CommandResult { stdout: chain_report }
  })
}

test "one route alone can make a cycle, and get lanes that are no detour" with scenarios {
  with_tool(() => {
    stdout = """
      Network: 3 nodes, 4 buffers with 4 slots, 1 route

      Dependencies: 3
        a->b  waits on  b->a  (route on line 3)  in a cycle
        a->b  waits on  b->c  (route on line 3)
        b->a  waits on  a->b  (route on line 3)  in a cycle

      Dangerous cycles: in 1 group of buffers
        A cycle of 2, among 2 that wait on each other:
          a->b  waits on  b->a  (route on line 3)
          b->a  waits on  a->b  (route on line 3)

      Escape lanes: 2, on 1 spanning tree, for 1 of 1 route
        b->c  down
        a->b  up
        Added space: 2 slots (+50.0%)

      Detours: none

      """
    expect run_command("check -", input: "link a b\nlink b c\nroute a b a b c\n")
      == CommandResult { exit_code: 1, stdout }
  })
}

test "a list of 13 shows its first 12, and says that one is left out" with scenarios {
  with_tool(() => {
    stops = "a b c d e f g h i j k l m n o"
    names = stops.words().list()
    links = List.filled_by(14, i => "link {names[i]} {names[i + 1]}\n").join("")
    stdout = """
      Network: 15 nodes, 28 buffers with 28 slots, 1 route

      Dependencies: 13
        a->b  waits on  b->c  (route on line 15)
        b->c  waits on  c->d  (route on line 15)
        c->d  waits on  d->e  (route on line 15)
        d->e  waits on  e->f  (route on line 15)
        e->f  waits on  f->g  (route on line 15)
        f->g  waits on  g->h  (route on line 15)
        g->h  waits on  h->i  (route on line 15)
        h->i  waits on  i->j  (route on line 15)
        i->j  waits on  j->k  (route on line 15)
        j->k  waits on  k->l  (route on line 15)
        k->l  waits on  l->m  (route on line 15)
        l->m  waits on  m->n  (route on line 15)
        ... and 1 more wait (--all lists them)

      Dangerous cycles: none

      Escape lanes: none needed

      Detours: none

      """
    expect run_command("check -", input: "{links}route {stops}\n") == CommandResult { stdout }
  })
}

test "long lists are shortened, unless --all is given" with scenarios {
  with_tool(() => {
    brief = run_command("check -", input: samples.ring(13, 2)).stdout
    expect brief.count("waits on") == 24 and brief.count("... and 1 more wait ") == 2
    expect brief.contains("... and 12 more lanes ")
    full = run_command("check - --all", input: samples.ring(13, 2)).stdout
    expect full.count("waits on") == 26 and not full.contains("...")
    expect run_command("check -", input: samples.ring(15, 2)).stdout
      .contains("escape  n9 n8 n7 n6 n5 n4 n3 n2 n1 n0 n14 n13 ... n10\n")
  })
}

test "bad input exits with 2" with scenarios {
  with_tool(() => {
    expect run_command("check x")
      == CommandResult { exit_code: 2, stderr: "gridlock: \"x\": no such file or folder\n" }
    expect run_command("plan x") == run_command("check x")
    expect run_command("check -", input: "link a a")
      == CommandResult { exit_code: 2, stderr: "gridlock: line 1: a can't be linked to itself\n" }
  })
}

test "every command refuses a bad capacity, a bad route or a file with no routes" with scenarios {
  (input, problem) = each(
    (
      "link a b\nlink b c 4294967296\nroute a b c\n",
      "line 2: a capacity has to be a whole number from 1 to 4294967295",
    ),
    (
      "link a b\nlink b c\nroute a b c b\n",
      "line 3: the route passes through its own destination, b",
    ),
    ("link a b\ntree a b\n# route a b\n", "there are no routes"),
  )
  expect_refusal(input, problem)
}

test "run reports the traffic and each buffer's use" with scenarios {
  with_tool(() => {
    traffic_report = """

      Traffic: 3 messages per route, 3 nodes on 1 thread
        accepted   6
        delivered  6
        escaped    0
        detoured   0
        hops       9  in 0.00 s

      Buffer use: 3 used, 1 filled up
        buffer  capacity  peak  carried  stalls
        a->b           1     1        3       0
        b->c           2     1        3       0
        c->b           2     1        3       0

      Every message reached its destination exactly once.

      """
    expect run_command("run chain --messages 3 --threads 1")
      == CommandResult { stdout: chain_report + traffic_report }
  })
}

test "a triangle freezes without escape lanes, and drains with them" with scenarios {
  with_tool(() => {
    frozen = run_command("run triangle --no-escape")
    expect frozen.exit_code == 1 and frozen.stdout.contains("Escape lanes: turned off\n")
    expect frozen.stdout.contains("Traffic: 33,334 messages per route, 3 nodes on 3 threads\n")
    expect frozen.stdout.ends_with(triangle_gridlock)

    drained = run_command("run triangle --messages 20")
    expect drained.exit_code == 0 and drained.stdout.starts_with(triangle_report)
    expect drained.stdout.contains("(escape)")
    expect drained.stdout.contains("extra hops: mean 1.0, most 1\n")
  })
}

const all_delivered: Str = "\nEvery message reached its destination exactly once.\n"

const warning: Str =
  "The network still has a dangerous cycle, so another run without lanes may freeze.\n"

test "a run that gets through a dangerous network without lanes ends in a warning" with scenarios {
  with_tool(() => {
    input = "link a b 2\nlink b c 2\nlink c a 2\n{triangle_routes}"
    lucky = run_command("run - --no-escape --threads 1 --messages 1000", input: input)
    expect lucky.exit_code == 0 and lucky.stderr == ""
    expect lucky.stdout.ends_with("{all_delivered}{warning}")
  })
}

test "only a run without lanes on a network with a cycle warns, and it does unless it freezes" (
  seed: u32,
  threads: u8,
  messages: u8,
) with scenarios {
  input = samples.random_file(seed, 6)
  chains = plain.wait_chains(network.parse(input))
  has_cycle = any id in 0..chains.size { chains[id][id] }
  command = "run - --threads {1 + threads % 3} --messages {1 + messages % 3}"
  with_tool(() => {
    with_lanes = run_command(command, input: input)
    expect with_lanes.exit_code == 0 and with_lanes.stdout.ends_with(all_delivered)

    without = run_command("{command} --no-escape", input: input)
    expect without.stdout.count(warning) == if has_cycle and without.exit_code == 0 { 1 } else { 0 }
    if without.stdout.contains("\nGRIDLOCK: ") {
      expect has_cycle and without.exit_code == 1
    } else {
      expect without.exit_code == 0
      expect without.stdout.ends_with(all_delivered + if has_cycle { warning } else { "" })
    }
  })
}

test "a freeze is reported while another route still has messages to send" with scenarios {
  threads = each(1, 2, 256)
  with_tool(() => {
    frozen = run_command(
      "run - --no-escape --messages 1000000000 --threads {threads}",
      input: samples.bypassed_triangle,
    )
    expect frozen.exit_code == 1 and frozen.stdout.ends_with(triangle_gridlock)
  })
}

test "counts out of range are refused" with scenarios {
  (option, count) = each(("--messages", 0), ("--threads", 0), ("--threads", 257))
  file = each("chain", "-")
  with_tool(() => {
    refused = run_command("run {file} {option} {count}", input: samples.triangle)
    expect refused.exit_code == 2 and refused.stdout == "" and refused.stderr.contains(option)
  })
}

test "check uses the file's trees, and counts only those that have a lane" with scenarios {
  with_tool(() => {
    remedy = """
      Escape lanes: 4, on 1 spanning tree, for 3 of 3 routes
        b->c  down
        c->a  down
        a->c  up
        c->b  up
        Added space: 4 slots (+50.0%)

      Detours: at 1 of 3 points where a message can escape
        The worst adds 1 hop to the route on line 6:
          route   a b
          escape  a c b

      """
    analysis = triangle_report.cut_text("Escape lanes").0
      .replace("3 nodes, 6 buffers with 6 slots", "5 nodes, 8 buffers with 8 slots")
    input = samples.triangle + "link x y\ntree x y\ntree c a\ntree b c\n"
    expect run_command("check -", input: input)
      == CommandResult { exit_code: 1, stdout: analysis + remedy }
  })
}

test "run escapes through a node that's on no route, if the file's tree does" with scenarios {
  with_tool(() => {
    hub = "link h a\nlink h b\nlink h c\ntree h a\ntree h b\ntree h c\n"
    drained = run_command("run - --messages 20", input: samples.triangle + hub)
    expect drained.exit_code == 0 and drained.stdout.contains("h->a (escape)")
  })
}

test "every command refuses a bad tree line, or trees that strand a message" with scenarios {
  (trees, problem) = each<(Str, Text)>(
    (
      "tree a b\ntree c a\ntree b c\ntree a z\n",
      "line 9: b is already below c, so this closes a loop of tree lines",
    ),
    ("tree a b\ntree a c\ntree c b\n", "line 9: b already has a parent, a"),
    ("tree b c\n", stranded(5, "c", "a")),
    ("link x y\ntree x y\n", stranded(4, "b", "c")),
    ("link a x\ntree a x\ntree b c\n", stranded(5, "c", "a")),
    ("link c x\nlink x y\ntree a b\ntree a c\ntree x y\nroute a b c x y\n", stranded(12, "b", "y")),
    ("tree b c\nlink a a\n", "line 8: a can't be linked to itself"),
  )
  expect_refusal(samples.triangle + trees, problem)
}

test "plan prints the tool's own tree, and exits with 0 though there's a cycle" with scenarios {
  with_tool(() => {
    stdout = """
      tree a b
      tree a c
      node a 0
      node b 1
      node c 2
      lane a b down 1 1
      lane a c down 2 2
      lane b a up
      lane c a up
      escape 4 a c
      escape 5 b a
      escape 6 c b

      """
    expect run_command("plan -", input: samples.triangle) == CommandResult { stdout }
  })
}

test "plan covers the whole of a tree that has a lane, and no other" with scenarios {
  with_tool(() => {
    file = """
      link in a
      link a b
      link b c
      link c a
      link hub c
      link hub b
      link hub a
      link c out
      link x y
      tree x y
      tree c out
      tree hub c
      tree hub a   # no route takes the hub's links
      tree hub b
      tree a in
      route in a b c
      route x y
      route b c a
      route c a b
      route b a in

      """
    stdout = """
      tree hub a
      tree a in
      tree hub b
      tree hub c
      tree c out
      node hub 0
      node a 1
      node in 2
      node b 3
      node c 4
      node out 5
      lane hub a down 1 2
      lane hub b down 3 3
      lane hub c down 4 5
      lane a hub up
      lane b hub up
      lane c hub up
      escape 16 in c
      escape 18 b a
      escape 19 c b

      """
    write_file("hub.net", file)
    expect run_command("plan hub.net") == CommandResult { stdout }
  })
}

test "plan numbers on from tree to tree, in the order of the link lines" with scenarios {
  with_tool(() => {
    input = "link p q\nlink q r\nlink r p\n{samples.triangle}"
      + "route p q r\nroute q r p\nroute r p q\ntree b c\ntree a b\ntree r q\ntree r p\n"
    stdout = """
      tree r p
      tree r q
      tree a b
      tree b c
      node r 0
      node p 1
      node q 2
      node a 3
      node b 4
      node c 5
      lane r p down 1 1
      lane r q down 2 2
      lane p r up
      lane q r up
      lane a b down 4 5
      lane b c down 5 5
      lane b a up
      lane c b up
      escape 7 a c
      escape 8 b a
      escape 9 c b
      escape 10 p r
      escape 11 q p
      escape 12 r q

      """
    expect run_command("--all plan -", input: input) == CommandResult { stdout }
    expect run_command("plan -", input: input) == CommandResult { stdout }
  })
}

test "plan prints nothing if there are no lanes" with scenarios {
  with_tool(() => {
    input = "{triangle_links}tree c a\nroute a b c\nroute b c a\n"
    expect run_command("plan -", input: input) == CommandResult {}
    expect run_command("plan chain") == CommandResult {}
  })
}

test "the help covers tree lines, marks and the plan" with scenarios {
  with_tool(() => {
    help = run_command("--help").stdout
    expect help.contains("`tree PARENT CHILD`") and help.contains("plan FILE")
    expect help.contains("`nolane NODE NODE`")
  })
}
