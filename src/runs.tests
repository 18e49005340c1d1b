// What the `run` command prints, and how it exits. The traffic itself is tested in traffic.tests
// and forwarder.tests.
import server/scenarios { CommandResult, run_command }
import ./main { chain_report, triangle_report, with_tool }
import ./network
import ./plain
import ./samples { triangle_routes }

const triangle_gridlock: Str = """
  GRIDLOCK: 3 messages are stuck. These buffers are full:
    a->b  waits on  b->c
    b->c  waits on  c->a
    c->a  waits on  a->b

  """

test "run reports the traffic and each buffer's use" with scenarios {
  with_tool(() => {
    traffic_report = """

      Traffic: 3 messages per route, 3 nodes on 1 thread
        accepted   6
        delivered  6
        escaped    0
        detoured   0
        hops       9  in 0.00 s

      Buffer use: 3 used, 1 filled up
        buffer  capacity  peak  carried  stalls
        a->b           1     1        3       0
        b->c           2     1        3       0
        c->b           2     1        3       0

      Every message reached its destination exactly once.

      """
    expect run_command("run chain --messages 3 --threads 1")
      == CommandResult { stdout: chain_report + traffic_report }
  })
}

test "a triangle freezes without escape lanes, and drains with them" with scenarios {
  with_tool(() => {
    frozen = run_command("run triangle --no-escape")
    expect frozen.exit_code == 1 and frozen.stdout.contains("Escape lanes: turned off\n")
    expect frozen.stdout.contains("Traffic: 33,334 messages per route, 3 nodes on 3 threads\n")
    expect frozen.stdout.ends_with(triangle_gridlock)

    drained = run_command("run triangle --messages 20")
    expect drained.exit_code == 0 and drained.stdout.starts_with(triangle_report)
    expect drained.stdout.contains("(escape)")
    expect drained.stdout.contains("extra hops: mean 1.0, most 1\n")
  })
}

const all_delivered: Str = "\nEvery message reached its destination exactly once.\n"

const warning: Str =
  "The network still has a dangerous cycle, so another run without lanes may freeze.\n"

test "a run that gets through a dangerous network without lanes ends in a warning" with scenarios {
  with_tool(() => {
    input = "link a b 2\nlink b c 2\nlink c a 2\n{triangle_routes}"
    lucky = run_command("run - --no-escape --threads 1 --messages 1000", input: input)
    expect lucky.exit_code == 0 and lucky.stderr == ""
    expect lucky.stdout.ends_with("{all_delivered}{warning}")
  })
}

test "only a run without lanes on a network with a cycle warns, and it does unless it freezes" (
  seed: u32,
  threads: u8,
  messages: u8,
) with scenarios {
  input = samples.random_file(seed, 6)
  chains = plain.wait_chains(network.parse(input))
  has_cycle = any id in 0..chains.size { chains[id][id] }
  command = "run - --threads {1 + threads % 3} --messages {1 + messages % 3}"
  with_tool(() => {
    with_lanes = run_command(command, input: input)
    expect with_lanes.exit_code == 0 and with_lanes.stdout.ends_with(all_delivered)

    without = run_command("{command} --no-escape", input: input)
    expect without.stdout.count(warning) == if has_cycle and without.exit_code == 0 { 1 } else { 0 }
    if without.stdout.contains("\nGRIDLOCK: ") {
      expect has_cycle and without.exit_code == 1
    } else {
      expect without.exit_code == 0
      expect without.stdout.ends_with(all_delivered + if has_cycle { warning } else { "" })
    }
  })
}

test "a freeze is reported while another route still has messages to send" with scenarios {
  threads = each(1, 2, 256)
  with_tool(() => {
    frozen = run_command(
      "run - --no-escape --messages 1000000000 --threads {threads}",
      input: samples.bypassed_triangle,
    )
    expect frozen.exit_code == 1 and frozen.stdout.ends_with(triangle_gridlock)
  })
}
