# Forwarding Without Gridlock

`gridlock` checks a network of forwarding threads for circular buffer waits, adds escape lanes, and
runs the result under heavy traffic.

    stet build -o tmp/gridlock
    tmp/gridlock check examples/ring.net              # dependencies, cycles, lanes and detours
    tmp/gridlock run examples/ring.net --no-escape    # watch it freeze
    tmp/gridlock run examples/ring.net                # watch it drain, and see each buffer's use
    awk -v side=8 -v wrap=1 -f examples/grid.awk | tmp/gridlock run -    # a torus of 64 threads

## Describing a network

    # Each node is a forwarding thread. A link has a buffer each way, of one slot by default.
    link a b
    link b c 4
    link c a

    # A route lists each node that its messages visit, from source to destination.
    route a b c
    route b c a
    route c a b

For this one, the report includes:

    Dangerous cycles: in 1 group of buffers
      A cycle of 3, among 3 that wait on each other:
        a->b  waits on  b->c  (route on line 7)
        b->c  waits on  c->a  (route on line 8)
        c->a  waits on  a->b  (route on line 9)

| Option | Meaning |
|-|-|
| `--all` | Show every row of each list, and not just the first 12. |
| `--messages N` | Send N messages on each route. By default the routes share 100,000, rounded up. |
| `--threads N` | Start at most N threads (1 to 256, and 256 by default). Nodes share them if there are too few. |
| `--no-escape` | Run the network as it was given. |

Each thread takes two file descriptors, so 256 threads need a `ulimit -n` of about 600.

| Exit code | Meaning |
|-|-|
| 0 | `check` found no cycle, or `run` delivered everything. |
| 1 | `check` found a cycle, or `run` ended in gridlock. |
| 2 | The command line or the file is wrong. |
| 3 | The report couldn't be written. |
| 4 | A run failed its own audit, which would be a bug in this tool. |

## How it works

One buffer *waits on* another if a route takes them in a row. A route is *dangerous* if one of its
waits is on a cycle. The links over which dangerous routes are forwarded get a spanning tree, rooted
near their middle. When a message on such a route finds its next buffer full, it also waits for an
*escape lane*, and takes whichever has room first. From then on it stays in the lanes, which lead up
the tree until its destination is below it, and then down.

A lane has one slot, and is added only if some message could use it. So n nodes never gain more than
2(n - 1) slots, however many links and routes they have.

A run ends when every thread is asleep with nothing to wake it, so gridlock is detected exactly and
not by a timeout. In the report, a *detour* is a journey with more hops than its route, *peak* is the
most that a buffer held, and *stalls* is how often its writer found it full.

On four cores, a 32 by 32 torus with a million routes is checked in a second. Its 20 million hops
take about 27 s on 256 threads, or 3 s on 4, in under 500 MB.

## How sure each rule is

The proofs are about calls that return, so they don't rule out a panic.

**Proved:**
- Escape lanes only wait on other lanes, and never in a circle. This rests on the tree's numbering,
  which is checked at run time.
- The routing rule offers an escape lane wherever it forwards a message on a dangerous route, and
  never on another route. With no dangerous route, no lane is added.
- Under that rule, no set of full buffers can wait only on each other (`no_gridlock` in
  src/plan.stet). That the threads follow the rule is only tested.
- A buffer never exceeds the capacity that it was made with, refuses a message only when it's full,
  and doesn't lose, repeat or reorder what it holds.
- The switchboard calls a run finished only when all threads count as asleep and no alert is pending.

**Checked on every run:** each accepted message arrived at its destination exactly once.

**Only tested:** reading the file, finding exactly the cycles and the dangerous routes, adding
exactly the lanes that the rule can offer, handing messages and alerts between threads, and the
report. The tests compare random networks with plain models, visit every state of a few small
networks, vary how threads interleave, and run the built program on up to 100,000 nodes.
