# Forwarding Without Gridlock

`gridlock` is for engineers whose threads forward messages to their neighbors through tiny buffers.
Given the links between the threads and the routes that messages take, it finds out whether the
network can freeze, adds a few buffers so that it can't, and runs the result on real threads under
heavy traffic.

A message keeps its place in one buffer until the next buffer on its route has room. So one buffer
*waits on* another if some route takes them in a row. Three terms follow from that:

- A **gridlock** is a circle of full buffers in which each waits on the next, so that none of their
  messages can ever move again.
- A **dangerous route** is one that takes part in a cycle of waits, and so could help to make a
  gridlock.
- An **escape lane** is an extra buffer with one slot, beside one direction of a link. A message on
  a dangerous route may take one when its next buffer is full. The lanes lead up a tree of links and
  then down it to the destination, so they can't wait on each other in a circle.

This page goes through one example, then gives the details, and ends with
[what is proved and what is only tested](#what-is-proved-and-what-is-only-tested).

## An example

Run these commands from the top of the project. In the output that's shown, `...` stands for what
is left out. First build the program:

```sh
stet build -o tmp/gridlock
```

### 1. Write a network

Each *node* is a forwarding thread. A `link` line joins two nodes with a buffer each way, which has
one slot unless the line gives a number. A `route` line lists each node that its messages visit,
from source to destination.

```sh
cat > tmp/ring.net <<'END'
# Four threads in a ring, with one slot in each direction.
link north east
link east south
link south west
link west north

# Each sends clockwise to the one opposite, which closes a circle of waits.
route north east south
route east south west
route south west north
route west north east

# This route takes no part in the circle, so it gets no escape lanes.
link west logger 4
route south west logger
END
```

### 2. Check it

```sh
tmp/gridlock check tmp/ring.net
```

```text
Network: 5 nodes, 10 buffers with 16 slots, 5 routes
...
Dangerous cycles: in 1 group of buffers
  A cycle of 4, among 4 that wait on each other:
    north->east  waits on  east->south  (route on line 8)
    east->south  waits on  south->west  (route on line 9)
    south->west  waits on  west->north  (route on line 10)
    west->north  waits on  north->east  (route on line 11)

Escape lanes: 6, on 1 spanning tree, for 4 of 5 routes
...
  Added space: 6 slots (+37.5%)

Detours: at 1 of 4 points where a message can escape
  The worst adds 2 hops to the route on line 9:
    route   south west
    escape  south east north west
```

The four clockwise routes are dangerous, so `check` exits with 1. Six lanes would make them safe. A
*detour* is a journey that takes more hops by the lanes than it would by its route.

### 3. Watch it freeze

With `--no-escape`, the network runs just as you wrote it, with no lanes.

```sh
tmp/gridlock run tmp/ring.net --no-escape
```

```text
...
GRIDLOCK: 4 messages are stuck. These buffers are full:
  north->east  waits on  east->south
  east->south  waits on  south->west
  south->west  waits on  west->north
  west->north  waits on  north->east
```

### 4. Run it with lanes

```sh
tmp/gridlock run tmp/ring.net
```

```text
...
Traffic: 20,000 messages per route, 5 nodes on 5 threads
  accepted   100,000
  delivered  100,000
...
Buffer use: ...
  buffer                capacity  peak  carried  stalls
...
Every message reached its destination exactly once.
```

The other figures depend on timing. In the table of buffers, *peak* is the most that a buffer held,
and *stalls* is how often its writer found it full.

### 5. Print its plan

The plan says what each thread needs in order to build the lanes into your own program.

```sh
tmp/gridlock plan tmp/ring.net
```

```text
tree north east
tree east south
tree north west
node north 0
node east 1
node south 2
node west 3
lane north east down 1 2
lane north west down 3 3
lane east south down 2 2
lane east north up
lane south east up
lane west north up
escape 8 north south
escape 9 east west
escape 10 south north
escape 11 west east
```

It gives the tree, a number for each node, each node's lanes, and the routes that may escape. For
instance, a message that escapes at `north` goes down to `east` if its destination's number is 1 or
2, and down to `west` if it's 3.

## Commands, options and exit codes

Each of `check`, `run` and `plan` takes a file, or `-` for standard input. This runs a torus of 64
threads:

```sh
awk -v side=8 -v wrap=1 -f examples/grid.awk | tmp/gridlock run -
```

Any command takes `--all`, and the other options are for `run`.

| Option | Meaning |
|-|-|
| `--all` | Show every row of each list, and not just the first 12. |
| `--messages N` | Send N messages on each route. By default the routes share 100,000, rounded up. |
| `--threads N` | Start at most N threads (1 to 256, and 256 by default). Nodes share them if there are too few. |
| `--no-escape` | Run the network as it was given, and stop sending if any of it freezes. |

| Exit code | Meaning |
|-|-|
| 0 | `check` found no cycle, `run` delivered everything, or `plan` printed its plan. |
| 1 | `check` found a cycle, or `run` ended in gridlock. |
| 2 | The command line or the file is wrong. |
| 3 | The report or the plan couldn't be written. |
| 4 | A run failed its own audit, which would be a bug in this tool. |
| 101 | Another of its own checks failed, which would be a bug too. |
| 102 | It ran out of memory, or of file descriptors. The message says "Memory" for both. |

It's `check` that decides whether a network is safe. A run with `--no-escape` can get through a
dangerous one, and with few threads even a very long run can. It then exits with 0, but ends:

    Every message reached its destination exactly once.
    The network still has a dangerous cycle, so another run without lanes may freeze.

A run with many more threads than cores is slow. One route along a chain of 256 nodes takes over a
minute on four cores, or under 2 s with `--threads 4`. Each thread also takes two file descriptors,
so 256 threads need a hard limit (`ulimit -Hn`) of about 600.

## The network's file

A file has lines of four forms, and a `#` begins a comment that runs to the end of its line.

| Line | Meaning |
|-|-|
| `link A B [CAPACITY]` | A and B are joined by a buffer each way, of one slot by default. |
| `route A B ...` | Messages go from the first node to the last, by way of the others. A route can't pass through its destination. |
| `tree PARENT CHILD` | This is an edge of [a tree that you choose](#choosing-the-tree). |
| `nolane A B` | This link is *marked*, and [gets no lane](#keeping-lanes-off-a-link). |

Lines may have Unix or Windows endings. A carriage return with more text after it on its line is
refused, even in a comment. So is a comment with more text after a vertical tab, a form feed,
U+0085, U+2028 or U+2029, since an editor may show that text as a line of its own.

A file needn't end in a line feed. But if it doesn't, any line that you add to its end, whether a
link, a route, a tree line or a mark, is joined to its last line. If that one has a comment, the new
line becomes part of it, and is lost with no warning. So add a line feed first, as the commands
below do.

## Reading the plan

`plan` prints lines of five forms. The tree comes first, then the nodes, the lanes and the escapes.

| Line | Meaning | Order |
|-|-|-|
| `tree PARENT CHILD` | An edge of a tree. | By the child's number |
| `node NAME NUMBER` | A node's number. | By number |
| `lane FROM TO down FIRST LAST` | A lane to TO and all below it, which are numbered FIRST to LAST. | By FROM's number, then TO's |
| `lane FROM TO up` | A lane to FROM's parent. | After FROM's down lanes |
| `escape LINE SOURCE DESTINATION` | The route on that line is dangerous, so its messages may escape. | As in the file |

A message that escapes takes its node's first lane that fits its destination's number, and does so
at each node until it arrives. An up lane fits any number.

The plan covers each tree that has a lane, whole, and no other, so with no lanes it's empty. Nodes
are numbered from 0, depth first, each before its children, going on from tree to tree. Roots, and
each node's children, are taken in the order in which link lines first mention them. Nothing is ever
shortened.

## Choosing the tree

A line `tree PARENT CHILD` hangs CHILD below PARENT, and a node with children and no parent is a
root. There may be several trees, in any order, over any links, even those that no route takes. If a
file has any tree line, its trees are the only ones, and are never extended or changed. That's the
way to shorten a long detour that the tool's own tree makes, as on a ladder or round a mark.

To keep the tool's tree, or to improve it, print it, edit it and check it again. These commands use
examples/ring.net, which is the network from the example above. With its own tree added, it gets
the same report as before:

```sh
tmp/gridlock plan examples/ring.net | grep '^tree ' > tmp/ring.tree
echo | cat examples/ring.net - tmp/ring.tree | tmp/gridlock check -
```

Now change `tree east south` to `tree west south`, and it gets other lanes and detours:

```sh
$EDITOR tmp/ring.tree
echo | cat examples/ring.net - tmp/ring.tree | tmp/gridlock check -
```

```text
...
Escape lanes: 6, on 1 spanning tree, for 4 of 5 routes
  east->north  up
  west->south  down
...
```

- A tree line is refused if no link above it joins the two, if CHILD already has a parent, or if it
  closes a loop of tree lines.
- Each node that forwards a dangerous route has to be in the same tree as the route's destination.
  The first route that fails this is refused, even under `--no-escape`.

## Keeping lanes off a link

A line `nolane A B` marks the link between A and B, which then gets no lane in either direction. Its
own buffers and the routes over it stay as they are, and marks aren't listed in the report or the
plan. The line may name the ends in either order, come before or after the routes, and be repeated.

```sh
printf '\nnolane north east\n' | cat examples/ring.net - | tmp/gridlock plan -
```

The tool's own trees keep off marked links, and are still rooted near their middle. A message on a
dangerous route has to be able to escape even where its route goes on over a marked link, so the
trees go round it, by links that no route takes if need be.

- A mark is refused if no link above it joins the two.
- A link can't have both a mark and a tree line, and the later of the two lines is refused.
- If a dangerous route is forwarded over a marked link, and no unmarked links lead round that link,
  the first such route is refused, even under `--no-escape`, and even if that's its last hop. Remove
  a mark, or add a link. A route's first hop needs no way round.
- If nothing is forwarded beyond that link, the route can instead be written as ending just before
  it, since a destination always takes what arrives. So with `nolane c log`, write `route a b c` for
  `route a b c log`. The shorter route still can't pass through its own destination.

## How it works

Unless the file has its own trees, the unmarked links over which dangerous routes are forwarded get
a spanning tree, rooted near their middle, with other links added where marks cut them apart. When a
message on such a route finds its next buffer full, it also waits for an escape lane, and takes
whichever has room first. From then on it stays in the lanes, which lead up the tree until its
destination is below it, and then down.

A lane has one slot, and is added only if some message could use it. So n nodes never gain more than
2(n - 1) slots, however many links and routes they have.

A run ends when every thread is asleep with nothing to wake it, so gridlock is detected exactly and
not by a timeout. Under `--no-escape`, the threads that are still at work also take turns to look
for a circle of full buffers that has frozen. Once one is found, all routes soon stop sending, and
the messages that were accepted go on until they're delivered or stuck. So the wait for a gridlock's
report doesn't depend on `--messages`.

On four cores, a 32 by 32 torus with a million routes is checked in 1.3 s. Its 20 million hops
take about 27 s on 256 threads, or 3 s on 4, in under 500 MB.

## What is proved and what is only tested

Here is the short answer for each promise in SPEC.md. The limits that follow apply to all of them.

| Promise | How sure it is |
|-|-|
| The escape lanes never contain a dependency cycle. | This is proved. |
| A blocked message can always wait for a lane. | This is proved for messages on dangerous routes. Other routes are offered no lane, and it's proved that they can't be caught in a gridlock while the lanes are in use. That a waiting message is then woken is only tested. |
| Routes that are already free of cycles get no extra lanes. | This is proved. |
| Every accepted message reaches its destination exactly once. | It's proved that no single move loses or repeats a message, and each run is audited when it ends. That whole runs always deliver everything is only tested. Under `--no-escape`, messages may be left in a gridlock. |
| No buffer exceeds its capacity. | This is proved. |
| The added space is small. | It's proved that n nodes gain at most 2(n - 1) slots. |
| Dangerous cycles, detours and buffer use are reported. | It's proved that a cycle is found if there is one, and only then. The report's text and figures are only tested. |

### The limits of the proofs

The proofs cover finding cycles, putting lanes on the trees, routing, and each single move of a
message. Three gaps apply to all of them:

- They start from the network as it was read. That each link, route, tree line and mark is read as
  it was written is only tested, and so is turning the results into text and exit codes, but for
  the warning that ends a run.
- They stop at one move of one node. That the moves of all threads add up to a run that delivers
  everything is only tested, though each run's audit would catch one that didn't.
- They don't rule out a crash (a panic, with exit code 101), except where that's said.

### Checked at run time

The proofs below rest on three checks, which are made before any traffic is sent. If one failed, the
tool would panic, with exit code 101. That they always pass is only tested.

- The groups of buffers that the graph library finds are exactly those that wait on each other.
- Each tree's nodes have the right numbers and depths.
- Each node at which a message can escape is in the same tree as its destination. Where the file's
  own trees or its marks rule that out, the file is refused instead.

Two more are made when a run ends:

- An audit checks that each accepted message arrived at its destination exactly once, or is still in
  a gridlock that `--no-escape` allowed. For a gridlock it only compares counts.
- Before a gridlock is reported, the tool checks that it's a circle of full buffers whose first
  messages each want the next one, and panics if it isn't.

### Proved

**The file** (src/lines.stet, src/network.stet)
- If a file is accepted, none of its lines has text after a carriage return. Nor does any comment
  have visible ASCII, and so a link, a route, a tree line or a mark, after another line break. That
  other text there is refused too, and that no other comment is, are only tested.
- Each route is an unbroken path that ends on first reaching its destination.
- Each tree line's parent and child are joined by a link with no mark.

**Cycles** (src/cycles.stet says what one is, from the routes alone)
- The dependency graph has every wait of the routes, and no other. A route counts as dangerous just
  when one of its waits is on a cycle, and `check` finds a cycle if there is one, and only then.
  Which cycle is shown, and the size of its group, are only tested.
- Routes that are free of cycles get no lanes.

**Lanes and routing** (src/plan.stet, src/escapes.stet, src/trees.stet), for the tool's trees and
for any that are accepted
- The lanes that are added are exactly those on the trees' paths from the nodes that forward a
  dangerous route to its destination. They follow the network's links, and add at most 2(n - 1)
  slots. Which links the tool's own trees take, and where they're rooted, are only tested.
- If a file has tree lines, each edge of the trees is one of them, with the same parent and child.
  That a tree is kept whole is only tested.
- No lane and no edge of a tree lies on a marked link, in either direction.
- A file is never refused for lack of a way to escape if it has no cycle, or if it has neither tree
  lines nor marks. That other files are only refused with good cause is only tested.
- The *routing rule* says which buffers a message may take next. It offers a lane at every node that
  forwards a message on a dangerous route, and never on another route. Lanes only wait on other
  lanes, and never in a circle.
- Each buffer that the rule offers exists, and starts at the node that holds the message. The rule
  can't panic on a message that has followed it so far.
- The rule delivers a message at its destination and nowhere else. Each lane brings the message
  nearer along the tree, and whichever buffers it takes, its journey is less than n hops longer than
  its route.
- With the lanes in use, no set of full buffers can wait only on each other.

**The printed plan** (src/blueprint.stet)
- The table behind the `lane` lines has every lane, and no other. Wherever the routing rule offers a
  message a lane, it's the node's first in that table that fits the destination's number. The plan's
  other lines are only tested.

**One move** (src/fifo.stet, src/forwarder.stet, src/switchboard.stet)
- A buffer never exceeds its link's capacity, or one slot for a lane. It refuses a message only when
  it's full, and doesn't lose, repeat or reorder what it holds.
- A move passes the message at a buffer's head to one buffer that the rule offers, or delivers it if
  the rule says so, and only then frees its slot. An attempt that fails moves nothing, and no other
  code moves messages. A node takes messages only from its own routes and incoming buffers.
- A blocked message queues for each buffer that it's offered. That the queue is then served is only
  tested.
- A node writes an *alert* to wake a buffer's reader when the buffer stops being empty, and to wake
  its blocked writer when it has room again.
- An alert that's posted to another thread is kept until that thread collects it. A run only counts
  as finished when all threads count as asleep and no posted alert is left. That every alert gets
  posted and acted on is only tested.

**Cutting a run short** (src/lookout.stet)
- Routes only stop sending early after some thread has looked for a gridlock and found one.
- That look reads what the first messages of full buffers are waiting for, and finds a gridlock just
  when those waits form a circle. That it reads all the buffers that matter, at one instant, and
  that such a circle can never move again, are only tested.

**The verdict** (src/ledger.stet, src/traffic.stet, src/main.stet)
- A run only succeeds if its records show every accepted message at its destination exactly once, no
  other arrival, as many messages in all as were asked for, and empty buffers. That each route sends
  its own share is only tested.
- A run only ends in gridlock under `--no-escape`, and with messages still in its buffers.
- If a run under `--no-escape` succeeds on a network with a cycle, it ends by printing that another
  run without lanes may freeze. That no other run prints this is only tested.

### Only tested

- **Whole runs.** The real forwarders are run one buffer call at a time: in every possible order on
  seven small cases, and in random orders on hundreds of random networks. Those tests leave out the
  threads and their sleeping, which are tested on random networks, both simulated with varied
  interleavings and real. The routing rule is also tried in every state that endless traffic can
  reach on a few small networks.
- **That a freeze soon ends a run.** Circles of several sizes and capacities freeze early and late
  under an endless load, simulated and on real threads. The search of every order also checks that a
  look finds each gridlock and raises no false alarm.
- **Reading the file,** and which bad line is named when it's refused.
- **Ways round marked links.** On random networks and marks, one is found whenever there is one, and
  it takes no link that it could do without.
- **The plan's text.** On random networks and trees it's compared with a plain version, and followed
  line by line from every point where a message can escape. Adding the printed tree lines to a file
  that has none is tested to change neither its report nor its plan.
- **The report,** with its figures for detours and buffer use, and the exit codes.
- **This page's commands,** and the output that it shows. Those that add tree lines and marks are
  also run on files with and without a final line feed.
- **Size and speed.** The built program runs traffic on up to 100,000 nodes, and checks networks of
  several shapes with 200,000, in about a second each. It's as quick to check and plan chosen trees
  of that size, from a star to a single path, and to go round 200,000 marked links.
