# Notes

## Open questions about the spec

None.

## Rules that must always hold

1. The escape lanes never wait on each other in a circle.
2. Wherever a message on a dangerous route is blocked, it can wait for an escape lane, so the
   network never freezes.
3. Routes that are already free of cycles get no extra lanes, and no lane is added that no message
   could use.
4. Every accepted message reaches its destination exactly once, or is still in a buffer when a run
   without lanes ends in gridlock.
5. No buffer ever holds more than its capacity.
6. A cycle or a gridlock is reported if there is one, and only then.
7. Lanes add at most 2(n - 1) slots to a network of n nodes.
8. A run without lanes that freezes anywhere ends and says so, however many messages are left to
   send.
9. A run is only cut short by a real gridlock. One that's just slow or crowded sends its whole load.
10. No carriage return, and no line break in a comment, can hide a link, a route, a tree line or a
    mark from the check.
11. Following the printed plan alone, from any point where a message can escape, reaches its
    destination by just the lanes that `run` would use.
12. Adding the printed tree lines below the last line of a file that has none changes neither its
    `check` report nor its plan.
13. No tree that's accepted lets a run with lanes freeze, or adds a lane that no message could use.
14. No lane and no tree edge ever lies on a marked link, in `check`, `run` or `plan`.
15. Files without marks keep their reports, their plans and their speed.
16. A run without lanes on a network with a dangerous cycle never ends without a gridlock or the
    warning that another may freeze, unless the tool itself fails. No other run gives that warning.
17. Each command in README.md that adds lines to a file works whether or not it ends in a line feed.

## Other rules that a user would notice

- Escapes are given route by route. A route that takes part in a cycle has one at every node that
  forwards it. Any other route has none, and only waits for buffers that are sure to drain.
- Every link is two-way, though routes may use just one direction.
- A route is a whole path, from source to destination.
- A file has no end marker. If a generator dies partway, the routes that it did write are checked,
  and may be called free of cycles. Only the count of routes shows it.
- A detour has no limit beyond the one that README.md gives, since a file may give any tree, and the
  tool's own is only chosen to be shallow. On a ladder of 256 nodes, that one turns a route's one
  hop into 129. The owner has settled that the tool's own trees stay as they are: a long detour, on
  a ladder or round a mark, is for tree lines to shorten.
- Each node gets a thread by default, up to 256, however few cores there are. A run that's out of
  file descriptors stops as README.md describes, and doesn't fall back on fewer threads.
- A name is any word without `#` or control characters, and its case matters.
- Lines end at line feeds, and are counted by them. A line is refused if a carriage return in it is
  followed by anything but spaces, tabs or more carriage returns, even in a comment.
- A line is also refused if its comment has a vertical tab, a form feed, U+0085, U+2028 or U+2029
  that's followed by anything but spaces, tabs, carriage returns or more of those five. A comment
  may hold any other character, and needn't be UTF-8.
- The first bad line is the one that's reported. On it, a carriage return's fault comes first, then
  that of a line break in the comment, and then any other.
- A link comes before the routes that use it. Two nodes have at most one link, a node has none to
  itself, and a capacity is from 1 to 4,294,967,295.
- A route may repeat another route, visit a node twice or end at its source. It can't pass through
  its destination, where the message would be delivered.
- A file with no routes is refused. The network needn't be connected. Without tree lines, separate
  groups of dangerous routes get separate trees, unless a way round a marked link joins them.
- A tree line may come before or after the routes, and name its link's ends in either order. One
  that's repeated is refused, since its child already has a parent.
- A bad tree line is refused even if no route is dangerous. A route that the trees don't serve is
  only refused if the file has no other fault, even on a later line.
- A dangerous route's source needn't be in a tree, unless the route comes back through it. A node
  that no tree line mentions is in no tree.
- A mark comes after its link, but may come before or after the routes, name the link's ends in
  either order, and be repeated. A bad one is refused even if no route is dangerous.
- The tool's trees only take other links than those that forward dangerous routes where marks cut
  those apart. They may then take any unmarked link, even one that's on no route, but none that
  they could do without. Links near the marks come first, though the way isn't always the shortest.
- A dangerous route that's forwarded over a marked link with no way round is refused by every
  command, even on its last hop. The owner has settled this: a lane there would break rule 14, and
  going without one would break rule 2.
- Such a route is only refused if the file has no other fault. The refusal names the first such
  route's line, and not the mark's.
- The report counts only the trees that have a lane.
- A message is accepted when it enters its route's first buffer. Until then it holds no slot, and
  isn't offered an escape. A destination always takes what arrives.
- Messages may arrive out of order, since one that escapes can pass or fall behind the rest.
- A group of buffers that wait on each other is shown with just one of its cycles. The list of
  dependencies marks every wait that's on any cycle.
- `check` always gives the same report for a file. A run's figures depend on timing.
- Only a run with `--no-escape` can end in gridlock. One that stops with full buffers in spite of
  its lanes fails its audit, or panics if a message could still have moved, since the fault would be
  this tool's and not the network's.
- A run that's cut short still shows the messages per route that were asked for, and `accepted` says
  how many were sent. If several circles have frozen, it shows one, and counts all that's stuck.
- A run's counts of escapes, detours and hops cover only the messages that were delivered.
