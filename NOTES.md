# Notes

## Open questions about the spec

None.

## Rules that must always hold

1. The escape lanes never wait on each other in a circle.
2. Wherever a message on a dangerous route is blocked, it can wait for an escape lane. So a run with
   lanes never freezes, whether the trees are the tool's own or any that it accepts.
3. Routes that are already free of cycles get no extra lanes, and no tree gets a lane that no
   message could use.
4. Every accepted message reaches its destination exactly once, or is still in a buffer when a run
   without lanes ends in gridlock.
5. No buffer ever holds more than its capacity.
6. A cycle is reported if there is one, and only then.
7. Lanes add at most 2(n - 1) slots to a network of n nodes.
8. A run without lanes is cut short, and reports a gridlock, just when some part of it has frozen,
   however many messages are left to send. A run that's only slow or crowded sends its whole load.
9. No carriage return, and no line break in a comment, can hide a link, a route, a tree line or a
   mark from the check.
10. Following the printed plan alone, from any point where a message can escape, reaches its
    destination by just the lanes that `run` would use.
11. Adding the printed tree lines below the last line of a file that has none changes neither its
    `check` report nor its plan.
12. No lane and no tree edge ever lies on a marked link, in `check`, `run` or `plan`.
13. A run without lanes on a network with a dangerous cycle never ends without a gridlock or the
    warning that another may freeze, unless the tool itself fails. No other run gives that warning.
14. Each command in README.md that adds lines to a file works whether or not it ends in a line feed.

## Other rules that a user would notice

### The file

- A name is any word without `#` or control characters, and its case matters.
- Lines are counted by their line feeds. A byte-order mark is dropped from the start of any line.
- Spaces, tabs and carriage returns don't count as text after a carriage return or a comment's line
  break. After the latter, nor do more of the five line breaks that README.md lists.
- A comment may hold any other character, and needn't be UTF-8.
- A link comes before the routes that use it. Two nodes have at most one link, a node has none to
  itself, and a capacity is from 1 to 4,294,967,295.
- A route may repeat another route, visit a node twice or end at its source.
- A file with no routes is refused. The network needn't be connected.
- A file has no end marker. If a generator dies partway, the routes that it did write are checked,
  and may be called free of cycles. Only the count of routes shows it.
- The first bad line is the one that's reported. On it, a carriage return's fault comes first, then
  that of a line break in the comment, and then any other.
- A bad tree line or mark is refused even if no route is dangerous.
- A route with no way to escape is only refused if the file has no other fault, even on a later
  line. The refusal names the route's line, and not that of a mark or a tree line.

### Trees and marks

- A tree line may come before or after the routes, and name its link's ends in either order.
- A dangerous route's source needn't be in a tree, unless the route comes back through it. In a file
  with tree lines, a node that none of them mentions is in no tree.
- Without tree lines, separate groups of dangerous routes get separate trees, unless a way round a
  marked link joins them.
- The tool's own tree is only chosen to be shallow, and not to keep every detour short. On a ladder
  of 256 nodes, it turns a route's one hop into 129.
- A way round a marked link may take any unmarked link, but none that it could do without. Links
  near the marks come first, though the way isn't always the shortest.
- A marked last hop needs a way round like any other, since a lane on it would break rule 12, and
  going without one would break rule 2.

### Runs and reports

- A message is accepted when it enters its route's first buffer. Until then it holds no slot, and
  isn't offered an escape.
- Messages may arrive out of order, since one that escapes can pass or fall behind the rest.
- A run that stops with full buffers in spite of its lanes fails its audit, or panics if a message
  could still have moved, since the fault would be this tool's and not the network's.
- `check` always gives the same report for a file.
- The report counts only the trees that have a lane.
- A group of buffers that wait on each other is shown with just one of its cycles. The list of
  dependencies marks every wait that's on any cycle.
- A run that's cut short still shows the messages per route that were asked for, and `accepted` says
  how many were sent. If several circles have frozen, it shows one, and counts all that's stuck.
- A run's counts of escapes, detours and hops cover only the messages that were delivered.
