# Notes

## Open questions about the spec

- **Which blocked messages get an escape lane?** The spec says that a blocked message can always
  wait for one, and also that routes free of cycles get none. Both can't hold for every message, so
  this is settled route by route. A route that takes part in a cycle has an escape at every node
  that forwards it. Any other route has none, and only waits for buffers that are sure to drain.
- **Can a connection be one-way?** Taken as no, since a message has to go both up and down the
  tree. Routes may still use just one direction.
- **What is a route?** Taken as a whole path, from source to destination. A forwarding table can be
  written out as paths, while some sets of paths can't be written as a table.

## Rules that must always hold

1. The escape lanes never wait on each other in a circle.
2. Wherever a message on a dangerous route is blocked, it can wait for an escape lane, so the
   network never freezes.
3. Routes that are already free of cycles get no extra lanes, and no lane is added that no message
   could use.
4. Every accepted message reaches its destination exactly once.
5. No buffer ever holds more than its capacity.
6. A cycle or a gridlock is reported if there is one, and only then.
7. Lanes add at most 2(n - 1) slots to a network of n nodes.

## Other rules that a user would notice

- A name is any word without `#` or control characters, and its case matters.
- A link comes before the routes that use it. Two nodes have at most one link, a node has none to
  itself, and a capacity is from 1 to 4,294,967,295.
- A route may repeat another route, visit a node twice or end at its source. It can't pass through
  its destination, where the message would be delivered.
- A file with no routes is refused. The network needn't be connected, and separate groups of
  dangerous routes get separate trees.
- A message is accepted when it enters its route's first buffer. Until then it holds no slot, and
  isn't offered an escape. A destination always takes what arrives.
- Messages may arrive out of order, since one that escapes can pass or fall behind the rest.
- A group of buffers that wait on each other is shown with just one of its cycles. The list of
  dependencies marks every wait that's on any cycle.
- `check` always gives the same report for a file. A run's figures depend on timing, and a short run
  with `--no-escape` may get through a dangerous network by luck.
- Only a run with `--no-escape` can end in gridlock. One that stops with full buffers in spite of
  its lanes fails its audit, since the fault would be this tool's and not the network's.
- A run's counts of escapes, detours and hops cover only the messages that were delivered.
