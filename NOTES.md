# Notes

## Open questions about the spec

- **Which blocked messages get an escape lane?** The spec says that a blocked message can always
  wait for one, and also that routes free of cycles get none. Both can't hold for every message, so
  this is settled route by route. A route that takes part in a cycle has an escape at every node
  that forwards it. Any other route has none, and only waits for buffers that are sure to drain.
- **Can a connection be one-way?** Taken as no, since a message has to go both up and down the
  tree. Routes may still use just one direction.
- **What is a route?** Taken as a whole path, from source to destination. A forwarding table can be
  written out as paths, while some sets of paths can't be written as a table.

## Rules that must always hold

1. The escape lanes never wait on each other in a circle.
2. Wherever a message on a dangerous route is blocked, it can wait for an escape lane, so the
   network never freezes.
3. Routes that are already free of cycles get no extra lanes, and no lane is added that no message
   could use.
4. Every accepted message reaches its destination exactly once.
5. No buffer ever holds more than its capacity.
6. A cycle or a gridlock is reported if there is one, and only then.
