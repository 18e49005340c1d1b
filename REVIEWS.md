# Reviews

## 2027-01-09, at a651849 (marked links)

**No bug was found.**

### What was tried

- 10,000 random networks with marks and tree lines, against a separate model: cycles, which line is
  refused, lanes, detours, following the printed plan, and adding its tree lines back. Those that
  were accepted were also run, with lanes and without, on one thread up to one for each node.
- 3,000 tori, meshes, cubes and rings with marks. No tree was over 3 levels deeper than it would be
  if rooted at its true middle.
- A torus of 250,000 nodes with marks, two hubs with 200,000 links each, and a route of 1.5 million
  hops. No command took over 3 s. Without marks, that torus had the same report and plan as before
  the ticket, in about the same time.
- Odd text (keywords as names, wide characters, a byte-order mark, carriage returns), a file cut
  short or given twice, pipes, a symbolic link, a full disk, too few file descriptors, and the plan
  piped into `check`. The 22 given cases pass too.

### For the owner to decide

None of these breaks a written rule, but each could hurt a user. The worst is first.

1. **A mark on the only link to a destination gets the whole file refused.** This is the open
   question in NOTES.md. It may be common, since the ticket's links to another team's code could
   well be dead ends. Add these lines to examples/ring.net, and `check`, `plan` and even
   `run --no-escape` exit 2, so the user can't see the cycles either:

       route north east south west logger
       nolane west logger

   Yet the buffer `west->logger` is on no cycle and always drains. Should the lanes be allowed to
   end at `west`, and hand the message back to its route?

2. **A mark can vanish into a comment, with no warning.** If a file ends in `# end` with no line
   feed, README.md's `echo 'nolane north east' | cat FILE - | tmp/gridlock plan -` exits 0 and, for
   the ring, prints `lane north east down 1 2`. README.md only warns of this for tree lines. A mark
   or a route after a Unicode line separator (U+2028) in a comment is lost in the same way. The
   report doesn't count marks, so only the lanes show it. Should it say how many it read?

3. **The way round a mark can be far longer than it need be.** NOTES.md allows this. Below, `a x b`
   leads round the mark on `a b`, but the tool takes a chain of 101 links, since other marks lie
   beside it. It adds 602 slots, and its worst detour adds 100 hops. With the trees `x a`, `x b`,
   and `yN cN`, `yN dN` for each N, it's 404 slots and 1 hop. Is that small enough?

       awk 'function pair(p, q, via) {
         print "link", p, q; print "nolane", p, q; print "link", p, via; print "link", via, q
         print "route", p, q, p; print "route", q, p, q
       }
       BEGIN {
         pair("a", "b", "x")
         for (i = 1; i <= 100; i++) {
           print "link", (i == 1 ? "a" : "c" i - 1), "c" i; pair("c" i, "d" i, "y" i)
         }
         print "link c100 b"
       }' | tmp/gridlock check -

The owner has already accepted three more, which still behave as NOTES.md and README.md say. The
first 10 lines of examples/ring.net are called free of cycles. A ladder of 256 nodes gets a detour
of 128 extra hops. One route along a chain of 256 nodes runs for 79 s by default, and for 1.7 s with
`--threads 4`.

## 2027-01-09, at 406fdcd (runs and the command line)

**No bug was found.**

### What was tried

- 27,000 random networks, with mixed capacities and routes that revisit nodes, each run with lanes
  and without, on a busy machine. The report's figures were checked against each other and against
  the routes: each buffer's peak, load and stalls, the flow through each node, hops, detours, and a
  gridlock's circle and count.
- 5,690 random networks that froze at 700 messages a route, run again with 10^12. All but 23 reported
  a gridlock within 4 s. With smaller loads, those 23 showed no missed freeze: their circles can keep
  moving for longer as the load grows.
- Runs of up to 100 million messages, in under 30 MB. Rings, stars and ladders, and `--no-escape` on
  a small cycle beside a million other buffers, where looking for a freeze cost next to nothing.
- Every Unicode character in a name, names of 5,000 letters, odd capacities, wrong and repeated
  options, closed standard streams, and a single core.

### For the owner to decide

Both follow from gaps that NOTES.md names, but go further than it says. The worst is first.

1. **With few threads, `run --no-escape` can pass a dangerous network however long it runs.**
   NOTES.md says that a short run may get through by luck. With `--threads 1`, this one exited 0 in
   50 runs of 50, and also with 90 million messages. By default it froze in 50 of 50.

       printf 'link a b 2\nlink b c 2\nlink c a 2\nroute a b c\nroute b c a\nroute c a b\n' |
         tmp/gridlock run - --no-escape --threads 1

   With `--threads 4`, which README.md suggests for speed, such rings of 64 to 10,000 nodes got
   through 2,000 messages a route in 8 runs of 40, and in none by default. The report does list the
   cycle, but someone who tries two slots as a cure sees it end with "Every message reached its
   destination exactly once". Should such a run say that the network can still freeze?

2. **The ladder's long detours make a large `run` take minutes.** The owner accepted those detours
   at 256 nodes. At 100,000, the run below takes 277 s, or 340 s with `--threads 4`, since 200,000
   messages on two-hop routes make 1.25 billion hops. With `tree aN bN` for each rung, and tree lines
   along the `a` rail, it takes 0.6 s, with as many slots and no detour over 2 hops. Is it enough
   that a user can choose that tree by hand?

       awk -v n=50000 'BEGIN {
         for (i = 0; i < n; i++) print "link a" i, "b" i
         for (i = 1; i < n; i++) {
           w = "a" i - 1; x = "a" i; y = "b" i; z = "b" i - 1
           print "link", w, x; print "link", y, z
           print "route", w, x, y; print "route", x, y, z
           print "route", y, z, w; print "route", z, w, x
         }
       }' | tmp/gridlock run -
