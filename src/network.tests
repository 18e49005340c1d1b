test "a link makes a channel each way, and a route follows them" {
  network = parse("\u{feff}# A chain\r\nlink a b\r\n\n  link\tb c 3 # wide\nroute c b a")
  expect network.names == ["a", "b", "c"]
  expect network.channels.map(channel => Int(channel.capacity)) == [1, 1, 3, 3]
  expect network.slot_count() == 8
  expect network.routes == [Route { hops: [3, 1], destination: 0, line: 5 }]
  expect network.channel_name(3) == "c->b" and network.channel_name(1) == "b->a"
}

test "a route may return to its source, or visit a node twice" {
  network = parse("link a b\nlink b c\nroute a b a\nroute a b a b c")
  expect network.routes[0].hops == [0, 1] and network.routes[1].hops == [0, 1, 0, 2]
}

pub fn refusal(third_line: [u8]) -> Text {
  _ = parse(concat(["link a b\nlink b c\n", third_line])) catch e { return e.message }
  "accepted"
}

test refusal {
  ""              => "there are no routes"
  "link d d"      => "line 3: d can't be linked to itself"
  "link b a 2"    => "line 3: b and a are already linked"
  "link a \u{1b}" => "line 3: a name has a control character"
  "route a d"     => "line 3: no link above this line mentions d"
  "route a c"     => "line 3: no link above this line joins a and c"
  "route a a"     => "line 3: no link above this line joins a and a"
  "route a b c b" => "line 3: the route passes through its own destination, b"
  [0xff]          => "line 3: it isn't UTF-8"
}

test "a capacity out of range is refused" {
  slots = each("0", "-1", "1.5", "c", "4294967296", "99999999999999999999")
  expect refusal("link a c {slots}")
    == "line 3: a capacity has to be a whole number from 1 to 4294967295"
}

test "a line of any other shape is refused" {
  line = each(
    "link a",
    "link a c 1 1",
    "route a",
    "node a",
    "tree a",
    "tree a b c",
    "nolane a",
    "nolane a b c",
  )
  expect refusal(line)
    == "line 3: expected `link NODE NODE [CAPACITY]`, `route NODE NODE...`, "
      + "`tree PARENT CHILD` or `nolane NODE NODE`"
}

test "a tree line hangs either end of a link below the other" {
  network = parse("link a b\nlink b c\ntree b a # up\nlink c d\nroute a b\ntree b c")
  expect network.parents == [some(1), none, some(1), none]
}

test "the first bad tree line is refused, ahead of any later fault" {
  (lines, problem) = each(
    ("tree a d\nlink a d", "line 3: no link above this line mentions d"),
    ("tree a c\nlink a c", "line 3: no link above this line joins a and c"),
    ("tree a a", "line 3: no link above this line joins a and a"),
    ("tree a b\ntree c b", "line 4: b already has a parent, a"),
    ("tree a b\ntree a b", "line 4: b already has a parent, a"),
    ("tree a b\ntree b a", "line 4: b is already below a, so this closes a loop of tree lines"),
    (
      "link c a\ntree b c\ntree a b\ntree c a",
      "line 6: c is already below a, so this closes a loop of tree lines",
    ),
  )
  expect refusal("{lines}\n{each("", "route a b", "nonsense")}") == problem
}

test "a mark covers one link both ways, wherever and however often it's given" {
  (before, after) = (each("", "nolane a b\n"), each("nolane a b", "nolane b a # theirs"))
  network = parse("link a b\nlink b c\n{before}route a b c\ntree b c\n{after}")
  expect network.is_marked(0, 1) and network.is_marked(1, 0)
  expect not network.is_marked(1, 2) and not network.is_marked(2, 1)
}

test "a mark needs a link above it" {
  (lines, problem) = each(
    ("nolane a d\nlink a d", "line 3: no link above this line mentions d"),
    ("nolane c a\nlink c a", "line 3: no link above this line joins c and a"),
    ("nolane a a", "line 3: no link above this line joins a and a"),
  )
  expect refusal("{lines}\n{each("", "route a b", "nonsense")}") == problem
}

test "of a mark and a tree line on one link, the later is refused" {
  earlier = each("a b", "b a")
  (x, y) = each(("a", "b"), ("b", "a"))
  rest = each("", "route a b", "nonsense")
  expect refusal("nolane {earlier}\ntree {x} {y}\n{rest}")
    == "line 4: the link between {x} and {y} is marked, so it can't be in a tree"
  expect refusal("tree {earlier}\nnolane {x} {y}\n{rest}")
    == "line 4: the link between {x} and {y} is in a tree, so it can't be marked"
}

type FewNodes = Int where 0 <= it < 6

test "tree lines are refused just where a plain climb finds a second parent or a loop" (
  edges: List<(FewNodes, FewNodes)>,
) {
  var file = ""
  for a in 0..6 {
    for b in a + 1..6 { file.add("link {a} {b}\n") }
  }

  file.add("route 0 1\n")
  var parents = List<Node?>.filled(6, none)
  for (parent, child) in edges {
    var top = Node(parent)
    while parents[top] is some(above) { top = above }
    longer = "{file}tree {parent} {child}\n"
    if parents[child] is none and top != child {
      parents[child] = Node(parent)
      file = longer
    } else {
      expect parse(longer) fails Invalid { .. }
    }
  }

  expect parse(file).parents == parents
}
