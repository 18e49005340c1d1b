test "a link makes a channel each way, and a route follows them" {
  network = parse("\u{feff}# A chain\r\nlink a b\r\n\n  link\tb c 3 # wide\nroute c b a")
  expect network.names == ["a", "b", "c"]
  expect network.channels.map(channel => Int(channel.capacity)) == [1, 1, 3, 3]
  expect network.slot_count() == 8
  expect network.routes == [Route { hops: [3, 1], destination: 0, line: 5 }]
  expect network.channel_name(3) == "c->b" and network.channel_name(1) == "b->a"
}

test "a route may return to its source, or visit a node twice" {
  network = parse("link a b\nlink b c\nroute a b a\nroute a b a b c")
  expect network.routes[0].hops == [0, 1] and network.routes[1].hops == [0, 1, 0, 2]
}

fn refusal(third_line: [u8]) -> Text {
  _ = parse(concat(["link a b\nlink b c\n", third_line])) catch e { return e.message }
  "accepted"
}

test refusal {
  ""              => "there are no routes"
  "link d d"      => "line 3: d can't be linked to itself"
  "link b a 2"    => "line 3: b and a are already linked"
  "link a \u{1b}" => "line 3: a name has a control character"
  "route a d"     => "line 3: no link above this line mentions d"
  "route a c"     => "line 3: no link above this line joins a and c"
  "route a a"     => "line 3: no link above this line joins a and a"
  "route a b c b" => "line 3: the route passes through its own destination, b"
  [0xff]          => "line 3: it isn't UTF-8"
}

test "text after a carriage return is refused, ahead of any other fault on its line" {
  line = each(
    "link a c\r2".bytes,
    "route a b #\r \t\rx".bytes,
    "\r# a remark".bytes,
    "route a b\r\u{c}".bytes,
    "link d d\r1".bytes,
    [0xff, '\r', 0xff],
  )
  expect refusal(line).starts_with("line 3: a carriage return")
}

test "text after a line break in a comment comes next, ahead of the line's other faults" {
  content = each("".bytes, "link d d".bytes, "nonsense".bytes, "link a \u{2028}".bytes, [0xff])
  expect refusal(concat([content, "#\u{c}x"])).starts_with("line 3: a line break")
  expect refusal(concat([content, "#\u{c}x\ry"])).starts_with("line 3: a carriage return")
}

test "outside a comment, a line break is a space or a control character" {
  expect refusal("route a\u{c}b\u{c}# a remark") == "accepted"
  expect refusal("link a c{each("\u{85}", "\u{2028}", "\u{2029}")}d # a remark")
    == "line 3: a name has a control character"
}

test "a capacity out of range is refused" {
  slots = each("0", "-1", "1.5", "c", "4294967296", "99999999999999999999")
  expect refusal("link a c {slots}")
    == "line 3: a capacity has to be a whole number from 1 to 4294967295"
}

test "a line of any other shape is refused" {
  line = each(
    "link a",
    "link a c 1 1",
    "route a",
    "node a",
    "tree a",
    "tree a b c",
    "nolane a",
    "nolane a b c",
  )
  expect refusal(line)
    == "line 3: expected `link NODE NODE [CAPACITY]`, `route NODE NODE...`, "
      + "`tree PARENT CHILD` or `nolane NODE NODE`"
}

test "a tree line hangs either end of a link below the other" {
  network = parse("link a b\nlink b c\ntree b a # up\nlink c d\nroute a b\ntree b c")
  expect network.parents == [some(1), none, some(1), none]
}

test "the first bad tree line is refused, ahead of any later fault" {
  (lines, problem) = each(
    ("tree a d\nlink a d", "line 3: no link above this line mentions d"),
    ("tree a c\nlink a c", "line 3: no link above this line joins a and c"),
    ("tree a a", "line 3: no link above this line joins a and a"),
    ("tree a b\ntree c b", "line 4: b already has a parent, a"),
    ("tree a b\ntree a b", "line 4: b already has a parent, a"),
    ("tree a b\ntree b a", "line 4: b is already below a, so this closes a loop of tree lines"),
    (
      "link c a\ntree b c\ntree a b\ntree c a",
      "line 6: c is already below a, so this closes a loop of tree lines",
    ),
  )
  expect refusal("{lines}\n{each("", "route a b", "nonsense")}") == problem
}

test "a mark covers one link both ways, wherever and however often it's given" {
  (before, after) = (each("", "nolane a b\n"), each("nolane a b", "nolane b a # theirs"))
  network = parse("link a b\nlink b c\n{before}route a b c\ntree b c\n{after}")
  expect network.is_marked(0, 1) and network.is_marked(1, 0)
  expect not network.is_marked(1, 2) and not network.is_marked(2, 1)
}

test "a mark needs a link above it" {
  (lines, problem) = each(
    ("nolane a d\nlink a d", "line 3: no link above this line mentions d"),
    ("nolane c a\nlink c a", "line 3: no link above this line joins c and a"),
    ("nolane a a", "line 3: no link above this line joins a and a"),
  )
  expect refusal("{lines}\n{each("", "route a b", "nonsense")}") == problem
}

test "of a mark and a tree line on one link, the later is refused" {
  earlier = each("a b", "b a")
  (x, y) = each(("a", "b"), ("b", "a"))
  rest = each("", "route a b", "nonsense")
  expect refusal("nolane {earlier}\ntree {x} {y}\n{rest}")
    == "line 4: the link between {x} and {y} is marked, so it can't be in a tree"
  expect refusal("tree {earlier}\nnolane {x} {y}\n{rest}")
    == "line 4: the link between {x} and {y} is in a tree, so it can't be marked"
}

type FewNodes = Int where 0 <= it < 6

test "tree lines are refused just where a plain climb finds a second parent or a loop" (
  edges: List<(FewNodes, FewNodes)>,
) {
  var file = ""
  for a in 0..6 {
    for b in a + 1..6 { file.add("link {a} {b}\n") }
  }

  file.add("route 0 1\n")
  var parents = List<Node?>.filled(6, none)
  for (parent, child) in edges {
    var top = Node(parent)
    while parents[top] is some(above) { top = above }
    longer = "{file}tree {parent} {child}\n"
    if parents[child] is none and top != child {
      parents[child] = Node(parent)
      file = longer
    } else {
      expect parse(longer) fails Invalid { .. }
    }
  }

  expect parse(file).parents == parents
}

type Content = link | route | nothing

table Ending | text: Str {
  unix       | "\n"
  windows    | "\r\n"
  padded     | "\r \t\r\n"
  old_mac    | "\r"
}

data ShownLine { content: Content, has_comment: Bool, ending: Ending }

// An editor ends a line at either character, so it shows each of these lines by itself.
test "a file is read just as an editor shows it, or refused where it wouldn't be" (
  lines: List<ShownLine>,
) {
  var file = "link a b\nroute a b\n", links = 1, routes = 1
  var line_number = 3, is_after_return = false
  var first_bad_line: Int? = none
  for i, line in lines {
    match line.content {
      :link => {
        file.add("link a n{i}")
        links += 1
      }
      :route => {
        file.add("route b a")
        routes += 1
      }
      :nothing => {}
    }

    if line.has_comment { file.add("# a remark") }
    if is_after_return and (line.has_comment or line.content is not :nothing) {
      first_bad_line = first_bad_line else line_number
    }

    file.add(line.ending.text)
    is_after_return = not line.ending.text.ends_with("\n")
    if not is_after_return { line_number += 1 }
  }

  network = parse(file) catch e {
    expect first_bad_line is some(bad) and e.message.starts_with("line {bad}: a carriage return")
    return
  }

  expect network.channels.size == 2 * links and network.routes.size == routes
  expect first_bad_line is none
}

// A plain version of the rule for the end of a line, which works on characters and not on bytes.
fn expect_plain_verdict(comment: [u8]) {
  var is_after_return = false, is_after_break = false
  var has_stray_return = false, has_stray_break = false
  for character in comment.utf8_lossy().chars {
    match character {
      ' ' | '\t' => {}
      '\r' => is_after_return = true
      '\u{b}' | '\u{c}' | '\u{85}' | '\u{2028}' | '\u{2029}' => {
        has_stray_return = has_stray_return or is_after_return
        is_after_break = true
      }
      else => {
        has_stray_return = has_stray_return or is_after_return
        has_stray_break = has_stray_break or is_after_break
      }
    }
  }

  verdict = refusal(concat(["route a b #", comment]))
  if has_stray_return {
    expect verdict.starts_with("line 3: a carriage return")
  } else if has_stray_break {
    expect verdict.starts_with("line 3: a line break")
  } else {
    expect verdict == "accepted"
  }
}

// Each byte of each line break is here, so they make whole ones, broken ones and near misses.
const comment_bytes: List<u8> = ['x', ' ', '\r', 0x0b, 0x0c, 0xc2, 0x85, 0xe2, 0x80, 0xa8, 0xa9]

test "any short comment is refused just if it has text after a line break" {
  var comments: List<List<u8>> = [[]]
  for _ in 0..4 {
    comments = comments.flat_map(comment => comment_bytes.map(byte => comment + [byte]))
    for comment in comments { expect_plain_verdict(comment) }
  }
}

table Piece           | text: Str {
  mark                | "nolane a b"
  hash                | "#"
  space               | " "
  tab                 | "\t"
  carriage_return     | "\r"
  vertical_tab        | "\u{b}"
  form_feed           | "\u{c}"
  next_line           | "\u{85}"
  line_separator      | "\u{2028}"
  paragraph_separator | "\u{2029}"
  no_break_space      | "\u{a0}"
  ends_like_a_break   | "\u{c5}\u{1028}"
}

test "so is a longer one" (pieces: List<Piece>) {
  expect_plain_verdict(pieces.map(piece => piece.text).join(""))
}

test "a comment may hold every other character, and every other byte" {
  var characters = "", bytes = List<u8>()
  for code in 0..=0x10ffff {
    if code is 0x0a..=0x0d | 0x85 | 0x2028 | 0x2029 { continue }
    if Char.of(u32(code)) is some(character) { characters.push_char(character) }
  }

  for byte in 0..=255 {
    if byte is not 0x0a..=0x0d { bytes.push(u8(byte)) }
  }

  expect refusal(concat(["route a b #", characters, bytes, "x"])) == "accepted"
}
