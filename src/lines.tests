import server/scenarios { CommandResult, run_command }
import ./main { chain_report, expect_refusal, triangle_report, with_tool }
import ./network { parse, refusal }
import ./samples { triangle_links }

test "any line may begin with a byte-order mark, and a name's case matters" with scenarios {
  with_tool(() => {
    input = "\u{feff}link a A 4294967295\n\u{feff}link A b\nroute a A b\n"
    stdout = """
      Network: 3 nodes, 4 buffers with 8,589,934,592 slots, 1 route

      Dependencies: 1
        a->A  waits on  A->b  (route on line 3)

      Dangerous cycles: none

      Escape lanes: none needed

      Detours: none

      """
    expect run_command("check -", input: input) == CommandResult { stdout }
  })
}

const stray_return: Str = "a carriage return has more text after it. End each line with a line feed"

test "a carriage return can't hide part of a file" with scenarios {
  (input, problem) = each(
    (
      "{triangle_links}route a b c\n# the rest\rroute b c a\rroute c a b\n",
      "line 5: {stray_return}",
    ),
    ("link a b\rlink b c\rroute a b c\r", "line 1: {stray_return}"),
    ("link a b\nlink b c\nroute a b\rc\n", "line 3: {stray_return}"),
    ("link a b\nlink b b\n# later\rroute a b\n", "line 2: b can't be linked to itself"),
  )
  expect_refusal(input, problem)
}

test "carriage returns at the end of a line are ignored" with scenarios {
  with_tool(() => {
    ring = "# a ring\r\nlink a b\r\nlink b c\r\nlink c a\r\n\r\n"
      + "route a b c # first\r\nroute b c a\r\nroute c a b\r\n"
    ring_report = triangle_report
      .replace("line 6", "line 8")
      .replace("line 5", "line 7")
      .replace("line 4", "line 6")
    expect run_command("check -", input: ring)
      == CommandResult { exit_code: 1, stdout: ring_report }
    expect run_command("check -", input: "link a b\r\r\nlink b c 2 # wide\r \t\nroute a b c\r")
      == CommandResult { stdout: chain_report.replace("2 routes", "1 route") }
  })
}

const stray_break: Str =
  "a line break in a comment has more text after it. End each line with a line feed"

test "a line break in a comment can't hide part of a file" with scenarios {
  (input, problem) = each(
    (
      "{triangle_links}route a b c\n# the rest\u{2028}route b c a\u{2028}route c a b\n",
      "line 5: {stray_break}",
    ),
    ("{samples.triangle}# theirs\u{85}nolane c a\n", "line 7: {stray_break}"),
    (
      "{triangle_links}route a b c # first\u{c} \troute b c a\nroute a z\n",
      "line 4: {stray_break}",
    ),
    ("link a b\nlink b b # twice\u{2029}route a b\n", "line 2: {stray_break}"),
    (
      "{triangle_links}route a b c\n# the rest\u{b}route b c a\rroute c a b\n",
      "line 5: {stray_return}",
    ),
    ("link a b\nlink b b\n# later\u{b}route a b\n", "line 2: b can't be linked to itself"),
  )
  expect_refusal(input, problem)
}

test "line breaks at the end of a comment are ignored" with scenarios {
  with_tool(() => {
    input = "# \u{c5}ngstr\u{f6}m\u{2026} and more\nlink a b # wide\u{2028} \u{2029}\t\r\n\u{c}\n"
      + "link b c # page\u{c}\nroute a b c #\u{85}\u{b}"
    stdout =
      chain_report.replace("6 slots, 2 routes", "4 slots, 1 route").replace("line 3", "line 5")
    expect run_command("check -", input: input) == CommandResult { stdout }
  })
}

test "text after a carriage return is refused, ahead of any other fault on its line" {
  line = each(
    "link a c\r2".bytes,
    "route a b #\r \t\rx".bytes,
    "\r# a remark".bytes,
    "route a b\r\u{c}".bytes,
    "link d d\r1".bytes,
    [0xff, '\r', 0xff],
  )
  expect refusal(line).starts_with("line 3: a carriage return")
}

test "text after a comment's line break is refused, ahead of all but a carriage return's fault" {
  content = each("".bytes, "link d d".bytes, "nonsense".bytes, "link a \u{2028}".bytes, [0xff])
  expect refusal(concat([content, "#\u{c}x"])).starts_with("line 3: a line break")
  expect refusal(concat([content, "#\u{c}x\ry"])).starts_with("line 3: a carriage return")
}

test "outside a comment, a line break is a space or a control character" {
  expect refusal("route a\u{c}b\u{c}# a remark") == "accepted"
  expect refusal("link a c{each("\u{85}", "\u{2028}", "\u{2029}")}d # a remark")
    == "line 3: a name has a control character"
}

type Content = link | route | nothing

table Ending | text: Str {
  unix       | "\n"
  windows    | "\r\n"
  padded     | "\r \t\r\n"
  old_mac    | "\r"
}

data ShownLine { content: Content, has_comment: Bool, ending: Ending }

// An editor ends a line at either character, so it shows each of these lines by itself.
test "a file is read just as an editor shows it, or refused where it wouldn't be" (
  lines: List<ShownLine>,
) {
  var file = "link a b\nroute a b\n", links = 1, routes = 1
  var line_number = 3, is_after_return = false
  var first_bad_line: Int? = none
  for i, line in lines {
    match line.content {
      :link => {
        file.add("link a n{i}")
        links += 1
      }
      :route => {
        file.add("route b a")
        routes += 1
      }
      :nothing => {}
    }

    if line.has_comment { file.add("# a remark") }
    if is_after_return and (line.has_comment or line.content is not :nothing) {
      first_bad_line = first_bad_line else line_number
    }

    file.add(line.ending.text)
    is_after_return = not line.ending.text.ends_with("\n")
    if not is_after_return { line_number += 1 }
  }

  network = parse(file) catch e {
    expect first_bad_line is some(bad) and e.message.starts_with("line {bad}: a carriage return")
    return
  }

  expect network.channels.size == 2 * links and network.routes.size == routes
  expect first_bad_line is none
}

// A plain version of the rule for the end of a line, which works on characters and not on bytes.
fn expect_plain_verdict(comment: [u8]) {
  var is_after_return = false, is_after_break = false
  var has_stray_return = false, has_stray_break = false
  for character in comment.utf8_lossy().chars {
    match character {
      ' ' | '\t' => {}
      '\r' => is_after_return = true
      '\u{b}' | '\u{c}' | '\u{85}' | '\u{2028}' | '\u{2029}' => {
        has_stray_return = has_stray_return or is_after_return
        is_after_break = true
      }
      else => {
        has_stray_return = has_stray_return or is_after_return
        has_stray_break = has_stray_break or is_after_break
      }
    }
  }

  verdict = refusal(concat(["route a b #", comment]))
  if has_stray_return {
    expect verdict.starts_with("line 3: a carriage return")
  } else if has_stray_break {
    expect verdict.starts_with("line 3: a line break")
  } else {
    expect verdict == "accepted"
  }
}

// Each byte of each line break is here, so they make whole ones, broken ones and near misses.
const comment_bytes: List<u8> = ['x', ' ', '\r', 0x0b, 0x0c, 0xc2, 0x85, 0xe2, 0x80, 0xa8, 0xa9]

test "any short comment is refused just if it has text after a line break" {
  var comments: List<List<u8>> = [[]]
  for _ in 0..4 {
    comments = comments.flat_map(comment => comment_bytes.map(byte => comment + [byte]))
    for comment in comments { expect_plain_verdict(comment) }
  }
}

table Piece           | text: Str {
  mark                | "nolane a b"
  hash                | "#"
  space               | " "
  tab                 | "\t"
  carriage_return     | "\r"
  vertical_tab        | "\u{b}"
  form_feed           | "\u{c}"
  next_line           | "\u{85}"
  line_separator      | "\u{2028}"
  paragraph_separator | "\u{2029}"
  no_break_space      | "\u{a0}"
  ends_like_a_break   | "\u{c5}\u{1028}"
}

test "a long comment is refused just if it has text after a line break" (pieces: List<Piece>) {
  expect_plain_verdict(pieces.map(piece => piece.text).join(""))
}

test "a comment may hold every other character, and every other byte" {
  var characters = "", bytes = List<u8>()
  for code in 0..=0x10ffff {
    if code is 0x0a..=0x0d | 0x85 | 0x2028 | 0x2029 { continue }
    if Char.of(u32(code)) is some(character) { characters.push_char(character) }
  }

  for byte in 0..=255 {
    if byte is not 0x0a..=0x0d { bytes.push(u8(byte)) }
  }

  expect refusal(concat(["route a b #", characters, bytes, "x"])) == "accepted"
}
