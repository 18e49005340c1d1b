// Finds what a line of the file says, without its comment.
//
// Only a line feed ends a line here. An editor may also end one at a carriage return, or at a
// *break*: a vertical tab, a form feed, U+0085, U+2028 or U+2029. Text after any of those would
// look like a line of its own and yet not be read as one, so it's refused. Breaks are only sought
// in comments, since elsewhere each is a space between words or a control character in a name.

pub type Fault = text_after_return | text_after_break | not_utf8

pub fn Fault.message(self) -> Text {
  match self {
    :text_after_return => "a carriage return has more text after it. End each line with a line feed"
    :text_after_break =>
      "a line break in a comment has more text after it. End each line with a line feed"
    :not_utf8 => "it isn't UTF-8"
  }
}

// Whether an editor that also ends lines at carriage returns would show text on a later line.
spec fn return_hides_text(line: [u8]) -> Bool {
  any at in 0..line.size {
    line[at] == '\r' and any later in at..line.size { line[later] is not (' ' | '\t' | '\r') }
  }
}

// Whether one of the five breaks starts here, in UTF-8.
spec fn is_break_at(text: [u8], at: Size) -> Bool {
  text.get(at) is some(0x0b | 0x0c)
    or (text.get(at) == 0xc2 and text.get(at + 1) == 0x85)
    or (text.get(at) == 0xe2 and text.get(at + 1) == 0x80 and text.get(at + 2) is some(0xa8 | 0xa9))
}

// Whether an editor that also ends lines at breaks could show part of a comment as a link, a route,
// a tree line or a mark. Each of those has a keyword, so any visible ASCII after a break counts.
spec fn break_hides_text(comment: [u8]) -> Bool {
  any at in 0..comment.size {
    is_break_at(comment, at) and any later in at..comment.size { comment[later] is '!'..='~' }
  }
}

pub spec fn hides_text(line: [u8]) -> Bool {
  return_hides_text(line) or (line.cut('#').1 is some(comment) and break_hides_text(comment))
}

// What doesn't count as text, after either a carriage return or a break.
const padding = ascii_set(" \t\r")

// A comment needn't be UTF-8, so these are sought as bytes.
const breaks: List<Text> = ["\u{b}", "\u{c}", "\u{85}", "\u{2028}", "\u{2029}"]

const printable_ascii = ascii_set_where(byte => byte is ' '..='~')

fn has_text_after_return(line: [u8]) -> Bool {
  claim result or not return_hides_text(line)

  line.find('\r') is some(at) and line.skip(at, padding) < line.size
}

fn has_text_after_break(comment: [u8]) -> Bool {
  claim result or not break_hides_text(comment)

  // Most comments are plain ASCII, which one pass clears.
  start = comment.skip(0, printable_ascii)
  if start == comment.size { return false }

  rest = comment[start..]

  // No break was skipped, and each of the five is in the list.
  prove every at in 0..comment.size {
    if is_break_at(comment, at) {
      any each in breaks { appears_at(rest, each, at - start) }
    }
  }

  breaks.any(each => rest.find_bytes(each) is some(at) and not is_padding_and_breaks(rest[at..]))
}

fn is_padding_and_breaks(bytes: [u8]) -> Bool {
  claim if result {
    every byte in bytes { byte is not '!'..='~' }
  }

  var at = bytes.skip(0, padding)
  while at < bytes.size {
    invariant every i in 0..at { bytes[i] is not '!'..='~' }

    found = breaks.first_where(each => bytes[at..].starts_with(each)) else return false
    at = bytes.skip(at + found.size, padding)
  }

  true
}

pub fn content(line: [u8]) -> Str {
  claim if succeeds { not hides_text(line) }

  if has_text_after_return(line) { fail Fault.text_after_return }
  (before, after) = line.cut('#')
  if after is some(comment) and has_text_after_break(comment) { fail Fault.text_after_break }
  text = before.utf8() else fail Fault.not_utf8

  // An editor may begin a file with a byte-order mark. Files get joined with `cat`, as when tree
  // lines are added, so one can turn up at the start of any line.
  text.trim_prefix("\u{feff}")
}
