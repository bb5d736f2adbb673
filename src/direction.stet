// Keeps names that run from right to left, as in Hebrew or Arabic, from moving the words and
// numbers beside them. Each goes between Unicode's invisible isolate marks. Her own words never
// have those, since invisible direction marks are dropped when the board is read.
import unicode

const start_left_to_right: Char = '\u{2066}'
const start_right_to_left: Char = '\u{2067}'
const start_either_way: Char = '\u{2068}'
const end_mark: Char = '\u{2069}'

// Whether this is in one of the blocks that Unicode keeps for right-to-left scripts.
fn is_right_to_left(c: Char) -> Bool {
  Int(c) is 0x590..=0x8ff | 0xfb1d..=0xfdff | 0xfe70..=0xfefc | 0x10800..=0x10fff
    | 0x1e800..=0x1efff
}

fn has_right_to_left(text: Str) -> Bool { text.chars.any(is_right_to_left) }

// Every name, phrase or title of hers goes through this on its way into the picture. Its direction
// is stated, and not left to the viewer, because the line that it wraps onto may start with a word
// that runs the other way.
pub fn isolated(name: Str) -> Text {
  if not has_right_to_left(name) { return name }
  start = match name.chars.first_where(unicode.is_letter) {
    some(letter) if is_right_to_left(letter) => start_right_to_left
    some(_) => start_left_to_right
    none => start_either_way
  }

  "{start}{name}{end_mark}"
}

// Adds the end mark to a text that was cut in the middle of a name.
pub fn closed(take text: Text) -> Text {
  if unclosed_start(text) is none { text } else { "{text}{end_mark}" }
}

// A viewer sets each line by itself, so a name that wraps has to be isolated again on every one.
pub fn isolate_across(edit lines: [Text]) {
  for index in 1..lines.size {
    start = unclosed_start(lines[index - 1]) else continue
    lines[index - 1].push_char(end_mark)
    lines[index] = "{start}{lines[index]}"
  }
}

fn unclosed_start(text: Str) -> Char? {
  var start: Char? = none
  for c in text.chars {
    if c == end_mark { start = none }
    if start_left_to_right <= c <= start_either_way { start = c }
  }

  start
}

test "a name runs the way of its first letter" {
  expect isolated("7 אב c") == "\u{2067}7 אב c\u{2069}"
  expect isolated("7 c אב") == "\u{2066}7 c אב\u{2069}"
  expect isolated("؟!") == "\u{2068}؟!\u{2069}"
}
