// Measures and writes text. The viewer chooses the font, so a width is an estimate, which is meant
// to be a little generous for Arial and the fonts that stand in for it. test/fonts.py tries it.
import markup
import unicode
import unicode/wrapping
import ./direction
import ./space { Point }
import ./svg { number }

pub data Style { size: F64, color: Text, is_bold: Bool = false }

pub fn Style.width(self, text: Str) -> F64 {
  var ems = 0.0
  for c in text.chars { ems += em_width(c) }
  ems * @size * (if @is_bold { 1.07 } else { 1.0 })
}

fn em_width(c: Char) -> F64 {
  match c {
    ' ' | '\u{a0}' | 'i' | 'j' | 'l' | 'I' | '.' | ',' | '\'' | '‘' | '’' => 0.28
    'f' | 't' | ':' | ';' | '!' | '·' => 0.34
    'r' | '-' | '(' | ')' => 0.37
    '“' | '”' => 0.47
    '0'..='9' | 'a' | 'c' | 'e' | 'k' | 's' | 'v' | 'x' | 'y' | 'z' => 0.56
    'G' | 'O' | 'Q' | 'w' => 0.78
    'm' | 'M' | '%' | 'ŵ' | 'π' | 'ψ' | 'ω' | 'ώ' | 'ф' | 'ш' | 'щ' | 'ы' | 'ю' | 'њ' => 0.89
    'W' | '@' | 'Æ' | 'æ' | 'Œ' | 'œ' | 'Щ' | 'Ю' | 'Љ' | 'љ' | 'Њ' => 1.06
    'A'..='Z' | '&' => 0.73
    ' '..='~' => 0.59
    // This makes an emoji of what's before it, which may be as narrow as a digit.
    '\u{fe0f}' => 0.7
    else => em_width_by_category(c)
  }
}

fn em_width_by_category(c: Char) -> F64 {
  match (unicode.char_width(c), unicode.category(c)) {
    (0, _) => 0
    (2, _) | (_, :other_symbol | :currency_symbol) => 1.32
    (_, :uppercase_letter) => 0.95
    (_, :lowercase_letter | :other_letter) => 0.7
    else => 1
  }
}

// Returns as much of the text as fits in the width, with an ellipsis if that isn't all of it.
pub fn Style.shortened(self, text: Str, max_width: F64) -> Text {
  if @width(text) <= max_width { return text }
  var kept = ""
  for grapheme in unicode.graphemes(text) {
    if @width("{kept}{grapheme}…") > max_width { break }
    kept += grapheme
  }

  direction.closed("{kept.trim_end()}…")
}

// Her own words never have this, since every space in a board is read as a plain one.
const no_break_space = "\u{a0}"

// Makes `wrapped` keep these words on one line, where it writes them with plain spaces again.
pub fn unbroken(words: Str) -> Text { words.replace(" ", no_break_space) }

// Breaks text into lines at its spaces, or anywhere in a word that's too wide, as a sentence in
// Japanese may be.
pub fn Style.wrapped(self, text: Str, max_width: F64) -> List<Text> {
  var lines = List<Text>()
  for row in wrapping.at_spaces(text, max_width, word => @width(word)) {
    var line = "", used = 0.0
    plain = row.replace(no_break_space, " ")
    for grapheme in unicode.graphemes(plain) {
      if used + @width(grapheme) > max_width and not line.is_empty() {
        lines.push(replace(edit line, ""))
        used = 0
      }

      line += grapheme
      used += @width(grapheme)
    }

    lines.push(line)
  }

  direction.isolate_across(edit lines)
  lines
}

pub type Anchor = start | middle | end

// The point is halfway up the letters.
pub fn Style.write(self, text: Str, at: Point, anchor: Anchor = :start) -> Html {
  weight = if @is_bold { "bold" } else { "normal" }
  """
    <text x="{number(at.x)}" y="{number(at.y + 0.35 * @size)}" text-anchor="{anchor.name}"
      font-size="{number(@size)}" font-weight="{weight}" fill="{@color}">{text}</text>

    """
}

test "shortened text fits, and short text is left alone" (text: Text) {
  style = Style { size: 10, color: "black" }
  short = style.shortened(text, 30)
  expect style.width(short) <= 30

  marks = short.trim_suffix("\u{2069}").chars.filter(c => c is '\u{2066}'..='\u{2069}')
  ending = if marks.last() is some('\u{2066}'..='\u{2068}') { "…\u{2069}" } else { "…" }
  expect if style.width(text) <= 30 { short == text } else { short.ends_with(ending) }
}

test "an isolated name that's cut short is closed after its ellipsis" {
  style = Style { size: 10, color: "black" }
  expect style.shortened("İ\u{2068}aшC", 30) == "İ\u{2068}a…\u{2069}"
}

test "wraps at spaces where it can, and loses nothing" {
  style = Style { size: 10, color: "black" }
  expect style.wrapped("a b cc ありがとう", 30) == ["a b cc", "あり", "がと", "う"]
}

test "unbroken words move to the next line together" {
  style = Style { size: 10, color: "black" }
  expect style.wrapped("a {unbroken("b cc")}", 25) == ["a", "b cc"]
}

// Chromium measured these in Liberation Sans, which has Arial's widths, and Noto Color Emoji.
test "wide letters, dashes and hearts get all the room that they take" {
  style = Style { size: 1000, color: "black" }
  (text, measured) = each(("❤\u{fe0f}", 1248.0), ("—", 1000.0), ("Ж", 923.0), ("O", 778.0))
  expect style.width(text) >= measured
}
