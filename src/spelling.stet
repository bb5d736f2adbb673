// Says when two spellings are the same phrase or name. Her text goes through three steps, of which
// the first two also give the spelling that's shown:
// 1. `without_strays` drops invisible characters.
// 2. `single_spaced` evens out the spacing.
// 3. `key` makes the text that's compared.
import unicode

// Pasted text brings invisible characters, which she couldn't find and remove. They're only kept
// as part of an emoji or a letter beyond ASCII, where they can change its shape.
pub fn without_strays(line: Str) -> Text {
  if line.is_ascii() { return line }
  unicode.graphemes(line).map(grapheme_without_strays).join("")
}

// Leaves one plain space between words, and none at the ends.
pub fn single_spaced(text: Str) -> Text {
  // Every cell comes through here, and most only need trimming, which is quicker.
  trimmed = unicode.trim(text)
  is_uneven = trimmed.contains("  ") or trimmed.chars.any(c => c != ' ' and c.is_space())
  if is_uneven { unicode.words(trimmed).join(" ") } else { trimmed }
}

// Two names or phrases are the same if their keys are. Case doesn't count, and nor does what a
// keyboard chooses for her: the style of an apostrophe, a quotation mark or an ellipsis, or whether
// a symbol is shown as an emoji.
pub fn key(text: Str) -> Text {
  var plain = ""
  for c in text.chars {
    match c {
      '’' | '‘' | '‛' | 'ʼ' | '＇' | '′' | '´' | '`' | '\u{5f3}' => plain.push('\'')
      '“' | '”' | '„' | '\u{5f4}' => plain.push('"')
      '…' => plain.add("...")
      '\u{fe0e}' | '\u{fe0f}' => {}
      else => plain.push_char(c)
    }
  }

  unicode.name_key(plain)
}

expect key("I’m OK") == key("i'm ok") and key("résumé") != key("resume")

fn grapheme_without_strays(grapheme: Str) -> Text {
  if not grapheme.chars.any(unicode.is_default_ignorable) { return grapheme }
  visible = unicode.split_where(grapheme, unicode.is_default_ignorable).join("")
  if visible.is_ascii() { return visible }
  if is_letter(visible) { return grapheme }

  chars = grapheme.char_list()
  var kept = ""
  for at, c in chars {
    if not unicode.is_default_ignorable(c) or is_part_of_emoji(chars, at) { kept.push_char(c) }
  }

  kept
}

// A vowel sign that stands alone counts. The apostrophe ʼ doesn't, whatever Unicode calls it.
fn is_letter(grapheme: Str) -> Bool {
  base = grapheme.char_list().last_where(c => not is_combining(c)) else return true
  unicode.is_letter(base) and base != 'ʼ'
}

fn is_combining(c: Char) -> Bool {
  unicode.category(c) is :nonspacing_mark | :spacing_mark | :enclosing_mark
}

const keycap: Char = '\u{20e3}'

// An invisible character may join two emoji, choose how a symbol looks, or spell a flag's region.
fn is_part_of_emoji(grapheme: [Char], at: Size) -> Bool {
  (before, after) = (grapheme.get(at - 1), grapheme.get(at + 1))
  match grapheme[at] {
    '\u{200d}' => after is some(c) and is_pictograph(c)
    '\u{fe0e}' | '\u{fe0f}' => after == keycap or (before is some(c) and is_symbol(c))
    '\u{e0020}'..='\u{e007f}' => grapheme[0] == '🏴'
    else => false
  }
}

fn is_symbol(c: Char) -> Bool {
  unicode.category(c) is :other_symbol | :math_symbol or is_pictograph(c)
}

// The first and last code of each run. A few marks of punctuation, such as ‼, are among them.
const pictographs: List<Int> =
  unicode.property_ranges("Extended_Pictographic") else panic("Unicode has this property")

fn is_pictograph(c: Char) -> Bool { pictographs.chunks(2).any(run => run[0] <= Int(c) <= run[1]) }
