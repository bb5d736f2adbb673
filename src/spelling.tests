// These go through a board's file, since that's how her spellings arrive.
import ./board_file { parse }
import ./phrases { favorites_of }
import ./sample_boards { survey_of }
import ./spares { find_replaceable }

// Case and punctuation.

test "a favorite is listed once, however it's spelled" {
  [favorite] = favorites_of("favorite: I’m OK\nfavorite: i'm ok\npage: Home\n| I'M  OK")
    else panic("expected one favorite")
  expect favorite.text == "I’m OK" and favorite.standing is :found(_)
}

test "ignoring case matches words that differ only in that" {
  (wanted, on_button) = each(("US", "us"), ("Maße", "Masse"))
  expect favorites_of("favorite: {wanted}\npage: Home\n| {on_button}")[0].standing is :found(_)
}

test "a favorite is found whichever way its apostrophe curls" {
  (wanted, on_button) = (each("'", "’", "‘", "ʼ"), each("'", "’", "‘", "ʼ"))
  favorites = favorites_of("favorite: {wanted}Cause\npage: Home\n| {on_button}cause")
  expect favorites[0].standing is :found(_)
}

test "a favorite is found when her keyboard has another mark for an apostrophe" {
  favorites = favorites_of("favorite: I{each("´", "`", "＇", "′", "‛")}m OK\npage: Home\n| I'm OK")
  expect favorites[0].standing is :found(_)
}

// Her keyboard may choose any mark of a group.
const same_marks: List<List<Text>> = [
  ["...", "…"],
  ["\"", "“", "”", "„", "\u{5f4}"],
  ["'", "’", "‘", "‛", "ʼ", "＇", "′", "´", "`", "\u{5f3}"],
]

// Every way to type a group's mark, with or without an invisible character after it.
fn ways_to_type(group: [Text]) -> List<Text> {
  group.flat_map(mark => ["", "\u{200c}", "\u{200d}"].map(invisible => "{mark}{invisible}"))
}

test "wherever phrases or names are matched, it doesn't matter which mark of a group she typed" {
  ways = ways_to_type(each(same_marks))
  for first in ways {
    for second in ways {
      (one, other) = ("a{first}é{first}", "a{second}é{second}")
      board = "page: {one}\n| {one} -> {other}\n"
      survey = survey_of("{board}favorite: {one}\nfavorite: {other} | 7 a day")
      [favorite] = survey.favorites else panic("expected one favorite")
      expect favorite.standing is :found(_) and survey.preferences.uses_of(favorite.text) == 7
      expect favorites_of("{board}favorite: {other}")[0].standing is :found(_)
      expect find_replaceable(survey_of("{board}spare: {other}")).size == 1
      expect survey_of("{board}page: {other}") fails
      expect survey_of("{board}favorite: {one}\nspare: {other}") fails
    }
  }
}

test "any other punctuation counts, and each mark is shown as written" {
  var row = "| a.. | a....", count = 2
  for code in 0..0x20000 {
    mark = Char.of(u32(code)) else continue
    is_grouped = same_marks.any(group => group.has("{mark}"))

    // A few marks, such as the Greek question mark, are just other codes for common ones.
    if is_grouped or unicode.nfc("{mark}") != "{mark}" { continue }
    if unicode.category(mark).label.starts_with("P") {
      row += " | a{mark} | a {mark}"
      count += 2
    }
  }

  typed = same_marks.map(group => "a{group[1]}")
  shown = survey_of("page: A\n{row} | {typed.join(" | ")}").phrases.values().map(each => each.text)
  expect shown.size == count + typed.size and shown.last_items(typed.size) == typed
}

// Invisible characters.

test "an invisible character changes nothing, wherever it's pasted into plain text" {
  text = "# Note\nwait: 1.5\nfavorite: a b\n\npage: A\n| a b | | c -> B\npage: B\n| -> A\n"
  plain = parse(text)
  for code in 0..0x110000 {
    character = Char.of(u32(code)) else continue
    if not unicode.is_default_ignorable(character) { continue }
    if unicode.category(character) == :unassigned { continue }
    for at in 0..=text.size { expect parse("{text[..at]}{character}{text[at..]}") == plain }
  }
}

fn phrase_read(typed: Str) -> Text { parse("favorite: {typed}\npage: A").preferences.favorites[0] }

test "a joiner is dropped after every mark of punctuation, digit and symbol" {
  for code in 0x80..0x20000 {
    sign = Char.of(u32(code)) else continue
    if sign == '→' or unicode.category(sign).label[0] is not 'P' | 'N' | 'S' { continue }
    expect phrase_read("{sign}\u{200c}{sign}\u{200d}") == "{sign}{sign}"
  }
}

test "every invisible character is dropped after the marks that a keyboard may choose" {
  for code in 0..0x110000 {
    invisible = Char.of(u32(code)) else continue
    if not unicode.is_default_ignorable(invisible) { continue }
    if unicode.category(invisible) == :unassigned { continue }
    for mark in "…؟“”„\u{05f4}׳’‘‛ʼ＇′´`—".chars {
      expect phrase_read("a{mark}{invisible}b{mark}{invisible}") == "a{mark}b{mark}"
    }
  }
}

test "an emoji keeps the invisible characters that are part of it, and no others" {
  emoji = each(
    "❤\u{fe0f}",
    "❤\u{fe0e}",
    "‼\u{fe0f}",
    "#\u{fe0f}\u{20e3}",
    "👩🏽\u{200d}🏫",
    "🏳\u{fe0f}\u{200d}⚧\u{fe0f}",
    "🏴\u{e0067}\u{e0062}\u{e0077}\u{e006c}\u{e0073}\u{e007f}",
  )
  stray = each("", "\u{200c}", "\u{200d}", "\u{200d}\u{200d}", "\u{200d}\u{fe0f}", "\u{34f}")
  expect phrase_read("…{emoji}{stray}!") == "…{emoji}!"
}

test "a letter beyond ASCII keeps its invisible characters" {
  word = each("می\u{200c}خواهم", "क्\u{200d}ष", "အာါ\u{200c}", "葛\u{e0100}", "e\u{301}\u{200c}")
  expect phrase_read("«{word}»") == "«{word}»"
}

test "a favorite is found when it differs from its button only in what can't be seen" {
  wanted = each("I love you ❤\u{fe0f}", "\u{200e}I love you ❤", "I lo\u{ad}ve \u{200b} you ❤")
  expect favorites_of("favorite: {wanted}\npage: Home\n| I love you ❤")[0].standing is :found(_)
}

test "a symbol matches whether or not it asks to be shown as an emoji" (offset: u8) {
  symbol = Char.of(0x2600 + u32(offset)) else panic("these are all symbols")
  (wanted, on_button) = (each("", "\u{fe0e}", "\u{fe0f}"), each("", "\u{fe0e}", "\u{fe0f}"))
  favorites = favorites_of("favorite: {symbol}{wanted}\npage: Home\n| {symbol}{on_button}")
  expect favorites[0].text == "{symbol}{wanted}" and favorites[0].standing is :found(_)
}

test "an invisible character counts where it makes a different word or picture" {
  england = "🏴\u{e0067}\u{e0062}\u{e0065}\u{e006e}\u{e0067}\u{e007f}"
  scotland = "🏴\u{e0067}\u{e0062}\u{e0073}\u{e0063}\u{e0074}\u{e007f}"
  for (wanted, other) in [
    (england, scotland),
    ("👩\u{200d}🏫", "👩🏫"),
    ("نامه\u{200c}ای", "نامهای"),
  ] {
    expect favorites_of("favorite: {wanted}\npage: Home\n| {other}")[0].standing == :missing
  }
}

// Any spelling at all.

// Any text, with plenty of the marks that mean something in a board file.
type Piece = words(Text) | mark(Mark)

table Mark | text: Str {
  bar      | "|"
  dash     | "-"
  point    | ">"
  colon    | ":"
  hash     | "#"
  space    | " "
  joiner   | "\u{200d}"
}

test "any favorite that's accepted is found once she puts it on a button" (pieces: List<Piece>) {
  var wanted = ""
  for piece in pieces {
    match piece {
      :words(text) => wanted += text.replace("\n", " ")
      :mark(mark) => wanted += mark.text
    }
  }

  without_button = "favorite: {wanted}{each("", "| 2 a day")}\npage: Home\n"
  _ = parse(without_button) catch mistake {
    expect mistake.line == 1
    return
  }

  // A cell can't have a tab inside it, and a row can't be just dashes.
  row = "| Yes | {wanted.replace("\t", " ")}"
  expect favorites_of("{without_button}{row}\n")[0].standing is :found(_)
}
