import ./effort { Weights }

test "reads settings, pages, phrases and links" {
  file = parse("""
    # A comment
    Title: Maya's board
    wait: 0.75
    press: 3
    buried above: 20
    favorite: Wait: I'm   not done

    page: Home
    | Yes | -> food |
    | I want -> Food

    page: Food
    | # 1
    """)

  expect file.preferences == Preferences {
    title: "Maya's board",
    weights: Weights { wait: 0.75, press: 3 },
    buried_above: 20,
    favorites: ["Wait: I'm not done"],
  }

  expect file.board.pages == [
    Page {
      name: "Home",
      buttons: [
        Button { row: 0, column: 0, says: "Yes" },
        Button { row: 0, column: 1, opens: 1 },
        Button { row: 1, column: 0, says: "I want", opens: 1 },
      ],
    },
    Page { name: "Food", buttons: [Button { row: 0, column: 0, says: "# 1" }] },
  ]
}

test "empty cells and rows keep their places, but blank lines don't" {
  buttons = parse("page: A\n| |\n\n| | | Hi |").board.pages[0].buttons
  expect buttons == [Button { row: 1, column: 2, says: "Hi" }]
}

test "reads a file from Windows" {
  expect parse("\u{feff}page: A\r\n|\tHi\r\n") == parse("page: A\n| Hi")
}

fn mistake_in(text: Str) -> (Int, Problem)? {
  _ = parse(text) catch mistake { return (mistake.line, mistake.problem) }
  none
}

test "points out each mistake" {
  expect mistake_in("") == (1, :no_pages)
  expect mistake_in("| Hi") == (1, :row_before_page)
  expect mistake_in("page: A\nYes | No") == (2, :unknown_line)
  expect mistake_in("page: A\nfavorit: Hi") == (2, :unknown_line)
  expect mistake_in("page:") == (1, :no_value("page"))
  expect mistake_in("page: A\npage: a") == (2, :page_twice("a"))
  expect mistake_in(each("page: A|B", "page: A->B")) == (1, :bad_page_name)
  expect mistake_in("page: A\n| Hi -> |") == (2, :no_page_after_arrow)
  expect mistake_in("page: A\n| -> B\n| Hi") == (2, :unknown_page("B"))
  expect mistake_in("wait: 1\nwait: 2") == (2, :set_twice("wait"))
  expect mistake_in("buried above: -1") == (1, :bad_limit)
}

test "refuses a weight that's out of range or would have to be rounded" {
  weight = each("-1", "1000000.001", "0.0001", "two", "1,5", "99999999999999999999")
  expect mistake_in("press: {weight}") == (1, :bad_weight)
}

test "refuses characters that can't be shown" {
  character = each("\u{1b}", "\u{0}", "\r", "\u{9b}", "\u{ffff}")
  expect mistake_in("page: A\n| a{character}b") == (2, :control_character)
}

test "refuses a soft line break, which would join two rows or hide one in a comment" {
  soft_break = each("\u{2028}", "\u{2029}")
  expect mistake_in("page: A\n{each("| a | b", "# A note")}{soft_break}| c")
    == (2, :soft_line_break)
}

test "refuses a favorite that was copied from a row with its link or its neighbor" {
  favorite = each("I'm hungry -> Food", "Yes | No")
  text = "page: Home\n| Yes | No | I'm hungry -> Food\npage: Food\nfavorite: {favorite}"
  expect mistake_in(text) == (4, :bad_favorite)
}

test "reads a grid, wherever it's given" {
  text = each("grid: 1 by 100\npage: A\n| a", "page: A\n| a\nGrid:1  BY 100")
  expect parse(text).preferences.grid == Grid { rows: 1, columns: 100 }
}

test "refuses a grid with a wrong form or number, or a second one" {
  grid = each("5", "5x6", "5by6", "5 by", "by 6", "5 by 6 by 7", "5 by 6 buttons")
  expect mistake_in("grid: {grid}") == (1, :bad_grid)
  for side in ["0", "101", "-1", "+5", "5.0", "five", "99999999999999999999"] {
    expect mistake_in("grid: {side} by 6") == (1, :bad_grid)
    expect mistake_in("grid: 5 by {side}") == (1, :bad_grid)
  }

  expect mistake_in("grid: 5 by 6\ngrid: 5 by 6") == (2, :set_twice("grid"))
}

test "a button outside the grid is a mistake on its row's line, and an empty cell isn't" {
  (row, column, button) = (each(0..4), each(0..5), each("Hi", "-> A"))
  pages = "page: A\n| a\npage: B\n{"|\n".repeat(row)}{"|".repeat(column)}| {button} | | | |\n|\n|"
  mistake = mistake_in(each("grid: 2 by 3\n{pages}", "\n{pages}\ngrid: 2 by 3"))
  if row < 2 and column < 3 {
    expect mistake is none
  } else {
    expect mistake == (5 + row, :outside_grid("row {row + 1}, button {column + 1}"))
  }
}

test "of a button outside the grid and another mistake, the earlier is reported" {
  other = each("| -> Nowhere", "nonsense")
  expect mistake_in("grid: 2 by 1\npage: A\n| a | b\n{other}") is some((3, :outside_grid(_)))
  expect mistake_in("grid: 2 by 1\npage: A\n{other}\n| a | b") is some((3, _))
}

test "a link to no page comes before a button outside the grid on the same row" {
  expect mistake_in("grid: 1 by 1\npage: A\n| a | b | -> B") == (3, :unknown_page("B"))
}

test "a link isn't judged if a later line can't be read, since its page may be below that" {
  expect mistake_in("page: A\n| -> B\nnonsense") == (3, :unknown_line)
}

test "of a row's mistakes, a tab inside any cell comes before a link with no name" {
  expect mistake_in("page: A\n| -> | a\tb") == (2, :tab_inside_cell)
}

test "a favorite's uses come from any of its lines, and are 1 if none gives them" {
  preferences = parse("""
    favorite: I'm OK
    favorite: I’M ok | 1000 a day
    favorite: i'm ok|1000  A Day
    favorite: I'm OK
    favorite: Never | 0 a day
    favorite: 6 a day
    page: Home
    """).preferences
  expect preferences.favorites.map(favorite => "{favorite}={preferences.uses_of(favorite)}")
    == ["I'm OK=1000", "I’M ok=1000", "i'm ok=1000", "I'm OK=1000", "Never=0", "6 a day=1"]
}

test "refuses uses with a wrong form or number" {
  for number in ["1001", "-1", "+6", "1.5", "1,000", "six", "6 6", "99999999999999999999"] {
    expect mistake_in("favorite: Hi | {number} a day") == (1, :bad_uses)
  }

  for rest in ["|", "| 6", "| a day", "| 6a day", "| 6 a week", "| 6 a day |", "| b | 6 a day"] {
    expect mistake_in("favorite: Hi {rest}") == (1, :bad_favorite)
  }

  expect mistake_in("favorite: Hi -> A | 6 a day") == (1, :bad_favorite)
  expect mistake_in("favorite: | 6 a day") == (1, :uses_without_phrase)
  expect mistake_in("favorite: a | 1 a day\nfavorite: A | 0 a day") == (2, :different_uses(1))
}

test "reads spare phrases wherever they're given, and ignores a repeat" {
  file = parse("spare: I'm  hot\npage: A\n| a\nSpare: I’M HOT\n| b\nspare: Wait: no")
  expect file.preferences.spare_keys == Set.of([spelling.key("i'm hot"), spelling.key("wait: no")])
  expect file.board == parse("page: A\n| a\n| b").board
}

test "a spare phrase is written like a favorite without uses" {
  expect mistake_in(each("spare:", "spare: \u{200b}")) == (1, :no_value("spare"))
  for phrase in ["a | b", "a | 6 a day", "a |", "a -> A"] {
    expect mistake_in("spare: {phrase}") == (1, :bad_spare)
  }

  expect mistake_in("spare: a --> A") == (1, :false_arrow(:spare, "-->"))
}

// Every run of up to four signs that an arrow might be made of, as it's typed and as it's seen.
fn runs_of_signs() -> List<(Text, Text)> {
  var runs: List<(Text, Text)> = [("", "")]
  for _ in 0..4 {
    var longer: List<(Text, Text)> = [("", "")]
    for (typed, seen) in runs {
      for sign in "-–—−=> →➡".chars { longer.push(("{typed}{sign}", "{seen}{sign}")) }
      for invisible in "\u{200d}\u{fe0f}".chars { longer.push(("{typed}{invisible}", seen)) }
    }

    runs = longer
  }

  runs
}

test "signs are refused just when one of the four arrows is seen among them" {
  for (typed, seen) in runs_of_signs() {
    is_refused = ["→", "-->", "–>", "—>"].any(mark => seen.contains(mark))
    expect mistake_in("# {typed}\ntitle: a{typed}\npage: A") is none

    for line in [
      "| {typed}A",
      "| a | b{typed}",
      "| {typed} -> A",
      "page: b{typed}",
      "favorite: {typed}A",
      "spare: {typed}A",
    ] {
      mistake = mistake_in("page: A\n{line}")
      if is_refused {
        expect mistake is some((2, _))
      } else if not seen.contains("->") {
        expect mistake is none
      }
    }

    if not is_refused and seen.count("->") == 1 and seen.ends_with("->") {
      expect parse("page: A\n| {typed} A").board.pages[0].buttons[0].opens == 0
    }
  }
}

// What a pasted table is made of. The link's arrow counts as text, and an invisible character
// doesn't.
table Piece  | typed: Str | is_text: Bool {
  bar        | "|"        | false
  dash       | "-"        | true
  colon      | ":"        | true
  word       | "A"        | true
  arrow      | "->"       | true
  tab        | "\t"       | false
  space      | " "        | false
  hard_space | "\u{a0}"   | false
  invisible  | "\u{200c}" | false
}

fn is_from_a_table(row: [Piece]) -> Bool {
  seen = row.filter(piece => piece != :invisible)
  has_two_dashes = any at in 1..seen.size { seen[at - 1] == :dash and seen[at] == :dash }
  if has_two_dashes and not seen.has(:word) and not seen.has(:arrow) { return true }

  seen.split_where(piece => piece == :bar).any(cell => any at in 0..cell.size {
    cell[at] == :tab
      and cell[..at].any(piece => piece.is_text)
      and cell[at..].any(piece => piece.is_text)
  })
}

fn expect_refused_if_from_a_table(row: [Piece]) {
  text = "page: A\n\t|{row.map(piece => piece.typed).join("")}"
  if is_from_a_table(row) {
    expect mistake_in(text) is some((2, _))
  } else {
    spaced = text.replace("\t", " ")
    expect mistake_in(text) == mistake_in(spaced)
    if mistake_in(text) is none {
      expect parse(text) == parse(spaced)
    } else {
      expect row.has(:arrow)
    }
  }
}

test "a row is refused just when it looks pasted from a table" (row: List<Piece>) {
  expect_refused_if_from_a_table(row)
}

test "every short row is refused just when it looks pasted from a table" {
  var rows: List<List<Piece>> = [[]]
  for _ in 0..4 {
    rows = rows.flat_map(row => Piece.all.map(piece => row + [piece]))
    for row in rows { expect_refused_if_from_a_table(row) }
  }
}

test "damaged input is read, or refused at one of its lines" (position: u8, new_byte: u8?) {
  var input = copy "wait: 1.5\nfavorite: a\npage: A\n| a | | b -> B |\npage: B\n| -> A".bytes
  index = Int(position) % input.size
  if new_byte is some(byte) { input[index] = byte } else { input.truncate(index) }
  if mistake_in(input.utf8_lossy()) is some((line, _)) { expect 1 <= line <= 7 }
}
