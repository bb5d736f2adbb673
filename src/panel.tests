import ./awkward_boards { board_that_wraps }
import ./picture { seen_map_of, seen_with_suggestions }
import ./sample_boards { Sample }
import ./seen_map { SeenMap }

test "every favorite is in the panel, and has a star if she can say it" (sample: Sample) {
  seen = seen_map_of(sample.file())
  sayable = sample.walks_from(0).flat_map(walk => sample.selections(walk)).map(pair => pair.0.says)
  for favorite in sample.favorites {
    expect seen.words_in("text").count(words => words == favorite.name) == 1
    expect (seen.find_marker(favorite.name) is not none) == sayable.has(favorite)
  }
}

test "the panel accounts for what has no place on the map" {
  seen = seen_map_of("favorite: Hi\nfavorite: Bye\npage: Home\npage: Old\n| Bye")
  for text in ["Hi", "missing", "Bye", "out of reach", "Old"] {
    expect seen.words_in("text").has(text)
  }
}

test "the panel has all of a replaced phrase, however long it is" {
  spare = "<b> & so on, ".repeat(each(1, 30)) + "bye"
  seen = seen_with_suggestions("grid: 1 by 1\nfavorite: Hi\nspare: {spare}\npage: A\n| {spare}")
  expect seen.panel().contains("row 1, button 1 in place of {spare} 0 waits")
}

// The rest are about where lines wrap.

test "a route never leaves a count on one line and its word on the next" {
  name = each("א", "a").repeat(each(1..100))
  seen = seen_map_of("favorite: Hi\npage: {name}\n| | Hi")
  expect seen.words_in("text").any(line => line.ends_with("1 wait, 2 presses"))
}

test "a suggestion never leaves a number on one line and its word on the next" {
  name = each("א", "a", "i").repeat(each(1..120))
  seen = seen_with_suggestions(
    "grid: 1 by 3\nburied above: 0\nfavorite: Hi | 7 a day\npage: {name}\n| | | Hi"
  )
  for words in ["row 1, button 1", "0 waits, 2 presses", "7 uses a day", "saves 14 a day"] {
    expect seen.words_in("text").any(line => line.contains(words) and not line.contains("In all"))
  }
}

const maya: [u8] = embed "../examples/maya.txt"

test "a detour's row and button move to the next line together" {
  seen = seen_map_of(maya.utf8_lossy().replace("wait: 1\n", "wait: 1.125\n"))
  lines = seen.words_in("text")
  at = lines.find("Food to Snacks") else panic("the detour isn't in the panel")
  expect lines[at + 1..at + 3]
    == ["Opens as many pages and costs 18.75, not 17.625 ·", "row 2, button 3"]
}

test "however the panel's lines wrap, each number stays beside its word" (seed: u32) {
  expect_numbers_beside_words(seen_with_suggestions(board_that_wraps(seed)))
}

test "each number stays beside its word, whatever the length of the weights" {
  (wait, press) = (each(0..10), each(0..10))
  weights = [
    "1", "12", "123", "1234", "12345", "123456", "1000000", "1234.125", "12345.125", "123456.125",
  ]
  expect_numbers_beside_words(seen_with_suggestions("""
    wait: {weights[wait]}
    press: {weights[press]}
    buried above: 0
    grid: 1 by 5
    favorite: Hi | 1000 a day
    page: Home
    | | -> A | -> A
    page: A
    | -> Home | Hi
    """))
}

fn expect_numbers_beside_words(seen: SeenMap) {
  expect seen.panel_lines().filter(has_a_parted_number) == []
}

// Each number in the panel's lines, which is written N here, belongs in one of these.
const numbers_with_words: List<Text> = [
  "wait counts N",
  "press counts N",
  "buried above N",
  "row N, button N",
  "N wait",
  "N press",
  "N use a day",
  "N uses a day",
  "saves N a day",
  "costs N",
  "not N",
  "lists N more",
]

fn has_a_parted_number(line: Text) -> Bool {
  var rest = line.words().map(with_n_for_a_number).join(" ")
  for words in numbers_with_words { rest = rest.replace(words, "") }
  rest.contains("N")
}

fn with_n_for_a_number(word: Str) -> Text {
  if not word[0].is_digit() { return word.lower_ascii() }
  if word.ends_with(",") { "N," } else { "N" }
}
