import unicode
import ./awkward_boards { board_that_wraps, crowded_board, sample_names }
import ./map_model { expect_legible, expect_map, things_on, things_suggested }
import ./panel_model { panel_of }
import ./sample_boards { Sample, full_sample, survey_of }
import ./sample_plans { Plan, spare_plan, suggestions_for, tight_plan, tight_plans }
import ./seen_map { SeenMap, center }

test "the picture never has a costlier page closer to the center" (sample: Sample) {
  seen = seen_map_of(sample.file())
  var drawn = List<(Int, F64)>()
  for page in 1..sample.pages.size {
    best = sample.best_walk_to(page)
    radius = seen.find_marker("P{page}").map(marker => marker.at.distance(center))
    expect (radius is none) == (best is none)
    if best is some(walk) and radius is some(distance) {
      drawn.push((sample.thousandths(walk), distance))
    }
  }

  for (effort, radius) in drawn {
    expect drawn.all(
      ((other_effort, other_radius)) => other_effort <= effort or other_radius > radius + 0.001
    )
  }
}

test "her words can't become markup" {
  file = draw(survey_of("title: <b>&\nfavorite: <b>\npage: Home\n| <b> | -> <b>\npage: <b>"))
  expect not file.contains("<b>") and file.contains("&lt;b&gt;&amp;")
}

test "labels name each page and favorite, and say which pages have no way back" {
  seen =
    seen_map_of("favorite: Hi\npage: Start\n| -> Out | -> In\npage: Out\n| Hi -> Start\npage: In")
  for text in ["Start", "Out", "2", "In", "3, no way back", "“Hi”", "4"] {
    expect seen.words_in("text").has(text)
  }
}

test "draws as many detours as she asks for, with what each one adds" {
  survey = survey_of("page: Home\n| -> A | -> A | | | -> A\npage: A")
  both = SeenMap(draw(survey))
  expect both.arrows().size == 2 and both.panel().count("[arrow]") == 2
  expect both.words_in("text").has("+1") and both.words_in("text").has("+4")

  worst = SeenMap(draw(survey, max_detours: 1))
  expect worst.arrows().size == 1 and worst.panel().count("[arrow]") == 1
  expect worst.words_in("text").has("+4") and worst.panel_lines().has("The report lists 1 more.")
}

test "a crowd of labels leaves a detour's arrowhead in sight" {
  seen = seen_map_of("""
    wait: 800
    favorite: Phrase 0
    favorite: Phrase 1
    favorite: Phrase 2
    favorite: Phrase 3
    page: Home
    | -> Page 1 | | -> Page 4 | Phrase 3
    page: Page 1
    | -> Page 2 | -> Page 3
    page: Page 2
    | Phrase 1 | -> Page 4
    page: Page 3
    | Phrase 2 | -> Home
    | Phrase 0
    page: Page 4
    """)
  expect seen.arrows().size == 1
  for point in seen.arrowhead_points() {
    expect not seen.labels().any(label => label.area.has(point))
  }
}

test "a ring's long number isn't covered by the page beside it" {
  var text = "wait: 200000\npress: 600000\npage: Home\n"
  for number in 0..30 { text += "| -> P{number}\n" }
  for number in 0..30 { text += "page: P{number}\n" }

  seen = seen_map_of(text)
  expect seen.rings()[0].digits.distance(seen.marker("P0").at) > 9.9
}

test "home's name is in a tooltip when it's cut short" {
  seen = seen_map_of("page: Main menu for school")
  expect seen.words_in("text").any(words => words.ends_with("…"))
  expect seen.words_in("title").has("Main menu for school")
}

test "a Hebrew favorite that's cut short has a quotation mark at each end" {
  phrase = "אני רוצה מים, בבקשה!"
  seen = seen_map_of("buried above: 1\nfavorite: {phrase}\npage: Home\n| {phrase}")
  shown_phrase = seen.labels()[0].words[0]
  expect shown_phrase.starts_with("“\u{2067}אני רוצה") and shown_phrase.ends_with("…\u{2069}”")
}

test "a label quotes its phrase, or the start of it, in any language and at any length" {
  phrase = each("a", "W", "ab ", "אב ", "م", "あ", "👍", "a”", "iPad אב ").repeat(each(1..40)) + "!"
  limit = each(0, 9)
  seen = seen_with_suggestions(
    "grid: 1 by 2\nburied above: {limit}\nfavorite: {phrase}\npage: A\n| | {phrase}"
  )

  // A buried favorite has a second label, for its suggestion.
  expect seen.labels().size == if limit == 0 { 2 } else { 1 }
  for label in seen.labels() {
    words = label.words[0]
    expect words.starts_with("“") and words.ends_with("”")
    quoted =
      unicode.trim_where(words["“".size..words.size - "”".size], unicode.is_default_ignorable)
    expect quoted == phrase
      or (quoted.strip_suffix("…") is some(start) and phrase.starts_with(start))
  }
}

test "whatever is cut short is whole in a tooltip" (sample: Sample, length: u8) {
  var text = "grid: 3 by 4\n{sample.file()}", names = List<Text>()
  for name in sample_names {
    longer = name + "x".repeat(Int(length))
    text = text.replace(name, longer)
    names.push(longer)
  }

  seen = seen_either_way(text)
  for words in seen.words_in("text") {
    start = words.trim_prefix("“").trim_suffix("”").strip_suffix("…") else continue
    name = names.first_where(each => each.starts_with(start)) else panic("only names are cut short")
    expect seen.words_in("title").any(tip => tip.starts_with(name))
  }
}

test "her Hebrew is isolated from the program's words on every line" (seed: u32, length: u8) {
  pages = each(
    "grid: 3 by 4\n{full_sample(seed).file()}",
    tight_plan(seed).file(),
    spare_plan(seed).file(),
  )
  var text = "title: כותרת\n{pages}"
  for index, name in sample_names {
    text = text.replace(name, "א".repeat(index + 1) + " אב".repeat(Int(length) % 40))
  }

  seen = seen_either_way(text)
  for line in seen.words_in("text") + seen.words_in("title") {
    var is_isolated = false
    for c in line.chars {
      if c != ' ' { expect is_isolated == (c is 'א'..='ת' | '…' | '\u{2069}') }
      if c is '\u{2067}' | '\u{2069}' { is_isolated = not is_isolated }
    }

    expect not is_isolated
  }
}

test "a route never leaves a count on one line and its word on the next" {
  name = each("א", "a").repeat(each(1..100))
  seen = seen_map_of("favorite: Hi\npage: {name}\n| | Hi")
  expect seen.words_in("text").any(line => line.ends_with("1 wait, 2 presses"))
}

test "a board with nothing that runs from right to left gets no direction marks" (sample: Sample) {
  file = draw(survey_of(sample.file().replace("P1", "Été Жук ありがとう ❤")))
  expect not file.chars.any(c => c is '\u{2066}'..='\u{2069}')
}

test "every number in the picture is finite" (sample: Sample) {
  file = draw(survey_of(sample.file()), max_detours: 100).lower_ascii()
  expect not file.contains("nan") and not file.contains("inf")
}

test "the panel accounts for what has no place on the map" {
  seen = seen_map_of("favorite: Hi\nfavorite: Bye\npage: Home\npage: Old\n| Bye")
  for text in ["Hi", "missing", "Bye", "out of reach", "Old"] {
    expect seen.words_in("text").has(text)
  }
}

test "every favorite is in the panel, and has a star if she can say it" (sample: Sample) {
  seen = seen_map_of(sample.file())
  sayable = sample.walks_from(0).flat_map(walk => sample.selections(walk)).map(pair => pair.0.says)
  for favorite in sample.favorites {
    expect seen.words_in("text").count(words => words == favorite.name) == 1
    expect (seen.find_marker(favorite.name) is not none) == sayable.has(favorite)
  }
}

test "her limit is a dotted ring, which the panel explains" {
  seen = seen_map_of("buried above: 2.5\nfavorite: b\npage: Home\n| a | b")
  expect seen.limit() is not none and seen.count_dotted_lines() == 2
  expect seen.panel_lines().has("A favorite is buried above 2.5")
  expect seen.words_in("text").has("buried, 3")
}

test "the picture shows what trying every walk finds" (sample: Sample) { expect_true(sample) }

test "the picture shows what trying every walk finds on full boards" {
  expect_true(full_sample(each(0..60)))
}

test "the picture is true of any full board" (seed: u32) { expect_true(full_sample(seed)) }

test "nothing is hidden on crowded boards" {
  expect_legible(seen_map_of(crowded_board(each(0..100))))
}

test "nothing is hidden on any crowded board" (seed: u32) {
  expect_legible(seen_map_of(crowded_board(seed)))
}

pub fn seen_map_of(text: Str) -> SeenMap { SeenMap(draw(survey_of(text))) }

fn seen_with_suggestions(text: Str) -> SeenMap {
  survey = survey_of(text)
  SeenMap(draw(survey, suggestions: suggestions_for(survey)))
}

fn seen_either_way(text: Str) -> SeenMap {
  if each(false, true) { seen_with_suggestions(text) } else { seen_map_of(text) }
}

test "a grid and uses change nothing unless she asks for suggestions" (plan: Plan) {
  expect draw(survey_of(plan.file())) == draw(survey_of(plan.sample.file()))
}

test "the suggestions are those that trying every cell finds" (plan: Plan) { expect_moves(plan) }

test "the suggestions are those that trying every cell finds on tight boards" {
  for plan in tight_plans(each(0..60)) { expect_moves(plan) }
}

test "nothing is hidden on crowded boards with suggestions" (seed: u32, missing: u8) {
  var text = "grid: 30 by 6\n{crowded_board(seed)}"
  for number in 0..missing % 12 { text += "favorite: Missing {number}\n" }
  expect_legible(seen_with_suggestions(text))
}

test "a suggestion never leaves a number on one line and its word on the next" {
  name = each("א", "a", "i").repeat(each(1..120))
  seen = seen_with_suggestions(
    "grid: 1 by 3\nburied above: 0\nfavorite: Hi | 7 a day\npage: {name}\n| | | Hi"
  )
  for words in ["row 1, button 1", "0 waits, 2 presses", "7 uses a day", "saves 14 a day"] {
    expect seen.words_in("text").any(line => line.contains(words) and not line.contains("In all"))
  }
}

const maya: [u8] = embed "../examples/maya.txt"

test "a detour's row and button move to the next line together" {
  seen = seen_map_of(maya.utf8_lossy().replace("wait: 1\n", "wait: 1.125\n"))
  lines = seen.words_in("text")
  at = lines.find("Food to Snacks") else panic("the detour isn't in the panel")
  expect lines[at + 1..at + 3]
    == ["Opens as many pages and costs 18.75, not 17.625 ·", "row 2, button 3"]
}

// Each number in the panel's lines, which is written N here, belongs in one of these.
const numbers_with_words: List<Text> = [
  "wait counts N",
  "press counts N",
  "buried above N",
  "row N, button N",
  "N wait",
  "N press",
  "N use a day",
  "N uses a day",
  "saves N a day",
  "costs N",
  "not N",
  "lists N more",
]

fn expect_numbers_beside_words(seen: SeenMap) {
  expect seen.panel_lines().filter(has_a_parted_number) == []
}

fn has_a_parted_number(line: Text) -> Bool {
  var rest = line.words().map(with_n_for_a_number).join(" ")
  for words in numbers_with_words { rest = rest.replace(words, "") }
  rest.contains("N")
}

fn with_n_for_a_number(word: Str) -> Text {
  if not word[0].is_digit() { return word.lower_ascii() }
  if word.ends_with(",") { "N," } else { "N" }
}

test "however the panel's lines wrap, each number stays beside its word" (seed: u32) {
  expect_numbers_beside_words(seen_with_suggestions(board_that_wraps(seed)))
}

test "each number stays beside its word, whatever the length of the weights" {
  (wait, press) = (each(0..10), each(0..10))
  weights = [
    "1", "12", "123", "1234", "12345", "123456", "1000000", "1234.125", "12345.125", "123456.125",
  ]
  expect_numbers_beside_words(seen_with_suggestions("""
    wait: {weights[wait]}
    press: {weights[press]}
    buried above: 0
    grid: 1 by 5
    favorite: Hi | 1000 a day
    page: Home
    | | -> A | -> A
    page: A
    | -> Home | Hi
    """))
}

test "the panel has all of a replaced phrase, however long it is" {
  spare = "<b> & so on, ".repeat(each(1, 30)) + "bye"
  seen = seen_with_suggestions("grid: 1 by 1\nfavorite: Hi\nspare: {spare}\npage: A\n| {spare}")
  expect seen.panel().contains("row 1, button 1 in place of {spare} 0 waits")
}

fn expect_true(sample: Sample) {
  seen = seen_map_of(sample.file())
  expect_map(seen, sample, things_on(sample))
  expect seen.panel() == panel_of(sample)
}

fn expect_moves(plan: Plan) {
  seen = seen_with_suggestions(plan.file())
  expect_map(seen, plan.sample, things_on(plan.sample) + things_suggested(plan))
  expect seen.panel() == panel_of(plan.sample, plan)
}
