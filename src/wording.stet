// The words that the report, the picture and the messages share. The picture has to treat some
// pieces specially, so a caller passes `show_name` for each name or phrase of hers, and
// `keep_whole` for each clause of a sentence that has a number in it.
import ./effort { Count }
import ./free_cells { Cell }
import ./hazards { Detour }
import ./phrases { Verdict }
import ./routes { Choice, Route }
import ./spares { SpareButton }
import ./suggestions { Suggestion }
import ./survey { Survey }

pub fn weights_sentence(survey: Survey, keep_whole: fn(Str) -> Text) -> Text {
  weights = survey.preferences.weights
  wait = keep_whole("A wait counts {effort.show(weights.wait)}")
  press = keep_whole("and a press counts {effort.show(weights.press)}")
  "{wait}, {press}."
}

pub fn buried_sentence(survey: Survey, keep_whole: fn(Str) -> Text) -> Text? {
  limit = effort.show(try survey.buried_above)
  is_hers = survey.preferences.buried_above is not none
  source = if is_hers { "" } else { ", the effort of the middle phrase" }
  keep_whole("A favorite is buried above {limit}") + "{source}."
}

// The last line under the suggestions.
pub fn conclusion(suggestions: [Suggestion], keep_whole: fn(Str) -> Text) -> Text {
  if suggestions.is_empty() { return "No favorite needs a new button." }
  total = suggestions.filter_map(suggestion => suggestion.saving()).sum()
  "In all, " + keep_whole("this saves {effort.show_thousandths(total)} a day.")
}

pub fn waits_and_presses(count: Count) -> Text {
  "{count.waits.with_noun("wait", "waits")}, {count.presses.with_noun("press", "presses")}"
}

// Says where a cell is, as in "row 2, button 1".
pub fn position(row: Size, column: Size) -> Text { "row {row + 1}, button {column + 1}" }

pub fn cell_position(cell: Cell) -> Text { position(cell.row, cell.column) }

pub fn button_position(survey: Survey, choice: Choice) -> Text {
  button = survey.board.pages[choice.page].buttons[choice.button]
  position(button.row, button.column)
}

// Names the pages on which a route's choices are made, as in "Home > Chat > Jokes".
pub fn trail(survey: Survey, route: Route, show_name: fn(Str) -> Text) -> Text {
  route.choices(survey.routes).map(choice => show_name(survey.name(choice.page))).join(" > ")
}

// Says what she would lose, as in "in place of Bye and its link to Home".
pub fn in_place_of(survey: Survey, spare: SpareButton, show_name: fn(Str) -> Text) -> Text {
  words = "in place of {show_name(spare.says)}"
  page = spare.opens else return words
  "{words} and its link to {show_name(survey.name(page))}"
}

pub table verdict_words(verdict: Verdict) -> Str {
  :ok           => "ok"
  :buried       => "buried"
  :missing      => "missing"
  :out_of_reach => "out of reach"
  :no_room      => "no room"
}

// Compares the pages that a detour opens with those of the cheapest route.
pub table pages_opened(detour: Detour) -> Str {
  Detour { extra_pages: ..0, .. } => "fewer pages"
  Detour { extra_pages: 0, .. }   => "as many pages"
  else                            => "more pages"
}
