// Writes a survey as plain-text tables.
import unicode
import ./effort { Effort }
import ./routes { Choice, Route }
import ./suggestions { Suggestion }
import ./survey { Survey }
import ./wording { button_position, cell_position, in_place_of, pages_opened, trail, verdict_words }

pub fn write(survey: Survey, suggestions: List<Suggestion>? = none) -> Text {
  sections = [
    heading(survey),
    favorites(survey),
    if suggestions is some(asked_for) { suggestion_table(survey, asked_for) } else { "" },
    page_table(survey, "Pages with no way back", survey.traps()),
    unreachable_pages(survey),
    detours(survey),
    page_table(survey, "Pages", survey.reachable_pages()),
    phrases(survey),
  ]
  sections.filter(section => not section.is_empty()).join("\n")
}

// Unlike the picture, the report does nothing to a piece of the wording.
fn as_is(words: Str) -> Text { words }

fn heading(survey: Survey) -> Text {
  var lines: List<Text> = [survey.preferences.title, wording.weights_sentence(survey, as_is)]
  if wording.buried_sentence(survey, as_is) is some(sentence) { lines.push(sentence) }
  unicode.format_table(lines.map(line => [line]), [])
}

fn favorites(survey: Survey) -> Text {
  rows = survey.favorites.map(favorite => {
    route: Text = match favorite.standing {
      :missing => "not on any page"
      :out_of_reach(button) => place(survey, button)
      :found(found) =>
        "{trail(survey, found.route, as_is)}, {button_position(survey, found.button)}"
    }

    (favorite.route().map(costs) else no_costs)
      + [favorite.text, verdict_words(favorite.verdict()), route]
  })

  section("Favorites", cost_columns + ["Phrase", "Verdict", "Route"], rows)
}

fn suggestion_table(survey: Survey, suggestions: [Suggestion]) -> Text {
  rows = suggestions.map(suggestion => {
    about: List<Text> = [
      suggestion.favorite.text,
      verdict_words(suggestion.verdict(survey)),
      "{suggestion.uses}",
      suggestion.saving().map(effort.show_thousandths) else "-",
    ]
    offer = suggestion.offer else return no_costs + about + ["-"]
    var add_at = "{trail(survey, offer.route, as_is)}, {cell_position(offer.cell)}"
    if offer.replaces is some(spare) { add_at += ", {in_place_of(survey, spare, as_is)}" }
    costs(offer.route) + about + [add_at]
  })

  columns = cost_columns + ["Phrase", "Verdict", "Uses", "Saves", "Add at"]
  listed = if rows.is_empty() { "Suggestions\n" } else { section("Suggestions", columns, rows) }
  "{listed}{wording.conclusion(suggestions, as_is)}\n"
}

fn unreachable_pages(survey: Survey) -> Text {
  rows: List<List<Text>> = survey.unreachable_pages().map(page => [survey.name(page)])
  section("Pages that can't be reached", [], rows)
}

fn detours(survey: Survey) -> Text {
  rows = survey.detours.map(detour => {
    extra = "+{effort.show(detour.extra)}"
    costs(detour.route)
      + [survey.name(detour.to), extra, pages_opened(detour), place(survey, detour.button)]
  })

  section("Costly detours", cost_columns + ["To", "Extra", "Opens", "From"], rows)
}

fn page_table(survey: Survey, title: Str, pages: [(Size, Route)]) -> Text {
  rows = pages.map(((page, route)) => {
    opened_by = if route.last is some(choice) { place(survey, choice) } else { "" }
    costs(route) + [survey.name(page), opened_by]
  })

  section(title, cost_columns + ["Page", "Opened from"], rows)
}

fn phrases(survey: Survey) -> Text {
  cheapest_first = survey.phrases.values().sorted_by(phrase => {
    if phrase.route is some(route) { (false, route.effort) } else { (true, Effort.units(0)) }
  })

  rows = cheapest_first.map(phrase => {
    (phrase.route.map(costs) else no_costs) + [phrase.text, place(survey, phrase.button)]
  })

  section("Phrases", cost_columns + ["Phrase", "Cheapest button"], rows)
}

const cost_columns: List<Text> = ["Effort", "Waits", "Presses"]
const no_costs: List<Text> = ["-", "-", "-"]

fn costs(route: Route) -> List<Text> {
  [effort.show(route.effort), "{route.count.waits}", "{route.count.presses}"]
}

fn place(survey: Survey, choice: Choice) -> Text {
  "{survey.name(choice.page)}, {button_position(survey, choice)}"
}

// A section with no rows is left out. A table with headings starts with three columns of numbers.
fn section(title: Str, columns: List<Text>, rows: List<List<Text>>) -> Text {
  if rows.is_empty() { return "" }
  if columns.is_empty() { return "{title}\n{unicode.format_table(rows, [])}" }
  "{title}\n{unicode.format_table([columns] + rows, [:right, :right, :right])}"
}
