// Writes a survey as plain-text tables.
import unicode
import ./effort
import ./routes { Choice, Route }
import ./survey { Survey }

pub fn write(survey: Survey) -> Text {
  sections = [heading(survey), unreachable_pages(survey), pages(survey)]
  sections.filter(section => not section.is_empty()).join("\n")
}

fn heading(survey: Survey) -> Text {
  weights = survey.preferences.weights
  lines = [
    survey.preferences.title,
    "A wait counts {effort.show(weights.wait)}, and a press counts {effort.show(weights.press)}.",
  ]
  unicode.format_table(lines.map(line => [line]), [])
}

fn unreachable_pages(survey: Survey) -> Text {
  rows: List<List<Text>> = survey.unreachable_pages().map(page => [survey.name(page)])
  section("Pages that can't be reached", [], rows)
}

fn pages(survey: Survey) -> Text {
  rows = survey.reachable_pages().map(((page, route)) => {
    opened_by = if route.last is some(choice) { place(survey, choice) } else { "" }
    costs(route) + [survey.name(page), opened_by]
  })

  section("Pages", cost_columns + ["Page", "Opened from"], rows)
}

const cost_columns: List<Text> = ["Effort", "Waits", "Presses"]

fn costs(route: Route) -> List<Text> {
  [effort.show(route.effort), "{route.count.waits}", "{route.count.presses}"]
}

fn place(survey: Survey, choice: Choice) -> Text {
  button = survey.board.pages[choice.page].buttons[choice.button]
  "{survey.name(choice.page)}, row {button.row + 1}, button {button.column + 1}"
}

// A section with no rows is left out. A table with headings starts with three columns of numbers.
fn section(title: Str, columns: List<Text>, rows: List<List<Text>>) -> Text {
  if rows.is_empty() { return "" }
  if columns.is_empty() { return "{title}\n{unicode.format_table(rows, [])}" }
  "{title}\n{unicode.format_table([columns] + rows, [:right, :right, :right])}"
}
