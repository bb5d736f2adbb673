// Finds the buttons that a suggestion may replace.
import ./board
import ./free_cells { Cell }
import ./survey { Survey }

// Returns what each one says. A button that opens a page stays, since she may need its link.
pub fn replaceable(survey: Survey) -> Map<Cell, Text> {
  var found = Map<Cell, Text>()
  if survey.preferences.spare.is_empty() { return found }

  for number, page in survey.board.pages {
    for button in page.buttons {
      text = button.says else continue
      if button.opens is none and survey.preferences.spare.has(board.key(text)) {
        found[Cell { page: number, row: button.row, column: button.column }] = text
      }
    }
  }

  found
}
