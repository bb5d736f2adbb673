// Finds the buttons that a suggestion may replace.
import ./board { Board, Button, home }
import ./free_cells { Cell }
import ./routes { Choice, Route }
import ./survey { Survey }

// Returns what each one says. A new button opens no page, so a spare one stays if she needs its
// link. Each is judged as if the cheaper ones had gone, so that any or all of them can go together.
pub fn replaceable(survey: Survey) -> Map<Cell, Text> {
  var gone = Map<Cell, Text>()
  for spare in spare_buttons(survey) {
    gone[spare.cell] = spare.says
    to = spare.opens else continue
    if not (keeps_route(survey, gone, to) and keeps_way_back(survey.board, gone, spare.cell.page)) {
      gone.swap_remove(spare.cell)
    }
  }

  gone
}

type Spare { cell: Cell, says: Text, opens: Size?, route: Route }

// The buttons that say a spare phrase, on pages that may have a new button, cheapest first.
fn spare_buttons(survey: Survey) -> List<Spare> {
  if survey.preferences.spare.is_empty() { return [] }

  var found = List<Spare>()
  for page, reached in survey.routes {
    to_page = reached else continue
    if survey.is_trap[page] { continue }
    for index, button in survey.board.pages[page].buttons {
      says = button.says else continue
      if not survey.preferences.spare.has(board.key(says)) { continue }

      route = to_page.then(survey.board, survey.preferences.weights, Choice { page, button: index })
      found.push(Spare { cell: cell_of(page, button), says, opens: button.opens, route })
    }
  }

  found.sorted_by(spare => (spare.route.effort, spare.route.count.presses, spare.route.count.waits))
}

fn cell_of(page: Size, button: Button) -> Cell {
  Cell { page, row: button.row, column: button.column }
}

// Whether a page still opens from the one that it hangs from, for the same waits and presses.
fn keeps_route(survey: Survey, gone: Map<Cell, Text>, page: Size) -> Bool {
  last = survey.routes[page]?.last else return true
  buttons = survey.board.pages[last.page].buttons
  buttons.any(button => {
    button.opens == page
      and button.count() == buttons[last.button].count()
      and not gone.has(cell_of(last.page, button))
  })
}

// Whether some buttons still lead from a page to home. The nearest pages are tried first.
fn keeps_way_back(board: Board, gone: Map<Cell, Text>, start: Size) -> Bool {
  if start == home { return true }

  var found: List<Size> = [start], seen = Set<Size>.of([start]), next = 0
  while next < found.size {
    page = found[next]
    for button in board.pages[page].buttons {
      to = button.opens else continue
      if gone.has(cell_of(page, button)) { continue }
      if to == home { return true }
      if seen.add(to) { found.push(to) }
    }

    next += 1
  }

  false
}
