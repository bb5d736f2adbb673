// Finds the buttons that a suggestion may replace.
part proofs/spares

import ./board { Board, Button, home }
import ./free_cells { Cell, Replaced, has_button }
import ./hazards { can_get_home }
import ./offers { is_usable }
import ./phrases { key_of }
import ./routes { Choice, Route }
import ./spelling
import ./survey { Survey }

// Returns what each one does. A new button opens no page, so a spare one stays if she needs its
// link. Each is judged as if the cheaper ones had gone, so that any or all of them can go together.
pub fn replaceable(survey: Survey) -> Map<Cell, Replaced> {
  claim every cell, replaced in result { holds_spare(survey, cell, replaced) }
  claim every page: Size { is_route_kept(survey, result, page) }
  claim are_ways_back_kept(survey.board, result)

  // A spare button that opens no page is never held back.
  claim every choice: Choice {
    if spare_cell(survey, choice) is some(cell) and routes.target_of(survey.board, choice) is none {
      result.has(cell)
    }
  }

  var gone = Map<Cell, Replaced>()
  candidates = spare_buttons(survey)
  for index, spare in candidates {
    invariant every cell, replaced in gone { holds_spare(survey, cell, replaced) }
    invariant every page: Size { is_route_kept(survey, gone, page) }
    invariant are_ways_back_kept(survey.board, gone)
    invariant every done in 0..index {
      candidates[done].opens is not none or gone.has(candidates[done].cell)
    }

    proof a_cell_has_one_button(survey.board, spare.cell, spare.button())
    gone[spare.cell] = Replaced { says: spare.says, opens: spare.opens }
    to = spare.opens else continue
    if not (keeps_route(survey, gone, to) and keeps_way_back(survey.board, gone, spare.cell.page)) {
      gone.swap_remove(spare.cell)
    }
  }

  gone
}

type Spare { cell: Cell, says: Text, opens: Size?, route: Route }

// The buttons that say a spare phrase, on pages that may have a new button, cheapest first.
fn spare_buttons(survey: Survey) -> List<Spare> {
  claim every spare in result { is_candidate(survey, spare.cell, spare.button()) }
  claim every choice: Choice { is_listed_if_spare(survey, result, choice) }

  if survey.preferences.spare.is_empty() { return [] }

  var found = List<Spare>()
  for page, reached in survey.routes {
    invariant every spare in found { is_candidate(survey, spare.cell, spare.button()) }
    invariant every done: Choice {
      if done.page < page { is_listed_if_spare(survey, found, done) }
    }

    to_page = reached else continue
    if survey.is_trap[page] { continue }
    for index, button in survey.board.pages[page].buttons {
      invariant every spare in found { is_candidate(survey, spare.cell, spare.button()) }
      invariant every done: Choice {
        if done.page < page or (done.page == page and done.button < index) {
          is_listed_if_spare(survey, found, done)
        }
      }

      says = button.says else continue
      if not survey.preferences.spare.has(spelling.key(says)) { continue }

      route = to_page.then(survey.board, survey.preferences.weights, Choice { page, button: index })
      found.push(Spare { cell: cell_of(page, button), says, opens: button.opens, route })
    }
  }

  found.sorted_by(spare => (spare.route.effort, spare.route.count.presses, spare.route.count.waits))
}

fn cell_of(page: Size, button: Button) -> Cell {
  Cell { page, row: button.row, column: button.column }
}

// Whether a page still opens from the one that it hangs from, for the same waits and presses.
fn keeps_route(survey: Survey, gone: Map<Cell, Replaced>, page: Size) -> Bool {
  claim result == is_route_kept(survey, gone, page)

  last = survey.routes[page]?.last else return true
  buttons = survey.board.pages[last.page].buttons
  buttons.any(button => {
    button.opens == page
      and button.count() == buttons[last.button].count()
      and not gone.has(cell_of(last.page, button))
  })
}

// Whether some buttons still lead from a page to home. The nearest pages are tried first.
fn keeps_way_back(board: Board, gone: Map<Cell, Replaced>, start: Size) -> Bool {
  claim every after: Board {
    if result and links_carry_home(board, gone, after) { can_get_home(after, start) }
  }

  if start == home { return true }

  var found: List<Size> = [start], seen = Set<Size>.of([start]), next = 0
  while next < found.size {
    invariant every each in found { leads_on_to(board, gone, start, each) }

    page = found[next]
    for button in board.pages[page].buttons {
      to = button.opens else continue
      if gone.has(cell_of(page, button)) { continue }
      if to == home { return true }
      if seen.add(to) { found.push(to) }
    }

    next += 1
  }

  false
}
