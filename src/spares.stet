// Finds the buttons that a suggestion may replace.
part proofs/spares

import ./board { Board, Button, home }
import ./free_cells { Cell, has_button }
import ./hazards { can_get_home }
import ./offers { is_usable }
import ./phrases { key_of }
import ./routes { Choice, Route }
import ./spelling
import ./survey { Survey }

// A button that says a spare phrase. She loses its phrase and its link if a new one takes its cell.
pub data SpareButton { says: Text, opens: Size? }

// The spare buttons that may be replaced, by their cells.
pub type Replaceable = Map<Cell, SpareButton>

// Returns the spare buttons that she can do without. A new button opens no page, so a spare one is
// left out if she needs its link. Each is judged as if the cheaper ones had gone, so that any or
// all of them can go together.
pub fn find_replaceable(survey: Survey) -> Replaceable {
  claim every cell, spare in result { holds_spare(survey, cell, spare) }
  claim every page: Size { is_route_kept(survey, result, page) }
  claim are_ways_back_kept(survey.board, result)

  // A spare button that opens no page is never held back.
  claim every choice: Choice {
    if spare_cell(survey, choice) is some(cell) and routes.target_of(survey.board, choice) is none {
      result.has(cell)
    }
  }

  var replaceable = Replaceable()
  candidates = find_candidates(survey)
  for index, candidate in candidates {
    invariant every cell, spare in replaceable { holds_spare(survey, cell, spare) }
    invariant every page: Size { is_route_kept(survey, replaceable, page) }
    invariant are_ways_back_kept(survey.board, replaceable)
    invariant every done in 0..index {
      candidates[done].spare.opens is not none or replaceable.has(candidates[done].cell)
    }

    proof a_cell_has_one_button(survey.board, candidate.cell, candidate.button())
    replaceable[candidate.cell] = candidate.spare
    to = candidate.spare.opens else continue
    may_go = keeps_route(survey, replaceable, to)
      and keeps_way_back(survey.board, replaceable, candidate.cell.page)
    if not may_go { replaceable.swap_remove(candidate.cell) }
  }

  replaceable
}

// A spare button that has yet to be judged, with the route to it.
type Candidate { cell: Cell, spare: SpareButton, route: Route }

// The buttons that say a spare phrase, on pages that may have a new button, cheapest first.
fn find_candidates(survey: Survey) -> List<Candidate> {
  claim every each in result { is_candidate(survey, each.cell, each.button()) }
  claim every choice: Choice { is_listed_if_spare(survey, result, choice) }

  if survey.preferences.spare_keys.is_empty() { return [] }

  var found = List<Candidate>()
  for page, reached in survey.routes {
    invariant every each in found { is_candidate(survey, each.cell, each.button()) }
    invariant every done: Choice {
      if done.page < page { is_listed_if_spare(survey, found, done) }
    }

    to_page = reached else continue
    if survey.is_trap[page] { continue }
    for index, button in survey.board.pages[page].buttons {
      invariant every each in found { is_candidate(survey, each.cell, each.button()) }
      invariant every done: Choice {
        if done.page < page or (done.page == page and done.button < index) {
          is_listed_if_spare(survey, found, done)
        }
      }

      says = button.says else continue
      if not survey.preferences.spare_keys.has(spelling.key(says)) { continue }

      route = to_page.then(survey.board, survey.preferences.weights, Choice { page, button: index })
      spare = SpareButton { says, opens: button.opens }
      found.push(Candidate { cell: cell_of(page, button), spare, route })
    }
  }

  found.sorted_by(each => (each.route.effort, each.route.count.presses, each.route.count.waits))
}

fn cell_of(page: Size, button: Button) -> Cell {
  Cell { page, row: button.row, column: button.column }
}

// Whether a page still opens from the one that it hangs from, for the same waits and presses.
fn keeps_route(survey: Survey, replaceable: Replaceable, page: Size) -> Bool {
  claim result == is_route_kept(survey, replaceable, page)

  last = survey.routes[page]?.last else return true
  buttons = survey.board.pages[last.page].buttons
  buttons.any(button => {
    button.opens == page
      and button.count() == buttons[last.button].count()
      and not replaceable.has(cell_of(last.page, button))
  })
}

// Whether some buttons still lead from a page to home. The nearest pages are tried first.
fn keeps_way_back(board: Board, replaceable: Replaceable, start: Size) -> Bool {
  claim every after: Board {
    if result and links_carry_home(board, replaceable, after) { can_get_home(after, start) }
  }

  if start == home { return true }

  var found: List<Size> = [start], seen = Set<Size>.of([start]), next = 0
  while next < found.size {
    invariant every each in found { leads_on_to(board, replaceable, start, each) }

    page = found[next]
    for button in board.pages[page].buttons {
      to = button.opens else continue
      if replaceable.has(cell_of(page, button)) { continue }
      if to == home { return true }
      if seen.add(to) { found.push(to) }
    }

    next += 1
  }

  false
}
