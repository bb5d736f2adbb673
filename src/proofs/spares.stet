// The terms that the claims about spare buttons are written in.
part of spares

pub spec fn is_spare(survey: Survey, text: Text) -> Bool {
  key_of(text) is some(key) and survey.preferences.spare_keys.has(key)
}

pub spec fn is_at(board: Board, cell: Cell, button: Button) -> Bool {
  cell.page < board.pages.size
    and board.pages[cell.page].buttons.has(button)
    and button.row == cell.row
    and button.column == cell.column
}

// The cell has a button, which says this spare phrase, and opens just this page or none.
pub spec fn holds_spare(survey: Survey, cell: Cell, spare: SpareButton) -> Bool {
  is_spare(survey, spare.says) and has_button(survey.board, cell) and every button: Button {
    if is_at(survey.board, cell, button) {
      button.says == spare.says and button.opens == spare.opens
    }
  }
}

spec fn is_candidate(survey: Survey, cell: Cell, button: Button) -> Bool {
  is_usable(survey, cell.page)
    and is_at(survey.board, cell, button)
    and button.says is some(text)
    and is_spare(survey, text)
}

// The button's cell, if it says a spare phrase on a page that may have a new button.
spec fn spare_cell(survey: Survey, choice: Choice) -> Cell? {
  if not routes.is_button(survey.board, choice) { return none }
  button = survey.board.pages[choice.page].buttons[choice.button]
  cell = Cell { page: choice.page, row: button.row, column: button.column }
  if is_candidate(survey, cell, button) { cell } else { none }
}

spec fn is_listed_if_spare(survey: Survey, listed: [Candidate], choice: Choice) -> Bool {
  cell = spare_cell(survey, choice) else return true
  any candidate in listed {
    candidate.cell == cell and candidate.spare.opens == routes.target_of(survey.board, choice)
  }
}

spec fn Candidate.button(self) -> Button {
  Button { row: @cell.row, column: @cell.column, says: @spare.says, opens: @spare.opens }
}

pub spec fn stays(replaceable: Replaceable, page: Size, button: Button) -> Bool {
  not replaceable.has(Cell { page, row: button.row, column: button.column })
}

// A button that stays can stand in for the last choice on the page's route.
pub spec fn is_route_kept(survey: Survey, replaceable: Replaceable, page: Size) -> Bool {
  if page >= survey.routes.size { return true }
  last = survey.routes[page]?.last else return true
  last.page < survey.board.pages.size and any button in survey.board.pages[last.page].buttons {
    button.opens == page
      and button.row + button.column == routes.waits_for(survey.board, last)
      and stays(replaceable, last.page, button)
  }
}

// On the board `after`, she can get home from home itself, and from any page whose remaining links
// open a page that she can get home from.
pub spec fn links_carry_home(board: Board, replaceable: Replaceable, after: Board) -> Bool {
  can_get_home(after, home) and every page in 0..board.pages.size {
    every button in board.pages[page].buttons {
      if button.opens is some(to) and stays(replaceable, page, button) and can_get_home(after, to) {
        can_get_home(after, page)
      }
    }
  }
}

// The remaining links give a way home to every page that all of them would.
pub spec fn are_ways_back_kept(board: Board, replaceable: Replaceable) -> Bool {
  every after: Board {
    if links_carry_home(board, replaceable, after) { links_carry_home(board, Map(), after) }
  }
}

// With the remaining links, a way home from `to` gives one from `from`.
spec fn leads_on_to(board: Board, replaceable: Replaceable, from: Size, to: Size) -> Bool {
  every after: Board {
    if links_carry_home(board, replaceable, after) and can_get_home(after, to) {
      can_get_home(after, from)
    }
  }
}

proof fn a_cell_has_one_button(board: Board, cell: Cell, button: Button) {
  require is_at(board, cell, button)
  claim every other: Button {
    if is_at(board, cell, other) { other == button }
  }
}
