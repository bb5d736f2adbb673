// The terms that the claims about suggestions are written in.
part of suggestions

spec fn is_in_need(favorite: Favorite) -> Bool {
  match favorite.standing {
    :missing | :out_of_reach(_) => true
    :found(found) => found.is_buried
  }
}

// Rule 10: each buried, missing or out-of-reach favorite is listed once, and nothing else is.
pub spec fn are_for_those_in_need(survey: Survey, suggestions: [Suggestion]) -> Bool {
  (every each in suggestions {
    survey.favorites.has(each.favorite) and is_in_need(each.favorite)
  })
    and (every favorite in survey.favorites {
      if is_in_need(favorite) {
        any each in suggestions { each.favorite == favorite }
      }
    })
    and every later in 0..suggestions.size {
      every earlier in 0..later {
        key_of(suggestions[earlier].favorite.text) != key_of(suggestions[later].favorite.text)
      }
    }
}

// The cell is on a page of the route that's shown, and costs less than that route.
spec fn improves(survey: Survey, shown: Route, cell: Cell) -> Bool {
  cost_at(survey, cell) < shown.effort.units
    and shown.choices(survey.routes) returns _
    and any choice in shown.choices(survey.routes) { choice.page == cell.page }
}

// Whether a favorite may have a cell that no other has been given.
spec fn may_have(
  survey: Survey,
  grid: Grid,
  replaceable: Replaceable,
  favorite: Favorite,
  cell: Cell,
) -> Bool {
  is_in_grid(grid, cell)
    and (replaceable.has(cell) or not has_button(survey.board, cell))
    and is_usable(survey, cell.page)
    and if favorite.standing is :found(found) { improves(survey, found.route, cell) } else { true }
}

// Whether the cell was given to a favorite before this turn.
spec fn is_given(suggestions: [Suggestion], turn: Int, cell: Cell) -> Bool {
  any earlier in 0..min(turn, suggestions.size) { suggestions[earlier].offer?.cell == cell }
}

// Rules 9 and 10: in its turn, a favorite gets a cell that it may have, and no such cell is
// cheaper. It only goes without if there's none.
pub spec fn is_fair(
  survey: Survey,
  grid: Grid,
  replaceable: Replaceable,
  suggestions: [Suggestion],
  turn: Int,
) -> Bool {
  Suggestion { favorite, offer, .. } = suggestions.get(turn) else return false
  is_allowed = if offer is some(given) {
    is_sound(survey, grid, replaceable, given)
      and may_have(survey, grid, replaceable, favorite, given.cell)
      and not is_given(suggestions, turn, given.cell)
  } else {
    true
  }

  is_allowed and every cell: Cell {
    if may_have(survey, grid, replaceable, favorite, cell)
        and not is_given(suggestions, turn, cell) {
      offer is some(given) and given.route.effort.units <= cost_at(survey, cell)
    }
  }
}

// Rule 9: a suggestion's cell is empty, or else its button's spare phrase and any link are named.
pub spec fn names_what_goes(survey: Survey, suggestion: Suggestion) -> Bool {
  offer = suggestion.offer else return true
  spare = offer.replaces else return not has_button(survey.board, offer.cell)
  holds_spare(survey, offer.cell, spare)
}
