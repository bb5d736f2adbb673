// Suggests where to add a button for each favorite that's buried, missing or out of reach.
part proofs/suggestions

import ./board { Grid, Uses }
import ./effort { Thousandths }
import ./free_cells { Cell, FreeCells, has_button, is_in_grid }
import ./offers { Offer, Offers, cost_at, is_sound, is_usable }
import ./phrases { Favorite, Verdict, key_of }
import ./routes { Route }
import ./spares { Replaceable, find_replaceable, holds_spare }
import ./survey { Survey }

// The offer is none if there's no room.
pub data Suggestion { favorite: Favorite, uses: Uses, offer: Offer? }

pub fn suggest(survey: Survey, grid: Grid) -> List<Suggestion> {
  claim are_for_those_in_need(survey, result)
  claim find_replaceable(survey) returns _ and every turn in 0..result.size {
    is_fair(survey, grid, find_replaceable(survey), result, turn)
  }

  claim every each in result { names_what_goes(survey, each) }

  replaceable = find_replaceable(survey)
  var free = FreeCells(survey.board, grid, replaceable)
  var anywhere = Offers(survey, free, List<Size>.filled_by(survey.routes.size, page => page))
  var suggestions = List<Suggestion>()
  waiting = in_need(survey)
  for turn, next in waiting {
    invariant suggestions.size == turn and free.grid == grid
    invariant every done in 0..turn { is_fair(survey, grid, replaceable, suggestions, done) }
    invariant every page: Size {
      if page < survey.routes.size { anywhere.pages.has(page) }
    }

    // Which buttons may go is settled before any favorite chooses.
    invariant identical(free.replaceable, replaceable)

    // These offers stay good even when a buried favorite takes one of their cells.
    invariant anywhere.are_for(survey, free, anywhere.pages)
    invariant every cell: Cell {
      free.taken.has(cell)
        == ((has_button(survey.board, cell) and not replaceable.has(cell))
          or is_given(suggestions, turn, cell))
    }

    offer = if next.favorite.route() is some(route) {
      cheapest_along(survey, free, route)
    } else {
      anywhere.cheapest(survey, free)
    }

    suggestions.push(Suggestion { ..next, offer })
    prove is_fair(survey, grid, replaceable, suggestions, turn)
    if offer is some(given) { free.fill(given.cell) }
  }

  suggestions
}

// Returns the favorites that need a cell, in the order in which they get to choose.
fn in_need(survey: Survey) -> List<Suggestion> {
  claim are_for_those_in_need(survey, result)

  survey.favorites
    .filter(favorite => if favorite.standing is :found(found) { found.is_buried } else { true })
    .map(favorite => {
      Suggestion { favorite, uses: survey.preferences.uses_of(favorite.text), offer: none }
    })
    .sorted_by(suggestion => -suggestion.uses)
}

// A buried favorite stays on its route, where she already looks, and has to cost less there.
fn cheapest_along(survey: Survey, free: FreeCells, route: Route) -> Offer? {
  claim if result is some(offer) {
    is_sound(survey, free.grid, free.replaceable, offer)
      and not free.taken.has(offer.cell)
      and improves(survey, route, offer.cell)
  }

  claim every cell: Cell {
    if offers.is_available(survey, free, cell) and improves(survey, route, cell) {
      result is some(offer) and offer.route.effort.units <= cost_at(survey, cell)
    }
  }

  var along = Offers(survey, free, route.choices(survey.routes).map(choice => choice.page))
  best = try along.cheapest(survey, free)
  if best.route.effort < route.effort { best } else { none }
}

pub fn Suggestion.route(self) -> Route? { @offer?.route }

pub fn Suggestion.verdict(self, survey: Survey) -> Verdict {
  route = @route() else return :no_room
  if phrases.is_buried(route, survey.buried_above) { :buried } else { :ok }
}

// What the new button saves in a day. It's none if there's no room, or she can't say it today.
pub fn Suggestion.saving(self) -> Thousandths? {
  fall = try @favorite.route()?.effort - try @route()?.effort
  i128(fall.units) * @uses
}
