// Suggests where to add a button for each favorite that's buried, missing or out of reach.
import ./board { Grid, Uses }
import ./effort { Thousandths }
import ./free_cells { FreeCells }
import ./offers { Offer, Offers }
import ./phrases { Favorite }
import ./routes { Route }
import ./survey { Survey }

// The offer is none if there's no room.
pub data Suggestion { favorite: Favorite, uses: Uses, offer: Offer? }

pub fn suggest(survey: Survey, grid: Grid) -> List<Suggestion> {
  var free = FreeCells(survey.board, grid)
  var anywhere = Offers(survey, free, List<Size>.filled_by(survey.routes.size, page => page))
  var suggestions = in_need(survey)
  for edit suggestion in suggestions {
    suggestion.offer = if suggestion.favorite.route() is some(route) {
      cheapest_along(survey, free, route)
    } else {
      anywhere.cheapest(survey, free)
    }

    if suggestion.offer is some(offer) { free.fill(offer.cell) }
  }

  suggestions
}

// Returns the favorites that need a cell, in the order in which they get to choose.
fn in_need(survey: Survey) -> List<Suggestion> {
  survey.favorites
    .filter(favorite => if favorite.standing is :found(found) { found.is_buried } else { true })
    .map(favorite => {
      Suggestion { favorite, uses: survey.preferences.uses_of(favorite.text), offer: none }
    })
    .sorted_by(suggestion => -suggestion.uses)
}

// A buried favorite stays on its route, where she already looks, and has to cost less there.
fn cheapest_along(survey: Survey, free: FreeCells, route: Route) -> Offer? {
  var along = Offers(survey, free, route.choices(survey.routes).map(choice => choice.page))
  best = try along.cheapest(survey, free)
  if best.route.effort < route.effort { best } else { none }
}

pub fn Suggestion.route(self) -> Route? { @offer?.route }

pub table Verdict | label: Str {
  ok              | "ok"
  buried          | "buried"
  no_room         | "no room"
}

pub fn Suggestion.verdict(self, survey: Survey) -> Verdict {
  route = @route() else return :no_room
  if phrases.is_buried(route, survey.buried_above) { :buried } else { :ok }
}

// What the new button saves in a day. It's none if there's no room, or she can't say it today.
pub fn Suggestion.saving(self) -> Thousandths? {
  fall = try @favorite.route()?.effort - try @route()?.effort
  i128(fall.units) * @uses
}

// The last line of the report's section, and of the panel's.
pub fn conclusion(suggestions: [Suggestion]) -> Text {
  if suggestions.is_empty() { return "No favorite needs a new button." }
  total = suggestions.filter_map(suggestion => suggestion.saving()).sum()
  "In all, this saves {effort.show_thousandths(total)} a day."
}
