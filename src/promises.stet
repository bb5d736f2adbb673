// The rules of NOTES.md, in terms of the walks that she could take. Each is proved of every Survey,
// which is all that the report and the picture are made from. Nothing here runs.
import ./hazards { Detour, can_get_home }
import ./phrases { Favorite, Found, key_of, said_by }
import ./routes { Choice, Route }
import ./survey { Survey }
import ./walks { effort_of, hanging_walk, is_exact, leads_to }

// She can follow the map to the button and choose it, for just the route's waits, presses and
// effort.
spec fn can_be_taken(survey: Survey, button: Choice, route: Route) -> Bool {
  walk = hanging_walk(survey.routes, button.page, route.count.presses / 2 - 1)
  route.last == button
    and leads_to(survey.board, walk, button.page)
    and is_exact(survey.board, survey.preferences.weights, walk + [button], route)
}

spec fn is_no_costlier(survey: Survey, route: Route, walk: [Choice]) -> Bool {
  route.effort.units <= effort_of(survey.board, survey.preferences.weights, walk)
}

// Rule 1, for phrases.
pub proof fn a_phrase_can_be_said_as_shown(survey: Survey, key: Text) {
  claim if survey.phrases.get(key) is some(phrase) {
    key_of(phrase.text) == key and said_by(survey.board, phrase.button) == key
  }

  claim if survey.phrases.get(key) is some(phrase) and phrase.route is some(route) {
    can_be_taken(survey, phrase.button, route)
  }

  if survey.phrases.get(key) is some(phrase) and phrase.route is some(route) {
    a_last_choice_can_be_made(survey, phrase.button, route)
  }
}

// Rule 2, for phrases.
pub proof fn no_way_to_a_phrase_is_cheaper(survey: Survey, walk: [Choice], button: Choice) {
  require leads_to(survey.board, walk, button.page)
  claim if said_by(survey.board, button) is some(key) {
    survey.phrases.get(key)?.route is some(route) and is_no_costlier(survey, route, walk + [button])
  }

  weights = survey.preferences.weights
  walks.settled_routes_are_cheapest(survey.board, weights, survey.routes, walk, button.page)
}

// Rule 1, for detours.
pub proof fn a_detour_can_be_taken(survey: Survey, detour: Detour) {
  require survey.detours.has(detour)
  claim can_be_taken(survey, detour.button, detour.route)

  a_last_choice_can_be_made(survey, detour.button, detour.route)
}

// Rule 4: a page that she can get to is marked just when no buttons lead from it to home.
pub proof fn every_trap_is_marked(survey: Survey, walk: [Choice], page: Size) {
  require leads_to(survey.board, walk, page)
  claim survey.is_trap[page] == not can_get_home(survey.board, page)

  walks.settled_routes_are_cheapest(
    survey.board, survey.preferences.weights, survey.routes, walk, page,
  )
}

// Rule 4: she isn't warned of a page that she can't get to.
pub proof fn a_marked_page_can_be_reached(survey: Survey, page: Size) {
  require page < survey.is_trap.size, survey.is_trap[page]
  claim survey.routes[page] is some(route)
    and walks.is_walkable(survey.board, survey.preferences.weights, survey.routes, page, route)

  if survey.routes[page] is some(route) {
    walks.real_routes_are_walks(
      survey.board, survey.preferences.weights, survey.routes, page, route,
    )
  }
}

spec fn says(survey: Survey, button: Choice, favorite: Favorite) -> Bool {
  said_by(survey.board, button) is some(key) and key_of(favorite.text) == key
}

// Rule 5: she's never sent to a button that doesn't say her favorite, or by a route she can't take.
pub proof fn a_favorite_is_where_it_is_shown(survey: Survey, favorite: Favorite) {
  require survey.favorites.has(favorite)
  claim if favorite.standing is :out_of_reach(button) { says(survey, button, favorite) }
  claim if favorite.standing is :found(found) {
    says(survey, found.button, favorite) and can_be_taken(survey, found.button, found.route)
  }

  if key_of(favorite.text) is some(key) { a_phrase_can_be_said_as_shown(survey, key) }
}

// Rule 1: the choices that are listed for a favorite lead to its button, for just the effort shown.
pub proof fn the_directions_work(survey: Survey, favorite: Favorite, found: Found) {
  require survey.favorites.has(favorite), favorite.standing == :found(found)
  claim if found.route.choices(survey.routes) returns listed {
    listed.last() == found.button
      and leads_to(survey.board, listed[..listed.size - 1], found.button.page)
      and is_exact(survey.board, survey.preferences.weights, listed, found.route)
  }

  (weights, page) = (survey.preferences.weights, found.button.page)
  prove routes.ends_on(survey.board, weights, survey.routes, found.button, found.route)
  if found.route.choices(survey.routes) returns listed {
    if survey.routes[page] is some(before) {
      to_page = listed[..listed.size - 1]
      walks.trails_are_walks(survey.board, weights, survey.routes, page, before, to_page)
    }
  }
}

// Rule 5: a favorite that's on the board is never called missing.
pub proof fn no_favorite_is_overlooked(survey: Survey, favorite: Favorite, button: Choice) {
  require survey.favorites.has(favorite), says(survey, button, favorite)
  claim favorite.standing is not :missing
}

// Rule 5: if she can say a favorite, it's never called out of reach, or shown at a greater effort.
// Nor is it called buried if she can say it within her limit.
pub proof fn no_way_to_a_favorite_is_cheaper(
  survey: Survey,
  favorite: Favorite,
  walk: [Choice],
  button: Choice,
) {
  require survey.favorites.has(favorite), says(survey, button, favorite)
  require leads_to(survey.board, walk, button.page)
  claim favorite.standing is :found(found) and is_no_costlier(survey, found.route, walk + [button])
  claim if survey.preferences.buried_above is some(limit)
      and favorite.standing is :found(found)
      and found.is_buried {
    effort_of(survey.board, survey.preferences.weights, walk + [button]) > limit.units
  }

  no_way_to_a_phrase_is_cheaper(survey, walk, button)
}

proof fn a_last_choice_can_be_made(survey: Survey, button: Choice, route: Route) {
  require routes.ends_on(survey.board, survey.preferences.weights, survey.routes, button, route)
  claim can_be_taken(survey, button, route)

  if survey.routes[button.page] is some(before) {
    weights = survey.preferences.weights
    walks.real_routes_are_walks(survey.board, weights, survey.routes, button.page, before)
  }
}
