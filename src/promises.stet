// The rules of NOTES.md, in terms of the walks that she could take. Each is proved of every Survey,
// which is all that the report and the picture are made from. Nothing here runs.
import ./phrases { key_of, said_by }
import ./routes { Choice, Route }
import ./survey { Survey }
import ./walks { effort_of, hanging_walk, is_exact, leads_to }

// She can follow the map to the button and choose it, for just the route's waits, presses and
// effort.
spec fn can_be_taken(survey: Survey, button: Choice, route: Route) -> Bool {
  walk = hanging_walk(survey.routes, button.page, route.count.presses / 2 - 1)
  route.last == button
    and leads_to(survey.board, walk, button.page)
    and is_exact(survey.board, survey.preferences.weights, walk + [button], route)
}

spec fn is_no_costlier(survey: Survey, route: Route, walk: [Choice]) -> Bool {
  route.effort.units <= effort_of(survey.board, survey.preferences.weights, walk)
}

// Rule 1, for phrases.
pub proof fn a_phrase_can_be_said_as_shown(survey: Survey, key: Text) {
  claim if survey.phrases.get(key) is some(phrase) {
    key_of(phrase.text) == key and said_by(survey.board, phrase.button) == key
  }

  claim if survey.phrases.get(key) is some(phrase) and phrase.route is some(route) {
    can_be_taken(survey, phrase.button, route)
  }

  if survey.phrases.get(key) is some(phrase) and phrase.route is some(route) {
    a_last_choice_can_be_made(survey, phrase.button, route)
  }
}

// Rule 2, for phrases.
pub proof fn no_way_to_a_phrase_is_cheaper(survey: Survey, walk: [Choice], button: Choice) {
  require leads_to(survey.board, walk, button.page)
  claim if said_by(survey.board, button) is some(key) {
    survey.phrases.get(key)?.route is some(route) and is_no_costlier(survey, route, walk + [button])
  }

  weights = survey.preferences.weights
  walks.settled_routes_are_cheapest(survey.board, weights, survey.routes, walk, button.page)
  prove phrases.is_counted(survey.board, weights, survey.routes, survey.phrases, button)
}

proof fn a_last_choice_can_be_made(survey: Survey, button: Choice, route: Route) {
  require phrases.ends_on(survey.board, survey.preferences.weights, survey.routes, button, route)
  claim can_be_taken(survey, button, route)

  if survey.routes[button.page] is some(before) {
    weights = survey.preferences.weights
    walks.real_routes_are_walks(survey.board, weights, survey.routes, button.page, before)
  }
}
