// Rule 8 of NOTES.md: what adding suggested buttons does to a board. Nothing here runs.
import ./board { Board, Button, Grid, home }
import ./effort { Effort }
import ./free_cells { Cell }
import ./hazards { Way, can_get_home, leads_home }
import ./offers { is_sound }
import ./phrases { key_of }
import ./routes { Choice, Route, costs_at_most, thousandths }
import ./spares { Replaceable, find_replaceable, is_route_kept, links_carry_home, stays }
import ./suggestions { Suggestion, is_fair, names_what_goes, suggest }
import ./survey { Survey }

// The button that a suggestion would add to this page, if any.
spec fn new_button(suggestion: Suggestion, page: Int) -> Button? {
  cell = suggestion.offer?.cell else return none
  if cell.page != page { return none }
  Button { row: cell.row, column: cell.column, says: suggestion.favorite.text }
}

spec fn are_suggested(before: Survey, grid: Grid, added: [Suggestion]) -> Bool {
  suggest(before, grid) returns _ and every each in added { suggest(before, grid).has(each) }
}

spec fn is_replaced(added: [Suggestion], page: Size, button: Button) -> Bool {
  any each in added {
    each.offer?.cell == Cell { page, row: button.row, column: button.column }
  }
}

// The weights are the same, and each page has the added buttons, and its old ones in other cells.
spec fn is_extended(before: Survey, added: [Suggestion], after: Survey) -> Bool {
  after.preferences.weights == before.preferences.weights
    and after.board.pages.size == before.board.pages.size
    and every page in 0..before.board.pages.size {
      every button: Button {
        after.board.pages[page].buttons.has(button)
          == ((before.board.pages[page].buttons.has(button)
              and not is_replaced(added, page, button))
            or any each in added { new_button(each, page) == button })
      }
    }
}

spec fn effort_to_say(survey: Survey, key: Text) -> Effort? {
  survey.phrases.get(key)?.route?.effort
}

pub proof fn every_page_costs_what_it_did(
  before: Survey,
  grid: Grid,
  added: [Suggestion],
  after: Survey,
  page: Size,
) {
  require are_suggested(before, grid, added),
    is_extended(before, added, after),
    page < before.routes.size
  claim after.routes[page]?.effort == before.routes[page]?.effort

  only_replaceable_buttons_go(before, grid, added, after)
  if before.routes[page] is some(route) {
    kept_routes_are_as_cheap(before, find_replaceable(before), after, page, route)
  }

  if after.routes[page] is some(route) { the_same_links_are_as_cheap(after, before, page, route) }
}

pub proof fn every_other_phrase_costs_what_it_did(
  before: Survey,
  grid: Grid,
  added: [Suggestion],
  after: Survey,
  key: Text,
) {
  require are_suggested(before, grid, added), is_extended(before, added, after)
  require every each in added { key_of(each.favorite.text) != key }
  require every each in added {
    if each.offer?.replaces is some(spare) { key_of(spare.says) != key }
  }

  claim effort_to_say(after, key) == effort_to_say(before, key)

  if before.phrases.get(key)?.button is some(choice) {
    every_page_costs_what_it_did(before, grid, added, after, choice.page)
    button = before.board.pages[choice.page].buttons[choice.button]
    prove every each in added { names_what_goes(before, each) }
    prove spares.is_at(
      before.board,
      Cell { page: choice.page, row: button.row, column: button.column },
      button,
    )
    prove not is_replaced(added, choice.page, button)
    a_button_is_counted(after, choice.page, button, key)
  }

  if after.phrases.get(key)?.button is some(choice) {
    every_page_costs_what_it_did(before, grid, added, after, choice.page)
    button = after.board.pages[choice.page].buttons[choice.button]
    a_button_is_counted(before, choice.page, button, key)
  }
}

pub proof fn an_added_favorite_costs_what_was_promised(
  before: Survey,
  grid: Grid,
  added: [Suggestion],
  after: Survey,
  one: Suggestion,
  key: Text,
) {
  require are_suggested(before, grid, added), is_extended(before, added, after)
  require added.has(one), one.offer is not none, key_of(one.favorite.text) == key
  claim effort_to_say(after, key) == one.route()?.effort

  all = suggest(before, grid)
  if all.find(one) is some(turn) {
    prove is_fair(before, grid, find_replaceable(before), all, turn)
    a_cheaper_button_sets_the_cost(before, grid, added, after, one, key)
  }
}

pub proof fn no_page_loses_its_way_back(
  before: Survey,
  grid: Grid,
  added: [Suggestion],
  after: Survey,
  page: Size,
  way: [Choice],
) {
  require are_suggested(before, grid, added), is_extended(before, added, after)
  require leads_home(before.board, page, way)
  claim can_get_home(after.board, page)

  only_replaceable_buttons_go(before, grid, added, after)
  remaining_links_carry_home(before.board, find_replaceable(before), after.board)
  every_way_home_is_made_up_for(before.board, after.board, page, way)
}

proof fn remaining_links_carry_home(before: Board, replaceable: Replaceable, after: Board) {
  require has_the_rest(before, replaceable, after)
  claim links_carry_home(before, replaceable, after)

  prove leads_home(after, home, Way { choices: [] }.choices)
  prove every page in 0..after.pages.size {
    every button in after.pages[page].buttons {
      if button.opens is some(to) and can_get_home(after, to) { can_get_home(after, page) }
    }
  } by {
    if button.opens is some(to) and can_get_home(after, to) {
      hazards.a_link_extends_a_way_home(after, page, to)
    }
  }
}

proof fn every_way_home_is_made_up_for(before: Board, after: Board, page: Size, way: [Choice]) {
  require links_carry_home(before, Map(), after), leads_home(before, page, way)
  decreases way.size
  claim can_get_home(after, page)

  if way.first() is some(first) and routes.target_of(before, first) is some(to) {
    every_way_home_is_made_up_for(before, after, to, way[1..])
  }
}

proof fn a_cheaper_button_sets_the_cost(
  before: Survey,
  grid: Grid,
  added: [Suggestion],
  after: Survey,
  one: Suggestion,
  key: Text,
) {
  require are_suggested(before, grid, added), is_extended(before, added, after), added.has(one)
  require every each in added { (key_of(each.favorite.text) == key) == (each == one) }
  require one.offer is some(offer) and is_sound(before, grid, find_replaceable(before), offer)
  require if effort_to_say(before, key) is some(today) and one.offer is some(offer) {
    offer.route.effort < today
  }

  claim effort_to_say(after, key) == one.route()?.effort

  // Looking up the key needs this, and it's slow to find among the facts below.
  prove key.size <= 1 << 48

  // The new button is as cheap as promised.
  if one.offer?.cell is some(cell) and new_button(one, cell.page) is some(button) {
    every_page_costs_what_it_did(before, grid, added, after, cell.page)
    a_button_is_counted(after, cell.page, button, key)
  }

  // The cheapest button is that one, or an old one, which costs more.
  if after.phrases.get(key)?.button is some(choice) {
    every_page_costs_what_it_did(before, grid, added, after, choice.page)
    button = after.board.pages[choice.page].buttons[choice.button]
    a_button_is_counted(before, choice.page, button, key)
  }
}

spec fn has_the_rest(before: Board, replaceable: Replaceable, after: Board) -> Bool {
  after.pages.size == before.pages.size and every page in 0..before.pages.size {
    every button in before.pages[page].buttons {
      if stays(replaceable, page, button) { after.pages[page].buttons.has(button) }
    }
  }
}

proof fn only_replaceable_buttons_go(
  before: Survey,
  grid: Grid,
  added: [Suggestion],
  after: Survey,
) {
  require are_suggested(before, grid, added), is_extended(before, added, after)
  claim find_replaceable(before) returns _
    and has_the_rest(before.board, find_replaceable(before), after.board)
}

proof fn kept_routes_are_as_cheap(
  before: Survey,
  replaceable: Replaceable,
  after: Survey,
  page: Size,
  route: Route,
) {
  require has_the_rest(before.board, replaceable, after.board)
  require every each: Size { is_route_kept(before, replaceable, each) }
  require before.preferences.weights == after.preferences.weights
  require page < before.routes.size, before.routes[page] == route
  decreases route.count.presses
  claim costs_at_most(after.routes, page, route.effort.units)

  if route.last is some(choice) and before.routes[choice.page] is some(earlier) {
    kept_routes_are_as_cheap(before, replaceable, after, choice.page, earlier)
    prove is_route_kept(before, replaceable, page)
    waits = routes.waits_for(before.board, choice)
    buttons = after.board.pages[choice.page].buttons
    if buttons.find_where(link => link.opens == page and link.row + link.column == waits)
        is some(button) {
      prove routes.target_of(after.board, Choice { page: choice.page, button }) == page
    }
  }
}

spec fn has_links_of(larger: Board, smaller: Board) -> Bool {
  larger.pages.size == smaller.pages.size and every page in 0..smaller.pages.size {
    every button in smaller.pages[page].buttons {
      button.opens is none or larger.pages[page].buttons.has(button)
    }
  }
}

proof fn the_same_links_are_as_cheap(first: Survey, second: Survey, page: Size, route: Route) {
  require has_links_of(second.board, first.board)
  require first.preferences.weights == second.preferences.weights
  require page < first.routes.size, first.routes[page] == route
  decreases route.count.presses
  claim costs_at_most(second.routes, page, route.effort.units)

  if route.last is some(choice) and first.routes[choice.page] is some(earlier) {
    the_same_links_are_as_cheap(first, second, choice.page, earlier)
    link = first.board.pages[choice.page].buttons[choice.button]
    if second.board.pages[choice.page].buttons.find(link) is some(button) {
      prove routes.target_of(second.board, Choice { page: choice.page, button }) == page
    }
  }
}

// A phrase costs no more than it does by any one of its buttons.
proof fn a_button_is_counted(survey: Survey, page: Size, button: Button, key: Text) {
  require page < survey.routes.size
  claim if survey.board.pages[page].buttons.has(button)
      and button.says is some(text)
      and key_of(text) == key
      and survey.routes[page] is some(to_page) {
    effort_to_say(survey, key) is some(least)
      and least.units
        <= to_page.effort.units
          + thousandths(survey.preferences.weights, button.row + button.column, 2)
  }

  if survey.board.pages[page].buttons.find(button) is some(index) {
    weights = survey.preferences.weights
    prove phrases.is_counted(survey.board, weights, survey.routes, survey.phrases, Choice {
      page,
      button: index,
    })
  }
}
