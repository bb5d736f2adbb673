// The terms that the claims about routes are written in. Efforts here are in thousandths. None of
// these calls the code that counts or weighs, so a slip there can't hide.
part of routes

pub spec fn is_button(board: Board, choice: Choice) -> Bool {
  choice.page < board.pages.size and choice.button < board.pages[choice.page].buttons.size
}

pub spec fn target_of(board: Board, choice: Choice) -> Size? {
  if is_button(board, choice) {
    board.pages[choice.page].buttons[choice.button].opens
  } else {
    none
  }
}

// The highlight steps past each row above the button, and each cell before it.
pub spec fn waits_for(board: Board, choice: Choice) -> Int {
  claim result >= 0

  if not is_button(board, choice) { return 0 }
  button = board.pages[choice.page].buttons[choice.button]
  button.row + button.column
}

pub spec fn thousandths(weights: Weights, waits: Int, presses: Int) -> Int {
  weights.wait.units * waits + weights.press.units * presses
}

pub spec fn is_weighed(weights: Weights, route: Route) -> Bool {
  route.effort.units == thousandths(weights, route.count.waits, route.count.presses)
}

pub spec fn price(board: Board, weights: Weights, choice: Choice) -> Int {
  claim result >= 0

  thousandths(weights, waits_for(board, choice), 2)
}

// `route` is `before` followed by one link, which is on the page `from` and opens the page `to`.
spec fn carries_on(
  board: Board,
  weights: Weights,
  from: Size,
  before: Route,
  to: Size,
  route: Route,
) -> Bool {
  route.last is some(choice)
    and choice.page == from
    and target_of(board, choice) == to
    and to < board.pages.size
    and route.count.waits == before.count.waits + waits_for(board, choice)
    and route.count.presses == before.count.presses + 2
    and is_weighed(weights, route)
}

// A route is the empty one to home, or carries on from the route to the page that it hangs from.
pub spec fn is_real(
  board: Board,
  weights: Weights,
  routes: [Route?],
  page: Size,
  route: Route,
) -> Bool {
  if route.last is some(choice) {
    choice.page < routes.size
      and routes[choice.page] is some(before)
      and carries_on(board, weights, choice.page, before, page, route)
  } else {
    page == home and route.count.waits == 0 and route.count.presses == 0 and route.effort.units == 0
  }
}

pub spec fn are_real(board: Board, weights: Weights, routes: [Route?]) -> Bool {
  routes.size == board.pages.size and every page in 0..routes.size {
    if routes[page] is some(route) { is_real(board, weights, routes, page, route) }
  }
}

// The route is that of the button's page, and then the button.
pub spec fn ends_on(
  board: Board,
  weights: Weights,
  routes: [Route?],
  button: Choice,
  route: Route,
) -> Bool {
  button.page < routes.size
    and routes[button.page] is some(before)
    and route.last == button
    and route.count.waits == before.count.waits + waits_for(board, button)
    and route.count.presses == before.count.presses + 2
    and is_weighed(weights, route)
}

pub spec fn costs_at_most(routes: [Route?], page: Int, limit: Int) -> Bool {
  0 <= page < routes.size and routes[page] is some(route) and route.effort.units <= limit
}

// Home is free, and no link from a page with a route is a cheaper way to the page that it opens.
pub spec fn cannot_be_improved(board: Board, weights: Weights, routes: [Route?]) -> Bool {
  costs_at_most(routes, home, 0) and every choice: Choice {
    if target_of(board, choice) is some(to)
        and choice.page < routes.size
        and routes[choice.page] is some(before) {
      costs_at_most(routes, to, before.effort.units + price(board, weights, choice))
    }
  }
}

spec fn is_waiting(waiting: [Candidate], page: Int, limit: Int) -> Bool {
  any each in waiting { each.page == page and each.route.effort.units <= limit }
}

spec fn is_offered(routes: [Route?], waiting: [Candidate], page: Int, limit: Int) -> Bool {
  costs_at_most(routes, page, limit) or is_waiting(waiting, page, limit)
}

spec fn only_adds_links(
  board: Board,
  weights: Weights,
  page: Size,
  route: Route,
  before: [Candidate],
  after: [Candidate],
) -> Bool {
  (every each in before { after.has(each) }) and every each in after {
    before.has(each) or carries_on(board, weights, page, route, each.page, each.route)
  }
}

// A candidate is waiting for each link among a page's first buttons.
spec fn has_links(
  board: Board,
  weights: Weights,
  page: Size,
  route: Route,
  waiting: [Candidate],
  button_count: Int,
) -> Bool {
  every choice: Choice {
    if choice.page == page
        and choice.button < button_count
        and target_of(board, choice) is some(to) {
      is_waiting(waiting, to, route.effort.units + price(board, weights, choice))
    }
  }
}

spec fn is_followed(
  board: Board,
  weights: Weights,
  routes: [Route?],
  waiting: [Candidate],
  choice: Choice,
) -> Bool {
  if target_of(board, choice) is some(to)
      and choice.page < routes.size
      and routes[choice.page] is some(before) {
    is_offered(routes, waiting, to, before.effort.units + price(board, weights, choice))
  } else {
    true
  }
}

spec fn hangs_from(routes: [Route?], page: Size, link: Choice?) -> Bool {
  page < routes.size and routes[page] is some(route) and route.last == link
}

// The choices end with `last`, and each is on a page that hangs from the choice before it.
pub spec fn is_trail(routes: [Route?], choices: [Choice], last: Choice?) -> Bool {
  choices.last() == last and every index in 0..choices.size {
    hangs_from(routes, choices[index].page, choices.get(index - 1))
  }
}
