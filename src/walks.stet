// Says what it means to work through a board, and proves that the routes are right about it.
// A walk is any list of choices that she could make, starting on home. Nothing here runs.
import ./board { Board, home }
import ./effort { Weights }
import ./routes {
  Choice, Route, are_real, cannot_be_improved, cheapest_routes, costs_at_most, is_trail, price,
  target_of, thousandths, waits_for,
}

pub spec fn leads_to(board: Board, walk: [Choice], page: Size) -> Bool {
  last = walk.last() else return page == home
  target_of(board, last) == page and leads_to(board, walk[..walk.size - 1], last.page)
}

spec fn waits_on(board: Board, walk: [Choice]) -> Int {
  last = walk.last() else return 0
  waits_on(board, walk[..walk.size - 1]) + waits_for(board, last)
}

// Each choice is one press for the row, and one for the button.
pub spec fn effort_of(board: Board, weights: Weights, walk: [Choice]) -> Int {
  thousandths(weights, waits_on(board, walk), 2 * walk.size)
}

// The walk that comes of following each page back to the one that it hangs from.
pub spec fn hanging_walk(routes: [Route?], page: Size, length: Int) -> [Choice] {
  decreases length

  if length <= 0 or page >= routes.size { return [] }
  choice = routes[page]?.last else return []
  hanging_walk(routes, choice.page, length - 1) + [choice]
}

pub spec fn is_walkable(
  board: Board,
  weights: Weights,
  routes: [Route?],
  page: Size,
  route: Route,
) -> Bool {
  walk = hanging_walk(routes, page, route.count.presses / 2)
  leads_to(board, walk, page) and is_exact(board, weights, walk, route)
}

pub spec fn is_exact(board: Board, weights: Weights, walk: [Choice], route: Route) -> Bool {
  route.count.waits == waits_on(board, walk)
    and route.count.presses == 2 * walk.size
    and route.effort.units == effort_of(board, weights, walk)
}

// If there's any way to a page, it has a route, and that way is no cheaper.
pub proof fn no_walk_is_cheaper(board: Board, weights: Weights, walk: [Choice], page: Size) {
  require leads_to(board, walk, page)
  claim if cheapest_routes(board, weights) returns found {
    costs_at_most(found, page, effort_of(board, weights, walk))
  }
}

// The pages that a page hangs from make a walk to it, with just its waits, presses and effort.
pub proof fn every_route_can_be_taken(board: Board, weights: Weights, page: Size) {
  require page < board.pages.size
  claim if cheapest_routes(board, weights) returns found {
    if found[page] is some(route) { is_walkable(board, weights, found, page, route) }
  }

  if cheapest_routes(board, weights) returns found {
    if found[page] is some(route) { real_routes_are_walks(board, weights, found, page, route) }
  }
}

pub proof fn real_routes_are_walks(
  board: Board,
  weights: Weights,
  routes: [Route?],
  page: Size,
  route: Route,
) {
  require are_real(board, weights, routes), page < routes.size, routes[page] == route
  decreases route.count.presses
  claim is_walkable(board, weights, routes, page, route)

  if route.last is some(choice) and routes[choice.page] is some(before) {
    real_routes_are_walks(board, weights, routes, choice.page, before)
  }
}

pub proof fn settled_routes_are_cheapest(
  board: Board,
  weights: Weights,
  routes: [Route?],
  walk: [Choice],
  page: Size,
) {
  require cannot_be_improved(board, weights, routes), leads_to(board, walk, page)
  claim costs_at_most(routes, page, effort_of(board, weights, walk))
}

pub proof fn trails_are_walks(
  board: Board,
  weights: Weights,
  routes: [Route?],
  page: Size,
  route: Route,
  trail: [Choice],
) {
  require are_real(board, weights, routes), page < routes.size, routes[page] == route
  require is_trail(routes, trail, route.last)
  decreases trail.size
  claim leads_to(board, trail, page) and is_exact(board, weights, trail, route)

  if route.last is some(choice) and routes[choice.page] is some(before) {
    trails_are_walks(board, weights, routes, choice.page, before, trail[..trail.size - 1])
  }
}
