// What it means to be a trap or a detour, and why searching backward from home finds just the pages
// that have a way back.
part of hazards

pub spec fn leads_home(board: Board, page: Int, way: [Choice]) -> Bool {
  first = way.first() else return page == home
  first.page == page and target_of(board, first) is some(to) and leads_home(board, to, way[1..])
}

pub spec data Way { choices: List<Choice> }

pub spec fn can_get_home(board: Board, page: Int) -> Bool {
  any way: Way { leads_home(board, page, way.choices) }
}

pub spec fn are_traps(board: Board, routes: [Route?], is_trap: [Bool]) -> Bool {
  is_trap.size == routes.size and every page in 0..routes.size {
    is_trap[page] == (routes[page] is not none and not can_get_home(board, page))
  }
}

// The button opens the page, for just that much more than the page's route.
pub spec fn is_long_way(board: Board, weights: Weights, routes: [Route?], detour: Detour) -> Bool {
  target_of(board, detour.button) == detour.to
    and ends_on(board, weights, routes, detour.button, detour.route)
    and detour.to < routes.size
    and routes[detour.to] is some(cheapest)
    and detour.extra.units == detour.route.effort.units - cheapest.effort.units
    and detour.extra > 0
}

// If the button opens a page for more than that page's route, it's listed, unless the tree says
// that it leads back the way she came.
pub spec fn is_listed_if_costly(
  board: Board,
  weights: Weights,
  routes: [Route?],
  tree: Tree,
  listed: [Detour],
  button: Choice,
) -> Bool {
  to = target_of(board, button) else return true
  if button.page >= routes.size or to >= routes.size { return true }
  before = routes[button.page] else return true
  cheapest = routes[to] else return true
  before.effort.units + price(board, weights, button) <= cheapest.effort.units
    or (tree.passes(to: button.page, through: to) returns _
      and tree.passes(to: button.page, through: to))
    or any detour in listed { detour.button == button }
}

spec fn has_link(board: Board, from: Int, to: Int) -> Bool {
  0 <= from < board.pages.size
    and any button in board.pages[from].buttons { button.opens is some(target) and target == to }
}

// Each page is home, or opens one that's earlier in the list.
spec fn is_search_order(board: Board, found: [u32]) -> Bool {
  every index in 0..found.size {
    found[index] == home
      or any earlier in 0..index { has_link(board, found[index], found[earlier]) }
  }
}

// Home is marked, and so is any page that opens a marked one.
spec fn is_closed(board: Board, is_marked: [Bool]) -> Bool {
  is_marked.size == board.pages.size and is_marked[home] and every from in 0..is_marked.size {
    every to in 0..is_marked.size {
      if has_link(board, from, to) and is_marked[to] { is_marked[from] }
    }
  }
}

pub proof fn a_link_extends_a_way_home(board: Board, from: Size, to: Size) {
  require has_link(board, from, to), can_get_home(board, to)
  claim can_get_home(board, from)

  if board.pages[from].buttons.find_where(each => each.opens == to) is some(button) {
    prove every way: Way {
      if leads_home(board, to, way.choices) { can_get_home(board, from) }
    } by {
      longer = Way { choices: [Choice { page: from, button }] + way.choices }
      prove leads_home(board, from, longer.choices)
    }
  }
}

proof fn what_is_found_gets_home(board: Board, found: [u32], index: Int) {
  require is_search_order(board, found), 0 <= index < found.size
  decreases index
  claim can_get_home(board, found[index])

  if found[index] == home {
    prove leads_home(board, home, Way { choices: [] }.choices)
  } else if found[..index].find_where(page => has_link(board, found[index], page))
      is some(earlier) {
    what_is_found_gets_home(board, found, earlier)
    a_link_extends_a_way_home(board, found[index], found[earlier])
  }
}

proof fn what_gets_home_is_marked(board: Board, is_marked: [Bool], page: Int, way: [Choice]) {
  require is_closed(board, is_marked), leads_home(board, page, way)
  decreases way.size
  claim 0 <= page < is_marked.size and is_marked[page]

  if way.first() is some(first) and target_of(board, first) is some(to) {
    what_gets_home_is_marked(board, is_marked, to, way[1..])
  }
}
