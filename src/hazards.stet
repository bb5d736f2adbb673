// Finds the pages that she can't get home from, and the buttons that lead the long way round.
part proofs/hazards

import graph { Graph }
import ./board { Board, home }
import ./effort { Effort, Weights }
import ./routes { Choice, Route, are_real, ends_on, price, target_of }
import ./tree { Tree }

// Says for each page whether she can get to it, but can't get home from it.
pub fn traps(board: Board, routes: [Route?]) -> List<Bool> {
  proved require routes.size == board.pages.size
  claim are_traps(board, routes, result)

  has_way_back = ways_back(board)
  List.filled_by(routes.size, page => routes[page] is not none and not has_way_back[page])
}

// Says for each page whether some buttons lead from it to home.
fn ways_back(board: Board) -> List<Bool> {
  claim result.size == board.pages.size
  claim every page in 0..result.size { result[page] == can_get_home(board, page) }

  // `from_edges` and `mark_reached` have the claims that the proof needs, and `reached` doesn't.
  links = backward_links(board)
  backward = Graph.from_edges(board.pages.size, links)
    else panic("a board has fewer than a billion pages and links")
  var is_marked = List.filled(board.pages.size, false)
  found = backward.mark_reached(edit is_marked, [home], (_, _) => true)

  // Every page that the search finds has a way home, and it misses none that has.
  prove every index in 0..found.size { can_get_home(board, found[index]) } by {
    what_is_found_gets_home(board, found, index)
  }

  prove every page in 0..is_marked.size {
    if can_get_home(board, page) { is_marked[page] }
  } by {
    prove every way: Way {
      if leads_home(board, page, way.choices) { is_marked[page] }
    } by {
      what_gets_home_is_marked(board, is_marked, page, way.choices)
    }
  }

  is_marked
}

// Returns a pair for each link: the page that it opens, and then the page that it's on.
fn backward_links(board: Board) -> List<(Int, Int)> {
  claim every link: (Int, Int) { result.has(link) == has_link(board, link.1, link.0) }

  var links = List<(Int, Int)>()
  for from, page in board.pages {
    links.append(page.buttons.filter_map(button => button.opens.map(to => (Int(to), Int(from)))))
  }

  links
}

// A button that opens a page for more than the page's cheapest route, when she gets to the button
// as cheaply as she can.
pub data Detour {
  button: Choice,
  to: Size,
  route: Route,
  extra: Effort,
  extra_pages: Int,  // This is negative if the detour opens fewer pages than the cheapest route.
}

// Returns the detours that look like shortcuts first, since she's likeliest to take those, then the
// ones that look no longer, and then the rest. Each group starts with its costliest.
pub fn detours(board: Board, weights: Weights, routes: [Route?], tree: Tree) -> List<Detour> {
  proved require are_real(board, weights, routes)
  claim every detour in result { is_long_way(board, weights, routes, detour) }
  claim every button: Choice {
    is_listed_if_costly(board, weights, routes, tree, result, button)
  }

  var found = List<Detour>()
  for page, reached in routes {
    invariant every detour in found { is_long_way(board, weights, routes, detour) }

    route_here = reached else continue
    for index, each in board.pages[page].buttons {
      invariant every done: Choice {
        if done.page < page or (done.page == page and done.button < index) {
          is_listed_if_costly(board, weights, routes, tree, found, done)
        }
      }

      to = each.opens else continue
      is_way_back = tree.passes(to: page, through: to)
      if is_way_back { continue }

      button = Choice { page, button: index }
      route = route_here.then(board, weights, button)
      cheapest = routes[to] else panic("a page that a reachable one opens is reachable")
      if route.effort > cheapest.effort {
        extra_pages = route.pages_opened() - cheapest.pages_opened()
        found.push(Detour { button, to, route, extra: route.effort - cheapest.effort, extra_pages })
      }
    }
  }

  found.sorted_by(detour => (detour.extra_pages.sign(), -detour.extra))
}
