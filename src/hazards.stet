// Finds the pages that she can't get home from, and the buttons that lead the long way round.
import graph { Graph }
import ./board { Board, home }
import ./effort { Effort, Weights }
import ./routes { Choice, Route }
import ./tree { Tree }

// Says for each page whether she can get to it, but can't get home from it.
pub fn traps(board: Board, routes: [Route?]) -> List<Bool> {
  links: List<List<Int>> = board.pages.map(page => {
    page.buttons.filter_map(button => button.opens.map(target => Int(target)))
  })

  leads_home = Graph.of_lists(links).reversed().reached([home])
  List.filled_by(routes.size, page => routes[page] is not none and not leads_home[page])
}

// A button that opens a page for more than the page's cheapest route, when she gets to the button
// as cheaply as she can.
pub data Detour {
  button: Choice,
  to: Size,
  route: Route,
  extra: Effort,
  extra_pages: Int,  // This is negative if the detour opens fewer pages than the cheapest route.
}

// Returns the detours that look like shortcuts first, since she's likeliest to take those, then the
// ones that look no longer, and then the rest. Each group starts with its costliest.
pub fn detours(board: Board, weights: Weights, routes: [Route?], tree: Tree) -> List<Detour> {
  var found = List<Detour>()
  for page, reached in routes {
    route_here = reached else continue
    for index, each in board.pages[page].buttons {
      to = each.opens else continue
      is_way_back = tree.passes(to: page, through: to)
      if is_way_back { continue }

      button = Choice { page, button: index }
      route = route_here.then(board, weights, button)
      cheapest = routes[to] else panic("a page that a reachable one opens is reachable")
      if route.effort > cheapest.effort {
        extra_pages = route.pages_opened() - cheapest.pages_opened()
        found.push(Detour { button, to, route, extra: route.effort - cheapest.effort, extra_pages })
      }
    }
  }

  found.sorted_by(detour => (detour.extra_pages.sign(), -detour.extra))
}

pub table Detour.looks(self) -> Str {
  Detour { extra_pages: ..0, .. } => "fewer pages"
  Detour { extra_pages: 0, .. }   => "as many pages"
  else                            => "more pages"
}
