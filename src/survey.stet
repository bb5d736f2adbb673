// All that's found out about a board, for the report and the map to show.
import ./board { Board, Preferences }
import ./routes { Route }

pub data Survey {
  board: Board,
  preferences: Preferences,
  routes: List<Route?>,  // One for each page.
}

pub fn Survey.new(take board: Board, take preferences: Preferences) -> Survey {
  page_routes = routes.cheapest_routes(board, preferences.weights)
  Survey { board, preferences, routes: page_routes }
}

pub fn Survey.name(self, page: Size) -> Str { @board.pages[page].name }

// The pages that she can get to, cheapest first.
pub fn Survey.reachable_pages(self) -> List<(Size, Route)> {
  var pages = List<(Size, Route)>()
  for page, found in @routes {
    if found is some(route) { pages.push((page, route)) }
  }

  pages.sorted_by(((_, route)) => route.effort)
}

pub fn Survey.unreachable_pages(self) -> List<Size> {
  var pages = List<Size>()
  for page, found in @routes {
    if found is none { pages.push(page) }
  }

  pages
}
