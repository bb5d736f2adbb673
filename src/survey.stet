// All that's found out about a board, for the report and the map to show.
import ./board { Board, Preferences }
import ./effort { Effort }
import ./hazards { Detour }
import ./phrases { Favorite, Phrases }
import ./routes { Choice, Route }
import ./tree { Tree }

pub type Survey {
  pub readonly board: Board,
  pub readonly preferences: Preferences,
  pub readonly routes: List<Route?>,  // One for each page.
  pub readonly tree: Tree,
  pub readonly is_trap: List<Bool>,  // Whether each page has no way back.
  pub readonly detours: List<Detour>,
  pub readonly phrases: Phrases,
  // This is none only if she set no limit and can't say anything.
  pub readonly buried_above: Effort?,
  pub readonly favorites: List<Favorite>,
}
  claim routes.are_real(@board, @preferences.weights, @routes)
  claim routes.cannot_be_improved(@board, @preferences.weights, @routes)
  claim hazards.are_traps(@board, @routes, @is_trap)
  claim every detour in @detours {
    hazards.is_long_way(@board, @preferences.weights, @routes, detour)
  }
  claim every button: Choice {
    hazards.is_listed_if_costly(@board, @preferences.weights, @routes, @tree, @detours, button)
  }
  claim phrases.are_cheapest(@board, @preferences.weights, @routes, @phrases)
  claim phrases.are_listed(@preferences.favorites, @favorites)
  claim phrases.are_distinct(@favorites)
  claim every favorite in @favorites { phrases.is_rated(@phrases, @buried_above, favorite) }
  claim @preferences.buried_above is none or @buried_above == @preferences.buried_above

pub fn Survey.new(take board: Board, take preferences: Preferences) -> Survey {
  claim result.board == old board and result.preferences == old preferences

  page_routes = routes.cheapest_routes(board, preferences.weights)
  tree = Tree(page_routes)
  all_phrases = phrases.cheapest_phrases(board, preferences.weights, page_routes)
  buried_above = preferences.buried_above else phrases.middle_effort(all_phrases)
  Survey {
    is_trap: hazards.traps(board, page_routes),
    detours: hazards.detours(board, preferences.weights, page_routes, tree),
    routes: page_routes,
    tree,
    favorites: phrases.rate_favorites(preferences.favorites, all_phrases, buried_above),
    phrases: all_phrases,
    buried_above,
    board,
    preferences,
  }
}

pub fn Survey.name(self, page: Size) -> Str { @board.pages[page].name }

spec fn Survey.is_route_to(self, page: Size, route: Route) -> Bool {
  page < @routes.size and @routes[page] == route
}

// The pages that she can get to, cheapest first.
pub fn Survey.reachable_pages(self) -> List<(Size, Route)> {
  claim every entry: (Size, Route) { result.has(entry) == @is_route_to(entry.0, entry.1) }

  var pages = List<(Size, Route)>()
  for page, found in @routes {
    if found is some(route) { pages.push((page, route)) }
  }

  pages.sorted_by(((_, route)) => route.effort)
}

pub fn Survey.traps(self) -> List<(Size, Route)> {
  claim every entry: (Size, Route) {
    result.has(entry)
      == (@is_route_to(entry.0, entry.1) and not hazards.can_get_home(@board, entry.0))
  }

  @reachable_pages().filter(((page, _)) => @is_trap[page])
}

pub fn Survey.unreachable_pages(self) -> List<Size> {
  claim every page: Size {
    result.has(page) == (page < @routes.size and @routes[page] is none)
  }

  var pages = List<Size>()
  for page, found in @routes {
    if found is none { pages.push(page) }
  }

  pages
}
