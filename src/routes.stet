// Finds the cheapest route from home to every page.
part proofs/routes

import ./board { Board, home }
import ./effort { Count, Effort, Weights }

// One choice on a route: a page, and a position in its list of buttons.
pub data Choice { page: Size, button: Size }

// The rest of a route is the route to the page of its last choice. Home's has no choices.
pub data Route { count: Count, effort: Effort, last: Choice? }

// Returns this route, followed by a choice on the page that it leads to.
pub fn Route.then(self, board: Board, weights: Weights, choice: Choice) -> Route {
  count = @count.plus(board.pages[choice.page].buttons[choice.button].count())
  Route { count, effort: weights.effort(count), last: choice }
}

pub fn Route.pages_opened(self) -> Int { @count.presses / board.presses_per_choice }

// A tie in effort goes to fewer presses, then to fewer waits, and then to the button that's earlier
// in the file.
pub fn Route.is_better_than(self, other: Route) -> Bool {
  if @effort != other.effort { @effort < other.effort } else { @tie_key() < other.tie_key() }
}

fn Route.tie_key(self) -> (Size, Size, Size, Size) {
  last = @last else Choice { page: home, button: 0 }
  (@count.presses, @count.waits, last.page, last.button)
}

type Candidate { page: Size, route: Route }

fn comes_first(a: Candidate, b: Candidate) -> Bool { a.route.is_better_than(b.route) }

// The routes that have been found but not yet tried.
type Frontier { heap: Heap<Candidate> }
  claim is_heap(@heap.items(), comes_first)

spec fn Frontier.items(self) -> [Candidate] { @heap.items() }

fn Frontier.add(edit self, candidate: Candidate) {
  claim every each in @items() { each == candidate or (old self).items().has(each) }
  claim every each in (old self).items() { @items().has(each) }
  claim @items().has(candidate)

  @heap.push(candidate, comes_first)
}

fn Frontier.take_best(edit self) -> Candidate? {
  claim if result is none { (old self).items().size == 0 }
  claim every each in @items() { (old self).items().has(each) }
  claim every each in (old self).items() { result == each or @items().has(each) }
  claim if result is some(best) { (old self).items().has(best) }
  claim if result is some(best) {
    every each in @items() { best.route.effort <= each.route.effort }
  }

  @heap.pop(comes_first)
}

// Returns each page's cheapest route, or none if it has no route. This is Dijkstra's algorithm.
// walks.stet shows what the two claims mean for every way through the board.
pub fn cheapest_routes(board: Board, weights: Weights) -> List<Route?> {
  claim are_real(board, weights, result)
  claim cannot_be_improved(board, weights, result)

  var routes = List<Route?>.filled(board.pages.size, none)
  var frontier = Frontier { heap: Heap() }
  frontier.add(Candidate { page: home, route: Route { count: Count {}, effort: 0, last: none } })
  spec var level = 0  // The effort of the page that was settled last.

  loop {
    // Every route, settled or waiting, is one that she can take.
    invariant are_real(board, weights, routes)
    invariant every each in frontier.items() {
      is_real(board, weights, routes, each.page, each.route)
    }

    invariant every each in frontier.items() { level <= each.route.effort.units }
    invariant every page in 0..routes.size {
      if routes[page] is some(route) { route.effort.units <= level }
    }

    invariant is_offered(routes, frontier.items(), home, 0)

    // No link from a settled page is forgotten: it, or something as cheap, is settled or waiting.
    invariant every choice: Choice {
      is_followed(board, weights, routes, frontier.items(), choice)
    }

    spec (routes_before, waiting_before) = (routes, frontier.items())
    Candidate { page, route } = frontier.take_best() else return routes
    if routes[page] is none {
      routes[page] = route
      spec level = route.effort.units
      frontier.add_links(board, weights, page, route)
    }

    prove every choice: Choice {
      is_followed(board, weights, routes, frontier.items(), choice)
    } by {
      prove is_followed(board, weights, routes_before, waiting_before, choice)
      if target_of(board, choice) is some(to) and routes[choice.page] is some(before) {
        spec limit = before.effort.units + price(board, weights, choice)
        if routes_before[choice.page] is none {
          prove is_waiting(frontier.items(), to, limit)
        } else {
          prove is_offered(routes_before, waiting_before, to, limit)
          prove is_offered(routes, frontier.items(), to, limit)
        }
      }
    }
  }
}

// Adds a route through each of a page's links.
fn Frontier.add_links(edit self, board: Board, weights: Weights, page: Size, route: Route) {
  proved require page < board.pages.size and is_weighed(weights, route)
  claim only_adds_links(board, weights, page, route, (old self).items(), @items())
  claim has_links(board, weights, page, route, @items(), board.pages[page].buttons.size)

  for index, button in board.pages[page].buttons {
    invariant has_links(board, weights, page, route, @items(), index)

    target = button.opens else continue
    onward = route.then(board, weights, Choice { page, button: index })
    @add(Candidate { page: target, route: onward })
  }
}

// Returns all of a route's choices, starting with the one on home.
pub fn Route.choices(self, routes: [Route?]) -> List<Choice> {
  claim is_trail(routes, result, @last)

  var choices = List<Choice>(), next = @last
  while next is some(choice) {
    invariant (choices.first() else next) == @last
    invariant every index in 0..choices.size {
      hangs_from(routes, choices[index].page, choices.get(index + 1) else next)
    }

    choices.push(choice)
    next = (routes[choice.page] else panic("a route only passes pages that have one")).last
  }

  choices.reversed()
}
