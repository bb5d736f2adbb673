// Finds the cheapest route from home to every page.
import ./board { Board, home }
import ./effort { Count, Effort, Weights }

// One choice on a route: a page, and a position in its list of buttons.
pub data Choice { page: Size, button: Size }

// The rest of a route is the route to the page of its last choice. Home's has no choices.
pub data Route { count: Count, effort: Effort, last: Choice? }

// Returns this route, followed by a choice on the page that it leads to.
pub fn Route.then(self, board: Board, weights: Weights, choice: Choice) -> Route {
  count = @count.plus(board.pages[choice.page].buttons[choice.button].count())
  Route { count, effort: weights.effort(count), last: choice }
}

pub fn Route.pages_opened(self) -> Int { @count.presses / board.presses_per_choice }

pub fn Route.summary(self) -> Text { "effort {effort.show(@effort)} ({@count.summary()})" }

// A tie in effort goes to fewer presses, then to fewer waits, and then to the button that's earlier
// in the file.
pub fn Route.is_better_than(self, other: Route) -> Bool {
  if @effort != other.effort { @effort < other.effort } else { @tie_key() < other.tie_key() }
}

fn Route.tie_key(self) -> (Size, Size, Size, Size) {
  last = @last else Choice { page: home, button: 0 }
  (@count.presses, @count.waits, last.page, last.button)
}

type Candidate { page: Size, route: Route }

fn comes_first(a: Candidate, b: Candidate) -> Bool { a.route.is_better_than(b.route) }

// Returns each page's cheapest route, or none if it has no route. This is Dijkstra's algorithm.
pub fn cheapest_routes(board: Board, weights: Weights) -> List<Route?> {
  var routes = List<Route?>.filled(board.pages.size, none)
  var candidates = Heap<Candidate>()
  start = Route { count: Count {}, effort: 0, last: none }
  candidates.push(Candidate { page: home, route: start }, comes_first)

  while candidates.pop(comes_first) is some(Candidate { page, route }) {
    if routes[page] is not none { continue }
    routes[page] = route
    for index, button in board.pages[page].buttons {
      target = button.opens else continue
      onward = route.then(board, weights, Choice { page, button: index })
      candidates.push(Candidate { page: target, route: onward }, comes_first)
    }
  }

  routes
}

// Returns all of a route's choices, starting with the one on home.
pub fn Route.choices(self, routes: [Route?]) -> List<Choice> {
  var choices = List<Choice>(), next = @last
  while next is some(choice) {
    choices.push(choice)
    next = (routes[choice.page] else panic("a route only passes pages that have one")).last
  }

  choices.reversed()
}
