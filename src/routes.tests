import ./board_file
import ./sample_boards { Sample, full_sample, place_of }

fn routes_of(text: Str) -> List<Route?> {
  file = board_file.parse(text)
  cheapest_routes(file.board, file.preferences.weights)
}

// Food is in the far corner of home, and also first on the first page.
const two_ways = """
  page: Home
  | -> Quick
  | a
  | b | c | d | -> Food
  page: Quick
  | -> Food
  page: Food
  """

test "the cheapest route wins, even when another opens fewer pages" {
  expect routes_of(two_ways)[2]
    == Route { count: Count { presses: 4 }, effort: 4, last: Choice { page: 1, button: 0 } }
}

test "when presses are hard, or the routes tie, the one with fewer presses wins" {
  food = routes_of("press: {each("2.5", "9")}\n{two_ways}")[2]
  expect food?.count == Count { waits: 5, presses: 2 }
}

test "an exact tie goes to the earlier button" {
  routes = routes_of("page: Home\n| a | -> B\n| -> B\npage: B")
  expect routes[1]?.last == Choice { page: 0, button: 1 }
}

test "a page that only opens itself has no route" {
  expect routes_of("page: Home\n| -> Home\npage: Lost\n| -> Lost | -> Home")[1] is none
}

test "agrees with trying every walk" (sample: Sample) { expect_cheapest(sample) }

test "agrees with trying every walk on full boards" {
  for seed in 0..500 { expect_cheapest(full_sample(seed)) }
}

fn expect_cheapest(sample: Sample) {
  board = board_file.parse(sample.file()).board
  routes = routes_of(sample.file())
  for page, found in routes {
    best = sample.best_walk_to(page)
    expect found.map(
      route => (route.effort.units, Int(route.count.waits), Int(route.count.presses))
    ) == best.map(walk => (sample.thousandths(walk), walk.waits, walk.presses))
    if found?.last is some(choice) { expect best?.last == place_of(board, choice) }

    // Making the route's choices ends on the page, after just that many waits.
    route = found else continue
    var open = 0, waits = 0
    for choice in route.choices(routes) {
      expect choice.page == open
      button = board.pages[open].buttons[choice.button]
      open = button.opens else panic("a route to a page only uses links")
      waits += button.row + button.column
    }

    expect open == page and waits == route.count.waits
  }
}
