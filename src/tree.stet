// The tree of cheapest routes, in which each page hangs from the page that opens it.
import ./board { home }
import ./routes { Route }

// A page's branch is the page and all that hangs from it. Nothing here recurses, since a board can
// be as deep as it likes.
pub type Tree {
  pub readonly children: List<List<Size>>,
  // The pages that can be reached. Each branch is one run of this list, with its own page first.
  pub readonly order: List<Size>,
  pub readonly branch_sizes: List<Size>,
  positions: List<Size>,
}

pub fn Tree.new(routes: [Route?]) -> Tree {
  var children = List<List<Size>>.filled(routes.size, [])
  for page, route in routes {
    if route?.last is some(choice) { children[choice.page].push(page) }
  }

  var order = List<Size>(), positions = List<Size>.filled(routes.size, 0)
  var waiting: List<Size> = [home]
  while waiting.pop() is some(page) {
    positions[page] = order.size
    order.push(page)
    waiting.append(children[page].reversed())
  }

  var branch_sizes = List<Size>.filled(routes.size, 0)
  for page in reverse order {
    branch_sizes[page] = 1 + children[page].sum(child => branch_sizes[child])
  }

  Tree { children, order, branch_sizes, positions }
}

// Whether the route to a reachable page passes through another, or ends on it.
pub fn Tree.passes(self, to: Size, through: Size) -> Bool {
  0 <= @positions[to] - @positions[through] < @branch_sizes[through]
}
