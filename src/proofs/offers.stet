// The terms that the claims about offers are written in. Efforts here are in thousandths.
part of offers

// She can reach the page, and it isn't one with no way back.
pub spec fn is_usable(survey: Survey, page: Size) -> Bool {
  page < survey.routes.size and survey.routes[page] is not none and not survey.is_trap[page]
}

// What a button in this cell of a usable page would cost.
pub spec fn cost_at(survey: Survey, cell: Cell) -> Int {
  if cell.page >= survey.routes.size { return 0 }
  to_page = survey.routes[cell.page] else return 0
  to_page.effort.units + routes.thousandths(survey.preferences.weights, cell.row + cell.column, 2)
}

// The offer is for a cell in the grid of a usable page, names any spare button that's there, and
// has the exact counts and effort.
pub spec fn is_sound(survey: Survey, grid: Grid, replaceable: Replaceable, offer: Offer) -> Bool {
  Offer { cell, route, replaces } = offer
  is_in_grid(grid, cell)
    and is_usable(survey, cell.page)
    and survey.routes[cell.page] is some(to_page)
    and replaces == replaceable.get(cell)
    and route.last?.page == cell.page
    and route.count.waits == to_page.count.waits + cell.row + cell.column
    and route.count.presses == to_page.count.presses + 2
    and route.effort.units == cost_at(survey, cell)
}

pub spec fn is_available(survey: Survey, free: FreeCells, cell: Cell) -> Bool {
  is_usable(survey, cell.page) and is_free(free.grid, free.taken, cell)
}

// What's found is a free cell on one of the pages, and no such cell is cheaper.
pub spec fn is_cheapest(survey: Survey, free: FreeCells, pages: [Size], found: Offer?) -> Bool {
  (if found is some(offer) {
    is_sound(survey, free.grid, free.replaceable, offer)
      and pages.has(offer.cell.page)
      and not free.taken.has(offer.cell)
  } else {
    true
  })
    and every cell: Cell {
      if pages.has(cell.page) and is_available(survey, free, cell) {
        found is some(offer) and offer.route.effort.units <= cost_at(survey, cell)
      }
    }
}

spec fn Offers.items(self) -> [Offer] { @heap.items() }

// An offer on the cell's page is no costlier than the cell.
spec fn Offers.covers(self, survey: Survey, cell: Cell) -> Bool {
  any offer in @items() {
    offer.cell.page == cell.page and offer.route.effort.units <= cost_at(survey, cell)
  }
}

// The offers are from these pages, and cover all their free cells. Filling a cell keeps this true.
pub spec fn Offers.are_for(self, survey: Survey, free: FreeCells, pages: [Size]) -> Bool {
  (every offer in @items() {
    pages.has(offer.cell.page) and is_sound(survey, free.grid, free.replaceable, offer)
  })
    and every cell: Cell {
      if pages.has(cell.page) and is_available(survey, free, cell) { @covers(survey, cell) }
    }
}
