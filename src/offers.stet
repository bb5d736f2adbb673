// Finds the cheapest free cell on some pages.
part proofs/offers

import ./board { Button, Grid }
import ./free_cells { Cell, FreeCells, is_free, is_in_grid }
import ./routes { Choice, Route }
import ./spares { Replaceable, SpareButton }
import ./survey { Survey }

// A free cell, and the route to a new button there. That button isn't on the board, so the route's
// last choice is just past the end of the page's buttons. `replaces` is none for an empty cell.
pub data Offer { cell: Cell, route: Route, replaces: SpareButton? }

// Of two cells with the same effort, an empty one comes first.
fn comes_first(a: Offer, b: Offer) -> Bool {
  if a.route.effort == b.route.effort and (a.replaces is none) != (b.replaces is none) {
    a.replaces is none
  } else {
    a.route.is_better_than(b.route)
  }
}

// One offer from each page that has room. An offer whose cell has been filled is only replaced when
// it comes to the top, which is soon enough, since the page's next cell is no cheaper.
pub type Offers { pub readonly pages: List<Size>, heap: Heap<Offer> }
  claim is_heap(@heap.items(), comes_first)

// Leaves out the pages that she can't reach, and those with no way back.
pub fn Offers.new(survey: Survey, free: FreeCells, pages: [Size]) -> Offers {
  claim result.pages == pages and result.are_for(survey, free, pages)

  var offers = Offers { pages, heap: Heap() }
  for page in pages { offers.add_nearest(survey, free, page) }

  offers
}

fn Offers.add_nearest(edit self, survey: Survey, free: FreeCells, page: Size) {
  claim @pages == old @pages
  claim every each in (old self).items() { @items().has(each) }
  claim every each in @items() {
    (old self).items().has(each)
      or (each.cell.page == page and is_sound(survey, free.grid, free.replaceable, each))
  }

  claim every cell: Cell {
    if cell.page == page and is_available(survey, free, cell) { @covers(survey, cell) }
  }

  if nearest_offer(survey, free, page) is some(offer) { @heap.push(offer, comes_first) }
}

fn nearest_offer(survey: Survey, free: FreeCells, page: Size) -> Offer? {
  claim is_cheapest(survey, free, [page], result)

  to_page = try survey.routes[page]
  if survey.is_trap[page] { return none }
  nearest = offer_at(survey, free, to_page, try free.nearest[page])
  empty = offer_at(survey, free, to_page, free.nearest_empty[page] else return nearest)
  if comes_first(empty, nearest) { empty } else { nearest }
}

fn offer_at(survey: Survey, free: FreeCells, to_page: Route, cell: Cell) -> Offer {
  count = to_page.count.plus(Button { row: cell.row, column: cell.column }.count())
  last = Choice { page: cell.page, button: survey.board.pages[cell.page].buttons.size }
  route = Route { count, effort: survey.preferences.weights.effort(count), last }
  Offer { cell, route, replaces: free.replaceable.get(cell) }
}

pub fn Offers.cheapest(edit self, survey: Survey, free: FreeCells) -> Offer? {
  proved require @are_for(survey, free, @pages)
  claim @pages == old @pages and @are_for(survey, free, @pages)
  claim is_cheapest(survey, free, @pages, result)

  loop {
    invariant @pages == old @pages and @are_for(survey, free, @pages)

    best = try @heap.peek()
    if not free.taken.has(best.cell) { return best }
    page = best.cell.page
    @heap.pop(comes_first)
    @add_nearest(survey, free, page)
  }
}
