// The terms that the claims about free cells are written in.
part of free_cells

pub spec fn is_in_grid(grid: Grid, cell: Cell) -> Bool {
  cell.row < grid.rows and cell.column < grid.columns
}

pub spec fn has_button(board: Board, cell: Cell) -> Bool {
  cell.page < board.pages.size and any button in board.pages[cell.page].buttons {
    button.row == cell.row and button.column == cell.column
  }
}

// The cell has a button that's on an earlier page, or earlier in this page's list.
spec fn has_button_before(board: Board, cell: Cell, page: Int, index: Int) -> Bool {
  if cell.page != page { return cell.page < page and has_button(board, cell) }
  buttons = board.pages.get(page)?.buttons else return false
  any at in 0..min(index, buttons.size) {
    buttons[at].row == cell.row and buttons[at].column == cell.column
  }
}

pub spec fn is_free(grid: Grid, taken: Set<Cell>, cell: Cell) -> Bool {
  is_in_grid(grid, cell) and not taken.has(cell)
}

spec fn is_free_on(grid: Grid, taken: Set<Cell>, page: Int, found: Cell?) -> Bool {
  if found is some(cell) { cell.page == page and is_free(grid, taken, cell) } else { true }
}

// What's found is free and on the page, and no such cell takes fewer waits.
spec fn is_nearest(grid: Grid, taken: Set<Cell>, page: Int, found: Cell?) -> Bool {
  is_free_on(grid, taken, page, found) and every other: Cell {
    if other.page == page and is_free(grid, taken, other) {
      found is some(cell) and cell.row + cell.column <= other.row + other.column
    }
  }
}

// No free cell on the page takes fewer waits than this, or as many on an earlier row.
spec fn is_full_before(grid: Grid, taken: Set<Cell>, page: Int, waits: Int, row: Int) -> Bool {
  every cell: Cell {
    if cell.page == page and is_free(grid, taken, cell) {
      cell.row + cell.column > waits or (cell.row + cell.column == waits and cell.row >= row)
    }
  }
}
