// Keeps track of the cells in which a new button could go.
import ./board { Board, Grid }

pub data Cell { page: Size, row: Size, column: Size }

pub fn Cell.position(self) -> Text { board.position(@row, @column) }

pub type FreeCells {
  pub readonly grid: Grid,
  pub readonly taken: Set<Cell>,
  // Each page's free cell with the fewest waits, and then the earliest row. Whatever the weights,
  // no other free cell on that page is cheaper, or wins a tie with it.
  pub readonly nearest: List<Cell?>,
}

pub fn FreeCells.new(board: Board, grid: Grid) -> FreeCells {
  var taken = Set<Cell>()
  for number, page in board.pages {
    for button in page.buttons {
      taken.add(Cell { page: number, row: button.row, column: button.column })
    }
  }

  nearest = List.filled_by(board.pages.size, page => nearest_free(grid, taken, page, min_waits: 0))
  FreeCells { grid, taken, nearest }
}

pub fn FreeCells.fill(edit self, cell: Cell) {
  before = @nearest[cell.page] else panic("only a free cell is filled")
  @taken.add(cell)
  @nearest[cell.page] = nearest_free(@grid, @taken, cell.page, before.row + before.column)
}

// The cells that take the same number of waits lie on a diagonal, so this tries one at a time.
fn nearest_free(grid: Grid, taken: Set<Cell>, page: Size, min_waits: Size) -> Cell? {
  for waits in min_waits..grid.rows + grid.columns - 1 {
    for row in max(0, waits - grid.columns + 1)..min(grid.rows, waits + 1) {
      cell = Cell { page, row, column: waits - row }
      if not taken.has(cell) { return cell }
    }
  }

  none
}
