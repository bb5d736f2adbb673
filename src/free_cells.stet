// Keeps track of the cells in which a new button could go.
part proofs/free_cells

import ./board { Board, Grid }
import ./spares { Replaceable }

pub data Cell { page: Size, row: Size, column: Size }

pub type FreeCells {
  pub readonly grid: Grid,
  // The cell of each of these is free until it's taken.
  pub readonly replaceable: Replaceable,
  pub readonly taken: Set<Cell>,
  // Each page's free cell with the fewest waits, and then the earliest row. Whatever the weights,
  // no other free cell on that page is cheaper.
  pub readonly nearest: List<Cell?>,
  // The same among its empty cells. No other can win a tie with the nearest.
  pub readonly nearest_empty: List<Cell?>,
}
  claim every page in 0..@nearest.size { is_nearest(@grid, @taken, page, @nearest[page]) }
  claim every page in 0..@nearest_empty.size {
    is_free_on(@grid, @taken, page, @nearest_empty[page])
  }

pub fn FreeCells.new(board: Board, grid: Grid, replaceable: Replaceable = Map()) -> FreeCells {
  claim result.grid == grid and result.nearest.size == board.pages.size
  claim identical(result.replaceable, replaceable)
  claim every cell: Cell {
    result.taken.has(cell) == (has_button(board, cell) and not replaceable.has(cell))
  }

  var taken = Set<Cell>()
  for number, page in board.pages {
    for index, button in page.buttons {
      invariant every cell: Cell {
        taken.has(cell)
          == (has_button_before(board, cell, number, index) and not replaceable.has(cell))
      }

      cell = Cell { page: number, row: button.row, column: button.column }
      if not replaceable.has(cell) { taken.add(cell) }
    }
  }

  nearest = List.filled_by(board.pages.size, page => nearest_free(grid, taken, page, min_waits: 0))
  nearest_empty = List.filled_by(board.pages.size, page => {
    nearest_free(grid, taken, page, min_waits: 0, replaceable)
  })

  FreeCells { grid, replaceable, taken, nearest, nearest_empty }
}

pub fn FreeCells.fill(edit self, cell: Cell) {
  claim @grid == old @grid and @nearest.size == old @nearest.size
  claim identical(@replaceable, old @replaceable)
  claim every other: Cell {
    @taken.has(other) == (other == cell or (old @taken).has(other))
  }

  before = @nearest[cell.page] else panic("only a free cell is filled")
  @taken.add(cell)
  @nearest[cell.page] = nearest_free(@grid, @taken, cell.page, before.row + before.column)
  if @nearest_empty[cell.page] == cell {
    @nearest_empty[cell.page] =
      nearest_free(@grid, @taken, cell.page, cell.row + cell.column, @replaceable)
  }
}

// The cells that take the same number of waits lie on a diagonal, so this tries one at a time.
// Given the replaceable buttons, it skips their cells too, and so finds the nearest empty one.
fn nearest_free(
  grid: Grid,
  taken: Set<Cell>,
  page: Size,
  min_waits: Size,
  replaceable: Replaceable = Map(),
) -> Cell? {
  claim is_free_on(grid, taken, page, result)
  spec misses_none = replaceable.is_empty() and is_full_before(grid, taken, page, min_waits, 0)
  claim if misses_none { is_nearest(grid, taken, page, result) }

  for waits in min_waits..grid.rows + grid.columns - 1 {
    for row in max(0, waits - grid.columns + 1)..min(grid.rows, waits + 1) {
      invariant if misses_none { is_full_before(grid, taken, page, waits, row) }

      cell = Cell { page, row, column: waits - row }
      if not taken.has(cell) and not replaceable.has(cell) { return cell }
    }
  }

  none
}
