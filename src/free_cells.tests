import ./board_file
import ./spares { SpareButton }

// Fills the nearest cell until the page is full, and returns each one's row and column.
fn fill_page(edit free: FreeCells, page: Size) -> List<(Size, Size)> {
  var filled = List<(Size, Size)>()
  while free.nearest[page] is some(cell) {
    filled.push((cell.row, cell.column))
    free.fill(cell)
  }

  filled
}

test "the cells with no button come by waits and then by row, whether or not they're written" {
  file = board_file.parse("page: A\n| a | | -> B\n| | b\npage: B")
  var free = FreeCells(file.board, Grid { rows: 3, columns: 3 })
  expect fill_page(edit free, 0) == [(0, 1), (1, 0), (2, 0), (1, 2), (2, 1), (2, 2)]
  expect free.nearest[1] == Cell { page: 1, row: 0, column: 0 }
}

test "each cell of an empty page comes once, whatever the grid's shape" {
  grid = Grid { rows: each(1, 2, 7, 100), columns: each(1, 2, 7, 100) }
  var free = FreeCells(board_file.parse("page: A").board, grid), all = List<(Size, Size)>()
  for row in 0..grid.rows {
    for column in 0..grid.columns { all.push((row, column)) }
  }

  expect fill_page(edit free, 0) == all.sorted_by(((row, column)) => row + column)
}

test "a spare button's cell is free, but is never the nearest empty one" {
  file = board_file.parse("page: A\n| a | | b | c")
  cells = List.filled_by(5, column => Cell { page: 0, row: 0, column })
  replaceable = Replaceable.of_pairs([
    (cells[0], SpareButton { says: "a", opens: none }),
    (cells[3], SpareButton { says: "c", opens: none }),
  ])
  var free = FreeCells(file.board, Grid { rows: 1, columns: 5 }, replaceable)
  expect free.nearest[0] == cells[0] and free.nearest_empty[0] == cells[1]

  free.fill(cells[1])
  expect free.nearest[0] == cells[0] and free.nearest_empty[0] == cells[4]
  expect fill_page(edit free, 0) == [(0, 0), (0, 3), (0, 4)]
  expect free.nearest_empty[0] is none
}
