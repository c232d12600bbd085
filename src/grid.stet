// The cross section under the wood, as a grid of cells. Row 0 is just below the surface.

pub const columns = 40
pub const rows = 11
pub const cell_count = columns * rows

pub type Column = Int where 0 <= it < columns
pub type Row = Int where 0 <= it < rows

// Cells are numbered row by row, so a cell is also a position in a list of them all.
pub type Cell = Int where 0 <= it < cell_count

pub const all: List<Cell> = List.filled_by(cell_count, cell => Cell(cell))

pub fn at(column: Column, row: Row) -> Cell { row * columns + column }
pub fn column(cell: Cell) -> Column { cell % columns }
pub fn row(cell: Cell) -> Row { cell / columns }

// Returns none if that's outside the grid.
pub fn shifted(cell: Cell, right: Int, down: Int) -> Cell? {
  at(try Column.of(column(cell) + right), try Row.of(row(cell) + down))
}

pub fn distance(a: Cell, b: Cell) -> Int { (column(a) - column(b)).abs() + (row(a) - row(b)).abs() }

// Whether two cells share a side.
pub spec fn touches(a: Int, b: Int) -> Bool {
  (a / columns == b / columns and (a - b).abs() == 1) or (a - b).abs() == columns
}

pub fn neighbors(cell: Cell) -> List<Cell> {
  claim every other in result { touches(cell, other) }
  claim every other in 0..cell_count {
    if touches(cell, other) { result.has(other) }
  }

  var found = List<Cell>()
  if column(cell) > 0 { found.push(cell - 1) }
  if column(cell) < columns - 1 { found.push(cell + 1) }
  if row(cell) > 0 { found.push(cell - columns) }
  if row(cell) < rows - 1 { found.push(cell + columns) }
  found
}

expect neighbors(at(39, 0)) == [at(38, 0), at(39, 1)]
expect shifted(at(39, 0), 1, 0) is none and shifted(at(3, 4), -1, 2) == at(2, 6)
