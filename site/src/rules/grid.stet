// The map is a grid of square cells, each of one acre. They're numbered in rows from the northwest.
import shading { Vec2, vec2 }

pub const columns = 192
pub const rows = 108
pub const cell_count = columns * rows

pub type Cell = Int where 0 <= it < cell_count

// One value for each cell of the map.
pub type Layer<T> = List<T> where it.size == cell_count

pub fn column_of(cell: Cell) -> Int { cell % columns }

pub fn row_of(cell: Cell) -> Int { cell / columns }

pub fn cell_at(column: Int, row: Int) -> Cell? {
  if 0 <= column < columns and 0 <= row < rows { row * columns + column } else { none }
}

// The open sea lies beyond every edge of the map.
pub fn is_on_edge(cell: Cell) -> Bool {
  (column, row) = (column_of(cell), row_of(cell))
  column == 0 or column == columns - 1 or row == 0 or row == rows - 1
}

// Water passes between cells that share a side, and never through a corner.
pub fn share_a_side(a: Cell, b: Cell) -> Bool {
  (column_of(a) - column_of(b)).abs() + (row_of(a) - row_of(b)).abs() == 1
}

// Whether `middle` is on a row or a column that runs from `first` to `last`. It may be either end.
pub spec fn is_between(first: Cell, middle: Cell, last: Cell) -> Bool {
  (column_of(first) == column_of(middle) == column_of(last)
      or row_of(first) == row_of(middle) == row_of(last))
    and (first <= middle <= last or last <= middle <= first)
}

// The cells to the north, west, east and south. Past an edge, a cell stands in for its own
// neighbor.
pub fn neighbors(cell: Cell) -> [Cell; 4] {
  claim every other in result { other == cell or share_a_side(cell, other) }
  claim every other: Cell {
    if share_a_side(cell, other) { result.has(other) }
  }

  column = column_of(cell)
  [
    if cell >= columns { cell - columns } else { cell },
    if column > 0 { cell - 1 } else { cell },
    if column < columns - 1 { cell + 1 } else { cell },
    if cell < cell_count - columns { cell + columns } else { cell },
  ]
}

expect neighbors(200) == [8, 199, 201, 392]
expect neighbors(191) == [191, 190, 191, 383]
expect cell_at(192, 0) is none

// The claims about tides and enclosures take these two on trust, just as the code does.
test "a cell has four sides, and is on the edge if some have no cell beyond them" {
  for cell in 0..cell_count { expect is_on_edge(cell) == neighbors(cell).has(cell) }
  all = List.filled_by(cell_count, cell => cell)
  expect all.count(cell => is_on_edge(cell)) == 2 * 192 + 2 * 106
  expect all.filter(cell => share_a_side(192, cell)) == [0, 193, 384]
  expect all.filter(cell => share_a_side(200, cell)) == [8, 199, 201, 392]
}

// ## Pieces of ground

// Whether the cells are all in one piece. They're listed so that each shares a side with an earlier
// one, as the cells of any such piece can be.
pub spec fn is_connected(cells: [Cell]) -> Bool {
  every k in 1..cells.size {
    any earlier in 0..k { share_a_side(cells[earlier], cells[k]) }
  }
}

// Whatever starts in a piece of ground, and spreads across every side, comes to fill it.
pub proof fn spreads_through(cells: [Cell], reached: [Cell], start: Cell) {
  require is_connected(cells) and cells.has(start) and reached.has(start)
  require every a in cells {
    every b in cells {
      if reached.has(a) and share_a_side(a, b) { reached.has(b) }
    }
  }

  claim every cell in cells { reached.has(cell) }

  prove every k in 0..cells.size { reached.has(cells[k]) == reached.has(cells[0]) }
}

// ## Places
// A place is measured in cells from the map's northwest corner.

pub const map_size: Vec2 = vec2(columns, rows)

pub fn center_of(cell: Cell) -> Vec2 { vec2(F32(column_of(cell)) + 0.5, F32(row_of(cell)) + 0.5) }

// The cell that a place is in, or the nearest if it's off the map.
pub fn cell_under(place: Vec2) -> Cell {
  place.y.floor().to_int_clamped(0, rows - 1) * columns
    + place.x.floor().to_int_clamped(0, columns - 1)
}

// The cells whose centers are within `radius` of a place.
pub fn cells_near(place: Vec2, radius: F32) -> List<Cell> {
  (first, last) = (cell_under(place - radius), cell_under(place + radius))
  var found = List<Cell>()
  for row in row_of(first)..=row_of(last) {
    for column in column_of(first)..=column_of(last) {
      cell = row * columns + column
      if (center_of(cell) - place).length() <= radius { found.push(cell) }
    }
  }

  found
}

// A cell, and the eight that touch it at a side or a corner.
pub fn around(cell: Cell) -> List<Cell> { cells_near(center_of(cell), 1.5) }

expect cell_under(center_of(777)) == 777 and cell_under(vec2(-5, 900)) == cell_count - columns
expect cells_near(center_of(0), 1.5) == [0, 1, 192, 193]
