fn years(marks: [(Cell, u8, Bool)]) -> Layer<Int?> {
  var layer: Layer<Int?> = List.filled(cell_count, none)
  for (first, length, is_late) in marks {
    for cell in first..min(first + length, cell_count) {
      layer[cell] = if is_late { 1601 } else { 1600 }
    }
  }

  layer
}

test "the runs between two layers turn one into the other" (
  old_marks: List<(Cell, u8, Bool)>,
  new_marks: List<(Cell, u8, Bool)>,
) {
  var layer: Layer<Int?> = years(old_marks)
  apply(edit layer, between(layer, years(new_marks)))
  expect layer == years(new_marks)
}

test "cells on end that change alike, or don't change, take one run" {
  expect between(years([(0, 3, false)]), years([(2, 1, false), (3, 200, true)])) == [
    Run { length: 2, value: some(none) },
    Run { length: 1, value: none },
    Run { length: 200, value: some(some(1601)) },
    Run { length: cell_count - 203, value: none },
  ]
}

test "an area has just the cells that it was made of" (cells: List<Cell>) {
  expect Area(cells).layer() == List.filled_by(cell_count, cell => cells.has(cell))
}
