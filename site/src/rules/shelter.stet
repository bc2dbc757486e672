// How sheltered the water is. It's calm where the waves have spent themselves and a shore is near.
import ./grid { Cell, Layer, cell_count, column_of, columns, row_of }
import ./land { Bed, Land }

// How far each cell is from the shore, which is 0 unless it lies open to the sea. It changes only
// when the dikes do.
pub type Shore { distances: Layer<Int> }

pub fn Shore.new(land: Land) -> Shore { Shore { distances: distances_from_shore(land) } }

// Each cell's shelter, from 0 to 100.
pub fn Shore.shelter(self, bed: Layer<Bed>) -> Layer<Int> {
  swell = @waves(bed)
  List.filled_by(cell_count, cell => max(250 - @distances[cell], 0) * (1000 - swell[cell]) / 2500)
}

// Waves roll in from the north at a strength of 1000, and spread sideways as they go. A barrier
// stops them, and then the wind builds them up again as far as the depth allows.
fn Shore.waves(self, bed: Layer<Bed>) -> Layer<Int> {
  var swell: Layer<Int> = List.filled(cell_count, 1000)
  for cell in columns..cell_count {
    [_, northwest, northeast, _] = grid.neighbors(cell - columns)
    arriving = (swell[northwest] + swell[cell - columns] + swell[northeast]) / 3
    most = (200 - bed[cell] * 2).clamp(200, 1000)
    swell[cell] = if @distances[cell] > 0 { arriving + (most - arriving) / 20 } else { 0 }
  }

  swell
}

// The distance to the nearest dike or upland, in tenths of a cell.
fn distances_from_shore(land: Land) -> Layer<Int> {
  var distances: Layer<Int> =
    List.filled_by(cell_count, cell => if land.is_open(cell) { 999 } else { 0 })
  for cell in 0..cell_count { shorten(edit distances, cell, -1) }
  for cell in reverse 0..cell_count { shorten(edit distances, cell, 1) }
  distances
}

// Tries the ways through the four cells that a sweep has just passed, which are on side `behind`.
fn shorten(edit distances: Layer<Int>, cell: Cell, behind: Int) {
  (column, row) = (column_of(cell), row_of(cell))
  straight =
    min(distance_at(distances, column + behind, row), distance_at(distances, column, row + behind))
  slanting = min(
    distance_at(distances, column - 1, row + behind),
    distance_at(distances, column + 1, row + behind),
  )
  distances[cell] = min(distances[cell], min(straight + 10, slanting + 14))
}

fn distance_at(distances: Layer<Int>, column: Int, row: Int) -> Int {
  if grid.cell_at(column, row) is some(cell) { distances[cell] } else { 999 }
}
