import ./grid { Cell, cell_count, columns, row_of }
import ./land { Grade, Land, Stake }
import ./polder { Polder }
import ./world { World }

pub fn at(column: Int, row: Int) -> Cell { row * columns + column }

// Level flats half a meter up, with upland from row 90 down, and plenty of clay.
pub fn flats(loads: Size = 100_000) -> Land {
  var made =
    Land(List.filled(cell_count, 50), List.filled_by(cell_count, cell => row_of(cell) >= 90))
  made.dig(loads)
  made
}

// The stakes for a dike round a rectangle.
pub fn ring(left: Int, top: Int, right: Int, bottom: Int, grade: Grade = :summer) -> List<Stake> {
  var cells = List<Cell>()
  for column in left..=right { cells.extend([at(column, top), at(column, bottom)]) }
  for row in top + 1..bottom { cells.extend([at(left, row), at(right, row)]) }
  cells.map(cell => Stake { cell, job: :build(grade) })
}

// The stakes for a rectangle of solid dike.
pub fn block(left: Int, top: Int, right: Int, bottom: Int) -> List<Stake> {
  var stakes = List<Stake>()
  for row in top..=bottom {
    for column in left..=right {
      stakes.push(Stake { cell: at(column, row), job: :build(:summer) })
    }
  }

  stakes
}

pub fn build(edit ground: Land, stakes: [Stake]) { expect ground.carry_out(stakes) == stakes.size }

pub fn standing_and_drowned(coast: World) -> List<Polder> {
  coast.register.polders + coast.register.drowned
}

pub fn names_of(polders: [Polder]) -> List<Text> { polders.map(polder => polder.deed.name()) }

pub fn names_and_years_of(polders: [Polder]) -> List<Text> {
  polders.map(polder => "{polder.deed.name()} {polder.deed.year}")
}
