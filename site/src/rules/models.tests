// Plain models of enclosures and floods, which share nothing with the code that finds them. The
// model of drainage is in drainage.tests.
import ./clay
import ./drainage { check_drainage }
import ./grid { Cell, cell_count }
import ./land { Land }
import ./world { World }

pub fn sides_of(cell: Cell) -> List<Cell> {
  (column, row) = (grid.column_of(cell), grid.row_of(cell))
  [(1, 0), (-1, 0), (0, 1), (0, -1)].filter_map(
    ((east, south)) => grid.cell_at(column + east, row + south)
  )
}

// All that can be walked to from a cell without climbing a barrier.
fn room_round(land: Land, first: Cell, edit seen: Set<Cell>) -> List<Cell> {
  var room = List<Cell>(), ahead: List<Cell> = [first]
  while ahead.pop() is some(cell) {
    if land.is_barrier(cell) or not seen.add(cell) { continue }
    room.push(cell)
    ahead.extend(sides_of(cell))
  }

  room
}

// What the register should list, going by nothing but where the dikes and the high ground are.
pub fn farmable_rooms(land: Land) -> List<List<Cell>> {
  var rooms = List<List<Cell>>(), seen = Set<Cell>()
  for cell in 0..cell_count {
    room = room_round(land, cell, edit seen)
    if room.size < 12 or room.any(grid.is_on_edge) { continue }
    if room.flat_map(sides_of).any(side => land.has_dike(side)) { rooms.push(room.sorted()) }
  }

  rooms
}

// Checks the clay, the floods and the drainage by plain means.
pub fn check_the_rules(world: World) {
  (land, works, polders) = (world.land, world.land.works, world.register.polders)
  expect works.stock >= 0 and works.dug == works.rises.sum(clay.loads_in) + works.stock
  expect polders.map(polder => polder.cells.sorted()).sorted() == farmable_rooms(land)
  expect Set.of(polders.map(polder => polder.deed.name())).size == polders.size
  check_drainage(land, polders)

  tide = world.weather.storm.height
  var wet = Set<Cell>(), ahead = List.filled_by(cell_count, cell => cell).filter(grid.is_on_edge)
  while ahead.pop() is some(cell) {
    if not land.is_upland[cell] and land.crest(cell) <= tide and wet.add(cell) {
      ahead.extend(sides_of(cell))
    }
  }

  for cell in 0..cell_count { expect land.is_flooded(cell, tide) == wet.has(cell) }
}
