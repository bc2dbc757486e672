// A plain model of drainage, which follows the water as a reader of the chart would. It shares
// nothing with the code that places sluices and digs ditches.
import ./grid { Cell, is_on_edge }
import ./land { Land }
import ./polder { Polder }

// The names of the polders that water crosses from an outfall to the sea, or none if it never gets
// there.
pub fn way_to_sea(land: Land, polders: [Polder], outfall: Cell) -> List<Text>? {
  var crossed = List<Text>(), cell = outfall
  while not land.is_open(cell) and not is_on_edge(cell) {
    next = try polders.first_where(polder => polder.cells.has(cell))
    if crossed.has(next.deed.name()) { return none }
    crossed.push(next.deed.name())
    cell = next.outlet.outfall
  }

  crossed
}

// The names of the polders whose water doesn't get out.
fn waterlogged(land: Land, polders: [Polder]) -> List<Text> {
  polders
    .filter(polder => way_to_sea(land, polders, polder.outlet.outfall) is none)
    .map(polder => polder.deed.name())
}

// Sends one field's worth of water from each field to the sea. Every ditch has to be dug for just
// as many fields as came down it.
pub fn check_drainage(land: Land, polders: [Polder]) {
  expect waterlogged(land, polders) == []

  var downstream = Map<Cell, Cell>(), carried = Map<Cell, Int>()
  for polder in polders {
    courses = polder.drains.courses
    for course in courses { downstream[course.cell] = courses[course.into].cell }
    downstream[polder.outlet.cell] = polder.outlet.outfall
  }

  for polder in polders {
    for field in polder.drains.fields {
      var cell = polder.drains.courses[field.mouth].cell
      while land.is_enclosed(cell) {
        carried.get_or_insert(cell, 0) += 1
        cell = downstream[cell]
      }
    }
  }

  for polder in polders {
    for k, course in polder.drains.courses {
      expect polder.drains.flows[k] == (carried.get(course.cell) else 0)
    }
  }
}
