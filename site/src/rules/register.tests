import ./grid { Layer, cell_count, share_a_side }
import ./helpers { at, block, build, flats, ring }
import ./land { Stake }
import ./outlet

data Estate { land: Land = flats(), register: Register = Register() }

fn Estate.work(edit self, stakes: [Stake]) {
  build(edit @land, stakes)
  _ = @register.revise(@land, Marsh(List.filled(cell_count, 100)), 1600)
}

fn Estate.listing(self) -> List<Text> {
  @register.polders.map(polder => "{polder.deed.name()} {polder.cells.size}")
}

test "a ring becomes a polder, unless it's only a pocket" {
  var estate = Estate {}
  estate.work(ring(10, 10, 14, 15) + ring(30, 10, 42, 12))
  expect estate.listing() == ["Oldland Polder 12"]
}

test "the outlet is the lowest place along the dike, and not the lowest of all" {
  var estate = Estate {}, bed: Layer<land.Bed> = List.filled(cell_count, 50)
  (bed[at(29, 14)], bed[at(15, 11)], bed[at(20, 15)]) = (10, 20, -40)
  estate.land.silt_up(bed)
  estate.work(ring(10, 10, 30, 20))
  expect estate.register.polders[0].outlet
    == outlet.Outlet { cell: at(29, 14), sluice: at(30, 14), outfall: at(31, 14) }
}

test "an old polder stays as it was behind a new one, and drains through it" {
  var estate = Estate {}
  estate.work(ring(20, 80, 40, 95))
  first = copy estate.register.polders[0]
  estate.work(ring(10, 70, 50, 95))
  [inner, outer] = estate.register.polders else panic("there should be two")
  expect inner == first and estate.land.has_dike(at(30, 80))
  expect outer.drains.flows[0] == outer.drains.fields.size + inner.drains.fields.size
  expect estate.land.is_open(outer.outlet.outfall)
}

test "when a polder is divided, the larger part keeps its name, as it does when they're joined" {
  var estate = Estate {}
  estate.work(ring(10, 10, 30, 21))
  estate.work(ring(10, 10, 15, 21))
  expect estate.listing() == ["Oldland Polder 140", "Samphire Polder 40"]
  estate.work([Stake { cell: at(15, 15), job: :remove }])
  expect estate.listing() == ["Oldland Polder 181"] and estate.register.drowned.is_empty()
}

test "a gap in the dike drowns a polder, and mending it wins the polder back" {
  var estate = Estate {}
  estate.work(ring(10, 10, 30, 21))
  estate.work([Stake { cell: at(15, 10), job: :remove }])
  expect estate.listing().is_empty() and estate.register.drowned.size == 1
  estate.work(ring(10, 10, 30, 21))
  expect estate.listing() == ["Oldland Polder 190"] and estate.register.drowned.is_empty()
}

test "a polder that only rough grass surrounds takes the shortest cut, and keeps it while it works" {
  var estate = Estate {}

  // The lane between two rings is walled off into pockets, and the walls run on as groins.
  groins = block(15, 4, 15, 9) + block(15, 19, 15, 24) + block(4, 14, 9, 14) + block(19, 14, 24, 14)
  estate.work(ring(10, 10, 18, 18) + ring(8, 8, 20, 20) + groins)
  cut = outlet.Outlet { cell: at(11, 11), sluice: at(11, 10), outfall: at(11, 7), passage: :cut }
  expect estate.listing() == ["Oldland Polder 49"] and estate.register.polders[0].outlet == cut

  estate.work([Stake { cell: at(17, 20), job: :remove }])
  expect estate.land.is_open(at(17, 19)) and estate.register.polders[0].outlet == cut
  estate.work(block(11, 7, 11, 7))
  expect estate.register.polders[0].outlet.passage == :culvert
}

test "polders inside a very thick dike share one cut, where it's thinnest" {
  var estate = Estate {}
  walls = block(5, 5, 30, 10) + block(5, 20, 30, 25) + block(5, 5, 10, 25) + block(27, 5, 30, 25)
  estate.work(walls + block(20, 10, 20, 20))
  expect estate.register.polders.map(polder => polder.outlet.outfall) == [at(21, 11), at(31, 11)]
}

test "a dike round the very edge of the map is cut through to the sea beyond" {
  var estate = Estate {}
  estate.work(ring(0, 0, 191, 107))
  expect estate.listing() == ["Oldland Polder 16910"]
  expect estate.register.polders[0].outlet.outfall == at(1, 0)
}

test "a hollow in the high ground isn't farmed until it has a dike, and is then tunneled to" {
  hollow = Set.of(block(10, 92, 19, 95).map(stake => stake.cell))
  is_upland = List.filled_by(cell_count, cell => cell >= at(0, 90) and not hollow.has(cell))
  var estate = Estate { land: Land(List.filled(cell_count, 50), is_upland) }
  estate.land.dig(100)
  estate.work([])
  expect estate.listing().is_empty()
  estate.work(block(15, 94, 15, 94))
  expect estate.listing() == ["Oldland Polder 39"]
  expect estate.register.polders[0].outlet.outfall == at(10, 89)
}

test "a sluice gives way if the polder below it has no way out but back through its own" {
  var estate = Estate {}
  estate.work(ring(10, 20, 20, 30))
  estate.work(ring(10, 10, 20, 20))
  expect estate.register.polders.map(polder => polder.outlet.outfall) == [at(11, 19), at(11, 9)]
  estate.work(block(6, 6, 24, 10) + block(6, 6, 10, 20) + block(20, 6, 24, 20))
  expect estate.register.polders.map(polder => polder.outlet.outfall) == [at(9, 21), at(11, 21)]
}

type Span = Int where 1 <= it <= 20
type Change = ring(Span, Span, Span, Span) | trench(Span)

fn Change.stakes(self) -> List<Stake> {
  match self {
    :ring(left, top, width, height) => ring(left, top, left + width + 3, top + height + 3)
    :trench(row) => List.filled_by(15, column => Stake { cell: at(column, row), job: :remove })
  }
}

// Walks down the ditch from a field, and gives the cell where it ends.
fn follow_ditch(polder: Polder, mouth: Size) -> Cell {
  (courses, flows) = (polder.drains.courses, polder.drains.flows)
  var k = mouth
  while k > 0 and flows[k] > 0 and share_a_side(courses[k].cell, courses[courses[k].into].cell) {
    k = courses[k].into
  }

  courses[k].cell
}

test "however dikes cross, each acre of a polder is enclosed, and is in one field that drains" (
  changes: [Change; 4],
) {
  var estate = Estate {}
  for change in changes { estate.work(change.stakes()) }

  var farmed = Set<Cell>()
  for polder in estate.register.polders {
    expect polder.drains.fields.flat_map(field => field.cells).sorted() == polder.cells.sorted()
    expect polder.drains.fields.all(
      field => follow_ditch(polder, field.mouth) == polder.outlet.cell
    )
    expect estate.land.has_dike(polder.outlet.sluice)
      and share_a_side(polder.outlet.cell, polder.outlet.sluice)
    for cell in polder.cells { expect estate.land.is_enclosed(cell) and farmed.add(cell) }
  }
}

test "whatever dikes are built after a flood, just the ground that went under is salted" (
  corners: [(Span, Span, Span, Span); 3],
) {
  var estate = Estate {}
  estate.work(ring(1, 1, 18, 45) + ring(18, 1, 45, 45, grade: :winter))
  _ = estate.register.salt(estate.land, 220, 1600)
  for (left, top, width, height) in corners {
    estate.work(ring(left, top, left + width + 3, top + height + 3, grade: :sea_wall))
    for polder in estate.register.polders {
      expect polder.cells.all(
        cell => (grid.column_of(cell) < 18)
          == (estate.register.history.state(cell, 1601) == :salted)
      )
    }
  }
}

test "a part that's cut off doesn't take the name of a drowned polder that once lay there" {
  var estate = Estate {}
  estate.work(ring(10, 10, 40, 20) + ring(40, 10, 60, 20))
  estate.work(block(40, 10, 40, 19).map(stake => Stake { ..stake, job: :remove }))

  // Oldland is won back with half of Samphire, whose other half is left to the sea.
  estate.work([Stake { cell: at(55, 10), job: :remove }] + ring(10, 10, 50, 20))
  expect estate.listing() == ["Oldland Polder 351"] and estate.register.drowned.size == 1
  estate.work(block(40, 10, 40, 20))
  expect estate.listing() == ["Oldland Polder 261", "St Anna Polder 81"]
}

fn numbers_of(polders: [Polder]) -> List<Size> { polders.map(polder => polder.deed.number) }

type Strip = Int where 2 <= it <= 14

test "digging that lets in no sea leaves each deed with its land, and wins back no drowned polder" (
  widths: [Strip; 4],
  holes: [(Span, Span); 6],
) {
  // Strips are won one by one from the west of a drowned polder. The narrowest are rough grass.
  var estate = Estate {}, walls: List<Int> = [10]
  estate.work(ring(10, 10, 70, 20))
  estate.work([Stake { cell: at(70, 15), job: :remove }])
  for width in widths {
    column = walls[walls.size - 1] + width
    estate.work(block(column, 11, column, 19))
    walls.push(column)
  }

  for (wall, row) in holes {
    before = copy estate.register
    estate.work([Stake { cell: at(walls[1 + wall % 3], 11 + row % 9), job: :remove }])
    expect numbers_of(estate.register.drowned) == numbers_of(before.drowned)
    for polder in estate.register.polders {
      parts = before.polders.filter(part => polder.cells.has(part.cells[0]))
      largest = parts.max_by(part => part.cells.size) else continue
      expect parts.any(part => part.cells.size == largest.cells.size and part.deed == polder.deed)
    }
  }
}

// The register as it would be if nothing had ever been renamed.
pub fn unnamed(take register: Register) -> Register {
  for edit polder in register.polders { polder.deed = unnamed_deed(polder.deed) }
  for edit polder in register.drowned { polder.deed = unnamed_deed(polder.deed) }
  register.clerk = Clerk.restored(register.clerk.deed_count, 0)
  register
}

fn unnamed_deed(deed: Deed) -> Deed { Deed { ..deed, own_name: none, place_on_list: none } }

test "polders that are won at once each pass over the names in use, and the list goes on from there" {
  var estate = Estate {}
  estate.work(ring(10, 10, 14, 15) + ring(20, 10, 24, 15))
  estate.register.rename(0, "st anna polder")
  estate.register.rename(1, "GOOD HOPE POLDER")
  estate.work(ring(30, 10, 35, 15) + ring(40, 10, 44, 15))
  expect estate.listing()[2..] == ["Curlew Polder 16", "Widow's Polder 12"]

  for number in 0..4 { estate.register.rename(number, "Number {number}") }
  estate.work(ring(50, 10, 54, 15))
  expect estate.listing()[4..] == ["Lapwing Polder 12"]
}
