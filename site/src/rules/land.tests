import random
import ./grid { column_of, row_of }
import ./helpers { at, build, flats, ring }

test "a ring encloses nothing until its last cell is built" {
  var land = flats()
  stakes = ring(10, 10, 20, 20)
  build(edit land, stakes[..stakes.size - 1])
  expect not land.is_enclosed(at(15, 15)) and land.is_flooded(at(15, 15), 50)

  build(edit land, stakes[stakes.size - 1..])
  expect land.is_enclosed(at(15, 15)) and not land.is_enclosed(at(10, 15))
  expect not land.is_flooded(at(15, 15), 219) and land.is_flooded(at(15, 15), 220)
}

test "the upland closes a ring, but the edge of the map doesn't" {
  var land = flats()
  build(
    edit land,
    ring(30, 80, 40, 95) + ring(0, 80, 10, 95).filter(stake => column_of(stake.cell) > 0),
  )
  expect land.is_enclosed(at(35, 85)) and not land.has_dike(at(30, 92))
  expect not land.is_enclosed(at(5, 85))
}

test "work stops where the clay runs out" {
  var land = flats(loads: 20)
  expect land.carry_out(ring(10, 10, 20, 20)) == 2
  expect land.works.stock == 6
}

test "a low dike that crosses a tall one leaves it tall" {
  var land = flats()
  build(edit land, ring(10, 10, 20, 20, grade: :sea_wall) + ring(15, 15, 25, 25))
  expect land.grade(at(20, 15)) == :sea_wall and land.grade(at(21, 15)) == :summer
}

test "silt settles only on open ground" {
  var land = flats()
  build(edit land, ring(10, 10, 20, 20))
  land.silt_up(List.filled(cell_count, 80))
  expect [9, 10, 11].map(column => land.crest(at(column, 15))) == [80, 220, 50]
  expect not land.is_flooded(at(9, 15), 79)
}

// The obvious way to flood a map: pour water in at the edges, and let it run.
fn pour(land: Land, tide: Tide) -> Set<Cell> {
  var wet = Set<Cell>(), waiting = List<Cell>()
  for cell in 0..cell_count {
    if grid.is_on_edge(cell) { waiting.push(cell) }
  }

  while waiting.pop() is some(cell) {
    if land.is_upland[cell] or land.crest(cell) > tide or wet.has(cell) { continue }
    wet.add(cell)
    for (across, down) in [(1, 0), (-1, 0), (0, 1), (0, -1)] {
      if grid.cell_at(column_of(cell) + across, row_of(cell) + down) is some(next) {
        waiting.push(next)
      }
    }
  }

  wet
}

test "tides on rough ground flood what poured water does" {
  var rng = random.new(each(1, 2, 3))
  var land = flats()
  land.silt_up(List.filled_by(cell_count, _ => rng.between(-100, 100)))
  build(edit land, ring(20, 20, 70, 95) + ring(40, 40, 90, 60, grade: :winter))
  for tide in [-20, 19, 60, 219, 220, 330] {
    wet = pour(land, tide)
    for cell in 0..cell_count { expect land.is_flooded(cell, tide) == wet.has(cell) }
  }
}

test "the tide that tops the lowest dike covers even the highest flats behind it" {
  var land = flats()
  land.silt_up(List.filled_by(cell_count, cell => if column_of(cell) == 15 { 150 } else { -1200 }))
  build(edit land, ring(10, 10, 20, 20))
  expect [11, 15, 19].map(column => land.sills[at(column, 15)]) == [220, 220, 220]
}
