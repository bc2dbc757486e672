import ./helpers { at, block, build, flats, ring }

fn acres_of(land: Land) -> List<Int> { enclosures(land).map(piece => piece.size) }

test "rooms that meet only at a corner are two enclosures, and a winding one is whole" {
  var land = flats()
  build(edit land, ring(10, 10, 19, 19) + block(15, 10, 19, 14) + block(10, 15, 14, 19))
  build(edit land, ring(30, 10, 36, 20) + block(32, 10, 32, 18) + block(34, 12, 34, 20))
  expect acres_of(land) == [16, 29, 16]
}

test "a ring against the edge of the map is an enclosure only if it has a dike along that edge" {
  var land = flats()
  build(edit land, ring(0, 0, 5, 5).filter(stake => stake.cell != at(0, 3)))
  expect acres_of(land) == []
  build(edit land, block(0, 3, 0, 3))
  expect acres_of(land) == [16]
}
