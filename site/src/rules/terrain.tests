import ./helpers { at }

test "a coast has deep sea, upland, and wide flats that the tide covers and uncovers" {
  coast = Terrain(each(0..8)).land()
  expect coast.bed[at(96, 0)] < -500 and coast.is_upland[at(96, 107)]
  expect coast.sills.count(sill => -80 < sill < 80) > 5000
  for cell in 0..cell_count { expect not coast.is_enclosed(cell) }
}

test "a seed always gives the same coast, and another seed gives another" {
  expect Terrain(5).land().bed == Terrain(5).land().bed
  expect Terrain(5).land().bed != Terrain(6).land().bed
}
