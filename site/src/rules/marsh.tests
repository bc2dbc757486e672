import ./helpers { at, build, flats, ring }
import ./terrain { Terrain }

fn grow(edit land: Land, seasons: Int, ceiling: Bed = 100) -> Marsh {
  var marsh = Marsh(List.filled(cell_count, ceiling)), rng = random.new(1)
  marsh.pass_seasons(edit land, edit rng, seasons)
  marsh
}

test "marsh creeps out from the shore, and stops where the shelter does" {
  var early_land = flats(), late_land = flats()
  (early, late) = (grow(edit early_land, 10), grow(edit late_land, 90))
  expect early.is_ripe(at(50, 89)) and early.growth[at(50, 82)] == 0
  expect late.is_ripe(at(50, 82)) and late.growth[at(50, 72)] == 0
  expect late_land.bed[at(50, 82)] == 100 and late_land.bed[at(50, 72)] == 50
}

test "a dike out on the flats gathers marsh, but nothing grows inside its ring" {
  var land = flats()
  build(edit land, ring(40, 50, 60, 60))
  marsh = grow(edit land, 30)
  expect marsh.is_ripe(at(50, 63)) and marsh.growth[at(120, 63)] == 0
  expect marsh.growth[at(50, 59)] == 0
}

test "seasons that pass all at once leave the same coast as those that pass one by one" {
  terrain = Terrain(each(1, 2))
  var land = terrain.land(), marsh = Marsh(terrain.silt_ceilings()), rng = random.new(1)
  land.dig(10_000)
  build(edit land, ring(40, 70, 60, 80))
  var slow_land = copy land, slow_marsh = copy marsh, slow_rng = copy rng
  marsh.pass_seasons(edit land, edit rng, 12)
  for _ in 0..12 { slow_marsh.pass_seasons(edit slow_land, edit slow_rng, 1) }
  expect marsh.growth.sum() > 0 and marsh.growth == slow_marsh.growth
  expect land.bed == slow_land.bed and land.sills == slow_land.sills
  expect rng.below(1_000_000) == slow_rng.below(1_000_000)
}

test "the lee of a dike is calmer than its seaward side" {
  var land = flats()
  build(edit land, ring(40, 10, 60, 11))
  calm = Shore(land).shelter(land.bed)
  expect calm[at(50, 14)] > 2 * calm[at(50, 7)]
}

test "nothing takes root in a channel" {
  var land = flats()
  land.silt_up(List.filled(cell_count, -50))
  expect grow(edit land, 30, ceiling: 0).growth.sum() == 0
}
