import random { Rng }
import ./grid { Cell, cell_at, cell_count, column_of, row_of, share_a_side }
import ./helpers { at, block, build, ring }
import ./land { Land, Stake }
import ./marsh { Marsh }
import ./outlet { Outlet }
import ./polder { Polder }
import ./reeve
import ./register { Register }
import ./tracing {
  across_samphire, coast_after, from_the_sluice, round_both, round_the_sluice, waterlogged,
  way_to_sea,
}
import ./world { World }

fn sluices_of(coast: World) -> List<Cell> {
  coast.register.polders.map(polder => polder.outlet.sluice)
}

// For each polder, the others that its water crosses.
fn ways_of(coast: World) -> List<Text> {
  polders = coast.register.polders
  polders.map(polder => {
    way = way_to_sea(coast.land, polders, polder.outlet.outfall) else return "no way out"
    (way + ["sea"]).join(", ").replace(" Polder", "")
  })
}

fn field_shapes(polder: Polder) -> List<List<Cell>> {
  polder.drains.fields.map(field => field.cells.sorted()).sorted()
}

test "a sluice that's walled up moves to the sea dike, and its polder is otherwise the same" {
  (before, coast) = (World(1), coast_after([from_the_sluice]))
  expect ways_of(coast) == ["Samphire, sea", "sea", "sea"]
  expect coast.register.polders.map(polder => polder.cells.size) == [345, 352, 302]
  expect sluices_of(coast)[0] == at(83, 86)

  (was, samphire) = (before.register.polders[1], coast.register.polders[1])
  expect samphire.deed == was.deed and samphire.deed.year == 1591
  expect samphire.drains.fields.size == 58 and field_shapes(samphire) == field_shapes(was)
  expect samphire.harvest(1600) == was.harvest(1600)
}

test "polders that are ringed keep their sluices, and drain through the new one" {
  coast = coast_after([round_both])
  expect coast.register.polders[2].cells.size == 740
  expect sluices_of(coast) == [at(83, 86), at(112, 79), at(111, 70)]
  expect ways_of(coast) == ["Samphire, St Anna, sea", "St Anna, sea", "sea"]
}

test "a divided polder doesn't drain into one that drains into it" {
  coast = coast_after([round_both, across_samphire])
  expect coast.register.polders.map(polder => polder.cells.size) == [345, 177, 740, 167]
  expect ways_of(coast) == ["Samphire, St Anna, sea", "St Anna, sea", "sea", "St Anna, sea"]
  expect sluices_of(coast)[0] == at(83, 86) and sluices_of(coast)[2] == at(111, 70)
}

test "a sluice that's ringed by rough grass moves, and the grass stays unfarmed" {
  coast = coast_after([round_the_sluice])
  expect ways_of(coast) == ["Samphire, sea", "sea"] and sluices_of(coast)[1] != at(112, 79)
  expect coast.land.is_enclosed(at(112, 78)) and coast.register.polder_at(at(112, 78)) is none
}

test "on a coast that's left to the reeve, every polder's water always reaches the sea" {
  set_time_limit(4m)

  // The page calls him in at tick 900. If he begins a round later, he builds against a sluice.
  first_round = each(900, 1000)
  var coast = World(1)
  while coast.weather.year() <= 1640 {
    (tick, revision) = (coast.weather.tick, coast.revision)
    if tick == first_round or tick > first_round and tick % 200 == 0 {
      coast.order(reeve.next_work(coast))
    }

    coast.step()
    if coast.revision != revision { expect waterlogged(coast.land, coast.register.polders) == [] }
  }
}

// ## Any dikes at all

// Every place where a sluice could pierce a dike that's up to three cells thick.
fn sites_of(land: Land, polder: Polder) -> List<Outlet> {
  var sites = List<Outlet>()
  for cell in polder.cells {
    for (east, south) in [(0, -1), (-1, 0), (1, 0), (0, 1)] {
      line =
        [1, 2, 3, 4].filter_map(k => cell_at(column_of(cell) + k * east, row_of(cell) + k * south))
      thickness = line.find_where(part => not land.has_dike(part)) else continue
      if thickness > 0 {
        sites.push(Outlet { cell, sluice: line[0], outfall: line[thickness] })
      }
    }
  }

  sites
}

fn works(land: Land, polders: [Polder], polder: Polder, site: Outlet) -> Bool {
  way_to_sea(land, polders, site.outfall) is some(way) and not way.has(polder.deed.name())
}

fn check_sluices(land: Land, before: [Polder], polders: [Polder]) {
  expect waterlogged(land, polders) == []
  for polder in polders {
    now = polder.outlet
    expect polder.cells.has(now.cell) and share_a_side(now.cell, now.sluice)
    expect land.is_barrier(now.sluice)

    working = sites_of(land, polder).filter(site => works(land, polders, polder, site))
    var wanted =
      working.min_by(site => (not land.is_open(site.outfall), land.bed[site.cell], site.cell))
    if before.first_where(other => other.cells == polder.cells) is some(was) {
      expect polder.deed == was.deed and polder.harvest(1600) == was.harvest(1600)
      expect field_shapes(polder) == field_shapes(was)

      // A sluice is the same one, though its dike has grown thicker or thinner.
      (cell, sluice) = (was.outlet.cell, was.outlet.sluice)
      if working.first_where(site => site.cell == cell and site.sluice == sluice) is some(same) {
        wanted = same
      }
    }

    if wanted is some(site) { expect now == site }
  }
}

// Uneven flats in the map's northwest corner, with a shore, an island, and many ties for lowest.
fn rough_corner(edit rng: Rng) -> Land {
  island = Set.of(block(14, 12, 19, 13).map(stake => stake.cell))
  var corner = Land(
    List.filled_by(cell_count, _ => rng.between(0, 9) * 10),
    List.filled_by(cell_count, cell => row_of(cell) >= 28 or island.has(cell)),
  )

  corner.dig(1_000_000)
  corner
}

// A ring, a thick ring, a wall, a mound or a gap.
fn any_work(edit rng: Rng) -> List<Stake> {
  (left, top) = (rng.between(0, 20), rng.between(0, 20))
  (right, bottom) = (left + rng.between(3, 16), top + rng.between(3, 16))
  match rng.between(0, 9) {
    0..=3 => ring(left, top, right, bottom)
    4 => [0, 1, 2, 3].flat_map(k => ring(left + k, top + k, right + 9 - k, bottom + 9 - k))
    5 => block(left, top, right, top)
    6 => block(left, top, left, bottom)
    7 => block(left, top, right, top + 3)
    else => block(left, top, left + 2, top + 2).map(stake => Stake { ..stake, job: :remove })
  }
}

test "whatever is built or dug, a polder keeps a sluice that works, or takes the lowest that does" (
  seed: u32,
) {
  set_time_limit(4m)
  var rng = random.new(seed), register = Register()
  var corner = rough_corner(edit rng)
  bare = Marsh(List.filled(cell_count, 100))
  for _ in 0..16 {
    before = copy register.polders
    build(edit corner, any_work(edit rng))
    register.revise(corner, bare, 1600)
    check_sluices(corner, before, register.polders)
  }
}
