import random { Rng }
import ./coasts { coast_after }
import ./drainage { check_drainage, way_to_sea }
import ./grid { Cell, cell_at, cell_count, center_of, column_of, row_of }
import ./helpers { at, block, build, ring }
import ./land { Land, Stake }
import ./marsh { Marsh }
import ./outlet { Outlet, Passage }
import ./paths { across_oldland, across_samphire, from_the_sluice, round_both, round_the_sluice }
import ./polder { Polder }
import ./reeve
import ./register { Register }
import ./world { World }

fn sluices_of(coast: World) -> List<Cell> {
  coast.register.polders.map(polder => polder.outlet.sluice)
}

// For each polder, the others that its water crosses.
fn ways_of(coast: World) -> List<Text> {
  polders = coast.register.polders
  polders.map(polder => {
    way = way_to_sea(coast.land, polders, polder.outlet.outfall) else return "no way out"
    (way + ["sea"]).join(", ").replace(" Polder", "")
  })
}

fn field_shapes(polder: Polder) -> List<List<Cell>> {
  polder.drains.fields.map(field => field.cells.sorted()).sorted()
}

test "a sluice that's walled up moves to the sea dike, and its polder is otherwise the same" {
  (before, coast) = (World(1), coast_after([from_the_sluice]))
  expect ways_of(coast) == ["Samphire, sea", "sea", "sea"]
  expect coast.register.polders.map(polder => polder.cells.size) == [345, 352, 302]
  expect sluices_of(coast)[0] == at(83, 86)

  (was, samphire) = (before.register.polders[1], coast.register.polders[1])
  expect samphire.deed == was.deed and samphire.deed.year == 1591
  expect samphire.drains.fields.size == 58 and field_shapes(samphire) == field_shapes(was)
  expect samphire.harvest(coast.register.history, 1600)
    == was.harvest(before.register.history, 1600)
}

test "polders that are ringed keep their sluices, and drain through the new one" {
  coast = coast_after([round_both])
  expect coast.register.polders[2].cells.size == 740
  expect sluices_of(coast) == [at(83, 86), at(112, 79), at(111, 70)]
  expect ways_of(coast) == ["Samphire, St Anna, sea", "St Anna, sea", "sea"]
}

test "a divided polder doesn't drain into one that drains into it" {
  coast = coast_after([round_both, across_samphire])
  expect coast.register.polders.map(polder => polder.cells.size) == [345, 177, 740, 167]
  expect ways_of(coast) == ["Samphire, St Anna, sea", "St Anna, sea", "sea", "St Anna, sea"]
  expect sluices_of(coast)[0] == at(83, 86) and sluices_of(coast)[2] == at(111, 70)
}

// How many fields drain through a cell.
fn flow_at(polder: Polder, cell: Cell) -> Size? {
  polder.drains.flows[try polder.drains.courses.find_where(course => course.cell == cell)]
}

test "an older polder digs a ditch to a new sluice, and narrows the one that has lost its water" {
  coast = coast_after([across_oldland])
  [_, samphire, newest] = coast.register.polders else panic("there should be three")
  expect newest.cells.size == 47 and newest.drains.fields.size == 12
  expect sluices_of(coast)[1..] == [at(112, 79), at(108, 86)]
  expect ways_of(coast) == ["sea", "sea", "Samphire, sea"]
  expect flow_at(samphire, at(108, 85)) == 12
  expect flow_at(samphire, at(112, 80)) == 58 + 12
}

test "a sluice that's ringed by rough grass moves, and the grass stays unfarmed" {
  coast = coast_after([round_the_sluice])
  expect ways_of(coast) == ["Samphire, sea", "sea"] and sluices_of(coast)[1] != at(112, 79)
  expect coast.land.is_enclosed(at(112, 78)) and coast.register.polder_at(at(112, 78)) is none
}

test "on a coast that's left to the reeve, every polder's water always reaches the sea" {
  set_time_limit(4m)

  // The page calls him in at tick 900. If he begins a round later, he builds against a sluice.
  first_round = each(900, 1000)
  var coast = World(1)
  while coast.weather.year() <= 1640 {
    (tick, revision) = (coast.weather.tick, coast.revision)
    if tick == first_round or tick > first_round and tick % 200 == 0 {
      coast.order(reeve.next_work(coast))
    }

    coast.step()
    if coast.revision != revision { check_drainage(coast.land, coast.register.polders) }
  }
}

// ## Any dikes at all

// The cells in a straight line from a polder's cell, through one of its sides, up to the first
// that's open or farmed, or else to the edge of the map.
fn line_out(land: Land, farmed: Set<Cell>, cell: Cell, east: Int, south: Int) -> List<Cell> {
  next = cell_at(column_of(cell) + east, row_of(cell) + south) else return []
  if land.is_open(next) or farmed.has(next) { return [next] }
  [next] + line_out(land, farmed, next, east, south)
}

// Every place where a polder's barrier could be pierced.
fn sites_of(land: Land, farmed: Set<Cell>, polder: Polder) -> List<Outlet> {
  var sites = List<Outlet>()
  for cell in polder.cells {
    for (east, south) in [(0, -1), (-1, 0), (1, 0), (0, 1)] {
      line = line_out(land, farmed, cell, east, south)
      if farmed.has(line[0]) { continue }
      passage: Passage = match line.map(part => land.has_dike(part)) {
        _ if line.any(part => land.is_upland[part]) => :tunnel
        [true, false] | [true, true, false] | [true, true, true, false] => :culvert
        else => :cut
      }

      sites.push(Outlet { cell, sluice: line[0], outfall: line[line.size - 1], passage })
    }
  }

  sites
}

fn works(land: Land, polders: [Polder], polder: Polder, site: Outlet) -> Bool {
  way_to_sea(land, polders, site.outfall) is some(way) and not way.has(polder.deed.name())
}

fn reach_of(site: Outlet) -> Int {
  (center_of(site.outfall) - center_of(site.cell)).length().round().to_int_clamped()
}

fn best_of(land: Land, sites: [Outlet]) -> Outlet? {
  sites.min_by(
    site => (
      Int(site.passage),
      if site.passage == :culvert { 0 } else { reach_of(site) },
      land.is_enclosed(site.outfall),
      land.bed[site.cell],
      site.cell,
    )
  )
}

// A sluice is the same one though its dike has grown thicker, and a cut though it has grown
// shorter.
fn survivor_of(was: Outlet, sites: [Outlet]) -> Outlet? {
  site = try sites.first_where(site => site.cell == was.cell and site.sluice == was.sluice)
  if site.passage == :culvert { return site }
  if was.passage == :culvert or reach_of(site) > reach_of(was) { none } else { site }
}

fn check_sluices(land: Land, before: Register, after: Register) {
  (former, polders) = (before.polders + before.drowned, after.polders)
  check_drainage(land, polders)
  farmed = Set.of(polders.flat_map(polder => polder.cells))
  for polder in polders {
    working = sites_of(land, farmed, polder).filter(site => works(land, polders, polder, site))
    var kept: Outlet? = none
    if former.first_where(other => other.cells == polder.cells) is some(was) {
      expect polder.deed == was.deed
        and polder.harvest(after.history, 1600) == was.harvest(before.history, 1600)
      expect field_shapes(polder) == field_shapes(was)
      kept = survivor_of(was.outlet, working)
    }

    expect polder.outlet == (kept else best_of(land, working))
  }
}

// Uneven flats in the map's northwest corner, with a shore, an island, and many ties for lowest.
fn rough_corner(edit rng: Rng) -> Land {
  island = Set.of(block(14, 12, 19, 13).map(stake => stake.cell))
  var corner = Land(
    List.filled_by(cell_count, _ => rng.between(0, 9) * 10),
    List.filled_by(cell_count, cell => row_of(cell) >= 28 or island.has(cell)),
  )

  corner.dig(1_000_000)
  corner
}

// A ring, a thick ring, a wall, a mound or a gap.
fn any_work(edit rng: Rng) -> List<Stake> {
  (left, top) = (rng.between(0, 20), rng.between(0, 20))
  (right, bottom) = (left + rng.between(3, 16), top + rng.between(3, 16))
  match rng.between(0, 9) {
    0..=3 => ring(left, top, right, bottom)
    4 => [0, 1, 2, 3].flat_map(k => ring(left + k, top + k, right + 9 - k, bottom + 9 - k))
    5 => block(left, top, right, top)
    6 => block(left, top, left, bottom)
    7 => block(left, top, right, top + 3)
    else => block(left, top, left + 2, top + 2).map(stake => Stake { ..stake, job: :remove })
  }
}

test "each of eleven nested rings gets a way out, though the ground falls toward the middle" {
  var bowl = Land(
    List.filled_by(
      cell_count,
      cell => max((column_of(cell) - 40).abs(), (row_of(cell) - 40).abs()) - 50,
    ),
    List.filled(cell_count, false),
  )

  var register = Register()
  for k in 1..=11 {
    bowl.finish(ring(40 - 3 * k, 40 - 3 * k, 40 + 3 * k, 40 + 3 * k))
  }

  _ = register.revise(bowl, Marsh(List.filled(cell_count, 100)), 1600)
  check_sluices(bowl, Register(), register)
  crossings =
    register.polders.map(polder => way_to_sea(bowl, register.polders, polder.outlet.outfall)?.size)
  expect crossings == List.filled_by(11, k => some(k))
}

test "whatever is built or dug, a polder keeps a sluice that works, or takes the lowest that does" (
  seed: u32,
) {
  set_time_limit(4m)
  var rng = random.new(seed), register = Register()
  var corner = rough_corner(edit rng)
  bare = Marsh(List.filled(cell_count, 100))
  for _ in 0..16 {
    before = copy register
    build(edit corner, any_work(edit rng))
    _ = register.revise(corner, bare, 1600)
    check_sluices(corner, before, register)
  }
}
