// A plain model of the harvests, from a diary of each acre.
import random
import ./coasts { order_anything }
import ./grid { Cell }
import ./polder { Polder }
import ./weather
import ./world { World, give_clay }

// What someone who watched every tick would know. It's kept from the rules' words alone.
// `surveys` has each polder's land, and which of that was ripe marsh when it was laid out.
// `soaked` has each farmed acre that a storm has covered, with the year.
data Diary {
  first_years: Map<Cell, Int> = Map(),
  soaked: Set<(Cell, Int)> = Set(),
  surveys: Map<Size, (List<Cell>, Set<Cell>)> = Map(),
}

fn Diary.new(world: World) -> Diary {
  var diary = Diary {}
  for k, polder in world.register.polders { diary.note_polder(world, polder, [1548, 1591][k]) }
  diary
}

fn Diary.note_polder(edit self, world: World, polder: Polder, year: Int) {
  if @surveys.get(polder.deed.number) is some((cells, _)) and cells == polder.cells { return }
  ripe = Set.of(polder.cells.filter(cell => world.marsh.is_ripe(cell)))
  @surveys[polder.deed.number] = (polder.cells, ripe)
  for cell in polder.cells { _ = @first_years.get_or_insert(cell, year) }
}

fn Diary.note(edit self, world: World) {
  for polder in world.register.polders { @note_polder(world, polder, world.weather.year()) }
  if world.weather.gale() == 0 { return }
  tide = world.weather.tide()
  for cell, _ in @first_years {
    if world.land.is_flooded(cell, tide) { _ = @soaked.add((cell, world.weather.year())) }
  }
}

fn Diary.harvest(self, world: World) -> Int {
  year = world.weather.year()
  var loads = 50
  for polder in world.register.polders {
    (cells, ripe) = @surveys[polder.deed.number]
    var new_worth = 0, other_worth = 0
    for cell in cells {
      if @soaked.has((cell, year)) or @soaked.has((cell, year - 1)) { continue }
      worth = if ripe.has(cell) { 4 } else { 1 }
      if year - @first_years[cell] < 12 { new_worth += worth } else { other_worth += worth }
    }

    loads += new_worth / 24 + other_worth / 38
  }

  loads
}

test "whatever is built, dug or drowned, each acre yields as its own past says" {
  set_time_limit(8m)
  var rng = random.new(each(1..=3)), world = World(1)
  var diary = Diary(world)
  give_clay(edit world, 100_000)
  for tick in 0..16 * weather.ticks_per_year {
    if rng.chance(0.004) { order_anything(edit world, edit rng) }
    if rng.chance(0.001) { world.call_storm() }
    world.step()
    diary.note(world)
    if tick % 10 == 0 { expect world.harvest() == diary.harvest(world) }
  }

  expect diary.soaked.size > 0
}
