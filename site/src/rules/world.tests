import bytes
import shading { direction, vec2 }
import ./clay
import ./coasts { finish_work }
import ./drainage { check_drainage }
import ./helpers { at, block, build, flats, ring }
import ./land { Job }
import ./names
import ./reeve

fn World.run(edit self, years: Int) {
  for _ in 0..years * weather.ticks_per_year { @step() }
}

fn World.advance_on_the_sea(edit self, grade: Grade) {
  line = advance.best_line(@land, @marsh) else panic("there should be marsh to ring")
  @order(posts_for(@land, line, :build(grade)))
}

test "every coast starts with two polders, and with marsh and clay enough for a third" {
  var world = World(each(1..=6))
  expect world.register.polders.size == 2 and world.land.works.stock == 1500

  // Silt would make the dike a little cheaper than its quote, so it's built between two seasons.
  world.step()
  world.advance_on_the_sea(:summer)
  cost = world.clay_wanted()
  for _ in 0..149 { world.step() }
  expect world.take_news() is [:won("St Anna Polder", acres)] and acres > 150
  expect world.land.works.stock == 1500 - cost
}

test "work that can't be paid for waits for the harvests" {
  var world = World(1)
  line = [vec2(8, 88), vec2(12, 72), vec2(55, 74), vec2(60, 90)]
  world.order(posts_for(world.land, line, :build(:sea_wall)))
  world.run(1)
  expect world.register.polders.size == 2 and not world.stakes.is_empty()
  world.run(7)
  expect world.register.polders.size == 3 and world.stakes.is_empty()
}

test "a harvest is dug once a year" {
  var world = World(1)
  (dug, harvest) = (world.land.works.dug, world.harvest())
  world.run(2)
  expect harvest > village_loads and world.land.works.dug == dug + 2 * harvest
}

test "a storm salts the polder that it tops for one harvest, and spares the taller one" {
  var world = World(1)
  while world.weather.storm.height < 220 or world.weather.year() < world.weather.storm.year {
    world.run(1)
    expect world.take_news().all(news => news is :storm(_, []))
  }

  world.run(1)
  expect world.take_news() is [:storm(_, ["Samphire Polder"])]
  (history, year) = (world.register.history, world.weather.year())
  [oldland, samphire] = world.register.polders else panic("both should stand")
  expect oldland.harvest(history, year) > 0
  expect [0, 1, 2].map(later => samphire.harvest(history, year + later) > 0) == [false, true, true]
}

test "a storm breaches a sea dike only if it stands 70 cm over it, and no clay is lost" {
  var world = World(1)
  in_dikes = world.land.works.in_dikes()
  while world.weather.storm.height < 290 or world.weather.year() < world.weather.storm.year {
    world.run(1)
  }

  expect world.land.works.in_dikes() == in_dikes

  world.run(1)
  expect world.take_news().last() == :lost("Samphire Polder")
  expect world.register.polders.map(polder => polder.deed.name()) == ["Oldland Polder"]
  works = world.land.works
  expect works.in_dikes() < in_dikes and works.dug == works.rises.sum(clay.loads_in) + works.stock
}

// Builds at once, whatever it costs.
fn World.put_up(edit self, stakes: [Stake]) {
  @dig(stakes.sum(stake => max(@land.cost(stake), 0)))
  expect @carry_out(stakes) == stakes.size
}

// The first coast, at the start of the first year whose storm is at least this high.
fn before_storm(height: Tide) -> World {
  var world = World(1)
  while world.weather.storm.height < height or world.weather.year() < world.weather.storm.year {
    world.run(1)
  }

  _ = world.take_news()
  world
}

test "dividing a salted polder doesn't save the harvest of either part" {
  var world = before_storm(220)
  world.run(1)
  world.put_up(block(104, 77, 104, 84))
  (history, year) = (world.register.history, world.weather.year())
  expect world.names_where(polder => polder.harvest(history, year) == 0)
    == ["Samphire Polder", "St Anna Polder"]
  expect world.names_where(polder => polder.harvest(history, year + 1) == 0) == []
}

// The work for each cell of summer dike, which on the first coast is Samphire's sea dike.
fn World.on_summer_dikes(self, job: Job) -> List<Stake> {
  List
    .filled_by(cell_count, cell => Stake { cell, job })
    .filter(stake => @land.grade(stake.cell) == :summer)
}

// Whether all of it is salted. These tests never leave a polder partly salted.
fn World.is_salted(self, polder: Polder) -> Bool {
  salted = polder.salted_acres(@register.history, @weather.year())
  expect salted == 0 or salted == polder.cells.size
  salted > 0
}

test "a polder whose dike is raised just too late isn't said to have stayed dry" {
  var world = before_storm(220)
  while not world.is_salted(world.register.polders[1]) { world.step() }
  world.put_up(world.on_summer_dikes(:build(:winter)))
  world.run(1)
  expect world.take_news() == [:storm(230, ["Samphire Polder"])]
}

test "a breach in a low dike spares the sea wall that it leans on" {
  var world = before_storm(290)
  weak_spot = at(41, 50)
  world.put_up(ring(30, 50, 40, 60, grade: :sea_wall) + ring(40, 50, 50, 60))
  world.put_up(ring(40, 50, 50, 60, grade: :sea_wall).filter(stake => stake.cell != weak_spot))
  world.run(1)
  expect [at(35, 55), at(45, 55)].map(cell => world.land.is_enclosed(cell)) == [true, false]
  expect world.register.polder_at(at(35, 55))?.deed.flooded_in is none
}

test "a low dike that's tucked behind the corner of another is no place for a breach" {
  var land = flats()
  grade = each(Grade.summer, Grade.sea_wall)
  (corner, tucked, exposed) = (at(10, 10), at(11, 11), at(30, 20))
  walls = ring(10, 10, 30, 30, grade: grade)
  build(edit land, walls.filter(stake => stake.cell != corner and stake.cell != exposed))
  build(edit land, [tucked, exposed].map(cell => Stake { cell, job: :build(:summer) }))
  expect lets_sea_in(land, exposed, 300) and not lets_sea_in(land, tucked, 300)
}

test "a slanting dike that's two cells thick is topped, but not torn" {
  var world = before_storm(290)
  middle = center_of(at(40, 55))
  corners = [vec2(-1, 0), vec2(0, -1), vec2(1, 0), vec2(0, 1), vec2(-1, 0)]
  twice_round = [F32(9), 8].flat_map(radius => corners.map(corner => middle + corner * radius))
  world.put_up(posts_for(world.land, twice_round, :build(:summer)).map(post => post.stake))
  world.run(1)
  expect world.take_news() == [
    :won("St Anna Polder", 113),
    :storm(290, ["Samphire Polder", "St Anna Polder"]),
    :lost("Samphire Polder"),
  ]
}

test "a ring of any shape is torn if it's one cell thick, and loses no clay if it's two" {
  set_time_limit(4m)
  var rng = random.new(1), stormy = before_storm(290)
  while stormy.weather.time_of_year() < weather.high_water_time - 1 { stormy.step() }
  middle = center_of(at(40, 55))
  for _ in 0..20 {
    corners = List.filled_by(7, k => middle + direction(F32(k) * 0.9) * F32(rng.between(6, 14)))
    inner = posts_for(stormy.land, corners + corners[..1], :build(:summer)).map(post => post.stake)
    var thin = copy stormy
    thin.put_up(inner)

    outside = Set.of(inner.flat_map(stake => sides_of(stake.cell))).keys()
    outer = outside
      .filter(cell => thin.land.is_open(cell))
      .map(cell => Stake { cell, job: :build(:summer) })
    var thick = copy thin
    thick.put_up(outer)

    thin.step()
    thick.step()
    expect thin.land.is_open(at(40, 55))
    expect (inner + outer).all(stake => thick.land.has_dike(stake.cell))
  }
}

// ## Any play at all

fn sides_of(cell: Cell) -> List<Cell> {
  (column, row) = (grid.column_of(cell), grid.row_of(cell))
  [(1, 0), (-1, 0), (0, 1), (0, -1)].filter_map(
    ((east, south)) => grid.cell_at(column + east, row + south)
  )
}

// All that can be walked to from a cell without climbing a barrier.
fn room_round(land: Land, first: Cell, edit seen: Set<Cell>) -> List<Cell> {
  var room = List<Cell>(), ahead: List<Cell> = [first]
  while ahead.pop() is some(cell) {
    if land.is_barrier(cell) or not seen.add(cell) { continue }
    room.push(cell)
    ahead.extend(sides_of(cell))
  }

  room
}

// What the register should list, going by nothing but where the dikes and the high ground are.
fn farmable_rooms(land: Land) -> List<List<Cell>> {
  var rooms = List<List<Cell>>(), seen = Set<Cell>()
  for cell in 0..cell_count {
    room = room_round(land, cell, edit seen)
    if room.size < 12 or room.any(grid.is_on_edge) { continue }
    if room.flat_map(sides_of).any(side => land.has_dike(side)) { rooms.push(room.sorted()) }
  }

  rooms
}

// Stakes out a ring, or a line to be dug away, on or near the first two polders.
fn World.order_anything(edit self, edit rng: Rng) {
  corner = center_of(at(rng.between(70, 120), rng.between(70, 88)))
  (across, down) = (vec2(F32(rng.between(4, 12)), 0), vec2(0, F32(rng.between(4, 12))))
  ring = [corner, corner + across, corner + across + down, corner + down, corner]
  @order(match rng.between(0, 3) {
    0 => posts_for(@land, ring[..3], :remove)
    1 => posts_for(@land, ring, :build(:winter))
    else => posts_for(@land, ring, :build(:summer))
  })
}

fn World.names_where(self, is_wanted: fn(Polder) -> Bool) -> List<Text> {
  @register.polders.filter(is_wanted).map(polder => polder.deed.name())
}

test "the forecast names just the polders that go under, and just those are salted" {
  var rng = random.new(each(1..=3)), world = World(1)
  while world.weather.storm.height < 220 { world.run(1) }
  for _ in 0..6 { world.order_anything(edit rng) }
  world.dig(10_000)
  finish_work(edit world)

  (forecast, year) = (world.threatened(), world.weather.storm.year)
  expect 0 < forecast.size < world.register.polders.size
  var seen_wet = Set<Text>()
  while world.weather.year() <= year {
    world.step()
    tide = world.weather.tide()
    wet = world.names_where(polder => polder.cells.any(cell => world.land.is_flooded(cell, tide)))
    seen_wet.extend(wet)
    expect world.names_where(polder => world.is_salted(polder)).sorted() == seen_wet.keys().sorted()
  }

  expect seen_wet == Set.of(forecast)
}

test "whatever is done to the dikes as a storm rises, its news names just the polders that got wet" {
  set_time_limit(4m)
  calm = before_storm(220)
  for job in [Job.build(:winter), Job.remove] {
    for time in 360..=weather.high_water_time by 15 {
      var world = copy calm, seen_wet = Set<Text>()
      while world.weather.time_of_year() < weather.high_water_time {
        if world.weather.time_of_year() == time { world.put_up(world.on_summer_dikes(job)) }
        world.step()
        tide = world.weather.tide()
        seen_wet.extend(
          world.names_where(polder => polder.cells.any(cell => world.land.is_flooded(cell, tide)))
        )
      }

      expect world.take_news().last() == :storm(230, seen_wet.keys())
    }
  }
}

test "whatever is built, dug or breached, the register lists just the land that's walled in" {
  set_time_limit(4m)
  var rng = random.new(each(1..=3)), world = World(1), breach_count = 0
  for _ in 0..22 {
    world.call_storm()
    for tick in 0..weather.ticks_per_year {
      if tick == 0 { world.order_anything(edit rng) }
      (rises, is_idle) = (copy world.land.works.rises, world.stakes.is_empty())
      world.step()
      if world.land.works.rises == rises { continue }
      if is_idle { breach_count += 1 }
      polders = world.register.polders
      expect polders.map(polder => polder.cells.sorted()).sorted() == farmable_rooms(world.land)
      expect Set.of(polders.map(polder => polder.deed.name())).size == polders.size
      check_drainage(world.land, polders)
    }
  }

  expect breach_count > 0
}

test "whatever is built or dug, land that was in a polder already is never won or dated afresh" {
  set_time_limit(4m)
  var rng = random.new(each(1..=3)), world = World(1), division_count = 0
  world.dig(100_000)
  for _ in 0..40 {
    world.order_anything(edit rng)
    while not world.stakes.is_empty() {
      before = copy world.register
      world.work()
      news = world.take_news()
      for polder in world.register.polders {
        (deed, acres) = (polder.deed, polder.cells.size)
        if before.polders.any(other => other.deed.number == deed.number) { continue }
        whole = before.polders.first_where(other => {
          other.cells.size > acres and polder.cells.count(cell => other.cells.has(cell)) * 2 > acres
        })

        expect news.has(:won(deed.name(), acres)) == (whole is none)
        if whole is some(parent) {
          division_count += 1
          expect news.has(:divided(deed.name(), parent.deed.name(), acres))
          expect deed.year == parent.deed.year
          expect before.drowned.all(other => other.deed.number != deed.number)
        }
      }
    }
  }

  expect division_count > 0
}

// ## A diary of each acre

// What someone who watched every tick would know. It's kept from the rules' words alone.
// `surveys` has each polder's land, and which of that was ripe marsh when it was laid out.
// `soaked` has each farmed acre that a storm has covered, with the year.
data Diary {
  first_years: Map<Cell, Int> = Map(),
  soaked: Set<(Cell, Int)> = Set(),
  surveys: Map<Size, (List<Cell>, Set<Cell>)> = Map(),
}

fn Diary.new(world: World) -> Diary {
  var diary = Diary {}
  for k, polder in world.register.polders { diary.note_polder(world, polder, [1548, 1591][k]) }
  diary
}

fn Diary.note_polder(edit self, world: World, polder: Polder, year: Int) {
  if @surveys.get(polder.deed.number) is some((cells, _)) and cells == polder.cells { return }
  ripe = Set.of(polder.cells.filter(cell => world.marsh.is_ripe(cell)))
  @surveys[polder.deed.number] = (polder.cells, ripe)
  for cell in polder.cells { _ = @first_years.get_or_insert(cell, year) }
}

fn Diary.note(edit self, world: World) {
  for polder in world.register.polders { @note_polder(world, polder, world.weather.year()) }
  if world.weather.gale() == 0 { return }
  tide = world.weather.tide()
  for cell, _ in @first_years {
    if world.land.is_flooded(cell, tide) { _ = @soaked.add((cell, world.weather.year())) }
  }
}

fn Diary.harvest(self, world: World) -> Int {
  year = world.weather.year()
  var loads = 50
  for polder in world.register.polders {
    (cells, ripe) = @surveys[polder.deed.number]
    var new_worth = 0, other_worth = 0
    for cell in cells {
      if @soaked.has((cell, year)) or @soaked.has((cell, year - 1)) { continue }
      worth = if ripe.has(cell) { 4 } else { 1 }
      if year - @first_years[cell] < 12 { new_worth += worth } else { other_worth += worth }
    }

    loads += new_worth / 24 + other_worth / 38
  }

  loads
}

test "whatever is built, dug or drowned, each acre yields as its own past says" {
  set_time_limit(8m)
  var rng = random.new(each(1..=3)), world = World(1)
  var diary = Diary(world)
  world.dig(100_000)
  for tick in 0..16 * weather.ticks_per_year {
    if rng.chance(0.004) { world.order_anything(edit rng) }
    if rng.chance(0.001) { world.call_storm() }
    world.step()
    diary.note(world)
    if tick % 10 == 0 { expect world.harvest() == diary.harvest(world) }
  }

  expect diary.soaked.size > 0
}

// ## Snapshots

// Whether they're the same in every part, leaving aside what the player has yet to be shown.
pub fn are_just_alike(one: World, other: World) -> Bool {
  World { terrain, land, marsh, weather: now, register, posts, stakes, rng, revision: _, news: _ } =
    one
  (terrain, land, marsh, register) == (other.terrain, other.land, other.marsh, other.register)
    and (posts, stakes, rng.stand_in()) == (other.posts, other.stakes, other.rng.stand_in())
    and bytes.encode(now) == bytes.encode(other.weather)
}

// The same, leaving aside what the polders are called.
pub fn are_alike_but_for_names(one: World, other: World) -> Bool {
  are_just_alike(
    World { ..one, register: register.unnamed(one.register) },
    World { ..other, register: register.unnamed(other.register) },
  )
}

// Gives some polder a name that another may have, or that's soon to come up on the usual list.
fn World.rename_anything(edit self, edit rng: Rng) {
  number = rng.choice(@register.polders.map(polder => polder.deed.number)) else return
  place = @register.deed_count + @register.passed_count + rng.below(5)
  name = names.polder_name(max(place - 2, 0))
  typed = if rng.chance(0.5) { name.upper_ascii() } else { name }
  is_taken = (@register.polders + @register.drowned).any(
    other => other.deed.number != number and other.deed.name().equals_no_case_ascii(name)
  )
  if is_taken { expect @rename(number, typed) fails _ } else { @rename(number, typed) }
}

test "whatever is built, dug, drowned or renamed, no name is shared and nothing else changes" {
  set_time_limit(8m)
  var rng = random.new(each(1..=3)), world = World(1), drowned_count = 0
  world.dig(100_000)
  var twin = copy world
  for _ in 0..16 * weather.ticks_per_year {
    if rng.chance(0.004) {
      var same_luck = copy rng
      world.order_anything(edit rng)
      twin.order_anything(edit same_luck)
    }

    if rng.chance(0.01) { world.rename_anything(edit rng) }
    world.step()
    twin.step()
    expect world.take_news().size == twin.take_news().size
    polders = world.register.polders + world.register.drowned
    expect Set.of(polders.map(polder => polder.deed.name().lower_ascii())).size == polders.size
    if not rng.chance(0.002) { continue }
    expect are_alike_but_for_names(world, twin)
    expect twin.restored(world.snapshot()) is some(again) and are_just_alike(again, world)
    drowned_count += world.register.drowned.size
  }

  expect are_alike_but_for_names(world, twin)
  expect world.register.passed_count > 0 and drowned_count > 0
}

test "whatever is built, dug or drowned, a snapshot gives the very same world again" {
  set_time_limit(8m)
  seed = each(1..=3)
  var rng = random.new(seed), world = World(seed), drowned_count = 0, redug_count = 0
  bare = World.bare(seed)
  world.dig(20_000)
  for _ in 0..16 * weather.ticks_per_year {
    if rng.chance(0.004) { world.order_anything(edit rng) }
    if rng.chance(0.001) { world.call_storm() }
    if rng.chance(0.001) { world.order(reeve.next_work(world)) }
    world.step()
    if not rng.chance(0.008) { continue }
    expect bare.restored(world.snapshot()) is some(again) and are_just_alike(again, world)
    drowned_count += world.register.drowned.size
    redug_count += world.register.polders.count(polder => polder.plan.redug is not none)
  }

  expect drowned_count > 0 and redug_count > 0
}

// Checks the clay, the floods and the drainage by plain means.
pub fn check_the_rules(world: World) {
  (land, works, polders) = (world.land, world.land.works, world.register.polders)
  expect works.stock >= 0 and works.dug == works.rises.sum(clay.loads_in) + works.stock
  expect polders.map(polder => polder.cells.sorted()).sorted() == farmable_rooms(land)
  expect Set.of(polders.map(polder => polder.deed.name())).size == polders.size
  check_drainage(land, polders)

  tide = world.weather.storm.height
  var wet = Set<Cell>(), ahead = List.filled_by(cell_count, cell => cell).filter(grid.is_on_edge)
  while ahead.pop() is some(cell) {
    if not land.is_upland[cell] and land.crest(cell) <= tide and wet.add(cell) {
      ahead.extend(sides_of(cell))
    }
  }

  for cell in 0..cell_count { expect land.is_flooded(cell, tide) == wet.has(cell) }
}

test "a snapshot whose dikes, sluices or water have been altered gives a world that keeps the rules" {
  world = World(1)
  var forged = world.snapshot()
  match each(0..6) {
    0 => forged.dikes[world.register.polders[1].outlet.sluice] = none
    1 => for stake in ring(30, 50, 40, 60) { forged.dikes[stake.cell] = Grade.summer }
    2 => forged.entries[1].outlet.sluice = at(5, 5)
    3 => forged.entries[1].inflows.clear()
    4 => forged.entries[0].is_drowned = true
    else => (forged.entries, forged.plans) = ([], [])
  }

  again = world.restored(forged) else panic("it should have been put right")
  check_the_rules(again)
}

test "a snapshot with impossible dates, deeds or places is refused" {
  world = World(1)
  var forged = world.snapshot()
  (farmed, wild) = (at(90, 92), at(5, 5))
  match each(0..10) {
    0 => forged.flood_years[wild] = 1599
    1 => forged.flood_years[farmed] = 1601
    2 => forged.first_years[farmed] = Int.min_value()
    3 => forged.entries[1].deed.number = 0
    4 => forged.deed_count = 1
    5 => forged.entries[0].deed.survey.along = vec2(0, 0)
    6 => forged.posts[wild] = vec2(50, 50)
    7 => forged.stock = 1 << 56
    8 => forged.passed_count = 1 << 56
    else => forged.plans.clear()
  }

  expect world.restored(forged) is none
}
