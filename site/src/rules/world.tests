// First the helpers that need a world's private parts, which other files borrow, and then the tests
// of its work and its harvests. The rest are in storms, any_play, diary and snapshot.tests.
import bytes
import shading { vec2 }
import ./coasts { run_years }
import ./helpers { at, build, flats, ring }

// ## For other files

pub fn give_clay(edit world: World, loads: Size) { world.dig(loads) }

// The gang works, and no time passes.
pub fn work_one_shift(edit world: World) { world.work() }

// Builds at once, whatever it costs.
pub fn put_up(edit world: World, stakes: [Stake]) {
  world.dig(stakes.sum(stake => max(world.land.cost(stake), 0)))
  expect world.carry_out(stakes) == stakes.size
}

// Whether they're the same in every part, leaving aside what the player has yet to be shown.
pub fn are_just_alike(one: World, other: World) -> Bool {
  World { terrain, land, marsh, weather: now, register, posts, stakes, rng, revision: _, news: _ } =
    one
  (terrain, land, marsh, register) == (other.terrain, other.land, other.marsh, other.register)
    and (posts, stakes, rng.stand_in()) == (other.posts, other.stakes, other.rng.stand_in())
    and bytes.encode(now) == bytes.encode(other.weather)
}

// The same, leaving aside what the polders are called.
pub fn are_alike_but_for_names(one: World, other: World) -> Bool {
  are_just_alike(
    World { ..one, register: register.unnamed(one.register) },
    World { ..other, register: register.unnamed(other.register) },
  )
}

// ## Tests

fn World.advance_on_the_sea(edit self, grade: Grade) {
  line = advance.best_line(@land, @marsh) else panic("there should be marsh to ring")
  @order(posts_for(@land, line, :build(grade)))
}

test "every coast starts with two polders, and with marsh and clay enough for a third" {
  var world = World(each(1..=6))
  expect world.register.polders.size == 2 and world.land.works.stock == 1500

  // Silt would make the dike a little cheaper than its quote, so it's built between two seasons.
  world.step()
  world.advance_on_the_sea(:summer)
  cost = world.clay_wanted()
  for _ in 0..149 { world.step() }
  expect world.take_news() is [:won("St Anna Polder", acres)] and acres > 150
  expect world.land.works.stock == 1500 - cost
}

test "work that can't be paid for waits for the harvests" {
  var world = World(1)
  line = [vec2(8, 88), vec2(12, 72), vec2(55, 74), vec2(60, 90)]
  world.order(posts_for(world.land, line, :build(:sea_wall)))
  run_years(edit world, 1)
  expect world.register.polders.size == 2 and not world.stakes.is_empty()
  run_years(edit world, 7)
  expect world.register.polders.size == 3 and world.stakes.is_empty()
}

test "a harvest is dug once a year" {
  var world = World(1)
  (dug, harvest) = (world.land.works.dug, world.harvest())
  run_years(edit world, 2)
  expect harvest > village_loads and world.land.works.dug == dug + 2 * harvest
}

test "a low dike that's tucked behind the corner of another is no place for a breach" {
  var land = flats()
  grade = each(Grade.summer, Grade.sea_wall)
  (corner, tucked, exposed) = (at(10, 10), at(11, 11), at(30, 20))
  walls = ring(10, 10, 30, 30, grade: grade)
  build(edit land, walls.filter(stake => stake.cell != corner and stake.cell != exposed))
  build(edit land, [tucked, exposed].map(cell => Stake { cell, job: :build(:summer) }))
  expect lets_sea_in(land, exposed, 300) and not lets_sea_in(land, tucked, 300)
}
