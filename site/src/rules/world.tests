import shading { vec2 }
import ./clay

fn World.run(edit self, years: Int) {
  for _ in 0..years * weather.ticks_per_year { @step() }
}

fn World.advance_on_the_sea(edit self, grade: Grade) {
  line = advance.best_line(@land, @marsh) else panic("there should be marsh to ring")
  @order(posts_for(@land, line, :build(grade)))
}

test "every coast starts with two polders, and with marsh and clay enough for a third" {
  var world = World(each(1..=6))
  expect world.register.polders.size == 2 and world.land.works.stock == 1500

  // Silt would make the dike a little cheaper than its quote, so it's built between two seasons.
  world.step()
  world.advance_on_the_sea(:summer)
  cost = world.clay_wanted()
  for _ in 0..149 { world.step() }
  expect world.take_news() is [:won("St Anna Polder", acres)] and acres > 150
  expect world.land.works.stock == 1500 - cost
}

test "work that can't be paid for waits for the harvests" {
  var world = World(1)
  line = [vec2(8, 88), vec2(12, 72), vec2(55, 74), vec2(60, 90)]
  world.order(posts_for(world.land, line, :build(:sea_wall)))
  world.run(1)
  expect world.register.polders.size == 2 and not world.stakes.is_empty()
  world.run(7)
  expect world.register.polders.size == 3 and world.stakes.is_empty()
}

test "a harvest is dug once a year" {
  var world = World(1)
  (dug, harvest) = (world.land.works.dug, world.harvest())
  world.run(2)
  expect harvest > village_loads and world.land.works.dug == dug + 2 * harvest
}

test "a storm salts the polder that it tops for one harvest, and spares the taller one" {
  var world = World(1)
  while world.weather.storm.height < 220 or world.weather.year() < world.weather.storm.year {
    world.run(1)
    expect world.take_news().all(news => news is :storm(_, []))
  }

  world.run(1)
  expect world.take_news() is [:storm(_, ["Samphire Polder"])]
  year = world.weather.year()
  [oldland, samphire] = world.register.polders else panic("both should stand")
  expect oldland.harvest(year) > 0
  expect [0, 1, 2].map(later => samphire.harvest(year + later) > 0) == [false, true, true]
}

test "a storm breaches a sea dike only if it stands 70 cm over it, and no clay is lost" {
  var world = World(1)
  in_dikes = world.land.works.in_dikes()
  while world.weather.storm.height < 290 or world.weather.year() < world.weather.storm.year {
    world.run(1)
  }

  expect world.land.works.in_dikes() == in_dikes

  world.run(1)
  expect world.take_news().last() == :lost("Samphire Polder")
  expect world.register.polders.map(polder => polder.deed.name()) == ["Oldland Polder"]
  works = world.land.works
  expect works.in_dikes() < in_dikes and works.dug == works.rises.sum(clay.loads_in) + works.stock
}
