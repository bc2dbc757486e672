// What storms salt and breach, and what's said of them before and after.
import random
import shading { direction, vec2 }
import ./clay
import ./coasts { finish_work, order_anything, run_years }
import ./grid { cell_count, center_of }
import ./helpers { at, block, names_of, ring }
import ./land { Job, Stake, Tide }
import ./models { sides_of }
import ./polder { Polder }
import ./stroke { posts_for }
import ./weather
import ./world { World, give_clay, put_up }

// The first coast, at the start of the first year whose storm is at least this high.
fn before_storm(height: Tide) -> World {
  var world = World(1)
  while world.weather.storm.height < height or world.weather.year() < world.weather.storm.year {
    run_years(edit world, 1)
  }

  _ = world.take_news()
  world
}

// The work for each cell of summer dike, which on the first coast is Samphire's sea dike.
fn on_summer_dikes(world: World, job: Job) -> List<Stake> {
  List
    .filled_by(cell_count, cell => Stake { cell, job })
    .filter(stake => world.land.grade(stake.cell) == :summer)
}

// Whether all of it is salted. These tests never leave a polder partly salted.
fn is_salted(world: World, polder: Polder) -> Bool {
  salted = polder.salted_acres(world.register.history, world.weather.year())
  expect salted == 0 or salted == polder.cells.size
  salted > 0
}

fn names_where(world: World, is_wanted: fn(Polder) -> Bool) -> List<Text> {
  names_of(world.register.polders.filter(is_wanted))
}

test "a storm salts the polder that it tops for one harvest, and spares the taller one" {
  var world = World(1)
  while world.weather.storm.height < 220 or world.weather.year() < world.weather.storm.year {
    run_years(edit world, 1)
    expect world.take_news().all(news => news is :storm(_, []))
  }

  run_years(edit world, 1)
  expect world.take_news() is [:storm(_, ["Samphire Polder"])]
  (history, year) = (world.register.history, world.weather.year())
  [oldland, samphire] = world.register.polders else panic("both should stand")
  expect oldland.harvest(history, year) > 0
  expect [0, 1, 2].map(later => samphire.harvest(history, year + later) > 0) == [false, true, true]
}

test "a storm breaches a sea dike only if it stands 70 cm over it, and no clay is lost" {
  var world = World(1)
  in_dikes = world.land.works.in_dikes()
  while world.weather.storm.height < 290 or world.weather.year() < world.weather.storm.year {
    run_years(edit world, 1)
  }

  expect world.land.works.in_dikes() == in_dikes

  run_years(edit world, 1)
  expect world.take_news().last() == :lost("Samphire Polder")
  expect world.register.polders.map(polder => polder.deed.name()) == ["Oldland Polder"]
  works = world.land.works
  expect works.in_dikes() < in_dikes and works.dug == works.rises.sum(clay.loads_in) + works.stock
}

test "dividing a salted polder doesn't save the harvest of either part" {
  var world = before_storm(220)
  run_years(edit world, 1)
  put_up(edit world, block(104, 77, 104, 84))
  (history, year) = (world.register.history, world.weather.year())
  expect names_where(world, polder => polder.harvest(history, year) == 0)
    == ["Samphire Polder", "St Anna Polder"]
  expect names_where(world, polder => polder.harvest(history, year + 1) == 0) == []
}

test "a polder whose dike is raised just too late isn't said to have stayed dry" {
  var world = before_storm(220)
  while not is_salted(world, world.register.polders[1]) { world.step() }
  put_up(edit world, on_summer_dikes(world, :build(:winter)))
  run_years(edit world, 1)
  expect world.take_news() == [:storm(230, ["Samphire Polder"])]
}

test "a breach in a low dike spares the sea wall that it leans on" {
  var world = before_storm(290)
  weak_spot = at(41, 50)
  put_up(edit world, ring(30, 50, 40, 60, grade: :sea_wall) + ring(40, 50, 50, 60))
  put_up(
    edit world,
    ring(40, 50, 50, 60, grade: :sea_wall).filter(stake => stake.cell != weak_spot),
  )
  run_years(edit world, 1)
  expect [at(35, 55), at(45, 55)].map(cell => world.land.is_enclosed(cell)) == [true, false]
  expect world.register.polder_at(at(35, 55))?.deed.flooded_in is none
}

test "a slanting dike that's two cells thick is topped, but not torn" {
  var world = before_storm(290)
  middle = center_of(at(40, 55))
  corners = [vec2(-1, 0), vec2(0, -1), vec2(1, 0), vec2(0, 1), vec2(-1, 0)]
  twice_round = [F32(9), 8].flat_map(radius => corners.map(corner => middle + corner * radius))
  put_up(edit world, posts_for(world.land, twice_round, :build(:summer)).map(post => post.stake))
  run_years(edit world, 1)
  expect world.take_news() == [
    :won("St Anna Polder", 113),
    :storm(290, ["Samphire Polder", "St Anna Polder"]),
    :lost("Samphire Polder"),
  ]
}

test "a ring of any shape is torn if it's one cell thick, and loses no clay if it's two" {
  set_time_limit(4m)
  var rng = random.new(1), stormy = before_storm(290)
  while stormy.weather.time_of_year() < weather.high_water_time - 1 { stormy.step() }
  middle = center_of(at(40, 55))
  for _ in 0..20 {
    corners = List.filled_by(7, k => middle + direction(F32(k) * 0.9) * F32(rng.between(6, 14)))
    inner = posts_for(stormy.land, corners + corners[..1], :build(:summer)).map(post => post.stake)
    var thin = copy stormy
    put_up(edit thin, inner)

    outside = Set.of(inner.flat_map(stake => sides_of(stake.cell))).keys()
    outer = outside
      .filter(cell => thin.land.is_open(cell))
      .map(cell => Stake { cell, job: :build(:summer) })
    var thick = copy thin
    put_up(edit thick, outer)

    thin.step()
    thick.step()
    expect thin.land.is_open(at(40, 55))
    expect (inner + outer).all(stake => thick.land.has_dike(stake.cell))
  }
}

test "the forecast names just the polders that go under, and just those are salted" {
  var rng = random.new(each(1..=3)), world = World(1)
  while world.weather.storm.height < 220 { run_years(edit world, 1) }
  for _ in 0..6 { order_anything(edit world, edit rng) }
  give_clay(edit world, 10_000)
  finish_work(edit world)

  (forecast, year) = (world.threatened(), world.weather.storm.year)
  expect 0 < forecast.size < world.register.polders.size
  var seen_wet = Set<Text>()
  while world.weather.year() <= year {
    world.step()
    tide = world.weather.tide()
    wet = names_where(world, polder => polder.cells.any(cell => world.land.is_flooded(cell, tide)))
    seen_wet.extend(wet)
    expect names_where(world, polder => is_salted(world, polder)).sorted()
      == seen_wet.keys().sorted()
  }

  expect seen_wet == Set.of(forecast)
}

test "whatever is done to the dikes as a storm rises, its news names just the polders that got wet" {
  set_time_limit(4m)
  calm = before_storm(220)
  for job in [Job.build(:winter), Job.remove] {
    for time in 360..=weather.high_water_time by 15 {
      var world = copy calm, seen_wet = Set<Text>()
      while world.weather.time_of_year() < weather.high_water_time {
        if world.weather.time_of_year() == time { put_up(edit world, on_summer_dikes(world, job)) }
        world.step()
        tide = world.weather.tide()
        seen_wet.extend(
          names_where(world, polder => polder.cells.any(cell => world.land.is_flooded(cell, tide)))
        )
      }

      expect world.take_news().last() == :storm(230, seen_wet.keys())
    }
  }
}
