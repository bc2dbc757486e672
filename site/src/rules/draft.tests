import random
import shading { vec2 }
import ./helpers { at }
import ./tracing { round_both }
import ./world { News }

// A small ring out on the flats of the first coast.
const ring_path: List<Vec2> = [
  vec2(80.5, 50.5), vec2(88.5, 50.5), vec2(88.5, 56.5), vec2(80.5, 56.5), vec2(80.5, 50.5),
]

// Stakes out a stroke, and returns the price that was quoted for it.
fn draw(edit world: World, path: [Vec2], job: Job) -> Int {
  draft = Draft(world, path, job)
  world.order(draft.posts)
  draft.cost
}

fn finish_work(edit world: World) {
  while not world.stakes.is_empty() { world.step() }
}

test "a wall that's dug away and redrawn lower, all in one pause, is lowered" {
  var world = World(1)
  _ = draw(edit world, ring_path, :build(:sea_wall))
  finish_work(edit world)

  _ = draw(edit world, ring_path, :remove)
  _ = draw(edit world, ring_path, :build(:summer))
  finish_work(edit world)
  expect world.land.grade(at(84, 50)) == :summer and world.land.is_enclosed(at(84, 53))
}

test "however orders pile up, the work that's waiting costs just what was quoted" {
  set_time_limit(4m)
  var rng = random.new(1), world = World(1), quoted = 0
  _ = draw(edit world, ring_path, :build(:winter))
  finish_work(edit world)

  jobs = [Job.remove, :remove, :build(:summer), :build(:winter), :build(:sea_wall)]
  for _ in 0..100 {
    shift = vec2(F32(rng.between(0, 2) * 4), 0)
    quoted += draw(edit world, ring_path.map(place => place + shift), jobs[rng.below(jobs.size)])

    var land = copy world.land
    land.finish(world.stakes)
    expect land.works.in_dikes() - world.land.works.in_dikes() == quoted
    expect world.clay_wanted() == quoted
  }
}

// Plays on to the start of a year, and returns the news on the way.
fn news_until(edit world: World, year: Int) -> List<News> {
  while world.weather.year() < year { world.step() }
  world.take_news()
}

test "a sea wall that's traced over a summer dike leaves no low gap where the hand strays" {
  var world = World(1)
  rest: List<Vec2> = [vec2(100.5, 50.5), vec2(100.5, 62.5), vec2(80.5, 62.5), vec2(80.5, 50.5)]
  _ = draw(edit world, [vec2(80.5, 50.5)] + rest, :build(:summer))
  finish_work(edit world)

  row: F32 = each(48.5, 52.5)
  astray = [vec2(80.5, 50.5), vec2(86.5, 50.5), vec2(88.5, row), vec2(92.5, row), vec2(94.5, 50.5)]
  _ = draw(edit world, astray + rest, :build(:sea_wall))
  finish_work(edit world)
  st_anna = world.register.polders[2]
  expect (st_anna.deed.name(), st_anna.sill(world.land)) == ("St Anna Polder", 460)

  _ = news_until(edit world, 1612)
  expect news_until(edit world, 1613)
    == [:storm(290, ["Samphire Polder"]), :lost("Samphire Polder")]
}

const at_samphires_dike: List<Vec2> = [vec2(100.5, 76.5), vec2(103.5, 76.5)]

test "digging warns of the land that it opens, though a wall is waiting outside it" {
  var world = World(1)
  _ = draw(edit world, round_both, :build(:sea_wall))
  for _ in 0..150 { world.step() }
  expect Draft(world, at_samphires_dike, :remove).summary()
    == "Returns 30 loads, and gives 352 acres to the sea"

  _ = news_until(edit world, 1613)
  acres = world.register.acres()
  expect Draft(world, at_samphires_dike, :remove).summary() == "Returns 30 loads"
  _ = draw(edit world, at_samphires_dike, :remove)
  expect news_until(edit world, 1614) == [] and world.register.acres() >= acres
}
