import random { Rng }
import shading { vec2 }
import ../words
import ./coasts { finish_work, run_to }
import ./games { clay_of, new_game, play_stroke }
import ./helpers { at }
import ./paths { from_the_sluice, round_both, small_ring }
import ./weather
import ./world { News }

// Stakes out a stroke as the page does, and returns the price that was quoted for it.
fn order_draft(edit world: World, path: [Vec2], job: Job) -> Int {
  draft = Draft(world, path, job)
  world.order(draft.posts)
  draft.cost
}

test "a wall that's dug away and redrawn lower, all in one pause, is lowered" {
  var world = World(1)
  _ = order_draft(edit world, small_ring, :build(:sea_wall))
  finish_work(edit world)

  _ = order_draft(edit world, small_ring, :remove)
  _ = order_draft(edit world, small_ring, :build(:summer))
  finish_work(edit world)
  expect world.land.grade(at(84, 50)) == :summer and world.land.is_enclosed(at(84, 53))
}

test "however orders pile up, the work that's waiting costs just what was quoted" {
  set_time_limit(4m)
  var rng = random.new(1), world = World(1), quoted = 0
  _ = order_draft(edit world, small_ring, :build(:winter))
  finish_work(edit world)

  jobs = [Job.remove, :remove, :build(:summer), :build(:winter), :build(:sea_wall)]
  for _ in 0..100 {
    shift = vec2(F32(rng.between(0, 2) * 4), 0)
    quoted += order_draft(
      edit world,
      small_ring.map(place => place + shift),
      jobs[rng.below(jobs.size)],
    )

    var land = copy world.land
    land.finish(world.stakes)
    expect land.works.in_dikes() - world.land.works.in_dikes() == quoted
    expect world.clay_wanted() == quoted
  }
}

// Plays on to the start of a year, and returns the news on the way.
fn news_until(edit world: World, year: Int) -> List<News> {
  run_to(edit world, year)
  world.take_news()
}

test "a sea wall that's traced over a summer dike leaves no low gap where the hand strays" {
  var world = World(1)
  rest: List<Vec2> = [vec2(100.5, 50.5), vec2(100.5, 62.5), vec2(80.5, 62.5), vec2(80.5, 50.5)]
  _ = order_draft(edit world, [vec2(80.5, 50.5)] + rest, :build(:summer))
  finish_work(edit world)

  row: F32 = each(48.5, 52.5)
  astray = [vec2(80.5, 50.5), vec2(86.5, 50.5), vec2(88.5, row), vec2(92.5, row), vec2(94.5, 50.5)]
  _ = order_draft(edit world, astray + rest, :build(:sea_wall))
  finish_work(edit world)
  st_anna = world.register.polders[2]
  expect (st_anna.deed.name(), st_anna.sill(world.land)) == ("St Anna Polder", 460)

  _ = news_until(edit world, 1612)
  expect news_until(edit world, 1613)
    == [:storm(290, ["Samphire Polder"]), :lost("Samphire Polder")]
}

test "a wall that stops in the fields is cut back to a lower dike, unless it's carried on to another" {
  var short = new_game(), long = new_game()
  (start, wall) = (vec2(104.5, 62.5), Job.build(:sea_wall))
  posts = Draft(short.coast, [start, vec2(104.5, 81.5)], wall).posts
  expect posts.size == 14 and posts.last()?.stake.cell == at(104, 75)
  expect play_stroke(edit short, [start, vec2(104.5, 81.5)], job: wall) == []
  expect short.coast.land.grade(at(104, 76)) == :summer
  expect clay_of(short.coast) == (2487, 1371, 1116)

  expect Draft(long.coast, [start, vec2(104.5, 82.5)], wall).posts.size == 24
  expect play_stroke(edit long, [start, vec2(104.5, 82.5)], job: wall)
    == ["St Anna Polder is divided from Samphire Polder: 167 acres."]
  expect clay_of(long.coast) == (2487, 1609, 878)
}

const at_samphires_dike: List<Vec2> = [vec2(100.5, 76.5), vec2(103.5, 76.5)]

test "digging warns of the land that it opens, though a wall is waiting outside it" {
  var world = World(1)
  _ = order_draft(edit world, round_both, :build(:sea_wall))
  for _ in 0..150 { world.step() }
  expect words.estimate(Draft(world, at_samphires_dike, :remove))
    == "Returns 30 loads, and gives 352 acres to the sea"

  _ = news_until(edit world, 1613)
  acres = world.register.acres()
  expect words.estimate(Draft(world, at_samphires_dike, :remove)) == "Returns 30 loads"
  _ = order_draft(edit world, at_samphires_dike, :remove)
  expect news_until(edit world, 1614) == [] and world.register.acres() >= acres
}

test "of two waiting cuts in one polder's dike, only the first warns" {
  var world = World(1)
  second = [vec2(116.5, 79.5), vec2(118.5, 80.5)]
  expect words.estimate(Draft(world, second, :remove))
    == "Returns 46 loads, and gives 352 acres to the sea"
  expect words.estimate(Draft(world, at_samphires_dike, :remove))
    == "Returns 30 loads, and gives 352 acres to the sea"

  _ = order_draft(edit world, at_samphires_dike, :remove)
  expect words.estimate(Draft(world, second, :remove)) == "Returns 46 loads"
  _ = order_draft(edit world, second, :remove)
  finish_work(edit world)
  expect world.take_news() == [:lost("Samphire Polder")] and clay_of(world) == (2487, 911, 1576)
}

test "a sea wall that ends on the corner of a waiting dike doesn't hold it up" {
  var world = World(1)
  _ = order_draft(edit world, from_the_sluice, :build(:summer))
  _ = order_draft(
    edit world,
    [vec2(170.5, 89.5), vec2(165.5, 66.5), vec2(130.5, 68.5)],
    :build(:sea_wall),
  )
  for _ in 0..150 { world.step() }
  expect world.take_news() == [:won("St Anna Polder", 302)]

  if each(false, true) {
    world.pull_up_stakes()
    expect news_until(edit world, 1601) == [] and world.register.polders.size == 3
  } else {
    expect news_until(edit world, 1606).has(:won("Curlew Polder", 847))
    expect world.stakes.is_empty() and world.land.grade(at(130, 68)) == :sea_wall
  }
}

// ## Any orders, on top of any others

// A ring, or for digging a part of one, on or near the first two polders. They're set on a coarse
// grid, so that they often meet.
fn any_path(edit rng: Rng, job: Job) -> List<Vec2> {
  corner = vec2(F32(rng.between(21, 28) * 4) + 0.5, F32(rng.between(16, 20) * 4) + 0.5)
  (across, down) = (vec2(F32(rng.between(2, 5) * 4), 0), vec2(0, F32(rng.between(2, 4) * 4)))
  ring = [corner, corner + across, corner + across + down, corner + down, corner]
  if job == :remove { ring[..2] } else { ring[..] }
}

fn any_dike(edit rng: Rng) -> Job { :build(land.Grade.all[rng.below(3)]) }

// The enclosed cells that come to lie open as the gang goes on, until it has dug all that it's to.
fn opened_by_the_gang(take world: World) -> Set<Cell> {
  all: List<Cell> = List.filled_by(cell_count, cell => cell)
  enclosed = all.filter(cell => world.land.is_enclosed(cell))
  while world.stakes.any(stake => stake.job == :remove) { world.step() }

  // The last shift may go on to build on a cell that it has opened, which then has the sea beside
  // it.
  Set.of(enclosed.filter(cell => grid.neighbors(cell).any(side => world.land.is_open(side))))
}

test "whatever stakes are waiting, digging opens just the land that its estimate gave" {
  set_time_limit(8m)
  var rng = random.new(each(1..=3)), warning_count = 0
  first = World(1)
  for _ in 0..6 {
    var world = copy first
    if rng.chance(0.5) { _ = order_draft(edit world, round_both, any_dike(edit rng)) }
    for _ in 0..8 {
      job = if rng.chance(0.5) { Job.remove } else { any_dike(edit rng) }
      (draft, opened_anyway) =
        (Draft(world, any_path(edit rng, job), job), opened_by_the_gang(world))
      world.order(draft.posts)
      opened = opened_by_the_gang(world).keys().filter(cell => not opened_anyway.has(cell))
      expect opened == draft.exposed
      if not opened.is_empty() { warning_count += 1 }
      for _ in 0..rng.below(2) * rng.below(60) { world.step() }
    }
  }

  expect warning_count > 0
}

test "however dikes share cells, none waits for a later one, and each cell ends at the tallest" {
  set_time_limit(8m)
  var rng = random.new(each(1..=3)), world = World(1), tallest = Map<Cell, Int>()
  for _ in 0..8 {
    // The estimate leaves out cells that will be tall enough anyway, and the reeve's orders don't.
    grade = land.Grade.all[rng.below(3)]
    path = any_path(edit rng, :build(grade))
    posts = if rng.chance(0.5) {
      Draft(world, path, :build(grade)).posts
    } else {
      posts_for(world.land, path, :build(grade))
    }

    var alone = copy world
    world.order(posts)
    for post in posts {
      tallest[post.stake.cell] = max(tallest.get(post.stake.cell) else 0, grade.crest)
    }

    // As long as the earlier dikes would have had work waiting, they're built just as fast.
    var both = copy world
    for _ in 0..weather.ticks_per_year {
      if alone.stakes.size < 2 { break }
      alone.step()
      both.step()
      expect both.land.works.rises == alone.land.works.rises
    }
  }

  built = finished(world.land, world.stakes)
  for cell, crest in tallest { expect built.crest(cell) == crest }
}
