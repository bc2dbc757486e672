import ./clay
import ./drainage { check_drainage }
import ./weather

fn govern_a_year(edit world: World) {
  for tick in 0..weather.ticks_per_year {
    if tick % 150 == 0 { world.order(next_work(world)) }
    world.step()
  }
}

test "in forty years the reeve wins much of the bay, and the rules hold all the while" {
  set_time_limit(4m)
  var world = World(each(1, 2))
  for _ in 0..40 {
    govern_a_year(edit world)
    works = world.land.works
    expect works.dug == works.rises.sum(clay.loads_in) + works.stock
    check_drainage(world.land, world.register.polders)
    for polder in world.register.polders {
      expect polder.cells.all(
        cell => world.land.is_enclosed(cell) and world.land.sills[cell] == polder.sill(world.land)
      )
      expect polder.drains.fields.sum(field => field.cells.size) == polder.cells.size
    }
  }

  expect world.register.acres() > 6000
}

test "he mends a gap before he does anything else" {
  var world = World(1)
  sluice = world.register.polders[1].outlet.sluice
  world.order(posts_for(world.land, [grid.center_of(sluice)], :remove))
  for _ in 0..30 { world.step() }
  expect world.take_news() == [:lost("Samphire Polder")]

  world.order(next_work(world))
  for _ in 0..30 { world.step() }
  expect world.take_news() is [:won("Samphire Polder", _)]
}
