import random
import shading { vec2 }
import ./coasts { order_anything }
import ./helpers { at, ring }
import ./models { check_the_rules }
import ./reeve
import ./world { World, are_just_alike, give_clay }

test "whatever is built, dug or drowned, a snapshot gives the very same world again" {
  set_time_limit(8m)
  seed = each(1..=3)
  var rng = random.new(seed), world = World(seed), drowned_count = 0, redug_count = 0
  bare = World.bare(seed)
  give_clay(edit world, 20_000)
  for _ in 0..16 * weather.ticks_per_year {
    if rng.chance(0.004) { order_anything(edit world, edit rng) }
    if rng.chance(0.001) { world.call_storm() }
    if rng.chance(0.001) { world.order(reeve.next_work(world)) }
    world.step()
    if not rng.chance(0.008) { continue }
    expect bare.restored(world.snapshot()) is some(again) and are_just_alike(again, world)
    drowned_count += world.register.drowned.size
    redug_count += world.register.polders.count(polder => polder.plan.redug is not none)
  }

  expect drowned_count > 0 and redug_count > 0
}

test "a snapshot whose dikes, sluices or water have been altered gives a world that keeps the rules" {
  world = World(1)
  var forged = world.snapshot()
  match each(0..6) {
    0 => forged.dikes[world.register.polders[1].outlet.sluice] = none
    1 => for stake in ring(30, 50, 40, 60) { forged.dikes[stake.cell] = Grade.summer }
    2 => forged.entries[1].outlet.sluice = at(5, 5)
    3 => forged.entries[1].inflows.clear()
    4 => forged.entries[0].is_drowned = true
    else => (forged.entries, forged.plans) = ([], [])
  }

  again = world.restored(forged) else panic("it should have been put right")
  check_the_rules(again)
}

test "a snapshot with impossible dates, deeds or places is refused" {
  world = World(1)
  var forged = world.snapshot()
  (farmed, wild) = (at(90, 92), at(5, 5))
  match each(0..10) {
    0 => forged.flood_years[wild] = 1599
    1 => forged.flood_years[farmed] = 1601
    2 => forged.first_years[farmed] = Int.min_value()
    3 => forged.entries[1].deed.number = 0
    4 => forged.deed_count = 1
    5 => forged.entries[0].deed.survey.along = vec2(0, 0)
    6 => forged.posts[wild] = vec2(50, 50)
    7 => forged.stock = 1 << 56
    8 => forged.passed_count = 1 << 56
    else => forged.plans.clear()
  }

  expect world.restored(forged) is none
}
