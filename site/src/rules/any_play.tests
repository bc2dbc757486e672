// What holds of the register while the first coast is played at random.
import random { Rng }
import ./coasts { order_anything }
import ./drainage { check_drainage }
import ./models { farmable_rooms }
import ./names
import ./weather
import ./world { World, are_alike_but_for_names, are_just_alike, give_clay, work_one_shift }

test "whatever is built, dug or breached, the register lists just the land that's walled in" {
  set_time_limit(4m)
  var rng = random.new(each(1..=3)), world = World(1), breach_count = 0
  for _ in 0..22 {
    world.call_storm()
    for tick in 0..weather.ticks_per_year {
      if tick == 0 { order_anything(edit world, edit rng) }
      (rises, is_idle) = (copy world.land.works.rises, world.stakes.is_empty())
      world.step()
      if world.land.works.rises == rises { continue }
      if is_idle { breach_count += 1 }
      polders = world.register.polders
      expect polders.map(polder => polder.cells.sorted()).sorted() == farmable_rooms(world.land)
      expect Set.of(polders.map(polder => polder.deed.name())).size == polders.size
      check_drainage(world.land, polders)
    }
  }

  expect breach_count > 0
}

test "whatever is built or dug, land that was in a polder already is never won or dated afresh" {
  set_time_limit(4m)
  var rng = random.new(each(1..=3)), world = World(1), division_count = 0
  give_clay(edit world, 100_000)
  for _ in 0..40 {
    order_anything(edit world, edit rng)
    while not world.stakes.is_empty() {
      before = copy world.register
      work_one_shift(edit world)
      news = world.take_news()
      for polder in world.register.polders {
        (deed, acres) = (polder.deed, polder.cells.size)
        if before.polders.any(other => other.deed.number == deed.number) { continue }
        whole = before.polders.first_where(other => {
          other.cells.size > acres and polder.cells.count(cell => other.cells.has(cell)) * 2 > acres
        })

        expect news.has(:won(deed.name(), acres)) == (whole is none)
        if whole is some(parent) {
          division_count += 1
          expect news.has(:divided(deed.name(), parent.deed.name(), acres))
          expect deed.year == parent.deed.year
          expect before.drowned.all(other => other.deed.number != deed.number)
        }
      }
    }
  }

  expect division_count > 0
}

// Gives some polder a name that another may have, or that's soon to come up on the usual list.
fn rename_anything(edit world: World, edit rng: Rng) {
  number = rng.choice(world.register.polders.map(polder => polder.deed.number)) else return
  place = world.register.clerk.next_place + rng.below(5)
  name = names.polder_name(max(place - 2, 0))
  typed = if rng.chance(0.5) { name.upper_ascii() } else { name }
  is_taken = (world.register.polders + world.register.drowned).any(
    other => other.deed.number != number and other.deed.name().equals_no_case_ascii(name)
  )
  if is_taken { expect world.rename(number, typed) fails _ } else { world.rename(number, typed) }
}

test "whatever is built, dug, drowned or renamed, no name is shared and nothing else changes" {
  set_time_limit(8m)
  var rng = random.new(each(1..=3)), world = World(1), drowned_count = 0
  give_clay(edit world, 100_000)
  var twin = copy world
  for _ in 0..16 * weather.ticks_per_year {
    if rng.chance(0.004) {
      var same_luck = copy rng
      order_anything(edit world, edit rng)
      order_anything(edit twin, edit same_luck)
    }

    if rng.chance(0.01) { rename_anything(edit world, edit rng) }
    world.step()
    twin.step()
    expect world.take_news().size == twin.take_news().size
    polders = world.register.polders + world.register.drowned
    expect Set.of(polders.map(polder => polder.deed.name().lower_ascii())).size == polders.size
    if not rng.chance(0.002) { continue }
    expect are_alike_but_for_names(world, twin)
    expect twin.restored(world.snapshot()) is some(again) and are_just_alike(again, world)
    drowned_count += world.register.drowned.size
  }

  expect are_alike_but_for_names(world, twin)
  expect world.register.clerk.passed_count() > 0 and drowned_count > 0
}
