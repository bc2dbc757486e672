import ./grid { Cell }
import ./helpers { at }
import ./polder { Polder }
import ./reeve
import ./tracing {
  across_samphire, coast_after, from_the_sluice, round_both, round_the_sluice, waterlogged,
  way_to_sea,
}
import ./world { World }

fn sluices_of(coast: World) -> List<Cell> {
  coast.register.polders.map(polder => polder.outlet.sluice)
}

// For each polder, the others that its water crosses.
fn ways_of(coast: World) -> List<Text> {
  polders = coast.register.polders
  polders.map(polder => {
    way = way_to_sea(coast.land, polders, polder.outlet.outfall) else return "no way out"
    (way + ["sea"]).join(", ").replace(" Polder", "")
  })
}

fn field_shapes(polder: Polder) -> List<List<Cell>> {
  polder.drains.fields.map(field => field.cells.sorted()).sorted()
}

test "a sluice that's walled up moves to the sea dike, and its polder is otherwise the same" {
  (before, coast) = (World(1), coast_after([from_the_sluice]))
  expect ways_of(coast) == ["Samphire, sea", "sea", "sea"]
  expect coast.register.polders.map(polder => polder.cells.size) == [345, 352, 302]
  expect sluices_of(coast)[0] == at(83, 86)

  (was, samphire) = (before.register.polders[1], coast.register.polders[1])
  expect samphire.deed == was.deed and samphire.deed.year == 1591
  expect samphire.drains.fields.size == 58 and field_shapes(samphire) == field_shapes(was)
  expect samphire.harvest(1600) == was.harvest(1600)
}

test "polders that are ringed keep their sluices, and drain through the new one" {
  coast = coast_after([round_both])
  expect coast.register.polders[2].cells.size == 740
  expect sluices_of(coast) == [at(83, 86), at(112, 79), at(111, 70)]
  expect ways_of(coast) == ["Samphire, St Anna, sea", "St Anna, sea", "sea"]
}

test "a divided polder doesn't drain into one that drains into it" {
  coast = coast_after([round_both, across_samphire])
  expect coast.register.polders.map(polder => polder.cells.size) == [345, 177, 740, 167]
  expect ways_of(coast) == ["Samphire, St Anna, sea", "St Anna, sea", "sea", "St Anna, sea"]
  expect sluices_of(coast)[0] == at(83, 86) and sluices_of(coast)[2] == at(111, 70)
}

test "a sluice that's ringed by rough grass moves, and the grass stays unfarmed" {
  coast = coast_after([round_the_sluice])
  expect ways_of(coast) == ["Samphire, sea", "sea"] and sluices_of(coast)[1] != at(112, 79)
  expect coast.land.is_enclosed(at(112, 78)) and coast.register.polder_at(at(112, 78)) is none
}

test "on a coast that's left to the reeve, every polder's water always reaches the sea" {
  set_time_limit(4m)

  // The page calls him in at tick 900. If he begins a round later, he builds against a sluice.
  first_round = each(900, 1000)
  var coast = World(1)
  while coast.weather.year() <= 1640 {
    (tick, revision) = (coast.weather.tick, coast.revision)
    if tick == first_round or tick > first_round and tick % 200 == 0 {
      coast.order(reeve.next_work(coast))
    }

    coast.step()
    if coast.revision != revision { expect waterlogged(coast.land, coast.register.polders) == [] }
  }
}
