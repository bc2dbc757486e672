import ../rules/coasts { coast_after, finish_work, order_stroke }
import ../rules/games { new_game, play_to }
import ../rules/helpers { at }
import ../rules/paths { across_samphire, from_the_sluice, round_both }
import ../rules/reeve
import ../rules/weather
import ./ditches
import ./pen

// Places all over a line of lettering.
fn inked(line: Label) -> List<Vec2> {
  var places = List<Vec2>()
  for k in 0..=line.text.size {
    for height in [F32(-0.2), 0.3, 0.75] {
      offset = vec2((F32(k) - F32(line.text.size) / 2) / 2, -height) * line.size
      places.push(line.place + offset.rotate(line.along))
    }
  }

  places
}

fn standing(coast: World) -> List<Sign> {
  inland = List.filled_by(cell_count, cell => coast.terrain.inland(center_of(cell)))
  lettering = labels.all(coast.register)
  round_polders(coast, on_upland(coast.terrain, inland), lettering)
    + coast.register.polders
      .flat_map(polder => in_polder(polder, lettering))
      .map(building => building.at(99, 0))
}

fn lettered_over(coast: World) -> List<signs.Kind> {
  ink = labels.all(coast.register).flat_map(line => inked(line))
  standing(coast)
    .filter(sign => ink.any(place => (place - sign.place).length() < sign.size))
    .map(sign => sign.kind)
}

test "no mill, farm, tree or sluice is lettered over, as the reeve wins polders and the sea drowns them" {
  set_time_limit(4m)
  var coast = World(each(1..=4))
  for _ in 0..15 {
    for tick in 0..weather.ticks_per_year {
      if tick % 200 == 0 { coast.order(reeve.next_work(coast)) }
      coast.step()
    }

    expect lettered_over(coast) == []
  }

  sluices = coast.register.polders.map(polder => center_of(polder.outlet.sluice))
  for sluice in sluices { order_stroke(edit coast, [sluice], job: :remove) }
  finish_work(edit coast)
  expect not coast.register.drowned.is_empty() and lettered_over(coast) == []
}

test "nor is one when a polder is divided, or its sluice moves" {
  expect lettered_over(
    each(coast_after([round_both, across_samphire]), coast_after([from_the_sluice]))
  ) == []
}

test "nor is one under a long name of the player's" {
  var coast = World(1)
  coast.rename(each(0, 1), each("Nieuw Mariënwaard Polder", "MEADOWS OF WOMBWELL MOOR"))
  expect lettered_over(coast) == [] and standing(coast).count(sign => sign.kind == :mill) == 2
}

test "a mill moves aside for the lettering, and isn't left out" {
  expect standing(World(each(1..=7))).count(sign => sign.kind == :mill) == 2
}

test "farms stay where they are when a sluice moves" {
  [before, after] = [World(1), coast_after([from_the_sluice])].map(coast => {
    in_polder(coast.register.polders[1], [])
      .map(building => building.sign)
      .filter(sign => sign.kind == :house)
  }) else panic("there should be two")

  expect before.size > 0 and after == before
}

test "a mill that moves aside doesn't land on a farm" {
  coast = coast_after([from_the_sluice])
  buildings = in_polder(coast.register.polders[1], unmoved(coast))
  mill =
    buildings.first_where(building => building.sign.kind == :mill) else panic("there's no mill")
  expect buildings.count(building => (building.sign.place - mill.sign.place).length() < 2.5) == 1
}

test "a name that moves aside for a sluice stays in its polder" {
  column = each(F32(96.5), 98.5)
  coast = coast_after([[vec2(column, 76.5), vec2(column, 86.5)]])
  sluices = labels.sluices_in(coast.register)
  [moved] = coast.register.polders.filter(
    polder => labels.usual_setting(polder, sluices) != labels.usual_setting(polder, [])
  ) else panic("one name should have moved")

  expect lettered_over(coast) == []
  expect labels.usual_setting(moved, sluices)
    .all(line => moved.cells.has(grid.cell_under(line.place)))
}

test "a name stays where it is if no sluice is near, or if there's no room elsewhere" {
  register = copy World(1).register
  oldland = register.polders[0]
  sluices = each(labels.sluices_in(register), oldland.cells.map(center_of))
  expect labels.usual_setting(oldland, sluices).map(line => grid.cell_under(line.place))
    == [at(91, 91), at(91, 94)]
}

// The lettering that lies across a drawn ditch of at least this width.
fn across_drains(coast: World, lettering: [Label], least_width: F32) -> List<Text> {
  drains = ditches.all(coast).filter(ditch => ditch.width >= least_width)
  lettering
    .filter(line => inked(line).any(place => {
      drains.any(drain => pen.distance_to_segment(place, drain.from, drain.to) < 0.5)
    }))
    .map(line => line.text)
}

fn unmoved(coast: World) -> List<Label> {
  sluices = labels.sluices_in(coast.register)
  coast.register.polders.flat_map(polder => labels.usual_setting(polder, sluices))
}

test "on the opening chart, names and years move off the main drains, and stay in their polders" {
  coast = World(1)
  expect across_drains(coast, unmoved(coast), 0.22).has("Oldland Polder")
  expect across_drains(coast, labels.all(coast.register), 0.22) == []
  for k, line in labels.all(coast.register) {
    expect coast.register.polders[k / 2].cells.has(grid.cell_under(line.place))
  }
}

test "most of the reeve's lettering that lay across a wide drain moves, and none moves onto one" {
  set_time_limit(4m)
  var game = new_game(each(1, 2), has_reeve: true)
  play_to(edit game, 1620)
  (coast, usual, lettering) = (game.coast, unmoved(game.coast), labels.all(game.coast.register))
  expect across_drains(coast, lettering, 0.39).size * 2 < across_drains(coast, usual, 0.39).size
  expect across_drains(coast, lettering.filter(line => not usual.has(line)), 0.39) == []
}
