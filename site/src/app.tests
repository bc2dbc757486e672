import shading { Vec2, vec2 }
import test_tabs { BrowserTab, becomes_true, css, open_tab, wait }
import ./chart/ditches { places_along }
import ./chart/labels
import ./chart/life
import ./chart/ornaments
import ./chart/scenery
import ./chart/signs { Kind, Sign }
import ./looking {
  brightness, hatching_contrast, is_hatched, look, open_chart, percent, point_at, tint_at,
  trace_path,
}
import ./rules/coasts { coast_after }
import ./rules/grid { Cell, cell_count, center_of }
import ./rules/land { Grade }
import ./rules/paths { from_the_sluice, large_ring }
import ./rules/polder { Polder, is_old_creek }
import ./rules/world { World }

with test_tabs

// The page begins with World(1), so a test makes its own to learn where things ought to be.
fn places_where(is_wanted: fn(Cell) -> Bool) -> List<Vec2> {
  var places = List<Vec2>()
  for cell in 0..cell_count {
    if not grid.is_on_edge(cell) and grid.neighbors(cell).all(is_wanted) {
      places.push(center_of(cell))
    }
  }

  places
}

test "the tide uncovers the flats and covers them again, but not the high marsh or the upland" {
  set_time_limit(16m)
  (tab, coast) = (open_chart(), World(1))
  land = coast.land
  deeps = places_where(cell => land.sills[cell] < -150)
  flats = places_where(cell => -60 < land.sills[cell] < 20)
  marsh =
    places_where(cell => land.is_open(cell) and coast.marsh.is_ripe(cell) and land.bed[cell] > 85)
  wait(5s)
  look(tab)
  expect percent(tab, deeps, tint => tint.is_water()) >= 85
  expect percent(tab, flats, tint => tint.is_sand()) >= 85

  wait(10s)
  look(tab)
  expect percent(tab, flats, tint => tint.is_water()) >= 85
  expect percent(tab, marsh, tint => tint.is_green()) >= 70
  expect percent(tab, places_where(cell => land.is_upland[cell]), tint => tint.is_water()) == 0
}

test "a browser that has no GPU is told so" {
  tab = open_tab("/")
  wait(1s)
  expect tab.is_visible("This page needs WebGPU.")
}

// Leaves out the places where a tree or a building stands in the way.
fn unhidden(coast: World, places: [Vec2]) -> List<Vec2> {
  standing = scenery.round_polders(coast, [], labels.all(coast.register)) + farm_signs(coast)
  places.filter(place => standing.all(sign => (sign.place - place).length() > sign.size))
}

fn farm_signs(coast: World) -> List<Sign> {
  lettering = labels.all(coast.register)
  coast.register.polders
    .flat_map(polder => scenery.in_polder(polder, lettering))
    .map(building => building.at(8, 0))
}

// Places on the northern slope of the dikes of one grade.
fn slopes_of(coast: World, grade: Grade) -> List<Vec2> {
  var places = List<Vec2>()
  for cell in 1..cell_count - 1 {
    if [cell - 1, cell, cell + 1].all(part => coast.land.grade(part) == grade) {
      places.push(coast.posts[cell] - vec2(0, 0.32))
    }
  }

  places
}

test "each dike is drawn where it stands, in the color of its grade" {
  set_time_limit(4m)
  (tab, coast) = (open_chart(), World(1))
  wait(1s)
  look(tab)
  expect percent(tab, slopes_of(coast, :summer), tint => tint.is_ochre()) >= 80
  stranded = slopes_of(coast, :winter)
    .filter(place => not coast.land.is_sea_dike(grid.cell_under(place + vec2(0, 0.32))))
  expect percent(tab, unhidden(coast, stranded), tint => tint.is_russet()) >= 80
}

// Places on a polder's cross ditches, where several fields drain through.
fn wide_ditches(coast: World, polder: Polder) -> List<Vec2> {
  var places = List<Vec2>()
  for k, course in polder.drains.courses {
    is_clear = not is_old_creek(coast.land, course.cell)
      and grid.neighbors(course.cell).all(cell => coast.land.is_enclosed(cell))
    if is_clear and polder.drains.flows[k] > 16 {
      places.push(polder.deed.survey.ruled_place(course.cell))
    }
  }

  places
}

test "a polder fills with ditches and with fields of several crops" {
  set_time_limit(16m)
  (tab, coast) = (open_chart(), World(1))
  ditches = unhidden(coast, wide_ditches(coast, coast.register.polders[0]))
  inside = places_where(cell => coast.land.is_enclosed(cell))
  wait(600ms)
  look(tab)
  expect percent(tab, ditches, tint => tint.is_water()) < 30
  expect percent(tab, inside, tint => tint.is_ochre()) == 0

  wait(6s)
  look(tab)
  expect percent(tab, ditches, tint => tint.is_water()) >= 90
  expect percent(tab, inside, tint => tint.is_ochre()) >= 10
  expect percent(tab, inside, tint => tint.is_green()) >= 20

  // The strips' borders are inked where each polder's own survey has them.
  for polder in coast.register.polders {
    middles = places_where(cell => polder.cells.has(cell))
    borders =
      unhidden(coast, middles.map(place => polder.deed.survey.ruled_place(grid.cell_under(place))))
    strips = borders.map(border => border + polder.deed.survey.along * 0.56)
    expect brightness(tab, borders) + 5 < brightness(tab, strips)
  }
}

test "when a sluice is walled up, the main drain is redrawn to the new one" {
  set_time_limit(4m)
  (tab, before, coast) = (open_chart(), World(1), coast_after([from_the_sluice]))
  old_drains = places_along(before.register.polders[1], 3)
  new_drain = unhidden(coast, places_along(coast.register.polders[1], 17)).filter(place => {
    old_drains.all(other => (other - place).length() > 0.5)
      and grid.around(grid.cell_under(place)).all(cell => coast.land.is_enclosed(cell))
  })

  wait(5s)
  look(tab)
  expect percent(tab, new_drain, tint => tint.is_water()) <= 50

  trace_path(tab, from_the_sluice)
  tab.pointer_up()
  wait(4s)
  look(tab)
  expect percent(tab, new_drain, tint => tint.is_water()) == 100
}

fn inside_the_ring() -> List<Vec2> { grid.cells_near(vec2(90.5, 56.5), 4).map(center_of) }

test "a ring that's drawn is priced and staked out, and once it's built the tide stays out" {
  set_time_limit(4m)
  tab = open_chart()
  wait(1s)
  trace_path(tab, large_ring[..4])
  expect tab.has_text(css(".estimate"), "encloses nothing new")
  point_at(tab, large_ring[4])
  expect tab.has_text(css(".estimate"), "encloses 209 acres")
  look(tab)
  expect tint_at(tab, vec2(90.5, 50.5)).is_red() and is_hatched(tab, inside_the_ring())

  tab.pointer_up()
  wait(14s)
  look(tab)
  expect tab.count(css(".estimate")) == 0
  expect percent(tab, inside_the_ring(), tint => tint.is_water()) <= 20
  expect percent(tab, inside_the_ring().map(place => place + vec2(18, 0)), tint => tint.is_water())
    >= 85
}

test "the wheel zooms in on the place under the pointer, to five times the size" {
  set_time_limit(4m)
  (tab, coast, middle) = (open_chart(), World(1), grid.map_size / 2)
  wait(5s)
  for _ in 0..10 { tab.scroll_by(css("canvas"), 0.0, -2000.0) }
  look(tab)

  in_view = grid.cells_near(middle, 18).filter(cell => (center_of(cell).y - middle.y).abs() < 10)
  channel = in_view.filter(cell => coast.land.sills[cell] < -130)
  flats = in_view.filter(cell => coast.land.sills[cell] > -60)
  expect percent(tab, channel.map(cell => middle.mix(center_of(cell), 5)), tint => tint.is_water())
    >= 85
  expect percent(tab, flats.map(cell => middle.mix(center_of(cell), 5)), tint => tint.is_sand())
    >= 85
}

test "a dike that's too low is flagged, and the storm floods its polder but not the one behind" {
  set_time_limit(16m)
  (tab, coast) = (open_chart(), World(1))
  [behind, in_front] = coast.register.polders.map(
    polder => places_where(cell => polder.cells.has(cell))
  ) else panic("there should be two polders")
  tab.click("Hurry the years")
  while not tab.is_visible("Enough to flood Samphire Polder") {
    tab.click("Call the storm")
    wait(1s)
  }

  tab.click("Hurry the years")
  tab.click("Call the storm")
  look(tab)
  expect percent(
    tab,
    slopes_of(coast, :summer).map(slope => slope - vec2(0, 0.29)),
    tint => tint.is_red(),
  ) >= 60

  expect is_hatched(tab, in_front) and not is_hatched(tab, behind)
  expect hatching_contrast(tab, in_front) > 70

  in_fair_weather = brightness(tab, behind)
  peak = tab.texts(css(".storm b"))[0]
  expect becomes_true(40s, () => tab.is_visible("Tide {peak}"))
  look(tab)
  expect percent(tab, in_front, tint => tint.is_water()) >= 90
  expect percent(tab, behind, tint => tint.is_water()) <= 25
  expect brightness(tab, behind) < in_fair_weather - 10
}

test "when a salted polder is joined to a dry one, only its own fields look salted" {
  set_time_limit(8m)
  (tab, coast) = (open_chart(), World(1))
  [dry, salted] = coast.register.polders.map(polder => places_where(cell => polder.cells.has(cell)))
    else panic("there should be two polders")
  tab.click("Hurry the years")
  while not tab.has_text(css("main"), "and flooded Samphire Polder") {
    tab.click("Call the storm")
    wait(1s)
  }

  // The puddles have dried by the next harvest, and the salt is still there.
  dug = clay_dug(tab)
  while clay_dug(tab) == dug { wait(looking.frame_time) }
  tab.click("Hurry the years")
  tab.click("Dig a dike away")
  trace_path(tab, [vec2(100.5, 86.5), vec2(102.5, 86.5)])
  tab.pointer_up()
  wait(1s)
  look(tab)
  expect tab.texts(css(".polder text")) == ["Samphire Polder", "1591"]
  expect percent(tab, dry, tint => tint.is_pale()) <= 10
  expect percent(tab, salted, tint => tint.is_pale()) >= 60

  point_at(tab, dry[0])
  expect tab.has_text(css(".caption"), "33 loads a year, 352 acres salted")
  expect tab.is_visible("A harvest pays for 83 loads")
  tab.click("Register of polders")
  expect tab.texts(css("td"))[4] == "33"
}

fn clay_dug(tab: BrowserTab) -> Text { tab.texts(css(".cartouche dd"))[0] }

// The same spot on each sign of one kind, measured in the sign's own square.
fn spots_on(all: [Sign], kind: Kind, spot: Vec2) -> List<Vec2> {
  all
    .filter(sign => sign.kind == kind)
    .map(sign => sign.place + spot * vec2(sign.size, sign.size.abs()))
}

test "woods, villages, farms, mills, the compass, names, sheep and ships are drawn" {
  set_time_limit(4m)
  (tab, coast) = (open_chart(), World(1))
  wait(8s)
  look(tab)

  on_land = scenery.on_upland(
    coast.terrain,
    List.filled_by(cell_count, cell => coast.terrain.inland(center_of(cell))),
  )
  expect percent(
    tab,
    spots_on(on_land, :tree, vec2(0, -0.2)),
    tint => tint.is_green() and tint.b < 125,
  ) >= 70
  expect percent(tab, spots_on(on_land, :house, vec2(0, -0.18)), tint => tint.is_red()) >= 90

  farms = farm_signs(coast)
  expect percent(tab, spots_on(farms, :house, vec2(0, -0.18)), tint => tint.is_red()) >= 90
  expect percent(tab, spots_on(farms, :mill, vec2(0, 0.7)), tint => tint.is_russet()) == 100

  expect tint_at(tab, ornaments.rose_center - vec2(0.35, 2.5)).is_red()
  expect tab.texts(css(".polder text")) == ["Oldland Polder", "1548", "Samphire Polder", "1591"]
  name = tab.bounding_box(css("text", text: "Oldland Polder"))
  middle =
    vec2(F32(name.x + name.width / 2.0), F32(name.y + name.height / 2.0)) / F32(looking.cell_pixels)
  expect coast.register.polders[0].cells.has(grid.cell_under(middle))

  moving = life.all(coast, 8)
  expect percent(tab, spots_on(moving, :sheep, vec2(0, 0)), tint => tint.is_white()) >= 60
  expect percent(tab, spots_on(moving, :ship, vec2(0.27, 0.1)), tint => tint.is_white()) == 100
}

// The places on the map under some spots of a text's box, which runs from 0 to 1 each way.
fn places_on(tab: BrowserTab, text: Str, spots: [Vec2]) -> List<Vec2> {
  box = tab.bounding_box(css("text", text: text))
  (corner, size) = (vec2(F32(box.x), F32(box.y)), vec2(F32(box.width), F32(box.height)))
  spots.map(spot => (corner + size * spot) / F32(looking.cell_pixels))
}

test "no farm or tree stands under Samphire's year on the opening chart" {
  set_time_limit(4m)
  tab = open_chart()
  wait(8s)
  look(tab)
  spots = List.filled_by(20, k => vec2(F32(k % 5 + 1) / 6, F32(k / 5 + 1) / 5))
  under = places_on(tab, "1591", spots)
  expect percent(tab, under, tint => tint.is_red() or tint.is_green() and tint.b < 105) == 0
}

test "names and years are set in the room that the scenery leaves for them" {
  set_time_limit(4m)
  tab = open_chart()
  wait(1s)
  for label in labels.all(World(1).register) {
    middle_line = places_on(tab, label.text, [vec2(0, 0.5), vec2(0.5, 0.5), vec2(1, 0.5)])
    expect middle_line.all(place => label.is_near(place, 0))
  }
}

test "so is a name of the player's, however wide its letters, and the farms make way while paused" {
  set_time_limit(4m)
  tab = open_chart()
  var coast = World(1)
  wait(8s)
  tab.press("p")
  tab.press("l")
  for name in [
    "Nieuw Mariënwaard Polder", "m".repeat(24), "Широкая пойма", "ШИРОКАЯ ПОЙМА", "🐑".repeat(8),
    "W".repeat(24), "MEADOWS OF WOMBWELL MOOR",
  ] {
    tab.click("Rename {coast.register.polders[0].deed.name()}")
    tab.type(css("#new-name"), name)
    tab.press("enter")
    coast.rename(0, name)
    label = labels.all(coast.register)[0]
    middle_line = places_on(tab, name, [vec2(0, 0.5), vec2(0.5, 0.5), vec2(1, 0.5)])
    expect middle_line.all(place => label.is_near(place, 0))
  }

  tab.press("escape")
  look(tab)
  (before, after) = (farm_signs(World(1)), farm_signs(coast))
  moved = after.filter(sign => not before.has(sign))
  expect percent(tab, spots_on(moved, :house, vec2(0, -0.18)), tint => tint.is_red()) == 100
}

test "a name that would have covered a sluice is set beside it" {
  set_time_limit(4m)
  across = [vec2(98.5, 76.5), vec2(98.5, 86.5)]
  (tab, coast) = (open_chart(), coast_after([across]))
  wait(1s)
  trace_path(tab, across)
  tab.pointer_up()
  wait(1s)
  name = labels.all(coast.register)[2]
  middle_line = places_on(tab, "Samphire Polder", [vec2(0, 0.5), vec2(0.5, 0.5), vec2(1, 0.5)])
  expect middle_line.all(place => name.is_near(place, 0))
  expect not name.is_near(center_of(coast.register.polders[1].outlet.sluice), 0.95)
}

test "a dike that's traced with a sea wall is redrawn as one, even after the GPU has been lost" {
  set_time_limit(4m)
  (tab, coast) = (open_chart(), World(1))
  slopes = slopes_of(coast, :summer).sorted_by(slope => slope.x)
  wait(1s)
  tab.click("Sea wall")
  trace_path(tab, [slopes[0], slopes[5], slopes[10]])
  tab.pointer_up()
  wait(1s)
  tab.lose_gpu(missing_for: 1s)
  wait(3s)
  look(tab)
  expect percent(tab, slopes[..10], tint => tint.b > tint.r > tint.g) >= 70
  expect percent(tab, slopes[16..], tint => tint.is_ochre()) >= 70
}
