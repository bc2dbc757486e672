// How the page puts things.
import ./rules/draft { Draft }
import ./rules/grid { Cell }
import ./rules/history { History }
import ./rules/names { Refusal, most_characters, most_code_points }
import ./rules/polder { Polder }
import ./rules/world { News, World }

// Rounds down, so the gauge never shows a dike's height before the water has reached it.
pub fn meters(centimeters: Int) -> Text {
  tenths = centimeters.floor_div(10).abs()
  sign = if centimeters < 0 { "−" } else { "" }
  "{sign}{tenths / 10}.{tenths % 10} m"
}

// Names a polder or two, and counts any more than that.
pub fn polders(names: [Text]) -> Text {
  if names.size <= 2 { names.join(" and ") } else { "{names.size} polders" }
}

pub fn announcement(news: News) -> Text {
  match news {
    :won(name, acres) => "{name} is won from the sea: {acres.with_commas()} acres."
    :divided(name, from, acres) => "{name} is divided from {from}: {acres.with_commas()} acres."
    :lost(name) => "{name} lies open to the sea. Close its dike to win it back."
    :storm(height, []) => "The tide reached {meters(height)}, and every polder stayed dry."
    :storm(height, flooded) => "The tide reached {meters(height)}, and flooded {polders(flooded)}."
  }
}

pub fn estimate(draft: Draft) -> Text {
  clay = draft.cost.abs().with_noun("load", "loads")
  if draft.cost < 0 {
    return if draft.exposed.is_empty() {
      "Returns {clay}"
    } else {
      "Returns {clay}, and gives {acres_in(draft.exposed)} to the sea"
    }
  }

  if draft.gained.is_empty() {
    "{clay}, and encloses nothing new"
  } else {
    "{clay}, and encloses {acres_in(draft.gained)}"
  }
}

fn acres_in(cells: [Cell]) -> Text { cells.size.with_noun("acre", "acres") }

pub fn reason(refusal: Refusal) -> Text {
  match refusal {
    :empty => "A polder needs a name."
    :control_character => "A name can't have a control character, and this has one."
    :direction_override => "A name can't have a direction override, and this has one."
    :too_many_code_points(count) => "A name can have up to {most_code_points} code points, counting each accent and hidden mark, and this has {count.with_commas()}."
    :too_long(count) =>
      "A name can have up to {most_characters} characters, and this has {count.with_commas()}."
    :taken(name, false) => "Another polder is called {name}."
    :taken(name, true) => "A drowned polder is still called {name}."
  }
}

pub fn describe(world: World, cell: Cell) -> Text {
  (land, year) = (world.land, world.weather.year())
  if land.is_upland[cell] { return "High ground, which no tide reaches" }
  if land.grade(cell) is some(grade) { return "{grade.label}, {meters(grade.crest)} high" }
  if world.register.polder_at(cell) is some(polder) {
    yield = yield_of(polder, world.register.history, year)
    return "{polder.deed.name()}: {polder.cells.size} acres, {yield}, floods at {meters(polder.sill(land))}"
  }

  if land.is_enclosed(cell) { return "Rough grass, too small to farm" }
  if world.marsh.is_ripe(cell) { return "Ripe salt marsh, which would make rich fields" }
  if world.marsh.growth[cell] > 0 { return "Young salt marsh, still taking root" }
  if land.bed[cell] < -95 {
    "Deep water, where a dike takes much clay"
  } else {
    "Bare flats, which would make poor fields"
  }
}

fn yield_of(polder: Polder, history: History, year: Int) -> Text {
  salted = polder.salted_acres(history, year)
  if salted == polder.cells.size { return "salted" }
  loads = "{polder.harvest(history, year).with_noun("load", "loads")} a year"
  if salted == 0 { loads } else { "{loads}, {salted.with_noun("acre", "acres")} salted" }
}

expect [220, 219, 0, -95].map(meters) == ["2.2 m", "2.1 m", "0.0 m", "−1.0 m"]
expect announcement(:storm(250, ["A", "B"])) == "The tide reached 2.5 m, and flooded A and B."
expect polders(["A", "B", "C"]) == "3 polders"
