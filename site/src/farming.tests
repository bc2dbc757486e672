// What the first coast yields as its dikes are changed, in the words that a player sees.
import shading { Vec2, vec2 }
import ./rules/coasts { finish_work, order_stroke, run_to }
import ./rules/helpers { at, names_and_years_of }
import ./rules/land { Job }
import ./rules/paths { across_half_of_oldland, from_the_sluice, round_both }
import ./rules/world { World }
import ./words { announcement, describe }

const in_oldland = at(90, 92)
const in_samphire = at(110, 82)

const between_the_two: List<Vec2> = [vec2(100.5, 86.5), vec2(101.5, 86.5)]

fn coast_in(year: Int) -> World {
  var coast = World(1)
  run_to(edit coast, year)
  coast
}

// Finishes a stroke, and returns what the player is told of it.
fn work(edit coast: World, path: [Vec2], job: Job) -> List<Text> {
  _ = coast.take_news()
  order_stroke(edit coast, path, job: job)
  finish_work(edit coast)
  coast.take_news().map(announcement)
}

fn build_dike(edit coast: World, path: [Vec2]) -> List<Text> {
  work(edit coast, path, :build(:summer))
}

fn dig(edit coast: World, path: [Vec2]) { _ = work(edit coast, path, :remove) }

test "new land keeps its good years when it's joined to an old polder" {
  var coast = coast_in(1604)
  expect build_dike(edit coast, from_the_sluice)
    == ["St Anna Polder is won from the sea: 302 acres."]
  expect coast.harvest() == 50 + 33 + 29 + 35

  dig(edit coast, [vec2(123.5, 84.5), vec2(123.5, 85.5)])
  expect describe(coast, in_samphire)
    == "Samphire Polder: 658 acres, 65 loads a year, floods at 2.2 m"
}

test "old land doesn't become new when it's joined to a younger polder" {
  var coast = World(1)
  dig(edit coast, between_the_two)
  for (year, loads) in [(1600, 80), (1602, 80), (1603, 62)] {
    run_to(edit coast, year)
    expect describe(coast, in_oldland)
      == "Samphire Polder: 701 acres, {loads} loads a year, floods at 2.2 m"
  }
}

test "half of Oldland is divided from it, and is as old as the other half" {
  var coast = World(1)
  expect build_dike(edit coast, across_half_of_oldland)
    == ["St Anna Polder is divided from Oldland Polder: 168 acres."]
  expect names_and_years_of(coast.register.polders)
    == ["Oldland Polder 1548", "Samphire Polder 1591", "St Anna Polder 1548"]
  expect [at(85, 92), at(98, 92)].map(cell => describe(coast, cell)).sorted() == [
    "Oldland Polder: 168 acres, 15 loads a year, floods at 3.3 m",
    "St Anna Polder: 168 acres, 16 loads a year, floods at 3.3 m",
  ]
}

test "a polder that's opened and closed again is won from the sea, and is no younger" {
  var coast = World(1)
  dig(edit coast, [vec2(71.5, 87.5), vec2(71.5, 88.5)])
  expect build_dike(edit coast, [
    vec2(72.5, 85.5), vec2(72.5, 88.5), vec2(71.5, 89.5), vec2(70.5, 91.5),
  ]) == ["Oldland Polder is won from the sea: 345 acres."]
  expect names_and_years_of(coast.register.polders)
    == ["Oldland Polder 1548", "Samphire Polder 1591"]
  expect describe(coast, in_oldland)
    == "Oldland Polder: 345 acres, 33 loads a year, floods at 2.2 m"
}

test "a dry polder keeps its harvest when it's joined to a salted one" {
  var coast = coast_in(1608)
  dig(edit coast, between_the_two)
  expect describe(coast, in_oldland)
    == "Samphire Polder: 701 acres, 33 loads a year, 352 acres salted, floods at 2.2 m"
  run_to(edit coast, 1609)
  expect describe(coast, in_oldland)
    == "Samphire Polder: 701 acres, 62 loads a year, floods at 2.2 m"
}

test "salted land stays salted when it's joined to a larger dry polder" {
  var coast = World(1)
  _ = build_dike(edit coast, [vec2(104.5, 76.5), vec2(104.5, 85.5)])
  run_to(edit coast, 1608)
  dig(edit coast, [vec2(92.5, 88.5), vec2(93.5, 88.5)])
  expect describe(coast, in_oldland)
    == "Oldland Polder: 526 acres, 33 loads a year, 177 acres salted, floods at 2.2 m"
}

test "fresh marsh isn't salted by the drowned polder that's ringed with it" {
  var coast = coast_in(1613)
  _ = build_dike(edit coast, round_both)
  expect describe(coast, in_samphire)
    == "Samphire Polder: 1095 acres, 100 loads a year, 352 acres salted, floods at 2.2 m"
  run_to(edit coast, 1614)
  expect describe(coast, in_samphire)
    == "Samphire Polder: 1095 acres, 130 loads a year, floods at 2.2 m"
}

test "a polder that lies open through a storm is salted all the same" {
  var coast = coast_in(1607)
  dig(edit coast, [vec2(100.5, 76.5), vec2(101.5, 76.5)])
  run_to(edit coast, 1608)
  expect build_dike(edit coast, [vec2(97.5, 76.5), vec2(105.5, 76.5)])
    == ["Samphire Polder is won from the sea: 352 acres."]
  expect describe(coast, in_samphire) == "Samphire Polder: 352 acres, salted, floods at 2.2 m"
  run_to(edit coast, 1609)
  expect describe(coast, in_samphire)
    == "Samphire Polder: 352 acres, 29 loads a year, floods at 2.2 m"
}
