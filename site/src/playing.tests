// What the panels say as the game goes on.
import shading { vec2 }
import test_tabs { BrowserTab, becomes_true, css, wait }
import ./looking { open_chart, point_at, ring_path, trace_path }
import ./rules/draft { Draft }
import ./rules/world { World }

with test_tabs

fn clay_account(tab: BrowserTab) -> List<Int> {
  tab.texts(css(".cartouche dd")).filter_map(figure => figure.replace(",", "").to_int())
}

test "the cartouche shows clay going from stock into a dike, and a harvest bringing more" {
  set_time_limit(4m)
  tab = open_chart()

  // The first tick lays down silt, which changes the price a little.
  var coast = World(1)
  coast.step()
  (inherited, harvest) = (coast.land.works.in_dikes(), coast.harvest())
  cost = Draft(coast, ring_path, :build(:summer)).cost
  wait(1s)
  expect clay_account(tab) == [inherited + 1500, inherited, 1500]
  expect tab.is_visible("A harvest pays for {harvest} loads")

  trace_path(tab, ring_path)
  tab.pointer_up()
  wait(5s)
  expect tab.is_visible("St Anna Polder is won from the sea: 209 acres.")
  expect tab.is_visible("Anno 1600 · {coast.register.acres() + 209} acres won")
  point_at(tab, vec2(90, 56))
  expect tab.is_visible("St Anna Polder: 209 acres, 8 loads a year, floods at 2.2 m")
  wait(5s)
  paid = 1500 + harvest + 8
  expect clay_account(tab) == [inherited + paid, inherited + cost, paid - cost]
}

test "a sea wall that can't be paid for waits, and its stakes can be pulled up" {
  set_time_limit(4m)
  tab = open_chart()
  wait(1s)
  tab.press("3")
  expect tab.attribute("Sea wall", "aria-pressed") == "true"
  trace_path(tab, ring_path)
  tab.pointer_up()
  wait(5s)
  expect tab.has_text(css(".cartouche"), "loads short")
  tab.click("Pull up the stakes")
  expect not tab.has_text(css(".cartouche"), "loads short")
}

test "a storm can be called, and time can be stopped or hurried" {
  set_time_limit(4m)
  tab = open_chart()
  expect tab.texts(css(".gauge .storm")) == ["Storm tide of 1.8 m in 1603"]
  tab.click("Call the storm")
  expect becomes_true(16s, () => tab.is_visible("Tide 1.8 m"))
  tab.click("Pause")
  wait(10s)
  expect tab.is_visible("Tide 1.8 m")
  tab.click("Pause")
  tab.click("Hurry the years")
  wait(2s)
  expect tab.is_visible("The tide reached 1.8 m, and every polder stayed dry.")
  expect tab.has_text(css(".date"), "Anno 1601")
}

test "the reeve sets to work if nobody else does, and stands down when the player draws" {
  set_time_limit(4m)
  tab = open_chart()
  wait(28s)
  expect tab.has_text(css(".caption"), "Drag to draw a dike")
    and not tab.has_text(css("main"), "St Anna")
  expect becomes_true(10s, () => tab.has_text(css("main"), "St Anna Polder is won"))
  expect tab.attribute("Let the reeve build", "aria-pressed") == "true"
  trace_path(tab, ring_path)
  tab.pointer_up()
  expect tab.attribute("Let the reeve build", "aria-pressed") == "false"
}
