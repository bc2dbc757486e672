// What the panels say as the game goes on.
import random
import shading { vec2 }
import test_tabs { becomes_true, css, wait }
import ./looking { clay_account, open_chart, point_at, trace_path }
import ./rules/draft { Draft }
import ./rules/grid
import ./rules/paths { large_ring }
import ./rules/world { World }
import ./words

with test_tabs

test "the cartouche shows clay going from stock into a dike, and a harvest bringing more" {
  set_time_limit(4m)
  tab = open_chart()

  // The first tick lays down silt, which changes the price a little.
  var coast = World(1)
  coast.step()
  (inherited, harvest) = (coast.land.works.in_dikes(), coast.harvest())
  cost = Draft(coast, large_ring, :build(:summer)).cost
  wait(1s)
  expect clay_account(tab) == [inherited + 1500, inherited, 1500]
  expect tab.is_visible("A harvest pays for {harvest} loads")

  trace_path(tab, large_ring)
  tab.pointer_up()
  wait(5s)
  expect tab.is_visible("St Anna Polder is won from the sea: 209 acres.")
  expect tab.is_visible("Anno 1600 · {coast.register.acres() + 209} acres won")
  point_at(tab, vec2(90, 56))
  expect tab.is_visible("St Anna Polder: 209 acres, 8 loads a year, floods at 2.2 m")
  wait(5s)
  paid = 1500 + harvest + 8
  expect clay_account(tab) == [inherited + paid, inherited + cost, paid - cost]
}

test "a ring that's said to enclose land does so, though the hand drifts as it lets go" {
  set_time_limit(4m)
  tab = open_chart()
  wait(1s)
  trace_path(tab, large_ring[..4] + [vec2(77, 52), vec2(76, 52)])
  is_promised = not tab.has_text(css(".estimate"), "encloses nothing new")
  tab.pointer_up()
  wait(5s)
  expect tab.has_text(css("main"), "St Anna Polder is won") == is_promised
}

test "a stroke is priced again when another kind of dike is chosen for it" {
  set_time_limit(4m)
  tab = open_chart()
  var coast = World(1)
  coast.step()
  wait(1s)
  trace_path(tab, large_ring)
  expect tab.is_visible(words.estimate(Draft(coast, large_ring, :build(:summer))))
  tab.press("3")
  expect tab.is_visible(words.estimate(Draft(coast, large_ring, :build(:sea_wall))))
}

fn first_figure(text: Str) -> Int? { text.cut(' ').0.replace(",", "").to_int() }

test "whatever the hand and the keys do last, the work that's ordered has the price that was shown" {
  set_time_limit(4m)
  var rng = random.new(1)
  tab = open_chart()
  wait(1s)
  tab.press("p")
  for _ in 0..12 {
    // This is always too dear, so the cartouche gives away the price of the order.
    tab.press("2")
    var place = vec2(150, 60)
    trace_path(tab, [vec2(20, 60), place])
    for _ in 0..3 {
      if rng.chance(0.3) { tab.press("{rng.between(2, 3)}") }
      if rng.chance(0.7) {
        place += vec2(F32(rng.between(-6, 6)), F32(rng.between(-6, 6))) / 5
        point_at(tab, place)
      }
    }

    shown = first_figure(tab.texts(css(".estimate"))[0]) else panic("there should be a price")
    tab.pointer_up()
    expect first_figure(tab.texts(css(".cartouche .alarm"))[0]) == shown - 1500
    tab.click("Pull up the stakes")
  }
}

test "a sea wall that can't be paid for waits, and its stakes can be pulled up" {
  set_time_limit(4m)
  tab = open_chart()
  wait(1s)
  tab.press("3")
  expect tab.attribute("Sea wall", "aria-pressed") == "true"
  trace_path(tab, large_ring)
  tab.pointer_up()
  wait(5s)
  expect tab.has_text(css(".cartouche"), "loads short")
  tab.click("Pull up the stakes")
  expect not tab.has_text(css(".cartouche"), "loads short")
}

test "a storm can be called, and time can be stopped or hurried" {
  set_time_limit(4m)
  tab = open_chart()
  expect tab.texts(css(".gauge .storm")) == ["Storm tide of 1.8 m in 1603"]
  tab.click("Call the storm")
  expect becomes_true(16s, () => tab.is_visible("Tide 1.8 m"))
  tab.click("Pause")
  wait(10s)
  expect tab.is_visible("Tide 1.8 m")
  tab.click("Pause")
  tab.click("Hurry the years")
  wait(2s)
  expect tab.is_visible("The tide reached 1.8 m, and every polder stayed dry.")
  expect tab.has_text(css(".date"), "Anno 1601")
}

test "the reeve sets to work if nobody else does, and stands down when the player draws" {
  set_time_limit(4m)
  tab = open_chart()
  wait(28s)
  expect tab.has_text(css(".caption"), "Drag to draw a dike")
    and not tab.has_text(css("main"), "St Anna")
  expect becomes_true(10s, () => tab.has_text(css("main"), "St Anna Polder is won"))
  expect tab.attribute("Let the reeve build", "aria-pressed") == "true"
  trace_path(tab, large_ring)
  tab.pointer_up()
  expect tab.attribute("Let the reeve build", "aria-pressed") == "false"
}

type Touch = wheel | tap | view_key | tool_key

test "the reeve leaves the clay alone if the player has touched anything" {
  set_time_limit(8m)
  tab = open_chart()
  wait(1s)
  match each(Touch.view_key, :wheel, :tap, :tool_key) {
    :wheel => tab.scroll_by(css("canvas"), 0.0, -200.0)
    :tap => tab.click(css("canvas"))
    :view_key => tab.press("+")
    :tool_key => tab.press("2")
  }

  wait(31s)
  expect tab.attribute("Let the reeve build", "aria-pressed") == "false"
}

test "the register lists each polder, and time stands still while it's open" {
  set_time_limit(4m)
  tab = open_chart()
  register = copy World(1).register
  oldland = register.polders[0]
  tab.click("Register of polders")
  wait(21s)
  expect tab.has_text(css(".date"), "Anno 1600")
  figures: List<Text> = [
    "{oldland.cells.size}",
    "{oldland.drains.fields.size}",
    "{oldland.harvest(register.history, 1600)}",
  ]
  expect tab.texts(css("td"))[..7]
    == ["Oldland Polder", "1548"] + figures + ["3.3 m", "Samphire Polder"]
  tab.click("Close")
  tab.click("How to play")
  expect tab.is_visible("How to win land")
  expect tab.has_text(css(".book-page"), "two cells thick is topped, but never torn")
  expect tab.has_text(css(".book-page"), "The atlas has a leaf for each year")
  expect tab.has_text(css(".book-page"), "Name the land that you win")
}

test "digging through a sea dike is warned of, and drowns the polder until a new coast is charted" {
  set_time_limit(4m)
  tab = open_chart()
  samphire = copy World(1).register.polders[1]
  sluice = grid.center_of(samphire.outlet.sluice)
  wait(1s)
  tab.click("Dig a dike away")
  trace_path(tab, [sluice - vec2(1, 0), sluice + vec2(2, 0)])
  expect tab.has_text(css(".estimate"), "gives {samphire.cells.size} acres to the sea")
  tab.pointer_up()
  wait(1s)
  expect tab.texts(css(".drowned text")) == ["Samphire Polder", "drowned"]

  tab.click("Chart a new coast")
  tab.click("New coast")
  wait(1s)
  expect tab.count(css(".drowned text")) == 0 and clay_account(tab).last() == 1500
}

test "the warning about digging keeps up with the dikes while the stroke is held" {
  set_time_limit(4m)
  tab = open_chart()
  wait(1s)
  trace_path(tab, large_ring)
  tab.pointer_up()
  wait(1s)
  tab.press("4")
  trace_path(tab, [vec2(88.5, 50.5), vec2(91.5, 50.5)])
  expect not tab.has_text(css(".estimate"), "to the sea")
  wait(4s)
  expect tab.has_text(css(".estimate"), "gives 209 acres to the sea")
}

test "the button for a new coast stands apart from the atlas, and has its words where they fit" {
  set_time_limit(4m)
  tab = open_chart()
  for (width, rows) in [(1141, 1), (1041, 1), (960, 1), (360, 2)] {
    tab.resize(width, 740)
    expect tab.is_visible(css(".toolbar span", text: "New coast")) == (width > 1140)
    expect tab.bounding_box(css(".toolbar")).height < 20.0 + 40.0 * F64(rows)
    (atlas, button) = (tab.bounding_box("Atlas"), tab.bounding_box("Chart a new coast"))
    expect button.y == atlas.y and button.x > atlas.x + atlas.width + 20.0
  }
}

test "the keys zoom the chart, and the hand drags it without building" {
  set_time_limit(4m)
  tab = open_chart()
  wait(1s)
  whole = tab.attribute(css(".lettering"), "viewBox")
  tab.press("+")
  tab.click("Move the chart")
  zoomed = tab.attribute(css(".lettering"), "viewBox")
  trace_path(tab, large_ring[..2])
  tab.pointer_up()
  wait(1s)
  expect whole != zoomed and tab.attribute(css(".lettering"), "viewBox") != zoomed
  expect clay_account(tab).last() == 1500
}

test "a second finger drops the stroke, and pinches the chart" {
  set_time_limit(4m)
  tab = open_chart(has_touch: true)
  wait(1s)
  tab.finger_down(css("canvas"), 400.0, 300.0)
  tab.finger_move(css("canvas"), 480.0, 300.0)
  expect tab.count(css(".estimate")) == 1
  tab.finger_down(css("canvas"), 520.0, 300.0, finger: 2)
  tab.finger_move(css("canvas"), 600.0, 300.0, finger: 2)
  tab.finger_up(finger: 2)
  tab.finger_up()
  wait(1s)
  expect tab.attribute(css(".lettering"), "viewBox") != "0 0 192 108"
  expect clay_account(tab).last() == 1500
}
