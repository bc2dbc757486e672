// The game as the browser keeps it.
import test_tabs { BrowserTab, becomes_true, css, open_tab, wait }
import ./looking { clay_account, date, is_on, kept_game, open_chart, trace_path }
import ./rules/games { new_game, play_to, untouched_until, written }
import ./rules/paths { from_the_sluice, round_both }

with test_tabs

fn kept_tick(tab: BrowserTab) -> Int { kept_game(tab).coast.weather.tick }

test "a reload brings the game back paused, with a note and a button to go on" {
  set_time_limit(4m)
  tab = open_chart(kept: untouched_until(1604))
  wait(1s)
  trace_path(tab, from_the_sluice)
  tab.pointer_up()
  tab.click("Go on")
  wait(5s)
  expect tab.count(css(".note")) == 0 and not is_on(tab, "Pause")

  tab.reload()
  wait(10s)
  expect date(tab) == "Anno 1604 · 999 acres won" and clay_account(tab) == [2989, 1453, 1536]
  expect tab.texts(css(".polder text"))[4..] == ["St Anna Polder", "1604"]
  expect is_on(tab, "Pause") and tab.has_text(css(".note"), "as it stood in 1604")
  expect tab.count(css(".toast")) == 0
  tab.click("Go on")
  expect becomes_true(6s, () => clay_account(tab)[0] > 2989)
}

test "the game is kept at each order, on pausing, on hiding, and at the start of each year" {
  set_time_limit(4m)
  tab = open_chart()
  wait(1s)
  tab.click("Sea wall")
  trace_path(tab, round_both)
  tab.pointer_up()
  expect kept_game(tab).coast.stakes.size > 100
  tab.press("escape")
  expect kept_game(tab).coast.stakes.is_empty()
  tab.press("s")
  expect kept_game(tab).coast.weather.storm.year == 1600

  for act in 0..2 {
    before = kept_tick(tab)
    wait(1s)
    expect kept_tick(tab) == before
    if act == 0 { tab.hide() } else { tab.press("p") }
    expect kept_tick(tab) > before
    if act == 0 { tab.show() } else { tab.press("p") }
  }

  tab.press("f")
  expect becomes_true(6s, () => date(tab).starts_with("Anno 1601"))
  expect kept_tick(tab) == 600 and kept_game(tab).atlas.last_year() == 1601
  tab.press("r")
  expect kept_game(tab).has_reeve
}

test "the reeve's game goes on after a reload just as it would have" {
  set_time_limit(4m)
  var unbroken = new_game(has_reeve: true)
  play_to(edit unbroken, 1600, time: 400)
  tab = open_chart(kept: written(unbroken))
  expect is_on(tab, "Let the reeve build")
  for _ in 0..2 {
    tab.click("Go on")
    tab.press("f")
    wait(3s)
    tab.reload()
  }

  game = kept_game(tab)
  play_to(edit unbroken, game.coast.weather.year(), time: game.coast.weather.time_of_year())
  expect game.atlas.last_year() == 1601 and written(game) == written(unbroken)
}

test "the reeve doesn't start by himself in a game that has come back" {
  set_time_limit(4m)
  tab = open_chart(kept: untouched_until(1601, time: 280))
  tab.click("Go on")
  wait(3s)
  expect not is_on(tab, "Let the reeve build")
}

test "a newcomer who reloads is still shown how to begin, and the storm that they called" {
  set_time_limit(4m)
  tab = open_tab("/")
  tab.click("Call the storm")
  tab.reload()
  expect tab.texts(css(".gauge .storm")) == ["Storm tide of 1.8 m in 1600"]
  expect tab.is_visible("Go on") and tab.has_text(css(".caption"), "Drag to draw a dike")
}

test "a new coast replaces the kept game and its atlas, but only if the player agrees" {
  set_time_limit(4m)
  tab = open_chart(kept: untouched_until(1602))
  tab.click("Chart a new coast")
  tab.click("Cancel")
  expect kept_game(tab).atlas.last_year() == 1602
  tab.click("Chart a new coast")
  tab.click("New coast")
  expect kept_game(tab).atlas.last_year() == 1600 and kept_game(tab).coast.terrain.seed != 1
  expect tab.count(css(".note")) == 0 and not is_on(tab, "Pause")
}

test "a new coast ends a pause that was only for the note, but not the player's own" {
  set_time_limit(4m)
  tab = open_chart(kept: untouched_until(1601))
  expect tab.count(css(".note")) == 1 and is_on(tab, "Pause")
  tab.click("Chart a new coast")
  tab.click("New coast")
  wait(1s)
  tab.click("Pause")
  expect tab.count(css(".note")) == 0 and kept_tick(tab) > 0

  tab.click("Hurry the years")
  tab.click("Chart a new coast")
  tab.click("New coast")
  expect tab.count(css(".note")) == 0 and is_on(tab, "Pause") and is_on(tab, "Hurry the years")
}

test "if what was kept can't be read, the page says so and starts the first coast" {
  set_time_limit(4m)
  text = untouched_until(1601)
  tab = open_chart(kept: each("", text[..text.size / 2]))
  expect tab.has_text(css(".toast"), "couldn't be read")
  expect date(tab) == "Anno 1600 · 697 acres won" and not is_on(tab, "Pause")
}
