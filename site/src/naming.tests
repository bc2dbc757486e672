// Renaming a polder in the register.
import shading { vec2 }
import test_tabs { BrowserTab, becomes_true, css, wait }
import ./keeper
import ./looking { clay_account, is_on, kept_game, open_chart, point_at }
import ./rules/coasts { order_stroke }
import ./rules/games { new_game, play_to, untouched_until, written }
import ./rules/paths { round_both }

with test_tabs

fn listed(tab: BrowserTab) -> List<Text> { tab.texts(css("td .named")) }

fn rename(tab: BrowserTab, name: Str, typed: Str) {
  tab.click("Rename {name}")
  tab.type(css("#new-name"), typed)
  tab.press("enter")
}

fn press_each(tab: BrowserTab, text: Str) {
  for letter in text.chars {
    tab.press(if letter == ' ' { "space" } else { "{letter}" })
  }
}

test "a name that's typed key by key shows at once, and sets off none of the game's keys" {
  set_time_limit(4m)
  tab = open_chart()
  tab.press("p")
  wait(1s)
  view_box = tab.attribute(css(".lettering"), "viewBox")
  tab.press("l")
  tab.press_in("Rename Samphire Polder", "enter")
  expect tab.value(css("#new-name")) == "Samphire Polder" and tab.is_focused(css("#new-name"))
  press_each(tab, "12345 pfsrlanh+")
  expect tab.value(css("#new-name")) == "12345 pfsrlanh+"
  for _ in 0..15 { tab.press("backspace") }
  press_each(tab, "Sara's Fen")
  tab.press("enter")
  expect tab.texts(css("td"))[6..9] == ["Sara's Fen", "1591", "352"]
  expect tab.is_focused("Rename Sara's Fen") and tab.count(css("dialog")) == 1
  expect tab.texts(css(".polder text")) == ["Oldland Polder", "1548", "Sara's Fen", "1591"]

  tab.press("escape")
  wait(1s)
  point_at(tab, vec2(110, 82))
  expect tab.is_visible("Sara's Fen: 352 acres, 47 loads a year, floods at 2.2 m")
  point_at(tab, vec2(90, 56))
  expect tab.has_text(css(".caption"), "Drag to draw a dike")
  expect clay_account(tab) == [2487, 987, 1500] and tab.count(css(".toast")) == 0
  expect tab.texts(css(".gauge .storm")) == ["Storm tide of 1.8 m in 1603"]
  expect is_on(tab, "Pause") and is_on(tab, "Summer dike")
  expect not is_on(tab, "Hurry the years") and not is_on(tab, "Let the reeve build")
  expect tab.attribute(css(".lettering"), "viewBox") == view_box
}

test "a refusal says why, and leaves the text to be put right" {
  set_time_limit(4m)
  tab = open_chart()
  tab.click("Register of polders")
  tab.click("Rename Samphire Polder")
  for (typed, reason) in [
    ("", "A polder needs a name."),
    ("   ", "A polder needs a name."),
    ("OLDLAND  POLDER", "Another polder is called Oldland Polder."),
    ("Nieuwe Mariënwaard Polder", "A name can have up to 24 characters, and this has 25."),
    ("\u{200b}", "A polder needs a name."),
    ("Oldland\u{200b} Polder", "Another polder is called Oldland Polder."),
    ("Sara\u{1}", "A name can't have a control character, and this has one."),
    ("\u{202e}Sara", "A name can't have a direction override, and this has one."),
    (
      "e{"\u{301}".repeat(300)}",
      "A name can have up to 240 code points, counting each accent and hidden mark, and this has 301.",
    ),
  ] {
    tab.type(css("#new-name"), typed)
    expect tab.count(css("#refusal")) == 0
    tab.click("Rename")
    expect tab.texts(css("#refusal")) == [reason]
    expect tab.value(css("#new-name")) == typed and tab.is_focused(css("#new-name"))
    expect listed(tab) == ["Oldland Polder", "Samphire Polder"]
  }

  tab.type(css("#new-name"), "SAMPHIRE POLDER")
  tab.click("Rename")
  rename(tab, "SAMPHIRE POLDER", "  Nieuw Mariënwaard Polder  ")
  rename(tab, "Oldland Polder", "Samphire Polder")
  expect listed(tab) == ["Samphire Polder", "Nieuw Mariënwaard Polder"]
  (table, page) = (tab.bounding_box(css("table")), tab.bounding_box(css(".book-page header")))
  expect table.width <= page.width
}

test "the forecast and the news have the new name, which stays taken when its polder drowns" {
  set_time_limit(4m)
  tab = open_chart(kept: untouched_until(1612, time: 400))
  expect tab.is_visible("Enough to flood Samphire Polder")
  tab.click("Register of polders")
  rename(tab, "Samphire Polder", "Sara's Fen")
  tab.click("Close")
  expect tab.is_visible("Enough to flood Sara's Fen")
  tab.click("Go on")
  expect becomes_true(8s, () => {
    tab.is_visible("The tide reached 2.9 m, and flooded Sara's Fen.")
  })

  expect tab.texts(css(".drowned text")) == ["Sara's Fen", "drowned"]
  tab.click("Register of polders")
  rename(tab, "Oldland Polder", "sara's fen")
  expect tab.texts(css("#refusal")) == ["A drowned polder is still called Sara's Fen."]
}

test "Escape leaves the name, the register and the stakes as they were" {
  set_time_limit(4m)
  var game = new_game()
  order_stroke(edit game.coast, round_both, job: :build(:sea_wall))
  tab = open_chart(kept: written(game))
  tab.click("Register of polders")
  tab.click("Rename Oldland Polder")
  press_each(tab, "Home")
  tab.key_down("escape")
  for _ in 0..3 { tab.key_repeat("escape") }
  tab.key_up("escape")
  expect listed(tab) == ["Oldland Polder", "Samphire Polder"] and tab.count(css(".naming")) == 0
  expect tab.is_focused("Rename Oldland Polder")

  tab.click("Rename Oldland Polder")
  expect tab.value(css("#new-name")) == "Oldland Polder"
  tab.click("Cancel")
  tab.press("escape")
  expect tab.count(css("dialog")) == 0 and tab.has_text(css(".cartouche"), "loads short")
  expect tab.stored(:local, keeper.key) == written(game)
}

test "renaming leaves the reeve at work and is kept at once, but a leaf can't be renamed" {
  set_time_limit(4m)
  tab = open_chart()
  tab.click("Let the reeve build")
  tab.click("Register of polders")
  rename(tab, "Oldland Polder", "Curlew Polder")
  rename(tab, "Samphire Polder", "lapwing polder")
  expect tab.count(css("td button")) == 2
  kept = kept_game(tab)
  expect kept.has_reeve and kept.coast.register.polders[1].deed.name() == "lapwing polder"

  tab.reload()
  wait(1s)
  expect is_on(tab, "Let the reeve build")
  expect tab.texts(css(".polder text")) == ["Curlew Polder", "1548", "lapwing polder", "1591"]
  tab.click("Atlas")
  tab.click("Register of polders")
  expect listed(tab) == ["Oldland Polder", "Samphire Polder"] and tab.count(css("td button")) == 0
}

test "on a phone, a polder is renamed by touch, and a refusal can be read in full" {
  set_time_limit(4m)
  widest = "W".repeat(24)
  tab = open_chart(has_touch: true, kept: untouched_until(1606))
  tab.resize(360, 740)
  tab.tap("Register of polders")
  tab.tap("Rename Samphire Polder")
  tab.type(css("#new-name"), widest)
  tab.tap("Rename")
  expect listed(tab) == ["Oldland Polder", widest]
  for box in tab.bounding_boxes(css(".named > *, .gauge .outlook")) {
    expect 0.0 <= box.x and box.x + box.width <= 360.0
  }

  tab.tap("Rename Oldland Polder")
  tab.type(css("#new-name"), widest)
  tab.tap("Rename")
  reason = tab.bounding_box(css("#refusal"))
  expect 0.0 <= reason.x and reason.x + reason.width <= 360.0 and reason.y + reason.height < 370.0
  for part in [".naming", "#refusal", ".book-page", ".gauge"] {
    expect not tab.overflows_horizontally(css(part))
  }
}

test "in a long register, a polder that a new name sorts out of view doesn't let keys through" {
  set_time_limit(8m)
  var game = new_game(has_reeve: true)
  play_to(edit game, 1660)
  order_stroke(edit game.coast, round_both, job: :build(:sea_wall))
  names = game.coast.register.polders.map(polder => polder.deed.name()).sorted()
  expect names.size > 25 and not game.coast.stakes.is_empty()
  tab = open_chart(kept: written(game))
  tab.click("Register of polders")
  tab.click(css("th button", text: "Polder"))
  rename(tab, names[0], "Zuider Polder")
  wait(1s)
  kept = tab.stored(:local, keeper.key)
  press_each(tab, "s")
  tab.press("escape")
  expect tab.count(css("dialog")) == 0 and tab.stored(:local, keeper.key) == kept
  expect tab.texts(css(".polder text")).has("Zuider Polder")
}
