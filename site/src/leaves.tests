import shading { Vec2, vec2 }
import test_tabs { BrowserTab, css, wait }
import ./keeper
import ./looking { clay_account, date, is_on, look, open_chart, percent, point_at, trace_path }
import ./rules/atlas
import ./rules/coasts { order_stroke }
import ./rules/games { new_game, play_to, untouched_until, written }
import ./rules/grid { Cell, center_of }
import ./rules/paths { large_ring, round_both }

with test_tabs

fn title(tab: BrowserTab) -> Text { tab.texts(css(".heading h2"))[0] }

fn news(tab: BrowserTab) -> List<Text> { tab.texts(css(".heading li")) }

fn view_box(tab: BrowserTab) -> Text? { tab.attribute(css(".lettering"), "viewBox") }

test "the panels, the register and pointing all tell of the leaf's year" {
  set_time_limit(8m)
  tab = open_chart(kept: untouched_until(1614, time: 300))
  tab.click("Atlas")
  expect tab.texts(css(".folio")) == ["The atlas · leaf 15 of 15"]
  expect title(tab) == "The coast as it was in 1614"

  tab.click("Earlier leaf")
  expect date(tab) == "Anno 1613 · 345 acres won" and clay_account(tab) == [3968, 972, 2996]
  expect tab.texts(css(".drowned text")) == ["Samphire Polder", "drowned"]
  expect news(tab) == [
    "The tide reached 2.9 m, and flooded Samphire Polder.",
    "Samphire Polder lies open to the sea. Close its dike to win it back.",
  ]

  tab.press("left")
  expect date(tab) == "Anno 1612 · 697 acres won" and tab.is_visible("No news from 1611")
  expect tab.texts(css(".gauge .storm")) == ["Storm tide of 2.9 m in 1612"]
  expect tab.is_visible("Enough to flood Samphire Polder") and tab.count(css(".drowned text")) == 0

  tab.type("Year", "1608")
  expect clay_account(tab) == [3437, 987, 2450]
  expect news(tab) == ["The tide reached 2.3 m, and flooded Samphire Polder."]
  wait(1s)
  point_at(tab, vec2(110, 82))
  expect tab.is_visible("Samphire Polder: 352 acres, salted, floods at 2.2 m")
  tab.click("Register of polders")
  expect tab.texts(css("td"))[6..9] == ["Samphire Polder", "1591", "352"]
  tab.press("escape")
  expect title(tab) == "The coast as it was in 1608" and tab.count(css(".toast")) == 0
}

test "going on from a leaf asks first, and then that leaf is the game, also after a reload" {
  set_time_limit(8m)
  tab = open_chart(kept: untouched_until(1614, time: 30))
  tab.click("Let the reeve build")
  before = tab.stored(:local, keeper.key)
  tab.click("Atlas")
  tab.type("Year", "1611")
  tab.click("Go on from here")
  expect tab.has_text(css("dialog"), "3 years will be lost")
  tab.click("Cancel")
  expect tab.stored(:local, keeper.key) == before and title(tab) == "The coast as it was in 1611"

  tab.click("Go on from here")
  tab.click("Go back to 1611")
  wait(1s)
  expect clay_account(tab) == [3744, 987, 2757]
  expect is_on(tab, "Pause") and not is_on(tab, "Let the reeve build")
  tab.click("Winter dike")
  trace_path(tab, round_both)
  tab.pointer_up()
  tab.click("Go on")
  tab.click("Hurry the years")
  wait(11s)
  for _ in 0..2 {
    tab.click("Atlas")
    expect tab.texts(css(".folio")) == ["The atlas · leaf 14 of 14"]
    expect date(tab) == "Anno 1613 · 1,437 acres won" and clay_account(tab) == [4168, 2365, 1803]
    expect news(tab) == ["The tide reached 2.9 m, and every polder stayed dry."]
    tab.reload()
  }
}

fn open_copy(tab: BrowserTab, name: Str, contents: [u8]) {
  tab.add_file(name, "application/octet-stream", contents)
  tab.type(css("input[type=file]"), name)
}

test "a copy carries the game and its atlas over a new coast, and bad files change nothing" {
  set_time_limit(8m)
  var played = new_game(has_reeve: true)
  play_to(edit played, 1640)
  tab = open_chart(kept: written(played))
  tab.click("Atlas")
  tab.press("home")
  tab.click("Save a copy")
  [saved] = tab.downloads() else panic("there should be one download")
  expect saved.name == "land-from-the-tide-1640.atlas" and saved.text() == written(played)

  tab.click("Close the atlas")
  tab.click("Chart a new coast")
  tab.click("New coast")
  tab.click("Atlas")
  expect tab.texts(css(".folio")) == ["The atlas · leaf 1 of 1"]
  tab.hide()
  tab.show()
  new_coast = tab.stored(:local, keeper.key)
  picture: List<u8> = [0x89, 'P', 'N', 'G', 13, 10, 26, 10, 0, 0xff]
  for k, bad in [saved.body[..saved.body.size / 2], [], picture] {
    open_copy(tab, "bad{k}", bad)
    expect tab.has_text(css(".toast"), "isn't a copy of this game")
      and tab.count(css("dialog")) == 0
    wait(9s)
    expect tab.count(css(".toast")) == 0
  }

  open_copy(tab, "good", saved.body)
  tab.click("Cancel")
  tab.reload()
  expect tab.stored(:local, keeper.key) == new_coast

  tab.click("Atlas")
  open_copy(tab, "again", saved.body)
  tab.click("Open the copy")
  wait(1s)
  expect is_on(tab, "Pause") and is_on(tab, "Let the reeve build") and tab.is_visible("Go on")
  expect date(tab).starts_with("Anno 1640") and tab.stored(:local, keeper.key) == saved.text()
  tab.click("Atlas")
  expect tab.texts(css(".folio")) == ["The atlas · leaf 41 of 41"]
}

test "with the storage full, the page says so once, and the atlas and copies still work" {
  set_time_limit(8m)
  tab = open_chart()
  tab.set_storage_full(true)
  tab.click("Hurry the years")
  wait(11s)
  expect tab.count(css(".toast"), showing: "The game isn't being kept") == 1
  tab.click("Dismiss")
  wait(5s)
  tab.click("Atlas")
  expect title(tab) == "The coast as it was in 1603" and tab.count(css(".toast")) == 0
  tab.click("Save a copy")
  expect atlas.read_game(tab.downloads()[0].text())?.atlas.last_year() == 1603
}

test "the atlas fits a phone" {
  set_time_limit(8m)
  (width, height) = each((360, 740), (740, 360))
  tab = open_chart(has_touch: true, kept: untouched_until(1613))
  tab.resize(width, height)
  tab.tap("Atlas")
  panels = tab.bounding_boxes(css(".panel"))
  for box in panels + tab.bounding_boxes(css(".atlas :is(button, [type=range])")) {
    expect 0.0 <= box.x and box.x + box.width <= F64(width) and box.y + box.height <= F64(height)
  }

  expect panels.size == 4 and panels.all(box => panels.count(other => other.overlaps(box)) == 1)
  expect tab.bounding_box(css(".atlas")).height < 110.0
}

test "nothing can be ordered in the atlas, and closing it gives back the same moment" {
  set_time_limit(8m)
  var played = new_game()
  order_stroke(edit played.coast, round_both, job: :build(:sea_wall))
  play_to(edit played, 1602, time: 30)
  tab = open_chart(kept: written(played))
  tab.click("Go on")
  tab.press("a")
  tab.hide()
  tab.show()
  before = tab.stored(:local, keeper.key)

  wait(1s)
  expect tab.has_text(css(".cartouche"), "loads short") and not tab.is_visible("Pull up the stakes")
  trace_path(tab, large_ring)
  expect tab.count(css(".estimate")) == 0
  tab.pointer_up()
  for key in ["s", "r", "n", "f", "4", "home"] { tab.press(key) }
  expect clay_account(tab) == [2487, 987, 1500]
  wait(2s)

  // Escape pulls up the stakes once the atlas is closed, so holding it mustn't count twice.
  tab.key_down("escape")
  tab.key_repeat("escape")
  tab.key_up("escape")
  expect clay_account(tab) == [2747, 2729, 18] and tab.is_visible("Pull up the stakes")
  expect is_on(tab, "Summer dike") and not is_on(tab, "Pause") and not is_on(tab, "Hurry the years")
  tab.press("p")
  expect tab.stored(:local, keeper.key) == before
}

test "Play turns the leaves in order and stops at the last, and the view stays put" {
  set_time_limit(8m)
  tab = open_chart(kept: untouched_until(1603))
  wait(1s)
  tab.press("a")
  var views: List<Text?> = [view_box(tab)]
  for key in ["+", "shift+left"] {
    tab.press(key)
    expect not views.has(view_box(tab))
    views.push(view_box(tab))
  }

  trace_path(tab, large_ring[..2])
  tab.pointer_up()
  moved = view_box(tab)
  expect not views.has(moved)

  tab.click("Play")
  wait(300ms)
  for year in 1600..=1603 {
    expect title(tab) == "The coast as it was in {year}" and is_on(tab, "Play") == (year < 1603)
    wait(700ms)
  }

  tab.press_in(css("canvas"), "right")
  expect title(tab) == "The coast as it was in 1603"
  tab.press("home")
  tab.press_in("Year", "right")
  expect title(tab) == "The coast as it was in 1601" and view_box(tab) == moved
}

fn shows_names_at_once(tab: BrowserTab) -> Bool { tab.count(css(".lettering.at-once")) == 1 }

test "names don't wait for their fields under the note, on a leaf, or just after the atlas closes" {
  set_time_limit(8m)
  tab = open_chart(kept: untouched_until(1601))
  wait(1s)
  expect shows_names_at_once(tab)
  tab.click("Go on")
  expect not shows_names_at_once(tab)
  for _ in 0..2 {
    tab.press("a")
    expect shows_names_at_once(tab)
    tab.press("a")
    expect shows_names_at_once(tab)
    wait(400ms)
    expect shows_names_at_once(tab)
  }

  wait(200ms)
  expect not shows_names_at_once(tab)
}

// A summer dike is as ochre as any crop.
fn away_from_dikes(cells: [Cell]) -> List<Vec2> {
  cells.filter(cell => grid.around(cell).all(near => cells.has(near))).map(center_of)
}

test "a leaf is drawn at once with its fields, salt and dikes, and then the game is again" {
  set_time_limit(16m)
  var played = new_game()
  play_to(edit played, 1613, time: 450)
  (oldland, samphire) = (played.coast.register.polders[0], played.coast.register.drowned[0])
  (dry, exposed) = (away_from_dikes(oldland.cells), away_from_dikes(samphire.cells))
  tab = open_chart(kept: written(played))
  wait(1s)
  tab.press("a")
  tab.type("Year", "1605")
  look(tab)
  expect percent(tab, exposed, tint => tint.is_ochre()) >= 10
  expect percent(tab, exposed, tint => tint.is_pale() or tint.is_water()) <= 20

  tab.type("Year", "1608")
  look(tab)
  expect percent(tab, exposed, tint => tint.is_pale() or tint.is_water()) >= 60
  expect percent(tab, dry, tint => tint.is_pale() or tint.is_water()) <= 20

  tab.press("escape")
  look(tab)
  expect percent(tab, exposed, tint => tint.is_ochre() or tint.is_pale()) == 0
}
