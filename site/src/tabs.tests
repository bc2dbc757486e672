// Several tabs, which share one kept game.
import random
import test_tabs { BrowserTab, becomes_true, css, open_tab, wait }
import ./keeper
import ./looking { date, is_on, kept_game, open_chart }
import ./rules/atlas
import ./rules/games { new_game, play_to, untouched_until, written }

with test_tabs

// The buttons of the question, if it's being asked.
fn choices(tab: BrowserTab) -> List<Text> { tab.texts(css(".rival button")) }

fn stored(tab: BrowserTab) -> Text? { tab.stored(:local, keeper.key) }

fn play_on_to_1606() {
  tab = open_chart()
  tab.click("Go on")
  tab.click("Hurry the years")
  expect becomes_true(30s, () => date(tab).starts_with("Anno 1606"))
  tab.close()
}

// A tab that was left at 1601, and is shown again after another has played on to 1606.
fn left_behind(is_running: Bool) -> BrowserTab {
  tab = open_chart(kept: untouched_until(1601), has_gpu: is_running)
  if is_running { tab.click("Go on") }
  wait(1s)
  tab.hide()
  play_on_to_1606()
  tab.show()
  expect is_on(tab, "Pause")
  expect choices(tab) == ["Take up the kept game, in 1606", "Go on with this one, in 1601"]
  tab
}

test "an old tab asks, and if it's closed with no answer the newer game comes back whole" {
  set_time_limit(8m)
  old_tab = left_behind(is_running: each(false, true))
  for key in ["escape", "escape", "enter", "p", "s"] { old_tab.press(key) }
  wait(25s)
  expect choices(old_tab).size == 2 and date(old_tab).starts_with("Anno 1601")
  old_tab.hide()
  old_tab.show()
  old_tab.close()

  tab = open_tab("/")
  expect date(tab).starts_with("Anno 1606") and choices(tab) == []
  tab.click("Atlas")
  expect tab.texts(css(".folio")) == ["The atlas · leaf 7 of 7"]
}

test "the game that's chosen is the one that the tab shows, and that a reload brings back" {
  set_time_limit(8m)
  (choice, year) =
    each(("Take up the kept game, in 1606", 1606), ("Go on with this one, in 1601", 1601))
  tab = left_behind(is_running: false)
  tab.click(choice)
  for _ in 0..2 {
    expect date(tab).starts_with("Anno {year}") and choices(tab) == []
    expect is_on(tab, "Pause") and tab.has_text(css(".note"), "as it stood in {year}")
    tab.reload()
  }
}

test "a tab that's only looked at makes no other ask, and nor is a lone tab asked" {
  set_time_limit(8m)
  (is_new, is_hidden) = (each(false, true), each(false, true))
  tab = if is_new { open_chart() } else { open_chart(kept: untouched_until(1601)) }
  if not is_new { tab.click("Go on") }
  wait(1s)
  if is_hidden { tab.hide() }
  other = open_chart(has_gpu: false)
  other.click("Atlas")
  wait(1s)
  other.close()
  if is_hidden { tab.show() }
  expect choices(tab) == [] and not is_on(tab, "Pause")

  before = stored(tab)
  tab.click("Call the storm")
  expect stored(tab) != before
  tab.hide()
  tab.show()
  expect choices(tab) == [] and not is_on(tab, "Pause")
  tab.reload()
  expect choices(tab) == []
}

test "a tab that hasn't heard of another's game asks before it would keep its own" {
  set_time_limit(8m)
  (newer, newest) = (untouched_until(1603), untouched_until(1604))
  tab = open_chart(kept: untouched_until(1601, time: 560))
  tab.click("Go on")
  tab.store(:local, keeper.key, newer, is_heard: false)
  match each(0..3) {
    0 => tab.click("Call the storm")
    1 => wait(3s)
    else => {
      tab.hide()
      tab.show()
    }
  }

  expect is_on(tab, "Pause") and stored(tab) == newer
  expect choices(tab)[0] == "Take up the kept game, in 1603"

  // The answer is only about the game that the question named.
  tab.store(:local, keeper.key, newest, is_heard: false)
  tab.click(choices(tab)[1])
  expect stored(tab) == newest and choices(tab)[0] == "Take up the kept game, in 1604"
  tab.click(choices(tab)[0])
  expect date(tab).starts_with("Anno 1604") and choices(tab) == []
}

test "a tab isn't asked about the very game that it has, and goes on keeping it" {
  set_time_limit(8m)
  var played = new_game()
  tab = open_chart(kept: written(played), has_gpu: false)
  tab.set_storage_full(true)
  tab.click("Call the storm")
  tab.set_storage_full(false)
  played.coast.call_storm()
  tab.store(:local, keeper.key, written(played))
  tab.click("Let the reeve build")
  expect choices(tab) == [] and stored(tab) != written(played)
}

test "taking up the kept game closes whatever was open on the old one" {
  set_time_limit(8m)
  tab = open_chart(kept: untouched_until(1601), has_gpu: false)
  tab.resize(360, 640)
  if each(false, true) {
    tab.click("Atlas")
  } else {
    tab.click("Register of polders")
    tab.click("Rename Samphire Polder")
  }

  tab.store(:local, keeper.key, untouched_until(1613))
  expect not tab.overflows_horizontally(css(".rival"))
  tab.click("Take up the kept game, in 1613")
  expect date(tab) == "Anno 1613 · 345 acres won" and tab.count(css("dialog, .atlas")) == 0
}

test "another tab's game that can't be read isn't written over without a question either" {
  set_time_limit(8m)
  text = untouched_until(1601)
  tab = open_chart(kept: text, has_gpu: false)
  has_year = each(false, true)
  other: Text = if has_year { "{text}0" } else { "Land From the Tide, atlas 2\n" }
  tab.store(:local, keeper.key, other)
  if has_year { tab.click("Take up the kept game, in 1601") }
  expect choices(tab) == ["Go on with this one, in 1601"] and stored(tab) == other
  tab.click("Go on with this one, in 1601")
  expect choices(tab) == [] and stored(tab) == text
}

test "of two tabs, the game that the player goes on with comes back, whole" {
  set_time_limit(4m)
  (one, other) = (open_chart(kept: untouched_until(1601)), open_tab("/"))
  other.click("Chart a new coast")
  other.click("New coast")
  expect kept_game(one).coast.terrain.seed != 1
  other.hide()
  one.click("Go on with this one, in 1601")
  one.click("Call the storm")
  other.close()

  var played = new_game()
  play_to(edit played, 1601)
  played.coast.call_storm()
  expect stored(one) == written(played)
  expect date(open_tab("/")) == "Anno 1601 · 697 acres won"
}

// ## Any use of several tabs

// Games are told apart by what Oldland is called in them.
data OpenTab { tab: BrowserTab, name: Text, is_hidden: Bool = false }

fn kept_name(tab: BrowserTab) -> Text? {
  played = try atlas.read_game(try stored(tab))
  played.coast.register.polders[0].deed.name()
}

fn OpenTab.rename(edit self, name: Str) {
  @tab.click("Register of polders")
  @tab.click("Rename {@name}")
  @tab.type(css("#new-name"), name)
  @tab.press("enter")
  @tab.click("Close")
  @name = name
}

test "whatever tabs do, the kept game gives way only to its own sequel, or by the player's choice" {
  set_time_limit(8m)
  var rng = random.new(each(1..=2)), kept: Text = "Oldland Polder", answer_count = 0
  var tabs = List.filled_by(3, _ => OpenTab { tab: open_tab("/"), name: kept })
  for turn in 0..30 {
    edit one = tabs[rng.below(3)]
    match rng.below(8) {
      0 => {
        one.tab.close()
        one = OpenTab { tab: open_tab("/"), name: kept }
      }
      _ if one.is_hidden => {
        one.tab.show()
        one.is_hidden = false
      }
      1 => {
        one.tab.reload()
        one.name = kept
      }
      2 | 3 => {
        one.tab.hide()
        one.is_hidden = true
      }
      _ if one.name == kept => {
        kept = "Turn {turn}"
        one.rename(kept)
      }
      else => {
        takes_up = rng.chance(0.5)
        one.tab.click(choices(one.tab)[if takes_up { 0 } else { 1 }])
        if takes_up { one.name = kept } else { kept = one.name }
        answer_count += 1
      }
    }

    expect (kept_name(one.tab) else "Oldland Polder") == kept
    for other in tabs.filter(other => not other.is_hidden) {
      expect choices(other.tab).size == if other.name == kept { 0 } else { 2 }
    }
  }

  expect answer_count > 0
}
