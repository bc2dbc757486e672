// Keeps the game in the browser. It's all under one key and written at once, so that two tabs can't
// mix their games, and so that a page that's being left has time to do it.
import widgets/toasts
import ./rules/atlas { Game }

pub const key = "land-from-the-tide"

// A different game that another tab has kept. It has no year if it can't be read.
pub data Rival { text: Text, year: Int? }

// While there's one, nothing is kept.
pub var rival: Rival? = none

// The only text that this tab may write over: what it opened with, what it last kept, or what the
// player has been asked about.
var known = Storage.get(:local, key)
var has_warned = false

pub fn has_something() -> Bool { Storage.get(:local, key) is not none }

pub fn kept_game() -> Game? { atlas.read_game(try @known) }

// Finds out whether there's a rival to this tab's own game.
pub fn look_for_rival(own: fn() -> Text) {
  @rival = none
  text = Storage.get(:local, key) else return
  if text == @known { return }
  if text == own() { @known = text } else { @rival = Rival { text, year: atlas.year_in(text) } }
}

// It's none if more than its year is past reading, and then it's no longer on offer.
pub fn rival_game() -> Game? {
  text = try @rival?.text
  found = atlas.read_game(text)
  if found is none { @rival = Rival { text, year: none } }
  found
}

// The player has chosen. That doesn't cover anything that the other tab has kept since.
pub fn settle() {
  if @rival.take() is some(settled) { @known = settled.text }
}

pub fn keep(text: Str) {
  // It never writes over a game that this tab doesn't know of.
  claim before Storage.set(_, _, _) {
    last Storage.get returned held and (held is none or held == old @known or held == text)
  }

  look_for_rival(() => text)
  if @rival is not none { return }
  if Storage.set(:local, key, text) { @known = text } else { warn() }
}

fn warn() {
  if @has_warned { return }
  @has_warned = true
  toasts.show(
    "The game isn't being kept, since this browser won't store it. You can save a copy from the atlas.",
    kind: :warning,
    duration: 0s,
  )
}
