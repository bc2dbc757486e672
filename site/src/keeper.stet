// Keeps the game in the browser. It's all under one key and written at once, so that two tabs can't
// mix their games, and so that a page that's being left has time to do it.
import widgets/toasts
import ./rules/atlas { Game }

pub const key = "land-from-the-tide"

var has_warned = false

pub fn has_something() -> Bool { Storage.get(:local, key) is not none }

pub fn kept_game() -> Game? { atlas.read_game(try Storage.get(:local, key)) }

pub fn keep(text: Str) {
  if Storage.set(:local, key, text) or @has_warned { return }
  @has_warned = true
  toasts.show(
    "The game isn't being kept, since this browser won't store it. You can save a copy from the atlas.",
    kind: :warning,
    duration: 0s,
  )
}
