// Saving a copy of the game as a file, and opening one.
import widgets/dialog
import widgets/toasts
import ./commands
import ./game
import ./hand
import ./leaves
import ./rules/atlas { Game }

pub fn save() {
  name = "land-from-the-tide-{game.coast.weather.year()}.atlas"
  Files.download(Files.from_bytes(name, "application/octet-stream", game.written()))
}

pub action offer_to_open(file: File) {
  queue if running

  leaves.stop()
  found = await read_copy(file) else return toasts.show(
    "That file is damaged, or isn't a copy of this game. Nothing has been changed.",
    kind: :error,
    duration: 8s,
  )

  if await dialog.confirm(
    "Open this copy, of a coast in {found.coast.weather.year()}?",
    detail: "The present game will be lost, and its atlas too.",
    accept: "Open the copy",
  ) {
    hand.drop_stroke()
    game.take_up(found)
    commands.close_atlas()
  }
}

// A file of another kind may be huge, so its heading is read first.
fn read_copy(file: File) -> Game? {
  if await Files.read_text(Files.slice(file, 0, atlas.heading.size)) != atlas.heading {
    return none
  }

  atlas.read_game(try await Files.read_text(file))
}
