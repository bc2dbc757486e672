// Asks which game to go on with, when another tab has kept a different one. Either answer loses a
// game, so Escape gives neither, and neither button has the focus at first.
import widgets/dialog
import ../game
import ../tabs

pub view Question(kept_year: Int?) {
  <dialog.AlertDialog class="rival" aria-labelledby="rival-title" on.close={}>
    <h2 id="rival-title" tabindex="-1" autofocus>"Another tab has kept a different game"</h2>
    if kept_year is some(year) {
      <p>"The one that you don't choose will be lost, and its atlas too."</p>
      <button class="primary" on.click={tabs.choose(:kept_game)}>
        "Take up the kept game, in {year}"
      </button>
    } else {
      <p>"This page can't read that game. It will be lost if you go on here."</p>
    }
    <button on.click={tabs.choose(:own_game)}>
      "Go on with this one, in {game.coast.weather.year()}"
    </button>
  </dialog.AlertDialog>
}
