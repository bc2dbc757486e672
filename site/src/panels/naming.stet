// Asks for a polder's new name. It's a dialog of its own over the register, so Escape closes just
// this, and no key that's typed reaches the game.
import browser
import widgets/dialog
import ../game
import ../rules/names { Refusal }
import ../words

pub view Form(number: Size, name: Str, on.close) {
  var typed: Text = name
  var refusal: Refusal? = none

  fn accept() {
    game.rename(number, @typed) catch e {
      @refusal = e
      return Window.focus("new-name")
    }

    on.close()
  }

  <dialog.Dialog class="naming" aria-label="Rename a polder" on.close={on.close()}>
    <form on.submit={accept()}>
      <label>
        "New name for {name}"
        <input
          id="new-name"
          autofocus
          autocomplete="off"
          spellcheck="false"
          aria-invalid={@refusal is not none}
          aria-describedby="refusal"
          value={edit @typed}
          on.mount={element.select()}
          on.input={@refusal = none}
        />
      </label>
      if @refusal is some(refusal) {
        <p id="refusal" role="alert" class="alarm">{words.reason(refusal)}</p>
      }
      <footer>
        <button type="button" class="ghost" on.click={on.close()}>"Cancel"</button>
        <button class="primary">"Rename"</button>
      </footer>
    </form>
  </dialog.Dialog>
}
