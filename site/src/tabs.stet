// Watches for a different game that another tab has kept, and asks the player which to go on with.
// The keeper says whether there's such a rival, and writes nothing until it's settled here.
import ./commands
import ./game
import ./hand
import ./keeper

pub type Choice = kept_game | own_game

var answer: Choice? = none

// A tab that's frozen doesn't hear of what's stored, so it also looks when it's shown again.
task watch_other_tabs {
  loop {
    await Window.wait_for(["storage", "visibilitychange", "pageshow"])
    keeper.look_for_rival(() => game.written())
  }
}

// The question shows for as long as there's a rival.
task offer_rival {
  run while keeper.rival is not none

  hand.drop_stroke()
  game.halt()
  loop {
    match await players_choice() {
      :kept_game => take_up_rival()
      :own_game => {
        keeper.settle()
        game.keep()
      }
    }
  }
}

pub fn choose(choice: Choice) { @answer = choice }

fn players_choice() -> Choice {
  @answer = none
  await until @answer is not none
  @answer else panic("the player has chosen")
}

fn take_up_rival() {
  found = keeper.rival_game() else return
  keeper.settle()
  game.take_up(found)
  commands.close_page()
  commands.close_atlas()
}
