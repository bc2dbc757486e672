// What the toolbars' buttons and the keys can do.
import widgets/dialog
import widgets/shortcuts { Command }
import ./game
import ./hand
import ./leaves
import ./rules/land { Job }

pub type Page = register | help

pub type Action =
  | pick_tool(Job?)
  | pause
  | hurry
  | call_storm
  | reeve
  | pull_up_stakes
  | open(Page)
  | new_coast
  | open_atlas
  | close_atlas
  | turn_by(Int)
  | first_leaf
  | last_leaf
  | play_leaves

pub const in_play: List<Command<Action>> = [
  Command { id: :pick_tool(Job.build(:summer)), label: "Summer dike", keys: "1" },
  Command { id: :pick_tool(Job.build(:winter)), label: "Winter dike", keys: "2" },
  Command { id: :pick_tool(Job.build(:sea_wall)), label: "Sea wall", keys: "3" },
  Command { id: :pick_tool(Job.remove), label: "Dig a dike away", keys: "4" },
  Command { id: :pick_tool(none), label: "Move the chart", keys: "5" },
  Command { id: :pause, label: "Pause", keys: "p" },
  Command { id: :hurry, label: "Hurry the years", keys: "f" },
  Command { id: :call_storm, label: "Call the storm", keys: "s" },
  Command { id: :reeve, label: "Let the reeve build", keys: "r" },
  Command { id: :pull_up_stakes, label: "Pull up the stakes", keys: "escape" },
  Command { id: :open(:register), label: "Register of polders", keys: "l" },
  Command { id: :open_atlas, label: "Atlas", keys: "a" },
  Command { id: :new_coast, label: "Chart a new coast", keys: "n" },
  Command { id: :open(:help), label: "How to play", keys: "h" },
]

// None of these gives an order.
pub const in_atlas: List<Command<Action>> = [
  Command { id: :turn_by(-1), label: "Earlier leaf", keys: "left" },
  Command { id: :turn_by(1), label: "Later leaf", keys: "right" },
  Command { id: :first_leaf, label: "First leaf", keys: "home" },
  Command { id: :last_leaf, label: "Last leaf", keys: "end" },
  Command { id: :play_leaves, label: "Play", keys: "p" },
  Command { id: :close_atlas, label: "Close the atlas", keys: "escape" },
]

// The atlas also hears these, which the list of keys has already.
const atlas_keys: List<Command<Action>> = in_atlas
  + in_play.filter(command => command.id is :open(_))
  + [Command<Action> { id: :close_atlas, label: "Close the atlas", keys: "a" }]

pub fn label_and_keys(chosen: Action) -> (Text, Text)? {
  command = try (in_play + in_atlas).first_where(listed => listed.id == chosen)
  (command.label, command.keys)
}

pub fn for_key(edit keys: shortcuts.Listener, event: KeyEvent) -> Action? {
  if leaves.is_open { keys.press(event, atlas_keys) } else { keys.press(event, in_play) }
}

pub var open_page: Page? = none

pub fn run(chosen: Action) {
  game.note_attention()
  match chosen {
    :pick_tool(job) => hand.choose(job)
    :pause => game.toggle_pause()
    :hurry => game.toggle_haste()
    :call_storm => game.call_storm()
    :reeve => game.toggle_reeve()
    :open(page) => {
      leaves.stop()
      @open_page = page
    }
    :new_coast => offer_new_coast()
    :open_atlas => open_atlas()
    :close_atlas => close_atlas()
    :turn_by(years) => leaves.turn_by(years)
    :first_leaf => leaves.turn_to(game.annals.first_year())
    :last_leaf => leaves.turn_to(game.annals.last_year())
    :play_leaves => leaves.toggle_play()
    :pull_up_stakes => if hand.plan.posts.is_empty() {
      game.pull_up_stakes()
    } else {
      hand.drop_stroke()
    }
  }
}

pub fn close_page() { @open_page = none }

// One bar takes the other's place, so the focus goes to the chart, where all the keys work.
fn open_atlas() {
  hand.drop_stroke()
  leaves.open()
  Window.focus("chart")
}

pub fn close_atlas() {
  leaves.close()
  Window.focus("chart")
}

action offer_new_coast() {
  skip if running

  if await dialog.confirm(
    "Chart a new coast?",
    detail: "This one will be lost, and its atlas too.",
    accept: "New coast",
  ) {
    hand.drop_stroke()
    game.start_over()
  }
}

pub action offer_to_go_back() {
  skip if running

  leaves.stop()
  year = leaves.open_at?.year else return
  lost = game.annals.last_year() - year
  detail: Text = if lost == 0 {
    "No whole year will be lost, but all that has happened since this one began will be."
  } else {
    "{lost.with_noun("year", "years")} will be lost, and the later leaves too."
  }

  if await dialog.confirm("Go on from {year}?", detail: detail, accept: "Go back to {year}") {
    game.go_back_to(leaves.open_at?.coast else return)
    close_atlas()
  }
}

// It's none for an action that doesn't stay on.
pub fn is_on(chosen: Action) -> Bool? {
  match chosen {
    :pick_tool(job) => hand.tool == job
    :pause => game.is_paused
    :hurry => game.is_hurried
    :reeve => game.has_reeve
    :play_leaves => leaves.is_playing
    else => none
  }
}
