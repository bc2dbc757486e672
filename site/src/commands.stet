// Everything that a button or a key can do.
import widgets/dialog
import widgets/shortcuts { Command }
import ./game
import ./hand
import ./rules/land { Job }

pub type Page = register | help

pub type Action =
  | take_up(Job?)
  | pause
  | hurry
  | call_storm
  | reeve
  | pull_up_stakes
  | open(Page)
  | new_coast

pub const all: List<Command<Action>> = [
  Command { id: :take_up(Job.build(:summer)), label: "Summer dike", keys: "1" },
  Command { id: :take_up(Job.build(:winter)), label: "Winter dike", keys: "2" },
  Command { id: :take_up(Job.build(:sea_wall)), label: "Sea wall", keys: "3" },
  Command { id: :take_up(Job.remove), label: "Dig a dike away", keys: "4" },
  Command { id: :take_up(none), label: "Move the chart", keys: "5" },
  Command { id: :pause, label: "Pause", keys: "p" },
  Command { id: :hurry, label: "Hurry the years", keys: "f" },
  Command { id: :call_storm, label: "Call the storm", keys: "s" },
  Command { id: :reeve, label: "Let the reeve build", keys: "r" },
  Command { id: :pull_up_stakes, label: "Pull up the stakes", keys: "escape" },
  Command { id: :open(:register), label: "Register of polders", keys: "l" },
  Command { id: :new_coast, label: "Chart a new coast", keys: "n" },
  Command { id: :open(:help), label: "How to play", keys: "h" },
]

pub var open_page: Page? = none

pub fn run(chosen: Action) {
  game.note_attention()
  match chosen {
    :take_up(job) => hand.choose(job)
    :pause => game.toggle_pause()
    :hurry => game.toggle_haste()
    :call_storm => game.call_storm()
    :reeve => game.toggle_reeve()
    :open(page) => @open_page = page
    :new_coast => offer_new_coast()
    :pull_up_stakes => if hand.plan.posts.is_empty() {
      game.pull_up_stakes()
    } else {
      hand.drop_stroke()
    }
  }
}

pub fn close_page() { @open_page = none }

action offer_new_coast() {
  skip if running

  if await dialog.confirm(
    "Chart a new coast?",
    detail: "This one will be lost, and its atlas too.",
    accept: "New coast",
  ) {
    hand.drop_stroke()
    game.start_over()
  }
}

// It's none for an action that doesn't stay on.
pub fn is_on(chosen: Action) -> Bool? {
  match chosen {
    :take_up(job) => hand.tool == job
    :pause => game.is_paused
    :hurry => game.is_hurried
    :reeve => game.has_reeve
    else => none
  }
}
