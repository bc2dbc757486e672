// The game that's being played, and its clock.
import widgets/toasts
import ./keeper
import ./rules/advance
import ./rules/atlas { Game }
import ./rules/draft { Draft }
import ./rules/reeve
import ./rules/stroke { Post }
import ./rules/world { World, ticks_per_second }
import ./words

const haste = 4.0

// The reeve makes his round this often. If nobody has touched the chart after the first year and a
// half, he starts by himself.
const ticks_per_round = 200
const idle_ticks = 900

// The clock is stopped by the player, or else with a note that says so, as when a game comes back.
type ClockState = running | paused | paused_with_note

// Everyone begins on the same coast, and later ones are chosen at random.
var first = keeper.kept_game() else Game(1)

pub var coast = @first.coast
pub var annals = @first.atlas
pub var has_reeve = @first.has_reeve

var clock: ClockState = if @first.is_resumed { :paused_with_note } else { :running }
pub var is_hurried = false
pub live is_paused = @clock != :running
pub live has_note = @clock == :paused_with_note

// `edition` goes up whenever one game takes another's place. `is_resumed` says whether this one was
// taken up again and not newly charted, and stays so whatever the clock does.
pub var edition = 0
pub var is_resumed = @first.is_resumed

// A first dike to copy, which is shown until somebody starts one.
pub var example: Draft? = suggestion(@first)
var is_attended = false
var unspent_ticks = 0.0

fn suggestion(game: Game) -> Draft? {
  if not game.shows_example { return none }
  Draft(game.coast, try advance.best_line(game.coast.land, game.coast.marsh), :build(:summer))
}

task report_loss {
  if not @first.is_resumed and keeper.has_something() {
    toasts.show(
      "The game that was kept couldn't be read, so this is the first coast again.",
      kind: :warning,
      duration: 0s,
    )
  }
}

// A tab that's closed while it's hidden has nothing new to keep. A first game is kept as soon as
// it's shown, or a second window that was only looked at would begin a rival to it.
task keep_on_leaving {
  loop {
    was_visible = Window.is_visible()
    if was_visible and not keeper.has_something() { keep() }
    await Window.wait_for(["visibilitychange", "pagehide"])
    if was_visible { keep() }
  }
}

pub fn written() -> Text { @annals.write(@coast, @has_reeve, @example is not none) }

pub fn keep() { keeper.keep(written()) }

// Stops the clock, and leaves a note to say so.
pub fn halt() { @clock = :paused_with_note }

pub fn start_over() {
  take_up(Game(@coast.terrain.seed +% (1 + Random.below(1_000_000))))
}

// `past` is the coast on one of the atlas's leaves.
pub fn go_back_to(past: World) {
  var earlier = @annals
  earlier.cut_back(past.weather.year())
  take_up(Game {
    coast: past,
    atlas: earlier,
    shows_example: @example is not none,
    is_resumed: true,
  })
}

pub fn take_up(game: Game) {
  (@coast, @annals, @has_reeve, @example) =
    (game.coast, game.atlas, game.has_reeve, suggestion(game))

  @is_resumed = game.is_resumed
  if game.is_resumed {
    (@clock, @is_hurried) = (:paused_with_note, false)
  } else if @clock == :paused_with_note {
    // The note was about the old game, and its pause goes with it.
    @clock = :running
  }

  @edition += 1
  keep()
}

pub fn pass_time(seconds: F64) {
  if @is_paused { return }
  @unspent_ticks += seconds * ticks_per_second * (if @is_hurried { haste } else { 1.0 })
  while @unspent_ticks >= 1.0 {
    step()
    @unspent_ticks -= 1.0
  }
}

fn step() {
  @coast.step()
  news = @coast.take_news().map(words.announcement)
  for text in news { toasts.show(text) }
  @annals.follow(@coast, news)

  if @coast.weather.tick == idle_ticks and not @is_attended and not @is_resumed {
    toggle_reeve()
    toasts.show("The dike reeve has set to work. Draw a dike to take over.", duration: 10s)
  }

  var is_due = @coast.weather.time_of_year() == 0
  if @has_reeve and @coast.weather.tick % ticks_per_round == 0 {
    work = reeve.next_work(@coast)
    @coast.order(work)
    if not work.is_empty() { is_due = true }
  }

  if is_due { keep() }
}

pub fn note_attention() { @is_attended = true }

// A player who gives an order takes over from the reeve.
pub fn order(posts: [Post]) {
  if posts.is_empty() { return }
  (@has_reeve, @example) = (false, none)
  @coast.order(posts)
  keep()
}

// It isn't an order, so the reeve goes on.
pub fn rename(number: Size, typed: Str) {
  @coast.rename(number, typed)
  keep()
}

pub fn toggle_reeve() {
  (@has_reeve, @example) = (not @has_reeve, none)
  if @has_reeve { @coast.order(reeve.next_work(@coast)) }
  keep()
}

pub fn pull_up_stakes() {
  @coast.pull_up_stakes()
  keep()
}

pub fn call_storm() {
  @coast.call_storm()
  keep()
}

pub fn toggle_pause() {
  @clock = if @is_paused { :running } else { :paused }
  if @is_paused { keep() }
}

pub fn toggle_haste() { @is_hurried = not @is_hurried }
