// The game that's being played, and its clock.
import widgets/toasts
import ./rules/advance
import ./rules/draft { Draft }
import ./rules/reeve
import ./rules/stroke { Post }
import ./rules/world { World, ticks_per_second }
import ./words

const haste = 4.0

// The reeve makes his round this often. If nobody has touched the chart after the first year and a
// half, he starts by himself.
const ticks_per_round = 200
const idle_ticks = 900

// Everyone begins on the same coast, and later ones are chosen at random.
pub var seed = 1
pub var coast = World(@seed)
pub var is_paused = false
pub var is_hurried = false
pub var has_reeve = false

// A first dike to copy, which is shown until somebody starts one.
pub var example: Draft? = suggestion(@coast)
var is_attended = false
var unspent_ticks = 0.0

fn suggestion(fresh: World) -> Draft? {
  Draft(fresh, try advance.best_line(fresh.land, fresh.marsh), :build(:summer))
}

pub fn start_over() {
  @seed += 1 + Random.below(1_000_000)
  @coast = World(@seed)
  (@example, @has_reeve) = (suggestion(@coast), false)
}

pub fn pass_time(seconds: F64) {
  if @is_paused { return }
  @unspent_ticks += seconds * ticks_per_second * (if @is_hurried { haste } else { 1.0 })
  while @unspent_ticks >= 1.0 {
    step()
    @unspent_ticks -= 1.0
  }

  for news in @coast.take_news() { toasts.show(words.announcement(news)) }
}

fn step() {
  @coast.step()
  if @coast.weather.tick == idle_ticks and not @is_attended {
    toggle_reeve()
    toasts.show("The dike reeve has set to work. Draw a dike to take over.", duration: 10s)
  }

  if @has_reeve and @coast.weather.tick % ticks_per_round == 0 {
    @coast.order(reeve.next_work(@coast))
  }
}

pub fn note_attention() { @is_attended = true }

// A player who gives an order takes over from the reeve.
pub fn order(posts: [Post]) {
  if posts.is_empty() { return }
  (@has_reeve, @example) = (false, none)
  @coast.order(posts)
}

pub fn toggle_reeve() {
  (@has_reeve, @example) = (not @has_reeve, none)
  if @has_reeve { @coast.order(reeve.next_work(@coast)) }
}

pub fn pull_up_stakes() { @coast.pull_up_stakes() }

pub fn call_storm() { @coast.call_storm() }

pub fn toggle_pause() { @is_paused = not @is_paused }

pub fn toggle_haste() { @is_hurried = not @is_hurried }
