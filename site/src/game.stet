// The game that's being played, and its clock.
import widgets/toasts
import ./rules/stroke { Post }
import ./rules/world { World, ticks_per_second }
import ./words

const haste = 4.0

pub var coast = World(1)
pub var is_paused = false
pub var is_hurried = false
var unspent_ticks = 0.0

pub fn pass_time(seconds: F64) {
  if @is_paused { return }
  @unspent_ticks += seconds * ticks_per_second * (if @is_hurried { haste } else { 1.0 })
  while @unspent_ticks >= 1.0 {
    @coast.step()
    @unspent_ticks -= 1.0
  }

  for news in @coast.take_news() { toasts.show(words.announcement(news)) }
}

pub fn order(posts: [Post]) { @coast.order(posts) }

pub fn pull_up_stakes() { @coast.pull_up_stakes() }

pub fn call_storm() { @coast.call_storm() }

pub fn toggle_pause() { @is_paused = not @is_paused }

pub fn toggle_haste() { @is_hurried = not @is_hurried }
