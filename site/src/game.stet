// The game that's being played, and its clock.
import ./rules/stroke { Post }
import ./rules/world { World, ticks_per_second }

pub var coast = World(1)
var unspent_ticks = 0.0

pub fn pass_time(seconds: F64) {
  @unspent_ticks += seconds * ticks_per_second
  while @unspent_ticks >= 1.0 {
    @coast.step()
    @unspent_ticks -= 1.0
  }
}

pub fn order(posts: [Post]) { @coast.order(posts) }
