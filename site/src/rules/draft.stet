// What a stroke would cost and what it would do, worked out before the player lets go.
import shading { Vec2 }
import ./grid { Cell, cell_count }
import ./land { Job, Land, Stake }
import ./stroke { Post, posts_for }
import ./world { World }

// `gained` has the cells that would be enclosed, and `exposed` those that would be opened to the
// sea.
pub data Draft {
  posts: List<Post> = [],
  cost: Int = 0,
  gained: List<Cell> = [],
  exposed: List<Cell> = [],
}

// A stroke is fitted to the land, and priced, as that will be after the work that's staked out
// already. It's tried on the land as the gang will find it, and digging goes ahead of all building.
pub fn Draft.new(world: World, path: [Vec2], job: Job) -> Draft {
  planned = finished(world.land, world.stakes)
  posts = posts_for(planned, path, job)
  stakes = posts.map(post => post.stake)
  cost = planned.cost_of_all(stakes)
  before = if job == :remove {
    finished(world.land, world.stakes.filter(stake => stake.job == :remove))
  } else {
    planned
  }

  trial = finished(before, stakes)
  var draft = Draft { posts, cost }
  for cell in 0..cell_count {
    if before.is_open(cell) and trial.is_enclosed(cell) { draft.gained.push(cell) }
    if before.is_enclosed(cell) and trial.is_open(cell) { draft.exposed.push(cell) }
  }

  draft
}

fn finished(take land: Land, stakes: [Stake]) -> Land {
  land.finish(stakes)
  land
}

// As it would look with only this many of its posts drawn.
pub fn Draft.so_far(self, post_count: Size) -> Draft {
  if post_count >= @posts.size { self } else { Draft { posts: @posts[..post_count] } }
}
