// What a stroke would cost and what it would do, worked out before the player lets go.
import shading { Vec2 }
import ./grid { Cell, cell_count }
import ./land { Job }
import ./stroke { Post, posts_for }
import ./world { World }

// `gained` has the cells that would be enclosed, and `exposed` those that would be opened to the
// sea.
pub data Draft {
  posts: List<Post> = [],
  cost: Int = 0,
  gained: List<Cell> = [],
  exposed: List<Cell> = [],
}

// Tries the stroke on a copy of the land, after the work that's staked out already.
pub fn Draft.new(world: World, path: [Vec2], job: Job) -> Draft {
  var trial = copy world.land
  trial.finish(world.stakes)
  before = copy trial
  posts = posts_for(trial, path, job)
  trial.finish(posts.map(post => post.stake))

  var draft = Draft { posts, cost: trial.works.in_dikes() - before.works.in_dikes() }
  for cell in 0..cell_count {
    if before.is_open(cell) and trial.is_enclosed(cell) { draft.gained.push(cell) }
    if before.is_enclosed(cell) and trial.is_open(cell) { draft.exposed.push(cell) }
  }

  draft
}

pub fn Draft.summary(self) -> Text {
  clay = @cost.abs().with_noun("load", "loads")
  if @cost < 0 {
    return if @exposed.is_empty() {
      "Returns {clay}"
    } else {
      "Returns {clay}, and gives {acres(@exposed)} to the sea"
    }
  }

  if @gained.is_empty() {
    "{clay}, and encloses nothing new"
  } else {
    "{clay}, and encloses {acres(@gained)}"
  }
}

fn acres(cells: [Cell]) -> Text { cells.size.with_noun("acre", "acres") }

// As it would look with only this many of its posts drawn.
pub fn Draft.so_far(self, post_count: Size) -> Draft {
  if post_count >= @posts.size { self } else { Draft { posts: @posts[..post_count] } }
}
