// The dike reeve, who runs the coast for a player who would rather watch. He only gives orders that
// a player could give, and he's a little too fond of new land, so the sea wins now and then.
import ./advance
import ./grid { Cell, neighbors }
import ./land { Grade, Stake }
import ./polder { Polder }
import ./stroke { Post, posts_for }
import ./world { World }

// The most urgent work that the stock can pay for, if there's any.
pub fn next_work(world: World) -> List<Post> {
  if not world.stakes.is_empty() or world.weather.gale() > 0 { return [] }
  grade = Grade.all.first_where(tall => tall.crest > world.weather.storm.height) else :sea_wall
  mends = world.register.drowned.map(polder => on_old_line(world, gaps_in(world, polder), grade))
  choices = mends + raisings(world, grade) + advances(world, grade)
  choices.first_where(posts => 0 < cost(world, posts) <= world.land.works.stock) else []
}

fn cost(world: World, posts: [Post]) -> Int { posts.sum(post => world.land.cost(post.stake)) }

fn on_old_line(world: World, cells: [Cell], grade: Grade) -> List<Post> {
  cells
    .map(cell => Post { stake: Stake { cell, job: :build(grade) }, place: world.posts[cell] })
    .filter(post => not world.land.is_done(post.stake))
}

// The open cells along a drowned polder's border.
fn gaps_in(world: World, polder: Polder) -> List<Cell> {
  var seen = Set.of(polder.cells), gaps = List<Cell>()
  for cell in polder.cells {
    for side in neighbors(cell) {
      if world.land.is_open(side) and seen.add(side) { gaps.push(side) }
    }
  }

  gaps
}

// He leaves the sea dikes as they are until the year before a storm, and then works eastward.
fn raisings(world: World, grade: Grade) -> List<List<Post>> {
  if world.weather.year() + 1 < world.weather.storm.year { return [] }
  var low = List<Cell>()
  for cell in 0..grid.cell_count {
    if world.land.is_sea_dike(cell) and world.land.crest(cell) < grade.crest { low.push(cell) }
  }

  low.sort_by(grid.column_of)
  low.chunks(40).map(stretch => on_old_line(world, stretch, grade))
}

fn advances(world: World, grade: Grade) -> List<List<Post>> {
  line = advance.best_line(world.land, world.marsh) else return []
  [posts_for(world.land, line, :build(grade))]
}
