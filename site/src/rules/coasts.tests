// Helpers that play a coast by itself. Those in games.tests keep its atlas too.
import shading { Vec2 }
import ./land { Job }
import ./stroke { posts_for }
import ./world { World }

// Stakes out a stroke. Nothing is built until the coast moves on.
pub fn order_stroke(edit coast: World, path: [Vec2], job: Job = :build(:summer)) {
  coast.order(posts_for(coast.land, path, job))
}

pub fn finish_work(edit coast: World) {
  while not coast.stakes.is_empty() { coast.step() }
}

// Moves on to the start of a year.
pub fn run_to(edit coast: World, year: Int) {
  while coast.weather.year() < year { coast.step() }
}

// The first coast, once a summer dike has been finished along each stroke in turn.
pub fn coast_after(strokes: [List<Vec2>]) -> World {
  var coast = World(1)
  for path in strokes {
    order_stroke(edit coast, path)
    finish_work(edit coast)
  }

  coast
}
