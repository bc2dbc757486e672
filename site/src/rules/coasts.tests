// Helpers that play a coast by itself. Those in games.tests keep its atlas too.
import shading { Vec2 }
import ./stroke { posts_for }
import ./world { World }

// The first coast, once a summer dike has been finished along each stroke in turn.
pub fn coast_after(strokes: [List<Vec2>]) -> World {
  var coast = World(1)
  for path in strokes {
    coast.order(posts_for(coast.land, path, :build(:summer)))
    while not coast.stakes.is_empty() { coast.step() }
  }

  coast
}
