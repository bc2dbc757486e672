// Helpers that play a coast by itself. Those in games.tests keep its atlas too.
import random { Rng }
import shading { Vec2, vec2 }
import ./grid { center_of }
import ./helpers { at }
import ./land { Job }
import ./stroke { posts_for }
import ./weather
import ./world { World }

// Stakes out a stroke. Nothing is built until the coast moves on.
pub fn order_stroke(edit coast: World, path: [Vec2], job: Job = :build(:summer)) {
  coast.order(posts_for(coast.land, path, job))
}

// Stakes out a ring, or a line to be dug away, on or near the first two polders.
pub fn order_anything(edit coast: World, edit rng: Rng) {
  corner = center_of(at(rng.between(70, 120), rng.between(70, 88)))
  (across, down) = (vec2(F32(rng.between(4, 12)), 0), vec2(0, F32(rng.between(4, 12))))
  ring = [corner, corner + across, corner + across + down, corner + down, corner]
  coast.order(match rng.between(0, 3) {
    0 => posts_for(coast.land, ring[..3], :remove)
    1 => posts_for(coast.land, ring, :build(:winter))
    else => posts_for(coast.land, ring, :build(:summer))
  })
}

pub fn finish_work(edit coast: World) {
  while not coast.stakes.is_empty() { coast.step() }
}

pub fn run_years(edit coast: World, years: Int) {
  for _ in 0..years * weather.ticks_per_year { coast.step() }
}

// Moves on to the start of a year.
pub fn run_to(edit coast: World, year: Int) {
  while coast.weather.year() < year { coast.step() }
}

// The first coast, once a summer dike has been finished along each stroke in turn.
pub fn coast_after(strokes: [List<Vec2>]) -> World {
  var coast = World(1)
  for path in strokes {
    order_stroke(edit coast, path)
    finish_work(edit coast)
  }

  coast
}
