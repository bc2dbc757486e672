import random
import shading { vec2 }
import ./helpers { at }

// A small ring out on the flats of the first coast.
const ring_path: List<Vec2> = [
  vec2(80.5, 50.5), vec2(88.5, 50.5), vec2(88.5, 56.5), vec2(80.5, 56.5), vec2(80.5, 50.5),
]

// Stakes out a stroke, and returns the price that was quoted for it.
fn draw(edit world: World, path: [Vec2], job: Job) -> Int {
  draft = Draft(world, path, job)
  world.order(draft.posts)
  draft.cost
}

fn finish_work(edit world: World) {
  while not world.stakes.is_empty() { world.step() }
}

test "a wall that's dug away and redrawn lower, all in one pause, is lowered" {
  var world = World(1)
  _ = draw(edit world, ring_path, :build(:sea_wall))
  finish_work(edit world)

  _ = draw(edit world, ring_path, :remove)
  _ = draw(edit world, ring_path, :build(:summer))
  finish_work(edit world)
  expect world.land.grade(at(84, 50)) == :summer and world.land.is_enclosed(at(84, 53))
}

test "however orders pile up, the work that's waiting costs just what was quoted" {
  set_time_limit(4m)
  var rng = random.new(1), world = World(1), quoted = 0
  _ = draw(edit world, ring_path, :build(:winter))
  finish_work(edit world)

  jobs = [Job.remove, :remove, :build(:summer), :build(:winter), :build(:sea_wall)]
  for _ in 0..100 {
    shift = vec2(F32(rng.between(0, 2) * 4), 0)
    quoted += draw(edit world, ring_path.map(place => place + shift), jobs[rng.below(jobs.size)])

    var land = copy world.land
    land.finish(world.stakes)
    expect land.works.in_dikes() - world.land.works.in_dikes() == quoted
    expect world.clay_wanted() == quoted
  }
}
