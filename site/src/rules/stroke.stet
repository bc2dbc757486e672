// Turns a line that's drawn by hand into stakes on the grid.
import shading { Vec2 }
import ./grid { Cell, cell_under, cells_near, center_of, column_of, row_of }
import ./land { Job, Land, Stake }

// `place` is where in its cell the line passes, so that a dike can be drawn as smoothly as it was
// meant.
pub data Post { stake: Stake, place: Vec2 }

const snap_radius: F32 = 3.2
const brush_radius: F32 = 1.8
const longest_overshoot = 7

// A stroke that follows a dike works on that dike. Any other stakes out a new one.
pub fn posts_for(land: Land, drawn: [Vec2], job: Job) -> List<Post> {
  path = drawn.map(place => place.max(Vec2.zero()).min(grid.map_size))
  places = fill_in(path)
  on_dikes = places.count(place => not dikes_near(land, place).is_empty())
  posts = if job == :remove
      or on_dikes * 10 >= places.size * 9 and not bridges_a_gap(land, places) {
    brushed(land, places, job)
  } else {
    without_overshoot(land, staked_line(fill_in(with_ends_joined(land, path)), job))
  }

  var seen = Set<Cell>()
  posts.filter(post => not land.is_done(post.stake) and seen.add(post.stake.cell))
}

// Places along the path, so close together that no cell is skipped.
fn fill_in(path: [Vec2]) -> List<Vec2> {
  var places: List<Vec2> = [path.first() else return []]
  for k in 1..path.size {
    steps = ((path[k] - path[k - 1]).length() * 4).to_int_clamped(0, 10_000) + 1
    for step in 1..=steps {
      places.push(path[k - 1].mix(path[k], F32(step) / F32(steps)))
    }
  }

  places
}

fn dikes_near(land: Land, place: Vec2) -> List<Cell> {
  cells_near(place, brush_radius).filter(cell => land.has_dike(cell))
}

fn brushed(land: Land, places: [Vec2], job: Job) -> List<Post> {
  places
    .flat_map(place => dikes_near(land, place))
    .map(cell => Post { stake: Stake { cell, job }, place: center_of(cell) })
}

// Whether the dikes along a path are in more than one piece, as they are on either side of a
// breach.
fn bridges_a_gap(land: Land, places: [Vec2]) -> Bool {
  dikes = places.flat_map(place => dikes_near(land, place))
  var left = Set.of(dikes)
  var reached: List<Cell> = [dikes.first() else return false]
  while reached.pop() is some(cell) {
    reached.extend(grid.around(cell).filter(next => left.swap_remove(next)))
  }

  left.size > 0
}

// Carries each end on to a barrier that it nearly meets, or closes a loop that's nearly closed.
fn with_ends_joined(land: Land, path: [Vec2]) -> List<Vec2> {
  [first, .., last] = path else return path
  has_gone_round = (last - first).length() < snap_radius * 1.3
    and path.any(place => (place - first).length() > snap_radius * 2)
  if has_gone_round { return path + [first] }
  nearest_barrier(land, first) + path + nearest_barrier(land, last)
}

fn nearest_barrier(land: Land, place: Vec2) -> List<Vec2> {
  barriers = cells_near(place, snap_radius).filter(cell => land.is_barrier(cell)).map(center_of)
  [barriers.min_by(barrier => (barrier - place).length()) else return []]
}

// One post for each cell along a line. Cells that meet at a corner are watertight, so a cell that
// only fills in a corner is left out.
fn staked_line(places: [Vec2], job: Job) -> List<Post> {
  var posts = List<Post>()
  for place in places {
    post = Post { stake: Stake { cell: cell_under(place), job }, place }
    if posts.last() is some(last) and last.stake == post.stake {
      if post.offset() < last.offset() { posts[posts.size - 1] = post }
      continue
    }

    if posts is [.., before, _] and touch(before.stake.cell, post.stake.cell) { _ = posts.pop() }
    posts.push(post)
  }

  posts
}

// A hand that carries a new dike a little way past an old one doesn't mean to build in the fields.
fn without_overshoot(land: Land, posts: [Post]) -> List<Post> {
  first = posts.find_where(post => land.is_open(post.stake.cell)) else return posts
  last = posts.find_last_where(post => land.is_open(post.stake.cell)) else return posts
  from = if first <= longest_overshoot { first } else { 0 }
  to = if posts.size - 1 - last <= longest_overshoot { last + 1 } else { posts.size }
  posts[from..to]
}

fn Post.offset(self) -> F32 { (@place - center_of(@stake.cell)).length() }

fn touch(a: Cell, b: Cell) -> Bool {
  (column_of(a) - column_of(b)).abs() <= 1 and (row_of(a) - row_of(b)).abs() <= 1
}
