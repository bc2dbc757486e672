// Turns a line that's drawn by hand into stakes on the grid.
import shading { Vec2 }
import ./grid { Cell, cell_under, cells_near, center_of, column_of, row_of }
import ./land { Job, Land, Stake }

// `place` is where in its cell the line passes, so that a dike can be drawn as smoothly as it was
// meant.
pub data Post { stake: Stake, place: Vec2 }

const snap_radius: F32 = 3.2
const brush_radius: F32 = 1.8
const longest_overshoot = 7

// A stroke that follows a dike works on that dike, and mends it. Any other stakes out a new one.
pub fn posts_for(land: Land, drawn: [Vec2], job: Job) -> List<Post> {
  path = drawn.map(place => place.max(Vec2.zero()).min(grid.map_size))
  posts = if job == :remove {
    brushed(land, fill_in(path), job)
  } else {
    along_a_dike(land, path, job) else new_line(land, path, job)
  }

  var seen = Set<Cell>()
  posts.filter(post => not land.is_done(post.stake) and seen.add(post.stake.cell))
}

fn new_line(land: Land, path: [Vec2], job: Job) -> List<Post> {
  posts = staked_line(fill_in(with_ends_joined(land, path)), job)
  if is_loop(path) { posts } else { new_line_to_build(land, path, posts) }
}

// ## Tracing a dike

// It's none unless two thirds of the path is on a dike, and nine tenths on that or on its gaps.
fn along_a_dike(land: Land, path: [Vec2], job: Job) -> List<Post>? {
  places = fill_in(path)
  bare = places.filter(place => dikes_near(land, place).is_empty())
  if bare.size * 3 > places.size { return none }

  Trace { mends, links } = trace(land, path, job)
  astray = bare.count(place => mends.all(post => (post.place - place).length() > brush_radius))
  if astray * 10 > places.size { return none }

  // The gang works in this order, and a cell that's listed twice keeps its first turn. The gaps
  // come first, since they let in the sea and the clay may run out. The dike is then raised in the
  // order that the hand went, and the links add just what the brush missed.
  mends + brushed(land, places, job) + links
}

fn dikes_near(land: Land, place: Vec2) -> List<Cell> {
  cells_near(place, brush_radius).filter(cell => land.has_dike(cell))
}

fn brushed(land: Land, places: [Vec2], job: Job) -> List<Post> {
  on_cells(places.flat_map(place => dikes_near(land, place)), job)
}

fn on_cells(cells: [Cell], job: Job) -> List<Post> {
  cells.map(cell => Post { stake: Stake { cell, job }, place: center_of(cell) })
}

// One unbroken line from end to end of a path. `mends` cross the gaps in the barrier that it
// follows, and `links` are the rest, which the brush misses wherever the hand strays.
data Trace { mends: List<Post> = [], links: List<Post> = [] }

fn trace(land: Land, path: [Vec2], job: Job) -> Trace {
  places = fill_in(with_ends_joined(land, path))
  holds = places.map(place => nearest(barriers_near(land, place, brush_radius), place))
  first = holds.find_where(hold => hold is not none) else return Trace {}
  last = holds.find_last_where(hold => hold is not none) else first
  start = holds[first] else panic("it was just found")

  way_home: List<Vec2> = if is_loop(path) { [center_of(start)] } else { [] }
  route = follow_barrier(land, start, places + way_home)
  mends = route.gaps.flat_map(((from, to)) => line_from(from, [center_of(to)], job))
  links = on_cells(route.cells, job)
  if is_loop(path) { return Trace { mends, links } }

  // Where the hand ran on past the barrier, the line follows it.
  head = line_from(start, places[..first].reversed(), job)
  tail = line_from(route.end, places[last + 1..], job)
  Trace { mends, links: links + traced_ends_to_build(land, head, tail) }
}

// A way along a barrier. `gaps` has the two sides of each place where it had to jump.
data Route { cells: List<Cell>, gaps: List<(Cell, Cell)> = [], end: Cell }

// Feels its way along the barrier that's under these places, holding on to one cell at a time.
fn follow_barrier(land: Land, start: Cell, places: [Vec2]) -> Route {
  var route = Route { cells: [start], end: start }
  for place in places {
    in_reach = barriers_near(land, place, brush_radius)
    if in_reach.is_empty() or in_reach.has(route.end) { continue }
    came_from = joined_on_the_way(land, route.end, place)
    if nearest(in_reach.filter(cell => came_from.has(cell)), place) is some(next) {
      route.cells.extend(way_back(came_from, next))
      route.end = next
    } else if nearest(in_reach, center_of(route.end)) is some(next) {
      route.gaps.push((route.end, next))
      route.end = next
    }
  }

  route
}

// The barrier that's joined to a cell between there and a place, with the cell before each on the
// shortest way to it. The two sides of a breach don't count as joined, though they may meet the
// long way round.
fn joined_on_the_way(land: Land, first: Cell, place: Vec2) -> Map<Cell, Cell?> {
  radius = (place - center_of(first)).length() / 2 + snap_radius
  nearby = Set.of(barriers_near(land, place.mix(center_of(first), 0.5), radius))
  var came_from = Map<Cell, Cell?>(), ahead = Deque<Cell>()
  came_from[first] = none
  ahead.push_back(first)
  while ahead.pop_front() is some(cell) {
    for next in grid.around(cell) {
      if not nearby.has(next) or came_from.has(next) { continue }
      came_from[next] = cell
      ahead.push_back(next)
    }
  }

  came_from
}

fn way_back(came_from: Map<Cell, Cell?>, last: Cell) -> List<Cell> {
  var way: List<Cell> = [last]
  while came_from[way[way.size - 1]] is some(before) { way.push(before) }
  way
}

// ## Overshoots

// A hand that runs a little way past a dike, and stops in the fields, doesn't mean to build there.
// `stub` is the part of the line that would be dropped, and `tip` is where it stops.
//
// That's the rule for a new dike and a traced one alike. They differ in what the stub is, and in
// when it's built all the same:
// - A traced dike's stub is what lies past the last cell that was followed. Both stubs are built if
//   they meet. One that reaches another barrier needs no exception, since that's followed too.
// - A new dike's stub is what lies past the open ground, so it takes in the dike that it crosses.
//   It's built if it seals the line, or if it's longer than the stretch on open ground, as where a
//   dike is drawn across a narrow polder.
fn is_overshoot(land: Land, stub: [Post], tip: Cell) -> Bool {
  stub.size <= longest_overshoot and land.is_enclosed(tip)
}

// `head` and `tail` each begin on the barrier that was traced.
fn traced_ends_to_build(land: Land, head: [Post], tail: [Post]) -> List<Post> {
  var posts = List<Post>()
  for end in [head, tail] {
    tip = end[end.size - 1].stake.cell
    if not is_overshoot(land, end[1..], tip) or meet(head, tail) { posts.extend(end) }
  }

  posts
}

fn new_line_to_build(land: Land, path: [Vec2], posts: [Post]) -> List<Post> {
  [start, .., end] = path else return posts
  first = posts.find_where(post => land.is_open(post.stake.cell)) else return posts
  last = posts.find_last_where(post => land.is_open(post.stake.cell)) else return posts
  (head, middle, tail) = (posts[..first], posts[first..=last], posts[last + 1..])
  drops_head = is_overshoot(land, head, cell_under(start))
    and head.size <= middle.size
    and not seals(land, head, posts[first], posts[first + 1..])
  drops_tail = is_overshoot(land, tail, cell_under(end))
    and tail.size <= middle.size
    and not seals(land, tail, posts[last], posts[..last])
  posts[if drops_head { first } else { 0 }..if drops_tail { last + 1 } else { posts.size }]
}

// Whether a stub in the fields carries the line from `cut`, across a lower dike, to something
// that's as high as itself or to the rest of the line. Without it there would be a low gap.
fn seals(land: Land, stub: [Post], cut: Post, rest: [Post]) -> Bool {
  job = cut.stake.job
  at_cut = grid.around(cut.stake.cell).filter(cell => land.has_dike(cell))
  if at_cut.all(cell => land.is_done(Stake { cell, job })) { return false }
  beside = stub.flat_map(post => grid.around(post.stake.cell))
  beside.any(cell => land.is_done(Stake { cell, job })) or meet(stub, rest)
}

// ## Paths and lines

// Places along the path, so close together that no cell is skipped.
fn fill_in(path: [Vec2]) -> List<Vec2> {
  var places: List<Vec2> = [path.first() else return []]
  for k in 1..path.size {
    steps = ((path[k] - path[k - 1]).length() * 4).to_int_clamped(0, 10_000) + 1
    for step in 1..=steps {
      places.push(path[k - 1].mix(path[k], F32(step) / F32(steps)))
    }
  }

  places
}

// Whether a path has gone round, and come back to about where it began.
fn is_loop(path: [Vec2]) -> Bool {
  [first, .., last] = path else return false
  (last - first).length() < snap_radius * 1.3
    and path.any(place => (place - first).length() > snap_radius * 2)
}

// Carries each end on to a barrier that it nearly meets, or closes a loop that's nearly closed.
fn with_ends_joined(land: Land, path: [Vec2]) -> List<Vec2> {
  [first, .., last] = path else return path
  if is_loop(path) { return path + [first] }
  nearest_barrier(land, first) + path + nearest_barrier(land, last)
}

fn nearest_barrier(land: Land, place: Vec2) -> List<Vec2> {
  [center_of(nearest(barriers_near(land, place, snap_radius), place) else return [])]
}

fn barriers_near(land: Land, place: Vec2, radius: F32) -> List<Cell> {
  cells_near(place, radius).filter(cell => land.is_barrier(cell))
}

fn nearest(cells: [Cell], place: Vec2) -> Cell? {
  cells.min_by(cell => (center_of(cell) - place).length())
}

// One post for each cell along a line. Cells that meet at a corner are watertight, so a cell that
// only fills in a corner is left out.
fn staked_line(places: [Vec2], job: Job) -> List<Post> {
  var posts = List<Post>()
  for place in places {
    post = Post { stake: Stake { cell: cell_under(place), job }, place }
    if posts.last() is some(last) and last.stake == post.stake {
      if post.offset() < last.offset() { posts[posts.size - 1] = post }
      continue
    }

    if posts is [.., before, _] and touch(before.stake.cell, post.stake.cell) { _ = posts.pop() }
    posts.push(post)
  }

  posts
}

fn line_from(cell: Cell, places: [Vec2], job: Job) -> List<Post> {
  staked_line(fill_in([center_of(cell)] + places), job)
}

fn Post.offset(self) -> F32 { (@place - center_of(@stake.cell)).length() }

fn meet(line: [Post], other: [Post]) -> Bool {
  line.any(post => other.any(near => touch(post.stake.cell, near.stake.cell)))
}

fn touch(a: Cell, b: Cell) -> Bool {
  (column_of(a) - column_of(b)).abs() <= 1 and (row_of(a) - row_of(b)).abs() <= 1
}
