// A polder's ditches and fields.
import ./grid { Cell, neighbors, share_a_side }

// The way that water would leave one cell. `into` is the position of the next course downstream.
pub data Course { cell: Cell, into: Size }

// `mouth` is the position of the course where the field's ditch begins.
pub data Field { cells: List<Cell>, mouth: Size }

// The courses form a tree, with the outlet first. `flows` counts the fields that drain through each
// one, and a course is dug as a ditch only if some do.
pub type Drains {
  pub readonly courses: List<Course>,
  pub readonly flows: List<Size>,
  pub readonly fields: List<Field> = [],
}
  claim is_tree(@courses) and @flows.size == @courses.size
  // No ditch comes to a dead end.
  claim every k in 1..@courses.size {
    if @flows[k] > 0 { @flows[@courses[k].into] > 0 }
  }
  // Each field has a ditch.
  claim every field in @fields {
    field.mouth < @courses.size
      and @flows[field.mouth] > 0
      and field.cells.has(@courses[field.mouth].cell)
  }

spec fn is_tree(courses: [Course]) -> Bool {
  courses.size > 0 and every k in 1..courses.size {
    courses[k].into < k and share_a_side(courses[k].cell, courses[courses[k].into].cell)
  }
}

// Whether an unbroken ditch runs from this course to the outlet.
pub spec fn Drains.leads_out(self, from: Size) -> Bool {
  decreases from

  if from >= @courses.size or @flows[from] == 0 { return false }
  if from == 0 { return true }
  next = @courses[from].into
  next < from and share_a_side(@courses[from].cell, @courses[next].cell) and @leads_out(next)
}

pub spec fn Drains.has_ditch_at(self, cell: Cell) -> Bool {
  any k in 0..@courses.size { @courses[k].cell == cell and @flows[k] > 0 }
}

pub proof fn each_field_has_a_ditch_to_the_outlet(drains: Drains) {
  claim every field in drains.fields {
    field.cells.has(drains.courses[field.mouth].cell) and drains.leads_out(field.mouth)
  } by {
    ditch_leads_out(drains, field.mouth)
  }
}

proof fn ditch_leads_out(drains: Drains, from: Size) {
  require from < drains.courses.size and drains.flows[from] > 0
  claim drains.leads_out(from)
  decreases from

  if from > 0 { ditch_leads_out(drains, drains.courses[from].into) }
}

// Finds the easiest way to the outlet from each cell. `efforts` has the polder's cells, and how
// hard it is to lead a ditch through each.
pub fn Drains.new(outlet: Cell, efforts: Map<Cell, Int>) -> Drains {
  claim result.courses[0].cell == outlet

  // No ditch strays out of its polder.
  claim every k in 1..result.courses.size { efforts.has(result.courses[k].cell) }

  var courses: List<Course> = [Course { cell: outlet, into: 0 }]
  var seen = Set.of([outlet]), frontier = Heap<(Int, Size)>()
  frontier.push((0, 0), (a, b) => a < b)
  while frontier.pop((a, b) => a < b) is some((so_far, into)) {
    for cell in neighbors(courses[into].cell) {
      effort = efforts.get(cell) else continue
      if cell == courses[into].cell or seen.has(cell) { continue }
      seen.add(cell)
      frontier.push((so_far + effort, courses.size), (a, b) => a < b)
      courses.push(Course { cell, into })
    }
  }

  Drains { flows: List.filled(courses.size, 0), courses }
}

// The same courses, with no ditches or fields.
pub fn Drains.undug(self) -> Drains {
  Drains { courses: @courses, flows: List.filled(@courses.size, 0) }
}

// Digs a ditch from a course to the outlet, or widens the one that's there, for this many fields.
pub fn Drains.dig(edit self, from: Size, field_count: Size) {
  require from < @courses.size and field_count > 0
  claim @flows[from] > 0 and @courses == old @courses
  claim every k in 0..@courses.size { @flows[k] >= (old @flows)[k] }

  var at = from
  loop {
    // The only dead end is the place where the digging has got to.
    invariant every k in 1..@courses.size {
      if @flows[k] > 0 { @flows[@courses[k].into] > 0 or @courses[k].into == at }
    }

    @flows[at] += field_count
    if at == 0 { return }
    at = @courses[at].into
  }
}

// Makes a field of each connected piece of each plot. The courses come nearest first, so a field's
// ditch starts from its corner that's nearest the outlet.
pub fn Drains.divide(edit self, plot_of: fn(Cell) -> (Int, Int)) {
  var unclaimed = Map.of(@courses, course => (course.cell, plot_of(course.cell)))
  for mouth in 0..@courses.size {
    corner = @courses[mouth].cell
    plot = unclaimed.swap_remove(corner) else continue
    @dig(mouth, 1)
    @fields.push(Field { cells: claim_plot(edit unclaimed, corner, plot), mouth })
  }
}

// Takes over fields that were laid out before, and digs each a ditch from its nearest corner.
pub fn Drains.serve(edit self, fields: [Field]) {
  claim @courses == old @courses

  var positions = Map<Cell, Size>()
  for k, course in @courses {
    invariant every cell, at in positions { at < k and @courses[at].cell == cell }

    positions[course.cell] = k
  }

  for field in fields {
    mouth = field.cells.map(cell => positions[cell]).min() else panic("a field has no cells")
    @dig(mouth, 1)
    @fields.push(Field { cells: field.cells, mouth })
  }
}

// Digs a ditch from each cell where other polders' water comes in, for that many fields.
pub fn Drains.take_in(edit self, inflows: Map<Cell, Size>) {
  claim every cell, _ in inflows { @has_ditch_at(cell) }
  claim @courses == old @courses

  for cell, field_count in inflows {
    inlet =
      @courses.find_where(course => course.cell == cell) else panic("no course leads from a sluice")
    @dig(inlet, field_count)
  }
}

fn claim_plot(edit unclaimed: Map<Cell, (Int, Int)>, corner: Cell, plot: (Int, Int)) -> List<Cell> {
  claim result.has(corner)

  var cells: List<Cell> = [corner], done = 0
  while cells.get(done) is some(cell) {
    for next in neighbors(cell) {
      if unclaimed.get(next) != plot { continue }
      _ = unclaimed.swap_remove(next)
      cells.push(next)
    }

    done += 1
  }

  cells
}
