// A polder's ditches and fields.
import ./grid { Cell, cell_count, neighbors, share_a_side }

// A loose bound on the fields that drain through one ditch, to show that no count overflows.
pub const most_fields = cell_count * cell_count

// The way that water would leave one cell. `into` is the position of the next course downstream.
pub data Course { cell: Cell, into: Size }

// `mouth` is the position of the course where the field's ditch begins.
pub data Field { cells: List<Cell>, mouth: Size }

// The courses form a tree, with the outlet first. `flows` counts the fields that drain through each
// one, and a course is dug as a ditch only if some do.
pub type Drains {
  pub readonly courses: List<Course>,
  pub readonly flows: List<Size>,
  pub readonly fields: List<Field> = [],
}
  claim is_tree(@courses) and @flows.size == @courses.size and @courses.size <= cell_count
  // No ditch carries more than the outlet.
  claim every flow in @flows { flow <= @flows[0] }
  // No ditch comes to a dead end.
  claim every k in 1..@courses.size {
    if @flows[k] > 0 { @flows[@courses[k].into] > 0 }
  }
  // Each field has a ditch.
  claim every field in @fields {
    field.mouth < @courses.size
      and @flows[field.mouth] > 0
      and field.cells.has(@courses[field.mouth].cell)
  }

spec fn is_tree(courses: [Course]) -> Bool {
  courses.size > 0 and every k in 1..courses.size {
    courses[k].into < k and share_a_side(courses[k].cell, courses[courses[k].into].cell)
  }
}

// Whether an unbroken ditch runs from this course to the outlet.
pub spec fn Drains.leads_out(self, from: Size) -> Bool {
  decreases from

  if from >= @courses.size or @flows[from] == 0 { return false }
  if from == 0 { return true }
  next = @courses[from].into
  next < from and share_a_side(@courses[from].cell, @courses[next].cell) and @leads_out(next)
}

pub spec fn Drains.has_ditch_at(self, cell: Cell) -> Bool {
  any k in 0..@courses.size { @courses[k].cell == cell and @flows[k] > 0 }
}

pub spec fn has_course_at(courses: [Course], cell: Cell) -> Bool {
  any course in courses { course.cell == cell }
}

// Water has a way to leave each of the cells, and no course strays out of them.
pub spec fn run_through(courses: [Course], cells: [Cell]) -> Bool {
  (every cell in cells { has_course_at(courses, cell) })
    and every course in courses { cells.has(course.cell) }
}

// Each of the cells is in exactly one field, and the fields have no others.
pub spec fn share_out(fields: [Field], cells: [Cell]) -> Bool {
  (every cell in cells {
    any field in fields { field.cells.has(cell) }
  })
    and (every field in fields {
      every cell in field.cells { cells.has(cell) }
    })
    and do_not_overlap(fields)
}

spec fn do_not_overlap(fields: [Field]) -> Bool {
  every k in 0..fields.size {
    every earlier in 0..k {
      every cell in fields[k].cells { not fields[earlier].cells.has(cell) }
    }
  }
}

pub proof fn each_field_has_a_ditch_to_the_outlet(drains: Drains) {
  claim every field in drains.fields {
    field.cells.has(drains.courses[field.mouth].cell) and drains.leads_out(field.mouth)
  } by {
    ditch_leads_out(drains, field.mouth)
  }
}

proof fn ditch_leads_out(drains: Drains, from: Size) {
  require from < drains.courses.size and drains.flows[from] > 0
  claim drains.leads_out(from)
  decreases from

  if from > 0 { ditch_leads_out(drains, drains.courses[from].into) }
}

// Finds the easiest way to the outlet from each cell. `efforts` has the polder's cells, and how
// hard it is to lead a ditch through each.
pub fn Drains.new(outlet: Cell, efforts: Map<Cell, Int>) -> Drains {
  proved require every _, effort in efforts { 0 <= effort <= 100 }
  claim never panics
  claim terminates
  claim result.courses[0].cell == outlet and result.fields.is_empty() and result.flows[0] == 0

  // No ditch strays out of its polder.
  claim every k in 1..result.courses.size { efforts.has(result.courses[k].cell) }

  // The courses spread as far as the polder does.
  claim every course in result.courses {
    every side: Cell {
      if share_a_side(course.cell, side) and efforts.has(side) {
        has_course_at(result.courses, side)
      }
    }
  }

  var courses: List<Course> = [Course { cell: outlet, into: 0 }]
  var seen = Set.of([outlet]), frontier = Heap<(Int, Size)>()
  frontier.push((0, 0), (a, b) => a < b)
  while frontier.pop((a, b) => a < b) is some((so_far, into)) {
    decreases 2 * (cell_count - courses.size) + frontier.size
    invariant is_tree(courses) and courses.size == seen.size <= cell_count
    invariant every entry in frontier.items() {
      0 <= entry.0 <= 100 * entry.1 and entry.1 < courses.size
    }

    invariant every cell in seen { has_course_at(courses, cell) }
    invariant every k in 0..courses.size {
      is_waiting(frontier, k) or is_surrounded(courses[k].cell, efforts, seen)
    }

    spec to_do = 2 * (cell_count - courses.size) + frontier.size
    for tried, cell in neighbors(courses[into].cell) {
      invariant is_tree(courses) and courses.size == seen.size <= cell_count and into < courses.size
      invariant 2 * (cell_count - courses.size) + frontier.size <= to_do
      invariant every entry in frontier.items() {
        0 <= entry.0 <= 100 * entry.1 and entry.1 < courses.size
      }

      invariant every other in seen { has_course_at(courses, other) }
      invariant every k in 0..courses.size {
        k == into or is_waiting(frontier, k) or is_surrounded(courses[k].cell, efforts, seen)
      }

      invariant every side in neighbors(courses[into].cell)[..tried] {
        side == courses[into].cell or seen.has(side) or not efforts.has(side)
      }

      effort = efforts.get(cell) else continue
      if cell == courses[into].cell or seen.has(cell) { continue }
      seen.add(cell)
      proof pigeonhole_in_range(seen.keys(), found => found, 0, cell_count)
      frontier.push((so_far + effort, courses.size), (a, b) => a < b)
      courses.push(Course { cell, into })
    }
  }

  Drains { flows: List.filled(courses.size, 0), courses }
}

spec fn is_waiting(frontier: Heap<(Int, Size)>, position: Int) -> Bool {
  any entry in frontier.items() { entry.1 == position }
}

spec fn is_surrounded(cell: Cell, efforts: Map<Cell, Int>, seen: Set<Cell>) -> Bool {
  every side: Cell {
    if share_a_side(cell, side) and efforts.has(side) { seen.has(side) }
  }
}

// The same courses, with no ditches or fields.
pub fn Drains.undug(self) -> Drains {
  Drains { courses: @courses, flows: List.filled(@courses.size, 0) }
}

// Digs a ditch from a course to the outlet, or widens the one that's there, for this many fields.
pub fn Drains.dig(edit self, from: Size, field_count: Size) {
  require from < @courses.size and field_count > 0
  proved require @flows[0] + field_count <= most_fields
  claim never panics
  claim terminates
  claim @flows[0] == (old @flows)[0] + field_count
  claim @flows[from] > 0 and @courses == old @courses and @fields == old @fields
  claim every k in 0..@courses.size { @flows[k] >= (old @flows)[k] }

  var at = from
  loop {
    decreases at
    invariant every k in 0..@courses.size {
      if k <= at {
        @flows[k] == (old @flows)[k]
      } else {
        @flows[k] <= (old @flows)[k] + field_count
      }
    }

    // The only dead end is the place where the digging has got to.
    invariant every k in 1..@courses.size {
      if @flows[k] > 0 { @flows[@courses[k].into] > 0 or @courses[k].into == at }
    }

    @flows[at] += field_count
    if at == 0 { return }
    at = @courses[at].into
  }
}

// Makes a field of each connected piece of each plot. The courses come nearest first, so a field's
// ditch starts from its corner that's nearest the outlet.
pub fn Drains.divide(edit self, plot_of: fn(Cell) -> (Int, Int)) {
  proved require @fields.is_empty() and @flows[0] == 0
  claim never panics
  claim terminates
  claim @flows[0] == @fields.size <= cell_count
  claim @courses == old @courses and share_out(@fields, @courses.map(course => course.cell))

  var unclaimed = Map.of(@courses, course => (course.cell, plot_of(course.cell)))
  for mouth in 0..@courses.size {
    invariant @courses == old @courses and do_not_overlap(@fields)
    invariant @flows[0] == @fields.size <= mouth
    invariant every k in 0..mouth { not unclaimed.has(@courses[k].cell) }
    invariant every cell, _ in unclaimed { has_course_at(@courses, cell) }
    invariant every course in @courses {
      unclaimed.has(course.cell) or any field in @fields { field.cells.has(course.cell) }
    }

    invariant every field in @fields {
      every cell in field.cells { has_course_at(@courses, cell) and not unclaimed.has(cell) }
    }

    corner = @courses[mouth].cell
    plot = unclaimed.swap_remove(corner) else continue
    @dig(mouth, 1)
    @fields.push(Field { cells: claim_plot(edit unclaimed, corner, plot), mouth })
  }
}

// Takes over fields that were laid out before, and digs each a ditch from its nearest corner.
pub fn Drains.serve(edit self, fields: [Field]) {
  proved require @fields.is_empty() and @flows[0] == 0 and fields.size <= cell_count
  proved require every field in fields {
    field.cells.size > 0 and every cell in field.cells { has_course_at(@courses, cell) }
  }

  claim never panics
  claim terminates
  claim @courses == old @courses and @flows[0] == fields.size
  claim @fields.size == fields.size and every k, field in fields { @fields[k].cells == field.cells }

  var positions = Map<Cell, Size>()
  for k, course in @courses {
    invariant every cell, at in positions { at < k and @courses[at].cell == cell }

    positions[course.cell] = k
  }

  for done, field in fields {
    invariant @flows[0] == @fields.size == done
      and every k in 0..done { @fields[k].cells == fields[k].cells }

    mouth = field.cells.map(cell => positions[cell]).min() else panic("a field has no cells")
    @dig(mouth, 1)
    @fields.push(Field { cells: field.cells, mouth })
  }
}

// Digs a ditch from each cell where other polders' water comes in, for that many fields.
pub fn Drains.take_in(edit self, inflows: Map<Cell, Size>) {
  proved require every cell, field_count in inflows {
    field_count > 0 and has_course_at(@courses, cell)
  }

  proved require @flows[0] + inflows.values().sum() <= most_fields
  claim never panics
  claim terminates
  claim @flows[0] == (old @flows)[0] + inflows.values().sum()
  claim every cell, _ in inflows { @has_ditch_at(cell) }
  claim @courses == old @courses and @fields == old @fields

  for cell, field_count in inflows {
    invariant @flows[0] + _rest.entry_list().sum(entry => entry.value)
      == (old @flows)[0] + inflows.values().sum()

    inlet =
      @courses.find_where(course => course.cell == cell) else panic("no course leads from a sluice")
    @dig(inlet, field_count)
  }
}

fn claim_plot(edit unclaimed: Map<Cell, (Int, Int)>, corner: Cell, plot: (Int, Int)) -> List<Cell> {
  proved require not unclaimed.has(corner)
  claim never panics
  claim terminates
  claim were_taken(result, corner, old unclaimed, unclaimed)

  var cells: List<Cell> = [corner], done = 0
  while cells.get(done) is some(cell) {
    decreases unclaimed.size + cells.size - done
    invariant were_taken(cells, corner, old unclaimed, unclaimed)

    for next in neighbors(cell) {
      if unclaimed.get(next) != plot { continue }
      _ = unclaimed.swap_remove(next)
      cells.push(next)
    }

    done += 1
  }

  cells
}

// The cells are the corner, and those that have gone from the map.
spec fn were_taken(
  cells: [Cell],
  corner: Cell,
  before: Map<Cell, (Int, Int)>,
  after: Map<Cell, (Int, Int)>,
) -> Bool {
  cells.has(corner)
    and (every cell in cells { cell == corner or before.has(cell) })
    and every cell: Cell {
      after.has(cell) == (before.has(cell) and not cells.has(cell))
    }
}
