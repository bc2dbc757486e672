// A polder is one piece of enclosed land, with its own outlet, ditches and fields.
import shading { Vec2, vec2 }
import ./deed { Deed }
import ./drains { Drains, has_course_at, most_fields, run_through, share_out }
import ./enclosures { take_piece }
import ./grid { Cell, Layer, cell_count, is_connected, neighbors }
import ./history { History, State }
import ./land { Land, Tide, neighbors_flood_together }
import ./marsh { Marsh }
import ./outlet { Outlet }
import ./reach { Level }
import ./runs { Area }
import ./survey { Line, Survey }

// What ditches were laid out from. Silt may hide a creek or make one, long after they're dug.
pub data Layout { outlet: Cell, creeks: Area }

// What it takes to lay out a polder again, just as it is. The fields follow the first ditches,
// and `redug` has the present ones if the outlet has moved since.
pub data Plan { acres: Area, rich_acres: Area, first: Layout, redug: Layout? = none }

// `inflows` says how many fields drain in from other polders, and at which cells. `rich_cells`
// has the acres that were ripe marsh, and `name_places` says where its name could be written.
pub type Polder {
  pub deed: Deed,
  pub readonly cells: List<Cell>,
  pub readonly outlet: Outlet,
  pub readonly drains: Drains,
  pub readonly inflows: Map<Cell, Size>,
  pub readonly rich_cells: List<Cell>,
  pub readonly name_places: List<Vec2>,
  pub readonly plan: Plan,
}
  claim is_connected(@cells) and @cells.has(@outlet.cell)
  // The fields cover it, and the ditches keep inside it.
  claim share_out(@drains.fields, @cells) and run_through(@drains.courses, @cells)
  // The ditches end at the outlet.
  claim @drains.courses[0].cell == @outlet.cell
  // A ditch meets all the water that comes in.
  claim every cell, _ in @inflows { @drains.has_ditch_at(cell) }
  // The outlet is dug for all of that water, and for its own fields'.
  claim @drains.flows[0] == @drains.fields.size + @inflows.values().sum()
  claim 0 < @drains.fields.size <= cell_count
  // Its rich acres are some of its own, and none is listed twice.
  claim @rich_cells == @cells.filter(cell => @rich_cells.has(cell))

// Water comes in only at these cells, and there's room to count it.
pub spec fn can_take_in(cells: [Cell], inflows: Map<Cell, Size>) -> Bool {
  inflows.values().sum() + cell_count <= most_fields
    and every cell, field_count in inflows { field_count > 0 and cells.has(cell) }
}

pub spec fn Polder.called(self, name: Text) -> Polder {
  Polder { ..self, deed: Deed { ..@deed, own_name: name } }
}

pub fn reclaim(
  land: Land,
  marsh: Marsh,
  cells: [Cell],
  deed: Deed,
  outlet: Outlet,
  inflows: Map<Cell, Size>,
) -> Polder {
  proved require is_connected(cells) and cells.has(outlet.cell) and can_take_in(cells, inflows)
  claim never panics
  claim terminates
  claim result.cells == cells and result.outlet == outlet and result.inflows == inflows
  claim result.drains.flows[0] <= cell_count + inflows.values().sum()

  plan = Plan {
    acres: Area(cells),
    rich_acres: Area(cells.filter(cell => marsh.is_ripe(cell))),
    first: layout_now(land, cells, outlet),
  }

  by_plan(plan, cells, deed, outlet, inflows)
}

// The polder that had this plan, deed, outlet and water. It's none if no polder could have.
pub fn restored(plan: Plan, deed: Deed, outlet: Outlet, inflows: Map<Cell, Size>) -> Polder? {
  var is_left: Layer<Bool> = plan.acres.layer()
  cells = take_piece(edit is_left, try is_left.find(true))
  is_in_one_piece = not is_left.has(true)
  has_outlets =
    cells.has(plan.first.outlet) and cells.has(outlet.cell) and plan.ditches().outlet == outlet.cell
  has_room = inflows.all((cell, field_count) => 0 < field_count <= cell_count and cells.has(cell))
    and inflows.values().sum() <= cell_count
  if not (is_in_one_piece and has_outlets and has_room) { return none }
  by_plan(plan, cells, deed, outlet, inflows)
}

pub fn Plan.ditches(self) -> Layout { @redug else @first }

fn by_plan(
  plan: Plan,
  cells: [Cell],
  deed: Deed,
  outlet: Outlet,
  inflows: Map<Cell, Size>,
) -> Polder {
  proved require is_connected(cells) and cells.has(outlet.cell) and can_take_in(cells, inflows)
  proved require cells.has(plan.first.outlet) and plan.ditches().outlet == outlet.cell
  claim never panics
  claim terminates
  claim result.cells == cells and result.outlet == outlet and result.inflows == inflows
  claim result.drains.flows[0] <= cell_count + inflows.values().sum()

  var drains = lay_out(cells, deed.survey, plan.first)
  drains.divide(cell => deed.survey.plot_of(cell))
  if plan.redug is some(layout) {
    first = replace(edit drains, lay_out(cells, deed.survey, layout))
    drains.serve(first.fields)
  }

  drains.take_in(inflows)
  is_rich = plan.rich_acres.layer()
  Polder {
    deed,
    cells,
    outlet,
    drains,
    inflows,
    rich_cells: cells.filter(cell => is_rich[cell]),
    name_places: name_places(cells, deed.survey),
    plan,
  }
}

// The same polder and the same fields, with ditches that lead this water to this outlet.
pub fn Polder.redrained(take self, land: Land, outlet: Outlet, inflows: Map<Cell, Size>) -> Polder {
  proved require @cells.has(outlet.cell) and can_take_in(@cells, inflows)
  claim never panics
  claim terminates
  claim result.outlet == outlet and result.inflows == inflows
  claim result.drains.flows[0] <= cell_count + inflows.values().sum()
  claim result.drains.fields.size == @drains.fields.size
    and every k, field in @drains.fields { result.drains.fields[k].cells == field.cells }
  claim result.cells == @cells
    and result.rich_cells == @rich_cells
    and identical(result.deed, @deed)

  if outlet == @outlet and inflows == @inflows {
    proof permutation_of_equal_maps(inflows, @inflows)
    return self
  }

  var drains = @drains.undug(), plan = @plan
  if outlet.cell != @outlet.cell {
    layout = layout_now(land, @cells, outlet)
    drains = lay_out(@cells, @deed.survey, layout)
    plan.redug = layout
  }

  drains.serve(@drains.fields)
  drains.take_in(inflows)
  Polder { ..self, outlet, drains, inflows, plan }
}

fn layout_now(land: Land, cells: [Cell], outlet: Outlet) -> Layout {
  Layout { outlet: outlet.cell, creeks: Area(cells.filter(cell => is_old_creek(land, cell))) }
}

// The courses that ditches would take, with none dug yet.
fn lay_out(cells: [Cell], survey: Survey, layout: Layout) -> Drains {
  proved require is_connected(cells) and cells.has(layout.outlet)
  claim never panics
  claim terminates
  claim result.courses[0].cell == layout.outlet
  claim result.fields.is_empty() and result.flows[0] == 0
  claim run_through(result.courses, cells)

  is_creek = layout.creeks.layer()
  efforts = Map.of(cells, cell => {
    line = if is_creek[cell] { Line.main_drain } else { survey.line_through(cell, layout.outlet) }
    (cell, line.effort)
  })

  drains = Drains(layout.outlet, efforts)
  spec reached = drains.courses.map(course => course.cell)
  prove every cell: Cell { efforts.has(cell) == cells.has(cell) }
  prove every cell: Cell { reached.has(cell) == has_course_at(drains.courses, cell) }
  proof grid.spreads_through(cells, reached, layout.outlet)
  drains
}

// A creek that has been diked in is a drain that's dug already. It lies below both of its banks.
pub fn is_old_creek(land: Land, cell: Cell) -> Bool {
  max(min(bank(land, cell, 0), bank(land, cell, 3)), min(bank(land, cell, 1), bank(land, cell, 2)))
    > 20
}

// How much higher the ground is, two cells away on this side.
fn bank(land: Land, cell: Cell, side: Int) -> Int {
  land.bed[neighbors(neighbors(cell)[side])[side]] - land.bed[cell]
}

// Places for a name, from the roomiest down. A crescent's center may not even be inside it.
fn name_places(cells: [Cell], survey: Survey) -> List<Vec2> {
  inside = Set.of(cells)
  footprint =
    List.filled_by(21, k => vec2(F32(k % 7 - 3) * 3, F32(k / 7 - 1) * 3).rotate(survey.along))
  cells.map(grid.center_of).sorted_by(place => {
    room = footprint.count(offset => inside.has(grid.cell_under(place + offset)))
    (-room, (place - survey.origin).length())
  })
}

pub spec fn Polder.is_enclosed(self, land: Land) -> Bool {
  every cell in @cells { land.is_enclosed(cell) }
}

pub spec fn Polder.has_wet_ground(self, land: Land, tide: Tide) -> Bool {
  any cell in @cells { land.is_flooded(cell, tide) }
}

// The lowest tide that gets in. That tide covers all of it, so the outlet can answer for the rest.
pub fn Polder.sill(self, land: Land) -> Level {
  claim if @is_enclosed(land) {
    every cell in @cells { land.sills[cell] == result }
  }

  proof if @is_enclosed(land) { floods_as_one(land, @cells) }
  land.sills[@outlet.cell]
}

pub fn Polder.is_flooded(self, land: Land, tide: Tide) -> Bool {
  claim if @is_enclosed(land) {
    every cell in @cells { land.is_flooded(cell, tide) == result }
  }

  @sill(land) <= tide
}

proof fn floods_as_one(land: Land, cells: [Cell]) {
  require is_connected(cells) and every cell in cells { land.is_enclosed(cell) }
  claim every k in 0..cells.size { land.sills[cells[k]] == land.sills[cells[0]] }

  prove every a in cells {
    every b in cells {
      if grid.share_a_side(a, b) { land.sills[a] == land.sills[b] }
    }
  } by {
    neighbors_flood_together(land, a, b)
  }
}

pub fn Polder.salted_acres(self, history: History, year: Int) -> Size {
  @cells.count(cell => history.state(cell, year) == :salted)
}

// The loads of clay that this year's harvest pays for. Any acre is at its best while it's new, and
// a salted one counts for nothing.
pub fn Polder.harvest(self, history: History, year: Int) -> Size {
  claim result
    == @worth_by_acre(history, year, :new) / 24 + @worth_by_acre(history, year, :settled) / 38

  @worth(history, year, :new) / 24 + @worth(history, year, :settled) / 38
}

// The worth of its acres that are in one state. Ripe marsh is worth four times as much as bare mud.
fn Polder.worth(self, history: History, year: Int, state: State) -> Size {
  claim result == @worth_by_acre(history, year, state)

  @cells.count(cell => history.state(cell, year) == state)
    + 3 * @rich_cells.count(cell => history.state(cell, year) == state)
}

spec fn Polder.worth_by_acre(self, history: History, year: Int, state: State) -> Int {
  @cells.sum(cell => if history.state(cell, year) != state {
    0
  } else if @rich_cells.has(cell) {
    4
  } else {
    1
  })
}

// The cells of its dike that have the sea on their other side.
pub fn Polder.sea_dike(self, land: Land) -> List<Cell> {
  @cells.flat_map(cell => neighbors(cell).filter(side => land.is_sea_dike(side)))
}
