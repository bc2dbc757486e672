// The lines that a surveyor rules across a polder. Cross ditches run along its length, strips run
// from one cross ditch to the next, and a main drain gathers them all at the outlet.
import shading { Vec2, abs, direction, floor, round, vec2 }
import ./grid { Cell, center_of }

// A strip's width and length, in cells.
pub const plot_size: Vec2 = vec2(1.5, 6)

// `along` is the direction of the cross ditches.
pub data Survey { origin: Vec2, along: Vec2 }

// Follows the direction in which the cells are most spread out.
pub fn Survey.new(cells: [Cell]) -> Survey {
  var origin = Vec2.zero(), spread = Vec2.zero()
  for cell in cells { origin += center_of(cell) / F32(cells.size) }

  // Doubling each angle makes opposite directions add up, where they would have canceled out.
  for cell in cells {
    offset = center_of(cell) - origin
    spread += offset.rotate(offset)
  }

  Survey { origin, along: direction(spread.y.atan2(spread.x) / 2) }
}

// A place, measured in plots from the origin.
pub fn Survey.in_plots(self, place: Vec2) -> Vec2 {
  (place - @origin).rotate(vec2(@along.x, -@along.y)) / plot_size
}

pub fn Survey.place_of(self, in_plots: Vec2) -> Vec2 {
  @origin + (in_plots * plot_size).rotate(@along)
}

pub fn Survey.plot_of(self, cell: Cell) -> (Int, Int) {
  plot = @in_plots(center_of(cell)).map(floor)
  (plot.x.to_int_clamped(), plot.y.to_int_clamped())
}

pub table Line | effort: Int {
  main_drain   | 2
  cross_ditch  | 4
  furrow       | 18
}

// The most important line that passes through a cell. Strips are so narrow that a furrow is always
// near.
pub fn Survey.line_through(self, cell: Cell, outlet: Cell) -> Line {
  here = @in_plots(center_of(cell))
  off_line = (here - here.map(round)).abs() * plot_size
  is_level_with_outlet = round(here.x) == round(@in_plots(center_of(outlet)).x)
  if off_line.x <= @half_cell() and is_level_with_outlet { return :main_drain }
  if off_line.y <= @half_cell() { :cross_ditch } else { :furrow }
}

// Where a cell's ditch lies: on the nearest furrow, and on a cross ditch too if one passes through.
pub fn Survey.ruled_place(self, cell: Cell) -> Vec2 {
  here = @in_plots(center_of(cell))
  is_on_cross_ditch = abs(here.y - round(here.y)) * plot_size.y <= @half_cell()
  @place_of(vec2(round(here.x), if is_on_cross_ditch { round(here.y) } else { here.y }))
}

// A line passes through a cell if it comes this near to its center.
fn Survey.half_cell(self) -> F32 { (abs(@along.x) + abs(@along.y)) / 2 + 0.001 }
