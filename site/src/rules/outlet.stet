// Where a polder could let its water out.
import ./grid { Cell, column_of, columns, is_between, is_on_edge, neighbors, row_of, share_a_side }
import ./land { Land }

// How water gets through a barrier, from best to worst. A culvert pierces an ordinary dike. A cut
// goes on through any amount of dike and rough grass, and a tunnel under high ground too.
pub type Passage = culvert | cut | tunnel

const longest_culvert = 3

// The water gathers in `cell`, passes through a sluice in the dike, and runs straight to `outfall`.
pub data Outlet { cell: Cell, sluice: Cell, outfall: Cell, passage: Passage = :culvert }

pub fn Outlet.length(self) -> Int {
  (column_of(@outfall) - column_of(@sluice)).abs() + (row_of(@outfall) - row_of(@sluice)).abs()
}

// The sea lies beyond the edge of the map, even where a dike runs along it.
pub fn Outlet.faces_sea(self, land: Land) -> Bool { land.is_open(@outfall) or is_on_edge(@outfall) }

// Whether this is what has become of an earlier outlet. One that's been walled up isn't the same.
pub fn Outlet.continues(self, earlier: Outlet) -> Bool {
  if @cell != earlier.cell or @sluice != earlier.sluice { return false }
  @passage == :culvert or earlier.passage != :culvert and @length() <= earlier.length()
}

// Whether the channel runs through this cell on its way to the outfall.
pub spec fn Outlet.crosses(self, cell: Cell) -> Bool {
  opaque

  is_between(@sluice, cell, @outfall) and cell != @outfall
}

pub spec fn Outlet.avoids(self, cells: [Cell]) -> Bool {
  every cell in cells { not @crosses(cell) }
}

// The sluice is in the barrier beside the outlet, and the outfall lies straight beyond it, with no
// open ground on the way. A culvert is short and all in a dike, and only a tunnel meets high
// ground.
pub spec fn Outlet.pierces_barrier(self, land: Land) -> Bool {
  opaque

  share_a_side(@cell, @sluice)
    and land.is_barrier(@sluice)
    and is_between(@cell, @sluice, @outfall)
    and (@passage != :culvert or 1 <= @length() <= longest_culvert)
    and every cell: Cell {
      if @crosses(cell) {
        not land.is_open(cell)
          and (@passage != :culvert or land.has_dike(cell))
          and (@passage == :tunnel or not land.is_upland[cell])
      }
    }
}

// One for each side of a cell that has a barrier. It runs on to the sea or to the first polder.
pub fn outlets_from(land: Land, cell: Cell, is_farmed: fn(Cell) -> Bool) -> List<Outlet> {
  proved require not is_on_edge(cell)
  claim never panics
  claim terminates
  claim every outlet in result { outlet.cell == cell and outlet.pierces_barrier(land) }
  claim every outlet in result { outlet.faces_sea(land) or is_farmed(outlet.outfall) }
  claim every outlet in result {
    every other: Cell {
      if outlet.crosses(other) { not is_farmed(other) }
    }
  }

  // A barrier to the north can always be got through.
  claim if land.is_barrier(cell - columns) {
    any outlet in result { outlet.outfall < cell }
  }

  var outlets = List<Outlet>()
  for side, sluice in neighbors(cell) {
    invariant if side > 0 and land.is_barrier(cell - columns) {
      any outlet in outlets { outlet.outfall < cell }
    }

    if land.is_barrier(sluice) { outlets.push(outlet_through(land, cell, side, is_farmed)) }
  }

  outlets
}

fn outlet_through(land: Land, cell: Cell, side: Int, is_farmed: fn(Cell) -> Bool) -> Outlet {
  proved require 0 <= side < 4 and not is_on_edge(cell) and land.is_barrier(neighbors(cell)[side])
  claim never panics
  claim terminates
  claim result.cell == cell and result.pierces_barrier(land)
  claim result.faces_sea(land) or is_farmed(result.outfall)
  claim every other: Cell {
    if result.crosses(other) { not is_farmed(other) }
  }

  claim if side == 0 { result.outfall < cell }

  sluice = neighbors(cell)[side]
  var outfall = sluice, crossed = List<Cell>()
  while not land.is_open(outfall) and not is_farmed(outfall) and not is_on_edge(outfall) {
    invariant is_between(cell, sluice, outfall)
    decreases columns - crossed.size
    invariant crossed.size == Outlet { cell, sluice, outfall }.length()
    invariant every other in crossed { not land.is_open(other) and not is_farmed(other) }
    invariant every other: Cell {
      if is_between(sluice, other, outfall) { other == outfall or crossed.has(other) }
    }

    crossed.push(outfall)
    outfall = neighbors(outfall)[side]
  }

  Outlet { cell, sluice, outfall, passage: passage_for(land, crossed, outfall) }
}

fn passage_for(land: Land, crossed: [Cell], outfall: Cell) -> Passage {
  if land.is_upland[outfall] or crossed.any(cell => land.is_upland[cell]) { return :tunnel }
  is_one_dike = crossed.size <= longest_culvert and crossed.all(cell => land.has_dike(cell))
  if is_one_dike and not land.has_dike(outfall) { :culvert } else { :cut }
}

pub proof fn still_pierces(outlet: Outlet, was: Land, land: Land) {
  require outlet.pierces_barrier(was) and land.has_same_barriers(was)
  claim outlet.pierces_barrier(land)
}
