// Where a polder could let its water out.
import ./grid { Cell, column_of, is_on_edge, neighbors, row_of }
import ./land { Land }

// How water gets through a barrier, from best to worst. A culvert pierces an ordinary dike. A cut
// goes on through any amount of dike and rough grass, and a tunnel under high ground too.
pub type Passage = culvert | cut | tunnel

const longest_culvert = 3

// The water gathers in `cell`, passes through a sluice in the dike, and runs straight to `outfall`.
pub data Outlet { cell: Cell, sluice: Cell, outfall: Cell, passage: Passage = :culvert }

pub fn Outlet.length(self) -> Int {
  (column_of(@outfall) - column_of(@sluice)).abs() + (row_of(@outfall) - row_of(@sluice)).abs()
}

// The sea lies beyond the edge of the map, even where a dike runs along it.
pub fn Outlet.faces_sea(self, land: Land) -> Bool { land.is_open(@outfall) or is_on_edge(@outfall) }

// Whether this is what has become of an earlier outlet. One that's been walled up isn't the same.
pub fn Outlet.continues(self, earlier: Outlet) -> Bool {
  if @cell != earlier.cell or @sluice != earlier.sluice { return false }
  @passage == :culvert or earlier.passage != :culvert and @length() <= earlier.length()
}

// One for each side of a cell that has a barrier. It runs on to the sea or to the first polder.
pub fn outlets_from(land: Land, cell: Cell, is_farmed: fn(Cell) -> Bool) -> List<Outlet> {
  claim every outlet in result { outlet.faces_sea(land) or is_farmed(outlet.outfall) }

  var outlets = List<Outlet>()
  for side, sluice in neighbors(cell) {
    if not land.is_barrier(sluice) { continue }
    var outfall = sluice, crossed = List<Cell>()
    while not land.is_open(outfall) and not is_farmed(outfall) and not is_on_edge(outfall) {
      crossed.push(outfall)
      outfall = neighbors(outfall)[side]
    }

    outlets.push(Outlet { cell, sluice, outfall, passage: passage_for(land, crossed, outfall) })
  }

  outlets
}

fn passage_for(land: Land, crossed: [Cell], outfall: Cell) -> Passage {
  if land.is_upland[outfall] or crossed.any(cell => land.is_upland[cell]) { return :tunnel }
  is_one_dike = crossed.size <= longest_culvert and crossed.all(cell => land.has_dike(cell))
  if is_one_dike and not land.has_dike(outfall) { :culvert } else { :cut }
}
