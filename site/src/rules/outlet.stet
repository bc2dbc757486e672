// Where a polder lets its water out.
import ./grid { Cell, neighbors }
import ./land { Land }

// The water gathers in `cell`, and passes through a sluice in the dike to `outfall`.
pub data Outlet { cell: Cell, sluice: Cell, outfall: Cell }

// What's on the far side of a sluice, from best to worst.
type Beyond = sea | other_land | nothing

const longest_culvert = 3

// The lowest place along the seaward dike. A polder that has no such dike drains into a neighbor.
pub fn lowest_outlet(land: Land, cells: [Cell]) -> Outlet? {
  inside = Set.of(cells)
  cells
    .flat_map(cell => outlets_from(land, cell))
    .min_by(outlet => (Int(outlet.beyond(land, inside)), land.bed[outlet.cell], outlet.cell))
}

fn outlets_from(land: Land, cell: Cell) -> List<Outlet> {
  var outlets = List<Outlet>()
  for side, sluice in neighbors(cell) {
    if not land.has_dike(sluice) { continue }
    var outfall = sluice
    for _ in 0..longest_culvert {
      if land.has_dike(outfall) { outfall = neighbors(outfall)[side] }
    }

    outlets.push(Outlet { cell, sluice, outfall })
  }

  outlets
}

fn Outlet.beyond(self, land: Land, inside: Set<Cell>) -> Beyond {
  if land.is_open(@outfall) { return :sea }
  if land.is_barrier(@outfall) or inside.has(@outfall) { :nothing } else { :other_land }
}
