// The register of polders, which is brought up to date whenever the dikes change.
import ./grid { Cell, Layer, cell_count, neighbors }
import ./land { Land, Tide }
import ./marsh { Marsh }
import ./polder { Deed, Polder, reclaim }
import ./sluices
import ./survey { Survey }

// A pocket that's smaller than this is left as rough grass.
pub const least_acres = 12

// `drowned` has the polders that have been opened to the sea, and not yet won back.
pub type Register {
  pub readonly polders: List<Polder> = [],
  pub readonly drowned: List<Polder> = [],
  deed_count: Size = 0,
}

pub fn Register.new() -> Register { Register {} }

pub fn Register.acres(self) -> Int { @polders.sum(polder => polder.cells.size) }

pub fn Register.polder_at(self, cell: Cell) -> read Polder? {
  @polders.first_where(polder => polder.cells.has(cell))
}

// A piece of land that hasn't changed keeps its polder. Any other is laid out afresh, and takes
// over the deed of the polder that it has most in common with.
pub fn Register.revise(edit self, land: Land, marsh: Marsh, year: Int) {
  // Only enclosed land is ever farmed or counted as won.
  claim every polder in @polders { is_all_enclosed(land, polder.cells) }

  var former = replace(edit @polders, []) + replace(edit @drowned, [])
  pieces = enclosures(land).sorted_by(piece => -piece.size)
  var deeds = List<Deed>(), unchanged = List<Polder?>()
  for cells in pieces {
    ancestor = take_ancestor(edit former, cells)
    deeds.push(ancestor?.deed else @new_deed(cells, year))
    unchanged.push(if ancestor?.cells == cells { ancestor } else { none })
  }

  // Working downstream, each polder knows of all the water that it has to carry.
  var inflows = List.filled(pieces.size, Map<Cell, Size>())
  for exit in sluices.place(land, pieces, unchanged.map(polder => polder?.outlet)) {
    polder = if unchanged[exit.from].take() is some(same) {
      same.redrained(land, exit.outlet, inflows[exit.from])
    } else {
      reclaim(land, marsh, pieces[exit.from], deeds[exit.from], exit.outlet, inflows[exit.from])
    }

    if exit.into is some(below) {
      inflows[below].get_or_insert(exit.outlet.outfall, 0) += polder.drains.flows[0]
    }

    @polders.push(polder)
  }

  @polders.sort_by(polder => polder.deed.number)
  former.retain(polder => polder.cells.any(cell => land.is_open(cell)))
  @drowned = former
}

// Notes which polders this tide has got into.
pub fn Register.salt(edit self, land: Land, tide: Tide, year: Int) {
  for edit polder in @polders {
    if land.is_flooded(polder.outlet.cell, tide) { polder.deed.flooded_in = year }
  }
}

spec fn is_all_enclosed(land: Land, cells: [Cell]) -> Bool {
  every cell in cells { land.is_enclosed(cell) }
}

fn Register.new_deed(edit self, cells: [Cell], year: Int) -> Deed {
  @deed_count += 1
  Deed { number: @deed_count - 1, year, survey: Survey(cells) }
}

// Takes out the polder that shares the most cells with a piece, if that's over a third of its own.
fn take_ancestor(edit former: List<Polder>, cells: [Cell]) -> Polder? {
  inside = Set.of(cells)
  var best: Int? = none, most = 0
  for k, polder in former {
    shared = polder.cells.count(cell => inside.has(cell))
    if shared > most and shared * 3 > polder.cells.size { (best, most) = (k, shared) }
  }

  former.remove(try best)
}

// The connected pieces of enclosed land that are large enough to farm. A hollow in the high ground
// that has no dike isn't one.
fn enclosures(land: Land) -> List<List<Cell>> {
  claim every piece in result { is_all_enclosed(land, piece) }

  var is_left: Layer<Bool> = List.filled_by(cell_count, cell => land.is_enclosed(cell))
  var pieces = List<List<Cell>>()
  for cell in 0..cell_count {
    invariant every other: Cell {
      if is_left[other] { land.is_enclosed(other) }
    }

    if not is_left[cell] { continue }
    piece = take_piece(edit is_left, cell)
    has_dike = piece.any(inside => neighbors(inside).any(side => land.has_dike(side)))
    if piece.size >= least_acres and has_dike { pieces.push(piece) }
  }

  pieces
}

fn take_piece(edit is_left: Layer<Bool>, first: Cell) -> List<Cell> {
  claim every cell in result { cell == first or (old is_left)[cell] }
  claim every cell: Cell {
    if is_left[cell] { (old is_left)[cell] }
  }

  var piece: List<Cell> = [first], done = 0
  is_left[first] = false
  while piece.get(done) is some(cell) {
    for next in neighbors(cell) {
      if replace(edit is_left[next], false) { piece.push(next) }
    }

    done += 1
  }

  piece
}
