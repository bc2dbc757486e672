// Finds the pieces of enclosed land that can be farmed.
import ./grid { Cell, Layer, cell_count, is_connected, neighbors, share_a_side }
import ./land { Land }

// A pocket that's smaller than this is left as rough grass.
pub const least_acres = 12

// ## What should be found

// Enough enclosed ground, all in one piece. A hollow in the high ground that has no dike won't do.
pub spec fn is_farmable(land: Land, cells: [Cell]) -> Bool {
  cells.size >= least_acres
    and is_connected(cells)
    and cells.all_distinct(cell => cell)
    and (every cell in cells { land.is_enclosed(cell) })
    and any cell in cells {
      any side: Cell { share_a_side(cell, side) and land.has_dike(side) }
    }
}

// Whether these cells take in all the enclosed ground that they touch.
pub spec fn is_whole(land: Land, cells: [Cell]) -> Bool {
  every cell in cells {
    every side: Cell {
      if share_a_side(cell, side) and land.is_enclosed(side) { cells.has(side) }
    }
  }
}

pub spec fn are_apart(a: [Cell], b: [Cell]) -> Bool {
  every cell in a { not b.has(cell) }
}

spec data Patch { cells: [Cell] }

// Each piece is a whole enclosure that can be farmed, and is listed once.
pub spec fn are_enclosures(land: Land, pieces: [List<Cell>]) -> Bool {
  (every piece in pieces { is_farmable(land, piece) and is_whole(land, piece) })
    and every i, a in pieces {
      every j, b in pieces { i == j or are_apart(a, b) }
    }
}

// Any ground that could be farmed is in one of the pieces.
pub spec fn leave_none_out(land: Land, pieces: [List<Cell>]) -> Bool {
  every patch: Patch {
    if is_farmable(land, patch.cells) {
      any piece in pieces {
        every cell in patch.cells { piece.has(cell) }
      }
    }
  }
}

// ## Finding them

pub fn enclosures(land: Land) -> List<List<Cell>> {
  claim never panics
  claim terminates
  claim are_enclosures(land, result) and leave_none_out(land, result)

  var is_left: Layer<Bool> = List.filled_by(cell_count, cell => land.is_enclosed(cell))
  var pieces = List<List<Cell>>()
  for cell in 0..cell_count {
    invariant are_whole_enclosures_left(land, is_left)
    invariant every passed: Cell {
      if passed < cell { not is_left[passed] }
    }

    invariant every piece in pieces {
      every taken in piece { not is_left[taken] }
    }

    invariant are_enclosures(land, pieces)
    invariant every patch: Patch {
      if is_farmable(land, patch.cells) and not is_left[patch.cells[0]] {
        any piece in pieces {
          every inside in patch.cells { piece.has(inside) }
        }
      }
    }

    if not is_left[cell] { continue }
    piece = take_piece(edit is_left, cell)
    prove is_whole(land, piece)
    prove every patch: Patch {
      if is_farmable(land, patch.cells) and piece.has(patch.cells[0]) {
        is_farmable(land, piece) and every inside in patch.cells { piece.has(inside) }
      }
    } by {
      patch_is_inside(land, piece, patch.cells)
    }

    has_dike = piece.any(inside => neighbors(inside).any(side => land.has_dike(side)))
    prove is_farmable(land, piece) == (piece.size >= least_acres and has_dike)
    if piece.size >= least_acres and has_dike { pieces.push(piece) }
  }

  pieces
}

// Takes out the first cell, and all that are joined to it.
pub fn take_piece(edit is_left: Layer<Bool>, first: Cell) -> List<Cell> {
  proved require is_left[first]
  claim never panics
  claim terminates
  claim result.has(first) and is_connected(result) and result.all_distinct(cell => cell)
  claim every cell in result { (old is_left)[cell] }
  claim every cell: Cell {
    is_left[cell] == ((old is_left)[cell] and not result.has(cell))
  }

  claim every cell in result {
    every side: Cell {
      if share_a_side(cell, side) { not is_left[side] }
    }
  }

  var piece: List<Cell> = [first], done = 0
  is_left[first] = false
  while piece.get(done) is some(cell) {
    decreases cell_count - done
    invariant piece.all_distinct(taken => taken) and every taken in piece { not is_left[taken] }

    // The piece grows only from its own sides, and nothing is left beside the cells that are done.
    invariant is_connected(piece) and every k in 0..min(done, piece.size) {
      every side: Cell {
        if share_a_side(piece[k], side) { not is_left[side] }
      }
    }

    proof pigeonhole_in_range(piece, taken => taken, 0, cell_count)
    for next in neighbors(cell) {
      if replace(edit is_left[next], false) { piece.push(next) }
    }

    done += 1
  }

  piece
}

// ## Why that's right

spec fn are_whole_enclosures_left(land: Land, is_left: Layer<Bool>) -> Bool {
  every cell: Cell {
    if is_left[cell] {
      land.is_enclosed(cell) and every side: Cell {
        if share_a_side(cell, side) and land.is_enclosed(side) { is_left[side] }
      }
    }
  }
}

proof fn patch_is_inside(land: Land, piece: [Cell], patch: [Cell]) {
  require is_whole(land, piece) and is_farmable(land, patch) and piece.has(patch[0])
  claim every cell in patch { piece.has(cell) }
  claim piece.size >= patch.size

  grid.spreads_through(patch, piece, patch[0])
  pigeonhole(patch, cell => cell, piece)
}

// The enclosures depend on nothing but the barriers.
pub proof fn follow_barriers(was: Land, land: Land, pieces: [List<Cell>]) {
  require are_enclosures(was, pieces)
    and leave_none_out(was, pieces)
    and land.has_same_barriers(was)
  claim are_enclosures(land, pieces) and leave_none_out(land, pieces)
}
