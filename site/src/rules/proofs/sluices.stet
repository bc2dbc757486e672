// Why every piece of land gets an exit that leads to the sea. Water fails to get out only if some
// group of pieces is a trap, whose exits all lead back into it. There's none to begin with, and no
// choice makes one.
part of sluices

spec data Group { pieces: [Size] }

spec fn Group.catches(self, exit: Exit) -> Bool { exit.into is some(below) and @pieces.has(below) }

spec fn Group.is_trap(self, exits: [List<Exit>]) -> Bool {
  every k in 0..exits.size {
    if @pieces.has(k) {
      every exit in exits[k] { @catches(exit) }
    }
  }
}

spec fn has_no_trap(exits: [List<Exit>]) -> Bool {
  every group: Group {
    if group.is_trap(exits) {
      every k in 0..exits.size { not group.pieces.has(k) }
    }
  }
}

// Whether it would be a trap if this one piece had no exits.
spec fn Group.surrounds(self, exits: [List<Exit>], piece: Size) -> Bool {
  @pieces.has(piece) and every k in 0..exits.size {
    if k != piece and @pieces.has(k) {
      every exit in exits[k] { @catches(exit) }
    }
  }
}

// Whether it would be a trap if `first` were its piece's only exit.
spec fn Group.blocks(self, exits: [List<Exit>], first: Exit) -> Bool {
  @surrounds(exits, first.from) and @catches(first)
}

spec fn is_blocked(exits: [List<Exit>], first: Exit) -> Bool {
  any group: Group { group.blocks(exits, first) }
}

// With one exit for each piece, any group has an exit that leaves it.
spec fn none_goes_round(exits: [Exit]) -> Bool {
  every group: Group {
    if every k in 0..exits.size {
      if group.pieces.has(k) { group.catches(exits[k]) }
    } {
      every k in 0..exits.size { not group.pieces.has(k) }
    }
  }
}

spec fn Exit.stays_among(self, piece_count: Int) -> Bool {
  @from < piece_count and if @into is some(below) { below < piece_count }
}

spec fn are_by_piece(exits: [List<Exit>]) -> Bool {
  every k in 0..exits.size {
    every exit in exits[k] { exit.from == k and exit.stays_among(exits.size) }
  }
}

spec fn is_narrower(fewer: [List<Exit>], exits: [List<Exit>]) -> Bool {
  fewer.size == exits.size and every k in 0..exits.size {
    every exit in fewer[k] { exits[k].has(exit) }
  }
}

// ## There's no trap to begin with

// Whether this is the sea, or a piece that has a cell before this one in the map's order.
spec fn leads_north(owners: Layer<Size?>, cell: Cell, into: Size?) -> Bool {
  into is none or any north: Cell { north < cell and owners[north] == into }
}

spec fn has_exits_northward(
  land: Land,
  owners: Layer<Size?>,
  cells: [Cell],
  exits: [Exit],
) -> Bool {
  every cell in cells {
    if cell >= columns and land.is_barrier(cell - columns) {
      any exit in exits { leads_north(owners, cell, exit.into) }
    }
  }
}

// A trap would have a northernmost cell, and the exit to the north of that would leave it.
proof fn north_is_a_way_out(
  land: Land,
  pieces: [List<Cell>],
  owners: Layer<Size?>,
  exits: [List<Exit>],
) {
  require are_enclosures(land, pieces) and are_owners(owners, pieces) and exits.size == pieces.size
  require every k in 0..pieces.size { has_exits_northward(land, owners, pieces[k], exits[k]) }
  claim has_no_trap(exits)

  prove every group: Group {
    every k in 0..exits.size {
      if group.is_trap(exits) { not group.pieces.has(k) }
    }
  } by {
    no_cell_is_trapped(land, pieces, owners, exits, group, k, pieces[k][0])
  }
}

proof fn no_cell_is_trapped(
  land: Land,
  pieces: [List<Cell>],
  owners: Layer<Size?>,
  exits: [List<Exit>],
  group: Group,
  k: Size,
  cell: Cell,
) {
  require every piece in pieces {
    is_whole(land, piece) and every inside in piece { land.is_enclosed(inside) }
  }

  require are_owners(owners, pieces) and exits.size == pieces.size
  require every j in 0..pieces.size { has_exits_northward(land, owners, pieces[j], exits[j]) }
  require group.is_trap(exits) and k < pieces.size and pieces[k].has(cell)
  claim not group.pieces.has(k)
  decreases cell

  barrier_is_complete(land, cell)
  if land.is_barrier(cell - columns) {
    prove every north: Cell {
      if north < cell and owners[north] is some(below) { not group.pieces.has(below) }
    } by {
      if owners[north] is some(below) {
        no_cell_is_trapped(land, pieces, owners, exits, group, below, north)
      }
    }
  } else {
    no_cell_is_trapped(land, pieces, owners, exits, group, k, cell - columns)
  }
}

// ## No choice makes one

// A piece that keeps to its usual exits has a way out by them, so it's in no trap. A trap of the
// other pieces would have been one before.
proof fn cuts_leave_no_trap(exits: [List<Exit>], usual: [List<Exit>], chosen: [List<Exit>]) {
  require are_by_piece(exits)
    and has_no_trap(exits)
    and is_narrower(usual, exits)
    and chosen.size == exits.size
  require every k in 0..exits.size {
    chosen[k] == exits[k]
      or chosen[k] == usual[k] and any exit in usual[k] { not is_blocked(usual, exit) }
  }

  claim has_no_trap(chosen)
}

// A new trap would have this piece in it, and so would have blocked the exit.
proof fn settling_makes_no_trap(before: [List<Exit>], after: [List<Exit>], exit: Exit) {
  require has_no_trap(before) and not is_blocked(before, exit) and exit.from < before.size
  require after == before.with_item_at(exit.from, [exit])
  claim has_no_trap(after)
}

proof fn stays_blocked(before: [List<Exit>], after: [List<Exit>]) {
  require is_narrower(after, before)
  claim every exit: Exit {
    if is_blocked(before, exit) { is_blocked(after, exit) }
  }
}

// ## So every piece is settled

// If all of a piece's exits were blocked, the groups that block them would together be a trap.
proof fn some_exit_is_clear(exits: [List<Exit>], piece: Size) {
  require are_by_piece(exits) and has_no_trap(exits) and piece < exits.size
  claim any exit in exits[piece] { not is_blocked(exits, exit) }

  if every exit in exits[piece] { is_blocked(exits, exit) } {
    blocks_add_up(exits, piece, exits[piece].size, Group { pieces: [piece] })
  }
}

// `group` catches the piece's exits from position `left` on, and grows to catch the rest.
proof fn blocks_add_up(exits: [List<Exit>], piece: Size, left: Int, group: Group) {
  require are_by_piece(exits) and piece < exits.size and 0 <= left <= exits[piece].size
  require every exit in exits[piece] { is_blocked(exits, exit) }
  require group.surrounds(exits, piece)
    and every k in left..exits[piece].size { group.catches(exits[piece][k]) }
  claim not has_no_trap(exits)
  decreases left

  if left > 0 {
    prove every other: Group {
      if other.blocks(exits, exits[piece][left - 1]) { not has_no_trap(exits) }
    } by {
      blocks_add_up(exits, piece, left - 1, Group { pieces: group.pieces + other.pieces })
    }
  }
}

proof fn single_exits_go_out(exits: [List<Exit>], chosen: [Exit]) {
  require has_no_trap(exits) and chosen.size == exits.size
  require every k in 0..exits.size { exits[k].size == 1 and exits[k][0] == chosen[k] }
  claim none_goes_round(chosen)
}

// The pieces that aren't found by working up from the sea would be a trap.
proof fn none_is_left_over(exits: [Exit], order: [Exit]) {
  require none_goes_round(exits)
    and every k, exit in exits { exit.from == k and exit.stays_among(exits.size) }
  require every exit in exits {
    if exit.into is none { order.has(exit) }
  }

  require every below in order {
    every exit in exits {
      if exit.into == below.from { order.has(exit) }
    }
  }

  claim every exit in exits { order.has(exit) }

  rest = Group { pieces: exits.filter(exit => not order.has(exit)).map(exit => exit.from) }
  prove every k in 0..exits.size { rest.pieces.has(k) == not order.has(exits[k]) }
}
