// Why a revision makes the register match the land, and why it goes on matching until dikes change.
part of register

// ## What a revision keeps track of

spec fn are_polders_of(unchanged: [Polder?], pieces: [List<Cell>]) -> Bool {
  unchanged.size == pieces.size and every k in 0..pieces.size {
    if unchanged[k] is some(same) { same.cells == pieces[k] }
  }
}

spec fn are_inflows_of(inflows: [Map<Cell, Size>], pieces: [List<Cell>]) -> Bool {
  inflows.size == pieces.size and every k in 0..pieces.size {
    every cell, field_count in inflows[k] { field_count > 0 and pieces[k].has(cell) }
  }
}

// How many fields' water is on its way to polders that haven't been laid out yet.
spec fn fields_in(inflows: [Map<Cell, Size>]) -> Int {
  opaque

  inflows.sum(own => own.values().sum())
}

// ## No name twice

spec fn have_deeds(unchanged: [Polder?], deeds: [Deed]) -> Bool {
  unchanged.size == deeds.size and every k in 0..deeds.size {
    if unchanged[k] is some(same) { identical(same.deed, deeds[k]) }
  }
}

// The deeds that have been dealt and the polders that are left share no name, and all are in use.
spec fn are_named_apart(deeds: [Deed], former: [Polder], in_use: [Text]) -> Bool {
  deeds.all_distinct(deed => deed.name_key())
    and former.all_distinct(polder => polder.deed.name_key())
    and (every polder in former { in_use.has(polder.deed.name_key()) })
    and every deed in deeds {
      in_use.has(deed.name_key())
        and every polder in former { polder.deed.name_key() != deed.name_key() }
    }
}

spec fn take_their_names_from(polders: [Polder], deeds: [Deed]) -> Bool {
  polders.all_distinct(polder => polder.deed.name_key()) and every polder in polders {
    any deed in deeds { deed.name_key() == polder.deed.name_key() }
  }
}

proof fn each_deed_is_used_once(deeds: [Deed], exits: [Exit], polders: [Polder]) {
  require deeds.all_distinct(deed => deed.name_key()) and exits.all_distinct(exit => exit.from)
  require polders.size == exits.size and every k, exit in exits {
    exit.from < deeds.size and identical(polders[k].deed, deeds[exit.from])
  }

  claim take_their_names_from(polders, deeds)
}

// ## One polder for each enclosure

proof fn each_piece_is_a_polder(
  land: Land,
  pieces: [List<Cell>],
  exits: [Exit],
  farmed: [List<Cell>],
) {
  require are_enclosures(land, pieces)
    and leave_none_out(land, pieces)
    and farmed.size == exits.size
  require every k, exit in exits { exit.from < pieces.size and farmed[k] == pieces[exit.from] }
  require exits.all_distinct(exit => exit.from)
  require every k in 0..pieces.size {
    any exit in exits { exit.from == k }
  }

  claim are_enclosures(land, farmed) and leave_none_out(land, farmed)
}

// There are no more pieces than cells, which bounds the water that any one ditch carries.
proof fn few_pieces(land: Land, pieces: [List<Cell>], exits: [Exit]) {
  require are_enclosures(land, pieces) and exits.all_distinct(exit => exit.from)
  require every exit in exits { exit.from < pieces.size }
  claim exits.size <= cell_count

  pigeonhole_in_range(exits, exit => exit.from, 0, pieces.size)
  pigeonhole_in_range(pieces, piece => piece.first() else 0, 0, cell_count)
}

proof fn each_sluice_is_true(land: Land, pieces: [List<Cell>], exits: [Exit], polders: [Polder]) {
  require sluices.are_sound(land, pieces, exits)
    and sluices.is_upstream_first(exits)
    and polders.size == exits.size
  require every k, exit in exits {
    polders[k].outlet == exit.outlet and polders[k].cells == pieces[exit.from]
  }

  require every later in 0..exits.size {
    every k in 0..later {
      if exits[k].into == exits[later].from { polders[later].inflows.has(exits[k].outlet.outfall) }
    }
  }

  claim have_true_sluices(land, polders) and each_drains_onward(land, polders)
}

proof fn order_does_not_matter(land: Land, before: [Polder], after: [Polder]) {
  require are_enclosures(land, pieces_of(before)) and leave_none_out(land, pieces_of(before))
  require is_permutation(before, after)
  claim are_enclosures(land, pieces_of(after)) and leave_none_out(land, pieces_of(after))

  permutation_map(before, after, polder => polder.cells)
  prove every piece in pieces_of(before) { pieces_of(after).has(piece) }
}

// ## The way to the sea

// Each sluice opens onto the sea, or onto a ditch of a polder that's later in the list.
spec fn each_drains_onward(land: Land, polders: [Polder]) -> Bool {
  every k in 0..polders.size {
    polders[k].outlet.faces_sea(land) or any later in k + 1..polders.size {
      polders[later].drains.has_ditch_at(polders[k].outlet.outfall)
    }
  }
}

proof fn water_runs_down(land: Land, ordered: [Polder], polders: [Polder], k: Int, crossings: Int) {
  require each_drains_onward(land, ordered) and is_permutation(ordered, polders)
  require 0 <= k < ordered.size <= k + crossings
  claim reaches_sea(land, polders, ordered[k].outlet, crossings)
  decreases crossings

  prove every later in k + 1..ordered.size {
    reaches_sea(land, polders, ordered[later].outlet, crossings - 1)
  } by {
    water_runs_down(land, ordered, polders, later, crossings - 1)
  }
}

// ## What needs no revision

// Silt, harvests and floods leave a register true.
pub proof fn still_matches(before: Register, was: Land, after: Register, land: Land) {
  require before.matches(was) and land.has_same_barriers(was)
  require are_laid_out_alike(before.polders, after.polders)
  claim after.matches(land)

  prove pieces_of(after.polders) == pieces_of(before.polders)

  follow_barriers(was, land, pieces_of(after.polders))
  prove every k in 0..after.polders.size { after.polders[k].outlet.pierces_barrier(land) } by {
    outlet.still_pierces(before.polders[k].outlet, was, land)
  }

  prove every k in 0..after.polders.size {
    reaches_sea(land, after.polders, after.polders[k].outlet, after.polders.size)
  } by {
    still_reaches_sea(
      was,
      before.polders,
      land,
      after.polders,
      before.polders[k].outlet,
      after.polders.size,
    )
  }
}

proof fn still_reaches_sea(
  was: Land,
  before: [Polder],
  land: Land,
  after: [Polder],
  outlet: Outlet,
  crossings: Int,
) {
  require land.has_same_barriers(was) and are_laid_out_alike(before, after)
  require reaches_sea(was, before, outlet, crossings)
  claim reaches_sea(land, after, outlet, crossings)
  decreases crossings

  prove every k in 0..before.size {
    if crossings > 0 and reaches_sea(was, before, before[k].outlet, crossings - 1) {
      reaches_sea(land, after, after[k].outlet, crossings - 1)
    }
  } by {
    still_reaches_sea(was, before, land, after, before[k].outlet, crossings - 1)
  }
}
