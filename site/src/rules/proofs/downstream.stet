// Why each piece of land gets one polder, with its own deed and a sluice that works.
part of downstream

// ## What the laying out keeps track of

pub spec fn are_polders_of(unchanged: [Polder?], pieces: [List<Cell>]) -> Bool {
  unchanged.size == pieces.size and every k in 0..pieces.size {
    if unchanged[k] is some(same) { same.cells == pieces[k] }
  }
}

spec fn are_inflows_of(inflows: [Map<Cell, Size>], pieces: [List<Cell>]) -> Bool {
  inflows.size == pieces.size and every k in 0..pieces.size {
    every cell, field_count in inflows[k] { field_count > 0 and pieces[k].has(cell) }
  }
}

// How many fields' water is on its way to polders that haven't been laid out yet.
spec fn fields_in(inflows: [Map<Cell, Size>]) -> Int {
  opaque

  inflows.sum(own => own.values().sum())
}

// ## No name twice

pub spec fn have_deeds(unchanged: [Polder?], deeds: [Deed]) -> Bool {
  unchanged.size == deeds.size and every k in 0..deeds.size {
    if unchanged[k] is some(same) { identical(same.deed, deeds[k]) }
  }
}

pub spec fn take_their_names_from(polders: [Polder], deeds: [Deed]) -> Bool {
  polders.all_distinct(polder => polder.deed.name_key()) and every polder in polders {
    any deed in deeds { deed.name_key() == polder.deed.name_key() }
  }
}

proof fn each_deed_is_used_once(deeds: [Deed], exits: [Exit], polders: [Polder]) {
  require deeds.all_distinct(deed => deed.name_key()) and exits.all_distinct(exit => exit.from)
  require polders.size == exits.size and every k, exit in exits {
    exit.from < deeds.size and identical(polders[k].deed, deeds[exit.from])
  }

  claim take_their_names_from(polders, deeds)
}

// ## One polder for each enclosure

proof fn each_piece_is_a_polder(
  land: Land,
  pieces: [List<Cell>],
  exits: [Exit],
  farmed: [List<Cell>],
) {
  require are_enclosures(land, pieces)
    and leave_none_out(land, pieces)
    and farmed.size == exits.size
  require every k, exit in exits { exit.from < pieces.size and farmed[k] == pieces[exit.from] }
  require exits.all_distinct(exit => exit.from)
  require every k in 0..pieces.size {
    any exit in exits { exit.from == k }
  }

  claim are_enclosures(land, farmed) and leave_none_out(land, farmed)
}

// There are no more pieces than cells, which bounds the water that any one ditch carries.
proof fn few_pieces(land: Land, pieces: [List<Cell>], exits: [Exit]) {
  require are_enclosures(land, pieces) and exits.all_distinct(exit => exit.from)
  require every exit in exits { exit.from < pieces.size }
  claim exits.size <= cell_count

  pigeonhole_in_range(exits, exit => exit.from, 0, pieces.size)
  pigeonhole_in_range(pieces, piece => piece.first() else 0, 0, cell_count)
}

proof fn each_sluice_is_true(land: Land, pieces: [List<Cell>], exits: [Exit], polders: [Polder]) {
  require sluices.are_sound(land, pieces, exits)
    and sluices.is_upstream_first(exits)
    and polders.size == exits.size
  require every k, exit in exits {
    polders[k].outlet == exit.outlet and polders[k].cells == pieces[exit.from]
  }

  require every later in 0..exits.size {
    every k in 0..later {
      if exits[k].into == exits[later].from { polders[later].inflows.has(exits[k].outlet.outfall) }
    }
  }

  claim have_true_sluices(land, polders) and each_drains_onward(land, polders)
}
