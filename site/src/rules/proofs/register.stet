// Why a revision makes the register match the land, and why it goes on matching until dikes change.
part of register

// ## No name twice

// Each deed is its ancestor's, or else has a name that no former polder had.
spec fn follow_origins(deeds: [Deed], origins: [Origin], former: [Polder]) -> Bool {
  deeds.size <= origins.size and every k, deed in deeds {
    if origins[k].ancestor() is some(at) {
      at < former.size and identical(deed, former[at].deed)
    } else {
      every polder in former { polder.deed.name_key() != deed.name_key() }
    }
  }
}

spec fn are_named_apart(polders: [Polder]) -> Bool {
  polders.all_distinct(polder => polder.deed.name_key())
}

// Each polder that's unchanged is the ancestor of its piece.
spec fn are_ancestors(unchanged: [Polder?], origins: [Origin], former: [Polder]) -> Bool {
  unchanged.size == origins.size and every k in 0..origins.size {
    if unchanged[k] is some(same) {
      origins[k].ancestor() is some(at)
        and at < former.size
        and identical(same.deed, former[at].deed)
    }
  }
}

// Each of these has the name of a former polder that's no piece's ancestor.
spec fn have_no_heirs(polders: [Polder], origins: [Origin], former: [Polder]) -> Bool {
  every polder in polders {
    any at in 0..former.size {
      polder.deed.name_key() == former[at].deed.name_key()
        and every origin in origins { origin.ancestor() != at }
    }
  }
}

spec fn have_no_name_of(polders: [Polder], deeds: [Deed]) -> Bool {
  every polder in polders {
    every deed in deeds { polder.deed.name_key() != deed.name_key() }
  }
}

proof fn no_deed_is_a_drowned_ones(
  drowned: [Polder],
  deeds: [Deed],
  origins: [Origin],
  former: [Polder],
) {
  require are_named_apart(former) and have_no_heirs(drowned, origins, former)
  require follow_origins(deeds, origins, former)
  claim have_no_name_of(drowned, deeds)
}

// ## One polder for each enclosure

proof fn order_does_not_matter(land: Land, before: [Polder], after: [Polder]) {
  require are_enclosures(land, pieces_of(before)) and leave_none_out(land, pieces_of(before))
  require is_permutation(before, after)
  claim are_enclosures(land, pieces_of(after)) and leave_none_out(land, pieces_of(after))

  permutation_map(before, after, polder => polder.cells)
  prove every piece in pieces_of(before) { pieces_of(after).has(piece) }
}

// ## The way to the sea

proof fn water_runs_down(land: Land, ordered: [Polder], polders: [Polder], k: Int, crossings: Int) {
  require each_drains_onward(land, ordered) and is_permutation(ordered, polders)
  require 0 <= k < ordered.size <= k + crossings
  claim reaches_sea(land, polders, ordered[k].outlet, crossings)
  decreases crossings

  prove every later in k + 1..ordered.size {
    reaches_sea(land, polders, ordered[later].outlet, crossings - 1)
  } by {
    water_runs_down(land, ordered, polders, later, crossings - 1)
  }
}

// ## What needs no revision

// Silt, harvests and floods leave a register true.
pub proof fn still_matches(before: Register, was: Land, after: Register, land: Land) {
  require before.matches(was) and land.has_same_barriers(was)
  require are_laid_out_alike(before.polders, after.polders)
  claim after.matches(land)

  prove pieces_of(after.polders) == pieces_of(before.polders)

  follow_barriers(was, land, pieces_of(after.polders))
  prove every k in 0..after.polders.size { after.polders[k].outlet.pierces_barrier(land) } by {
    outlet.still_pierces(before.polders[k].outlet, was, land)
  }

  prove every k in 0..after.polders.size {
    reaches_sea(land, after.polders, after.polders[k].outlet, after.polders.size)
  } by {
    still_reaches_sea(
      was,
      before.polders,
      land,
      after.polders,
      before.polders[k].outlet,
      after.polders.size,
    )
  }
}

proof fn still_reaches_sea(
  was: Land,
  before: [Polder],
  land: Land,
  after: [Polder],
  outlet: Outlet,
  crossings: Int,
) {
  require land.has_same_barriers(was) and are_laid_out_alike(before, after)
  require reaches_sea(was, before, outlet, crossings)
  claim reaches_sea(land, after, outlet, crossings)
  decreases crossings

  prove every k in 0..before.size {
    if crossings > 0 and reaches_sea(was, before, before[k].outlet, crossings - 1) {
      reaches_sea(land, after, after[k].outlet, crossings - 1)
    }
  } by {
    still_reaches_sea(was, before, land, after, before[k].outlet, crossings - 1)
  }
}
