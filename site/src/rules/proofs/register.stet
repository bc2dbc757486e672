// Why a revision makes the register match the land, and why it goes on matching until dikes change.
part of register

// ## No name twice

// The deeds that have been dealt and the polders that are left share no name, and all are in use.
spec fn are_named_apart(deeds: [Deed], former: [Polder], in_use: [Text]) -> Bool {
  deeds.all_distinct(deed => deed.name_key())
    and former.all_distinct(polder => polder.deed.name_key())
    and (every polder in former { in_use.has(polder.deed.name_key()) })
    and every deed in deeds {
      in_use.has(deed.name_key())
        and every polder in former { polder.deed.name_key() != deed.name_key() }
    }
}

// ## One polder for each enclosure

proof fn order_does_not_matter(land: Land, before: [Polder], after: [Polder]) {
  require are_enclosures(land, pieces_of(before)) and leave_none_out(land, pieces_of(before))
  require is_permutation(before, after)
  claim are_enclosures(land, pieces_of(after)) and leave_none_out(land, pieces_of(after))

  permutation_map(before, after, polder => polder.cells)
  prove every piece in pieces_of(before) { pieces_of(after).has(piece) }
}

// ## The way to the sea

proof fn water_runs_down(land: Land, ordered: [Polder], polders: [Polder], k: Int, crossings: Int) {
  require each_drains_onward(land, ordered) and is_permutation(ordered, polders)
  require 0 <= k < ordered.size <= k + crossings
  claim reaches_sea(land, polders, ordered[k].outlet, crossings)
  decreases crossings

  prove every later in k + 1..ordered.size {
    reaches_sea(land, polders, ordered[later].outlet, crossings - 1)
  } by {
    water_runs_down(land, ordered, polders, later, crossings - 1)
  }
}

// ## What needs no revision

// Silt, harvests and floods leave a register true.
pub proof fn still_matches(before: Register, was: Land, after: Register, land: Land) {
  require before.matches(was) and land.has_same_barriers(was)
  require are_laid_out_alike(before.polders, after.polders)
  claim after.matches(land)

  prove pieces_of(after.polders) == pieces_of(before.polders)

  follow_barriers(was, land, pieces_of(after.polders))
  prove every k in 0..after.polders.size { after.polders[k].outlet.pierces_barrier(land) } by {
    outlet.still_pierces(before.polders[k].outlet, was, land)
  }

  prove every k in 0..after.polders.size {
    reaches_sea(land, after.polders, after.polders[k].outlet, after.polders.size)
  } by {
    still_reaches_sea(
      was,
      before.polders,
      land,
      after.polders,
      before.polders[k].outlet,
      after.polders.size,
    )
  }
}

proof fn still_reaches_sea(
  was: Land,
  before: [Polder],
  land: Land,
  after: [Polder],
  outlet: Outlet,
  crossings: Int,
) {
  require land.has_same_barriers(was) and are_laid_out_alike(before, after)
  require reaches_sea(was, before, outlet, crossings)
  claim reaches_sea(land, after, outlet, crossings)
  decreases crossings

  prove every k in 0..before.size {
    if crossings > 0 and reaches_sea(was, before, before[k].outlet, crossings - 1) {
      reaches_sea(land, after, after[k].outlet, crossings - 1)
    }
  } by {
    still_reaches_sea(was, before, land, after, before[k].outlet, crossings - 1)
  }
}
