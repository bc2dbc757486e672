// The register of polders, which is brought up to date whenever the dikes change.
part renaming
part proofs/register

import unicode
import ./deed { Clerk, Deed }
import ./downstream {
  are_polders_of, drained, each_drains_onward, have_deeds, have_true_sluices, pieces_of,
}
import ./enclosures { are_enclosures, enclosures, follow_barriers, leave_none_out }
import ./grid { Cell }
import ./history { History }
import ./land { Land, Tide }
import ./marsh { Marsh }
import ./names { Refusal }
import ./old_names
import ./outlet { Outlet }
import ./polder { Polder }
import ./snapshot { Snapshot }
import ./succession { Origin, inherit_apart }

// `drowned` has the polders that have been opened to the sea, and not yet won back.
pub type Register {
  pub readonly polders: List<Polder> = [],
  pub readonly drowned: List<Polder> = [],
  pub readonly history: History = History(),
  pub readonly clerk: Clerk = Clerk(),
}
  // Every acre of a polder counts as farmed, so a storm can salt it.
  claim every polder in @polders {
    every cell in polder.cells { @history.first_years[cell] is not none }
  }
  // No two polders, standing or drowned, have the same name.
  claim share_no_name(@polders, @drowned)

spec fn share_no_name(standing: [Polder], drowned: [Polder]) -> Bool {
  standing.all_distinct(polder => polder.deed.name_key())
    and drowned.all_distinct(polder => polder.deed.name_key())
    and every one in standing {
      every other in drowned { one.deed.name_key() != other.deed.name_key() }
    }
}

// The polders are exactly the enclosures that can be farmed, and ditches and sluices lead from each
// of them all the way to the open sea.
pub spec fn Register.matches(self, land: Land) -> Bool {
  are_enclosures(land, pieces_of(@polders))
    and leave_none_out(land, pieces_of(@polders))
    and have_true_sluices(land, @polders)
    and every polder in @polders { reaches_sea(land, @polders, polder.outlet, @polders.size) }
}

// Whether an outlet opens onto the sea, or onto a ditch that leads there across at most this many
// polders. Each ditch is known to run to its own polder's outlet.
spec fn reaches_sea(land: Land, polders: [Polder], outlet: Outlet, crossings: Int) -> Bool {
  decreases crossings

  outlet.faces_sea(land)
    or crossings > 0 and any next in polders {
      next.drains.has_ditch_at(outlet.outfall)
        and reaches_sea(land, polders, next.outlet, crossings - 1)
    }
}

// Whether the polders have the same land, ditches and sluices, whatever their deeds say.
pub spec fn are_laid_out_alike(a: [Polder], b: [Polder]) -> Bool {
  a.size == b.size and every k in 0..a.size {
    a[k].cells == b[k].cells and a[k].outlet == b[k].outlet and a[k].drains == b[k].drains
  }
}

pub fn Register.new() -> Register { Register {} }

// A snapshot's polders aren't taken on trust, but revised against the land. That changes nothing
// unless the snapshot has been tampered with.
pub fn Register.restored(snapshot: Snapshot, land: Land, marsh: Marsh) -> Register? {
  require snapshot.plans.size == snapshot.entries.size
  claim if result is some(register) { register.matches(land) }

  var history = try History.restored(snapshot.first_years, snapshot.flood_years)
  var polders = List<Polder>(), drowned = List<Polder>()
  clerk = Clerk.restored(snapshot.deed_count, snapshot.passed_count)
  deeds = old_names.repaired(snapshot.entries.map(entry => entry.deed), clerk.next_place)
  for k, entry in snapshot.entries {
    laid_out = try polder.restored(snapshot.plans[k], deeds[k], entry.outlet, entry.inflows)
    if entry.is_drowned { drowned.push(laid_out) } else { polders.push(laid_out) }
  }

  keys = keys_of(polders) + keys_of(drowned)
  if Set.of(keys).size != keys.size { return none }

  year = snapshot.weather.year()
  history.farm(cells_of(polders), year)
  var register = Register { polders, drowned, history, clerk }
  _ = register.revise(land, marsh, year)
  register
}

fn keys_of(polders: [Polder]) -> List<Text> { polders.map(polder => polder.deed.name_key()) }

pub fn Register.acres(self) -> Int { @polders.sum(polder => polder.cells.size) }

pub fn Register.polder_at(self, cell: Cell) -> read Polder? {
  @polders.first_where(polder => polder.cells.has(cell))
}

// The names of the polders that this year's storm has got into, even if they've been drowned since.
pub fn Register.flooded_in(self, year: Int) -> List<Text> {
  deeds = @polders.map(polder => polder.deed) + @drowned.map(polder => polder.deed)
  deeds.filter(deed => deed.flooded_in == year).map(deed => deed.name())
}

// Makes a polder of each piece of enclosed land, with the deed that its origin calls for. One that
// hasn't changed keeps its fields, and any other is laid out afresh. Then sluices move where they
// must. Returns each polder's origin, by the number of its deed.
pub fn Register.revise(edit self, land: Land, marsh: Marsh, year: Int) -> Map<Size, Origin> {
  // A revision must never stop the game. Only the deeds' numbers or names could run out, after
  // 2^56.
  claim never panics except [Clerk.new_deed, names.first_free]
  claim terminates
  claim @matches(land)

  // Only enclosed land is ever farmed or counted as won.
  claim every polder in @polders { polder.is_enclosed(land) }

  // An acre is dated when it's first part of a polder, and no revision changes its age or its salt.
  claim @history.flood_years == old @history.flood_years
  claim every cell: Cell {
    was = (old @history).first_years[cell]
    is_won = was is none and any polder in @polders { polder.cells.has(cell) }
    @history.first_years[cell] == if is_won { some(year) } else { was }
  }

  standing_count = copy @polders.size
  former = replace(edit @polders, []) + replace(edit @drowned, [])
  pieces = enclosures(land).sorted_by(piece => -piece.size)
  origins = succession.origins_of(pieces, former, standing_count)
  deeds = deeds_for(pieces, origins, former, edit @clerk, year)
  spec all_former = former
  Remains { unchanged, drowned } = remains_of(former, pieces, origins, land)
  proof no_deed_is_a_drowned_ones(drowned, deeds, origins, all_former)

  @polders = drained(land, marsh, pieces, deeds, unchanged)
  spec upstream_first = @polders
  @polders.sort_by(polder => polder.deed.number)
  proof order_does_not_matter(land, upstream_first, @polders)
  prove every k in 0..upstream_first.size {
    reaches_sea(land, @polders, upstream_first[k].outlet, @polders.size)
  } by {
    water_runs_down(land, upstream_first, @polders, k, @polders.size)
  }

  // Sorting keeps the names apart, from each other and from the drowned ones'.
  proof permutation_distinct(upstream_first, @polders, polder => polder.deed.name_key())
  prove share_no_name(@polders, drowned)

  @history.farm(cells_of(@polders), year)
  @drowned = drowned

  var by_number = Map<Size, Origin>()
  for k, deed in deeds { by_number[deed.number] = origins[k] }
  by_number
}

// The deed of each piece. No new one has the name of a former polder, even of one that's now gone.
fn deeds_for(
  pieces: [List<Cell>],
  origins: [Origin],
  former: [Polder],
  edit clerk: Clerk,
  year: Int,
) -> List<Deed> {
  proved require origins.size == pieces.size and inherit_apart(origins, former.size)
  proved require are_named_apart(former)
  claim never panics except [Clerk.new_deed, names.first_free]
  claim terminates
  claim result.size == pieces.size and follow_origins(result, origins, former)
  claim result.all_distinct(deed => deed.name_key())

  var deeds = List<Deed>(), in_use = keys_of(former)
  for k, origin in origins {
    invariant deeds.size == k and follow_origins(deeds, origins, former)
    invariant deeds.all_distinct(deed => deed.name_key())

    // A new name is clear of these, so it clashes with no deed that's dealt before or after it.
    invariant every polder in former { in_use.has(polder.deed.name_key()) }
    invariant every deed in deeds { in_use.has(deed.name_key()) }

    deed = match origin {
      :kept(at) | :won_back(at) => former[at].deed
      :divided(whole, flooded_in) => clerk.new_deed(pieces[k], whole.year, flooded_in, in_use)
      :won(flooded_in) => clerk.new_deed(pieces[k], year, flooded_in, in_use)
    }

    if origin.ancestor() is none { in_use.push(deed.name_key()) }
    deeds.push(deed)
  }

  deeds
}

// What's left of the former polders. `unchanged` has, for each piece, the one that had just that
// land. `drowned` has those whose deeds no piece has taken, if any of their land lies open.
data Remains { unchanged: List<Polder?>, drowned: List<Polder> }

fn remains_of(
  take former: List<Polder>,
  pieces: [List<Cell>],
  origins: [Origin],
  land: Land,
) -> Remains {
  proved require origins.size == pieces.size and are_named_apart(former)
  claim never panics
  claim terminates
  claim are_polders_of(result.unchanged, pieces)
    and are_ancestors(result.unchanged, origins, old former)
  claim are_named_apart(result.drowned) and have_no_heirs(result.drowned, origins, old former)

  spec all = former
  var unchanged = List<Polder?>.filled(pieces.size, none), drowned = List<Polder>()
  for at, polder in take former {
    invariant are_polders_of(unchanged, pieces) and are_ancestors(unchanged, origins, all)
    invariant are_named_apart(drowned) and have_no_heirs(drowned, origins, all[..at])

    match origins.find_where(origin => origin.ancestor() == at) {
      some(heir) => if polder.cells == pieces[heir] { unchanged[heir] = polder }
      none => if polder.cells.any(cell => land.is_open(cell)) { drowned.push(polder) }
    }
  }

  Remains { unchanged, drowned }
}

fn cells_of(polders: [Polder]) -> List<Cell> {
  claim every cell: Cell {
    result.has(cell) == any polder in polders { polder.cells.has(cell) }
  }

  var cells = List<Cell>()
  for polder in polders { cells.extend(polder.cells) }
  cells
}

// Salts the farmed ground that this tide covers, and notes which polders it has got into. Returns
// whether that has changed any enclosed acre.
pub fn Register.salt(edit self, land: Land, tide: Tide, year: Int) -> Bool {
  proved require @matches(land)
  claim @matches(land) and are_laid_out_alike(old @polders, @polders)
  claim @history.is_salted_from(old @history, land, tide, year)
  claim result or every cell: Cell {
    if land.is_enclosed(cell) {
      @history.flood_years[cell] == (old @history).flood_years[cell]
    }
  }

  // Whichever of its cells you look at, a polder is marked if that's under water, and otherwise
  // it's left as it was.
  claim every k, polder in old @polders {
    every cell in polder.cells {
      if land.is_flooded(cell, tide) {
        identical(@polders[k].deed, Deed { ..polder.deed, flooded_in: year })
      } else {
        identical(@polders[k].deed, polder.deed)
      }
    }
  }

  for edit polder in @polders {
    if polder.is_flooded(land, tide) { polder.deed.flooded_in = year }
  }

  prove every k, was in old @polders {
    identical(
      @polders[k].deed,
      if was.is_flooded(land, tide) { Deed { ..was.deed, flooded_in: year } } else { was.deed },
    )
  }

  has_spread = @history.salt(land, tide, year)
  proof still_matches(old self, land, self, land)
  has_spread
}
