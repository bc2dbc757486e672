// The register of polders, which is brought up to date whenever the dikes change.
part renaming
part proofs/register

import unicode
import ./deed { Clerk, Deed }
import ./downstream {
  are_polders_of, drained, each_drains_onward, have_deeds, have_true_sluices, pieces_of,
}
import ./enclosures { are_enclosures, enclosures, follow_barriers, leave_none_out }
import ./grid { Cell }
import ./history { History }
import ./land { Land, Tide }
import ./marsh { Marsh }
import ./names { Refusal }
import ./old_names
import ./outlet { Outlet }
import ./polder { Polder }
import ./snapshot { Snapshot }
import ./survey { Survey }

// `drowned` has the polders that have been opened to the sea, and not yet won back.
pub type Register {
  pub readonly polders: List<Polder> = [],
  pub readonly drowned: List<Polder> = [],
  pub readonly history: History = History(),
  pub readonly clerk: Clerk = Clerk(),
}
  // Every acre of a polder counts as farmed, so a storm can salt it.
  claim every polder in @polders {
    every cell in polder.cells { @history.first_years[cell] is not none }
  }
  // No two polders, standing or drowned, have the same name.
  claim share_no_name(@polders, @drowned)

spec fn share_no_name(standing: [Polder], drowned: [Polder]) -> Bool {
  standing.all_distinct(polder => polder.deed.name_key())
    and drowned.all_distinct(polder => polder.deed.name_key())
    and every one in standing {
      every other in drowned { one.deed.name_key() != other.deed.name_key() }
    }
}

// The polders are exactly the enclosures that can be farmed, and ditches and sluices lead from each
// of them all the way to the open sea.
pub spec fn Register.matches(self, land: Land) -> Bool {
  are_enclosures(land, pieces_of(@polders))
    and leave_none_out(land, pieces_of(@polders))
    and have_true_sluices(land, @polders)
    and every polder in @polders { reaches_sea(land, @polders, polder.outlet, @polders.size) }
}

// Whether an outlet opens onto the sea, or onto a ditch that leads there across at most this many
// polders. Each ditch is known to run to its own polder's outlet.
spec fn reaches_sea(land: Land, polders: [Polder], outlet: Outlet, crossings: Int) -> Bool {
  decreases crossings

  outlet.faces_sea(land)
    or crossings > 0 and any next in polders {
      next.drains.has_ditch_at(outlet.outfall)
        and reaches_sea(land, polders, next.outlet, crossings - 1)
    }
}

// Whether the polders have the same land, ditches and sluices, whatever their deeds say.
pub spec fn are_laid_out_alike(a: [Polder], b: [Polder]) -> Bool {
  a.size == b.size and every k in 0..a.size {
    a[k].cells == b[k].cells and a[k].outlet == b[k].outlet and a[k].drains == b[k].drains
  }
}

pub fn Register.new() -> Register { Register {} }

// A snapshot's polders aren't taken on trust, but revised against the land. That changes nothing
// unless the snapshot has been tampered with.
pub fn Register.restored(snapshot: Snapshot, land: Land, marsh: Marsh) -> Register? {
  require snapshot.plans.size == snapshot.entries.size
  claim if result is some(register) { register.matches(land) }

  var history = try History.restored(snapshot.first_years, snapshot.flood_years)
  var polders = List<Polder>(), drowned = List<Polder>()
  clerk = Clerk.restored(snapshot.deed_count, snapshot.passed_count)
  deeds = old_names.repaired(snapshot.entries.map(entry => entry.deed), clerk.next_place)
  for k, entry in snapshot.entries {
    laid_out = try polder.restored(snapshot.plans[k], deeds[k], entry.outlet, entry.inflows)
    if entry.is_drowned { drowned.push(laid_out) } else { polders.push(laid_out) }
  }

  keys = keys_of(polders) + keys_of(drowned)
  if Set.of(keys).size != keys.size { return none }

  year = snapshot.weather.year()
  history.farm(cells_of(polders), year)
  var register = Register { polders, drowned, history, clerk }
  _ = register.revise(land, marsh, year)
  register
}

fn keys_of(polders: [Polder]) -> List<Text> { polders.map(polder => polder.deed.name_key()) }

pub fn Register.acres(self) -> Int { @polders.sum(polder => polder.cells.size) }

pub fn Register.polder_at(self, cell: Cell) -> read Polder? {
  @polders.first_where(polder => polder.cells.has(cell))
}

// The names of the polders that this year's storm has got into, even if they've been drowned since.
pub fn Register.flooded_in(self, year: Int) -> List<Text> {
  deeds = @polders.map(polder => polder.deed) + @drowned.map(polder => polder.deed)
  deeds.filter(deed => deed.flooded_in == year).map(deed => deed.name())
}

// A piece of land that hasn't changed keeps its polder. Any other is laid out afresh, and takes
// over the deed of the polder that it has most in common with. Then sluices move where they must.
// For each part that's been cut off, by its own deed's number, it returns the deed of the whole.
pub fn Register.revise(edit self, land: Land, marsh: Marsh, year: Int) -> Map<Size, Deed> {
  // A revision must never stop the game. Only the deeds' numbers or names could run out, after
  // 2^56.
  claim never panics except [Clerk.new_deed, names.first_free]
  claim terminates
  claim @matches(land)

  // Only enclosed land is ever farmed or counted as won.
  claim every polder in @polders { polder.is_enclosed(land) }

  // An acre is dated when it's first part of a polder, and no revision changes its age or its salt.
  claim @history.flood_years == old @history.flood_years
  claim every cell: Cell {
    was = (old @history).first_years[cell]
    is_won = was is none and any polder in @polders { polder.cells.has(cell) }
    @history.first_years[cell] == if is_won { some(year) } else { was }
  }

  standing = @polders.map(polder => Holding { deed: polder.deed, cells: polder.cells })
  var former = replace(edit @polders, []) + replace(edit @drowned, [])
  var in_use = keys_of(former)
  flooded = former.filter(polder => polder.deed.flooded_in is not none)
  pieces = enclosures(land).sorted_by(piece => -piece.size)
  var deeds = List<Deed>(), unchanged = List<Polder?>(), divisions = Map<Size, Deed>()
  for done, cells in pieces {
    invariant are_polders_of(unchanged, pieces[..done]) and deeds.size == done
    invariant have_deeds(unchanged, deeds) and are_named_apart(deeds, former, in_use)

    ancestor = take_ancestor(edit former, standing, cells)
    deeds.push(ancestor?.deed else {
      whole = cut_from(standing, cells)
      deed = @clerk.new_deed(cells, whole?.year else year, last_flood(flooded, cells), in_use)
      in_use.push(deed.name_key())
      if whole is some(parent) { divisions[deed.number] = parent }
      deed
    })

    unchanged.push(if ancestor?.cells == cells { ancestor } else { none })
  }

  @polders = drained(land, marsh, pieces, deeds, unchanged)
  spec upstream_first = @polders
  @polders.sort_by(polder => polder.deed.number)
  proof order_does_not_matter(land, upstream_first, @polders)
  prove every k in 0..upstream_first.size {
    reaches_sea(land, @polders, upstream_first[k].outlet, @polders.size)
  } by {
    water_runs_down(land, upstream_first, @polders, k, @polders.size)
  }

  // Sorting keeps the names apart, from each other and from those that may be drowned.
  proof permutation_distinct(upstream_first, @polders, polder => polder.deed.name_key())
  prove share_no_name(@polders, former)

  @history.farm(cells_of(@polders), year)
  former.retain(polder => polder.cells.any(cell => land.is_open(cell)))
  @drowned = former
  divisions
}

fn cells_of(polders: [Polder]) -> List<Cell> {
  claim every cell: Cell {
    result.has(cell) == any polder in polders { polder.cells.has(cell) }
  }

  var cells = List<Cell>()
  for polder in polders { cells.extend(polder.cells) }
  cells
}

// Salts the farmed ground that this tide covers, and notes which polders it has got into. Returns
// whether that has changed any enclosed acre.
pub fn Register.salt(edit self, land: Land, tide: Tide, year: Int) -> Bool {
  proved require @matches(land)
  claim @matches(land) and are_laid_out_alike(old @polders, @polders)
  claim @history.is_salted_from(old @history, land, tide, year)
  claim result or every cell: Cell {
    if land.is_enclosed(cell) {
      @history.flood_years[cell] == (old @history).flood_years[cell]
    }
  }

  // Whichever of its cells you look at, a polder is marked if that's under water, and otherwise
  // it's left as it was.
  claim every k, polder in old @polders {
    every cell in polder.cells {
      if land.is_flooded(cell, tide) {
        identical(@polders[k].deed, Deed { ..polder.deed, flooded_in: year })
      } else {
        identical(@polders[k].deed, polder.deed)
      }
    }
  }

  for edit polder in @polders {
    if polder.is_flooded(land, tide) { polder.deed.flooded_in = year }
  }

  prove every k, was in old @polders {
    identical(
      @polders[k].deed,
      if was.is_flooded(land, tide) { Deed { ..was.deed, flooded_in: year } } else { was.deed },
    )
  }

  has_spread = @history.salt(land, tide, year)
  proof still_matches(old self, land, self, land)
  has_spread
}

// A new polder has the flood of the one that most of it was cut from, so a storm's news names it.
fn last_flood(polders: [Polder], cells: [Cell]) -> Int? {
  inside = Set.of(cells)
  parent =
    try polders.first_where(polder => polder.cells.count(cell => inside.has(cell)) * 2 > cells.size)
  parent.deed.flooded_in
}

// What a polder had before a revision.
data Holding { deed: Deed, cells: List<Cell> }

// The deed of the larger polder that most of a piece was in, if there's one.
fn cut_from(standing: [Holding], cells: [Cell]) -> Deed? {
  inside = Set.of(cells)
  standing.first_where(whole => {
    whole.cells.size > cells.size and whole.cells.count(cell => inside.has(cell)) * 2 > cells.size
  })?.deed
}

// Takes out the polder that shares the most cells with a piece, if that's over a third of its own.
// A piece that has any of a standing polder's land wasn't won from the sea, so it doesn't win back
// a drowned one.
fn take_ancestor(edit former: List<Polder>, standing: [Holding], cells: [Cell]) -> Polder? {
  claim if result is some(taken) {
    any k in 0..(old former).size {
      identical(taken, (old former)[k]) and identical(former, (old former).without(k))
    }
  } else {
    identical(former, old former)
  }

  inside = Set.of(cells)
  var best: Int? = none, most = 0
  for k, polder in former {
    shared = polder.cells.count(cell => inside.has(cell))
    if shared <= most or shared * 3 <= polder.cells.size { continue }
    is_standing = standing.any(holding => holding.deed.number == polder.deed.number)
    if is_standing or not standing.any(holding => holding.cells.any(cell => inside.has(cell))) {
      (best, most) = (k, shared)
    }
  }

  former.remove(try best)
}
