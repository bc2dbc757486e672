// Lays out the polders from the farthest inland to the sea, and carries each one's water on to the
// next.
part proofs/downstream

import ./deed { Deed }
import ./drains { most_fields }
import ./enclosures { are_enclosures, leave_none_out }
import ./grid { Cell, cell_count }
import ./land { Land }
import ./marsh { Marsh }
import ./polder { Polder, reclaim }
import ./sluices { Exit }

pub spec fn pieces_of(polders: [Polder]) -> [List<Cell>] { polders.map(polder => polder.cells) }

// Each sluice pierces the barrier beside its outlet, and no channel runs across a polder.
pub spec fn have_true_sluices(land: Land, polders: [Polder]) -> Bool {
  every polder in polders {
    polder.outlet.pierces_barrier(land)
      and every other in polders { polder.outlet.avoids(other.cells) }
  }
}

// Each sluice opens onto the sea, or onto a ditch of a polder that's later in the list.
pub spec fn each_drains_onward(land: Land, polders: [Polder]) -> Bool {
  every k in 0..polders.size {
    polders[k].outlet.faces_sea(land) or any later in k + 1..polders.size {
      polders[later].drains.has_ditch_at(polders[k].outlet.outfall)
    }
  }
}

// Makes a polder of each piece. It works downstream, so each knows of all the water it must carry.
pub fn drained(
  land: Land,
  marsh: Marsh,
  pieces: [List<Cell>],
  deeds: [Deed],
  take unchanged: List<Polder?>,
) -> List<Polder> {
  proved require are_enclosures(land, pieces) and leave_none_out(land, pieces)
  proved require are_polders_of(unchanged, pieces) and deeds.size == pieces.size
  proved require have_deeds(unchanged, deeds) and deeds.all_distinct(deed => deed.name_key())
  claim never panics
  claim terminates
  claim are_enclosures(land, pieces_of(result)) and leave_none_out(land, pieces_of(result))
  claim have_true_sluices(land, result) and each_drains_onward(land, result)
  claim take_their_names_from(result, deeds)

  exits = sluices.place(land, pieces, unchanged.map(polder => polder?.outlet))
  proof few_pieces(land, pieces, exits)
  var polders = List<Polder>(), inflows = List.filled(pieces.size, Map<Cell, Size>())
  for done, exit in exits {
    invariant are_polders_of(unchanged, pieces) and are_inflows_of(inflows, pieces)
    invariant fields_in(inflows) <= done * cell_count
    invariant polders.size == done and have_deeds(unchanged, deeds)
    invariant every k in 0..done { identical(polders[k].deed, deeds[exits[k].from]) }
    invariant every k in 0..done {
      polders[k].outlet == exits[k].outlet and polders[k].cells == pieces[exits[k].from]
    }

    // Each sluice that has been placed is known to the polder below it, or is waiting for that one.
    invariant every later in 0..exits.size {
      every k in 0..min(later, done) {
        if exits[k].into == exits[later].from {
          if later < done {
            polders[later].inflows.has(exits[k].outlet.outfall)
          } else {
            inflows[exits[later].from].has(exits[k].outlet.outfall)
          }
        }
      }
    }

    arriving = take_inflows(edit inflows, exit.from)
    polder = if unchanged[exit.from].take() is some(same) {
      same.redrained(land, exit.outlet, arriving)
    } else {
      reclaim(land, marsh, pieces[exit.from], deeds[exit.from], exit.outlet, arriving)
    }

    field_count = polder.drains.flows[0]
    prove 0 < field_count <= cell_count + arriving.values().sum()
    if exit.into is some(below) {
      add_inflow(edit inflows, below, exit.outlet.outfall, field_count)
    }

    polders.push(polder)
  }

  proof each_piece_is_a_polder(land, pieces, exits, pieces_of(polders))
  proof each_sluice_is_true(land, pieces, exits, polders)
  proof each_deed_is_used_once(deeds, exits, polders)
  polders
}

// Takes out the water that has been sent to a piece.
fn take_inflows(edit inflows: List<Map<Cell, Size>>, piece: Size) -> Map<Cell, Size> {
  proved require piece < inflows.size
  claim never panics
  claim identical(result, (old inflows)[piece])
    and inflows.size == (old inflows).size
    and inflows[piece].size == 0
  claim every k in 0..inflows.size { k == piece or identical(inflows[k], (old inflows)[k]) }
  claim 0 <= fields_in(inflows)
    and fields_in(inflows) + result.values().sum() == fields_in(old inflows)

  replace(edit inflows[piece], Map())
}

// Sends this many fields' water into a piece, at one of its cells.
fn add_inflow(edit inflows: List<Map<Cell, Size>>, piece: Size, cell: Cell, field_count: Size) {
  proved require piece < inflows.size and fields_in(inflows) + field_count <= most_fields
  claim never panics
  claim fields_in(inflows) == fields_in(old inflows) + field_count
    and inflows.size == (old inflows).size
  claim every k in 0..inflows.size {
    every other: Cell {
      inflows[k].has(other) == ((old inflows)[k].has(other) or k == piece and other == cell)
    }
  }

  claim every k in 0..inflows.size {
    every other, count in inflows[k] { count >= ((old inflows)[k].get(other) else field_count) }
  }

  inflows[piece].get_or_insert(cell, 0) += field_count
}
