// Places all the polders' sluices together, since whether one works depends on those below it.
part proofs/sluices

import ./enclosures { are_enclosures, is_whole }
import ./grid { Cell, Layer, cell_count, columns, share_a_side }
import ./land { Land, barrier_is_complete }
import ./outlet { Outlet, outlets_from }

// An outlet that a piece of land could use. `from` and `into` are positions in the list of pieces,
// and `into` is none for the sea.
pub data Exit { from: Size, into: Size?, outlet: Outlet, is_kept: Bool }

// Chooses one exit for each piece, so that all of their water reaches the sea, and lists each
// before the one that it drains into. `standing` has the present outlet of each piece whose land
// hasn't changed.
pub fn place(land: Land, pieces: [List<Cell>], standing: [Outlet?]) -> List<Exit> {
  proved require are_enclosures(land, pieces) and standing.size == pieces.size
  claim never panics
  claim terminates
  claim is_upstream_first(result) and are_sound(land, pieces, result)

  // No piece is left without an exit, or given two.
  claim result.all_distinct(exit => exit.from)
  claim every k in 0..pieces.size {
    any exit in result { exit.from == k }
  }

  owners = owners_of(pieces)
  var possible = List<List<Exit>>()
  for k in 0..pieces.size {
    possible.push(exits_of(land, pieces, owners, k, standing[k]))
  }

  proof north_is_a_way_out(land, pieces, owners, possible)
  prove are_by_piece(possible)
  chosen = settled(land, allowed(possible))

  // Choosing only narrows down what was possible.
  prove every k, exit in chosen { possible[k].has(exit) }
  prove every k, exit in chosen { exit.from == k and exit.stays_among(chosen.size) }
  prove are_sound(land, pieces, chosen)
  upstream_first(chosen)
}

// Takes the best exits first, and passes over any that would lead its water back.
fn settled(land: Land, take exits: List<List<Exit>>) -> List<Exit> {
  proved require are_by_piece(exits) and has_no_trap(exits)
  claim never panics
  claim terminates
  claim result.size == (old exits).size
  claim every k, exit in result { (old exits)[k].has(exit) }
  claim none_goes_round(result)

  // Every piece has some way to the sea by the exits that are left. Settling on an exit that leads
  // there keeps that true, so no choice ever has to be undone.
  ranked = exits.flat_map(own => own).sorted_by(exit => exit.rank(land))
  prove every own in exits {
    every exit in own { ranked.has(exit) }
  }

  prove every exit in ranked { exit.from < exits.size }
  for done, exit in ranked {
    invariant is_narrower(exits, old exits) and are_by_piece(exits) and has_no_trap(exits)
    invariant every k in 0..done {
      exits[ranked[k].from].size == 1
        or not exits[ranked[k].from].has(ranked[k])
        or is_blocked(exits, ranked[k])
    }

    if exits[exit.from].has(exit) and leads_to_sea(exits, exit) {
      spec before = exits
      exits[exit.from] = [exit]
      proof settling_makes_no_trap(before, exits, exit)
      proof stays_blocked(before, exits)
    }
  }

  prove every k in 0..exits.size { exits[k].size == 1 } by { some_exit_is_clear(exits, k) }
  chosen = exits.map(own => own[0])
  proof single_exits_go_out(exits, chosen)
  chosen
}

pub spec fn is_upstream_first(exits: [Exit]) -> Bool {
  every k in 0..exits.size {
    if exits[k].into is some(below) {
      any later in k + 1..exits.size { exits[later].from == below }
    }
  }
}

// The outlet is in its own piece, and its channel runs through the barrier, across no piece at all,
// to the piece that it names or else to the sea.
pub spec fn Exit.is_sound(self, land: Land, pieces: [List<Cell>]) -> Bool {
  @from < pieces.size
    and pieces[@from].has(@outlet.cell)
    and @outlet.pierces_barrier(land)
    and (every piece in pieces { @outlet.avoids(piece) })
    and if @into is some(below) {
      below < pieces.size and pieces[below].has(@outlet.outfall)
    } else {
      @outlet.faces_sea(land)
    }
}

pub spec fn are_sound(land: Land, pieces: [List<Cell>], exits: [Exit]) -> Bool {
  every exit in exits { exit.is_sound(land, pieces) }
}

fn upstream_first(exits: [Exit]) -> List<Exit> {
  proved require none_goes_round(exits)
    and every k, exit in exits { exit.from == k and exit.stays_among(exits.size) }
  claim never panics
  claim terminates
  claim is_upstream_first(result)
  claim every exit in result { exits.has(exit) }
  claim result.all_distinct(exit => exit.from) and every exit in exits { result.has(exit) }

  var order = exits.filter(exit => exit.into is none), done = 0
  while order.get(done) is some(below) {
    decreases exits.size - done
    invariant every exit in order { exits.has(exit) }
    invariant order.all_distinct(exit => exit.from)
    invariant every k in 0..order.size {
      if order[k].into is some(next) {
        any earlier in 0..min(k, done) { order[earlier].from == next }
      }
    }

    // All that drain into the sea, or into a piece that's done, have been listed.
    invariant (every exit in exits { exit.into is not none or order.has(exit) })
      and every k in 0..done {
        every exit in exits {
          if exit.into == order[k].from { order.has(exit) }
        }
      }

    proof pigeonhole_in_range(order, exit => exit.from, 0, exits.size)
    order.append(exits.filter(exit => exit.into == below.from))
    done += 1
  }

  proof none_is_left_over(exits, order)
  order.reversed()
}

// The least is the best: a sluice that's there already, and then the lowest, with those that face
// the sea first. Cuts come after all of those, and the shortest first.
fn Exit.rank(self, land: Land) -> (Bool, Int, Int, Bool, Int, Cell) {
  Outlet { cell, passage, .. } = @outlet
  digging = if passage == :culvert { 0 } else { @outlet.length() }
  (not @is_kept, Int(passage), digging, @into is not none, land.bed[cell], cell)
}

// A piece's best exit into the sea and into each neighbor, with the best first.
fn exits_of(
  land: Land,
  pieces: [List<Cell>],
  owners: Layer<Size?>,
  from: Size,
  standing: Outlet?,
) -> List<Exit> {
  proved require from < pieces.size and are_owners(owners, pieces)
  proved require every cell in pieces[from] { land.is_enclosed(cell) }
  claim never panics
  claim terminates
  claim are_sound(land, pieces, result) and every exit in result { exit.from == from }
  claim has_exits_northward(land, owners, pieces[from], result)

  var best = Map<Size?, Exit>()
  for done, cell in pieces[from] {
    invariant every passed in pieces[from][..done] {
      if land.is_barrier(passed - columns) {
        any into, _ in best { leads_north(owners, passed, into) }
      }
    }

    proof barrier_is_complete(land, cell)
    outlets = outlets_from(land, cell, beyond => owners[beyond] is not none)
    spec before = best
    for tried, outlet in outlets {
      invariant every into, exit in best {
        exit.is_sound(land, pieces) and exit.from == from and exit.into == into
      }

      invariant every into, _ in before { best.has(into) }
      invariant every k in 0..tried { best.has(owners[outlets[k].outfall]) }

      is_kept = standing is some(earlier) and outlet.continues(earlier)
      exit = Exit { from, into: owners[outlet.outfall], outlet, is_kept }
      if best.get(exit.into) is some(rival) and rival.rank(land) <= exit.rank(land) { continue }
      best[exit.into] = exit
    }
  }

  best.values().sorted_by(exit => exit.rank(land))
}

// The position of the piece that each cell is in.
fn owners_of(pieces: [List<Cell>]) -> Layer<Size?> {
  claim are_owners(result, pieces)

  var owners: Layer<Size?> = List.filled(cell_count, none)
  for k, piece in pieces {
    for cell in piece { owners[cell] = k }
  }

  owners
}

spec fn are_owners(owners: Layer<Size?>, pieces: [List<Cell>]) -> Bool {
  (every piece in pieces {
    every cell in piece { owners[cell] is not none }
  })
    and every cell: Cell {
      if owners[cell] is some(k) { k < pieces.size and pieces[k].has(cell) }
    }
}

// Only a piece that has no other way to the sea may have a new cut.
fn allowed(exits: [List<Exit>]) -> List<List<Exit>> {
  proved require are_by_piece(exits) and has_no_trap(exits)
  claim never panics
  claim terminates
  claim is_narrower(result, exits) and has_no_trap(result)

  usual = exits.map(own => own.filter(exit => exit.is_kept or exit.outlet.passage == :culvert))
  chosen = List.filled_by(exits.size, k => {
    if usual[k].any(exit => leads_to_sea(usual, exit)) { usual[k] } else { exits[k] }
  })

  proof cuts_leave_no_trap(exits, usual, chosen)
  chosen
}

// Whether water that leaves by `first` can get to the sea without coming back.
fn leads_to_sea(exits: [List<Exit>], first: Exit) -> Bool {
  proved require are_by_piece(exits) and first.stays_among(exits.size)
  claim never panics
  claim terminates
  claim result == not is_blocked(exits, first)

  var seen = Set.of([first.from]), ahead: List<Size> = [first.into else return true]
  while ahead.pop() is some(piece) {
    decreases (exits.size - seen.size, ahead.size)
    invariant every next in ahead { next < exits.size }
    invariant every next in seen { next < exits.size }

    // The search never leaves a group that blocks the exit, so reaching the sea shows there's none.
    invariant every group: Group {
      if group.blocks(exits, first) {
        every next in ahead { group.pieces.has(next) }
      }
    }

    // If it runs out of pieces instead, those that it has seen are such a group.
    invariant seen.has(first.from)
      and first.into is some(next)
      and (seen.has(next) or ahead.has(next))
    invariant every passed in seen {
      passed == first.from or every exit in exits[passed] {
        exit.into is some(next) and (seen.has(next) or ahead.has(next))
      }
    }

    proof pigeonhole_in_range(seen.keys(), passed => passed, 0, exits.size)
    if not seen.add(piece) { continue }
    proof pigeonhole_in_range(seen.keys(), passed => passed, 0, exits.size)
    spec before = ahead
    for left, exit in reverse exits[piece] {
      invariant every next in before { ahead.has(next) }
      invariant every next in ahead { next < exits.size }
      invariant every group: Group {
        if group.blocks(exits, first) {
          every next in ahead { group.pieces.has(next) }
        }
      }

      invariant every k in left..exits[piece].size {
        exits[piece][k].into is some(next) and ahead.has(next)
      }

      ahead.push(exit.into else return true)
    }
  }

  prove Group { pieces: seen.keys() }.blocks(exits, first)
  false
}
