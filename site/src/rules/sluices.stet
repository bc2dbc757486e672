// Places all the polders' sluices together, since whether one works depends on those below it.
import ./enclosures { are_enclosures }
import ./grid { Cell, Layer, cell_count }
import ./land { Land, barrier_is_complete }
import ./outlet { Outlet, outlets_from }

// An outlet that a piece of land could use. `from` and `into` are positions in the list of pieces,
// and `into` is none for the sea.
pub data Exit { from: Size, into: Size?, outlet: Outlet, is_kept: Bool }

// Chooses one exit for each piece, so that all of their water reaches the sea, and lists each
// before the one that it drains into. `standing` has the present outlet of each piece whose land
// hasn't changed.
pub fn place(land: Land, pieces: [List<Cell>], standing: [Outlet?]) -> List<Exit> {
  proved require are_enclosures(land, pieces)
  claim is_upstream_first(result) and are_sound(land, pieces, result)

  owners = owners_of(pieces)
  var exits =
    allowed(List.filled_by(pieces.size, k => exits_of(land, pieces, owners, k, standing[k])))

  // Every piece has some way to the sea by the exits that are left. Settling on an exit that leads
  // there keeps that true, so no choice ever has to be undone.
  for exit in exits.flat_map(own => own).sorted_by(exit => exit.rank(land)) {
    invariant every own in exits { are_sound(land, pieces, own) }

    if exits[exit.from].has(exit) and leads_to_sea(exits, exit) { exits[exit.from] = [exit] }
  }

  upstream_first(exits.map(own => own[0]))
}

pub spec fn is_upstream_first(exits: [Exit]) -> Bool {
  every k in 0..exits.size {
    if exits[k].into is some(below) {
      any later in k + 1..exits.size { exits[later].from == below }
    }
  }
}

// The outlet is in its own piece, and its channel runs through the barrier, across no piece at all,
// to the piece that it names or else to the sea.
pub spec fn Exit.is_sound(self, land: Land, pieces: [List<Cell>]) -> Bool {
  @from < pieces.size
    and pieces[@from].has(@outlet.cell)
    and @outlet.pierces_barrier(land)
    and (every piece in pieces { @outlet.avoids(piece) })
    and if @into is some(below) {
      below < pieces.size and pieces[below].has(@outlet.outfall)
    } else {
      @outlet.faces_sea(land)
    }
}

pub spec fn are_sound(land: Land, pieces: [List<Cell>], exits: [Exit]) -> Bool {
  every exit in exits { exit.is_sound(land, pieces) }
}

fn upstream_first(exits: [Exit]) -> List<Exit> {
  claim is_upstream_first(result)
  claim every exit in result { exits.has(exit) }

  var order = exits.filter(exit => exit.into is none), done = 0
  while order.get(done) is some(below) {
    invariant every k in 0..order.size {
      if order[k].into is some(next) {
        any earlier in 0..k { order[earlier].from == next }
      }
    }

    order.append(exits.filter(exit => exit.into == below.from))
    done += 1
  }

  if order.size != exits.size { panic("some polder's water doesn't reach the sea") }
  order.reversed()
}

// The least is the best: a sluice that's there already, and then the lowest, with those that face
// the sea first. Cuts come after all of those, and the shortest first.
fn Exit.rank(self, land: Land) -> (Bool, Int, Int, Bool, Int, Cell) {
  Outlet { cell, passage, .. } = @outlet
  digging = if passage == :culvert { 0 } else { @outlet.length() }
  (not @is_kept, Int(passage), digging, @into is not none, land.bed[cell], cell)
}

// A piece's best exit into the sea and into each neighbor, with the best first.
fn exits_of(
  land: Land,
  pieces: [List<Cell>],
  owners: Layer<Size?>,
  from: Size,
  standing: Outlet?,
) -> List<Exit> {
  proved require from < pieces.size and are_owners(owners, pieces)
  proved require every cell in pieces[from] { land.is_enclosed(cell) }
  claim are_sound(land, pieces, result)

  var best = Map<Size?, Exit>()
  for cell in pieces[from] {
    invariant every _, exit in best { exit.is_sound(land, pieces) }

    proof barrier_is_complete(land, cell)
    for outlet in outlets_from(land, cell, beyond => owners[beyond] is not none) {
      invariant every _, exit in best { exit.is_sound(land, pieces) }

      is_kept = standing is some(earlier) and outlet.continues(earlier)
      exit = Exit { from, into: owners[outlet.outfall], outlet, is_kept }
      if best.get(exit.into) is some(rival) and rival.rank(land) <= exit.rank(land) { continue }
      best[exit.into] = exit
    }
  }

  best.values().sorted_by(exit => exit.rank(land))
}

// The position of the piece that each cell is in.
fn owners_of(pieces: [List<Cell>]) -> Layer<Size?> {
  claim are_owners(result, pieces)

  var owners: Layer<Size?> = List.filled(cell_count, none)
  for k, piece in pieces {
    for cell in piece { owners[cell] = k }
  }

  owners
}

spec fn are_owners(owners: Layer<Size?>, pieces: [List<Cell>]) -> Bool {
  (every piece in pieces {
    every cell in piece { owners[cell] is not none }
  })
    and every cell: Cell {
      if owners[cell] is some(k) { k < pieces.size and pieces[k].has(cell) }
    }
}

// Only a piece that has no other way to the sea may have a new cut.
fn allowed(exits: [List<Exit>]) -> List<List<Exit>> {
  claim result.size == exits.size
  claim every k in 0..exits.size {
    every exit in result[k] { exits[k].has(exit) }
  }

  usual = exits.map(own => own.filter(exit => exit.is_kept or exit.outlet.passage == :culvert))
  List.filled_by(exits.size, k => {
    if usual[k].any(exit => leads_to_sea(usual, exit)) { usual[k] } else { exits[k] }
  })
}

// Whether water that leaves by `first` can get to the sea without coming back.
fn leads_to_sea(exits: [List<Exit>], first: Exit) -> Bool {
  var seen = Set.of([first.from]), ahead: List<Size> = [first.into else return true]
  while ahead.pop() is some(piece) {
    if not seen.add(piece) { continue }
    for exit in reverse exits[piece] { ahead.push(exit.into else return true) }
  }

  false
}
