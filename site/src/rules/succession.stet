// Which deed each piece of enclosed land gets when the dikes change. `origin_of` has the rule.
import ./deed { Deed }
import ./grid { Cell, Layer, cell_count }
import ./polder { Polder }

// The first two take over the deed of a former polder, which they give by its place in that list.
// The others need a new deed.
pub type Origin =
  // A standing polder goes on. It may be unchanged, have lost a part, or be joined to smaller ones.
  | kept(former: Size)
  | won_back(former: Size)
  | divided(from: Deed, flooded_in: Int?)
  | won(flooded_in: Int?)

pub fn Origin.ancestor(self) -> Size? {
  match self {
    :kept(former) | :won_back(former) => former
    :divided(_, _) | :won(_) => none
  }
}

// What a piece has of a former polder, which is `acres` of its `whole_acres`.
data Share { former: Size, deed: Deed, was_standing: Bool, acres: Size, whole_acres: Size }

// The origin of each piece. They choose in their order, so the largest should come first. `former`
// has the polders that were standing, of which there were `standing_count`, and then the drowned.
pub fn origins_of(pieces: [List<Cell>], former: [Polder], standing_count: Size) -> List<Origin> {
  claim never panics
  claim terminates
  claim result.size == pieces.size and inherit_apart(result, former.size)

  piece_at = map_of(pieces)
  tallies = former.map(polder => acres_by_piece(polder, piece_at))
  var origins = List<Origin>()
  for k, piece in pieces {
    invariant origins.size == k and inherit_apart(origins, former.size)

    var shares = List<Share>()
    for at, polder in former {
      invariant every share in shares { share.former < former.size }

      shares.push(Share {
        former: at,
        deed: polder.deed,
        was_standing: at < standing_count,
        acres: tallies[at].get(k) else continue,
        whole_acres: polder.cells.size,
      })
    }

    origins.push(origin_of(piece.size, shares, origins))
  }

  origins
}

// Each ancestor is one of the former polders, and no deed goes to two pieces.
pub spec fn inherit_apart(origins: [Origin], former_count: Int) -> Bool {
  every k, origin in origins {
    if origin.ancestor() is some(at) {
      at < former_count and every j in 0..k { origins[j].ancestor() != at }
    }
  }
}

fn origin_of(acres: Size, shares: [Share], earlier: [Origin]) -> Origin {
  standing = shares.filter(share => share.was_standing)
  if ancestor_among(standing, earlier) is some(former) { return :kept(former) }

  // A piece that has any of a standing polder's land doesn't win back a drowned one.
  if standing.is_empty() and ancestor_among(shares, earlier) is some(former) {
    return :won_back(former)
  }

  // A new polder has the flood of the one that most of it lay in, so a storm's news names it.
  most = shares.filter(share => share.acres * 2 > acres)
  flooded_in = most.first_where(share => share.deed.flooded_in is not none)?.deed.flooded_in
  match most.first_where(share => share.was_standing and share.whole_acres > acres) {
    some(whole) => :divided(whole.deed, flooded_in)
    none => :won(flooded_in)
  }
}

// The polder that gives a piece the most land, of those that it has over a third of and whose deeds
// no earlier piece has taken. A tie goes to the first.
fn ancestor_among(shares: [Share], earlier: [Origin]) -> Size? {
  shares
    .filter(share => share.acres * 3 > share.whole_acres)
    .filter(share => earlier.all(origin => origin.ancestor() != share.former))
    .max_by(share => share.acres)?.former
}

// Which piece each cell is in.
fn map_of(pieces: [List<Cell>]) -> Layer<Size?> {
  var piece_at: Layer<Size?> = List.filled(cell_count, none)
  for k, piece in pieces {
    for cell in piece { piece_at[cell] = k }
  }

  piece_at
}

fn acres_by_piece(polder: Polder, piece_at: Layer<Size?>) -> Map<Size, Size> {
  var acres = Map<Size, Size>()
  for done, cell in polder.cells {
    invariant every _, count in acres { count <= done }

    if piece_at[cell] is some(k) { acres.get_or_insert(k, 0) += 1 }
  }

  acres
}
