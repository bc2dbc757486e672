// How one snapshot differs from the one before. Little changes in a year, so this is what's kept.
import bytes { Bytes }
import random { Rng }
import shading { Vec2 }
import ./grid { Cell, cell_count, center_of }
import ./land { Bed, Grade, Stake }
import ./marsh { Growth }
import ./polder { Plan }
import ./runs { Runs }
import ./snapshot { Entry, Snapshot }
import ./weather { Weather }

pub data Change {
  weather: Weather,
  rng: Rng,
  stock: Size,
  deed_count: Size,
  passed_count: Size = 0,
  stakes: List<Piece<Stake>>,
  entries: List<Piece<Entry>>,
  plans: List<Piece<Plan>>,
  bed: Runs<Bed>,
  growth: Runs<Growth>,
  dikes: Runs<Grade?>,
  posts: Runs<Vec2>,
  first_years: Runs<Int?>,
  flood_years: Runs<Int?>,
}

pub Change is Bytes

pub fn Change.new(before: Snapshot, after: Snapshot) -> Change {
  Change {
    weather: after.weather,
    rng: after.rng,
    stock: after.stock,
    deed_count: after.deed_count,
    passed_count: after.passed_count,
    stakes: pieces(before.stakes, after.stakes),
    entries: pieces(before.entries, after.entries),
    plans: pieces(before.plans, after.plans),
    bed: runs.between(before.bed, after.bed),
    growth: runs.between(before.growth, after.growth),
    dikes: runs.between(before.dikes, after.dikes),
    posts: runs.between(before.posts, after.posts),
    first_years: runs.between(before.first_years, after.first_years),
    flood_years: runs.between(before.flood_years, after.flood_years),
  }
}

// It's none if the change can't have been made from this snapshot.
pub fn Change.applied_to(self, take snapshot: Snapshot) -> Snapshot? {
  (snapshot.weather, snapshot.rng) = (@weather, @rng)
  (snapshot.stock, snapshot.deed_count, snapshot.passed_count) =
    (@stock, @deed_count, @passed_count)
  snapshot.stakes = try joined(snapshot.stakes, @stakes)
  snapshot.entries = try joined(snapshot.entries, @entries)
  snapshot.plans = try joined(snapshot.plans, @plans)
  runs.apply(edit snapshot.bed, @bed)
  runs.apply(edit snapshot.growth, @growth)
  runs.apply(edit snapshot.dikes, @dikes)
  runs.apply(edit snapshot.posts, @posts)
  runs.apply(edit snapshot.first_years, @first_years)
  runs.apply(edit snapshot.flood_years, @flood_years)
  snapshot
}

// A change that's made between two snapshots brings back the later one's map, cell for cell.
pub proof fn brings_back_the_map(before: Snapshot, after: Snapshot) {
  claim if Change(before, after).applied_to(before) is some(again) {
    again.stock == after.stock and every cell: Cell {
      again.bed[cell] == after.bed[cell]
        and again.growth[cell] == after.growth[cell]
        and again.dikes[cell] == after.dikes[cell]
        and again.first_years[cell] == after.first_years[cell]
        and again.flood_years[cell] == after.flood_years[cell]
    }
  }
}

// What the first change is made from.
pub fn blank() -> Snapshot {
  Snapshot {
    weather: Weather(0),
    rng: random.new(0),
    stock: 0,
    deed_count: 0,
    passed_count: 0,
    stakes: [],
    entries: [],
    plans: [],
    bed: List.filled(cell_count, 0),
    growth: List.filled(cell_count, 0),
    dikes: List.filled(cell_count, none),
    posts: List.filled_by(cell_count, cell => center_of(cell)),
    first_years: List.filled(cell_count, none),
    flood_years: List.filled(cell_count, none),
  }
}

// ## Lists

// A stretch of the earlier list, or an item that wasn't in it.
pub type Piece<T> = kept(from: Size, to: Size) | added(T)

// A cell has at most one stake for each of the four jobs, and there are far fewer polders. Without
// a limit, a forged file could double a list at every leaf.
const longest_list = 4 * cell_count

fn pieces<T: Equal + Copy + Owned>(before: [T], after: [T]) -> List<Piece<T>> {
  var found = List<Piece<T>>()
  for item in after {
    if found.last() is some(:kept(from, to)) and to < before.size and before[to] == item {
      found[found.size - 1] = :kept(from, to + 1)
    } else if before.find(item) is some(at) {
      found.push(:kept(at, at + 1))
    } else {
      found.push(:added(item))
    }
  }

  found
}

fn joined<T: Copy + Owned>(before: [T], pieces: [Piece<T>]) -> List<T>? {
  var list = List<T>()
  for piece in pieces {
    match piece {
      :kept(from, to) if from <= to <= before.size => list.extend(before[from..to])
      :kept(_, _) => return none
      :added(item) => list.push(item)
    }

    if list.size > longest_list { return none }
  }

  list
}

expect pieces([1, 2, 3, 4], [3, 4, 9, 1]) == [:kept(2, 4), :added(9), :kept(0, 1)]
expect joined([1, 2], [:kept(1, 3)]) is none

test "a list is put together again from its pieces" (before: List<u8>, after: List<u8>) {
  (few, others) = (before.map(n => n % 4), after.map(n => n % 5))
  expect joined(few, pieces(few, others)) == others
}
