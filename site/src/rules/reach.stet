// Where the sea can get to. Both the tides and the test for an enclosure rest on this.
import ./grid { Cell, Layer, cell_count, is_on_edge, neighbors, share_a_side }

pub const lowest = -2000
pub const highest = 4000

// A height of the ground or the water, in centimeters above mean sea level.
pub type Level = Int where lowest <= it <= highest

// ## What it means for the sea to reach a cell

// A way in from the edge of the map, from side to side, that crosses nothing higher than `level`.
pub spec fn is_way_in(heights: Layer<Level>, level: Int, way: [Cell]) -> Bool {
  way.size > 0
    and is_on_edge(way[0])
    and (every i in 1..way.size { share_a_side(way[i - 1], way[i]) })
    and (every cell in way { heights[cell] <= level })
}

spec data Way { cells: [Cell] }

pub spec fn can_reach(heights: Layer<Level>, level: Int, cell: Cell) -> Bool {
  any way: Way {
    is_way_in(heights, level, way.cells) and way.cells[way.cells.size - 1] == cell
  }
}

// ## Working it out

// A cell's sill is the lowest tide that reaches it. So one list answers for every tide.
pub fn sills(heights: Layer<Level>) -> Layer<Level> {
  claim every cell: Cell {
    every level in lowest..highest { (result[cell] <= level) == can_reach(heights, level, cell) }
  }

  claim terminates

  var found: Layer<Level> = List.filled(cell_count, highest)
  var is_backward = false

  // Sweeping each way in turn carries the water round corners in a few sweeps.
  loop {
    // The sills only come down, and never below a tide that really gets there.
    invariant are_reached(heights, found)
    decreases found.sum() - lowest * cell_count

    if not sweep(heights, edit found, is_backward) { break }
    is_backward = not is_backward
  }

  prove every way: Way {
    every level in lowest..highest {
      if is_way_in(heights, level, way.cells) { found[way.cells[way.cells.size - 1]] <= level }
    }
  } by {
    settled_sills_follow(heights, found, level, way.cells)
  }

  found
}

// Lowers each sill to what its neighbors allow, and says whether any changed.
fn sweep(heights: Layer<Level>, edit found: Layer<Level>, is_backward: Bool) -> Bool {
  proved require are_reached(heights, found)
  claim are_reached(heights, found)
  claim if result { found.sum() < (old found).sum() } else { are_settled(heights, found) }

  var has_changed = false
  for step in 0..cell_count {
    invariant if has_changed { found.sum() < (old found).sum() } else { found == old found }
    invariant has_changed or every done: Cell {
      if (if is_backward { cell_count - 1 - done } else { done }) < step {
        found[done] <= best_sill(heights, found, done)
      }
    }

    cell = if is_backward { cell_count - 1 - step } else { step }
    best = best_sill(heights, found, cell)
    if best < found[cell] {
      prove every level in best..highest { can_reach(heights, level, cell) } by {
        best_sill_is_reached(heights, found, cell, level)
      }

      found[cell] = best
      has_changed = true
    }
  }

  has_changed
}

fn best_sill(heights: Layer<Level>, found: Layer<Level>, cell: Cell) -> Level {
  if is_on_edge(cell) { return heights[cell] }
  [north, west, east, south] = neighbors(cell)
  max(heights[cell], min(min(found[north], found[south]), min(found[west], found[east])))
}

// ## Why that's right

// No sill is too low: a tide of that height does get there.
spec fn are_reached(heights: Layer<Level>, found: Layer<Level>) -> Bool {
  every cell: Cell {
    every level in found[cell]..highest { can_reach(heights, level, cell) }
  }
}

spec fn are_settled(heights: Layer<Level>, found: Layer<Level>) -> Bool {
  every cell: Cell { found[cell] <= best_sill(heights, found, cell) }
}

proof fn best_sill_is_reached(heights: Layer<Level>, found: Layer<Level>, cell: Cell, level: Int) {
  require are_reached(heights, found) and best_sill(heights, found, cell) <= level < highest
  claim can_reach(heights, level, cell)

  if is_on_edge(cell) {
    edge_is_reached(heights, level, cell)
  } else {
    prove every from in neighbors(cell) {
      if found[from] <= level { can_reach(heights, level, cell) }
    } by {
      if from != cell { water_steps(heights, level, from, cell) }
    }
  }
}

proof fn way_reaches(heights: Layer<Level>, level: Int, way: Way) {
  require is_way_in(heights, level, way.cells)
  claim can_reach(heights, level, way.cells[way.cells.size - 1])
}

pub proof fn edge_is_reached(heights: Layer<Level>, level: Int, cell: Cell) {
  require is_on_edge(cell) and heights[cell] <= level
  claim can_reach(heights, level, cell)

  way_reaches(heights, level, Way { cells: [cell] })
}

// A way in on one map is a way in on any other where all the same cells are under water.
pub proof fn lower_map_is_reached(
  heights: Layer<Level>,
  level: Int,
  lower: Layer<Level>,
  lower_level: Int,
  cell: Cell,
) {
  require can_reach(heights, level, cell)
  require every other: Cell {
    if heights[other] <= level { lower[other] <= lower_level }
  }

  claim can_reach(lower, lower_level, cell)
}

pub proof fn water_steps(heights: Layer<Level>, level: Int, from: Cell, to: Cell) {
  require can_reach(heights, level, from) and share_a_side(from, to) and heights[to] <= level
  claim can_reach(heights, level, to)

  prove every way: Way {
    if is_way_in(heights, level, way.cells) and way.cells[way.cells.size - 1] == from {
      can_reach(heights, level, to)
    }
  } by {
    way_reaches(heights, level, Way { cells: way.cells + [to] })
  }
}

// No sill is too high: once they've settled, they let the tide along every way in.
proof fn settled_sills_follow(heights: Layer<Level>, found: Layer<Level>, level: Int, way: [Cell]) {
  require are_settled(heights, found) and is_way_in(heights, level, way)
  claim found[way[way.size - 1]] <= level

  if way.size > 1 {
    settled_sills_follow(heights, found, level, way[..way.size - 1])
  }
}
