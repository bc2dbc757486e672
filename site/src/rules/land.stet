// The ground, the dikes on it, and what they keep out.
import ./clay { Earthworks, Rise }
import ./grid { Cell, Layer, cell_count, is_on_edge, share_a_side }
import ./reach { Level, can_reach }

// The old land and the islands' dunes stand above every tide.
pub const upland_height = 900

const highest_bed = 150

// The height of the sea bed, the flats or the marsh.
pub type Bed = Int where -1200 <= it <= highest_bed

pub type Tide = Int where -200 <= it <= 600

pub table Grade | label: Str    | crest: Level {
  summer        | "Summer dike" | 220
  winter        | "Winter dike" | 330
  sea_wall      | "Sea wall"    | 460
}

pub type Job = build(Grade) | remove

// One cell's worth of work.
pub data Stake { cell: Cell, job: Job }

pub type Land {
  pub readonly bed: Layer<Bed>,
  pub readonly is_upland: Layer<Bool>,
  pub readonly works: Earthworks,
  pub readonly sills: Layer<Level>,
  barrier_sills: Layer<Level>,
}
  // Neither list of sills is ever out of date.
  claim @sills == reach.sills(heights(@bed, @is_upland, @works.rises))
  claim @barrier_sills == reach.sills(barriers(@is_upland, @works.rises))
  // A dike stands above all the flats, so a tide that tops one covers whatever is behind it.
  claim every cell: Cell {
    @works.rises[cell] == 0 or @bed[cell] + @works.rises[cell] > highest_bed
  }

// The top of whatever is in each cell.
fn heights(bed: Layer<Bed>, is_upland: Layer<Bool>, rises: Layer<Rise>) -> Layer<Level> {
  claim every cell: Cell {
    result[cell] == if is_upland[cell] { upland_height } else { bed[cell] + rises[cell] }
  }

  List.filled_by(cell_count, cell => if is_upland[cell] {
    upland_height
  } else {
    bed[cell] + rises[cell]
  })
}

// A map on which every barrier is 1 high and all else is 0, so a tide of 0 finds any gap.
fn barriers(is_upland: Layer<Bool>, rises: Layer<Rise>) -> Layer<Level> {
  claim every cell: Cell { (result[cell] > 0) == (is_upland[cell] or rises[cell] > 0) }

  List.filled_by(cell_count, cell => if is_upland[cell] or rises[cell] > 0 { 1 } else { 0 })
}

pub fn Land.new(take bed: Layer<Bed>, take is_upland: Layer<Bool>) -> Land {
  claim every cell: Cell { not result.has_dike(cell) }

  works = Earthworks()
  sills = reach.sills(heights(bed, is_upland, works.rises))
  barrier_sills = reach.sills(barriers(is_upland, works.rises))
  Land { bed, is_upland, works, sills, barrier_sills }
}

// The same coast with this bed and these dikes. The clay is dug for them, and for the stock.
pub fn Land.restored(self, bed: Layer<Bed>, dikes: Layer<Grade?>, stock: Size) -> Land {
  claim result.bed == bed and result.is_upland == @is_upland and result.works.stock == stock
  claim every cell: Cell {
    if dikes[cell] is some(grade) and not @is_upland[cell] {
      result.has_dike(cell) and result.crest(cell) == grade.crest
    } else {
      not result.has_dike(cell)
    }
  }

  rises: Layer<Rise> = List.filled_by(cell_count, cell => {
    grade = dikes[cell] else return 0
    Stake { cell, job: :build(grade) }.rise(bed, @is_upland, 0)
  })

  sills = reach.sills(heights(bed, @is_upland, rises))
  barrier_sills = reach.sills(barriers(@is_upland, rises))
  Land {
    bed,
    is_upland: @is_upland,
    works: Earthworks.restored(rises, stock),
    sills,
    barrier_sills,
  }
}

// ## Questions

pub fn Land.has_dike(self, cell: Cell) -> Bool { @works.rises[cell] > 0 }

pub fn Land.is_barrier(self, cell: Cell) -> Bool { @is_upland[cell] or @has_dike(cell) }

// The height of a dike's top, or of the bed where there's none.
pub fn Land.crest(self, cell: Cell) -> Level { @bed[cell] + @works.rises[cell] }

pub fn Land.grade(self, cell: Cell) -> Grade? {
  if @has_dike(cell) { Grade.all.first_where(grade => grade.crest == @crest(cell)) } else { none }
}

pub fn Land.is_flooded(self, cell: Cell, tide: Tide) -> Bool {
  // A tide floods exactly the ground that it can reach without crossing anything higher.
  claim result == can_reach(heights(@bed, @is_upland, @works.rises), tide, cell)

  // Water never stands on the upland, or on anything that's above it.
  claim if result { not @is_upland[cell] and @crest(cell) <= tide }

  @sills[cell] <= tide
}

pub fn Land.is_enclosed(self, cell: Cell) -> Bool {
  // Land is enclosed exactly when every way in from the sea meets a dike or the upland.
  claim result
    == (not @is_barrier(cell) and not can_reach(barriers(@is_upland, @works.rises), 0, cell))

  @barrier_sills[cell] > 0 and not @is_barrier(cell)
}

// Whether this is flat, marsh or water that lies open to the sea.
pub fn Land.is_open(self, cell: Cell) -> Bool {
  claim result == can_reach(barriers(@is_upland, @works.rises), 0, cell)
  claim result == not (@is_barrier(cell) or @is_enclosed(cell))

  @barrier_sills[cell] <= 0
}

pub fn Land.is_sea_dike(self, cell: Cell) -> Bool {
  @has_dike(cell) and grid.around(cell).any(near => @is_open(near))
}

// Whether the dike here is two cells thick or more, both along its row and along its column.
pub fn Land.is_thick(self, cell: Cell) -> Bool {
  [north, west, east, south] = grid.neighbors(cell)
  @has_dike(cell)
    and [north, south].any(side => side != cell and @has_dike(side))
    and [west, east].any(side => side != cell and @has_dike(side))
}

// What the stake would take from the stock. It's negative if clay would come back.
pub fn Land.cost(self, stake: Stake) -> Int {
  clay.loads_in(@rise_for(stake)) - clay.loads_in(@works.rises[stake.cell])
}

// The same for stakes that are done in order, of which some may be in the same cell.
pub fn Land.cost_of_all(self, stakes: [Stake]) -> Int {
  var planned = Map<Cell, Rise>()
  for stake in stakes {
    edit rise = planned.get_or_insert(stake.cell, @works.rises[stake.cell])
    rise = stake.rise(@bed, @is_upland, rise)
  }

  var total = 0
  for cell, rise in planned {
    total += clay.loads_in(rise) - clay.loads_in(@works.rises[cell])
  }

  total
}

pub fn Land.is_done(self, stake: Stake) -> Bool { @rise_for(stake) == @works.rises[stake.cell] }

fn Land.rise_for(self, stake: Stake) -> Rise {
  stake.rise(@bed, @is_upland, @works.rises[stake.cell])
}

// How tall the dike will be once this is done. The upland needs none.
fn Stake.rise(self, bed: Layer<Bed>, is_upland: Layer<Bool>, standing: Rise) -> Rise {
  :build(grade) = @job else return 0
  if is_upland[@cell] { standing } else { max(standing, grade.crest - bed[@cell]) }
}

pub spec fn Land.has_same_barriers(self, other: Land) -> Bool {
  @is_upland == other.is_upland and @works.rises == other.works.rises
}

// ## Changes

pub fn Land.dig(edit self, loads: Size) {
  claim @works.dug == old @works.dug + loads and @has_same_barriers(old self)

  @works.dig(loads)
}

// Does the stakes in order until the clay runs out, and returns how many were done.
pub fn Land.carry_out(edit self, stakes: [Stake]) -> Size {
  claim result <= stakes.size
  claim @works.dug == old @works.dug
  claim if result == 0 { @has_same_barriers(old self) }

  // The work stops only at a stake that the stock can't pay for.
  claim if result < stakes.size { @cost(stakes[result]) > @works.stock }

  // A dike gets lower only where it's dug away, and never by building.
  claim every cell: Cell {
    @works.rises[cell] >= (old @works.rises)[cell] or stakes.has(Stake { cell, job: :remove })
  }

  // It gets higher only where it's built.
  claim every cell: Cell {
    @works.rises[cell] <= (old @works.rises)[cell]
      or any stake in stakes { stake.cell == cell and stake.job != :remove }
  }

  var done: Size = 0
  for stake in stakes {
    invariant @works.dug == old @works.dug and (done > 0 or @works.rises == old @works.rises)

    if not @works.reshape(stake.cell, stake.rise(@bed, @is_upland, @works.rises[stake.cell])) {
      break
    }

    done += 1
  }

  if done > 0 {
    @sills = reach.sills(heights(@bed, @is_upland, @works.rises))
    @barrier_sills = reach.sills(barriers(@is_upland, @works.rises))
  }

  done
}

// Does all of the stakes at once, digging whatever clay they need.
pub fn Land.finish(edit self, stakes: [Stake]) {
  @dig(stakes.sum(stake => max(@cost(stake), 0)))
  _ = @carry_out(stakes)
}

// Gives the open ground a new bed, as silt does. Dikes and the land behind them keep their height.
pub fn Land.silt_up(edit self, bed: Layer<Bed>) {
  claim identical(@works, old @works) and @has_same_barriers(old self)

  @bed = List.filled_by(cell_count, cell => if @is_open(cell) { bed[cell] } else { @bed[cell] })
  @sills = reach.sills(heights(@bed, @is_upland, @works.rises))
}

// Changing what's under a tide anyway doesn't change where that tide goes.
pub proof fn floods_alike(was: Land, land: Land, tide: Tide) {
  require land.is_upland == was.is_upland
  require every cell: Cell { (land.crest(cell) <= tide) == (was.crest(cell) <= tide) }
  claim every cell: Cell { land.is_flooded(cell, tide) == was.is_flooded(cell, tide) } by {
    before = heights(was.bed, was.is_upland, was.works.rises)
    after = heights(land.bed, land.is_upland, land.works.rises)
    if was.is_flooded(cell, tide) { reach.lower_map_is_reached(before, tide, after, tide, cell) }
    if land.is_flooded(cell, tide) { reach.lower_map_is_reached(after, tide, before, tide, cell) }
  }
}

// ## What follows for enclosed ground

// Enclosed ground has only barriers and more enclosed ground beside it, and never the open sea.
pub proof fn barrier_is_complete(land: Land, cell: Cell) {
  require land.is_enclosed(cell)
  claim not is_on_edge(cell)
  claim every side: Cell {
    if share_a_side(cell, side) { land.is_barrier(side) or land.is_enclosed(side) }
  } by {
    if land.is_open(side) {
      reach.water_steps(barriers(land.is_upland, land.works.rises), 0, side, cell)
    }
  }

  if is_on_edge(cell) {
    reach.edge_is_reached(barriers(land.is_upland, land.works.rises), 0, cell)
  }
}

// Two enclosed cells that share a side are flooded by just the same tides.
pub proof fn neighbors_flood_together(land: Land, a: Cell, b: Cell) {
  require land.is_enclosed(a) and land.is_enclosed(b) and share_a_side(a, b)
  claim land.sills[a] == land.sills[b]

  flood_spreads(land, a, b)
  flood_spreads(land, b, a)
}

proof fn flood_spreads(land: Land, from: Cell, to: Cell) {
  require land.is_enclosed(from) and land.is_enclosed(to) and share_a_side(from, to)
  claim land.sills[to] <= land.sills[from]

  tops = heights(land.bed, land.is_upland, land.works.rises)
  tide = land.sills[from]
  if tide < reach.highest {
    // A tide that was under the highest flats would have crossed no barrier on its way in.
    if tide <= highest_bed {
      reach.lower_map_is_reached(tops, tide, barriers(land.is_upland, land.works.rises), 0, from)
    }

    reach.water_steps(tops, tide, from, to)
  }
}
