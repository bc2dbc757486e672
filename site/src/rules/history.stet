// What has happened to each acre. It belongs to the ground, so it outlasts any polder.
import ./grid { Cell, Layer, cell_count }
import ./land { Land, Tide }

const fresh_years = 12

// How an acre of a polder stands in some year.
pub type State = new | settled | salted

// `first_years` has the year in which each acre was first part of a polder, if it ever has been.
// `flood_years` has the last year in which a storm has covered it since.
pub type History { pub readonly first_years: Layer<Int?>, pub readonly flood_years: Layer<Int?> }
  // Ground that has never been farmed isn't salted.
  claim every cell: Cell { @first_years[cell] is not none or @flood_years[cell] is none }

pub fn History.new() -> History {
  History { first_years: List.filled(cell_count, none), flood_years: List.filled(cell_count, none) }
}

// It's none if ground that has never been farmed would be salted.
pub fn History.restored(first_years: Layer<Int?>, flood_years: Layer<Int?>) -> History? {
  for cell in 0..cell_count {
    if first_years[cell] is none and flood_years[cell] is not none { return none }
  }

  History { first_years, flood_years }
}

// A flood comes in winter, and spoils the next year's harvest.
pub fn History.state(self, cell: Cell, year: Int) -> State {
  claim (result == :salted) == (@flood_years[cell] is some(flood) and year < flood + 2)
  claim (result == :new)
    == (result != :salted and @first_years[cell] is some(first) and year - first < 12)

  if @flood_years[cell] is some(flood) and year <= flood + 1 { return :salted }
  if @first_years[cell] is some(first) and year < first + fresh_years { :new } else { :settled }
}

// Notes that these acres are part of a polder.
pub fn History.farm(edit self, cells: [Cell], year: Int) {
  claim @flood_years == old @flood_years
  claim every cell: Cell {
    was = (old @first_years)[cell]
    @first_years[cell] == if was is none and cells.has(cell) { some(year) } else { was }
  }

  for cell in cells {
    if @first_years[cell] is none { @first_years[cell] = year }
  }
}

// Salts each farmed acre that a storm's tide covers. Returns whether any enclosed one has changed.
pub fn History.salt(edit self, land: Land, tide: Tide, year: Int) -> Bool {
  claim @first_years == old @first_years and @is_salted_from(old self, land, tide, year)
  claim result or every cell: Cell {
    if land.is_enclosed(cell) { @flood_years[cell] == (old @flood_years)[cell] }
  }

  var has_spread = false
  for cell in 0..cell_count {
    if @first_years[cell] is none or not land.is_flooded(cell, tide) { continue }
    if @flood_years[cell] != year and land.is_enclosed(cell) { has_spread = true }
    @flood_years[cell] = year
  }

  has_spread
}

// ## What the claims say of a change

// Whether all salt is as it was, and each acre that had been farmed is as old as it was.
pub spec fn History.keeps(self, before: History) -> Bool {
  @flood_years == before.flood_years and every cell: Cell {
    before.first_years[cell] is none or @first_years[cell] == before.first_years[cell]
  }
}

// Whether each acre that had been farmed is as old as it was, and has been salted if this tide
// covers it, and otherwise has the salt that it had.
pub spec fn History.is_salted_from(
  self,
  before: History,
  land: Land,
  tide: Tide,
  year: Int,
) -> Bool {
  every cell: Cell {
    flood = if land.is_flooded(cell, tide) { some(year) } else { before.flood_years[cell] }
    before.first_years[cell] is none
      or @first_years[cell] == before.first_years[cell] and @flood_years[cell] == flood
  }
}
