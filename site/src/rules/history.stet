// What has happened to each acre. It belongs to the ground, so it outlasts any polder.
import ./grid { Cell, Layer, cell_count }
import ./land { Land, Tide }

const fresh_years = 12

// `first_years` has the year in which each acre was first part of a polder, if it ever has been.
// `flood_years` has the last year in which a storm has covered it since.
pub type History { pub readonly first_years: Layer<Int?>, pub readonly flood_years: Layer<Int?> }

pub fn History.new() -> History {
  History { first_years: List.filled(cell_count, none), flood_years: List.filled(cell_count, none) }
}

pub fn History.is_new(self, cell: Cell, year: Int) -> Bool {
  @first_years[cell] is some(first) and year < first + fresh_years
}

// A flood comes in winter, and spoils the next year's harvest.
pub fn History.is_salted(self, cell: Cell, year: Int) -> Bool {
  @flood_years[cell] is some(flood) and year <= flood + 1
}

// Notes that these acres are part of a polder.
pub fn History.farm(edit self, cells: [Cell], year: Int) {
  for cell in cells {
    if @first_years[cell] is none { @first_years[cell] = year }
  }
}

// Salts each farmed acre that a storm's tide covers. Returns whether any enclosed one has changed.
pub fn History.salt(edit self, land: Land, tide: Tide, year: Int) -> Bool {
  var has_spread = false
  for cell in 0..cell_count {
    if @first_years[cell] is none or not land.is_flooded(cell, tide) { continue }
    if @flood_years[cell] != year and land.is_enclosed(cell) { has_spread = true }
    @flood_years[cell] = year
  }

  has_spread
}
