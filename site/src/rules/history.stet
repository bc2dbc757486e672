// What has happened to each acre. It belongs to the ground, so it outlasts any polder.
import ./grid { Cell, Layer, cell_count }

const fresh_years = 12

// `first_years` has the year in which each acre was first part of a polder, if it ever has been.
pub type History { pub readonly first_years: Layer<Int?> }

pub fn History.new() -> History { History { first_years: List.filled(cell_count, none) } }

pub fn History.is_new(self, cell: Cell, year: Int) -> Bool {
  @first_years[cell] is some(first) and year < first + fresh_years
}

// Notes that these acres are part of a polder.
pub fn History.farm(edit self, cells: [Cell], year: Int) {
  for cell in cells {
    if @first_years[cell] is none { @first_years[cell] = year }
  }
}
