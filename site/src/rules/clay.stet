// Where all the clay is. Other modules can only move it by these methods, so the account balances
// whatever they do. Clay is counted in loads.
import ./grid { Cell, Layer, cell_count }

pub const tallest_rise = 2000

// How far a dike stands above the ground, in centimeters. It's 0 where there's no dike.
pub type Rise = Int where 0 <= it <= tallest_rise

// A dike has sloping sides, so one that's twice as tall holds more than twice the clay.
pub fn loads_in(rise: Rise) -> Size {
  claim (result == 0) == (rise == 0)

  (rise * (rise + 200)).ceil_div(10_000)
}

pub type Earthworks {
  pub readonly rises: Layer<Rise>,
  pub readonly stock: Int,
  pub readonly dug: Int,
}
  // Clay dug equals clay in dikes plus clay in stock.
  claim @dug == @rises.sum(loads_in) + @stock
  // Nothing is built on credit.
  claim @stock >= 0

pub fn Earthworks.new() -> Earthworks {
  claim result.dug == 0 and result.stock == 0 and every rise in result.rises { rise == 0 }

  Earthworks { rises: List.filled(cell_count, 0), stock: 0, dug: 0 }
}

// What has been dug follows from the dikes and the stock, so no file can put the account out.
pub fn Earthworks.restored(rises: Layer<Rise>, stock: Size) -> Earthworks {
  claim result.rises == rises and result.stock == stock

  Earthworks { rises, stock, dug: rises.sum(loads_in) + stock }
}

pub fn Earthworks.in_dikes(self) -> Int {
  claim result == @rises.sum(loads_in)

  @dug - @stock
}

pub fn Earthworks.dig(edit self, loads: Size) {
  claim @dug == old @dug + loads and @rises == old @rises

  @dug += loads
  @stock += loads
}

// Builds, raises, lowers or removes the dike in one cell. The difference comes from the stock or
// goes back to it. If the stock is too small, this changes nothing and returns false.
pub fn Earthworks.reshape(edit self, cell: Cell, rise: Rise) -> Bool {
  claim result == (loads_in(rise) <= old @stock + loads_in(old @rises[cell]))
  claim if result { @rises[cell] == rise } else { identical(self, old self) }
  claim every other: Cell { other == cell or @rises[other] == (old @rises)[other] }
  claim @dug == old @dug

  needed = loads_in(rise) - loads_in(@rises[cell])
  if needed > @stock { return false }
  @rises[cell] = rise
  @stock -= needed
  true
}
