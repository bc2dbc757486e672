// All that it takes to make a world again, on the coast that it came from. What follows from the
// rest is left out, such as the sills, the ditches and the clay that's in dikes, so that a snapshot
// can't be wrong about it.
import random { Rng }
import shading { Vec2 }
import ./deed { Deed }
import ./grid { Cell, Layer, cell_count, center_of, map_size }
import ./land { Bed, Grade, Stake }
import ./marsh { Growth }
import ./old_names
import ./outlet { Outlet }
import ./polder { Plan }
import ./weather { Weather }

// No game counts this high, and one that starts here has room to go on without overflowing.
const highest_count = 1 << 48

// A polder, apart from its plan, which is larger and changes less often.
pub data Entry { deed: Deed, outlet: Outlet, inflows: Map<Cell, Size>, is_drowned: Bool }

// `plans` has one for each of `entries`.
pub data Snapshot {
  weather: Weather,
  rng: Rng,
  stock: Size,
  deed_count: Size,
  passed_count: Size,
  stakes: List<Stake>,
  entries: List<Entry>,
  plans: List<Plan>,
  bed: Layer<Bed>,
  growth: Layer<Growth>,
  dikes: Layer<Grade?>,
  posts: Layer<Vec2>,
  first_years: Layer<Int?>,
  flood_years: Layer<Int?>,
}

// Whether its dates, deeds and places are such as a game could have had.
pub fn Snapshot.is_plausible(self) -> Bool {
  year = @weather.year()
  max(max(@weather.tick, @stock), max(@deed_count, @passed_count)) <= highest_count
    and @weather.is_plausible()
    and @first_years.all(first => is_past(first, year))
    and @flood_years.all(flood => is_past(flood, year))
    and @entries.size == @plans.size
    and Set.of(@entries.map(entry => entry.deed.number)).size == @entries.size
    and @entries.all(
      entry => entry.deed.number < @deed_count and is_plausible_deed(entry.deed, year)
    )
    and are_in_their_cells(@posts)
}

fn is_past(date: Int?, now: Int) -> Bool { 0 <= (date else now) <= now }

fn is_plausible_deed(deed: Deed, year: Int) -> Bool {
  is_past(deed.year, year)
    and is_past(deed.flooded_in, year)
    and is_on_map(deed.survey.origin)
    and 0.99 < deed.survey.along.length() < 1.01
    and old_names.could_have_been_typed(deed.own_name)
}

fn are_in_their_cells(posts: Layer<Vec2>) -> Bool {
  for cell in 0..cell_count {
    if not ((posts[cell] - center_of(cell)).length_squared() < 0.51) { return false }
  }

  true
}

fn is_on_map(place: Vec2) -> Bool { 0 <= place.x <= map_size.x and 0 <= place.y <= map_size.y }
