// The ground as the shaders read it, smoothed so that the grid doesn't show.
import gpu
import graphics { Grid }
import shading { Vec2, abs, floor, vec2 }
import ../rules/grid { Cell, Layer, cell_count }
import ../rules/marsh
import ../rules/weather
import ../rules/world { World }

// A cell's zone is one of these, or else the position of its polder in the register.
pub const open_zone: i32 = -1
pub const pocket_zone: i32 = -2
pub const barrier_zone: i32 = -3

// Heights are in centimeters, `growth` runs from 0 to 1, and `inland` is in cells.
pub data Soil { bed: F32, sill: F32, growth: F32 }
pub Soil is vector

// The last flood here. `year` counts from the game's first, and `share` is how much of the ground
// round about went under in it.
pub data Flood { year: F32 = -99, share: F32 = 0 }

pub data Patch { soil: Soil, flood: Flood, inland: F32, zone: i32 }

pub fn upload(world: World, inland: Layer<F32>) -> Grid<Patch> {
  var patches = List.filled_by(cell_count, cell => Patch {
    soil: Soil {
      bed: F32(world.land.bed[cell]),
      sill: F32(world.land.sills[cell]),
      growth: F32(world.marsh.growth[cell]) / marsh.full_growth,
    },
    flood: last_flood(world, cell),
    inland: inland[cell],
    zone: zone_outside_polders(world, cell),
  })

  for k, polder in world.register.polders {
    for cell in polder.cells { patches[cell].zone = i32(k) }
  }

  var uploaded = Grid.filled(grid.columns, grid.rows, patches[0])
  uploaded.cells = gpu.Buffer.of(patches)
  uploaded
}

fn last_flood(world: World, cell: Cell) -> Flood {
  year = world.register.history.flood_years[cell] else return Flood {}
  Flood { year: F32(year - weather.first_year), share: 1 }
}

fn zone_outside_polders(world: World, cell: Cell) -> i32 {
  if world.land.is_open(cell) { return open_zone }
  if world.land.is_barrier(cell) { barrier_zone } else { pocket_zone }
}

// Blends the nine cells round a place. Soil is taken only from the same side of any dike, so that
// the sea on one side never smears into the fields on the other.
pub fn sample(patches: Grid<Patch>, place: Vec2) -> Patch {
  zone = zone_at(patches, place)
  var soil = Soil { bed: 0, sill: 0, growth: 0 }, total: F32 = 0, inland: F32 = 0
  var flood = Flood {}
  for k in 0..9 {
    center = place.map(floor) + vec2(F32(k % 3), F32(k / 3)) - 0.5
    patch = patch_at(patches, center)
    weight = bell(center.x - place.x) * bell(center.y - place.y)
    inland += patch.inland * weight
    if patch.zone == zone {
      soil += patch.soil * weight
      total += weight
      if patch.flood.year > flood.year { flood = Flood { year: patch.flood.year } }
      if patch.flood.year == flood.year { flood.share += patch.flood.share * weight }
    }
  }

  flood.share /= max(total, 0.0001)
  Patch { soil: soil / max(total, 0.0001), flood, inland, zone }
}

// The zone of the nearest of four cells that isn't a barrier. So zones meet underneath the dikes.
fn zone_at(patches: Grid<Patch>, place: Vec2) -> i32 {
  var zone = barrier_zone, nearest: F32 = 9
  for k in 0..4 {
    center = (place - 0.5).map(floor) + vec2(F32(k % 2), F32(k / 2)) + 0.5
    (candidate, distance) = (patch_at(patches, center).zone, (center - place).length_squared())
    if candidate != barrier_zone and distance < nearest { (zone, nearest) = (candidate, distance) }
  }

  zone
}

fn patch_at(patches: Grid<Patch>, place: Vec2) -> Patch {
  patches.at(place.x.to_int_clamped(0, grid.columns), place.y.to_int_clamped(0, grid.rows))
}

// A quadratic B-spline, whose weights add up to 1 and whose contours have no corners.
fn bell(offset: F32) -> F32 {
  if abs(offset) < 0.5 { 0.75 - offset * offset } else { (1.5 - abs(offset)).powi(2) / 2 }
}
