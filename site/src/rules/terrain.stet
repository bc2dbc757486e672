// Makes a coast from a seed: a bay of old land in the south, a chain of islands in the north, and
// between them flats that are cut by branching tidal channels.
import random { Rng }
import shading { Vec2, direction, exp, mix, noise, smoothstep, vec2 }
import ./channels
import ./grid { Layer, cell_count, cells_near, center_of, columns }
import ./land { Bed, Land }

pub data Island { center: Vec2, radii: Vec2, tilt: F32 }

// `shift` picks the part of the endless noise that this coast is cut from.
pub type Terrain { shift: Vec2, pub readonly seed: Int, pub readonly islands: List<Island> }

pub fn Terrain.new(seed: Int) -> Terrain {
  var rng = random.new(seed), islands = List<Island>()
  for k in 0..3 {
    islands.push(Island {
      center: vec2(
        between(edit rng, 26, 38) + F32(k) * 62,
        between(edit rng, 27, 31) - F32(k) * 3.5,
      ),
      radii: vec2(between(edit rng, 14, 19), between(edit rng, 2.5, 3.1)),
      tilt: between(edit rng, -0.2, 0.04),
    })
  }

  Terrain { shift: vec2(between(edit rng, 0, 500), between(edit rng, 0, 500)), seed, islands }
}

fn between(edit rng: Rng, low: F32, high: F32) -> F32 { mix(low, high, F32(rng.float())) }

// Noise from -1 to 1, whose bumps are about `size` cells apart.
fn Terrain.bumps(self, place: Vec2, size: F32) -> F32 {
  noise(place.rotate(vec2(0.8, 0.6)) / size + @shift) * 2 - 1
}

// About how many cells a place is inside the mainland. It's negative out on the flats.
pub fn Terrain.into_mainland(self, place: Vec2) -> F32 {
  from_middle = place.x / columns * 2 - 1
  shore = 95 - from_middle * from_middle * 12
  place.y - shore + @bumps(place, 24) * 4 + @bumps(place, 8) * 1.6
}

fn Terrain.into_islands(self, place: Vec2) -> F32 {
  var most: F32 = -99
  for island in @islands {
    offset = (place - island.center).rotate(direction(-island.tilt)) / island.radii

    // The waves bend each island's ends landward, and the wind draws its eastern end out thin.
    bent =
      vec2(offset.x, (offset.y - min(offset.x * offset.x, 2) * 0.7) * (1 + offset.x.tanh() * 0.35))
    most = max(most, (1 - bent.length()) * island.radii.y)
  }

  most + @bumps(place, 5) * 0.6
}

// The same for any upland, whether it's the mainland or an island.
pub fn Terrain.inland(self, place: Vec2) -> F32 { max(@into_mainland(place), @into_islands(place)) }

// The height of the bed before the channels are cut.
fn Terrain.slope(self, place: Vec2) -> F32 {
  offshore = max(-@into_mainland(place), 0)
  banks = @bumps(place * vec2(0.7, 1), 13) * 34 + @bumps(place, 4.5) * 9
  flats = -82 + 145 * exp(-offshore / 28) + banks * smoothstep(-6, 22, offshore)
  beach = 150 * exp(min(@into_islands(place), 0) / 3.2)
  seaward = 31 - place.x * 0.056 - place.y + @bumps(place, 15) * 3
  flats + beach - smoothstep(-2, 34, seaward) * 950
}

// The gaps that the tide comes in by, from west to east.
pub fn Terrain.inlets(self) -> List<Vec2> {
  var gaps: List<Vec2> = [vec2(3, 32)]
  for k in 1..@islands.size {
    gaps.push(@islands[k - 1].center.mix(@islands[k].center, 0.5))
  }

  gaps + [vec2(columns - 7, 22)]
}

fn Terrain.channel_depths(self) -> Layer<F32> {
  var rng = random.stream(@seed, 1)
  springs = List.filled_by(380, _ => vec2(between(edit rng, 0, columns), between(edit rng, 38, 96)))
  channels.depths(@inlets(), springs.filter(spring => @inland(spring) < -4))
}

pub fn Terrain.land(self) -> Land {
  claim every cell in 0..cell_count { not result.has_dike(cell) }

  depths = @channel_depths()
  Land(
    List.filled_by(
      cell_count,
      cell => (@slope(center_of(cell)) - depths[cell]).to_int_clamped(-1200, 110),
    ),
    List.filled_by(cell_count, cell => @inland(center_of(cell)) > 0),
  )
}

// How high silt can build up in each cell.
pub fn Terrain.silt_ceilings(self) -> Layer<Bed> {
  depths = @channel_depths()
  List.filled_by(cell_count, cell => {
    place = center_of(cell)
    natural = min(100 + @bumps(place, 7) * 14, @slope(place) + 125)
    (natural - depths[cell] * 1.45).to_int_clamped(-1200, 150)
  })
}
