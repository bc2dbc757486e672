// Makes a coast from a seed: a bay of old land in the south, a chain of islands in the north, and
// between them flats that are cut by branching tidal channels.
import math { pi }
import random { Rng }
import shading { Vec2, direction, exp, mix, noise, smoothstep, vec2 }
import ./grid { Layer, cell_count, cells_near, center_of, columns }
import ./land { Bed, Land }

pub data Island { center: Vec2, radii: Vec2, tilt: F32 }

// `shift` picks the part of the endless noise that this coast is cut from.
pub type Terrain { shift: Vec2, seed: Int, pub readonly islands: List<Island> }

pub fn Terrain.new(seed: Int) -> Terrain {
  var rng = random.new(seed), islands = List<Island>()
  for k in 0..3 {
    islands.push(Island {
      center: vec2(
        between(edit rng, 26, 38) + F32(k) * 62,
        between(edit rng, 27, 31) - F32(k) * 3.5,
      ),
      radii: vec2(between(edit rng, 11, 16), between(edit rng, 2.6, 3.4)),
      tilt: between(edit rng, -0.2, 0.04),
    })
  }

  Terrain { shift: vec2(between(edit rng, 0, 500), between(edit rng, 0, 500)), seed, islands }
}

fn between(edit rng: Rng, low: F32, high: F32) -> F32 { mix(low, high, F32(rng.float())) }

// Noise from -1 to 1, whose bumps are about `size` cells apart.
fn Terrain.bumps(self, place: Vec2, size: F32) -> F32 {
  noise(place.rotate(vec2(0.8, 0.6)) / size + @shift) * 2 - 1
}

// About how many cells a place is inside the mainland. It's negative out on the flats.
pub fn Terrain.into_mainland(self, place: Vec2) -> F32 {
  from_middle = place.x / columns * 2 - 1
  shore = 91 - from_middle * from_middle * 15
  place.y - shore + @bumps(place, 24) * 5 + @bumps(place, 8) * 1.6
}

fn Terrain.into_islands(self, place: Vec2) -> F32 {
  var most: F32 = -99
  for island in @islands {
    offset = (place - island.center).rotate(direction(-island.tilt)) / island.radii

    // The waves bend each island's ends landward, and the wind draws its eastern end out thin.
    bent =
      vec2(offset.x, (offset.y - min(offset.x * offset.x, 2) * 0.7) * (1 + offset.x.tanh() * 0.35))
    most = max(most, (1 - bent.length()) * island.radii.y)
  }

  most + @bumps(place, 4) * 0.35
}

// The same for any upland, whether it's the mainland or an island.
pub fn Terrain.inland(self, place: Vec2) -> F32 { max(@into_mainland(place), @into_islands(place)) }

// The height of the bed before the channels are cut.
fn Terrain.slope(self, place: Vec2) -> F32 {
  offshore = max(-@into_mainland(place), 0)
  banks = @bumps(place * vec2(0.7, 1), 13) * 34 + @bumps(place, 4.5) * 9
  flats = -75 + 160 * exp(-offshore / 26) + banks * smoothstep(-6, 22, offshore)
  beach = 150 * exp(min(@into_islands(place), 0) / 3.2)
  seaward = 31 - place.x * 0.056 - place.y + @bumps(place, 15) * 3
  flats + beach - smoothstep(-2, 34, seaward) * 950
}

// The end of a channel that's still growing landward.
data Creek { tip: Vec2, heading: F32, width: F32 }

// How deep the channels cut into each cell. One comes in by each gap between the islands.
fn Terrain.channels(self) -> Layer<F32> {
  var rng = random.stream(@seed, 1), depths: Layer<F32> = List.filled(cell_count, 0)
  var creeks = List<Creek>()
  for k, island in @islands {
    next = @islands.get(k + 1)?.center else island.center + vec2(54, 0)
    creeks.push(Creek {
      tip: island.center.mix(next, 0.5) - vec2(0, 14),
      heading: pi / 2 + 0.15,
      width: 4.4,
    })
  }

  while creeks.pop() is some(creek) {
    if creek.width < 0.75 or @inland(creek.tip) > -2 { continue }
    creek.cut(edit depths)
    creeks.extend(creek.grow(edit rng))
  }

  depths
}

fn Creek.cut(self, edit depths: Layer<F32>) {
  for cell in cells_near(@tip, @width * 2.4) {
    across = (center_of(cell) - @tip).length() / @width
    depths[cell] = max(depths[cell], (@width * 100 - 50) * exp(-across * across))
  }
}

// Goes on by half a cell, wandering and narrowing, and now and then sends off a branch.
fn Creek.grow(self, edit rng: Rng) -> List<Creek> {
  meander = (noise(@tip / 5 + @width) - 0.5) * 0.42 / @width.sqrt()
  heading = mix(@heading, pi / 2, 0.012) + meander
  onward = Creek { tip: @tip + direction(heading) * 0.5, heading, width: @width * 0.989 }
  if @width > 3.3 or not rng.chance(0.05) { return [onward] }
  turn: F32 = if rng.chance(0.5) { 1.15 } else { -1.15 }
  [onward, Creek { tip: @tip, heading: heading + turn, width: @width * 0.74 }]
}

pub fn Terrain.land(self) -> Land {
  depths = @channels()
  Land(
    List.filled_by(
      cell_count,
      cell => (@slope(center_of(cell)) - depths[cell]).to_int_clamped(-1200, 110),
    ),
    List.filled_by(cell_count, cell => @inland(center_of(cell)) > 0),
  )
}

// How high silt can build up in each cell.
pub fn Terrain.silt_ceilings(self) -> Layer<Bed> {
  depths = @channels()
  List.filled_by(cell_count, cell => {
    (100 + @bumps(center_of(cell), 7) * 14 - depths[cell] * 1.7).to_int_clamped(-1200, 150)
  })
}
