// Salt marsh. Silt settles in sheltered water, and plants creep out over it once it's high enough.
import random { Rng }
import ./grid { Cell, Layer, cell_count, neighbors }
import ./land { Bed, Land }
import ./shelter { Shore }

pub const full_growth = 8
const seeding_growth = 3
const least_shelter = 32
const lowest_rooting_bed = 35

pub type Growth = Int where 0 <= it <= full_growth

// `ceilings` says how high the silt can build up. It's low where currents scour a channel.
pub type Marsh { pub readonly growth: Layer<Growth>, ceilings: Layer<Bed> }

pub fn Marsh.new(take ceilings: Layer<Bed>) -> Marsh {
  Marsh { growth: List.filled(cell_count, 0), ceilings }
}

// The same coast's marsh at another time.
pub fn Marsh.grown_to(self, growth: Layer<Growth>) -> Marsh {
  Marsh { growth, ceilings: @ceilings }
}

// Marsh that's well grown makes rich soil. Behind a dike it stays as it was when the ring closed.
pub fn Marsh.is_ripe(self, cell: Cell) -> Bool { @growth[cell] >= full_growth / 2 }

// The land is given its new bed only at the end, since working out its floods takes longer than a
// season does, and the page can't open until a new coast has had some eighty.
pub fn Marsh.pass_seasons(edit self, edit land: Land, edit rng: Rng, count: Int) {
  claim land.has_same_barriers(old land) and identical(land.works, old land.works)

  shore = Shore(land)
  var bed: Layer<Bed> = copy land.bed
  for _ in 0..count {
    calm = shore.shelter(bed)
    @growth =
      List.filled_by(cell_count, cell => @next_growth(land, cell, bed[cell], calm[cell], edit rng))
    for cell in 0..cell_count { bed[cell] = silted(bed[cell], calm[cell], @ceilings[cell]) }
  }

  land.silt_up(bed)
}

fn silted(bed: Bed, calm: Int, ceiling: Bed) -> Bed {
  max(bed, min(bed + (calm - 15) / 7, ceiling))
}

fn Marsh.next_growth(self, land: Land, cell: Cell, bed: Bed, calm: Int, edit rng: Rng) -> Growth {
  growth = @growth[cell]
  if not land.is_open(cell) { return growth }
  if calm < least_shelter { return max(growth - 1, 0) }
  is_rooted = growth > 0 or (@can_take_root(land, cell, bed) and rng.chance(0.6))
  if is_rooted { min(growth + 1, full_growth) } else { 0 }
}

fn Marsh.can_take_root(self, land: Land, cell: Cell, bed: Bed) -> Bool {
  bed >= lowest_rooting_bed
    and neighbors(cell).any(other => land.is_barrier(other) or @growth[other] >= seeding_growth)
}
