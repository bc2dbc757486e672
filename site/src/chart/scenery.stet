// Where the signs stand. They follow the world, and have no effect on it.
import shading { Vec2, random, smoothstep, vec2 }
import ../rules/drains { Field }
import ../rules/grid { Cell, cell_count, center_of }
import ../rules/polder { Polder }
import ../rules/terrain { Terrain }
import ../rules/world { World }
import ./fields { sowing_age }
import ./labels { Label }
import ./signs { Sign }
import ./upland

// Three random numbers belong to each cell.
pub fn luck(cell: Cell, which: Int) -> F32 { random(cell * 3 + which) }

fn somewhere_in(cell: Cell) -> Vec2 { center_of(cell) + vec2(luck(cell, 1), luck(cell, 2)) - 0.5 }

// The old villages stand just back from the mainland's edge.
pub fn villages(terrain: Terrain) -> List<Vec2> {
  var places = List<Vec2>()
  for column in [12, 29, 164, 181] {
    var place = vec2(F32(column), 60)
    while terrain.into_mainland(place) < 4.5 { place.y += 0.5 }
    places.push(place)
  }

  places
}

// Woods, villages and beacons, in order from north to south so that nearer ones overlap.
pub fn on_upland(terrain: Terrain, inland: [F32]) -> List<Sign> {
  greens = villages(terrain)
  var signs = greens.flat_map(green => village(green))
  for cell in 0..cell_count {
    place = somewhere_in(cell)
    thickness = 0.012 + smoothstep(0.5, 0.75, upland.woodedness(place)) * 0.4
    if inland[cell] > 3.4
        and luck(cell, 0) < thickness
        and greens.all(green => (green - place).length() > 6.5) {
      signs.push(Sign {
        kind: :tree,
        place,
        size: 0.85 + luck(cell, 1) * 0.3,
        phase: luck(cell, 2),
      })
    }
  }

  for island in terrain.islands {
    signs.push(Sign { kind: :beacon, place: island.center - vec2(8, 0.8), size: 2.2 })
  }

  signs.sorted_by(sign => sign.place.y + sign.size)
}

fn village(green: Vec2) -> List<Sign> {
  var signs: List<Sign> = [Sign { kind: :church, place: green - vec2(0, 1), size: 2.3 }]
  for offset in [
    vec2(-3, -0.3), vec2(3, 0), vec2(-1.9, 1.3), vec2(1.4, 1.5), vec2(-4.4, 1.2), vec2(4.3, 1.4),
  ] {
    signs.push(Sign { kind: :house, place: green + offset, size: 1 })
  }

  signs
}

// Trees are planted along a dike once it's stranded inland.
fn on_old_dikes(world: World) -> List<Sign> {
  var signs = List<Sign>()
  for cell in 0..cell_count {
    is_planted =
      world.land.has_dike(cell) and luck(cell, 0) < upland.woodedness(center_of(cell) * 2) - 0.22
    if is_planted and not world.land.is_sea_dike(cell) {
      signs.push(Sign {
        kind: :tree,
        place: world.posts[cell] - vec2(0, 0.6),
        size: 0.9,
        phase: luck(cell, 1),
      })
    }
  }

  signs
}

// The signs on old dikes and on the upland, apart from any that would be lettered over.
pub fn round_polders(world: World, upland_signs: [Sign], lettering: [Label]) -> List<Sign> {
  (on_old_dikes(world) + upland_signs).filter(sign => is_clear(sign, lettering))
}

fn is_clear(sign: Sign, lettering: [Label]) -> Bool {
  not lettering.any(label => label.is_near(sign.place, sign.size))
}

// A sluice, farms and a mill. A farm moves along its field to make way for the lettering.
pub fn in_polder(polder: Polder, lettering: [Label]) -> List<Building> {
  (outlet, sluice) = (center_of(polder.outlet.cell), center_of(polder.outlet.sluice))
  var buildings: List<Building> = [
    Building {
      sign: Sign { kind: :sluice, place: sluice, size: labels.sluice_size },
      begun: 0,
      seconds: 0.4,
    },
  ]
  for field in polder.drains.fields {
    if field.cells.size < 8 or luck(field.cells[0], 0) > 0.2 { continue }
    yard = field.cells[2..].map(center_of)
        .first_where(place => { farm_at(place, field).all(sign => is_clear(sign, lettering)) })
      else continue
    for sign in farm_at(yard, field) {
      buildings.push(Building { sign, begun: sowing_age(outlet, yard) + 1 })
    }
  }

  if mill_of(polder, lettering, buildings) is some(sign) {
    buildings.push(Building { sign, begun: 1 })
  }

  buildings
}

// A sign that springs up over some seconds, from when its polder is `begun` seconds old.
pub data Building { sign: Sign, begun: F32, seconds: F32 = 0.6 }

pub fn Building.at(self, age: F32, wind: F32) -> Sign {
  Sign {
    ..@sign,
    size: @sign.size * smoothstep(0, @seconds, age - @begun),
    phase: if @sign.kind == :mill { wind + @sign.place.x } else { @sign.phase },
  }
}

fn farm_at(yard: Vec2, field: Field) -> [Sign; 2] {
  [
    Sign { kind: :tree, place: yard + vec2(0.9, -0.5), size: 0.8, phase: luck(field.cells[0], 1) },
    Sign { kind: :house, place: yard, size: 0.9 },
  ]
}

// A mill that would be lettered over moves to the nearest ditch that has room for it.
fn mill_of(polder: Polder, lettering: [Label], buildings: [Building]) -> Sign? {
  usual = mill_at(try mill_site(polder))
  if is_clear(usual, lettering) { return usual }

  var others = List<Sign>()
  for k, course in polder.drains.courses {
    if polder.drains.flows[k] == 0 { continue }
    mill = mill_at(center_of(course.cell))
    if buildings.all(building => (mill.place - building.sign.place).length() >= 3) {
      others.push(mill)
    }
  }

  others
    .sorted_by(mill => (mill.place - usual.place).length())
    .first_where(mill => is_clear(mill, lettering))
}

fn mill_at(site: Vec2) -> Sign { Sign { kind: :mill, place: site - vec2(0, 1), size: 2 } }

// The first place up a busy drain that's well clear of the sluice.
fn mill_site(polder: Polder) -> Vec2? {
  for k, course in polder.drains.courses {
    site = center_of(course.cell)
    inward = center_of(polder.outlet.cell) - center_of(polder.outlet.sluice)
    if polder.drains.flows[k] >= 5 and (site - center_of(polder.outlet.cell)).dot(inward) >= 3 {
      return site
    }
  }

  none
}
