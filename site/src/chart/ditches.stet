// The ditches, which widen as more fields drain into them.
import gpu
import graphics { RenderPass }
import shading { Quad, Rgb, Rgba, Vec2, sqrt, srgb }
import ../rules/grid { Cell, center_of }
import ../rules/land { Land }
import ../rules/polder { Polder, is_old_creek }
import ../rules/world { World }
import ./fields { Farmland }
import ./pen { Pen, distance_to_segment }

const bank_ink = srgb(0x2c5563)
const water = srgb(0x8cbfcb)

// A new polder's ditches take this many seconds to spread from its outlet.
const digging_seconds: F32 = 2.6

// It's drawn once the polder at position `polder` in the register is `dug_at` seconds old.
pub data Ditch { from: Vec2, to: Vec2, width: F32, polder: i32, dug_at: F32 }

pub fn all(world: World) -> List<Ditch> {
  outfalls = Set.of(world.register.polders.map(polder => polder.outlet.outfall))
  var found = List<Ditch>()
  for k, polder in world.register.polders {
    found.extend(in_polder(world.land, polder, i32(k), outfalls))
  }

  found
}

fn in_polder(land: Land, polder: Polder, position: i32, outfalls: Set<Cell>) -> List<Ditch> {
  places = course_places(polder, cell => is_old_creek(land, cell))
  var found = List<Ditch>()
  for k, course in polder.drains.courses {
    flow = polder.drains.flows[k]
    if flow == 0 { continue }
    ditch = Ditch {
      from: places[k],
      to: if k == 0 { center_of(polder.outlet.outfall) } else { places[course.into] },
      width: min(0.02 + 0.092 * sqrt(F32(flow)), 0.8),
      polder: position,
      dug_at: 0.3 + digging_seconds * sqrt(F32(k) / F32(places.size)),
    }

    found.push(ditch)

    // A neighbor's sluice opens at the middle of the cell, which may be off the ditch's line.
    if outfalls.has(course.cell) {
      found.push(Ditch { ..ditch, from: center_of(course.cell), to: places[k] })
    }
  }

  found
}

// Places all along the ditches that drain at least this many fields.
pub fn places_along(polder: Polder, least_flow: Size) -> List<Vec2> {
  is_creek = polder.plan.ditches().creeks.layer()
  places = course_places(polder, cell => is_creek[cell])
  var found = List<Vec2>()
  for k, course in polder.drains.courses {
    if polder.drains.flows[k] >= least_flow {
      found.extend([places[k], places[k].mix(places[course.into], 0.5)])
    }
  }

  found
}

// A dug ditch keeps to the surveyor's lines. An old creek winds, and is pulled toward the course
// below it to round off the grid's corners.
fn course_places(polder: Polder, is_creek: fn(Cell) -> Bool) -> List<Vec2> {
  var places: List<Vec2> = [center_of(polder.outlet.cell)]
  for course in polder.drains.courses[1..] {
    place = if is_creek(course.cell) {
      center_of(course.cell).mix(places[course.into], 0.55)
    } else {
      polder.deed.survey.ruled_place(course.cell)
    }

    places.push(place)
  }

  places
}

pub fn draw(
  edit pass: RenderPass,
  pen: Pen,
  ditches: gpu.Buffer<Ditch>,
  farmlands: gpu.Buffer<Farmland>,
) {
  for (color, inset) in [(bank_ink, F32(0)), (water, F32(0.17))] {
    pass.draw_quads(
      ditches,
      :alpha,
      ditch => ditch.quad(farmlands.items()[ditch.polder].age),
      (pixel, ditch) => ditch.paint(pen, pixel.position_2d(), color, inset),
    )
  }
}

fn Ditch.quad(self, age: F32) -> Quad {
  Quad.square(@from.mix(@to, 0.5), if age < @dug_at { 0 } else { (@to - @from).length() / 2 + 0.7 })
}

fn Ditch.paint(self, pen: Pen, place: Vec2, color: Rgb, inset: F32) -> Rgba {
  color.with_alpha(pen.line(distance_to_segment(place, @from, @to), max(@width - inset, 0)))
}
