// The dikes. They're drawn from the very cells that hold back the water, so a gap in one is a gap
// in the other.
import gpu
import graphics { RenderPass }
import shading { Quad, Rgb, Rgba, Vec2, abs, sin, srgb, vec2 }
import ../rules/grid { Cell, cell_count, cells_near, center_of, share_a_side }
import ../rules/land { Grade, Land }
import ../rules/world { World }
import ./pen { Pen, distance_to_segment, ink, paper }
import ./sea { Water }

// A short length of dike. `radius` is half its width. `sea_crest` is the tide that would top it,
// and is out of reach for a dike that's stranded inland.
pub data Bank { from: Vec2, to: Vec2, radius: F32, color: Rgb, sea_crest: F32 = 9999 }

const alarm = srgb(0xc8281a)
const old_turf = srgb(0xc9c79a)

table color_of(grade: Grade) -> Rgb {
  :summer   => srgb(0xd9b44a)
  :winter   => srgb(0xc06a48)
  :sea_wall => srgb(0x6c6480)
}

table radius_of(grade: Grade) -> F32 {
  :summer   => 0.52
  :winter   => 0.62
  :sea_wall => 0.76
}

pub fn banks(world: World) -> List<Bank> {
  var found = List<Bank>()
  for cell in 0..cell_count {
    grade = world.land.grade(cell) else continue
    post = post_at(world, cell, grade)
    found.push(post)
    for other in joined_to(world.land, cell) {
      // Each cell draws its own half of a joint, since the other may be of another grade.
      share: F32 = if world.land.is_upland[other] { 0.6 } else { 0.5 }
      found.push(Bank { ..post, to: post.from.mix(world.posts[other], share) })
    }
  }

  found
}

// A dike that no longer faces the sea grasses over.
fn post_at(world: World, cell: Cell, grade: Grade) -> Bank {
  place = world.posts[cell]
  post = Bank { from: place, to: place, radius: radius_of(grade), color: color_of(grade) }
  if world.land.is_sea_dike(cell) { return Bank { ..post, sea_crest: F32(grade.crest) } }
  Bank { ..post, radius: post.radius * 0.88, color: post.color.mix(old_turf, 0.3) }
}

// The dikes that touch a cell, and one cell of upland if any does. A corner is left out if a side
// already leads round to it.
fn joined_to(land: Land, cell: Cell) -> List<Cell> {
  around = grid.around(cell).filter(other => other != cell)
  sides = around.filter(other => share_a_side(cell, other) and land.has_dike(other))
  touching = around.filter(other => not sides.any(side => share_a_side(side, other)))
  var joined = touching.filter(other => land.has_dike(other))
  shores = touching.filter(other => land.is_upland[other])
  if shores.max_by(other => share_a_side(cell, other)) is some(shore) { joined.push(shore) }
  joined
}

type Coat = outline | slopes | detail

// The banks overlap, so all their outlines go down first, then all their slopes, and then the
// detail.
pub fn draw(edit pass: RenderPass, pen: Pen, all: gpu.Buffer<Bank>, water: Water) {
  for coat in Coat.all {
    pass.draw_quads(
      all,
      :alpha,
      bank => bank.quad(),
      (pixel, bank) => match coat {
        :outline => bank.outline(pen, pixel.position_2d(), water)
        :slopes => bank.color.with_alpha(pen.fill(bank.outside(pixel.position_2d())))
        :detail => bank.detail(pen, pixel.position_2d())
      },
    )
  }
}

// A sea dike that's too low for the coming storm has a red edge, which throbs.
fn Bank.outline(self, pen: Pen, place: Vec2, water: Water) -> Rgba {
  if @sea_crest > water.warning { return ink.with_alpha(pen.fill(@outside(place) - 0.1)) }
  alarm.with_alpha(pen.fill(@outside(place) - 0.26 - sin(water.seconds * 4) * 0.12))
}

fn Bank.quad(self) -> Quad {
  Quad.square(@from.mix(@to, 0.5), (@to - @from).length() / 2 + @radius + 0.55)
}

fn Bank.outside(self, place: Vec2) -> F32 { distance_to_segment(place, @from, @to) - @radius }

// A pale path along the crest, and one hachure down each slope, which is heavier on the shaded
// side.
fn Bank.detail(self, pen: Pen, place: Vec2) -> Rgba {
  (offset, along) = (place - @from.mix(@to, 0.5), (@to - @from).normalize_or_zero())
  weight: F32 = if offset.dot(vec2(0.6, 0.8)) > 0 { 0.2 } else { 0.1 }
  taper = max(1 - offset.length() / @radius * 0.6, 0)
  hachure =
    pen.line(abs(offset.dot(along)), weight * taper) * pen.fill(@outside(place)) * along.length()
  crest = pen.line(distance_to_segment(place, @from, @to), @radius * 0.42)
  ink.mix(paper, crest).with_alpha(max(crest, hachure * 0.8))
}
