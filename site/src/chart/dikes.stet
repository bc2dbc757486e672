// The dikes. They're drawn from the very cells that hold back the water, so a gap in one is a gap
// in the other.
import gpu
import graphics { RenderPass }
import shading { Quad, Rgb, Rgba, Vec2, abs, srgb, vec2 }
import ../rules/grid { Cell, cell_count, cells_near, center_of, share_a_side }
import ../rules/land { Grade, Land }
import ../rules/world { World }
import ./pen { Pen, distance_to_segment, ink, paper }

// A short length of dike. `radius` is half its width.
pub data Bank { from: Vec2, to: Vec2, radius: F32, color: Rgb }

pub table color_of(grade: Grade) -> Rgb {
  :summer   => srgb(0xd9b44a)
  :winter   => srgb(0xc06a48)
  :sea_wall => srgb(0x6c6480)
}

table radius_of(grade: Grade) -> F32 {
  :summer   => 0.58
  :winter   => 0.72
  :sea_wall => 0.88
}

pub fn banks(world: World) -> List<Bank> {
  var found = List<Bank>()
  for cell in 0..cell_count {
    grade = world.land.grade(cell) else continue
    post = Bank {
      from: world.posts[cell],
      to: world.posts[cell],
      radius: radius_of(grade),
      color: color_of(grade),
    }

    found.push(post)
    for other in joined_to(world.land, cell) {
      // Each cell draws its own half of a joint, since the other may be of another grade.
      share: F32 = if world.land.is_upland[other] { 1 } else { 0.5 }
      found.push(Bank { ..post, to: post.from.mix(world.posts[other], share) })
    }
  }

  found
}

// The dikes that touch a cell, and one cell of upland if any does. A corner is left out if a side
// already leads round to it.
fn joined_to(land: Land, cell: Cell) -> List<Cell> {
  around = grid.around(cell).filter(other => other != cell)
  sides = around.filter(other => share_a_side(cell, other) and land.has_dike(other))
  touching = around.filter(other => not sides.any(side => share_a_side(side, other)))
  var joined = touching.filter(other => land.has_dike(other))
  if touching.first_where(other => land.is_upland[other]) is some(shore) { joined.push(shore) }
  joined
}

// The banks overlap, so all their outlines go down first, then all their slopes, and then the
// detail.
pub fn draw(edit pass: RenderPass, pen: Pen, all: gpu.Buffer<Bank>) {
  pass.draw_quads(
    all,
    :alpha,
    bank => bank.quad(),
    (pixel, bank) => ink.with_alpha(pen.fill(bank.outside(pixel.position_2d()) - 0.11)),
  )
  pass.draw_quads(
    all,
    :alpha,
    bank => bank.quad(),
    (pixel, bank) => bank.color.with_alpha(pen.fill(bank.outside(pixel.position_2d()))),
  )
  pass.draw_quads(
    all,
    :alpha,
    bank => bank.quad(),
    (pixel, bank) => bank.detail(pen, pixel.position_2d()),
  )
}

fn Bank.quad(self) -> Quad {
  Quad.square(@from.mix(@to, 0.5), (@to - @from).length() / 2 + @radius + 0.4)
}

fn Bank.outside(self, place: Vec2) -> F32 { distance_to_segment(place, @from, @to) - @radius }

// A pale path along the crest, and one hachure down each slope, which is heavier on the shaded
// side.
fn Bank.detail(self, pen: Pen, place: Vec2) -> Rgba {
  (offset, along) = (place - @from.mix(@to, 0.5), (@to - @from).normalize_or_zero())
  weight: F32 = if offset.dot(vec2(0.6, 0.8)) > 0 { 0.2 } else { 0.1 }
  taper = max(1 - offset.length() / @radius * 0.6, 0)
  hachure =
    pen.line(abs(offset.dot(along)), weight * taper) * pen.fill(@outside(place)) * along.length()
  crest = pen.line(distance_to_segment(place, @from, @to), @radius * 0.42)
  ink.mix(paper, crest).with_alpha(max(crest, hachure * 0.8))
}
