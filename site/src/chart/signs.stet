// The little pictures on the chart. Each is drawn side on, in a square from -1 to 1 with y down.
import gpu
import graphics { RenderPass }
import shading { Quad, Rgb, Rgba, Vec2, abs, direction, fract, sign, sin, srgb, transparent, vec2 }
import ./pen { Pen, distance_to_segment, ink }

const whitewash = srgb(0xfaf3e0)
const tiles = srgb(0xbf5238)
const timber = srgb(0x96683e)
const leaves = srgb(0x6f955a)
const pale_leaves = srgb(0xa9b86c)

pub type Kind =
  | tree
  | house
  | church
  | mill
  | sluice
  | beacon
  | sheep
  | digger
  | ship
  | gull
  | serpent

// `size` is half the square's width, and is negative for a mirror image. `phase` moves whatever
// moves.
pub data Sign { kind: Kind, place: Vec2, size: F32, phase: F32 = 0 }

pub fn draw(edit pass: RenderPass, pen: Pen, signs: gpu.Buffer<Sign>) {
  pass.draw_quads(
    signs,
    :premultiplied,
    one => one.quad(),
    (pixel, one) => one.color(pen, pixel.uv),
  )
}

fn Sign.quad(self) -> Quad {
  Quad { center: @place, across: vec2(@size, 0), down: vec2(0, abs(@size)) }
}

fn Sign.color(self, pen: Pen, uv: Vec2) -> Rgba {
  scale = max(abs(@size), 0.01)
  var nib = Nib { at: uv * 2 - 1, pen: Pen { pixel: pen.pixel / scale }, width: 0.11 / scale }
  match @kind {
    :tree => nib.tree(@phase)
    :house => nib.house(vec2(0, 0.1), 0.62)
    :church => nib.church()
    :mill => nib.mill(@phase)
    :sluice => nib.sluice()
    :beacon => nib.beacon(@phase)
    :sheep => nib.sheep(@phase)
    :digger => nib.digger(@phase)
    :ship => nib.ship(@phase)
    :gull => nib.gull(@phase)
    :serpent => nib.serpent(@phase)
  }

  nib.color
}

// Builds up one pixel of a sign, from back to front.
data Nib { at: Vec2, pen: Pen, width: F32, color: Rgba = transparent }

fn Nib.shape(edit self, distance: F32, color: Rgb) {
  @color = @pen.shape(@color, distance, color, outline: @width)
}

fn Nib.stroke(edit self, from: Vec2, to: Vec2) { @shape(distance_to_segment(@at, from, to), ink) }

fn Nib.disc(edit self, center: Vec2, radius: F32, color: Rgb) {
  @shape((@at - center).length() - radius, color)
}

// A box whose sides lean in by `taper`, which makes a roof, a tower or a hull.
fn Nib.block(edit self, center: Vec2, half: Vec2, taper: F32, color: Rgb) {
  offset = @at - center
  sides = (abs(offset.x) - half.x - offset.y * taper) / vec2(1, taper).length()
  @shape(max(sides, abs(offset.y) - half.y), color)
}

fn Nib.tree(edit self, luck: F32) {
  @stroke(vec2(0, 0.2), vec2(0, 0.85))
  @stroke(vec2(-0.1, 0.85), vec2(0.6, 0.85))
  lumps = sin(@at.x * 9 + luck * 40) * sin(@at.y * 8) * 0.06
  foliage = leaves.mix(pale_leaves, fract(luck * 17)) * (1 - @at.x * 0.5)
  @shape((@at + vec2(0, 0.2)).length() - 0.6 + lumps, foliage)
}

fn Nib.house(edit self, center: Vec2, half_width: F32) {
  @block(center + vec2(0, 0.35) * half_width, vec2(1, 0.4) * half_width, 0, whitewash)
  @block(center - vec2(0, 0.45) * half_width, vec2(0.92, 0.45) * half_width, 0.7, tiles)
}

fn Nib.church(edit self) {
  @house(vec2(0.22, 0.45), 0.4)
  @block(vec2(-0.3, 0.3), vec2(0.16, 0.45), 0, whitewash)
  @block(vec2(-0.3, -0.47), vec2(0.1, 0.32), 0.32, tiles)
  @stroke(vec2(-0.3, -0.97), vec2(-0.3, -0.75))
  @stroke(vec2(-0.38, -0.89), vec2(-0.22, -0.89))
  @stroke(vec2(-0.3, 0.02), vec2(-0.3, 0.16))
}

fn Nib.mill(edit self, turn: F32) {
  @block(vec2(0, 0.32), vec2(0.2, 0.5), 0.2, timber)

  // Folding the plane in four lets one sail stand for them all.
  turned = (@at + vec2(0, 0.18)).rotate(direction(turn))
  level = if abs(turned.x) > abs(turned.y) { turned } else { turned.perpendicular() }
  @at = level * sign(level.x)
  @block(vec2(0.47, 0.08), vec2(0.27, 0.08), 0, whitewash)
  @stroke(vec2(0, 0), vec2(0.76, 0))
}

fn Nib.sluice(edit self) {
  @block(vec2(0, 0), vec2(0.72, 0.6), 0, whitewash)
  @shape(max(distance_to_segment(@at, vec2(0, 0.1), vec2(0, 1)) - 0.3, @at.y - 0.6), ink)
}

fn Nib.beacon(edit self, flicker: F32) {
  @disc(vec2(sin(flicker * 5) * 0.03, -0.58), 0.17 + sin(flicker * 7) * 0.02, srgb(0xf2b135))
  @block(vec2(0, 0.2), vec2(0.22, 0.6), 0.12, tiles)
  @block(vec2(0, 0.15), vec2(0.21, 0.14), 0.12, whitewash)
  @block(vec2(0, -0.4), vec2(0.25, 0.04), 0, ink)
}

fn Nib.sheep(edit self, grazing: F32) {
  @stroke(vec2(-0.35, 0), vec2(-0.35, 0.7))
  @stroke(vec2(0.25, 0), vec2(0.25, 0.7))
  @shape(distance_to_segment(@at, vec2(-0.3, 0), vec2(0.2, 0)) - 0.44, whitewash)
  @disc(vec2(0.68, sin(grazing) * 0.25), 0.14, ink)
}

fn Nib.digger(edit self, swing: F32) {
  @stroke(vec2(0, 0.2), vec2(-0.25, 0.9))
  @stroke(vec2(0, 0.2), vec2(0.25, 0.9))
  @block(vec2(0, -0.05), vec2(0.2, 0.35), 0.15, srgb(0x48709a))
  @disc(vec2(0.05, -0.6), 0.2, whitewash)
  @stroke(vec2(0, -0.1), direction(sin(swing) * 0.8) * 0.9)
}

fn Nib.ship(edit self, roll: F32) {
  @stroke(vec2(-0.9, 0.74), vec2(0.7, 0.74))
  @at = @at.rotate(direction(sin(roll) * 0.06))
  @stroke(vec2(0.5, 0.42), vec2(0.92, 0.2))
  @stroke(vec2(0.2, -0.7), vec2(0.92, 0.2))
  @mast(-0.32, 0.72, roll)
  @mast(0.2, 1, roll)

  // Bending the plane lifts the bow and the stern.
  @at.y += @at.x * @at.x * 0.35
  @block(vec2(0, 0.62), vec2(0.58, 0.12), -0.8, timber)
}

fn Nib.mast(edit self, x: F32, height: F32, roll: F32) {
  top = 0.5 - height * 1.35
  @stroke(vec2(x, 0.5), vec2(x, top))
  @block(vec2(x + 0.12, top + sin(roll * 4 + @at.x * 20) * 0.015), vec2(0.12, 0.035), 0, tiles)
  for (middle, half) in [(F32(0.36), F32(0.24)), (F32(0.88), F32(0.2))] {
    y = 0.45 - middle * height
    belly = 0.07 - (@at.y - y).powi(2) * 1.3
    @block(vec2(x + belly, y), vec2(half * 0.9, half) * height, 0.15, whitewash)
  }
}

fn Nib.gull(edit self, beat: F32) {
  @at.x = abs(@at.x)
  wrist = vec2(0.4, -0.25 - sin(beat) * 0.15)
  @stroke(vec2(0, 0.1), wrist)
  @stroke(wrist, vec2(0.85, -sin(beat) * 0.45))
}

// `depth` is how far it has sunk. Nothing shows below the waterline.
fn Nib.serpent(edit self, depth: F32) {
  if @at.y > 0.3 { return }
  @at.y -= depth
  @shape(abs((@at - vec2(-0.72, 0.32)).length() - 0.14) - 0.04, leaves)
  @shape(abs((@at - vec2(-0.2, 0.3)).length() - 0.21) - 0.06, leaves)
  neck = abs(@at.x - 0.4 + sin(@at.y * 7) * 0.07) - 0.07
  @shape(max(neck, -0.3 - @at.y), leaves)
  @block(vec2(0.42, -0.46), vec2(0.04, 0.08), 0.5, tiles)
  @stroke(vec2(0.7, -0.28), vec2(0.85, -0.24))
  @shape(
    distance_to_segment(@at, vec2(0.46, -0.32), vec2(0.68, -0.29)) - 0.19 + @at.x * 0.21,
    leaves,
  )
  @disc(vec2(0.53, -0.34), 0.025, whitewash)
}
