// What every shader draws with: one ink, one paper, and a few kinds of line. Lengths are in cells.
import shading { Rgb, Rgba, Vec2, abs, floor, fract, noise, random, saturate, srgb, vec2 }

pub const ink = srgb(0x3b2c20)
pub const paper = srgb(0xf3e8cd)

// `pixel` is the width of one pixel, over which edges are smoothed.
pub data Pen { pixel: F32 }

// How much of a pixel is inside a shape whose edge is this far away. Inside is negative.
pub fn Pen.fill(self, distance: F32) -> F32 { saturate(0.5 - distance / @pixel) }

// How much of a pixel a line covers. One that's thinner than a pixel is drawn fainter.
pub fn Pen.line(self, distance: F32, width: F32) -> F32 {
  @fill(abs(distance) - max(width, @pixel) / 2) * min(width / @pixel, 1)
}

// Colors a shape and outlines it in ink, over a premultiplied color.
pub fn Pen.shape(self, below: Rgba, distance: F32, color: Rgb, outline: F32 = 0.09) -> Rgba {
  below.mix(color.opaque(), @fill(distance)).mix(ink.opaque(), @line(distance, outline))
}

// Parallel lines, `spacing` apart. `across` is measured at right angles to them.
pub fn Pen.hatch(self, across: F32, spacing: F32, width: F32) -> F32 {
  @line((fract(across / spacing + 0.5) - 0.5) * spacing, width)
}

// Scattered dots, as an engraver shows sand. `density` runs from 0 to 1.
pub fn Pen.stipple(self, place: Vec2, density: F32) -> F32 {
  dot = scatter(place, vec2(0.5, 0.5), 0.6)
  if dot.luck < density { @fill(dot.offset.length() - 0.06) } else { 0 }
}

// The way from the nearest of many scattered points, and a random number that belongs to that
// point.
pub data Scattered { offset: Vec2, luck: F32 }

// The points lie in staggered rows, and each strays by up to half of `jitter` times the spacing.
pub fn scatter(place: Vec2, spacing: Vec2, jitter: F32) -> Scattered {
  staggered = place / spacing + vec2(floor(place.y / spacing.y) * 0.5, 0)
  luck = luck_at(staggered)
  stray = (vec2(fract(luck * 37), fract(luck * 91)) - 0.5) * jitter
  Scattered { offset: (staggered.map(fract) - 0.5 - stray) * spacing, luck }
}

// A random number from 0 to 1, which is the same all over each unit square.
pub fn luck_at(place: Vec2) -> F32 {
  random((floor(place.x) + floor(place.y) * 1009 + 500_000).to_int_clamped(0, 16_000_000))
}

pub fn distance_to_segment(place: Vec2, from: Vec2, to: Vec2) -> F32 {
  along = saturate((place - from).dot(to - from) / max((to - from).length_squared(), 0.0001))
  (place - from.mix(to, along)).length()
}

// Watercolor dries unevenly, and the paper's grain shows through it.
pub fn on_paper(color: Rgb, place: Vec2) -> Rgb {
  blotches = noise(place * 0.09) * 0.6 + noise(place.rotate(vec2(0.4, 0.3))) * 0.4
  grain = noise(place.rotate(vec2(4, 3)))
  color * Rgb { r: 1, g: 0.96, b: 0.88 }.mix(shading.white, blotches)
    * (0.93 + blotches * 0.08 + grain * 0.07)
}
