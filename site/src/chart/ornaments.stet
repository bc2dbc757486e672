// A chart's furniture: the compass rose, its rhumb lines, and the graduated border.
import gpu
import graphics { RenderPass }
import math { tau }
import shading {
  Camera2d, Quad, Rgb, Rgba, Vec2, abs, direction, fract, round, srgb, step, transparent, vec2,
}
import ../rules/grid { map_size }
import ./pen { Pen, ink, paper }

pub const rose_center: Vec2 = vec2(129, 13.5)
const rose_radius: F32 = 7

const gold = srgb(0xdcb552)
const vermilion = srgb(0xb8442c)
const slate = srgb(0x35505c)

// Turns an offset back to the nearest of `count` evenly spaced rays, so that x runs along that ray.
fn along_ray(offset: Vec2, count: F32) -> Vec2 {
  turn = round(offset.y.atan2(offset.x + 0.0001) / tau * count) / count
  offset.rotate(direction(-turn * tau))
}

// How much of a pixel the 32 lines from the rose cover.
pub fn rhumb_lines(pen: Pen, place: Vec2) -> F32 {
  pen.line(along_ray(place - rose_center, 32).y, 0.06)
}

pub fn draw_rose(edit pass: RenderPass, pen: Pen) {
  pass.draw_quads(
    gpu.Buffer.of([rose_center]),
    :premultiplied,
    center => Quad.square(center, rose_radius + 0.5),
    (pixel, center) => rose(pen, pixel.position_2d() - center),
  )
}

fn rose(pen: Pen, offset: Vec2) -> Rgba {
  band = abs(offset.length() - rose_radius * 0.66) - 0.33
  ticks = pen.line(along_ray(offset, 64).y, 0.09)
  var color = pen.shape(transparent, band, paper.mix(ink, ticks))
  color = points(pen, color, along_ray(offset, 16), 0.58, slate)
  color = points(pen, color, along_ray(offset, 8), 0.78, gold)
  color = points(
    pen,
    color,
    along_ray(offset, 4),
    1,
    if -offset.y > abs(offset.x) { vermilion } else { slate },
  )
  pen.shape(color, offset.length() - 0.55, gold)
}

// One ring of the rose's points, each with a light half and a dark one.
fn points(pen: Pen, below: Rgba, on_ray: Vec2, reach: F32, dark: Rgb) -> Rgba {
  distance = abs(on_ray.y) + (on_ray.x - reach * rose_radius) * 0.16
  pen.shape(below, distance, paper.mix(dark, pen.fill(on_ray.y)))
}

// The border keeps to the window's edge where that cuts the map, and its graduations move with the
// map.
pub fn border(pen: Pen, below: Rgba, camera: Camera2d, place: Vec2) -> Rgba {
  in_window = (place - camera.top_left).min(camera.top_left + camera.size - place)
  margins = in_window.min(place).min(map_size - place)
  (margin, unit) = (min(margins.x, margins.y), min(camera.size.x, camera.size.y) / 200)
  along = if margins.x < margins.y { place.y } else { place.x }
  bars = pen.line(margin - unit * 2.5, unit) * step(0.5, fract(along / 12))
  rules = max(
    pen.line(abs(margin - unit * 2.5) - unit / 2, unit / 4),
    pen.line(margin - unit * 1.2, unit / 3),
  )
  below.mix(paper.opaque(), pen.fill(margin - unit * 3)).mix(ink.opaque(), max(bars, rules))
}
