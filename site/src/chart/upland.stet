// The old land and the dunes, whose steep edge is shaded with hachures.
import shading { Rgb, Vec2, noise, smoothstep, srgb, vec2 }
import ./pen { Pen, ink }

const heath = srgb(0xe9d6a9)
const woodland = srgb(0xd3d3a0)
const bluff = srgb(0xcfa66e)

// `inland` is the distance from the shore, which is negative out at sea.
pub fn over(below: Rgb, pen: Pen, place: Vec2, inland: F32) -> Rgb {
  if inland < -0.5 { return below }

  steepness = smoothstep(1.4 + noise(place * 1.3) * 1.2, 0, inland)
  wash = heath.mix(woodland, smoothstep(0.45, 0.7, woodedness(place)) * smoothstep(2, 5, inland))
  hachures = pen.hatch(place.dot(vec2(0.96, 0.28)), 0.4, 0.15 * steepness)
  color = wash
    .mix(bluff, smoothstep(2.6, 0, inland) * 0.8)
    .mix(ink, max(hachures * 0.8, pen.stipple(place, 0.05) * 0.5))
  below.mix(color, pen.fill(-inland)).mix(ink, pen.line(inland, 0.17))
}

// Trees grow where this is high. It runs from 0 to 1.
pub fn woodedness(place: Vec2) -> F32 { noise(place * vec2(0.09, 0.16) + 40) }
