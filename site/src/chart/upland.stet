// The old land and the dunes, whose steep edge is shaded with hachures.
import math { pi }
import shading { Rgb, Vec2, direction, noise, round, smoothstep, srgb, vec2 }
import ./pen { Pen, ink }

const heath = srgb(0xe9d6a9)
const woodland = srgb(0xd3d3a0)
const bluff = srgb(0xcfa66e)

// `inland` is about the distance from the shore, and is negative at sea. `uphill` is its gradient.
pub fn over(below: Rgb, pen: Pen, place: Vec2, inland: F32, uphill: Vec2) -> Rgb {
  if inland < -0.5 { return below }

  wash = heath.mix(woodland, smoothstep(0.45, 0.7, woodedness(place)) * smoothstep(2, 5, inland))
  shading = max(hachures(pen, place, inland, uphill) * 0.85, pen.stipple(place, 0.08) * 0.5)
  color = wash.mix(bluff, smoothstep(2.2, 0, inland) * 0.75).mix(ink, shading)
  from_shore = inland / max(uphill.length(), 0.05)
  below.mix(color, pen.fill(-from_shore)).mix(ink, pen.line(from_shore, 0.16))
}

// The strokes run downhill, in whichever of a few directions is nearest, as a hand would lay them.
fn hachures(pen: Pen, place: Vec2, inland: F32, uphill: Vec2) -> F32 {
  turn: F32 = pi / 5
  across = direction(round(uphill.y.atan2(uphill.x + 0.0001) / turn - 0.5) * turn + turn / 2)
    .perpendicular()
  steepness = smoothstep(1 + noise(place * 1.3) * 1.2, 0, inland)
  pen.hatch(place.dot(across), 0.42, 0.16 * steepness)
}

// Trees grow where this is high. It runs from 0 to 1.
pub fn woodedness(place: Vec2) -> F32 { noise(place * vec2(0.09, 0.16) + 40) }
