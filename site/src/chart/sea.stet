// The water, the flats that it uncovers, and the marsh.
import shading { Rgb, Rgba, Vec2, abs, fract, noise, saturate, sin, smoothstep, sqrt, srgb, vec2 }
import ../rules/weather { Weather }
import ./ground { Soil }
import ./ornaments { rhumb_lines }
import ./pen { Pen, distance_to_segment, ink, scatter }

const dry_sand = srgb(0xf1e4c0)
const wet_mud = srgb(0xd6c39f)
const young_marsh = srgb(0xcdd29a)
const ripe_marsh = srgb(0xb2c297)
const sea_lavender = srgb(0xbdb0bd)
const marsh_ink = srgb(0x3f5a36)
const shallows = srgb(0xc6e0da)
const deeps = srgb(0x8ab5b6)
const storm_cloud = srgb(0x26364a)
const sea_ink = srgb(0x2f5a66)

// How fast the bed and the sills rise, in centimeters a cell. Dividing a height by its slope gives
// the distance to a contour, so that all contours can be drawn equally thick.
pub data Slopes { bed: F32, sill: F32 }

// `level` and `warning` are heights in centimeters, and `gale` runs from 0 to 1.
pub data Water { level: F32, warning: F32, gale: F32, seconds: F32 }

// The chart warns of a storm from the start of the year before it, until it has come.
pub fn Water.new(now: Weather, seconds: F32) -> Water {
  is_near = now.year() + 1 == now.storm.year
    or (now.year() == now.storm.year and now.time_of_year() < weather.high_water_time)
  warning = if is_near { F32(now.storm.height) } else { 0 }
  Water { level: F32(now.tide()), warning, gale: now.gale(), seconds }
}

pub fn flats(pen: Pen, place: Vec2, soil: Soil) -> Rgb {
  sand = wet_mud.mix(dry_sand, smoothstep(-110, 30, soil.bed))
  bare = sand.mix(ink, pen.stipple(place, 0.12 + smoothstep(-20, -100, soil.bed) * 0.6) * 0.5)
  if soil.growth < 0.01 { return bare }

  // Young marsh grows in clumps, which join up as it ripens.
  cover = soil.growth - noise(place * 1.7) * 0.36
  green = young_marsh.mix(ripe_marsh, smoothstep(0.2, 0.9, soil.growth))
  flowering = smoothstep(0.55, 0.85, noise(place * vec2(0.22, 0.4))) * smoothstep(70, 100, soil.bed)
  bare
    .mix(green.mix(sea_lavender, flowering * 0.6), smoothstep(0, 0.06, cover))
    .mix(marsh_ink, tufts(pen, place, soil.growth) * 0.85)
}

// The old sign for marsh: three blades of grass on a short level line.
fn tufts(pen: Pen, place: Vec2, growth: F32) -> F32 {
  tuft = scatter(place, vec2(2.1, 1.35), 0.36)
  at = vec2(abs(tuft.offset.x), tuft.offset.y - 0.25)
  blades = min(
    distance_to_segment(at, vec2(0, 0), vec2(0, -0.55)),
    distance_to_segment(at, vec2(0.17, 0), vec2(0.36, -0.38)),
  )
  base = distance_to_segment(at, vec2(0, 0.04), vec2(0.58, 0.04))
  pen.line(min(blades, base), 0.075) * saturate((growth * 0.75 - tuft.luck - 0.1) * 12)
}

// Lays the tide over whatever it has reached.
pub fn Water.over(self, ground: Rgb, pen: Pen, place: Vec2, soil: Soil, slopes: Slopes) -> Rgb {
  from_edge = (@level + 0.5 - soil.sill) / slopes.sill
  if from_edge < -0.5 { return ground }

  depth = max(@level - soil.bed, 0)
  wash = shallows.mix(deeps, saturate(sqrt(depth / 900) * 1.25 - 0.2))
  rhumbs = rhumb_lines(pen, place) * smoothstep(-60, -200, soil.bed) * 0.6
  lines = max(max(@ripples(pen, depth, slopes.bed), @waves(pen, place, depth)), rhumbs)

  // High ground shows through even under a storm tide, so the player can see what has been drowned.
  water =
    ground.mix(wash, 0.72 + 0.28 * smoothstep(0, 90, min(depth, 75 - soil.bed))).mix(sea_ink, lines)
  ground.mix(water, pen.fill(-from_edge)).mix(sea_ink, pen.line(from_edge, 0.11) * 0.8)
}

// Lines that follow the water's edge, closer together as they near it, and creep toward the shore.
fn Water.ripples(self, pen: Pen, depth: F32, slope: F32) -> F32 {
  root = sqrt(depth + 1)
  spacing = root * 4 / slope
  distance = (fract(root / 2 + @seconds * 0.12) - 0.5) * spacing
  pen.line(distance, 0.07) * smoothstep(130, 0, depth) * smoothstep(0.2, 0.6, spacing) * 0.55
}

// Rows of engraved waves. They keep to deep water, until a gale drives them over everything.
fn Water.waves(self, pen: Pen, place: Vec2, depth: F32) -> F32 {
  swell = noise(place * vec2(0.11, 0.3) - vec2(0.03, 0.14) * @seconds)
  wobble = abs(sin(place.x * 1.5 + swell * 5 + @seconds * 0.5)) * (0.2 + @gale * 0.3)
  strength = max(smoothstep(120, 500, depth) * 0.45, @gale * 0.7)
  pen.hatch(place.y - wobble, 0.85, 0.075) * smoothstep(0.45 - @gale * 0.3, 0.75, swell) * strength
}

// The cloud shadows and slanting rain of a gale, as a premultiplied color to lay over the chart.
pub fn Water.squall(self, pen: Pen, place: Vec2) -> Rgba {
  if @gale == 0 { return shading.transparent }

  cloud = noise(place * 0.035 - vec2(0.25, 0.35) * @seconds)
  downwind = place.rotate(vec2(0.87, 0.5)) - vec2(0, @seconds * 24)
  drop = scatter(downwind, vec2(1.3, 7), 0.5).offset
  rain = pen.line(distance_to_segment(drop, vec2(0, -1.5), vec2(0, 1.5)), 0.08)
  storm_cloud.opaque() * (@gale * (0.12 + cloud * 0.36 + rain * smoothstep(0.3, 0.7, cloud) * 0.45))
}
