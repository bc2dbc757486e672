// The strip fields, which are colored in one by one from the outlet when a polder is new.
import shading { Rgb, Vec2, floor, fract, noise, saturate, smoothstep, srgb, vec2 }
import ../rules/grid { center_of }
import ../rules/polder { Polder }
import ../rules/survey { Survey, plot_size }
import ../rules/weather { Weather }
import ./ground { Patch }
import ./pen { Pen, ink, luck_at }

pub const pasture = srgb(0xb4c98c)
const meadow = srgb(0x98b27c)
const wheat = srgb(0xecd89c)
const rapeseed = srgb(0xe9d078)
const flax = srgb(0xc6d2c0)
const madder = srgb(0xe0b49a)
const fallow = srgb(0xd2b991)
const raw_clay = srgb(0xdccfae)
const floodwater = srgb(0xadd0cf)
const salt = srgb(0xe6e0d6)

// A colorist gave each district a tint of its own, to tell it from its neighbors.
const tints = [
  srgb(0xa4bf86),
  srgb(0xe9d486), srgb(0xe8b9a4), srgb(0xd6dba0), srgb(0xe3bf86), srgb(0xa9c7a8),
]

// How a polder looks just now. `age` is the seconds since it appeared.
pub data Farmland { survey: Survey, outlet: Vec2, tint: Rgb, age: F32, years: F32 }

pub fn Farmland.new(polder: Polder, age: F32, now: Weather) -> Farmland {
  Farmland {
    survey: polder.deed.survey,
    outlet: center_of(polder.outlet.cell),
    tint: tints[polder.deed.number % tints.size],
    age,
    years: F32(now.tick) / weather.ticks_per_year,
  }
}

// How old a polder is when its fields have got as far as this place.
pub fn sowing_age(outlet: Vec2, place: Vec2) -> F32 {
  1.6 + (place - outlet).length().sqrt() * 0.55
}

pub fn Farmland.color(self, pen: Pen, place: Vec2, patch: Patch, wild: Rgb) -> Rgb {
  in_plots = @survey.in_plots(place)
  plot = in_plots.map(floor)
  luck = luck_at(plot + @survey.origin.map(floor))
  sown = saturate((@age - sowing_age(@outlet, @survey.place_of(plot + 0.5)) - luck * 0.5) * 2.5)

  // Crops are thin where there was no marsh, so old creeks and bare mud show through them.
  vigor = (0.5 + 0.5 * patch.soil.growth) * sown

  // Where the sea has been, the puddles dry up first, and then the salt fades.
  (since_flood, soaked) = (@years - patch.flood.year, smoothstep(0.45, 0.65, patch.flood.share))
  puddles = smoothstep(1.4, 0.8, since_flood) * soaked
  crust = smoothstep(2, 1.7, since_flood) * soaked * (0.75 + 0.25 * noise(place * 0.9))
  standing = saturate((puddles - noise(in_plots * vec2(0.9, 1.6)) * 0.9) * 14)
  wash = raw_clay
    .mix(@crop(luck).mix(@tint, 0.33), vigor)
    .mix(salt, crust)
    .mix(floodwater, standing * 0.9)

  within = in_plots.map(fract) * plot_size
  from_border = within.min(plot_size - within)
  border = pen.line(min(from_border.x, from_border.y), 0.085) * 0.85
  furrows = if fract(luck * 13) < 0.5 {
    pen.hatch(within.x, plot_size.x / 4, 0.04) * 0.5
  } else {
    0
  }

  wild.mix(wash.mix(ink, max(border, furrows) * sown), saturate(@age * 1.5))
}

// Each field changes its crop every four years, and in a year of its own.
fn Farmland.crop(self, luck: F32) -> Rgb {
  turn = @years / 4 + fract(luck * 7)
  (last, next) = (fract(luck + floor(turn) * 0.382), fract(luck + floor(turn + 1) * 0.382))
  crop_color(last).mix(crop_color(next), smoothstep(0.95, 1, fract(turn)))
}

fn crop_color(choice: F32) -> Rgb {
  if choice < 0.42 { return pasture.mix(meadow, choice / 0.42) }
  if choice < 0.62 { return wheat }
  if choice < 0.74 { return rapeseed }
  if choice < 0.85 { return fallow }
  if choice < 0.95 { madder } else { flax }
}
