// Where polders' names and years are written. The lettering is set from this, and the scenery keeps
// clear of it.
import shading { Vec2, abs, vec2 }
import ../rules/grid { center_of }
import ../rules/polder { Deed, Polder }
import ../rules/register { Register }

// A polder that's smaller than this has no room for its name.
const least_lettered_acres = 90

// In ems. The font is whichever the browser has, so these allow for a wide one.
const letter_width: F32 = 0.55
const ascent: F32 = 0.8
const descent: F32 = 0.25

// In cells. It covers the pale halo round each letter, and the lean of the italics.
const margin: F32 = 0.45

// One line of lettering. `place` is the middle of its baseline, and `size` is an em, in cells.
pub data Label { text: Text, place: Vec2, along: Vec2, size: F32 }

// Half the width of a sluice's sign, in cells.
pub const sluice_size: F32 = 0.95

// The name and year take the roomiest place that's clear of all the sluices, or else the roomiest.
pub fn of_polder(polder: Polder, sluices: [Vec2], is_drowned: Bool = false) -> List<Label> {
  if polder.cells.size < least_lettered_acres { return [] }
  for heart in polder.name_places {
    lines = set_round(heart, polder.deed, is_drowned)
    if lines.all(line => not sluices.any(sluice => line.is_near(sluice, sluice_size))) {
      return lines
    }
  }

  set_round(polder.name_places[0], polder.deed, is_drowned)
}

fn set_round(heart: Vec2, deed: Deed, is_drowned: Bool) -> List<Label> {
  along = deed.survey.along
  year: Text = if is_drowned { "drowned" } else { "{deed.year}" }
  [
    Label { text: deed.name(), place: heart + vec2(0, -0.9).rotate(along), along, size: 1.75 },
    Label { text: year, place: heart + vec2(0, 1.9).rotate(along), along, size: 1.35 },
  ]
}

pub fn sluices_in(register: Register) -> List<Vec2> {
  register.polders.map(polder => center_of(polder.outlet.sluice))
}

pub fn all(register: Register) -> List<Label> {
  sluices = sluices_in(register)
  register.polders.flat_map(polder => of_polder(polder, sluices))
    + register.drowned.flat_map(polder => of_polder(polder, sluices, is_drowned: true))
}

// Whether the lettering comes within `radius` of a place.
pub fn Label.is_near(self, place: Vec2, radius: F32) -> Bool {
  offset = (place - @place).rotate(vec2(@along.x, -@along.y))
  beside = abs(offset.x) - F32(@text.size) * letter_width * @size / 2
  beyond = max(-offset.y - ascent * @size, offset.y - descent * @size)
  vec2(max(beside, 0), max(beyond, 0)).length() < radius + margin
}
