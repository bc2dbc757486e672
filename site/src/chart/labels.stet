// Where polders' names and years are written. The lettering is set from this, and the scenery keeps
// clear of it.
import shading { Vec2, abs, vec2 }
import ../rules/polder { Polder }
import ../rules/register { Register }

// A polder that's smaller than this has no room for its name.
const least_lettered_acres = 90

// In ems. The font is whichever the browser has, so these allow for a wide one.
const letter_width: F32 = 0.55
const ascent: F32 = 0.8
const descent: F32 = 0.25

// In cells. It covers the pale halo round each letter, and the lean of the italics.
const margin: F32 = 0.45

// One line of lettering. `place` is the middle of its baseline, and `size` is an em, in cells.
pub data Label { text: Text, place: Vec2, along: Vec2, size: F32 }

pub fn of_polder(polder: Polder, is_drowned: Bool = false) -> List<Label> {
  if polder.cells.size < least_lettered_acres { return [] }
  (heart, along) = (polder.heart, polder.deed.survey.along)
  year: Text = if is_drowned { "drowned" } else { "{polder.deed.year}" }
  [
    Label {
      text: polder.deed.name(),
      place: heart + vec2(0, -0.9).rotate(along),
      along,
      size: 1.75,
    },
    Label { text: year, place: heart + vec2(0, 1.9).rotate(along), along, size: 1.35 },
  ]
}

pub fn all(register: Register) -> List<Label> {
  register.polders.flat_map(polder => of_polder(polder))
    + register.drowned.flat_map(polder => of_polder(polder, is_drowned: true))
}

// Whether the lettering comes within `radius` of a place.
pub fn Label.is_near(self, place: Vec2, radius: F32) -> Bool {
  offset = (place - @place).rotate(vec2(@along.x, -@along.y))
  beside = abs(offset.x) - F32(@text.size) * letter_width * @size / 2
  beyond = max(-offset.y - ascent * @size, offset.y - descent * @size)
  vec2(max(beside, 0), max(beyond, 0)).length() < radius + margin
}
