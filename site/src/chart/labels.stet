// Where polders' names and years are written. The lettering is set from this, and the scenery keeps
// clear of it.
import shading { Vec2, abs, vec2 }
import unicode
import ../rules/deed { Deed }
import ../rules/grid { cell_under, center_of }
import ../rules/polder { Polder }
import ../rules/register { Register }
import ./ditches

// A polder that's smaller than this has no room for its name.
const least_lettered_acres = 90

// In ems. The font is whichever the browser has, so these allow for a wide one.
const letter_width: F32 = 0.55
const ascent: F32 = 0.8
const descent: F32 = 0.25

// In cells. It covers the pale halo round each letter, and the lean of the italics.
const margin: F32 = 0.45

// One line of lettering. `place` is the middle of its baseline, and `size` is an em. That and
// `width` are in cells.
pub data Label { text: Text, place: Vec2, along: Vec2, size: F32, width: F32 }

fn Label.new(take text: Text, place: Vec2, along: Vec2, size: F32) -> Label {
  width = ems_for(text) * size
  Label { text, place, along, size, width }
}

// The average does for a usual name, but one that's typed may be all capitals or wide letters.
fn ems_for(text: Str) -> F32 {
  var by_letter: F32 = 0
  for letter in unicode.graphemes(text) { by_letter += ems_for_letter(letter) }
  max(F32(unicode.grapheme_count(text)) * letter_width, by_letter)
}

fn ems_for_letter(letter: Str) -> F32 {
  if unicode.display_width(letter) > 1 { return 1.4 }
  match unicode.nfd(letter)[0] {
    ' ' | '\'' | '.' | ',' | '-' | 'f' | 'i' | 'j' | 'l' | 'r' | 't' => 0.35
    'm' | 'w' => 0.8
    'M' | 'W' => 1
    'a'..='z' | '0'..='9' => letter_width
    'A'..='Z' => 0.75
    else => if unicode.upper(letter) == letter { 1.05 } else { 0.8 }
  }
}

// Half the width of a sluice's sign, in cells.
pub const sluice_size: F32 = 0.95

// A main drain carries the water of at least the first of these many fields. Lettering that has no
// room to keep off them all still tries to keep off the widest.
const main_flows: List<Size> = [5, 16]
const drain_radius: F32 = 0.1

// How far below its heart a year may be set, in cells: as usual, close up, or across a drain.
const year_drops: List<F32> = [1.9, 1, 2.7]

// A polder's name and year. A standing one's move off its main drains where there's room.
pub fn of_polder(polder: Polder, sluices: [Vec2], is_drowned: Bool) -> List<Label> {
  usual = usual_setting(polder, sluices, is_drowned: is_drowned)
  if is_drowned { return usual }
  for flow in main_flows {
    drains = ditches.places_along(polder, flow)
    if usual.all(line => line.avoids(drains, drain_radius)) { break }
    if clear_of(drains, polder, sluices) is some(moved) { return moved }
  }

  usual
}

// The roomiest setting that's wholly in the polder, and clear of these drains and the sluices.
fn clear_of(drains: [Vec2], polder: Polder, sluices: [Vec2]) -> List<Label>? {
  [name, year] = set_round(Vec2.zero(), polder.deed, false) else return none
  (is_inside, name_edge, year_edge) = (polder.plan.acres.layer(), name.edge(), year.edge())
  for heart in polder.name_places {
    place = heart + name.place
    if not name_edge.all(offset => is_inside[cell_under(place + offset)]) { continue }
    moved = Label { ..name, place }
    if not moved.is_clear(drains, sluices) { continue }
    for drop in year_drops {
      below = Label { ..year, place: heart + vec2(0, drop).rotate(year.along) }
      fits = year_edge.all(offset => is_inside[cell_under(below.place + offset)])
      if fits and below.is_clear(drains, sluices) { return [moved, below] }
    }
  }

  none
}

// Spots along its top and its baseline, measured from its place. The ends come first, since they're
// the likeliest to stick out.
fn Label.edge(self) -> List<Vec2> {
  [F32(-0.5), 0.5, 0, -0.25, 0.25].flat_map(share => {
    [F32(0), -ascent].map(height => vec2(share * @width, height * @size).rotate(@along))
  })
}

fn Label.is_clear(self, drains: [Vec2], sluices: [Vec2]) -> Bool {
  @avoids(drains, drain_radius) and @avoids(sluices, sluice_size)
}

fn Label.avoids(self, places: [Vec2], radius: F32) -> Bool {
  not places.any(place => @is_near(place, radius))
}

// The name and year take the roomiest place that's clear of all the sluices, or else the roomiest.
pub fn usual_setting(polder: Polder, sluices: [Vec2], is_drowned: Bool = false) -> List<Label> {
  if polder.cells.size < least_lettered_acres { return [] }
  for heart in polder.name_places {
    lines = set_round(heart, polder.deed, is_drowned)
    if lines.all(line => line.avoids(sluices, sluice_size)) { return lines }
  }

  set_round(polder.name_places[0], polder.deed, is_drowned)
}

fn set_round(heart: Vec2, deed: Deed, is_drowned: Bool) -> List<Label> {
  along = deed.survey.along
  year: Text = if is_drowned { "drowned" } else { "{deed.year}" }
  [
    Label(deed.name(), heart + vec2(0, -0.9).rotate(along), along, size: 1.75),
    Label(year, heart + vec2(0, year_drops[0]).rotate(along), along, size: 1.35),
  ]
}

pub fn sluices_in(register: Register) -> List<Vec2> {
  register.polders.map(polder => center_of(polder.outlet.sluice))
}

pub fn all(register: Register) -> List<Label> {
  sluices = sluices_in(register)
  register.polders.flat_map(polder => of_polder(polder, sluices, is_drowned: false))
    + register.drowned.flat_map(polder => of_polder(polder, sluices, is_drowned: true))
}

// Whether the lettering comes within `radius` of a place.
pub fn Label.is_near(self, place: Vec2, radius: F32) -> Bool {
  offset = (place - @place).rotate(vec2(@along.x, -@along.y))
  beside = abs(offset.x) - @width / 2
  beyond = max(-offset.y - ascent * @size, offset.y - descent * @size)
  vec2(max(beside, 0), max(beyond, 0)).length() < radius + margin
}
