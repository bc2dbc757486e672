// Helpers for tests that look at the page.
import shading { Vec2, vec2 }
import test_tabs { BrowserTab, css, open_blank_tab, wait }
import ./keeper
import ./rules/atlas { Game }

pub const cell_pixels = 5.0
pub const frame_time = 200ms

// The GPU is drawn in software, so it only draws when a test asks to look. Without one the page
// opens much sooner, but no time passes in the game.
pub fn open_chart(has_touch: Bool = false, kept: Str? = none, has_gpu: Bool = true) -> BrowserTab {
  tab = open_blank_tab()
  if has_touch { tab.add_touch_screen() }
  if has_gpu { tab.add_gpu() }
  tab.resize(960, 540)
  tab.set_frame_rate(5)
  if has_gpu { tab.set_gpu_drawing(false) }
  if kept is not none { tab.store(:local, keeper.key, kept) }
  tab.visit("/")
  tab
}

pub fn look(tab: BrowserTab) {
  tab.set_gpu_drawing(true)
  wait(frame_time)
  tab.set_gpu_drawing(false)
}

// Dug, in dikes and in stock, as the title panel gives them.
pub fn clay_account(tab: BrowserTab) -> List<Int> {
  tab.texts(css(".cartouche dd")).filter_map(figure => figure.replace(",", "").to_int())
}

pub fn date(tab: BrowserTab) -> Text { tab.texts(css(".date"))[0] }

pub fn is_on(tab: BrowserTab, button: Str) -> Bool {
  tab.attribute(button, "aria-pressed") == "true"
}

pub fn kept_game(tab: BrowserTab) -> Game {
  atlas.read_game(tab.stored(:local, keeper.key) else "") else panic("no game is kept")
}

pub data Tint { r: Int, g: Int, b: Int }

pub fn tint_at(tab: BrowserTab, place: Vec2) -> Tint {
  color = tab.color_at(css("canvas"), F64(place.x) * cell_pixels, F64(place.y) * cell_pixels)
  Tint { r: color.r, g: color.g, b: color.b }
}

pub fn Tint.is_water(self) -> Bool { @b > @r and @g > @r }

pub fn Tint.is_sand(self) -> Bool { @r > @g > @b > 140 }

pub fn Tint.is_green(self) -> Bool { @g > @r > @b }

pub fn Tint.is_ochre(self) -> Bool { 0 < @r - @g < 50 and @g - @b > 65 }

// A winter dike that has grassed over.
pub fn Tint.is_russet(self) -> Bool { 40 < @r - @g < 65 and @b < @g < 160 }

pub fn Tint.is_white(self) -> Bool { @r > 225 and @b > 205 }

// A crust of salt, which has less color than any crop.
pub fn Tint.is_pale(self) -> Bool { @r >= @g >= @b > 175 and @r - @b < 35 }

pub fn Tint.is_red(self) -> Bool { @r - @g > 55 }

// Ink is scattered over everything, so a single pixel says little. This reads up to twenty.
fn sample(tab: BrowserTab, places: [Vec2]) -> List<Tint> {
  expect places.size > 0
  count = min(places.size, 20)
  List.filled_by(count, k => tint_at(tab, places[k * places.size / count]))
}

// The share of some places that look a certain way.
pub fn percent(tab: BrowserTab, places: [Vec2], looks_right: fn(Tint) -> Bool) -> Int {
  tints = sample(tab, places)
  tints.count(looks_right) * 100 / tints.size
}

pub fn brightness(tab: BrowserTab, places: [Vec2]) -> Int {
  tints = sample(tab, places)
  tints.sum(tint => tint.g) / tints.size
}

pub fn is_hatched(tab: BrowserTab, places: [Vec2]) -> Bool { hatching_contrast(tab, places) > 15 }

// How much darker it is on the lines of the red hatching than between them.
pub fn hatching_contrast(tab: BrowserTab, places: [Vec2]) -> Int {
  across = vec2(0.707, 0.707)
  on_lines = places.map(place => place - across * shading.modulo(place.dot(across), 0.9))
  brightness(tab, on_lines.map(place => place + across * 0.45)) - brightness(tab, on_lines)
}

pub fn point_at(tab: BrowserTab, place: Vec2) {
  tab.point_at(css("canvas"), F64(place.x) * cell_pixels, F64(place.y) * cell_pixels)
}

// Drags along a path, and doesn't let go.
pub fn trace_path(tab: BrowserTab, path: [Vec2]) {
  for k, place in path {
    point_at(tab, place)
    if k == 0 { tab.pointer_down() }
  }
}
