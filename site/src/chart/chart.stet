// Draws the world as a hand-colored sea chart.
import browser
import gpu
import graphics
import shading { Camera2d }
import ../rules/draft { Draft }
import ../rules/grid { Layer, cell_count, center_of }
import ../rules/polder { Polder }
import ../rules/register { Register }
import ../rules/world { World }
import ./dikes
import ./ditches
import ./fields { Farmland }
import ./ground { Patch }
import ./labels { Label }
import ./life
import ./ornaments
import ./pen { Pen, on_paper, paper }
import ./scenery
import ./sea { Slopes, Water }
import ./signs { Sign }
import ./sketch
import ./wash

// By this many seconds, even the largest polder is finished.
const full_age: F32 = 60

// What's kept from frame to frame. It can all be made again from the world. `first_seen` has
// the time at which each polder appeared, by the number of its deed.
pub type Chart {
  inland: Layer<F32>,
  upland_signs: List<Sign>,
  label_cache: LabelCache,
  plate: Plate,
  first_seen: Map<Size, F32> = Map(),
  seconds: F32 = 0,
  sail_angle: F32 = 0,
}

// The parts that change only when the world's revision does.
data Plate {
  revision: Int,
  patches: graphics.Grid<Patch>,
  banks: gpu.Buffer<dikes.Bank>,
  ditches: gpu.Buffer<ditches.Ditch>,
  buildings: List<List<scenery.Building>>,
  still_signs: gpu.Buffer<Sign>,
}

// Finding room for the names takes a while, so it's done again only when these polders change.
data LabelCache { polders: List<Polder>, drowned: List<Polder>, labels: List<Label> }

fn LabelCache.new(register: Register) -> LabelCache {
  LabelCache { polders: register.polders, drowned: register.drowned, labels: labels.all(register) }
}

pub fn Chart.new(world: World) -> Chart {
  inland: Layer<F32> = List.filled_by(cell_count, cell => world.terrain.inland(center_of(cell)))
  upland_signs = scenery.on_upland(world.terrain, inland)
  label_cache = LabelCache(world.register)
  Chart {
    plate: engrave(world, inland, upland_signs, label_cache.labels),
    label_cache,
    upland_signs,
    inland,
  }
}

fn engrave(world: World, inland: Layer<F32>, upland_signs: [Sign], lettering: [Label]) -> Plate {
  Plate {
    revision: world.revision,
    patches: ground.upload(world, inland),
    banks: gpu.Buffer.of(dikes.banks(world)),
    ditches: gpu.Buffer.of(ditches.all(world)),
    still_signs: gpu.Buffer.of(scenery.round_polders(world, upland_signs, lettering)),
    buildings: world.register.polders.map(polder => scenery.in_polder(polder, lettering)),
  }
}

fn Chart.engrave_afresh(edit self, world: World) {
  if world.register.polders != @label_cache.polders
      or world.register.drowned != @label_cache.drowned {
    @label_cache = LabelCache(world.register)
  }

  @plate = engrave(world, @inland, @upland_signs, @label_cache.labels)
}

pub fn Chart.follow(edit self, world: World, seconds: F32) {
  @seconds += seconds
  @sail_angle += seconds * (0.9 + world.weather.gale() * 5)
  if @plate.revision != world.revision { @engrave_afresh(world) }
  @first_seen =
    Map.of(world.register.polders, polder => (polder.deed.number, @seconds - @age_of(polder)))
}

// Shows the polders that there are now with their ditches dug and their fields sown.
pub fn Chart.finish_fields(edit self, world: World) {
  @first_seen = Map.of(world.register.polders, polder => (polder.deed.number, @seconds - full_age))
}

// Goes over to the same coast in another year.
pub fn Chart.turn_to(edit self, world: World) {
  @engrave_afresh(world)
  @finish_fields(world)
}

fn Chart.age_of(self, polder: Polder) -> F32 {
  @seconds - (@first_seen.get(polder.deed.number) else @seconds)
}

pub fn Chart.draw(self, canvas: HTMLCanvasElement, camera: Camera2d, world: World, draft: Draft) {
  frame = graphics.Frame.new(canvas)
  pen = Pen { pixel: camera.size.y / F32(frame.height) }
  water = Water(world.weather, @seconds)
  farmlands = gpu.Buffer.of(
    world.register.polders.map(polder => Farmland(polder, @age_of(polder), world.weather))
  )

  frame.render_to_screen(paper, (edit pass) => {
    pass.camera = camera
    pass.fill(pixel => wash.color(pixel, pen, water, @plate.patches, farmlands.items()))
    ornaments.draw_rose(edit pass, pen)
    ditches.draw(edit pass, pen, @plate.ditches, farmlands)
    dikes.draw(edit pass, pen, @plate.banks, water)
    signs.draw(edit pass, pen, @plate.still_signs)
    sketch.draw(edit pass, pen, world, draft)
    signs.draw(edit pass, pen, gpu.Buffer.of(@moving_signs(world)))
    pass.fill_with_alpha(:premultiplied, pixel => {
      ornaments.border(pen, water.squall(pen, pixel.position_2d()), camera, pixel.position_2d())
    })
  })
}

fn Chart.moving_signs(self, world: World) -> List<Sign> {
  var farms = List<Sign>()
  for k, polder in world.register.polders {
    age = @age_of(polder)
    for building in @plate.buildings[k] { farms.push(building.at(age, @sail_angle)) }
  }

  farms + life.all(world, @seconds)
}
