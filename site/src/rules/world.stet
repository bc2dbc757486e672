// The whole coast, as it moves on tick by tick.
import random { Rng }
import shading { Vec2 }
import ./advance
import ./grid { Cell, Layer, cell_count, center_of, neighbors }
import ./land { Grade, Job, Land, Stake, Tide }
import ./marsh { Marsh }
import ./names
import ./polder { Polder }
import ./register { Register }
import ./snapshot { Entry, Snapshot }
import ./stroke { Post, posts_for }
import ./terrain { Terrain }
import ./weather { Weather }

pub const ticks_per_second = 30
const ticks_per_season = weather.ticks_per_year / 4

// The dike gang does a few stakes every few ticks.
const ticks_per_shift = 3
const stakes_per_shift = 2

// This is enough for a first ring even out on the open flats, where a newcomer may well draw it.
pub const starting_stock = 1500

// The village digs this much each year whatever happens, so the player is never stuck.
pub const village_loads = 50

// In centimeters of water over the crest.
pub const breaching_depth = 70

// Something that the player should be told of.
pub type News =
  | won(name: Text, acres: Size)
  | divided(name: Text, from: Text, acres: Size)
  | lost(name: Text)
  | storm(height: Int, flooded: List<Text>)

// `posts` says where in each cell its dike stands, and `stakes` is the work that's waiting.
// `revision` goes up whenever the map needs drawing afresh.
pub type World {
  pub readonly terrain: Terrain,
  pub readonly land: Land,
  pub readonly marsh: Marsh,
  pub readonly weather: Weather,
  pub readonly register: Register = Register(),
  pub readonly posts: Layer<Vec2>,
  pub readonly stakes: List<Stake> = [],
  pub readonly revision: Int = 0,
  news: List<News> = [],
  rng: Rng,
}
  // The register is never out of date, so the dikes can't change without a revision.
  claim @register.matches(@land)

// A coast where two generations have been at work already, so there's an example to follow.
pub fn World.new(seed: Int) -> World {
  var world = World.bare(seed)
  world.inherit_polder(1548, :winter)
  world.inherit_polder(1591, :summer)
  world.pass_seasons(14)
  world.dig(starting_stock)
  world
}

// The coast before there was any marsh, or anybody to dike it.
pub fn World.bare(seed: Int) -> World {
  terrain = Terrain(seed)
  World {
    land: terrain.land(),
    marsh: Marsh(terrain.silt_ceilings()),
    terrain,
    weather: Weather(seed),
    posts: List.filled_by(cell_count, cell => center_of(cell)),
    rng: random.stream(seed, 3),
  }
}

fn World.inherit_polder(edit self, year: Int, grade: Grade) {
  @pass_seasons(32)
  line = advance.best_line(@land, @marsh, west: 68, east: 124) else return
  @order(posts_for(@land, line, :build(grade)))
  @land.finish(replace(edit @stakes, []))
  _ = @register.revise(@land, @marsh, year)
}

// ## Snapshots

pub fn World.snapshot(self) -> Snapshot {
  Register { polders, drowned, history, clerk } = @register
  Snapshot {
    weather: @weather,
    rng: @rng,
    stock: @land.works.stock,
    deed_count: clerk.deed_count,
    passed_count: clerk.passed_count(),
    stakes: @stakes,
    entries: entries_of(polders, is_drowned: false) + entries_of(drowned, is_drowned: true),
    plans: polders.map(polder => polder.plan) + drowned.map(polder => polder.plan),
    bed: @land.bed,
    growth: @marsh.growth,
    dikes: List.filled_by(cell_count, cell => @land.grade(cell)),
    posts: @posts,
    first_years: history.first_years,
    flood_years: history.flood_years,
  }
}

fn entries_of(polders: [Polder], is_drowned: Bool) -> List<Entry> {
  polders.map(polder => Entry {
    deed: polder.deed,
    outlet: polder.outlet,
    inflows: polder.inflows,
    is_drowned,
  })
}

// This coast as it was in a snapshot. It's none if the snapshot makes no sense.
pub fn World.restored(self, snapshot: Snapshot) -> World? {
  // Like any world, it keeps the rules of clay, floods and drainage, which are its types' claims.
  claim if result is some(world) {
    world.land.works.stock == snapshot.stock
      and world.land.bed == snapshot.bed
      and world.marsh.growth == snapshot.growth
      and world.stakes == snapshot.stakes
      and identical(world.weather, snapshot.weather)
      and identical(world.rng, snapshot.rng)
  }

  if not snapshot.is_plausible() { return none }
  land = @land.restored(snapshot.bed, snapshot.dikes, snapshot.stock)
  marsh = @marsh.grown_to(snapshot.growth)
  register = try Register.restored(snapshot, land, marsh)
  World {
    terrain: @terrain,
    land,
    marsh,
    weather: snapshot.weather,
    register,
    posts: snapshot.posts,
    stakes: snapshot.stakes,
    rng: snapshot.rng,
  }
}

// ## What the player does

// Stakes out some work. Digging takes the place of any stake that's waiting in the same cell.
// Building calls off the digging there, unless a dike has to go before a lower one can stand. Where
// a lower dike is waiting, that's built in its turn and raised later.
pub fn World.order(edit self, posts: [Post]) {
  // The dikes that were waiting are all still to be built, in the same order, before any new one.
  claim if posts.all(post => post.stake.job != :remove) {
    (was, now) = (building(old @stakes), building(@stakes))
    was.size <= now.size and now[..was.size] == was
  }

  // Each cell of a new dike has a stake, for that height or a greater one.
  claim every post in posts {
    if post.stake.job is :build(grade) { is_staked(@stakes, post.stake.cell, grade) }
  }

  jobs = Map.of(posts, post => (post.stake.cell, post.stake.job))
  var digs = @stakes.filter(waiting => {
    if waiting.job != :remove { return false }
    job = jobs.get(waiting.cell) else return true
    job is :build(grade) and grade.crest < @land.crest(waiting.cell)
  })

  earlier =
    @stakes.filter(waiting => waiting.job != :remove and jobs.get(waiting.cell) != Job.remove)
  prove if posts.all(post => post.stake.job != :remove) { earlier == building(@stakes) }

  // A cell's stakes go from lowest to tallest, and the map keeps the last.
  tallest = Map.of(earlier, waiting => (waiting.cell, waiting.job))
  var later = List<Stake>()
  for done, post in posts {
    invariant every dig in digs { dig.job == :remove }
    invariant every past in posts[..done] {
      if past.stake.job is :build(grade) {
        is_staked(earlier, past.stake.cell, grade) or later.has(past.stake)
      }
    }

    Stake { cell, job } = post.stake
    if not @land.has_dike(cell) and not tallest.has(cell) { @posts[cell] = post.place }
    match (job, tallest.get(cell)) {
      (:remove, _) => digs.push(post.stake)
      (:build(grade), some(:build(waiting))) if grade.crest <= waiting.crest => {}
      else => later.push(post.stake)
    }
  }

  // Digging away comes first, since the building may be waiting for that very clay.
  prove building(digs).is_empty()
  prove building(earlier) == earlier
  prove building(digs + earlier + later) == earlier + building(later)
  @stakes = digs + earlier + later
}

spec fn is_staked(stakes: [Stake], cell: Cell, grade: Grade) -> Bool {
  any stake in stakes {
    stake.cell == cell and stake.job is :build(staked) and staked.crest >= grade.crest
  }
}

spec fn building(stakes: [Stake]) -> [Stake] { stakes.filter(stake => stake.job != :remove) }

pub fn World.pull_up_stakes(edit self) { @stakes.clear() }

pub fn World.call_storm(edit self) { @weather.call_storm() }

// The chart is drawn afresh, since mills and farms make way for the lettering.
pub fn World.rename(edit self, number: Size, typed: Str) {
  // Renaming changes nothing but the name, and isn't news.
  claim identical(self, World { ..old self, register: @register, revision: @revision })
  claim if fails {
    identical(self, old self)
  } else {
    @register.is_renamed_from(old @register, number, names.tidied(typed))
      and @revision > old @revision
  }

  @register.rename(number, typed)
  proof register.still_matches(old @register, @land, @register, @land)
  @revision += 1
}

pub fn World.take_news(edit self) -> List<News> { replace(edit @news, []) }

// The clay that the waiting work will take.
pub fn World.clay_wanted(self) -> Int { @land.cost_of_all(@stakes) }

pub fn World.harvest(self) -> Size {
  village_loads
    + @register.polders.sum(polder => polder.harvest(@register.history, @weather.year()))
}

// The names of the polders that the next storm will get into, as the dikes stand now.
pub fn World.threatened(self) -> List<Text> {
  spec wet = @register.polders.filter(polder => polder.has_wet_ground(@land, @weather.storm.height))
  claim result.size == wet.size and every k, polder in wet { result[k] == polder.deed.name() }

  tide = @weather.storm.height
  proof filter_same(
    @register.polders,
    polder => polder.is_flooded(@land, tide),
    polder => polder.has_wet_ground(@land, tide),
  )
  @register.polders
    .filter(polder => polder.is_flooded(@land, tide))
    .map(polder => polder.deed.name())
}

// The height that the register shows for a polder is just the one at which each of its acres
// floods.
pub proof fn each_polder_floods_as_one(world: World, tide: Tide) {
  claim every polder in world.register.polders {
    every cell in polder.cells {
      world.land.is_flooded(cell, tide) == (polder.sill(world.land) <= tide)
    }
  }
}

// ## Time

pub fn World.step(edit self) {
  claim terminates

  // Clay is dug only at harvest. Building and breaches just move it about.
  claim @land.works.dug == old @land.works.dug or @weather.time_of_year() == weather.harvest_time

  // A dike gets lower only if it was staked to be dug away, or the tide stands far over it.
  claim every cell: Cell {
    @land.works.rises[cell] >= (old @land).works.rises[cell]
      or (old @stakes).has(Stake { cell, job: :remove })
      or (old @land).crest(cell) + breaching_depth <= @weather.tide()
  }

  // Whatever is built, dug or torn, a farmed acre keeps its age. It's salted if a storm covers it,
  // and otherwise its salt stays as it was.
  claim if @weather.gale() > 0 {
    @register.history.is_salted_from(old @register.history, @land, @weather.tide(), @weather.year())
  } else {
    @register.history.keeps(old @register.history)
  }

  // The chart is told of every change to the dikes, and to the salt behind them.
  claim @revision > old @revision or @looks_like(old self)

  @weather.advance()
  time = @weather.time_of_year()
  if time % ticks_per_shift == 0 { @work() }
  if time % ticks_per_season == 1 { @pass_seasons(1) }
  if time == weather.harvest_time { @dig(@harvest()) }
  if @weather.gale() > 0 { @blow() }
}

spec fn World.looks_like(self, before: World) -> Bool {
  @land.has_same_barriers(before.land) and every cell: Cell {
    if @land.is_enclosed(cell) {
      @register.history.flood_years[cell] == before.register.history.flood_years[cell]
    }
  }
}

fn World.pass_seasons(edit self, count: Int) {
  @marsh.pass_seasons(edit @land, edit @rng, count)
  proof register.still_matches(old @register, old @land, @register, @land)
  @revision += 1
}

fn World.dig(edit self, loads: Size) {
  @land.dig(loads)
  proof register.still_matches(old @register, old @land, @register, @land)
}

// One tick of a storm.
fn World.blow(edit self) {
  claim @register.history.is_salted_from(
    old @register.history,
    @land,
    @weather.tide(),
    @weather.year(),
  )
  claim @revision > old @revision or @revision == old @revision and @looks_like(old self)

  if @register.salt(@land, @weather.tide(), @weather.year()) { @revision += 1 }
  if @weather.time_of_year() == weather.high_water_time { @weather_storm() }
}

fn World.work(edit self) {
  shift: List<Stake> = @stakes[..min(stakes_per_shift, @stakes.size)]
  done = @carry_out(shift)
  @stakes.remove_range(0, done)
}

// Does the stakes until the clay runs out, revises the register, and returns how many were done.
fn World.carry_out(edit self, stakes: [Stake]) -> Size {
  // Building or digging never changes the age or the salt of an acre that has been farmed.
  claim @register.history.keeps(old @register.history)
  claim @revision > old @revision or @revision == old @revision and @looks_like(old self)
  claim every cell: Cell {
    @land.works.rises[cell] >= (old @land).works.rises[cell]
      or stakes.has(Stake { cell, job: :remove })
  }

  done = @land.carry_out(stakes)
  if done == 0 {
    proof register.still_matches(old @register, old @land, @register, @land)
    return 0
  }

  before = @register.polders.map(polder => polder.deed.number)
  origins = @register.revise(@land, @marsh, @weather.year())
  for polder in @register.polders {
    match origins[polder.deed.number] {
      :kept(_) => {}
      :divided(whole, _) =>
        @news.push(:divided(polder.deed.name(), whole.name(), polder.cells.size))
      :won(_) | :won_back(_) => @news.push(:won(polder.deed.name(), polder.cells.size))
    }
  }

  for polder in @register.drowned {
    if before.has(polder.deed.number) { @news.push(:lost(polder.deed.name())) }
  }

  @revision += 1
  done
}

// A tide that stands far over a sea dike tears a gap in it. The clay is gathered back into stock.
fn World.weather_storm(edit self) {
  claim @register.history.keeps(old @register.history)
  claim @revision > old @revision or @revision == old @revision and @looks_like(old self)
  claim every cell: Cell {
    @land.is_flooded(cell, @weather.tide()) == (old @land).is_flooded(cell, @weather.tide())
  }

  claim every cell: Cell {
    @land.works.rises[cell] >= (old @land).works.rises[cell]
      or (old @land).crest(cell) + breaching_depth <= @weather.tide()
  }

  // A dike that's two cells thick is never torn.
  claim every cell: Cell {
    if (old @land).is_thick(cell) { @land.works.rises[cell] >= (old @land).works.rises[cell] }
  }

  tide = @weather.tide()
  @news.push(:storm(tide, @register.flooded_in(@weather.year())))

  var gaps = List<Cell>()
  for polder in @register.polders {
    weak = polder.sea_dike(@land).filter(cell => lets_sea_in(@land, cell, tide))
    if @rng.choice(weak) is some(cell) { gaps.extend(grid.around(cell)) }
  }

  torn = gaps.filter(cell => gives_way(@land, cell, tide))
  prove every cell in torn { not @land.is_thick(cell) }
  _ = @carry_out(torn.map(cell => Stake { cell, job: :remove }))
  proof land.floods_alike(old @land, @land, tide)
}

fn gives_way(land: Land, cell: Cell, tide: Tide) -> Bool {
  land.has_dike(cell)
    and not land.is_thick(cell)
    and land.crest(cell) + breaching_depth <= tide
    and land.is_flooded(cell, tide)
}

// Whether a breach here would go right through. It wouldn't where the sea is only at a corner.
fn lets_sea_in(land: Land, cell: Cell, tide: Tide) -> Bool {
  gives_way(land, cell, tide) and neighbors(cell).any(side => land.is_open(side))
}
