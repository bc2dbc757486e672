// The atlas, while it's open. It only reads the game.
import widgets/toasts
import ./game
import ./rules/world { World }

const time_on_each_leaf = 700ms

pub data OpenLeaf { year: Int, coast: World, news: List<Text> }

pub var open_at: OpenLeaf? = none
pub var is_playing = false

// It goes up whenever the chart is handed back to the game.
pub var return_count = 0

pub live is_open = @open_at is not none

// What the chart and its panels show.
pub live coast = if @open_at is some(leaf) { leaf.coast } else { game.coast }

pub fn open() { turn_to(game.annals.last_year()) }

pub fn close() {
  (@open_at, @is_playing) = (none, false)
  @return_count += 1
}

// Turning a leaf by hand stops them from playing.
pub fn turn_to(year: Int) {
  stop()
  show(year)
}

pub fn turn_by(years: Int) {
  if @open_at?.year is some(year) { turn_to(year + years) }
}

fn show(year: Int) {
  if year == @open_at?.year or not (game.annals.first_year() <= year <= game.annals.last_year()) {
    return
  }

  past = game.annals.coast_in(year, game.coast) else {
    stop()
    return toasts.show("The leaf for {year} can't be read.", kind: :error)
  }

  @open_at = OpenLeaf { year, coast: past, news: game.annals.news_on(year) }
}

pub fn stop() { @is_playing = false }

// From the last leaf, it starts again at the first.
pub fn toggle_play() {
  if @is_playing { return stop() }
  if @open_at?.year == game.annals.last_year() { show(game.annals.first_year()) }
  @is_playing = true
}

task play {
  run while @is_playing

  while @open_at?.year is some(year) and year < game.annals.last_year() {
    await sleep(time_on_each_leaf)
    show(year + 1)
  }

  stop()
}
