// Helpers that play a game without the page.
import shading { Vec2 }
import ../words
import ./atlas { Game }
import ./coasts { order_stroke }
import ./land { Job }
import ./reeve
import ./world { World }

pub fn new_game(seed: Int = 1, has_reeve: Bool = false) -> Game {
  var game = Game { ..Game(seed), has_reeve, shows_example: false }
  let_reeve_order(edit game)
  game
}

fn let_reeve_order(edit game: Game) {
  if game.has_reeve and game.coast.weather.tick % 200 == 0 {
    game.coast.order(reeve.next_work(game.coast))
  }
}

// Plays one tick, and returns what the player is told of it.
fn step(edit game: Game) -> List<Text> {
  game.coast.step()
  news = game.coast.take_news().map(words.announcement)
  game.atlas.follow(game.coast, news)
  let_reeve_order(edit game)
  news
}

// Plays on to a year, and to a tick of that year.
pub fn play_to(edit game: Game, year: Int, time: Int = 0) {
  while (game.coast.weather.year(), game.coast.weather.time_of_year()) < (year, time) {
    _ = step(edit game)
  }
}

// Orders a stroke and plays on until it's finished. Returns what the player is told meanwhile.
pub fn play_stroke(edit game: Game, path: [Vec2], job: Job = :build(:summer)) -> List<Text> {
  order_stroke(edit game.coast, path, job: job)
  var news = List<Text>()
  while not game.coast.stakes.is_empty() { news.append(step(edit game)) }
  news
}

pub fn leaf(game: Game, year: Int) -> World {
  game.atlas.coast_in(year, game.coast) else panic("the leaf can't be read")
}

pub fn written(game: Game) -> Text {
  game.atlas.write(game.coast, game.has_reeve, game.shows_example)
}

// The first coast with nothing built, as the browser would keep it.
pub fn untouched_until(year: Int, time: Int = 0) -> Text {
  var game = new_game()
  play_to(edit game, year, time: time)
  written(game)
}

pub fn reloaded(game: Game) -> Game {
  atlas.read_game(written(game)) else panic("the game can't be read")
}

// Dug, in dikes and in stock.
pub fn clay_of(coast: World) -> (Int, Int, Int) {
  (coast.land.works.dug, coast.land.works.in_dikes(), coast.land.works.stock)
}
