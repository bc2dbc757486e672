// The coast at the first moment of each year.
part writing

import bytes { Bytes }
import codec
import crc
import ./change { Change }
import ./snapshot { Snapshot }
import ./world { World }

// Even if all of the map changes every year, this many fit in the 5 MB that a browser allows.
pub const most_leaves = 220

// How the coast has changed since the leaf before, and what the player was told of it. `line` is
// the same in writing, since to write every leaf out at each order would make play stutter.
data Leaf { change: Change, news: List<Text>, line: Text = "" }
Leaf is Bytes { skip line }

fn Leaf.new(before: Snapshot, after: Snapshot, take news: List<Text>) -> Leaf {
  var leaf = Leaf { change: Change(before, after), news }
  leaf.line = codec.base64(bytes.encode(leaf))
  leaf
}

// `latest` is the last leaf in full, and `news` is what the player has been told since.
pub type Atlas { leaves: List<Leaf>, latest: Snapshot, news: List<Text> = [] }
  claim 1 <= @leaves.size <= most_leaves

pub fn Atlas.new(coast: World) -> Atlas {
  latest = coast.snapshot()
  Atlas { leaves: [Leaf(change.blank(), latest, [])], latest }
}

pub fn Atlas.first_year(self) -> Int { @last_year() + 1 - @leaves.size }

pub fn Atlas.last_year(self) -> Int { @latest.weather.year() }

// Takes note of one tick. It's called before any order that follows the tick.
pub fn Atlas.follow(edit self, coast: World, news: [Text]) {
  @news.extend(news)
  if coast.weather.time_of_year() != 0 { return }
  if @leaves.size == most_leaves { @drop_first_leaf() }
  now = coast.snapshot()
  @leaves.push(Leaf(@latest, now, replace(edit @news, [])))
  @latest = now
}

fn Atlas.drop_first_leaf(edit self) {
  require @leaves.size >= 2

  second = replayed(@leaves[..2]) else panic("each leaf follows from the one before")
  news = @leaves.remove(1).news
  @leaves[0] = Leaf(change.blank(), second, news)
}

// The coast on a leaf. `coast` is the same one at any time. It's none if the leaf was forged.
pub fn Atlas.coast_in(self, year: Int, coast: World) -> World? {
  require @first_year() <= year <= @last_year()

  coast.restored(try replayed(@leaves[..=year - @first_year()]))
}

// The news of the year before.
pub fn Atlas.news_on(self, year: Int) -> List<Text> {
  require @first_year() <= year <= @last_year()

  @leaves[year - @first_year()].news
}

// Goes back to the first moment of a year, and forgets all that came after.
pub fn Atlas.cut_back(edit self, year: Int) {
  require @first_year() <= year <= @last_year()

  @leaves.truncate(year + 1 - @first_year())
  @latest = replayed(@leaves) else panic("each leaf follows from the one before")
  @news.clear()
}

fn replayed(leaves: [Leaf]) -> Snapshot? {
  var snapshot = change.blank()
  for leaf in leaves { snapshot = try leaf.change.applied_to(snapshot) }
  snapshot
}
