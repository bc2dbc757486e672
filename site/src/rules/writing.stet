// A game and its whole atlas as one text, which is what the browser keeps and what a copy holds.
// It has a heading, a line for each leaf, a line for the present, and a checksum of all that.
part of atlas

pub const heading = "Land From the Tide, atlas 1\n"

const checksum_size = 8

// `shows_example` is true until somebody has started a dike.
pub data Game {
  coast: World,
  atlas: Atlas,
  has_reeve: Bool = false,
  shows_example: Bool = true,
  is_resumed: Bool = false,
}

pub fn Game.new(seed: Int) -> Game {
  coast = World(seed)
  Game { atlas: Atlas(coast), coast }
}

// `change` and `news` are since the last leaf.
data Present { seed: Int, change: Change, news: List<Text>, has_reeve: Bool, shows_example: Bool }
Present is Bytes

pub fn Atlas.write(self, coast: World, has_reeve: Bool, shows_example: Bool) -> Text {
  present = Present {
    seed: coast.terrain.seed,
    change: Change(@latest, coast.snapshot()),
    news: @news,
    has_reeve,
    shows_example,
  }

  var text: Text = heading
  for leaf in @leaves { text.add("{leaf.line}\n") }
  text.add("{codec.base64(bytes.encode(present))}\n")
  text + checksum(text)
}

fn checksum(text: [u8]) -> Text { Int(crc.crc32(0, text)).hex(checksum_size) }

// It's none for a text that's cut short, damaged or of another kind.
pub fn read_game(text: Str) -> Game? {
  (body, some(sum)) = text.cut_last('\n') else return none
  if sum != checksum(text.bytes[..=body.size]) { return none }
  lines = (try body.strip_prefix(heading)).lines()
  atlas = try read_leaves(lines[..try Size.of(lines.size - 1)])

  present = try read_present(lines[lines.size - 1])
  if present.change.weather.year() != atlas.last_year() { return none }
  Game {
    coast: try World.bare(present.seed).restored(try present.change.applied_to(atlas.latest)),
    atlas: Atlas { ..atlas, news: present.news },
    has_reeve: present.has_reeve,
    shows_example: present.shows_example,
    is_resumed: true,
  }
}

// The year that a game has got to. It's far quicker than reading the game, and checks much less.
pub fn year_in(text: Str) -> Int? {
  (body, _) = (try text.strip_prefix(heading)).cut_last('\n')
  present = try read_present(try body.cut_last('\n').1)
  present.change.weather.year()
}

fn read_present(line: Str) -> Present? { bytes.try_decode<Present>(try codec.from_base64(line)) }

fn read_leaves(lines: [Str]) -> Atlas? {
  if not (1 <= lines.size <= most_leaves) { return none }
  var leaves = List<Leaf>(), latest = change.blank()
  for line in lines {
    leaf = try bytes.try_decode<Leaf>(try codec.from_base64(line))
    is_next = leaves.is_empty() or leaf.change.weather.year() == latest.weather.year() + 1
    latest = try leaf.change.applied_to(latest)
    if not (is_next and latest.weather.time_of_year() == 0 and latest.is_plausible()) {
      return none
    }

    leaves.push(Leaf { ..leaf, line })
  }

  Atlas { leaves, latest }
}
