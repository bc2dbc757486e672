// Polders that the player has named, on the first coast.
import shading { Vec2, vec2 }
import ../words
import ./atlas { Game }
import ./coasts { order_stroke }
import ./games { clay_of, leaf, new_game, play_stroke, play_to, reloaded }
import ./helpers { at, names_and_years_of, names_of, standing_and_drowned }
import ./land
import ./paths { across_half_of_oldland, from_the_sluice }
import ./world { World, are_alike_but_for_names, are_just_alike }

const oldland = 0
const samphire = 1

fn with_saras_fen() -> Game {
  var game = new_game()
  game.coast.rename(samphire, "Sara's Fen")
  game
}

// Draws a dike or digs one away, and returns the news of that year.
fn news_after(edit game: Game, path: [Vec2], job: land.Job = :build(:summer)) -> List<Text> {
  order_stroke(edit game.coast, path, job: job)
  year = game.coast.weather.year() + 1
  play_to(edit game, year)
  game.atlas.news_on(year)
}

test "a name stays with its polder as that's threatened, flooded, drowned and won back" {
  var game = with_saras_fen()
  expect words.describe(game.coast, at(110, 82))
    == "Sara's Fen: 352 acres, 47 loads a year, floods at 2.2 m"
  expect clay_of(game.coast) == (2487, 987, 1500) and game.coast.weather.storm.year == 1603
  play_to(edit game, 1606)
  expect game.atlas.news_on(1601) == [] and game.coast.threatened() == ["Sara's Fen"]

  play_to(edit game, 1613)
  expect game.atlas.news_on(1613) == [
    "The tide reached 2.9 m, and flooded Sara's Fen.",
    "Sara's Fen lies open to the sea. Close its dike to win it back.",
  ]
  expect clay_of(game.coast) == (3968, 972, 2996)
  expect game.coast.rename(oldland, "sara's fen") fails Refusal.taken("Sara's Fen", true)
  expect news_after(edit game, [vec2(103.5, 76.5), vec2(105.5, 76.5), vec2(107.5, 77.5)])
    == ["Sara's Fen is won from the sea: 351 acres."]
}

test "a name that's empty, too long or another polder's is refused, and changes nothing" {
  var coast = World(1)
  expect coast.rename(samphire, "") fails Refusal.empty
  expect coast.rename(samphire, "   ") fails Refusal.empty
  expect coast.rename(samphire, "OLDLAND  POLDER") fails Refusal.taken("Oldland Polder", false)
  expect coast.rename(samphire, "Nieuwe Mariënwaard Polder") fails Refusal.too_long(25)
  expect are_just_alike(coast, World(1))
}

const family = "\u{1f468}\u{200d}\u{1f469}\u{200d}\u{1f467}"

test "a name that doesn't show, or that's another's but for what doesn't show, is refused" {
  var coast = World(1)
  for blank in ["\u{200b}", "\u{ad}"] { expect coast.rename(samphire, blank) fails Refusal.empty }
  expect coast.rename(samphire, "Oldland\u{200b} Polder") fails Refusal.taken(
    "Oldland Polder",
    false,
  )
  coast.rename(samphire, "Sara {family}")
  expect names_of(coast.register.polders)[samphire] == "Sara {family}"
}

test "so is one with a control character, a direction override or a heap of accents" {
  var coast = World(1)
  expect coast.rename(samphire, "Sara\u{1}") fails Refusal.control_character
  expect coast.rename(samphire, "\u{202e}Sara") fails Refusal.direction_override
  expect coast.rename(samphire, "e{"\u{301}".repeat(300)}") fails Refusal.too_many_code_points(301)
  expect are_just_alike(coast, World(1))
}

test "an override by itself is no name, an isolate is refused, and a byte order mark is dropped" {
  var coast = World(1)
  for blank in ["\u{2800}", "\u{202e}"] { expect coast.rename(samphire, blank) fails Refusal.empty }
  expect coast.rename(samphire, "\u{2066}Sara\u{2069}") fails Refusal.direction_override
  coast.rename(samphire, "Sa\u{feff}ra")
  expect names_of(coast.register.polders)[samphire] == "Sara"
}

// Spaces of no width, joiners, marks, selectors, tags and fillers.
const unseen: List<Text> = [
  "\u{ad}", "\u{34f}", "\u{61c}", "\u{115f}", "\u{17b4}", "\u{180e}", "\u{200b}", "\u{200c}",
  "\u{200d}", "\u{200e}", "\u{200f}", "\u{2060}", "\u{2062}", "\u{2800}", "\u{3164}", "\u{fe0f}",
  "\u{feff}", "\u{ffa0}", "\u{fff9}", "\u{fffc}", "\u{1d173}", "\u{e0041}", "\u{e0100}",
]

test "whatever doesn't show, and wherever it's slipped in, an empty or taken name stays refused" {
  var coast = World(1)
  coast.rename(oldland, "Één Fen")
  for (name, refusal) in [
    ("", Refusal.empty),
    (" ", :empty),
    ("E\u{301}én  fen ", :taken("Één Fen", false)),
  ] {
    letters = name.chars.list().map(letter => "{letter}")
    for at in 0..=letters.size {
      for hidden in unseen + [unseen[..4].join("")] {
        typed = (letters[..at] + [hidden] + letters[at..]).join("")
        coast.rename(samphire, typed) catch e {
          expect e == refusal
          continue
        }

        panic("{typed} was accepted")
      }
    }
  }
}

test "no control character or direction override gets into a name, and nor do 241 code points" {
  var coast = World(1)
  for code in 0..0x2100 {
    letter = Char.of(code) else continue
    is_control = code < 0x20 or 0x7f <= code < 0xa0
    is_override = 0x202a <= code <= 0x202e or 0x2066 <= code <= 0x2069
    if is_override or is_control and not letter.is_space() {
      expect coast.rename(samphire, "Sa{letter}ra") fails _
    } else {
      expect coast.rename(samphire, "Sa{letter}ra") succeeds
    }
  }

  for filler in ["\u{301}", "\u{200d}", "\u{e0041}"] {
    expect coast.rename(samphire, "  e{filler.repeat(239)}  ") succeeds
    expect coast.rename(samphire, "e{filler.repeat(each(240, 200_000))}") fails _
  }
}

test "a polder may change its own capitals, and the name that it gives up is free" {
  var coast = World(1)
  coast.rename(samphire, "SAMPHIRE POLDER")
  expect names_of(coast.register.polders) == ["Oldland Polder", "SAMPHIRE POLDER"]
  coast.rename(samphire, "  Nieuw Mariënwaard Polder  ")
  expect coast.rename(oldland, "NIEUW MARIE\u{308}NWAARD POLDER") fails Refusal.taken(_, false)
  coast.rename(oldland, "Samphire Polder")
  expect names_of(coast.register.polders) == ["Samphire Polder", "Nieuw Mariënwaard Polder"]
}

test "a new polder passes over a name that's in use" {
  var game = new_game()
  game.coast.rename(oldland, "St Anna Polder")
  play_to(edit game, 1604)
  _ = play_stroke(edit game, from_the_sluice)
  expect clay_of(game.coast) == (2989, 1453, 1536)

  game = reloaded(game)
  play_to(edit game, 1605)
  expect game.atlas.news_on(1605) == ["Curlew Polder is won from the sea: 302 acres."]
  expect names_of(game.coast.register.polders)[2] == "Curlew Polder"
}

test "it passes over a drowned polder's name too" {
  var game = new_game()
  game.coast.rename(samphire, "St Anna Polder")
  play_to(edit game, 1613)
  ring = [
    vec2(80.5, 50.5), vec2(100.5, 50.5), vec2(100.5, 62.5), vec2(80.5, 62.5), vec2(80.5, 50.5),
  ]
  expect news_after(edit game, ring) == ["Curlew Polder is won from the sea: 209 acres."]
  expect names_of(game.coast.register.drowned) == ["St Anna Polder"]
}

test "a name that has been passed over isn't offered again, even once it's free" {
  var game = new_game()
  game.coast.rename(oldland, "St Anna Polder")
  expect play_stroke(edit game, from_the_sluice)
    == ["Curlew Polder is won from the sea: 302 acres."]
  game.coast.rename(oldland, "Home")
  game = reloaded(game)
  expect play_stroke(edit game, across_half_of_oldland)
    == ["Good Hope Polder is divided from Home: 168 acres."]
}

test "the reeve's game is the same in all but its names" {
  set_time_limit(8m)
  var game = new_game(has_reeve: true), unnamed = new_game(has_reeve: true)
  game.coast.rename(oldland, "Curlew Polder")
  game.coast.rename(samphire, "lapwing polder")
  play_to(edit game, 1640)
  play_to(edit unnamed, 1640)
  expect are_alike_but_for_names(game.coast, unnamed.coast)

  all = names_of(standing_and_drowned(game.coast))
  expect Set.of(all.map(name => name.lower_ascii())).size == all.size
  expect all[..6] == [
    "Curlew Polder", "lapwing polder", "St Anna Polder", "Good Hope Polder", "Widow's Polder",
    "Patience Polder",
  ]
}

test "the larger part of a divided polder keeps its name" {
  var game = with_saras_fen()
  expect news_after(edit game, [vec2(95.5, 77.5), vec2(95.5, 87.5)])
    == ["St Anna Polder is divided from Sara's Fen: 97 acres."]
  kept = game.coast.register.polders[1]
  expect (kept.deed.name(), kept.cells.size) == ("Sara's Fen", 246)
}

test "joined polders keep the larger one's name, and the other is free again" {
  var game = with_saras_fen()
  game.coast.rename(oldland, "Home")
  expect news_after(edit game, [vec2(100.5, 86.5), vec2(102.5, 86.5)], job: :remove) == []
  expect names_of(game.coast.register.polders) == ["Sara's Fen"]
  expect game.coast.rename(samphire, "Home") succeeds
}

test "of two that are the same size, the one with the earlier deed keeps its name" {
  var game = new_game()
  _ = play_stroke(edit game, across_half_of_oldland)
  expect game.coast.register.polders.map(polder => polder.cells.size) == [168, 352, 168]
  game.coast.rename(2, "Home")
  expect play_stroke(edit game, [vec2(91.5, 92.5), vec2(91.5, 93.5)], job: :remove) == []
  polders = game.coast.register.polders
  expect names_and_years_of(polders) == ["Oldland Polder 1548", "Samphire Polder 1591"]
  expect polders[0].cells.size == 340 and clay_of(game.coast) == (2487, 1015, 1472)
}

test "polders that are joined inside a drowned one keep the larger's name, and it stays drowned" {
  var game = new_game()
  play_to(edit game, 1613)
  expect play_stroke(edit game, [vec2(97.5, 87.5), vec2(97.5, 76.5)])
    == ["St Anna Polder is won from the sea: 115 acres."]
  game.coast.rename(2, "Sara's Fen")
  expect play_stroke(edit game, [vec2(104.5, 85.5), vec2(104.5, 77.5), vec2(103.5, 76.5)])
    == ["Curlew Polder is won from the sea: 52 acres."]

  expect play_stroke(edit game, [vec2(97.5, 81.5), vec2(97.5, 83.5)], job: :remove) == []
  register = reloaded(game).coast.register
  expect register.polders.map(polder => (polder.deed.name(), polder.deed.year, polder.cells.size))
    == [("Oldland Polder", 1548, 345), ("Sara's Fen", 1613, 172)]
  expect names_of(register.drowned) == ["Samphire Polder"]
  expect clay_of(game.coast) == (3968, 1063, 2905)
}

test "a drowned polder whose gap is closed is still won back" {
  var game = new_game()
  play_to(edit game, 1613)
  expect play_stroke(edit game, [vec2(103.5, 76.5), vec2(105.5, 76.5), vec2(107.5, 77.5)])
    == ["Samphire Polder is won from the sea: 351 acres."]
}

test "so is what's left of one, after a part of it has been won by itself" {
  var game = new_game()
  play_to(edit game, 1613)
  expect play_stroke(edit game, [vec2(97.5, 87.5), vec2(97.5, 76.5)])
    == ["St Anna Polder is won from the sea: 115 acres."]
  expect play_stroke(edit game, [vec2(103.5, 76.5), vec2(105.5, 76.5), vec2(107.5, 77.5)])
    == ["Samphire Polder is won from the sea: 226 acres."]
  expect names_and_years_of(game.coast.register.polders)
    == ["Oldland Polder 1548", "Samphire Polder 1591", "St Anna Polder 1613"]
  expect game.coast.register.drowned == [] and clay_of(game.coast) == (3968, 1044, 2924)
}

test "names are kept with the game, and each leaf has those of its own day" {
  var game = with_saras_fen()
  play_to(edit game, 1601)
  game.coast.rename(oldland, "Mariënwaard")
  game = reloaded(game)
  expect names_of(game.coast.register.polders) == ["Mariënwaard", "Sara's Fen"]
  expect names_of(leaf(game, 1601).register.polders) == ["Oldland Polder", "Sara's Fen"]
  expect names_of(leaf(game, 1600).register.polders) == ["Oldland Polder", "Samphire Polder"]
}

test "a snapshot with a name that would always have been refused is refused too" {
  var game = new_game()
  play_to(edit game, each(1600, 1613))
  var forged = game.coast.snapshot()
  forged.entries[0].deed.own_name = "Home"
  expect game.coast.restored(forged) is not none
  for name in ["", " Home", "Old\nHome", "Nieuwe Mariënwaard Polder", "samphire polder"] {
    forged.entries[0].deed.own_name = name
    expect game.coast.restored(forged) is none
  }
}
