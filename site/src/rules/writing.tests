import random
import ./coasts { order_stroke }
import ./games { clay_of, leaf, new_game, play_stroke, play_to, reloaded, written }
import ./helpers { names_and_years_of, names_of, standing_and_drowned }
import ./models { check_the_rules }
import ./paths { from_the_sluice, round_both }
import ./weather
import ./world { are_alike_but_for_names, are_just_alike }

test "a new polder comes back with its year and its clay, and drowns when it would have" {
  var game = new_game()
  play_to(edit game, 1604)
  _ = play_stroke(edit game, from_the_sluice)
  game = reloaded(game)
  expect game.coast.register.acres() == 999 and clay_of(game.coast) == (2989, 1453, 1536)
  expect names_and_years_of(game.coast.register.polders).last() == "St Anna Polder 1604"

  play_to(edit game, 1613)
  expect names_and_years_of(game.coast.register.drowned)
    == ["Samphire Polder 1591", "St Anna Polder 1604"]
  expect clay_of(game.coast) == (4248, 1398, 2850)
  expect game.atlas.news_on(1605) == ["St Anna Polder is won from the sea: 302 acres."]
}

test "stakes that wait for clay come back, but aren't on the leaf of the year they were set" {
  var game = new_game()
  order_stroke(edit game.coast, round_both, job: :build(:sea_wall))
  play_to(edit game, 1602, time: 30)
  game = reloaded(game)
  expect clay_of(game.coast) == (2747, 2729, 18) and game.coast.stakes.size == 37
  play_to(edit game, 1603)
  expect clay_of(game.coast) == (2877, 2858, 19) and game.coast.stakes.size == 33
  expect leaf(game, 1603).stakes.size == 33
  expect leaf(game, 1600).stakes == [] and clay_of(leaf(game, 1600)) == (2487, 987, 1500)
}

test "a game that's taken up in a storm has its dike torn in the same cells" {
  var unbroken = new_game()
  play_to(edit unbroken, 1612, time: 420)
  var game = reloaded(unbroken)
  play_to(edit unbroken, 1613)
  play_to(edit game, 1613)
  expect are_just_alike(game.coast, unbroken.coast) and clay_of(game.coast) == (3968, 972, 2996)
}

test "a storm that has been called still comes" {
  var game = new_game()
  game.coast.call_storm()
  game = reloaded(game)
  play_to(edit game, 1601)
  expect game.atlas.news_on(1601) == ["The tide reached 1.8 m, and every polder stayed dry."]
  expect game.coast.weather.storm == weather.Storm { year: 1604, height: 220 }
  expect leaf(game, 1600).weather.storm.year == 1603
}

test "on any coast, the reeve's game goes on from a copy as if it had never been interrupted" {
  set_time_limit(8m)
  seed = each(1, 777_777)
  var unbroken = new_game(seed, has_reeve: true), game = new_game(seed, has_reeve: true)
  for year in [1607, 1619, 1640] {
    play_to(edit game, year, time: year % 7 * 83)
    game = reloaded(game)
  }

  expect game.has_reeve and game.atlas.leaves.size == 41
  play_to(edit game, 1650)
  play_to(edit unbroken, 1650)
  expect are_just_alike(game.coast, unbroken.coast) and written(game) == written(unbroken)
}

fn short_game() -> Game {
  var game = new_game(has_reeve: true)
  play_to(edit game, 1602, time: 10)
  game
}

test "a text that's cut short, damaged or of another kind is refused" {
  text = written(short_game())
  lines = text.lines()
  expect read_game(text) is not none
  for other in ["", heading, "\n", "é\né", text[..text.size / 2], text[..text.size - 1]] {
    expect read_game(other) is none
  }

  for k in 0..lines.size {
    expect read_game(lines[..k].join("\n")) is none
    expect read_game((lines[..k] + lines[k + 1..]).join("\n")) is none
  }

  for at in 0..text.size by 997 {
    expect read_game("{text[..at]}{if text[at] == 'A' { "B" } else { "A" }}{text[at + 1..]}")
      is none
  }
}

// A text with these lines after its heading, and the right checksum.
fn forged(lines: [Text]) -> Text {
  body = "{heading}{lines.join("\n")}\n"
  body + checksum(body)
}

test "leaves that are missing or out of order are refused, even with the right checksum" {
  [_, first, second, third, present, _] =
    written(short_game()).lines() else panic("no three leaves")
  expect read_game(forged([first, second, third, present])) is not none
  expect read_game(forged([])) is none and read_game(forged([present])) is none
  expect read_game(forged([first, third, present])) is none
  expect read_game(forged([first, third, second, present])) is none
  expect read_game(forged([first, second, present])) is none
}

test "however a file is altered, it's refused, or gives a game and leaves that keep the rules" {
  set_time_limit(8m)
  var rng = random.new(each(1..=3)), opened_count = 0
  lines = written(short_game()).lines()[1..5].map(line => "{line}")
  for _ in 0..60 {
    var altered = copy lines
    k = rng.below(4)
    var line = codec.from_base64(lines[k]) else panic("it should be base64")

    // Most of a line is the bed and the marsh, which any values would suit.
    at = if rng.chance(0.5) { rng.below(line.size) } else { rng.below(min(line.size, 600)) }
    line[at] ^= u8(1) << rng.below(8)
    altered[k] = codec.base64(line)
    var game = read_game(forged(altered)) else continue
    opened_count += 1
    if game.atlas.coast_in(1601, game.coast) is some(past) { check_the_rules(past) }
    play_to(edit game, 1602, time: 160)
    check_the_rules(game.coast)
  }

  expect opened_count > 0
}

// The first coast's two deeds, as a change that was written before polders could be named.
const older_change: List<Text> = [
  "jaINQhYFQZlBeWvTcXOCvo4qkfKTwcUM5avtZB9u+eipEO6Jdh+G+e0KdhRYMB+rAP+sElcYiR+w2AQRibsw2KEClJHF",
  "teAZAFGhApSRxbXgGQBRGdwFYcI4rwACg6INcRDya2QfqD1+Nd4YF0kflmdhdI5cQ8sfYU9WAXfcdWcf/ovPFE3U/JqC",
  "/25j4xi0GUMGAGChApSRxbXgGQBRoQKUkcW14BkAUaEClJHFteAZAFECoQKUkcW14BkAUWLBw12EjZL0uJvBGumEwlA8",
  "eouOafQZ00AZE0DAD44Zk0EAYIR2awV8c6dj4wCCMEMWooKLrfiy4djgtkLhIB+3QoKLrfiy4Zz4fz/h3wx2POAZDAbB",
  "w12EjZL0uJvBGumEwlA8eouOafQZsDsZ8DrAD44ZcDwAYhkTQBg3hHZrBXxzp2PjAYIwQxaigout+LLh0wXQQuFEJ6dC",
  "gout+LLhBAl+P+GtP/094Bk3Bg==",
]

test "deeds that were kept before polders could be named have the names that they had" {
  coast = World(1)
  change = bytes.try_decode<Change>(codec.from_base64(older_change.join("")) else [])
    else panic("it can't be read")
  snapshot =
    change.applied_to(Snapshot { ..coast.snapshot(), entries: [] }) else panic("it's unfit")
  again = coast.restored(snapshot) else panic("it makes no world")
  expect names_and_years_of(again.register.polders)
    == ["Oldland Polder 1548", "Samphire Polder 1591"]
  expect are_alike_but_for_names(again, coast) and again.register.clerk.passed_count() == 0
}

// A game as it would have been written before names were judged by what shows, with the two old
// polders named like this from the first.
fn written_with_names(game: Game, typed: [Text]) -> Text {
  var lines = List<Text>(), before = change.blank()
  for year in 1600..=game.atlas.last_year() {
    var snapshot = leaf(game, year).snapshot()
    for edit entry in snapshot.entries { entry.deed.own_name = typed[entry.deed.number] }
    lines.push(Leaf(before, snapshot, []).line)
    before = snapshot
  }

  present = Present {
    seed: 1,
    change: Change(before, before),
    news: [],
    has_reeve: false,
    shows_example: false,
  }

  forged(lines + [codec.base64(bytes.encode(present))])
}

test "an earlier copy opens, and only the names that are now refused give way" {
  set_time_limit(8m)
  var played = new_game()
  play_to(edit played, 1613)
  heap = "e{"\u{301}".repeat(300)}"
  cases: List<(List<Text>, List<Text>)> = [
    (["Home", "Ho\u{200b}me"], ["Home", "Samphire Polder"]),
    (["Ho\u{200b}me", "Home"], ["Oldland Polder", "Home"]),
    (["Ho\u{200b}me", "Hom\u{ad}e"], ["Ho\u{200b}me", "Samphire Polder"]),
    (["Sara\u{1}", "\u{202e}Sara"], ["Oldland Polder", "Samphire Polder"]),
    (["\u{200b}", "Oldland\u{200b} Polder"], ["St Anna Polder", "Oldland\u{200b} Polder"]),
    (["Samphire Polder", heap], ["Samphire Polder", "St Anna Polder"]),
  ]

  for k, (typed, now) in cases {
    var game = read_game(written_with_names(played, typed)) else panic("it should open")
    expect names_of(standing_and_drowned(game.coast)) == now
      and are_alike_but_for_names(game.coast, played.coast)
    for year in 1600..=1613 by if k == 0 { 1 } else { 13 } {
      past = leaf(game, year)
      expect names_of(standing_and_drowned(past)) == now
        and are_alike_but_for_names(past, leaf(played, year))
    }

    play_to(edit game, 1614)
    expect names_of(standing_and_drowned(leaf(reloaded(game), 1614))) == now
  }
}
