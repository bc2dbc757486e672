import ./coasts { order_stroke }
import ./games { clay_of, leaf, new_game, play_to }
import ./paths { round_both }
import ./reeve
import ./world { are_just_alike }

test "with nothing built, the leaves tell of the storms that salted Samphire and drowned it" {
  var game = new_game()
  play_to(edit game, 1614, time: 100)
  expect (game.atlas.first_year(), game.atlas.last_year()) == (1600, 1614)

  salted = leaf(game, 1608)
  expect salted.register.polders[1].salted_acres(salted.register.history, 1608) == 352
  expect clay_of(salted) == (3437, 987, 2450)
  expect game.atlas.news_on(1608) == ["The tide reached 2.3 m, and flooded Samphire Polder."]
  expect leaf(game, 1612).register.acres() == 697 and game.atlas.news_on(1612) == []
  expect leaf(game, 1613).register.acres() == 345 and clay_of(leaf(game, 1613)) == (3968, 972, 2996)
  expect game.atlas.news_on(1613) == [
    "The tide reached 2.9 m, and flooded Samphire Polder.",
    "Samphire Polder lies open to the sea. Close its dike to win it back.",
  ]
}

test "going on from a leaf forgets the later ones, and the same storm meets the better dike" {
  var game = new_game()
  play_to(edit game, 1612, time: 500)
  game.coast = leaf(game, 1611)
  game.atlas.cut_back(1611)
  expect clay_of(game.coast) == (3744, 987, 2757) and game.atlas.leaves.size == 12

  order_stroke(edit game.coast, round_both, job: :build(:winter))
  play_to(edit game, 1613)
  expect game.atlas.news_on(1612) is [won] and won.starts_with("St Anna Polder is won")
  expect game.atlas.news_on(1613) == ["The tide reached 2.9 m, and every polder stayed dry."]
  expect leaf(game, 1613).register.acres() == 1437
  expect clay_of(leaf(game, 1613)) == (4168, 2365, 1803)
}

test "each leaf is the very world that there was at the start of its year, before the reeve's order" {
  set_time_limit(4m)
  seed = each(1, 2)
  var game = new_game(seed, has_reeve: true), unrecorded = World(seed)
  play_to(edit game, 1625)
  for year in 1600..=1625 {
    expect are_just_alike(leaf(game, year), unrecorded)
    for tick in 0..600 {
      if tick % 200 == 0 { unrecorded.order(reeve.next_work(unrecorded)) }
      unrecorded.step()
    }
  }
}

test "a full atlas drops its oldest leaf for each new one" {
  set_time_limit(4m)
  var game = new_game()
  play_to(edit game, 1604)
  (early, news) = (copy game.coast, game.atlas.news_on(1604))
  play_to(edit game, 1819)
  expect game.atlas.first_year() == 1600
  play_to(edit game, 1823)
  expect (game.atlas.first_year(), game.atlas.leaves.size) == (1604, 220)
  expect are_just_alike(leaf(game, 1604), early) and are_just_alike(leaf(game, 1823), game.coast)
  expect news.size == 1 and game.atlas.news_on(1604) == news
}
