import shading { vec2 }
import ../rules/coasts { coast_after }
import ../rules/drainage { check_drainage }
import ../rules/grid { cell_under }
import ../rules/paths {
  across_oldland, across_samphire, from_the_sluice, round_both, round_the_sluice,
}

// Goes down the lines that are drawn, for as long as one begins where the last ended.
fn end_of(drawn: [Ditch], first: Ditch) -> Vec2 {
  var reached: List<Vec2> = [first.to], done = 0
  while reached.get(done) is some(place) {
    onward = drawn.filter(ditch => ditch.from == place and ditch.width >= first.width)
    if onward.is_empty() { return place }
    reached.extend(onward.map(ditch => ditch.to).filter(next => not reached.has(next)))
    done += 1
  }

  panic("the ditch goes round in a circle")
}

test "every ditch that's drawn runs on to the sea, with no gap and no narrowing" {
  coast = each(
    World(each(1..=7)),
    coast_after([from_the_sluice]),
    coast_after([round_both]),
    coast_after([round_both, across_samphire]),
    coast_after([across_oldland]),
    coast_after([round_the_sluice]),
  )

  check_drainage(coast.land, coast.register.polders)
  drawn = all(coast)
  for ditch in drawn { expect coast.land.is_open(cell_under(end_of(drawn, ditch))) }
}

test "a cut is drawn all the way across the rough grass" {
  // Four walls divide a ring into a small polder and the eight pockets round it.
  coast = coast_after([
    [vec2(90.5, 66.5), vec2(98.5, 66.5), vec2(98.5, 75.5), vec2(90.5, 75.5), vec2(90.5, 66.5)],
    [vec2(92.5, 66.5), vec2(92.5, 75.5)],
    [vec2(96.5, 66.5), vec2(96.5, 75.5)],
    [vec2(86.5, 68.5), vec2(102.5, 68.5)],
    [vec2(86.5, 73.5), vec2(102.5, 73.5)],
  ])

  expect coast.register.polders[2].outlet.passage == :cut
  expect all(coast).any(ditch => ditch.from == vec2(93.5, 69.5) and ditch.to == vec2(93.5, 65.5))
}
