fn tides_of_a_year(edit weather: Weather) -> List<Tide> {
  var tides = List<Tide>()
  for _ in 0..ticks_per_year {
    tides.push(weather.tide())
    weather.advance()
  }

  tides
}

test "each storm comes in the year foretold, and is exactly as high" {
  var weather = Weather(each(1, 2)), heights = List<Tide>()
  for _ in 0..80 {
    foretold = if weather.year() == weather.storm.year { weather.storm.height } else { 75 }
    tides = tides_of_a_year(edit weather)
    expect tides.max() == foretold and tides.min() == -95
    if foretold > 75 { heights.push(foretold) }
  }

  expect 16 <= heights.size <= 26 and heights.first() == 180 and heights.last() == 450
}

test "a storm that's called comes within two years, and the water never jumps" {
  var weather = Weather(1)
  for _ in 0..each(0, 270, 271, 450) { weather.advance() }
  before = weather.tide()
  weather.call_storm()
  expect weather.tide() == before
  expect (tides_of_a_year(edit weather) + tides_of_a_year(edit weather)).max() == 180
}
