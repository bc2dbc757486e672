import ./helpers { at }

test "cross ditches run along a polder's length" {
  slanting = Survey(List.filled_by(20, k => at(10 + k, 10 + k)))
  expect (slanting.along - vec2(0.7071, 0.7071)).length() < 0.01
  expect (slanting.place_of(slanting.in_plots(vec2(3, 4))) - vec2(3, 4)).length() < 0.01
}

test "the main drain is the furrow that's level with the outlet" {
  survey = Survey { origin: vec2(10.5, 10.5), along: vec2(1, 0) }
  lines = [at(16, 13), at(10, 13), at(11, 16)].map(cell => survey.line_through(cell, at(16, 2)))
  expect lines == [:main_drain, :furrow, :cross_ditch]
  expect survey.plot_of(at(9, 18)) == (-1, 1)
}
