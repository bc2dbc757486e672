expect [0, 1, 100, 200, 400].map(rise => loads_in(rise)) == [0, 1, 3, 8, 24]

test "raising a dike costs only the difference, and removing it gives everything back" {
  var works = Earthworks()
  works.dig(10)
  expect works.reshape(7, 100) and works.stock == 7
  expect works.reshape(7, 200) and works.stock == 2 and works.in_dikes() == 8
  expect works.reshape(7, 0) and works.stock == 10 and works.dug == 10
}

test "the last load can be spent, but no more" {
  var works = Earthworks()
  works.dig(3)
  expect works.reshape(0, 100)
  expect not works.reshape(1, 1)
  expect works.rises[1] == 0
}
