import ./grid { column_of, row_of }
import ./helpers { at }

// Reads a picture in which each digit is a cell, and says how hard it is to dig there.
fn efforts_in(picture: [Str]) -> Map<Cell, Int> {
  var efforts = Map<Cell, Int>()
  for row, line in picture {
    for column, mark in line.bytes {
      if mark.to_digit(10) is some(effort) { efforts[at(column, row)] = effort }
    }
  }

  efforts
}

fn ditches(drains: Drains) -> List<Cell> {
  var dug = List<Cell>()
  for k, course in drains.courses {
    if drains.flows[k] > 0 { dug.push(course.cell) }
  }

  dug
}

test "a ditch goes the long way round if that's easier" {
  var drains = Drains(at(0, 0), efforts_in(["191", "111"]))
  drains.divide(cell => (if cell == at(2, 0) { 1 } else { 0 }, 0))
  expect ditches(drains) == [at(0, 0), at(0, 1), at(1, 1), at(2, 1), at(2, 0)]
  expect drains.flows[0] == 2
}

test "a plot that's cut in two makes two fields" {
  var drains = Drains(at(0, 0), efforts_in(["111", "1 1"]))
  drains.divide(cell => (0, row_of(cell)))
  expect drains.fields.map(field => field.cells.map(column_of)) == [[0, 1, 2], [0], [2]]
}

test "fields that are led to a new outlet keep their shapes, and drain from their nearest corners" {
  efforts = efforts_in(["1111"])
  var before = Drains(at(0, 0), efforts), after = Drains(at(3, 0), efforts)
  before.divide(cell => (column_of(cell) / 2, 0))
  after.serve(before.fields)
  expect after.fields.map(field => field.cells.map(column_of)) == [[0, 1], [2, 3]]
  expect after.fields.map(field => column_of(after.courses[field.mouth].cell)) == [1, 3]
  expect after.flows == [2, 1, 1, 0]
}
