import ./grid { column_of, row_of }
import ./helpers { at }

// Flat ground, with square walls at these distances from (50, 50), and of these heights.
fn rings(walls: [(Int, Level)]) -> Layer<Level> {
  List.filled_by(cell_count, cell => {
    distance = max((column_of(cell) - 50).abs(), (row_of(cell) - 50).abs())
    walls.first_where(wall => wall.0 == distance)?.1 else 0
  })
}

test "an inner ring keeps out a tide that tops the outer one" {
  found = sills(rings([(20, 200), (10, 300)]))
  expect [25, 30, 35, 40, 50].map(column => found[at(column, 50)]) == [0, 200, 200, 300, 300]
}

test "a low inner ring is as safe as the ring around it" {
  expect sills(rings([(20, 300), (10, 200)]))[at(50, 50)] == 300
}

test "a ring is only as good as its lowest cell" {
  var heights = rings([(10, 300)])
  heights[at(55, 60)] = 120
  expect sills(heights)[at(50, 50)] == 120
}

test "water doesn't pass between cells that only meet at a corner" {
  var heights = rings([(10, 300)])
  heights[at(40, 40)] = 0
  expect sills(heights)[at(41, 41)] == 300
}
