// Finds a good line for the next dike: one that takes in the most ripe marsh for its length.
import shading { Vec2, vec2 }
import ./grid { columns, rows }
import ./land { Land }
import ./marsh { Marsh }

// In cells. A new dike stands well out from the old one, even where the marsh is thin.
const shallowest_advance = 9
const deepest_advance = 14
const least_mean_marsh = 5

// Where the mainland ends in one column, where the ripe marsh in front of it ends, and how many
// acres of it there are.
data Front { shore: Int, edge: Int, marsh: Int }

// The best line that stays between two columns, if there's enough marsh there to be worth a dike.
pub fn best_line(land: Land, marsh: Marsh, west: Int = 3, east: Int = columns - 3) -> List<Vec2>? {
  fronts = List.filled_by(columns, column => front_at(land, marsh, column))
  var best: List<Vec2>? = none, best_worth: F32 = 0
  for left in west..east by 2 {
    for width in [26, 34, 42] {
      right = left + width
      if right > east or hugs_a_dike(fronts, left, right) { continue }
      acres = fronts[left..right].sum(front => front.marsh)
      line = cut_corners(line_round(fronts, left, right))
      worth = F32(acres) / length_of(line)
      if acres >= least_mean_marsh * width and worth > best_worth {
        (best, best_worth) = (line, worth)
      }
    }
  }

  best
}

fn front_at(land: Land, marsh: Marsh, column: Int) -> Front {
  var shore = rows - 1
  while shore > 0 and not land.is_open((shore - 1) * columns + column) { shore -= 1 }

  var edge = shore, ripe = 0
  for row in reverse max(shore - deepest_advance, 2)..shore {
    cell = row * columns + column
    if land.is_open(cell) and marsh.is_ripe(cell) { (edge, ripe) = (row, ripe + 1) }
  }

  Front { shore, edge: min(edge, shore - shallowest_advance), marsh: ripe }
}

// Leaves the shore, follows the edge of the marsh in a few straight reaches, and comes back.
fn line_round(fronts: [Front], left: Int, right: Int) -> List<Vec2> {
  reaches = (right - left) / 9
  var line: List<Vec2> = [vec2(F32(left), F32(fronts[left].shore)) + 0.5]
  for k in 0..=reaches {
    column = left + 3 + (right - left - 6) * k / reaches
    edge = F32(fronts[column - 2..column + 3].sum(front => front.edge)) / 5
    line.push(vec2(F32(column) + 0.5, edge - 0.5))
  }

  line.push(vec2(F32(right), F32(fronts[right].shore)) + 0.5)
  line
}

// Whether an end of the line would run alongside an older dike, with only a sliver between them.
fn hugs_a_dike(fronts: [Front], left: Int, right: Int) -> Bool {
  max(fronts[left].shore - fronts[left + 7].shore, fronts[right].shore - fronts[right - 7].shore)
    > 6
}

fn cut_corners(line: [Vec2]) -> List<Vec2> {
  var rounded: List<Vec2> = [line[0]]
  for k in 1..line.size - 1 {
    rounded.extend([line[k].mix(line[k - 1], 0.25), line[k].mix(line[k + 1], 0.25)])
  }

  rounded + line[line.size - 1..]
}

fn length_of(line: [Vec2]) -> F32 {
  var length: F32 = 0
  for k in 1..line.size { length += (line[k] - line[k - 1]).length() }
  length
}
