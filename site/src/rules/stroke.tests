import math { tau }
import random { Rng }
import shading { direction, vec2 }
import ./helpers { at, build, flats, ring }
import ./land { Grade }

// Builds or digs at once, with no stakes to wait for.
fn build_stroke(edit land: Land, path: [Vec2], job: Job = :build(:summer)) {
  build(edit land, posts_for(land, path, job).map(post => post.stake))
}

type Radius = Int where 6 <= it <= 30

test "a loop of any shape is watertight" (radii: [Radius; 7]) {
  var land = flats()
  build_stroke(
    edit land,
    List.filled_by(8, k => vec2(50.3, 40.6) + direction(F32(k) * tau / 7) * F32(radii[k % 7])),
  )
  expect land.is_enclosed(at(50, 40))
}

test "ends that stop just short of the shore are carried to it, and others aren't" {
  end: F32 = each(88.0, 85.0)
  var land = flats()
  build_stroke(edit land, [vec2(20, 88), vec2(30, 70), vec2(40, end)])
  expect land.is_enclosed(at(30, 85)) == (end == 88)
}

test "a shaky stroke along a dike raises it, and builds no second dike beside it" {
  var land = flats()
  build(edit land, ring(10, 10, 40, 30))
  build_stroke(edit land, [vec2(15, 9.5), vec2(25, 11.6), vec2(35, 9.8)], job: :build(:winter))
  expect land.grade(at(25, 10)) == :winter and land.grade(at(25, 30)) == :summer
  expect land.works.rises.count(rise => rise > 0) == 100
}

test "a stroke across a narrow gap fills it" {
  var land = flats()
  build(edit land, ring(10, 10, 40, 30) + [Stake { cell: at(25, 10), job: :remove }])
  build_stroke(edit land, [vec2(23.5, 10.5), vec2(27.5, 10.5)])
  expect land.is_enclosed(at(25, 20))
}

test "a gap of any width is closed by a stroke from side to side, however short" {
  var land = flats()
  (width, beyond) = (each(1..=8), F32(each(0, 1, 3, 8)))
  gap = List.filled_by(width, k => Stake { cell: at(25 + k, 10), job: :remove })
  build(edit land, ring(10, 10, 50, 30) + gap)
  y: F32 = each(9.3, 10.5, 11.7)
  build_stroke(edit land, [vec2(24.5 - beyond, y), vec2(25.5 + F32(width) + beyond, y)])
  expect land.is_enclosed(at(25, 20))
}

fn breach(edit land: Land, cell: Cell) {
  build(edit land, grid.around(cell).map(near => Stake { cell: near, job: :remove }))
}

test "a stroke all the way round a breached ring closes it" {
  var land = flats()
  path = [vec2(10.5, 10.5), vec2(40.5, 10.5), vec2(40.5, 30.5), vec2(10.5, 30.5), vec2(10.5, 10.5)]
  build_stroke(edit land, path)
  breach(edit land, at(25, 10))
  build_stroke(edit land, path, job: :build(:winter))
  expect land.sills[at(25, 20)] == 330
}

test "a stroke along a dike and on to the shore closes a gap between them" {
  var land = flats()
  build(edit land, ring(10, 60, 40, 95))
  breach(edit land, at(40, 90))
  build_stroke(edit land, [vec2(40.5, 70), vec2(40.5, 90.5)])
  expect land.is_enclosed(at(25, 80))
}

test "a shaky stroke along a breached dike raises and mends it, and builds no second dike" {
  var land = flats()
  build(edit land, ring(10, 10, 60, 30))
  breach(edit land, at(25, 10))
  build_stroke(
    edit land,
    [vec2(12, 9.5), vec2(25, 10.5), vec2(35, 9.6), vec2(58, 9.4)],
    job: :build(:winter),
  )
  expect land.is_enclosed(at(25, 20)) and land.grade(at(45, 10)) == :winter
  expect land.works.rises.count(rise => rise > 0) == 140
}

type Reach = Int where 14 <= it <= 30
type Tremble = Int where -7 <= it <= 7

test "however a dike is breached, tracing it makes it whole and tall, on its old line" (
  corners: [(Reach, Tremble, Tremble); 7],
  breaches: [u8; 2],
) {
  // It's a loop out on the flats, or it runs from shore to shore.
  is_ashore = each(false, true)
  middle = vec2(50.3, if is_ashore { 90.6 } else { 40.6 })
  turn: F32 = if is_ashore { tau / 14 } else { tau / 7 }
  line = List.filled_by(8, k => middle + direction(-F32(k) * turn) * F32(corners[k % 7].0))
  traced = List.filled_by(8, k => line[k] + vec2(F32(corners[k % 7].1), F32(corners[k % 7].2)) / 10)

  var land = flats()
  dike = posts_for(land, line, :build(:summer)).map(post => post.stake.cell)
  build_stroke(edit land, line)
  gaps = breaches.map(share => dike[Int(share) * (dike.size - 1) / 255])
  for gap in gaps { breach(edit land, gap) }

  build_stroke(edit land, traced, job: :build(:winter))
  expect land.sills[cell_under(middle - vec2(0, 3))] == 330
  for cell in cells_near(middle, 40).filter(cell => land.has_dike(cell) and not dike.has(cell)) {
    expect gaps.any(gap => (center_of(gap) - center_of(cell)).length() < 5)
  }
}

test "digging away a dike returns its clay" {
  var land = flats(loads: 700)
  build(edit land, ring(10, 10, 40, 30))
  build_stroke(edit land, [vec2(25.5, 10.5)], job: :remove)
  expect land.works.stock == 21 and not land.is_enclosed(at(25, 20))
}

type Slant = Int where -8 <= it <= 8

test "a stroke that overshoots an old dike is watertight, and leaves no stub in the fields" (
  slant: Slant,
) {
  var land = flats()
  build_stroke(edit land, [vec2(10, 89), vec2(30, 60), vec2(70, 75), vec2(80, 89)])
  fields = cells_near(vec2(45, 75), 40).filter(cell => land.is_enclosed(cell))
  build_stroke(edit land, [
    vec2(35, 65),
    vec2(38 + F32(slant), 45),
    vec2(62, 50),
    vec2(60 + F32(slant) / 3, 74.5),
  ])
  expect land.is_enclosed(at(52, 58)) and fields.all(cell => land.is_enclosed(cell))
}

test "a ring of sea wall that's begun in the fields is built all the way round" {
  var land = flats()
  build(edit land, ring(10, 60, 60, 95))
  build_stroke(
    edit land,
    [
      vec2(30.5, 63.5), vec2(26.5, 63.5), vec2(26.5, 45.5), vec2(34.5, 45.5), vec2(34.5, 63.5),
      vec2(30.5, 63.5),
    ],
    job: :build(:sea_wall),
  )
  expect land.sills[at(30, 50)] == 460
}

test "a dike across a narrow polder divides it, though the hand runs on into the sea" {
  var land = flats()
  build(edit land, ring(10, 84, 60, 95))
  build_stroke(edit land, [vec2(30.5, 89.5), vec2(30.5, 82.5)])
  expect [85, 87, 89].all(row => land.has_dike(at(30, row)))
}

test "a sea wall from shore to shore is built across the narrow polder that's in its way" {
  var land = flats()
  build(edit land, ring(10, 84, 60, 95))
  build_stroke(
    edit land,
    [vec2(20, 90.5), vec2(20, 70), vec2(40, 70), vec2(40, 90.5)],
    job: :build(:sea_wall),
  )
  expect land.sills[at(30, 75)] == 460
}

type Width = Int where 2 <= it <= 12

test "a wall that's closed keeps out every lower tide, whatever old polder it crosses" (
  reaches: [Reach; 7],
  width: Width,
) {
  var land = flats()
  is_ashore = each(false, true)
  middle = vec2(50.3, if is_ashore { 90.6 } else { 40.6 })
  turn: F32 = if is_ashore { tau / 14 } else { tau / 7 }
  line = List.filled_by(8, k => middle + direction(-F32(k) * turn) * F32(reaches[k % 7]))

  // The wall begins in the old polder, or on the shore behind it.
  (column, row) = (column_of(cell_under(line[0])), row_of(cell_under(line[0])))
  build(edit land, ring(column - width, row - width, column + width, row + width))
  build_stroke(edit land, line, job: :build(:sea_wall))
  expect land.sills[cell_under(middle - vec2(0, 3))] == 460
}

test "a stroke that strays off the map keeps to its edge" {
  posts = posts_for(flats(), [vec2(10, 20), vec2(-40, 30), vec2(10, 40)], :build(:summer))
  expect posts.size > 20 and posts.all(post => post.offset() < 0.71)
}

// ## Any stroke over any dikes

fn any_grade(edit rng: Rng) -> Grade { Grade.all[rng.below(3)] }

fn any_step(edit rng: Rng, longest: Int) -> Vec2 {
  direction(F32(rng.below(360)) * tau / 360) * F32(rng.between(0, longest * 10)) / 10
}

const heart = vec2(60.3, 45.6)

// A ring round the heart, of any grade, that others may cross and that may be breached. It's
// returned as a hand would trace it, trembling all the way and straying here and there.
fn trace_old_dikes(edit land: Land, edit rng: Rng) -> List<Vec2> {
  corners = List.filled_by(7, k => heart + direction(F32(k) * tau / 7) * F32(rng.between(18, 30)))
  line = corners + corners[..1]
  build_stroke(edit land, line, job: :build(any_grade(edit rng)))
  var traced = List<Vec2>()
  for k in 0..7 {
    for step in 0..7 { traced.push(line[k].mix(line[k + 1], F32(step) / 7)) }
  }

  for _ in 0..rng.below(4) {
    (place, step) = (traced[rng.below(traced.size)], any_step(edit rng, 12))
    if rng.chance(0.5) {
      breach(edit land, cell_under(place))
    } else {
      build_stroke(edit land, [place - step, place + step], job: :build(any_grade(edit rng)))
    }
  }

  for _ in 0..rng.below(4) {
    (from, stray) = (rng.below(traced.size - 2), any_step(edit rng, 5))
    for k in from..=from + rng.below(3) { traced[k] += stray }
  }

  traced.map(place => place + any_step(edit rng, 1) * 0.7)
}

test "a loop that's drawn over any dikes keeps out every tide below its own height" {
  set_time_limit(8m)
  var rng = random.new(each(1..=3))
  for _ in 0..100 {
    var land = flats()
    (traced, grade) = (trace_old_dikes(edit land, edit rng), any_grade(edit rng))
    build_stroke(edit land, traced + traced[..1], job: :build(grade))
    expect land.sills[cell_under(heart)] >= grade.crest
  }
}

// An end may be carried to a dike that it nearly meets, or be cut back from the fields.
fn round_end(land: Land, end: Vec2) -> List<Cell> {
  cells_near(end, if land.is_enclosed(cell_under(end)) { 11 } else { 3.2 })
}

// Whether cells that are this high lead from one end of a path to the other, close to it all the
// way.
fn is_walled_along(before: Land, land: Land, path: [Vec2], crest: Int) -> Bool {
  (starts, ends) = (round_end(before, path[0]), round_end(before, path[path.size - 1]))
  near_path = Set.of(path.flat_map(place => cells_near(place, 8)))
  var reached = Set<Cell>(), ahead = copy starts
  while ahead.pop() is some(cell) {
    if near_path.has(cell) and land.crest(cell) >= crest and reached.add(cell) {
      ahead.extend(grid.around(cell))
    }
  }

  ends.any(cell => reached.has(cell))
}

test "any other stroke over any dikes is as high as its grade from end to end" {
  set_time_limit(8m)
  var rng = random.new(each(1..=3))
  for _ in 0..100 {
    var land = flats()
    (traced, grade) = (trace_old_dikes(edit land, edit rng), any_grade(edit rng))
    part = traced[rng.below(10)..rng.between(15, 40)]
    path = [part[0] + any_step(edit rng, 8)] + part + [part[part.size - 1] + any_step(edit rng, 8)]
    before = copy land
    build_stroke(edit land, path, job: :build(grade))
    expect is_walled_along(before, land, path, grade.crest)
  }
}

test "a sea wall whose ends all but meet the shore isn't cut back to a lower dike on the way" {
  var land = flats()
  build(edit land, ring(10, each(82..=86), 60, 95))
  (west, east) = (each(F32(88.9), 89.5, 90.5), each(F32(88.9), 89.5))
  build_stroke(
    edit land,
    [vec2(20, west), vec2(20, 70), vec2(40, 70), vec2(40, east)],
    job: :build(:sea_wall),
  )
  expect land.sills[at(30, 75)] == 460
}

test "nor is one whose ends cross each other in the fields" {
  var land = flats()
  build(edit land, ring(10, 60, 60, 95))
  build_stroke(
    edit land,
    [vec2(32.5, 66.5), vec2(20.5, 54.5), vec2(30.5, 40.5), vec2(39.5, 54.5), vec2(27.5, 66.5)],
    job: :build(:sea_wall),
  )
  expect land.sills[at(30, 50)] == 460
}

test "nor is one that traces a ring, and crosses itself in the fields" {
  var land = flats()
  build(edit land, ring(10, 10, 70, 60))
  round: List<Vec2> = [vec2(10.5, 10.5), vec2(10.5, 60.5), vec2(70.5, 60.5), vec2(70.5, 10.5)]
  path = [vec2(43.5, 16.5), vec2(36.5, 10.5)] + round + [vec2(45.5, 10.5), vec2(38.5, 16.5)]
  build_stroke(edit land, path, job: :build(:sea_wall))
  expect land.sills[at(40, 40)] == 460
}
