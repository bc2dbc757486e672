// The signs that move about: ships, gulls, sheep, the dike gang, and a sea serpent.
import shading { abs, cos, direction, modulo, random, sign, sin, smoothstep, vec2 }
import ../rules/grid { cell_count, center_of, columns }
import ../rules/world { World }
import ./scenery { luck }
import ./signs { Sign }

pub fn all(world: World, seconds: F32) -> List<Sign> {
  sheep(world, seconds)
    + gang(world, seconds)
    + [serpent(seconds)]
    + ships(seconds)
    + gulls(seconds)
}

// They cross the open sea in three lanes, and the middle one sails west.
fn ships(seconds: F32) -> List<Sign> {
  List.filled_by(3, lane => {
    heading: F32 = if lane == 1 { -1 } else { 1 }
    x = modulo(68 + F32(lane) * 47 + seconds * heading * (0.5 + F32(lane) * 0.11), columns + 20)
      - 10
    place = vec2(x, 16.4 + F32(lane) * 1.4 - x * 0.04)
    Sign {
      kind: :ship,
      place,
      size: heading * (2.8 + F32(lane) * 0.4),
      phase: seconds * 1.3 + F32(lane),
    }
  })
}

// It comes up for a few seconds in every minute or so.
fn serpent(seconds: F32) -> Sign {
  time = modulo(seconds, 67) - 22
  Sign {
    kind: :serpent,
    place: vec2(60 + time * 0.4, 22),
    size: 4.5,
    phase: smoothstep(4, 8, abs(time)),
  }
}

fn gulls(seconds: F32) -> List<Sign> {
  List.filled_by(21, k => {
    flock = F32(k % 3)
    middle =
      vec2(96 + sin(seconds * 0.021 + flock * 2.3) * 75, 50 + cos(seconds * 0.037 + flock * 4) * 16)
    circling = direction(seconds * (0.25 + random(k) * 0.3) + F32(k) * 2.4) * vec2(1.5, 0.8)
    Sign {
      kind: :gull,
      place: middle + circling * (1 + random(k + 50) * 3.5),
      size: 0.7,
      phase: seconds * 5 + F32(k),
    }
  })
}

// Small flocks graze the high marsh, and are taken in before the tide gets to them.
fn sheep(world: World, seconds: F32) -> List<Sign> {
  tide = world.weather.tide()
  var signs = List<Sign>()
  for cell in 0..cell_count by 7 {
    if luck(cell, 0) > 0.09 or not world.marsh.is_ripe(cell) or not world.land.is_open(cell) {
      continue
    }

    pasture = grid.cells_near(center_of(cell), 2.5)
    if not pasture.all(near => world.land.is_open(near) and world.land.bed[near] > 78) { continue }
    for k in 0..3 {
      stroll = seconds * 0.08 + F32(k) * 2.2 + luck(cell, 1) * 9
      place = center_of(cell) + direction(stroll) * (0.7 + F32(k) * 0.45)
      size = -sign(sin(stroll)) * 0.58 * smoothstep(110, 76, F32(tide))
      signs.push(Sign { kind: :sheep, place, size, phase: stroll * 14 })
    }
  }

  signs
}

// The gang stands at the next stakes, and leans on its spades while there's no clay.
fn gang(world: World, seconds: F32) -> List<Sign> {
  next = world.stakes.first() else return []
  pace: F32 = if world.land.cost(next) <= world.land.works.stock { 14 } else { 0 }
  var signs = List<Sign>()
  for k in 0..min(world.stakes.size, 6) by 2 {
    place = world.posts[world.stakes[k].cell] - vec2(0, 1)
    signs.push(Sign { kind: :digger, place, size: 1.1, phase: seconds * pace + F32(k) + 1.5 })
  }

  signs
}
