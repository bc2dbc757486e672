// Lines to draw on the first coast.
import shading { Vec2, vec2 }

pub const from_the_sluice: List<Vec2> = [
  vec2(112.5, 79.5), vec2(112.5, 68.5), vec2(130.5, 68.5), vec2(134.5, 92.5),
]

pub const round_both: List<Vec2> = [
  vec2(62.5, 91.5), vec2(66.5, 70.5), vec2(130.5, 70.5), vec2(134.5, 92.5),
]

pub const round_the_sluice: List<Vec2> = [
  vec2(110.5, 79.5), vec2(110.5, 75.5), vec2(114.5, 75.5), vec2(114.5, 79.5),
]

pub const across_samphire: List<Vec2> = [vec2(104.5, 77.5), vec2(104.5, 86.5)]
pub const across_oldland: List<Vec2> = [vec2(104.5, 85.5), vec2(104.5, 97)]
pub const across_half_of_oldland: List<Vec2> = [vec2(91.5, 88.5), vec2(91.5, 98)]

// A ring out on the flats, with 7 by 5 cells inside it.
pub const small_ring: List<Vec2> = [
  vec2(80.5, 50.5), vec2(88.5, 50.5), vec2(88.5, 56.5), vec2(80.5, 56.5), vec2(80.5, 50.5),
]

// One with 19 by 11 cells inside it. The hand stops two cells short of where it began.
pub const large_ring: List<Vec2> = [
  vec2(80.5, 50.5), vec2(100.5, 50.5), vec2(100.5, 62.5), vec2(80.5, 62.5), vec2(80.5, 52.5),
]
