// The calendar and the tides. A year is short here, and has one ebb and one flood. Every few years
// the flood is a storm tide, and those get higher as time goes on.
import bytes { Bytes }
import math { tau }
import random { Rng }
import shading { cos, smoothstep }
import ./land { Tide }

pub const ticks_per_year = 600
pub const first_year = 1600

// Times of the year, in ticks.
pub const harvest_time = 270
pub const high_water_time = 450

pub const usual_high_water = 75
const usual_low_water = -95

// No storm tops a sea wall, so any land can be made safe for good.
pub const worst_storm = 450

pub data Storm { year: Int, height: Tide }

pub type Weather { pub readonly tick: Size = 0, pub readonly storm: Storm, rng: Rng }
pub Weather is Bytes

pub fn Weather.new(seed: Int) -> Weather {
  Weather { storm: Storm { year: first_year + 3, height: 180 }, rng: random.stream(seed, 2) }
}

pub fn Weather.year(self) -> Int { first_year + @tick / ticks_per_year }

pub fn Weather.time_of_year(self) -> Int { @tick % ticks_per_year }

// Whether the forecast is one that could have been made.
pub fn Weather.is_plausible(self) -> Bool {
  @year() <= @storm.year <= @year() + 4 and 150 <= @storm.height <= worst_storm
}

pub fn Weather.advance(edit self) {
  @tick += 1
  if @year() <= @storm.year { return }
  year = @year() + @rng.between(2, 4)
  height = 200 + (year - first_year) * 2 / 5 * 10 + @rng.between(-3, 5) * 10
  @storm = Storm { year, height: height.clamp(150, worst_storm) }
}

// Brings the next storm on this year, or next year if it's too late for it to build up.
pub fn Weather.call_storm(edit self) {
  soonest = if @time_of_year() <= harvest_time { @year() } else { @year() + 1 }
  @storm.year = min(@storm.year, soonest)
}

// How hard it's blowing, from 0 to 1.
pub fn Weather.gale(self) -> F32 {
  // A storm comes after its year's harvest, so the next harvest is the next year's.
  claim if result > 0 { @time_of_year() > harvest_time }

  if @year() != @storm.year { return 0 }
  smoothstep(148, 30, F32((@time_of_year() - high_water_time).abs()))
}

pub fn Weather.tide(self) -> Tide {
  claim result < land.Grade.sea_wall.crest

  fullness = cos(F32(@time_of_year() - high_water_time) / ticks_per_year * tau) / 2 + 0.5
  usual = shading.mix(usual_low_water, usual_high_water, fullness)
  shading.mix(usual, F32(@storm.height), @gale())
    .round()
    .to_int_clamped(usual_low_water, worst_storm)
}
