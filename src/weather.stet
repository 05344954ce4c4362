// Wind and waves as a message holds them: upper bounds in small whole steps, called levels.
must not panic

const million = 1_000_000
const knots_per_level = 2
const decimeters_per_level = 2

// These are far above any record, so a larger number is a mistake or a code for missing data.
pub type MicroKnots = Int where 0 <= it <= 300 * million
pub type MicroMeters = Int where 0 <= it <= 40 * million
pub type MicroDegrees = Int where 0 <= it <= 360 * million

pub type Level = u8

// This is the highest level, so the bound of anything that includes an unknown is unknown too.
pub const unknown: Level = 255

// The wave level where there's no sea. It's the lowest, so it never raises a bound.
pub const land: Level = 0

// A point of the compass, counted clockwise from north.
pub const compass_points = 16
pub type CompassPoint = u8 where it < compass_points

pub data Weather { wind: Level, wave: Level, from: CompassPoint }

pub const unknown_weather = Weather { wind: unknown, wave: unknown, from: 0 }

pub fn wind_level(speed: MicroKnots) -> Level {
  // The bound is never below the speed, and is less than 2 knots above it.
  claim wind_knots(result) is some(knots) and speed <= knots * million < speed + 2 * million

  u8(speed.ceil_div(knots_per_level * million))
}

pub fn wave_level(height: MicroMeters) -> Level {
  // The bound is never below the height, and is at most 0.2 m above it.
  claim wave_decimeters(result) is some(decimeters)
    and height <= decimeters * 100_000 <= height + 200_000

  // A flat sea gets the first level, since level 0 is land.
  u8(max(height.ceil_div(decimeters_per_level * 100_000), 1))
}

pub fn wind_knots(level: Level) -> Int? {
  if level == unknown { none } else { Int(level) * knots_per_level }
}

pub fn wave_decimeters(level: Level) -> Int? {
  if level == unknown or level == land { none } else { Int(level) * decimeters_per_level }
}

pub fn nearest_compass_point(direction: MicroDegrees) -> CompassPoint {
  u8((direction * compass_points + 180 * million) / (360 * million) % compass_points)
}

pub fn compass_name(point: CompassPoint) -> Str { compass_names[point] }

const compass_names: [Str; 16] = [
  "N", "NNE", "NE", "ENE", "E", "ESE", "SE", "SSE",
  "S", "SSW", "SW", "WSW", "W", "WNW", "NW", "NNW",
]

// Whether these are upper bounds for the other's wind and waves.
pub fn Weather.bounds(self, other: Weather) -> Bool { @wind >= other.wind and @wave >= other.wave }

// A bound that's been raised never shows less wind or lower waves, and never makes an unknown
// known.
pub proof fn a_bound_never_understates(bound: Weather, actual: Weather) {
  require bound.bounds(actual)

  claim if wind_knots(bound.wind) is some(shown) {
    wind_knots(actual.wind) is some(knots) and shown >= knots
  }

  claim if wave_decimeters(bound.wave) is some(shown) {
    actual.wave == land
      or (wave_decimeters(actual.wave) is some(decimeters) and shown >= decimeters)
  }
}
