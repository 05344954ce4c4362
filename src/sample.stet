// What one line of a forecast gives. Its wind is kept in tenths of a knot until it's been combined
// into a cell, since levels are too coarse to tell which sample has the strongest.
must not panic

import ./weather { CompassPoint, Level, MicroKnots, Weather, unknown, wind_level }

// The weather at one grid point and time. There may be tens of millions, so the fields are narrow.
pub data Sample { hour: i32, latitude: i32, longitude: i32, weather: SampleWeather }

// As with levels, unknown is the highest.
pub type Deciknots = u16 where it <= 3000 or it == unknown_deciknots
pub const unknown_deciknots: u16 = 65_535

pub fn wind_deciknots(speed: MicroKnots) -> Deciknots {
  claim speed <= result * 100_000 < speed + 100_000

  // Rounding to deciknots on the way doesn't change a speed's level.
  claim level_of_deciknots(result) == wind_level(speed)

  u16(speed.ceil_div(100_000))
}

fn level_of_deciknots(deciknots: Deciknots) -> Level {
  if deciknots == unknown_deciknots { unknown } else { wind_level(Int(deciknots) * 100_000) }
}

pub data SampleWeather { deciknots: Deciknots, wave: Level, from: CompassPoint }

pub const blank_weather = SampleWeather { deciknots: unknown_deciknots, wave: unknown, from: 0 }

pub fn SampleWeather.rounded(self) -> Weather {
  Weather { wind: level_of_deciknots(@deciknots), wave: @wave, from: @from }
}

// Returns the stronger wind, with its direction, and the higher waves.
pub fn SampleWeather.worst(self, other: SampleWeather) -> SampleWeather {
  claim result.rounded().bounds(@rounded()) and result.rounded().bounds(other.rounded())

  windier = if other.is_windier_than(self) { other } else { self }
  SampleWeather { ..windier, wave: max(@wave, other.wave) }
}

// Of two equal winds, the first clockwise from north counts as the stronger.
fn SampleWeather.is_windier_than(self, other: SampleWeather) -> Bool {
  @deciknots > other.deciknots or (@deciknots == other.deciknots and @from < other.from)
}
