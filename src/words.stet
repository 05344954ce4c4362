// How times, places and weather are written for people.
import time
import ./coverage { Axis, Coverage, degree, full_circle }
import ./weather {
  Level, Weather, compass_name, unknown, unknown_weather, wave_decimeters, wind_knots,
}

pub fn time_text(minute: Int) -> Text {
  moment = Moment.from_seconds(60 * minute)
  clock = time.time_of_day(moment)
  "{time.date(moment)}T{clock.hour.zero_pad(2)}:{clock.minute.zero_pad(2)}Z"
}

pub fn latitude_text(latitude: Int) -> Text { angle_text(latitude, "N", "S") }

pub fn longitude_text(longitude: Int) -> Text {
  east = longitude.floor_mod(full_circle)
  angle_text(if east > full_circle / 2 { east - full_circle } else { east }, "E", "W")
}

fn angle_text(angle: Int, positive: Str, negative: Str) -> Text {
  "{(F64(angle.abs()) / F64(degree)).to_fixed(2)}{if angle < 0 { negative } else { positive }}"
}

pub fn coverage_text(coverage: Coverage) -> Text {
  Coverage { hours, latitudes, longitudes } = coverage
  "Covers {time_text(60 * hours.start)} to {time_text(60 * hours.end())}, "
    + "{latitude_text(latitudes.start)} to {latitude_text(latitudes.end())}, "
    + "{longitudes_text(longitudes)}."
}

fn longitudes_text(axis: Axis) -> Text {
  if axis.end() - axis.start == full_circle { return "all longitudes" }
  "{longitude_text(axis.start)} east to {longitude_text(axis.end())}"
}

pub fn wind_text(knots: Int) -> Text { "{knots} kt" }
pub fn waves_text(decimeters: Int) -> Text { "{decimeters / 10}.{decimeters % 10} m" }

pub const weather_headings = "  from  max wind  max waves"

// Whether a line ends with the columns for this wind and these waves.
pub spec fn shows(line: [u8], weather: Weather) -> Bool {
  line.ends_with(
    wind_words(weather.wind).pad_start(10, ' ') + wave_words(weather.wave).pad_start(11, ' ')
  )
}

spec fn wind_words(level: Level) -> [u8] {
  knots = wind_knots(level) else return "unknown".bytes
  decimal(knots) + " kt".bytes
}

spec fn wave_words(level: Level) -> [u8] {
  decimeters = wave_decimeters(level) else return "unknown".bytes
  decimal(decimeters / 10) + ".".bytes + decimal(decimeters % 10) + " m".bytes
}

pub spec fn shows_unknown(line: [u8]) -> Bool { line.ends_with("   unknown    unknown") }

pub fn weather_columns(weather: Weather) -> Text {
  claim shows(result, weather)
  claim if weather.wind == unknown and weather.wave == unknown { shows_unknown(result) }

  (from, wind) = match wind_knots(weather.wind) {
    none => ("-", "unknown")
    some(0) => ("-", wind_text(0))
    some(knots) => (compass_name(weather.from), wind_text(knots))
  }

  waves = if wave_decimeters(weather.wave) is some(decimeters) {
    waves_text(decimeters)
  } else {
    "unknown"
  }

  from.pad_start(6) + wind.pad_start(10) + waves.pad_start(11)
}

expect weather_columns(Weather { wind: 17, wave: 21, from: 11 }) == "   WSW     34 kt      4.2 m"

expect weather_columns(Weather { wind: 0, wave: weather.land, from: 4 })
  == "     -      0 kt    unknown"

expect weather_columns(unknown_weather) == "     -   unknown    unknown"
expect time_text(24 * 60 + 5) == "1970-01-02T00:05Z"
expect latitude_text(-45_900) == "12.75S"
expect longitude_text(190 * degree) == "170.00W" and longitude_text(370 * degree) == "10.00E"
expect longitudes_text(Axis { start: degree, step: degree, cells: 360 }) == "all longitudes"
