// Reads a forecast's samples, and finds the grid that they lie on.
import ./coverage { Axis, Coverage, full_circle }
import ./layout
import ./numbers { millionths_in }
import ./sample { Sample, SampleWeather, blank_weather, wind_deciknots }
import ./sheet { BadInput, Sheet, is_place_in, parse_minute }
import ./weather {
  Weather, land, nearest_compass_point, unknown, wave_decimeters, wave_level, wind_knots,
}

pub type Forecast {
  pub readonly samples: List<Sample>,
  pub readonly hours: List<Int>,
  pub readonly coverage: Coverage,
}
  // `hours` lists the times that have samples, in order.
  claim is_rising(@hours)
  claim every sample in @samples { @hours.has(sample.hour) }

  // Every sample is on the grid's lines, and none falls between them.
  claim @hours.size >= 2
    and @hours[0] == @coverage.hours.start
    and @hours[@hours.size - 1] == @coverage.hours.end()
  claim every hour in @hours { is_on_line(@coverage.hours, hour) }
  claim every sample in @samples { is_on_line(@coverage.latitudes, sample.latitude) }
  claim every sample in @samples { is_on_meridian(@coverage.longitudes, sample.longitude) }
  claim @coverage.longitudes.cells * @coverage.longitudes.step <= full_circle

pub spec fn is_rising(values: [Int]) -> Bool {
  every j in 0..values.size {
    every i in 0..j { values[i] < values[j] }
  }
}

pub spec fn is_on_line(axis: Axis, value: Int) -> Bool {
  (value - axis.start).floor_mod(axis.step) == 0
}

// Beyond an axis of longitudes, its lines needn't meet up with themselves.
pub spec fn is_on_meridian(axis: Axis, longitude: Int) -> Bool {
  eastward = (longitude - axis.start).floor_mod(full_circle)
  eastward > axis.cells * axis.step or eastward % axis.step == 0
}

table Column | heading: Str {
  time       | "time"
  latitude   | "lat"
  longitude  | "lon"
  wind       | "wind_kt"
  from       | "wind_from"
  wave       | "wave_m"
}

// Reads the samples of one file.
pub unique type SampleReader { sheet: Sheet, last_time: List<u8>, last_hour: i32? }
  claim if @last_hour is some(hour) { is_hour_in(hour, @last_time) }

pub fn SampleReader.new() -> SampleReader {
  sheet = Sheet(Column.all.map(column => "{column.heading}"))
  SampleReader { sheet, last_time: [], last_hour: none }
}

// Returns none for the header or a blank line.
pub fn SampleReader.read(edit self, line: [u8]) -> Sample? {
  // The sample has the line's time and place, and no less than its wind and waves.
  claim if succeeds and result is some(sample) {
    is_hour_in(sample.hour, @sheet.cell(Int(Column.time)))
      and is_place_in(
        sample.latitude,
        sample.longitude,
        @sheet.cell(Int(Column.latitude)),
        @sheet.cell(Int(Column.longitude)),
      )
      and bounds_wind_in(sample.weather.rounded(), @sheet.cell(Int(Column.wind)))
      and bounds_waves_in(sample.weather.rounded(), @sheet.cell(Int(Column.wave)))
  }

  if not @sheet.add_line(line) { return none }
  hour = @hour()
  position = @sheet.position(Int(Column.latitude))
  Sample {
    hour,
    latitude: i32(position.latitude),
    longitude: i32(position.longitude),
    weather: weather_in(@sheet),
  }
}

spec fn is_hour_in(hour: Int, text: [u8]) -> Bool {
  parse_minute(text) is some(minute) and minute == 60 * hour
}

spec fn bounds_wind_in(weather: Weather, text: [u8]) -> Bool {
  if is_blank(text) { return weather.wind == unknown }
  wind_knots(weather.wind) is some(knots) and knots * 1_000_000 >= millionths_in(text)
}

spec fn bounds_waves_in(weather: Weather, text: [u8]) -> Bool {
  if is_blank(text) { return weather.wave == unknown }
  if text == "land".bytes { return weather.wave == land }
  wave_decimeters(weather.wave) is some(decimeters) and decimeters * 100_000 >= millionths_in(text)
}

spec fn is_blank(text: [u8]) -> Bool {
  text.size == 0 or text == "NA".bytes or text.equals_no_case_ascii("nan")
}

// Most lines have the same time as the one before, so it isn't parsed again.
fn SampleReader.hour(edit self) -> i32 {
  claim if succeeds { is_hour_in(result, @sheet.cell(Int(Column.time))) }

  text = @sheet.cell(Int(Column.time))
  if @last_hour is some(hour) and text == @last_time { return hour }
  minute = @sheet.minute(Int(Column.time))
  if minute % 60 != 0 { fail @sheet.mistake("a forecast's time must be on the hour") }
  @last_time.clear()
  @last_time.extend(text)
  @last_hour = i32(minute / 60)
  i32(minute / 60)
}

fn weather_in(sheet: Sheet) -> SampleWeather {
  claim if succeeds {
    bounds_wind_in(result.rounded(), sheet.cell(Int(Column.wind)))
  }

  claim if succeeds {
    bounds_waves_in(result.rounded(), sheet.cell(Int(Column.wave)))
  }

  wave = if sheet.is_missing(Int(Column.wave)) {
    unknown
  } else if sheet.cell(Int(Column.wave)) == "land".bytes {
    land
  } else {
    wave_level(sheet.millionths(Int(Column.wave), 0, 40))
  }

  if sheet.is_missing(Int(Column.wind)) { return SampleWeather { ..blank_weather, wave } }
  SampleWeather {
    deciknots: wind_deciknots(sheet.millionths(Int(Column.wind), 0, 300)),
    wave,
    from: nearest_compass_point(sheet.millionths(Int(Column.from), 0, 360)),
  }
}

// Points that aren't evenly spaced only fit a very fine grid, which would be nearly empty.
const most_points_per_sample = 100

pub fn Forecast.of(take samples: List<Sample>) -> Forecast {
  claim if succeeds { result.samples == old samples }

  hours = distinct_values(samples, sample => sample.hour)
  latitudes = distinct_values(samples, sample => sample.latitude)
  longitudes = distinct_values(samples, sample => sample.longitude)
  if hours.size < 2 or latitudes.size < 2 or longitudes.size < 2 {
    fail BadInput { problem: "the forecast needs at least two times, latitudes and longitudes" }
  }

  coverage = Coverage {
    hours: axis_through(hours),
    latitudes: axis_through(latitudes),
    longitudes: axis_around(longitudes),
  }

  if layout.map_size(coverage) > most_points_per_sample * samples.size / coverage.hours.cells {
    problem = "the forecast's rows don't lie on one evenly spaced grid, "
      + "whose steps must be whole seconds of arc"
    fail BadInput { problem }
  }

  Forecast { samples, hours, coverage }
}

fn distinct_values(samples: [Sample], value_of: fn(Sample) -> i32) -> List<Int> {
  claim is_rising(result)
  claim every sample in samples { result.has(value_of(sample)) }

  var values = Set<Int>(), previous: i32? = none
  for sample in samples {
    invariant if previous is some(value) { values.has(value) }

    if value_of(sample) != previous { values.add(value_of(sample)) }
    previous = value_of(sample)
  }

  values.keys().sorted()
}

// Returns the coarsest axis that has an edge at each of these sorted values.
fn axis_through(values: [Int]) -> Axis {
  claim result.start == values[0] and result.end() == values[values.size - 1]
  claim every value in values { is_on_line(result, value) }

  var step = 0
  for at, value in values {
    invariant every earlier in values[..at] { divides(step, earlier - values[0]) }

    step = step.gcd(value - values[0])
  }

  Axis { start: values[0], step, cells: (values[values.size - 1] - values[0]) / step }
}

spec fn divides(divisor: Int, number: Int) -> Bool {
  if divisor == 0 { number == 0 } else { number.floor_mod(divisor) == 0 }
}

// A forecast that goes all the way around also has a cell from its last longitude to its first.
fn axis_around(longitudes: [Int]) -> Axis {
  claim every longitude in longitudes { is_on_meridian(result, longitude) }
  claim result.cells * result.step <= full_circle

  // It needn't begin after the widest gap. Steps of 0.7° from 0° end at 359.8°, and leave the
  // narrowest. So each size of gap is tried, to find the axis with the fewest cells.
  var axis = axis_from(longitudes[0], longitudes), gaps = Set<Int>()
  for at in 1..longitudes.size {
    if not gaps.add(longitudes[at] - longitudes[at - 1]) { continue }
    other = axis_from(longitudes[at], longitudes)
    if (other.cells, other.step) < (axis.cells, axis.step) { axis = other }
  }

  if (axis.cells + 1) * axis.step == full_circle {
    Axis { ..axis, cells: axis.cells + 1 }
  } else {
    axis
  }
}

// Returns the coarsest axis that runs east from one of these longitudes through all the others.
fn axis_from(west: Int, longitudes: [Int]) -> Axis {
  claim every longitude in longitudes { has_meridian(result, longitude) }
  claim result.cells * result.step < full_circle

  axis_through(longitudes.map(east => west + (east - west).floor_mod(full_circle)).sorted())
}

// Whether a longitude is within an axis, and on one of its lines.
spec fn has_meridian(axis: Axis, longitude: Int) -> Bool {
  eastward = (longitude - axis.start).floor_mod(full_circle)
  eastward <= axis.cells * axis.step and eastward % axis.step == 0
}
