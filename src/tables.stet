// The layout of the tables that `show`, `compare` and `boxes` print, in that order.
import ./chart { WeatherBox }
import ./coverage { Coverage, Extent, Minute, Position }
import ./outlook { Outlook, Peak }
import ./passage { Passage }
import ./track { Reading }
import ./weather { unknown }
import ./words {
  latitude_text, longitude_text, shows, shows_unknown, time_text, waves_text, weather_columns,
  weather_headings, wind_text,
}

pub const reading_headings = "time                  lat      lon{weather_headings}"

pub fn reading_line(reading: Reading) -> Text {
  claim result.starts_with(place_columns(reading.minute, reading.position))
  claim shows(result, reading.weather)
  claim if reading.weather.wind == unknown and reading.weather.wave == unknown {
    shows_unknown(result)
  }

  place_columns(reading.minute, reading.position) + weather_columns(reading.weather)
}

pub fn place_columns(minute: Minute, position: Position) -> Text {
  time_text(minute)
    + latitude_text(position.latitude).pad_start(8)
    + longitude_text(position.longitude).pad_start(9)
}

pub const outlook_headings = "verdict    speed  arrival            max wind  max waves    over  unknown  clear until        track"

pub fn outlook_line(passage: Passage, outlook: Outlook) -> Text {
  claim result.starts_with(outlook.verdict.name) and result.ends_with(passage.name)

  speed = match passage.pace {
    :own_times => "-"
    :speed(knots) => "{knots.to_fixed(1)} kt"
  }

  clear_until = if outlook.clear_until is some(minute) { time_text(minute) } else { "-" }
  outlook.verdict.name.pad_end(7)
    + column(speed, 9)
    + column(time_text(passage.track.arrival()), 19)
    + column(peak_text(outlook.wind, wind_text), 10)
    + column(peak_text(outlook.waves, waves_text), 11)
    + column(duration_text(outlook.minutes_over), 8)
    + column(duration_text(outlook.minutes_unknown), 9)
    + column(clear_until.pad_end(17), 19)
    + "  {passage.name}"
}

fn column(entry: Str, width: Size) -> Text { " {entry}".pad_start(width) }

fn peak_text(peak: Peak, bound_text: fn(Int) -> Text) -> Text {
  highest = peak.highest else return "unknown"
  bound_text(highest) + if peak.has_unknown { "?" } else { "" }
}

fn duration_text(minutes: Int) -> Text { "{minutes / 60}:{(minutes % 60).zero_pad(2)}" }

pub const box_headings =
  "start              end                 south   north     west     east{weather_headings}"

pub fn box_line(coverage: Coverage, box: WeatherBox) -> Text {
  claim result.starts_with(extent_columns(coverage, box.extent)) and shows(result, box.weather)

  extent_columns(coverage, box.extent) + weather_columns(box.weather)
}

pub fn extent_columns(coverage: Coverage, extent: Extent) -> Text {
  Coverage { hours, latitudes, longitudes } = coverage
  "{time_text(60 * hours.edge(extent.times.low))}  {time_text(60 * hours.edge(extent.times.high))}"
    + latitude_text(latitudes.edge(extent.rows.low)).pad_start(8)
    + latitude_text(latitudes.edge(extent.rows.high)).pad_start(8)
    + longitude_text(longitudes.edge(extent.columns.low)).pad_start(9)
    + longitude_text(longitudes.edge(extent.columns.high)).pad_start(9)
}
