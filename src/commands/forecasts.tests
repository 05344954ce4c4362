// Writes the forecast files that the commands' tests pack.

pub const forecast_header = "time,lat,lon,wind_kt,wind_from,wave_m\n"

// Hours are counted from 2027-01-07T00:00Z. `weather` is the last three columns, as in "10,90,1".
pub fn forecast_line<Angle: Shown>(hour: Int, north: Angle, east: Angle, weather: Str) -> Text {
  "2027-01-{(7 + hour / 24).zero_pad(2)}T{(hour % 24).zero_pad(2)}:00Z,{north},{east},{weather}\n"
}

// Has a line for each hour, latitude and longitude, which are what `weather_at` takes.
pub fn forecast_text<Angle: Shown>(
  hours: [Int],
  latitudes: [Angle],
  longitudes: [Angle],
  weather_at: fn(Int, Angle, Angle) -> Text,
) -> Text {
  var text: Text = forecast_header
  for hour in hours {
    for north in latitudes {
      for east in longitudes {
        text.add(forecast_line(hour, north, east, weather_at(hour, north, east)))
      }
    }
  }

  text
}

// Returns each whole degree from the first to the last.
pub fn degrees(first: Int, last: Int) -> List<Int> {
  List.filled_by(last - first + 1, at => first + at)
}

// A forecast of the one cell from 0°N 0°E to 1°N 1°E, whose weather never changes.
pub fn one_cell_forecast(hours: [Int], weather: Str) -> Text {
  forecast_text(hours, [0, 1], [0, 1], (_, _, _) => weather)
}
