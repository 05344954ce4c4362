// The ship's half: the `show` and `boxes` commands.
import cli
import io
import ./chart { Chart, WeatherBox }
import ./coverage { Coverage }
import ./decoder { decode }
import ./options { ShowOptions }
import ./route { Route }
import ./sheet { BadInput }
import ./track { Reading, Track }
import ./words { coverage_text, latitude_text, longitude_text, time_text, weather_columns }

pub fn show(message: cli.File, track_file: cli.File, options: ShowOptions) {
  chart = read_chart(message)
  track = read_track(io.read(track_file.path()), options) catch BadInput(e) {
    fail e.in_file(track_file.text())
  }

  Console.print(coverage_text(chart.coverage))
  Console.print("time                  lat      lon{words.weather_headings}")
  track.each_reading(chart, 60 * options.interval, reading => Console.print(reading_line(reading)))
}

pub fn list_boxes(message: cli.File) {
  chart = read_chart(message)
  Console.print(coverage_text(chart.coverage))
  Console.print(
    "start              end                 south   north     west     east{words.weather_headings}"
  )
  for box in chart.boxes { Console.print(box_line(chart.coverage, box)) }
}

fn read_chart(message: cli.File) -> Chart {
  bytes = io.read(message.path())
  decode(bytes) catch refusal {
    fail BadInput { problem: refusal.text }.in_file(message.text())
  }
}

fn read_track(file: [u8], options: ShowOptions) -> Track {
  if options.depart is some(departure) and options.speed is some(knots) {
    Track.at_speed(Route.parse(file), departure.minute, knots)
  } else {
    Track.parse(file)
  }
}

fn reading_line(reading: Reading) -> Text {
  time_text(reading.minute)
    + latitude_text(reading.position.latitude).pad_start(8)
    + longitude_text(reading.position.longitude).pad_start(9)
    + weather_columns(reading.weather)
}

fn box_line(coverage: Coverage, box: WeatherBox) -> Text {
  Coverage { hours, latitudes, longitudes } = coverage
  extent = box.extent
  "{time_text(60 * hours.edge(extent.times.low))}  {time_text(60 * hours.edge(extent.times.high))}"
    + latitude_text(latitudes.edge(extent.rows.low)).pad_start(8)
    + latitude_text(latitudes.edge(extent.rows.high)).pad_start(8)
    + longitude_text(longitudes.edge(extent.columns.low)).pad_start(9)
    + longitude_text(longitudes.edge(extent.columns.high)).pad_start(9)
    + weather_columns(box.weather)
}
