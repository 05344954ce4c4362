// The ship's half: the `show`, `compare` and `boxes` commands.
import cli
import io
import ./chart { Chart, WeatherBox }
import ./coverage { Coverage, Extent, Minute, Position, is_covered }
import ./limits { Limits }
import ./mail { decode_either }
import ./options { CompareOptions, Positive, ShowOptions, Time }
import ./outlook { Outlook, Peak }
import ./route { Route }
import ./sheet { BadInput, has_column }
import ./track { Reading, Track, is_reached_in_period }
import ./weather { unknown, unknown_weather }
import ./words {
  coverage_text, latitude_text, longitude_text, shows, shows_unknown, time_text, weather_columns,
}

pub fn show(message: cli.File, track_file: cli.File, options: ShowOptions) {
  // Below the two headings, all that's printed is readings of the message that was read.
  claim if succeeds { print_readings called }
  claim after print_readings(_, _, _) returned _ { Console.print never called }
  claim before print_readings(shown, _, _) {
    Console.print.calls.size == 2
      and any read_chart(file) returned chart { file == message and shown == chart }
  }

  chart = read_chart(message)
  speeds: List<Positive> = if options.speed is some(knots) { [knots] } else { [] }
  passages = read_passages([track_file], options.depart, speeds)
  Console.print(coverage_text(chart.coverage))
  Console.print("time                  lat      lon{words.weather_headings}")
  print_readings(chart, passages[0].track, 60 * options.interval)
}

fn print_readings(chart: Chart, track: Track, interval: Int) {
  // Each line has what the lookup gives for that line's time and place.
  claim before Console.print(line) {
    any reading_line(reading) returned made {
      made == line and tells_weather_at(line, chart, reading.minute, reading.position)
    }
  }

  // No line has known weather for a place that the ship only reaches outside the message's period.
  claim before reading_line(reading) {
    reading.weather == unknown_weather or is_reached_in_period(reading, track, chart.coverage)
  }

  track.each_reading(chart, interval, reading => {
    line = reading_line(reading)
    prove reading.weather == chart.weather_at(reading.minute, reading.position)
    Console.print(line)
  })
}

spec fn tells_weather_at(line: [u8], chart: Chart, minute: Minute, position: Position) -> Bool {
  line.starts_with(place_columns(minute, position))
    and shows(line, chart.weather_at(minute, position))
    and (is_covered(chart.coverage, minute, position) or shows_unknown(line))
}

// A track at one speed, or at its own times.
type Passage { name: Text, knots: F64?, track: Track }

pub fn compare(message: cli.File, track_files: [cli.File], options: CompareOptions) {
  claim if fails { Console.print never called }

  // The verdicts are on the message that was read, by the limits that were given.
  claim if succeeds { print_outlooks called }
  claim before print_outlooks(judged, _, limits) {
    identical(limits.knots, options.wind_limit)
      and identical(limits.meters, options.wave_limit)
      and any read_chart(file) returned chart { file == message and judged == chart }
  }

  chart = read_chart(message)
  passages = read_passages(track_files, options.depart, options.speeds)
  Console.print(coverage_text(chart.coverage))
  Console.print(outlook_headings)
  print_outlooks(chart, passages, Limits { knots: options.wind_limit, meters: options.wave_limit })
}

fn print_outlooks(chart: Chart, passages: [Passage], limits: Limits) {
  // Each passage gets one line, which begins with its own verdict.
  claim Console.print.calls.size == passages.size
  claim before Console.print(line) {
    passages.get(Console.print.calls.size) is some(passage)
      and line.starts_with(Outlook.of(passage.track, chart, limits).verdict.name)
      and line.ends_with(passage.name)
  }

  for passage in passages {
    Console.print(outlook_line(passage, Outlook.of(passage.track, chart, limits)))
  }
}

pub fn list_boxes(message: cli.File) {
  // Below the two headings, all that's printed is the boxes of the message that was read.
  claim if succeeds { print_boxes called }
  claim after print_boxes(_) returned _ { Console.print never called }
  claim before print_boxes(shown) {
    Console.print.calls.size == 2
      and any read_chart(file) returned chart { file == message and shown == chart }
  }

  chart = read_chart(message)
  Console.print(coverage_text(chart.coverage))
  Console.print(
    "start              end                 south   north     west     east{words.weather_headings}"
  )
  print_boxes(chart)
}

fn print_boxes(chart: Chart) {
  // Each box gets one line, with its own edges and its own weather.
  claim Console.print.calls.size == chart.boxes.size
  claim before Console.print(line) {
    chart.boxes.get(Console.print.calls.size) is some(box)
      and line.starts_with(extent_columns(chart.coverage, box.extent))
      and shows(line, box.weather)
  }

  for box in chart.boxes { Console.print(box_line(chart.coverage, box)) }
}

fn read_chart(message: cli.File) -> Chart {
  claim if succeeds {
    any io.read(path, _) returned bytes {
      path == message.path() and decode_either(bytes) == result
    }
  }

  bytes = io.read(message.path())
  decode_either(bytes) catch refusal {
    fail BadInput { problem: refusal.text }.in_file(message.text())
  }
}

fn read_passages(files: [cli.File], depart: Time?, speeds: [Positive]) -> List<Passage> {
  var passages = List<Passage>()
  for file in files {
    passages.append(read_track(file, depart, speeds) catch BadInput(e) {
      fail e.in_file(file.text())
    })
  }

  if depart is not none and passages.all(passage => passage.knots is none) {
    problem = "the track has its own times, so --depart and --speed would do nothing"
    fail BadInput { problem }.in_file(files[0].text())
  }

  passages
}

// Returns one passage for a track that has its own times, or else one at each speed. The file is
// read just once, since it may be a pipe.
fn read_track(file: cli.File, depart: Time?, speeds: [Positive]) -> List<Passage> {
  (name, bytes) = (file.text(), io.read(file.path()))
  if depart is some(departure) and not has_column(bytes, "time") {
    route = Route.parse(bytes)
    speeds.map(knots => {
      Passage { name, knots, track: Track.at_speed(route, departure.minute, knots) }
    })
  } else {
    [Passage { name, knots: none, track: Track.parse(bytes) }]
  }
}

fn reading_line(reading: Reading) -> Text {
  claim result.starts_with(place_columns(reading.minute, reading.position))
  claim shows(result, reading.weather)
  claim if reading.weather.wind == unknown and reading.weather.wave == unknown {
    shows_unknown(result)
  }

  place_columns(reading.minute, reading.position) + weather_columns(reading.weather)
}

fn place_columns(minute: Minute, position: Position) -> Text {
  time_text(minute)
    + latitude_text(position.latitude).pad_start(8)
    + longitude_text(position.longitude).pad_start(9)
}

const outlook_headings = "verdict    speed  arrival            max wind  max waves    over  unknown  clear until        track"

fn outlook_line(passage: Passage, outlook: Outlook) -> Text {
  claim result.starts_with(outlook.verdict.name) and result.ends_with(passage.name)

  speed = if passage.knots is some(knots) { "{knots.to_fixed(1)} kt" } else { "-" }
  clear_until = if outlook.clear_until is some(minute) { time_text(minute) } else { "-" }
  outlook.verdict.name.pad_end(7)
    + column(speed, 9)
    + column(time_text(passage.track.arrival()), 19)
    + column(peak_text(outlook.wind, knots => "{knots} kt"), 10)
    + column(peak_text(outlook.waves, tenths => "{tenths / 10}.{tenths % 10} m"), 11)
    + column(duration_text(outlook.minutes_over), 8)
    + column(duration_text(outlook.minutes_unknown), 9)
    + column(clear_until.pad_end(17), 19)
    + "  {passage.name}"
}

fn column(entry: Str, width: Size) -> Text { " {entry}".pad_start(width) }

fn peak_text(peak: Peak, bound_text: fn(Int) -> Text) -> Text {
  highest = peak.highest else return "unknown"
  bound_text(highest) + if peak.has_unknown { "?" } else { "" }
}

fn duration_text(minutes: Int) -> Text { "{minutes / 60}:{(minutes % 60).zero_pad(2)}" }

fn box_line(coverage: Coverage, box: WeatherBox) -> Text {
  claim result.starts_with(extent_columns(coverage, box.extent)) and shows(result, box.weather)

  extent_columns(coverage, box.extent) + weather_columns(box.weather)
}

fn extent_columns(coverage: Coverage, extent: Extent) -> Text {
  Coverage { hours, latitudes, longitudes } = coverage
  "{time_text(60 * hours.edge(extent.times.low))}  {time_text(60 * hours.edge(extent.times.high))}"
    + latitude_text(latitudes.edge(extent.rows.low)).pad_start(8)
    + latitude_text(latitudes.edge(extent.rows.high)).pad_start(8)
    + longitude_text(longitudes.edge(extent.columns.low)).pad_start(9)
    + longitude_text(longitudes.edge(extent.columns.high)).pad_start(9)
}
