// The ship's half: the `show`, `compare` and `boxes` commands.
import cli
import io
import ./chart { Chart }
import ./coverage { Minute, Position, is_covered }
import ./limits { Limits }
import ./mail { decode_either }
import ./options { CompareOptions, ShowOptions }
import ./outlook { Outlook }
import ./passage { Passage, read_passages, read_track }
import ./sheet { BadInput }
import ./tables {
  box_headings, box_line, extent_columns, outlook_headings, outlook_line, place_columns,
  reading_headings, reading_line,
}
import ./track { Track, is_reached_in_period }
import ./weather { unknown_weather }
import ./words { coverage_text, shows, shows_unknown }

pub fn show(message: cli.File, track_file: cli.File, options: ShowOptions) {
  // Below the two headings, all that's printed is readings of the message that was read.
  claim if succeeds { print_readings called }
  claim after print_readings(_, _, _) returned _ { Console.print never called }
  claim before print_readings(shown, _, _) {
    Console.print.calls.size == 2
      and any read_chart(file) returned chart { file == message and shown == chart }
  }

  chart = read_chart(message)
  track = read_track(track_file, options.sailing())
  Console.print(coverage_text(chart.coverage))
  Console.print(reading_headings)
  print_readings(chart, track, 60 * options.interval)
}

fn print_readings(chart: Chart, track: Track, interval: Int) {
  // Each line has what the lookup gives for that line's time and place.
  claim before Console.print(line) {
    any reading_line(reading) returned made {
      made == line and tells_weather_at(line, chart, reading.minute, reading.position)
    }
  }

  // No line has known weather for a place that the ship only reaches outside the message's period.
  claim before reading_line(reading) {
    reading.weather == unknown_weather or is_reached_in_period(reading, track, chart.coverage)
  }

  track.each_reading(chart, interval, reading => {
    line = reading_line(reading)
    prove reading.weather == chart.weather_at(reading.minute, reading.position)
    Console.print(line)
  })
}

spec fn tells_weather_at(line: [u8], chart: Chart, minute: Minute, position: Position) -> Bool {
  line.starts_with(place_columns(minute, position))
    and shows(line, chart.weather_at(minute, position))
    and (is_covered(chart.coverage, minute, position) or shows_unknown(line))
}

pub fn compare(message: cli.File, track_files: [cli.File], options: CompareOptions) {
  claim if fails { Console.print never called }

  // The verdicts are on the message that was read, by the limits that were given.
  claim if succeeds { print_outlooks called }
  claim before print_outlooks(judged, _, limits) {
    identical(limits.knots, options.wind_limit)
      and identical(limits.meters, options.wave_limit)
      and any read_chart(file) returned chart { file == message and judged == chart }
  }

  chart = read_chart(message)
  passages = read_passages(track_files, options.sailings())
  Console.print(coverage_text(chart.coverage))
  Console.print(outlook_headings)
  print_outlooks(chart, passages, Limits { knots: options.wind_limit, meters: options.wave_limit })
}

fn print_outlooks(chart: Chart, passages: [Passage], limits: Limits) {
  // Each passage gets one line, which begins with its own verdict.
  claim Console.print.calls.size == passages.size
  claim before Console.print(line) {
    passages.get(Console.print.calls.size) is some(passage)
      and line.starts_with(Outlook.of(passage.track, chart, limits).verdict.name)
      and line.ends_with(passage.name)
  }

  for passage in passages {
    Console.print(outlook_line(passage, Outlook.of(passage.track, chart, limits)))
  }
}

pub fn list_boxes(message: cli.File) {
  // Below the two headings, all that's printed is the boxes of the message that was read.
  claim if succeeds { print_boxes called }
  claim after print_boxes(_) returned _ { Console.print never called }
  claim before print_boxes(shown) {
    Console.print.calls.size == 2
      and any read_chart(file) returned chart { file == message and shown == chart }
  }

  chart = read_chart(message)
  Console.print(coverage_text(chart.coverage))
  Console.print(box_headings)
  print_boxes(chart)
}

fn print_boxes(chart: Chart) {
  // Each box gets one line, with its own edges and its own weather.
  claim Console.print.calls.size == chart.boxes.size
  claim before Console.print(line) {
    chart.boxes.get(Console.print.calls.size) is some(box)
      and line.starts_with(extent_columns(chart.coverage, box.extent))
      and shows(line, box.weather)
  }

  for box in chart.boxes { Console.print(box_line(chart.coverage, box)) }
}

fn read_chart(message: cli.File) -> Chart {
  claim if succeeds {
    any io.read(path, _) returned bytes {
      path == message.path() and decode_either(bytes) == result
    }
  }

  bytes = io.read(message.path())
  decode_either(bytes) catch refusal {
    fail BadInput { problem: refusal.text }.in_file(message.text())
  }
}
