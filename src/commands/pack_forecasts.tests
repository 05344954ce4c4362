// `pack`: reading forecast files, and the wind's direction where their lines disagree.
import random
import server/scenarios { CommandResult, read_file_bytes, run_command, write_file }
import /src/coverage { Cell }
import /src/decoder { decode }
import /src/main { equator_forecast, with_tool }
import ./fixtures { changed, pack, refusal, voyage }
import ./forecasts { degrees, forecast_header, forecast_line, forecast_text, one_cell_forecast }

test "an even grid of 0.28125° is refused, and the error says what its steps lack" with scenarios {
  angles = ["0", "0.28125", "0.5625"]
  text = forecast_text([0, 6], angles, angles, (_, _, _) => "20,270,2")
  problem = "the forecast's rows don't lie on one evenly spaced grid, "
    + "whose steps must be whole seconds of arc"
  with_tool(() => {
    write_file("forecast.csv", text)
    expect run_command(pack) == refusal(1, problem) and read_file_bytes("message") is none
  })
}

// Packs a breeze at 00:00 and 06:00, and a file that's meant to have the weather at 03:00.
fn pack_between_breezes(middle: Str) -> CommandResult {
  write_file("00.csv", one_cell_forecast([0], "10,270,1"))
  write_file("03.csv", middle)
  write_file("06.csv", one_cell_forecast([6], "10,270,1"))
  run_command("pack 00.csv 03.csv 06.csv {voyage} --max-bytes 100 --out message")
}

test "a forecast file that failed to download is refused" with scenarios {
  with_tool(() => {
    for text in ["", "<html>404 Not Found</html>\n", forecast_header] {
      expect pack_between_breezes(text) == refusal(1, "03.csv: there are no rows of forecast")
    }

    expect read_file_bytes("message") is none
  })
}

fn no_line_break(file: Str) -> CommandResult {
  refusal(1, "{file}: the last line has no line break, so the file may be cut short")
}

test "a forecast that stops inside its last number is refused" with scenarios {
  with_tool(() => {
    write_file("00.csv", one_cell_forecast([0], "10,90,1"))
    write_file("06.csv", one_cell_forecast([6], "10,90,1").trim_end())  // It was to end with 12.5.
    expect run_command("pack 00.csv 06.csv {voyage} --max-bytes 340 --out message")
      == no_line_break("06.csv")
    expect read_file_bytes("message") is none
  })
}

test "a forecast is refused just when it's cut within a line, whatever its lines end with"
    with scenarios {
  lines = [
    "\u{feff}{forecast_header}",
    forecast_line(3, 0, 0, `80,270,"12.5"`),
    forecast_line(3, 0, 1, "80,270,12.5"),
    "\n",
  ]

  whole = lines.join("").replace("\n", each("\n", "\r\n"))
  part = whole.bytes[..each(1..=whole.size)]
  with_tool(() => {
    write_file("part.csv", part)
    packed = run_command("{pack} part.csv")
    if not part.ends_with("\n") {
      expect packed == no_line_break("part.csv") and read_file_bytes("message") is none
    } else if part.contains("2027") {
      expect packed.exit_code == 0
    }
  })
}

test "a forecast may have had its byte-order mark and its CRs added twice" with scenarios {
  with_tool(() => {
    packed = run_command(pack)
    write_file("forecast.csv", "\u{feff}\u{feff}" + equator_forecast().replace("\n", "\r\r\n"))
    expect run_command(pack) == packed
  })
}

test "wherever a storm's file is cut short, the ship isn't shown a breeze" with scenarios {
  storm = one_cell_forecast([3], "80,270,12")
  size = each(0..=storm.size)
  with_tool(() => {
    packed = pack_between_breezes(storm[..size])
    if size == storm.size { expect packed.exit_code == 0 }
    if packed.exit_code == 1 { return }
    [_, _, box] = run_command("boxes message").stdout.lines() else panic("there's one box")
    expect box.ends_with("80 kt     12.0 m")
      or box.ends_with("80 kt    unknown")
      or box.ends_with("unknown    unknown")
  })
}

// Half a day across the date line, with times that are 12 hours apart. The wind is in one file, and
// the waves are in another, which is written in quite another style.
fn with_wind_and_waves_apart(scene: fn()) {
  wind = forecast_text([0, 12], [10, 11], [179, 180, -179], (_, _, east) => match east {
    179 => "11.5,45,"
    180 => "14.1,100,"
    else => "33.9,200,"
  })

  var waves = "\u{feff}wave_m,lon,model,lat,wind_from,wind_kt,time\r\n"
  for time in ["2027-01-07T02:00+02:00", "2027-01-07T14:00+02:00"] {
    for north in [10, 11] {
      for (meters, east) in [("1.01", 179), ("1.3", 180), ("4", 181)] {
        waves.add("{meters},{east},\"swell, run 2\",{north},NA,NaN,{time}\r\n")
      }
    }
  }

  with_tool(() => {
    write_file("forecast.csv", wind)
    write_file("waves.csv", waves)
    write_file("route.csv", "lat,lon\n10.5,179.5\n10.5,-179.4\n")
    scene()
  })
}

const pack_both = changed(
  "pack forecast.csv waves.csv {voyage} --out message",
  "--slowest 0 --fastest 12 --max-bytes 340",
)

const covers_date_line =
  "Covers 2027-01-07T00:00Z to 2027-01-07T12:00Z, 10.00N to 11.00N, 179.00E east to 179.00W."

test "wind and waves may come from two files, and a later pack that fails leaves their message"
    with scenarios {
  expected = """
    {covers_date_line}
    time                  lat      lon  from  max wind  max waves
    2027-01-07T00:00Z  10.50N  179.50E     E     16 kt      1.4 m
    2027-01-07T02:00Z  10.50N  179.87E     E     16 kt      1.4 m
    2027-01-07T02:41Z  10.50N  180.00W   SSW     34 kt      4.0 m
    2027-01-07T04:00Z  10.50N  179.75W   SSW     34 kt      4.0 m
    2027-01-07T05:54Z  10.50N  179.40W   SSW     34 kt      4.0 m

    """
  with_wind_and_waves_apart(() => {
    packed = run_command("{pack_both} --max-gap 12")
    expect packed.exit_code == 0 and packed.stdout == ""
    expect packed.stderr.starts_with("Packed 2 boxes")
    refused = run_command(changed(pack_both, "--max-gap 12 --max-bytes 30 --text"))
    expect refused.exit_code == 1 and refused.stdout == ""
    expect refused.stderr.contains("--max-bytes is too small")
    expect run_command("show message route.csv --depart 2027-01-07T00:00Z --speed 11 --every 2")
      == CommandResult { stdout: expected }
  })
}

test "times that are all more than --max-gap apart give a message that's all unknown"
    with scenarios {
  expected = """
    {covers_date_line}
    start              end                 south   north     west     east  from  max wind  max waves
    2027-01-07T00:00Z  2027-01-07T12:00Z  10.00N  11.00N  179.00E  179.00W     -   unknown    unknown

    """
  with_wind_and_waves_apart(() => {
    packed = run_command(pack_both)
    expect packed.exit_code == 0 and packed.stdout == ""
    expect packed.stderr.contains("wind is unknown")
    expect run_command("boxes message") == CommandResult { stdout: expected }
  })
}

test "a cell's wind is from the side of its strongest corner, and not its first" with scenarios {
  gale = forecast_text([0, 6], [0, 1], [0, 1], (hour, north, east) => {
    if (hour, north, east) == (0, 0, 0) { "38.1,90,4" } else { "40,270,4" }
  })

  with_tool(() => {
    write_file("forecast.csv", gale)
    expect run_command(pack).exit_code == 0
    expect run_command("boxes message").stdout.ends_with("     W     40 kt      4.0 m\n")
  })
}

test "of two overlapping files, the stronger wind gives the direction, whichever comes first"
    with scenarios {
  weaker = forecast_text([0, 6], [0, 1], [0, 1, 2], (_, _, east) => {
    if east < 2 { "38.1,90,4" } else { "44.1,180,4" }
  })

  stronger = forecast_text([0, 6], [0, 1], [0, 1, 2], (hour, north, east) => {
    match (hour, north, east) {
      (0, 0, 0) => "38.1,90,4"
      (6, 0, 2) => "46,45,4"
      (6, 1, 2) => "45.96,315,4"
      (_, _, 2) => "46,315,4"
      else => "40,270,4"
    }
  })

  files = each("a.csv b.csv", "b.csv a.csv")
  with_tool(() => {
    write_file("a.csv", weaker)
    write_file("b.csv", stronger)
    write_file("route.csv", "lat,lon\n0.5,0.5\n0.5,1.5\n")
    command = changed(pack, "--slowest 0 --fastest 12 --max-bytes 340")
    expect run_command(command.replace("forecast.csv", files)).exit_code == 0
    expect run_command("boxes message").stdout.lines()[2..] == [
      "2027-01-07T00:00Z  2027-01-07T06:00Z   0.00N   1.00N    0.00E    1.00E     W     40 kt      4.0 m",
      "2027-01-07T00:00Z  2027-01-07T06:00Z   0.00N   1.00N    1.00E    2.00E    NE     46 kt      4.0 m",
    ]
  })
}

// A forecast's line, with its wind in hundredths of a knot, or none for a blank.
data Line { hour: Int, north: Int, east: Int, hundredths: Int?, degrees: Int, waves: Text }

// Returns one to three lines for each point of 2 by 2 by 3 cells. Their winds are nearly equal.
fn draw_lines(edit rng: random.Rng) -> List<Line> {
  (least, spread) = ([1, 3790, 29_700][rng.below(3)], [1, 25, 301][rng.below(3)])
  var lines = List<Line>()
  for point in 0..36 {
    for repeat in 0..1 + rng.below(3) {
      lines.push(Line {
        hour: 3 * (point / 12),
        north: point / 4 % 3,
        east: point % 4,
        hundredths: if repeat > 0 and rng.below(4) == 0 { none } else { least + rng.below(spread) },
        degrees: rng.below(361),
        waves: ["", "land", "1", "2.5", "4"][rng.below(5)],
      })
    }
  }

  lines
}

// Shuffles the lines into one to three files, and returns their message.
fn pack_shuffled(edit rng: random.Rng, edit lines: List<Line>, max_bytes: Int) -> List<u8> {
  rng.shuffle(edit lines)
  var files = List<Text>()
  for part in lines.chunks(lines.size.ceil_div(1 + rng.below(3))) {
    var text: Text = forecast_header
    for line in part {
      knots = if line.hundredths is some(speed) { "{speed}e-2" } else { "" }
      text.add(
        forecast_line(line.hour, line.north, line.east, "{knots},{line.degrees},{line.waves}")
      )
    }

    write_file("{files.size}.csv", text)
    files.push("{files.size}.csv")
  }

  write_file("route.csv", "lat,lon\n1,0\n1,3\n")
  command = changed(pack, "--fastest 60 --corridor 200 --max-bytes {max_bytes}")
  expect run_command(command.replace("forecast.csv", files.join(" "))).exit_code == 0
  read_file_bytes("message") else panic("it was just packed")
}

test "with room for every cell, each has the direction of the strongest sample at its corners" (
  seed: u32,
) with scenarios {
  with_tool(() => {
    var rng = random.new(seed), lines = draw_lines(edit rng)
    chart = decode(pack_shuffled(edit rng, edit lines, 340))
    for at in 0..12 {
      cell = Cell { time: at / 6, row: at / 3 % 2, column: at % 3 }
      corners = lines.filter(
        line => line.hour / 3 - cell.time is 0 | 1
          and line.north - cell.row is 0 | 1
          and line.east - cell.column is 0 | 1
      )

      // These sort by tenths of a knot, highest first, and then clockwise from north.
      winds = corners.filter_map(line => {
        (-(try line.hundredths).ceil_div(10), (4 * line.degrees + 45) / 90 % 16)
      })

      expect winds.sorted()[0].1 == chart.weather_in(cell).from
    }
  })
}

test "reordering a forecast's lines or files never changes the message" (seed: u32) with scenarios {
  with_tool(() => {
    var rng = random.new(seed), lines = draw_lines(edit rng)
    max_bytes = 22 + rng.below(30)
    first = pack_shuffled(edit rng, edit lines, max_bytes)
    expect pack_shuffled(edit rng, edit lines, max_bytes) == first
  })
}
