// These tests run the real main on a simulated machine.
import codec
import random
import server/scenarios {
  CommandResult, check_all_or_nothing, read_file_bytes, run_command, write_file,
}
import ./coverage { degree }
import ./decoder { decode }
import ./route { Route }
import ./weather { wave_decimeters }
import ./commands/fixtures {
  at_16_knots, changed, gale_limits, pack, pack_routes, refusal, short_route, with_message,
  with_three_routes,
}
import ./commands/forecasts {
  degrees, forecast_header, forecast_line, forecast_text, one_cell_forecast,
}

// Half a day on the equator, from 0°E to 4°E. It's a breeze, but for a gale at 3°E from 06:00, and
// the waves at 4°E are missing.
pub fn equator_forecast() -> Text {
  forecast_text([0, 6, 12], [0, 1], degrees(0, 4), (hour, _, east) => match east {
    3 if hour >= 6 => "40.5,270,6.1"
    4 => "9,45,"
    else => "9,45,0.9"
  })
}

// Runs a scene on a machine that has the program, that forecast and a route along the equator.
pub fn with_tool(scene: fn()) {
  forecast = equator_forecast()
  files = [("forecast.csv", forecast.bytes), ("route.csv", "lat,lon\n0,0\n0,4\n".bytes)]
  scenarios.run(main, autostart: false, files: files, scene)
}

test "pack saves a message, and says what's in it" with scenarios {
  with_tool(() => {
    expect run_command(pack) == CommandResult {
      stderr: "Packed 3 boxes into 28 bytes.\n"
        + "Covers 2027-01-07T00:00Z to 2027-01-07T12:00Z, 0.00N to 1.00N, 0.00E east to 4.00E.\n"
        + "Where the ship could be, wind is overstated by 0.0 kt on average,\n"
        + "and waves are overstated by 0.00 m on average, but unknown in 15% of the cells.\n",
    }

    expect read_file_bytes("message")?.size == 28
  })
}

test "with room for only one box, pack says how much is lost" with scenarios {
  with_tool(() => {
    expect run_command(changed(pack, "--max-bytes 20")).stderr.lines()[2..] == [
      "Where the ship could be, wind is overstated by 18.3 kt on average,",
      "and waves are unknown.",
    ]
  })
}

test "pack saves nothing if the limit is too small, or the voyage is outside the forecast"
    with scenarios {
  with_tool(() => {
    expect run_command(changed(pack, "--max-bytes 19"))
      == refusal(1, "--max-bytes is too small: one box takes 20 bytes")
    late = run_command(changed(pack, "--depart 2027-02-01T00:00Z"))
    expect late.exit_code == 1 and late.stderr.contains("the voyage is outside the forecast")
    expect read_file_bytes("message") is none
  })
}

test "pack says which file has a mistake" with scenarios {
  with_tool(() => {
    write_file("more.csv", forecast_header + forecast_line(0, 0, 0, "-9,0,1"))
    expect run_command("{pack} more.csv")
      == refusal(1, "more.csv: line 2: wind_kt must be a number from 0 to 300")
    expect run_command("{pack} gone.csv") == refusal(2, "\"gone.csv\": no such file or folder")
    write_file("route.csv", "lat,lon\n")
    expect run_command(pack) == refusal(1, "route.csv: there are no waypoints")
  })
}

test "pack refuses impossible options, and won't overwrite an input" with scenarios {
  with_tool(() => {
    for option in [
      "--slowest 21", "--fastest 0", "--fastest inf", "--corridor -1", "--depart noon",
    ] {
      expect run_command(changed(pack, option)).exit_code == 2
    }

    for input in ["forecast.csv", "route.csv"] {
      expect run_command(changed(pack, "--out {input}")) == refusal(1, "--out is one of the inputs")
    }
  })
}

test "whatever fails, a message is saved whole or not at all" with scenarios {
  with_tool(() => check_all_or_nothing(pack))
}

// Packs a route through a strait from 2°E to 3°E, which the forecast calls land.
fn pack_through_strait(knots_on_land: Int, max_bytes: Int) -> CommandResult {
  forecast = forecast_text([0, 6, 12, 18], [0, 1], degrees(0, 5), (_, _, east) => {
    if east is 2 | 3 { "{knots_on_land},90,land" } else { "40,90,0.4" }
  })

  write_file("forecast.csv", forecast)
  write_file("route.csv", "lat,lon\n0.5,0.1\n0.5,4.9\n")
  run_command(changed(pack, "--slowest 16 --fastest 16 --corridor 0 --max-bytes {max_bytes}"))
}

test "a strait's waves are unknown in a small message, even when the ship isn't due there"
    with scenarios {
  with_tool(() => {
    packed = pack_through_strait(40, 22)
    expect packed.exit_code == 0
    write_file("track.csv", "time,lat,lon\n2027-01-07T00:00Z,0.5,2.2\n2027-01-07T18:00Z,0.5,2.8\n")
    expect run_command("show message track.csv").stdout.lines()[2..] == [
      "2027-01-07T00:00Z   0.50N    2.20E     E     40 kt    unknown",
      "2027-01-07T06:00Z   0.50N    2.40E     E     40 kt    unknown",
      "2027-01-07T12:00Z   0.50N    2.60E     E     40 kt    unknown",
      "2027-01-07T18:00Z   0.50N    2.80E     E     40 kt    unknown",
    ]

    expect packed.stderr.contains("unknown")
  })
}

test "with room to spare, only the strait is unknown, and the summary counts it" with scenarios {
  with_tool(() => {
    expect pack_through_strait(40, 340).stderr.lines()[3]
      == "and waves are overstated by 0.00 m on average, but unknown in 15% of the cells."
    shown = run_command("show message route.csv --depart 2027-01-07T00:00Z --speed 16")
    expect shown.stdout.lines()[2..] == [
      "2027-01-07T00:00Z   0.50N    0.10E     E     40 kt      0.4 m",
      "2027-01-07T06:00Z   0.50N    1.70E     E     40 kt      0.4 m",
      "2027-01-07T07:08Z   0.50N    2.00E     E     40 kt    unknown",
      "2027-01-07T10:53Z   0.50N    3.00E     E     40 kt      0.4 m",
      "2027-01-07T12:00Z   0.50N    3.30E     E     40 kt      0.4 m",
      "2027-01-07T18:00Z   0.50N    4.90E     E     40 kt      0.4 m",
    ]
  })
}

// The strait is one of the seven cells that the ship could be in.
test "the summary counts the wind in a strait" with scenarios {
  with_tool(() => {
    expect pack_through_strait(22, 20).stderr.lines()[2]
      == "Where the ship could be, wind is overstated by 2.6 kt on average,"
  })
}

test "the wind in a strait gets detail before a hurricane inland" with scenarios {
  forecast = forecast_text([0, 6, 12, 18], degrees(0, 7), degrees(0, 5), (_, north, east) => {
    if north >= 3 { return "{60 + 10 * north + 8 * east},90,land" }
    if east is 2 | 3 { "22,90,land" } else { "40,90,0.4" }
  })

  with_tool(() => {
    write_file("forecast.csv", forecast)
    write_file("route.csv", "lat,lon\n0.5,0.1\n0.5,4.9\n")
    expect run_command(changed(pack, "--corridor 400 --max-bytes 36")).exit_code == 0
    write_file("track.csv", "time,lat,lon\n2027-01-07T09:00Z,0.5,2.5\n")
    expect run_command("show message track.csv").stdout.lines()[2..]
      == ["2027-01-07T09:00Z   0.50N    2.50E     E     22 kt    unknown"]
  })
}

test "a coast inside the corridor doesn't cost a voyage its waves" with scenarios {
  forecast = forecast_text([0, 6], degrees(0, 3), degrees(0, 2), (_, north, _) => {
    if north >= 2 { "20,270,land" } else { "20,270,1.5" }
  })

  with_tool(() => {
    write_file("forecast.csv", forecast)
    write_file("route.csv", "lat,lon\n0.5,0.1\n0.5,1.9\n")
    packed = run_command(changed(pack, "--slowest 18 --fastest 18 --corridor 120 --max-bytes 20"))
    expect packed.exit_code == 0
    shown = run_command("show message route.csv --depart 2027-01-07T00:00Z --speed 18")
    expect shown.stdout.lines() == [
      "Covers 2027-01-07T00:00Z to 2027-01-07T06:00Z, 0.00N to 3.00N, 0.00E east to 2.00E.",
      "time                  lat      lon  from  max wind  max waves",
      "2027-01-07T00:00Z   0.50N    0.10E     W     20 kt      1.6 m",
      "2027-01-07T06:00Z   0.50N    1.90E     W     20 kt      1.6 m",
    ]
  })
}

// A forecast that's mostly land, with 4 by 6 cells that are a degree high and `width` degrees wide.
// `sea` has the hour, latitude and longitude of each point that has waves.
type Islands { south: Int, west: Int, width: Int, sea: Set<(Int, Int, Int)>, text: Text }

// It may cross Greenwich or the date line, or go around a pole. Some points are land only at times.
fn Islands.draw(edit rng: random.Rng) -> Islands {
  (south, west, width) =
    [(-2, 357, 1), (60, 177, 1), (-70, 20, 5), (86, 0, 60), (-90, 0, 60)][rng.below(5)]
  (hours, latitudes) = ([0, 3, 6, 12], degrees(south, south + 4))
  longitudes = List.filled_by(min(7, 360 / width), at => (west + at * width) % 360)
  var sea = Set<(Int, Int, Int)>()
  for north in latitudes {
    for east in longitudes {
      is_sea = rng.below(6) == 0
      for hour in hours {
        if is_sea or rng.below(30) == 0 { sea.add((hour, north, east)) }
      }
    }
  }

  text = forecast_text(hours, latitudes, longitudes, (hour, north, east) => {
    if sea.has((hour, north, east)) { "40,90,0.{rng.below(9)}" } else { "40,90,land" }
  })

  Islands { south, west, width, sea, text }
}

// The waypoints are at quarters of a cell, so legs often follow an edge or go through a corner.
fn Islands.draw_route(self, edit rng: random.Rng) -> Text {
  var text = "lat,lon\n"
  for _ in 0..1 + rng.below(4) {
    north = F64(4 * @south + rng.below(17)) / 4.0
    east = F64((4 * @west + rng.below(25) * @width) % (4 * 360)) / 4.0
    text.add("{north},{east}\n")
  }

  text
}

// Whether the cell that has this southwest corner has waves at any corner, during this hour.
fn Islands.has_waves(self, hour: Int, south: Int, west: Int) -> Bool {
  hours = if hour < 3 { [0, 3] } else if hour < 6 { [3, 6] } else { [6, 12] }
  hours.any(at => [south, south + 1].any(north => {
    [west, west + @width].any(east => @sea.has((at, north, east % 360)))
  }))
}

test "along any route, at any time and limit, waves are only shown where some were forecast" (
  seed: u32,
) with scenarios {
  var rng = random.new(seed)
  islands = Islands.draw(edit rng)
  waypoints = islands.draw_route(edit rng)
  options = "--slowest {rng.below(20)} --fastest {20 + rng.below(60)} --corridor {rng.below(99)}"
  spare_bytes = rng.below(20)
  with_tool(() => {
    write_file("forecast.csv", islands.text)
    write_file("route.csv", waypoints)
    too_small = run_command(changed(pack, "{options} --max-bytes 0")).stderr
    [least] = too_small.words().filter_map(word => word.to_int()) else panic("it has one number")
    expect run_command(changed(pack, "{options} --max-bytes {least + spare_bytes}")).exit_code == 0
    chart = decode(read_file_bytes("message") else panic("it was just packed"))
    hours = chart.coverage.hours
    for leg in Route.parse(waypoints).legs {
      for step in 0..=120 {
        position = leg.position_after(leg.miles * F64(step) / 120.0)
        for time in 0..hours.cells {
          cell = chart.coverage.cell_at(60 * hours.edge(time), position) else continue
          if wave_decimeters(chart.weather_in(cell).wave) is none { continue }
          south = chart.coverage.latitudes.edge(cell.row) / degree
          west = chart.coverage.longitudes.edge(cell.column) / degree
          expect islands.has_waves(hours.edge(time) % 24, south, west)
        }
      }
    }
  })
}

// Packs a breeze that's given at these hours, for a voyage that takes 12.
fn pack_at_hours(hours: [Int], options: Str) -> CommandResult {
  write_file("forecast.csv", one_cell_forecast(hours, "10,90,1"))
  write_file("route.csv", "lat,lon\n0.5,0.1\n0.5,0.9")  // A route needs no last line break.
  run_command(changed(pack, "--slowest 4 --fastest 4 --max-bytes 340 {options}"))
}

test "pack warns of a missing time after its summary, and saves the same message" with scenarios {
  with_tool(() => {
    whole = pack_at_hours([0, 3, 6, 9, 12], "--out whole")
    warning = "Warning: a forecast time may be missing between "
      + "2027-01-07T03:00Z and 2027-01-07T09:00Z.\n"
    expect pack_at_hours([0, 3, 9, 12], "") == CommandResult { stderr: whole.stderr + warning }
    expect read_file_bytes("message") == read_file_bytes("whole")
  })
}

test "pack warns of each bridged step in the message's period, earliest first" with scenarios {
  with_tool(() => {
    expect pack_at_hours([0, 2, 6, 8, 13, 16, 18, 19], "--max-gap 4").stderr.lines()[4..] == [
      "Warning: a forecast time may be missing between 2027-01-07T00:00Z and 2027-01-07T02:00Z.",
      "Warning: a forecast time may be missing between 2027-01-07T02:00Z and 2027-01-07T06:00Z.",
      "Warning: a forecast time may be missing between 2027-01-07T06:00Z and 2027-01-07T08:00Z.",
    ]

    expect pack_at_hours([0, 3, 6, 12, 18], "").stderr.lines().size == 4
  })
}

const both_routes = "--route south.csv --route north.csv"

// Each route reaches ten cells, and three of the twenty are the strait.
test "the coverage, the straits and the summary take in every route" with scenarios {
  with_three_routes(() => {
    expect pack_routes(both_routes).stderr.lines()[1..] == [
      "Covers 2027-01-07T00:00Z to 2027-01-08T00:00Z, 0.00N to 3.00N, 0.00E east to 5.00E.",
      "Where the ship could be, wind is overstated by 0.0 kt on average,",
      "and waves are overstated by 0.00 m on average, but unknown in 15% of the cells.",
    ]

    expect pack_routes("{both_routes} --max-bytes {each(20, 25, 340)}").exit_code == 0
    write_file("track.csv", "time,lat,lon\n2027-01-07T03:00Z,2.5,3.5\n")
    expect run_command("show message track.csv").stdout.ends_with("kt    unknown\n")
  })
}

test "reordering or repeating routes doesn't change the message" with scenarios {
  limit = "--max-bytes {each(24, 28, 340)}"
  with_three_routes(() => {
    packed = pack_routes("{both_routes} {limit} --out first")
    expect packed.exit_code == 0
    expect pack_routes("--route north.csv {both_routes} {limit}") == packed
    expect read_file_bytes("message") == read_file_bytes("first")
  })
}

test "pack names a route that's outside the forecast, and won't overwrite any route"
    with scenarios {
  with_three_routes(() => {
    write_file("far.csv", "lat,lon\n40,0.1\n40,4.9\n")
    for routes in ["--route far.csv --route south.csv", "{both_routes} --route far.csv"] {
      packed = pack_routes(routes)
      expect packed.exit_code == 1 and read_file_bytes("message") is none
      expect packed.stderr.starts_with("seacast: far.csv: the voyage is outside the forecast.")
    }

    expect pack_routes("{both_routes} --out {each("south.csv", "north.csv")}")
      == refusal(1, "--out is one of the inputs")
    expect pack_routes("").exit_code == 2
  })
}

test "with limits, pack says what share of the clear cells are false alarms" with scenarios {
  (options, percent) = each(("", 0), ("--max-bytes 20", 100), ("--max-bytes 20 --wind-limit 0", 0))
  with_three_routes(() => {
    packed = pack_routes(changed("{both_routes} {gale_limits}", options))
    expect packed.exit_code == 0 and packed.stdout == ""
    expect packed.stderr.lines()[4..] == ["False alarms: {percent}% of the clear cells."]
  })
}

test "false alarms come before any warning" with scenarios {
  with_tool(() => {
    expect pack_at_hours([0, 3, 9, 12], gale_limits).stderr.lines()[4..] == [
      "False alarms: 0% of the clear cells.",
      "Warning: a forecast time may be missing between 2027-01-07T03:00Z and 2027-01-07T09:00Z.",
    ]
  })
}

test "pack's limits go together, and can't be negative" with scenarios {
  (options, named) = each(
    ("--wind-limit 34", "--wave-limit"),
    ("--wave-limit 4", "--wind-limit"),
    ("--wind-limit -1 --wave-limit 4", "--wind-limit"),
    ("--wind-limit 34 --wave-limit -0.1", "--wave-limit"),
    ("--wind-limit nan --wave-limit 4", "--wind-limit"),
  )

  with_tool(() => {
    packed = run_command("{pack} {options}")
    expect packed.exit_code == 2 and packed.stderr.contains(named)
    expect read_file_bytes("message") is none
  })
}

test "an option that takes one value is refused if it's given twice, in every command"
    with scenarios {
  command = each(
    changed(pack, "--corridor 30 --max-gap 6 {gale_limits} --out other"),
    "show message route.csv {at_16_knots} --every 3",
    "compare message route.csv {at_16_knots} {gale_limits}",
  )

  with_message(() => {
    for option in command.split_text(" --").list()[1..] {
      (name, some(value)) = option.cut(' ') else panic("each has a value")
      if name == "route" or (name == "speed" and command.starts_with("compare")) { continue }
      other = if name == "depart" { "2027-01-07T01:00Z" } else { "1{value}" }
      for again in ["--{name} {value}", "--{name} {other}", "--{name}={other}"] {
        refused = run_command("{command} {again}")
        expect refused.exit_code == 2 and refused.stdout == "" and read_file_bytes("other") is none
        expect refused.stderr.lines() is [error] and error.contains("--{name} was given twice")
      }
    }

    expect run_command(command).exit_code == 0
  })
}

test "--text takes no value, so it may be given twice" with scenarios {
  with_tool(() => {
    expect run_command("{pack} --text --text") == run_command("{pack} --text")
  })
}

// Half a day of weather that worsens to the north and east, from 40°N 60°W.
fn with_rising_gale(scene: fn()) {
  southern_knots = [
    [11, 19, 23, 23, 26, 32, 34, 32],
    [17, 21, 28, 31, 30, 32, 37, 38],
    [23, 30, 33, 32, 41, 39, 47, 44],
  ]

  southern_decimeters = [
    [12, 19, 21, 29, 32, 41, 45, 44],
    [30, 37, 39, 36, 50, 48, 52, 62],
    [37, 44, 46, 54, 57, 66, 70, 69],
  ]

  text = forecast_text([0, 6, 12], degrees(40, 42), degrees(-60, -53), (hour, north, east) => {
    (time, row, column) = (hour / 6, north - 40, east + 60)
    knots = southern_knots[time][column] + 3 * row
    from = (200 + 42 * time + 25 * column) % 360
    meters = F64(southern_decimeters[time][column] + 3 * row) / 10.0
    "{knots},{from},{meters}"
  })

  with_tool(() => {
    write_file("forecast.csv", text)
    write_file("route.csv", short_route)
    scene()
  })
}

const pack_gale = changed(pack, "--fastest 26 --corridor 200 --max-bytes 340")

test "pack saves or prints a message as text, and gives the text's size" with scenarios {
  text = "sIE9BgKAyhGQHAKA64MBkBwH5NkEBAGBIQtDjPOu2E7OLZooEeqnZM6PGQ/YfFnr\nBX7gkI9gTJd6rd4=\n"
  boxes = """
    Covers 2027-01-07T00:00Z to 2027-01-07T12:00Z, 40.00N to 42.00N, 60.00W east to 53.00W.
    start              end                 south   north     west     east  from  max wind  max waves
    2027-01-07T00:00Z  2027-01-07T06:00Z  40.00N  41.00N   60.00W   59.00W     W     24 kt      4.0 m
    2027-01-07T00:00Z  2027-01-07T06:00Z  41.00N  42.00N   60.00W   59.00W     W     28 kt      4.4 m
    2027-01-07T00:00Z  2027-01-07T06:00Z  40.00N  41.00N   59.00W   58.00W   WNW     32 kt      4.2 m
    2027-01-07T00:00Z  2027-01-07T06:00Z  40.00N  41.00N   58.00W   57.00W    NW     34 kt      4.2 m
    2027-01-07T00:00Z  2027-01-07T06:00Z  41.00N  42.00N   59.00W   58.00W   WNW     34 kt      4.6 m
    2027-01-07T00:00Z  2027-01-07T06:00Z  41.00N  42.00N   58.00W   57.00W    NW     38 kt      4.6 m
    2027-01-07T06:00Z  2027-01-07T12:00Z  40.00N  41.00N   60.00W   59.00W    NW     34 kt      4.8 m
    2027-01-07T06:00Z  2027-01-07T12:00Z  41.00N  42.00N   60.00W   59.00W    NW     36 kt      5.0 m
    2027-01-07T06:00Z  2027-01-07T12:00Z  40.00N  41.00N   59.00W   58.00W   NNW     36 kt      5.0 m
    2027-01-07T06:00Z  2027-01-07T12:00Z  40.00N  41.00N   58.00W   57.00W   NNW     36 kt      5.8 m
    2027-01-07T06:00Z  2027-01-07T12:00Z  41.00N  42.00N   59.00W   58.00W   NNW     40 kt      5.2 m
    2027-01-07T06:00Z  2027-01-07T12:00Z  41.00N  42.00N   58.00W   57.00W   NNW     40 kt      6.0 m
    2027-01-07T00:00Z  2027-01-07T06:00Z  40.00N  41.00N   57.00W   56.00W    NW     34 kt      5.4 m
    2027-01-07T00:00Z  2027-01-07T06:00Z  40.00N  41.00N   56.00W   55.00W     N     36 kt      5.4 m
    2027-01-07T00:00Z  2027-01-07T06:00Z  41.00N  42.00N   57.00W   56.00W    NW     38 kt      5.6 m
    2027-01-07T00:00Z  2027-01-07T06:00Z  41.00N  42.00N   56.00W   55.00W     N     38 kt      5.6 m
    2027-01-07T06:00Z  2027-01-07T12:00Z  40.00N  41.00N   57.00W   56.00W   NNE     44 kt      6.0 m
    2027-01-07T06:00Z  2027-01-07T12:00Z  40.00N  41.00N   56.00W   55.00W   NNE     44 kt      7.0 m
    2027-01-07T06:00Z  2027-01-07T12:00Z  41.00N  42.00N   57.00W   56.00W   NNE     48 kt      6.4 m
    2027-01-07T06:00Z  2027-01-07T12:00Z  41.00N  42.00N   56.00W   55.00W   NNE     48 kt      7.2 m
    2027-01-07T00:00Z  2027-01-07T06:00Z  40.00N  41.00N   55.00W   54.00W   NNE     40 kt      5.6 m
    2027-01-07T00:00Z  2027-01-07T06:00Z  40.00N  41.00N   54.00W   53.00W   ENE     42 kt      6.6 m
    2027-01-07T06:00Z  2027-01-07T12:00Z  40.00N  41.00N   55.00W   53.00W   ENE     50 kt      7.4 m
    2027-01-07T00:00Z  2027-01-07T06:00Z  41.00N  42.00N   55.00W   54.00W   NNE     44 kt      5.8 m
    2027-01-07T00:00Z  2027-01-07T06:00Z  41.00N  42.00N   54.00W   53.00W   ENE     44 kt      6.8 m
    2027-01-07T06:00Z  2027-01-07T12:00Z  41.00N  42.00N   55.00W   53.00W   ENE     54 kt      7.6 m

    """
  with_rising_gale(() => {
    summary = run_command(pack_gale).stderr.replace("into 59 bytes", "into 82 bytes")
    expect run_command("{pack_gale} --text") == CommandResult { stderr: summary }
    expect read_file_bytes("message") == text.bytes
    expect run_command("boxes message") == CommandResult { stdout: boxes }

    // On the simulated disk this is an ordinary file, so test/streams.py tries the real one.
    expect run_command(changed(pack_gale, "--text --out /dev/stdout"))
      == CommandResult { stderr: summary }
    expect read_file_bytes("/dev/stdout") == text.bytes
  })
}

test "text fits the byte limit, and holds the message that's packed for the bytes it has room for"
    with scenarios {
  limits = each("", gale_limits)
  (max_bytes, room) = each((40, 27), (41, 30), (64, 45), (65, 48), (69, 48), (70, 51), (81, 57))
  with_rising_gale(() => {
    for options in ["--max-bytes {room} --out binary", "--max-bytes {max_bytes} --text"] {
      expect run_command(changed(pack_gale, "{limits} {options}")).exit_code == 0
    }

    text = read_file_bytes("message") else panic("it was just packed")
    expect text.size <= max_bytes
    expect codec.from_base64(text) == read_file_bytes("binary")
  })
}

test "a limit that's too small for text says what would do" with scenarios {
  with_tool(() => {
    expect run_command(changed(pack, "--text --max-bytes {each(0, 1, 20, 28)}"))
      == refusal(1, "--max-bytes is too small: one box takes 29 bytes")
    expect read_file_bytes("message") is none
    packed = run_command(changed(pack, "--text --max-bytes 29"))
    expect packed.stderr.starts_with("Packed 1 box into 29 bytes.")
  })
}
