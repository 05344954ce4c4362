// `pack`: what it saves, its summary and warnings, and its options. The tests of its input files
// are in pack_forecasts.tests and pack_routes.tests.
import codec
import server/scenarios {
  CommandResult, check_all_or_nothing, read_file_bytes, run_command, write_file,
}
import /src/main { with_tool }
import ./fixtures {
  both_routes, changed, gale_limits, pack, pack_routes, refusal, short_route, with_three_routes,
}
import ./forecasts { degrees, forecast_header, forecast_line, forecast_text, one_cell_forecast }

test "pack saves a message, and says what's in it" with scenarios {
  with_tool(() => {
    expect run_command(pack) == CommandResult {
      stderr: "Packed 3 boxes into 28 bytes.\n"
        + "Covers 2027-01-07T00:00Z to 2027-01-07T12:00Z, 0.00N to 1.00N, 0.00E east to 4.00E.\n"
        + "Where the ship could be, wind is overstated by 0.0 kt on average,\n"
        + "and waves are overstated by 0.00 m on average, but unknown in 15% of the cells.\n",
    }

    expect read_file_bytes("message")?.size == 28
  })
}

test "with room for only one box, pack says how much is lost" with scenarios {
  with_tool(() => {
    expect run_command(changed(pack, "--max-bytes 20")).stderr.lines()[2..] == [
      "Where the ship could be, wind is overstated by 18.3 kt on average,",
      "and waves are unknown.",
    ]
  })
}

test "whatever fails, a message is saved whole or not at all" with scenarios {
  with_tool(() => check_all_or_nothing(pack))
}

test "pack saves nothing if the limit is too small, or the voyage is outside the forecast"
    with scenarios {
  with_tool(() => {
    expect run_command(changed(pack, "--max-bytes 19"))
      == refusal(1, "--max-bytes is too small: one box takes 20 bytes")
    late = run_command(changed(pack, "--depart 2027-02-01T00:00Z"))
    expect late.exit_code == 1 and late.stderr.contains("the voyage is outside the forecast")
    expect read_file_bytes("message") is none
  })
}

test "pack says which file has a mistake" with scenarios {
  with_tool(() => {
    write_file("more.csv", forecast_header + forecast_line(0, 0, 0, "-9,0,1"))
    expect run_command("{pack} more.csv")
      == refusal(1, "more.csv: line 2: wind_kt must be a number from 0 to 300")
    expect run_command("{pack} gone.csv") == refusal(2, "\"gone.csv\": no such file or folder")
    write_file("route.csv", "lat,lon\n")
    expect run_command(pack) == refusal(1, "route.csv: there are no waypoints")
  })
}

test "pack refuses impossible options, and won't overwrite an input" with scenarios {
  with_tool(() => {
    for option in [
      "--slowest 21", "--fastest 0", "--fastest inf", "--corridor -1", "--depart noon",
    ] {
      expect run_command(changed(pack, option)).exit_code == 2
    }

    for input in ["forecast.csv", "route.csv"] {
      expect run_command(changed(pack, "--out {input}")) == refusal(1, "--out is one of the inputs")
    }
  })
}

test "pack's limits go together, and can't be negative" with scenarios {
  (options, named) = each(
    ("--wind-limit 34", "--wave-limit"),
    ("--wave-limit 4", "--wind-limit"),
    ("--wind-limit -1 --wave-limit 4", "--wind-limit"),
    ("--wind-limit 34 --wave-limit -0.1", "--wave-limit"),
    ("--wind-limit nan --wave-limit 4", "--wind-limit"),
  )

  with_tool(() => {
    packed = run_command("{pack} {options}")
    expect packed.exit_code == 2 and packed.stderr.contains(named)
    expect read_file_bytes("message") is none
  })
}

test "with limits, pack says what share of the clear cells are false alarms" with scenarios {
  (options, percent) = each(("", 0), ("--max-bytes 20", 100), ("--max-bytes 20 --wind-limit 0", 0))
  with_three_routes(() => {
    packed = pack_routes(changed("{both_routes} {gale_limits}", options))
    expect packed.exit_code == 0 and packed.stdout == ""
    expect packed.stderr.lines()[4..] == ["False alarms: {percent}% of the clear cells."]
  })
}

// Packs a breeze that's given at these hours, for a voyage that takes 12.
fn pack_at_hours(hours: [Int], options: Str) -> CommandResult {
  write_file("forecast.csv", one_cell_forecast(hours, "10,90,1"))
  write_file("route.csv", "lat,lon\n0.5,0.1\n0.5,0.9")  // A route needs no last line break.
  run_command(changed(pack, "--slowest 4 --fastest 4 --max-bytes 340 {options}"))
}

test "pack warns of a missing time after its summary, and saves the same message" with scenarios {
  with_tool(() => {
    whole = pack_at_hours([0, 3, 6, 9, 12], "--out whole")
    warning = "Warning: a forecast time may be missing between "
      + "2027-01-07T03:00Z and 2027-01-07T09:00Z.\n"
    expect pack_at_hours([0, 3, 9, 12], "") == CommandResult { stderr: whole.stderr + warning }
    expect read_file_bytes("message") == read_file_bytes("whole")
  })
}

test "pack warns of each bridged step in the message's period, earliest first" with scenarios {
  with_tool(() => {
    expect pack_at_hours([0, 2, 6, 8, 13, 16, 18, 19], "--max-gap 4").stderr.lines()[4..] == [
      "Warning: a forecast time may be missing between 2027-01-07T00:00Z and 2027-01-07T02:00Z.",
      "Warning: a forecast time may be missing between 2027-01-07T02:00Z and 2027-01-07T06:00Z.",
      "Warning: a forecast time may be missing between 2027-01-07T06:00Z and 2027-01-07T08:00Z.",
    ]

    expect pack_at_hours([0, 3, 6, 12, 18], "").stderr.lines().size == 4
  })
}

test "false alarms come before any warning" with scenarios {
  with_tool(() => {
    expect pack_at_hours([0, 3, 9, 12], gale_limits).stderr.lines()[4..] == [
      "False alarms: 0% of the clear cells.",
      "Warning: a forecast time may be missing between 2027-01-07T03:00Z and 2027-01-07T09:00Z.",
    ]
  })
}

// Half a day of weather that worsens to the north and east, from 40°N 60°W.
fn with_rising_gale(scene: fn()) {
  southern_knots = [
    [11, 19, 23, 23, 26, 32, 34, 32],
    [17, 21, 28, 31, 30, 32, 37, 38],
    [23, 30, 33, 32, 41, 39, 47, 44],
  ]

  southern_decimeters = [
    [12, 19, 21, 29, 32, 41, 45, 44],
    [30, 37, 39, 36, 50, 48, 52, 62],
    [37, 44, 46, 54, 57, 66, 70, 69],
  ]

  text = forecast_text([0, 6, 12], degrees(40, 42), degrees(-60, -53), (hour, north, east) => {
    (time, row, column) = (hour / 6, north - 40, east + 60)
    knots = southern_knots[time][column] + 3 * row
    from = (200 + 42 * time + 25 * column) % 360
    meters = F64(southern_decimeters[time][column] + 3 * row) / 10.0
    "{knots},{from},{meters}"
  })

  with_tool(() => {
    write_file("forecast.csv", text)
    write_file("route.csv", short_route)
    scene()
  })
}

const pack_gale = changed(pack, "--fastest 26 --corridor 200 --max-bytes 340")

test "pack saves or prints a message as text, and gives the text's size" with scenarios {
  text = "sIE9BgKAyhGQHAKA64MBkBwH5NkEBAGBIQtDjPOu2E7OLZooEeqnZM6PGQ/YfFnr\nBX7gkI9gTJd6rd4=\n"
  boxes = """
    Covers 2027-01-07T00:00Z to 2027-01-07T12:00Z, 40.00N to 42.00N, 60.00W east to 53.00W.
    start              end                 south   north     west     east  from  max wind  max waves
    2027-01-07T00:00Z  2027-01-07T06:00Z  40.00N  41.00N   60.00W   59.00W     W     24 kt      4.0 m
    2027-01-07T00:00Z  2027-01-07T06:00Z  41.00N  42.00N   60.00W   59.00W     W     28 kt      4.4 m
    2027-01-07T00:00Z  2027-01-07T06:00Z  40.00N  41.00N   59.00W   58.00W   WNW     32 kt      4.2 m
    2027-01-07T00:00Z  2027-01-07T06:00Z  40.00N  41.00N   58.00W   57.00W    NW     34 kt      4.2 m
    2027-01-07T00:00Z  2027-01-07T06:00Z  41.00N  42.00N   59.00W   58.00W   WNW     34 kt      4.6 m
    2027-01-07T00:00Z  2027-01-07T06:00Z  41.00N  42.00N   58.00W   57.00W    NW     38 kt      4.6 m
    2027-01-07T06:00Z  2027-01-07T12:00Z  40.00N  41.00N   60.00W   59.00W    NW     34 kt      4.8 m
    2027-01-07T06:00Z  2027-01-07T12:00Z  41.00N  42.00N   60.00W   59.00W    NW     36 kt      5.0 m
    2027-01-07T06:00Z  2027-01-07T12:00Z  40.00N  41.00N   59.00W   58.00W   NNW     36 kt      5.0 m
    2027-01-07T06:00Z  2027-01-07T12:00Z  40.00N  41.00N   58.00W   57.00W   NNW     36 kt      5.8 m
    2027-01-07T06:00Z  2027-01-07T12:00Z  41.00N  42.00N   59.00W   58.00W   NNW     40 kt      5.2 m
    2027-01-07T06:00Z  2027-01-07T12:00Z  41.00N  42.00N   58.00W   57.00W   NNW     40 kt      6.0 m
    2027-01-07T00:00Z  2027-01-07T06:00Z  40.00N  41.00N   57.00W   56.00W    NW     34 kt      5.4 m
    2027-01-07T00:00Z  2027-01-07T06:00Z  40.00N  41.00N   56.00W   55.00W     N     36 kt      5.4 m
    2027-01-07T00:00Z  2027-01-07T06:00Z  41.00N  42.00N   57.00W   56.00W    NW     38 kt      5.6 m
    2027-01-07T00:00Z  2027-01-07T06:00Z  41.00N  42.00N   56.00W   55.00W     N     38 kt      5.6 m
    2027-01-07T06:00Z  2027-01-07T12:00Z  40.00N  41.00N   57.00W   56.00W   NNE     44 kt      6.0 m
    2027-01-07T06:00Z  2027-01-07T12:00Z  40.00N  41.00N   56.00W   55.00W   NNE     44 kt      7.0 m
    2027-01-07T06:00Z  2027-01-07T12:00Z  41.00N  42.00N   57.00W   56.00W   NNE     48 kt      6.4 m
    2027-01-07T06:00Z  2027-01-07T12:00Z  41.00N  42.00N   56.00W   55.00W   NNE     48 kt      7.2 m
    2027-01-07T00:00Z  2027-01-07T06:00Z  40.00N  41.00N   55.00W   54.00W   NNE     40 kt      5.6 m
    2027-01-07T00:00Z  2027-01-07T06:00Z  40.00N  41.00N   54.00W   53.00W   ENE     42 kt      6.6 m
    2027-01-07T06:00Z  2027-01-07T12:00Z  40.00N  41.00N   55.00W   53.00W   ENE     50 kt      7.4 m
    2027-01-07T00:00Z  2027-01-07T06:00Z  41.00N  42.00N   55.00W   54.00W   NNE     44 kt      5.8 m
    2027-01-07T00:00Z  2027-01-07T06:00Z  41.00N  42.00N   54.00W   53.00W   ENE     44 kt      6.8 m
    2027-01-07T06:00Z  2027-01-07T12:00Z  41.00N  42.00N   55.00W   53.00W   ENE     54 kt      7.6 m

    """
  with_rising_gale(() => {
    summary = run_command(pack_gale).stderr.replace("into 59 bytes", "into 82 bytes")
    expect run_command("{pack_gale} --text") == CommandResult { stderr: summary }
    expect read_file_bytes("message") == text.bytes
    expect run_command("boxes message") == CommandResult { stdout: boxes }

    // On the simulated disk this is an ordinary file, so test/streams.py tries the real one.
    expect run_command(changed(pack_gale, "--text --out /dev/stdout"))
      == CommandResult { stderr: summary }
    expect read_file_bytes("/dev/stdout") == text.bytes
  })
}

test "text fits the byte limit, and holds the message that's packed for the bytes it has room for"
    with scenarios {
  limits = each("", gale_limits)
  (max_bytes, room) = each((40, 27), (41, 30), (64, 45), (65, 48), (69, 48), (70, 51), (81, 57))
  with_rising_gale(() => {
    for options in ["--max-bytes {room} --out binary", "--max-bytes {max_bytes} --text"] {
      expect run_command(changed(pack_gale, "{limits} {options}")).exit_code == 0
    }

    text = read_file_bytes("message") else panic("it was just packed")
    expect text.size <= max_bytes
    expect codec.from_base64(text) == read_file_bytes("binary")
  })
}

test "a limit that's too small for text says what would do" with scenarios {
  with_tool(() => {
    expect run_command(changed(pack, "--text --max-bytes {each(0, 1, 20, 28)}"))
      == refusal(1, "--max-bytes is too small: one box takes 29 bytes")
    expect read_file_bytes("message") is none
    packed = run_command(changed(pack, "--text --max-bytes 29"))
    expect packed.stderr.starts_with("Packed 1 box into 29 bytes.")
  })
}

test "--text takes no value, so it may be given twice" with scenarios {
  with_tool(() => {
    expect run_command("{pack} --text --text") == run_command("{pack} --text")
  })
}
