// `show`: the lines that it prints along a track, and where it gets the track's times.
import server/scenarios { CommandResult, run_command, write_file }
import /src/main { with_tool }
import ./fixtures {
  covers, has_own_times, pack, refusal, with_ending_message, with_message, with_stormy_detour,
}
import ./forecasts { degrees, forecast_text }

test "show prints the weather along a route at a given speed" with scenarios {
  expected = """
    {covers}
    time                  lat      lon  from  max wind  max waves
    2027-01-07T00:00Z   0.00N    0.00E    NE     10 kt      1.0 m
    2027-01-07T06:00Z   0.00N    1.80E    NE     10 kt      1.0 m
    2027-01-07T06:40Z   0.00N    2.00E     W     42 kt      6.2 m
    2027-01-07T10:00Z   0.00N    3.00E     W     42 kt    unknown
    2027-01-07T12:00Z   0.00N    3.60E     W     42 kt    unknown
    2027-01-07T12:01Z   0.00N    3.60E     -   unknown    unknown
    2027-01-07T13:20Z   0.00N    4.00E     -   unknown    unknown

    """
  with_message(() => {
    expect run_command("show message route.csv --depart 2027-01-07T00:00Z --speed 18")
      == CommandResult { stdout: expected }
  })
}

test "show follows a track that has its own times" with scenarios {
  expected = """
    {covers}
    time                  lat      lon  from  max wind  max waves
    2027-01-07T01:00Z   1.50N    1.00E     -   unknown    unknown
    2027-01-07T03:00Z   1.00N    1.00E    NE     10 kt      1.0 m
    2027-01-07T04:00Z   0.75N    1.00E    NE     10 kt      1.0 m
    2027-01-07T05:00Z   0.50N    1.00E    NE     10 kt      1.0 m

    """
  with_message(() => {
    write_file("track.csv", "time,lat,lon\n2027-01-07T01:00Z,1.5,1\n2027-01-07T05:00Z,0.5,1\n")
    expect run_command("show message track.csv --every 3") == CommandResult { stdout: expected }
  })
}

test "show prints a storm whose corner the track cuts between two minutes" with scenarios {
  forecast = forecast_text([0, 6], degrees(0, 3), degrees(0, 3), (_, north, east) => {
    if (north, east) == (2, 2) { "80,270,1" } else { "10,270,1" }
  })

  with_tool(() => {
    write_file("forecast.csv", forecast)
    write_file("route.csv", "lat,lon\n0.9,1.102\n1.102,0.9\n")
    expect run_command(pack).exit_code == 0
    shown = run_command("show message route.csv --depart 2027-01-07T00:00Z --speed 13.3")
    expect shown.stdout.lines()[2..] == [
      "2027-01-07T00:00Z   0.90N    1.10E     W     10 kt      1.0 m",
      "2027-01-07T00:38Z   1.00N    1.00E     W     80 kt      1.0 m",
      "2027-01-07T00:39Z   1.00N    1.00E     W     10 kt      1.0 m",
      "2027-01-07T01:17Z   1.10N    0.90E     W     10 kt      1.0 m",
    ]
  })
}

test "show has no weather for a ship that enters the area just after the message ends"
    with scenarios {
  expected = """
    Covers 2027-01-07T00:00Z to 2027-01-07T06:00Z, 0.00N to 1.00N, 0.00E east to 1.00E.
    time                  lat      lon  from  max wind  max waves
    2027-01-07T05:00Z   0.50N    0.20W     -   unknown    unknown
    2027-01-07T07:00Z   0.50N    0.20E     -   unknown    unknown

    """
  with_tool(() => {
    write_file("calm.txt", "sIE9BgEAkBwBAJAcAf7+DynWRqs=\n")
    write_file(
      "track.csv",
      "time,lat,lon\n2027-01-07T05:00Z,0.5,-0.202\n2027-01-07T07:00Z,0.5,0.198\n",
    )
    expect run_command("show calm.txt track.csv") == CommandResult { stdout: expected }
  })
}

test "show leaves out a gale that the ship enters just after the message ends" with scenarios {
  expected = """
    Covers 2027-01-07T00:00Z to 2027-01-07T06:00Z, 0.00N to 1.00N, 0.00E east to 2.00E.
    time                  lat      lon  from  max wind  max waves
    2027-01-07T05:00Z   0.50N    0.80E     E     10 kt      1.0 m
    2027-01-07T06:01Z   0.50N    1.00E     -   unknown    unknown
    2027-01-07T07:00Z   0.50N    1.20E     -   unknown    unknown

    """
  with_ending_message(() => {
    expect run_command("show mail.txt track.csv") == CommandResult { stdout: expected }
  })
}

test "show needs times from the track or from its options" with scenarios {
  with_message(() => {
    expect run_command("show message route.csv")
      == refusal(1, "route.csv: there's no column named time")
    expect run_command("show message route.csv --speed 12").exit_code == 2
  })
}

test "show refuses a departure and a speed for a track that has its own times" with scenarios {
  with_stormy_detour(() => {
    expect run_command("show mail.txt detour.csv --depart 2027-01-07T00:00Z --speed 13")
      == has_own_times("detour.csv")
  })
}
