// `compare`: its verdicts and columns, tracks that have their own times, and what it refuses.
import random
import server/scenarios { CommandResult, run_command, write_file }
import /src/mail { text_message }
import /src/main { with_tool }
import ./fixtures {
  at_16_knots, gale_limits, has_own_times, pack_routes, refusal, with_ending_message,
  with_stormy_detour, with_three_routes,
}

fn with_two_routes_packed(scene: fn()) {
  with_three_routes(() => {
    expect pack_routes("--route north.csv --route south.csv {gale_limits}").exit_code == 0
    scene()
  })
}

fn comparison(rows: Str) -> CommandResult {
  stdout = """
    Covers 2027-01-07T00:00Z to 2027-01-08T00:00Z, 0.00N to 3.00N, 0.00E east to 5.00E.
    verdict    speed  arrival            max wind  max waves    over  unknown  clear until        track
    {rows}

    """
  CommandResult { stdout }
}

test "compare prints each track at each speed, in the order given" with scenarios {
  expected = """
    over     16.0 kt  2027-01-07T18:00Z     46 kt      4.6 m    7:31     0:00  2027-01-07T03:22Z  south.csv
    over     10.7 kt  2027-01-08T02:55Z    46 kt?     4.6 m?    6:58     2:55  2027-01-07T05:02Z  south.csv
    unknown  16.0 kt  2027-01-07T17:59Z     20 kt     2.0 m?    0:00     3:46  2027-01-07T10:51Z  north.csv
    unknown  10.7 kt  2027-01-08T02:53Z    20 kt?     2.0 m?    0:00     8:30  2027-01-07T16:14Z  north.csv
    clear    16.0 kt  2027-01-07T18:00Z     20 kt      2.0 m    0:00     0:00  -                  middle.csv
    unknown  10.7 kt  2027-01-08T02:54Z    20 kt?     2.0 m?    0:00     2:54  2027-01-08T00:00Z  middle.csv
    """
  with_two_routes_packed(() => {
    arguments = "south.csv north.csv middle.csv {gale_limits} {at_16_knots} --speed 10.7"
    expect run_command("compare message {arguments}") == comparison(expected)
  })
}

test "compare counts a gale's corner, and hours before the message, but not a gale that's past"
    with scenarios {
  expected = """
    over           -  2027-01-07T05:41Z     46 kt      4.6 m    0:01     0:00  2027-01-07T05:20Z  corner.csv
    clear          -  2027-01-07T18:00Z     20 kt      2.0 m    0:00     0:00  -                  late.csv
    over           -  2027-01-07T05:00Z    46 kt?     4.6 m?    2:48     1:30  2027-01-06T22:30Z  early.csv
    """
  with_two_routes_packed(() => {
    write_file(
      "corner.csv",
      "time,lat,lon\n2027-01-07T05:00Z,1.0985,2.9\n2027-01-07T05:41Z,0.8985,3.1\n",
    )
    write_file("late.csv", "time,lat,lon\n2027-01-07T12:00Z,0.5,1.5\n2027-01-07T18:00Z,0.5,2.9\n")
    write_file("early.csv", "time,lat,lon\n2027-01-06T22:30Z,0.5,0.2\n2027-01-07T05:00Z,0.5,1.6\n")
    arguments = "corner.csv late.csv early.csv --wind-limit 46 --wave-limit 4.59"
    expect run_command("compare message {arguments}") == comparison(expected)
  })
}

test "at a speed, a waypoint that's due up to 30 seconds after the message ends is covered"
    with scenarios {
  expected = """
    Covers 2027-01-07T00:00Z to 2027-01-07T06:00Z, 0.00N to 1.00N, 0.00E east to 2.00E.
    verdict    speed  arrival            max wind  max waves    over  unknown  clear until        track
    clear    12.0 kt  2027-01-07T06:00Z     10 kt      1.0 m    0:00     0:00  -                  near.csv
    unknown        -  2027-01-07T07:00Z    10 kt?     1.0 m?    0:00     1:00  2027-01-07T06:00Z  track.csv
    unknown  12.0 kt  2027-01-07T06:01Z    10 kt?     1.0 m?    0:00     0:01  2027-01-07T06:00Z  far.csv

    """
  with_ending_message(() => {
    write_file("near.csv", "lat,lon\n0.5,0.2\n0.5,0.8013\n")
    write_file("far.csv", "lat,lon\n0.5,0.2\n0.5,0.802\n")
    options = "{gale_limits} --depart 2027-01-07T03:00Z --speed 12"
    expect run_command("compare mail.txt near.csv track.csv far.csv {options}")
      == CommandResult { stdout: expected }
  })
}

test "a minute may be both over and unknown" with scenarios {
  expected = """
    over     16.0 kt  2027-01-07T17:59Z     20 kt     2.0 m?   17:59     3:46  2027-01-07T00:00Z  north.csv
    """
  with_two_routes_packed(() => {
    arguments = "north.csv --wind-limit 19.9 --wave-limit 4 {at_16_knots}"
    expect run_command("compare message {arguments}") == comparison(expected)
  })
}

test "an entry that's too wide for its column keeps a space before it" with scenarios {
  with_two_routes_packed(() => {
    write_file("away.csv", "lat,lon\n10,0\n20,0\n")
    speeds = "--depart 2027-01-07T00:00Z --speed 0.006 --speed 12000"
    expect run_command("compare message away.csv {gale_limits} {speeds}") == comparison(
      "unknown   0.0 kt  2038-06-04T16:00Z   unknown    unknown    0:00 100000:00"
        + "  2027-01-07T00:00Z  away.csv\n"
        + "unknown 12000.0 kt  2027-01-07T00:03Z   unknown    unknown    0:00     0:03"
        + "  2027-01-07T00:00Z  away.csv"
    )
  })
}

test "compare follows tracks' own times, and a bound that equals its limit isn't over"
    with scenarios {
  expected = """
    clear          -  2027-01-07T10:00Z     46 kt      4.6 m    0:00     0:00  -                  through.csv
    unknown        -  2027-01-08T01:00Z   unknown    unknown    0:00    25:00  2027-01-07T00:00Z  outside.csv
    unknown        -  2027-01-07T03:00Z     20 kt    unknown    0:00     0:00  2027-01-07T03:00Z  anchor.csv
    """
  with_two_routes_packed(() => {
    write_file(
      "through.csv",
      "time,lat,lon\n2027-01-07T02:00Z,0.5,0.5\n2027-01-07T10:00Z,0.5,3.4\n",
    )
    write_file("outside.csv", "time,lat,lon\n2027-01-07T00:00Z,10,0\n2027-01-08T01:00Z,10,5\n")
    write_file("anchor.csv", "time,lat,lon\n2027-01-07T03:00Z,2.5,3.5\n")
    arguments = "through.csv outside.csv anchor.csv --wind-limit 46 --wave-limit 4.6"
    expect run_command("compare message {arguments}") == comparison(expected)
  })
}

test "a track keeps its own times beside one that needs a departure and speeds" with scenarios {
  options = "--wind-limit 34 --wave-limit 5 --depart 2027-01-07T00:00Z --speed 13 --speed 8"
  with_stormy_detour(() => {
    expect run_command("compare mail.txt detour.csv route.csv {options}").stdout.lines()[2..] == [
      "over           -  2027-01-07T11:00Z     36 kt      5.8 m    4:00     0:00  2027-01-07T07:00Z  detour.csv",
      "clear    13.0 kt  2027-01-07T04:13Z     34 kt      4.2 m    0:00     0:00  -                  route.csv",
      "over      8.0 kt  2027-01-07T06:51Z     36 kt      5.8 m    0:51     0:00  2027-01-07T06:00Z  route.csv",
    ]
  })
}

// A track in and around `text_message`'s coverage, with its times under this heading.
fn draw_track(edit rng: random.Rng, heading: Str) -> Text {
  var rows: List<List<Text>> = [["{heading}", "lat", "lon"]]
  for at in 0..1 + rng.below(3) {
    time = "2027-01-07T{(5 * at + rng.below(5)).zero_pad(2)}:00Z"
    rows.push([time, "{40 + rng.below(3)}.{rng.below(9)}", "-{56 + rng.below(4)}.5"])
  }

  column = rng.below(3)
  for edit row in rows { row.swap(0, column) }
  ["", "\n", "\u{feff}"][rng.below(3)]
    + rows.map(row => row.join(",")).join(["\n", "\r\n"][rng.below(2)])
}

test "each track gets the lines that it would alone, whatever it's compared with" (seed: u32)
    with scenarios {
  var rng = random.new(seed), sailing = "--depart 2027-01-07T0{rng.below(9)}:00Z"
  for _ in 0..1 + rng.below(3) { sailing.add(" --speed {8 + rng.below(20)}") }
  names = List.filled_by(1 + rng.below(4), at => "{at}.csv")
  compare = "compare mail.txt --wind-limit 34 --wave-limit 5"
  with_tool(() => {
    write_file("mail.txt", text_message)
    var expected = List<Text>(), are_all_timed = true
    for name in names {
      is_timed = rng.below(2) == 0
      are_all_timed = are_all_timed and is_timed
      headings = if is_timed { ["time", " time ", `"time"`] } else { ["eta", "times", "no time"] }
      heading = headings[rng.below(3)]
      write_file(name, draw_track(edit rng, heading))
      alone = run_command("{compare} {name} {if is_timed { "" } else { sailing }}")
      expect alone.exit_code == 0
      for line in alone.stdout.lines()[2..] { expected.push(line) }
    }

    together = run_command("{compare} {names.join(" ")} {sailing}")
    if are_all_timed {
      expect together == has_own_times("0.csv")
      expect run_command("show mail.txt 0.csv {at_16_knots}") == together
    } else {
      expect together.stdout.lines()[2..].join("\n") == expected.join("\n")
    }
  })
}

test "a blank time column is a mistake, which comes before the refusal of own times"
    with scenarios {
  with_ending_message(() => {
    write_file("blank.csv", "lat,lon,time\n0.5,0.2,\n0.5,0.8,\n")
    options = "{gale_limits} --depart 2027-01-07T03:00Z --speed 12"
    problem = "time must be a time since 1970 in whole minutes, such as 2027-01-07T06:00Z"
    expect run_command("compare mail.txt track.csv blank.csv {options}")
      == refusal(1, "blank.csv: line 2: {problem}")
  })
}

test "compare prints nothing if the message, or any track at any speed, is bad" with scenarios {
  with_two_routes_packed(() => {
    write_file("good.csv", "time,lat,lon\n2027-01-07T02:00Z,0.5,0.5\n")
    write_file("bad.csv", "time,lat,lon\n2027-01-07T00:00Z,91,0\n")
    for (message, track, exit_code) in [
      ("message", "bad.csv", 1),
      ("message", "south.csv", 1),
      ("message", "south.csv {at_16_knots} --speed 1e-9", 1),
      ("message", "gone.csv", 2),
      ("forecast.csv", "good.csv", 1),
    ] {
      compared = run_command("compare {message} good.csv {track} {gale_limits}")
      expect compared.exit_code == exit_code and compared.stdout == ""
      expect compared == run_command("show {message} {track.replace("--speed 16 ", "")}")
    }
  })
}

test "compare needs a track and both limits, and a departure just if it has speeds" with scenarios {
  with_two_routes_packed(() => {
    for arguments in [
      "{gale_limits} {at_16_knots}",
      "south.csv {at_16_knots}",
      "south.csv {at_16_knots} --wind-limit 34",
      "south.csv {at_16_knots} --wave-limit 4",
      "south.csv {at_16_knots} --wind-limit -1 --wave-limit 4",
      "south.csv {at_16_knots} --wind-limit 34 --wave-limit -1",
      "south.csv {at_16_knots} {gale_limits} --speed 0",
      "south.csv {gale_limits} --speed 16",
      "south.csv {gale_limits} --depart 2027-01-07T00:00Z",
    ] {
      expect run_command("compare message {arguments}").exit_code == 2
    }
  })
}
