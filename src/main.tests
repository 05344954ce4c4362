// These tests run the real main on a simulated machine.
import server/scenarios {
  CommandResult, check_all_or_nothing, read_file_bytes, run_command, write_file,
}

// Half a day on the equator, from 0°E to 4°E. It's a breeze, but for a gale at 3°E from 06:00, and
// the waves at 4°E are missing.
fn forecast_text() -> Text {
  var text = "time,lat,lon,wind_kt,wind_from,wave_m\n"
  for hour in ["00", "06", "12"] {
    for point in 0..10 {
      east = point % 5
      weather = if east == 3 and hour != "00" {
        "40.5,270,6.1"
      } else {
        "9,45,{if east == 4 { "" } else { "0.9" }}"
      }

      text.add("2027-01-07T{hour}:00Z,{point / 5},{east},{weather}\n")
    }
  }

  text
}

fn with_tool(scene: fn()) {
  forecast = forecast_text()
  files = [("forecast.csv", forecast.bytes), ("route.csv", "lat,lon\n0,0\n0,4\n".bytes)]
  scenarios.run(main, autostart: false, files: files, scene)
}

const voyage = "--route route.csv --depart 2027-01-07T00:00Z --slowest 10 --fastest 20"
const pack = "pack forecast.csv {voyage} --max-bytes 100 --out message"

fn refusal(exit_code: u8, problem: Str) -> CommandResult {
  CommandResult { exit_code, stderr: "seacast: {problem}\n" }
}

test "pack saves a message, and says what's in it" with scenarios {
  with_tool(() => {
    expect run_command(pack) == CommandResult {
      stdout: "Packed 3 boxes into 27 bytes.\n"
        + "Covers 2027-01-07T00:00Z to 2027-01-07T12:00Z, 0.00N to 1.00N, 0.00E east to 4.00E.\n",
    }

    expect read_file_bytes("message")?.size == 27
  })
}

test "pack saves nothing if the limit is too small, or the voyage is outside the forecast"
    with scenarios {
  with_tool(() => {
    expect run_command("{pack} --max-bytes 19")
      == refusal(1, "--max-bytes is too small: one box takes 20 bytes")
    late = run_command("{pack} --depart 2027-02-01T00:00Z")
    expect late.exit_code == 1 and late.stderr.contains("the voyage is outside the forecast")
    expect read_file_bytes("message") is none
  })
}

test "pack says which file has a mistake" with scenarios {
  with_tool(() => {
    write_file("more.csv", "time,lat,lon,wind_kt,wind_from,wave_m\n2027-01-07T00:00Z,0,0,-9,0,1\n")
    expect run_command("{pack} more.csv")
      == refusal(1, "more.csv: line 2: wind_kt must be a number from 0 to 300")
    expect run_command("{pack} gone.csv") == refusal(2, "\"gone.csv\": no such file or folder")
    write_file("route.csv", "lat,lon\n")
    expect run_command(pack) == refusal(1, "route.csv: there are no waypoints")
  })
}

test "pack refuses impossible options, and won't overwrite an input" with scenarios {
  with_tool(() => {
    for option in [
      "--slowest 21", "--fastest 0", "--fastest inf", "--corridor -1", "--depart noon",
    ] {
      expect run_command("{pack} {option}").exit_code == 2
    }

    for input in ["forecast.csv", "route.csv"] {
      expect run_command("{pack} --out {input}") == refusal(1, "--out is one of the inputs")
    }
  })
}

test "whatever fails, a message is saved whole or not at all" with scenarios {
  with_tool(() => check_all_or_nothing(pack))
}
