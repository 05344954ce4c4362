// Runs the real main on a simulated machine. Each command's own tests are in commands/.
import server/scenarios { read_file_bytes, run_command }
import ./commands/fixtures { at_16_knots, changed, gale_limits, pack, with_message }
import ./commands/forecasts { degrees, forecast_text }

// Half a day on the equator, from 0°E to 4°E. It's a breeze, but for a gale at 3°E from 06:00, and
// the waves at 4°E are missing.
pub fn equator_forecast() -> Text {
  forecast_text([0, 6, 12], [0, 1], degrees(0, 4), (hour, _, east) => match east {
    3 if hour >= 6 => "40.5,270,6.1"
    4 => "9,45,"
    else => "9,45,0.9"
  })
}

// Runs a scene on a machine that has the program, that forecast and a route along the equator.
pub fn with_tool(scene: fn()) {
  forecast = equator_forecast()
  files = [("forecast.csv", forecast.bytes), ("route.csv", "lat,lon\n0,0\n0,4\n".bytes)]
  scenarios.run(main, autostart: false, files: files, scene)
}

test "an option that takes one value is refused if it's given twice, in every command"
    with scenarios {
  command = each(
    changed(pack, "--corridor 30 --max-gap 6 {gale_limits} --out other"),
    "show message route.csv {at_16_knots} --every 3",
    "compare message route.csv {at_16_knots} {gale_limits}",
  )

  with_message(() => {
    for option in command.split_text(" --").list()[1..] {
      (name, some(value)) = option.cut(' ') else panic("each has a value")
      if name == "route" or (name == "speed" and command.starts_with("compare")) { continue }
      other = if name == "depart" { "2027-01-07T01:00Z" } else { "1{value}" }
      for again in ["--{name} {value}", "--{name} {other}", "--{name}={other}"] {
        refused = run_command("{command} {again}")
        expect refused.exit_code == 2 and refused.stdout == "" and read_file_bytes("other") is none
        expect refused.stderr.lines() is [error] and error.contains("--{name} was given twice")
      }
    }

    expect run_command(command).exit_code == 0
  })
}
