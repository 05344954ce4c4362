// The files, command lines and answers that the tests of several commands share.
import server/scenarios { CommandResult, run_command, write_file }
import /src/mail { text_message }
import /src/main { with_tool }
import ./forecasts { degrees, forecast_text }

pub const voyage = "--route route.csv --depart 2027-01-07T00:00Z --slowest 10 --fastest 20"
pub const pack = "pack forecast.csv {voyage} --max-bytes 100 --out message"

// The coverage of the message that's packed by that command line.
pub const covers =
  "Covers 2027-01-07T00:00Z to 2027-01-07T12:00Z, 0.00N to 1.00N, 0.00E east to 4.00E."

pub const gale_limits = "--wind-limit 34 --wave-limit 4"

pub const at_16_knots = "--depart 2027-01-07T00:00Z --speed 16"

pub const short_route = "lat,lon\n40.5,-59.7\n40.5,-56.6\n"

// Returns a command line with more options, which replace any that it has of the same names.
pub fn changed(command: Str, options: Str) -> Text {
  kept = command.split_text(" --").filter(part => not options.words().has("--{part.cut(' ').0}"))
  "{kept.join(" --")} {options}"
}

pub fn refusal(exit_code: u8, problem: Str) -> CommandResult {
  CommandResult { exit_code, stderr: "seacast: {problem}\n" }
}

pub const damaged =
  refusal(1, "message: the message is damaged or incomplete, or isn't in this version's format")

pub fn has_own_times(file: Str) -> CommandResult {
  refusal(1, "{file}: the track has its own times, so --depart and --speed would do nothing")
}

pub fn with_message(scene: fn()) {
  with_tool(() => {
    expect run_command(pack).exit_code == 0
    scene()
  })
}

// A day of breeze, with three routes east. The south one has a gale until 12:00, and the north one
// goes through a strait.
pub fn with_three_routes(scene: fn()) {
  forecast = forecast_text(
    [0, 6, 12, 18, 24],
    degrees(0, 3),
    degrees(0, 5),
    (hour, north, east) => {
      if (hour, north, east) == (6, 0, 2) { return "45,270,4.5" }
      if north >= 2 and east is 3 | 4 { "20,270,land" } else { "20,270,2" }
    },
  )

  with_tool(() => {
    write_file("forecast.csv", forecast)
    for row, name in ["south", "middle", "north"] {
      write_file("{name}.csv", "lat,lon\n{row}.5,0.1\n{row}.5,4.9\n")
    }

    scene()
  })
}

pub const both_routes = "--route south.csv --route north.csv"

pub fn pack_routes(options: Str) -> CommandResult {
  speeds = "--depart 2027-01-07T00:00Z --slowest 12 --fastest 16"
  usual = "pack forecast.csv {speeds} --corridor 0 --max-bytes 340 --out message"
  run_command(changed(usual, options))
}

// The detour is the route, but at times when its waves are over 5 m.
pub fn with_stormy_detour(scene: fn()) {
  with_tool(() => {
    write_file("mail.txt", text_message)
    write_file("route.csv", "lat,lon\n40.5,-58.8\n40.5,-57.6\n")
    write_file(
      "detour.csv",
      "time,lat,lon\n2027-01-07T07:00Z,40.5,-58.8\n2027-01-07T11:00Z,40.5,-57.6\n",
    )
    scene()
  })
}

// Six hours of breeze from 0°N 0°E to 1°N 1°E, with a gale east of that. track.csv sails into the
// gale's cell half a minute after the message ends.
pub fn with_ending_message(scene: fn()) {
  with_tool(() => {
    write_file("mail.txt", "sIE9BgEAkBwBAJAcAubcAA5PdANRlbEADg==\n")
    write_file(
      "track.csv",
      "time,lat,lon\n2027-01-07T05:00Z,0.5,0.798\n2027-01-07T07:00Z,0.5,1.198\n",
    )
    scene()
  })
}
