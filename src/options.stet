// The command line. The comments on cases and fields are its help.
import cli
import ./coverage { Minute }
import ./limits { Limits }
import ./mail { Form }
import ./sheet { parse_minute, time_example }
import ./words

// Squeezes wind and wave forecasts into one small message for a ship, and reads it on board.
pub type Command =
  | pack(forecasts: Files, PackOptions)  // make a message from forecast CSV files
  | show(message: cli.File, track: cli.File, ShowOptions)  // print the weather along a track
  | compare(message: cli.File, tracks: Files, CompareOptions)  // weigh tracks against the limits
  | boxes(message: cli.File)  // print every box in a message

pub Command is cli.Cli

pub data PackOptions {
  routes: Files,  // a CSV file of waypoints, with the columns lat and lon
  depart: Time,  // when the ship is at the first waypoint, as in 2027-01-07T06:00Z
  slowest: NotNegative,  // the lowest speed that it may make good along the route
  fastest: Positive,  // the highest
  corridor: NotNegative = 60.0,  // how far it may stray from the route
  max_gap: Hours = 6,  // forecast times further apart than this have unknown weather between them
  wind_limit: NotNegative?,  // spend bytes on showing where the wind is within this
  wave_limit: NotNegative?,  // and the waves are within this
  max_bytes: Size,  // the most that the message may take
  is_text: Bool,  // save it as Base64, which has to fit in --max-bytes too
  out: cli.File,  // where to save the message
}
  where slowest <= fastest, "--slowest is above --fastest",
    (wind_limit is none) == (wave_limit is none), "--wind-limit and --wave-limit go together"

pub PackOptions is cli.Cli {
  routes as "--route PATH",
  depart as "--depart TIME",
  slowest as "--slowest KNOTS",
  fastest as "--fastest KNOTS",
  corridor as "--corridor MILES",
  max_gap as "--max-gap HOURS",
  wind_limit as "--wind-limit KNOTS",
  wave_limit as "--wave-limit METERS",
  is_text as "--text"
}

pub fn PackOptions.limits(self) -> Limits? {
  Limits { knots: try @wind_limit, meters: try @wave_limit }
}

pub fn PackOptions.form(self) -> Form {
  if @is_text { :text } else { :binary }
}

// When to leave and how fast to go, for a track that has no times of its own.
pub data Sailing { departure: Minute, knots: Positive }

pub data ShowOptions {
  depart: Time?,        // when to leave the first waypoint, for a track with no time column
  speed: Positive?,     // how fast to sail from there
  interval: Hours = 6,  // how often to print a line while the weather stays the same
} where (depart is none) == (speed is none), "--depart and --speed go together"

pub ShowOptions is cli.Cli {
  depart as "--depart TIME", speed as "--speed KNOTS", interval as "--every HOURS"
}

pub fn ShowOptions.sailing(self) -> Sailing? {
  Sailing { departure: (try @depart).minute, knots: try @speed }
}

pub data CompareOptions {
  wind_limit: NotNegative,  // the most wind that the ship will take
  wave_limit: NotNegative,  // the highest waves
  depart: Time?,            // when to leave the first waypoint, for tracks with no time column
  speeds: List<Positive>,   // how fast to sail from there
} where (depart is none) == speeds.is_empty(), "--depart and --speed go together"

pub CompareOptions is cli.Cli {
  wind_limit as "--wind-limit KNOTS",
  wave_limit as "--wave-limit METERS",
  depart as "--depart TIME",
  speeds as "--speed KNOTS"
}

pub fn CompareOptions.sailings(self) -> List<Sailing> {
  depart = @depart else return []
  @speeds.map(knots => Sailing { departure: depart.minute, knots })
}

pub type Files = List<cli.File> where it.size > 0
pub type NotNegative = F64 where it.is_finite() and it >= 0.0, "can't be negative"
pub type Positive = F64 where it.is_finite() and it > 0.0, "must be above 0"
pub type Hours = Int where 1 <= it <= coverage.last_hour

pub data Time { minute: Minute }

pub Time is Shown {
  fn text(self) -> Text { words.time_text(@minute) }
}

pub Time is FromText {
  misfit = "must be {time_example}"
  fn read(text: Str) -> Time? { Time { minute: try parse_minute(text) } }
}
