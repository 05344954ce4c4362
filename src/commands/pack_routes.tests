// `pack`: straits and coasts along a route, and several routes in one message.
import random
import server/scenarios { CommandResult, read_file_bytes, run_command, write_file }
import /src/coverage { degree }
import /src/decoder { decode }
import /src/main { with_tool }
import /src/route { Route }
import /src/weather { wave_decimeters }
import ./fixtures { both_routes, changed, pack, pack_routes, refusal, with_three_routes }
import ./forecasts { degrees, forecast_text }

// Packs a route through a strait from 2°E to 3°E, which the forecast calls land.
fn pack_through_strait(knots_on_land: Int, max_bytes: Int) -> CommandResult {
  forecast = forecast_text([0, 6, 12, 18], [0, 1], degrees(0, 5), (_, _, east) => {
    if east is 2 | 3 { "{knots_on_land},90,land" } else { "40,90,0.4" }
  })

  write_file("forecast.csv", forecast)
  write_file("route.csv", "lat,lon\n0.5,0.1\n0.5,4.9\n")
  run_command(changed(pack, "--slowest 16 --fastest 16 --corridor 0 --max-bytes {max_bytes}"))
}

test "a strait's waves are unknown in a small message, even when the ship isn't due there"
    with scenarios {
  with_tool(() => {
    packed = pack_through_strait(40, 22)
    expect packed.exit_code == 0
    write_file("track.csv", "time,lat,lon\n2027-01-07T00:00Z,0.5,2.2\n2027-01-07T18:00Z,0.5,2.8\n")
    expect run_command("show message track.csv").stdout.lines()[2..] == [
      "2027-01-07T00:00Z   0.50N    2.20E     E     40 kt    unknown",
      "2027-01-07T06:00Z   0.50N    2.40E     E     40 kt    unknown",
      "2027-01-07T12:00Z   0.50N    2.60E     E     40 kt    unknown",
      "2027-01-07T18:00Z   0.50N    2.80E     E     40 kt    unknown",
    ]

    expect packed.stderr.contains("unknown")
  })
}

test "with room to spare, only the strait is unknown, and the summary counts it" with scenarios {
  with_tool(() => {
    expect pack_through_strait(40, 340).stderr.lines()[3]
      == "and waves are overstated by 0.00 m on average, but unknown in 15% of the cells."
    shown = run_command("show message route.csv --depart 2027-01-07T00:00Z --speed 16")
    expect shown.stdout.lines()[2..] == [
      "2027-01-07T00:00Z   0.50N    0.10E     E     40 kt      0.4 m",
      "2027-01-07T06:00Z   0.50N    1.70E     E     40 kt      0.4 m",
      "2027-01-07T07:08Z   0.50N    2.00E     E     40 kt    unknown",
      "2027-01-07T10:53Z   0.50N    3.00E     E     40 kt      0.4 m",
      "2027-01-07T12:00Z   0.50N    3.30E     E     40 kt      0.4 m",
      "2027-01-07T18:00Z   0.50N    4.90E     E     40 kt      0.4 m",
    ]
  })
}

// The strait is one of the seven cells that the ship could be in.
test "the summary counts the wind in a strait" with scenarios {
  with_tool(() => {
    expect pack_through_strait(22, 20).stderr.lines()[2]
      == "Where the ship could be, wind is overstated by 2.6 kt on average,"
  })
}

test "the wind in a strait gets detail before a hurricane inland" with scenarios {
  forecast = forecast_text([0, 6, 12, 18], degrees(0, 7), degrees(0, 5), (_, north, east) => {
    if north >= 3 { return "{60 + 10 * north + 8 * east},90,land" }
    if east is 2 | 3 { "22,90,land" } else { "40,90,0.4" }
  })

  with_tool(() => {
    write_file("forecast.csv", forecast)
    write_file("route.csv", "lat,lon\n0.5,0.1\n0.5,4.9\n")
    expect run_command(changed(pack, "--corridor 400 --max-bytes 36")).exit_code == 0
    write_file("track.csv", "time,lat,lon\n2027-01-07T09:00Z,0.5,2.5\n")
    expect run_command("show message track.csv").stdout.lines()[2..]
      == ["2027-01-07T09:00Z   0.50N    2.50E     E     22 kt    unknown"]
  })
}

test "a coast inside the corridor doesn't cost a voyage its waves" with scenarios {
  forecast = forecast_text([0, 6], degrees(0, 3), degrees(0, 2), (_, north, _) => {
    if north >= 2 { "20,270,land" } else { "20,270,1.5" }
  })

  with_tool(() => {
    write_file("forecast.csv", forecast)
    write_file("route.csv", "lat,lon\n0.5,0.1\n0.5,1.9\n")
    packed = run_command(changed(pack, "--slowest 18 --fastest 18 --corridor 120 --max-bytes 20"))
    expect packed.exit_code == 0
    shown = run_command("show message route.csv --depart 2027-01-07T00:00Z --speed 18")
    expect shown.stdout.lines() == [
      "Covers 2027-01-07T00:00Z to 2027-01-07T06:00Z, 0.00N to 3.00N, 0.00E east to 2.00E.",
      "time                  lat      lon  from  max wind  max waves",
      "2027-01-07T00:00Z   0.50N    0.10E     W     20 kt      1.6 m",
      "2027-01-07T06:00Z   0.50N    1.90E     W     20 kt      1.6 m",
    ]
  })
}

// A forecast that's mostly land, with 4 by 6 cells that are a degree high and `width` degrees wide.
// `sea` has the hour, latitude and longitude of each point that has waves.
type Islands { south: Int, west: Int, width: Int, sea: Set<(Int, Int, Int)>, text: Text }

// It may cross Greenwich or the date line, or go around a pole. Some points are land only at times.
fn Islands.draw(edit rng: random.Rng) -> Islands {
  (south, west, width) =
    [(-2, 357, 1), (60, 177, 1), (-70, 20, 5), (86, 0, 60), (-90, 0, 60)][rng.below(5)]
  (hours, latitudes) = ([0, 3, 6, 12], degrees(south, south + 4))
  longitudes = List.filled_by(min(7, 360 / width), at => (west + at * width) % 360)
  var sea = Set<(Int, Int, Int)>()
  for north in latitudes {
    for east in longitudes {
      is_sea = rng.below(6) == 0
      for hour in hours {
        if is_sea or rng.below(30) == 0 { sea.add((hour, north, east)) }
      }
    }
  }

  text = forecast_text(hours, latitudes, longitudes, (hour, north, east) => {
    if sea.has((hour, north, east)) { "40,90,0.{rng.below(9)}" } else { "40,90,land" }
  })

  Islands { south, west, width, sea, text }
}

// The waypoints are at quarters of a cell, so legs often follow an edge or go through a corner.
fn Islands.draw_route(self, edit rng: random.Rng) -> Text {
  var text = "lat,lon\n"
  for _ in 0..1 + rng.below(4) {
    north = F64(4 * @south + rng.below(17)) / 4.0
    east = F64((4 * @west + rng.below(25) * @width) % (4 * 360)) / 4.0
    text.add("{north},{east}\n")
  }

  text
}

// Whether the cell that has this southwest corner has waves at any corner, during this hour.
fn Islands.has_waves(self, hour: Int, south: Int, west: Int) -> Bool {
  hours = if hour < 3 { [0, 3] } else if hour < 6 { [3, 6] } else { [6, 12] }
  hours.any(at => [south, south + 1].any(north => {
    [west, west + @width].any(east => @sea.has((at, north, east % 360)))
  }))
}

test "along any route, at any time and limit, waves are only shown where some were forecast" (
  seed: u32,
) with scenarios {
  var rng = random.new(seed)
  islands = Islands.draw(edit rng)
  waypoints = islands.draw_route(edit rng)
  options = "--slowest {rng.below(20)} --fastest {20 + rng.below(60)} --corridor {rng.below(99)}"
  spare_bytes = rng.below(20)
  with_tool(() => {
    write_file("forecast.csv", islands.text)
    write_file("route.csv", waypoints)
    too_small = run_command(changed(pack, "{options} --max-bytes 0")).stderr
    [least] = too_small.words().filter_map(word => word.to_int()) else panic("it has one number")
    expect run_command(changed(pack, "{options} --max-bytes {least + spare_bytes}")).exit_code == 0
    chart = decode(read_file_bytes("message") else panic("it was just packed"))
    hours = chart.coverage.hours
    for leg in Route.parse(waypoints).legs {
      for step in 0..=120 {
        position = leg.position_after(leg.miles * F64(step) / 120.0)
        for time in 0..hours.cells {
          cell = chart.coverage.cell_at(60 * hours.edge(time), position) else continue
          if wave_decimeters(chart.weather_in(cell).wave) is none { continue }
          south = chart.coverage.latitudes.edge(cell.row) / degree
          west = chart.coverage.longitudes.edge(cell.column) / degree
          expect islands.has_waves(hours.edge(time) % 24, south, west)
        }
      }
    }
  })
}

// Each route reaches ten cells, and three of the twenty are the strait.
test "the coverage, the straits and the summary take in every route" with scenarios {
  with_three_routes(() => {
    expect pack_routes(both_routes).stderr.lines()[1..] == [
      "Covers 2027-01-07T00:00Z to 2027-01-08T00:00Z, 0.00N to 3.00N, 0.00E east to 5.00E.",
      "Where the ship could be, wind is overstated by 0.0 kt on average,",
      "and waves are overstated by 0.00 m on average, but unknown in 15% of the cells.",
    ]

    expect pack_routes("{both_routes} --max-bytes {each(20, 25, 340)}").exit_code == 0
    write_file("track.csv", "time,lat,lon\n2027-01-07T03:00Z,2.5,3.5\n")
    expect run_command("show message track.csv").stdout.ends_with("kt    unknown\n")
  })
}

test "reordering or repeating routes doesn't change the message" with scenarios {
  limit = "--max-bytes {each(24, 28, 340)}"
  with_three_routes(() => {
    packed = pack_routes("{both_routes} {limit} --out first")
    expect packed.exit_code == 0
    expect pack_routes("--route north.csv {both_routes} {limit}") == packed
    expect read_file_bytes("message") == read_file_bytes("first")
  })
}

test "pack names a route that's outside the forecast, and won't overwrite any route"
    with scenarios {
  with_three_routes(() => {
    write_file("far.csv", "lat,lon\n40,0.1\n40,4.9\n")
    for routes in ["--route far.csv --route south.csv", "{both_routes} --route far.csv"] {
      packed = pack_routes(routes)
      expect packed.exit_code == 1 and read_file_bytes("message") is none
      expect packed.stderr.starts_with("seacast: far.csv: the voyage is outside the forecast.")
    }

    expect pack_routes("{both_routes} --out {each("south.csv", "north.csv")}")
      == refusal(1, "--out is one of the inputs")
    expect pack_routes("").exit_code == 2
  })
}
