// The shore's half: the `pack` command.
import cli
import io
import ./audit { invents_no_waves, never_understates_samples }
import ./chart { Chart }
import ./corners
import ./coverage { Cell, is_part_of }
import ./decoder { decode }
import ./forecast { Forecast }
import ./forecast_files { read_forecast }
import ./gaps
import ./grid { Grid }
import ./limits { Limits }
import ./mail
import ./options { Files, PackOptions }
import ./packer
import ./quality { FalseAlarms, Quality }
import ./reach { Reach, Voyage }
import ./route { Route }
import ./sheet { BadInput }
import ./straits
import ./words

pub fn pack(files: Files, options: PackOptions) {
  // What's saved is the audited message, and it's within the limit that the operator gave.
  claim before io.save(_, saved) { saved.size <= options.max_bytes }
  claim before io.save(_, saved) {
    any packer.pack(_, _, _, _) returned packed {
      saved == if options.is_text { mail.to_text(packed) } else { packed }
    }
  }

  // Once it's unpacked, it's nowhere lower than the samples that were read, nor known where they
  // aren't.
  claim before io.save(_, saved) {
    any read_forecast(read) returned forecast {
      chart = decode(message_in(saved, options.is_text))
      read == files and never_understates_samples(chart, forecast, options.max_gap)
    }
  }

  // Along each route that was read, it has a wave height only where the samples have one.
  claim before io.save(_, saved) {
    any read_routes(read) returned routes {
      read == options.routes and any read_forecast(_) returned forecast {
        chart = decode(message_in(saved, options.is_text))
        every route in routes {
          invents_no_waves(chart, forecast, straits.squares_along(route, chart.coverage))
        }
      }
    }
  }

  // Detail goes where the ship could be at the speeds that the operator gave.
  claim before reach.find(voyages, searched) {
    (any read_forecast(_) returned forecast { searched == forecast.coverage })
      and voyages.size == options.routes.size
      and every voyage in voyages {
        voyage.departure == options.depart.minute
          and identical(voyage.slowest, options.slowest)
          and identical(voyage.fastest, options.fastest)
          and identical(voyage.corridor, options.corridor)
      }
  }

  claim before packer.pack(grid, is_reachable, _, limits) {
    identical(limits, options.limits()) and any reach.find(_, _) returned found {
      found.coverage == grid.coverage and found.is_reachable == is_reachable
    }
  }

  claim never uses files except [files.read, io.save]

  // The message may be saved to standard output, so nothing else goes there.
  claim never uses Console except [io.save]
  claim never uses Stdout except [io.save]

  refuse_to_overwrite(files + options.routes, options.out)
  routes = read_routes(options.routes)
  forecast = read_forecast(files)
  found = find_reach(routes, forecast, options)
  (grid, message) = make_message(forecast, routes, found, options)
  contents = options.form().contents(message)
  io.save(options.out.path(), contents)

  chart = packer.unpack(message)
  print_summary(chart, contents.size, grid, found, options.limits())
  for step in gaps.suspect_steps(forecast.hours, chart.coverage.hours, options.max_gap) {
    io.print_error(step.warning())
  }
}

// The binary message that a saved file holds. Text that can't be converted holds no bytes.
spec fn message_in(saved: [u8], is_text: Bool) -> [u8] {
  if is_text { mail.converted(saved) else [] } else { saved }
}

fn refuse_to_overwrite(inputs: [cli.File], out: cli.File) {
  for input in inputs {
    if io.is_same_file(input.path(), out.path()) {
      fail BadInput { problem: "--out is one of the inputs" }
    }
  }
}

fn read_routes(files: [cli.File]) -> List<Route> {
  claim if succeeds { result.size == files.size }

  var routes = List<Route>()
  for file in files {
    route = Route.parse(io.read(file.path())) catch BadInput(e) { fail e.in_file(file.text()) }
    routes.push(route)
  }

  routes
}

// The routes are those of `options.routes`, in the same order.
fn find_reach(routes: [Route], forecast: Forecast, options: PackOptions) -> Reach {
  voyages = routes.map(route => Voyage {
    route,
    departure: options.depart.minute,
    slowest: options.slowest,
    fastest: options.fastest,
    corridor: options.corridor,
  })

  reach.find(voyages, forecast.coverage) catch outside {
    problem = "the voyage is outside the forecast. {words.coverage_text(forecast.coverage)}"
    fail BadInput { problem }.in_file(options.routes[outside.at].text())
  }
}

// Returns the forecast's cells in the reach's coverage, and the binary message that bounds them.
fn make_message(
  forecast: Forecast,
  routes: [Route],
  found: Reach,
  options: PackOptions,
) -> (Grid, List<u8>) {
  proved require is_part_of(found.coverage, forecast.coverage)
  claim if succeeds {
    options.form().saved_size(result.1.size) <= options.max_bytes
  }

  claim if succeeds {
    never_understates_samples(decode(result.1), forecast, options.max_gap)
  }

  claim if succeeds {
    chart = decode(result.1)
    every route in routes {
      invents_no_waves(chart, forecast, straits.squares_along(route, chart.coverage))
    }
  }

  proof corners.a_part_is_on_the_grid(found.coverage, forecast)
  var grid = Grid.of(forecast, found.coverage, options.max_gap)
  squares = routes.flat_map(route => straits.squares_along(route, found.coverage))
  straits.mark(edit grid, squares)
  prove every cell: Cell {
    if grid.coverage.extent().has(cell) {
      corners.bounds_forecast(grid.at(cell), forecast, grid.coverage, cell, options.max_gap)
    }
  }

  room = options.form().room(options.max_bytes)
  message = packer.pack(grid, found.is_reachable, room, options.limits()) catch e {
    least = options.form().saved_size(e.least_bytes)
    fail BadInput { problem: "--max-bytes is too small: one box takes {least} bytes" }
  }

  prove every route in routes {
    every square in straits.squares_along(route, found.coverage) { squares.has(square) }
  }

  (grid, message)
}

fn print_summary(chart: Chart, saved_size: Size, grid: Grid, found: Reach, limits: Limits?) {
  io.print_error("Packed {chart.boxes.size.with_noun("box", "boxes")} into {saved_size} bytes.")
  io.print_error(words.coverage_text(chart.coverage))
  io.print_error(Quality.of(chart, grid, found.is_reachable).report())
  if limits is some(given) {
    io.print_error(FalseAlarms.of(chart, grid, found.is_reachable, given).report())
  }
}
