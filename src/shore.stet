// The shore's half: the `pack` command.
import cli
import io
import ./audit { invents_no_waves, never_understates_rows }
import ./corners
import ./coverage { Cell }
import ./decoder { decode }
import ./forecast_files { read_forecast }
import ./gaps
import ./grid { Grid }
import ./mail
import ./options { Files, PackOptions }
import ./packer
import ./quality { FalseAlarms, Quality }
import ./reach { Voyage }
import ./route { Route }
import ./sheet { BadInput }
import ./straits
import ./words

pub fn pack(files: Files, options: PackOptions) {
  // What's saved is the audited message, and it's within the limit that the operator gave.
  claim before io.save(_, saved) { saved.size <= options.max_bytes }
  claim before io.save(_, saved) {
    any packer.pack(_, _, _, _) returned packed {
      saved == if options.is_text { mail.to_text(packed) } else { packed }
    }
  }

  // Once it's unpacked, it's nowhere lower than the rows that were read, nor known where they
  // aren't.
  claim before io.save(_, saved) {
    any read_forecast(read) returned forecast {
      chart = decode(message_in(saved, options.is_text))
      read == files and never_understates_rows(chart, forecast, options.max_gap)
    }
  }

  // Along each route that was read, it has a wave height only where the rows have one.
  claim before io.save(_, saved) {
    any read_routes(read) returned routes {
      read == options.routes and any read_forecast(_) returned forecast {
        chart = decode(message_in(saved, options.is_text))
        every route in routes {
          invents_no_waves(chart, forecast, straits.squares_along(route, chart.coverage))
        }
      }
    }
  }

  // Detail goes where the ship could be at the speeds that the operator gave.
  claim before reach.find(voyages, searched) {
    (any read_forecast(_) returned forecast { searched == forecast.coverage })
      and voyages.size == options.routes.size
      and every voyage in voyages {
        voyage.departure == options.depart.minute
          and identical(voyage.slowest, options.slowest)
          and identical(voyage.fastest, options.fastest)
          and identical(voyage.corridor, options.corridor)
      }
  }

  claim before packer.pack(grid, is_reachable, _, limits) {
    identical(limits, options.limits()) and any reach.find(_, _) returned found {
      found.coverage == grid.coverage and found.is_reachable == is_reachable
    }
  }

  claim never uses files except [files.read, io.save]

  // The message may be saved to standard output, so nothing else goes there.
  claim never uses Console except [io.save]
  claim never uses Stdout except [io.save]

  out = options.out.path()
  for input in files + options.routes {
    if io.is_same_file(input.path(), out) {
      fail BadInput { problem: "--out is one of the inputs" }
    }
  }

  routes = read_routes(options.routes)
  voyages = routes.map(route => Voyage {
    route,
    departure: options.depart.minute,
    slowest: options.slowest,
    fastest: options.fastest,
    corridor: options.corridor,
  })

  forecast = read_forecast(files)
  found = reach.find(voyages, forecast.coverage) catch outside {
    problem = "the voyage is outside the forecast. {words.coverage_text(forecast.coverage)}"
    fail BadInput { problem }.in_file(options.routes[outside.at].text())
  }

  proof corners.a_part_is_on_the_grid(found.coverage, forecast)
  var grid = Grid.of(forecast, found.coverage, options.max_gap)
  squares = routes.flat_map(route => straits.squares_along(route, found.coverage))
  straits.mark(edit grid, squares)
  prove every cell: Cell {
    if grid.coverage.extent().has(cell) {
      corners.bounds_forecast(grid.at(cell), forecast, grid.coverage, cell, options.max_gap)
    }
  }

  room = if options.is_text { mail.capacity(options.max_bytes) } else { options.max_bytes }
  bytes = packer.pack(grid, found.is_reachable, room, options.limits()) catch e {
    least = if options.is_text { mail.text_size(e.least_bytes) } else { e.least_bytes }
    fail BadInput { problem: "--max-bytes is too small: one box takes {least} bytes" }
  }

  prove every route in routes {
    every square in straits.squares_along(route, found.coverage) { squares.has(square) }
  }

  prove every route in routes {
    invents_no_waves(decode(bytes), forecast, straits.squares_along(route, found.coverage))
  }

  prove never_understates_rows(decode(bytes), forecast, options.max_gap)
  contents = if options.is_text { mail.to_text(bytes) } else { copy bytes }
  io.save(out, contents)
  chart = decode(bytes) catch _ { panic("the message has been audited") }
  io.print_error("Packed {chart.boxes.size.with_noun("box", "boxes")} into {contents.size} bytes.")
  io.print_error(words.coverage_text(chart.coverage))
  io.print_error(Quality.of(chart, grid, found.is_reachable).report())
  if options.limits() is some(limits) {
    io.print_error(FalseAlarms.of(chart, grid, found.is_reachable, limits).report())
  }

  for step in gaps.suspect_steps(forecast.hours, chart.coverage.hours, options.max_gap) {
    io.print_error(step.warning())
  }
}

// The binary message that a saved file holds. Text that can't be converted holds no bytes.
spec fn message_in(saved: [u8], is_text: Bool) -> [u8] {
  if is_text { mail.converted(saved) else [] } else { saved }
}

fn read_routes(files: [cli.File]) -> List<Route> {
  claim if succeeds { result.size == files.size }

  var routes = List<Route>()
  for file in files {
    route = Route.parse(io.read(file.path())) catch BadInput(e) { fail e.in_file(file.text()) }
    routes.push(route)
  }

  routes
}
