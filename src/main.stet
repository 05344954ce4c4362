// seacast: wind and wave forecasts for a voyage, in one small satellite message.
import cli
import io
import system
import ./options { Command }
import ./sheet { BadInput }
import ./ship
import ./shore

fn run(command: Command) {
  match command {
    :pack(forecasts, options) => shore.pack(forecasts, options)
    :show(message, track, options) => ship.show(message, track, options)
    :compare(message, tracks, options) => ship.compare(message, tracks, options)
    :boxes(message) => ship.list_boxes(message)
  }
}

fn main() -> u8 {
  command = cli.read<Command>("seacast", reject_repeats: true) catch e { return cli.report(e) }
  run(command) catch e {
    return match e {
      BadInput(bad) => io.report(1, "seacast: {system.unquoted_line(bad.problem)}")
      io.Error(reason) => io.report(2, "seacast: {reason}")
    }
  }

  0
}
