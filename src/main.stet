// The command line, and the exit codes.
import cli
import io
import system
import ./physics { Part }
import ./season { Season }
import ./toy_program

// Runs separate models on one simulated clock, and rolls them back together when one goes wrong.
data Monsoon { command: Command }

type Command =
  | check(season: cli.File)  // look for mistakes in a season's description
  | toy(model: Part)         // be one of the toy models, for a season's commands

Monsoon is cli.Cli { command as "COMMAND" }

const bad_input: u8 = 2

fn report(exit_code: u8, message: Str) -> u8 {
  io.report(exit_code, "monsoon: {system.unquoted_line(message)}")
}

fn read_season(file: cli.File) -> Season {
  source = io.read(file.path()) catch e { fail season.Invalid { reason: e.unquoted() } }
  season.parse(source) catch e { fail season.Invalid { reason: "{file.text()}: {e.reason}" } }
}

fn check(file: cli.File) -> u8 {
  plan = read_season(file) catch e { return report(bad_input, e.reason) }
  Console.print("{plan.length} in windows of {plan.window}, saved every {plan.checkpoint_every}")
  for model in plan.models { Console.print("{model.name} steps by {model.step}") }
  0
}

fn toy(part: Part) -> u8 {
  toy_program.serve(part) catch e { return io.report(1, "monsoon: {e}") }
  0
}

fn main() -> u8 {
  options = cli.read<Monsoon>("monsoon") catch e { return cli.report(e) }
  match options.command {
    :check(file) => check(file)
    :toy(part) => toy(part)
  }
}
