// The command line, and the exit codes.
import cli
import io
import system
import ./physics { Part }
import ./season { Season, Span }
import ./toy { Fault, Mischief }
import ./toy_program

// Runs separate models on one simulated clock, and rolls them back together when one goes wrong.
data Monsoon { command: Command }

type Command =
  | check(season: cli.File)       // look for mistakes in a season's description
  | toy(model: Part, ToyOptions)  // be one of the toy models, for a season's commands

data ToyOptions {
  fault: Fault?,  // how to misbehave
  at: Span?,      // in the step that covers this time, or else in the first
  above: Span?,   // only if that step is longer than this, so that a retry can get past it
} where fault is not none or (at is none and above is none), "--at and --above need a --fault"

Monsoon is cli.Cli { command as "COMMAND" }

ToyOptions is cli.Cli {
  fault as "--fault", at as "--at TIME", above as "--above STEP"
}

const bad_input: u8 = 2

fn report(exit_code: u8, message: Str) -> u8 {
  io.report(exit_code, "monsoon: {system.unquoted_line(message)}")
}

fn read_season(file: cli.File) -> Season {
  source = io.read(file.path()) catch e { fail season.Invalid { reason: e.unquoted() } }
  season.parse(source) catch e { fail season.Invalid { reason: "{file.text()}: {e.reason}" } }
}

fn check(file: cli.File) -> u8 {
  plan = read_season(file) catch e { return report(bad_input, e.reason) }
  Console.print("{plan.length} in windows of {plan.window}, saved every {plan.checkpoint_every}")
  for model in plan.models { Console.print("{model.name} steps by {model.step}") }
  0
}

fn be_toy(part: Part, options: ToyOptions) -> u8 {
  at = options.at?.seconds else 0
  above = options.above?.seconds else 0
  mischief = options.fault.map(fault => Mischief { fault, at, above })
  toy_program.serve(part, mischief) catch e { return io.report(1, "monsoon: {e}") }
  0
}

fn main() -> u8 {
  options = cli.read<Monsoon>("monsoon") catch e { return cli.report(e) }
  match options.command {
    :check(file) => check(file)
    :toy(part, toy_options) => be_toy(part, toy_options)
  }
}
