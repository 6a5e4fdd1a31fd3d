// The command line, and the exit codes.
import cli
import error
import io
import sockets
import system
import tasks
import ./budget
import ./checkpoints
import ./coupler
import ./lockstep
import ./models { Models }
import ./physics { Part }
import ./processes { Processes }
import ./quantities { Span }
import ./run_folder
import ./season { Season }
import ./season_file
import ./signals
import ./toy { Fault, Mischief }
import ./toy_program
import ./water
import ./world

// There's one way to make a checkpoint count, and its claims say when it may.
claim never uses checkpoints.Checkpoints.commit except [coupler.Coupler.advance]
claim never uses checkpoints.Checkpoints.add except [checkpoints.Checkpoints.commit]
claim never uses checkpoints.Checkpoints.append_results except [checkpoints.Checkpoints.add]

// One stops counting only when it's found damaged, or to make way for a new one.
claim never uses checkpoints.Checkpoints.set_aside except [
  checkpoints.Checkpoints.open,
  checkpoints.Checkpoints.latest_sound,
  checkpoints.Checkpoints.commit,
]

// The same goes for its rows in the results.
claim never uses checkpoints.Checkpoints.rewrite_results except [
  checkpoints.Checkpoints.open,
  checkpoints.Checkpoints.latest_sound,
  checkpoints.Checkpoints.commit,
]

// A signal to stop can't come between a change to the checkpoints and its change to the results.
claim before checkpoints.Checkpoints.add(_, _, _) inside signals.defer { true }
claim before checkpoints.Checkpoints.set_aside(_, _, _) inside signals.defer { true }
claim before checkpoints.Checkpoints.rewrite_results(_) inside signals.defer { true }

// There's also one way to move or count water, to record rows, and to start or ask a model.
claim never uses water.Channel.send except [world.World.accept_outputs]
claim never uses water.Channel.receive except [world.World.draw_inputs]
claim never uses world.World.accept_outputs except [lockstep.Attempt.step]
claim never uses world.World.draw_inputs except [lockstep.Attempt.step]
claim never uses budget.Budget.add_step except [lockstep.Attempt.step]
claim never uses lockstep.Attempt.step except [lockstep.Attempt.run_window]
claim never uses checkpoints.Draft.record except [coupler.Coupler.advance]
claim never uses Models.launch except [coupler.Coupler.attempt]
claim never uses Models.send except [models.send]
claim never uses models.send except [coupler.Coupler.run_to_end]

// Runs separate models on one simulated clock, and rolls them back together when one goes wrong.
data Monsoon { command: Command }

type Command =
  | run(season: cli.File, folder: cli.File)  // run a season, or go on with the one in FOLDER
  | check(season: cli.File)                  // look for mistakes in a season's description
  | toy(model: Part, ToyOptions)             // be one of the toy models, for a season's commands

data ToyOptions {
  fault: Fault?,  // how to misbehave
  at: Span?,      // in the step that covers this time, or else in the first
  above: Span?,   // only if that step is longer than this, so that a retry can get past it
} where fault is not none or (at is none and above is none), "--at and --above need a --fault"

Monsoon is cli.Cli { command as "COMMAND" }

ToyOptions is cli.Cli {
  fault as "--fault", at as "--at TIME", above as "--above STEP"
}

const gave_up: u8 = 1
const bad_input: u8 = 2
const system_failure: u8 = 3

fn report(exit_code: u8, message: Str) -> u8 {
  io.report(exit_code, "monsoon: {system.unquoted_line(message)}")
}

fn read_season(file: cli.File) -> Season {
  source = io.read(file.path()) catch e { fail season_file.Invalid { reason: e.unquoted() } }
  season_file.parse(source) catch e {
    fail season_file.Invalid { reason: "{file.text()}: {e.reason}" }
  }
}

fn check(file: cli.File) -> u8 {
  plan = read_season(file) catch e { return report(bad_input, e.reason) }
  Console.print("{plan.length} in windows of {plan.window}, saved every {plan.checkpoint_every}")
  for model in plan.models { Console.print("{model.name} steps by {model.step}") }
  0
}

fn couple(plan: Season, path: Path) -> coupler.Outcome {
  proved require plan.is_consistent()

  top = run_folder.RunFolder.open(path)
  lock = top.lock()
  with Models = Processes.new(top, plan, lock) { coupler.run(top, plan) }
}

fn run(file: cli.File, folder: cli.File) -> u8 {
  plan = read_season(file) catch e { return report(bad_input, e.reason) }
  outcome = couple(plan, folder.path()) catch failure {
    // A signal makes whatever is under way fail.
    if tasks.is_canceled() {
      return report(system_failure, "interrupted; run it again to go on")
    }

    return match failure {
      checkpoints.OtherSeason(_) => report(
        bad_input,
        "the checkpoints in {folder.text()} are for other models, outputs, exchanges or windows",
      )
      coupler.CannotLaunch(e) => report(bad_input, e.reason)
      run_folder.Moved(_) => report(system_failure, "{folder.text()} was moved or deleted")
      models.Interrupted(_) => panic("only a signal interrupts")
      io.Error(e) => report(system_failure, e.unquoted())
      error.Error(e) => io.report(system_failure, "monsoon: {e}")
    }
  }

  match outcome {
    :finished(summary) => {
      Console.print(summary.trim_end())
      0
    }
    :gave_up(explanation) => {
      io.print_error(explanation.trim_end())
      gave_up
    }
  }
}

fn run_until_signal(file: cli.File, folder: cli.File) -> u8 {
  (exit_code, received) = signals.until_stopped(() => run(file, folder))
  if received is some(signal) { Signals.exit_with_signal(signal) }
  exit_code
}

fn be_toy(part: Part, options: ToyOptions) -> u8 {
  at = options.at?.seconds else 0
  above = options.above?.seconds else 0
  mischief = options.fault.map(fault => Mischief { fault, at, above })
  toy_program.serve(part, mischief) catch e { return io.report(1, "monsoon: {e}") }
  0
}

fn main() -> u8 {
  options = cli.read<Monsoon>("monsoon") catch e { return cli.report(e) }
  match options.command {
    :run(file, folder) => run_until_signal(file, folder)
    :check(file) => check(file)
    :toy(part, toy_options) => be_toy(part, toy_options)
  }
}
