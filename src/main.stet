// The command line of `gravel`.
import cli
import io
import system
import ./obstacles { obstacle }
import ./road { Road }

// Directs the crews that gravel a road, by text message.
data Options { command: Command }

type Command =
  | check(road: cli.File)  // look for mistakes in a road file

Options is cli.Cli { command as "COMMAND" }

// A reason to stop with exit code 2.
data Trouble { message: Text }

fn read_road(file: cli.File) -> Road {
  source = io.read(file.path()) catch e { fail Trouble { message: "{e}" } }
  road.parse(source) catch e { fail Trouble { message: "bad road file: {e.reason}" } }
}

fn check(plan: Road) -> u8 {
  needed = plan.stretches.sum(stretch => stretch.loads)
  in_pits = plan.pits.sum(pit => pit.loads)
  Console.print(
    "{plan.name} needs {needed.with_noun("load", "loads")}, and its pits hold {in_pits}."
  )

  var is_workable = needed <= in_pits
  for i in 0..plan.stretches.size {
    found = obstacle(plan, i) else continue
    Console.print("{plan.stretch_name(i)} will be left: {found.advice(plan)}.")
    is_workable = false
  }

  if is_workable { 0 } else { 1 }
}

fn perform(command: Command) -> u8 {
  match command {
    :check(file) => check(read_road(file))
  }
}

fn main() -> u8 {
  options = cli.read<Options>("gravel") catch e { return cli.report(e) }
  perform(options.command) catch e { io.report(2, "gravel: {system.unquoted_line(e.message)}") }
}
