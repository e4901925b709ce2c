// The command line of `gravel`.
import cli
import io
import system
import ./obstacles { obstacle }
import ./rehearsal { Percent, rehearse }
import ./report
import ./road { Road }
import ./works { Works }

// Directs the crews that gravel a road, by text message.
data Options { command: Command }

type Command =
  | check(road: cli.File)                // look for mistakes in a road file
  | rehearse(road: cli.File, Rehearsal)  // play the job through with imaginary crews

data Rehearsal {
  mishaps: Percent = 0,  // the percentage of orders that meet with a lost text, a breakdown or rain
  seed: Int = 1,         // another seed gives other mishaps
}

Options is cli.Cli { command as "COMMAND" }
Rehearsal is cli.Cli

// A reason to stop with exit code 2.
data Trouble { message: Text }

fn read_road(file: cli.File) -> Road {
  source = io.read(file.path()) catch e { fail Trouble { message: "{e}" } }
  road.parse(source) catch e { fail Trouble { message: "bad road file: {e.reason}" } }
}

fn check(plan: Road) -> u8 {
  needed = plan.stretches.sum(stretch => stretch.loads)
  in_pits = plan.pits.sum(pit => pit.loads)
  Console.print(
    "{plan.name} needs {needed.with_noun("load", "loads")}, and its pits hold {in_pits}."
  )

  var is_workable = needed <= in_pits
  for i in 0..plan.stretches.size {
    found = obstacle(plan, i) else continue
    Console.print("{plan.stretch_name(i)} will be left: {found.advice(plan)}.")
    is_workable = false
  }

  if is_workable { 0 } else { 1 }
}

fn print_report(works: Works) -> u8 {
  for line in report.full_report(works).lines() { Console.print(line) }
  if report.attention(works).is_empty() { 0 } else { 1 }
}

fn perform(command: Command) -> u8 {
  match command {
    :check(file) => check(read_road(file))
    :rehearse(file, options) => {
      plan = read_road(file)
      start = plan.hours.next_morning(Clock.now())
      print_report(
        rehearse(plan, start, options.mishaps, options.seed, line => Console.print(line))
      )
    }
  }
}

fn main() -> u8 {
  options = cli.read<Options>("gravel") catch e { return cli.report(e) }
  perform(options.command) catch e { io.report(2, "gravel: {system.unquoted_line(e.message)}") }
}
