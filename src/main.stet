// The command line of `gravel`.
import cli
import client
import io
import sockets
import system
import ./gateway { Gateway }
import ./journal { Progress }
import ./live
import ./obstacles { obstacle }
import ./rehearsal { Percent, rehearse }
import ./report
import ./road { Road }
import ./senders
import ./works { Works }

// The senders are only ever handed an outbox that has been saved, with the state that goes with it.
claim before senders.Tray.refill(texts) {
  any journal.save(_, saved) returned _ { texts == saved.desk.outbox.waiting }
}

// And they're the only way for a text to go out.
claim never uses Gateway.send except [senders.keep_sending_to]

// Directs the crews that gravel a road, by text message.
data Options { command: Command }

type Command =
  | check(road: cli.File)                    // look for mistakes in a road file
  | rehearse(road: cli.File, Rehearsal)      // play the job through with imaginary crews
  | run(road: cli.File, job: cli.File, Run)  // direct the real crews, keeping the job in a folder
  | report(job: cli.File)                    // say how a job stands

data Rehearsal {
  mishaps: Percent = 0,  // the percentage of orders that meet with a lost text, a breakdown or rain
  seed: Int = 1,         // another seed gives other mishaps
}

data Run {
  poll: Interval = 20s,  // how often to read the inbox
}

type Interval = Duration where it >= 1s, "must be at least 1s"

Options is cli.Cli { command as "COMMAND" }
Rehearsal is cli.Cli
Run is cli.Cli

// A reason to stop with exit code 2.
data Trouble { message: Text }

fn read_road(file: cli.File) -> Road {
  source = io.read(file.path())
  road.parse(source) catch e { fail Trouble { message: "bad road file: {e.reason}" } }
}

fn check(plan: Road) -> u8 {
  needed = plan.stretches.sum(stretch => stretch.loads)
  in_pits = plan.pits.sum(pit => pit.loads)
  Console.print(
    "{plan.name} needs {needed.with_noun("load", "loads")}, and its pits hold {in_pits.with_commas()}."
  )

  if plan.list_stretches(i => plan.stretches[i].half_width) is some(names) {
    Console.print("Half width: {names}.")
  }

  if plan.hours.lunch is some(lunch) {
    Console.print("Lunch: {lunch.start.zero_pad(2)}:00-{lunch.end.zero_pad(2)}:00.")
  }

  var is_workable = needed <= in_pits
  for i in 0..plan.stretches.size {
    found = obstacle(plan, i) else continue
    Console.print("{plan.stretch_name(i)} will be left: {found.advice(plan)}.")
    is_workable = false
  }

  if is_workable { 0 } else { 1 }
}

fn print_report(works: Works) -> u8 {
  for line in report.full_report(works).lines() { Console.print(line) }
  if report.attention(works).is_empty() { 0 } else { 1 }
}

fn load_job(folder: Path) -> Progress? {
  journal.load(folder) catch journal.Damaged(e) {
    fail Trouble { message: "the job's file is damaged: {e.why}" }
  }
}

fn open_job(sms: Gateway, plan: Road, folder: Path) -> Progress {
  var progress = load_job(folder) else {
    return live.begin(sms, plan) catch e {
      fail Trouble { message: "can't read the inbox: {e.why}" }
    }
  }

  if not progress.desk.chases_match_orders() {
    fail Trouble { message: "the job's file is damaged: its chases don't match its orders" }
  }

  begun = progress.desk.works.width_conflicts(plan).map(i => plan.stretch_name(i))
  if not begun.is_empty() {
    fail Trouble { message: "half_width can't change once a stretch is begun: {begun.join(", ")}" }
  }

  progress.desk.revise(plan, Clock.now())
  if progress.desk.works.road != plan {
    fail Trouble {
      message: "once a job has begun, only its phones, hours and pace can change, and half_width on a stretch that isn't begun",
    }
  }

  progress
}

fn run(plan: Road, folder: Path, poll: Duration) -> u8 {
  // A watering allows just this long for the bowser's answer to be acted on.
  if poll > plan.pace.reply_time() {
    fail Trouble {
      message: "--poll can't be longer than reply_minutes, which is {plan.pace.reply_minutes}",
    }
  }

  sms = gateway.from_env() catch e { fail Trouble { message: "{e}" } }
  io.make_folders(folder)
  _lock = io.lock("{folder}/", 0s) catch io.Error { reason: :busy, .. } {
    fail Trouble { message: "this job is already being run" }
  }

  // The client's own complaints would repeat at every try.
  with Http = client.new_pool(quiet: true) {
    progress = open_job(sms, plan, folder)
    (works, _) =
      sockets.until_signal([:int, :term, :hup], 10s, () => live.run(sms, folder, progress, poll))
    print_report(works)
  }
}

fn perform(command: Command) -> u8 {
  match command {
    :check(file) => check(read_road(file))
    :rehearse(file, options) => {
      plan = read_road(file)
      start = plan.hours.next_morning(Clock.now())
      print_report(
        rehearse(plan, start, options.mishaps, options.seed, line => Console.print(line))
      )
    }
    :run(file, folder, options) => run(read_road(file), folder.path(), options.poll)
    :report(folder) => {
      progress = load_job(folder.path())
        else fail Trouble { message: "no job has begun in that folder" }
      print_report(progress.desk.works)
    }
  }
}

fn main() -> u8 {
  options = cli.read<Options>("gravel") catch e { return cli.report(e) }
  perform(options.command) catch e {
    match e {
      Trouble(trouble) => io.report(2, "gravel: {system.unquoted_line(trouble.message)}")
      io.Error(failure) => io.report(2, "gravel: {failure}")
    }
  }
}
