// Ends a run, sends the crews home, and calls them back if the work starts again.
part of desk

pub type Ending = nothing_more_to_do | nobody_answers

// Returns why the run should stop, if it should. Call it after `direct`.
pub fn Desk.ending(self, now: Moment) -> Ending? {
  if not @has_work_ahead(now) { return :nothing_more_to_do }

  patience = 1m * @works.road.pace.give_up_minutes
  silence = @works.road.hours.time_worked(@last_heard, now)
  if not @works.is_raining and silence > patience { :nobody_answers } else { none }
}

// Returns whether there would be anything to order on a dry day, with every machine mended.
fn Desk.has_work_ahead(self, now: Moment) -> Bool {
  if @works.units.any(unit => unit.order is not none) { return true }
  if @works.stages.any(stage => stage is :watering | :wet(_)) { return true }

  // A broken tipper may still have its load, but that's only worth waiting for if it's needed.
  @works.road.hours.at_either_start(
    now,
    start => @next_job_if_mended(start, keeps_cargo: false) is not none
      or @next_job_if_mended(start, keeps_cargo: true) is not none | some(:stockpile),
  )
}

fn Desk.next_job_if_mended(self, at: Moment, keeps_cargo: Bool) -> Job? {
  var hoped = copy @works
  if hoped.is_raining { hoped.end_rain() }
  for crew, unit in @works.units {
    if unit.is_down { hoped.mark_ready(crew, unit.km, is_full: keeps_cargo) }
  }

  next_assignment(hoped, @outlook(), at)?.job
}

// ## Sending the crews home, and calling them back

// A stockpiling calls nobody back. But it's still an order, so the crews are told again when work
// ends after it.
type Attendance =
  | at_work
  | sent_home         // with no order since
  | only_stockpiling  // sent home, with no orders since but to stockpile

// Writes the last texts of a run.
pub fn Desk.close(edit self, ending: Ending) {
  summary = report.summary(@works)
  match ending {
    :nobody_answers => @outbox.post(:supervisor, "Nobody answers, so gravel has stopped. {summary}")
    :nothing_more_to_do => if @attendance is not :sent_home {
      @attendance = :sent_home
      for party in everyone(@works.road) {
        @outbox.post(
          party,
          if party is :supervisor {
            "Work has ended. {summary}"
          } else {
            "Work has ended. Thank you."
          },
        )
      }
    }
  }
}

// Crews that were sent home are told before any job but a stockpiling, which counts on none of
// them.
fn Desk.recall_crews_for(edit self, job: Job) {
  if @attendance is :at_work { return }
  if job is :stockpile {
    @attendance = :only_stockpiling
    return
  }

  @attendance = :at_work
  for crew in 0..@works.units.size {
    @outbox.post(
      :crew(crew),
      "Work has started again. If you can't work, or have moved, send DOWN.",
    )
  }
}
