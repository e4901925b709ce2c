// Gives the orders that the planner chooses, and writes the texts that go with them.
part of desk

fn Desk.outlook(self) -> Outlook {
  silent = @chases.keys().filter(crew => @chase_of(crew).count > reminders_before_alarm)
  Outlook { silent: Set.of(silent), is_winding_down: @is_winding_down }
}

fn Desk.assign(edit self, next: Assignment, now: Moment) {
  claim hold_course(old @works.units, @works.units)
  claim if (old @works).wastes_no_water() and is_on_calendar(now) { @works.wastes_no_water() }

  begun = @works.side_begun_by(next.job)
  @recall_crews_for(next.job)
  @give(next.crew, next.job, now)
  if begun is some(i) {
    name = name_in_hand(@works, i)
    @outbox.post(:supervisor, "{name} is begun. Keep traffic to the other side.")
  }
}

fn Desk.give(edit self, crew: Size, job: Job, now: Moment) {
  claim only_draws(old @works.ledger, @works.ledger)
  claim gains_nothing(old @works.stages, @works.stages)
  claim hold_course(old @works.units, @works.units)

  // The crew's first reminder is set for when it has had all its time outside lunch: for the order
  // to arrive, for the job, and for the answer.
  claim if is_on_calendar(now)
      and @works.units[crew].order is some(order)
      and is_on_calendar(order.due) {
    allowed = job.time_allowed(@works.road, @works.units[crew].km)
    if is_within_centuries(allowed) {
      time_outside_lunch(@works.road.hours, now, @chase_of(crew).at)
        == allowed.micros() + micros(@works.road.pace.reply_minutes)
    }
  }

  order = @works.give(crew, job, now) catch e { panic("the planner asked first: {e}") }
  @post_order(crew)
  @chases[crew] = Chase { at: order.overdue_at(@works.road) }
}

fn Desk.post_order(edit self, crew: Size, prefix: Str = "") {
  order = @works.units[crew].order else panic("the crew has an order")
  @outbox.post(:crew(crew), "{prefix}{order_text(@works, crew, order)}", order.number)
}
