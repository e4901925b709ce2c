// Chases the crews that don't answer their orders. A crew is first reminded when its order is
// overdue. Lunch never counts toward a wait, and a night or rain starts the wait again.
part of desk

const reminders_before_alarm = 2

// When a crew will next be asked about its order, and how often it has been.
data Chase { at: Moment, count: Int = 0 }

fn Desk.chase_of(self, crew: Size) -> edit Chase {
  @chases.get(crew) else panic("a crew with an order has a chase")
}

fn Desk.order_of(self, crew: Size) -> Order {
  @works.units[crew].order else panic("a crew with a chase has an order")
}

// ## Reminders

fn Desk.chase_if_overdue(edit self, crew: Size, now: Moment) {
  claim if is_lunch(@works.road, now) or now < (old self).chase_of(crew).at {
    identical(self, old self)
  }

  (hours, due) = (@works.road.hours, @chase_of(crew).at)
  if now < due or hours.is_lunchtime(now) { return }

  // If it's day now, the reminder may still have fallen due in a night, while the program was
  // stopped or couldn't read the inbox.
  missed_at = if hours.is_working(now) { due } else { now }
  if @morning_after(missed_at, hours) is some(morning) { @chase_next_day(crew, morning) }
  if now >= @chase_of(crew).at { @remind(crew, now) }
}

// Repeats an order twice, and then tells the supervisor too, and again each morning.
fn Desk.remind(edit self, crew: Size, now: Moment) {
  @post_order(crew, "Reminder, don't do it twice. ")
  count = @chase_of(crew).count + 1
  if count <= reminders_before_alarm {
    @chases[crew] = Chase { at: @time_to_ask_again(now), count }
    return
  }

  @chases[crew] = Chase { at: @works.road.hours.next_morning(now), count }
  (name, number) = (@name(crew), @order_of(crew).number)
  @outbox.post(
    :supervisor,
    "{name} hasn't answered order {number}. Please call {Party.crew(crew).phone(@works.road)}, "
      + "then send {name} DONE {number} or {name} DOWN.",
  )
}

// Allows for a text and its answer.
fn Desk.time_to_ask_again(self, now: Moment) -> Moment {
  claim if is_on_calendar(now) {
    time_outside_lunch(@works.road.hours, now, result) == micros(2 * @works.road.pace.reply_minutes)
  }

  @works.road.hours.after(now, @works.road.pace.reply_time() * 2)
}

// ## Nights and rain

// Returns when a crew is overdue, if it gets the time for its whole job again from `start`.
fn Desk.overdue_from(self, crew: Size, start: Moment) -> Moment {
  road = @works.road
  road.hours.after(start, @order_of(crew).job.time_allowed(road, @works.units[crew].km))
}

// Decides whether a night puts a reminder off. It does if the reminder was missed outside the hours
// that were then in force, and this returns the morning that follows, by the present hours.
fn Desk.morning_after(self, missed_at: Moment, hours_then: Hours) -> Moment? {
  if hours_then.is_working(missed_at) { none } else { @works.road.hours.next_morning(missed_at) }
}

// Sets the time of a reminder that a night has put off.
fn Desk.chase_next_day(edit self, crew: Size, morning: Moment) {
  (hours, reply_time) = (@works.road.hours, @works.road.pace.reply_time())
  knock_off = hours.knock_off(morning)
  overdue_at = @overdue_from(crew, morning)

  // The reminders and the alarm each take a text and its answer.
  chasing_time = reply_time * 2 * (reminders_before_alarm + 1)
  is_too_long_anyway =
    overdue_at - hours.time_at_lunch(morning, overdue_at) > knock_off - chasing_time

  edit chase = @chase_of(crew)
  chase.at = if chase.count > 0 or is_too_long_anyway {
    // However long the job is, the reminders and the alarm have to fit in the day.
    min(overdue_at, max(morning, hours.after(knock_off, -chasing_time)))
  } else if overdue_at <= knock_off - reply_time {
    // Before its first reminder, a job isn't cut short just because of lunch.
    overdue_at
  } else {
    // If lunch takes it to the end of the day, the crew is reminded first thing on the day after.
    // A reminder that fell due in that night would only be put off again.
    morning + 24h
  }
}

// ## A new road file

// Times a crew's wait again by the new hours, and by the new pace too if it's for a watering.
fn Desk.revise_chase(edit self, crew: Size, older: Road, now: Moment) {
  (road, order, due) = (@works.road, @order_of(crew), @chase_of(crew).at)

  // A watering that's overdue stays so.
  is_watering = order.job is :water(_, _) and not order.is_called_off
  if is_watering and due <= now { return }

  // A night that has passed was still a night, even if the new hours run later.
  if @morning_after(due, older.hours) is some(morning) and morning <= now {
    return @chase_next_day(crew, morning)
  }

  // This is the wait for a first reminder. No later one's is longer, so it covers those too.
  from = @works.units[crew].km
  old_wait = order.job.time_until_overdue(older, from)
  new_wait = if is_watering { order.job.time_until_overdue(road, from) } else { old_wait }
  began = start_of_wait(older.hours, due, old_wait, now)

  // A lunch that the crew has had still doesn't count, though it's no longer in the hours.
  until = max(began, min(now, due))
  eaten = older.hours.time_at_lunch(began, until) - road.hours.time_at_lunch(began, until)
  @chase_of(crew).at = road.hours.after(began, new_wait + max(0s, eaten))
}

// Returns when a wait began, since a chase only keeps when it ends.
fn start_of_wait(hours: Hours, end: Moment, length: Duration, now: Moment) -> Moment {
  start = hours.after(end, -length)

  // A wait that began during the present lunch seems to begin when that lunch ends. But the lunch
  // may be about to be removed, so the wait counts from now.
  if start == hours.skip_lunch(now) { now } else { start }
}
