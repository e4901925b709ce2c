// Chases the crews that don't answer their orders.
part of desk

const reminders_before_alarm = 2

// When a crew will next be asked about its order, and how often it has been.
data Chase { at: Moment, count: Int = 0 }

fn Desk.chase_of(self, crew: Size) -> edit Chase {
  @chases.get(crew) else panic("a crew with an order has a chase")
}

// Allows for a text and its answer.
fn Desk.time_to_ask_again(self, now: Moment) -> Moment {
  claim if is_on_calendar(now) {
    time_outside_lunch(@works.road.hours, now, result) == micros(2 * @works.road.pace.reply_minutes)
  }

  @works.road.hours.after(now, @works.road.pace.reply_time() * 2)
}

// Gives a crew the time for its whole job again, after a night or after rain.
fn Desk.allow_time_from(edit self, crew: Size, start: Moment) {
  unit = @works.units[crew]
  job = unit.job() else panic("a crew with a chase has an order")
  @chase_of(crew).at = @works.road.hours.after(start, job.time_allowed(@works.road, unit.km))
}

// However long the job is, the reminders and the alarm have to fit in the day. But a crew's first
// reminder isn't brought forward if they would fit but for lunch.
fn Desk.chase_next_day(edit self, crew: Size, morning: Moment) {
  (hours, reply_time) = (@works.road.hours, @works.road.pace.reply_time())
  (knock_off, chasing_time) =
    (hours.knock_off(morning), reply_time * 2 * (reminders_before_alarm + 1))
  @allow_time_from(crew, morning)

  edit chase = @chase_of(crew)
  without_lunch = chase.at - hours.time_at_lunch(morning, chase.at)
  if chase.count > 0 or without_lunch > knock_off - chasing_time {
    chase.at = min(chase.at, max(morning, hours.after(knock_off, -chasing_time)))
  } else if chase.at > knock_off - reply_time {
    chase.at = morning + 24h  // After hours, it would only be put off again.
  }
}

// Times a crew's wait again by the new hours, and by the new pace too if it's for a watering. But
// a watering that's overdue stays so.
fn Desk.revise_chase(edit self, crew: Size, older: Road, now: Moment) {
  (road, unit, at) = (@works.road, @works.units[crew], @chase_of(crew).at)
  order = unit.order else panic("a crew with a chase has an order")
  is_watering = order.job is :water(_, _) and not order.is_called_off
  if is_watering and at <= now { return }

  // A night that has passed was still a night, even if the new hours run later.
  morning = road.hours.next_morning(at)
  if not older.hours.is_working(at) and morning <= now { return @chase_next_day(crew, morning) }

  // No wait is longer than an order's first, so this covers it. One that was to count from the end
  // of the present lunch has already begun.
  counted_from = older.hours.after(at, -order.job.time_until_overdue(older, unit.km))
  began = if counted_from == older.hours.after(now, 0s) { now } else { counted_from }
  paced_by = if is_watering { road } else { older }
  wait = order.job.time_until_overdue(paced_by, unit.km)

  // A lunch that the crew has had still doesn't count, though it's no longer in the hours.
  until = max(began, min(now, at))
  eaten = older.hours.time_at_lunch(began, until) - road.hours.time_at_lunch(began, until)
  @chase_of(crew).at = road.hours.after(began, wait + max(0s, eaten))
}

// Repeats an order twice, and then tells the supervisor, and again each day.
fn Desk.chase_if_overdue(edit self, crew: Size, now: Moment) {
  claim if is_lunch(@works.road, now) or now < (old self).chase_of(crew).at {
    identical(self, old self)
  }

  if now < @chase_of(crew).at or @works.road.hours.is_lunchtime(now) { return }

  tomorrow = @works.road.hours.next_morning(now)
  if not @works.road.hours.is_working(now) { return @chase_next_day(crew, tomorrow) }

  // The program may have been stopped for that night, or unable to read the inbox.
  due = @chase_of(crew).at
  if not @works.road.hours.is_working(due) {
    @chase_next_day(crew, @works.road.hours.next_morning(due))
    if now < @chase_of(crew).at { return }
  }

  @post_order(crew, "Reminder, don't do it twice. ")
  count = @chase_of(crew).count + 1
  if count <= reminders_before_alarm {
    @chases[crew] = Chase { at: @time_to_ask_again(now), count }
    return
  }

  @chases[crew] = Chase { at: tomorrow, count }
  order = @works.units[crew].order else panic("a crew with a chase has an order")
  name = @name(crew)
  @outbox.post(
    :supervisor,
    "{name} hasn't answered order {order.number}. Please call {Party.crew(crew).phone(@works.road)}, "
      + "then send {name} DONE {order.number} or {name} DOWN.",
  )
}
