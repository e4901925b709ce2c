// Stops the work for rain, and reminds the supervisor to start it again.
part of desk

const how_to_end_rain = "Send DRY when the ground is fit to work."

fn Desk.start_rain(edit self, sender: Party, at: Moment) {
  if @works.is_raining { fail Declined { why: "Work has already stopped for rain." } }

  @works.start_rain(at)
  @rain_began = at
  for party in everyone(@works.road) {
    advice = if party is :supervisor {
      how_to_end_rain
    } else {
      "No new orders until it's dry. Pause the one you have if you need to."
    }

    @outbox.post(party, "Rain, says {sender.name(@works.road)}. {advice}")
  }
}

fn Desk.end_rain(edit self, at: Moment) {
  if not @works.is_raining { fail Declined { why: "Work hasn't stopped for rain." } }

  @works.end_rain()
  @rain_began = none
  for crew in @chases.keys() { @chase_of(crew).at = @overdue_from(crew, at) }
  for party in everyone(@works.road) { @outbox.post(party, "It's dry, and work goes on.") }
}

fn Desk.remind_of_rain(edit self, now: Moment) {
  claim if is_lunch(@works.road, now) { identical(self, old self) }

  if not @is_rain_reminder_due(now) { return }

  @reminded_of_rain = now
  @outbox.post(:supervisor, "Work is still stopped for rain. {how_to_end_rain}")
}

// A day has one reminder, even if its hours are changed.
fn Desk.is_rain_reminder_due(self, now: Moment) -> Bool {
  began = @rain_began else return false
  hours = @works.road.hours
  if @reminded_of_rain is some(last) and last >= hours.midnight(now) { return false }

  hours.is_working(now) and began < hours.day_start(now) and @has_work_ahead(now)
}
