// Gives up on the waterings that can no longer lead to a finished stretch.
part of desk

fn Desk.call_off_if_futile(edit self, crew: Size, now: Moment) {
  claim @works.has_no_futile_watering(crew)
  claim lets_crews_eat(old self, self)
  claim every other, unit in old @works.units {
    if other != crew { @works.units.get(other) == unit }
  }

  order = @works.units[crew].order else return
  if order.is_called_off { return }

  // An order that's overdue may never have arrived, and a reminder would give it afresh.
  may_not_have_begun = @outbox.has_order(order.number) or now >= @chase_of(crew).at
  is_too_late = may_not_have_begun and @works.is_too_late_to_begin(crew, now)
  if is_too_late or @works.is_futile(crew, now) {
    @works.call_off(crew)
    @post_order(crew)
    @chase_of(crew).at = @time_to_ask_again(now)
  }
}

fn Desk.reopen_if_dry(edit self, stretch: Size, now: Moment) {
  if not @works.reopen_if_dry(stretch, now) { return }

  name = name_in_hand(@works, stretch)
  @outbox.post(:supervisor, "{name} wasn't rolled in time. It's open, and will be watered again.")
}
