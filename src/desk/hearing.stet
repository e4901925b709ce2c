// Acts on the texts that come in, and answers them.
part of desk

// A text that changes nothing. Its sender is told why.
data Declined { why: Text }

// Acts on a text that reached the gateway at the time `at`.
pub fn Desk.hear(edit self, phone: Str, text: Str, at: Moment) {
  // A stranger's text changes nothing, and gets no answer.
  claim if phone != (old @works).road.supervisor
      and (every crew in (old @works).road.crews { crew.phone != phone }) {
    identical(self, old self)
  }

  spec was = old @works
  spec reply = replies.parse(text)

  // Only the supervisor ends a stop for rain or winds the job down or up, and only by saying so.
  claim if was.is_raining and not @works.is_raining {
    phone == was.road.supervisor and reply is some(:dry)
  }

  claim if @is_winding_down != old @is_winding_down {
    phone == was.road.supervisor
      and if @is_winding_down { reply is some(:finish) } else { reply is some(:resume) }
  }

  // The supervisor is obeyed, and so is anyone on the job who reports rain.
  claim if phone == was.road.supervisor and reply is some(:dry) { not @works.is_raining }
  claim if phone == was.road.supervisor and reply is some(:finish) { @is_winding_down }
  claim if phone == was.road.supervisor and reply is some(:resume) { not @is_winding_down }
  claim if is_on_the_job(was.road, phone) and reply is some(:rain) { @works.is_raining }

  // Only the supervisor's GRAVEL changes a pit's count, or lets an empty one be used again.
  claim if phone != was.road.supervisor or reply is not some(:gravel(_, _)) {
    keeps_pit_counts(was, @works)
  }

  // Neither GRAVEL nor RESUME changes any count of loads, whoever sends it.
  claim if reply is some(:gravel(_, _) | :resume) { @works.ledger == was.ledger }

  // A crew's order, place and cargo only change by its own report, or the supervisor's for it.
  claim every crew, _ in was.units {
    if report_on(was.road, crew, phone, reply) is none { leaves_alone(was, @works, crew) }
  }

  // A load is only heaped by its tipper's DONE, spread by a grader's, or struck off by EMPTY for
  // its own order.
  claim @works.ledger == was.ledger or any crew, _ in was.units {
    report_on(was.road, crew, phone, reply) is some(news)
      and is_entered(was, @works.ledger, crew, news)
  }

  // A deadline only comes of a bowser's DONE, and goes by the time of that text. A stretch is only
  // finished by a roller's DONE that's sent by then.
  claim gains_nothing(was.stages, @works.stages) or any crew, _ in was.units {
    report_on(was.road, crew, phone, reply) is some(news)
      and is_earned(was, @works.stages, crew, news, at)
  }

  // Rain leaves no time to roll what's wet.
  claim if @works.is_raining and not was.is_raining {
    every stage in @works.stages {
      if stage is :wet(roll_by) { roll_by <= at }
    }
  }

  sender = party_of(@works.road, phone) else return
  @last_heard = max(@last_heard, at)
  understood = replies.parse(text) else return @puzzle_over(sender, text)
  if sender is :crew(_) and @is_remark(understood) { return @puzzle_over(sender, text) }

  @obey(sender, understood, at) catch e { @outbox.post(sender, e.why) }
}

// Answers a message that came from this phone, and was too broken to be heard.
pub fn Desk.ask_again(edit self, phone: Str, now: Moment) {
  claim identical(@works, old @works)
  claim if not is_on_the_job((old @works).road, phone) { identical(self, old self) }

  sender = party_of(@works.road, phone) else return
  @last_heard = max(@last_heard, now)
  @outbox.post(sender, "A text of yours couldn't be read. Please send it again.")
}

fn Desk.obey(edit self, sender: Party, reply: Reply, at: Moment) {
  claim if sender is not :supervisor or reply is not :gravel(_, _) {
    keeps_pit_counts(old @works, @works)
  }

  claim if fails or reply is not :report(_, _) { gains_nothing(old @works.stages, @works.stages) }

  if reply is :dry | :finish | :resume | :gravel(_, _) and sender is not :supervisor {
    fail Declined { why: "Only the supervisor can say that." }
  }

  match reply {
    :report(call_sign, news) => @take_report(sender, @subject(sender, call_sign), news, at)
    :rain => @start_rain(sender, at)
    :dry => @end_rain(at)
    :status => @outbox.post(sender, report.summary(@works))
    :finish => {
      @is_winding_down = true
      @outbox.post(sender, "The stretches that are begun will be finished, and no others.")
    }
    :resume => {
      if not @is_winding_down { fail Declined { why: "There's no FINISH to cancel." } }

      @is_winding_down = false
      @outbox.post(sender, "FINISH is canceled, and other stretches may be begun.")
    }
    :gravel(loads, pit) => @recount(loads, pit)
  }
}

// Returns whether a text only begins like a reply, as "gravel is too wet" does.
fn Desk.is_remark(self, reply: Reply) -> Bool {
  reply is :gravel(loads, pit) and (loads is none or @works.road.pit_called(pit) is none)
}

// A crew's own words may matter, so a person gets to read them.
fn Desk.puzzle_over(edit self, sender: Party, text: Str) {
  if sender is :crew(crew) {
    @outbox.post(:supervisor, "{@name(crew)} says: {text}")
    @outbox.post(
      sender,
      "Passed to the supervisor. I only understand DONE (order number), DOWN, READY (km), RAIN and STATUS.",
    )
  } else {
    @outbox.post(
      sender,
      "Not understood. Send STATUS, RAIN, DRY, FINISH, RESUME, GRAVEL (loads) (pit), or a call sign and that crew's reply, as in T1 DOWN.",
    )
  }
}

// Returns the crew that a report is about.
fn Desk.subject(self, sender: Party, call_sign: Text?) -> Size {
  // A crew answers only for itself.
  claim if succeeds and sender is :crew(own) { result == own }

  // The supervisor answers for the crew that's named.
  claim if succeeds and sender is :supervisor {
    call_sign is some(named) and @works.road.crews[result].name.upper_ascii() == named
  }

  named = call_sign else {
    :crew(own) = sender else fail Declined { why: "Put the crew's call sign first." }
    return own
  }

  crew = @works.road.crews.find_where(crew => crew.name.upper_ascii() == named)
    else fail Declined { why: "No crew is called {named}." }
  if sender is :crew(own) and own != crew {
    fail Declined { why: "Only the supervisor can answer for {named}." }
  }

  crew
}

fn Desk.take_report(edit self, sender: Party, crew: Size, news: Report, at: Moment) {
  claim leaves_others_alone(old @works, @works, crew)
  claim keeps_pit_counts(old @works, @works)
  claim if succeeds { is_entered(old @works, @works.ledger, crew, news) }
  claim if succeeds { is_earned(old @works, @works.stages, crew, news, at) }
  claim if fails { identical(self, old self) }

  // A crew is down when it says so, and is where it says that it is.
  claim if news is :down { succeeds and @works.units[crew].is_down }
  claim if succeeds and news is :ready(km, _) { @works.units[crew].km == km }

  // It's never believed to be beyond the lowest or the highest km in the road file.
  claim if succeeds and news is :ready(km, _) {
    has_km((old @works).road, low => low <= km) and has_km((old @works).road, high => high >= km)
  }

  // DONE for an open order is always accepted.
  claim if job_done((old @works.units)[crew], news) is not none { succeeds }

  held = @works.units[crew].order
  match news {
    :done(number) => @complete(crew, @open_order(crew, number), at)
    :pit_empty(number) => @find_pit_empty(crew, @open_order(crew, number))
    :down => @break_down(crew)
    :ready(km, is_full) => @take_ready(crew, @place_on_road(km), is_full)
  }

  // Every report that's accepted ends the crew's order.
  if held is some(order) { @outbox.withdraw(order.number) }
  @chases.swap_remove(crew)
  if sender is :supervisor and news is :done(_) { @outbox.post(sender, "Noted for {@name(crew)}.") }
}

fn Desk.open_order(self, crew: Size, number: Int) -> Order {
  unit = @works.units[crew]
  if unit.order is some(order) and order.number == number { return order }

  instead = if unit.order is some(order) {
    "is on order {order.number}"
  } else if unit.is_down {
    "is down. When it can work, {how_to_send_ready(@works, crew)}"
  } else {
    "is to wait for its next order"
  }

  fail Declined { why: "Order {number} isn't open. {@name(crew)} {instead}." }
}

fn Desk.complete(edit self, crew: Size, order: Order, at: Moment) {
  claim leaves_others_alone(old @works, @works, crew)
  claim if (old @works).units[crew].order == order {
    is_entered(old @works, @works.ledger, crew, :done(order.number))
      and is_earned(old @works, @works.stages, crew, :done(order.number), at)
  }

  @works.complete(crew, at)
  if order.job is :roll(i) and @works.stages[i] is :half_finished | :finished {
    side = if @works.stages[i] is :half_finished { Side.left } else { none }
    @outbox.post(:supervisor, "{@works.road.stretch_name(i, side)} is finished and open.")
  }
}

fn Desk.find_pit_empty(edit self, crew: Size, order: Order) {
  claim leaves_others_alone(old @works, @works, crew)
  claim gains_nothing(old @works.stages, @works.stages)
  claim if succeeds and (old @works).units[crew].order == order {
    is_entered(old @works, @works.ledger, crew, :pit_empty(order.number))
  }

  :load(pit) = order.job else fail Declined { why: "Order {order.number} isn't for a pit." }
  @works.find_pit_empty(crew)
  @outbox.post(:supervisor, "{@name(crew)} found no gravel at {@works.road.pits[pit].name}.")
}

fn Desk.break_down(edit self, crew: Size) {
  claim leaves_others_alone(old @works, @works, crew)
  claim gains_nothing(old @works.stages, @works.stages)
  claim is_entered(old @works, @works.ledger, crew, :down)

  canceled = if @works.units[crew].order is some(order) {
    " Order {order.number} is canceled."
  } else {
    ""
  }

  @works.break_down(crew)
  @outbox.post(:supervisor, "{@name(crew)} is down.{canceled}")
  @outbox.post(
    :crew(crew),
    "{@name(crew)} is down.{canceled} Keep off the road. When you can work, {how_to_send_ready(@works, crew)}",
  )
}

fn Desk.place_on_road(self, km: Thousandths) -> Km {
  claim if succeeds {
    result == km
      and has_km(@works.road, low => low <= km)
      and has_km(@works.road, high => high >= km)
  }

  (low, high) = @works.road.range()
  if low <= km <= high { return km }

  range = "from km {km_text(low)} to km {km_text(high)}"
  fail Declined { why: "Km {km_text(km)} is off this road, which runs {range}. Send READY again." }
}

fn Desk.take_ready(edit self, crew: Size, km: Km, is_full: Bool?) {
  claim leaves_others_alone(old @works, @works, crew)
  claim gains_nothing(old @works.stages, @works.stages)
  claim if succeeds { @works.units[crew].km == km }
  claim if succeeds {
    is_entered(old @works, @works.ledger, crew, :ready(km, is_full))
  }

  name = @name(crew)
  if not @works.units[crew].is_adrift() {
    fail Declined { why: "{name} isn't down. If it can't work, or has moved, send DOWN first." }
  }

  // A truck may only move on an order, which waits for its way to be open and then keeps it so.
  around = @works.road.stretch_around(km)
  if around is some(i) and not @works.road.crews[crew].machine.is_truck {
    fail Declined {
      why: "That's inside {@works.road.stretch_name(i)}. Send READY from one end of it.",
    }
  }

  has_load = @works.ledger.is_loaded(crew)
  if has_load and is_full is none {
    fail Declined { why: "Please {how_to_send_ready(@works, crew)}" }
  }

  if @works.road.crews[crew].machine is :tipper and is_full == true and not has_load {
    fail Declined { why: "No load is on record for {name}. Ask the supervisor." }
  }

  @works.mark_ready(crew, km, is_full == true)
  loss = if has_load and is_full == false { " Its load is unaccounted for." } else { "" }
  @outbox.post(:supervisor, "{name} is ready at km {km_text(km)}.{loss}")
  aside = if around is none { "" } else { " off the road" }
  @outbox.post(:crew(crew), "{name}: wait{aside} at km {km_text(km)} for your next order.")
}

fn Desk.recount(edit self, count: Count?, name: Str) {
  loads = count else fail Declined {
    why: "The count must be a whole number from 0 to {replies.max_count.with_commas()}. Send GRAVEL (loads) (pit).",
  }

  if name.is_empty() { fail Declined { why: "Put the pit's name after the count." } }

  pit = @works.road.pit_called(name) else fail Declined { why: "No pit is called {name}." }
  @works.recount(pit, loads)
  more = loads.with_noun("more load", "more loads")
  @outbox.post(:supervisor, "{more} may be ordered from {@works.road.pits[pit].name}.")
}

// ## The claims' own words

spec fn is_on_the_job(road: Road, phone: Str) -> Bool {
  phone == road.supervisor or any crew in road.crews { crew.phone == phone }
}

// Returns what a reply says about a crew, if its sender may speak for that crew.
spec fn report_on(road: Road, crew: Size, phone: Str, reply: Reply?) -> Report? {
  some(:report(call_sign, news)) = reply else return none
  member = road.crews.get(crew) else return none
  is_named = call_sign is some(named) and member.name.upper_ascii() == named
  is_speaker = if phone == road.supervisor { is_named } else { phone == member.phone }
  if is_speaker { news } else { none }
}

// Says that some km in the road file passes a test.
spec fn has_km(road: Road, passes: fn(Km) -> Bool) -> Bool {
  (any stretch in road.stretches { passes(stretch.from_km) or passes(stretch.to_km) })
    or (any junction in road.junctions { passes(junction.km) })
    or (any village in road.villages { passes(village.km) })
    or (any pit in road.pits { passes(pit.km) })
    or (any point in road.water_points { passes(point.km) })
    or (any crew in road.crews { passes(crew.km) })
}

spec fn leaves_alone(was: Works, works: Works, crew: Size) -> Bool {
  crew < min(was.units.size, works.units.size)
    and holds_course(was.units[crew], works.units[crew])
    and works.units[crew].is_down == was.units[crew].is_down
    and works.units[crew].has_water == was.units[crew].has_water
    and works.ledger.aboard[crew] == was.ledger.aboard[crew]
}

spec fn leaves_others_alone(was: Works, works: Works, crew: Size) -> Bool {
  every other, _ in was.units {
    if other != crew { leaves_alone(was, works, other) }
  }
}

// Returns the job that a report says is done, if it has the number of the crew's open order.
spec fn job_done(unit: Unit, news: Report) -> Job? {
  if unit.order is some(order) and news == :done(order.number) { order.job } else { none }
}

// Says that a stretch has only gained what a crew's report, at the time `at`, calls for.
spec fn is_earned(was: Works, stages: [Stage], crew: Size, news: Report, at: Moment) -> Bool {
  unit = was.units.get(crew) else return false
  stages.size == was.stages.size and every i, stage in stages {
    is_no_gain(was.stages[i], stage) or match job_done(unit, news) {
      some(:water(watered, _)) => watered == i
        and unit.order is some(order)
        and not (was.is_raining or order.has_outlasted_rain)
        and stage is :wet(roll_by)
        and is_deadline_for(was.road, order, at, roll_by)
      some(:roll(rolled)) => rolled == i
        and stage is :half_finished | :finished
        and was.stages[i] is :wet(roll_by)
        and at <= roll_by
      else => false
    }
  }
}

// Says that no pit has a new count, and that those which were found empty still are.
spec fn keeps_pit_counts(was: Works, works: Works) -> Bool {
  identical(works.recounts, was.recounts)
    and every pit in was.empty_pits { works.empty_pits.has(pit) }
}

// Says that `ledger` has what a crew's report calls for, and no other change to its counts.
spec fn is_entered(was: Works, ledger: Ledger, crew: Size, news: Report) -> Bool {
  unit = was.units.get(crew) else return false
  (before, done) = (was.ledger, job_done(unit, news))
  is_answered_empty = unit.order is some(order) and news == :pit_empty(order.number)
  is_lost = news is :ready(_, some(false)) and before.aboard[crew] is not none

  ledger.drawn.size == before.drawn.size
    and (every pit, count in before.drawn {
      ledger.drawn[pit] == count - one_if(is_answered_empty and unit.job() == :load(pit))
    })
    and ledger.heaped.size == before.heaped.size
    and ledger.spread.size == before.spread.size
    and (every i, heaps in before.heaped {
      moved = if done == :spread(i) { Int(heaps) } else { 0 }
      ledger.heaped[i] == heaps + one_if(done == :tip(i)) - moved
        and ledger.spread[i] == before.spread[i] + moved
    })
    and ledger.stockpiled.size == before.stockpiled.size + one_if(done == :stockpile)
    and ledger.lost.size == before.lost.size + one_if(is_lost)
}

spec fn one_if(condition: Bool) -> Int {
  if condition { 1 } else { 0 }
}
