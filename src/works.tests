import ./samples { g1, g2, kimana, lunch_hours, morning, one_o_clock, r1, r2, t1, t2, t3, w1 }

fn Works.start(edit self, crew: Size, job: Job) { _ = @give(crew, job, morning) }
fn Works.finish(edit self, crew: Size) { @complete(crew, morning) }
fn Works.why_not(self, crew: Size, job: Job) -> Refusal? { @refusal(crew, job, morning) }

// Gives each crew its job, and has it done at once.
pub fn carry_out(edit works: Works, steps: [(Size, Job)]) {
  for (crew, job) in steps {
    works.start(crew, job)
    works.finish(crew)
  }
}

test "a stretch is closed while it's shaped, and from its first load until it's spread" {
  var works = Works.new(kimana())
  expect works.give(g1, :shape(1), morning) == Order {
    number: 1,
    job: :shape(1),
    to: 0.5,
    due: morning + 15m + 2m + 60m,
    given_at: morning,
  }

  expect works.is_closed(1)
  works.finish(g1)
  expect not works.is_closed(1) and works.units[g1].km == 0.5

  carry_out(edit works, [(t1, :load(0)), (t1, :tip(1))])
  expect works.is_closed(1)
  carry_out(edit works, [(g1, :spread(1))])
  expect not works.is_closed(1)
    and works.ledger.spread[1] == 1
    and works.loads_to_send_to_side(1) == 5
}

test "a truck isn't sent through a closed stretch, but may use a diversion" {
  var works = Works.new(kimana())
  works.start(g1, :shape(2))
  expect works.why_not(t1, :load(1)) is none
  works.start(g2, :shape(7))
  expect works.why_not(t1, :load(1)) == :way_closed and works.why_not(t3, :load(1)) is none
}

test "a stretch doesn't close in front of a truck" {
  var works = Works.new(kimana())
  works.start(t1, :load(1))
  expect works.why_not(g1, :shape(4)) == :truck_on_its_way
  works.finish(t1)
  expect works.why_not(g1, :shape(4)) is none
}

test "the road isn't closed on both sides of a village" {
  var works = Works.new(kimana())
  works.start(g1, :shape(3))
  expect works.why_not(g2, :shape(1)) == :cuts_off_village
  expect works.why_not(g2, :shape(6)) == :cuts_off_village
  expect works.why_not(g2, :shape(5)) is none
}

test "jobs come in their order, and only tippers share a stretch" {
  var works = Works.new(kimana())
  carry_out(edit works, [(t1, :load(0)), (t2, :load(0))])
  expect works.why_not(t1, :tip(0)) == :not_ready and works.why_not(t1, :load(0)) == :not_ready
  expect works.why_not(t1, :shape(0)) == :wrong_machine

  works.start(g1, :shape(0))
  expect works.why_not(g1, :shape(1)) == :crew_busy and works.why_not(g2, :shape(0)) == :not_ready
  works.finish(g1)
  works.start(t1, :tip(0))
  expect works.why_not(t2, :tip(0)) is none and works.why_not(g1, :spread(0)) == :not_ready
  works.finish(t1)
  works.start(g1, :spread(0))
  expect works.why_not(t2, :tip(0)) == :not_ready
}

test "a pit gives no more than it holds, and a stretch gets no more than it needs" {
  var road = kimana()
  road.pits[0].loads = 2
  road.stretches[0].loads = 1
  var works = Works.new(road)
  carry_out(edit works, [(t1, :load(0)), (t2, :load(0))])
  expect works.why_not(t3, :load(0)) == :not_ready

  carry_out(edit works, [(g1, :shape(0))])
  works.start(t1, :tip(0))
  expect works.why_not(t2, :tip(0)) == :not_ready
}

// Returns the example with S1 and S2 gravelled, the bowser full, and the rollers at km 0 and 4.
fn ready_to_water() -> Works {
  var works = Works.new(kimana())
  for stretch in 0..2 {
    carry_out(edit works, [(g1, :shape(stretch))])
    while works.loads_to_send_to_side(stretch) > 0 {
      carry_out(edit works, [(t1, :load(0)), (t1, :tip(stretch))])
    }

    carry_out(edit works, [(g1, :spread(stretch))])
  }

  carry_out(edit works, [(w1, :fill(0))])
  works
}

test "watering needs all the gravel, and a free roller that's near enough" {
  var works = ready_to_water()
  carry_out(edit works, [(g2, :shape(4))])
  expect works.why_not(w1, :water(4, r1)) == :not_ready
  expect works.why_not(w1, :water(0, g1)) == :no_roller_in_time

  // R2 is 30 minutes from S2, which just fits, and 35 from S1.
  expect works.why_not(w1, :water(1, r2)) is none
  expect works.why_not(w1, :water(0, r2)) == :no_roller_in_time
  works.start(r2, :approach(0))
  expect works.why_not(w1, :water(1, r2)) == :no_roller_in_time
  works.finish(r2)
  works.start(w1, :water(0, r2))
  expect works.why_not(r2, :approach(7)) == :crew_busy
}

test "nothing is ordered after hours, and watering only if the rolling will be done by then" {
  works = ready_to_water()
  knock_off = morning + 9h
  needed = 15m + 4m + 30m + 30m + 60m
  expect works.refusal(w1, :water(0, r1), knock_off - needed) is none
  expect works.refusal(w1, :water(0, r1), knock_off - needed + 1s) == :no_roller_in_time
  expect works.refusal(g2, :shape(7), knock_off) == :after_hours
}

test "a stretch is finished if it's rolled before it dries, and otherwise is watered again" {
  var works = ready_to_water()
  carry_out(edit works, [(w1, :water(0, r1))])
  expect works.refusal(r1, :roll(0), morning + 61m) == :no_roller_in_time
  expect not works.reopen_if_dry(0, morning + 2h)
  works.start(r1, :roll(0))
  expect not works.reopen_if_dry(0, morning + 3h)

  is_late = each(false, true)
  works.complete(r1, if is_late { morning + 121m } else { morning + 2h })
  expect works.reopen_if_dry(0, morning + 3h) == is_late
  expect works.stages[0] == if is_late { :shaped } else { :finished }
  expect not works.is_closed(0) and not works.units[w1].has_water
}

test "if the bowser answers late, the stretch may have been drying since it could first have ended" {
  var works = ready_to_water()
  works.start(w1, :water(0, r1))
  earliest = morning + 4m + 30m
  (delay, watered_at) = each((30m, earliest + 30m), (31m, earliest))
  works.complete(w1, earliest + delay)
  expect works.stages[0] == :wet(watered_at + 2h)
}

test "a stretch stays closed after its grader breaks down, until another has finished it" {
  var works = Works.new(kimana())
  works.start(g1, :shape(4))
  works.break_down(g1)
  expect works.is_closed(4) and works.why_not(g1, :shape(4)) == :crew_busy
  carry_out(edit works, [(g2, :shape(4))])
  expect not works.is_closed(4)
}

test "a broken tipper's load is unaccounted for, unless it turns out to be still aboard" {
  var works = Works.new(kimana())
  carry_out(edit works, [(g1, :shape(4)), (t1, :load(0))])
  works.start(t1, :tip(4))
  works.break_down(t1)
  expect works.ledger.totals().unaccounted == 1 and works.loads_to_send_to_side(4) == 6

  is_full = each(false, true)
  works.mark_ready(t1, 1, is_full)
  expect works.ledger.lost.size == if is_full { 0 } else { 1 }
  expect (works.why_not(t1, :tip(4)) is none) == is_full and works.units[t1].km == 1
}

test "nobody is sent back to a pit that was found empty" {
  var works = Works.new(kimana())
  works.start(t1, :load(1))
  works.find_pit_empty(t1)
  expect works.ledger.totals().drawn == 0 and works.units[t1].km == 4
  expect works.why_not(t3, :load(1)) == :not_ready
}

test "rain stops orders, and undoes watering and bare shaping" {
  var works = ready_to_water()
  carry_out(edit works, [(g2, :shape(7)), (w1, :water(0, r1))])
  works.start(r1, :roll(0))
  works.start_rain(morning + 10m)
  expect works.why_not(g2, :shape(6)) == :raining and works.is_futile(r1, morning + 11m)

  works.call_off(r1)
  expect not works.reopen_if_dry(0, morning + 11m)
  works.mark_ready(r1, 0.5, false)
  expect works.reopen_if_dry(0, morning + 12m)
  works.end_rain()
  expect works.is_ready_to_water(0) and works.is_ready_to_water(1) and works.stages[7] == :rutted
}

test "a watering is futile once its roller breaks down, or it's too late to begin" {
  var works = ready_to_water()
  works.start(w1, :water(0, r1))
  expect not works.is_too_late_to_begin(w1, morning + 30m)
  for late in [31m, 7h, 19h] { expect works.is_too_late_to_begin(w1, morning + late) }
  expect not works.is_futile(w1, morning + 30m) and not works.is_futile(w1, morning + 7h)
  works.break_down(r1)
  expect works.is_futile(w1, morning)
}

// ## Lunch

fn ready_to_water_with_lunch(drying_minutes: Int, hours: road.Hours = lunch_hours()) -> Works {
  var works = ready_to_water()
  works.revise(Road { ..works.road, hours, pace: road.Pace { drying_minutes } }, morning)
  works
}

// The bowser has 49 minutes, and the texts and the rolling take 90 more.
test "lunch may only interrupt a watering or its rolling if the drying time has room for it" {
  (drying_minutes, has_room) = each((120, false), (149, false), (150, true))
  works = ready_to_water_with_lunch(drying_minutes)
  for at in [one_o_clock - 139m, one_o_clock + 1h] {
    expect works.refusal(w1, :water(0, r1), at) is none
  }

  for at in [one_o_clock - 139m + 1s, one_o_clock - 1s] {
    expect works.refusal(w1, :water(0, r1), at) == if has_room { none } else { :no_roller_in_time }
  }
}

test "lunch may only interrupt a watering or its rolling if the day has room for it" {
  works = ready_to_water_with_lunch(480, lunch_hours(15, 16))
  last = morning + 9h - 139m - 1h
  expect works.refusal(w1, :water(0, r1), last) is none
  expect works.refusal(w1, :water(0, r1), last + 1s) == :no_roller_in_time
}

test "gravel dries through lunch, so a roller isn't sent if its own lunch would make it late" {
  var works = ready_to_water_with_lunch(120)
  _ = works.give(w1, :water(0, r1), one_o_clock - 139m)
  works.complete(w1, one_o_clock - 75m)
  expect works.stages[0] == :wet(one_o_clock + 45m)
  expect works.refusal(r1, :roll(0), one_o_clock - 61m) is none
  expect works.refusal(r1, :roll(0), one_o_clock - 59m) == :no_roller_in_time
}

test "a bowser's answer isn't late for its lunch, and if it is late, it may have ended before lunch" {
  var works = ready_to_water_with_lunch(180)
  _ = works.give(w1, :water(0, r1), one_o_clock - 40m)
  (at, watered_at) = each((84m, 84m), (85m, -6m))
  works.complete(w1, one_o_clock + at)
  expect works.stages[0] == :wet(one_o_clock + watered_at + 3h)
}

// The bowser has 49 minutes, and the texts and the rolling take 90 more.
test "a watering that was ordered during a new lunch counts from its end, and isn't interrupted" {
  var works = ready_to_water()
  _ = works.give(w1, :water(0, r1), one_o_clock + 10m)
  is_from_older_build = each(false, true)
  if is_from_older_build and edit works.units[w1].order is some(order) { order.given_at = none }

  works.revise(Road { ..works.road, hours: lunch_hours() }, one_o_clock + 15m)
  expect works.units[w1].order?.given_at == one_o_clock + 10m
  expect works.units[w1].order?.due == one_o_clock + 1h + 49m
  expect not works.is_futile(w1, one_o_clock + 15m)
}

// ## Half-width stretches

// Returns the example with these stretches half-width.
fn with_halves(halves: [Size]) -> Works {
  var road = kimana()
  for i in halves { road.stretches[i].half_width = true }
  Works.new(road)
}

// Shapes the side in hand, and gives it its gravel. Returns how many loads it took.
fn Works.gravel_side(edit self, stretch: Size) -> Int {
  carry_out(edit self, [(g2, :shape(stretch))])
  var count = 0
  while @loads_to_send_to_side(stretch) > 0 {
    carry_out(edit self, [(t3, :load(1)), (t3, :tip(stretch))])
    count += 1
  }

  carry_out(edit self, [(g2, :spread(stretch))])
  count
}

fn Works.water_side(edit self, stretch: Size) {
  carry_out(edit self, [(w1, :fill(0)), (w1, :water(stretch, r2))])
}

fn Works.finish_side(edit self, stretch: Size) {
  _ = @gravel_side(stretch)
  @water_side(stretch)
  carry_out(edit self, [(r2, :roll(stretch))])
}

test "the left side is done first and takes the odd load, and each side has its own tank" {
  var works = with_halves([5])
  for (side, loads, stage) in [(Side.left, 4, Stage.half_finished), (:right, 3, :finished)] {
    expect works.side_in_hand(5) == side and works.gravel_side(5) == loads
    expect works.why_not(g2, :shape(5)) == :not_ready
    expect works.why_not(w1, :water(5, r2)) == :not_ready
    works.water_side(5)
    carry_out(edit works, [(r2, :roll(5))])
    expect works.stages[5] == stage and not works.is_ready_to_water(5)
  }

  expect works.ledger.spread[5] == 7
}

test "a load is lacking until it's tipped, but isn't to send once it's on its way" {
  var works = with_halves([5])
  carry_out(edit works, [(g2, :shape(5)), (t3, :load(1)), (t3, :tip(5)), (t3, :load(1))])
  works.start(t3, :tip(5))
  expect works.loads_lacking_on_side(5) == 3 and works.loads_lacking_on_stretch(5) == 6
  expect works.loads_to_send_to_side(5) == 2 and works.loads_to_send_to_stretch(5) == 5
  expect works.loads_in_pits() == 53 and works.ledger.loads_aboard() == 1
}

test "a side that's rolled too late is watered again, before anything else is done there" {
  var works = with_halves([5])
  side = each(Side.all)
  if side is :right { works.finish_side(5) }
  _ = works.gravel_side(5)
  works.water_side(5)
  works.start(r2, :roll(5))
  works.complete(r2, morning + 121m)
  expect works.reopen_if_dry(5, morning + 121m)
  expect works.side_in_hand(5) == side and works.is_ready_to_water(5)
}

test "rain ruts a bare right side, and leaves the finished left alone" {
  var works = with_halves([5])
  works.finish_side(5)
  (is_shaped, stage) = each((false, Stage.half_finished), (true, Stage.rutted))
  if is_shaped { carry_out(edit works, [(g2, :shape(5))]) }
  works.start_rain(morning)
  works.end_rain()
  expect works.stages[5] == stage and works.side_in_hand(5) == :right
  works.finish_side(5)
  expect works.stages[5] is :finished and works.ledger.spread[5] == 7
}

test "a stretch with one lane lets trucks through, and is a village's way out" {
  var works = with_halves([1, 4])
  works.start(t1, :load(1))
  works.start(g1, :shape(1))
  works.start(g2, :shape(4))
  expect [1, 4].all(i => works.is_one_lane(i) and not works.is_closed(i))
  expect works.why_not(t2, :load(1)) is none
  works.finish(g1)
  expect not works.is_one_lane(1)
}

test "no work narrows a stretch while one that touches it has one lane" {
  var works = with_halves([4, 5, 6])
  job = each(Job.shape(5), :tip(5), :water(5, r2))
  if job is :tip(_) { carry_out(edit works, [(g2, :shape(5))]) }
  if job is :water(_, _) { _ = works.gravel_side(5) }
  carry_out(edit works, [(t3, :load(1)), (w1, :fill(0))])
  crew = if job is :shape(_) { g2 } else if job is :tip(_) { t3 } else { w1 }

  works.start(g1, :shape(each(4, 6)))
  expect works.why_not(crew, job) == :nowhere_to_pass
  if each(false, true) {
    works.break_down(g1)
    expect works.why_not(crew, job) == :nowhere_to_pass
  } else {
    works.finish(g1)
    expect works.why_not(crew, job) is none
  }
}

test "a side doesn't wait for a closed stretch, a diversion or one lane beyond a gap" {
  var road = kimana()
  for i in [1, 3, 4] { road.stretches[i].half_width = true }
  road.stretches[4].from_km = 2.001
  var works = Works.new(road)
  (first, second) = each((0, 1), (2, 1), (4, 3))
  works.start(g1, :shape(first))
  expect works.why_not(g2, :shape(second)) is none
}
