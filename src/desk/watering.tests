import ../road { Hour, Pace, Stretch }
import ../samples { Few, Peg, kimana, lunch_hours, morning, one_o_clock, yard_road }

// Returns a one-stretch job on which W1's order to water, with R1 to roll, is waiting to be sent.
fn about_to_water() -> Desk {
  var road = kimana()
  road.stretches.truncate(1)
  var desk = Desk.new(road, morning)
  _ = desk.work_until(works => works.stages[0] is :watering)
  desk
}

// Returns a job whose bowser has just been sent order 6, to water 200 m. That takes 12 minutes, and
// the answer is overdue after 42.
fn watering_at(at: Moment, hours: Hours, pace: Pace = Pace {}) -> Desk {
  road = Road { ..yard_road([Stretch { from_km: 0, to_km: 0.2, loads: 1 }]), hours, pace }
  var desk = Desk.new(road, at)
  _ = desk.work_until(works => works.stages[0] is :watering, at)
  _ = desk.flush()
  expect desk.works.stages[0] is :watering and desk.works.orders_given == 6
  desk
}

// Sends all the waiting texts, and returns whether one calls off W1's order.
fn Desk.calls_off_bowser(edit self) -> Bool {
  @flush().any(text => text.starts_with("W1> W1 order") and text.contains("is called off"))
}

test "an unsent watering is replaced by its calling off, after rain, a breakdown or a long delay" {
  var desk = about_to_water()
  cause = each("RAIN", "R1 DOWN", "STATUS")
  desk.text_from("supervisor", cause)
  desk.review(if cause == "STATUS" { morning + 8h } else { morning })
  texts = desk.flush().filter(text => text.starts_with("W1> W1 order"))
  expect texts.size == 1 and texts[0].contains("is called off")
}

test "the other roller takes over if one breaks down after the watering" {
  var desk = about_to_water()
  desk.text_from("W1", "DONE {desk.works.orders_given}")
  desk.text_from("R1", "DOWN")
  desk.direct(morning)
  expect desk.flush().any(text => text.contains("Go from km 4 to km 0.5 and roll S1"))
}

test "a watering is called off if its roller turns up too far away" {
  (km, is_too_far) = each(("3.5", false), ("4", true))
  var desk = about_to_water()
  _ = desk.flush()
  for text in ["DOWN", "READY {km}"] { desk.text_from("R1", text) }
  desk.review(morning)
  expect desk.calls_off_bowser() == is_too_far
}

test "a watering isn't repeated once it's too late in the day" {
  var desk = about_to_water()
  _ = desk.flush()
  texts = desk.wait_in_silence(morning + 8h, morning + 9h, "W1> ")
  expect not texts.is_empty() and texts.all(text => text.line.contains("is called off"))
}

test "a watering whose reply was read too late is done again" {
  var desk = about_to_water()
  desk.text_from("W1", "DONE {desk.works.orders_given}")
  desk.direct(morning + 3h)
  texts = desk.flush()
  expect texts[0].contains("wasn't rolled in time") and texts[1].contains("fill up")
}

test "a watering that was out during rain is done again, whenever its bowser answers" {
  var desk = about_to_water()
  _ = desk.flush()
  done = "W1 DONE {desk.works.orders_given}"
  texts: List<Text> = each([done, "RAIN", "DRY"], ["RAIN", done, "DRY"], ["RAIN", "DRY", done])
  is_read_together = each(false, true)
  var now = morning + 30m
  for text in texts {
    desk.text_from("supervisor", text, now)
    if not is_read_together and text != done { desk.direct(now) }
    now += 1m
  }

  desk.direct(now)
  sent = desk.flush()
  expect desk.works.is_ready_to_water(0) and not sent.any(text => text.contains("roll S1"))
  expect sent.any(text => text.contains("will be watered again"))
}

test "rain calls off a watering, even if it's over by the time that it's heard of" {
  var desk = about_to_water()
  _ = desk.flush()
  for text in ["RAIN", "DRY"] { desk.text_from("supervisor", text) }
  desk.direct(morning)
  expect desk.calls_off_bowser()
}

// ## New hours or a new pace

// The watering is due to end at 08:49, and the texts and the rolling take 90 minutes more.
table Revision      | pace: Pace                         | end: Hour | is_futile: Bool {
  nothing           | Pace {}                            | 17        | false
  dries_in_time     | Pace { drying_minutes: 90 }        | 17        | false
  dries_too_soon    | Pace { drying_minutes: 89 }        | 17        | true
  dries_at_once     | Pace { drying_minutes: 30 }        | 17        | true
  slow_roller       | Pace { roll_minutes_per_km: 181 }  | 17        | true
  slow_texts        | Pace { reply_minutes: 31 }         | 17        | true
  short_day         | Pace {}                            | 11        | false
  too_short_a_day   | Pace {}                            | 10        | true
  slow_bowser       | Pace { water_minutes_per_km: 142 } | 11        | false
  too_slow_a_bowser | Pace { water_minutes_per_km: 143 } | 11        | true
}

test "a watering is called off if new hours or a new pace leave no time to roll" {
  revision = each(Revision.all)
  var desk = about_to_water()
  _ = desk.flush()
  desk.revise_to(revision.pace, revision.end)
  desk.review(morning + 5m)
  expect desk.calls_off_bowser() == revision.is_futile
}

test "a watering is overdue by the new pace, and not the old" {
  (water_minutes_per_km, overdue_at) = each((20, morning + 44m), (120, morning + 94m))
  var desk = about_to_water()
  _ = desk.flush()
  desk.revise_to(Pace { water_minutes_per_km })
  desk.direct(overdue_at - 1s)
  expect not desk.flush().any(text => text.starts_with("W1> "))
  desk.direct(overdue_at)
  expect desk.calls_off_bowser()
}

test "a change in the time for texts doesn't move the earliest end of a watering" {
  var desk = about_to_water()
  desk.revise_to(Pace { reply_minutes: each(1, 15, 25) })
  desk.text_from("W1", "DONE {desk.works.orders_given}", morning + 2h)
  expect desk.works.stages[0] == :wet(morning + 34m + 2h)
}

test "a shorter drying time brings a deadline forward, and a longer one leaves it" {
  (drying_minutes, roll_by) = each((90, morning + 90m), (180, morning + 2h))
  var desk = about_to_water()
  desk.text_from("W1", "DONE {desk.works.orders_given}")
  desk.direct(morning)
  desk.revise_to(Pace { drying_minutes })

  is_late = each(false, true)
  desk.text_from("R1", "DONE {desk.works.orders_given}", roll_by + if is_late { 1s } else { 0s })
  expect desk.works.stages[0] == if is_late { :wet(roll_by) } else { :finished }
}

// ## A new lunch

// The watering is due to end at 08:49, and the texts and the rolling take 90 minutes more.
test "a watering is called off if a new lunch leaves no time to roll" {
  (lunch, drying_minutes, is_futile) = each((10, 149, true), (10, 150, false), (11, 120, false))
  var desk = about_to_water()
  _ = desk.flush()
  desk.revise_to(Pace { drying_minutes })
  desk.restart_with(hours_with(lunch), morning + 5m)
  desk.review(morning + 5m)
  expect desk.calls_off_bowser() == is_futile
}

test "a watering is called off if a new lunch interrupts it, and the drying time has no room" {
  (drying_minutes, is_futile) = each((149, true), (150, false))
  var desk = about_to_water()
  _ = desk.flush()

  // The bowser now takes until 09:19, but for lunch.
  pace = Pace { drying_minutes, water_minutes_per_km: 120 }
  desk.revise(Road { ..desk.works.road, pace, hours: lunch_hours(9, 10) }, morning + 5m)
  desk.review(morning + 5m)
  expect desk.calls_off_bowser() == is_futile
}

test "a watering isn't overdue for a new lunch, or for one that has since been removed" {
  var desk = about_to_water()
  _ = desk.flush()
  desk.revise_to(Pace { drying_minutes: 180 })
  desk.restart_with(lunch_hours(9, 10), morning + 5m)
  for _ in 0..each(0..3) { desk.restart_with(Hours {}, morning + 2h) }
  expect desk.times_chased("W1", morning + 2h, morning + 125m) == "10:04"
}

test "a stretch that's rolled dry is watered again, even if lunch was moved meanwhile" {
  var desk = watering_at(one_o_clock, hours_with(12))
  expect desk.times_chased("W1", one_o_clock, one_o_clock + 65m) == "13:42"
  desk.restart_with(hours_with(each(12, 13)), one_o_clock + 65m)
  desk.text_from("W1", "DONE 6", one_o_clock + 105m)
  desk.direct(one_o_clock + 105m)
  expect desk.flush().any(text => text.contains("R1 order 7: At km 0, roll S1 (km 0-0.2) by 15:12"))

  desk.text_from("R1", "DONE 7", one_o_clock + 165m)
  desk.direct(one_o_clock + 165m)
  expect desk.flush()[0]
    == "supervisor> S1 (km 0-0.2) wasn't rolled in time. It's open, and will be watered again."
}

test "a watering's earliest end is as it was, if lunch is moved and moved back before then" {
  var desk = watering_at(one_o_clock, hours_with(12))
  for lunch in [13, 12] { desk.restart_with(hours_with(lunch), one_o_clock + 5m) }
  desk.text_from("W1", "DONE 6", one_o_clock + 100m)
  expect desk.works.stages[0] == :wet(one_o_clock + 12m + 2h)
}

// ## Any restarts, once it could have ended

type Gap = Int where 0 <= it <= 90

// A restart so many minutes after the last, with another road file.
data Restart { after: Gap, lunch: Peg?, hours_east: Few, texts: Few, bowser: Few }

fn Desk.restart_as(edit self, restart: Restart, now: Moment) {
  hours = Hours {
    ..hours_with(restart.lunch.map(peg => 9 + peg)),
    utc_offset: 2 + restart.hours_east,
  }

  pace = Pace {
    ..@works.road.pace,
    reply_minutes: [15, 5, 30, 45][restart.texts],
    water_minutes_per_km: [60, 10, 120, 300][restart.bowser],
  }

  @restart_on(Road { ..@works.road, hours, pace }, now)
}

// Returns a watering that's ordered so many minutes after 08:00, and when it could first end.
fn watering_after(minutes: Workday, lunch: Peg?) -> (Desk, Moment) {
  hours = hours_with(lunch.map(peg => 9 + peg))
  ordered = hours.skip_lunch(morning + 1m * minutes + 1s)
  (watering_at(ordered, hours, Pace { drying_minutes: 240 }), hours.after(ordered, 12m))
}

test "once a watering could have ended, no restart gives it longer to dry" (
  minutes: Workday,
  lunch: Peg?,
  restarts: List<Restart>,
  answered_after: Gap,
) {
  (steady, earliest_end) = watering_after(minutes, lunch)
  overdue_at = steady.works.road.hours.after(earliest_end, 30m)
  var desk = copy steady, now = earliest_end
  for restart in restarts.first_items(3) {
    now += 1m * restart.after
    desk.restart_as(restart, now)
  }

  // The answer may have been sent while the program was stopped.
  at = each(earliest_end, now) + 1m * answered_after
  desk.text_from("W1", "DONE 6", at)
  :wet(roll_by) = desk.works.stages[0] else panic("it's watered")
  expect roll_by == earliest_end + 4h or (at <= overdue_at and roll_by == at + 4h)
  if restarts.is_empty() and at <= overdue_at { expect roll_by == at + 4h }
}

test "a watering that's overdue is called off, whatever restarts come first" (
  minutes: Workday,
  lunch: Peg?,
  restarts: List<Restart>,
) {
  (steady, earliest_end) = watering_after(minutes, lunch)
  var desk = copy steady, now = steady.works.road.hours.after(earliest_end, 30m)
  for restart in restarts.first_items(3) {
    now += 1m * restart.after
    desk.restart_as(restart, now)
  }

  desk.direct(now)
  expect desk.calls_off_bowser()
}

// ## One watering, through any turn of events

type Turn =
  | rain
  | dry
  | bowser_answers
  | rollers_answer
  | rollers_break
  | rollers_are_mended
  | time_passes
  | restart(Drying)

table Drying | minutes: Int {
  too_fast   | 30
  just_right | 90
  slow       | 180
}

// What the supervisor would know from the texts alone.
type Diary {
  now: Moment = morning,
  is_raining: Bool = false,
  drying_minutes: Int = 120,
  is_watering_spoiled: Bool = false,
  watered_at: Moment? = none,  // none once it has rained
}

fn Diary.is_damp(self) -> Bool {
  @watered_at is some(at) and @now <= at + 1m * @drying_minutes
}

fn Desk.take_turn(edit self, edit diary: Diary, turn: Turn) {
  diary.now += if turn is :time_passes { 40m } else { 1s }
  match turn {
    :rain | :dry => {
      @text_from("supervisor", if turn is :rain { "RAIN" } else { "DRY" }, diary.now)
      diary.is_raining = turn is :rain
      if turn is :rain {
        diary = Diary { ..diary, is_watering_spoiled: true, watered_at: none }
      }
    }
    :bowser_answers => if @answer(samples.w1, diary.now) is some(:water(_, _)) {
      diary.watered_at = if diary.is_watering_spoiled { none } else { diary.now }
    }
    :rollers_answer => for crew in [samples.r1, samples.r2] {
      if @answer(crew, diary.now) is some(:roll(_)) and @works.stages[0] is :finished {
        expect diary.is_damp()
      }
    }
    :rollers_break => for name in ["R1", "R2"] { @text_from(name, "DOWN", diary.now) }
    :rollers_are_mended => for name in ["R1", "R2"] { @text_from(name, "READY 2", diary.now) }
    :time_passes => {}
    :restart(drying) => {
      @save_and_load()
      diary.drying_minutes = drying.minutes
      @revise_to(Pace { drying_minutes: drying.minutes })
    }
  }
}

fn Desk.direct_by(edit self, edit diary: Diary) {
  @direct(diary.now)
  for text in @flush().filter(text => not text.contains("Reminder")) {
    if text.contains(" roll S1") { expect diary.is_damp() and not diary.is_raining }
    if text.contains(" water S1") {
      expect diary.drying_minutes >= 90 and not diary.is_raining
      diary.is_watering_spoiled = false
    }
  }
}

// Each round is the texts that one reading of the inbox finds.
test "only damp gravel is rolled, and the stretch is finished in the end" (
  rounds: List<List<Turn>>,
) {
  var desk = about_to_water(), diary = Diary {}
  _ = desk.flush()
  for round in rounds {
    for turn in round { desk.take_turn(edit diary, turn) }
    desk.direct_by(edit diary)
  }

  for turn in [Turn.dry, :rollers_are_mended, :restart(:slow)] { desk.take_turn(edit diary, turn) }
  limit = diary.now + 48h
  while desk.works.stages[0] is not :finished {
    expect diary.now < limit
    desk.direct_by(edit diary)
    for turn in [Turn.time_passes, :bowser_answers, :rollers_answer] {
      desk.take_turn(edit diary, turn)
    }
  }
}
