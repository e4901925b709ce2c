import json
import ../journal { Progress }
import ../road { Hour, Machine, Pace, Pit, Stretch, UtcOffset }
import ../samples { Day, Few, hour_of, is_eating, kimana, lunch_hours, morning, yard_road }

// ## Giving up

test "the run waits out rain, but gives up after two dry days of silence" {
  var desk = under_way()
  expect desk.ending(morning + 48h) is none and desk.ending(morning + 49h) == :nobody_answers
  desk.text_from("T1", "RAIN")
  expect desk.ending(morning + 500h) is none
}

type Patience = Int where 1 <= it <= 1500

test "the run gives up just when the working minutes of silence pass the limit" (
  start: HalfDay,
  extra_hours: Hour,
  utc_offset: UtcOffset,
  heard_after: u16,
  patience: Patience,
  day: Day,
) {
  var road = kimana(), now = morning + 1m * Int(heard_after), worked = 0
  road.hours =
    each(Hours { start, end: min(start + 3 + extra_hours, 24), utc_offset }, day.hours(utc_offset))
  road.pace.give_up_minutes = patience
  var desk = under_way()  // So orders are out, even if the day is too short to begin a stretch.
  desk.revise(road, morning)
  desk.text_from("T1", "STATUS", now)
  while worked <= patience {
    expect desk.ending(now) is none
    is_daytime = road.hours.start <= hour_of(road.hours, now) < road.hours.end
    if is_daytime and not is_eating(road.hours, now) { worked += 1 }
    now += 1m
  }

  expect desk.ending(now) == :nobody_answers
}

// ## Waiting for work that could still be done

test "the run waits for the afternoon if a watering only fits then" {
  var desk = with_just_enough_gravel(1)
  desk.revise(Road { ..desk.works.road, hours: lunch_hours(9, 10) }, morning)
  desk.work_until_idle()
  expect desk.works.is_ready_to_water(0) and desk.ending(morning) is none
  desk.work_until_idle(morning + 2h)
  expect desk.works.stages[0] is :finished
}

test "the run waits for a repair only if there's work for that machine" {
  var desk = Desk.new(kimana(), morning)
  for name in ["G1", "G2"] { desk.text_from(name, "DOWN") }
  desk.direct(morning)
  expect desk.works.orders_given == 0 and desk.ending(morning) is none
  desk.text_from("supervisor", "FINISH")
  expect desk.ending(morning) == :nothing_more_to_do
}

test "the run waits for a broken tipper that has the last load" {
  var desk = with_just_enough_gravel(1)
  desk.direct(morning)
  _ = desk.answer(samples.t1, morning)
  desk.text_from("T1", "DOWN")
  desk.work_until_idle()
  expect desk.ending(morning) is none

  desk.text_from("T1", "READY 0 FULL")
  desk.work_until_idle()
  expect desk.works.stages[0] is :finished and desk.ending(morning) == :nothing_more_to_do
}

test "the run doesn't wait for a broken tipper whose load has been made up" {
  var desk = Desk.new(kimana(), morning)
  desk.direct(morning)
  desk.text_from("T1", "DOWN")
  desk.work_until_idle()
  expect desk.works.stages.all(stage => stage is :finished)
  expect desk.ending(morning) == :nothing_more_to_do
}

test "the crews aren't sent home while a repair could still finish a stretch" {
  var desk = with_just_enough_gravel(2)
  for _ in 0..each(0..12) {
    desk.direct(morning)
    busy = desk.works.units.find_where(unit => unit.order is not none) else break
    _ = desk.answer(busy, morning)
  }

  machine = each(Machine.all)
  names = desk.works.road.crews.filter(crew => crew.machine == machine).map(crew => crew.name)
  broken = names.first_items(each(1, 2, 3))
  for name in broken { desk.text_from(name, "DOWN") }
  desk.work_until_idle()
  if desk.ending(morning) is none { return }

  stages = copy desk.works.stages
  for name in broken {
    for cargo in ["FULL", "EMPTY"] { desk.text_from(name, "READY 0 {cargo}") }
  }

  desk.work_until_idle()
  expect desk.works.stages == stages
}

// ## Sending the crews home, and calling them back

test "the crews are dismissed once, however often the job is run" {
  var desk = Desk.new(kimana(), morning)
  for _ in 0..2 { desk.close(:nothing_more_to_do) }
  expect desk.flush().size == 9
}

test "a load that's stockpiled after work has ended calls nobody back, but the next order does" {
  road = yard_road(
    [Stretch { from_km: 0, to_km: 0.2, loads: 3 }, Stretch { from_km: 1, to_km: 1.2, loads: 2 }],
    3,
    2,
  )
  var desk = Desk.new(road, morning)
  desk.direct(morning)
  desk.text_from("T1", "DOWN")
  desk.work_until_idle()
  desk.close(desk.ending(morning) else panic("S1 can't be supplied"))
  desk.text_from("T1", "READY 0 FULL")
  _ = desk.flush()
  desk.direct(morning)
  [order] = desk.flush() else panic("there's one text")
  expect order.contains(" stockpile ")

  desk.text_from("supervisor", "GRAVEL 3 Pit")
  desk.restart_with(Hours {}, morning)
  desk.direct(morning)
  expect desk.flush().count(text => text.contains("Work has started again")) == road.crews.size
}

test "an older build's two flags say whether the crews are told that work has ended, or started" {
  (is_dismissed, is_stockpiling) = (each(false, true), each(false, true))
  saved = json.encode(Desk.new(kimana(), morning)).replace(
    `"attendance":"at_work"`,
    "\"has_dismissed_crews\":{is_dismissed},\"is_only_stockpiling\":{is_stockpiling}",
  )

  var ended = json.decode_saved<Progress>("\{\"desk\":{saved},\"last_text\":0\}").desk
  var started = copy ended
  ended.close(:nothing_more_to_do)
  expect ended.flush().has("G1> Work has ended. Thank you.") == not is_dismissed
  started.direct(morning)
  expect started.flush()[0].starts_with("G1> Work has started again")
    == (is_dismissed or is_stockpiling)
}

type JobTurn =
  | run_to_end
  | one_answer
  | finish
  | resume
  | gravel(Few)
  | tipper_breaks
  | tipper_is_mended
  | new_pace(is_too_dry: Bool)

// Does what's due, as a run does. `sent_home` has the crews whose last news is that work has ended.
fn Desk.direct_crews(edit self, edit sent_home: Set<Text>) {
  @direct(morning)
  if @ending(morning) is some(ending) { @close(ending) }

  var is_order_due = false
  for line in @flush() {
    (who, some(text)) = line.cut_text("> ") else panic("it says who it's for")
    if text == "Work has ended. Thank you." { sent_home.add(who) }
    if text == "Work has started again. If you can't work, or have moved, send DOWN." {
      expect sent_home.swap_remove(who)
      is_order_due = true
    }

    if text.contains("Reply DONE") and not text.contains(" stockpile ") {
      expect sent_home.is_empty()
      is_order_due = false
    }
  }

  expect not is_order_due
}

test "whatever restarts the work, every crew is told once, with the first order but to stockpile" (
  turns: List<JobTurn>,
) {
  stretches = List.filled_by(3, i => Stretch {
    from_km: Km.units(200 * i),
    to_km: Km.units(200 * (i + 1)),
    loads: 2,
  })

  var desk = Desk.new(yard_road(stretches, 3, 2), morning), sent_home = Set<Text>()
  for turn in [JobTurn.one_answer, :tipper_breaks, :run_to_end] + turns {
    desk.save_and_load()
    desk.direct_crews(edit sent_home)
    match turn {
      :run_to_end | :one_answer => {
        while desk.works.units.find_where(unit => unit.order is not none) is some(crew) {
          _ = desk.answer(crew, morning)
          desk.direct_crews(edit sent_home)
          if turn is :one_answer { break }
        }
      }
      :finish => desk.text_from("supervisor", "FINISH")
      :resume => desk.text_from("supervisor", "RESUME")
      :gravel(loads) => desk.text_from("supervisor", "GRAVEL {loads} Pit")
      :tipper_breaks => desk.text_from("T1", "DOWN")
      :tipper_is_mended => for cargo in ["FULL", "EMPTY"] {
        desk.text_from("T1", "READY 0 {cargo}")
      }
      :new_pace(is_too_dry) =>
        desk.revise_to(Pace { drying_minutes: if is_too_dry { 30 } else { 120 } })
    }
  }
}
