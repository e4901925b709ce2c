import ../road { Hour, Pace, Stretch }
import ../samples { Day, Peg, is_eating, kimana, lunch_hours, morning, one_o_clock, yard_road }

test "a silent crew is reminded, and then the supervisor is told, but never at night" {
  var desk = under_way()
  texts = desk.wait_in_silence(morning, morning + 24h, "order 1")
  expect texts.map(text => text.line.first_bytes(18)) == [
    "09:36 G1> Reminder",
    "10:06 G1> Reminder",
    "10:36 G1> Reminder",
    "10:36 supervisor> ",
    "07:00 G1> Reminder",
    "07:00 supervisor> ",
  ]
  expect texts[3].line.ends_with("Please call +254700000101, then send G1 DONE 1 or G1 DOWN.")
  expect desk.works.is_closed(3)
}

test "a crew is chased even if its job takes longer than a working day" {
  var desk = Desk.new(Road { ..kimana(), pace: Pace { shape_minutes_per_km: 1200 } }, morning)
  texts = desk.wait_in_silence(morning, morning + 36h, "order 1")
  expect texts.map(text => text.line.first_bytes(18)) == [
    "08:00 G1> G1 order",
    "15:30 G1> Reminder",
    "16:00 G1> Reminder",
    "16:30 G1> Reminder",
    "16:30 supervisor> ",
  ]
}

test "the supervisor hears of a silent crew by the end of the day after its order is overdue" (
  start: HalfDay,
  extra_hours: HalfDay,
  hours_to_shape: Hour,
  ordered_after: HalfDay,
) {
  var road = kimana()
  road.stretches.truncate(1)
  road.hours = Hours { start, end: min(start + 3 + extra_hours, 24) }
  road.pace.shape_minutes_per_km = 10 + 120 * hours_to_shape
  var now = road.hours.next_morning(morning) + 1h * min(ordered_after, extra_hours + 1)
  var desk = Desk.new(road, now)
  desk.direct(now)
  order = desk.works.units[samples.g1].order else panic("G1 begins the stretch")
  limit = road.hours.knock_off(road.hours.next_morning(order.overdue_at(road)))
  while not desk.flush().any(text => text.starts_with("supervisor> G1 hasn't answered")) {
    now += 10m
    expect now < limit
    desk.direct(now)
  }
}

test "nobody is chased during rain, or until they've had time after it" {
  var desk = under_way()
  desk.text_from("T1", "RAIN")
  expect desk.wait_in_silence(morning, morning + 3h, "Reminder").is_empty()
  desk.text_from("supervisor", "DRY", morning + 3h)
  expect desk.wait_in_silence(morning + 3h, morning + 4h, "G1> Reminder").is_empty()
}

// ## Lunch

table Wait      | ordered: Duration | chased: Str {
  over_lunch    | -10m              | "14:30 15:00 15:30"
  after_first   | -50m              | "12:50 14:20 14:50"
  on_the_stroke | -40m              | "14:00 14:30 15:00"
  afternoon     | 1h                | "14:40 15:10 15:40"
}

// T1 has 40 minutes to load and answer, and then 30 to answer each reminder.
test "lunch doesn't count toward a reminder" {
  wait = each(Wait.all)
  var desk = under_way(one_o_clock + wait.ordered, lunch_hours())
  expect desk.times_chased("T1", one_o_clock + wait.ordered, one_o_clock + 4h) == wait.chased
}

test "lunch doesn't count toward a reminder after rain" {
  (dry_at, chased) = each((one_o_clock - 10m, "14:15 14:45"), (one_o_clock + 10m, "14:25 14:55"))
  var desk = under_way(morning, lunch_hours())
  for text in ["RAIN", "DRY"] { desk.text_from("supervisor", text, dry_at) }
  _ = desk.flush()
  expect desk.times_chased("T1", dry_at, one_o_clock + 2h) == chased
}

// G1 has 21 minutes for its order and its drive, beyond these. The times are over two days.
table Shaping       | minutes: Int | lunch: (Int, Int) | chased: Str {
  short             | 39           | (13, 14)          | "08:00 08:30 09:00 07:00"
  over_lunch        | 399          | (13, 14)          | "15:00 15:30 16:00 07:00"
  late_for_lunch    | 489          | (13, 14)          | "16:30 15:30 16:00"
  past_knock_off    | 489          | (13, 15)          | "07:00 07:30 08:00"
  too_long_anyway   | 490          | (13, 14)          | "15:30 16:00 16:30 07:00"
  with_a_late_lunch | 600          | (15, 16)          | "14:30 16:00 16:30 07:00"
}

test "lunch doesn't count on the day after an order is overdue, but too long a job is cut short" {
  shaping = each(Shaping.all)
  hours = lunch_hours(shaping.lunch.0, shaping.lunch.1)
  pace = Pace { shape_minutes_per_km: 2 * shaping.minutes }
  evening = morning + 9h - 1m
  var desk = Desk.new(Road { ..kimana(), hours, pace }, evening)
  desk.direct(evening)
  _ = desk.flush()
  expect desk.times_chased("G1", evening, evening + 48h) == shaping.chased
}

test "a reminder that's still to be written when lunch begins waits for its end" {
  var desk = under_way(morning, lunch_hours())
  texts = desk.wait_in_silence(one_o_clock, one_o_clock + 61m, "T1 order 2")
  expect texts.map(text => text.line.first_bytes(18)) == ["14:00 T1> Reminder"]
}

// ## A lunch that changes between runs

// Each lunch is the hour that begins then. T1's load is ordered at 12:50.
table Change     | was: Int? | lunch: Int? | restart: Duration | chased: Str {
  unchanged      | 13        | 13          | 20m               | "14:30"
  added          | none      | 13          | -5m               | "14:30"
  added_during   | none      | 13          | 40m               | "14:30"
  added_after    | none      | 13          | 70m               | "14:30"
  removed        | 13        | none        | -5m               | "13:30"
  removed_during | 13        | none        | 20m               | "13:50"
  removed_after  | 13        | none        | 70m               | "14:30"
  put_off        | 13        | 14          | -5m               | "13:30"
  had_twice      | 13        | 14          | 1h                | "15:30"
}

test "an order that's out is chased by the new lunch, but not for one that its crew has had" {
  change = each(Change.all)
  now = one_o_clock + change.restart
  var desk = under_way(one_o_clock - 10m, hours_with(change.was))
  for _ in 0..each(1, 2) { desk.restart_with(hours_with(change.lunch), now) }
  expect desk.times_chased("T1", now, one_o_clock + 3h).starts_with(change.chased)
}

test "a lunch that's added and then moved before it's over doesn't put a reminder off twice" {
  var desk = under_way(one_o_clock)
  now = one_o_clock + 10m
  for lunch in [13, 14, 15] { desk.restart_with(hours_with(lunch), now) }
  expect desk.times_chased("T1", now, one_o_clock + 1h) == "13:50"
}

// Each restart is so many minutes after the last, with a lunch from 09:00 or later, or with none.
test "however lunch changes, a crew has had all its time outside lunch when it's first chased" (
  first: Peg?,
  restarts: List<(Workday, Peg?)>,
) {
  var hours = hours_with(first.map(peg => 9 + peg)), now = morning + 50m, worked = 0
  var desk = under_way(now, hours)
  for (minutes, lunch) in restarts + [(300, none)] {
    restarted = now
    for _ in 0..minutes {
      desk.direct(now)
      if desk.flush().any(text => text.starts_with("G1> ")) {
        expect worked >= 96 and not is_eating(hours, now)
        return
      }

      // Nor is it left for longer than that time and one lunch, while the day lasts.
      expect now < restarted + 96m + 1h or restarted + 96m + 1h >= morning + 9h
      if not is_eating(hours, now) { worked += 1 }
      now += 1m
    }

    hours = hours_with(lunch.map(peg => 9 + peg))
    desk.restart_with(hours, now)
  }
}

// ## Stopping for the night

const next_day = morning + 23h

test "a crew isn't chased early because the program was stopped for the night" {
  (restart, chased) = each(
    (next_day - 1h, "08:15 08:45 09:15"),
    (next_day, "08:15 08:45 09:15"),
    (next_day + 74m, "08:15 08:45 09:15"),
    (next_day + 76m, "08:16 08:46 09:16"),
    (next_day + 24h, "07:00 07:30 08:00"),
  )
  ordered = morning + 9h - 5m
  var desk = Desk.new(yard_road([Stretch { from_km: 0, to_km: 0.5, loads: 2 }]), ordered)
  expect desk.times_chased("G1", ordered, ordered + 5m) == "16:55"

  // If the hours haven't changed, a run that couldn't read the inbox all night does the same.
  if each(none, 17, 19) is some(end) { desk.restart_with(Hours { end }, restart) }
  texts = desk.wait_in_silence(restart, restart + 4h, "order 1")
  expect texts[..3].map(text => text.line.first_bytes(5)).join(" ") == chased
  expect texts[3].line.starts_with("{chased.last_bytes(5)} supervisor> G1 hasn't answered")
}

type Fives = Int where 1 <= it <= 160

// The lengths are in fives of minutes.
test "a crew is chased as if the program had run all night, or at once if that time has passed" (
  day: Day,
  has_lunch: Bool,
  shaping: Fives,
  before_end: Fives,
  after_end: (Fives, Fives),
) {
  set_time_limit(120s)
  var road = yard_road([Stretch { from_km: 0, to_km: 0.1, loads: 1 }])
  road.hours = if has_lunch { day.hours() } else { Hours { ..day.hours(), lunch: none } }
  road.pace = Pace { shape_minutes_per_km: 50 * shaping, reply_minutes: 10 }
  stop = road.hours.knock_off(morning)
  ordered = max(road.hours.day_start(morning), stop - 5m * before_end)
  var running = Desk.new(road, ordered)
  expect not running.wait_in_silence(ordered, stop, "G1> ", 5m).is_empty()

  var stopped = copy running
  restart = min(stop + 10m * (after_end.0 + after_end.1), stop + 24h - 5m)
  stopped.restart_with(road.hours, restart)
  expected = running.wait_in_silence(stop, stop + 48h, "G1> ", 5m)
  chased = stopped.wait_in_silence(restart, stop + 48h, "G1> ", 5m)
  if restart <= expected[0].at {
    expect chased == expected
  } else {
    expect chased[0].at == road.hours.skip_lunch(restart)
  }
}
