import ./samples { Day, is_eating, kimana, kimana_file, lunch_hours, morning, one_o_clock }

// Returns why the example is refused, once `old_text` in it has been replaced.
fn refusal(old_text: Str, new_text: Str) -> Text {
  _ = parse(kimana_file.replace(old_text, new_text)) catch e { return e.reason }
  "accepted"
}

test "the example is read, with the usual hours and pace" {
  road = kimana()
  expect road.stretch_name(1) == "S2 (km 0.5-1)" and road.stretches[2].has_diversion
  expect road.hours == Hours {} and road.pace == Pace { give_up_minutes: 1200 }
}

test "give_up_minutes is 1200 unless the file says otherwise" {
  (pace, minutes) = each((`"truck_kph": 30`, 1200), (`"give_up_minutes": 2880`, 2880))
  source = kimana_file.replace(`"crews":`, "\"pace\": \{{pace}\}, \"crews\":")
  expect parse(source).pace.give_up_minutes == minutes
}

test "a road that contradicts itself is refused" {
  expect refusal(`"to_km": 0.5`, `"to_km": 0.6`) == "S2 (km 0.5-1) begins before S1 (km 0-0.6) ends"
  expect refusal(`"km": 1.5`, `"km": 1.7`)
    == "Namelok is inside S4 (km 1.5-2), so split it at km 1.7"
  expect refusal(`"T2"`, `"t1"`) == "two crews are called t1"
  expect refusal("+254700000102", "+254700000100") == "G2 needs a phone of its own"
  expect refusal(`"bowser"`, `"tipper"`) == "no crew has a bowser"
  expect refusal(`{"name": "the spring", "km": 2}`, "") == "the road has no water points"
}

test "two pits can't have one name, whatever its capitals and spaces" {
  name = each("Hill pit", "HILL  PIT", " hill pit ")
  expect refusal("River pit", name) == "two pits are called {name}"
  expect refusal("River pit", each("Hill pit 2", "Hillpit")) == "accepted"
  expect refusal("the spring", "Hill pit") == "accepted"
}

test "a bad value is refused, with its place in the file" {
  expect refusal(`"to_km": 0.5`, `"to_km": 0`).contains("stretches[0]")
  expect refusal(`"loads": 7`, `"loads": 0`).contains("at least one load")
  expect refusal("+254700000101", "0700000101").contains("international form")
  expect refusal(`"G1"`, `"DONE"`).contains("letters and then digits")
  expect refusal("Namelok", `Name\nlok`).contains("one line")
  expect refusal("has_diversion", "diversion").contains("diversion")
}

test "a damaged file is read or refused" (position: u16, new_byte: u8) {
  var source = copy kimana_file
  source[Int(position) % source.size] = new_byte
  _ = parse(source) catch e { expect not e.reason.is_empty() }
}

test "a journey that only touches the end of a stretch doesn't use it" {
  stretch = Stretch { from_km: 1, to_km: 2, loads: 1 }
  expect stretch.lies_between(0, 3)
    and stretch.lies_between(2, 1)
    and stretch.lies_between(0, 1.001)
  expect not stretch.lies_between(0, 1) and not stretch.lies_between(3, 2)
}

test "times are rounded up to the minute" {
  expect Pace {}.travel_time(:roller, 3, 0) == 30m and Pace {}.travel_time(:tipper, 0, 0.001) == 1m
  expect Stretch { from_km: 1, to_km: 1.51, loads: 1 }.time_at(60) == 31m
}

test "a side takes half the whole stretch's minutes, rounded up" {
  (to_km, time): (Km, Duration) = each((1.5, 15m), (1.51, 16m), (1.53, 16m), (1.54, 17m))
  expect Stretch { from_km: 1, to_km, loads: 2, half_width: true }.time_at(60) == time
}

test "the working day is in local time" {
  hours = Hours {}
  expect hours.is_working(morning - 1h) and not hours.is_working(morning - 61m)
  expect hours.knock_off(morning) == morning + 9h and not hours.is_working(morning + 9h)
  expect hours.next_morning(morning - 7h) == morning - 1h
  expect hours.next_morning(morning - 1h) == morning + 23h
}

test "skipping lunch only moves a time that's during it" {
  hours = lunch_hours()
  for at in [one_o_clock - 1s, one_o_clock + 1h, one_o_clock + 9h] {
    expect hours.skip_lunch(at) == at
  }

  expect hours.skip_lunch(one_o_clock + each(0m, 59m)) == one_o_clock + 1h
}

type TwoDays = Int where 0 <= it <= 2880

test "a job that stops for lunch ends when a count of the other minutes says" (
  day: Day,
  utc_offset: UtcOffset,
  begun_after: TwoDays,
  minutes: TwoDays,
) {
  (hours, start) = (day.hours(utc_offset), morning + 1m * begun_after)
  var now = start, worked = 0
  while worked < minutes or is_eating(hours, now) {
    expect hours.is_lunchtime(now) == is_eating(hours, now)
    if not is_eating(hours, now) { worked += 1 }
    now += 1m
  }

  expect hours.after(start, 1m * minutes) == now
  expect hours.after(now, -1m * minutes) == hours.skip_lunch(start)
  expect hours.time_at_lunch(start, now) == now - start - 1m * minutes
}
