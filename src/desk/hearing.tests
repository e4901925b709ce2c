import json
import ../road { Pit, Place, Stretch, Thousandths }
import ../samples { Few, Sketch, kimana, morning }

table Mistake   | who: Str     | text: Str           | answer: Str {
  wrong_number  | "T1"         | "DONE 3"            | "Order 3 isn't open. T1 is on order 2."
  no_order      | "R1"         | "DONE 1"            | "Order 1 isn't open. R1 is to wait for its next order."
  not_a_pit     | "G1"         | "EMPTY 1"           | "Order 1 isn't for a pit."
  for_another   | "T1"         | "T2 DONE 3"         | "Only the supervisor can answer for T2."
  crew_finishes | "T1"         | "FINISH"            | "Only the supervisor can say that."
  crew_says_dry | "T1"         | "DRY"               | "Only the supervisor can say that."
  not_down      | "T1"         | "READY 0"           | "T1 isn't down. If it can't work, or has moved, send DOWN first."
  for_nobody    | "supervisor" | "DOWN"              | "Put the crew's call sign first."
  unknown_crew  | "supervisor" | "T9 DOWN"           | "No crew is called T9."
  no_rain       | "supervisor" | "DRY"               | "Work hasn't stopped for rain."
  no_finish     | "supervisor" | "RESUME"            | "There's no FINISH to cancel."
  crew_resumes  | "T1"         | "RESUME"            | "Only the supervisor can say that."
  crew_counts   | "T1"         | "GRAVEL 9 Hill pit" | "Only the supervisor can say that."
  no_pit        | "supervisor" | "GRAVEL 9"          | "Put the pit's name after the count."
  unknown_pit   | "supervisor" | "GRAVEL 9 Hill"     | "No pit is called Hill."
}

test "a text that's out of place changes nothing, and its sender is told why" {
  mistake = each(Mistake.all)
  var desk = under_way()
  desk.text_from(mistake.who, mistake.text)
  expect desk.flush() == ["{mistake.who}> {mistake.answer}"]
  expect desk.works == under_way().works and not desk.is_winding_down
}

test "a stranger is ignored, and a crew's own words go to the supervisor" {
  var desk = under_way()
  desk.hear("+254799999999", "RAIN", morning)
  expect desk == under_way()
  words = each("culvert is cracked", "gravel is too wet", "Gravel 3 loads short")
  desk.text_from("G1", words)
  expect desk.flush()[0] == "supervisor> G1 says: {words}"
}

// ## DOWN and READY

test "a broken tipper has to say where it is, and what became of its load" {
  var desk = under_way()
  desk.text_from("T1", "down")
  expect desk.flush()[0] == "supervisor> T1 is down. Order 2 is canceled."
  desk.text_from("T1", "ready 0.5")
  expect desk.works.units[samples.t1].is_down and desk.flush().size == 1
  desk.text_from("T1", "ready 0.5 empty")
  expect desk.flush()[0] == "supervisor> T1 is ready at km 0.5. Its load is unaccounted for."
}

test "a truck that's mended inside a closed stretch waits there until it's open" {
  var desk = under_way()
  desk.text_from("T3", "DOWN")
  _ = desk.flush()

  // G1 is shaping S4, from km 1.5 to 2.
  desk.text_from("T3", "READY 1.7 EMPTY")
  desk.direct(morning)
  expect desk.flush().filter(text => text.starts_with("T3> "))
    == ["T3> T3: wait off the road at km 1.7 for your next order."]

  desk.text_from("G1", "DONE 1")
  desk.direct(morning)
  expect desk.flush().any(text => text.contains("Go from km 1.7 to km 0 and load"))
}

test "a grader that's mended inside a stretch has to go to one end of it" {
  var desk = under_way()
  desk.text_from("G1", "DOWN")
  _ = desk.flush()
  desk.text_from("G1", "READY 1.7")
  expect desk.flush() == ["G1> That's inside S4 (km 1.5-2). Send READY from one end of it."]
  expect desk.works.units[samples.g1].is_down
}

test "a mistyped place beyond the road isn't believed" {
  var desk = under_way()
  desk.text_from("T3", "DOWN")
  _ = desk.flush()
  desk.text_from("T3", "READY 35 EMPTY")
  desk.direct(morning)
  expect desk.flush().filter(text => text.starts_with("T3> "))
    == ["T3> Km 35 is off this road, which runs from km 0 to km 4. Send READY again."]
}

// Returns every km that's written in a road's file.
fn kms_in_file(road: Road) -> List<Thousandths> {
  json.encode(road).split_text("km\":").list()[1..].filter_map(rest => {
    number = rest[..rest.find_in(ascii_set(",\}")) else rest.size]
    if number.contains(".") { Thousandths.read(number) } else { none }  // A pace has no point.
  })
}

// Moves the road 2 km along, and puts one thing in its file at `km`.
fn with_outlier(sketch: Sketch, kind: Int, km: Km) -> Road {
  var road = sketch.road()
  for edit stretch in road.stretches {
    stretch = Stretch { ..stretch, from_km: stretch.from_km + 2, to_km: stretch.to_km + 2 }
  }

  for edit place in road.junctions { place.km += 2 }
  for edit place in road.villages { place.km += 2 }
  for edit place in road.water_points { place.km += 2 }
  for edit pit in road.pits { pit.km += 2 }
  for edit crew in road.crews { crew.km += 2 }
  match kind {
    0 => road.junctions[0].km = km
    1 => road.villages.push(Place { name: "Far", km })
    2 => road.water_points[0].km = km
    3 => road.pits[0].km = km
    4 => road.crews[0].km = km
    else => {}
  }

  road
}

test "READY is believed from the lowest km in the road file to the highest, and nowhere else" (
  sketch: Sketch,
  is_relayed: Bool,
) {
  road = with_outlier(sketch, each(0..6), each(1, 9))
  kms = kms_in_file(road).sorted()
  (low, high) = (kms[0], kms[kms.size - 1])
  var desk = Desk.new(road, morning)
  desk.text_from("C1", "DOWN")
  _ = desk.flush()

  was = copy desk.works
  km: Thousandths = each(-1, low - 0.001, low, high, high + 0.001, 35_000)
  desk.text_from(if is_relayed { "supervisor" } else { "C1" }, "C1 READY {km} EMPTY")
  if low <= km <= high {
    expect not desk.works.units[1].is_down and desk.works.units[1].km == km
  } else {
    [answer] = desk.flush() else panic("there's one answer")
    expect desk.works == was and answer.contains("from km {km_text(low)} to km {km_text(high)}.")
  }
}

// ## GRAVEL

test "GRAVEL restarts a job after a mistaken EMPTY, or a load that never left the pit" {
  var desk = left_short(each(true, false))
  desk.text_from("supervisor", "GRAVEL 12 Hill pit")
  expect desk.flush() == ["supervisor> 12 more loads may be ordered from Hill pit."]
  desk.work_until_idle()
  expect desk.works.stages[0] is :finished
}

test "GRAVEL finds its pit whatever the capitals and spaces, and by any marks in its name" {
  var road = kimana()
  names: List<Text> = ["Hill pit", "Pit 1", "Pit  #1", "Pit 1.", "Ndĩa (old)"]
  road.pits = names.map(name => Pit { name, km: 0, loads: 1 })
  (text, pit, loads) = each(
    (" gravel  0  HILL   pit\n", 0, 0),
    ("Gravel 100000 Hill pit.", 0, 100_000),
    ("GRAVEL 100,000 pit 1", 1, 100_000),
    ("GRAVEL 7 pit #1", 2, 7),
    ("GRAVEL 7 pit 1.", 3, 7),
    ("GRAVEL 7 NDĨA (OLD)", 4, 7),
  )

  var desk = Desk.new(road, morning)
  desk.text_from("supervisor", text)
  expect desk.flush()
    == ["supervisor> {loads.with_commas()} more loads may be ordered from {names[pit]}."]
  for i in 0..names.size {
    expect desk.works.loads_left(i) == if i == pit { loads } else { 1 }
  }
}

test "GRAVEL with a bad count changes nothing" {
  var desk = under_way()
  count = each("", "-1", "100001", "1.5", "2,5", "ten", "1e3", "99999999999999999999")
  desk.text_from("supervisor", each("GRAVEL {count} Hill pit", "GRAVEL {count}"))
  expect desk.flush() == [
    "supervisor> The count must be a whole number from 0 to 100,000. Send GRAVEL (loads) (pit).",
  ]
  expect desk.works == under_way().works
}

type PitTurn =
  | crews_answer
  | found_empty
  | load_lost
  | supervisor_counts(Few)
  | crew_counts(Few)
  | restart

// What the supervisor would know of a pit from the texts alone.
type Tally { drawn: Int = 0, limit: Int, is_empty: Bool = false }

fn Desk.take_pit_turn(edit self, edit tally: Tally, turn: PitTurn) {
  match turn {
    :crews_answer => for crew in 0..@works.units.size { _ = @answer(crew, morning) }
    :found_empty => for crew in [samples.t1, samples.t2] {
      if @works.units[crew].order is some(order) and order.job is :load(_) {
        @text_from(@name(crew), "EMPTY {order.number}")
        tally = Tally { ..tally, drawn: tally.drawn - 1, is_empty: true }
        return
      }
    }
    :load_lost => for text in ["DOWN", "READY 0 EMPTY"] { @text_from("T1", text) }
    :supervisor_counts(loads) => {
      ledger = copy @works.ledger
      @text_from("supervisor", "GRAVEL {loads} Hill pit")
      expect @works.ledger == ledger
      tally = Tally { drawn: tally.drawn, limit: tally.drawn + loads }
    }
    :crew_counts(loads) => @text_from("T1", "GRAVEL {loads} Hill pit")
    :restart => @restart_on(with_just_enough_gravel(4).works.road, morning)
  }
}

test "a pit gives what the supervisor last said it has, and can always be put right" (
  turns: List<PitTurn>,
) {
  var desk = with_just_enough_gravel(4), tally = Tally { limit: 4 }
  for turn in turns {
    desk.take_pit_turn(edit tally, turn)
    desk.direct(morning)
    for _ in desk.flush().filter(text => text.contains(" load at Hill pit")) {
      expect tally.drawn < tally.limit and not tally.is_empty
      tally.drawn += 1
    }

    note = if tally.is_empty { ", then found empty" } else { "" }
    expect report.full_report(desk.works)
      .lines()
      .has("  Hill pit: {tally.drawn} of {tally.limit.with_noun("load", "loads")}{note}")
  }

  desk.work_until_idle()
  desk.text_from("supervisor", "GRAVEL {4 - desk.works.ledger.spread[0]} Hill pit")
  desk.work_until_idle()
  expect desk.works.stages[0] is :finished
}

// ## FINISH and RESUME

data Whim { is_resume: Bool, is_from_crew: Bool, is_after_work: Bool }

test "the supervisor's last FINISH or RESUME decides whether the road is done" (whims: List<Whim>) {
  var road = kimana()
  for edit stretch in road.stretches { stretch.loads = 1 }
  var desk = Desk.new(road, morning), is_winding_down = true
  desk.text_from("supervisor", "FINISH")
  for whim in whims {
    if whim.is_after_work and is_winding_down { desk.work_until_idle() }
    if desk.ending(morning) is some(ending) { desk.close(ending) }
    _ = desk.flush()

    (who, works) = (if whim.is_from_crew { "T1" } else { "supervisor" }, copy desk.works)
    desk.text_from(who, if whim.is_resume { "RESUME" } else { "FINISH" })
    [answer] = desk.flush() else panic("there's one answer")
    expect answer.starts_with("{who}> ") and desk.works == works
    if not whim.is_from_crew { is_winding_down = not whim.is_resume }
    desk.save_and_load()
    desk.direct(morning)
  }

  begun = desk.works.stages.count(stage => stage is not :untouched)
  desk.work_until_idle()
  finished = desk.works.stages.count(stage => stage is :finished)
  expect finished == if is_winding_down { begun } else { 8 }
}
