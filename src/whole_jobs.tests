// Runs whole jobs through the desk, against the model of the real road in field.tests.
import random
import ./desk { Desk }
import ./field { Field, Luck }
import ./report
import ./road { Road }
import ./samples { Peg, Sketch, halved, is_eating, kimana, lunch_hours, morning }

// Runs a whole job, and returns its report once the model has agreed with it.
fn work_through(road: Road, lucks: [Luck]) -> Text {
  var desk = Desk.new(road, morning), site = Field.new(road, morning, lucks)
  var now = morning, heard = 0
  loop {
    site.advance(now)
    for sms in site.inbox[heard..] { desk.hear(sms.from, sms.text, sms.at) }
    heard = site.inbox.size

    desk.direct(now)
    match desk.ending(now) {
      some(:nothing_more_to_do) => break
      some(:nobody_answers) => desk.begin_run(now)  // The supervisor runs it again.
      none => {}
    }

    for text in copy desk.outbox.waiting {
      if is_eating(road.hours, now) {
        expect not ["Reply DONE", "Reminder", "still stopped"].any(
          words => text.text.contains(words)
        )
      }

      // With no mishap, every crew keeps to the road file's pace.
      if lucks.is_empty() {
        expect not ["Reminder", "called off", "watered again"].any(
          words => text.text.contains(words)
        )
      }

      site.receive(text.to.phone(road), text.text, now)
      desk.mark_sent(text.id)
    }

    now += if road.hours.is_working(now) or is_eating(road.hours, now) { 5m } else { 1h }
    expect now < morning + 24h * (10 + lucks.size)  // No mishap costs more than a day.
  }

  account = report.full_report(desk.works)
  site.check_report(account)
  account
}

test "on any road, with any luck, the rules hold on the ground" (
  sketch: Sketch,
  lucks: List<Luck>,
) {
  set_time_limit(120s)
  _ = work_through(sketch.road(), lucks)
}

test "the example is finished, whichever order meets with a mishap" {
  set_time_limit(120s)
  var road = kimana()
  for edit stretch in road.stretches { stretch.loads = 1 }
  lucks = List.filled(each(0..60), Luck.fine) + [each(Luck.all)]
  expect work_through(road, lucks).starts_with("Kimana-Isinet road: 8 of 8 stretches finished")
}

fn bad_luck(seed: u32) -> List<Luck> {
  var rng = random.new(seed)
  mishaps = Luck.all.filter(luck => luck is not :pit_empty)
  List.filled_by(150, _ => if rng.below(3) == 0 {
    mishaps[rng.below(mishaps.size)]
  } else {
    Luck.fine
  })
}

test "a long run of bad luck only delays the work" (seed: u32) {
  set_time_limit(120s)
  var road = kimana()
  for edit stretch in road.stretches { stretch.loads = 1 }
  expect work_through(road, bad_luck(seed))
    .starts_with("Kimana-Isinet road: 8 of 8 stretches finished")
}

test "the rules hold on the ground with half-width stretches" (
  sketch: Sketch,
  halves: [Bool; 6],
  lucks: List<Luck>,
) {
  set_time_limit(120s)
  _ = work_through(halved(sketch.road(), halves), lucks)
}

// Returns the first half of the example as a dead end, with every stretch half-width.
fn halved_dead_end() -> Road {
  var road = halved(kimana(), List.filled(8, true))
  road.stretches.truncate(4)
  road.junctions.truncate(1)
  for i, edit stretch in road.stretches { stretch.loads = 2 + i % 2 }
  road
}

test "a dead end is finished side by side, whichever order meets with a mishap" {
  set_time_limit(120s)
  lucks = List.filled(each(0..60), Luck.fine) + [each(Luck.all)]
  expect work_through(halved_dead_end(), lucks).contains(": 4 of 4 stretches finished")
}

test "a long run of bad luck only delays a dead end of half-width stretches" (seed: u32) {
  set_time_limit(120s)
  expect work_through(halved_dead_end(), bad_luck(seed)).contains(": 4 of 4 stretches finished")
}

test "the rules hold on the ground with lunch, and a crew that keeps pace is never chased" (
  sketch: Sketch,
  halves: [Bool; 6],
  hours_before_lunch: Peg,
  is_long_lunch: Bool,
  dries_slowly: Bool,
  lucks: List<Luck>,
) {
  set_time_limit(120s)
  start = 8 + hours_before_lunch
  var road = halved(sketch.road(), halves)
  road.hours = lunch_hours(start, start + if is_long_lunch { 2 } else { 1 })
  if dries_slowly { road.pace.drying_minutes = 240 }
  _ = work_through(road, if each(false, true) { lucks[..] } else { [] })
}

test "a long run of bad luck only delays a road with lunch" (seed: u32) {
  set_time_limit(120s)
  var road = Road { ..kimana(), hours: lunch_hours() }
  for edit stretch in road.stretches { stretch.loads = 1 }
  expect work_through(road, bad_luck(seed)).contains(": 8 of 8 stretches finished")
}
