import random
import ./jobs { Stage }
import ./road { Crew, Hours, Loads, Pace, Pit, Place, Road, Stretch }
import ./samples { Day, Few, Sketch, g1, g2, halved, kimana, morning, r1, r2, t1, t2, t3, w1 }
import ./works { carry_out }

// Works until the planner has nothing to order, with every crew on time unless it's silent. Returns
// when it ended. As in a real run, a day's first order comes a little after the day starts.
fn work_out(
  edit works: Works,
  outlook: Outlook = Outlook {},
  start: Moment = morning,
  max_orders: Int? = none,
) -> Moment {
  var now = start
  loop {
    for i in 0..works.stages.size { _ = works.reopen_if_dry(i, now) }
    while next_assignment(works, outlook, now) is some(next) {
      _ = works.give(next.crew, next.job, now)
    }

    if max_orders is some(limit) and works.orders_given >= limit { return now }

    starts = coming_starts(works.road.hours, now)
    dues = List.filled_by(works.units.size, crew => {
      if outlook.silent.has(crew) { none } else { works.units[crew].order?.due }
    })

    if dues.filter_map(due => due).min() is some(due) {
      now = due
      works.complete(dues.find(due) else panic("it's due"), now)
    } else if starts.any(at => next_assignment(works, outlook, at) is not none)
        or works.stages.any(stage => stage is :wet(_)) {
      now = starts[0]
    } else {
      return now
    }
  }
}

// Returns when work next starts, in the morning or after lunch, up to tomorrow afternoon.
fn coming_starts(hours: Hours, now: Moment) -> List<Moment> {
  var starts = List<Moment>()
  for day in [hours.midnight(now), hours.midnight(now) + 24h] {
    starts.push(day + 1h * hours.start + 20s)
    if hours.lunch is some(lunch) { starts.push(day + 1h * lunch.end + 20s) }
  }

  starts.filter(at => at > now)
}

test "work begins farthest from the pits, and the tippers load meanwhile" {
  var works = Works.new(kimana())
  expect next_assignment(works, Outlook {}, morning) == Assignment { crew: g1, job: :shape(3) }
  _ = works.give(g1, :shape(3), morning)
  expect next_assignment(works, Outlook {}, morning) == Assignment { crew: t1, job: :load(0) }
}

test "the example is finished within four days, with no gravel over" {
  var works = Works.new(kimana())
  expect work_out(edit works) < morning + 4 * 24h
  expect works.stages.all(stage => stage is :finished) and works.ledger.totals().drawn == 48
}

test "winding down finishes what's begun, and begins nothing" {
  var works = Works.new(kimana())
  _ = works.give(g2, :shape(6), morning)
  _ = work_out(edit works, Outlook { is_winding_down: true })
  expect works.stages[6] is :finished and works.stages.count(stage => stage is :untouched) == 7
}

test "a load that no stretch needs is stockpiled" {
  var works = Works.new(kimana())
  _ = works.give(t1, :load(0), morning)
  _ = work_out(edit works, Outlook { is_winding_down: true })
  expect works.ledger.stockpiled.size == 1
}

fn expect_all_done(road: Road) {
  var works = Works.new(road)
  _ = work_out(edit works)

  totals = works.ledger.totals()
  gravel_left = road.pits.sum(pit => pit.loads) - totals.drawn
  expect totals.drawn == totals.spread
  for i, stage in works.stages {
    has_excuse = obstacle(road, i) is not none or road.stretches[i].loads > gravel_left
    expect stage is :finished or (stage is :untouched and has_excuse)
  }
}

test "on any road, a stretch is left only for an obstacle or for lack of gravel" (sketch: Sketch) {
  expect_all_done(sketch.road())
}

test "with half-width stretches, none is left without a reason, or left half done" (
  sketch: Sketch,
  halves: [Bool; 6],
) {
  expect_all_done(halved(sketch.road(), halves))
}

test "with lunch at any time, no stretch is left without a reason" (
  sketch: Sketch,
  day: Day,
  dries_slowly: Bool,
) {
  var road = Road { ..sketch.road(), hours: day.hours() }
  if dries_slowly { road.pace.drying_minutes = 240 }
  expect_all_done(road)
}

// Short days and slow trucks make distances matter, as long stretches would.
data Tempo { day: Few, trucks: Few, texts: Few, drying: Few }

fn Tempo.set_on(self, road: Road) -> Road {
  pace = Pace {
    truck_kph: [1, 3, 10, 25][@trucks],
    reply_minutes: 5 + 5 * @texts,
    drying_minutes: 60 + 40 * @drying,
  }

  Road { ..road, hours: Hours { start: 7, end: 9 + @day }, pace }
}

test "no stretch is left without a reason, even if the hours and pace change partway" (
  sketch: Sketch,
  are_short: [Bool; 6],
  first: Tempo,
  max_orders: u8,
  second: Tempo,
  halves: [Bool; 6],
) {
  var road = first.set_on(each(sketch.road(), halved(sketch.road(), halves)))
  for i in 0..road.stretches.size {
    if are_short[i] {
      road.stretches[i].to_km = Km.units(road.stretches[i].from_km.units + 100)
    }
  }

  var works = Works.new(road)
  stopped_at = work_out(edit works, max_orders: Int(max_orders))
  works.revise(second.set_on(road), stopped_at)
  _ = work_out(edit works, start: stopped_at)

  var gravel_left = road.pits.sum(pit => pit.loads) - works.ledger.totals().drawn
  for i, stretch in road.stretches {
    // A right side's share is kept back once its stretch is begun.
    if stretch.half_width and works.stages[i] is not :untouched {
      gravel_left -= min(stretch.loads / 2, stretch.loads - works.ledger.spread[i])
    }
  }

  for i, stage in works.stages {
    lacks_gravel = stage is :untouched and road.stretches[i].loads > gravel_left
    expect stage is :finished or obstacle(works.road, i) is not none or lacks_gravel
  }
}

// Returns the example with other stretches, no villages, and every crew at km 0.
fn plain_road(stretches: [(Km, Km)]) -> Road {
  var road = Road { ..kimana(), villages: [] }
  road.stretches = stretches.map(((from_km, to_km)) => Stretch { from_km, to_km, loads: 1 })
  for edit crew in road.crews { crew.km = 0 }
  road
}

// Returns a road of half-width stretches that take 3 loads each, with one pit.
fn halved_road(stretches: [(Km, Km)], in_pit: Loads) -> Road {
  var road = Road { ..plain_road(stretches), pits: [Pit { name: "Pit", km: 0, loads: in_pit }] }
  for edit stretch in road.stretches { stretch = Stretch { ..stretch, loads: 3, half_width: true } }
  road
}

fn gravel_left_side(edit works: Works, stretch: Size) {
  for _ in 0..2 { carry_out(edit works, [(t1, :load(0)), (t1, :tip(stretch))]) }
  carry_out(edit works, [(g1, :spread(stretch))])
}

test "a stretch isn't begun with gravel that either of its sides, or another's, would lack" {
  in_pit = each(0..10)
  var works = Works.new(halved_road([(0, 0.5), (1, 1.5), (2, 2.5)], in_pit))
  _ = work_out(edit works)
  expect works.stages.count(stage => stage is :finished) == in_pit / 3
  expect works.stages.all(stage => stage is :finished | :untouched)
}

test "winding down still does a begun stretch's right side, and keeps a spare load for it" {
  var works = Works.new(halved_road([(0, 0.5), (1, 1.5)], 3))
  for tipper in [t1, t2, t3] { carry_out(edit works, [(tipper, :load(0))]) }
  _ = works.give(g1, :shape(1), morning)
  _ = work_out(edit works, Outlook { is_winding_down: true })
  expect works.stages == [:untouched, :finished] and works.ledger.stockpiled.is_empty()
}

test "a right side that a new pace has made too long isn't begun, and its gravel is kept back" {
  (in_pit, other) = each((5, Stage.untouched), (6, Stage.finished))
  road = halved_road([(0, 0.1), (1, 2)], in_pit)
  var works = Works.new(road)
  carry_out(edit works, [(g1, :shape(1))])
  gravel_left_side(edit works, 1)
  carry_out(edit works, [(w1, :fill(0)), (w1, :water(1, r1)), (r1, :roll(1))])

  works.revise(Road { ..road, pace: Pace { drying_minutes: 60 } }, morning)
  _ = work_out(edit works)
  expect works.stages == [other, :half_finished]
}

test "a right side's gravel is kept back if a new pace leaves the left side unfinished" {
  (in_pit, other) = each((5, Stage.untouched), (6, Stage.finished))
  road = halved_road([(0, 0.1), (1, 2)], in_pit)
  var works = Works.new(road)
  carry_out(edit works, [(g1, :shape(1))])
  works.revise(Road { ..road, pace: Pace { drying_minutes: 60 } }, morning)
  _ = work_out(edit works)
  expect works.stages == [other, :shaped]
}

test "crews carry on elsewhere while the sides next to a silent crew wait" {
  var road = halved_road([(0, 0.5), (8, 8.5), (8.5, 9), (9, 9.5)], 12)
  road.crews[g2].machine = :bowser
  var works = Works.new(road)
  for i in 1..4 {
    carry_out(edit works, [(g1, :shape(i))])
    if i == 2 or each(false, true) { gravel_left_side(edit works, i) }
  }

  // The bowser never answers, and so its roller stays beside S3. The other is too far from S1.
  carry_out(edit works, [(w1, :fill(0)), (r1, :approach(2)), (r2, :approach(2))])
  _ = works.give(w1, :water(2, r1), morning)
  _ = work_out(edit works, Outlook { silent: Set.of([w1]) })
  expect works.stages == [:finished, :shaped, :watering, :shaped]
}

test "a stretch that takes nearly all day is watered, though the water is far away" {
  var road = plain_road([(0, 3)])
  road.pace.drying_minutes = 480
  road.water_points = [Place { name: "the dam", km: 13 }]
  var works = Works.new(road)
  _ = work_out(edit works)
  expect obstacle(road, 0) is none and works.stages[0] is :finished
}

test "stretches that a new pace has made too long don't hold up the others" {
  var road = plain_road([(0, 0.1), (0.5, 1), (1, 1.5), (1.5, 2)])
  road.crews.remove(g2)
  var works = Works.new(road)
  for i in 1..4 { carry_out(edit works, [(g1, :shape(i))]) }
  works.revise(Road { ..road, pace: Pace { drying_minutes: 60 } }, morning)
  _ = work_out(edit works)
  expect works.stages[0] is :finished
}

test "a roller isn't taken from a wet stretch that no other could reach in time" {
  var road = kimana()
  road.villages = []
  road.crews[r1].km = 1.5
  road.crews.push(Crew { name: "W2", machine: :bowser, phone: "+254700000109", km: 2 })
  for edit stretch in road.stretches { stretch.has_diversion = true }
  var works = Works.new(road)
  for (bowser, stretch, roller) in [(w1, 0, r1), (8, 3, r2)] {
    carry_out(edit works, [(g1, :shape(stretch))])
    while works.loads_to_send_to_side(stretch) > 0 {
      carry_out(edit works, [(t1, :load(0)), (t1, :tip(stretch))])
    }

    carry_out(edit works, [(g1, :spread(stretch)), (bowser, :fill(0))])
    _ = works.give(bowser, :water(stretch, roller), morning)
  }

  // Both answers are read together. R1 is the nearer to both, and by now R2 is too far from S1.
  for bowser in [w1, 8] { works.complete(bowser, morning) }
  now = morning + 30m
  while next_assignment(works, Outlook {}, now) is some(next) {
    _ = works.give(next.crew, next.job, now)
  }

  expect works.units[r1].job() == :roll(0) and works.units[r2].job() == :roll(3)
}

// Waters some stretches at once. Each pair is where one begins, and where its own roller is. The
// answers are read together, `delay` after they're sent. Returns how many stretches get a roller.
fn rollers_sent(pairs: [(Km, Km)], delay: Duration) -> Int {
  var road = plain_road(pairs.map(((km, _)) => (km, Km.units(km.units + 500))))
  road.pits = [Pit { name: "Pit", km: 30, loads: 9 }]
  road.crews = road.crews.filter(crew => crew.machine is :grader | :tipper)
  first = road.crews.size
  for i, (_, km) in pairs {
    road.stretches[i].has_diversion = true
    road.crews.push(Crew { name: "W{i}", machine: :bowser, phone: "+25471{i}", km: 0 })
    road.crews.push(Crew { name: "R{i}", machine: :roller, phone: "+25472{i}", km })
  }

  var works = Works.new(road)
  for i in 0..pairs.size {
    bowser = first + 2 * i
    carry_out(edit works, [(g1, :shape(i)), (t1, :load(0)), (t1, :tip(i)), (g1, :spread(i))])
    carry_out(edit works, [(bowser, :fill(0))])
    _ = works.give(bowser, :water(i, bowser + 1), morning)
  }

  for i in 0..pairs.size { works.complete(first + 2 * i, morning) }
  while next_assignment(works, Outlook {}, morning + delay) is some(next) {
    _ = works.give(next.crew, next.job, morning + delay)
  }

  works.units.count(unit => unit.job() is some(:roll(_)))
}

test "three stretches that are wet at once all get a roller" {
  expect rollers_sent([(2.5, 0), (5, 4), (6, 8)], 30m) == 3
}

// A roller that's kept for a watering is up to 3 km off, and has half an hour in hand for texts.
test "every stretch gets a roller while the one that was kept for it could still make it" (
  seed: u32,
) {
  var rng = random.new(seed), pairs = List<(Km, Km)>(), meters = 3000
  for _ in 0..rng.between(1, 6) {
    meters += 500 * rng.between(1, 5)
    pairs.push((Km.units(meters), Km.units(meters + 500 * rng.between(-6, 7))))
  }

  expect rollers_sent(pairs, each(0m, 15m, 30m)) == pairs.size
}
