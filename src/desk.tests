// What the tests of the desk's parts share. The tests themselves are beside those parts, in desk/.
import json
import ./road { Hour, Loads, Pace }
import ./samples { kimana, lunch_hours, morning }

type HalfDay = Int where 0 <= it <= 11
type Workday = Int where 0 <= it <= 300

// Has someone text the desk, by their call sign or as "supervisor".
fn Desk.text_from(edit self, who: Str, text: Str, at: Moment = morning) {
  road = @works.road
  party = everyone(road).first_where(party => party.name(road) == who) else panic("a known name")
  @hear(party.phone(road), text, at)
}

// Has a crew say DONE, if it has an order, and returns the job.
fn Desk.answer(edit self, crew: Size, at: Moment) -> Job? {
  order = try @works.units[crew].order
  @text_from(@name(crew), "DONE {order.number}", at)
  order.job
}

// Sends all the waiting texts, and returns each after the name of whom it's for.
fn Desk.flush(edit self) -> List<Text> {
  lines = @outbox.waiting.map(text => "{text.to.name(@works.road)}> {text.text}")
  for id in @outbox.waiting.map(text => text.id) { @mark_sent(id) }
  lines
}

// Has every order answered at once, but for those of the absent crews, until a point is reached or
// there are no more. Returns the texts that were sent. Those written at that point are still
// waiting.
fn Desk.work_until(
  edit self,
  is_reached: fn(Works) -> Bool,
  now: Moment = morning,
  absent: [Size] = [],
) -> List<Text> {
  crews = List.filled_by(@works.units.size, crew => crew).filter(crew => not absent.has(crew))
  var texts = List<Text>()
  loop {
    @direct(now)
    if is_reached(@works) { return texts }

    texts += @flush()
    busy = crews.first_where(crew => @works.units[crew].order is not none) else return texts
    _ = @answer(busy, now)
  }
}

fn Desk.work_until_idle(edit self, now: Moment = morning, absent: [Size] = []) {
  _ = @work_until(_ => false, now, absent)
}

// `line` is the local time, and then the text as `flush` gives it.
data Sent { at: Moment, line: Text }

// Lets the time pass with no replies, and returns the texts that mention `word`.
fn Desk.wait_in_silence(
  edit self,
  from: Moment,
  until: Moment,
  word: Str,
  step: Duration = 1m,
) -> List<Sent> {
  var now = from, found = List<Sent>()
  while now < until {
    @direct(now)
    for text in @flush().filter(text => text.contains(word)) {
      found.push(Sent { at: now, line: "{@works.road.hours.clock_text(now)} {text}" })
    }

    now += step
  }

  found
}

// Returns the times of the texts to a crew, if nobody answers.
fn Desk.times_chased(edit self, name: Str, from: Moment, until: Moment) -> Text {
  @wait_in_silence(from, until, "{name}> ").map(text => text.line.first_bytes(5)).join(" ")
}

fn Desk.save_and_load(edit self) { self = json.decode<Desk>(json.encode(self)) }

// Stops the program, and runs it again with this road file.
fn Desk.restart_on(edit self, road: Road, now: Moment) {
  @save_and_load()
  @revise(road, now)
  @begin_run(now)
}

fn Desk.restart_with(edit self, hours: Hours, now: Moment) {
  @restart_on(Road { ..@works.road, hours }, now)
}

fn Desk.revise_to(edit self, pace: Pace, end: Hour = 17) {
  @revise(Road { ..@works.road, pace, hours: Hours { end } }, morning)
}

// Returns the usual hours, with an hour of lunch that begins then.
fn hours_with(lunch: Int?) -> Hours {
  if lunch is some(start) { lunch_hours(start, start + 1) } else { Hours {} }
}

// Returns the example after its first orders: 1 for G1, 2 to 4 for T1 to T3, and 5 for G2.
fn under_way(at: Moment = morning, hours: Hours = Hours {}) -> Desk {
  var desk = Desk.new(Road { ..kimana(), hours }, at)
  desk.direct(at)
  _ = desk.flush()
  desk
}

// Returns a job of one stretch, with the gravel for it and no more.
fn with_just_enough_gravel(loads: Loads) -> Desk {
  var road = kimana()
  road.stretches.truncate(1)
  road.pits.truncate(1)
  road.stretches[0].loads = loads
  road.pits[0].loads = loads
  Desk.new(road, morning)
}

// Returns a job that has ended with one of its two loads spread, though its pit has the other.
fn left_short(is_empty_mistaken: Bool) -> Desk {
  var desk = with_just_enough_gravel(2)
  desk.direct(morning)
  texts: List<Text> = if is_empty_mistaken { ["EMPTY 2"] } else { ["DOWN", "READY 0 EMPTY"] }
  for text in texts { desk.text_from("T1", text) }
  desk.work_until_idle()
  expect desk.ending(morning) == :nothing_more_to_do and desk.works.ledger.spread[0] == 1
  _ = desk.flush()
  desk
}
