// A model of the real road and its crews, written from the spec's words. It knows only the road
// file and the texts that it's sent, and it fails the test as soon as a rule is broken on the
// ground.
import ./road { Km, Road, Thousandths }
import ./samples { is_eating }

// What happens to the next order that a crew is sent.
pub type Luck =
  | fine
  | text_lost
  | reply_lost
  | slow
  | breakdown
  | spill     // a breakdown in which the cargo is lost
  | stranded  // a breakdown in the middle of its stretch, or else of its journey
  | roller_breaks
  | rain
  | pit_empty

pub data Sms { from: Text, text: Text, at: Moment }

table Verb  | words: Str {
  shape     | " shape S"
  load      | " load at "
  tip       | " tip on S"
  stockpile | " stockpile "
  spread    | " spread the gravel on S"
  fill      | " fill up "
  water     | " water S"
  stand_by  | " stand by"
  roll      | " roll S"
}

// A stretch that's worked whole uses only the ground of its left side.
const left = 0
const right = 1

data Task {
  number: Int,
  verb: Verb,
  to: Km,
  stretch: Size?,
  side: Size,
  luck: Luck,
  ends_at: Moment,
}

type Hand {
  km: Km,
  is_full: Bool = false,
  task: Task? = none,
  last_order: Int = 0,
  last_answer: Text? = none,
  down_since: Moment? = none,
  is_at_home: Bool = false,
}

type Ground {
  is_torn_up: Bool = false,
  is_shaped: Bool = false,
  is_shaping_reported: Bool = false,  // by its first answer, so that ruts would be known of
  has_had_rain: Bool = false,         // since then
  heaps: Int = 0,
  spread: Int = 0,
  wet_until: Moment? = none,
  is_finished: Bool = false,
}

pub type Field {
  road: Road,
  now: Moment,
  hands: List<Hand>,
  grounds: List<Ground>,  // two for each stretch
  lucks: List<Luck>,      // the next is last
  rain_ends: Moment? = none,
  drawn: Int = 0,
  stockpiled: Int = 0,
  spilled: Int = 0,
  pub readonly inbox: List<Sms> = [],
}

const repair_time = 90m
const rain_time = 3h

// Every order goes well once `lucks` has run out.
pub fn Field.new(road: Road, now: Moment, lucks: [Luck] = []) -> Field {
  Field {
    road,
    now,
    hands: road.crews.map(crew => Hand { km: crew.km }),
    grounds: List.filled(2 * road.stretches.size, Ground {}),
    lucks: lucks.reversed(),
  }
}

pub fn Field.say(edit self, from: Str, text: Str) { @inbox.push(Sms { from, text, at: @now }) }

fn Field.answer(edit self, crew: Size, text: Str) { @say(@road.crews[crew].phone, text) }

fn Field.ground(self, i: Size, side: Size) -> edit Ground { @grounds[2 * i + side] }

// ## The rules

fn Field.crossed(self, a: Km, b: Km) -> List<Size> {
  var found = List<Size>()
  for i, stretch in @road.stretches {
    is_between = a != b and min(a, b) < stretch.to_km and stretch.from_km < max(a, b)
    if is_between and not stretch.has_diversion and not stretch.half_width { found.push(i) }
  }

  found
}

fn Field.is_blocked(self, i: Size, side: Size = left) -> Bool {
  @ground(i, side).is_torn_up
    or @ground(i, side).heaps > 0
    or @hands.any(hand => hand.task is some(task) and task.stretch == i and task.side == side)
}

fn Ground.is_rutted(self) -> Bool { @has_had_rain and @heaps == 0 and @spread == 0 }

fn Field.check_lanes(self) {
  var one_lane_until: Km? = none
  for i, stretch in @road.stretches {
    if not stretch.half_width { continue }

    expect not (@is_blocked(i, left) and @is_blocked(i, right))
    if @is_blocked(i, left) or @is_blocked(i, right) {
      expect one_lane_until != stretch.from_km
      one_lane_until = stretch.to_km
    }
  }
}

// A truck with a task may be anywhere on its way.
fn Field.check_traffic(edit self) {
  for crew in 0..@hands.size {
    task = @hands[crew].task else continue
    if @road.crews[crew].machine is :grader | :roller { continue }
    for i in @crossed(@hands[crew].km, task.to) {
      expect not @is_blocked(i)
      @ground(i, left).wet_until = none  // Wet gravel that's driven over has to be watered again.
    }
  }

  for village in @road.villages {
    expect @road.junctions.any(
      junction => not @crossed(village.km, junction.km).any(i => @is_blocked(i))
    )
  }
}

fn Field.check_roller_can_come(self, i: Size, watered_at: Moment) {
  stretch = @road.stretches[i]
  var best = forever
  for crew, hand in @hands {
    // News of a breakdown may cross with the order.
    is_known_down = hand.down_since is some(since) and @now - since > 15m
    if @road.crews[crew].machine is not :roller or hand.task is not none or is_known_down {
      continue
    }

    drive = min(@drive_time(crew, stretch.from_km), @drive_time(crew, stretch.to_km))
    best = min(best, drive + @work_time(:roll, i))
  }

  expect best < 1m * @road.pace.drying_minutes
  rolled_at = @work_from(watered_at, best)
  expect rolled_at - watered_at < 1m * @road.pace.drying_minutes
  local_seconds = rolled_at.seconds() + @road.hours.utc_offset * 3600
  expect @road.hours.start * 3600 <= local_seconds % 86_400 <= @road.hours.end * 3600
}

fn number_before(text: Str, words: Str) -> Int {
  text.cut_text(words).0.words().last()?.to_int() else panic("a number comes before {words}")
}

// Checks a final report against what really happened. A load that was ordered, and not fetched
// because of a breakdown, can't be told from one that was lost.
pub fn Field.check_report(self, report: Str) {
  for line in report.cut_text(" drawn: ").0.lines() {
    i = stretch_after(line, "  S") else continue
    expect @ground(i, left).is_finished
    expect @ground(i, right).is_finished == @road.stretches[i].half_width
  }

  for line in report.lines().filter(line => line.contains("left side finished")) {
    expect @ground(stretch_after(line, "  S") else panic("it says which"), left).is_finished
  }

  totals = report.lines().first_where(line => line.contains(" drawn: ")) else panic("the totals")
  drawn = number_before(totals, " load")
  unaccounted = number_before(totals, " unaccounted")
  expect number_before(totals, " spread") == @grounds.sum(ground => ground.spread)
  expect number_before(totals, " stockpiled") == @stockpiled + @grounds.sum(ground => ground.heaps)
  expect drawn >= @drawn and unaccounted - (drawn - @drawn) == @spilled + @loads_aboard()
}

// Returns the name and the place of each crew that's down, as a report gives them.
pub fn Field.broken_down(self) -> List<Text> {
  var found = List<Text>()
  for crew, hand in @hands {
    if hand.down_since is none { continue }
    found.push("{@road.crews[crew].name}, last at km {hand.km.text().without_trailing_zeros()}")
  }

  found
}

fn Field.loads_aboard(self) -> Int {
  List
    .filled_by(@hands.size, crew => @hands[crew].is_full and @road.crews[crew].machine is :tipper)
    .count(is_loaded => is_loaded)
}

// ## Reading orders

fn word_after(text: Str, words: Str) -> Str? {
  (try (try text.cut_text(words).1).words().first()).trim_chars(ascii_set(",:)"))
}

fn km_after(text: Str, words: Str) -> Km? {
  Km.of(try Thousandths.read(try word_after(text, words)))
}

fn stretch_after(text: Str, words: Str) -> Size? {
  Size.of((try (try word_after(text, words)).to_int()) - 1)
}

fn Field.drive_time(self, crew: Size, to: Km) -> Duration {
  kph = match @road.crews[crew].machine {
    :grader => @road.pace.grader_kph
    :roller => @road.pace.roller_kph
    else => @road.pace.truck_kph
  }

  1h * (to.units - @hands[crew].km.units).abs() / (kph * 1000)
}

fn Field.work_time(self, verb: Verb, stretch: Size?) -> Duration {
  pace = @road.pace
  minutes = match verb {
    :shape => pace.shape_minutes_per_km
    :spread => pace.spread_minutes_per_km
    :water => pace.water_minutes_per_km
    :roll => pace.roll_minutes_per_km
    :load => return 1m * pace.load_minutes
    :tip | :stockpile => return 1m * pace.tip_minutes
    :fill => return 1m * pace.fill_minutes
    :stand_by => return 0s
  }

  piece = @road.stretches[stretch else panic("the work is on a stretch")]
  whole = 1m * minutes * (piece.to_km.units - piece.from_km.units) / 1000
  if piece.half_width { whole / 2 } else { whole }
}

// Returns when some work ends. A crew puts it down for each hour of lunch.
fn Field.work_from(self, start: Moment, length: Duration) -> Moment {
  var at = start, left_to_do = length
  while left_to_do > 0s {
    step = min(left_to_do, at.round_down(1h) + 1h - at)
    if is_eating(@road.hours, at) {
      at = at.round_down(1h) + 1h
    } else {
      at += step
      left_to_do -= step
    }
  }

  at
}

// A text reaches a phone. A crew does each order once, and repeats its answer if it's asked again.
pub fn Field.receive(edit self, phone: Str, text: Str, at: Moment) {
  @advance(at)
  crew = @road.crews.find_where(crew => crew.phone == phone) else return
  if stretch_after(text, "That's inside S") is some(i) { return @drive_out(crew, i) }
  if text.starts_with("Work has ") { @hands[crew].is_at_home = text.contains("ended") }

  number = word_after(text, "{@road.crews[crew].name} order ")?.to_int() else return
  if number < @hands[crew].last_order { return }

  luck = @lucks.pop() else :fine
  if luck is :text_lost { return }

  is_new = number > @hands[crew].last_order
  @hands[crew].last_order = number
  if is_new { @hands[crew].last_answer = none }

  if @hands[crew].down_since is not none { return }
  if @hands[crew].last_answer is some(answer) { return @answer(crew, answer) }
  if text.contains("is called off") {
    if is_new or @hands[crew].task is not none { @stop(crew) }
  } else if is_new {
    @begin(crew, number, text, luck)
  }
}

// A crew that's told to get out of a stretch does so, though that's not an order.
fn Field.drive_out(edit self, crew: Size, i: Size) {
  to = @road.stretches[i].from_km
  if @road.crews[crew].machine is :tipper | :bowser {
    expect not @crossed(@hands[crew].km, to).any(crossed => @is_blocked(crossed))
  }

  @hands[crew].km = to
  @say_ready(crew)
}

fn Field.stop(edit self, crew: Size) {
  if @hands[crew].task.take() is not none { @hands[crew].is_full = false }
  @say_ready(crew)
}

fn Field.say_ready(edit self, crew: Size) {
  hand = @hands[crew]
  @answer(crew, "ready km {hand.km} {if hand.is_full { "full" } else { "empty" }}")
}

fn Field.begin(edit self, crew: Size, number: Int, text: Str, luck: Luck) {
  from = km_after(text, "Go from km ") else km_after(text, "At km ") else panic("it says where")
  to = km_after(text, " to km ") else from
  verb = Verb.all.first_where(verb => text.contains(verb.words)) else panic("it says what")
  stretch = if verb.words.ends_with("S") { stretch_after(text, verb.words) } else { none }
  side = if text.contains(", right side facing km ") { right } else { left }
  expect from == @hands[crew].km and @hands[crew].task is none
  expect verb is :stockpile or not @hands[crew].is_at_home
  brings_water = verb is :stand_by and @road.crews[crew].machine is :bowser
  expect @hands[crew].is_full == (brings_water or verb is :tip | :stockpile | :water)

  planned_end = @work_from(@now, @drive_time(crew, to) + @work_time(verb, stretch))
  if stretch is some(i) {
    expect @hands.all(hand => hand.task?.stretch != i or (verb is :tip and hand.task?.verb == :tip))
    piece = @road.stretches[i]
    expect km_after(text, " side facing km ") == if piece.half_width { piece.to_km } else { none }
    expect if side == right { @ground(i, left).is_finished } else { @ground(i, right) == Ground {} }
    if verb is :shape {
      @ground(i, side).is_torn_up = true
    } else {
      expect @ground(i, side).is_shaped
    }

    // A reminder is of an order that may be from before the rain.
    if verb is :tip and not text.starts_with("Reminder") { expect not @ground(i, side).is_rutted() }
    if verb is :water { @check_roller_can_come(i, planned_end) }
  }

  ends_at = match luck {
    :breakdown | :spill | :stranded => @work_from(@now, 1m)
    :slow => @work_from(planned_end, 45m)
    else => @work_from(planned_end, 2m)
  }

  @hands[crew].task = Task { number, verb, to, stretch, side, luck, ends_at }
  @check_traffic()
  @check_lanes()
  if luck is :rain { @start_rain(crew) }
  if luck is :roller_breaks { @break_idle_roller() }
}

// ## As time passes

fn Field.start_rain(edit self, witness: Size) {
  if @rain_ends is not none { return }
  @rain_ends = @now + rain_time
  for edit ground in @grounds { ground.wet_until = none }
  @answer(witness, "Rain!")
}

fn Field.break_idle_roller(edit self) {
  for crew in 0..@hands.size {
    is_idle = @hands[crew].task is none and @hands[crew].down_since is none
    if @road.crews[crew].machine is :roller and is_idle { return @break_down(crew) }
  }
}

fn Field.break_down(edit self, crew: Size) {
  @hands[crew].down_since = @now
  @answer(crew, "down")
}

fn Hand.next_event(self) -> Moment? {
  @task?.ends_at else @down_since.map(since => since + repair_time)
}

// Lets everything happen, in order, that's due by `until`.
pub fn Field.advance(edit self, until: Moment) {
  loop {
    @now = max(
      @now,
      (@hands.filter_map(hand => hand.next_event()) + [until, @rain_ends else until]).min()
        else until,
    )
    if @rain_ends == @now {
      @rain_ends = none
      for edit ground in @grounds { ground.has_had_rain = ground.is_shaping_reported }
      @say(@road.supervisor, "Dry")
    }

    for crew in 0..@hands.size {
      if @hands[crew].next_event() != @now { continue }
      if @hands[crew].task.take() is some(task) {
        @end(crew, task)
      } else {
        @hands[crew].down_since = none
        @say_ready(crew)
      }
    }

    if @now >= until { return }
  }
}

fn Field.end(edit self, crew: Size, task: Task) {
  if task.luck is :spill and @hands[crew].is_full {
    @hands[crew].is_full = false
    if task.verb is not :water { @spilled += 1 }
  }

  if task.luck is :stranded {
    (a, b) = if task.stretch is some(i) {
      (@road.stretches[i].from_km, @road.stretches[i].to_km)
    } else {
      (@hands[crew].km, task.to)
    }

    @hands[crew].km = Km.units((a.units + b.units) / 2)
  }

  if task.luck is :breakdown | :spill | :stranded { return @break_down(crew) }

  is_pit_empty = task.verb is :load and task.luck is :pit_empty
  @hands[crew].km = task.to
  if task.verb is not :stand_by {
    @hands[crew].is_full = task.verb is :load | :fill and not is_pit_empty
  }

  if task.verb is :load and not is_pit_empty { @drawn += 1 }
  if task.verb is :stockpile { @stockpiled += 1 }
  if task.stretch is some(i) {
    @work_on(i, task.side, task.verb)
    if task.verb is :shape {
      @ground(i, task.side).is_shaping_reported = task.luck is not :reply_lost
    }
  }

  answer = "{if is_pit_empty { "Empty" } else { "Done" }} {task.number}"
  @hands[crew].last_answer = answer
  if task.luck is not :reply_lost { @answer(crew, answer) }
}

// The left side takes the odd load.
fn Field.share(self, i: Size, side: Size) -> Int {
  stretch = @road.stretches[i]
  on_right = if stretch.half_width { stretch.loads / 2 } else { 0 }
  if side == right { on_right } else { stretch.loads - on_right }
}

fn Field.work_on(edit self, i: Size, side: Size, verb: Verb) {
  share = @share(i, side)
  edit ground = @grounds[2 * i + side]
  match verb {
    :shape => ground = Ground { ..ground, is_torn_up: false, is_shaped: true, has_had_rain: false }
    :tip => ground.heaps += 1
    :spread => ground = Ground { ..ground, heaps: 0, spread: ground.spread + ground.heaps }
    :water => ground.wet_until = if @rain_ends is none {
      @now + 1m * @road.pace.drying_minutes
    } else {
      none
    }
    else => ground.is_finished =
      ground.spread >= share and ground.wet_until is some(dry_at) and @now <= dry_at
  }
}
