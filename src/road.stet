// The road as the supervisor describes it: what lies along it, who works on it and how fast.
import json { Json }
import time
import unicode

// A place on the road, to the meter. The upper bounds in this file only keep the arithmetic in
// range.
pub type Km = Thousandths where 0 <= it <= 10_000
pub type Thousandths = Decimal(3)
pub type Loads = Int where 0 <= it <= 1_000_000
pub type Minutes = Int where 1 <= it <= 100_000
pub type Speed = Int where 1 <= it <= 200
pub type Hour = Int where 0 <= it <= 24
pub type UtcOffset = Int where -12 <= it <= 14

pub type Name = Text
  where not it.is_blank() and it.chars.all(c => not c.is_unsafe_to_print()),
    "must be one line of text"

pub type CallSign = Text where is_call_sign(it), "must be letters and then digits, such as T1"
pub type Phone = Text where is_phone(it), "must be in international form, such as +254700000100"

// The digit keeps a call sign apart from every word that a reply can begin with.
pub fn is_call_sign(text: Str) -> Bool {
  letters = text.bytes.count(byte => byte.is_letter())
  0 < letters < text.size and text.bytes[letters..].all(byte => byte.is_digit())
}

fn is_phone(text: Str) -> Bool {
  digits = text.strip_prefix("+") else return false
  not digits.is_empty() and digits.bytes.all(byte => byte.is_digit())
}

pub table Machine | is_truck: Bool {
  grader          | false
  tipper          | true
  bowser          | true
  roller          | false
}

// A stretch with a diversion lets traffic by while it's under work. So does a half-width one, which
// is worked one side at a time.
pub data Stretch {
  from_km: Km,
  to_km: Km,
  loads: Loads,
  has_diversion: Bool = false,
  half_width: Bool = false,
}
  where from_km < to_km, "from_km must be less than to_km",
    loads > 0, "a stretch needs at least one load",
    not half_width or loads >= 2, "a half-width stretch needs at least two loads",
    not (half_width and has_diversion), "a stretch can't have both half_width and a diversion"

// Left and right are as seen facing the higher km.
pub type Side = left | right

pub data Place { name: Name, km: Km }
pub data Pit { name: Name, km: Km, loads: Loads }
pub data Crew { name: CallSign, machine: Machine, phone: Phone, km: Km }

// In whole hours of local time. `Hours` keeps them in range.
pub data Lunch { start: Int, end: Int }

pub data Hours { start: Hour = 7, end: Hour = 17, utc_offset: UtcOffset = 3, lunch: Lunch? = none }
  where if lunch is some(meal) { start < meal.start < meal.end < end } else { true },
    "lunch must fall inside the working day",
    start < end, "the day must start before it ends"

pub data Pace {
  truck_kph: Speed = 25,
  grader_kph: Speed = 15,
  roller_kph: Speed = 6,
  load_minutes: Minutes = 10,
  tip_minutes: Minutes = 5,
  fill_minutes: Minutes = 20,
  shape_minutes_per_km: Minutes = 120,
  spread_minutes_per_km: Minutes = 120,
  water_minutes_per_km: Minutes = 60,
  roll_minutes_per_km: Minutes = 120,
  drying_minutes: Minutes = 120,
  // The time allowed for a text to arrive and be acted on.
  reply_minutes: Minutes = 15,
  // How long the program waits, in dry working hours, with no text from anyone. The format of saved
  // jobs fixes this default, so a road file gets `usual_give_up_minutes` instead.
  give_up_minutes: Minutes = 2880,
}

const usual_give_up_minutes = 1200

// Elsewhere a stretch, a pit, a water point or a crew is named by its position in these lists.
pub data Road {
  name: Name,
  supervisor: Phone,
  stretches: List<Stretch>,
  junctions: List<Place>,
  villages: List<Place> = [],
  pits: List<Pit>,
  water_points: List<Place>,
  crews: List<Crew>,
  hours: Hours = Hours {},
  pace: Pace = Pace {},
} where junctions.size > 0, "the road needs a junction, where it meets another road"

pub Road is Json

pub data BadRoad { reason: Text }

// Reads a road file, and refuses one that contradicts itself.
pub fn parse(source: [u8]) -> Road {
  road = decode(source) catch e { fail BadRoad { reason: "{e}" } }
  mistake = road.lack() else road.misplacement() else road.mix_up()
  if mistake is some(reason) { fail BadRoad { reason } }

  road
}

fn decode(source: [u8]) -> Road {
  var road = json.decode_strict<Road>(source)
  if json.parse(source).at("pace").get("give_up_minutes") is none {
    road.pace.give_up_minutes = usual_give_up_minutes
  }

  road
}

fn Road.lack(self) -> Text? {
  if @stretches.is_empty() { return "the road has no stretches" }
  if @pits.is_empty() { return "the road has no pits" }
  if @water_points.is_empty() { return "the road has no water points" }

  missing = try Machine.all.first_where(machine => not @crews.any(crew => crew.machine == machine))
  "no crew has a {missing.name}"
}

fn Road.misplacement(self) -> Text? {
  for i in 1..@stretches.size {
    if @stretches[i].from_km < @stretches[i - 1].to_km {
      return "{@stretch_name(i)} begins before {@stretch_name(i - 1)} ends"
    }
  }

  for place in @places() {
    if @stretch_around(place.km) is some(i) {
      return "{place.name} is inside {@stretch_name(i)}, so split it at km {km_text(place.km)}"
    }
  }

  none
}

fn Road.mix_up(self) -> Text? {
  var phones = Set<Text>.of([@supervisor]), names = Set<Text>()
  for crew in @crews {
    if not names.add(crew.name.upper_ascii()) { return "two crews are called {crew.name}" }
    if not phones.add(crew.phone) { return "{crew.name} needs a phone of its own" }
  }

  var pits = Set<Text>()
  for pit in @pits {
    if not pits.add(name_key(pit.name)) { return "two pits are called {pit.name}" }
  }

  none
}

// Takes the phones, the hours and the pace from a newer road file. Orders and loads refer to the
// rest, so that can't change, apart from what `Works.revise_widths` takes.
pub fn Road.take_settings(edit self, newer: Road) {
  @supervisor = newer.supervisor
  @hours = newer.hours
  @pace = newer.pace
  for edit crew in @crews {
    if newer.crews.first_where(other => other.name == crew.name) is some(same) {
      crew.phone = same.phone
    }
  }
}

// Two names are the same if they differ only in capitals and extra spaces.
fn name_key(name: Str) -> Text { unicode.name_key(unicode.words(name).join(" ")) }

// A full stop after the name may be just the end of a text.
pub fn Road.pit_called(self, name: Str) -> Size? {
  @pits.find_where(pit => name_key(pit.name) == name_key(name))
    else @pits.find_where(pit => name_key(pit.name) == name_key(name.trim_suffix(".")))
}

fn Road.places(self) -> List<Place> {
  @junctions
    + @villages
    + @water_points
    + @pits.map(pit => Place { name: pit.name, km: pit.km })
    + @crews.map(crew => Place { name: crew.name, km: crew.km })
}

// Returns the lowest and the highest km in the road file.
pub fn Road.range(self) -> (Km, Km) {
  kms = @places().map(place => place.km)
    + @stretches.map(stretch => stretch.from_km)
    + @stretches.map(stretch => stretch.to_km)
  (kms.min() else panic("a road has a junction"), kms.max() else panic("a road has a junction"))
}

// Returns the stretch that a place is inside. The ends of a stretch are outside it.
pub fn Road.stretch_around(self, km: Km) -> Size? {
  @stretches.find_where(stretch => stretch.from_km < km < stretch.to_km)
}

pub fn km_text(km: Thousandths) -> Text { km.text().without_trailing_zeros() }

pub fn Road.stretch_name(self, index: Size, side: Side? = none) -> Text {
  stretch = @stretches[index]
  (from, to) = (km_text(stretch.from_km), km_text(stretch.to_km))
  which = if side is some(half) { ", {half.name} side facing km {to}" } else { "" }
  "S{index + 1} (km {from}-{to}{which})"
}

// Lists the stretches that pass a test, as in "S4 S6". Returns none if there aren't any.
pub fn Road.list_stretches(self, is_wanted: fn(Size) -> Bool) -> Text? {
  var names = List<Text>()
  for i in 0..@stretches.size {
    if is_wanted(i) { names.push("S{i + 1}") }
  }

  if names.is_empty() { none } else { names.join(" ") }
}

// Returns whether a journey between two places uses any of this stretch.
pub fn Stretch.lies_between(self, a: Km, b: Km) -> Bool {
  max(min(a, b), @from_km) < min(max(a, b), @to_km)
}

pub fn Stretch.closes_for_work(self) -> Bool { not @has_diversion and not @half_width }

pub fn Stretch.has_same_ends(self, other: Stretch) -> Bool {
  @from_km == other.from_km and @to_km == other.to_km
}

pub fn Stretch.touches(self, other: Stretch) -> Bool {
  @to_km == other.from_km or other.to_km == @from_km
}

// The left side takes the odd load. With no side, this is for the whole stretch.
pub fn Stretch.loads_for(self, side: Side?) -> Int {
  match side {
    some(:left) => @loads.ceil_div(2)
    some(:right) => @loads / 2
    none => @loads
  }
}

// Returns the end of this stretch that someone coming from `km` reaches first.
pub fn Stretch.nearest_end(self, km: Km) -> Km { min(max(km, @from_km), @to_km) }

pub fn meters_between(a: Km, b: Km) -> Int { (a.units - b.units).abs() }

// Returns how long one job takes, which on a half-width stretch is for one side.
pub fn Stretch.time_at(self, minutes_per_km: Minutes) -> Duration {
  minutes = (meters_between(@from_km, @to_km) * minutes_per_km).ceil_div(1000)
  1m * if @half_width { minutes.ceil_div(2) } else { minutes }
}

pub fn Pace.travel_time(self, machine: Machine, from: Km, to: Km) -> Duration {
  kph = match machine {
    :tipper | :bowser => @truck_kph
    :grader => @grader_kph
    :roller => @roller_kph
  }

  1m * (meters_between(from, to) * 60).ceil_div(kph * 1000)
}

pub fn Pace.reply_time(self) -> Duration { 1m * @reply_minutes }

pub fn Pace.drying_time(self) -> Duration { 1m * @drying_minutes }

// Returns the local midnight that began the day that `at` is in.
pub fn Hours.midnight(self, at: Moment) -> Moment {
  (at + 1h * @utc_offset).round_down(24h) - 1h * @utc_offset
}

pub fn Hours.day_start(self, at: Moment) -> Moment { @midnight(at) + 1h * @start }

pub fn Hours.knock_off(self, at: Moment) -> Moment { @midnight(at) + 1h * @end }

pub fn Hours.is_lunchtime(self, at: Moment) -> Bool {
  claim if is_on_calendar(at) { result == is_at_lunch(self, at) }

  @lunch is some(lunch) and 1h * lunch.start <= at - @midnight(at) < 1h * lunch.end
}

pub fn Hours.is_working(self, at: Moment) -> Bool {
  @day_start(at) <= at < @knock_off(at) and not @is_lunchtime(at)
}

// Returns the first start of a working day after `at`.
pub fn Hours.next_morning(self, at: Moment) -> Moment {
  today = @day_start(at)
  if at < today { today } else { today + 24h }
}

// Returns whether a test passes when the next working day starts, or straight after its lunch. Work
// that can't be fitted in at either of those times can't be at any other.
pub fn Hours.at_either_start(self, at: Moment, passes: fn(Moment) -> Bool) -> Bool {
  morning = @next_morning(at)
  passes(morning) or (@lunch is some(lunch) and passes(@midnight(morning) + 1h * lunch.end))
}

// Returns how long lunch is, if it would interrupt something that's begun in working hours.
pub fn Hours.pause_in(self, start: Moment, length: Duration) -> Duration {
  lunch = @lunch else return 0s
  until_lunch = @midnight(start) + 1h * lunch.start - start
  if 0s < until_lunch < length { 1h * (lunch.end - lunch.start) } else { 0s }
}

// Returns how much of the time between two moments is within working hours.
pub fn Hours.time_worked(self, from: Moment, until: Moment) -> Duration {
  @time_within(@start, @end, from, until) - @time_at_lunch(from, until)
}

pub fn Hours.time_at_lunch(self, from: Moment, until: Moment) -> Duration {
  lunch = @lunch else return 0s
  @time_within(lunch.start, lunch.end, from, until)
}

// Returns how much of the time between two moments is between these hours of any day.
fn Hours.time_within(self, first: Hour, last: Hour, from: Moment, until: Moment) -> Duration {
  require first <= last

  days = (@midnight(until) - @midnight(from)) / 24h
  1h * (last - first) * days
    + (until - @midnight(until)).clamp(1h * first, 1h * last)
    - (from - @midnight(from)).clamp(1h * first, 1h * last)
}

// Returns when something that takes `length` will be done, if it's put down for every lunch on the
// way. That's never during lunch. A negative length goes back in time.
pub fn Hours.after(self, start: Moment, length: Duration) -> Moment {
  claim if is_on_calendar(start) and is_within_centuries(length) {
    time_outside_lunch(self, start, result) == length.micros() and not is_at_lunch(self, result)
  }

  // With no lunch it's a plain sum, however long the job is.
  claim if @lunch is none { result == start + length }

  lunch = @lunch else return start + length
  lunch_length = 1h * (lunch.end - lunch.start)
  between_lunches = 24h - lunch_length

  // Time is counted from the end of the last lunch.
  ends_today = @midnight(start) + 1h * lunch.end
  last_end = if start < ends_today { ends_today - 24h } else { ends_today }
  worked = min(start - last_end, between_lunches) + length
  lunches = worked.micros().floor_div(between_lunches.micros())
  end = last_end + worked + lunch_length * lunches
  prove if is_on_calendar(start) and is_within_centuries(length) {
    time_outside_lunch(self, start, end) == length.micros() and not is_at_lunch(self, end)
  } by {
    prove end.micros() == last_end.micros() + worked.micros() + lunch_length.micros() * lunches
    lunches_since(self, lunch, last_end, 0, start)
    lunches_since(self, lunch, last_end, lunches, end)
  }

  end
}

// Returns the end of lunch if `at` is during it, and otherwise `at` itself.
pub fn Hours.skip_lunch(self, at: Moment) -> Moment { @after(at, 0s) }

pub fn Hours.clock_text(self, at: Moment) -> Text {
  local = time.time_of_day(at + 1h * @utc_offset)
  "{local.hour.zero_pad(2)}:{local.minute.zero_pad(2)}"
}

// ## The claims' own words
// These use none of the code's arithmetic.

pub spec fn micros(minutes: Int) -> Int { minutes * 60_000_000 }

// Says that a time is within 10,000 years of 1970. Sums of times are clamped further out.
pub spec fn is_on_calendar(at: Moment) -> Bool {
  at.micros().abs() <= micros(10_000 * 366 * 24 * 60)
}

// Says that a job is short enough to stay clear of that clamping, however long lunch is.
pub spec fn is_within_centuries(length: Duration) -> Bool {
  length.micros().abs() <= micros(500 * 366 * 24 * 60)
}

pub spec fn is_at_lunch(hours: Hours, at: Moment) -> Bool {
  hours.lunch is some(lunch)
    and micros(lunch.start * 60) <= time_of_day(hours, at) < micros(lunch.end * 60)
}

// Returns the microseconds between two moments that aren't in any day's lunch.
pub spec fn time_outside_lunch(hours: Hours, from: Moment, until: Moment) -> Int {
  until.micros() - from.micros() - (all_lunches_by(hours, until) - all_lunches_by(hours, from))
}

// This is counted from the start of 1970.
spec fn all_lunches_by(hours: Hours, at: Moment) -> Int {
  lunch = hours.lunch else return 0
  length = micros((lunch.end - lunch.start) * 60)
  today = max(0, min(time_of_day(hours, at) - micros(lunch.start * 60), length))
  local_time(hours, at).floor_div(micros(24 * 60)) * length + today
}

pub spec fn time_of_day(hours: Hours, at: Moment) -> Int {
  local_time(hours, at).floor_mod(micros(24 * 60))
}

spec fn local_time(hours: Hours, at: Moment) -> Int { at.micros() + micros(hours.utc_offset * 60) }

// From the end of one lunch, each whole day has one more, at its very end.
proof fn lunches_since(hours: Hours, lunch: Lunch, last_end: Moment, days: Int, at: Moment) {
  require hours.lunch == lunch and time_of_day(hours, last_end) == micros(lunch.end * 60)

  spec length = micros((lunch.end - lunch.start) * 60)
  spec rest = at.micros() - last_end.micros() - days * micros(24 * 60)

  require 0 <= rest < micros(24 * 60)

  claim is_at_lunch(hours, at) == (rest >= micros(24 * 60) - length)
  claim all_lunches_by(hours, at) - all_lunches_by(hours, last_end)
    == days * length + max(0, rest + length - micros(24 * 60))

  spec day = local_time(hours, last_end).floor_div(micros(24 * 60))
  spec later = local_time(hours, at).floor_div(micros(24 * 60))
  if later != day + days { prove later == day + days + 1 }
}
