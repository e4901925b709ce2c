// What a crew can be told to do, and the stages that the jobs take a stretch through.
import json { Json }
import ./road {
  Hours, Km, Machine, Minutes, Pace, Road, Speed, Stretch, is_at_lunch, is_on_calendar, micros,
  time_of_day, time_outside_lunch,
}

// Every job is one journey and one piece of work, so a crew's reply also says where the crew is.
pub type Job =
  | shape(stretch: Size)
  | load(pit: Size)
  | tip(stretch: Size)
  | stockpile
  | spread(stretch: Size)
  | fill(water_point: Size)
  | water(stretch: Size, roller: Size)  // the roller gets no other order until this one ends
  | approach(stretch: Size)             // bring a roller close enough for watering to be ordered
  | bring_water(stretch: Size)          // and a full bowser, if the day is too short for its drive
  | roll(stretch: Size)

// On a half-width stretch, the stages from `shaping` to `wet` are those of the side in hand. "Ruts"
// in works.stet says how a stretch comes to be `rutted` or `washed_out`.
pub type Stage =
  | untouched
  | shaping
  | shaped      // level and open, with whatever gravel has been spread so far
  | rutted      // open, but rained on between its shaping and its gravel
  | heaped      // from the order for a first load until the grader has spread them all
  | washed_out  // rutted before any load came, and under work since one may have been dropped there
  | watering
  | wet(roll_by: Moment)
  | half_finished  // the left side is finished, and the right isn't begun
  | finished

// An order that's called off still holds its stretch and its way, until the crew says it has
// stopped.
pub data Order {
  number: Int,
  job: Job,
  to: Km,
  due: Moment,
  is_called_off: Bool = false,
  has_outlasted_rain: Bool = false,  // whether it was out during rain that has since ended
  given_at: Moment? = none,          // only missing from a job that an older build saved
  settled: Settled? = none,
}

// The times of a watering that could already have ended when a road file was taken up.
pub data Settled { earliest_end: Moment, overdue_at: Moment }

pub Stage is Json
pub Order is Json

pub fn Job.machine(self) -> Machine {
  match self {
    :shape(_) | :spread(_) => :grader
    :load(_) | :tip(_) | :stockpile => :tipper
    :fill(_) | :bring_water(_) | :water(_, _) => :bowser
    :approach(_) | :roll(_) => :roller
  }
}

// Returns the stretch that this job works on.
pub fn Job.stretch(self) -> Size? {
  match self {
    :shape(i) | :tip(i) | :spread(i) | :water(i, _) | :roll(i) => i
    :load(_) | :stockpile | :fill(_) | :approach(_) | :bring_water(_) => none
  }
}

// Returns where a crew at `from` has to go. It also waits there afterward.
pub fn Job.destination(self, road: Road, from: Km) -> Km {
  match self {
    :shape(i) | :tip(i) | :spread(i) | :water(i, _) | :approach(i) | :bring_water(i) | :roll(i) =>
      road.stretches[i].nearest_end(from)
    :load(pit) => road.pits[pit].km
    :stockpile => from
    :fill(point) => road.water_points[point].km
  }
}

// Returns how long a crew at `from` should take, with the journey.
pub fn Job.duration(self, road: Road, from: Km) -> Duration {
  pace = road.pace
  work = match self {
    :shape(stretch) => road.stretches[stretch].time_at(pace.shape_minutes_per_km)
    :load(_) => 1m * pace.load_minutes
    :tip(_) | :stockpile => 1m * pace.tip_minutes
    :spread(stretch) => road.stretches[stretch].time_at(pace.spread_minutes_per_km)
    :fill(_) => 1m * pace.fill_minutes
    :water(stretch, _) => road.stretches[stretch].time_at(pace.water_minutes_per_km)
    :approach(_) | :bring_water(_) => 0s
    :roll(stretch) => road.stretches[stretch].time_at(pace.roll_minutes_per_km)
  }

  pace.travel_time(@machine(), from, @destination(road, from)) + work
}

// Returns how long after its order a job is due, with the time for the text to get through, and
// not counting lunch.
pub fn Job.time_allowed(self, road: Road, from: Km) -> Duration {
  claim if self is :water(i, _) {
    result.micros() == micros(minutes_until_watered(road.pace, road.stretches[i], from))
  }

  road.pace.reply_time() + @duration(road, from)
}

pub fn Job.time_until_overdue(self, road: Road, from: Km) -> Duration {
  @time_allowed(road, from) + road.pace.reply_time()
}

pub fn Stage.is_under_work(self) -> Bool {
  match self {
    :untouched | :shaped | :rutted | :half_finished | :finished => false
    :shaping | :heaped | :washed_out | :watering | :wet(_) => true
  }
}

// Returns whether a roller at `roller_km` would finish a stretch before it dries, and before the
// day ends, if its watering takes until `watering_time` from now. The roller is only sent once the
// bowser has answered, so two texts have to get through while the stretch is drying. It also dries
// through a lunch that either crew stops for.
pub fn is_rolled_in_time(
  road: Road,
  stretch: Size,
  roller_km: Km,
  watering_time: Duration,
  now: Moment,
) -> Bool {
  claim if result {
    can_roll_before_dry(road, road.stretches[stretch], roller_km)
  }

  claim if is_on_calendar(now) and watering_time >= 0s {
    rolling = minutes_until_rolled(road.pace, road.stretches[stretch], roller_km)
    result == has_room_for(road, now, watering_time.micros(), rolling)
  }

  rolling_time = road.pace.reply_time() * 2 + Job.roll(stretch).duration(road, roller_km)
  proof rounding_is_safe(road, road.stretches[stretch], roller_km)
  lunch = road.hours.pause_in(now, watering_time + rolling_time)
  rolling_time + lunch <= road.pace.drying_time()
    and road.hours.is_working(now)
    and now + watering_time + rolling_time + lunch <= road.hours.knock_off(now)
}

// ## An order's times
// An order is `due` its allowed time after it's given, and its other times follow from that. Only a
// watering is timed again by a new road file, and that leaves alone the times that are `settled`.

// Returns when the order was given, to a crew at `from`. If that wasn't saved, it's worked back.
pub fn Order.ordered_at(self, road: Road, from: Km) -> Moment {
  @given_at else road.hours.after(@due, -@job.time_allowed(road, from))
}

// Returns when the job would end, if its crew began as soon as it was ordered.
pub fn Order.earliest_end(self, road: Road) -> Moment {
  @settled?.earliest_end else road.hours.after(@due, -road.pace.reply_time())
}

// `due` allows for the order to get through, and this for the reply too.
pub fn Order.overdue_at(self, road: Road) -> Moment {
  claim if is_on_calendar(@due) and @settled is none {
    time_outside_lunch(road.hours, @due, result) == micros(road.pace.reply_minutes)
  }

  by_road = road.hours.after(@due, road.pace.reply_time())
  if @settled is some(times) { min(by_road, times.overdue_at) } else { by_road }
}

// Returns when a watered stretch will be dry, if its bowser answered at the time `at`. An answer
// that had to be asked for may be about work that ended long ago, so then the earliest end is
// assumed.
pub fn Order.dry_time(self, road: Road, at: Moment) -> Moment {
  is_doubtful = @is_called_off or at > @overdue_at(road)
  watered_at = if is_doubtful { min(at, @earliest_end(road)) } else { at }
  watered_at + road.pace.drying_time()
}

// Times a watering again by a new pace and a new lunch, for a bowser that set out from `from`.
pub fn Order.retime(edit self, older: Road, newer: Road, from: Km, now: Moment) {
  // Water that may be on already is drying, whatever the new file says.
  earliest_end = @earliest_end(older)
  if earliest_end <= now {
    @settled = Settled { earliest_end, overdue_at: @overdue_at(older) }
  }

  given_at = @ordered_at(older, from)
  @given_at = given_at
  @due = newer.hours.after(given_at, @job.time_allowed(newer, from))
}

// Returns whether a watering that keeps to its time still leaves time to roll. The pace, the hours
// or the roller's place may have changed since it was ordered.
pub fn Order.still_fits(self, road: Road, stretch: Size, from: Km, roller_km: Km) -> Bool {
  if not is_rolled_in_time(road, stretch, roller_km, 0s, @due) { return false }

  // If lunch interrupts the watering itself, that counts against the drying time too. A lunch that
  // it was ordered in only delays its start.
  allowed = @job.time_allowed(road, from)
  start = road.hours.skip_lunch(@ordered_at(road, from))
  is_interrupted = @due - start > allowed
  not is_interrupted or is_rolled_in_time(road, stretch, roller_km, allowed, start)
}

// ## The claims' own words
// These are worked out from the road file's numbers alone, with none of the code's arithmetic.

// Says that a watering which is ordered now leaves time to roll, in the drying time and in this
// working day. It takes three texts: the order, the bowser's answer and the roller's order.
pub spec fn leaves_time_to_roll(
  road: Road,
  stretch: Stretch,
  bowser_km: Km,
  roller_km: Km,
  now: Moment,
) -> Bool {
  watering = minutes_until_watered(road.pace, stretch, bowser_km)
  rolling = minutes_until_rolled(road.pace, stretch, roller_km)
  has_room_for(road, now, micros(watering), rolling)
}

// Says the same of a watering that takes so many microseconds, and a rolling that takes so many
// minutes. A lunch that comes before they end counts against both the drying time and the day.
pub spec fn has_room_for(road: Road, start: Moment, watering: Int, rolling: Int) -> Bool {
  work = watering + micros(rolling)
  lunch = lunch_during(road.hours, start, work)
  rolling + lunch <= road.pace.drying_minutes
    and fits_in_day(road.hours, start, work + micros(lunch))
}

// This is counted from the order.
pub spec fn minutes_until_watered(pace: Pace, stretch: Stretch, bowser_km: Km) -> Int {
  pace.reply_minutes
    + minutes_to_reach(stretch, bowser_km, pace.truck_kph)
    + minutes_to_cover(stretch, pace.water_minutes_per_km)
}

// This is counted from the end of the watering.
pub spec fn minutes_until_rolled(pace: Pace, stretch: Stretch, roller_km: Km) -> Int {
  2 * pace.reply_minutes
    + minutes_to_reach(stretch, roller_km, pace.roller_kph)
    + minutes_to_cover(stretch, pace.roll_minutes_per_km)
}

spec fn minutes_to_reach(stretch: Stretch, km: Km, kph: Speed) -> Int {
  meters = max(0, max(stretch.from_km.units - km.units, km.units - stretch.to_km.units))
  (meters * 60).ceil_div(kph * 1000)
}

spec fn minutes_to_cover(stretch: Stretch, minutes_per_km: Minutes) -> Int {
  whole = ((stretch.to_km.units - stretch.from_km.units) * minutes_per_km).ceil_div(1000)
  if stretch.half_width { (whole + 1) / 2 } else { whole }
}

// Says that work which begins at `start`, and takes so many microseconds, is in working hours.
pub spec fn fits_in_day(hours: Hours, start: Moment, length: Int) -> Bool {
  micros(hours.start * 60) <= time_of_day(hours, start)
    and not is_at_lunch(hours, start)
    and time_of_day(hours, start) + length <= micros(hours.end * 60)
}

// Returns the minutes of lunch, if it begins during work that takes so many microseconds.
spec fn lunch_during(hours: Hours, start: Moment, length: Int) -> Int {
  lunch = hours.lunch else return 0
  begun = time_of_day(hours, start)
  if begun < micros(lunch.start * 60) < begun + length { (lunch.end - lunch.start) * 60 } else { 0 }
}

// Says, without rounding, that the drive at `roller_kph` and the rolling fit in the drying time.
// The times are in thousandths of a minute, times the roller's speed.
pub spec fn can_roll_before_dry(road: Road, stretch: Stretch, roller_km: Km) -> Bool {
  pace = road.pace
  meters_away =
    max(0, max(stretch.from_km.units - roller_km.units, roller_km.units - stretch.to_km.units))
  meters_long = stretch.to_km.units - stretch.from_km.units
  rolling = meters_long * pace.roll_minutes_per_km * pace.roller_kph
  after_drive = pace.drying_minutes * 1000 * pace.roller_kph - meters_away * 60
  rolling < if stretch.half_width { 2 * after_drive } else { after_drive }
}

// ## The claims' words for a watering's times
// Unlike those above, these share `Hours.after` with the code. That has a claim of its own.

// Says that `roll_by` is the drying time after a bowser's answer. If that was late, or the order
// was called off, the time is counted from when the watering could first have ended.
pub spec fn is_deadline_for(
  road: Road,
  watering: Order,
  answered: Moment,
  roll_by: Moment,
) -> Bool {
  is_prompt = not is_late_for(road, watering, answered) and not watering.is_called_off
  watered = if is_prompt { answered } else { min(answered, first_end_of(road, watering)) }
  if is_on_calendar(answered)
      and is_on_calendar(watering.due)
      and is_on_calendar(watering.settled?.earliest_end else answered) {
    roll_by.micros() == watered.micros() + micros(road.pace.drying_minutes)
  }
}

pub spec fn is_late_for(road: Road, watering: Order, answered: Moment) -> Bool {
  answered > road.hours.after(watering.due, 1m * road.pace.reply_minutes)
    or (watering.settled is some(times) and answered > times.overdue_at)
}

pub spec fn first_end_of(road: Road, watering: Order) -> Moment {
  if watering.settled is some(times) { return times.earliest_end }
  road.hours.after(watering.due, -1m * road.pace.reply_minutes)
}

// ## Lemmas

// A watering that has room when it's ordered still has when it's due.
pub proof fn room_lasts(road: Road, now: Moment, watering: Duration, rolling: Int) {
  claim if is_on_calendar(now)
      and watering >= 0s
      and rolling > 0
      and has_room_for(road, now, watering.micros(), rolling) {
    has_room_for(road, road.hours.after(now, watering), 0, rolling)
  }
}

// However soon the bowser is done, the crews then have their whole time outside lunch before the
// gravel dries.
pub proof fn lunch_never_spoils_a_watering(
  road: Road,
  now: Moment,
  watering: Int,
  rolling: Int,
  watered: Moment,
  dry: Moment,
) {
  require has_room_for(road, now, watering, rolling) and rolling > 0
  require now <= watered and time_outside_lunch(road.hours, now, watered) <= watering
  require dry.micros() == watered.micros() + micros(road.pace.drying_minutes)
  claim time_outside_lunch(road.hours, watered, dry) >= micros(rolling)
}

// Every time is rounded up, so what fits in whole minutes also fits exactly.
proof fn rounding_is_safe(road: Road, stretch: Stretch, roller_km: Km) {
  claim if minutes_until_rolled(road.pace, stretch, roller_km) <= road.pace.drying_minutes {
    can_roll_before_dry(road, stretch, roller_km)
  }

  pace = road.pace
  work = (stretch.to_km.units - stretch.from_km.units) * pace.roll_minutes_per_km
  spare = pace.drying_minutes - minutes_to_reach(stretch, roller_km, pace.roller_kph)
  scaling_keeps_order(work, 1000 * spare, pace.roller_kph)
  scaling_keeps_order(work, 2000 * spare, pace.roller_kph)
}

proof fn scaling_keeps_order(less: Int, more: Int, kph: Speed) {
  claim if less < more { less * kph < more * kph }
}
