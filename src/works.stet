// The state of the work, and the rules that every order has to pass. The planner only proposes.
import json { Json }
import ./jobs {
  Job, Order, Stage, first_end_of, is_late_for, can_roll_before_dry, has_room_for,
  minutes_until_rolled, is_deadline_for, is_rolled_in_time, leaves_time_to_roll,
  minutes_until_watered, room_lasts,
}
import ./ledger { Ledger }
import ./road {
  Km, Loads, Machine, Road, Side, Stretch, is_at_lunch, is_on_calendar, is_within_centuries, micros,
  time_outside_lunch,
}

// What's known of a crew. While it has an order, `km` is where it set out from.
pub data Unit { km: Km, order: Order? = none, has_water: Bool = false, is_down: Bool = false }

pub type Works {
  pub readonly road: Road,
  pub readonly stages: List<Stage>,
  pub readonly units: List<Unit>,
  pub readonly ledger: Ledger,
  pub readonly orders_given: Int = 0,
  pub readonly empty_pits: Set<Size> = Set(),
  pub readonly recounts: Map<Size, u32> = Map(),  // by pit, in place of the road file's loads
  pub readonly is_raining: Bool = false,
  pub readonly finished_lefts: Map<Size, u32> = Map(),  // by stretch, the loads on that left side
}
  claim @stages.size == @road.stretches.size and @units.size == @road.crews.size
  claim @ledger.heaped.size == @stages.size and @ledger.spread.size == @stages.size
  claim @ledger.aboard.size == @units.size and @ledger.drawn.size == @road.pits.size

  // No truck with an order has a closed stretch anywhere on its way.
  claim every crew, unit in @units {
    if @road.crews[crew].machine is :tipper | :bowser and unit.order is some(order) {
      is_passable(@road.stretches, @stages, unit.km, order.to)
    }
  }

  // That way is the whole journey, to where the job is.
  claim every unit in @units {
    if unit.order is some(order) { leads_to_job(@road, order.job, unit.km, order.to) }
  }

  // An order stands, and its crew is counted from where it set out, until the crew reports.
  claim every method except [complete, find_pit_empty, break_down, drop_order, mark_ready] {
    every crew, was in old @units { holds_course(was, @units[crew]) }
  }

  // Every village has an open road to some junction.
  // allow(slow-guard): a road has few villages and junctions
  claim every village in @road.villages {
    any junction in @road.junctions {
      is_passable(@road.stretches, @stages, village.km, junction.km)
    }
  }

  // Two stretches that touch are never one lane at once.
  // allow(slow-guard): a road has few stretches that are one lane
  claim every i, first in @road.stretches {
    if has_one_lane(first, @stages[i]) {
      every j, second in @road.stretches {
        if second.from_km == first.to_km { not has_one_lane(second, @stages[j]) }
      }
    }
  }

  // A stretch is never taken for open while a crew is working on it, or heaps lie on it.
  claim every unit in @units {
    if unit.order is some(order) { suits(order.job, @stages) }
  }
  claim every i, heaps in @ledger.heaped {
    if heaps > 0 { @stages[i] is :heaped }
  }

  // A half-shaped stretch stays under work until a crew answers, and a wet one until it's rolled or
  // has dried, even if nobody is on it.
  claim every method except [complete] {
    every i, stage in @stages {
      if (old @stages)[i] is :shaping { stage is :shaping }
    }
  }
  claim every method except [complete, reopen_if_dry] {
    every i, stage in @stages {
      if (old @stages)[i] is :wet(_) { stage is :wet(_) }
    }
  }

  // Each order is for the right machine, and a tipper has the load that its order is about.
  claim every crew, unit in @units {
    if unit.order is some(order) {
      is_equipped(order.job, @road.crews[crew].machine, @ledger.aboard[crew])
    }
  }

  // A stretch or a side isn't watered, and so isn't finished, until it has all its gravel.
  claim every i, stage in @stages {
    if stage is :watering | :wet(_) | :finished {
      has_its_gravel(@road.stretches[i], @ledger.spread[i], @finished_lefts.get(i))
    }
  }

  // A half-width stretch gets no further until its left side is finished, with half the gravel.
  claim every i, stage in @stages {
    if @finished_lefts.get(i) is some(on_left) {
      @road.stretches[i].half_width
        and stage is not :untouched
        and 2 * Int(on_left) >= @road.stretches[i].loads
    } else {
      stage is not :half_finished and not (@road.stretches[i].half_width and stage is :finished)
    }
  }

  // So no stretch is finished with less gravel than the road file asks for.
  claim every i, stage in @stages {
    if stage is :finished { @ledger.spread[i] >= @road.stretches[i].loads }
  }

  // Only the side in hand is ever under work, so the other is open. Work changes sides only by a
  // crew's answer, and a stretch's width is settled once it's begun.
  claim every method except [complete] { identical(@finished_lefts, old @finished_lefts) }
  claim every method {
    every i, was in old @stages {
      if was is not :untouched { @road.stretches[i] == (old @road).stretches[i] }
    }
  }

  // What's finished stays so.
  claim every method {
    every i, was in old @stages {
      if was is :finished { @stages[i] is :finished }
    }
  }

  // A stretch that has been begun is never taken for one that hasn't.
  claim every method {
    every i, stage in @stages {
      if stage is :untouched { (old @stages)[i] is :untouched }
    }
  }

  // Nothing but a crew's answer finishes a stretch.
  claim every method except [complete] {
    every i, stage in @stages {
      if stage is :finished { (old @stages)[i] is :finished }
    }
  }

  // Nor a left side.
  claim every method except [complete] {
    every i, stage in @stages {
      if stage is :half_finished { (old @stages)[i] is :half_finished }
    }
  }

  // Nothing but a crew's answer sets a deadline for rolling, and nothing else puts one back.
  claim every method except [complete] {
    every i, stage in @stages {
      if stage is :wet(roll_by) { (old @stages)[i] is :wet(was) and roll_by <= was }
    }
  }

  // Rain that fell while an order was out is remembered for as long as the order is.
  claim every method {
    every crew, was in old @units {
      if was.order is some(order) and @units[crew].order is some(kept) {
        if old @is_raining or order.has_outlasted_rain { @is_raining or kept.has_outlasted_rain }
      }
    }
  }

  // Ruts are remembered until a shaping is ordered, or a load that was ordered before them is
  // tipped.
  claim every method {
    every i, stage in @stages {
      if (old self).is_rutted(i) { @is_rutted(i) or stage is :shaping or @ledger.heaped[i] > 0 }
    }
  }

  // Only tippers ever share a stretch.
  // allow(slow-guard): a road has few crews
  claim every a, first in @units {
    every b, second in @units {
      if a != b and first.order is some(one) and second.order is some(other) {
        not clash(one.job, other.job)
      }
    }
  }

pub Works is Json

// ## The claims' own words
// The code doesn't call these, so that one slip can't change both it and them. Those that a saved
// job is tested by aren't spec functions.

fn is_passable(stretches: [Stretch], stages: [Stage], a: Km, b: Km) -> Bool {
  every i, stretch in stretches {
    keeps_off(stretch, a, b)
      or (i < stages.size
        and stages[i] is :untouched | :shaped | :rutted | :half_finished | :finished)
  }
}

fn keeps_off(stretch: Stretch, a: Km, b: Km) -> Bool {
  a == b
    or (a <= stretch.from_km and b <= stretch.from_km)
    or (a >= stretch.to_km and b >= stretch.to_km)
    or stretch.has_diversion
    or stretch.half_width
}

fn has_one_lane(stretch: Stretch, stage: Stage) -> Bool {
  stretch.half_width and stage is :shaping | :heaped | :washed_out | :watering | :wet(_)
}

// A crew stops at the near end of its stretch, so that it needn't cross it.
fn leads_to_job(road: Road, job: Job, from: Km, to: Km) -> Bool {
  match job {
    :load(pit) => pit < road.pits.size and to == road.pits[pit].km
    :fill(point) => point < road.water_points.size and to == road.water_points[point].km
    :stockpile => to == from
    :shape(i) | :tip(i) | :spread(i) | :water(i, _) | :approach(i) | :bring_water(i) | :roll(i) => {
      stretch = road.stretches.get(i) else return false
      if from <= stretch.from_km { return to == stretch.from_km }
      if from >= stretch.to_km { to == stretch.to_km } else { to == from }
    }
  }
}

pub spec fn holds_course(was: Unit, unit: Unit) -> Bool {
  unit.km == was.km
    and if was.order is some(order) {
      unit.order is some(kept)
        and kept.number == order.number
        and kept.job == order.job
        and kept.to == order.to
    }
}

fn suits(job: Job, stages: [Stage]) -> Bool {
  match job {
    :shape(i) => i < stages.size and stages[i] is :shaping
    :tip(i) | :spread(i) => i < stages.size and stages[i] is :heaped
    :water(i, _) => i < stages.size and stages[i] is :watering
    :roll(i) => i < stages.size and stages[i] is :wet(_)
    :load(_) | :stockpile | :fill(_) | :approach(_) | :bring_water(_) => true
  }
}

// `load_from` is the pit that the crew's load is entered against.
fn is_equipped(job: Job, machine: Machine, load_from: Size?) -> Bool {
  match job {
    :shape(_) | :spread(_) => machine is :grader
    :load(pit) => machine is :tipper and load_from == pit
    :tip(_) | :stockpile => machine is :tipper and load_from is not none
    :fill(_) | :bring_water(_) | :water(_, _) => machine is :bowser
    :approach(_) | :roll(_) => machine is :roller
  }
}

// Says that a stretch has its gravel, or the side in hand has, if it's half-width. `on_left` is how
// many of the loads that are spread are on a finished left side.
fn has_its_gravel(stretch: Stretch, spread: u32, on_left: u32?) -> Bool {
  if not stretch.half_width { return spread >= stretch.loads }

  left = on_left else return 2 * Int(spread) >= stretch.loads
  2 * (Int(spread) - left) + 1 >= stretch.loads
}

// Says that rain has fallen on a shaped stretch or side, and that no gravel is on record there.
spec fn Works.is_rutted(self, i: Size) -> Bool {
  is_bare = @ledger.heaped[i] == 0 and @ledger.spread[i] == (@finished_lefts.get(i) else 0)
  are_orders_rained_on = @is_worked_on(i) and every unit in @units {
    if unit.order is some(order) and order.job.stretch() == i { order.has_outlasted_rain }
  }

  is_bare and match @stages[i] {
    :rutted | :washed_out => true
    :shaped | :heaped => @is_raining or are_orders_rained_on
    else => false
  }
}

fn clash(a: Job, b: Job) -> Bool {
  a is :shape(i) | :tip(i) | :spread(i) | :water(i, _) | :roll(i)
    and b is :shape(j) | :tip(j) | :spread(j) | :water(j, _) | :roll(j)
    and i == j
    and not (a is :tip(_) and b is :tip(_))
}

// ## Beginning and carrying on

pub fn Works.new(road: Road) -> Works {
  Works {
    road,
    stages: List.filled(road.stretches.size, :untouched),
    units: road.crews.map(crew => Unit { km: crew.km }),
    ledger: Ledger.new(road),
  }
}

// Says that every truck on its way, and every village, can do without a stretch.
spec fn Works.can_spare(self, i: Size) -> Bool {
  i < @stages.size
    and (every crew, unit in @units {
      if @road.crews[crew].machine is :tipper | :bowser and unit.order is some(order) {
        keeps_off(@road.stretches[i], unit.km, order.to)
      }
    })
    and (every village in @road.villages {
      any junction in @road.junctions {
        is_passable(@road.stretches, @stages, village.km, junction.km)
          and keeps_off(@road.stretches[i], village.km, junction.km)
      }
    })
}

// Takes a newer road file's settings, and brings the waterings and the deadlines into line with
// them.
pub fn Works.revise(edit self, newer: Road, now: Moment) {
  claim @road.pace == newer.pace and @road.hours == newer.hours

  // A deadline comes forward by as much as the drying time is cut.
  claim every i, stage in @stages {
    if stage is :wet(roll_by) and (old @stages)[i] is :wet(was) and is_on_calendar(was) {
      cut = (old @road).pace.drying_minutes - newer.pace.drying_minutes
      roll_by.micros() == was.micros() - micros(max(cut, 0))
    }
  }

  // A watering is due its new time after it was ordered. `Hours.after` claims what that means, with
  // lunch and without.
  claim every crew, was in old @units {
    if was.order is some(order) and order.job is :water(i, _) and is_on_calendar(order.due) {
      before = minutes_until_watered((old @road).pace, @road.stretches[i], was.km)
      after = minutes_until_watered(newer.pace, @road.stretches[i], was.km)
      given_at = order.given_at else (old @road).hours.after(order.due, -1m * before)
      @units[crew].order is some(kept)
        and kept.given_at == given_at
        and kept.due == newer.hours.after(given_at, 1m * after)
    }
  }

  // Once it could have ended, that time stays, and an answer that would have been late still is.
  claim every crew, was in old @units {
    if was.order is some(order)
        and order.job is :water(_, _)
        and first_end_of(old @road, order) <= now {
      @units[crew].order is some(kept)
        and kept.is_called_off == order.is_called_off
        and first_end_of(@road, kept) == first_end_of(old @road, order)
        and every answered: Moment {
          if is_late_for(old @road, order, answered) { is_late_for(@road, kept, answered) }
        }
    }
  }

  older = copy @road
  @road.take_settings(newer)
  @retime_waterings(older, now)
  @cut_deadlines(older.pace.drying_time() - newer.pace.drying_time())
}

// A watering is judged by when it's due, so that has to go by the road file that's now in force.
fn Works.retime_waterings(edit self, older: Road, now: Moment) {
  for edit unit in @units {
    if edit unit.order is some(order) and order.job is :water(_, _) {
      order.retime(older, @road, unit.km, now)
    }
  }
}

// A deadline is never put back, since it may be the time when rain began.
fn Works.cut_deadlines(edit self, cut: Duration) {
  sooner = max(0s, cut)
  for i in 0..@stages.size {
    if @stages[i] is :wet(roll_by) { @stages[i] = :wet(roll_by - sooner) }
  }
}

// Takes `half_width` from a newer road file, for the stretches that aren't begun.
pub fn Works.revise_widths(edit self, newer: Road) {
  for i in 0..@stages.size {
    (was, stretch) = (@road.stretches[i], newer.stretches.get(i) else return)
    is_same = stretch.has_same_ends(was)
      and stretch.loads == was.loads
      and stretch.has_diversion == was.has_diversion
    if is_same and @stages[i] is :untouched { @road.stretches[i] = stretch }
  }
}

// Returns the begun stretches whose `half_width` a newer road file would change.
pub fn Works.width_conflicts(self, newer: Road) -> List<Size> {
  var found = List<Size>()
  for i, was in @road.stretches {
    stretch = newer.stretches.get(i) else break
    is_changed = stretch.has_same_ends(was) and stretch.half_width != was.half_width
    if is_changed and @stages[i] is not :untouched { found.push(i) }
  }

  found
}

// ## Sides

// Returns the side that's being worked or comes next, or none if the stretch is worked whole.
pub fn Works.side_in_hand(self, stretch: Size) -> Side? {
  if not @road.stretches[stretch].half_width { return none }
  if @finished_lefts.has(stretch) { :right } else { :left }
}

// Returns the half-width stretch whose side in hand would get its first shaping from this job.
pub fn Works.side_begun_by(self, job: Job) -> Size? {
  :shape(i) = job else return none
  if @road.stretches[i].half_width and @stages[i] is :untouched | :half_finished { i } else { none }
}

// ## Counting gravel
// Loads are "lacking" until they're tipped, and are "to send" until a tipper is ordered to tip
// them. "Side" means the side in hand, or all of a stretch that's worked whole. "Stretch" means
// both sides.

// Returns how many loads the side in hand takes, or the stretch if it's worked whole.
pub fn Works.loads_needed(self, stretch: Size) -> Int {
  @road.stretches[stretch].loads_for(@side_in_hand(stretch))
}

// Returns how many of those have been spread.
pub fn Works.loads_spread(self, stretch: Size) -> Int {
  Int(@ledger.spread[stretch]) - (@finished_lefts.get(stretch) else 0)
}

pub fn Works.loads_lacking_on_side(self, stretch: Size) -> Int {
  @loads_needed(stretch) - @loads_spread(stretch) - @ledger.heaped[stretch]
}

pub fn Works.loads_lacking_on_stretch(self, stretch: Size) -> Int {
  @road.stretches[stretch].loads - @ledger.loads_on(stretch)
}

pub fn Works.loads_to_send_to_side(self, stretch: Size) -> Int {
  @loads_lacking_on_side(stretch) - @units.count(unit => unit.job() == :tip(stretch))
}

pub fn Works.loads_to_send_to_stretch(self, stretch: Size) -> Int {
  is_on_left = @side_in_hand(stretch) is some(:left)
  for_right_side = if is_on_left { @road.stretches[stretch].loads_for(:right) } else { 0 }
  @loads_to_send_to_side(stretch) + for_right_side
}

// Returns how many loads may be drawn from a pit in the whole job.
pub fn Works.pit_size(self, pit: Size) -> Int {
  if @recounts.get(pit) is some(loads) { Int(loads) } else { @road.pits[pit].loads }
}

pub fn Works.loads_left(self, pit: Size) -> Int {
  if @empty_pits.has(pit) { 0 } else { @pit_size(pit) - @ledger.drawn[pit] }
}

pub fn Works.loads_in_pits(self) -> Int {
  var total = 0
  for pit in 0..@road.pits.size { total += @loads_left(pit) }
  total
}

// ## Traffic

pub fn Works.is_closed(self, stretch: Size) -> Bool {
  claim if @road.stretches[stretch].half_width { not result }

  @stages[stretch].is_under_work() and @road.stretches[stretch].closes_for_work()
}

pub fn Works.is_one_lane(self, stretch: Size) -> Bool {
  claim result == has_one_lane(@road.stretches[stretch], @stages[stretch])

  @stages[stretch].is_under_work() and @road.stretches[stretch].half_width
}

// Returns whether work on a stretch has to wait, since vehicles would have nowhere to pass.
pub fn Works.waits_for_neighbor(self, stretch: Size) -> Bool {
  @road.stretches[stretch].half_width and any i, other in @road.stretches {
    @is_one_lane(i) and other.touches(@road.stretches[stretch])
  }
}

// Returns whether the road between two places is open, and would be if `closing` were under work.
pub fn Works.is_clear(self, a: Km, b: Km, closing: Size? = none) -> Bool {
  claim if result { is_passable(@road.stretches, @stages, a, b) }
  claim if result and closing is some(i) and i < @stages.size {
    keeps_off(@road.stretches[i], a, b)
  }

  every i, stretch in @road.stretches {
    not stretch.closes_for_work()
      or not stretch.lies_between(a, b)
      or not (@stages[i].is_under_work() or closing == i)
  }
}

fn Works.has_truck_bound_through(self, stretch: Size) -> Bool {
  any crew, unit in @units {
    @road.crews[crew].machine.is_truck
      and unit.order is some(order)
      and @road.stretches[stretch].lies_between(unit.km, order.to)
  }
}

fn Works.leaves_ways_out(self, closing: Size) -> Bool {
  @road.villages.all(village => {
    @road.junctions.any(junction => @is_clear(village.km, junction.km, closing))
  })
}

// ## Giving orders

pub type Refusal =
  | after_hours  // or during lunch
  | raining
  | wrong_machine
  | crew_busy  // or broken down
  | not_ready
  | no_roller_in_time
  | way_closed
  | truck_on_its_way
  | cuts_off_village
  | nowhere_to_pass

pub fn Unit.job(self) -> Job? { @order?.job }

// Returns whether a crew can work, has no order, and isn't being kept to roll after a watering.
pub fn Works.is_free(self, crew: Size) -> Bool {
  not @units[crew].is_down
    and @units[crew].order is none
    and not @units.any(unit => unit.job() is some(:water(_, roller)) and roller == crew)
}

pub fn Works.is_worked_on(self, stretch: Size) -> Bool {
  @units.any(unit => unit.order is some(order) and order.job.stretch() == stretch)
}

pub fn Works.is_ready_to_water(self, stretch: Size) -> Bool {
  @stages[stretch] is :shaped and @loads_spread(stretch) >= @loads_needed(stretch)
}

// Returns whether the crew and the stretch are both at the point where this job comes next.
fn Works.is_ready_for(self, crew: Size, job: Job) -> Bool {
  match job {
    :shape(i) => @stages[i] is :untouched | :half_finished | :shaping | :rutted | :washed_out
      and not @is_worked_on(i)
    :load(pit) => not @ledger.is_loaded(crew) and @loads_left(pit) > 0
    :tip(i) => @ledger.is_loaded(crew)
      and @stages[i] is :shaped | :heaped
      and @loads_to_send_to_side(i) > 0
      and @units.all(unit => unit.job() != :spread(i))
      and not @may_be_rutted(i)
    :stockpile => @ledger.is_loaded(crew)
    :spread(i) => @stages[i] is :heaped and not @is_worked_on(i)
    :fill(_) => not @units[crew].has_water
    :water(i, _) => @units[crew].has_water and @is_ready_to_water(i)
    :approach(_) => true
    :bring_water(_) => @units[crew].has_water
    :roll(i) => @stages[i] is :wet(_) and not @is_worked_on(i)
  }
}

fn Works.is_in_time(self, crew: Size, job: Job, now: Moment) -> Bool {
  from = @units[crew].km
  match job {
    :water(i, roller) => @road.crews[roller].machine is :roller
      and @is_free(roller)
      and is_rolled_in_time(@road, i, @units[roller].km, job.time_allowed(@road, from), now)

    // The water has been spent, so any roller that could still make it is worth sending.
    :roll(i) =>
      @stages[i] is :wet(roll_by) and @road.hours.after(now, job.duration(@road, from)) <= roll_by
    else => true
  }
}

// Returns why a crew can't be given this job now, or none if it can.
pub fn Works.refusal(self, crew: Size, job: Job, now: Moment) -> Refusal? {
  claim if result is none and @road.crews[crew].machine is :tipper | :bowser {
    is_passable(@road.stretches, @stages, @units[crew].km, job.destination(@road, @units[crew].km))
  }

  claim if result is none and job.stretch() is some(i) { @can_spare(i) }

  // Work that takes a lane is only allowed while the stretches on either side have both of theirs.
  claim if result is none and job.stretch() is some(i) and @road.stretches[i].half_width {
    every j, other in @road.stretches {
      if other.from_km == @road.stretches[i].to_km or other.to_km == @road.stretches[i].from_km {
        not has_one_lane(other, @stages[j])
      }
    }
  }

  // A watering is never refused for lack of time if a free roller has enough.
  claim if result == :no_roller_in_time and job is :water(i, roller) and is_on_calendar(now) {
    @road.crews[roller].machine is not :roller
      or not @is_free(roller)
      or not leaves_time_to_roll(@road, @road.stretches[i], @units[crew].km, @units[roller].km, now)
  }

  unit = @units[crew]
  machine = @road.crews[crew].machine
  if not @road.hours.is_working(now) { return :after_hours }
  if @is_raining { return :raining }
  if machine != job.machine() { return :wrong_machine }
  if not @is_free(crew) { return :crew_busy }
  if not @is_ready_for(crew, job) { return :not_ready }
  if not @is_in_time(crew, job, now) { return :no_roller_in_time }
  if machine.is_truck and not @is_clear(unit.km, job.destination(@road, unit.km)) {
    return :way_closed
  }

  if job.stretch() is some(stretch) and @road.stretches[stretch].closes_for_work() {
    if @has_truck_bound_through(stretch) { return :truck_on_its_way }
    if not @leaves_ways_out(stretch) { return :cuts_off_village }
  }

  if job.stretch() is some(stretch) and @waits_for_neighbor(stretch) { return :nowhere_to_pass }

  none
}

// A stretch closes, and a truck's way is held open, from the order until the crew's reply, however
// late that is. So the rules hold whenever the crew really acts.
pub fn Works.give(edit self, crew: Size, job: Job, now: Moment) -> Order {
  // Watering is ordered only if a working roller has nothing else to do, and can drive there and
  // roll the whole stretch in less time than it takes to dry.
  claim if succeeds and job is :water(i, roller) {
    @road.crews[roller].machine is :roller
      and not @units[roller].is_down
      and @units[roller].order is none
      and (every other, unit in @units {
        if unit.job() is some(:water(_, kept)) and other != crew { kept != roller }
      })
      and can_roll_before_dry(@road, @road.stretches[i], @units[roller].km)
  }

  // There's also time for the texts, and for all of it to be done before the day ends.
  claim if succeeds and job is :water(i, roller) and is_on_calendar(now) {
    leaves_time_to_roll(@road, @road.stretches[i], @units[crew].km, @units[roller].km, now)
  }

  // The time of an order is kept, so that a new road file can time it again.
  claim if succeeds { result.given_at == now }

  // A watering is due once its text has had time to arrive, and the bowser to do it.
  claim if succeeds and job is :water(i, _) and is_on_calendar(now) {
    minutes = minutes_until_watered(@road.pace, @road.stretches[i], @units[crew].km)
    time_outside_lunch(@road.hours, now, result.due) == micros(minutes)
  }

  // No order is given during lunch, and none is due until its crew has had all its time outside it.
  claim if is_at_lunch(@road.hours, now) and is_on_calendar(now) { fails }
  claim if succeeds and is_on_calendar(now) {
    allowed = job.time_allowed(@road, @units[crew].km)
    if is_within_centuries(allowed) {
      time_outside_lunch(@road.hours, now, result.due) == allowed.micros()
    }
  }

  claim if (old self).wastes_no_water() and is_on_calendar(now) { @wastes_no_water() }

  // A roller that's being kept for a watering isn't sent anywhere else.
  claim if succeeds {
    every unit in old @units {
      if unit.job() is some(:water(_, kept)) { kept != crew }
    }
  }

  // An order is for the whole journey, from where the crew was to where the job is.
  claim if succeeds {
    @units[crew].order == result
      and @units[crew].km == (old @units)[crew].km
      and result.job == job
      and leads_to_job(@road, job, @units[crew].km, result.to)
  }

  // No load is ordered onto a stretch or a side that's rutted.
  claim if succeeds and job is :tip(i) { not (old self).is_rutted(i) }

  // No load is ordered from a pit that's found empty, or beyond its latest count.
  claim if succeeds and job is :load(pit) {
    not @empty_pits.has(pit)
      and if @recounts.get(pit) is some(count) {
        @ledger.drawn[pit] <= count
      } else {
        @ledger.drawn[pit] <= @road.pits[pit].loads
      }
  }

  // No load is ordered without being entered against its pit, and no other order enters one.
  claim if succeeds and job is :load(pit) { @ledger.drawn[pit] == (old @ledger).drawn[pit] + 1 }
  claim every pit, count in @ledger.drawn {
    if job != :load(pit) { count == (old @ledger).drawn[pit] }
  }

  claim if fails { identical(self, old self) }

  if @refusal(crew, job, now) is some(reason) { fail reason }

  from = @units[crew].km
  order = Order {
    number: @orders_given + 1,
    job,
    to: job.destination(@road, from),
    due: @road.hours.after(now, job.time_allowed(@road, from)),
    given_at: now,
  }

  if job is :water(i, roller) {
    spec rolling = minutes_until_rolled(@road.pace, @road.stretches[i], @units[roller].km)
    proof room_lasts(@road, now, job.time_allowed(@road, from), rolling)
  }

  match job {
    :shape(i) => @stages[i] = :shaping
    :load(pit) => @ledger.draw(crew, pit)
    :tip(i) => @stages[i] = :heaped
    :water(i, _) => @stages[i] = :watering
    :stockpile | :spread(_) | :fill(_) | :approach(_) | :bring_water(_) | :roll(_) => {}
  }

  @orders_given = order.number
  @units[crew].order = order
  order
}

// ## What crews report

// Records that a crew finished its order at the time `at`.
pub fn Works.complete(edit self, crew: Size, at: Moment) {
  // A stretch only becomes finished by being rolled before it dries.
  claim every i, stage in @stages {
    if stage is :finished and (old @stages)[i] is not :finished {
      (old @units)[crew].job() == :roll(i) and (old @stages)[i] is :wet(roll_by) and at <= roll_by
    }
  }

  // So does a left side, once, and with the gravel that's then spread. Work only moves to the right
  // when no order and no heap is left on the stretch.
  claim every i, stage in @stages {
    if @finished_lefts.get(i) != (old @finished_lefts).get(i) {
      not (old @finished_lefts).has(i)
        and (old @units)[crew].job() == :roll(i)
        and (old @stages)[i] is :wet(roll_by)
        and at <= roll_by
        and stage is :half_finished
        and @finished_lefts.get(i) == @ledger.spread[i]
        and @ledger.heaped[i] == 0
        and not @is_worked_on(i)
    }
  }

  // A stretch only gets a deadline from its bowser's answer, if no rain fell since the order.
  // That's never more than the drying time after the answer.
  claim every i, stage in @stages {
    if stage is :wet(roll_by) and stage != (old @stages)[i] {
      (old @units)[crew].order is some(order)
        and order.job is :water(watered, _)
        and watered == i
        and not @is_raining
        and not order.has_outlasted_rain
        and if is_on_calendar(at) {
          roll_by.micros() <= at.micros() + micros(@road.pace.drying_minutes)
        }
    }
  }

  // A dry-weather watering always gets a deadline, and exactly the one that's due.
  claim if (old @units)[crew].order is some(order) and order.job is :water(i, _) {
    if not @is_raining and not order.has_outlasted_rain {
      @stages[i] is :wet(roll_by) and is_deadline_for(@road, order, at, roll_by)
    }
  }

  // A stretch that's rolled by its deadline is finished, unless that was only its left side.
  claim if (old @units)[crew].job() is some(:roll(i)) and (old @stages)[i] is :wet(roll_by) {
    is_left = @road.stretches[i].half_width and not (old @finished_lefts).has(i)
    if at <= roll_by {
      @stages[i] == if is_left { :half_finished } else { :finished }
    }
  }

  // A half-shaped stretch is only opened by its own grader's answer, and a wet one by being
  // finished.
  claim every i, stage in @stages {
    if (old @stages)[i] is :shaping and stage is not :shaping {
      (old @units)[crew].job() == :shape(i)
    }
  }

  claim every i, stage in @stages {
    if (old @stages)[i] is :wet(_) { stage is :wet(_) | :half_finished | :finished }
  }

  // Its next journey begins where this one ended.
  claim (old @units)[crew].order?.to == @units[crew].km

  order = @units[crew].order else panic("the crew has an order")
  @units[crew].order = none
  @units[crew].km = order.to
  match order.job {
    :shape(i) => @stages[i] = :shaped
    :load(_) | :approach(_) | :bring_water(_) => {}
    :tip(i) => @ledger.tip(crew, i)
    :stockpile => @ledger.stockpile(crew, order.to)
    :spread(i) => {
      @ledger.spread_heaps(i)
      @stages[i] = :shaped
      if order.has_outlasted_rain { @rut_if_bare(i) }
    }
    :fill(_) => @units[crew].has_water = true

    // The water may have gone on before the rain, so then the stretch is left for `reopen_if_dry`.
    :water(i, _) => {
      @units[crew].has_water = false
      if not @has_rained_on(order) { @stages[i] = :wet(order.dry_time(@road, at)) }
    }

    // One that was rolled too late is left for `reopen_if_dry`.
    :roll(i) => if @stages[i] is :wet(roll_by) and at <= roll_by {
      if @side_in_hand(i) is some(:left) {
        @finished_lefts[i] = @ledger.spread[i]
        @stages[i] = :half_finished
      } else {
        @stages[i] = :finished
      }
    }
  }
}

// Records that a tipper got to its pit, and found no gravel there.
pub fn Works.find_pit_empty(edit self, crew: Size) {
  claim (old @units)[crew].order?.to == @units[crew].km

  order = @units[crew].order else panic("the crew has an order")
  :load(pit) = order.job else panic("the order is to load")
  @units[crew].order = none
  @units[crew].km = order.to
  @ledger.undo_draw(crew)
  @empty_pits.add(pit)
}

// Records that a pit has so many loads beyond those that are drawn, whatever was on record.
pub fn Works.recount(edit self, pit: Size, loads: Loads) {
  claim @loads_left(pit) == loads and not @empty_pits.has(pit)
  claim every other, _ in @road.pits {
    if other != pit { @loads_left(other) == (old self).loads_left(other) }
  }

  @recounts[pit] = @ledger.drawn[pit] + u32(loads)
  @empty_pits.swap_remove(pit)
}

// The crew's order is dropped. A stretch that it was working on may be half done, so it stays
// closed.
pub fn Works.break_down(edit self, crew: Size) {
  @drop_order(crew)
  @units[crew].is_down = true
}

fn Works.drop_order(edit self, crew: Size) {
  order = @units[crew].order.take() else return
  if order.has_outlasted_rain and order.job.stretch() is some(i) { @rut_if_bare(i) }
}

// Returns whether a crew has to say where it is before it can have another order.
pub fn Unit.is_adrift(self) -> Bool { @is_down or @order?.is_called_off == true }

// Records that a crew which was adrift is waiting at `km`, and whether its truck is full.
pub fn Works.mark_ready(edit self, crew: Size, km: Km, is_full: Bool) {
  require @units[crew].is_adrift()
  claim @units[crew].km == km

  @drop_order(crew)
  @units[crew] = Unit { km, has_water: is_full and @road.crews[crew].machine is :bowser }
  if @ledger.is_loaded(crew) and not is_full { @ledger.lose(crew, km) }
}

// ## Rain

// Soaked gravel can't be rolled, so rain ends the time for rolling just as drying does.
pub fn Works.start_rain(edit self, at: Moment) {
  claim @is_raining
  claim every stage in @stages {
    if stage is :wet(roll_by) { roll_by <= at }
  }

  @is_raining = true
  for i in 0..@stages.size {
    if @stages[i] is :wet(roll_by) { @stages[i] = :wet(min(roll_by, at)) }
  }
}

pub fn Works.end_rain(edit self) {
  claim not @is_raining

  for edit unit in @units {
    if edit unit.order is some(order) { order.has_outlasted_rain = true }
  }

  for i in 0..@stages.size {
    invariant every earlier in 0..i {
      if @stages[earlier] is :shaped | :heaped and @is_bare(earlier) { @is_worked_on(earlier) }
    }

    @rut_if_bare(i)
  }

  @is_raining = false
}

fn Works.has_rained_on(self, order: Order) -> Bool { @is_raining or order.has_outlasted_rain }

// ## Ruts
// Rain ruts a shaped stretch or side that's bare, and it then has to be shaped again before any
// load is ordered onto it. Nothing is ordered during rain, so this is first decided when the rain
// ends.
// - If no order is out on the stretch, `rut_if_bare` marks it. One that was `shaped` becomes
//   `rutted`, and stays open. One that was `heaped`, for loads that never came, becomes
//   `washed_out`, and stays under work, since a broken tipper may have dropped its load there.
// - If an order from before the rain is still out, a load may yet turn out to be on the stretch. It
//   stays `heaped`, and `may_be_rutted` keeps new loads off it. `rut_if_bare` is called again when
//   such an order ends without bringing a load.
// The claims' word for all three states is `is_rutted`.

fn Works.is_bare(self, stretch: Size) -> Bool {
  @ledger.heaped[stretch] == 0 and @loads_spread(stretch) == 0
}

// Returns whether a stretch will have to be shaped again, unless a load that was ordered before the
// rain turns out to have been tipped.
fn Works.may_be_rutted(self, stretch: Size) -> Bool {
  @is_bare(stretch)
    and @units.any(
      unit => unit.order is some(order)
        and order.job.stretch() == stretch
        and order.has_outlasted_rain
    )
}

// This leaves a stretch alone until the last order on it has ended.
fn Works.rut_if_bare(edit self, stretch: Size) {
  if not @is_bare(stretch) or @is_worked_on(stretch) { return }

  match @stages[stretch] {
    :shaped => @stages[stretch] = :rutted
    :heaped => @stages[stretch] = :washed_out
    else => {}
  }
}

// ## Second thoughts

pub spec fn Works.wastes_no_water(self) -> Bool {
  every crew, _ in @units { @has_no_futile_watering(crew) }
}

// Says that a crew has no watering that's going to waste, unless it has been called off. No rain
// has fallen on it, and its roller is working and could finish in time from where it is, by today's
// pace.
pub spec fn Works.has_no_futile_watering(self, crew: Size) -> Bool {
  some(order) = @units.get(crew)?.order else return true
  :water(i, roller) = order.job else return true
  if order.is_called_off or not is_on_calendar(order.due) { return true }
  if roller >= @units.size { return false }

  rolling = minutes_until_rolled(@road.pace, @road.stretches[i], @units[roller].km)
  not (@is_raining or order.has_outlasted_rain or @units[roller].is_down)
    and has_room_for(@road, order.due, 0, rolling)
}

// Returns whether a crew's order could no longer lead to a stretch that's rolled in time, even if
// the crew began it at once.
pub fn Works.is_futile(self, crew: Size, now: Moment) -> Bool {
  claim result or @has_no_futile_watering(crew)

  order = @units[crew].order else return false
  match order.job {
    :water(i, roller) => @has_rained_on(order)
      or @units[roller].is_down
      or not order.still_fits(@road, i, @units[crew].km, @units[roller].km)
    :roll(i) => @stages[i] is :wet(roll_by) and now > roll_by
    else => false
  }
}

// Returns whether a crew has a watering that would be overdue, or leave no time to roll, if it were
// only begun now.
pub fn Works.is_too_late_to_begin(self, crew: Size, now: Moment) -> Bool {
  order = @units[crew].order else return false
  :water(i, roller) = order.job else return false
  duration = order.job.duration(@road, @units[crew].km)
  @road.hours.after(now, duration) > order.overdue_at(@road)
    or not is_rolled_in_time(@road, i, @units[roller].km, duration, now)
}

pub fn Works.call_off(edit self, crew: Size) {
  order = @units[crew].order else panic("the crew has an order")
  @units[crew].order = Order { ..order, is_called_off: true }
}

// Reopens a stretch whose watering came to nothing, so that it will be watered again. Returns
// whether it did.
pub fn Works.reopen_if_dry(edit self, stretch: Size, now: Moment) -> Bool {
  claim every i, stage in @stages {
    if (old @stages)[i] is :wet(roll_by) and now <= roll_by { stage is :wet(_) }
  }

  if @is_worked_on(stretch) { return false }

  has_dried = match @stages[stretch] {
    :watering => true  // The bowser stopped partway, or it rained.
    :wet(roll_by) => now > roll_by
    else => false
  }

  if has_dried { @stages[stretch] = :shaped }
  has_dried
}
