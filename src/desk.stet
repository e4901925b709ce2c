// The dispatcher's desk. Texts and the time come in, and texts go out. It uses no ports, so a real
// job and a rehearsal both run on it. This file has its state and its round of work, and each part
// in desk/ has one of its jobs.
part desk/chasing, desk/ending, desk/hearing, desk/orders, desk/rain, desk/watering

import json { Json }
import ./jobs { Job, Order, Stage, is_deadline_for }
import ./ledger { Ledger }
import ./outbox { Outbox, Party, everyone, party_of }
import ./planner { Assignment, Outlook, next_assignment }
import ./replies { Count, Reply, Report }
import ./report
import ./road {
  Hours, Km, Road, Side, Thousandths, is_at_lunch, is_on_calendar, is_within_centuries, km_text,
  micros, time_outside_lunch,
}
import ./wording { how_to_send_ready, name_in_hand, order_text }
import ./works { Unit, Works, holds_course }

pub type Desk {
  pub readonly works: Works,
  pub readonly outbox: Outbox,
  last_heard: Moment,
  chases: Map<Size, Chase> = Map(),  // for each crew that has an order
  is_winding_down: Bool = false,
  attendance: Attendance = :at_work,
  rain_began: Moment? = none,  // while work is stopped for it
  reminded_of_rain: Moment? = none,
}
  // Only a text stops or restarts work for rain, or winds the job down.
  claim every pub method except [hear] {
    @works.is_raining == old @works.is_raining and @is_winding_down == old @is_winding_down
  }

  // Only a text moves a load that has been drawn, or strikes it off its pit.
  claim every pub method except [hear] { only_draws(old @works.ledger, @works.ledger) }

  // Only a text changes what a pit is taken to hold.
  claim every pub method except [hear] {
    @works.recounts == old @works.recounts and @works.empty_pits == old @works.empty_pits
  }

  // Only a text gives a stretch time to be rolled, or finishes it.
  claim every pub method except [hear] { gains_nothing(old @works.stages, @works.stages) }

  // Only a text moves work from one side of a stretch to the other.
  claim every pub method except [hear] { @works.finished_lefts == old @works.finished_lefts }

  // Only a text ends an order, or moves a crew. No time limit does.
  claim every pub method except [hear] { hold_course(old @works.units, @works.units) }

  // Only `direct` gives an order.
  claim every pub method except [direct] { @works.orders_given == old @works.orders_given }

pub Desk is Json {
  version = 2

  fn upgrade(take old: DeskV1) -> Desk {
    Desk {
      works: old.works,
      outbox: old.outbox,
      last_heard: old.last_heard,
      chases: old.chases,
      is_winding_down: old.is_winding_down,
      attendance: attendance_of(old.has_dismissed_crews, old.is_only_stockpiling),
      rain_began: old.rain_began,
      reminded_of_rain: old.reminded_of_rain,
    }
  }
}

pub fn Desk.new(road: Road, now: Moment) -> Desk {
  Desk { works: Works.new(road), outbox: Outbox.new(), last_heard: now }
}

// Returns whether just the crews with orders have chases, which only a damaged file could break.
pub fn Desk.chases_match_orders(self) -> Bool {
  @chases.size == @works.units.count(unit => unit.order is not none)
    and @chases.all((crew, _) => @works.units.get(crew)?.order is not none)
}

// Takes up the road file that a new run was given, as far as it may change.
pub fn Desk.revise(edit self, newer: Road, now: Moment) {
  older = copy @works.road
  @works.revise_widths(newer)
  @works.revise(newer, now)
  for crew in @chases.keys() { @revise_chase(crew, older, now) }
}

// Restarts the wait for an answer, when the program is run again.
pub fn Desk.begin_run(edit self, now: Moment) {
  // An older build didn't save the time of the RAIN, which was no later than this.
  if @works.is_raining and @rain_began is none { @rain_began = @last_heard }
  @last_heard = now
}

pub fn Desk.mark_sent(edit self, id: Int) { @outbox.remove(id) }

fn Desk.name(self, crew: Size) -> Text { @works.road.crews[crew].name }

// ## As time passes

// Calls off orders that have become futile, and reminds the supervisor of rain. This is all that
// may be done while the inbox can't be read, since a breakdown or rain could be waiting in it.
pub fn Desk.review(edit self, now: Moment) {
  claim @works.wastes_no_water()
  claim if is_lunch(@works.road, now) { lets_crews_eat(old self, self) }

  for crew in 0..@works.units.size {
    invariant every earlier in 0..crew { @works.has_no_futile_watering(earlier) }
    invariant every later in crew..@works.units.size {
      (old @works).units.get(later) == @works.units[later]
    }

    invariant lets_crews_eat(old self, self)

    @call_off_if_futile(crew, now)
  }

  @remind_of_rain(now)
}

// Does what's due, once every text that has come has been heard.
pub fn Desk.direct(edit self, now: Moment) {
  claim if is_on_calendar(now) { @works.wastes_no_water() }
  claim if is_lunch(@works.road, now) { lets_crews_eat(old self, self) }

  @review(now)
  for i in 0..@works.stages.size { @reopen_if_dry(i, now) }
  if not @works.is_raining {
    for crew in @chases.keys() { @chase_if_overdue(crew, now) }
  }

  while next_assignment(@works, @outlook(), now) is some(next) { @assign(next, now) }
}

// ## Jobs that older builds saved

type DeskV1 {
  works: Works,
  outbox: Outbox,
  last_heard: Moment,
  chases: Map<Size, Chase> = Map(),
  is_winding_down: Bool = false,
  has_dismissed_crews: Bool = false,
  is_only_stockpiling: Bool = false,
  rain_began: Moment? = none,
  reminded_of_rain: Moment? = none,
}

pub DeskV1 is Json

// Both flags were set if work had ended again after a stockpiling.
table attendance_of(has_dismissed_crews: Bool, is_only_stockpiling: Bool) -> Attendance {
  true  | _     => :sent_home
  false | true  => :only_stockpiling
  false | false => :at_work
}

// ## The claims' own words

spec fn hold_course(was: [Unit], units: [Unit]) -> Bool {
  every crew, unit in was { crew < units.size and holds_course(unit, units[crew]) }
}

// Says that no stretch or side is newly wet or finished, and that no deadline has been put back.
spec fn gains_nothing(was: [Stage], stages: [Stage]) -> Bool {
  stages.size == was.size and every i, stage in stages { is_no_gain(was[i], stage) }
}

spec fn is_no_gain(was: Stage, stage: Stage) -> Bool {
  match stage {
    :wet(roll_by) => was is :wet(earlier) and roll_by <= earlier
    :half_finished => was is :half_finished
    :finished => was is :finished
    :untouched | :shaping | :shaped | :rutted | :heaped | :washed_out | :watering => true
  }
}

spec fn only_draws(was: Ledger, ledger: Ledger) -> Bool {
  ledger.heaped == was.heaped
    and ledger.spread == was.spread
    and ledger.stockpiled == was.stockpiled
    and ledger.lost == was.lost
    and ledger.drawn.size == was.drawn.size
    and every pit, count in was.drawn { ledger.drawn[pit] >= count }
}

spec fn is_lunch(road: Road, now: Moment) -> Bool {
  is_on_calendar(now) and is_at_lunch(road.hours, now)
}

// Says that no order has been given and no reminder of rain, and that no crew has a new text unless
// its order has just been called off.
spec fn lets_crews_eat(was: Desk, desk: Desk) -> Bool {
  desk.works.orders_given == was.works.orders_given
    and desk.reminded_of_rain == was.reminded_of_rain
    and every text in desk.outbox.waiting {
      if text.to is :crew(crew) and not was.outbox.waiting.has(text) {
        was.works.units.get(crew)?.order?.is_called_off == false
          and desk.works.units.get(crew)?.order?.is_called_off == true
      }
    }
}
