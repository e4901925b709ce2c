// Plays a whole job through with imaginary crews, so that a supervisor can see how it might go.
import random
import ./desk { Desk }
import ./jobs { Order }
import ./outbox { Party }
import ./road { Road, km_text }
import ./wording { log_line }
import ./works { Works }

pub type Percent = Int where 0 <= it <= 50

data Planned { at: Moment, from: Party, text: Text }

type Cast {
  rng: random.Rng,
  mishaps: Percent,
  planned: List<Planned> = [],
  taken_up: Set<Int> = Set(),  // the orders that crews have read
}

// Passes each text to `show`, and returns how things stand at the end. `mishaps` is the share of
// orders that meet with a lost text, a breakdown or rain.
pub fn rehearse(road: Road, start: Moment, mishaps: Percent, seed: Int, show: fn(Str)) -> Works {
  var desk = Desk.new(road, start), cast = Cast { rng: random.new(seed), mishaps }, now = start
  loop {
    for reply in cast.take_due(now) {
      show(log_line(road, now, "from {reply.from.name(road)}", reply.text))
      desk.hear(reply.from.phone(road), reply.text, now)
    }

    desk.direct(now)
    ending = desk.ending(now)
    if ending is some(reason) { desk.close(reason) }

    for text in copy desk.outbox.waiting {
      show(log_line(road, now, "to {text.to.name(road)}", text.text))
      desk.mark_sent(text.id)
      if text.order is not none and text.to is :crew(crew) {
        cast.read_order(desk.works, crew, now)
      }
    }

    if ending is not none { return desk.works }
    now += 1m
  }
}

fn Cast.take_due(edit self, now: Moment) -> List<Planned> {
  due = @planned.filter(reply => reply.at <= now)
  @planned.retain(reply => reply.at > now)
  due
}

fn Cast.plan(edit self, at: Moment, from: Party, text: Str) {
  @planned.push(Planned { at, from, text })
}

fn Cast.minutes(edit self, low: Int, high: Int) -> Duration { 1m * @rng.between(low, high) }

fn Cast.read_order(edit self, works: Works, crew: Size, now: Moment) {
  order = works.units[crew].order else panic("an order's text is withdrawn when it ends")
  hours = works.road.hours
  if @taken_up.has(order.number) { return }
  if order.is_called_off {
    return @plan(hours.after(now, 2m), :crew(crew), ready_text(works, crew, order))
  }

  mishap = if @rng.below(100) < @mishaps { @rng.below(10) } else { none }
  if mishap is some(0..=5) { return }  // The text is lost.

  @taken_up.add(order.number)
  start = hours.after(now, @minutes(1, works.road.pace.reply_minutes))
  if mishap is some(6..=8) {
    @plan(start, :crew(crew), "DOWN")
    @plan(hours.after(start, @minutes(30, 300)), :crew(crew), ready_text(works, crew, order))
    return
  }

  if mishap is some(9) and not works.is_raining {
    @plan(start, :crew(crew), "RAIN")
    @plan(start + @minutes(60, 360), :supervisor, "DRY")
  }

  duration = order.job.duration(works.road, works.units[crew].km)
  @plan(hours.after(start, duration), :crew(crew), "DONE {order.number}")
}

// The crew is still where it set out from.
fn ready_text(works: Works, crew: Size, order: Order) -> Text {
  cargo = match order.job {
    :tip(_) | :stockpile | :bring_water(_) | :water(_, _) => " FULL"
    :load(_) | :fill(_) => " EMPTY"
    :shape(_) | :spread(_) | :approach(_) | :roll(_) => ""
  }

  "READY {km_text(works.units[crew].km)}{cargo}"
}
