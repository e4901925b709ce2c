// The words of an order. Each can be followed without any earlier text, as those may have been
// lost.
import printf
import time
import ./jobs { Order }
import ./road { Road, km_text }
import ./works { Works }

pub fn order_text(works: Works, crew: Size, order: Order) -> Text {
  (number, from) = (order.number, works.units[crew].km)
  heading = "{works.road.crews[crew].name} order {number}"
  if order.is_called_off {
    return "{heading} is called off. If it's done, reply DONE {number}. If not, stop and {how_to_send_ready(works, crew)}"
  }

  journey = if from == order.to {
    "At km {km_text(from)},"
  } else {
    "Go from km {km_text(from)} to km {km_text(order.to)} and"
  }

  if_empty = if order.job is :load(_) { ", or EMPTY {number} if there's no gravel" } else { "" }
  "{heading}: {journey} {work_text(works, order)}. Reply DONE {number}{if_empty}"
}

fn work_text(works: Works, order: Order) -> Text {
  road = works.road
  back = "then wait at km {km_text(order.to)}"
  match order.job {
    :shape(i) => "shape {name_in_hand(works, i)}, {back}"
    :load(pit) => "load at {road.pits[pit].name}"
    :tip(i) => "tip on {name_in_hand(works, i)}, {back}"
    :stockpile => "stockpile your load off the road"
    :spread(i) => "spread the gravel on {name_in_hand(works, i)}, {back}"
    :fill(point) => "fill up at {road.water_points[point].name}"
    :water(i, _) => "water {name_in_hand(works, i)}, {back}"
    :approach(_) | :bring_water(_) => "stand by"
    :roll(i) => "roll {name_in_hand(works, i)}{deadline_text(works, i)}, {back}"
  }
}

// Names the side in hand, or the stretch if it's worked whole.
pub fn name_in_hand(works: Works, stretch: Size) -> Text {
  works.road.stretch_name(stretch, works.side_in_hand(stretch))
}

fn deadline_text(works: Works, stretch: Size) -> Text {
  :wet(roll_by) = works.stages[stretch] else panic("a stretch that's being rolled is wet")
  " by {works.road.hours.clock_text(roll_by)}"
}

pub fn how_to_send_ready(works: Works, crew: Size) -> Text {
  may_be_full = works.ledger.is_loaded(crew) or works.road.crews[crew].machine is :bowser
  if may_be_full {
    "reply READY (your km) FULL, or READY (your km) EMPTY"
  } else {
    "reply READY (your km)"
  }
}

// Returns a text as a line for the operator's screen, with the local time.
pub fn log_line(road: Road, at: Moment, heading: Str, text: Str) -> Text {
  date = time.date(at + 1h * road.hours.utc_offset)
  words = printf.replace_control_chars(text.words().list().join(" "))
  "{date} {road.hours.clock_text(at)} {heading}: {words}"
}
