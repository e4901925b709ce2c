// The account of the work: finished stretches, gravel used, and places that need attention.
import ./obstacles { obstacle }
import ./road { km_text }
import ./works { Works }

pub fn full_report(works: Works) -> Text {
  road = works.road
  var text = "{road.name}: {progress(works)}\n"
  for i, stage in works.stages {
    if stage is :finished {
      text += "  {road.stretch_name(i)}, {loads(works.ledger.spread[i])}\n"
    }
  }

  text += "{gravel(works)}\n"
  for i, pit in road.pits {
    note = if works.empty_pits.has(i) { ", then found empty" } else { "" }
    drawn = Int(works.ledger.drawn[i]).with_commas()
    text += "  {pit.name}: {drawn} of {loads(works.pit_size(i))}{note}\n"
  }

  places = attention(works)
  text += if places.is_empty() { "Nothing needs attention.\n" } else { "Needs attention:\n" }
  for place in places { text += "  {place}\n" }
  text
}

// A version that's short enough to text.
pub fn summary(works: Works) -> Text {
  var down = List<Text>()
  for i, crew in works.road.crews {
    if works.units[i].is_down { down.push(crew.name) }
  }

  var text = "{progress(works)}. {gravel(works)}."
  if works.road.list_stretches(i => works.is_closed(i)) is some(names) {
    text += " Closed: {names}."
  }

  if works.road.list_stretches(i => works.is_one_lane(i)) is some(names) {
    text += " One lane: {names}."
  }

  if not down.is_empty() { text += " Down: {down.join(" ")}." }
  if works.is_raining { text += " Stopped for rain." }
  text
}

fn loads(count: Int) -> Text { count.with_noun("load", "loads") }

fn progress(works: Works) -> Text {
  finished = works.stages.count(stage => stage is :finished)
  "{finished} of {works.stages.size.with_noun("stretch", "stretches")} finished"
}

fn gravel(works: Works) -> Text {
  totals = works.ledger.totals()
  "{loads(totals.drawn)} drawn: {totals.spread.with_commas()} spread, {totals.stockpiled.with_commas()} stockpiled, "
    + "{totals.unaccounted.with_commas()} unaccounted for"
}

// Returns a line for each thing that someone has to see to.
pub fn attention(works: Works) -> List<Text> {
  road = works.road
  var lines = List<Text>()
  for i in 0..works.stages.size {
    state = unfinished_state(works, i) else continue
    shortage = if lacks_gravel(works, i) { ", and the pits can't supply it" } else { "" }
    advice = if obstacle(road, i) is some(found) { "; {found.advice(road)}" } else { "" }
    lines.push(
      "{road.stretch_name(i)}{traffic_note(works, i)}: {side_heading(works, i)}{state}{shortage}{advice}"
    )
  }

  for stray in works.ledger.stockpiled {
    lines.push("km {km_text(stray.km)}: a load from {road.pits[stray.pit].name} is stockpiled")
  }

  for stray in works.ledger.lost {
    lines.push(
      "km {km_text(stray.km)}: {road.crews[stray.truck].name} was empty after a breakdown, so a "
        + "load ordered from {road.pits[stray.pit].name} is unaccounted for"
    )
  }

  for crew, unit in works.units {
    state = crew_state(works, crew) else continue
    lines.push("{road.crews[crew].name}, last at km {km_text(unit.km)}: {state}")
  }

  lines
}

fn traffic_note(works: Works, stretch: Size) -> Str {
  if works.is_closed(stretch) { return " is CLOSED" }
  if works.is_one_lane(stretch) { " is ONE LANE" } else { "" }
}

fn side_heading(works: Works, stretch: Size) -> Str {
  match works.side_in_hand(stretch) {
    some(:left) if works.stages[stretch] is not :untouched => "left side: "
    some(:right) => "left side finished; right side: "
    some(:left) | none => ""
  }
}

fn unfinished_state(works: Works, stretch: Size) -> Text? {
  spread = "{works.loads_spread(stretch)} of {loads(works.loads_needed(stretch))} spread"
  match works.stages[stretch] {
    :untouched | :half_finished => "not begun"
    :shaping => "partly shaped"
    :shaped if works.is_ready_to_water(stretch) => "{spread}, still to be watered and rolled"
    :shaped => "shaped, {spread}"
    :rutted | :washed_out => "rutted by rain, and to be shaped again"
    :heaped => "{spread}, and {works.ledger.heaped[stretch]} stockpiled on it in heaps"
    :watering | :wet(_) => "{spread}, watered or being watered, and not rolled"
    :finished => none
  }
}

// Loads on tippers, even broken ones, only count for a stretch that's begun.
fn lacks_gravel(works: Works, stretch: Size) -> Bool {
  on_tippers = if works.stages[stretch] is :untouched { 0 } else { works.ledger.loads_aboard() }
  works.loads_lacking_on_stretch(stretch) > works.loads_in_pits() + on_tippers
}

fn crew_state(works: Works, crew: Size) -> Text? {
  unit = works.units[crew]
  var facts = List<Text>()
  if unit.is_down { facts.push("broken down") }
  if unit.order is some(order) { facts.push("hasn't answered order {order.number}") }
  if works.ledger.aboard[crew] is some(pit) {
    facts.push("its load from {works.road.pits[pit].name} is unaccounted for")
  }

  if facts.is_empty() { none } else { facts.join("; ") }
}
