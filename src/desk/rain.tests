import ../road { Hour, Stretch }
import ../samples { Few, lunch_hours, morning, one_o_clock, yard_road }

// ## The reminder to send DRY

test "a supervisor who forgets DRY is reminded each morning" {
  var desk = under_way()
  desk.text_from("T1", "RAIN")
  _ = desk.flush()
  reminder =
    "07:00 supervisor> Work is still stopped for rain. Send DRY when the ground is fit to work."
  expect desk.wait_in_silence(morning, morning + 48h, "DRY").map(text => text.line)
    == [reminder, reminder]
}

test "the day's reminder of rain waits for the end of lunch" {
  var desk = under_way(morning, lunch_hours())
  desk.text_from("T1", "RAIN")
  _ = desk.flush()
  texts = desk.wait_in_silence(one_o_clock + 24h, one_o_clock + 26h, "DRY")
  expect texts.map(text => text.line.first_bytes(22)) == ["14:00 supervisor> Work"]
}

test "a job that an older build stopped for rain has its reminders too" {
  var desk = under_way()
  desk.text_from("T1", "RAIN")
  _ = desk.flush()
  desk.rain_began = none
  (now, count) = each((morning + 1h, 0), (morning + 25h, 1))
  desk.begin_run(now)
  expect desk.wait_in_silence(now, now + 1h, "DRY").size == count
}

test "there's no reminder of rain once work has ended, unless GRAVEL carries it on" {
  var desk = left_short(true)
  desk.close(:nothing_more_to_do)
  desk.text_from("supervisor", "RAIN")
  _ = desk.flush()
  expect desk.wait_in_silence(morning + 24h, morning + 25h, "DRY").is_empty()
  desk.text_from("supervisor", "GRAVEL 1 Hill pit", morning + 25h)
  expect desk.wait_in_silence(morning + 25h, morning + 26h, "DRY").size == 1
}

type RainTurn =
  | rain
  | dry
  | hours_pass(Hour)  // with the program stopped
  | inbox_is_read
  | inbox_fails
  | restart(start: HalfDay)

test "each working day that starts in a stop for rain has one reminder, as soon as it can" (
  turns: List<RainTurn>,
) {
  var desk = under_way(), hours = Hours {}, hour = 8  // The first day's midnight is hour 0.
  var rain_hour: Int? = none, reminded_days = Set<Int>()
  for turn in turns.flat_map(turn => [turn, turn]) {
    now = morning + 1h * (hour - 8)
    match turn {
      :rain | :dry => {
        desk.text_from("supervisor", if turn is :rain { "RAIN" } else { "DRY" }, now)
        rain_hour = if turn is :rain { rain_hour else hour } else { none }
      }
      :hours_pass(count) => hour += count
      :restart(start) => {
        hours = Hours { start }
        desk.restart_with(hours, now)
      }
      :inbox_is_read | :inbox_fails => {
        if turn is :inbox_is_read { desk.direct(now) } else { desk.review(now) }
        is_due = rain_hour is some(began)
          and began < hour / 24 * 24 + hours.start
          and hours.start <= hour % 24 < hours.end
          and reminded_days.add(hour / 24)
        reminders =
          desk.flush().count(text => text.starts_with("supervisor> Work is still stopped"))
        expect reminders == if is_due { 1 } else { 0 }
      }
    }
  }
}

// ## Ruts

test "a stretch that rain has rutted is still begun, and is finished after FINISH" {
  var desk = with_just_enough_gravel(1)
  desk.direct(morning)
  for text in ["G1 DONE 1", "FINISH", "RAIN"] { desk.text_from("supervisor", text) }
  desk.text_from("T1", "DONE 2")
  desk.text_from("supervisor", "DRY")
  expect report.attention(desk.works)[0] == "S1 (km 0-0.5): rutted by rain, and to be shaped again"

  desk.work_until_idle()
  expect desk.works.stages[0] is :finished and desk.works.ledger.stockpiled.is_empty()
}

// Returns a job whose first load for this side of S1, or for all of it, has just been ordered.
fn about_to_tip(tippers: Size, side: Side? = none) -> Desk {
  stretch = Stretch { from_km: 0, to_km: 0.5, loads: 6, half_width: side is not none }
  var desk = Desk.new(yard_road([stretch], 1000, tippers), morning)
  _ = desk.work_until(works => works.side_in_hand(0) == side and works.stages[0] is :heaped)
  _ = desk.flush()
  desk
}

// Does what's due, and returns the orders that name S1.
fn Desk.next_orders(edit self) -> List<Text> {
  @direct(morning)
  @flush().filter(text => text.contains("S1 ") and text.contains("Reply DONE"))
}

test "a stretch is shaped again if rain fell on it and its first load never came" {
  var desk = about_to_tip(1, each(none, Side.left, Side.right))
  ready = each("T1 READY 0 FULL", "T1 READY 0 EMPTY")
  texts: List<Text> = each(
    ["RAIN", "T1 DOWN", ready, "DRY"],
    ["RAIN", "T1 DOWN", "DRY", ready],
    ["RAIN", "DRY", "T1 DOWN", ready],
    ["T1 DOWN", "RAIN", ready, "DRY"],
    ["T1 DOWN", "RAIN", "DRY", ready],
    ["T1 DOWN", ready, "RAIN", "DRY"],
  )
  for text in texts { desk.text_from("supervisor", text) }
  expect desk.works.is_closed(0) or desk.works.is_one_lane(0)

  [order] = desk.next_orders() else panic("one order names S1")
  expect order.starts_with("G1> ") and order.contains(" shape S1 ")
  desk.work_until_idle()
  expect desk.works.stages[0] is :finished
}

test "a stretch is shaped again if a grader was out in the rain to spread a load that never came" {
  var desk = about_to_tip(1)
  desk.text_from("T1", "DOWN")
  expect desk.next_orders()[0].contains(" spread the gravel on S1 ")
  for text in ["RAIN", "DRY", "T1 READY 0 FULL"] { desk.text_from("supervisor", text) }
  _ = desk.answer(0, morning)
  expect desk.next_orders()[0].contains(" shape S1 ")
}

test "a tipper's DONE after rain stands, and no other load is ordered until it comes" {
  var desk = about_to_tip(2)
  for text in ["RAIN", "DRY"] { desk.text_from("supervisor", text) }
  expect desk.answer(2, morning) == :load(0) and desk.next_orders().is_empty()
  expect desk.answer(1, morning) == :tip(0)
  expect desk.next_orders()[0].contains(" tip on S1 ")
  expect not desk.work_until(_ => false).any(text => text.contains(" shape S1 "))
}

type TipTurn =
  | rain
  | dry
  | answers(crew: Few)  // the grader, or one of three tippers
  | breaks(crew: Few)
  | is_mended(crew: Few, is_full: Bool)
  | inbox_ends

// What the supervisor would know of the side in hand from the texts alone.
type Surface { is_raining: Bool = false, state: State = :smooth }
type State = being_shaped | smooth | rutted | gravelled

fn Desk.take_tip_turn(edit self, edit surface: Surface, turn: TipTurn) {
  match turn {
    :rain | :dry => {
      @text_from("supervisor", if turn is :rain { "RAIN" } else { "DRY" })
      surface.is_raining = turn is :rain
    }
    :answers(crew) => match @answer(crew, morning) {
      some(:shape(_)) => surface.state = :smooth
      some(:tip(_)) => surface.state = :gravelled
      else => {}
    }
    :breaks(crew) => @text_from(@name(crew), "DOWN")
    :is_mended(crew, is_full) =>
      @text_from(@name(crew), "READY 0 {if is_full { "FULL" } else { "EMPTY" }}")
    :inbox_ends => {
      @restart_with(Hours {}, morning)
      for order in @next_orders() {
        if order.contains(" tip on ") { expect surface.state is :smooth | :gravelled }
        if order.contains(" shape ") {
          expect surface.state is :rutted | :being_shaped
          surface.state = :being_shaped
        }
      }
    }
  }

  if surface.is_raining and surface.state is :smooth { surface.state = :rutted }
}

test "whatever the order of the texts, no load is ordered onto ruts, and only ruts are shaped again" (
  side: Side?,
  turns: List<TipTurn>,
) {
  var desk = about_to_tip(3, side), surface = Surface {}
  mending = List.filled_by(4, crew => TipTurn.is_mended(crew, false))
  for turn in turns + mending + [:dry, :inbox_ends] { desk.take_tip_turn(edit surface, turn) }

  desk.work_until_idle()
  expect desk.works.stages[0] is :finished
}
