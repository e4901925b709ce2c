import ../road { Stretch }
import ../samples { Few, Peg, kimana, lunch_hours, morning, one_o_clock, yard_road }

test "replies lead to the next orders" {
  var desk = under_way()
  desk.text_from("G1", "done 1")
  desk.text_from("supervisor", "T1 done 2")
  desk.direct(morning)
  texts = desk.flush()
  expect texts[0] == "supervisor> Noted for T1."
  expect texts[1].starts_with("T1> T1 order 6: Go from km 0 to km 1.5 and tip on S4")
}

test "an order that has ended is never sent" {
  var desk = Desk.new(kimana(), morning)
  desk.direct(morning)
  desk.text_from("supervisor", "T1 DOWN")
  expect not desk.flush().any(text => text.contains("T1 order 2"))
}

test "texts are answered during lunch, and orders wait for its end" {
  var desk = under_way(one_o_clock - 1s, lunch_hours())
  for text in ["G1 DONE 1", "T1 DONE 2"] { desk.text_from("supervisor", text, one_o_clock) }
  desk.direct(each(one_o_clock, one_o_clock + 1h - 1s))
  expect desk.flush() == ["supervisor> Noted for G1.", "supervisor> Noted for T1."]
  desk.direct(one_o_clock + 1h)
  expect desk.flush().any(text => text.starts_with("T1> T1 order 6: "))
}

// ## Loads on tippers that are broken or silent

// Returns a job of two stretches and just their four loads, with T1 to T3 ordered to load.
fn with_three_tippers() -> Desk {
  stretches: List<Stretch> = [
    Stretch { from_km: 0, to_km: 0.5, loads: 2 },
    Stretch { from_km: 0.5, to_km: 1, loads: 2 },
  ]
  var desk = Desk.new(yard_road(stretches, 4, 3), morning)
  desk.direct(morning)
  desk
}

test "a tipper keeps its load while another's, with it, could still supply a stretch" {
  var desk = with_three_tippers()
  is_silent = each(false, true)
  if is_silent {
    _ = desk.wait_in_silence(morning, morning + 2h, "")
  } else {
    for name in ["T1", "T2"] { desk.text_from(name, "DOWN") }
  }

  desk.work_until_idle(morning + 2h, absent: [1, 2])
  expect desk.works.stages == [:untouched, :finished]
  desk.text_from("T1", if is_silent { "DONE 2" } else { "READY 0 FULL" }, morning + 140m)
  desk.work_until_idle(morning + 140m, absent: [2])
  expect desk.works.ledger.is_loaded(1) and desk.ending(morning + 140m) is none

  is_full = each(true, false)
  (full, empty) = if is_silent { ("DONE 3", "EMPTY 3") } else { ("READY 0 FULL", "READY 0 EMPTY") }
  desk.text_from("T2", if is_full { full } else { empty }, morning + 150m)
  desk.work_until_idle(morning + 150m)
  expect desk.works.stages[0] == if is_full { :finished } else { :untouched }
  expect desk.works.ledger.stockpiled.size == if is_full { 0 } else { 1 }
  expect desk.ending(morning + 150m) == :nothing_more_to_do
}

test "a tipper keeps its load while a stretch's last load is on its way, and may yet be lost" {
  var desk = Desk.new(yard_road([Stretch { from_km: 0, to_km: 0.5, loads: 1 }], 2, 2), morning)
  desk.direct(morning)
  desk.text_from("T1", "DOWN")
  _ = desk.work_until(works => works.units[2].job() == :tip(0))
  desk.text_from("T1", "READY 0 FULL")
  desk.work_until_idle(absent: [2])

  is_lost = each(false, true)
  if is_lost {
    for text in ["DOWN", "READY 0 EMPTY"] { desk.text_from("T2", text) }
  }

  desk.work_until_idle()
  expect desk.works.stages[0] is :finished
  expect desk.works.ledger.stockpiled.size == if is_lost { 0 } else { 1 }
}

type Tipper = Int where 1 <= it <= 3

type HaulTurn =
  | answers(Tipper)
  | hauls(Tipper)  // for as long as it gets orders
  | breaks(Tipper)
  | is_mended(Tipper, is_full: Bool)
  | hours_pass

test "whatever the tippers do, no stretch is left that the stockpiled loads would have finished" (
  pieces: [(Few, Bool); 3],
  in_pit: Peg,
  turns: List<HaulTurn>,
) {
  stretches = List.filled_by(3, i => Stretch {
    from_km: Km.units(200 * i),
    to_km: Km.units(200 * (i + 1)),
    loads: 2 + pieces[i].0 / 2,
    half_width: pieces[i].1,
  })

  var desk = Desk.new(yard_road(stretches, 2 + in_pit, 3), morning), now = morning
  tippers: List<Size> = [1, 2, 3]
  ending = tippers.flat_map(tipper => [HaulTurn.is_mended(tipper, true), :is_mended(tipper, false)])
  for turn in turns + ending {
    desk.work_until_idle(now, absent: tippers)
    match turn {
      :answers(tipper) => _ = desk.answer(tipper, now)
      :hauls(tipper) => desk.work_until_idle(now, absent: tippers.filter(other => other != tipper))
      :breaks(tipper) => desk.text_from("T{tipper}", "DOWN", now)
      :is_mended(tipper, is_full) =>
        desk.text_from("T{tipper}", "READY 0 {if is_full { "FULL" } else { "EMPTY" }}", now)
      :hours_pass => for _ in 0..4 {
        now += 40m
        desk.direct(now)
      }
    }

    _ = desk.flush()
  }

  now = desk.works.road.hours.next_morning(now)
  desk.work_until_idle(now)
  ledger = desk.works.ledger
  expect desk.ending(now) == :nothing_more_to_do and ledger.aboard.all(load => load is none)
  for i, stage in desk.works.stages {
    lacking = desk.works.road.stretches[i].loads - ledger.spread[i]
    expect stage is :finished or lacking > desk.works.loads_left(0) + ledger.stockpiled.size
    expect stage is :finished | :untouched or ledger.stockpiled.is_empty()
  }
}

// ## Half-width stretches

// Returns a job whose only stretch is half-width, with a load for each side.
fn half_width_job() -> Desk {
  stretch = Stretch { from_km: 1.5, to_km: 2, loads: 2, half_width: true }
  Desk.new(Road { ..kimana(), stretches: [stretch] }, morning)
}

test "every text about a side names it, and the supervisor hears of its beginning and its end" {
  var desk = half_width_job()
  texts = desk.work_until(_ => false).filter(text => text.contains("S1 "))
  expect texts.size == 14
  for i, side in ["left", "right"] {
    (name, about) = ("S1 (km 1.5-2, {side} side facing km 2)", texts[7 * i..7 * (i + 1)])
    expect about[0].contains(" shape {name}, ")
    expect about[1] == "supervisor> {name} is begun. Keep traffic to the other side."
    expect about[2].contains(" tip on {name}, ")
    expect about[3].contains(" spread the gravel on {name}, ")
    expect about[4].contains(" water {name}, ") and about[5].contains(" roll {name} by 10:00, ")
    expect about[6]
      == "supervisor> {if i == 0 { name } else { "S1 (km 1.5-2)" }} is finished and open."
  }
}

test "a side that's shaped again, after a breakdown or rain, isn't announced again" {
  side = each(Side.all)
  var desk = half_width_job()
  _ = desk.work_until(works => works.side_in_hand(0) == side and works.stages[0] is :shaping)
  _ = desk.flush()
  if each(false, true) {
    desk.text_from("G1", "DOWN")
  } else {
    _ = desk.answer(samples.g1, morning)
    for text in ["RAIN", "DRY"] { desk.text_from("supervisor", text) }
  }

  desk.direct(morning)
  [text] = desk.flush().filter(text => text.contains("S1 ")) else panic("one text names S1")
  expect text.contains(" shape S1 (km 1.5-2, {side.name} side facing km 2), ")
}

test "a side that wasn't rolled in time is named, and only that side is watered again" {
  side = each(Side.all)
  var desk = half_width_job()
  _ = desk.work_until(works => works.side_in_hand(0) == side and works.stages[0] is :watering)
  _ = desk.flush()
  _ = desk.answer(samples.w1, morning)
  texts = desk.work_until(_ => false, morning + 3h).filter(text => text.contains("S1 "))
  name = "S1 (km 1.5-2, {side.name} side facing km 2)"
  expect texts[0]
    == "supervisor> {name} wasn't rolled in time. It's open, and will be watered again."
  expect texts[1].contains(" water {name}, ") and desk.works.stages[0] is :finished
}
