import ./jobs { Job }
import ./road { Stretch }
import ./samples { g1, g2, kimana, morning, r1, t1, t2, t3, w1 }
import ./works { carry_out }

test "the report has what's finished, where each load went and what's left" {
  var road = kimana()
  road.stretches.truncate(4)
  road.stretches[0].loads = 1
  road.stretches[3].loads = 100
  var works = Works.new(road)
  carry_out(edit works, [(g1, :shape(0)), (t1, :load(0)), (t1, :tip(0)), (g1, :spread(0))])
  carry_out(edit works, [(w1, :fill(0)), (w1, :water(0, r1)), (r1, :roll(0))])
  carry_out(edit works, [(g1, :shape(1)), (t1, :load(0)), (t1, :tip(1))])
  carry_out(edit works, [(t3, :load(1)), (t3, :stockpile), (t3, :load(1)), (t2, :load(0))])
  works.break_down(t3)
  works.mark_ready(t3, 3, false)
  works.break_down(t2)
  _ = works.give(t1, :load(0), morning)

  expect full_report(works).lines() == [
    "Kimana-Isinet road: 1 of 4 stretches finished",
    "  S1 (km 0-0.5), 1 load",
    "6 loads drawn: 1 spread, 2 stockpiled, 3 unaccounted for",
    "  Hill pit: 4 of 30 loads",
    "  River pit: 2 of 25 loads",
    "Needs attention:",
    "  S2 (km 0.5-1) is CLOSED: 0 of 6 loads spread, and 1 stockpiled on it in heaps",
    "  S3 (km 1-1.5): not begun",
    "  S4 (km 1.5-2): not begun, and the pits can't supply it",
    "  km 4: a load from River pit is stockpiled",
    "  km 3: T3 was empty after a breakdown, so a load ordered from River pit is unaccounted for",
    "  T1, last at km 0.5: hasn't answered order 15; its load from Hill pit is unaccounted for",
    "  T2, last at km 0: broken down; its load from Hill pit is unaccounted for",
  ]
  expect summary(works)
    == "1 of 4 stretches finished. 6 loads drawn: 1 spread, 2 stockpiled, 3 unaccounted for. "
      + "Closed: S2. Down: T2."
}

test "a begun stretch is short only if it lacks more than the pits and all the tippers hold" {
  (in_pit, is_short) = each((5, true), (6, false))
  var road = kimana()
  road.pits[0].loads = in_pit
  road.pits[1].loads = 0
  var works = Works.new(road)
  _ = works.give(g1, :shape(1), morning)
  steps: [(Size, Job)] = [
    (t1, :load(0)),
    (t1, :tip(1)),
    (t2, :load(0)),
    (g1, :spread(1)),
    (t1, :load(0)),
  ]
  (count, state) = each(
    (none, " is CLOSED: partly shaped"),
    (some(1), ": shaped, 0 of 6 loads spread"),
    (some(3), " is CLOSED: 0 of 6 loads spread, and 1 stockpiled on it in heaps"),
    (some(5), ": shaped, 1 of 6 loads spread"),
  )

  if count is some(taken) {
    works.complete(g1, morning)
    carry_out(edit works, steps[..taken])
  }

  works.break_down(t2)
  shortage = if is_short { ", and the pits can't supply it" } else { "" }
  expect attention(works)[1] == "S2 (km 0.5-1){state}{shortage}"
}

test "a half-width stretch is reported by its side in hand, and is short by what both sides lack" {
  (in_pit, shortage) = each((3, ""), (2, ", and the pits can't supply it"))
  var road = kimana()
  road.stretches[3] = Stretch { from_km: 1.5, to_km: 2, loads: 3, half_width: true }
  road.pits[0].loads = in_pit
  road.pits[1].loads = 0
  var works = Works.new(road)
  one_load: List<(Size, Job)> = [(t1, :load(0)), (t1, :tip(3)), (g1, :spread(3))]
  rolling: List<(Size, Job)> = [(w1, :fill(0)), (w1, :water(3, r1)), (r1, :roll(3))]
  shaping: List<(Size, Job)> = [(g1, :shape(3))]
  steps: List<(List<(Size, Job)>, Text)> = [
    ([], "not begun"),
    (shaping + one_load, "left side: shaped, 1 of 2 loads spread"),
    (one_load, "left side: 2 of 2 loads spread, still to be watered and rolled"),
    (rolling, "left side finished; right side: not begun"),
    (shaping, "left side finished; right side: shaped, 0 of 1 load spread"),
  ]

  for (jobs, state) in steps {
    carry_out(edit works, jobs)
    expect attention(works)[3] == "S4 (km 1.5-2): {state}{shortage}"
    expect summary(works).starts_with("0 of 8 stretches finished.")
  }

  if in_pit == 3 {
    carry_out(edit works, one_load + rolling)
    expect full_report(works).lines()[..2]
      == ["Kimana-Isinet road: 1 of 8 stretches finished", "  S4 (km 1.5-2), 3 loads"]
  }
}

test "the report and STATUS say which stretches have one lane" {
  var road = kimana()
  for i in [3, 5] {
    road.stretches[i] = Stretch { ..road.stretches[i], loads: 2, half_width: true }
  }

  var works = Works.new(road)
  carry_out(edit works, [(g1, :shape(3)), (t1, :load(0)), (t1, :tip(3)), (g1, :spread(3))])
  carry_out(edit works, [(w1, :fill(0)), (w1, :water(3, r1)), (r1, :roll(3))])
  carry_out(edit works, [(g1, :shape(5)), (t1, :load(0)), (t1, :tip(5))])
  _ = works.give(g1, :shape(3), morning)
  _ = works.give(g2, :shape(7), morning)
  works.break_down(t2)

  expect attention(works)[3]
    == "S4 (km 1.5-2) is ONE LANE: left side finished; right side: partly shaped"
  expect attention(works)[5]
    == "S6 (km 2.5-3) is ONE LANE: left side: 0 of 1 load spread, and 1 stockpiled on it in heaps"
  expect summary(works).ends_with(" unaccounted for. Closed: S8. One lane: S4 S6. Down: T2.")
}
