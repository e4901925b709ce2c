import ./jobs { Job }
import ./samples { g1, kimana, morning, r1, t1, w1 }

// Gives an order and has it carried out. Returns its text, which has to fit in one SMS.
fn text_for(edit works: Works, crew: Size, job: Job) -> Text {
  order = works.give(crew, job, morning)
  text = order_text(works, crew, order)
  expect text.size <= 160
  expect order_text(works, crew, Order { ..order, is_called_off: true }).size <= 160
  works.complete(crew, morning)
  text
}

test "an order says where to go, what to do and how to answer" {
  var road = kimana()
  road.stretches[1].loads = 1
  var works = Works.new(road)
  expect text_for(edit works, g1, :shape(1))
    == "G1 order 1: Go from km 0 to km 0.5 and shape S2 (km 0.5-1), then wait at km 0.5. Reply DONE 1"
  expect text_for(edit works, t1, :load(0))
    == "T1 order 2: At km 0, load at Hill pit. Reply DONE 2, or EMPTY 2 if there's no gravel"
  expect text_for(edit works, t1, :tip(1)).contains("tip on S2")
  expect text_for(edit works, g1, :spread(1)).contains("spread the gravel on S2")
  expect text_for(edit works, w1, :fill(0)).contains("fill up at the spring")
  expect text_for(edit works, w1, :water(1, r1)).contains("from km 2 to km 1 and water S2")
  expect text_for(edit works, r1, :roll(1)).contains("roll S2 (km 0.5-1) by 10:00")
}
