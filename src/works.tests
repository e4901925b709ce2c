import ./samples { g1, g2, kimana, morning, t1, t2, t3 }

fn Works.start(edit self, crew: Size, job: Job) { _ = @give(crew, job, morning) }

fn Works.carry_out(edit self, crew: Size, job: Job) {
  @start(crew, job)
  @complete(crew)
}

test "a stretch is closed while it's shaped, and from its first load until it's spread" {
  var works = Works.new(kimana())
  expect works.give(g1, :shape(1), morning)
    == Order { number: 1, job: :shape(1), to: 0.5, due: morning + 15m + 2m + 60m }
  expect works.is_closed(1)
  works.complete(g1)
  expect not works.is_closed(1) and works.units[g1].km == 0.5

  works.carry_out(t1, :load(0))
  works.carry_out(t1, :tip(1))
  expect works.is_closed(1)
  works.carry_out(g1, :spread(1))
  expect not works.is_closed(1) and works.ledger.spread[1] == 1 and works.loads_wanted(1) == 5
}

test "a truck isn't sent through a closed stretch, but may use a diversion" {
  var works = Works.new(kimana())
  works.start(g1, :shape(2))
  expect works.refusal(t1, :load(1)) is none
  works.start(g2, :shape(7))
  expect works.refusal(t1, :load(1)) == :way_closed and works.refusal(t3, :load(1)) is none
}

test "a stretch doesn't close in front of a truck" {
  var works = Works.new(kimana())
  works.start(t1, :load(1))
  expect works.refusal(g1, :shape(4)) == :truck_on_its_way
  works.complete(t1)
  expect works.refusal(g1, :shape(4)) is none
}

test "the road isn't closed on both sides of a village" {
  var works = Works.new(kimana())
  works.start(g1, :shape(3))
  expect works.refusal(g2, :shape(1)) == :cuts_off_village
  expect works.refusal(g2, :shape(6)) == :cuts_off_village
  expect works.refusal(g2, :shape(5)) is none
}

test "jobs come in their order, and only tippers share a stretch" {
  var works = Works.new(kimana())
  works.carry_out(t1, :load(0))
  works.carry_out(t2, :load(0))
  expect works.refusal(t1, :tip(0)) == :not_ready and works.refusal(t1, :load(0)) == :not_ready
  expect works.refusal(t1, :shape(0)) == :wrong_machine

  works.start(g1, :shape(0))
  expect works.refusal(g1, :shape(1)) == :crew_busy and works.refusal(g2, :shape(0)) == :not_ready
  works.complete(g1)
  works.start(t1, :tip(0))
  expect works.refusal(t2, :tip(0)) is none and works.refusal(g1, :spread(0)) == :not_ready
  works.complete(t1)
  works.start(g1, :spread(0))
  expect works.refusal(t2, :tip(0)) == :not_ready
}

test "a pit gives no more than it holds, and a stretch gets no more than it needs" {
  var road = kimana()
  road.pits[0].loads = 2
  road.stretches[0].loads = 1
  var works = Works.new(road)
  works.carry_out(t1, :load(0))
  works.carry_out(t2, :load(0))
  expect works.refusal(t3, :load(0)) == :not_ready

  works.carry_out(g1, :shape(0))
  works.start(t1, :tip(0))
  expect works.refusal(t2, :tip(0)) == :not_ready
}
