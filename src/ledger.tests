import json
import ./samples { kimana }

const truck = 2

test "a load is followed from the pit to the road" {
  var ledger = Ledger.new(kimana())
  ledger.draw(truck, 0)
  expect ledger.totals() == Totals { drawn: 1, spread: 0, stockpiled: 0, unaccounted: 1 }
  ledger.tip(truck, 3)
  expect ledger.totals() == Totals { drawn: 1, spread: 0, stockpiled: 1, unaccounted: 0 }
  ledger.spread_heaps(3)
  expect ledger.totals() == Totals { drawn: 1, spread: 1, stockpiled: 0, unaccounted: 0 }
  expect ledger.loads_on(3) == 1 and not ledger.is_loaded(truck)
}

test "stockpiled and lost loads stay on record, and one that never left the pit doesn't" {
  var ledger = Ledger.new(kimana())
  ledger.draw(truck, 0)
  ledger.stockpile(truck, 2)
  ledger.draw(truck, 1)
  ledger.lose(truck, 3.5)
  ledger.draw(truck, 1)
  ledger.undo_draw(truck)
  expect ledger.totals() == Totals { drawn: 2, spread: 0, stockpiled: 1, unaccounted: 1 }
  expect ledger.lost == [Stray { truck, pit: 1, km: 3.5 }]
}

test "a saved ledger that doesn't add up is refused" {
  saved = json.encode(Ledger.new(kimana()))
  expect json.try_decode<Ledger>(saved) is not none
  expect json.try_decode<Ledger>(saved.replace(`"drawn":[0`, `"drawn":[1`)) is none
}
