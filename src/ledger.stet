// The record of where each load of gravel has gone.
import json { Json }
import ./road { Km, Road }

// A load that a truck left somewhere other than on a stretch.
pub data Stray { truck: Size, pit: Size, km: Km }

// Counts are unsigned and narrow so that the claim can be tested on a saved ledger without
// overflow.
pub type Ledger {
  pub readonly drawn: List<u32>,     // for each pit
  pub readonly aboard: List<Size?>,  // for each crew, the pit that its load came from
  pub readonly heaped: List<u32>,    // for each stretch, tipped and not yet spread
  pub readonly spread: List<u32>,    // for each stretch
  pub readonly stockpiled: List<Stray> = [],
  pub readonly lost: List<Stray> = [],
}
  // Every load that was drawn is in exactly one place.
  claim @drawn.sum(n => i128(n))
    == @spread.sum(n => i128(n))
      + @heaped.sum(n => i128(n))
      + @stockpiled.size
      + @lost.size
      + @aboard.count(pit => pit is not none)

  // Every load is entered against a pit and a truck that exist.
  claim every load in @aboard {
    if load is some(pit) { pit < @drawn.size }
  }
  claim every stray in @stockpiled { stray.pit < @drawn.size and stray.truck < @aboard.size }
  claim every stray in @lost { stray.pit < @drawn.size and stray.truck < @aboard.size }

pub Ledger is Json

pub fn Ledger.new(road: Road) -> Ledger {
  Ledger {
    drawn: List.filled(road.pits.size, 0),
    aboard: List.filled(road.crews.size, none),
    heaped: List.filled(road.stretches.size, 0),
    spread: List.filled(road.stretches.size, 0),
  }
}

pub fn Ledger.is_loaded(self, truck: Size) -> Bool { @aboard[truck] is not none }

// A load is entered when it's ordered, so that it's on record even if the driver never answers.
pub fn Ledger.draw(edit self, truck: Size, pit: Size) {
  require not @is_loaded(truck)
  claim @drawn[pit] == old @drawn[pit] + 1 and @aboard[truck] == pit

  @drawn[pit] += 1
  @aboard[truck] = pit
}

// Takes back the entry for a load that the pit turned out not to have.
pub fn Ledger.undo_draw(edit self, truck: Size) {
  pit = @aboard[truck].take() else panic("the truck was sent for a load")
  @drawn[pit] -= 1
}

pub fn Ledger.tip(edit self, truck: Size, stretch: Size) {
  require @is_loaded(truck)

  @aboard[truck] = none
  @heaped[stretch] += 1
}

pub fn Ledger.spread_heaps(edit self, stretch: Size) {
  @spread[stretch] += @heaped[stretch]
  @heaped[stretch] = 0
}

pub fn Ledger.stockpile(edit self, truck: Size, km: Km) {
  pit = @aboard[truck].take() else panic("the truck has a load")
  @stockpiled.push(Stray { truck, pit, km })
}

pub fn Ledger.lose(edit self, truck: Size, km: Km) {
  pit = @aboard[truck].take() else panic("the truck has a load")
  @lost.push(Stray { truck, pit, km })
}

pub fn Ledger.loads_on(self, stretch: Size) -> Int { Int(@heaped[stretch]) + @spread[stretch] }

// This counts the loads on broken and silent tippers, and those that are only ordered.
pub fn Ledger.loads_aboard(self) -> Int { @aboard.count(pit => pit is not none) }

pub data Totals { drawn: Int, spread: Int, stockpiled: Int, unaccounted: Int }

// Heaps count as stockpiled until they're spread, and a load on a truck is unaccounted for until
// the driver says where it went.
pub fn Ledger.totals(self) -> Totals {
  claim result.drawn == result.spread + result.stockpiled + result.unaccounted
  claim result.drawn == @drawn.sum() and result.spread == @spread.sum()

  Totals {
    drawn: total(@drawn),
    spread: total(@spread),
    stockpiled: total(@heaped) + @stockpiled.size,
    unaccounted: @loads_aboard() + @lost.size,
  }
}

fn total(counts: [u32]) -> Int { counts.sum(n => Int(n)) }
