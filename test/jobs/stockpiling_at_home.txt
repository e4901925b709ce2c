Short road: 1 of 2 stretches finished
  S2 (km 1-1.2), 2 loads
3 loads drawn: 2 spread, 0 stockpiled, 1 unaccounted for
  Pit: 3 of 3 loads
Needs attention:
  S1 (km 0-0.2): not begun, and the pits can't supply it
  T1, last at km 0: hasn't answered order 11; its load from Pit is unaccounted for
