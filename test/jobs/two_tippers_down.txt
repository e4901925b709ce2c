Short road: 1 of 2 stretches finished
  S2 (km 0.5-1), 2 loads
4 loads drawn: 2 spread, 0 stockpiled, 2 unaccounted for
  Pit: 4 of 4 loads
Needs attention:
  S1 (km 0-0.5): not begun, and the pits can't supply it
  T1, last at km 0: broken down; its load from Pit is unaccounted for
  T2, last at km 0: broken down; its load from Pit is unaccounted for
