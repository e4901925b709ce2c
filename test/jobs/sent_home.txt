Short road: 0 of 1 stretch finished
0 loads drawn: 0 spread, 0 stockpiled, 0 unaccounted for
  Pit: 0 of 1 load
Needs attention:
  S1 (km 0-0.5): not begun, and the pits can't supply it
