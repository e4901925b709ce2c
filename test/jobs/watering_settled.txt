Short road: 0 of 1 stretch finished
1 load drawn: 1 spread, 0 stockpiled, 0 unaccounted for
  Pit: 1 of 9 loads
Needs attention:
  S1 (km 0-0.2) is ONE LANE: left side: 1 of 1 load spread, watered or being watered, and not rolled
  W1, last at km 0: hasn't answered order 6
