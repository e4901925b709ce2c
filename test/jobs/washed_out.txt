Short road: 0 of 1 stretch finished
1 load drawn: 0 spread, 0 stockpiled, 1 unaccounted for
  Pit: 1 of 9 loads
Needs attention:
  S1 (km 0-0.5) is CLOSED: rutted by rain, and to be shaped again
  G1, last at km 0: broken down
  T1, last at km 0: broken down; its load from Pit is unaccounted for
