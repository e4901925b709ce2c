Short road: 0 of 1 stretch finished
2 loads drawn: 1 spread, 0 stockpiled, 1 unaccounted for
  Pit: 2 of 2 loads
Needs attention:
  S1 (km 0-0.5): shaped, 1 of 2 loads spread, and the pits can't supply it
  km 0: T1 was empty after a breakdown, so a load ordered from Pit is unaccounted for
