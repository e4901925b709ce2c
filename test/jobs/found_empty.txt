Short road: 0 of 1 stretch finished
1 load drawn: 1 spread, 0 stockpiled, 0 unaccounted for
  Pit: 1 of 9 loads, then found empty
Needs attention:
  S1 (km 0-0.5): shaped, 1 of 2 loads spread, and the pits can't supply it
