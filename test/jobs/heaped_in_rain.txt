Short road: 0 of 1 stretch finished
1 load drawn: 0 spread, 1 stockpiled, 0 unaccounted for
  Pit: 1 of 9 loads
Needs attention:
  S1 (km 0-0.5) is CLOSED: 0 of 2 loads spread, and 1 stockpiled on it in heaps
