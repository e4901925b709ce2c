Short road: 0 of 1 stretch finished
2 loads drawn: 0 spread, 1 stockpiled, 1 unaccounted for
  Pit: 2 of 2 loads
Needs attention:
  S1 (km 0-0.5) is CLOSED: 0 of 2 loads spread, and 1 stockpiled on it in heaps
  G1, last at km 0: hasn't answered order 6
  T2, last at km 0: broken down; its load from Pit is unaccounted for
  W1, last at km 0: hasn't answered order 4
