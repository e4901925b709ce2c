Short road: 0 of 1 stretch finished
1 load drawn: 0 spread, 0 stockpiled, 1 unaccounted for
  Pit: 1 of 9 loads
Needs attention:
  S1 (km 0-0.2) is CLOSED: partly shaped
  G1, last at km 0: hasn't answered order 1
  T1, last at km 0: hasn't answered order 2; its load from Pit is unaccounted for
