Short road: 0 of 1 stretch finished
3 loads drawn: 2 spread, 0 stockpiled, 1 unaccounted for
  Pit: 3 of 9 loads
Needs attention:
  S1 (km 0-0.5) is ONE LANE: left side finished; right side: partly shaped
  G1, last at km 0: hasn't answered order 11
  T1, last at km 0: hasn't answered order 10; its load from Pit is unaccounted for
