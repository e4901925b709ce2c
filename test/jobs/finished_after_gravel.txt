Short road: 1 of 1 stretch finished
  S1 (km 0-0.5), 2 loads
2 loads drawn: 2 spread, 0 stockpiled, 0 unaccounted for
  Pit: 2 of 5 loads
Nothing needs attention.
