Short road: 0 of 1 stretch finished
0 loads drawn: 0 spread, 0 stockpiled, 0 unaccounted for
  Pit: 0 of 9 loads
Needs attention:
  S1 (km 0-0.5): not begun; it's the only way out of Mutitu, so it needs a diversion or half_width
